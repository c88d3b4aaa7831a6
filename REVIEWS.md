# Reviews

## 2027-01-07, of 5aeba46
One small bug. No item was lost or put in the wrong bin.

### Bug: a minimum size changes the returned `outer` if its end is open
- **Input.** `by_edges([4, 9, 19, 30, 70, 82], k => k, [0, 18, 65], outer: :own_bin, min_size: 1,
  open: :high)`. Each bin has two members, so there's nothing to repair.
- **Right answer.** Edges equal to `Edges<Int>.new([0, 18, 65], :above, :own_bin, :high)`, which are
  saved with `"outer":"own_bin"`. NOTES.md says that "Edges keep an outer rule that has no effect
  because its end is open". They do with `min_size: 0`, and with `outer: :excluded`.
- **What it did.** The edges are saved with `"outer":"included"`, and don't equal the given ones.
  The same happens with `owner: :below` and `open: :low`.
- **Harm.** Little, as the bins are right. A caller who compares edges to see whether repair changed
  anything is wrongly told that it did, and one who reuses `edges.outer` gets another rule.

### For the owner to decide
README.md names each of these, so none is counted as a bug.
- **A kept edge can be lost with no warning.** The ticket says that repair doesn't join across one,
  and this is still the open question in NOTES.md. Keys 4, 19 and 30, cut at 0, 18 and 65 with
  `min_size: 2, keep: [18]`, make the one bin "0 to 65". It also happens if one side is just empty.
  Keys 19, 20, 30 and 40, cut at 0, 18, 25 and 65 with `min_size: 1, keep: [18]`, make "0 to under
  25" and "25 to 65", so those edges would mix children with adults in all later data.
- **`count` has no limit.** `by_width` of just the keys 0 and 10^12, with a count of 50 million and
  `min_size: 1`, took 1.1 GB to return two bins. Running out of memory stops the caller's program.
- **One common value costs `by_count` bins that it could have filled.** Twenty zeros and the keys 1
  to 6, with a count of 4, make two bins, and 1 to 6 all share one.

### What was tried
All of it was from programs that import the package by `stet add`.
- 200,000 random calls of `by_edges`, `by_width` and `by_count`, against a separate model with exact
  fractions. They had Int and F64 keys, every boundary rule and open end, kept edges, outliers, many
  ties, both zeros, infinities, NaNs, neighboring floats and the ends of each type. Ranges, members
  and which calls are refused all agreed, and saved edges gave the same bins again. In ranges with
  under two floats or one Int for each bin, where equal widths cut wasn't compared.
- Text, tuple, record, date, Bool, u8, F32, ranged Int and time keys, with labels and saving for
  most. Two callers with such keys pass `stet release`.
- Saved edges that are cut short, lack a field, repeat a point, hold a NaN or have too many places
  for their Decimal. All were refused.
- Ten million Ints and floats, random, tied or rising and then falling. Ten bins took under half a
  second and a million under about five seconds. A million text keys with 200,000 edges to keep took
  just over a second.

### A gap in the proofs
`claim never panics` doesn't reach every call that `by_width` refuses. In a scratch copy, `stet prove`
still passed when `by_width` panicked on no items with a positive `min_size`, and failed when it did
so on one item. The committed code refuses such calls properly.
