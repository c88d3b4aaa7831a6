# Reviews

## 2027-01-07, of 5aeba46
One small bug. No item was lost or put in the wrong bin.

### Bug: a minimum size changes the returned `outer` if its end is open
- **Input.** `by_edges([4, 9, 19, 30, 70, 82], k => k, [0, 18, 65], outer: :own_bin, min_size: 1,
  open: :high)`. Each bin has two members, so there's nothing to repair.
- **Right answer.** Edges equal to `Edges<Int>.new([0, 18, 65], :above, :own_bin, :high)`, which are
  saved with `"outer":"own_bin"`. NOTES.md says that "Edges keep an outer rule that has no effect
  because its end is open". They do with `min_size: 0`, and with `outer: :excluded`.
- **What it did.** The edges are saved with `"outer":"included"`, and don't equal the given ones.
  The same happens with `owner: :below` and `open: :low`.
- **Harm.** Little, as the bins are right. A caller who compares edges to see whether repair changed
  anything is wrongly told that it did, and one who reuses `edges.outer` gets another rule.

### For the owner to decide
README.md names each of these, so none is counted as a bug.
- **A kept edge can be lost with no warning.** The ticket says that repair doesn't join across one,
  and this is still the open question in NOTES.md. Keys 4, 19 and 30, cut at 0, 18 and 65 with
  `min_size: 2, keep: [18]`, make the one bin "0 to 65". It also happens if one side is just empty.
  Keys 19, 20, 30 and 40, cut at 0, 18, 25 and 65 with `min_size: 1, keep: [18]`, make "0 to under
  25" and "25 to 65", so those edges would mix children with adults in all later data.
- **`count` has no limit.** `by_width` of just the keys 0 and 10^12, with a count of 50 million and
  `min_size: 1`, took 1.1 GB to return two bins. Running out of memory stops the caller's program.
- **One common value costs `by_count` bins that it could have filled.** Twenty zeros and the keys 1
  to 6, with a count of 4, make two bins, and 1 to 6 all share one.

### What was tried
All of it was from programs that import the package by `stet add`.
- 200,000 random calls of `by_edges`, `by_width` and `by_count`, against a separate model with exact
  fractions. They had Int and F64 keys, every boundary rule and open end, kept edges, outliers, many
  ties, both zeros, infinities, NaNs, neighboring floats and the ends of each type. Ranges, members
  and which calls are refused all agreed, and saved edges gave the same bins again. In ranges with
  under two floats or one Int for each bin, where equal widths cut wasn't compared.
- Text, tuple, record, date, Bool, u8, F32, ranged Int and time keys, with labels and saving for
  most. Two callers with such keys pass `stet release`.
- Saved edges that are cut short, lack a field, repeat a point, hold a NaN or have too many places
  for their Decimal. All were refused.
- Ten million Ints and floats, random, tied or rising and then falling. Ten bins took under half a
  second and a million under about five seconds. A million text keys with 200,000 edges to keep took
  just over a second.

### A gap in the proofs
`claim never panics` doesn't reach every call that `by_width` refuses. In a scratch copy, `stet prove`
still passed when `by_width` panicked on no items with a positive `min_size`, and failed when it did
so on one item. The committed code refuses such calls properly.

## 2027-01-07, second review, of 2754052
No new bug. The small one above is still there, since no code has changed.

### For the owner to decide
- **README.md promises more of float edges than NOTES.md does.** It says that an edge is the float
  nearest to the exact answer if the ends "are decimals of up to 15 digits". NOTES.md counts the
  digits with both ends written to the same place, and the program follows NOTES.md. So
  `by_width([0.000001, 500000000.0, 1000000000.0], k => k, 2)` cuts at 500000000, and puts that key
  in the upper bin. By README.md the edge is 500000000.0000005, and the key is in the lower. With
  0.00001 as the smallest key, it is. Only a key within rounding of an edge is affected, so it may be
  just the sentence that should change.
- **One very long key slows a development build, if it's at a closed end.** Take the million text
  keys "m0" to "m999999", and one of a million z's. Under `stet run`, `by_count` into ten bins took
  22 seconds, or 45 with `min_size: 2`. With ten z's, or with both ends open, it took under 0.2.
  List keys and `stet run --wasm` are slowed too. After `stet build`, each call took about 0.1
  seconds, so this isn't counted as a bug.
- **README.md's check for a lost kept edge can't see a lost outer bin.** Keys 4, 9 and 18, cut at 18
  with `outer: :own_bin, min_size: 2, open: :low, keep: [18]`, make the one bin "18 and under", and
  18 is still in `edges.points`. README.md only offers that check for an inner edge, but NOTES.md
  calls a lone point one. This belongs with the open question in NOTES.md.

### What was tried
Apart from the package's own tests, it was all from programs that import it by `stet add`.
- Where equal widths cut floats, against exact fractions, in 40,000 ranges with up to 400 bins. They
  included ranges of one to twelve floats for each bin, which the first review partly left out,
  subnormals, the largest floats, and decimals of up to 15 digits. Ranges whose bins were at most one
  float wide weren't compared. The rest had `count` bins, and their only difference is the one above.
- The package's 138 tests, as JavaScript and as Wasm. All passed.
- Char, u64, i128, distinct Int, Timestamp, TimeOfDay, Decimal(18), list and odd text keys, with
  labels and saving. A NaN inside a list, a Box or a Frozen is missing. `by_width` doesn't compile
  for a key whose type has a `where` of the caller's, so no edge can break one.
- Edges saved inside another record and a Map, and saved edges with a null, a repeated field, an
  unknown end or a fraction for an Int. The good ones loaded the same, and the others were refused.
- Bins as the items of another call, a key function that calls the package, and the largest Int as
  `count`, `min_size` and `outliers`.
- Times in plain and development builds, as the points, kept edges and bins were doubled up to
  80,000. Each took about twice as long as the last. A million float bins took about 0.2 seconds or
  less to derive, from subnormal ends to the largest.
