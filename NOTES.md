# Notes

## Open questions
None.

## Rules that must always hold
1. Every item lands in exactly one place: one bin, or the low, high or missing list.
2. Items with equal keys always land together.
3. A bin holds just the items that its range describes.
4. Applying the returned edges to the same items gives the same bins.
5. Edges strictly increase, even when most of the values are identical.
6. After repair, no bin, open or closed, has fewer members than I asked for, unless it's the only
   bin.
7. Repair never pushes an item out of the bins.
8. No key, now or later, is low when the low end is open or high when the high end is open, even
   after repair, saving and loading.
9. Repair joins no bins across a kept edge, unless rule 6 leaves it no choice.
10. Keeping only edges that repair would have left anyway changes no bin.
11. Keeping an edge never moves an item into the bins or out of them, and the returned edges give
    the same bins again.
12. If repair joins no bins, the returned edges equal those that I'd get with no minimum size.
13. Given edges come back with my outer rule, unless a closed outer edge lost its own bin.

## Other rules
- If a kept edge and `min_size` can't both be had, rule 6 wins, with no small bin and no refusal.
  The same goes for a kept outer edge whose own bin is underfilled.
- Where rule 6 costs a kept edge, as few are lost as can be. Going up, one is lost if fewer than
  `min_size` items are in the bins above it, or in those below it back to the last kept edge that
  stayed. The bins are then just as if it hadn't been listed.
- In rule 10, an outer edge that has a bin to itself is only "left" if that bin stays apart.
- `by_edges` checks the points and then the list to keep, both before it calls the key function.
- An entry to keep is matched by `==`, so -0.0 keeps the point 0.0, which is returned as it was
  given.
- A lone point with one open end is both the inner edge of the open bin and the closed end, so the
  outer rule applies if it's that end's. With the point 5, the high end open and edges owned below,
  the bins are [5, ..) if it's included, (5, ..) if it's excluded, and [5, 5] and (5, ..) if it has
  its own.
- When two places are equally near to the end of a share, equal counts cut at the lower.
- In equal counts, `owner` changes the edges but not the members. An infinity is an ordinary key
  there, and may become an edge.
- If an end of a range of floats has over 15 digits when both are written to the same place, an
  edge of equal width is moved to a short decimal if one is within its rounding error. It takes the
  fewest places, from 0 to 12, and never moves by more than a thousandth of a bin's width.
- Where a range has only a few floats for each bin, an equal part that holds no float gets no bin.
  Floats are twice as far apart above a power of two, so there may then be fewer bins than `count`
  even if there are as many floats.
- Equal widths fail with `no_keys` if every key that isn't missing is infinite.
- An infinite key isn't one of the outliers, which are counted among the finite keys.
- `by_width` checks `count` and then `outliers`, both before it calls the key function. A negative
  number of outliers is refused as negative, whether or not an end is open.
- Edges keep an outer rule that has no effect because its end is open. Two that differ only in that
  give the same bins, but aren't equal.
- Edges with no open end are saved with no `open` field.
- No bin leaves out both of its ends, but a range that's made so is labeled "over 18 to under 65".
- A `min_size` of 0 or less repairs nothing. Low, high and missing items don't count toward it.
- A key that has a NaN inside it, as a tuple may, is missing too. No range has a missing key, not
  even (.., ..).
- The key function is called once for each item, in order.
