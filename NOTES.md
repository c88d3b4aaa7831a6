# Notes

## Rules that must always hold
1. Every item lands in exactly one place: one bin, or the low, high or missing list.
2. Items with equal keys always land together.
3. A bin holds just the items that its range describes.
4. Repair never moves an item into the bins or out of them, whichever edges are kept, and applying
   the returned edges to the same items gives the same bins.
5. Edges strictly increase, even when most of the values are identical.
6. After repair, no bin, open or closed, has fewer members than I asked for, unless it's the only
   bin.
7. No key, now or later, is low when the low end is open or high when the high end is open, even
   after repair, saving and loading.
8. Repair joins no bins across a kept edge, unless rule 6 leaves it no choice.
9. Keeping only edges that repair would have left anyway changes no bin. An outer edge that has a
   bin to itself is only "left" if that bin stays apart.
10. If repair joins no bins, the returned edges equal those that I'd get with no minimum size.
11. Given edges come back with my outer rule, unless a closed outer edge lost its own bin, when it's
    `:included`.

## Other rules
Keys and calls
- The key function is called once for each item, in order.
- `by_edges` checks the points and then the list to keep, and `by_width` checks `count` and then
  `outliers`, all before the key function is called. A negative number of outliers is refused as
  negative, whether or not an end is open.
- A key that has a NaN inside it, as a tuple may, is missing too. No range has a missing key, not
  even (.., ..).

Edges and ranges
- A lone point with one open end is both the inner edge of the open bin and the closed end, so the
  outer rule applies if it's that end's. With the point 5, the high end open and edges owned below,
  the bins are [5, ..) if it's included, (5, ..) if it's excluded, and [5, 5] and (5, ..) if it has
  its own.
- Edges keep an outer rule that has no effect because its end is open. Two that differ only in that
  give the same bins, but aren't equal.
- A recipe's outer rule is `:included`, or `:own_bin` where a cut falls on a closed outer edge. So
  the keys 1, 2, 5, 5, 5, 5 can be cut into [1, 5) and [5, 5], with the points 1 and 5.
- No bin leaves out both of its ends, but a range that's made so is labeled "over 18 to under 65".

Repair
- Repair comes last, and a `min_size` of 0 or less repairs nothing. All the members of an open bin
  count toward it, and low, high and missing items don't.
- Where rule 6 costs a kept edge, or a kept outer edge its own bin, the call still succeeds, and as
  few are lost as can be. Going up, one is lost if fewer than `min_size` items are in the bins above
  it, or in those below it back to the last kept edge that stayed. The bins are then just as if it
  hadn't been listed.
- The list to keep may be in any order, and a repeat counts once. An entry is matched by `==`, so
  -0.0 keeps the point 0.0, which is returned as it was given, and a NaN equals no point. The first
  entry that equals none is refused with `kept_edge_not_a_point(index)`, whatever `min_size` is.
- Keeping a closed outer edge changes nothing unless it has a bin to itself, which then stays apart
  from its neighbor if both can be filled.
- The returned edges don't remember which were kept, and are saved like any others.

Equal counts
- When two places are equally near to the end of a share, the cut is at the lower.
- `owner` changes the edges but not the members.
- An infinity is an ordinary key, and may become an edge.

Equal widths
- An infinite key isn't one of the outliers, and the call fails with `no_keys` if every key that
  isn't missing is infinite.
- If an end of a range of floats has over 15 digits when both are written to the same place, an
  edge is moved to a short decimal if one is within its rounding error. It takes the fewest places,
  from 0 to 12, and never moves by more than a thousandth of a bin's width.
- Where a range has only a few floats for each bin, an equal part that holds no float gets no bin.
  Floats are twice as far apart above a power of two, so there may then be fewer bins than `count`
  even if there are as many floats.
