# Notes

## Open questions
- **What if there's no key to derive edges from?** With no items, or only missing keys, a recipe
  fails with `no_keys`. Any edges that it made up would misplace later data without a word.
- **May a bin hold a single value?** Yes. Otherwise ratings of 1 to 5 could never make five bins,
  nor identical values one. Edges still strictly increase: the outer edge is listed once, and is
  marked as having a bin to itself.
- **Which neighbor does an underfilled bin join?** The next one up, and the last bin joins the one
  below. That keeps as many bins as any way of joining could.
- **Should `by_width` limit `count`?** It doesn't, since the spec gives no limit. A huge `count`
  over a wide range runs out of memory, even with two items and a `min_size` that would leave two
  bins. The alternative is a limit that the caller can change, with a `Problem` of its own.
- **Should callers be able to name the types that `by_width` takes?** The trait `Measure` is private,
  so nobody can write a generic function around `by_width`, or add a type of key. Making it public
  would make its members part of the interface.

## Rules that must always hold
1. Every item lands in exactly one place: one bin, or the low, high or missing list.
2. Items with equal keys always land together.
3. An item is in the bin whose range says that it holds its key.
4. Applying the returned edges to the same items gives the same bins.
5. Edges strictly increase, even when most of the values are identical.
6. After repair, no bin has fewer members than I asked for, unless it's the only bin.
7. Repair never pushes an item out of the bins.

## Other rules
- When two places are equally near to the end of a share, equal counts cut at the lower.
- In equal counts, `owner` changes the edges but not the members. An infinity is an ordinary key
  there, and may become an edge.
- The ends of a range of floats count as decimals if neither has over 15 digits when both are
  written to the same place. Between any other ends, an edge of equal width is moved to a short
  decimal if one is within its rounding error. It takes the fewest places, from 0 to 12, and never
  moves by more than a thousandth of a bin's width.
- Where a range has only a few floats for each bin, an equal part that holds no float gets no bin.
  Floats are twice as far apart above a power of two, so there may then be fewer bins than `count`
  even if there are as many floats.
- Equal widths fail with `no_keys` if every key that isn't missing is infinite.
- A `min_size` of 0 or less repairs nothing. Low, high and missing items don't count toward it.
- A key that has a NaN inside it, as a tuple may, is missing too.
- The key function is called once for each item, in order.
