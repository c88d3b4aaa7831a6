# Notes

## Open questions
- **What if there's no key to derive edges from?** With no items, or only missing keys, a recipe
  fails with `no_keys`. Any edges that it made up would misplace later data without a word.
- **May a bin hold a single value?** Yes. Otherwise ratings of 1 to 5 could never make five bins,
  nor identical values one. Edges still strictly increase: the outer edge is listed once, and is
  marked as having a bin to itself.
- **Which neighbor does an underfilled bin join?** The next one up, and the last bin joins the one
  below. That keeps as many bins as any way of joining could.

## Rules that must always hold
1. Every item lands in exactly one place: one bin, or the low, high or missing list.
2. Items with equal keys always land together.
3. An item is in the bin whose range says that it holds its key.
4. Applying the returned edges to the same items gives the same bins.
5. Edges strictly increase, even when most of the values are identical.
6. After repair, no bin has fewer members than I asked for, unless it's the only bin.
7. Repair never pushes an item out of the bins.
