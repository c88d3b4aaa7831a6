# bins
This Stet package cuts items into ordered bins, such as bands of ages, prices or response times. You give it items, a key function, and either the edges or a recipe for deriving them. You get the bins with their members, lists of the items whose keys are low, high or missing, and the final edges, which you can use again on later data.

## A first program
Make a project, and add the package to it:

```sh
stet new ages tool empty
cd ages
stet add PATH/TO/THIS/FOLDER local/bins
```
Then put this in src/main.stet, and run `stet run`.

```stet
import local/bins

data Person { name: Text, age: Int? }

fn main() {
  people = [
    Person { name: "Ann", age: 34 },
    Person { name: "Bo", age: none },
    Person { name: "Cy", age: 18 },
    Person { name: "Di", age: 7 },
  ]

  binned = bins.by_edges(people, person => person.age, [0, 18, 65, 120], min_size: 1)
  for bin in binned.bins {
    Console.print("{bin.range}: {bin.members.map(person => person.name).join(", ")}")
  }

  Console.print("{binned.missing.size} missing, edges {binned.edges.points}")

  later = bins.apply([70, 130], age => age, binned.edges)
  Console.print("later: {later.bins[1].members} in {later.bins[1].range}, {later.high} high")
}
```
```
[0, 18): Di
[18, 120]: Ann, Cy
1 missing, edges [0, 18, 120]
later: [70] in [18, 120], [130] high
```
Nobody was 65 or over, so `min_size: 1` joined that bin to its neighbor. demo/main.stet is a longer example, which derives edges and saves them.

## The four calls
- `by_edges(items, key, points, owner, outer, min_size, open, keep)` cuts at your points, which have to be in ascending order. One that's repeated counts once.
- `by_width(items, key, count, owner, min_size, open, outliers)` makes bins of equal width, from the smallest key to the largest.
- `by_count(items, key, count, owner, min_size, open)` cuts at keys of the items, so that the bins hold about as many each.
- `apply(items, key, edges)` uses exactly the edges that an earlier call returned, and derives and repairs nothing.

`by_width` and `by_count` are the recipes. Every argument from `owner` on is optional.

Each call returns a `Binned`, with `bins`, `low`, `high`, `missing` and `edges`. Each bin has a `range` and `members`. Items are copied, and keep their order in every list.

A key can be of any ordered type, including text, but `by_width` needs numbers or times. A key that's `none` or a NaN is missing.

A call fails with a `Problem` if the points are out of order, have a NaN or are too few for a bin, or if an entry of `keep` isn't one of them. A recipe fails with one if `count` is less than 1, if `outliers` is negative or is positive with no open end, or if there's no key to derive edges from. A failure of the key function is passed on.

## Options
### Who owns an edge
`owner` says which bin holds a key that's exactly on an edge. That leaves one outer edge with no bin on its owner's side, and `outer` settles that one, unless its end is open. These are the bins for the points 0, 18 and 65:

| | `owner: :above` (default) | `owner: :below` |
|-|-|-|
| `outer: :included` (default) | [0, 18) [18, 65] | [0, 18] (18, 65] |
| `outer: :excluded` | [0, 18) [18, 65) | (0, 18] (18, 65] |
| `outer: :own_bin` | [0, 18) [18, 65) [65, 65] | [0, 0] (0, 18] (18, 65] |

### Open ends and outliers
`open` is `:neither` (the default), `:low`, `:high` or `:both`. An open bin holds every key on its side, infinities too, so no key is ever low or high at that end. Missing keys stay missing.

```stet
binned = bins.by_edges([7, 18, 34, 65, 130], age => age, [18, 65], open: :both)
for bin in binned.bins { Console.print("{bin.range} {bin.range.label()}: {bin.members}") }
```
```
(.., 18) under 18: [7]
[18, 65) 18 to under 65: [18, 34]
[65, ..) 65 and over: [65, 130]
```
With given edges, an open end adds a bin beyond the outermost point, and `owner` says who holds that point. With a recipe it adds no bin, and the outermost is stretched instead.

At each open end, `by_width` derives its edges without the most extreme finite keys, as many as `outliers`, counting repeats one by one. Their items still land in the open bin. So `open: :high, outliers: 1` keeps one timeout from stretching the bins of response times.

### Repairing sparse bins
Going up from the lowest bin, one with fewer than `min_size` members joins the next. Any that are still underfilled at the top join the bin below. So `min_size: 1` removes empty bins.

If some edges matter more than others, list those points in `keep`, and repair doesn't join bins across them. Bins that are still underfilled just below a kept edge join the bin below, and repair starts afresh above it.

```stet
ages = [4, 9, 16, 19, 30, 41, 70, 82]
binned = bins.by_edges(ages, age => age, [0, 13, 18, 25, 65], min_size: 2, open: :high, keep: [18])
for bin in binned.bins { Console.print("{bin.range.label()}: {bin.members}") }
```
```
0 to under 18: [4, 9, 16]
18 to under 65: [19, 30, 41]
65 and over: [70, 82]
```
Without `keep`, 16 and 19 would share the bin "13 to under 25".

**`min_size` comes first.** If too few items are on one side of a kept edge to fill a bin, it's removed like any other, and the call still succeeds. So with only one child, children and adults do share a bin. To check that an edge stayed, write `binned.bins[1..].any(bin => bin.range.from == edge)`.

## Ranges and their labels
A range has `from`, `to`, `includes_from` and `includes_to`, and an end that's open is `none`. `range.has(key)` tests a key. A range prints as an interval, and `range.label()` gives words for a report:

| Closed | Label | Open | Label |
|-|-|-|-|
| [18, 65) | 18 to under 65 | (.., 18) | under 18 |
| (18, 65] | over 18 to 65 | (.., 18] | 18 and under |
| [18, 65] | 18 to 65 | [65, ..) | 65 and over |
| [5, 5] | 5 | (65, ..) | over 65 |
| | | (.., ..) | any |

## Saving edges for later data
An `Edges` holds its `points` together with its boundary rules and open ends, so keep the whole value and not just the points. `json.encode` and `json.decode` save and load one. Edges with no open end are saved with no `open` field, and those that have none load as closed.

You can also make one with `bins.Edges<Int>.new(points, owner, outer, open)`, and `edges.place(key)` says where a single key belongs.

## Limits
NOTES.md has the rules for rarer cases.

### Time and memory
- `count` has no limit, and `by_width` takes memory for each bin that it makes, even one that repair then joins. Running out of memory stops the program, so put your own limit on a `count` that comes from outside.
- How long a call takes depends on the machine. Cutting ten million numbers has taken under a second for ten bins, and from about 5 to 24 seconds for a million bins.
- A long key or point costs about the same at a closed end as anywhere else, even in a development build.

### Edges and repair
- An open end has no point in `edges.points`, and an outer edge may have a bin to itself, so count the bins with `bins.size`. One point is enough with one open end, and none is needed with both.
- `edges.points` can't tell you whether a kept edge stayed, since a closed outer edge is always there. The check above is true just if two bins still meet at the edge.
- Of two kept edges with too few items between them, only the lower stays.
- A bin that's joined with an open one is open, so repair may leave one bin with no edges.

### Equal counts and equal widths
- `by_count` cuts between two different keys, as near as it can to the end of each share. Cuts that coincide count once, so repeated values may leave fewer than `count` bins. None is empty.
- The keys of `by_width` are Int, F64, a Decimal, Duration, `time.Milliseconds`, `time.Seconds` or Moment. Convert any other number in the key function, including an Int or a Decimal whose type has a `where`, as in `person => Int(person.age)`.
- For whole numbers, Decimals and times, an edge of equal width is rounded so that each key lands where the exact edge would put it. A range with fewer than `count` values gets a bin for each.
- With equal widths, an infinite key is low or high, unless its end is open.

### Equal widths of floats
If the smallest and largest keys are decimals of up to 15 digits when both are written to the same place, each edge is worked out from those decimals, and is the float nearest to the answer. So it's 0.3 and not 0.30000000000000004, and a key of 0.3 is on it. Between other ends, edges are even to within rounding. For example, 1000000000 has 15 digits when it's written to five places and 16 to six. So two widths from 0.00001 up to it meet at 500000000.000005, but from 0.000001 they meet at 500000000.

With any ends, if a bin would be only a few floats wide, its edges are rounded as those of whole numbers are.

### Saving the edges of Durations
JSON has no form for a plain Duration, so `json.encode` won't compile for its edges. Give the key a unit, `time.Milliseconds` or `time.Seconds`, in its field's type or in the key function. That gives the same bins, and keeps every microsecond:

```stet
binned = bins.by_width(requests, request => time.Milliseconds(request.took), 3)
saved = json.encode(binned.edges)  // {"points":[100,133.334,166.667,200],"owner":"above",…}
edges = json.decode<bins.Edges<time.Milliseconds>>(saved)
```
If the field is optional, write `time.Milliseconds(try request.took)`. `apply` takes plain Durations with these edges.

## What's proved
These are proved for Int and F64 keys, with a key function that reads a field, whichever ends are open and whichever edges are kept (proved.stet and proved_keeping.stet).
- Every item lands in exactly one place, in its original order. Its key alone decides the place, so equal keys land together.
- A key's place follows the table of boundary rules, for any points. At an open end, there's a bin beyond the outermost point.
- The returned edges are open at just the ends that you asked for, even after repair. No key, now or later, is low or high at an open end, and the range there has no end.
- A bin's members are exactly the items whose keys are in its range.
- Applying the returned edges to the same items gives the same result.
- Edges strictly increase, and have the `owner` that you asked for.
- Every bin has at least `min_size` members, unless it's the only one. Repair removes only inner edges, and moves no item into the bins or out of them.
- If repair joins no bins, the returned edges equal those that you'd get with no `min_size`.
- `by_edges` returns the `outer` that you gave, or `:included` if a closed outer edge lost its own bin.
- `by_edges` succeeds exactly when its points are in order, have no NaN and are enough for a bin, and each entry of `keep` is one of them. Its edges are those points, less any that repair removes.
- Repair doesn't join bins across a kept edge if the bins on each side of it hold at least `min_size` items in all. Below it, they're only counted back to the last kept edge that stayed.
- Keeping edges moves no key, now or later, into the bins or out of them. If repair would have left them all anyway, it changes no bin.
- A recipe makes at most `count` bins, and a closed end is the smallest key or the largest. It leaves no item low or high, not even an outlier. For `by_width`, that's among the finite keys.
- A recipe fails only if `count` or `outliers` is refused, or no key is left to derive edges from.
- Each edge of `by_count` is one of the keys, and none of its bins is empty.
- None of the four calls panics, given enough memory, whether it succeeds or is refused.

These are proved of `by_width` with no `min_size`, with any open ends and outliers, for Int, `Decimal(2)`, Duration, `time.Milliseconds`, `time.Seconds` and Moment keys (proved_widths.stet).
- The range that it divides goes from the smallest key to the largest, once the outliers are ignored.
- It makes exactly `count` bins, or one for each value if the range has fewer.
- Any key in that range, now or later, lands where exact, unrounded edges would put it.
- It fails only if `count` or `outliers` is refused or no key is left, and doesn't panic, given enough memory.

The compiler also checks that `edges.place` allocates nothing for text keys, so it copies no key or edge. Edges that are read from JSON are checked at run time, and refused unless they strictly increase and make a bin.

## What's only tested
- `by_count` comes as near as it can to equal shares, and float edges of equal width go where this page says, with or without outliers. The proofs alone would allow just one bin.
- Repair joins the bins that this page says, and loses as few kept edges as it can. Repair and `by_count` are compared with slow, plain versions.
- A recipe's open bins are its closed ones with the outermost stretched, and it returns the right `outer`.
- The check that a kept edge stayed is right, and so are ranges' intervals and labels.
- A long text key or point doesn't slow a whole call in a development build.
- Saved edges keep their open ends and give the same bins when they're loaded, for Int, F64, Decimal, `time.Milliseconds`, `time.Seconds`, Moment and text keys.
- A call fails with the right `Problem` and index, calls the key function once for each item, and passes on its failure.
- Other types of key run the same code as Int and F64, but the first list isn't proved for them. Text, Decimals and times have tests.

## Running the checks
Run these in this folder. The first two have to pass before a change lands, and each takes a minute or two.

```sh
stet prove --thorough
stet test --thorough --scripts
python3 slow/planted_panics.py
```
The checks are in three folders, because they run in three ways.
- tests/ has the ordinary tests, in a file for each feature, and `stet test` runs them.
- test/ has scripts, which Stet looks for in a folder of that name and only runs with `--scripts`. They cut ten million numbers, time long keys, and run this page's examples.
- slow/ has a script that takes some minutes, so you run it by hand. It plants panics where calls are refused, and checks that the proofs catch each one.

To read the code, start at bins.stet, which has the four calls.
