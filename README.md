# bins
A Stet package that cuts items into ordered bins, such as bands of ages, prices or response times. You give it items, a key function, and either the edges or a recipe for deriving them. You get the bins with their members, lists of the items whose keys are low, high or missing, and the final edges, which you can use again on later data.

Add it with `stet add PATH/TO/THIS/FOLDER local/bins`, and then:

```stet
import local/bins

data Person { name: Text, age: Int? }

fn main() {
  people = [
    Person { name: "Ann", age: 34 },
    Person { name: "Bo", age: none },
    Person { name: "Cy", age: 18 },
    Person { name: "Di", age: 7 },
  ]

  binned = bins.by_edges(people, person => person.age, [0, 18, 65, 120], min_size: 1)
  for bin in binned.bins {
    Console.print("{bin.range}: {bin.members.map(person => person.name).join(", ")}")
  }

  Console.print("{binned.missing.size} missing, edges {binned.edges.points}")

  later = bins.apply([70, 130], age => age, binned.edges)
  Console.print("later: {later.bins[1].members} in {later.bins[1].range}, {later.high} high")
}
```
```
[0, 18): Di
[18, 120]: Ann, Cy
1 missing, edges [0, 18, 120]
later: [70] in [18, 120], [130] high
```
Nobody was 65 or over, so that bin joined its neighbor. demo/main.stet is a longer example, which derives edges and saves them.

## Calls
| Call | Its edges |
|-|-|
| `by_edges(items, key, points, owner, outer, min_size)` | Your points, in ascending order. One that's repeated counts once. |
| `by_width(items, key, count, owner, min_size)` | Evenly spaced from the smallest key to the largest. |
| `by_count(items, key, count, owner, min_size)` | Keys of the items, chosen so that the bins hold about as many each. |
| `apply(items, key, edges)` | Exactly these. Nothing is derived or repaired. |

`owner`, `outer` and `min_size` are optional. Each call returns a `Binned`, with `bins` (each has a `range` and `members`), `low`, `high`, `missing` and `edges`. Items are copied, and keep their order in every list.

A key can be of any ordered type, including text. A key that's `none` or a NaN is missing. `by_width` needs distances, so its keys are Int, F64, a Decimal, Duration, `time.Milliseconds`, `time.Seconds` or Moment. Convert any other number in the key function, as in `person => Int(person.age)`.

An `Edges` holds its `points` together with its boundary rules, so keep the whole value and not just the points. `json.encode` and `json.decode` save and load one, `bins.Edges<Int>.new(points, owner, outer)` makes one, and `edges.place(key)` says where a single key belongs.

The edges of plain Duration keys can't be saved, since JSON has no form for a Duration, and `json.encode` won't compile. Give the key a unit, `time.Milliseconds` or `time.Seconds`, in its field's type or in the key function. That gives the same bins, and keeps every microsecond:

```stet
binned = bins.by_width(requests, request => time.Milliseconds(request.took), 3)
saved = json.encode(binned.edges)  // {"points":[100,133.334,166.667,200],"owner":"above",…}
edges = json.decode<bins.Edges<time.Milliseconds>>(saved)
```
If the field is optional, write `time.Milliseconds(try request.took)`. `apply` takes plain Durations with these edges.

A call fails with a `Problem` if the points are out of order, have a NaN or are too few for a bin, if `count` is less than 1, or if there's no key to derive edges from. A failure of the key function is passed on.

## Boundary rules
`owner` says which bin holds a key that's exactly on an edge. That leaves one outer edge with no bin on its owner's side, and `outer` settles that one. For the points 0, 18 and 65:

| | `owner: :above` (default) | `owner: :below` |
|-|-|-|
| `outer: :included` (default) | [0, 18) [18, 65] | [0, 18] (18, 65] |
| `outer: :excluded` | [0, 18) [18, 65) | (0, 18] (18, 65] |
| `outer: :own_bin` | [0, 18) [18, 65) [65, 65] | [0, 0] (0, 18] (18, 65] |

The recipes choose `:included`, or `:own_bin` where a cut falls on the outer edge. So the keys 1, 2, 5, 5, 5, 5 can be cut into [1, 5) and [5, 5], with the edges 1 and 5. Count the bins with `bins.size`, and not from the points.

## Recipes and repair
- **Equal counts.** Each cut goes between two different keys, as near as it can to the end of its share. Cuts that coincide count once, so repeated values may leave fewer than `count` bins. None is empty.
- **Equal widths.** For whole numbers, Decimals and times, an edge is rounded so that each key lands where the exact edge would put it. A range with fewer than `count` values gets a bin for each. Float edges are even to within rounding, and an infinite key is low or high.
- **Repair.** Going up from the lowest bin, one with fewer than `min_size` members joins the next. Any that are still underfilled at the top join the bin below. `min_size: 1` removes empty bins.

Ten million numbers take under a second to cut into ten bins, and about five seconds for a million bins. `count` has no limit, and `by_width` takes memory for each bin that it makes.

## What's proved
These are proved for Int and F64 keys, with a key function that reads a field (proved.stet). Other types of key run the same code, and text, Decimals and times are tested.
- Every item lands in exactly one place, in its original order. Its key alone decides the place, so equal keys land together.
- A bin's members are exactly the items whose keys are in its range.
- Applying the returned edges to the same items gives the same result.
- Edges strictly increase. Those that are read from JSON are checked as they're read.
- Every bin has at least `min_size` members, unless it's the only one. Repair moves no item into the bins or out of them.
- A recipe makes at most `count` bins, and leaves no item low or high, apart from infinite keys in `by_width`. It fails only for the reasons above.
- An edge of equal width between whole numbers divides keys as the exact fraction would.
- None of the four calls panics.

Which edges a recipe chooses and which ones repair removes are only tested, against slow, plain versions. The table of boundary rules, which given points are accepted, telling which floats are infinite and the round trip through JSON are only tested too.
