// Bins with open ends, from given edges and from the recipes.
import ../bins { Binned, Edges, Open, Outer, Owner, Problem, Range }
import ./helpers { Count, MinSize, Small, ints, members, report }

test "given edges with both ends open gain a bin at each end" {
  ages = [7, 18, 34, 65, 130, -1]
  binned = bins.by_edges(ages, age => if age < 0 { none } else { age }, [18, 65], open: :both)
  expect report(binned)
    == "under 18 [7]; 18 to under 65 [18, 34]; 65 and over [65, 130]; missing [-1]"
  expect binned.edges.points == [18, 65]
  expect binned.bins.map(bin => "{bin.range}") == ["(.., 18)", "[18, 65)", "[65, ..)"]
  expect binned.bins[0].range.from is none and not binned.bins[0].range.includes_from
  expect binned.bins[2].range.to is none and not binned.bins[2].range.includes_to
}

test "the owner holds an outermost point that an open end has made an inner edge" {
  expect report(bins.by_edges([7, 18, 34, 65, 130], n => n, [18, 65], owner: :below, open: :both))
    == "18 and under [7, 18]; over 18 to 65 [34, 65]; over 65 [130]"
}

test "text keys can have open ends" {
  names: List<Text> = ["Ann", "Mo", "Zed"]
  binned = bins.by_edges(names, name => name, ["M"], open: :both)
  expect binned.bins.map(bin => "{bin.range.label()}: {bin.members.join(" ")}")
    == ["under M: Ann", "M and over: Mo Zed"]
}

test "the outer rule applies if its end is closed" {
  keys = [-1, 0, 18, 70]
  expect report(bins.by_edges(keys, n => n, [0, 18], owner: :below, outer: :included, open: :high))
    == "0 to 18 [0, 18]; over 18 [70]; low [-1]"
  expect report(bins.by_edges(keys, n => n, [0, 18], owner: :below, outer: :excluded, open: :high))
    == "over 0 to 18 [18]; over 18 [70]; low [-1, 0]"
  expect report(bins.by_edges(keys, n => n, [0, 18], owner: :below, outer: :own_bin, open: :high))
    == "0 [0]; over 0 to 18 [18]; over 18 [70]; low [-1]"
}

test "the outer rule has no effect if its end is open" {
  expect report(
    bins.by_edges([-1, 0, 18, 70], n => n, [0, 18], outer: each(Outer.all), open: :high)
  ) == "0 to under 18 [0]; 18 and over [18, 70]; low [-1]"
}

test "one open end needs a point" {
  expect bins.by_edges([-1, 0, 18, 70], n => n, [], open: :high) fails Problem.too_few_edges
}

test "a bin that's joined with an open one is open" {
  binned = bins.by_edges([7, 18, 34], n => n, [0, 18, 65], min_size: 1, open: :high)
  expect report(binned) == "0 to under 18 [7]; 18 and over [18, 34]"
  expect binned.edges.points == [0, 18]
}

test "repair may leave one bin with no edges, which holds any later key" {
  binned = bins.by_edges([7, 18, 34], n => n, [18, 65], min_size: 2, open: :both)
  expect report(binned) == "any [7, 18, 34]" and binned.edges.points.is_empty()
  expect report(bins.apply([-1, 130], n => n, binned.edges)) == "any [-1, 130]"
}

test "equal counts stretch their outermost bins, and later keys land in them" {
  binned = bins.by_count([10, 20, 30, 40, 50, 60, 70, 80], n => n, 4, open: :both)
  expect report(binned)
    == "under 30 [10, 20]; 30 to under 50 [30, 40]; 50 to under 70 [50, 60]; 70 and over [70, 80]"
  expect binned.edges.points == [30, 50, 70]
  expect report(bins.apply([1, 900], n => n, binned.edges))
    == "under 30 [1]; 30 to under 50 []; 50 to under 70 []; 70 and over [900]"
}

test "a bin of a single value is stretched if its end is open" {
  keys = [1, 2, 5, 5, 5, 5]
  expect report(bins.by_count(keys, n => n, 2, open: :high))
    == "1 to under 5 [1, 2]; 5 and over [5, 5, 5, 5]"
  binned = bins.by_count(keys, n => n, 2, open: :low)
  expect report(binned) == "under 5 [1, 2]; 5 [5, 5, 5, 5]" and binned.edges.place(6) == :high
}

test "the one bin of identical keys is stretched, and still holds them" {
  owner = each(Owner.all)
  expect report(bins.by_count([7, 7], n => n, 3, owner, open: :low)) == "7 and under [7, 7]"
  expect report(bins.by_count([7, 7], n => n, 3, owner, open: :high)) == "7 and over [7, 7]"
  expect report(bins.by_width([7, 7], n => n, 3, owner, open: :both)) == "any [7, 7]"
}

test "an infinity in an open bin counts toward its size" {
  keys = [-F64.infinity(), 0.0, 0.25, 1.0, F64.infinity(), F64.nan()]
  binned = bins.by_width(keys, x => x, 2, min_size: 2, open: :high)
  expect binned.bins.map(bin => bin.range.label()) == ["0 to under 0.5", "0.5 and over"]
  expect binned.bins[0].members == [0.0, 0.25] and binned.bins[1].members == [1.0, F64.infinity()]
  expect binned.low == [-F64.infinity()] and binned.high.is_empty()
  expect binned.missing.size == 1 and binned.missing[0].is_nan()
}

test "a recipe needs a key to derive from, whichever ends are open" {
  open = each(Open.all)
  expect bins.by_count([F64.nan()], x => x, 1, open: open) fails Problem.no_keys
  expect bins.by_width([F64.infinity()], x => x, 1, open: open) fails Problem.no_keys
}

test "an open end gives the same members as a given point beyond every key" (
  small_keys: List<Small>,
  first: Small,
  rest: List<Small>,
  owner: Owner,
  outer: Outer,
  min_size: MinSize,
) {
  open = each(Open.low, Open.high, Open.both)
  (keys, points) = (ints(small_keys), ints(rest + [first]).sorted())
  var wider = copy points
  if open != :high { wider.insert(0, -100) }
  if open != :low { wider.push(100) }
  is_outer_closed = (owner, open) is (:above, :low) | (:below, :high)
  closed = bins.by_edges(
    keys,
    key => key,
    wider,
    owner,
    outer: if is_outer_closed { outer } else { :included },
    min_size: min_size,
  )
  binned = bins.by_edges(keys, key => key, points, owner, outer, min_size, open)
  expect members(binned) == members(closed)
  expect binned.low == closed.low and binned.high == closed.high
  expect binned.edges.points == closed.edges.points.filter(point => point.abs() < 100)
}

// Takes the outer end off the first range, the last or both.
fn plain_stretch<K: Ordered + Copy + Owned>(closed: Binned<K, K>, open: Open) -> List<Range<K>> {
  var ranges = closed.bins.map(bin => bin.range)
  last = ranges.size - 1
  if open is :low | :both {
    ranges[0] = Range { ..ranges[0], from: none, includes_from: false }
  }

  if open is :high | :both {
    ranges[last] = Range { ..ranges[last], to: none, includes_to: false }
  }

  ranges
}

test "a recipe's open bins are its closed ones, with the outermost stretched" (
  first: Small,
  rest: List<Small>,
  count: Count,
  owner: Owner,
  open: Open,
) {
  keys = ints(rest + [first])
  expect bins.by_count(keys, key => key, count, owner, open: open).bins.map(bin => bin.range)
    == plain_stretch(bins.by_count(keys, key => key, count, owner), open)
  expect bins.by_width(keys, key => key, count, owner, open: open).bins.map(bin => bin.range)
    == plain_stretch(bins.by_width(keys, key => key, count, owner), open)
}
