// Which edges repair keeps when it's asked to, and what becomes of those that it can't.
import ../bins { Binned, Edges, Open, Outer, Owner, Problem, Range }
import ./helpers { MinSize, Small, Usd, ints, lists_with_up_to_two_of, report }
import ./plain_repair { most_groups, plain_repair, ranges_of }

const ages = [4, 9, 16, 19, 30, 41, 70, 82]
const bands = [0, 13, 18, 25, 65]

fn in_bands(keys: [Int], keep: [Int], min_size: Int = 2) -> Binned<Int, Int> {
  bins.by_edges(keys, age => age, bands, min_size: min_size, open: :high, keep: keep)
}

test "an underfilled bin just below a kept edge joins the one below it" {
  expect report(in_bands(ages, [18]))
    == "0 to under 18 [4, 9, 16]; 18 to under 65 [19, 30, 41]; 65 and over [70, 82]"
}

test "the returned edges don't remember which were kept" {
  edges = in_bands(ages, [18]).edges
  expect edges.points == [0, 18, 65]
  expect edges == bins.by_edges(ages, age => age, [0, 18, 65], open: :high).edges
  expect report(bins.apply([17, 18], age => age, edges))
    == "0 to under 18 [17]; 18 to under 65 [18]; 65 and over []"
}

test "keeping an edge that repair would have left changes nothing" {
  binned = in_bands(ages, [])
  expect report(binned)
    == "0 to under 13 [4, 9]; 13 to under 25 [16, 19]; 25 to under 65 [30, 41]; 65 and over [70, 82]"
  expect in_bands(ages, [each(25, 0)]) == binned
}

test "with no minimum size, keeping an edge leaves every bin" {
  binned = in_bands(ages, [18], min_size: 0)
  expect binned.bins.size == 5 and binned.edges.points == bands
}

test "the edges to keep may be in any order, and repeated" {
  expect report(in_bands([4, 9, 16, 19, 22, 30, 70, 82], [65, 18, 18]))
    == "0 to under 18 [4, 9, 16]; 18 to under 65 [19, 22, 30]; 65 and over [70, 82]"
}

test "a float edge that's owned below is kept between open ends" {
  keys = [50.0, 100.0, 200.0, 300.0, 700.0, F64.nan()]
  points = [100.0, 200.0, 500.0]
  binned =
    bins.by_edges(keys, x => x, points, owner: :below, min_size: 2, open: :both, keep: [200.0])
  expect report(binned) == "200 and under [50, 100, 200]; over 200 [300, 700]; missing [NaN]"
  expect binned.edges.points == [200.0]
}

test "keeping -0.0 keeps the point 0.0, which is returned as it was given" {
  keys = [-3.0, -2.0, -0.5, 1.0, 2.0]
  binned = bins.by_edges(keys, x => x, [-1.0, 0.0], min_size: 2, open: :both, keep: [-0.0])
  expect binned.edges.points.map(point => point.bits()) == [0]
}

test "keeping a closed outer edge only matters if it has a bin to itself" {
  (keys, outer) = ([-1, 5, 5, 15, 30, 30, 31], each(Outer.own_bin, Outer.included))
  binned = bins.by_edges(keys, n => n, [0, 10, 30], outer: outer, min_size: 2, keep: [30])
  expect report(binned)
    == if outer == :own_bin {
      "0 to under 30 [5, 5, 15]; 30 [30, 30]; low [-1]; high [31]"
    } else {
      "0 to under 10 [5, 5]; 10 to 30 [15, 30, 30]; low [-1]; high [31]"
    }
}

test "a text edge is kept" {
  names: List<Text> = ["Ann", "Bo", "Hal", "Mo", "Zed"]
  binned =
    bins.by_edges(names, name => name, ["G", "M", "T"], min_size: 2, open: :both, keep: ["M"])
  expect binned.bins.map(bin => "{bin.range.label()}: {bin.members.join(" ")}")
    == ["under M: Ann Bo Hal", "M and over: Mo Zed"]
}

test "a price edge is kept, and the outer edge stays excluded" {
  prices: List<Usd> = [1.00, 4.99, 5.00, 9.99, 10.00, 25.00, 30.00, 50.00]
  points: List<Usd> = [0.00, 5.00, 10.00, 20.00, 50.00]
  kept = bins.by_edges(prices, price => price, points, outer: :excluded, min_size: 2, keep: [20.00])
  expect report(kept)
    == "0.00 to under 5.00 [1.00, 4.99]; 5.00 to under 20.00 [5.00, 9.99, 10.00]; "
      + "20.00 to under 50.00 [25.00, 30.00]; high [50.00]"
  expect kept.edges.outer == :excluded

  none_kept = bins.by_edges(prices, price => price, points, outer: :excluded, min_size: 2)
  expect none_kept.edges.points == [0.00, 5.00, 10.00, 50.00]
  expect none_kept.high == [50.00] and none_kept.edges.outer == :excluded
}

test "a kept edge is lost if too few items are on one side of it to fill a bin" {
  expect report(in_bands([4, 19, 30, 41], [18])) == "0 to under 25 [4, 19]; 25 and over [30, 41]"
  expect report(in_bands([4, 9, 16, 19], [18])) == "0 to under 13 [4, 9]; 13 and over [16, 19]"
  expect report(in_bands([], bands)) == "0 and over []"
}

test "of two kept edges with too few items between them, the lower stays" {
  expect report(in_bands(ages, [25, 18]))
    == "0 to under 18 [4, 9, 16]; 18 to under 65 [19, 30, 41]; 65 and over [70, 82]"
}

test "a kept outer edge loses its own bin if that's underfilled" {
  expect report(bins.by_edges([1, 2, 9], n => n, [0, 9], outer: :own_bin, min_size: 2, keep: [9]))
    == "0 to 9 [1, 2, 9]"
  expect report(
    bins.by_edges([0, 1, 2], n => n, [0, 9], owner: :below, outer: :own_bin, min_size: 2, keep: [0])
  ) == "0 to 9 [0, 1, 2]"
}

test "the first edge to keep that isn't a point is refused, whatever the minimum size" {
  min_size = each(2, 0, -1)
  expect in_bands(ages, [18, 21, 99], min_size) fails Problem.kept_edge_not_a_point(1)
  expect in_bands(ages, [65, 65, 99, -1], min_size) fails Problem.kept_edge_not_a_point(2)
}

fn with_open_ends<K: Ordered + Copy + Owned>(keys: [K], points: [K], keep: [K]) -> Binned<K, K> {
  bins.by_edges(keys, key => key, points, owner: :below, min_size: 2, open: :both, keep: keep)
}

test "nothing can be kept if there are no points" {
  expect with_open_ends(ages, [], [18]) fails Problem.kept_edge_not_a_point(0)
}

test "an edge to keep that has a NaN is refused, even inside a tuple" {
  (keys, points) = ([50.0, 100.0, 200.0, 300.0, 700.0, F64.nan()], [100.0, 200.0, 500.0])
  expect with_open_ends(keys, points, [F64.nan()]) fails Problem.kept_edge_not_a_point(0)
  (pairs, keep) = ([(1, 0.5), (2, 0.5)], [(1, 0.5), (2, F64.nan())])
  expect with_open_ends(pairs, pairs, keep) fails Problem.kept_edge_not_a_point(1)
}

test "a problem with the points is reported before one with the edges to keep" {
  expect bins.by_edges(ages, age => age, [0, 81, 65], keep: [21]) fails Problem.edge_out_of_order(2)
  expect bins.by_edges(ages, age => age, [0], keep: [21]) fails Problem.too_few_edges
  expect with_open_ends([1.0], [0.0, F64.nan()], [F64.nan()]) fails Problem.edge_is_nan(1)
}

// README.md's check for whether a kept edge stayed.
fn stayed(binned: Binned<Int, Int>, edge: Int) -> Bool {
  binned.bins[1..].any(bin => bin.range.from == edge)
}

const readme: [u8] = embed "../README.md"

expect readme.contains("`binned.bins[1..].any(bin => bin.range.from == edge)`")

test "README.md's check says whether a kept outer edge still has its own bin" {
  lost =
    bins.by_edges([4, 9, 18], n => n, [18], outer: :own_bin, min_size: 2, open: :low, keep: [18])
  expect report(lost) == "18 and under [4, 9, 18]" and not stayed(lost, 18)
  kept = bins.by_edges(
    [4, 9, 18, 18],
    n => n,
    [18],
    outer: :own_bin,
    min_size: 2,
    open: :low,
    keep: [18],
  )
  expect report(kept) == "under 18 [4, 9]; 18 [18, 18]" and stayed(kept, 18)
}

test "README.md's check says whether a kept inner edge stayed" {
  expect not stayed(bins.by_edges([4, 19, 30], n => n, [0, 18, 65], min_size: 2, keep: [18]), 18)
  expect stayed(bins.by_edges([4, 9, 19, 30], n => n, [0, 18, 65], min_size: 2, keep: [18]), 18)
}

// Two bins meet at an edge if the keys on it and just beside it don't all land in the same one.
test "README.md's check says whether two bins meet at an edge, under every rule" {
  (owner, outer, open) = (each(Owner.all), each(Outer.all), each(Open.all))
  choices: List<List<Int>> = [[18], [0, 18], [0, 18, 65]]
  for points in choices {
    _ = Edges<Int>.new(points, owner, outer, open) catch :too_few_edges { continue }
    for keys in lists_with_up_to_two_of([0, 9, 18, 30, 65]) {
      for edge in points {
        binned =
          bins.by_edges(keys, n => n, points, owner, outer, min_size: 2, open: open, keep: [edge])
        beside = bins.apply([edge - 1, edge, edge + 1], n => n, binned.edges)
        expect stayed(binned, edge) == (beside.bins.count(bin => not bin.members.is_empty()) == 2)
      }
    }
  }
}

// Splits a row of ranges wherever two of them meet at one of these points.
fn sections(ranges: [Range<Int>], points: [Int]) -> List<List<Range<Int>>> {
  var found = List<List<Range<Int>>>()
  for range in ranges {
    if found.is_empty() or points.any(point => range.from == point) { found.push([]) }
    found[found.size - 1].push(range)
  }

  found
}

fn whole(section: [Range<Int>]) -> Range<Int> {
  last = section[section.size - 1]
  Range { ..section[0], to: last.to, includes_to: last.includes_to }
}

// The points where one range meets the next.
fn meeting_points(ranges: [Range<Int>]) -> List<Int> { ranges[1..].filter_map(range => range.from) }

fn check_keeping(
  keys: [Int],
  keep: [Int],
  min_size: Int,
  cut: fn(Int, [Int]) -> Binned<Int, Int> fails Problem,
) {
  (given, usual, binned) = (cut(0, []), cut(min_size, []), cut(min_size, keep))

  // A section between kept edges that can't fill a bin joins its neighbor, as a bin would. Then
  // each section is repaired by itself.
  wholes = sections(ranges_of(given), keep).map(section => whole(section))
  staying = meeting_points(plain_repair(wholes, keys, min_size))
  expect ranges_of(binned) == sections(ranges_of(given), staying)
    .flat_map(section => plain_repair(section, keys, min_size))

  // No other choice would save more of the kept edges.
  sizes = wholes.map(range => keys.count(key => range.has(key)))
  expect meeting_points(ranges_of(binned)).count(point => keep.has(point))
    == (most_groups(sizes, min_size) else 1) - 1

  expect binned.bins.size == 1 or binned.bins.all(bin => bin.members.size >= min_size)
  expect binned.low == usual.low and binned.high == usual.high
  expect bins.apply(keys, key => key, binned.edges) == binned
  expect cut(min_size, meeting_points(ranges_of(usual)).filter(point => keep.has(point))) == usual
}

test "repair keeps the same edges as a plain version, under every rule" (
  small_keys: List<Small>,
  inner: [Small; 6],
  wanted: List<Small>,
  owner: Owner,
  outer: Outer,
  min_size: MinSize,
  open: Open,
) {
  keys = ints(small_keys)
  points = (ints(inner) + [-4, 4]).sorted()
  check_keeping(
    keys,
    ints(wanted).filter(entry => points.has(entry)),
    min_size,
    (size, keep) => bins.by_edges(keys, key => key, points, owner, outer, size, open, keep),
  )
}

// Random keys seldom fill a bin on both sides of an underfilled one, so this tries every way.
test "repair keeps the same edges as a plain version, however five bins are filled" {
  (owner, min_size) = (each(Owner.all), each(2, 3))
  points = [0, 1, 2, 3, 4]
  for keys in lists_with_up_to_two_of(points) {
    for choice in 0..2.pow(5) {
      check_keeping(
        keys,
        points.filter(point => choice / 2.pow(point) % 2 == 1),
        min_size,
        (size, keep) => bins.by_edges(
          keys,
          key => key,
          points,
          owner,
          outer: :own_bin,
          min_size: size,
          keep: keep,
        ),
      )
    }
  }
}
