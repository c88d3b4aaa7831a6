// How edges are saved as JSON, which saved edges load, and that loaded ones give the same bins.
import json { Json }
import time
import ../bins { Binned, Edges, Open, Outer, Owner }
import ../equal_width { Measure }
import ./helpers { Count, Usd, report }

const ages = [4, 9, 19, 30, 70, 82]

fn reloaded<K: Json + Ordered + Copy + Owned>(edges: Edges<K>) -> Edges<K> {
  json.decode<Edges<K>>(json.encode(edges))
}

test "edges are saved with their boundary rules" {
  edges = Edges<Int>.new([0, 18, 65], :below, :own_bin)
  saved = `{"points":[0,18,65],"owner":"below","outer":"own_bin"}`
  expect json.encode(edges) == saved and json.decode<Edges<Int>>(saved) == edges
}

test "edges are saved with their open ends" {
  edges = Edges<Int>.new([18, 65], open: :high)
  saved = `{"points":[18,65],"owner":"above","outer":"included","open":"high"}`
  expect json.encode(edges) == saved and json.decode<Edges<Int>>(saved) == edges
}

test "an outer rule is saved even if its end is open" {
  binned = bins.by_edges(ages, age => age, [0, 18, 65], outer: :own_bin, min_size: 1, open: :high)
  expect json.encode(binned.edges)
    == `{"points":[0,18,65],"owner":"above","outer":"own_bin","open":"high"}`
}

test "edges that repair left with no points are saved and loaded" {
  outer = each(Outer.all)
  binned = bins.by_edges(ages, age => age, [18, 65], outer: outer, min_size: 3, open: :both)
  expect json.encode(binned.edges)
    == `{"points":[],"owner":"above","outer":"` + outer.name + `","open":"both"}`
  expect bins.apply(ages, age => age, reloaded(binned.edges)) == binned
  expect report(bins.apply([-1, 130], age => age, reloaded(binned.edges))) == "any [-1, 130]"
}

test "edges that repair kept are saved like any others" {
  keys = [4, 9, 16, 19, 30, 41, 70, 82]
  kept =
    bins.by_edges(keys, n => n, [0, 13, 18, 25, 65], min_size: 2, open: :high, keep: [18]).edges
  given = bins.by_edges(keys, n => n, [0, 18, 65], open: :high).edges
  expect json.encode(kept) == json.encode(given) and reloaded(kept) == given
}

test "saved edges that name no open end load as closed" {
  edges = json.decode<Edges<Int>>(`{"points":[0,18,65],"owner":"above","outer":"included"}`)
  expect report(bins.apply([-1, 65, 66], n => n, edges))
    == "0 to under 18 []; 18 to 65 [65]; low [-1]; high [66]"
}

test "saved edges that say that neither end is open load, and are saved again without it" {
  saved = `{"points":[0,18],"owner":"above","outer":"included","open":"neither"}`
  expect json.encode(json.decode<Edges<Int>>(saved))
    == `{"points":[0,18],"owner":"above","outer":"included"}`
}

test "saved edges with an unknown end, no owner or a fraction for an Int are refused" {
  saved = each(
    `{"points":[0,18],"owner":"above","outer":"included","open":"top"}`,
    `{"points":[0,18],"outer":"included"}`,
    `{"points":[0,18.5],"owner":"above","outer":"included"}`,
  )
  expect json.decode<Edges<Int>>(saved) fails json.Error { .. }
}

test "saved edges load only if they strictly increase, have no NaN and make a bin" {
  nan = F64.nan()

  // A lone NaN isn't out of order with anything, so only the rule on NaNs can refuse it.
  choices: List<List<F64>> = [
    [],
    [1.0],
    [nan],
    [1.0, 2.0],
    [1.0, 1.0],
    [2.0, 1.0],
    [1.0, nan],
    [1.0, 2.0, nan],
  ]
  points = choices[each(0..choices.size)]
  (owner, outer, open) = (each(Owner.all), each(Outer.all), each(Open.all))
  var fields = json.object().put("points", points).put("owner", owner.name).put("outer", outer.name)
  if open != :neither { fields = fields.put("open", open.name) }
  saved = fields.finish()
  makes_a_bin = points == [1.0, 2.0]
    or (points == [1.0] and (open != :neither or outer == :own_bin))
    or (points.is_empty() and open == :both)
  if makes_a_bin {
    expect json.decode<Edges<F64>>(saved) == Edges<F64>.new(points, owner, outer, open)
  } else {
    expect json.decode<Edges<F64>>(saved) fails json.Error { .. }
  }
}

test "loaded edges put later keys in a recipe's open bins" {
  edges = bins.by_count([10, 20, 30, 40, 50, 60, 70, 80], n => n, 4, open: :both).edges
  expect report(bins.apply([1, 900], n => n, reloaded(edges)))
    == "under 30 [1]; 30 to under 50 []; 50 to under 70 []; 70 and over [900]"
}

test "float edges read back exactly" (points: List<F64>, owner: Owner) {
  ends: List<F64> = [-F64.infinity(), 1.0 / 3.0, F64.infinity()]
  edges = Edges<F64>.new((points.filter(x => not x.is_nan()) + ends).sorted(), owner)
  expect reloaded(edges) == edges
}

fn check_reloading<K: Json + Ordered + Copy + Owned>(keys: [K], binned: Binned<K, K>) {
  expect bins.apply(keys, key => key, reloaded(binned.edges)) == binned
}

fn check_both_recipes<K: Json + Measure + Ordered + Copy + Owned>(
  keys: [K],
  count: Int,
  owner: Owner,
) {
  for open in Open.all {
    check_reloading(keys, bins.by_width(keys, key => key, count, owner, open: open))
    check_reloading(keys, bins.by_count(keys, key => key, count, owner, open: open))
  }
}

data Request { took: Duration? }

test "the edges of durations are saved in the unit that the key names, to the microsecond" {
  requests = [Request { took: 100ms }, Request { took: none }, Request { took: 200ms }]
  in_ms = bins.by_width(requests, request => time.Milliseconds(try request.took), 3)
  saved = json.encode(in_ms.edges)
  expect saved == `{"points":[100,133.334,166.667,200],"owner":"above","outer":"included"}`

  loaded = json.decode<Edges<time.Milliseconds>>(saved)
  expect bins.apply(requests, request => request.took, loaded) == in_ms
  expect loaded.place(133_333us) == :bin(0) and loaded.place(133_334us) == :bin(1)

  in_seconds = bins.by_width(requests, request => time.Seconds(try request.took), 3, owner: :below)
  expect json.encode(in_seconds.edges)
    == `{"points":[0.1,0.133333,0.166666,0.2],"owner":"below","outer":"included"}`
}

test "loaded edges give the same bins of numbers" (
  ints: [Int; 3],
  floats: List<F64>,
  prices: [Usd; 3],
  count: Count,
  owner: Owner,
) {
  check_both_recipes(ints, count, owner)
  check_both_recipes(prices, count, owner)

  // A NaN is never an edge, and a list that has one isn't equal to itself.
  check_both_recipes(floats.filter(key => not key.is_nan()) + [0.5], count, owner)
}

test "loaded edges give the same bins of durations" (
  milliseconds: [time.Milliseconds; 3],
  seconds: [time.Seconds; 3],
  count: Count,
  owner: Owner,
) {
  check_both_recipes(milliseconds, count, owner)
  check_both_recipes(seconds, count, owner)
}

test "loaded edges give the same bins of moments" (
  moments: [Moment; 3],
  count: Count,
  owner: Owner,
) {
  check_both_recipes(moments, count, owner)
}

test "loaded edges give the same bins of text" (keys: [Text; 3], count: Count, owner: Owner) {
  for open in Open.all {
    check_reloading(keys, bins.by_count(keys, key => key, count, owner, open: open))
  }
}

test "edges at the ends of their types are loaded exactly" {
  owner = each(Owner.all)
  ends = [Int.min_value(), Int.max_value()]
  check_both_recipes(ends, 7, owner)
  check_both_recipes(ends.map(n => Usd.units(n)), 7, owner)

  // These are clamped to the longest durations, and to moments some 18,000 years from 1970.
  check_both_recipes(ends.map(n => time.Milliseconds(n * 1us)), 7, owner)
  check_both_recipes(ends.map(n => time.Seconds(n * 1us)), 7, owner)
  check_both_recipes(ends.map(n => Moment.epoch() + n * 1us), 7, owner)
}
