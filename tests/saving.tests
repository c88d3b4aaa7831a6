// Edges of each type of key are saved as JSON and loaded, as a program that imports them would.
import json { Json }
import time
import ../bins { Binned, Edges, Open, Owner }
import ../equal_width { Measure }
import ./helpers { Count, Usd }

data Request { took: Duration? }

fn check_reloading<K: Json + Ordered + Copy + Owned>(keys: [K], binned: Binned<K, K>) {
  loaded = json.decode<Edges<K>>(json.encode(binned.edges))
  expect bins.apply(keys, key => key, loaded) == binned
}

fn check_both_recipes<K: Json + Measure + Ordered + Copy + Owned>(
  keys: [K],
  count: Int,
  owner: Owner,
) {
  for open in Open.all {
    check_reloading(keys, bins.by_width(keys, key => key, count, owner, open: open))
    check_reloading(keys, bins.by_count(keys, key => key, count, owner, open: open))
  }
}

test "the edges of durations are saved in the unit that the key names, to the microsecond" {
  requests = [Request { took: 100ms }, Request { took: none }, Request { took: 200ms }]
  in_ms = bins.by_width(requests, request => time.Milliseconds(try request.took), 3)
  saved = json.encode(in_ms.edges)
  expect saved == `{"points":[100,133.334,166.667,200],"owner":"above","outer":"included"}`

  loaded = json.decode<Edges<time.Milliseconds>>(saved)
  expect bins.apply(requests, request => request.took, loaded) == in_ms
  expect loaded.place(133_333us) == :bin(0) and loaded.place(133_334us) == :bin(1)

  in_seconds = bins.by_width(requests, request => time.Seconds(try request.took), 3, :below)
  expect json.encode(in_seconds.edges)
    == `{"points":[0.1,0.133333,0.166666,0.2],"owner":"below","outer":"included"}`
}

test "loaded edges give the same bins of numbers" (
  ints: [Int; 3],
  floats: List<F64>,
  prices: [Usd; 3],
  count: Count,
  owner: Owner,
) {
  check_both_recipes(ints, count, owner)
  check_both_recipes(prices, count, owner)

  // A NaN is never an edge, and a list that has one isn't equal to itself.
  check_both_recipes(floats.filter(key => not key.is_nan()) + [0.5], count, owner)
}

test "loaded edges give the same bins of durations" (
  milliseconds: [time.Milliseconds; 3],
  seconds: [time.Seconds; 3],
  count: Count,
  owner: Owner,
) {
  check_both_recipes(milliseconds, count, owner)
  check_both_recipes(seconds, count, owner)
}

test "loaded edges give the same bins of moments" (
  moments: [Moment; 3],
  count: Count,
  owner: Owner,
) {
  check_both_recipes(moments, count, owner)
}

test "loaded edges give the same bins of text" (keys: [Text; 3], count: Count, owner: Owner) {
  for open in Open.all {
    check_reloading(keys, bins.by_count(keys, key => key, count, owner, open: open))
  }
}

test "edges at the ends of their types are loaded exactly" {
  owner = each(Owner.all)
  ends = [Int.min_value(), Int.max_value()]
  check_both_recipes(ends, 7, owner)
  check_both_recipes(ends.map(n => Usd.units(n)), 7, owner)

  // These are clamped to the longest durations, and to moments some 18,000 years from 1970.
  check_both_recipes(ends.map(n => time.Milliseconds(n * 1us)), 7, owner)
  check_both_recipes(ends.map(n => time.Seconds(n * 1us)), 7, owner)
  check_both_recipes(ends.map(n => Moment.epoch() + n * 1us), 7, owner)
}
