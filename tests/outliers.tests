// The extreme keys that by_width ignores at an open end.
import ../bins { Open, Owner, Problem }
import ./helpers { Count, MinSize, Small, ints, report }
import ./plain_repair { check_repair }

test "an outlier doesn't stretch equal widths, and still lands in a bin" {
  keys = [10, 20, 30, 40, 50, 60_010]
  expect report(bins.by_width(keys, n => n, 4, open: :high, outliers: 1))
    == "10 to under 20 [10]; 20 to under 30 [20]; 30 to under 40 [30]; 40 and over [40, 50, 60010]"
  expect report(bins.by_width(keys, n => n, 4, open: :high, outliers: 5))
    == "10 and over [10, 20, 30, 40, 50, 60010]"
  expect bins.by_width(keys, n => n, 4, open: :high, outliers: 6) fails Problem.no_keys
}

test "outliers are ignored at each open end" {
  keys = [-500, 0, 10, 20, 30, 900]
  expect report(bins.by_width(keys, n => n, 3, open: :both, outliers: 1))
    == "under 10 [-500, 0]; 10 to under 20 [10]; 20 and over [20, 30, 900]"
  expect bins.by_width(
    keys,
    n => n,
    3,
    open: :both,
    outliers: each(3, Int.max_value()),
  ) fails Problem.no_keys
}

test "with only the low end open, no outlier is ignored at the high end" {
  binned = bins.by_width([-500, 0, 10, 20, 30], n => n, 3, owner: :below, open: :low, outliers: 1)
  expect report(binned) == "10 and under [-500, 0, 10]; over 10 to 20 [20]; over 20 to 30 [30]"
  expect report(bins.apply([-9999, 31], n => n, binned.edges))
    == "10 and under [-9999]; over 10 to 20 []; over 20 to 30 []; high [31]"
}

test "outliers can't be negative, and need an open end" {
  keys = [10, 20, 30, 40, 50, 60_010]
  expect bins.by_width(
    keys,
    n => n,
    4,
    open: each(Open.all),
    outliers: -1,
  ) fails Problem.outliers_negative(-1)
  expect bins.by_width(keys, n => n, 4, outliers: 1) fails Problem.outliers_without_open_end
}

test "repeated outliers are counted one by one" {
  keys = [90, 0, 10, 90]
  expect bins.by_width(keys, n => n, 2, open: :high, outliers: 1).edges.points == [0, 45]
  expect bins.by_width(keys, n => n, 2, open: :high, outliers: 2).edges.points == [0, 5]
}

test "infinite and missing keys aren't among the outliers" {
  keys = [F64.infinity(), 99.0, 0.0, F64.nan(), 4.0, -99.0, -F64.infinity()]
  expect bins.by_width(keys, x => x, 2, open: :both, outliers: 1).edges.points == [2.0]
  expect bins.by_width(keys, x => x, 2, open: :both, outliers: 2) fails Problem.no_keys
}

test "one timeout among ten thousand response times needn't cost nine bins" {
  times = List.filled_by(9_999, i => (100 + i % 201) * 1ms) + [60s]
  expect bins.by_width(times, took => took, 10, min_size: 5).bins.size == 1
  binned = bins.by_width(times, took => took, 10, min_size: 5, open: :high, outliers: 1)
  expect binned.bins.size == 10 and binned.bins[9].range.label() == "280ms and over"
}

test "outliers give the edges that the other keys would, and then count in repair" (
  small_keys: List<Small>,
  count: Count,
  owner: Owner,
  min_size: MinSize,
) {
  (open, outliers) = (each(Open.low, Open.high, Open.both), each(0..=3))
  keys = ints(small_keys)
  var kept = copy keys
  for _ in 0..outliers {
    if open != :high and kept.find_min_by(key => key) is some(at) { _ = kept.remove(at) }
    if open != :low and kept.find_max_by(key => key) is some(at) { _ = kept.remove(at) }
  }

  if kept.is_empty() {
    expect bins.by_width(
      keys,
      key => key,
      count,
      owner,
      min_size,
      open,
      outliers,
    ) fails Problem.no_keys
    return
  }

  edges = bins.by_width(kept, key => key, count, owner, open: open).edges
  expect bins.by_width(keys, key => key, count, owner, min_size: 0, open: open, outliers: outliers)
    == bins.apply(keys, key => key, edges)
  check_repair(
    keys,
    min_size,
    size => bins.by_width(keys, key => key, count, owner, size, open, outliers),
  )
}
