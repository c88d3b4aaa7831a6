// Compares the package with slow, plain versions of its recipes. The proofs say that items land
// where the edges put them, and these say that the edges are the right ones.
import ../bins { Binned, Open, Outer, Owner, Range }
import ./helpers { Count, MinSize, Small, ints, members }
import ./plain_repair { check_repair }

test "missing keys don't move a recipe's edges" (
  keys: List<Small?>,
  count: Count,
  owner: Owner,
  min_size: MinSize,
) {
  present = keys.filter_map(key => F64(try key)) + [0.5]
  all = keys.map(key => key.map(value => F64(value))) + [some(F64.nan()), some(0.5)]
  expect bins.by_count(all, key => key, count, owner, min_size).edges
    == bins.by_count(present, key => key, count, owner, min_size).edges
  expect bins.by_width(all, key => key, count, owner, min_size).edges
    == bins.by_width(present, key => key, count, owner, min_size).edges
}

test "text keys keep the rules that are proved for numbers" (
  keys: List<Text?>,
  count: Count,
  owner: Owner,
  min_size: MinSize,
  open: Open,
) {
  items = keys + [some("m"), some("m")]
  binned = bins.by_count(items, item => item, count, owner, min_size, open)
  expect bins.apply(items, item => item, binned.edges) == binned
  expect binned.missing.size + binned.bins.sum(bin => bin.members.size) == items.size
  for bin in binned.bins {
    expect bin.members == items.filter(item => item is some(key) and bin.range.has(key))
    expect bin.members.size >= min_size or binned.bins.size == 1
  }
}

test "an open end gives the same members as a given point beyond every key" (
  small_keys: List<Small>,
  first: Small,
  rest: List<Small>,
  owner: Owner,
  outer: Outer,
  min_size: MinSize,
) {
  open = each(Open.low, Open.high, Open.both)
  (keys, points) = (ints(small_keys), ints(rest + [first]).sorted())
  var wider = copy points
  if open != :high { wider.insert(0, -100) }
  if open != :low { wider.push(100) }
  is_outer_closed = (owner, open) is (:above, :low) | (:below, :high)
  closed = bins.by_edges(
    keys,
    key => key,
    wider,
    owner,
    if is_outer_closed { outer } else { :included },
    min_size,
  )
  binned = bins.by_edges(keys, key => key, points, owner, outer, min_size, open)
  expect members(binned) == members(closed)
  expect binned.low == closed.low and binned.high == closed.high
  expect binned.edges.points == closed.edges.points.filter(point => point.abs() < 100)
}

// Takes the outer end off the first range, the last or both.
fn plain_stretch<K: Ordered + Copy + Owned>(closed: Binned<K, K>, open: Open) -> List<Range<K>> {
  var ranges = closed.bins.map(bin => bin.range)
  last = ranges.size - 1
  if open is :low | :both {
    ranges[0] = Range { ..ranges[0], from: none, includes_from: false }
  }

  if open is :high | :both {
    ranges[last] = Range { ..ranges[last], to: none, includes_to: false }
  }

  ranges
}

test "a recipe's open bins are its closed ones, with the outermost stretched" (
  first: Small,
  rest: List<Small>,
  count: Count,
  owner: Owner,
  open: Open,
) {
  keys = ints(rest + [first])
  expect bins.by_count(keys, key => key, count, owner, open: open).bins.map(bin => bin.range)
    == plain_stretch(bins.by_count(keys, key => key, count, owner), open)
  expect bins.by_width(keys, key => key, count, owner, open: open).bins.map(bin => bin.range)
    == plain_stretch(bins.by_width(keys, key => key, count, owner), open)
}

test "outliers give the edges that the other keys would, and then count in repair" (
  small_keys: List<Small>,
  count: Count,
  owner: Owner,
  min_size: MinSize,
) {
  (open, outliers) = (each(Open.low, Open.high, Open.both), each(0..=3))
  keys = ints(small_keys)
  var kept = copy keys
  for _ in 0..outliers {
    if open != :high and kept.find_min_by(key => key) is some(at) { _ = kept.remove(at) }
    if open != :low and kept.find_max_by(key => key) is some(at) { _ = kept.remove(at) }
  }

  if kept.is_empty() {
    expect bins.by_width(
      keys,
      key => key,
      count,
      owner,
      min_size,
      open,
      outliers,
    ) fails bins.Problem.no_keys
    return
  }

  edges = bins.by_width(kept, key => key, count, owner, open: open).edges
  expect bins.by_width(keys, key => key, count, owner, 0, open, outliers)
    == bins.apply(keys, key => key, edges)
  check_repair(
    keys,
    min_size,
    size => bins.by_width(keys, key => key, count, owner, size, open, outliers),
  )
}
