// Compares the package with slow, plain versions of its recipes. The proofs say that items land
// where the edges put them, and these say that the edges are the right ones.
import ../bins { Binned, Open, Outer, Owner, Range }
import ./helpers { Count, MinSize, Small, ints, lists_with_up_to_two_of, members }

fn ranges_of(binned: Binned<Int, Int>) -> List<Range<Int>> { binned.bins.map(bin => bin.range) }

test "missing keys don't move a recipe's edges" (
  keys: List<Small?>,
  count: Count,
  owner: Owner,
  min_size: MinSize,
) {
  present = keys.filter_map(key => F64(try key)) + [0.5]
  all = keys.map(key => key.map(value => F64(value))) + [some(F64.nan()), some(0.5)]
  expect bins.by_count(all, key => key, count, owner, min_size).edges
    == bins.by_count(present, key => key, count, owner, min_size).edges
  expect bins.by_width(all, key => key, count, owner, min_size).edges
    == bins.by_width(present, key => key, count, owner, min_size).edges
}

// The most groups of at least min_size that neighbors can be joined into, by trying every way.
fn most_groups(sizes: [Int], min_size: Int) -> Int? {
  if sizes.is_empty() { return 0 }
  var best: Int? = none
  for end in 1..=sizes.size {
    if sizes[..end].sum() >= min_size and most_groups(sizes[end..], min_size) is some(rest) {
      best = max(best else 0, rest + 1)
    }
  }

  best
}

test "repair only removes inner edges, and as few as it can" (
  small_keys: List<Small>,
  inner: [Small; 6],
  owner: Owner,
  outer: Outer,
  min_size: MinSize,
) {
  keys = ints(small_keys)
  points = (ints(inner) + [-4, 4]).sorted()
  before = bins.by_edges(keys, key => key, points, owner, outer)
  after = bins.by_edges(keys, key => key, points, owner, outer, min_size)
  expect after.bins.size == (most_groups(before.bins.map(bin => bin.members.size), min_size) else 1)
  expect after.low == before.low and after.high == before.high
  expect after.edges.owner == owner and after.edges.points.all(point => points.has(point))
  expect after.edges.points.first() == points.first() and after.edges.points.last() == points.last()
  if before.bins.all(bin => bin.members.size >= min_size) { expect after == before }
}

// Joins the lowest underfilled bin to the next, or the last to the one below, until none is left.
fn plain_repair(given: [Range<Int>], keys: [Int], min_size: Int) -> List<Range<Int>> {
  var ranges = copy given
  while ranges.size > 1 {
    sparse = ranges.find_where(range => keys.count(key => range.has(key)) < min_size) else break
    lower = min(sparse, ranges.size - 2)
    upper = ranges.remove(lower + 1)
    ranges[lower].to = upper.to
    ranges[lower].includes_to = upper.includes_to
  }

  ranges
}

fn check_repair(keys: [Int], min_size: Int, cut: fn(Int) -> Binned<Int, Int> fails bins.Problem) {
  expect ranges_of(cut(min_size)) == plain_repair(ranges_of(cut(0)), keys, min_size)
}

test "repair joins the same bins as a plain version, in each call" (
  small_keys: List<Small>,
  inner: [Small; 6],
  count: Count,
  owner: Owner,
  outer: Outer,
  min_size: MinSize,
  open: Open,
) {
  keys = ints(small_keys) + [0]
  points = (ints(inner) + [-4, 4]).sorted()
  check_repair(
    keys,
    min_size,
    size => bins.by_edges(keys, key => key, points, owner, outer, size, open),
  )
  check_repair(keys, min_size, size => bins.by_width(keys, key => key, count, owner, size, open))
  check_repair(keys, min_size, size => bins.by_count(keys, key => key, count, owner, size, open))
}

// Splits a row of ranges wherever two of them meet at one of these points.
fn sections(ranges: [Range<Int>], points: [Int]) -> List<List<Range<Int>>> {
  var found = List<List<Range<Int>>>()
  for range in ranges {
    if found.is_empty() or points.any(point => range.from == point) { found.push([]) }
    found[found.size - 1].push(range)
  }

  found
}

fn whole(section: [Range<Int>]) -> Range<Int> {
  last = section[section.size - 1]
  Range { ..section[0], to: last.to, includes_to: last.includes_to }
}

// The points where one range meets the next.
fn meeting_points(ranges: [Range<Int>]) -> List<Int> { ranges[1..].filter_map(range => range.from) }

fn check_keeping(
  keys: [Int],
  keep: [Int],
  min_size: Int,
  cut: fn(Int, [Int]) -> Binned<Int, Int> fails bins.Problem,
) {
  (given, usual, binned) = (cut(0, []), cut(min_size, []), cut(min_size, keep))

  // A section between kept edges that can't fill a bin joins its neighbor, as a bin would. Then
  // each section is repaired by itself.
  wholes = sections(ranges_of(given), keep).map(section => whole(section))
  staying = meeting_points(plain_repair(wholes, keys, min_size))
  expect ranges_of(binned) == sections(ranges_of(given), staying)
    .flat_map(section => plain_repair(section, keys, min_size))

  // No other choice would save more of the kept edges.
  sizes = wholes.map(range => keys.count(key => range.has(key)))
  expect meeting_points(ranges_of(binned)).count(point => keep.has(point))
    == (most_groups(sizes, min_size) else 1) - 1

  expect binned.bins.size == 1 or binned.bins.all(bin => bin.members.size >= min_size)
  expect binned.low == usual.low and binned.high == usual.high
  expect bins.apply(keys, key => key, binned.edges) == binned
  expect cut(min_size, meeting_points(ranges_of(usual)).filter(point => keep.has(point))) == usual
}

test "repair keeps the same edges as a plain version, under every rule" (
  small_keys: List<Small>,
  inner: [Small; 6],
  wanted: List<Small>,
  owner: Owner,
  outer: Outer,
  min_size: MinSize,
  open: Open,
) {
  keys = ints(small_keys)
  points = (ints(inner) + [-4, 4]).sorted()
  check_keeping(
    keys,
    ints(wanted).filter(entry => points.has(entry)),
    min_size,
    (size, keep) => bins.by_edges(keys, key => key, points, owner, outer, size, open, keep),
  )
}

// Random keys seldom fill a bin on both sides of an underfilled one, so this tries every way.
test "repair keeps the same edges as a plain version, however five bins are filled" {
  (owner, min_size) = (each(Owner.all), each(2, 3))
  points = [0, 1, 2, 3, 4]
  for keys in lists_with_up_to_two_of(points) {
    for choice in 0..2.pow(5) {
      check_keeping(
        keys,
        points.filter(point => choice / 2.pow(point) % 2 == 1),
        min_size,
        (size, keep) => bins.by_edges(keys, key => key, points, owner, :own_bin, size, keep: keep),
      )
    }
  }
}

test "text keys keep the rules that are proved for numbers" (
  keys: List<Text?>,
  count: Count,
  owner: Owner,
  min_size: MinSize,
  open: Open,
) {
  items = keys + [some("m"), some("m")]
  binned = bins.by_count(items, item => item, count, owner, min_size, open)
  expect bins.apply(items, item => item, binned.edges) == binned
  expect binned.missing.size + binned.bins.sum(bin => bin.members.size) == items.size
  for bin in binned.bins {
    expect bin.members == items.filter(item => item is some(key) and bin.range.has(key))
    expect bin.members.size >= min_size or binned.bins.size == 1
  }
}

test "an open end gives the same members as a given point beyond every key" (
  small_keys: List<Small>,
  first: Small,
  rest: List<Small>,
  owner: Owner,
  outer: Outer,
  min_size: MinSize,
) {
  open = each(Open.low, Open.high, Open.both)
  (keys, points) = (ints(small_keys), ints(rest + [first]).sorted())
  var wider = copy points
  if open != :high { wider.insert(0, -100) }
  if open != :low { wider.push(100) }
  is_outer_closed = (owner, open) is (:above, :low) | (:below, :high)
  closed = bins.by_edges(
    keys,
    key => key,
    wider,
    owner,
    if is_outer_closed { outer } else { :included },
    min_size,
  )
  binned = bins.by_edges(keys, key => key, points, owner, outer, min_size, open)
  expect members(binned) == members(closed)
  expect binned.low == closed.low and binned.high == closed.high
  expect binned.edges.points == closed.edges.points.filter(point => point.abs() < 100)
}

// Takes the outer end off the first range, the last or both.
fn plain_stretch<K: Ordered + Copy + Owned>(closed: Binned<K, K>, open: Open) -> List<Range<K>> {
  var ranges = closed.bins.map(bin => bin.range)
  last = ranges.size - 1
  if open is :low | :both {
    ranges[0] = Range { ..ranges[0], from: none, includes_from: false }
  }

  if open is :high | :both {
    ranges[last] = Range { ..ranges[last], to: none, includes_to: false }
  }

  ranges
}

test "a recipe's open bins are its closed ones, with the outermost stretched" (
  first: Small,
  rest: List<Small>,
  count: Count,
  owner: Owner,
  open: Open,
) {
  keys = ints(rest + [first])
  expect bins.by_count(keys, key => key, count, owner, open: open).bins.map(bin => bin.range)
    == plain_stretch(bins.by_count(keys, key => key, count, owner), open)
  expect bins.by_width(keys, key => key, count, owner, open: open).bins.map(bin => bin.range)
    == plain_stretch(bins.by_width(keys, key => key, count, owner), open)
}

test "outliers give the edges that the other keys would, and then count in repair" (
  small_keys: List<Small>,
  count: Count,
  owner: Owner,
  min_size: MinSize,
) {
  (open, outliers) = (each(Open.low, Open.high, Open.both), each(0..=3))
  keys = ints(small_keys)
  var kept = copy keys
  for _ in 0..outliers {
    if open != :high and kept.find_min_by(key => key) is some(at) { _ = kept.remove(at) }
    if open != :low and kept.find_max_by(key => key) is some(at) { _ = kept.remove(at) }
  }

  if kept.is_empty() {
    expect bins.by_width(
      keys,
      key => key,
      count,
      owner,
      min_size,
      open,
      outliers,
    ) fails bins.Problem.no_keys
    return
  }

  edges = bins.by_width(kept, key => key, count, owner, open: open).edges
  expect bins.by_width(keys, key => key, count, owner, 0, open, outliers)
    == bins.apply(keys, key => key, edges)
  check_repair(
    keys,
    min_size,
    size => bins.by_width(keys, key => key, count, owner, size, open, outliers),
  )
}
