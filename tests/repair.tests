// Which bins a minimum size joins. What keeping an edge changes is in kept_edges.tests.
import ../bins { Open, Outer, Owner }
import ./helpers { Count, MinSize, Small, ints, report }
import ./plain_repair { check_repair, most_groups }

test "an underfilled bin joins the next one up" {
  binned = bins.by_edges([1, 2, 15, 21, 22, 31, 32], n => n, [0, 10, 20, 30, 40], min_size: 2)
  expect report(binned) == "0 to under 10 [1, 2]; 10 to under 30 [15, 21, 22]; 30 to 40 [31, 32]"
  expect binned.edges.points == [0, 10, 30, 40]
}

test "underfilled bins at the top join the one below" {
  binned = bins.by_edges([25, 1, 2, 11, 12], n => n, [0, 10, 20, 30, 40], min_size: 2)
  expect report(binned) == "0 to under 10 [1, 2]; 10 to 40 [25, 11, 12]"
}

test "low, high and missing keys don't fill a bin, and too few items leave one" {
  binned = bins.by_edges(
    [34, 999, 18, 7, 130, -1],
    age => if age == 999 { none } else { age },
    [0, 18, 65, 120],
    min_size: each(2, 4, Int.max_value()),
  )
  expect report(binned) == "0 to 120 [34, 18, 7]; low [-1]; high [130]; missing [999]"
  expect binned.edges.points == [0, 120]
}

test "an outer edge loses its own bin if that's underfilled" {
  expect report(bins.by_edges([1, 2, 9], n => n, [0, 9], outer: :own_bin, min_size: 2))
    == "0 to 9 [1, 2, 9]"
  expect report(
    bins.by_edges([0, 1, 2], n => n, [0, 9], owner: :below, outer: :own_bin, min_size: 2)
  ) == "0 to 9 [0, 1, 2]"
  expect report(bins.by_edges([1, 9], n => n, [0, 5, 9], outer: :own_bin, min_size: 1))
    == "0 to under 5 [1]; 5 to 9 [9]"
  expect report(bins.by_edges([6, 9], n => n, [0, 5, 9], outer: :own_bin, min_size: 1))
    == "0 to under 9 [6]; 9 [9]"
}

test "equal counts are repaired" {
  expect bins.by_count([0, 0, 0, 1, 2, 2, 2], n => n, 7, min_size: 2).edges.points == [0, 1, 2]
  expect bins.by_count([0, 0, 0, 1, 2, 2, 2], n => n, 7, min_size: 2).bins.size == 2
}

test "equal widths are repaired" {
  expect report(bins.by_width([0, 1, 100], n => n, 10, min_size: 1))
    == "0 to under 10 [0, 1]; 10 to 100 [100]"
}

test "repair only removes inner edges, and as few as it can" (
  small_keys: List<Small>,
  inner: [Small; 6],
  owner: Owner,
  outer: Outer,
  min_size: MinSize,
) {
  keys = ints(small_keys)
  points = (ints(inner) + [-4, 4]).sorted()
  before = bins.by_edges(keys, key => key, points, owner, outer)
  after = bins.by_edges(keys, key => key, points, owner, outer, min_size)
  expect after.bins.size == (most_groups(before.bins.map(bin => bin.members.size), min_size) else 1)
  expect after.low == before.low and after.high == before.high
  expect after.edges.owner == owner and after.edges.points.all(point => points.has(point))
  expect after.edges.points.first() == points.first() and after.edges.points.last() == points.last()
  if before.bins.all(bin => bin.members.size >= min_size) { expect after == before }
}

test "repair joins the same bins as a plain version, in each call" (
  small_keys: List<Small>,
  inner: [Small; 6],
  count: Count,
  owner: Owner,
  outer: Outer,
  min_size: MinSize,
  open: Open,
) {
  keys = ints(small_keys) + [0]
  points = (ints(inner) + [-4, 4]).sorted()
  check_repair(
    keys,
    min_size,
    size => bins.by_edges(keys, key => key, points, owner, outer, size, open),
  )
  check_repair(keys, min_size, size => bins.by_width(keys, key => key, count, owner, size, open))
  check_repair(keys, min_size, size => bins.by_count(keys, key => key, count, owner, size, open))
}
