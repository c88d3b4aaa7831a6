// Where by_count cuts. The proofs say that items land where the edges put them, and these say that
// the edges are the right ones.
import ../bins { Owner, Problem }
import ./helpers { Count, Small, ints, members, report }

test "equal counts share out the keys, whichever side owns the edges" {
  numbers = [8, 1, 7, 2, 6, 3, 5, 4]
  expect report(bins.by_count(numbers, n => n, 4))
    == "1 to under 3 [1, 2]; 3 to under 5 [3, 4]; 5 to under 7 [6, 5]; 7 to 8 [8, 7]"
  expect report(bins.by_count(numbers, n => n, 2, owner: :below))
    == "1 to 4 [1, 2, 3, 4]; over 4 to 8 [8, 7, 6, 5]"
}

test "equal counts cut beside a run of equal keys, at either end" {
  expect report(bins.by_count([0, 0, 0, 0, 0, 0, 0, 1, 2], n => n, 4))
    == "0 to under 1 [0, 0, 0, 0, 0, 0, 0]; 1 to 2 [1, 2]"
  binned = bins.by_count([1, 2, 5, 5, 5, 5, 5, 5, 5], n => n, 4)
  expect report(binned) == "1 to under 5 [1, 2]; 5 [5, 5, 5, 5, 5, 5, 5]"
  expect binned.edges.points == [1, 5]
}

test "of two cuts that are equally near to a share's end, equal counts take the lower" {
  expect report(bins.by_count([3, 1, 2], n => n, 2)) == "1 to under 2 [1]; 2 to 3 [3, 2]"
  below = bins.by_count([3, 1, 2], n => n, 2, owner: :below)
  expect report(below) == "1 [1]; over 1 to 3 [3, 2]"
  expect below.edges.points == [1, 3] and below.edges.outer == :own_bin
}

test "equal counts of identical keys make one bin with one edge" {
  binned = bins.by_count([7, 7, 7], n => n, 4, each(Owner.all))
  expect report(binned) == "7 [7, 7, 7]" and binned.edges.points == [7]
}

test "with a large enough count, each different key has its own bin" {
  expect report(bins.by_count([3, 1, 2], n => n, each(3, Int.max_value())))
    == "1 to under 2 [1]; 2 to under 3 [2]; 3 [3]"
}

test "equal counts leave out NaN, and count an infinity as a key" {
  binned = bins.by_count([2.0, F64.nan(), 1.0, F64.infinity(), 3.0], x => x, 2)
  expect binned.edges.points == [1.0, 3.0, F64.infinity()]
  expect binned.missing.size == 1 and binned.high.is_empty()
}

test "equal counts need a key and a positive count" {
  expect bins.by_count(List<Int>(), n => n, 4) fails Problem.no_keys
  expect bins.by_count([F64.nan()], x => x, 4) fails Problem.no_keys
  expect bins.by_count([1, 2], n => n, 0) fails Problem.count_not_positive(0)
}

// For each share, tries every key as the start of a bin, and keeps the one that comes nearest.
fn plain_equal_counts(keys: [Int], count: Int) -> List<List<Int>> {
  candidates = keys.sorted().filter(key => keys.any(other => other < key))
  var starts = Set<Int>()
  for share in 1..count {
    nearest =
      candidates.min_by(start => (keys.count(key => key < start) * count - share * keys.size).abs())
    if nearest is some(start) { starts.add(start) }
  }

  List.filled_by(
    starts.size + 1,
    index => keys.filter(key => starts.count(start => start <= key) == index),
  )
}

test "equal counts match a plain version" (
  first: Small,
  rest: List<Small>,
  count: Count,
  owner: Owner,
) {
  keys = ints(rest + [first])
  binned = bins.by_count(keys, key => key, count, owner)
  expect members(binned) == plain_equal_counts(keys, count)
  expect binned.bins.all(bin => not bin.members.is_empty())
  expect binned.edges.owner == owner and binned.edges.points.all(point => keys.has(point))
}

test "equal counts of different keys differ by at most one" (
  size: Count,
  count: Count,
  owner: Owner,
) {
  keys = List.filled_by(size, i => i * i)
  sizes = bins.by_count(keys, key => key, count, owner).bins.map(bin => bin.members.size)
  expect sizes.size == min(size, count)
  expect sizes.all(a => sizes.all(b => a <= b + 1))
}
