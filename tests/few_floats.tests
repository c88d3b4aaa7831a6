// Equal widths over a range that holds only a few floats for each bin, or fewer than one.
import ../bins { Owner }

fn members(keys: [F64], count: Int, owner: Owner) -> List<List<F64>> {
  bins.by_width(keys, key => key, count, owner).bins.map(bin => bin.members)
}

test "two floats in a row make two bins" {
  next = 1.0 + F64.epsilon()
  expect members([1.0, next], 2, each(Owner.all)) == [[1.0], [next]]
}

test "four floats in a row make two bins of two, or four of one" {
  (a, b, c, d) = (1e16, 1e16 + 2.0, 1e16 + 4.0, 1e16 + 6.0)
  owner = each(Owner.all)
  expect members([a, b, c, d], 2, owner) == [[a, b], [c, d]]
  expect members([a, b, c, d], each(4, 5), owner) == [[a], [b], [c], [d]]
}

test "bins that no float could land in take no memory" {
  expect members([0.3, 0.1 + 0.2], Int.max_value(), each(Owner.all)) == [[0.3], [0.1 + 0.2]]
}
