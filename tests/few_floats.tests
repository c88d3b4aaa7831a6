// Equal widths over a range that holds only a few floats for each bin, or fewer than one.
import ../bins { Owner }

type Length = Int where 2 <= it <= 200
type Count = Int where 1 <= it <= 300

fn members(keys: [F64], count: Int, owner: Owner) -> List<List<F64>> {
  bins.by_width(keys, key => key, count, owner).bins.map(bin => bin.members)
}

test "two floats in a row make two bins" {
  next = 1.0 + F64.epsilon()
  expect members([1.0, next], 2, each(Owner.all)) == [[1.0], [next]]
}

test "four floats in a row make two bins of two, or four of one" {
  (a, b, c, d) = (1e16, 1e16 + 2.0, 1e16 + 4.0, 1e16 + 6.0)
  owner = each(Owner.all)
  expect members([a, b, c, d], 2, owner) == [[a, b], [c, d]]
  expect members([a, b, c, d], each(4, 5), owner) == [[a], [b], [c], [d]]
}

test "bins that no float could land in take no memory" {
  expect members([0.3, 0.1 + 0.2], Int.max_value(), each(Owner.all)) == [[0.3], [0.1 + 0.2]]
}

// Returns floats with no other between them, from start up, or as many as there are.
fn floats_from(start: F64, size: Int) -> List<F64> {
  var floats: List<F64> = [start]
  while floats.size < size and floats[floats.size - 1] < F64.max_value() {
    floats.push(floats[floats.size - 1].nextafter(F64.infinity()))
  }

  floats
}

// Groups such floats by which of count equal parts of their range they're in, with nothing rounded.
fn exact_parts(floats: [F64], count: Int, owner: Owner) -> List<List<F64>> {
  unit = List.filled_by(floats.size - 1, i => floats[i + 1] - floats[i]).min() else 1.0
  offsets = floats.map(float => ((float - floats[0]) / unit).to_int() else panic("they're close"))
  span = max(offsets[offsets.size - 1], 1)
  var parts = Map<Int, List<F64>>()
  for index, float in floats {
    scaled = i128(offsets[index]) * count
    part = Int(if owner == :above { scaled / span } else { (scaled - 1) / span })
    parts.get_or_insert(part.clamp(0, count - 1), []).push(float)
  }

  parts.values()
}

// Each equal part that holds a float has a bin. Where there are only a couple of floats for each
// bin, rounding would be as large as the bins, so they have to be exactly those parts.
fn check_every_float(floats: [F64], count: Int, owner: Owner) {
  (found, exact) = (members(floats, count, owner), exact_parts(floats, count, owner))
  expect found.size == exact.size and found.all(bin => not bin.is_empty())
  if floats.size / 2 < count { expect found == exact }
}

test "each equal part that holds a float has a bin" (
  start: F64,
  size: Length,
  count: Count,
  owner: Owner,
) {
  if start.is_finite() { check_every_float(floats_from(start, size), count, owner) }
}

test "so it does where the floats' spacing changes, around zero, and at both ends" {
  var start = each(1.0, -1.0, 0.0, F64.smallest_normal(), F64.max_value(), -F64.max_value())
  for _ in 0..each(1, 4, 11) { start = start.nextafter(-F64.max_value()) }

  count = each(1, 2, 3, 4, 5, 7, 11, 12, 13, 23, Int.max_value())
  check_every_float(floats_from(start, each(2, 3, 6, 12, 13, 30)), count, each(Owner.all))
}
