// Where by_width cuts floats. A key that's on an edge, as a person would work it out, lands on the
// side that owns it.
import ../bins { Owner, Problem }
import ./helpers { Count, members, report }

test "float edges are the short decimals that a person would expect" {
  binned = bins.by_width([0.1, 0.3, 0.5], x => x, 4)
  expect report(binned)
    == "0.1 to under 0.2 [0.1]; 0.2 to under 0.3 []; 0.3 to under 0.4 [0.3]; 0.4 to 0.5 [0.5]"
  expect "{bins.by_width([-0.1, 0.2], x => x, 3).edges.points}" == "[-0.1, 0, 0.1, 0.2]"
  expect bins.by_width([0.0, 1.0], x => x, 3).edges.points == [0.0, 1.0 / 3.0, 2.0 / 3.0, 1.0]
}

test "infinities don't stretch equal widths" {
  binned = bins.by_width([F64.infinity(), 0.0, F64.nan(), 4.0, -F64.infinity()], x => x, 2)
  expect report(binned)
    == "0 to under 2 [0]; 2 to 4 [4]; low [-Infinity]; high [Infinity]; missing [NaN]"
  expect bins.by_width([F64.infinity(), F64.nan()], x => x, 2) fails Problem.no_keys
}

test "equal widths span the widest and the narrowest ranges of floats" {
  most = F64.max_value()
  half = (most / 2.0).nextafter(0.0)  // Three quarters of the largest float has to be rounded.
  expect bins.by_width([-most, most], x => x, 4).edges.points == [-most, -half, 0.0, half, most]
  next = 1.0 + F64.epsilon()
  expect bins.by_width([1.0, next], x => x, 100, each(Owner.all)).edges.points == [1.0, next]
  expect bins.by_width([2.5, 2.5], x => x, Int.max_value()).edges.points == [2.5]
}

test "float edges are evenly spaced, to within rounding" (
  a: F64,
  b: F64,
  count: Count,
  owner: Owner,
) {
  if not a.is_finite() or not b.is_finite() { return }
  (lowest, highest) = (min(a, b), max(a, b))
  points = bins.by_width([a, b], x => x, count, owner).edges.points
  expect points.first() == lowest and points.last() == highest

  // Where the parts are no wider than the rounding, some edges coincide and are removed.
  tolerance = max(max(a.abs(), b.abs()) * 1e-14, 1e-320)
  if highest / F64(count) - lowest / F64(count) <= 2.0 * tolerance { return }
  expect points.size == count + 1
  for index, point in points {
    fraction = F64(index) / F64(count)
    expect (point - (lowest * (1.0 - fraction) + highest * fraction)).abs() <= tolerance
  }
}

// A float keeps any decimal of up to 15 digits, over this range of sizes.
type Start = Int where -900_000_000_000_000 <= it <= 900_000_000_000_000
type Step = Int where 1 <= it <= 4_000_000_000_000
type Places = Int where -290 <= it <= 300

// The float that a person gets by writing a decimal down. It's parsed, and not worked out.
fn written(digits: Int, places: Int) -> F64 {
  "{digits}e{-places}".to_float() else panic("that's a number")
}

// Bins evenly spaced decimals. Each has to be an edge, and to land on the side that owns it.
fn check_decimal_edges(start: Int, step: Int, places: Int, count: Int, owner: Owner) {
  keys = List.filled_by(count + 1, i => written(start + i * step, places))
  binned = bins.by_width(keys, key => key, count, owner)
  expect binned.edges.points == keys
  for i in 1..count {
    expect binned.bins[if owner == :above { i } else { i - 1 }].members.has(keys[i])
  }
}

fn middle_edge(lowest: F64, highest: F64) -> F64 {
  bins.by_width([lowest, highest], key => key, 2).edges.points[1]
}

test "float edges are decimals of up to twelve places, on both sides of zero" {
  check_decimal_edges(each(-70, -30, -10, 0, 1, 999), each(1, 7), each(0..=12), 10, each(Owner.all))
}

test "any evenly spaced decimals are their own edges" (
  start: Start,
  step: Step,
  places: Places,
  count: Count,
  owner: Owner,
) {
  check_decimal_edges(start, step, places, count, owner)
}

test "the closest decimals of fifteen digits are their own edges, at any size" {
  start = each(-999_999_999_999_999, 100_000_000_000_000, 999_999_999_999_989)
  check_decimal_edges(start, 1, each(-293, -20, 0, 5, 15, 40, 320), 10, each(Owner.all))
}

fn check_fractions(lowest: Int, highest: Int, count: Int, owner: Owner) {
  // Only the division rounds.
  fractions = List.filled_by(count + 1, i => F64(lowest * (count - i) + highest * i) / F64(count))
  expect bins.by_width([lowest, highest], n => F64(n), count, owner).edges.points == fractions
}

test "between whole numbers, each edge is the float nearest to its fraction" (
  start: i32,
  width: u32,
  count: Count,
  owner: Owner,
) {
  check_fractions(start, Int(start) + width + 1, count, owner)
}

test "an edge at a small fraction, which needs the most places, is the float nearest to it" {
  check_fractions(each(-1, 0), 1, each(1..=200), :above)
}

test "either end of a float range can be zero, however large or small the other is" {
  check_decimal_edges(each(-70, 0), 7, each(-40..=40), 10, :above)
}

test "an edge at zero isn't negative zero" {
  expect middle_edge(each(-1.0, -1.0 - F64.epsilon()), 1.0).bits() == 0
}

// An end that has over 15 digits isn't taken as exact, and the next tests are of such ends too.
test "if an end is off by a rounding, edges still move to decimals of up to twelve places" {
  (start, step, places) = (each(-70, -30, 0, 1, 999), each(1, 7), each(0..=12))
  decimals = List.filled_by(11, i => written(start + i * step, places))
  ends = [decimals[0], decimals[10].nextafter(each(F64.infinity(), -F64.infinity()))]
  expect bins.by_width(ends, key => key, 10).edges.points[..10] == decimals[..10]
}

test "in a float range, a small end's digits are counted from the first of the larger end" {
  expect middle_edge(0.90000000000001, 1.1) == 1.000000000000005
  expect middle_edge(0.900000000000001, 19.1) == 10.0
  expect middle_edge(-19.1, 0.900000000000007) == -9.1
}

test "in a float range, a large end's digits are counted to the last place of the smaller end" {
  sixteen = bins.by_width([0.000001, 500_000_000.0, 1_000_000_000.0], key => key, 2)
  expect sixteen.edges.points[1] == 500_000_000.0 and sixteen.bins[1].members.has(500_000_000.0)
  fifteen = bins.by_width([0.00001, 500_000_000.0, 1_000_000_000.0], key => key, 2)
  expect fifteen.edges.points[1] == 500_000_000.000005
  expect fifteen.bins[0].members.has(500_000_000.0)
}

test "of several decimals within the rounding error, an edge moves to the shortest" {
  // Floats are an eighth apart here, and the rounding error is nearly 1.
  expect middle_edge(1e15, 1e15 + 2000.5) == 1e15 + 1000.0
}

test "a float edge moves no further than its rounding error to be a short decimal" {
  (sign, epsilon) = (each(1.0, -1.0), F64.epsilon())
  expect middle_edge(0.0, sign * (1.0 + 8.0 * epsilon)) == sign * 0.5
  expect middle_edge(0.0, sign * (1.0 + 10.0 * epsilon)) == sign * (0.5 + 5.0 * epsilon)
}

test "a float edge moves no further than a thousandth of a bin to be a short decimal" {
  // Each middle is two floats above 1, which is within its rounding error.
  epsilon = F64.epsilon()
  middle = 1.0 + 2.0 * epsilon
  expect middle_edge(middle - 2001.0 * epsilon, middle + 2001.0 * epsilon) == 1.0
  expect middle_edge(middle - 1999.0 * epsilon, middle + 1999.0 * epsilon) == middle
}

test "a float edge doesn't move to a decimal of thirteen places" {
  (twelve, thirteen) = (written(123_456_789_012, 12), written(1_234_567_890_123, 13))
  expect middle_edge(0.0, 2.0 * twelve.nextafter(1.0)) == twelve
  expect middle_edge(0.0, 2.0 * thirteen.nextafter(1.0)) == thirteen.nextafter(1.0)
}

fn sizes(keys: [F64], owner: Owner) -> List<Int> {
  bins.by_width(keys, key => key, keys.size - 1, owner).bins.map(bin => bin.members.size)
}

test "very small and very large keys on an edge go to its owner" {
  expect sizes([1e-13, 2e-13, 3e-13, 4e-13, 5e-13], :above) == [1, 1, 1, 2]
  expect sizes([1e23, 2e23, 3e23, 4e23, 5e23, 6e23, 7e23], :above) == [1, 1, 1, 1, 1, 2]
  expect bins.by_width([-3e25, 7e25], key => key, 10).edges.points[3] == 0.0
}

test "close times in seconds on an edge go to its owner" {
  times = [1700000000.0001, 1700000000.0002, 1700000000.0003, 1700000000.0004, 1700000000.0005]
  expect sizes(times, :below) == [2, 1, 1, 1]
}

test "thirds on an edge go to its owner" {
  keys = [0.0, 1000.0 / 3.0, 2000.0 / 3.0, 1000.0]
  expect sizes(keys, :above) == [1, 1, 2] and sizes(keys, :below) == [2, 1, 1]
}

// The rest are of ranges that hold only a few floats for each bin, or fewer than one.
type Length = Int where 2 <= it <= 200
type LargeCount = Int where 1 <= it <= 300

fn members_by_width(keys: [F64], count: Int, owner: Owner) -> List<List<F64>> {
  members(bins.by_width(keys, key => key, count, owner))
}

test "two floats in a row make two bins" {
  next = 1.0 + F64.epsilon()
  expect members_by_width([1.0, next], 2, each(Owner.all)) == [[1.0], [next]]
}

test "four floats in a row make two bins of two, or four of one" {
  (a, b, c, d) = (1e16, 1e16 + 2.0, 1e16 + 4.0, 1e16 + 6.0)
  owner = each(Owner.all)
  expect members_by_width([a, b, c, d], 2, owner) == [[a, b], [c, d]]
  expect members_by_width([a, b, c, d], each(4, 5), owner) == [[a], [b], [c], [d]]
}

test "bins that no float could land in take no memory" {
  expect members_by_width([0.3, 0.1 + 0.2], Int.max_value(), each(Owner.all))
    == [[0.3], [0.1 + 0.2]]
}

// Returns floats with no other between them, from start up, or as many as there are.
fn floats_from(start: F64, size: Int) -> List<F64> {
  var floats: List<F64> = [start]
  while floats.size < size and floats[floats.size - 1] < F64.max_value() {
    floats.push(floats[floats.size - 1].nextafter(F64.infinity()))
  }

  floats
}

// Groups such floats by which of count equal parts of their range they're in, with nothing rounded.
fn exact_parts(floats: [F64], count: Int, owner: Owner) -> List<List<F64>> {
  unit = List.filled_by(floats.size - 1, i => floats[i + 1] - floats[i]).min() else 1.0
  offsets = floats.map(float => ((float - floats[0]) / unit).to_int() else panic("they're close"))
  span = max(offsets[offsets.size - 1], 1)
  var parts = Map<Int, List<F64>>()
  for index, float in floats {
    scaled = i128(offsets[index]) * count
    part = Int(if owner == :above { scaled / span } else { (scaled - 1) / span })
    parts.get_or_insert(part.clamp(0, count - 1), []).push(float)
  }

  parts.values()
}

// Each equal part that holds a float has a bin. Where there are only a couple of floats for each
// bin, rounding would be as large as the bins, so they have to be exactly those parts.
fn check_every_float(floats: [F64], count: Int, owner: Owner) {
  (found, exact) = (members_by_width(floats, count, owner), exact_parts(floats, count, owner))
  expect found.size == exact.size and found.all(bin => not bin.is_empty())
  if floats.size / 2 < count { expect found == exact }
}

test "each equal part that holds a float has a bin" (
  start: F64,
  size: Length,
  count: LargeCount,
  owner: Owner,
) {
  if start.is_finite() { check_every_float(floats_from(start, size), count, owner) }
}

test "each part with a float has a bin where the spacing changes, around zero and at both ends" {
  var start = each(1.0, -1.0, 0.0, F64.smallest_normal(), F64.max_value(), -F64.max_value())
  for _ in 0..each(1, 4, 11) { start = start.nextafter(-F64.max_value()) }

  count = each(1, 2, 3, 4, 5, 7, 11, 12, 13, 23, Int.max_value())
  check_every_float(floats_from(start, each(2, 3, 6, 12, 13, 30)), count, each(Owner.all))
}
