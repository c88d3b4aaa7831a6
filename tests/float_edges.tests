// A float key that's on an edge of equal width, as a person would work it out, lands on the side
// that owns it.
import ../bins { Owner }
import ./helpers { Count }

// A float keeps any decimal of up to 15 digits, over this range of sizes.
type Start = Int where -900_000_000_000_000 <= it <= 900_000_000_000_000
type Step = Int where 1 <= it <= 4_000_000_000_000
type Places = Int where -290 <= it <= 300

// The float that a person gets by writing a decimal down. It's parsed, and not worked out.
fn written(digits: Int, places: Int) -> F64 {
  "{digits}e{-places}".to_float() else panic("that's a number")
}

// Bins evenly spaced decimals. Each has to be an edge, and to land on the side that owns it.
fn check_decimal_edges(start: Int, step: Int, places: Int, count: Int, owner: Owner) {
  keys = List.filled_by(count + 1, i => written(start + i * step, places))
  binned = bins.by_width(keys, key => key, count, owner)
  expect binned.edges.points == keys
  for i in 1..count {
    expect binned.bins[if owner == :above { i } else { i - 1 }].members.has(keys[i])
  }
}

fn middle_edge(lowest: F64, highest: F64) -> F64 {
  bins.by_width([lowest, highest], key => key, 2).edges.points[1]
}

test "edges are decimals of up to twelve places, on both sides of zero" {
  check_decimal_edges(each(-70, -30, -10, 0, 1, 999), each(1, 7), each(0..=12), 10, each(Owner.all))
}

test "any evenly spaced decimals are their own edges" (
  start: Start,
  step: Step,
  places: Places,
  count: Count,
  owner: Owner,
) {
  check_decimal_edges(start, step, places, count, owner)
}

test "so are the closest decimals of fifteen digits, at any size" {
  start = each(-999_999_999_999_999, 100_000_000_000_000, 999_999_999_999_989)
  check_decimal_edges(start, 1, each(-293, -20, 0, 5, 15, 40, 320), 10, each(Owner.all))
}

fn check_fractions(lowest: Int, highest: Int, count: Int, owner: Owner) {
  // Only the division rounds.
  fractions = List.filled_by(count + 1, i => F64(lowest * (count - i) + highest * i) / F64(count))
  expect bins.by_width([lowest, highest], n => F64(n), count, owner).edges.points == fractions
}

test "between whole numbers, each edge is the float nearest to its fraction" (
  start: i32,
  width: u32,
  count: Count,
  owner: Owner,
) {
  check_fractions(start, Int(start) + width + 1, count, owner)
}

test "so are small fractions, which need the most places" {
  check_fractions(each(-1, 0), 1, each(1..=200), :above)
}

test "either end can be zero, however large or small the other is" {
  check_decimal_edges(each(-70, 0), 7, each(-40..=40), 10, :above)
}

test "an edge at zero isn't negative zero" {
  expect middle_edge(each(-1.0, -1.0 - F64.epsilon()), 1.0).bits() == 0
}

// An end that has over 15 digits isn't taken as exact, and the next tests are of such ends too.
test "if an end is off by a rounding, edges still move to decimals of up to twelve places" {
  (start, step, places) = (each(-70, -30, 0, 1, 999), each(1, 7), each(0..=12))
  decimals = List.filled_by(11, i => written(start + i * step, places))
  ends = [decimals[0], decimals[10].nextafter(each(F64.infinity(), -F64.infinity()))]
  expect bins.by_width(ends, key => key, 10).edges.points[..10] == decimals[..10]
}

test "a small end's digits are counted from the first of the larger end" {
  expect middle_edge(0.90000000000001, 1.1) == 1.000000000000005
  expect middle_edge(0.900000000000001, 19.1) == 10.0
  expect middle_edge(-19.1, 0.900000000000007) == -9.1
}

test "a large end's digits are counted to the last place of the smaller end" {
  sixteen = bins.by_width([0.000001, 500_000_000.0, 1_000_000_000.0], key => key, 2)
  expect sixteen.edges.points[1] == 500_000_000.0 and sixteen.bins[1].members.has(500_000_000.0)
  fifteen = bins.by_width([0.00001, 500_000_000.0, 1_000_000_000.0], key => key, 2)
  expect fifteen.edges.points[1] == 500_000_000.000005
  expect fifteen.bins[0].members.has(500_000_000.0)
}

test "of several decimals within the rounding error, an edge moves to the shortest" {
  // Floats are an eighth apart here, and the rounding error is nearly 1.
  expect middle_edge(1e15, 1e15 + 2000.5) == 1e15 + 1000.0
}

test "an edge moves no further than its rounding error" {
  (sign, epsilon) = (each(1.0, -1.0), F64.epsilon())
  expect middle_edge(0.0, sign * (1.0 + 8.0 * epsilon)) == sign * 0.5
  expect middle_edge(0.0, sign * (1.0 + 10.0 * epsilon)) == sign * (0.5 + 5.0 * epsilon)
}

test "an edge moves no further than a thousandth of a bin" {
  // Each middle is two floats above 1, which is within its rounding error.
  epsilon = F64.epsilon()
  middle = 1.0 + 2.0 * epsilon
  expect middle_edge(middle - 2001.0 * epsilon, middle + 2001.0 * epsilon) == 1.0
  expect middle_edge(middle - 1999.0 * epsilon, middle + 1999.0 * epsilon) == middle
}

test "an edge doesn't move to a decimal of thirteen places" {
  (twelve, thirteen) = (written(123_456_789_012, 12), written(1_234_567_890_123, 13))
  expect middle_edge(0.0, 2.0 * twelve.nextafter(1.0)) == twelve
  expect middle_edge(0.0, 2.0 * thirteen.nextafter(1.0)) == thirteen.nextafter(1.0)
}

fn sizes(keys: [F64], owner: Owner) -> List<Int> {
  bins.by_width(keys, key => key, keys.size - 1, owner).bins.map(bin => bin.members.size)
}

test "very small and very large keys on an edge go to its owner" {
  expect sizes([1e-13, 2e-13, 3e-13, 4e-13, 5e-13], :above) == [1, 1, 1, 2]
  expect sizes([1e23, 2e23, 3e23, 4e23, 5e23, 6e23, 7e23], :above) == [1, 1, 1, 1, 1, 2]
  expect bins.by_width([-3e25, 7e25], key => key, 10).edges.points[3] == 0.0
}

test "close times in seconds on an edge go to its owner" {
  times = [1700000000.0001, 1700000000.0002, 1700000000.0003, 1700000000.0004, 1700000000.0005]
  expect sizes(times, :below) == [2, 1, 1, 1]
}

test "thirds on an edge go to its owner" {
  keys = [0.0, 1000.0 / 3.0, 2000.0 / 3.0, 1000.0]
  expect sizes(keys, :above) == [1, 1, 2] and sizes(keys, :below) == [2, 1, 1]
}
