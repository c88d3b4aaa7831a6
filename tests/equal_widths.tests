// Where by_width cuts whole numbers, Decimals and times. Floats are in float_widths.tests.
import time
import ../bins { Owner, Problem }
import ../equal_width { Measure }
import ./helpers { Count, Small, Usd, ints, report }

type Rate = Decimal(6)

test "equal widths divide the range of the keys, whichever side owns the edges" {
  expect report(bins.by_width([30, 0, 10, 4], n => n, 3))
    == "0 to under 10 [0, 4]; 10 to under 20 [10]; 20 to 30 [30]"
  expect report(bins.by_width([30, 0, 10, 4], n => n, 3, owner: :below))
    == "0 to 10 [0, 10, 4]; over 10 to 20 []; over 20 to 30 [30]"
}

test "a whole edge is rounded so that keys land where the exact one would put them" {
  expect report(bins.by_width([1, 5, 6, 10], n => n, 2)) == "1 to under 6 [1, 5]; 6 to 10 [6, 10]"
  expect report(bins.by_width([1, 5, 6, 10], n => n, 2, owner: :below))
    == "1 to 5 [1, 5]; over 5 to 10 [6, 10]"
}

test "equal widths of a narrow range make no more bins than it has values" {
  expect report(bins.by_width([1, 3], n => n, each(3, 4, Int.max_value())))
    == "1 to under 2 [1]; 2 to under 3 []; 3 [3]"
  expect report(bins.by_width([7, 7], n => n, 5, each(Owner.all))) == "7 [7, 7]"
}

test "equal widths span every Int" {
  (least, most) = (Int.min_value(), Int.max_value())
  expect bins.by_width([least, most], n => n, 4).edges.points
    == [least, -(1 << 62), 0, 1 << 62, most]
}

test "prices, durations and moments have equal widths" {
  prices: List<Usd> = [1.00, 2.00]
  expect "{bins.by_width(prices, price => price, 3).edges.points}" == "[1.00, 1.34, 1.67, 2.00]"
  expect bins.by_width([100ms, 1s], time => time, 3).edges.points == [100ms, 400ms, 700ms, 1s]
  start = Moment.from_seconds(1_800_000_000)
  expect bins.by_width([start, start + 2h], time => time, 2).edges.points
    == [start, start + 1h, start + 2h]
}

test "equal widths need a key and a positive count" {
  expect bins.by_width([7], n => if n == 7 { none } else { n }, 4) fails Problem.no_keys
  expect bins.by_width(List<Int>(), n => n, 3, min_size: 2) fails Problem.no_keys
  expect bins.by_width([1, 2], n => n, -1) fails Problem.count_not_positive(-1)
  expect bins.by_width([1, 2], n => n, 0) fails Problem.count_not_positive(0)
}

// Which of count equal parts of lowest..=highest a key is in, by exact arithmetic.
fn plain_part(key: Int, lowest: Int, highest: Int, count: Int, owner: Owner) -> Int {
  var part = 0
  for edge in 1..count {
    (scaled_key, scaled_edge) = ((i128(key) - lowest) * count, (i128(highest) - lowest) * edge)
    if scaled_key > scaled_edge or (scaled_key == scaled_edge and owner == :above) { part += 1 }
  }

  part
}

// `units` counts a key in its type's smallest steps, such as cents or microseconds.
fn check_equal_widths<K: Measure + Ordered + Copy + Owned>(
  keys: [K],
  units: fn(K) -> Int,
  count: Int,
  owner: Owner,
) {
  lowest = keys.map(units).min() else return
  highest = keys.map(units).max() else return
  binned = bins.by_width(keys, key => key, count, owner)
  points = binned.edges.points.map(units)
  expect points.first() == lowest and points.last() == highest and binned.edges.owner == owner
  expect binned.bins.size == min(i128(count), i128(highest) - lowest + 1)

  // In a range that's narrower than count, each number has a bin, and the empty parts have none.
  is_narrow = binned.bins.size < count
  for index, bin in binned.bins {
    expect bin.members.map(units) == keys.map(units).filter(key => {
      index == if is_narrow { key - lowest } else { plain_part(key, lowest, highest, count, owner) }
    })
  }
}

test "equal widths match exact arithmetic on close keys" (
  keys: List<Small>,
  count: Count,
  owner: Owner,
) {
  check_equal_widths(ints(keys), key => key, count, owner)
}

test "equal widths match exact arithmetic on any keys" (
  numbers: List<Int>,
  prices: List<Usd>,
  durations: List<Duration>,
  moments: List<Moment>,
  count: Count,
  owner: Owner,
) {
  check_equal_widths(numbers, key => key, count, owner)
  check_equal_widths(prices, key => key.units, count, owner)
  check_equal_widths(durations, key => key.micros(), count, owner)
  check_equal_widths(moments, key => key.micros(), count, owner)
}

// An edge that's rounded the wrong way misplaces just one value, so here every value is a key.
test "equal widths match exact arithmetic on every value in a range" {
  (first, size) = (each(-7, 1_000), each(1..=14))
  (count, owner) = (each(1..=8), each(Owner.all))
  steps = List.filled_by(size, i => first + i)
  check_equal_widths(steps, key => key, count, owner)
  check_equal_widths(steps.map(n => Usd.units(n)), key => key.units, count, owner)
  check_equal_widths(steps.map(n => Rate.units(n)), key => key.units, count, owner)
  check_equal_widths(steps.map(n => n * 1us), key => key.micros(), count, owner)
  check_equal_widths(steps.map(n => time.Milliseconds(n * 1us)), key => key.micros(), count, owner)
  check_equal_widths(steps.map(n => time.Seconds(n * 1us)), key => key.micros(), count, owner)
  check_equal_widths(steps.map(n => Moment.epoch() + n * 1us), key => key.micros(), count, owner)
}

test "equal widths span every price and every time" {
  owner = each(Owner.all)
  (least, most) = (Int.min_value(), Int.max_value())
  prices = bins.by_width([least, most], n => Usd.units(n), 2, owner).edges.points
  expect prices.map(price => price.units) == [least, if owner == :above { 0 } else { -1 }, most]

  // Arithmetic on times is clamped, so an overflow would be a wrong edge and not a panic.
  longest = (1 << 60) * 1us
  expect bins.by_width([-longest, longest], key => key, 4, owner).edges.points
    == [-longest, -longest / 2, 0s, longest / 2, longest]
  moments = [-2, -1, 0, 1, 2].map(quarters => Moment.epoch() + longest / 4 * quarters)
  expect bins.by_width(moments, key => key, 4, owner).edges.points == moments
}
