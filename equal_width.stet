// Derives edges that are evenly spaced from the smallest key to the largest, apart from outliers.

import time
import ./bounds { Edges, Owner }
import ./decimal_range

// A type of key that has distances between its values.
pub trait Measure: Ordered {
  // Whether each value is a whole number of equal steps, such as cents or microseconds.
  const has_steps: Bool = true

  // That number, for a type that has steps.
  spec steps(self) -> Int { 0 }

  // Whether a range that ends at this value has a width.
  is_measurable(self) -> Bool { true }

  // The cuts that divide self..=highest into count equal parts, in order. They may repeat.
  even_cuts(self, highest: Self, count: Int, owner: Owner) -> List<Self>
    require count >= 1
    claim result.size < count
    claim if Self.has_steps {
      are_even(self, result, highest, count, owner)
        and bounds.are_cuts(self, result, highest, owner)
    }

  else "Equal widths need an Int, an F64, a Decimal, a Duration or a Moment, so convert the key."
}

// Returns none if no measurable key is left once that many are ignored at each end.
pub fn derive<K: Measure + Ordered + Copy + Owned>(
  keys: [K?],
  count: Int,
  owner: Owner,
  low_outliers: Int,
  high_outliers: Int,
) -> Edges<K>? {
  require count >= 1, low_outliers >= 0, high_outliers >= 0

  claim (result is none)
    == (keys.count(key => key is some(value) and value.is_measurable())
      <= low_outliers + high_outliers)
  claim if result is some(edges) { edges.bin_count() <= count }

  // A key can only be beyond an end if it's one of that end's outliers.
  claim if result is some(edges) {
    every key in keys {
      if key is some(value) and value.is_measurable() {
        edges.place(key) is :bin(_)
          or (edges.place(key) is :low and low_outliers > 0)
          or (edges.place(key) is :high and high_outliers > 0)
      }
    }
  }

  claim if result is some(edges) {
    edges.lowest() is some(lowest) and is_nth_lowest(lowest, low_outliers, measurable(keys))
  }

  claim if result is some(edges) {
    edges.highest() is some(highest) and is_nth_highest(highest, high_outliers, measurable(keys))
  }

  claim if result is some(edges) {
    edges.owner == owner and keys.has(edges.lowest()) and keys.has(edges.highest())
  }

  claim if result is some(edges) {
    edges.lowest() is some(lowest)
      and lowest.is_measurable()
      and edges.highest() is some(highest)
      and highest.is_measurable()
  }

  claim if K.has_steps and result is some(edges) { has_even_cuts(edges, count) }

  values =
    keys.filter_map(key => if key is some(value) and value.is_measurable() { value } else { none })
  (lowest, highest) = try ends_without_outliers(values, low_outliers, high_outliers)
  bounds.spanning(lowest, lowest.even_cuts(highest, count, owner), highest, owner)
}

// Returns the least and the greatest of the values that are left, if any are.
fn ends_without_outliers<K: Ordered + Copy + Owned>(
  take values: List<K>,
  low_outliers: Int,
  high_outliers: Int,
) -> (K, K)? {
  require low_outliers >= 0, high_outliers >= 0, every value in values { value == value }

  claim (result is none) == ((old values).size <= low_outliers + high_outliers)
  claim if result is some((lowest, highest)) {
    lowest <= highest and (old values).has(lowest) and (old values).has(highest)
  }

  claim if result is some((lowest, _)) { is_nth_lowest(lowest, low_outliers, old values) }
  claim if result is some((_, highest)) { is_nth_highest(highest, high_outliers, old values) }

  // Most calls have no outliers, and needn't pay for a sort.
  if low_outliers == 0 and high_outliers == 0 { return (try values.min(), try values.max()) }
  if values.size - low_outliers <= high_outliers { return none }
  values.sort()
  proof position_is_rank(values, low_outliers)
  proof position_is_rank(values, values.size - 1 - high_outliers)
  (values[low_outliers], values[values.size - 1 - high_outliers])
}

pub spec fn measurable<K: Measure + Copy>(keys: [K?]) -> [K] {
  keys.filter_map(key => if key is some(value) and value.is_measurable() { value } else { none })
}

// Whether this is the lowest value once n are ignored, counting repeats one by one.
pub spec fn is_nth_lowest<K: Ordered>(value: K, n: Int, values: [K]) -> Bool {
  values.count(other => other < value) <= n < values.count(other => other <= value)
}

pub spec fn is_nth_highest<K: Ordered>(value: K, n: Int, values: [K]) -> Bool {
  values.count(other => other > value) <= n < values.count(other => other >= value)
}

proof fn position_is_rank<K: Ordered + Copy + Owned>(sorted: [K], at: Int) {
  require 0 <= at < sorted.size
  require every i in 0..sorted.size {
    every j in 0..=i { sorted[j] <= sorted[i] }
  }

  claim is_nth_lowest(sorted[at], at, sorted)
  claim is_nth_highest(sorted[at], sorted.size - 1 - at, sorted)
}

pub Int is Measure {
  spec fn steps(self) -> Int { self }

  fn even_cuts(self, highest: Int, count: Int, owner: Owner) -> List<Int> {
    whole_cuts(self, highest, count, owner)
  }
}

every Decimal is Measure {
  spec fn steps(self) -> Int { @units }

  fn even_cuts(self, highest: Self, count: Int, owner: Owner) -> List<Self> {
    whole_cuts(@units, highest.units, count, owner).map(cut => Self.units(cut))
  }
}

pub Duration is Measure {
  spec fn steps(self) -> Int { @micros() }

  fn even_cuts(self, highest: Duration, count: Int, owner: Owner) -> List<Duration> {
    whole_cuts(@micros(), highest.micros(), count, owner).map(cut => cut * 1us)
  }
}

// A plain Duration has no JSON, so these are the keys to use if the edges will be saved.
pub time.Milliseconds is Measure {
  spec fn steps(self) -> Int { @micros() }

  fn even_cuts(self, highest: Self, count: Int, owner: Owner) -> List<Self> {
    whole_cuts(@micros(), highest.micros(), count, owner).map(cut => cut * 1us)
  }
}

pub time.Seconds is Measure {
  spec fn steps(self) -> Int { @micros() }

  fn even_cuts(self, highest: Self, count: Int, owner: Owner) -> List<Self> {
    whole_cuts(@micros(), highest.micros(), count, owner).map(cut => cut * 1us)
  }
}

pub Moment is Measure {
  spec fn steps(self) -> Int { @micros() }

  fn even_cuts(self, highest: Moment, count: Int, owner: Owner) -> List<Moment> {
    whole_cuts(0, (highest - self).micros(), count, owner).map(cut => self + cut * 1us)
  }
}

pub F64 is Measure {
  has_steps = false

  fn is_measurable(self) -> Bool { @is_finite() }

  fn even_cuts(self, highest: F64, count: Int, owner: Owner) -> List<F64> {
    if self == highest { return [] }

    // Rounding to the nearest float would lose bins that are only a few floats wide. Every float in
    // such a range is a whole number of steps from its start, so it's cut as whole numbers are.
    step = smallest_step(self, highest)
    if ((highest - self) / step).to_int(low: 0) is some(steps) and steps / 4 < count {
      return whole_cuts(0, steps, count, owner)
        .map(cut => add_rounding(self, F64(cut) * step, owner))
    }

    decimals = decimal_range.between(self, highest)
    List.filled_by(count - 1, i => {
      decimals?.cut(i + 1, count) else float_cut(self, highest, F64(i + 1), F64(count))
    })
  }
}

fn whole_cuts(lowest: Int, highest: Int, count: Int, owner: Owner) -> List<Int> {
  require lowest <= highest, count >= 1

  claim result.size == min(count - 1, highest - lowest)
  claim every i, cut in result {
    is_rounded_edge(cut - lowest, highest - lowest, i + 1, result.size + 1, owner)
  }

  claim bounds.are_cuts(lowest, result, highest, owner)

  // Once each number has a bin to itself, more parts would only repeat the same cuts.
  parts = Int(min(i128(count), i128(highest) - lowest + 1))
  cuts = List.filled_by(parts - 1, i => whole_cut(lowest, highest, i + 1, parts, owner))

  // There are no more parts than numbers, so no two cuts round to the same one.
  prove every i in 1..cuts.size { cuts[i - 1] < cuts[i] }

  cuts
}

// Whether edges are closed, and their cuts divide the range between their ends evenly.
pub spec fn has_even_cuts<K: Measure + Ordered + Copy + Owned>(
  edges: Edges<K>,
  count: Int,
) -> Bool {
  edges.lowest() is some(lowest)
    and edges.highest() is some(highest)
    and are_even(lowest, edges.cuts(), highest, count, edges.owner)
}

// Whether cuts divide lowest..=highest into count equal parts, or one for each value if that's
// fewer.
pub spec fn are_even<K: Measure>(
  lowest: K,
  cuts: [K],
  highest: K,
  count: Int,
  owner: Owner,
) -> Bool {
  span = highest.steps() - lowest.steps()
  cuts.size == min(count - 1, span) and every i, cut in cuts {
    is_rounded_edge(cut.steps() - lowest.steps(), span, i + 1, cuts.size + 1, owner)
  }
}

// Whether a whole number is span * part / parts, rounded toward the side that owns it.
pub spec fn is_rounded_edge(edge: Int, span: Int, part: Int, parts: Int, owner: Owner) -> Bool {
  match owner {
    :above => (edge - 1) * parts < span * part <= edge * parts
    :below => edge * parts <= span * part < (edge + 1) * parts
  }
}

// Returns the cut that's part / parts of the way from lowest to highest. It's rounded toward the
// side that owns it, so that every key lands where the exact fraction would put it.
fn whole_cut(lowest: Int, highest: Int, part: Int, parts: Int, owner: Owner) -> Int {
  require lowest <= highest, 0 < part < parts

  claim is_rounded_edge(result - lowest, highest - lowest, part, parts, owner)
  claim if parts <= highest - lowest + 1 { bounds.is_between(result, lowest, highest, owner) }
  claim every key: Int {
    match owner {
      :above => (key >= result) == ((key - lowest) * parts >= (highest - lowest) * part)
      :below => (key > result) == ((key - lowest) * parts > (highest - lowest) * part)
    }
  }

  scaled = (i128(highest) - lowest) * part
  rounds_up = owner == :above and scaled % parts != 0
  Int(lowest + scaled / parts + if rounds_up { 1 } else { 0 })
}

// Returns the least distance between two floats in a range. They're closest where it's nearest
// to 0.
fn smallest_step(lowest: F64, highest: F64) -> F64 {
  least = max(0.0, max(lowest, -highest))
  least.nextafter(F64.infinity()) - least
}

// Past a power of two, floats are two steps apart. A cut that falls between them is rounded toward
// the side that owns it.
fn add_rounding(lowest: F64, offset: F64, owner: Owner) -> F64 {
  cut = lowest + offset
  match owner {
    :above if cut - lowest < offset => cut.nextafter(F64.infinity())
    :below if cut - lowest > offset => cut.nextafter(-F64.infinity())
    else => cut
  }
}

// Returns the cut that's part / parts of the way from lowest to highest, to within rounding.
fn float_cut(lowest: F64, highest: F64, part: F64, parts: F64) -> F64 {
  span = highest - lowest
  cut = if (span * parts).is_finite() {
    lowest + span * part / parts
  } else {
    lowest / parts * (parts - part) + highest / parts * part
  }

  rounding_error = 4.0 * F64.epsilon() * max(lowest.abs(), highest.abs())
  shortest_near(cut, min(rounding_error, span / parts / 1000.0))
}

// Prefers a short decimal, so that a key of 0.3 is on its edge, and not under 0.30000000000000004.
fn shortest_near(number: F64, tolerance: F64) -> F64 {
  for places in 0..=12 {
    rounded = number.round_to(places) + 0.0  // Adding zero turns -0 into 0.
    if (rounded - number).abs() <= tolerance { return rounded }
  }

  number
}
