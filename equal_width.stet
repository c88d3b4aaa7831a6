// Derives edges that are evenly spaced from the smallest key to the largest, apart from outliers.
// Each type of key gets its cuts from whole_widths.stet or from float_widths.stet.

import time
import ./bounds { Edges, Owner }
import ./float_widths { float_cuts }
import ./whole_widths { is_rounded_edge, whole_cuts }

// A type of key that has distances between its values.
pub trait Measure: Ordered {
  // Whether each value is a whole number of equal steps, such as cents or microseconds.
  const has_steps: Bool = true

  // That number, for a type that has steps.
  spec steps(self) -> Int { 0 }

  // Whether a range that ends at this value has a width.
  is_measurable(self) -> Bool { true }

  // The cuts that divide self..=highest into count equal parts, in order. They may repeat.
  even_cuts(self, highest: Self, count: Int, owner: Owner) -> List<Self>
    require count >= 1
    claim result.size < count
    claim if Self.has_steps {
      are_even(self, result, highest, count, owner)
        and bounds.are_cuts(self, result, highest, owner)
    }

  else "Equal widths need an Int, an F64, a Decimal, a Duration or a Moment, so convert the key."
}

// Returns none if no measurable key is left once that many are ignored at each end.
pub fn derive<K: Measure + Ordered + Copy + Owned>(
  keys: [K?],
  count: Int,
  owner: Owner,
  low_outliers: Int,
  high_outliers: Int,
) -> Edges<K>? {
  require count >= 1, low_outliers >= 0, high_outliers >= 0

  claim (result is none)
    == (keys.count(key => key is some(value) and value.is_measurable())
      <= low_outliers + high_outliers)
  claim if result is some(edges) { edges.bin_count() <= count }

  // A key can only be beyond an end if it's one of that end's outliers.
  claim if result is some(edges) {
    every key in keys {
      if key is some(value) and value.is_measurable() {
        edges.place(key) is :bin(_)
          or (edges.place(key) is :low and low_outliers > 0)
          or (edges.place(key) is :high and high_outliers > 0)
      }
    }
  }

  claim if result is some(edges) {
    edges.lowest() is some(lowest) and is_nth_lowest(lowest, low_outliers, measurable(keys))
  }

  claim if result is some(edges) {
    edges.highest() is some(highest) and is_nth_highest(highest, high_outliers, measurable(keys))
  }

  claim if result is some(edges) {
    edges.owner == owner and keys.has(edges.lowest()) and keys.has(edges.highest())
  }

  claim if result is some(edges) {
    edges.lowest() is some(lowest)
      and lowest.is_measurable()
      and edges.highest() is some(highest)
      and highest.is_measurable()
  }

  claim if K.has_steps and result is some(edges) { has_even_cuts(edges, count) }

  values =
    keys.filter_map(key => if key is some(value) and value.is_measurable() { value } else { none })
  (lowest, highest) = try ends_without_outliers(values, low_outliers, high_outliers)
  bounds.spanning(lowest, lowest.even_cuts(highest, count, owner), highest, owner)
}

// Returns the least and the greatest of the values that are left, if any are.
fn ends_without_outliers<K: Ordered + Copy + Owned>(
  take values: List<K>,
  low_outliers: Int,
  high_outliers: Int,
) -> (K, K)? {
  require low_outliers >= 0, high_outliers >= 0, every value in values { value == value }

  claim (result is none) == ((old values).size <= low_outliers + high_outliers)
  claim if result is some((lowest, highest)) {
    lowest <= highest and (old values).has(lowest) and (old values).has(highest)
  }

  claim if result is some((lowest, _)) { is_nth_lowest(lowest, low_outliers, old values) }
  claim if result is some((_, highest)) { is_nth_highest(highest, high_outliers, old values) }

  // Most calls have no outliers, and needn't pay for a sort.
  if low_outliers == 0 and high_outliers == 0 { return (try values.min(), try values.max()) }
  if values.size - low_outliers <= high_outliers { return none }
  values.sort()
  proof position_is_rank(values, low_outliers)
  proof position_is_rank(values, values.size - 1 - high_outliers)
  (values[low_outliers], values[values.size - 1 - high_outliers])
}

pub spec fn measurable<K: Measure + Copy>(keys: [K?]) -> [K] {
  keys.filter_map(key => if key is some(value) and value.is_measurable() { value } else { none })
}

// Whether this is the lowest value once n are ignored, counting repeats one by one.
pub spec fn is_nth_lowest<K: Ordered>(value: K, n: Int, values: [K]) -> Bool {
  values.count(other => other < value) <= n < values.count(other => other <= value)
}

pub spec fn is_nth_highest<K: Ordered>(value: K, n: Int, values: [K]) -> Bool {
  values.count(other => other > value) <= n < values.count(other => other >= value)
}

proof fn position_is_rank<K: Ordered + Copy + Owned>(sorted: [K], at: Int) {
  require 0 <= at < sorted.size
  require every i in 0..sorted.size {
    every j in 0..=i { sorted[j] <= sorted[i] }
  }

  claim is_nth_lowest(sorted[at], at, sorted)
  claim is_nth_highest(sorted[at], sorted.size - 1 - at, sorted)
}

pub Int is Measure {
  spec fn steps(self) -> Int { self }

  fn even_cuts(self, highest: Int, count: Int, owner: Owner) -> List<Int> {
    whole_cuts(self, highest, count, owner)
  }
}

every Decimal is Measure {
  spec fn steps(self) -> Int { @units }

  fn even_cuts(self, highest: Self, count: Int, owner: Owner) -> List<Self> {
    whole_cuts(@units, highest.units, count, owner).map(cut => Self.units(cut))
  }
}

pub Duration is Measure {
  spec fn steps(self) -> Int { @micros() }

  fn even_cuts(self, highest: Duration, count: Int, owner: Owner) -> List<Duration> {
    duration_cuts(self, highest, count, owner, cut => cut)
  }
}

// A plain Duration has no JSON, so these are the keys to use if the edges will be saved.
pub time.Milliseconds is Measure {
  spec fn steps(self) -> Int { @micros() }

  fn even_cuts(self, highest: Self, count: Int, owner: Owner) -> List<Self> {
    duration_cuts(self, highest, count, owner, cut => time.Milliseconds(cut))
  }
}

pub time.Seconds is Measure {
  spec fn steps(self) -> Int { @micros() }

  fn even_cuts(self, highest: Self, count: Int, owner: Owner) -> List<Self> {
    duration_cuts(self, highest, count, owner, cut => time.Seconds(cut))
  }
}

// Durations are cut to the microsecond, whatever unit they're saved in.
fn duration_cuts<K: Owned>(
  lowest: Duration,
  highest: Duration,
  count: Int,
  owner: Owner,
  as_key: fn(Duration) -> K,
) -> List<K> {
  whole_cuts(lowest.micros(), highest.micros(), count, owner).map(cut => as_key(cut * 1us))
}

pub Moment is Measure {
  spec fn steps(self) -> Int { @micros() }

  fn even_cuts(self, highest: Moment, count: Int, owner: Owner) -> List<Moment> {
    whole_cuts(0, (highest - self).micros(), count, owner).map(cut => self + cut * 1us)
  }
}

pub F64 is Measure {
  has_steps = false

  fn is_measurable(self) -> Bool { @is_finite() }

  fn even_cuts(self, highest: F64, count: Int, owner: Owner) -> List<F64> {
    float_cuts(self, highest, count, owner)
  }
}

// Whether edges are closed, and their cuts divide the range between their ends evenly.
pub spec fn has_even_cuts<K: Measure + Ordered + Copy + Owned>(
  edges: Edges<K>,
  count: Int,
) -> Bool {
  edges.lowest() is some(lowest)
    and edges.highest() is some(highest)
    and are_even(lowest, edges.cuts(), highest, count, edges.owner)
}

// Whether cuts divide lowest..=highest into count equal parts, or one for each value if that's
// fewer.
pub spec fn are_even<K: Measure>(
  lowest: K,
  cuts: [K],
  highest: K,
  count: Int,
  owner: Owner,
) -> Bool {
  span = highest.steps() - lowest.steps()
  cuts.size == min(count - 1, span) and every i, cut in cuts {
    is_rounded_edge(cut.steps() - lowest.steps(), span, i + 1, cuts.size + 1, owner)
  }
}
