// Cuts items into ordered bins, by edges that are given or are derived from the items' keys.
//
// Each call takes a function that returns an item's key, or none if it has no key. It's called once
// for each item, in order, and if it fails then so does the call. Where a call takes a min_size, a
// bin with fewer members is joined to its neighbor, and the edge between them is removed.

pub module

import ./bounds
import ./equal_count
import ./equal_width { Measure }
import ./problems
import ./ranges
import ./repair

pub type Edges<K: Ordered + Copy + Owned> = bounds.Edges<K>
pub type Open = bounds.Open
pub type Owner = bounds.Owner
pub type Outer = bounds.Outer
pub type Place = bounds.Place
pub type Problem = problems.Problem
pub type Range<K> = ranges.Range<K>

pub data Bin<T, K> { range: Range<K>, members: List<T> }

// The bins are in ascending order, and each list keeps its items in the order that they came.
pub data Binned<T, K: Ordered + Copy + Owned> {
  bins: List<Bin<T, K>>,
  low: List<T>,
  high: List<T>,
  missing: List<T>,
  edges: Edges<K>,
}

// Cuts items at the given edges, which have to be in ascending order. An open end adds a bin beyond
// the outermost point.
//
// Each entry of `keep` has to be one of the points. Repair joins no bins across it, unless there
// are too few items on one side of it to fill a bin.
pub fn by_edges<T: Copy, K: Ordered + Copy + Owned, E>(
  items: [T],
  key: fn(T) -> K? fails E,
  points: [K],
  owner: Owner = :above,
  outer: Outer = :included,
  min_size: Int = 0,
  open: Open = :neither,
  keep: [K] = [],
) -> Binned<T, K> fails Problem | E {
  edges = Edges.new(points, owner, outer, open)
  if keep.find_where(entry => bounds.find_point(edges.points, entry) is none) is some(index) {
    fail Problem.kept_edge_not_a_point(index)
  }

  repair_and_distribute(items, items.map(key), edges, min_size, keep)
}

// Cuts items into bins of equal width, from the smallest key to the largest. There are fewer than
// count bins if the key's type has too few values in that range. An open end stretches the
// outermost bin. An infinite key is low or high, unless its end is open.
//
// At each open end, the edges are derived without the most extreme finite keys, as many as
// `outliers`. Their items still land in the open bin.
pub fn by_width<T: Copy, K: Measure + Ordered + Copy + Owned, E>(
  items: [T],
  key: fn(T) -> K? fails E,
  count: Int,
  owner: Owner = :above,
  min_size: Int = 0,
  open: Open = :neither,
  outliers: Int = 0,
) -> Binned<T, K> fails Problem | E {
  if count < 1 { fail Problem.count_not_positive(count) }
  if outliers < 0 { fail Problem.outliers_negative(outliers) }
  if outliers > 0 and open == :neither { fail Problem.outliers_without_open_end }
  keys = items.map(key)
  low_outliers = if open.at_low { outliers } else { 0 }
  high_outliers = if open.at_high { outliers } else { 0 }
  edges =
    equal_width.derive(keys, count, owner, low_outliers, high_outliers) else fail Problem.no_keys
  repair_and_distribute(items, keys, edges.stretched(open), min_size)
}

// Cuts items into bins that hold about as many each. Equal keys stay together, so there may be
// fewer than count bins, but none is empty. Each edge is one of the keys. An open end stretches the
// outermost bin.
pub fn by_count<T: Copy, K: Ordered + Copy + Owned, E>(
  items: [T],
  key: fn(T) -> K? fails E,
  count: Int,
  owner: Owner = :above,
  min_size: Int = 0,
  open: Open = :neither,
) -> Binned<T, K> fails Problem | E {
  if count < 1 { fail Problem.count_not_positive(count) }
  keys = items.map(key)
  edges = equal_count.derive(keys, count, owner) else fail Problem.no_keys
  repair_and_distribute(items, keys, edges.stretched(open), min_size)
}

// Cuts items at exactly these edges, such as those that an earlier call returned.
pub fn apply<T: Copy, K: Ordered + Copy + Owned, E>(
  items: [T],
  key: fn(T) -> K? fails E,
  edges: Edges<K>,
) -> Binned<T, K> fails E {
  distribute(items, items.map(key), edges)
}

fn repair_and_distribute<T: Copy, K: Ordered + Copy + Owned>(
  items: [T],
  keys: [K?],
  edges: Edges<K>,
  min_size: Int,
  keep: [K] = [],
) -> Binned<T, K> {
  require keys.size == items.size

  claim result.bins.size == 1 or every bin in result.bins { bin.members.size >= min_size }
  claim result.bins.size <= edges.bin_count()
  claim repair.only_lacks_inner_edges(result.edges, edges)
  claim repair.has_same_outsiders(result.edges, edges)
  claim if min_size <= 0 { identical(result.edges, edges) }
  claim if result.bins.size == edges.bin_count() { result.edges == edges }
  claim repair.keeps_cuts(result.edges, edges, keys, min_size, keep)
  claim if min_size >= 1 {
    repair.ignores_needless_keep(result.edges, edges, keys, min_size, keep)
  }

  claim every index, bin in result.bins {
    bin.members.size == keys.count(key => result.edges.place(key) == :bin(index))
  }

  distribute(items, keys, repair.join_sparse_bins(edges, keys, min_size, keep))
}

fn distribute<T: Copy, K: Ordered + Copy + Owned>(
  items: [T],
  keys: [K?],
  edges: Edges<K>,
) -> Binned<T, K> {
  require keys.size == items.size

  claim identical(result.edges, edges) and result.bins.size == edges.bin_count()
  claim every index, bin in result.bins { identical(bin.range, edges.range(index)) }
  claim every index, bin in result.bins {
    identical(bin.members, items_at(:bin(index), items, keys, edges))
  }

  claim identical(result.low, items_at(:low, items, keys, edges))
  claim identical(result.high, items_at(:high, items, keys, edges))
  claim identical(result.missing, items_at(:missing, items, keys, edges))
  claim result.bins.sum(bin => bin.members.size)
      + result.low.size
      + result.high.size
      + result.missing.size
    == items.size

  var bins =
    List.filled_by(edges.bin_count(), index => Bin<T, K> { range: edges.range(index), members: [] })
  var low = List<T>(), high = List<T>(), missing = List<T>()
  for at, item in items {
    invariant every index, bin in bins {
      identical(bin.members, items_at(:bin(index), items[..at], keys, edges))
    }

    match edges.place(keys[at]) {
      :bin(index) => bins[index].members.push(item)
      :low => low.push(item)
      :high => high.push(item)
      :missing => missing.push(item)
    }
  }

  Binned { bins, low, high, missing, edges }
}

// The items whose keys belong at a place, in order.
internal spec fn items_at<T: Copy, K: Ordered + Copy + Owned>(
  place: Place,
  items: [T],
  keys: [K?],
  edges: Edges<K>,
) -> [T] {
  require items.size <= keys.size

  claim result.size == keys[..items.size].count(key => edges.place(key) == place)

  if items.is_empty() { return [] }
  last = items.size - 1
  before = items_at(place, items[..last], keys, edges)
  if edges.place(keys[last]) == place { before + [items[last]] } else { before }
}
