// Joins bins that have too few members to their neighbors.

import ./bounds { Edges }

// Removes inner edges until each bin would hold at least min_size of the keys, or only one is left.
// It removes one that's in `keep` only if that can't be done otherwise.
pub fn join_sparse_bins<K: Ordered + Copy + Owned>(
  edges: Edges<K>,
  keys: [K?],
  min_size: Int,
  keep: [K],
) -> Edges<K> {
  claim result.bin_count() == 1 or every index in 0..result.bin_count() {
    keys.count(key => result.place(key) == :bin(index)) >= min_size
  }

  claim result.bin_count() <= edges.bin_count()
  claim only_lacks_inner_edges(result, edges)
  claim if min_size <= 0 { identical(result, edges) }
  claim if result.bin_count() == edges.bin_count() { result == edges }
  claim keeps_cuts(result, edges, keys, min_size, keep)
  claim if min_size >= 1 { is_usual_unless_needed(result, edges, keys, min_size, keep) }

  // No key moves into the bins or out of them.
  claim every key: K? {
    if edges.place(key) is :bin(_) {
      result.place(key) is :bin(_)
    } else {
      result.place(key) == edges.place(key)
    }
  }

  if min_size <= 0 { return edges }
  sizes = bin_sizes(edges, keys)
  prove identical(sizes, counts(edges, keys))
  is_kept = kept_breaks(edges, keep)
  breaks = group_breaks(sizes, is_kept, min_size)
  joined = join_groups(edges, breaks)

  // A joined bin is as large as its parts together.
  prove every group in 0..joined.bin_count() {
    keys.count(key => joined.place(key) == :bin(group))
      == sizes[breaks[group]..breaks[group + 1]].sum()
  } by {
    sizes_add_up(edges, keys, sizes, breaks[group], breaks[group + 1])
  }

  prove every at, cut in edges.cuts() {
    if breaks.has(at + 1) { joined.cuts().has(cut) }
  }

  prove every at in 0..edges.cuts().size {
    if has_room(at, joined, edges, keys, min_size, keep) {
      has_space(at + 1, breaks, sizes, is_kept, min_size)
    }
  } by {
    room_is_space(at, joined, edges, keys, min_size, keep, breaks, sizes, is_kept)
  }

  joined
}

// The two have the same ends and boundary rules, unless the outer edge has lost its own bin, and
// `joined` has no point of its own.
pub spec fn only_lacks_inner_edges<K: Ordered + Copy + Owned>(
  joined: Edges<K>,
  edges: Edges<K>,
) -> Bool {
  joined.lowest() == edges.lowest()
    and joined.highest() == edges.highest()
    and joined.owner == edges.owner
    and (joined.outer == edges.outer or (edges.has_own_outer_bin() and joined.outer == :included))
    and every point in joined.points { edges.points.has(point) }
}

// `joined` has each cut that's in `keep`, if there's room for a full bin on both sides of it.
pub spec fn keeps_cuts<K: Ordered + Copy + Owned>(
  joined: Edges<K>,
  edges: Edges<K>,
  keys: [K?],
  min_size: Int,
  keep: [K],
) -> Bool {
  every at, cut in edges.cuts() {
    if keep.has(cut) and has_room(at, joined, edges, keys, min_size, keep) {
      joined.cuts().has(cut)
    }
  }
}

// There are enough keys for a bin above this cut, below it, and between it and each lower cut that
// was kept.
spec fn has_room<K: Ordered + Copy + Owned>(
  at: Int,
  joined: Edges<K>,
  edges: Edges<K>,
  keys: [K?],
  min_size: Int,
  keep: [K],
) -> Bool {
  keys.count(key => is_in_bins(edges, key, at + 1, edges.bin_count())) >= min_size
    and keys.count(key => is_in_bins(edges, key, 0, at + 1)) >= min_size
    and every lower, cut in edges.cuts() {
      if lower < at and keep.has(cut) and joined.cuts().has(cut) {
        keys.count(key => is_in_bins(edges, key, lower + 1, at + 1)) >= min_size
      }
    }
}

// If the cuts in `keep` are all at the usual breaks, then `joined` is cut at just those breaks.
pub spec fn is_usual_unless_needed<K: Ordered + Copy + Owned>(
  joined: Edges<K>,
  edges: Edges<K>,
  keys: [K?],
  min_size: Int,
  keep: [K],
) -> Bool {
  usual = usual_breaks(counts(edges, keys), min_size)
  (any at, cut in edges.cuts() { keep.has(cut) and not usual.has(at + 1) })
    or is_cut_at(usual, joined, edges)
}

spec fn is_cut_at<K: Ordered + Copy + Owned>(
  breaks: [Int],
  joined: Edges<K>,
  edges: Edges<K>,
) -> Bool {
  joined.bin_count() == breaks.size - 1 and every i, cut in joined.cuts() {
    0 < breaks[i + 1] < edges.bin_count() and cut == edges.cuts()[breaks[i + 1] - 1]
  }
}

spec fn counts<K: Ordered + Copy + Owned>(edges: Edges<K>, keys: [K?]) -> [Int] {
  range_list(0, edges.bin_count()).map(index => keys.count(key => edges.place(key) == :bin(index)))
}

fn bin_sizes<K: Ordered + Copy + Owned>(edges: Edges<K>, keys: [K?]) -> List<Int> {
  claim result.size == edges.bin_count() and result.sum() <= keys.size
  claim every index, size in result { size == keys.count(key => edges.place(key) == :bin(index)) }

  var sizes = List.filled(edges.bin_count(), 0)
  for key in keys {
    if edges.place(key) is :bin(index) { sizes[index] += 1 }
  }

  sizes
}

// Says which breaks are at a kept edge. Break i is just below bin i, and one more is at the top.
// Only a break between two bins can be kept, so an outer edge needs a bin to itself.
fn kept_breaks<K: Ordered + Copy + Owned>(edges: Edges<K>, keep: [K]) -> List<Bool> {
  claim result.size == edges.bin_count() + 1
  claim every index, cut in edges.cuts() { result[index + 1] == keep.has(cut) }

  var is_kept = List.filled(edges.bin_count() + 1, false)
  for point in keep {
    if bounds.find_point(edges.cuts(), point) is some(index) { is_kept[index + 1] = true }
  }

  is_kept
}

// Groups the bins from the lowest up, and closes each group as soon as it's large enough. Any bins
// that are left over, at the top or just below a kept break, join the last group. Group i is the
// bins in result[i]..result[i + 1].
fn group_breaks(sizes: [Int], is_kept: [Bool], min_size: Int) -> List<Int> {
  require min_size >= 1, sizes.size >= 1, every size in sizes { size >= 0 }
  require is_kept.size == sizes.size + 1
  proved require sizes.sum() <= Int.max_value()

  spec usual = usual_breaks(sizes, min_size)
  spec keeps_only_usual = every at in 1..sizes.size {
    if is_kept[at] { usual.has(at) }
  }

  claim if keeps_only_usual { identical(result, usual) }
  claim are_breaks(result, sizes.size) and result.size <= sizes.size + 1
  claim result.size == 2
    or every i in 1..result.size { sizes[result[i - 1]..result[i]].sum() >= min_size }
  claim every at in 1..sizes.size {
    if is_kept[at] and has_space(at, result, sizes, is_kept, min_size) { result.has(at) }
  }

  var breaks: List<Int> = [0], needed = min_size, above = sizes.sum()
  for index, size in sizes {
    invariant 1 <= breaks.size <= index + 1
      and breaks[0] == 0
      and every each in breaks { 0 <= each <= index }
    invariant every i in 1..breaks.size { breaks[i - 1] < breaks[i] }
    invariant every i in 1..breaks.size { sizes[breaks[i - 1]..breaks[i]].sum() >= min_size }
    invariant needed > 0 and needed == min_size - sizes[breaks[breaks.size - 1]..index].sum()
    invariant above == sizes[index..].sum()
    invariant if keeps_only_usual { identical(breaks, closed_breaks(sizes, index, min_size)) }
    invariant every at in 1..=index {
      if is_kept[at] and has_space(at, breaks, sizes, is_kept, min_size) { breaks.has(at) }
    }

    proof closed_when_reached(sizes, index + 1, sizes.size, min_size)
    needed -= size
    above -= size
    last = breaks.size - 1
    if needed <= 0 {
      breaks.push(index + 1)
      needed = min_size
    } else if is_kept[index + 1] {
      // No group may be underfilled, so this break is lost unless these bins can join a group
      // without crossing another kept break, and those above it can fill one.
      if last > 0 and not is_kept[breaks[last]] and above >= min_size {
        breaks[last] = index + 1
        needed = min_size
      }
    }
  }

  if breaks.size == 1 { breaks.push(sizes.size) } else { breaks[breaks.size - 1] = sizes.size }
  breaks
}

// The breaks when no edge is kept.
spec fn usual_breaks(sizes: [Int], min_size: Int) -> [Int] {
  closed = closed_breaks(sizes, sizes.size, min_size)
  closed[..max(1, closed.size - 1)] + [sizes.size]
}

// The breaks of the groups that have closed among the bins before `end`, when no edge is kept.
spec fn closed_breaks(sizes: [Int], end: Int, min_size: Int) -> [Int] {
  require 0 <= end <= sizes.size
  decreases end

  claim result.size >= 1 and every at in result { 0 <= at <= end }

  if end == 0 { return [0] }
  before = closed_breaks(sizes, end - 1, min_size)
  if sizes[before[before.size - 1]..end].sum() >= min_size { before + [end] } else { before }
}

// The bins can fill a group above this break, below it, and between it and each lower one that was
// kept. This is `has_room` in terms of sizes.
spec fn has_space(at: Int, breaks: [Int], sizes: [Int], is_kept: [Bool], min_size: Int) -> Bool {
  require 0 <= at <= sizes.size < is_kept.size

  sizes[at..].sum() >= min_size and sizes[..at].sum() >= min_size and every lower in 1..at {
    if is_kept[lower] and breaks.has(lower) { sizes[lower..at].sum() >= min_size }
  }
}

// Returns the edges that have one bin for each group.
fn join_groups<K: Ordered + Copy + Owned>(edges: Edges<K>, breaks: [Int]) -> Edges<K> {
  require are_breaks(breaks, edges.bin_count())

  claim result.bin_count() == breaks.size - 1 and is_cut_at(breaks, result, edges)
  claim only_lacks_inner_edges(result, edges)
  claim if result.bin_count() == edges.bin_count() { result == edges }
  claim every key: K? {
    if edges.place(key) is :bin(_) {
      result.place(key) is :bin(_)
    } else {
      result.place(key) == edges.place(key)
    }
  }

  claim every key: K? {
    every group in 0..result.bin_count() {
      (result.place(key) == :bin(group)) == is_in_bins(edges, key, breaks[group], breaks[group + 1])
    }
  }

  cuts = List.filled_by(breaks.size - 2, i => edges.cuts()[breaks[i + 1] - 1])
  joined = bounds.from_cuts(edges.lowest(), cuts, edges.highest(), edges.owner, edges.outer)
  prove every key: K? {
    if joined.place(key) is :bin(group) { is_in_bins(edges, key, breaks[group], breaks[group + 1]) }
  } by {
    stays_in_group(edges, joined, breaks, key)
  }

  prove if joined.bin_count() == edges.bin_count() { joined == edges } by {
    prove every i, at in breaks { at == i } by {
      breaks_spread(breaks, 0, i)
      breaks_spread(breaks, i, breaks.size - 1)
    }

    bounds.same_cuts_make_same_edges(joined, edges)
  }

  joined
}

fn are_breaks(breaks: [Int], bin_count: Int) -> Bool {
  breaks.size >= 2
    and breaks[0] == 0
    and breaks[breaks.size - 1] == bin_count
    and (breaks.all(each => 0 <= each <= bin_count))
    and every i in 1..breaks.size { breaks[i - 1] < breaks[i] }
}

spec fn is_in_bins<K: Ordered + Copy + Owned>(
  edges: Edges<K>,
  key: K?,
  start: Int,
  end: Int,
) -> Bool {
  edges.place(key) is :bin(index) and start <= index < end
}

proof fn sizes_add_up<K: Ordered + Copy + Owned>(
  edges: Edges<K>,
  keys: [K?],
  sizes: [Int],
  start: Int,
  end: Int,
) {
  require 0 <= start <= end <= sizes.size
  require every index, size in sizes { size == keys.count(key => edges.place(key) == :bin(index)) }
  decreases end - start

  claim sizes[start..end].sum() == keys.count(key => is_in_bins(edges, key, start, end))

  if start < end { sizes_add_up(edges, keys, sizes, start, end - 1) }
}

// Each group has at least one bin.
proof fn breaks_spread(breaks: [Int], start: Int, end: Int) {
  require 0 <= start <= end < breaks.size, every i in 1..breaks.size { breaks[i - 1] < breaks[i] }
  decreases end - start

  claim breaks[end] - breaks[start] >= end - start

  if start < end { breaks_spread(breaks, start, end - 1) }
}

proof fn stays_in_group<K: Ordered + Copy + Owned>(
  edges: Edges<K>,
  joined: Edges<K>,
  breaks: [Int],
  key: K?,
) {
  require are_breaks(breaks, edges.bin_count()), joined.bin_count() == breaks.size - 1
  require joined.owner == edges.owner
  require every i, cut in joined.cuts() {
    0 < breaks[i + 1] < edges.bin_count() and cut == edges.cuts()[breaks[i + 1] - 1]
  }

  claim if joined.place(key) is :bin(group) and edges.place(key) is :bin(index) {
    breaks[group] <= index < breaks[group + 1]
  }

  // The key is past the same cuts in both, and the group's two cuts are among the old ones.
  bounds.bin_counts_cuts(edges, key)
  bounds.bin_counts_cuts(joined, key)  // This is the other half of that argument.
}

proof fn room_is_space<K: Ordered + Copy + Owned>(
  at: Int,
  joined: Edges<K>,
  edges: Edges<K>,
  keys: [K?],
  min_size: Int,
  keep: [K],
  breaks: [Int],
  sizes: [Int],
  is_kept: [Bool],
) {
  require sizes.size == edges.bin_count(), is_kept.size == sizes.size + 1, 0 <= at < sizes.size - 1
  require every index, size in sizes { size == keys.count(key => edges.place(key) == :bin(index)) }
  require every index, cut in edges.cuts() {
    if is_kept[index + 1] and breaks.has(index + 1) { keep.has(cut) and joined.cuts().has(cut) }
  }

  require has_room(at, joined, edges, keys, min_size, keep)

  claim has_space(at + 1, breaks, sizes, is_kept, min_size)

  sizes_add_up(edges, keys, sizes, at + 1, sizes.size)
  sizes_add_up(edges, keys, sizes, 0, at + 1)
  prove every lower in 1..=at {
    if is_kept[lower] and breaks.has(lower) { sizes[lower..at + 1].sum() >= min_size }
  } by {
    sizes_add_up(edges, keys, sizes, lower, at + 1)
  }
}

// Later bins add no break among the earlier ones.
proof fn closed_when_reached(sizes: [Int], at: Int, end: Int, min_size: Int) {
  require 0 <= at <= end <= sizes.size
  decreases end

  claim if closed_breaks(sizes, end, min_size).has(at) {
    closed_breaks(sizes, at, min_size).has(at)
  }

  if at < end { closed_when_reached(sizes, at, end - 1, min_size) }
}

// Keeping only cuts that repair would have left anyway gives the same cuts as keeping none.
pub proof fn needless_keep_is_ignored<K: Ordered + Copy + Owned>(
  kept: Edges<K>,
  usual: Edges<K>,
  edges: Edges<K>,
  keys: [K?],
  min_size: Int,
  keep: [K],
) {
  require is_usual_unless_needed(kept, edges, keys, min_size, keep)
  require is_usual_unless_needed(usual, edges, keys, min_size, [])
  require every entry in keep {
    if edges.cuts().has(entry) { usual.cuts().has(entry) }
  }

  claim kept.cuts() == usual.cuts()

  breaks = usual_breaks(counts(edges, keys), min_size)
  prove is_cut_at(breaks, usual, edges)
  prove every at, cut in edges.cuts() {
    if usual.cuts().has(cut) { breaks.has(at + 1) }
  }

  prove is_cut_at(breaks, kept, edges)
}
