// Joins bins that have too few members to their neighbors.
part repair_terms, proofs/repair

import ./bounds { Edges }

// Removes inner edges until each bin would hold at least min_size of the keys, or only one is left.
// It removes one that's in `keep` only if that can't be done otherwise.
pub fn join_sparse_bins<K: Ordered + Copy + Owned>(
  edges: Edges<K>,
  keys: [K?],
  min_size: Int,
  keep: [K],
) -> Edges<K> {
  claim result.bin_count() == 1 or every index in 0..result.bin_count() {
    keys.count(key => result.place(key) == :bin(index)) >= min_size
  }

  claim result.bin_count() <= edges.bin_count()
  claim only_lacks_inner_edges(result, edges)
  claim if min_size <= 0 { identical(result, edges) }
  claim if result.bin_count() == edges.bin_count() { result == edges }
  claim keeps_cuts(result, edges, keys, min_size, keep)
  claim if min_size >= 1 { ignores_needless_keep(result, edges, keys, min_size, keep) }
  claim has_same_outsiders(result, edges)

  if min_size <= 0 { return edges }
  sizes = bin_sizes(edges, keys)
  prove identical(sizes, counts(edges, keys))
  is_kept = kept_breaks(edges, keep)
  breaks = group_breaks(sizes, is_kept, min_size)
  joined = join_groups(edges, breaks)

  // A joined bin is as large as its parts together.
  prove every group in 0..joined.bin_count() {
    keys.count(key => joined.place(key) == :bin(group))
      == sizes[breaks[group]..breaks[group + 1]].sum()
  } by {
    sizes_add_up(edges, keys, sizes, breaks[group], breaks[group + 1])
  }

  prove every at, cut in edges.cuts() {
    if breaks.has(at + 1) { joined.cuts().has(cut) }
  }

  prove every at in 0..edges.cuts().size {
    if has_room_by_keys(at, joined, edges, keys, min_size, keep) {
      has_room_by_sizes(at + 1, breaks, sizes, is_kept, min_size)
    }
  } by {
    sizes_show_room(at, joined, edges, keys, min_size, keep, breaks, sizes, is_kept)
  }

  joined
}

fn bin_sizes<K: Ordered + Copy + Owned>(edges: Edges<K>, keys: [K?]) -> List<Int> {
  claim result.size == edges.bin_count() and result.sum() <= keys.size
  claim every index, size in result { size == keys.count(key => edges.place(key) == :bin(index)) }

  var sizes = List.filled(edges.bin_count(), 0)
  for key in keys {
    if edges.place(key) is :bin(index) { sizes[index] += 1 }
  }

  sizes
}

// Says which breaks are at a kept edge. Break i is just below bin i, and one more is at the top.
// Only a break between two bins can be kept, so an outer edge needs a bin to itself.
fn kept_breaks<K: Ordered + Copy + Owned>(edges: Edges<K>, keep: [K]) -> List<Bool> {
  claim result.size == edges.bin_count() + 1
  claim every index, cut in edges.cuts() { result[index + 1] == keep.has(cut) }

  var is_kept = List.filled(edges.bin_count() + 1, false)
  for point in keep {
    if bounds.find_point(edges.cuts(), point) is some(index) { is_kept[index + 1] = true }
  }

  is_kept
}

// Groups the bins from the lowest up, and closes each group as soon as it's large enough. Any bins
// that are left over, at the top or just below a kept break, join the last group. Group i is the
// bins in result[i]..result[i + 1].
fn group_breaks(sizes: [Int], is_kept: [Bool], min_size: Int) -> List<Int> {
  require min_size >= 1, sizes.size >= 1, every size in sizes { size >= 0 }
  require is_kept.size == sizes.size + 1
  proved require sizes.sum() <= Int.max_value()

  spec usual = usual_breaks(sizes, min_size)
  spec keeps_only_usual = every at in 1..sizes.size {
    if is_kept[at] { usual.has(at) }
  }

  claim if keeps_only_usual { identical(result, usual) }
  claim are_breaks(result, sizes.size) and result.size <= sizes.size + 1
  claim result.size == 2
    or every i in 1..result.size { sizes[result[i - 1]..result[i]].sum() >= min_size }
  claim every at in 1..sizes.size {
    if is_kept[at] and has_room_by_sizes(at, result, sizes, is_kept, min_size) { result.has(at) }
  }

  var breaks: List<Int> = [0], needed = min_size, above = sizes.sum()
  for index, size in sizes {
    invariant 1 <= breaks.size <= index + 1
      and breaks[0] == 0
      and every each in breaks { 0 <= each <= index }
    invariant every i in 1..breaks.size { breaks[i - 1] < breaks[i] }
    invariant every i in 1..breaks.size { sizes[breaks[i - 1]..breaks[i]].sum() >= min_size }
    invariant needed > 0 and needed == min_size - sizes[breaks[breaks.size - 1]..index].sum()
    invariant above == sizes[index..].sum()
    invariant if keeps_only_usual { identical(breaks, closed_breaks(sizes, index, min_size)) }
    invariant every at in 1..=index {
      if is_kept[at] and has_room_by_sizes(at, breaks, sizes, is_kept, min_size) { breaks.has(at) }
    }

    proof closed_when_reached(sizes, index + 1, sizes.size, min_size)
    needed -= size
    above -= size
    last = breaks.size - 1
    if needed <= 0 {
      breaks.push(index + 1)
      needed = min_size
    } else if is_kept[index + 1] {
      // No group may be underfilled, so this break is lost unless these bins can join a group
      // without crossing another kept break, and those above it can fill one.
      if last > 0 and not is_kept[breaks[last]] and above >= min_size {
        breaks[last] = index + 1
        needed = min_size
      }
    }
  }

  if breaks.size == 1 { breaks.push(sizes.size) } else { breaks[breaks.size - 1] = sizes.size }
  breaks
}

// Returns the edges that have one bin for each group.
fn join_groups<K: Ordered + Copy + Owned>(edges: Edges<K>, breaks: [Int]) -> Edges<K> {
  require are_breaks(breaks, edges.bin_count())

  claim result.bin_count() == breaks.size - 1 and is_cut_at(breaks, result, edges)
  claim only_lacks_inner_edges(result, edges)
  claim if result.bin_count() == edges.bin_count() { result == edges }
  claim has_same_outsiders(result, edges)
  claim every key: K? {
    every group in 0..result.bin_count() {
      (result.place(key) == :bin(group)) == is_in_bins(edges, key, breaks[group], breaks[group + 1])
    }
  }

  cuts = List.filled_by(breaks.size - 2, i => edges.cuts()[breaks[i + 1] - 1])
  joined = bounds.from_cuts(edges.lowest(), cuts, edges.highest(), edges.owner, edges.outer)
  prove every key: K? {
    if joined.place(key) is :bin(group) { is_in_bins(edges, key, breaks[group], breaks[group + 1]) }
  } by {
    stays_in_group(edges, joined, breaks, key)
  }

  prove if joined.bin_count() == edges.bin_count() { joined == edges } by {
    prove every i, at in breaks { at == i } by {
      breaks_spread(breaks, 0, i)
      breaks_spread(breaks, i, breaks.size - 1)
    }

    bounds.same_cuts_make_same_edges(joined, edges)
  }

  joined
}

fn are_breaks(breaks: [Int], bin_count: Int) -> Bool {
  breaks.size >= 2
    and breaks[0] == 0
    and breaks[breaks.size - 1] == bin_count
    and (breaks.all(each => 0 <= each <= bin_count))
    and every i in 1..breaks.size { breaks[i - 1] < breaks[i] }
}
