// Joins bins that have too few members to their neighbors, by removing the cuts between them.
//
// A cut is named by its index, `at`, and cut i is just above bin i. The bins between two cuts that
// stay are a group, and become one bin. The terms in the claims are defined in repair_terms.stet.
part repair_terms, proofs/repair

import ./bounds { Edges }

// Removes cuts until each bin would hold at least min_size of the keys, or only one is left. It
// removes one that's in `keep` only if that can't be done otherwise.
pub fn join_sparse_bins<K: Ordered + Copy + Owned>(
  edges: Edges<K>,
  keys: [K?],
  min_size: Int,
  keep: [K],
) -> Edges<K> {
  claim result.bin_count() == 1 or every index in 0..result.bin_count() {
    keys.count(key => result.place(key) == :bin(index)) >= min_size
  }

  claim result.bin_count() <= edges.bin_count()
  claim only_lacks_inner_edges(result, edges)
  claim has_same_outsiders(result, edges)
  claim if min_size <= 0 { identical(result, edges) }
  claim if result.bin_count() == edges.bin_count() { result == edges }
  claim keeps_cuts(result, edges, keys, min_size, keep)
  claim if min_size >= 1 { ignores_needless_keep(result, edges, keys, min_size, keep) }

  if min_size <= 0 { return edges }
  sizes = bin_sizes(edges, keys)
  is_kept = mark_kept_cuts(edges, keep)
  staying = choose_cuts(sizes, is_kept, min_size)
  joined = join_groups(edges, staying)

  proof groups_add_up(joined, edges, keys, staying, sizes)
  proof cuts_with_room_stay(joined, edges, keys, min_size, keep, staying, sizes, is_kept)

  joined
}

// Returns the cuts that stay. Going up, it closes each group as soon as that's large enough. Any
// bins that are left over, at the top or just below a kept cut, join the group below.
fn choose_cuts(sizes: [Int], is_kept: [Bool], min_size: Int) -> List<Int> {
  require min_size >= 1, is_kept.size == sizes.size - 1, every size in sizes { size >= 0 }
  proved require sizes.sum() <= Int.max_value()

  spec is_needless = is_keep_needless(sizes, is_kept, min_size)

  claim are_ascending_below(result, is_kept.size) and result.size <= is_kept.size
  claim fills_groups(result, sizes, min_size)
  claim keeps_cuts_below(is_kept.size, result, sizes, is_kept, min_size)
  claim if is_needless {
    identical(result, cuts_with_none_kept(sizes, is_kept.size, min_size))
  }

  var staying = List<Int>()
  var needed = min_size    // How many more members the current group needs.
  var above = sizes.sum()  // How many members are above the current cut.
  for at in 0..is_kept.size {
    invariant are_ascending_below(staying, at) and staying.size <= at
    invariant needed == min_size - sizes[group_start(staying, staying.size)..at].sum()
    invariant above == sizes[at..].sum()
    invariant fills_groups(staying, sizes, min_size)
    invariant keeps_cuts_below(at, staying, sizes, is_kept, min_size)
    invariant if is_needless { identical(staying, cuts_with_none_kept(sizes, at, min_size)) }

    proof stays_when_reached(sizes, at, is_kept.size, min_size)
    needed -= sizes[at]
    above -= sizes[at]
    if above < min_size { continue }  // The bins above couldn't fill a group.
    if needed <= 0 {
      staying.push(at)
      needed = min_size
    } else if is_kept[at] and staying.last() is some(last) and not is_kept[last] {
      // This group is underfilled, so it joins the one below. No kept cut is between them.
      staying[staying.size - 1] = at
      needed = min_size
    }
  }

  staying
}

fn bin_sizes<K: Ordered + Copy + Owned>(edges: Edges<K>, keys: [K?]) -> List<Int> {
  claim result.size == edges.bin_count() and result.sum() <= keys.size
  claim every index, size in result { size == keys.count(key => edges.place(key) == :bin(index)) }

  var sizes = List.filled(edges.bin_count(), 0)
  for key in keys {
    if edges.place(key) is :bin(index) { sizes[index] += 1 }
  }

  sizes
}

// Says of each cut whether it's in `keep`. A closed outer edge is only a cut if it has its own bin,
// and otherwise keeping it does nothing.
fn mark_kept_cuts<K: Ordered + Copy + Owned>(edges: Edges<K>, keep: [K]) -> List<Bool> {
  claim result.size == edges.cuts().size
  claim every at, cut in edges.cuts() { result[at] == keep.has(cut) }

  var is_kept = List.filled(edges.cuts().size, false)
  for point in keep {
    if bounds.find_point(edges.cuts(), point) is some(at) { is_kept[at] = true }
  }

  is_kept
}

// Returns the edges that have only the cuts that stay, and so one bin for each group.
fn join_groups<K: Ordered + Copy + Owned>(edges: Edges<K>, staying: [Int]) -> Edges<K> {
  proved require are_ascending_below(staying, edges.cuts().size)

  claim is_cut_at(staying, result, edges) and has_bin_for_each_group(result, edges, staying)
  claim only_lacks_inner_edges(result, edges)
  claim has_same_outsiders(result, edges)
  claim if result.bin_count() == edges.bin_count() { result == edges }

  cuts = staying.map(at => edges.cuts()[at])
  joined = bounds.from_cuts(edges.lowest(), cuts, edges.highest(), edges.owner, edges.outer)

  proof keys_stay_in_groups(joined, edges, staying)
  proof all_cuts_make_same_edges(joined, edges, staying)

  joined
}
