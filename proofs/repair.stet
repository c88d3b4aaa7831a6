// The lemmas behind repair.stet's claims. Their names for things are those of repair_terms.stet.
part of repair

// A joined bin is as large as its parts together.
proof fn groups_add_up<K: Ordered + Copy + Owned>(
  joined: Edges<K>,
  edges: Edges<K>,
  keys: [K?],
  staying: [Int],
  sizes: [Int],
) {
  require are_ascending_below(staying, edges.cuts().size),
    has_bin_for_each_group(joined, edges, staying)
  require sizes.size == edges.bin_count()
  require every index, size in sizes { size == keys.count(key => edges.place(key) == :bin(index)) }

  claim every group in 0..=staying.size {
    keys.count(key => joined.place(key) == :bin(group)) == group_size(staying, group, sizes)
  } by {
    start = group_start(staying, group)
    end = group_end(staying, group, sizes.size)
    sizes_add_up(edges, keys, sizes, start, end)
    prove every key in keys {
      (joined.place(key) == :bin(group)) == is_in_bins(edges, key, start, end)
    }
  }
}

proof fn sizes_add_up<K: Ordered + Copy + Owned>(
  edges: Edges<K>,
  keys: [K?],
  sizes: [Int],
  start: Int,
  end: Int,
) {
  require sizes.size == edges.bin_count(), 0 <= start <= end <= sizes.size
  require every index, size in sizes { size == keys.count(key => edges.place(key) == :bin(index)) }
  decreases end - start

  claim sizes[start..end].sum() == keys.count(key => is_in_bins(edges, key, start, end))

  if start < end { sizes_add_up(edges, keys, sizes, start, end - 1) }
}

// What `choose_cuts` claims of kept cuts and sizes holds of the edges and the keys.
proof fn cuts_with_room_stay<K: Ordered + Copy + Owned>(
  joined: Edges<K>,
  edges: Edges<K>,
  keys: [K?],
  min_size: Int,
  keep: [K],
  staying: [Int],
  sizes: [Int],
  is_kept: [Bool],
) {
  require sizes.size == edges.bin_count(), is_kept.size == edges.cuts().size
  require every index, size in sizes { size == keys.count(key => edges.place(key) == :bin(index)) }
  require every at, cut in edges.cuts() { is_kept[at] == keep.has(cut) }
  require is_cut_at(staying, joined, edges),
    keeps_cuts_below(is_kept.size, staying, sizes, is_kept, min_size)

  claim keeps_cuts(joined, edges, keys, min_size, keep)

  prove every at in 0..is_kept.size {
    if has_room_by_keys(at, joined, edges, keys, min_size, keep) {
      has_room_by_sizes(at, staying, sizes, is_kept, min_size)
    }
  } by {
    sizes_add_up(edges, keys, sizes, at + 1, sizes.size)
    sizes_add_up(edges, keys, sizes, 0, at + 1)
    prove every lower in 0..at {
      if is_kept[lower] and staying.has(lower) { sizes[lower + 1..at + 1].sum() >= min_size }
    } by {
      sizes_add_up(edges, keys, sizes, lower + 1, at + 1)
    }
  }
}

// With none kept, whether a cut stays is settled when it's reached.
proof fn stays_when_reached(sizes: [Int], at: Int, end: Int, min_size: Int) {
  require 0 <= at < end < sizes.size
  decreases end

  claim if cuts_with_none_kept(sizes, end, min_size).has(at) {
    cuts_with_none_kept(sizes, at + 1, min_size).has(at)
  }

  if at + 1 < end { stays_when_reached(sizes, at, end - 1, min_size) }
}

proof fn keys_stay_in_groups<K: Ordered + Copy + Owned>(
  joined: Edges<K>,
  edges: Edges<K>,
  staying: [Int],
) {
  require are_ascending_below(staying, edges.cuts().size), is_cut_at(staying, joined, edges)
  require joined.owner == edges.owner, has_same_outsiders(joined, edges)

  claim has_bin_for_each_group(joined, edges, staying)

  prove every key: K? {
    if joined.place(key) is :bin(group) and edges.place(key) is :bin(index) {
      group_start(staying, group) <= index < group_end(staying, group, edges.bin_count())
    }
  } by {
    // The key is past the same cuts in both, and the group's two cuts are among the old ones.
    bounds.bin_counts_cuts(edges, key)
    bounds.bin_counts_cuts(joined, key)  // This is the other half of that argument.
  }
}

// If as many cuts stay as there were, they're all of them.
proof fn all_cuts_make_same_edges<K: Ordered + Copy + Owned>(
  joined: Edges<K>,
  edges: Edges<K>,
  staying: [Int],
) {
  require are_ascending_below(staying, edges.cuts().size), is_cut_at(staying, joined, edges)
  require only_lacks_inner_edges(joined, edges)

  claim if joined.bin_count() == edges.bin_count() { joined == edges }

  if joined.bin_count() == edges.bin_count() {
    prove every i, at in staying { at == i }

    // So the two have the same cuts, and those decide the rest.
    bounds.same_cuts_make_same_edges(joined, edges)
  }
}

// Keeping only cuts that repair would have left anyway gives the same cuts as keeping none.
pub proof fn needless_keep_is_ignored<K: Ordered + Copy + Owned>(
  kept: Edges<K>,
  none_kept: Edges<K>,
  edges: Edges<K>,
  keys: [K?],
  min_size: Int,
  keep: [K],
) {
  require ignores_needless_keep(kept, edges, keys, min_size, keep)
  require ignores_needless_keep(none_kept, edges, keys, min_size, [])
  require every entry in keep {
    if edges.cuts().has(entry) { none_kept.cuts().has(entry) }
  }

  claim kept.cuts() == none_kept.cuts()

  staying = cuts_with_none_kept(counts(edges, keys), edges.cuts().size, min_size)
  prove is_cut_at(staying, none_kept, edges)
  prove every at, cut in edges.cuts() {
    if none_kept.cuts().has(cut) { staying.has(at) }
  }

  prove is_cut_at(staying, kept, edges)
}
