// The lemmas behind repair.stet's claims.
part of repair

proof fn sizes_add_up<K: Ordered + Copy + Owned>(
  edges: Edges<K>,
  keys: [K?],
  sizes: [Int],
  start: Int,
  end: Int,
) {
  require 0 <= start <= end <= sizes.size
  require every index, size in sizes { size == keys.count(key => edges.place(key) == :bin(index)) }
  decreases end - start

  claim sizes[start..end].sum() == keys.count(key => is_in_bins(edges, key, start, end))

  if start < end { sizes_add_up(edges, keys, sizes, start, end - 1) }
}

// Each group has at least one bin.
proof fn breaks_spread(breaks: [Int], start: Int, end: Int) {
  require 0 <= start <= end < breaks.size, every i in 1..breaks.size { breaks[i - 1] < breaks[i] }
  decreases end - start

  claim breaks[end] - breaks[start] >= end - start

  if start < end { breaks_spread(breaks, start, end - 1) }
}

proof fn stays_in_group<K: Ordered + Copy + Owned>(
  edges: Edges<K>,
  joined: Edges<K>,
  breaks: [Int],
  key: K?,
) {
  require are_breaks(breaks, edges.bin_count()), is_cut_at(breaks, joined, edges)
  require joined.owner == edges.owner

  claim if joined.place(key) is :bin(group) and edges.place(key) is :bin(index) {
    breaks[group] <= index < breaks[group + 1]
  }

  // The key is past the same cuts in both, and the group's two cuts are among the old ones.
  bounds.bin_counts_cuts(edges, key)
  bounds.bin_counts_cuts(joined, key)  // This is the other half of that argument.
}

proof fn sizes_show_room<K: Ordered + Copy + Owned>(
  at: Int,
  joined: Edges<K>,
  edges: Edges<K>,
  keys: [K?],
  min_size: Int,
  keep: [K],
  breaks: [Int],
  sizes: [Int],
  is_kept: [Bool],
) {
  require sizes.size == edges.bin_count(), is_kept.size == sizes.size + 1, 0 <= at < sizes.size - 1
  require every index, size in sizes { size == keys.count(key => edges.place(key) == :bin(index)) }
  require every index, cut in edges.cuts() {
    if is_kept[index + 1] and breaks.has(index + 1) { keep.has(cut) and joined.cuts().has(cut) }
  }

  require has_room_by_keys(at, joined, edges, keys, min_size, keep)

  claim has_room_by_sizes(at + 1, breaks, sizes, is_kept, min_size)

  sizes_add_up(edges, keys, sizes, at + 1, sizes.size)
  sizes_add_up(edges, keys, sizes, 0, at + 1)
  prove every lower in 1..=at {
    if is_kept[lower] and breaks.has(lower) { sizes[lower..at + 1].sum() >= min_size }
  } by {
    sizes_add_up(edges, keys, sizes, lower, at + 1)
  }
}

// Later bins add no break among the earlier ones.
proof fn closed_when_reached(sizes: [Int], at: Int, end: Int, min_size: Int) {
  require 0 <= at <= end <= sizes.size
  decreases end

  claim if closed_breaks(sizes, end, min_size).has(at) {
    closed_breaks(sizes, at, min_size).has(at)
  }

  if at < end { closed_when_reached(sizes, at, end - 1, min_size) }
}

// Keeping only cuts that repair would have left anyway gives the same cuts as keeping none.
pub proof fn needless_keep_is_ignored<K: Ordered + Copy + Owned>(
  kept: Edges<K>,
  usual: Edges<K>,
  edges: Edges<K>,
  keys: [K?],
  min_size: Int,
  keep: [K],
) {
  require ignores_needless_keep(kept, edges, keys, min_size, keep)
  require ignores_needless_keep(usual, edges, keys, min_size, [])
  require every entry in keep {
    if edges.cuts().has(entry) { usual.cuts().has(entry) }
  }

  claim kept.cuts() == usual.cuts()

  breaks = usual_breaks(counts(edges, keys), min_size)
  prove is_cut_at(breaks, usual, edges)
  prove every at, cut in edges.cuts() {
    if usual.cuts().has(cut) { breaks.has(at + 1) }
  }

  prove is_cut_at(breaks, kept, edges)
}
