// The terms in which repair.stet's claims are stated. None of this runs. `edges` is always the
// edges before repair, and `joined` those after it.
part of repair

// The two have the same ends and boundary rules, unless the outer edge has lost its own bin, and
// `joined` has no point of its own.
pub spec fn only_lacks_inner_edges<K: Ordered + Copy + Owned>(
  joined: Edges<K>,
  edges: Edges<K>,
) -> Bool {
  joined.lowest() == edges.lowest()
    and joined.highest() == edges.highest()
    and joined.owner == edges.owner
    and (joined.outer == edges.outer or (edges.has_own_outer_bin() and joined.outer == :included))
    and every point in joined.points { edges.points.has(point) }
}

// Each key that's low, high or missing under one is so under the other. So no key, now or later,
// has moved into the bins or out of them.
pub spec fn has_same_outsiders<K: Ordered + Copy + Owned>(
  joined: Edges<K>,
  edges: Edges<K>,
) -> Bool {
  every key: K? {
    if edges.place(key) is :bin(_) {
      joined.place(key) is :bin(_)
    } else {
      joined.place(key) == edges.place(key)
    }
  }
}

// `joined` has each cut that's in `keep`, if there's room for a full bin on both sides of it.
pub spec fn keeps_cuts<K: Ordered + Copy + Owned>(
  joined: Edges<K>,
  edges: Edges<K>,
  keys: [K?],
  min_size: Int,
  keep: [K],
) -> Bool {
  every at, cut in edges.cuts() {
    if keep.has(cut) and has_room_by_keys(at, joined, edges, keys, min_size, keep) {
      joined.cuts().has(cut)
    }
  }
}

// There are enough keys for a bin above this cut, below it, and between it and each lower cut that
// was kept.
spec fn has_room_by_keys<K: Ordered + Copy + Owned>(
  at: Int,
  joined: Edges<K>,
  edges: Edges<K>,
  keys: [K?],
  min_size: Int,
  keep: [K],
) -> Bool {
  keys.count(key => is_in_bins(edges, key, at + 1, edges.bin_count())) >= min_size
    and keys.count(key => is_in_bins(edges, key, 0, at + 1)) >= min_size
    and every lower, cut in edges.cuts() {
      if lower < at and keep.has(cut) and joined.cuts().has(cut) {
        keys.count(key => is_in_bins(edges, key, lower + 1, at + 1)) >= min_size
      }
    }
}

// The bins can fill a group above this break, below it, and between it and each lower one that was
// kept. This is `has_room_by_keys` in terms of sizes.
spec fn has_room_by_sizes(
  at: Int,
  breaks: [Int],
  sizes: [Int],
  is_kept: [Bool],
  min_size: Int,
) -> Bool {
  require 0 <= at <= sizes.size < is_kept.size

  sizes[at..].sum() >= min_size and sizes[..at].sum() >= min_size and every lower in 1..at {
    if is_kept[lower] and breaks.has(lower) { sizes[lower..at].sum() >= min_size }
  }
}

// If the cuts in `keep` are all at the usual breaks, then `joined` is cut at just those breaks.
pub spec fn ignores_needless_keep<K: Ordered + Copy + Owned>(
  joined: Edges<K>,
  edges: Edges<K>,
  keys: [K?],
  min_size: Int,
  keep: [K],
) -> Bool {
  usual = usual_breaks(counts(edges, keys), min_size)
  (any at, cut in edges.cuts() { keep.has(cut) and not usual.has(at + 1) })
    or is_cut_at(usual, joined, edges)
}

// The breaks when no edge is kept.
spec fn usual_breaks(sizes: [Int], min_size: Int) -> [Int] {
  closed = closed_breaks(sizes, sizes.size, min_size)
  closed[..max(1, closed.size - 1)] + [sizes.size]
}

// The breaks of the groups that have closed among the bins before `end`, when no edge is kept.
spec fn closed_breaks(sizes: [Int], end: Int, min_size: Int) -> [Int] {
  require 0 <= end <= sizes.size
  decreases end

  claim result.size >= 1 and every at in result { 0 <= at <= end }

  if end == 0 { return [0] }
  before = closed_breaks(sizes, end - 1, min_size)
  if sizes[before[before.size - 1]..end].sum() >= min_size { before + [end] } else { before }
}

spec fn is_cut_at<K: Ordered + Copy + Owned>(
  breaks: [Int],
  joined: Edges<K>,
  edges: Edges<K>,
) -> Bool {
  joined.bin_count() == breaks.size - 1 and every i, cut in joined.cuts() {
    0 < breaks[i + 1] < edges.bin_count() and cut == edges.cuts()[breaks[i + 1] - 1]
  }
}

spec fn counts<K: Ordered + Copy + Owned>(edges: Edges<K>, keys: [K?]) -> [Int] {
  range_list(0, edges.bin_count()).map(index => keys.count(key => edges.place(key) == :bin(index)))
}

spec fn is_in_bins<K: Ordered + Copy + Owned>(
  edges: Edges<K>,
  key: K?,
  start: Int,
  end: Int,
) -> Bool {
  edges.place(key) is :bin(index) and start <= index < end
}
