// The terms in which repair.stet's claims are stated. None of this runs.
//
// `edges` are those before repair, and `joined` those after it. `sizes` has the size of each bin
// before repair, and `staying` the indexes of the cuts that stay. Cut `at` is just above bin `at`,
// so the bins `..at + 1` are below it, and the bins `at + 1..` are above it.
part of repair

// The two have the same ends and boundary rules, unless the outer edge has lost its own bin, and
// `joined` has no point of its own.
pub spec fn only_lacks_inner_edges<K: Ordered + Copy + Owned>(
  joined: Edges<K>,
  edges: Edges<K>,
) -> Bool {
  joined.lowest() == edges.lowest()
    and joined.highest() == edges.highest()
    and joined.owner == edges.owner
    and (joined.outer == edges.outer or (edges.has_own_outer_bin() and joined.outer == :included))
    and every point in joined.points { edges.points.has(point) }
}

// Each key that's low, high or missing under one is so under the other. So no key, now or later,
// has moved into the bins or out of them.
pub spec fn has_same_outsiders<K: Ordered + Copy + Owned>(
  joined: Edges<K>,
  edges: Edges<K>,
) -> Bool {
  every key: K? {
    if edges.place(key) is :bin(_) {
      joined.place(key) is :bin(_)
    } else {
      joined.place(key) == edges.place(key)
    }
  }
}

// `joined` has each cut that's in `keep`, if there's room for a full bin on both sides of it.
pub spec fn keeps_cuts<K: Ordered + Copy + Owned>(
  joined: Edges<K>,
  edges: Edges<K>,
  keys: [K?],
  min_size: Int,
  keep: [K],
) -> Bool {
  every at, cut in edges.cuts() {
    if keep.has(cut) and has_room_by_keys(at, joined, edges, keys, min_size, keep) {
      joined.cuts().has(cut)
    }
  }
}

// There are enough keys for a bin above this cut, below it, and between it and each lower cut that
// was kept.
spec fn has_room_by_keys<K: Ordered + Copy + Owned>(
  at: Int,
  joined: Edges<K>,
  edges: Edges<K>,
  keys: [K?],
  min_size: Int,
  keep: [K],
) -> Bool {
  keys.count(key => is_in_bins(edges, key, at + 1, edges.bin_count())) >= min_size
    and keys.count(key => is_in_bins(edges, key, 0, at + 1)) >= min_size
    and every lower, cut in edges.cuts() {
      if lower < at and keep.has(cut) and joined.cuts().has(cut) {
        keys.count(key => is_in_bins(edges, key, lower + 1, at + 1)) >= min_size
      }
    }
}

// If every cut in `keep` would stay with none kept, then `joined` has just the cuts that would.
pub spec fn ignores_needless_keep<K: Ordered + Copy + Owned>(
  joined: Edges<K>,
  edges: Edges<K>,
  keys: [K?],
  min_size: Int,
  keep: [K],
) -> Bool {
  staying = cuts_with_none_kept(counts(edges, keys), edges.cuts().size, min_size)
  (any at, cut in edges.cuts() { keep.has(cut) and not staying.has(at) })
    or is_cut_at(staying, joined, edges)
}

// `joined` has just these of the cuts.
spec fn is_cut_at<K: Ordered + Copy + Owned>(
  staying: [Int],
  joined: Edges<K>,
  edges: Edges<K>,
) -> Bool {
  joined.cuts().size == staying.size and every i, at in staying {
    0 <= at < edges.cuts().size and joined.cuts()[i] == edges.cuts()[at]
  }
}

// Each bin of `joined` holds the keys of one group, and no others.
spec fn has_bin_for_each_group<K: Ordered + Copy + Owned>(
  joined: Edges<K>,
  edges: Edges<K>,
  staying: [Int],
) -> Bool {
  every key: K? {
    every group in 0..=staying.size {
      (joined.place(key) == :bin(group)) == is_in_bins(
        edges,
        key,
        group_start(staying, group),
        group_end(staying, group, edges.bin_count()),
      )
    }
  }
}

spec fn counts<K: Ordered + Copy + Owned>(edges: Edges<K>, keys: [K?]) -> [Int] {
  range_list(0, edges.bin_count()).map(index => keys.count(key => edges.place(key) == :bin(index)))
}

spec fn is_in_bins<K: Ordered + Copy + Owned>(
  edges: Edges<K>,
  key: K?,
  start: Int,
  end: Int,
) -> Bool {
  edges.place(key) is :bin(index) and start <= index < end
}

// The rest are about `choose_cuts`, which sees only sizes and indexes.

// The cuts strictly increase, and all come before `end`.
spec fn are_ascending_below(staying: [Int], end: Int) -> Bool {
  (every at in staying { 0 <= at < end })
    and every i in 1..staying.size { staying[i - 1] < staying[i] }
}

// A group is the bins in group_start..group_end.
spec fn group_start(staying: [Int], group: Int) -> Int {
  require 0 <= group <= staying.size

  if group == 0 { 0 } else { staying[group - 1] + 1 }
}

spec fn group_end(staying: [Int], group: Int, bin_count: Int) -> Int {
  require 0 <= group <= staying.size

  if group == staying.size { bin_count } else { staying[group] + 1 }
}

spec fn group_size(staying: [Int], group: Int, sizes: [Int]) -> Int {
  require 0 <= group <= staying.size, are_ascending_below(staying, sizes.size - 1)

  sizes[group_start(staying, group)..group_end(staying, group, sizes.size)].sum()
}

// Each group has at least min_size members, unless it's the only one.
spec fn fills_groups(staying: [Int], sizes: [Int], min_size: Int) -> Bool {
  require are_ascending_below(staying, sizes.size - 1)

  staying.is_empty()
    or every group in 0..=staying.size { group_size(staying, group, sizes) >= min_size }
}

// Each kept cut before `end` stays, if there's room for a full group on both sides of it.
spec fn keeps_cuts_below(
  end: Int,
  staying: [Int],
  sizes: [Int],
  is_kept: [Bool],
  min_size: Int,
) -> Bool {
  require end <= is_kept.size < sizes.size

  every at in 0..end {
    if is_kept[at] and has_room_by_sizes(at, staying, sizes, is_kept, min_size) { staying.has(at) }
  }
}

// This is `has_room_by_keys`, but it adds up the bins' sizes where that counts their keys.
spec fn has_room_by_sizes(
  at: Int,
  staying: [Int],
  sizes: [Int],
  is_kept: [Bool],
  min_size: Int,
) -> Bool {
  require 0 <= at < is_kept.size < sizes.size

  sizes[at + 1..].sum() >= min_size and sizes[..at + 1].sum() >= min_size and every lower in 0..at {
    if is_kept[lower] and staying.has(lower) { sizes[lower + 1..at + 1].sum() >= min_size }
  }
}

// Every kept cut would stay even if none were kept.
spec fn is_keep_needless(sizes: [Int], is_kept: [Bool], min_size: Int) -> Bool {
  require is_kept.size < sizes.size

  every at in 0..is_kept.size {
    if is_kept[at] { cuts_with_none_kept(sizes, is_kept.size, min_size).has(at) }
  }
}

// The cuts before `end` that stay when none is kept. Each has a full group below it, back to the
// last that stayed, and enough for one above it.
spec fn cuts_with_none_kept(sizes: [Int], end: Int, min_size: Int) -> [Int] {
  require 0 <= end < sizes.size
  decreases end

  claim every at in result { 0 <= at < end }

  if end == 0 { return [] }
  before = cuts_with_none_kept(sizes, end - 1, min_size)
  below = sizes[group_start(before, before.size)..end].sum()
  if below >= min_size and sizes[end..].sum() >= min_size { before + [end - 1] } else { before }
}
