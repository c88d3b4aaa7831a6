// What keeping edges changes, and what it doesn't. These are claims about the returned edges, which
// decide the bins, as the claims on by_edges say.
part of proved

// The edges for the same rows and points: as given, after repair, and after repair that keeps some.
data Compared<K: Ordered + Copy + Owned> { given: Edges<K>, none_kept: Edges<K>, kept: Edges<K> }

fn compare_keeping<K: Ordered + Copy + Owned>(
  rows: [Row<K>],
  points: [K],
  owner: Owner,
  outer: Outer,
  min_size: Int,
  open: Open,
  keep: [K],
) -> Compared<K> {
  spec keys = rows.map(row => row.key)

  claim never panics
  claim if by_edges_accepts(points, outer, open, keep) { succeeds }
  claim if succeeds {
    repair.keeps_cuts(result.kept, result.given, keys, min_size, keep)
  }

  // Children aren't mixed with adults, if there are enough of each. This asks nothing about cuts.
  claim if succeeds and keep.size == 1 and fills_both_sides(keep[0], result.given, keys, min_size) {
    result.kept.points.has(keep[0])
  }

  // Keeping only edges that repair would have left anyway changes no bin.
  claim if succeeds and is_needless(keep, result.given, result.none_kept) {
    has_same_bins(result.kept, result.none_kept)
  }

  // No key, now or later, moves into the bins or out of them.
  claim if succeeds { repair.has_same_outsiders(result.kept, result.none_kept) }

  given = Edges.new(points, owner, outer, open)
  none_kept = by_edges(rows, points, owner, outer, min_size, open, []).edges
  kept = by_edges(rows, points, owner, outer, min_size, open, keep).edges
  prove if keep.size == 1 and fills_both_sides(keep[0], given, keys, min_size) {
    kept.points.has(keep[0])
  } by {
    lone_edge_stays(kept, given, keys, min_size, keep)
  }

  prove if is_needless(keep, given, none_kept) { has_same_bins(kept, none_kept) } by {
    if min_size >= 1 {
      repair.needless_keep_is_ignored(kept, none_kept, given, keys, min_size, keep)
    }

    same_cuts_make_same_bins(kept, none_kept)
  }

  Compared { given, none_kept, kept }
}

// All that a comparison of two calls needs to know about each.
spec fn is_repair<K: Ordered + Copy + Owned>(
  joined: Edges<K>,
  given: Edges<K>,
  keys: [K?],
  min_size: Int,
  keep: [K],
) -> Bool {
  repair.only_lacks_inner_edges(joined, given)
    and repair.keeps_cuts(joined, given, keys, min_size, keep)
    and if min_size <= 0 {
      identical(joined, given)
    } else {
      repair.ignores_needless_keep(joined, given, keys, min_size, keep)
    }
}

// Each entry that's between two of the given bins is still between two bins after repair.
spec fn is_needless<K: Ordered + Copy + Owned>(
  keep: [K],
  given: Edges<K>,
  none_kept: Edges<K>,
) -> Bool {
  every entry in keep {
    if given.cuts().has(entry) { none_kept.cuts().has(entry) }
  }
}

spec fn has_same_bins<K: Ordered + Copy + Owned>(a: Edges<K>, b: Edges<K>) -> Bool {
  a.bin_count() == b.bin_count()
    and (every index in 0..a.bin_count() { a.range(index) == b.range(index) })
    and every key: K? { a.place(key) == b.place(key) }
}

// There's a minimum size, and that many of the keys in the bins are on each side of the edge.
spec fn fills_both_sides<K: Ordered + Copy + Owned>(
  edge: K,
  edges: Edges<K>,
  keys: [K?],
  min_size: Int,
) -> Bool {
  min_size >= 1
    and keys.count(key => key is some(k) and k < edge and edges.place(key) is :bin(_)) >= min_size
    and keys.count(key => key is some(k) and k > edge and edges.place(key) is :bin(_)) >= min_size
}

proof fn lone_edge_stays<K: Ordered + Copy + Owned>(
  joined: Edges<K>,
  edges: Edges<K>,
  keys: [K?],
  min_size: Int,
  keep: [K],
) {
  require keep.size == 1,
    edges.points.has(keep[0]),
    fills_both_sides(keep[0], edges, keys, min_size)
  require repair.keeps_cuts(joined, edges, keys, min_size, keep)

  claim joined.points.has(keep[0])

  edge = keep[0]
  prove edges.lowest() != edge and edges.highest() != edge
  prove edges.cuts().has(edge)
  if edges.cuts().find(edge) is some(at) {
    prove every key in keys {
      if key is some(k) and edges.place(key) is :bin(index) {
        (if k < edge { index <= at }) and (if k > edge { index > at })
      }
    } by {
      bounds.bin_counts_cuts(edges, key)
    }

    prove joined.cuts().has(edge)
  }
}

proof fn same_cuts_make_same_bins<K: Ordered + Copy + Owned>(a: Edges<K>, b: Edges<K>) {
  require a.cuts() == b.cuts(), a.lowest() == b.lowest(), a.highest() == b.highest()
  require a.owner == b.owner, (a.outer == :excluded) == (b.outer == :excluded)

  claim has_same_bins(a, b)

  prove every index in 0..a.bin_count() { a.range(index) == b.range(index) }
  prove repair.has_same_outsiders(a, b)
}
