// What keeping edges changes, and what it doesn't.
part of proved

// The same rows at the same points: with no repair, with repair, and with repair that keeps edges.
data Compared<K: Ordered + Copy + Owned> {
  given: Binned<Row<K>, K>,
  usual: Binned<Row<K>, K>,
  kept: Binned<Row<K>, K>,
}

fn compare_keeping<K: Ordered + Copy + Owned>(
  rows: [Row<K>],
  points: [K],
  owner: Owner,
  outer: Outer,
  min_size: Int,
  open: Open,
  keep: [K],
) -> Compared<K> {
  spec keys = rows.map(row => row.key)

  claim if bounds.can_be_edges(points, outer, open) and keep.all(entry => points.has(entry)) {
    succeeds
  }

  claim if succeeds {
    repair.keeps_cuts(result.kept.edges, result.given.edges, keys, min_size, keep)
  }

  // Children aren't mixed with adults, if there are enough of each. This asks nothing about cuts.
  claim if succeeds
      and keep.size == 1
      and fills_both_sides(keep[0], result.given.edges, keys, min_size) {
    result.kept.edges.points.has(keep[0])
  }

  // No key, now or later, moves into the bins or out of them.
  claim if succeeds {
    every key: K? {
      match result.usual.edges.place(key) {
        :bin(_) => result.kept.edges.place(key) is :bin(_)
        else => result.kept.edges.place(key) == result.usual.edges.place(key)
      }
    }
  }

  given = bins.by_edges(rows, row => row.key, points, owner, outer, 0, open)
  usual = bins.by_edges(rows, row => row.key, points, owner, outer, min_size, open)
  kept = bins.by_edges(rows, row => row.key, points, owner, outer, min_size, open, keep)
  prove if keep.size == 1 and fills_both_sides(keep[0], given.edges, keys, min_size) {
    kept.edges.points.has(keep[0])
  } by {
    lone_edge_stays(kept.edges, given.edges, keys, min_size, keep)
  }

  Compared { given, usual, kept }
}

// There's a minimum size, and that many of the keys in the bins are on each side of the edge.
spec fn fills_both_sides<K: Ordered + Copy + Owned>(
  edge: K,
  edges: Edges<K>,
  keys: [K?],
  min_size: Int,
) -> Bool {
  min_size >= 1
    and keys.count(key => key is some(k) and k < edge and edges.place(key) is :bin(_)) >= min_size
    and keys.count(key => key is some(k) and k > edge and edges.place(key) is :bin(_)) >= min_size
}

proof fn lone_edge_stays<K: Ordered + Copy + Owned>(
  joined: Edges<K>,
  edges: Edges<K>,
  keys: [K?],
  min_size: Int,
  keep: [K],
) {
  require keep.size == 1,
    edges.points.has(keep[0]),
    fills_both_sides(keep[0], edges, keys, min_size)
  require repair.keeps_cuts(joined, edges, keys, min_size, keep)

  claim joined.points.has(keep[0])

  edge = keep[0]
  prove edges.lowest() != edge and edges.highest() != edge
  prove edges.cuts().has(edge)
  if edges.cuts().find(edge) is some(at) {
    prove every key in keys {
      if key is some(k) and edges.place(key) is :bin(index) {
        (if k < edge { index <= at }) and (if k > edge { index > at })
      }
    } by {
      bounds.bin_counts_cuts(edges, key)
    }

    prove joined.cuts().has(edge)
  }
}
