// Lemmas about edges, for the proofs in other modules.
part of bounds

// A key is past all the cuts before its bin, and none of the others.
pub proof fn bin_counts_cuts<K: Ordered + Copy + Owned>(edges: Edges<K>, key: K?) {
  claim if key is some(value) and edges.place(key) is :bin(index) {
    every i, cut in edges.cuts() { is_past(value, cut, edges.owner) == (i < index) }
  }
}

// The ends and the cuts decide the points, and whether the outer edge has its own bin.
pub proof fn same_cuts_make_same_edges<K: Ordered + Copy + Owned>(a: Edges<K>, b: Edges<K>) {
  require a.cuts() == b.cuts(), a.lowest() == b.lowest(), a.highest() == b.highest()
  require a.owner == b.owner, a.outer == b.outer or (b.has_own_outer_bin() and a.outer == :included)

  claim a == b
}
