// Makes the edges that the recipes and repair return, from the two ends and the cuts between them.
part of bounds

// Makes edges whose bins hold every key from lowest to highest. It leaves out any proposed cut that
// would make a bin in which no key could land, as a repeated one would.
pub fn spanning<K: Ordered + Copy + Owned>(
  lowest: K,
  proposed: [K],
  highest: K,
  owner: Owner,
) -> Edges<K> {
  require lowest <= highest

  claim result.bin_count() <= proposed.size + 1
  claim every key: K { (result.place(key) is :bin(_)) == (lowest <= key <= highest) }
  claim result.lowest() == lowest and result.highest() == highest and result.owner == owner
  claim every point in result.points { point == lowest or point == highest or proposed.has(point) }
  claim if are_cuts(lowest, proposed, highest, owner) { result.cuts() == proposed }

  var cuts = List<K>()
  for at, cut in proposed {
    invariant if are_cuts(lowest, proposed, highest, owner) { identical(cuts, proposed[..at]) }

    is_new = cuts.is_empty() or cuts[cuts.size - 1] < cut
    if is_new and is_between(cut, lowest, highest, owner) { cuts.push(cut) }
  }

  from_cuts(lowest, cuts, highest, owner, :included)
}

// Whether each of these cuts makes a bin of its own.
pub spec fn are_cuts<K: Ordered>(lowest: K, cuts: [K], highest: K, owner: Owner) -> Bool {
  (every cut in cuts { is_between(cut, lowest, highest, owner) })
    and every i in 1..cuts.size { cuts[i - 1] < cuts[i] }
}

// Makes edges from their two ends and the cuts between bins. An end that's none is open.
//
// A closed outer edge has a bin to itself just if a cut falls on it. So if `outer` asks for such a
// bin and there's no such cut, the edge is included. In any other case the rule is `outer`.
pub fn from_cuts<K: Ordered + Copy + Owned>(
  lowest: K?,
  cuts: [K],
  highest: K?,
  owner: Owner,
  outer: Outer,
) -> Edges<K> {
  require are_ends(lowest, highest, may_be_equal: outer != :excluded)
  require every cut in cuts { is_between(cut, lowest, highest, owner) }
  require every i in 1..cuts.size { cuts[i - 1] < cuts[i] }
  require if outer == :excluded {
    every cut in cuts { lowest != cut and highest != cut }
  }

  claim result.lowest() == lowest and result.highest() == highest and result.cuts() == cuts
  claim result.owner == owner
  claim result.outer == outer
    or (outer == :included and result.has_own_outer_bin())
    or (result.outer == :included and gives_own_bin(owner, outer, result.open))
  claim every point in result.points { point == lowest or point == highest or cuts.has(point) }

  var points = List<K>()
  if lowest is some(end) { points.push(end) }
  points.extend(if lowest is some(end) and cuts.first() == end { cuts[1..] } else { cuts })
  if highest is some(end) and points.last() != end { points.push(end) }
  (open, closed_ends) = match (lowest, highest) {
    (some(_), some(_)) => (Open.neither, 2)
    (none, some(_)) => (Open.low, 1)
    (some(_), none) => (Open.high, 1)
    (none, none) => (Open.both, 0)
  }

  is_cut_on_an_end = points.size < cuts.size + closed_ends
  rule: Outer = if is_cut_on_an_end {
    :own_bin
  } else if gives_own_bin(owner, outer, open) {
    :included
  } else {
    outer
  }

  Edges { points, owner, outer: rule, open }
}

// Whether the ends that are closed are in order, and aren't NaNs.
fn are_ends<K: Ordered>(lowest: K?, highest: K?, may_be_equal: Bool) -> Bool {
  if lowest is some(low) and highest is some(high) {
    return low < high or (may_be_equal and low == high)
  }

  lowest == lowest and highest == highest
}

// Returns the same bins, with the outermost stretched at each end that's to be open.
internal fn Edges.stretched(take self, open: Open) -> Edges<K> {
  require @open == :neither

  claim result.open == open and result.owner == @owner and result.cuts() == @cuts()
  claim if open == :neither { identical(result, self) }
  claim result.lowest() == if open.at_low { none } else { @lowest() }
  claim result.highest() == if open.at_high { none } else { @highest() }
  claim every point in result.points { @points.has(point) }

  // Only the keys that were beyond an end that's now open have moved.
  claim every key: K? {
    match @place(key) {
      :low if open.at_low => result.place(key) == :bin(0)
      :high if open.at_high => result.place(key) == :bin(@bin_count() - 1)
      else => result.place(key) == @place(key)
    }
  }

  if open == :neither { return self }
  lowest = if open.at_low { none } else { @lowest() }
  highest = if open.at_high { none } else { @highest() }

  // If the outer edge's own bin is stretched, it's an ordinary open bin, and the rule goes with it.
  // If it isn't, the cut on that edge brings the rule back.
  from_cuts(lowest, @cuts(), highest, @owner, if @outer == :own_bin { :included } else { @outer })
}

// Whether a cut would put these two ends in different bins. An open end is beyond every cut.
pub fn is_between<K: Ordered>(cut: K, lowest: read K?, highest: read K?, owner: Owner) -> Bool {
  if is_nan(cut) { return false }
  if lowest is some(end) and is_past(end, cut, owner) { return false }
  if highest is some(end) and not is_past(end, cut, owner) { return false }
  true
}
