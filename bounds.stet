// The edges of a row of bins, and the rules that say where a key belongs among them.

import json { Json }

// Which of the two bins that meet at an edge holds a key that's exactly on it.
pub type Owner =
  | above  // [0, 18), [18, 65)
  | below  // (0, 18], (18, 65]

// One outer edge has no bin on its owner's side: the last if edges belong above, and otherwise the
// first. This says what becomes of a key that's exactly on it, and has no effect if that end is
// open.
pub type Outer =
  | included  // It joins the nearest bin: [0, 18), [18, 65]
  | excluded  // It's high or low: [0, 18), [18, 65)
  | own_bin   // It has a bin to itself: [0, 18), [18, 65), [65, 65]

// Which ends have no edge, so that the outermost bin holds every key on its side.
pub table Open | at_low: Bool | at_high: Bool {
  neither      | false        | false
  low          | true         | false
  high         | false        | true
  both         | true         | true
}

// Where a key belongs. Bins are numbered from 0.
pub type Place = missing | low | bin(Int) | high

// The keys that one bin holds. An end that's open is none, and isn't included. A range prints as an
// interval, such as "[0, 18)" or "[65, ..)".
pub data Range<K> { from: K?, to: K?, includes_from: Bool, includes_to: Bool }

// No range has a NaN, since that's a missing key.
pub fn Range.has<K: Ordered>(self, key: K) -> Bool {
  if is_nan(key) { return false }
  if @from is some(from) and not (from < key or (@includes_from and key == from)) { return false }
  if @to is some(to) and not (key < to or (@includes_to and key == to)) { return false }
  true
}

Range<K: Shown> is Shown {
  fn text(self) -> Text {
    start = match @from {
      some(from) => if @includes_from { "[{from}" } else { "({from}" }
      none => "(.."
    }

    end = match @to {
      some(to) => if @includes_to { "{to}]" } else { "{to})" }
      none => "..)"
    }

    "{start}, {end}"
  }
}

// Returns the range in words, for a report, such as "18 to under 65" or "65 and over".
pub fn Range.label<K: Equal + Shown>(self) -> Text {
  match (@from, @to) {
    (none, none) => "any"
    (none, some(to)) => if @includes_to { "{to} and under" } else { "under {to}" }
    (some(from), none) => if @includes_from { "{from} and over" } else { "over {from}" }
    (some(from), some(to)) if from == to and @includes_from and @includes_to => "{from}"
    (some(from), some(to)) => {
      over = if @includes_from { "" } else { "over " }
      under = if @includes_to { "" } else { "under " }
      "{over}{from} to {under}{to}"
    }
  }
}

pub type Problem =
  | too_few_edges
  | edge_is_nan(index: Int)
  | edge_out_of_order(index: Int)
  | count_not_positive(count: Int)
  | no_keys
  | outliers_negative(outliers: Int)
  | outliers_without_open_end
  | kept_edge_not_a_point(index: Int)

Problem is Shown {
  fn text(self) -> Text {
    match self {
      :too_few_edges => "there are too few different edges to make a bin"
      :edge_is_nan(index) => "the edge at index {index} isn't a number"
      :edge_out_of_order(index) => "the edge at index {index} is less than the one before it"
      :count_not_positive(count) => "the number of bins must be at least 1, not {count}"
      :no_keys => "there are no keys to derive edges from"
      :outliers_negative(outliers) => "the number of outliers must be at least 0, not {outliers}"
      :outliers_without_open_end => "outliers need an open end, but neither end is open"
      :kept_edge_not_a_point(index) => "the edge to keep at index {index} isn't one of the points"
    }
  }
}

// Where the bins meet and end, and who owns each edge. It's all that's needed to bin later data.
// An open end has no point.
pub type Edges<K: Ordered + Copy + Owned> {
  pub readonly points: List<K>,
  pub readonly owner: Owner,
  pub readonly outer: Outer,
  pub readonly open: Open = :neither,
}
  claim @points.size >= fewest_points(@outer, @open), "must have at least one bin"
  claim every point in @points { not is_nan(point) }, "must have no edge that's a NaN"
  claim every i in 1..@points.size { @points[i - 1] < @points[i] }, "must strictly increase"

Edges is Equal

// Edges that are read back are tested against the claims above. Closed ones are saved with no
// `open`, as they were before ends could be open.
pub Edges<K: Json + Ordered + Copy + Owned> is Json { omits_defaults = true }

fn fewest_points(outer: Outer, open: Open) -> Int {
  match open {
    :neither => if outer == :own_bin { 1 } else { 2 }
    :low | :high => 1
    :both => 0
  }
}

// Makes edges from points in ascending order. A point that's repeated counts once. An open end adds
// a bin beyond the outermost point.
pub fn Edges.new(
  points: [K],
  owner: Owner = :above,
  outer: Outer = :included,
  open: Open = :neither,
) -> Edges<K> fails Problem {
  claim succeeds == can_be_edges(points, outer, open)
  claim if succeeds {
    result.owner == owner and result.outer == outer and result.open == open
  }

  claim if succeeds {
    result.points.first() == points.first() and result.points.last() == points.last()
  }

  claim if succeeds {
    points.all(p => result.points.has(p)) and result.points.all(p => points.has(p))
  }

  for index, point in points {
    if is_nan(point) { fail :edge_is_nan(index) }

    // Sorting them would hide a slip such as [0, 81, 65].
    if index > 0 and point < points[index - 1] { fail :edge_out_of_order(index) }
  }

  var different = copy points
  different.dedup()
  if different.size < fewest_points(outer, open) { fail :too_few_edges }
  Edges { points: different, owner, outer, open }
}

// Whether points are in order, have no NaN, and are enough for a bin.
pub spec fn can_be_edges<K: Ordered>(points: [K], outer: Outer, open: Open) -> Bool {
  if points.is_empty() { return open == :both }
  (every point in points { point == point })
    and (every i in 1..points.size { points[i - 1] <= points[i] })
    and (open != :neither or outer == :own_bin or points[0] < points[points.size - 1])
}

// Makes edges whose bins hold every key from lowest to highest. It leaves out any proposed cut that
// would make a bin in which no key could land, as a repeated one would.
pub fn spanning<K: Ordered + Copy + Owned>(
  lowest: K,
  proposed: [K],
  highest: K,
  owner: Owner,
) -> Edges<K> {
  require lowest <= highest

  claim result.bin_count() <= proposed.size + 1
  claim every key: K { (result.place(key) is :bin(_)) == (lowest <= key <= highest) }
  claim result.lowest() == lowest and result.highest() == highest and result.owner == owner
  claim every point in result.points { point == lowest or point == highest or proposed.has(point) }
  claim if are_cuts(lowest, proposed, highest, owner) { result.cuts() == proposed }

  var cuts = List<K>()
  for at, cut in proposed {
    invariant if are_cuts(lowest, proposed, highest, owner) { identical(cuts, proposed[..at]) }

    is_new = cuts.is_empty() or cuts[cuts.size - 1] < cut
    if is_new and is_between(cut, lowest, highest, owner) { cuts.push(cut) }
  }

  from_cuts(lowest, cuts, highest, owner, :included)
}

// Whether each of these cuts makes a bin of its own.
pub spec fn are_cuts<K: Ordered>(lowest: K, cuts: [K], highest: K, owner: Owner) -> Bool {
  (every cut in cuts { is_between(cut, lowest, highest, owner) })
    and every i in 1..cuts.size { cuts[i - 1] < cuts[i] }
}

// Makes edges from their two ends and the cuts between bins. An end that's none is open. If a cut
// falls on an end, that end has a bin to itself, and otherwise the outer rule is `outer`.
pub fn from_cuts<K: Ordered + Copy + Owned>(
  lowest: K?,
  cuts: [K],
  highest: K?,
  owner: Owner,
  outer: Outer,
) -> Edges<K> {
  require are_ends(lowest, highest, may_be_equal: outer != :excluded)
  require if outer == :own_bin {
    (if owner == :above { highest } else { lowest }) is none
  }

  require every cut in cuts { is_between(cut, lowest, highest, owner) }
  require every i in 1..cuts.size { cuts[i - 1] < cuts[i] }
  require if outer == :excluded {
    every cut in cuts { lowest != cut and highest != cut }
  }

  claim result.lowest() == lowest and result.highest() == highest and result.cuts() == cuts
  claim result.owner == owner
  claim result.outer == outer or (outer == :included and result.has_own_outer_bin())
  claim every point in result.points { point == lowest or point == highest or cuts.has(point) }

  var points = List<K>()
  if lowest is some(end) { points.push(end) }
  points.extend(if lowest is some(end) and cuts.first() == end { cuts[1..] } else { cuts })
  if highest is some(end) and points.last() != end { points.push(end) }
  (open, closed_ends) = match (lowest, highest) {
    (some(_), some(_)) => (Open.neither, 2)
    (none, some(_)) => (Open.low, 1)
    (some(_), none) => (Open.high, 1)
    (none, none) => (Open.both, 0)
  }

  has_own_bin = points.size < cuts.size + closed_ends
  Edges { points, owner, outer: if has_own_bin { :own_bin } else { outer }, open }
}

// Whether the ends that are closed are in order, and aren't NaNs.
fn are_ends<K: Ordered>(lowest: K?, highest: K?, may_be_equal: Bool) -> Bool {
  if lowest is some(low) and highest is some(high) {
    return low < high or (may_be_equal and low == high)
  }

  lowest == lowest and highest == highest
}

// Returns the same bins, with the outermost stretched at each end that's to be open.
internal fn Edges.stretched(take self, open: Open) -> Edges<K> {
  require @open == :neither

  claim result.open == open and result.owner == @owner and result.cuts() == @cuts()
  claim if open == :neither { identical(result, self) }
  claim result.lowest() == if open.at_low { none } else { @lowest() }
  claim result.highest() == if open.at_high { none } else { @highest() }
  claim every point in result.points { @points.has(point) }

  // Only the keys that were beyond an end that's now open have moved.
  claim every key: K? {
    match @place(key) {
      :low if open.at_low => result.place(key) == :bin(0)
      :high if open.at_high => result.place(key) == :bin(@bin_count() - 1)
      else => result.place(key) == @place(key)
    }
  }

  if open == :neither { return self }
  lowest = if open.at_low { none } else { @lowest() }
  highest = if open.at_high { none } else { @highest() }
  from_cuts(lowest, @cuts(), highest, @owner, @outer_without_own_bin())
}

// The outer rule for when the outer edge no longer has a bin to itself. At an open end it never had
// one, so the rule stays as it was given.
internal fn Edges.outer_without_own_bin(self) -> Outer {
  if @has_own_outer_bin() { :included } else { @outer }
}

internal fn Edges.has_own_outer_bin(self) -> Bool {
  @outer == :own_bin and not if @owner == :above { @open.at_high } else { @open.at_low }
}

pub fn Edges.bin_count(self) -> Int {
  // Each open end adds a bin, and so does an outer edge that has its own, if its end is closed.
  spec is_outer_closed = not if @owner == :above { @open.at_high } else { @open.at_low }
  spec added = Int(@open.at_low) + Int(@open.at_high) + Int(@outer == :own_bin and is_outer_closed)

  claim result == @points.size - 1 + added

  @cuts().size + 1
}

// Returns the keys that a bin holds.
pub fn Edges.range(self, index: Int) -> Range<K> {
  require 0 <= index < @bin_count()

  cuts = @cuts()
  is_first = index == 0
  is_last = index == cuts.size
  Range {
    from: if is_first { @lowest() } else { cuts[index - 1] },
    to: if is_last { @highest() } else { cuts[index] },
    includes_from: if is_first { @includes_lowest() } else { @owner == :above },
    includes_to: if is_last { @includes_highest() } else { @owner == :below },
  }
}

// Returns where a key belongs. A key that's none or a NaN is missing.
pub fn Edges.place(self, key: K?) -> Place {
  claim (result is :missing) == (key is none or (key is some(k) and k != k))
  claim if result is :bin(index) { 0 <= index < @bin_count() }

  // A key goes to the bin whose range has it, and no other bin's range does.
  claim if key is some(k) {
    every index in 0..@bin_count() { (result == :bin(index)) == @range(index).has(k) }
  }

  claim if key is some(k) and result is :low { not @open.at_low and k <= @points[0] }
  claim if key is some(k) and result is :high {
    not @open.at_high and k >= @points[@points.size - 1]
  }

  value = key else return :missing
  if is_nan(value) { return :missing }
  if @lowest() is some(end) and (value < end or (value == end and not @includes_lowest())) {
    return :low
  }

  if @highest() is some(end) and (value > end or (value == end and not @includes_highest())) {
    return :high
  }

  :bin(@cuts().partition_point(cut => is_past(value, cut, @owner)))
}

// The edges that have a bin on both sides.
internal fn Edges.cuts(self) -> [K] {
  start = if @is_first_point_a_cut() { 0 } else { 1 }
  end = if @is_last_point_a_cut() { @points.size } else { @points.size - 1 }
  @points[start..end]
}

fn Edges.is_first_point_a_cut(self) -> Bool {
  @open.at_low or (@outer == :own_bin and @owner == :below)
}

fn Edges.is_last_point_a_cut(self) -> Bool {
  @open.at_high or (@outer == :own_bin and @owner == :above)
}

// Each end is none if it's open. They're borrowed, since they may be long and every key is compared
// with them.
internal fn Edges.lowest(self) -> read K? {
  if @open.at_low { none } else { @points[0] }
}

internal fn Edges.highest(self) -> read K? {
  if @open.at_high { none } else { @points[@points.size - 1] }
}

fn Edges.includes_lowest(self) -> Bool {
  not @open.at_low and (@owner == :above or @outer != :excluded)
}

fn Edges.includes_highest(self) -> Bool {
  not @open.at_high and (@owner == :below or @outer != :excluded)
}

// Whether a cut would put these two ends in different bins. An open end is beyond every cut.
pub fn is_between<K: Ordered>(cut: K, lowest: read K?, highest: read K?, owner: Owner) -> Bool {
  if is_nan(cut) { return false }
  if lowest is some(end) and is_past(end, cut, owner) { return false }
  if highest is some(end) and not is_past(end, cut, owner) { return false }
  true
}

// Whether a key belongs on the upper side of an edge.
fn is_past<K: Ordered>(key: K, edge: K, owner: Owner) -> Bool {
  match owner {
    :above => key >= edge
    :below => key > edge
  }
}

// Returns the index of the point that equals a key.
pub fn find_point<K: Ordered>(points: [K], key: K) -> Int? {
  proved require every i in 1..points.size { points[i - 1] < points[i] }

  claim if result is some(at) { 0 <= at < points.size }
  claim every at, point in points { (result == at) == (point == key) }

  index = points.partition_point(point => point < key)
  if index < points.size and points[index] == key { index } else { none }
}

// This also finds a NaN inside a tuple or a record.
pub fn is_nan<K: Ordered>(key: K) -> Bool { key != key }

// A key is past all the cuts before its bin, and none of the others.
pub proof fn bin_counts_cuts<K: Ordered + Copy + Owned>(edges: Edges<K>, key: K?) {
  claim if key is some(value) and edges.place(key) is :bin(index) {
    every i, cut in edges.cuts() { is_past(value, cut, edges.owner) == (i < index) }
  }
}

// The ends and the cuts decide the points, and whether the outer edge has its own bin.
pub proof fn same_cuts_make_same_edges<K: Ordered + Copy + Owned>(a: Edges<K>, b: Edges<K>) {
  require a.cuts() == b.cuts(), a.lowest() == b.lowest(), a.highest() == b.highest()
  require a.owner == b.owner, a.outer == b.outer or a.outer == b.outer_without_own_bin()

  claim a == b
}
