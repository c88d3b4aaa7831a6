// The edges of a row of bins, and the rules that say where a key belongs among them.
//
// A point is any edge, and a cut is a point that has a bin on both sides. Bins and cuts are both
// numbered from 0, so cut i is just above bin i.
part bounds_building, proofs/bounds

import json { Json }
import ./problems { Problem }
import ./ranges { Range }

// Which of the two bins that meet at an edge holds a key that's exactly on it.
pub type Owner =
  | above  // [0, 18), [18, 65)
  | below  // (0, 18], (18, 65]

// One outer edge has no bin on its owner's side: the last if edges belong above, and otherwise the
// first. This says what becomes of a key that's exactly on it, and has no effect if that end is
// open.
pub type Outer =
  | included  // It joins the nearest bin: [0, 18), [18, 65]
  | excluded  // It's high or low: [0, 18), [18, 65)
  | own_bin   // It has a bin to itself: [0, 18), [18, 65), [65, 65]

// Which ends have no edge, so that the outermost bin holds every key on its side.
pub table Open | at_low: Bool | at_high: Bool {
  neither      | false        | false
  low          | true         | false
  high         | false        | true
  both         | true         | true
}

type End = low | high

// Whether the outer edge is at this end. If its end is open there's no outer edge, at either end.
inline fn is_outer_edge_at(end: End, owner: Owner, open: Open) -> Bool {
  match end {
    :low => owner == :below and not open.at_low
    :high => owner == :above and not open.at_high
  }
}

// Whether these rules give the outer edge a bin to itself.
fn gives_own_bin(owner: Owner, outer: Outer, open: Open) -> Bool {
  outer == :own_bin
    and (is_outer_edge_at(:low, owner, open) or is_outer_edge_at(:high, owner, open))
}

// Where a key belongs. Bins are numbered from 0.
pub type Place = missing | low | bin(Int) | high

// Where the bins meet and end, and who owns each edge. It's all that's needed to bin later data.
// An open end has no point.
pub type Edges<K: Ordered + Copy + Owned> {
  pub readonly points: List<K>,
  pub readonly owner: Owner,
  pub readonly outer: Outer,
  pub readonly open: Open = :neither,
}
  claim @points.size >= fewest_points(@outer, @open), "must have at least one bin"
  claim every point in @points { not is_nan(point) }, "must have no edge that's a NaN"
  claim every i in 1..@points.size { @points[i - 1] < @points[i] }, "must strictly increase"

Edges is Equal

// Edges that are read back are tested against the claims above. If neither end is open, they're
// saved with no `open` field, and saved edges that have none are closed.
pub Edges<K: Json + Ordered + Copy + Owned> is Json { omits_defaults = true }

fn fewest_points(outer: Outer, open: Open) -> Int {
  match open {
    :neither => if outer == :own_bin { 1 } else { 2 }
    :low | :high => 1
    :both => 0
  }
}

// Makes edges from points in ascending order. A point that's repeated counts once. An open end adds
// a bin beyond the outermost point.
pub fn Edges.new(
  points: [K],
  owner: Owner = :above,
  outer: Outer = :included,
  open: Open = :neither,
) -> Edges<K> fails Problem {
  claim succeeds == can_be_edges(points, outer, open)
  claim if succeeds {
    result.owner == owner and result.outer == outer and result.open == open
  }

  claim if succeeds {
    result.points.first() == points.first() and result.points.last() == points.last()
  }

  claim if succeeds {
    points.all(p => result.points.has(p)) and result.points.all(p => points.has(p))
  }

  for index, point in points {
    if is_nan(point) { fail :edge_is_nan(index) }

    // Sorting them would hide a slip such as [0, 81, 65].
    if index > 0 and point < points[index - 1] { fail :edge_out_of_order(index) }
  }

  var different = copy points
  different.dedup()
  if different.size < fewest_points(outer, open) { fail :too_few_edges }
  Edges { points: different, owner, outer, open }
}

// Whether points are in order, have no NaN, and are enough for a bin.
pub spec fn can_be_edges<K: Ordered>(points: [K], outer: Outer, open: Open) -> Bool {
  if points.is_empty() { return open == :both }
  (every point in points { point == point })
    and (every i in 1..points.size { points[i - 1] <= points[i] })
    and (open != :neither or outer == :own_bin or points[0] < points[points.size - 1])
}

pub fn Edges.bin_count(self) -> Int {
  // Each open end adds a bin, and so does an outer edge that has its own, if its end is closed.
  spec is_outer_closed = not if @owner == :above { @open.at_high } else { @open.at_low }
  spec added = Int(@open.at_low) + Int(@open.at_high) + Int(@outer == :own_bin and is_outer_closed)

  claim result == @points.size - 1 + added

  @cuts().size + 1
}

// Returns the keys that a bin holds.
pub fn Edges.range(self, index: Int) -> Range<K> {
  require 0 <= index < @bin_count()

  cuts = @cuts()
  is_first = index == 0
  is_last = index == cuts.size
  Range {
    from: if is_first { @lowest() } else { cuts[index - 1] },
    to: if is_last { @highest() } else { cuts[index] },
    includes_from: if is_first { @includes_lowest() } else { @owner == :above },
    includes_to: if is_last { @includes_highest() } else { @owner == :below },
  }
}

// Returns where a key belongs. A key that's none or a NaN is missing.
pub fn Edges.place(self, key: K?) -> Place {
  claim (result is :missing) == (key is none or (key is some(k) and k != k))
  claim if result is :bin(index) { 0 <= index < @bin_count() }

  // A key goes to the bin whose range has it, and no other bin's range does.
  claim if key is some(k) {
    every index in 0..@bin_count() { (result == :bin(index)) == @range(index).has(k) }
  }

  claim if key is some(k) and result is :low { not @open.at_low and k <= @points[0] }
  claim if key is some(k) and result is :high {
    not @open.at_high and k >= @points[@points.size - 1]
  }

  value = key else return :missing
  if is_nan(value) { return :missing }
  if @lowest() is some(end) and (value < end or (value == end and not @includes_lowest())) {
    return :low
  }

  if @highest() is some(end) and (value > end or (value == end and not @includes_highest())) {
    return :high
  }

  :bin(@cuts().partition_point(cut => is_past(value, cut, @owner)))
}

// The outermost point is a cut too if there's a bin beyond it, which is open or is the point's own.
internal fn Edges.cuts(self) -> [K] {
  start = if @open.at_low or @has_rule_at(:own_bin, :low) { 0 } else { 1 }
  end = if @open.at_high or @has_rule_at(:own_bin, :high) { @points.size } else { @points.size - 1 }
  @points[start..end]
}

// Each end is none if it's open. They're borrowed, since they may be long and every key is compared
// with them.
internal fn Edges.lowest(self) -> read K? {
  if @open.at_low { none } else { @points[0] }
}

internal fn Edges.highest(self) -> read K? {
  if @open.at_high { none } else { @points[@points.size - 1] }
}

fn Edges.includes_lowest(self) -> Bool { not @open.at_low and not @has_rule_at(:excluded, :low) }

fn Edges.includes_highest(self) -> Bool { not @open.at_high and not @has_rule_at(:excluded, :high) }

// Whether this is the outer rule, and it has its effect at this end. This and `is_outer_edge_at`
// are inline because they're asked for every key, and a development build would make each call.
inline fn Edges.has_rule_at(self, rule: Outer, end: End) -> Bool {
  @outer == rule and is_outer_edge_at(end, @owner, @open)
}

internal fn Edges.has_own_outer_bin(self) -> Bool { gives_own_bin(@owner, @outer, @open) }

// Whether a key belongs on the upper side of an edge.
fn is_past<K: Ordered>(key: K, edge: K, owner: Owner) -> Bool {
  match owner {
    :above => key >= edge
    :below => key > edge
  }
}

// Returns the index of the point that equals a key.
pub fn find_point<K: Ordered>(points: [K], key: K) -> Int? {
  proved require every i in 1..points.size { points[i - 1] < points[i] }

  claim if result is some(at) { 0 <= at < points.size }
  claim every at, point in points { (result == at) == (point == key) }

  index = points.partition_point(point => point < key)
  if index < points.size and points[index] == key { index } else { none }
}

// This also finds a NaN inside a tuple or a record.
pub fn is_nan<K: Ordered>(key: K) -> Bool { key != key }
