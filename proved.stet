// The package's promises, stated from a caller's side. This file is only here for its proofs. A
// generic function is proved for the types that it's given, so `prove_for_ints_and_floats` makes
// each call with those keys.
//
// Each call has its own `claim never panics`. One on a function that makes several calls would miss
// whatever comes after a refusal, since that ends the function.
part proved_keeping, proved_widths

import time
import ./bins { Binned, Edges, Open, Outer, Owner, Place }
import ./bounds
import ./equal_width { Measure }
import ./repair
import ./whole_widths

pub data Row<K> { id: Int, key: K? }

// Each place has exactly the rows whose keys belong there, in order, and there are no other places.
// So no row is lost or repeated, and rows with equal keys are together.
pub spec fn is_partition<K: Ordered + Copy + Owned>(
  binned: Binned<Row<K>, K>,
  rows: [Row<K>],
) -> Bool {
  identical(binned.missing, rows_at(:missing, rows, binned.edges))
    and identical(binned.low, rows_at(:low, rows, binned.edges))
    and identical(binned.high, rows_at(:high, rows, binned.edges))
    and binned.bins.size == binned.edges.bin_count()
    and (every index, bin in binned.bins {
      identical(bin.members, rows_at(:bin(index), rows, binned.edges))
    })
    and binned.bins.sum(bin => bin.members.size)
        + binned.low.size
        + binned.high.size
        + binned.missing.size
      == rows.size
}

// A bin's members are the rows that its range has. This doesn't ask the edges where a key belongs.
pub spec fn matches_ranges<K: Ordered + Copy + Owned>(
  binned: Binned<Row<K>, K>,
  rows: [Row<K>],
) -> Bool {
  every bin in binned.bins {
    identical(bin.members, rows.filter(row => row.key is some(key) and bin.range.has(key)))
  }
}

pub spec fn is_filled<K: Ordered + Copy + Owned>(binned: Binned<Row<K>, K>, min_size: Int) -> Bool {
  binned.bins.size == 1 or every bin in binned.bins { bin.members.size >= min_size }
}

pub spec fn opens_low(open: Open) -> Bool { open is :low | :both }

pub spec fn opens_high(open: Open) -> Bool { open is :high | :both }

// The edges are open at just these ends. There, the outermost range has no end, and no item is left
// outside it.
pub spec fn is_open_at<K: Ordered + Copy + Owned>(binned: Binned<Row<K>, K>, open: Open) -> Bool {
  binned.edges.open == open
    and binned.bins.first() is some(first)
    and binned.bins.last() is some(last)
    and (first.range.from is none) == opens_low(open)
    and (last.range.to is none) == opens_high(open)
    and (binned.low.is_empty() or not opens_low(open))
    and (binned.high.is_empty() or not opens_high(open))
}

// Whether the outer edge has a bin that holds nothing else.
spec fn has_own_bin<K: Ordered + Copy + Owned>(edges: Edges<K>) -> Bool {
  range = edges.range(if edges.owner == :above { edges.bin_count() - 1 } else { 0 })
  range.from is not none and range.from == range.to
}

spec fn has_key<K: Ordered + Copy + Owned>(rows: [Row<K>], key: K?) -> Bool {
  key is not none and rows.any(row => row.key == key)
}

spec fn rows_at<K: Ordered + Copy + Owned>(
  place: Place,
  rows: [Row<K>],
  edges: Edges<K>,
) -> [Row<K>] {
  rows.filter(row => edges.place(row.key) == place)
}

// README.md's table of boundary rules, and what an open end adds to it. It reads only the fields of
// the edges, and so shares no helper with the code.
fn place_of<K: Ordered + Copy + Owned>(key: K, edges: Edges<K>) -> Place {
  spec points = edges.points
  spec last = edges.points.size - 1
  spec open_low = opens_low(edges.open)
  spec open_high = opens_high(edges.open)

  // The bin between the first two points is the first, unless there's an open one below it or the
  // lowest point has its own.
  spec start = if open_low or (edges.owner == :below and edges.outer == :own_bin) { 1 } else { 0 }

  claim never panics
  claim not (open_low and result is :low) and not (open_high and result is :high)
  claim if points.is_empty() and key == key { result == :bin(0) }
  claim if last >= 0 and key < points[0] {
    if open_low { result == :bin(0) } else { result is :low }
  }

  claim if last >= 0 and key > points[last] {
    if open_high { result == :bin(start + last) } else { result is :high }
  }

  claim every i in 0..last {
    if points[i] < key < points[i + 1] { result == :bin(start + i) }
  }

  claim every i in 0..last {
    if key == points[if edges.owner == :above { i } else { i + 1 }] { result == :bin(start + i) }
  }

  claim if edges.owner == :above and last >= 0 and key == points[last] {
    match edges.outer {
      :included if not open_high => result == :bin(start + last - 1)
      :excluded if not open_high => result is :high
      else => result == :bin(start + last)
    }
  }

  claim if edges.owner == :below and last >= 0 and key == points[0] {
    if edges.outer == :excluded and not open_low { result is :low } else { result == :bin(0) }
  }

  edges.place(key)
}

fn apply<K: Ordered + Copy + Owned>(rows: [Row<K>], edges: Edges<K>) -> Binned<Row<K>, K> {
  claim never panics
  claim is_partition(result, rows) and matches_ranges(result, rows)
  claim identical(result.edges, edges) and is_open_at(result, edges.open)

  binned = bins.apply(rows, row => row.key, edges)
  prove every place: Place {
    identical(
      bins.items_at(place, rows, rows.map(row => row.key), edges),
      rows_at(place, rows, edges),
    )
  } by {
    items_are_rows(place, rows, rows.map(row => row.key), edges)
  }

  // Without these, the search for the first claim can take a minute.
  prove identical(binned.missing, rows_at(:missing, rows, edges))
  prove identical(binned.low, rows_at(:low, rows, edges))
  prove identical(binned.high, rows_at(:high, rows, edges))
  prove every index, bin in binned.bins {
    identical(bin.members, rows_at(:bin(index), rows, edges))
  }

  binned
}

// The points make edges, and each entry to keep is one of them.
spec fn by_edges_accepts<K: Ordered>(points: [K], outer: Outer, open: Open, keep: [K]) -> Bool {
  bounds.can_be_edges(points, outer, open) and keep.all(entry => points.has(entry))
}

fn by_edges<K: Ordered + Copy + Owned>(
  rows: [Row<K>],
  points: [K],
  owner: Owner,
  outer: Outer,
  min_size: Int,
  open: Open,
  keep: [K],
) -> Binned<Row<K>, K> {
  claim never panics
  claim succeeds == by_edges_accepts(points, outer, open, keep)
  claim if succeeds {
    identical(result, apply(rows, result.edges)) and is_filled(result, min_size)
  }

  // The edges are the caller's. Only repair may leave one out, and never a closed end.
  claim if succeeds { result.edges.points.all(point => points.has(point)) }
  claim if succeeds and not opens_low(open) { result.edges.points.first() == points.first() }
  claim if succeeds and not opens_high(open) { result.edges.points.last() == points.last() }
  claim if succeeds { result.edges.owner == owner and result.edges.open == open }
  claim if succeeds and min_size <= 0 { points.all(point => result.edges.points.has(point)) }

  // So is the outer rule, unless a closed outer edge has lost its own bin.
  claim if succeeds and Edges.new(points, owner, outer, open) returns given {
    result.edges.outer
      == if has_own_bin(given) and not has_own_bin(result.edges) { :included } else { outer }
  }

  // With no minimum size, or if no bins were joined, nothing at all has changed.
  claim if succeeds and Edges.new(points, owner, outer, open) returns given {
    if min_size <= 0 or result.bins.size == given.bin_count() { result.edges == given }
  }

  // This is for `compare_keeping`.
  claim if succeeds and Edges.new(points, owner, outer, open) returns given {
    is_repair(result.edges, given, rows.map(row => row.key), min_size, keep)
  }

  bins.by_edges(rows, row => row.key, points, owner, outer, min_size, open, keep)
}

fn by_count<K: Ordered + Copy + Owned>(
  rows: [Row<K>],
  count: Int,
  owner: Owner,
  min_size: Int,
  open: Open,
) -> Binned<Row<K>, K> {
  claim never panics
  claim fails == (count < 1 or not rows.any(row => row.key is some(key) and key == key))
  claim if succeeds {
    identical(result, apply(rows, result.edges)) and is_filled(result, min_size)
  }

  claim if succeeds {
    result.bins.size <= count and result.low.is_empty() and result.high.is_empty()
  }

  claim if succeeds { result.edges.owner == owner and result.edges.open == open }
  claim if succeeds { result.edges.points.all(point => has_key(rows, point)) }
  claim if succeeds { result.bins.all(bin => not bin.members.is_empty()) }
  claim if succeeds and bins.by_count(rows, row => row.key, count, owner, 0, open) returns derived {
    if result.bins.size == derived.bins.size { result.edges == derived.edges }
  }

  binned = bins.by_count(rows, row => row.key, count, owner, min_size, open)
  prove every row in rows { binned.edges.place(row.key) is :bin(_) | :missing }
  prove is_partition(apply(rows, binned.edges), rows)
  prove identical(binned, apply(rows, binned.edges))
  prove identical(binned.low, rows_at(:low, rows, binned.edges))
  prove identical(binned.high, rows_at(:high, rows, binned.edges))

  // Without repair, each bin has the key that it had before it was stretched. With it, each is
  // filled, or else it's the only one and has every key.
  spec keys = rows.map(row => row.key)
  prove if min_size <= 0 {
    every index in 0..binned.bins.size { keys.any(key => binned.edges.place(key) == :bin(index)) }
  }

  prove if min_size <= 0 {
    every bin in binned.bins { bin.members.size > 0 }
  }

  prove if binned.bins.size == 1 { keys.any(key => binned.edges.place(key) == :bin(0)) }
  prove if binned.bins.size == 1 { binned.bins[0].members.size > 0 }

  binned
}

fn by_width<K: Measure + Ordered + Copy + Owned>(
  rows: [Row<K>],
  count: Int,
  owner: Owner,
  min_size: Int,
  open: Open,
  outliers: Int,
) -> Binned<Row<K>, K> {
  spec finite = rows.count(row => row.key is some(key) and key.is_measurable())
  spec ignored = (if opens_low(open) { outliers } else { 0 })
    + if opens_high(open) { outliers } else { 0 }

  claim never panics
  claim fails
    == (count < 1 or outliers < 0 or (outliers > 0 and open == :neither) or finite <= ignored)
  claim if succeeds {
    identical(result, apply(rows, result.edges)) and is_filled(result, min_size)
  }

  claim if succeeds { result.bins.size <= count }
  claim if succeeds { result.edges.owner == owner and result.edges.open == open }
  claim if succeeds and not opens_low(open) { has_key(rows, result.edges.lowest()) }
  claim if succeeds and not opens_high(open) { has_key(rows, result.edges.highest()) }

  claim if succeeds
      and bins.by_width(rows, row => row.key, count, owner, 0, open, outliers) returns derived {
    if result.bins.size == derived.bins.size { result.edges == derived.edges }
  }

  // An infinite key doesn't stretch a closed end to reach it.
  claim if succeeds and result.edges.lowest() is some(end) { end.is_measurable() }
  claim if succeeds and result.edges.highest() is some(end) { end.is_measurable() }
  claim if succeeds and open == :neither {
    every row in rows {
      if row.key is some(key) and not key.is_measurable() { result.edges.place(key) is not :bin(_) }
    }
  }

  // Every finite key is in a bin, even if it's an outlier.
  claim if succeeds {
    result.low.all(row => row.key is some(key) and not key.is_measurable())
  }

  claim if succeeds {
    result.high.all(row => row.key is some(key) and not key.is_measurable())
  }

  binned = bins.by_width(rows, row => row.key, count, owner, min_size, open, outliers)
  prove every row in rows {
    if row.key is some(key) and key.is_measurable() { binned.edges.place(row.key) is :bin(_) }
  }

  prove identical(binned, apply(rows, binned.edges))
  prove identical(binned.low, rows_at(:low, rows, binned.edges))
  prove identical(binned.high, rows_at(:high, rows, binned.edges))

  // Without these, the last two claims need a long search.
  prove rows_at(:low, rows, binned.edges)
    .all(row => row.key is some(key) and not key.is_measurable())
  prove rows_at(:high, rows, binned.edges)
    .all(row => row.key is some(key) and not key.is_measurable())

  binned
}

// Nothing runs this or `make_each_call`. They only name the types that the claims above are proved
// for, and have no claims of their own.
pub fn prove_for_ints_and_floats(ints: Arguments<Int>, floats: Arguments<F64>) {
  make_each_call(ints)
  make_each_call(floats)
}

pub data Arguments<K: Ordered + Copy + Owned> {
  rows: List<Row<K>>,
  key: K,
  edges: Edges<K>,
  points: List<K>,
  keep: List<K>,
  count: Int,
  min_size: Int,
  outliers: Int,
}

fn make_each_call<K: Measure + Ordered + Copy + Owned>(arguments: Arguments<K>) {
  Arguments { rows, key, edges, points, keep, count, min_size, outliers } = arguments
  _ = place_of(key, edges)
  _ = apply(rows, edges)
  _ = by_edges(rows, points, edges.owner, edges.outer, min_size, edges.open, keep)
  _ = compare_keeping(rows, points, edges.owner, edges.outer, min_size, edges.open, keep)
  _ = by_count(rows, count, edges.owner, min_size, edges.open)
  _ = by_width(rows, count, edges.owner, min_size, edges.open, outliers)
}

// Every item's key is placed, so a copy of an edge here would cost its length for each of them.
pub fn place_text(key: Text?, edges: Edges<Text>) -> Place {
  claim never allocates

  edges.place(key)
}

// The claims on by_width call this, so here's what it means.
pub proof fn only_infinities_and_nan_have_no_measure(whole: Int, float: F64) {
  claim whole.is_measurable()
  claim float.is_measurable() == (-F64.infinity() < float < F64.infinity())
}

proof fn items_are_rows<K: Ordered + Copy + Owned>(
  place: Place,
  rows: [Row<K>],
  keys: [K?],
  edges: Edges<K>,
) {
  require rows.size <= keys.size, every at, row in rows { identical(keys[at], row.key) }

  claim identical(bins.items_at(place, rows, keys, edges), rows_at(place, rows, edges))

  if not rows.is_empty() { items_are_rows(place, rows[..rows.size - 1], keys, edges) }
}
