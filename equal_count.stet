// Derives edges whose bins hold about as many keys each.

import ./bounds { Edges, Owner }

// Returns none if every key is missing.
pub fn derive<K: Ordered + Copy + Owned>(keys: [K?], count: Int, owner: Owner) -> Edges<K>? {
  require count >= 1

  claim (result is none) == keys.all(key => not (key is some(value) and value == value))
  claim if result is some(edges) { edges.bin_count() <= count }
  claim if result is some(edges) {
    every key in keys { edges.place(key) is :bin(_) | :missing }
  }

  claim if result is some(edges) { edges.owner == owner and edges.open == :neither }
  claim if result is some(edges) { edges.points.all(point => keys.has(point)) }
  claim if result is some(edges) {
    every index in 0..edges.bin_count() { keys.any(key => edges.place(key) == :bin(index)) }
  }

  var sorted = keys.filter_map(key => if key is some(value) and not bounds.is_nan(value) {
    value
  } else {
    none
  })

  if sorted.is_empty() { return none }
  sorted.sort()

  // The cut at a gap is the key on the side that owns it, so both owners give the same members.
  cuts = chosen_gaps(sorted, count)
    .map(gap => if owner == :above { sorted[gap] } else { sorted[gap - 1] })
  spanned = bounds.spanning(sorted[0], cuts, sorted[sorted.size - 1], owner)
  prove every point in spanned.points { keys.has(point) }
  prove every index in 0..spanned.bin_count() {
    keys.any(key => spanned.place(key) == :bin(index))
  } by {
    bin_owns_a_key(keys, spanned, index)
  }

  spanned
}

// A gap is a position where the sorted keys change, and only there can they be cut. This returns
// the gap that's nearest to the end of each equal share but the last.
fn chosen_gaps<K: Ordered>(sorted: [K], count: Int) -> List<Int> {
  require count >= 1

  claim result.size < count

  var gaps = List<Int>()
  for at in 1..sorted.size {
    if sorted[at - 1] < sorted[at] { gaps.push(at) }
  }

  // Shares of one key or less would choose every gap, and there may be a great many of them.
  if gaps.is_empty() or count >= sorted.size { return gaps }
  var chosen = List.filled_by(count - 1, i => nearest(gaps, i128(i + 1) * sorted.size, count))

  // Many shares may choose one gap, and its key, which may be long, should be copied only once.
  chosen.dedup()
  chosen
}

// Returns the gap that's nearest to numerator / denominator, or the lower of two that tie.
fn nearest(gaps: [Int], numerator: i128, denominator: Int) -> Int {
  require not gaps.is_empty()

  // That's the first whose midpoint with the next isn't below the target.
  index = (gaps.size - 1).partition_point(
    i => (i128(gaps[i]) + gaps[i + 1]) * denominator < 2 * numerator
  )
  gaps[index]
}

// Each closed bin owns one of the points, so if they're all keys then no bin is empty.
proof fn bin_owns_a_key<K: Ordered + Copy + Owned>(keys: [K?], edges: Edges<K>, index: Int) {
  require edges.open == :neither
  require 0 <= index < edges.bin_count(), every point in edges.points { keys.has(point) }

  claim keys.any(key => edges.place(key) == :bin(index))

  point =
    edges.points[if edges.owner == :below and edges.outer != :own_bin { index + 1 } else { index }]
  prove edges.range(index).has(point)
}
