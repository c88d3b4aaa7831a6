// What equal widths promise for keys that come in steps. The edges are rounded, but any key, now or
// later, lands where exact edges would put it.
part of proved

pub type Usd = Decimal(2)

fn even_edges<K: Measure + Ordered + Copy + Owned>(
  rows: [Row<K>],
  count: Int,
  owner: Owner,
) -> Edges<K> {
  require K.has_steps

  claim fails == (count < 1 or rows.all(row => row.key is none))

  // The range that's divided goes from the smallest key to the largest.
  claim if succeeds {
    has_key(rows, result.lowest()) and has_key(rows, result.highest())
  }

  claim if succeeds {
    every row in rows { result.place(row.key) is :bin(_) | :missing }
  }

  claim if succeeds {
    result.lowest() is some(lowest)
      and result.highest() is some(highest)
      and result.bin_count() == min(count, highest.steps() - lowest.steps() + 1)
  }

  claim if succeeds {
    every key: K { lands_exactly(key, result, owner) }
  }

  edges = bins.by_width(rows, row => row.key, count, owner).edges
  prove every key: K { lands_exactly(key, edges, owner) } by {
    rounding_moves_no_key(key, edges, count)
  }

  edges
}

// If a key is in a bin, it's in the same one of the equal parts of the range.
spec fn lands_exactly<K: Measure + Ordered + Copy + Owned>(
  key: K,
  edges: Edges<K>,
  owner: Owner,
) -> Bool {
  :bin(index) = edges.place(key) else return true
  lowest = edges.lowest()?.steps() else return false
  highest = edges.highest()?.steps() else return false
  is_in_part(key.steps() - lowest, highest - lowest, index, edges.bin_count(), owner)
}

// Whether a key is in this one of the equal parts of 0..=span, with nothing rounded.
spec fn is_in_part(key: Int, span: Int, part: Int, parts: Int, owner: Owner) -> Bool {
  (part == 0 or is_past_fraction(key, span * part, parts, owner))
    and (part == parts - 1 or not is_past_fraction(key, span * (part + 1), parts, owner))
}

spec fn is_past_fraction(key: Int, numerator: Int, denominator: Int, owner: Owner) -> Bool {
  key * denominator > numerator or (key * denominator == numerator and owner == :above)
}

pub fn choose_stepped_keys(
  numbers: [Row<Int>],
  prices: [Row<Usd>],
  durations: [Row<Duration>],
  milliseconds: [Row<time.Milliseconds>],
  seconds: [Row<time.Seconds>],
  moments: [Row<Moment>],
  count: Int,
  owner: Owner,
) {
  claim never panics

  _ = even_edges(numbers, count, owner)
  _ = even_edges(prices, count, owner)
  _ = even_edges(durations, count, owner)
  _ = even_edges(milliseconds, count, owner)
  _ = even_edges(seconds, count, owner)
  _ = even_edges(moments, count, owner)
}

proof fn rounding_moves_no_key<K: Measure + Ordered + Copy + Owned>(
  key: K,
  edges: Edges<K>,
  count: Int,
) {
  require equal_width.has_even_cuts(edges, count)

  claim lands_exactly(key, edges, edges.owner)

  // The key is past the cut below its bin and not the one above, and so it is with their fractions.
  bounds.bin_counts_cuts(edges, key)
  lowest = edges.points[0].steps()
  span = edges.points[edges.points.size - 1].steps() - lowest
  if edges.place(key) is :bin(index) {
    if index > 0 {
      past_both_or_neither(
        key.steps() - lowest,
        edges.cuts()[index - 1].steps() - lowest,
        span,
        index,
        edges.bin_count(),
        edges.owner,
      )
    }

    if index < edges.cuts().size {
      past_both_or_neither(
        key.steps() - lowest,
        edges.cuts()[index].steps() - lowest,
        span,
        index + 1,
        edges.bin_count(),
        edges.owner,
      )
    }
  }
}

proof fn past_both_or_neither(key: Int, edge: Int, span: Int, part: Int, parts: Int, owner: Owner) {
  require parts > 0, equal_width.is_rounded_edge(edge, span, part, parts, owner)

  claim is_past_fraction(key, span * part, parts, owner) == is_past_fraction(key, edge, 1, owner)
}
