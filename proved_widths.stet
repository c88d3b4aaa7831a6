// What equal widths promise for keys that come in steps. The edges are rounded, but any key, now or
// later, lands where exact edges would put it.
part of proved

pub type Usd = Decimal(2)

// The edges that by_width returned, and the range that they divide. An open end isn't among them.
data Divided<K: Ordered + Copy + Owned> { edges: Edges<K>, lowest: K, highest: K }

fn even_edges<K: Measure + Ordered + Copy + Owned>(
  rows: [Row<K>],
  count: Int,
  owner: Owner,
  open: Open,
  outliers: Int,
) -> Divided<K> {
  proved require K.has_steps

  spec keys = rows.filter_map(row => row.key)
  spec below = if opens_low(open) { outliers } else { 0 }
  spec above = if opens_high(open) { outliers } else { 0 }

  claim never panics
  claim fails
    == (count < 1
      or outliers < 0
      or (outliers > 0 and open == :neither)
      or keys.size <= below + above)

  // The range that's divided goes from the smallest key to the largest, apart from the outliers.
  claim if succeeds {
    has_key(rows, result.lowest) and has_key(rows, result.highest)
  }

  claim if succeeds { equal_width.is_nth_lowest(result.lowest, below, keys) }
  claim if succeeds { equal_width.is_nth_highest(result.highest, above, keys) }
  claim if succeeds and not opens_low(open) { result.edges.lowest() == result.lowest }
  claim if succeeds and not opens_high(open) { result.edges.highest() == result.highest }
  claim if succeeds {
    every row in rows { result.edges.place(row.key) is :bin(_) | :missing }
  }

  claim if succeeds {
    result.edges.bin_count() == min(count, result.highest.steps() - result.lowest.steps() + 1)
  }

  claim if succeeds {
    every key: K { lands_exactly(key, result, owner) }
  }

  proof all_are_measurable(rows)
  edges = bins.by_width(rows, row => row.key, count, owner, 0, open, outliers).edges

  // This only finds the two keys that the claims are about.
  closed = equal_width.derive(
    rows.map(row => row.key),
    count,
    owner,
    if open.at_low { outliers } else { 0 },
    if open.at_high { outliers } else { 0 },
  ) else panic("by_width has just derived these edges")
  divided = Divided {
    edges,
    lowest: closed.points[0],
    highest: closed.points[closed.points.size - 1],
  }

  prove every key: K { lands_exactly(key, divided, owner) } by {
    rounding_moves_no_key(key, divided, count)
  }

  divided
}

// If a key is in a bin, it's in the same one of the equal parts of the range.
spec fn lands_exactly<K: Measure + Ordered + Copy + Owned>(
  key: K,
  divided: Divided<K>,
  owner: Owner,
) -> Bool {
  :bin(index) = divided.edges.place(key) else return true
  lowest = divided.lowest.steps()
  span = divided.highest.steps() - lowest
  is_in_part(key.steps() - lowest, span, index, divided.edges.bin_count(), owner)
}

// Whether a key is in this one of the equal parts of 0..=span, with nothing rounded. The first
// and the last go on past its ends.
spec fn is_in_part(key: Int, span: Int, part: Int, parts: Int, owner: Owner) -> Bool {
  (part == 0 or is_past_fraction(key, span * part, parts, owner))
    and (part == parts - 1 or not is_past_fraction(key, span * (part + 1), parts, owner))
}

spec fn is_past_fraction(key: Int, numerator: Int, denominator: Int, owner: Owner) -> Bool {
  key * denominator > numerator or (key * denominator == numerator and owner == :above)
}

// Nothing runs this. It names the types that `even_edges` is proved for.
pub fn prove_for_keys_with_steps(
  numbers: [Row<Int>],
  prices: [Row<Usd>],
  durations: [Row<Duration>],
  milliseconds: [Row<time.Milliseconds>],
  seconds: [Row<time.Seconds>],
  moments: [Row<Moment>],
  count: Int,
  owner: Owner,
  open: Open,
  outliers: Int,
) {
  _ = even_edges(numbers, count, owner, open, outliers)
  _ = even_edges(prices, count, owner, open, outliers)
  _ = even_edges(durations, count, owner, open, outliers)
  _ = even_edges(milliseconds, count, owner, open, outliers)
  _ = even_edges(seconds, count, owner, open, outliers)
  _ = even_edges(moments, count, owner, open, outliers)
}

proof fn all_are_measurable<K: Measure + Ordered + Copy + Owned>(rows: [Row<K>]) {
  require every key: K { key.is_measurable() }

  claim identical(equal_width.measurable(rows.map(row => row.key)), rows.filter_map(row => row.key))

  if not rows.is_empty() { all_are_measurable(rows[..rows.size - 1]) }
}

proof fn rounding_moves_no_key<K: Measure + Ordered + Copy + Owned>(
  key: K,
  divided: Divided<K>,
  count: Int,
) {
  require equal_width.are_even(
    divided.lowest,
    divided.edges.cuts(),
    divided.highest,
    count,
    divided.edges.owner,
  )

  claim lands_exactly(key, divided, divided.edges.owner)

  edges = divided.edges
  lowest = divided.lowest.steps()
  span = divided.highest.steps() - lowest

  // The key is past the cut below its bin and not the one above, and so it is with their fractions.
  bounds.bin_counts_cuts(edges, key)
  if edges.place(key) is :bin(index) {
    if index > 0 {
      past_both_or_neither(
        key.steps() - lowest,
        edges.cuts()[index - 1].steps() - lowest,
        span,
        index,
        edges.bin_count(),
        edges.owner,
      )
    }

    if index < edges.cuts().size {
      past_both_or_neither(
        key.steps() - lowest,
        edges.cuts()[index].steps() - lowest,
        span,
        index + 1,
        edges.bin_count(),
        edges.owner,
      )
    }
  }
}

proof fn past_both_or_neither(key: Int, edge: Int, span: Int, part: Int, parts: Int, owner: Owner) {
  require parts > 0, whole_widths.is_rounded_edge(edge, span, part, parts, owner)

  claim is_past_fraction(key, span * part, parts, owner) == is_past_fraction(key, edge, 1, owner)
}
