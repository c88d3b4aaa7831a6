// Divides a range of whole numbers into equal parts. The cuts are rounded, but every number lands
// where the exact fractions would put it.

import ./bounds { Owner }

// Returns the cuts for count parts, or for one part for each number if that's fewer.
pub fn whole_cuts(lowest: Int, highest: Int, count: Int, owner: Owner) -> List<Int> {
  require lowest <= highest, count >= 1

  claim result.size == min(count - 1, highest - lowest)
  claim every i, cut in result {
    is_rounded_edge(cut - lowest, highest - lowest, i + 1, result.size + 1, owner)
  }

  claim bounds.are_cuts(lowest, result, highest, owner)

  // Once each number has a bin to itself, more parts would only repeat the same cuts.
  parts = Int(min(i128(count), i128(highest) - lowest + 1))
  cuts = List.filled_by(parts - 1, i => whole_cut(lowest, highest, i + 1, parts, owner))

  // There are no more parts than numbers, so no two cuts round to the same one.
  prove every i in 1..cuts.size { cuts[i - 1] < cuts[i] }

  cuts
}

// Returns the cut that's part / parts of the way from lowest to highest. It's rounded toward the
// side that owns it, so that every key lands where the exact fraction would put it.
fn whole_cut(lowest: Int, highest: Int, part: Int, parts: Int, owner: Owner) -> Int {
  require lowest <= highest, 0 < part < parts

  claim is_rounded_edge(result - lowest, highest - lowest, part, parts, owner)
  claim if parts <= highest - lowest + 1 { bounds.is_between(result, lowest, highest, owner) }
  claim every key: Int {
    match owner {
      :above => (key >= result) == ((key - lowest) * parts >= (highest - lowest) * part)
      :below => (key > result) == ((key - lowest) * parts > (highest - lowest) * part)
    }
  }

  scaled = (i128(highest) - lowest) * part
  rounds_up = owner == :above and scaled % parts != 0
  Int(lowest + scaled / parts + if rounds_up { 1 } else { 0 })
}

// Whether a whole number is span * part / parts, rounded toward the side that owns it.
pub spec fn is_rounded_edge(edge: Int, span: Int, part: Int, parts: Int, owner: Owner) -> Bool {
  match owner {
    :above => (edge - 1) * parts < span * part <= edge * parts
    :below => edge * parts <= span * part < (edge + 1) * parts
  }
}
