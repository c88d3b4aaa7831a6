// Slow, plain versions of repair, for the tests of repair, kept edges and outliers. They work on
// ranges and sizes, and share no code with repair.stet.
import ../bins { Binned, Problem, Range }

pub fn ranges_of(binned: Binned<Int, Int>) -> List<Range<Int>> { binned.bins.map(bin => bin.range) }

// The most groups of at least min_size that neighbors can be joined into, by trying every way.
pub fn most_groups(sizes: [Int], min_size: Int) -> Int? {
  if sizes.is_empty() { return 0 }
  var best: Int? = none
  for end in 1..=sizes.size {
    if sizes[..end].sum() >= min_size and most_groups(sizes[end..], min_size) is some(rest) {
      best = max(best else 0, rest + 1)
    }
  }

  best
}

// Joins the lowest underfilled bin to the next, or the last to the one below, until none is left.
pub fn plain_repair(given: [Range<Int>], keys: [Int], min_size: Int) -> List<Range<Int>> {
  var ranges = copy given
  while ranges.size > 1 {
    sparse = ranges.find_where(range => keys.count(key => range.has(key)) < min_size) else break
    lower = min(sparse, ranges.size - 2)
    upper = ranges.remove(lower + 1)
    ranges[lower].to = upper.to
    ranges[lower].includes_to = upper.includes_to
  }

  ranges
}

// `cut` makes one call on the keys, with the minimum size that it's given.
pub fn check_repair(keys: [Int], min_size: Int, cut: fn(Int) -> Binned<Int, Int> fails Problem) {
  expect ranges_of(cut(min_size)) == plain_repair(ranges_of(cut(0)), keys, min_size)
}
