// The outer rule that edges come back with.
import ../bins { Binned, Edges, Open, Outer, Owner }
import ./helpers { lists_with_up_to_two_of, report }

const ages = [4, 9, 19, 30, 70, 82]

test "edges that need no repair keep their outer rule, with the high end open" {
  binned = bins.by_edges(ages, age => age, [0, 18, 65], outer: :own_bin, min_size: 1, open: :high)
  expect report(binned) == "0 to under 18 [4, 9]; 18 to under 65 [19, 30]; 65 and over [70, 82]"
  expect binned.edges == Edges<Int>.new([0, 18, 65], :above, :own_bin, open: :high)
}

test "edges that are owned below and need no repair keep their outer rule, with the low end open" {
  binned = bins.by_edges(
    ages,
    age => age,
    [18, 65, 120],
    owner: :below,
    outer: :own_bin,
    min_size: 1,
    open: :low,
  )
  expect report(binned) == "18 and under [4, 9]; over 18 to 65 [19, 30]; over 65 to 120 [70, 82]"
  expect binned.edges == Edges<Int>.new([18, 65, 120], :below, :own_bin, open: :low)
}

test "an open end keeps its outer rule even if every bin is joined" {
  binned = bins.by_edges(ages, age => age, [18, 65], outer: :own_bin, min_size: 3, open: :both)
  expect report(binned) == "any [4, 9, 19, 30, 70, 82]"
  expect binned.edges == Edges<Int>.new([], :above, :own_bin, open: :both)
}

test "edges that differ only in an open end's outer rule give the same bins, but aren't equal" {
  included = Edges<Int>.new([0, 18], outer: :included, open: :high)
  excluded = Edges<Int>.new([0, 18], outer: :excluded, open: :high)
  expect included != excluded
  expect report(bins.apply([-1, 0, 18, 70], n => n, each(included, excluded)))
    == "0 to under 18 [0]; 18 and over [18, 70]; low [-1]"
}

test "a closed outer edge that loses its own bin is included" {
  binned = bins.by_edges(
    [4, 9, 19, 30, 65],
    age => age,
    [18, 65],
    outer: :own_bin,
    min_size: 2,
    open: :low,
  )
  expect report(binned) == "under 18 [4, 9]; 18 to 65 [19, 30, 65]"
  expect binned.edges.outer == :included
}

test "a recipe's outer edge is included once its own bin is stretched" {
  binned = bins.by_count([1, 2, 5, 5, 5, 5], n => n, 2, min_size: each(0, 2), open: :high)
  expect report(binned) == "1 to under 5 [1, 2]; 5 and over [5, 5, 5, 5]"
  expect binned.edges.outer == :included
}

// Whether the outer edge has a bin that holds nothing else.
fn has_own_bin(binned: Binned<Int, Int>) -> Bool {
  range = binned.bins[if binned.edges.owner == :above { binned.bins.size - 1 } else { 0 }].range
  range.from is not none and range.from == range.to
}

test "given edges only lose their outer rule along with a bin of the outer edge's own" {
  (owner, outer, open) = (each(Owner.all), each(Outer.all), each(Open.all))
  choices: List<List<Int>> = [[], [2], [0, 3], [0, 2, 3]]
  for points in choices {
    _ = Edges<Int>.new(points, owner, outer, open) catch :too_few_edges { continue }
    for keys in lists_with_up_to_two_of([0, 1, 2, 3]) {
      given = bins.by_edges(keys, n => n, points, owner, outer, open: open)
      for min_size in 1..=3 {
        binned = bins.by_edges(keys, n => n, points, owner, outer, min_size, open)
        is_lost = has_own_bin(given) and not has_own_bin(binned)
        expect binned.edges.outer == if is_lost { :included } else { outer }
        if binned.bins.size == given.bins.size { expect binned.edges == given.edges }
      }
    }
  }
}

fn check_recipe(cut: fn(Int) -> Binned<Int, Int> fails bins.Problem) {
  derived = cut(0)
  for min_size in 0..=3 {
    binned = cut(min_size)
    expect binned.edges.outer == if has_own_bin(binned) { :own_bin } else { :included }
    if binned.bins.size == derived.bins.size { expect binned.edges == derived.edges }
  }
}

test "a recipe's outer rule says whether its outer edge has a bin to itself" {
  (owner, open, count) = (each(Owner.all), each(Open.all), each(1..=4))
  for keys in lists_with_up_to_two_of([0, 1, 2, 3]).filter(list => not list.is_empty()) {
    check_recipe(min_size => bins.by_count(keys, n => n, count, owner, min_size, open))
    check_recipe(min_size => bins.by_width(keys, n => n, count, owner, min_size, open))
  }
}
