// The outer rule that edges come back with.
import json
import ../bins { Binned, Edges }

const ages = [4, 9, 19, 30, 70, 82]

// Lists each bin's label and members.
fn report(binned: Binned<Int, Int>) -> Text {
  binned.bins.map(bin => "{bin.range.label()} {bin.members}").join("; ")
}

test "edges that need no repair keep their rule, with the high end open" {
  binned = bins.by_edges(ages, age => age, [0, 18, 65], :above, :own_bin, 1, :high)
  expect report(binned) == "0 to under 18 [4, 9]; 18 to under 65 [19, 30]; 65 and over [70, 82]"
  expect binned.edges == Edges<Int>.new([0, 18, 65], :above, :own_bin, :high)
  expect json.encode(binned.edges)
    == `{"points":[0,18,65],"owner":"above","outer":"own_bin","open":"high"}`
}

test "so do edges that are owned below, with the low end open" {
  binned = bins.by_edges(ages, age => age, [18, 65, 120], :below, :own_bin, 1, :low)
  expect report(binned) == "18 and under [4, 9]; over 18 to 65 [19, 30]; over 65 to 120 [70, 82]"
  expect binned.edges == Edges<Int>.new([18, 65, 120], :below, :own_bin, :low)
}

test "an open end keeps its rule even if every bin is joined" {
  binned = bins.by_edges(ages, age => age, [18, 65], :above, :own_bin, 3, :both)
  expect report(binned) == "any [4, 9, 19, 30, 70, 82]"
  saved = json.encode(binned.edges)
  expect saved == `{"points":[],"owner":"above","outer":"own_bin","open":"both"}`
  expect bins.apply(ages, age => age, json.decode<Edges<Int>>(saved)) == binned
}

test "a closed outer edge that loses its own bin is included" {
  binned = bins.by_edges([4, 9, 19, 30, 65], age => age, [18, 65], :above, :own_bin, 2, :low)
  expect report(binned) == "under 18 [4, 9]; 18 to 65 [19, 30, 65]"
  expect binned.edges.outer == :included
}

test "a recipe's outer edge is included once its own bin is stretched" {
  binned = bins.by_count([1, 2, 5, 5, 5, 5], n => n, 2, min_size: each(0, 2), open: :high)
  expect report(binned) == "1 to under 5 [1, 2]; 5 and over [5, 5, 5, 5]"
  expect binned.edges.outer == :included
}
