// Bins with open ends, as a program that imports the package would make and report them.
import json
import ../bins { Binned, Edges, Outer, Problem }

// Lists each bin's label and members, and then any low and high items.
fn report<K: Ordered + Copy + Owned + Shown>(binned: Binned<K, K>) -> Text {
  var rows = binned.bins.map(bin => "{bin.range.label()} {bin.members}")
  if not binned.low.is_empty() { rows.push("low {binned.low}") }
  if not binned.high.is_empty() { rows.push("high {binned.high}") }
  rows.join("; ")
}

fn reloaded(edges: Edges<Int>) -> Edges<Int> { json.decode<Edges<Int>>(json.encode(edges)) }

test "given edges with both ends open" {
  ages = [7, 18, 34, 65, 130, -1]
  binned = bins.by_edges(ages, age => if age < 0 { none } else { age }, [18, 65], open: :both)
  expect report(binned) == "under 18 [7]; 18 to under 65 [18, 34]; 65 and over [65, 130]"
  expect binned.missing == [-1] and binned.edges.points == [18, 65]
  expect binned.bins.map(bin => "{bin.range}") == ["(.., 18)", "[18, 65)", "[65, ..)"]
  expect binned.bins[0].range.from is none and not binned.bins[0].range.includes_from
  expect binned.bins[2].range.to is none and not binned.bins[2].range.includes_to
}

test "the owner holds an outermost point that an open end has made an inner edge" {
  expect report(bins.by_edges([7, 18, 34, 65, 130], n => n, [18, 65], :below, open: :both))
    == "18 and under [7, 18]; over 18 to 65 [34, 65]; over 65 [130]"
}

test "text has open ends too" {
  names: List<Text> = ["Ann", "Mo", "Zed"]
  binned = bins.by_edges(names, name => name, ["M"], open: :both)
  expect binned.bins.map(bin => "{bin.range.label()}: {bin.members.join(" ")}")
    == ["under M: Ann", "M and over: Mo Zed"]
}

test "the outer rule applies if its end is closed" {
  keys = [-1, 0, 18, 70]
  expect report(bins.by_edges(keys, n => n, [0, 18], :below, :included, open: :high))
    == "0 to 18 [0, 18]; over 18 [70]; low [-1]"
  expect report(bins.by_edges(keys, n => n, [0, 18], :below, :excluded, open: :high))
    == "over 0 to 18 [18]; over 18 [70]; low [-1, 0]"
  expect report(bins.by_edges(keys, n => n, [0, 18], :below, :own_bin, open: :high))
    == "0 [0]; over 0 to 18 [18]; over 18 [70]; low [-1]"
}

test "the outer rule has no effect if its end is open" {
  expect report(
    bins.by_edges([-1, 0, 18, 70], n => n, [0, 18], :above, each(Outer.all), open: :high)
  ) == "0 to under 18 [0]; 18 and over [18, 70]; low [-1]"
}

test "one open end needs a point" {
  expect bins.by_edges([-1, 0, 18, 70], n => n, [], open: :high) fails Problem.too_few_edges
}

test "a bin that's joined with an open one is open" {
  binned = bins.by_edges([7, 18, 34], n => n, [0, 18, 65], min_size: 1, open: :high)
  expect report(binned) == "0 to under 18 [7]; 18 and over [18, 34]"
  expect binned.edges.points == [0, 18]
}

test "repair may leave one bin with no edges, which can be saved and used again" {
  binned = bins.by_edges([7, 18, 34], n => n, [18, 65], min_size: 2, open: :both)
  expect report(binned) == "any [7, 18, 34]" and binned.edges.points.is_empty()
  expect report(bins.apply([-1, 130], n => n, reloaded(binned.edges))) == "any [-1, 130]"
}

test "edges that were saved before ends could be open load as closed" {
  edges = json.decode<Edges<Int>>(`{"points":[0,18,65],"owner":"above","outer":"included"}`)
  expect report(bins.apply([-1, 65, 66], n => n, edges))
    == "0 to under 18 []; 18 to 65 [65]; low [-1]; high [66]"
}
