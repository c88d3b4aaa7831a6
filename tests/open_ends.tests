// Bins with open ends, as a program that imports the package would make and report them.
import ../bins { Binned, Edges, Open, Outer, Owner, Problem }
import ./helpers { report }

test "given edges with both ends open" {
  ages = [7, 18, 34, 65, 130, -1]
  binned = bins.by_edges(ages, age => if age < 0 { none } else { age }, [18, 65], open: :both)
  expect report(binned)
    == "under 18 [7]; 18 to under 65 [18, 34]; 65 and over [65, 130]; missing [-1]"
  expect binned.edges.points == [18, 65]
  expect binned.bins.map(bin => "{bin.range}") == ["(.., 18)", "[18, 65)", "[65, ..)"]
  expect binned.bins[0].range.from is none and not binned.bins[0].range.includes_from
  expect binned.bins[2].range.to is none and not binned.bins[2].range.includes_to
}

test "the owner holds an outermost point that an open end has made an inner edge" {
  expect report(bins.by_edges([7, 18, 34, 65, 130], n => n, [18, 65], :below, open: :both))
    == "18 and under [7, 18]; over 18 to 65 [34, 65]; over 65 [130]"
}

test "text has open ends too" {
  names: List<Text> = ["Ann", "Mo", "Zed"]
  binned = bins.by_edges(names, name => name, ["M"], open: :both)
  expect binned.bins.map(bin => "{bin.range.label()}: {bin.members.join(" ")}")
    == ["under M: Ann", "M and over: Mo Zed"]
}

test "the outer rule applies if its end is closed" {
  keys = [-1, 0, 18, 70]
  expect report(bins.by_edges(keys, n => n, [0, 18], :below, :included, open: :high))
    == "0 to 18 [0, 18]; over 18 [70]; low [-1]"
  expect report(bins.by_edges(keys, n => n, [0, 18], :below, :excluded, open: :high))
    == "over 0 to 18 [18]; over 18 [70]; low [-1, 0]"
  expect report(bins.by_edges(keys, n => n, [0, 18], :below, :own_bin, open: :high))
    == "0 [0]; over 0 to 18 [18]; over 18 [70]; low [-1]"
}

test "the outer rule has no effect if its end is open" {
  expect report(
    bins.by_edges([-1, 0, 18, 70], n => n, [0, 18], :above, each(Outer.all), open: :high)
  ) == "0 to under 18 [0]; 18 and over [18, 70]; low [-1]"
}

test "one open end needs a point" {
  expect bins.by_edges([-1, 0, 18, 70], n => n, [], open: :high) fails Problem.too_few_edges
}

test "a bin that's joined with an open one is open" {
  binned = bins.by_edges([7, 18, 34], n => n, [0, 18, 65], min_size: 1, open: :high)
  expect report(binned) == "0 to under 18 [7]; 18 and over [18, 34]"
  expect binned.edges.points == [0, 18]
}

test "repair may leave one bin with no edges, which holds any later key" {
  binned = bins.by_edges([7, 18, 34], n => n, [18, 65], min_size: 2, open: :both)
  expect report(binned) == "any [7, 18, 34]" and binned.edges.points.is_empty()
  expect report(bins.apply([-1, 130], n => n, binned.edges)) == "any [-1, 130]"
}

test "equal counts stretch their outermost bins, and later keys land in them" {
  binned = bins.by_count([10, 20, 30, 40, 50, 60, 70, 80], n => n, 4, open: :both)
  expect report(binned)
    == "under 30 [10, 20]; 30 to under 50 [30, 40]; 50 to under 70 [50, 60]; 70 and over [70, 80]"
  expect binned.edges.points == [30, 50, 70]
  expect report(bins.apply([1, 900], n => n, binned.edges))
    == "under 30 [1]; 30 to under 50 []; 50 to under 70 []; 70 and over [900]"
}

test "a bin of a single value is stretched if its end is open" {
  keys = [1, 2, 5, 5, 5, 5]
  expect report(bins.by_count(keys, n => n, 2, open: :high))
    == "1 to under 5 [1, 2]; 5 and over [5, 5, 5, 5]"
  binned = bins.by_count(keys, n => n, 2, open: :low)
  expect report(binned) == "under 5 [1, 2]; 5 [5, 5, 5, 5]" and binned.edges.place(6) == :high
}

test "the one bin of identical keys is stretched, and still holds them" {
  owner = each(Owner.all)
  expect report(bins.by_count([7, 7], n => n, 3, owner, open: :low)) == "7 and under [7, 7]"
  expect report(bins.by_count([7, 7], n => n, 3, owner, open: :high)) == "7 and over [7, 7]"
  expect report(bins.by_width([7, 7], n => n, 3, owner, open: :both)) == "any [7, 7]"
}

test "an infinity in an open bin counts toward its size" {
  keys = [-F64.infinity(), 0.0, 0.25, 1.0, F64.infinity(), F64.nan()]
  binned = bins.by_width(keys, x => x, 2, min_size: 2, open: :high)
  expect binned.bins.map(bin => bin.range.label()) == ["0 to under 0.5", "0.5 and over"]
  expect binned.bins[0].members == [0.0, 0.25] and binned.bins[1].members == [1.0, F64.infinity()]
  expect binned.low == [-F64.infinity()] and binned.high.is_empty()
  expect binned.missing.size == 1 and binned.missing[0].is_nan()
}

test "a recipe needs a key to derive from, whichever ends are open" {
  open = each(Open.all)
  expect bins.by_count([F64.nan()], x => x, 1, open: open) fails Problem.no_keys
  expect bins.by_width([F64.infinity()], x => x, 1, open: open) fails Problem.no_keys
}

test "an outlier doesn't stretch equal widths, and still lands in a bin" {
  keys = [10, 20, 30, 40, 50, 60_010]
  expect report(bins.by_width(keys, n => n, 4, open: :high, outliers: 1))
    == "10 to under 20 [10]; 20 to under 30 [20]; 30 to under 40 [30]; 40 and over [40, 50, 60010]"
  expect report(bins.by_width(keys, n => n, 4, open: :high, outliers: 5))
    == "10 and over [10, 20, 30, 40, 50, 60010]"
  expect bins.by_width(keys, n => n, 4, open: :high, outliers: 6) fails Problem.no_keys
}

test "outliers are ignored at each open end" {
  keys = [-500, 0, 10, 20, 30, 900]
  expect report(bins.by_width(keys, n => n, 3, open: :both, outliers: 1))
    == "under 10 [-500, 0]; 10 to under 20 [10]; 20 and over [20, 30, 900]"
  expect bins.by_width(
    keys,
    n => n,
    3,
    open: :both,
    outliers: each(3, Int.max_value()),
  ) fails Problem.no_keys
}

test "outliers can't be negative, and need an open end" {
  keys = [10, 20, 30, 40, 50, 60_010]
  expect bins.by_width(
    keys,
    n => n,
    4,
    open: each(Open.all),
    outliers: -1,
  ) fails Problem.outliers_negative(-1)
  expect bins.by_width(keys, n => n, 4, outliers: 1) fails Problem.outliers_without_open_end
}

test "repeated outliers are counted one by one" {
  keys = [90, 0, 10, 90]
  expect bins.by_width(keys, n => n, 2, open: :high, outliers: 1).edges.points == [0, 45]
  expect bins.by_width(keys, n => n, 2, open: :high, outliers: 2).edges.points == [0, 5]
}

test "infinite and missing keys aren't among the outliers" {
  keys = [F64.infinity(), 99.0, 0.0, F64.nan(), 4.0, -99.0, -F64.infinity()]
  expect bins.by_width(keys, x => x, 2, open: :both, outliers: 1).edges.points == [2.0]
  expect bins.by_width(keys, x => x, 2, open: :both, outliers: 2) fails Problem.no_keys
}

test "one timeout among ten thousand response times needn't cost nine bins" {
  times = List.filled_by(9_999, i => (100 + i % 201) * 1ms) + [60s]
  expect bins.by_width(times, took => took, 10, min_size: 5).bins.size == 1
  binned = bins.by_width(times, took => took, 10, min_size: 5, open: :high, outliers: 1)
  expect binned.bins.size == 10 and binned.bins[9].range.label() == "280ms and over"
}
