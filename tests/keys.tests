// What the calls do with the key function, with missing keys and with keys that aren't numbers.
import ../bins { Edges, Open, Owner, Problem }
import ./helpers { Count, MinSize, Small }

type Call = by_edges | by_width | by_count | apply

data Unreadable { item: Int }

fn make<E>(call: Call, key: fn(Int) -> Int? fails E) fails Problem | E {
  items = [3, 1, 2]
  _ = match call {
    :by_edges => bins.by_edges(items, key, [0, 2, 9], min_size: 2)
    :by_width => bins.by_width(items, key, 2, min_size: 2)
    :by_count => bins.by_count(items, key, 2, min_size: 2)
    :apply => bins.apply(items, key, Edges<Int>.new([0, 2, 9]))
  }
}

test "the key function is called once for each item, in order" {
  var seen = List<Int>()
  make(each(Call.all), item => {
    seen.push(item)
    item
  })

  expect seen == [3, 1, 2]
}

test "the key function's first failure is passed on" {
  expect make(each(Call.all), item => {
    if item < 3 { fail Unreadable { item } }
    item
  }) fails Unreadable { item: 1 }
}

data NotANumber { text: Text }

fn read_number(text: Str) -> Int? { text.to_int() else fail NotANumber { text } }

test "a key function's failure reaches the caller with its own type" {
  expect bins.by_edges(["1", "x"], text => read_number(text), [0, 9]) fails NotANumber { text: "x" }
}

// A call that reached this key function would fail with Unreadable, and not with a Problem.
fn unreadable(item: Int) -> Int? { fail Unreadable { item } }

test "the edges to keep are checked before the key function is called" {
  expect bins.by_edges([3], unreadable, [0, 2, 9], keep: [5]) fails Problem.kept_edge_not_a_point(0)
}

test "the count and then the outliers are checked before the key function is called" {
  expect bins.by_width([1, 2], unreadable, 0, outliers: -1) fails Problem.count_not_positive(0)
  expect bins.by_width([1, 2], unreadable, 2, outliers: -1) fails Problem.outliers_negative(-1)
  expect bins.by_width([1, 2], unreadable, 2, outliers: 1) fails Problem.outliers_without_open_end
  expect bins.by_width([1, 2], unreadable, 2) fails Unreadable { item: 1 }
}

test "a key that has a NaN inside it is missing" {
  binned = bins.by_count([(1, 0.5), (2, F64.nan()), (3, 0.5)], pair => pair, 2)
  expect binned.edges.points == [(1, 0.5), (3, 0.5)] and binned.missing.map(pair => pair.0) == [2]
}

test "missing keys don't move a recipe's edges" (
  keys: List<Small?>,
  count: Count,
  owner: Owner,
  min_size: MinSize,
) {
  present = keys.filter_map(key => F64(try key)) + [0.5]
  all = keys.map(key => key.map(value => F64(value))) + [some(F64.nan()), some(0.5)]
  expect bins.by_count(all, key => key, count, owner, min_size).edges
    == bins.by_count(present, key => key, count, owner, min_size).edges
  expect bins.by_width(all, key => key, count, owner, min_size).edges
    == bins.by_width(present, key => key, count, owner, min_size).edges
}

test "text keys keep the rules that are proved for numbers" (
  keys: List<Text?>,
  count: Count,
  owner: Owner,
  min_size: MinSize,
  open: Open,
) {
  items = keys + [some("m"), some("m")]
  binned = bins.by_count(items, item => item, count, owner, min_size, open)
  expect bins.apply(items, item => item, binned.edges) == binned
  expect binned.missing.size + binned.bins.sum(bin => bin.members.size) == items.size
  for bin in binned.bins {
    expect bin.members == items.filter(item => item is some(key) and bin.range.has(key))
    expect bin.members.size >= min_size or binned.bins.size == 1
  }
}
