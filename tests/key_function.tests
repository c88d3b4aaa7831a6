// What each of the four calls does with the key function.
import ../bins { Edges, Problem }

type Call = by_edges | by_width | by_count | apply

data Unreadable { item: Int }

fn make<E>(call: Call, key: fn(Int) -> Int? fails E) fails Problem | E {
  items = [3, 1, 2]
  _ = match call {
    :by_edges => bins.by_edges(items, key, [0, 2, 9], min_size: 2)
    :by_width => bins.by_width(items, key, 2, min_size: 2)
    :by_count => bins.by_count(items, key, 2, min_size: 2)
    :apply => bins.apply(items, key, Edges<Int>.new([0, 2, 9]))
  }
}

test "the key function is called once for each item, in order" {
  var seen = List<Int>()
  make(each(Call.all), item => {
    seen.push(item)
    item
  })

  expect seen == [3, 1, 2]
}

test "the key function's first failure is passed on" {
  expect make(each(Call.all), item => {
    if item < 3 { fail Unreadable { item } }
    item
  }) fails Unreadable { item: 1 }
}

test "the edges to keep are checked before the key function is called" {
  expect bins.by_edges(
    [3],
    item => {
      if item == 3 { fail Unreadable { item } }
      item
    },
    [0, 2, 9],
    keep: [5],
  ) fails Problem.kept_edge_not_a_point(0)
}
