data Person { name: Text, age: Int? }

fn people() -> List<Person> {
  [
    Person { name: "Ann", age: 34 },
    Person { name: "Bo", age: none },
    Person { name: "Cy", age: 18 },
    Person { name: "Di", age: 7 },
    Person { name: "Ed", age: 130 },
    Person { name: "Flo", age: -1 },
  ]
}

fn names(members: [Person]) -> Text { members.map(person => person.name).join(" ") }

// Lists each bin's range and members, as in "[0, 5) [1, 2]; [5, 9] [7]".
fn summary<T: Shown, K: Ordered + Copy + Owned + Shown>(binned: Binned<T, K>) -> Text {
  binned.bins.map(bin => "{bin.range} {bin.members}").join("; ")
}

test "items are cut at given edges, and keep their order" {
  binned = by_edges(people(), person => person.age, [0, 18, 65, 120])
  expect binned.bins.map(bin => "{bin.range} {names(bin.members)}")
    == ["[0, 18) Di", "[18, 65) Ann Cy", "[65, 120] "]
  expect names(binned.low) == "Flo" and names(binned.high) == "Ed"
  expect names(binned.missing) == "Bo"
}

test "the boundary rules are passed on" {
  binned = by_edges([0, 5, 9], n => n, [0, 5, 9], owner: :below, outer: :excluded)
  expect summary(binned) == "(0, 5] [5]; (5, 9] [9]" and binned.low == [0]
}

test "no items make empty bins" {
  expect summary(by_edges(List<Int>(), n => n, [0, 5, 9])) == "[0, 5) []; [5, 9] []"
}

test "keys can be text" {
  binned = by_edges(people(), person => person.name, ["A", "D", "G"])
  expect binned.bins.map(bin => names(bin.members)) == ["Ann Bo Cy", "Di Ed Flo"]
}

test "edges are applied to later items as they are" {
  edges = by_edges([1, 7], n => n, [0, 5, 9], owner: :below).edges
  later = apply([5, 10, -3], n => n, edges)
  expect summary(later) == "[0, 5] [5]; (5, 9] []" and later.low == [-3] and later.high == [10]
}

data Unreadable { text: Text }

fn read_number(text: Str) -> Int? { text.to_int() else fail Unreadable { text } }

test "a key's failure is passed on" {
  expect by_edges(["1", "x"], text => read_number(text), [0, 9]) fails Unreadable { text: "x" }
}
