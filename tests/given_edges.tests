// Cutting items at given edges, and using the returned edges again.
import ../bins
import ./helpers { report }

data Person { name: Text, age: Int? }

fn people() -> List<Person> {
  [
    Person { name: "Ann", age: 34 },
    Person { name: "Bo", age: none },
    Person { name: "Cy", age: 18 },
    Person { name: "Di", age: 7 },
    Person { name: "Ed", age: 130 },
    Person { name: "Flo", age: -1 },
  ]
}

fn names(members: [Person]) -> Text { members.map(person => person.name).join(" ") }

test "items are cut at given edges, and keep their order" {
  binned = bins.by_edges(people(), person => person.age, [0, 18, 65, 120])
  expect binned.bins.map(bin => "{bin.range} {names(bin.members)}")
    == ["[0, 18) Di", "[18, 65) Ann Cy", "[65, 120] "]
  expect names(binned.low) == "Flo" and names(binned.high) == "Ed"
  expect names(binned.missing) == "Bo"
}

test "given edges follow the owner and the outer rule" {
  binned = bins.by_edges([0, 5, 9], n => n, [0, 5, 9], owner: :below, outer: :excluded)
  expect report(binned) == "over 0 to 5 [5]; over 5 to 9 [9]; low [0]"
}

test "no items make empty bins" {
  expect report(bins.by_edges(List<Int>(), n => n, [0, 5, 9])) == "0 to under 5 []; 5 to 9 []"
}

test "keys can be text" {
  binned = bins.by_edges(people(), person => person.name, ["A", "D", "G"])
  expect binned.bins.map(bin => names(bin.members)) == ["Ann Bo Cy", "Di Ed Flo"]
}

test "edges are applied to later items as they are" {
  edges = bins.by_edges([1, 7], n => n, [0, 5, 9], owner: :below).edges
  later = bins.apply([5, 10, -3], n => n, edges)
  expect report(later) == "0 to 5 [5]; over 5 to 9 []; low [-3]; high [10]"
}
