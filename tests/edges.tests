// Which points make an Edges, where it places a key, and the ranges of its bins.
import ../bins { Edges, Open, Outer, Owner, Place }

fn places(edges: Edges<Int>, keys: [Int]) -> List<Place> { keys.map(key => edges.place(key)) }

test "an edge belongs to the bin above it, and the last bin includes its end" {
  expect places(Edges.new([0, 18, 65]), [-1, 0, 17, 18, 65, 66])
    == [:low, :bin(0), :bin(0), :bin(1), :bin(1), :high]
}

test "an edge can belong to the bin below it" {
  expect places(Edges.new([0, 18, 65], :below), [-1, 0, 18, 19, 65, 66])
    == [:low, :bin(0), :bin(0), :bin(1), :bin(1), :high]
}

test "the outer edge can be excluded" {
  expect places(Edges.new([0, 18, 65], :above, :excluded), [0, 18, 65]) == [:bin(0), :bin(1), :high]
  expect places(Edges.new([0, 18, 65], :below, :excluded), [0, 18, 65]) == [:low, :bin(0), :bin(1)]
}

test "the outer edge can have a bin to itself" {
  expect places(Edges.new([0, 18], :above, :own_bin), [0, 17, 18, 19])
    == [:bin(0), :bin(0), :bin(1), :high]
  expect places(Edges.new([0, 18], :below, :own_bin), [-1, 0, 1, 18])
    == [:low, :bin(0), :bin(1), :bin(1)]
  expect places(Edges.new([7], each(Owner.all), :own_bin), [6, 7, 8]) == [:low, :bin(0), :high]
}

test "none and NaN are missing, and the infinities are low and high" {
  edges = Edges<F64>.new([-1.0, 0.0, 1.0], each(Owner.all))
  expect edges.place(none) == :missing and edges.place(F64.nan()) == :missing
  expect edges.place(-F64.infinity()) == :low and edges.place(F64.infinity()) == :high
  expect edges.place(-0.0) == edges.place(0.0)
}

test "a repeated edge counts once" {
  edges = Edges<Int>.new([0, 0, 5, 5, 5, 9])
  expect edges.points == [0, 5, 9] and edges.bin_count() == 2
}

test "edges that can't make bins are refused" {
  expect Edges<Int>.new([], :above, each(Outer.all)) fails :too_few_edges
  expect Edges<Int>.new([5, 5]) fails :too_few_edges
  expect Edges<Int>.new([0, 81, 65]) fails :edge_out_of_order(2)
  expect Edges<F64>.new([0.0, F64.nan(), 1.0]) fails :edge_is_nan(1)
}

test "a refusal names the first point that's wrong" {
  expect Edges<F64>.new([F64.nan(), 1.0, 0.0]) fails :edge_is_nan(0)
  expect Edges<F64>.new([1.0, 0.0, F64.nan()]) fails :edge_out_of_order(1)
}

fn ranges(edges: Edges<Int>) -> Text {
  List.filled_by(edges.bin_count(), index => "{edges.range(index)}").join(" ")
}

test "each bin's range shows which edges it owns" {
  expect ranges(Edges.new([0, 18, 65], :above, :included)) == "[0, 18) [18, 65]"
  expect ranges(Edges.new([0, 18, 65], :above, :excluded)) == "[0, 18) [18, 65)"
  expect ranges(Edges.new([0, 18, 65], :above, :own_bin)) == "[0, 18) [18, 65) [65, 65]"
  expect ranges(Edges.new([0, 18, 65], :below, :included)) == "[0, 18] (18, 65]"
  expect ranges(Edges.new([0, 18, 65], :below, :excluded)) == "(0, 18] (18, 65]"
  expect ranges(Edges.new([0, 18, 65], :below, :own_bin)) == "[0, 0] (0, 18] (18, 65]"
}

test "an open end adds a bin, and the outer rule has no effect on it" {
  outer = each(Outer.all)
  expect ranges(Edges.new([0, 18], :above, outer, open: :high)) == "[0, 18) [18, ..)"
  expect ranges(Edges.new([0, 18], :below, outer, open: :low)) == "(.., 0] (0, 18]"
  expect ranges(Edges.new([0, 18], :above, outer, open: :both)) == "(.., 0) [0, 18) [18, ..)"
  expect ranges(Edges.new([0, 18], :below, outer, open: :both)) == "(.., 0] (0, 18] (18, ..)"
}

test "one point is enough with one open end, and the outer rule applies at the closed end" {
  expect ranges(Edges.new([5], :above, :included, open: :low)) == "(.., 5]"
  expect ranges(Edges.new([5], :above, :excluded, open: :low)) == "(.., 5)"
  expect ranges(Edges.new([5], :above, :own_bin, open: :low)) == "(.., 5) [5, 5]"
  expect ranges(Edges.new([5], :below, :included, open: :high)) == "[5, ..)"
  expect ranges(Edges.new([5], :below, :excluded, open: :high)) == "(5, ..)"
  expect ranges(Edges.new([5], :below, :own_bin, open: :high)) == "[5, 5] (5, ..)"
  outer = each(Outer.all)
  expect ranges(Edges.new([5, 5], :above, outer, open: :high)) == "[5, ..)"
  expect ranges(Edges.new([5, 5], :below, outer, open: :low)) == "(.., 5]"
}

test "no point is needed if both ends are open, but a closed end needs one" {
  (owner, outer) = (each(Owner.all), each(Outer.all))
  expect ranges(Edges.new([], owner, outer, open: :both)) == "(.., ..)"
  expect Edges<Int>.new([], owner, outer, open: each(:low, :high)) fails :too_few_edges
}

test "open edges refuse points that are out of order or NaN" {
  open = each(Open.all)
  expect Edges<Int>.new([65, 18], open: open) fails :edge_out_of_order(1)
  expect Edges<F64>.new([F64.nan()], open: open) fails :edge_is_nan(0)
}

test "an open bin holds an infinity, but no missing key" {
  edges = Edges<F64>.new([0.0], each(Owner.all), each(Outer.all), open: :both)
  expect edges.place(-F64.infinity()) == :bin(0) and edges.place(F64.infinity()) == :bin(1)
  expect edges.place(none) == :missing and edges.place(F64.nan()) == :missing
}
