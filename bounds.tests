import json

fn places(edges: Edges<Int>, keys: [Int]) -> List<Place> { keys.map(key => edges.place(key)) }

test "an edge belongs to the bin above it, and the last bin includes its end" {
  expect places(Edges.new([0, 18, 65]), [-1, 0, 17, 18, 65, 66])
    == [:low, :bin(0), :bin(0), :bin(1), :bin(1), :high]
}

test "an edge can belong to the bin below it" {
  expect places(Edges.new([0, 18, 65], :below), [-1, 0, 18, 19, 65, 66])
    == [:low, :bin(0), :bin(0), :bin(1), :bin(1), :high]
}

test "the outer edge can be excluded" {
  expect places(Edges.new([0, 18, 65], :above, :excluded), [0, 18, 65]) == [:bin(0), :bin(1), :high]
  expect places(Edges.new([0, 18, 65], :below, :excluded), [0, 18, 65]) == [:low, :bin(0), :bin(1)]
}

test "the outer edge can have a bin to itself" {
  expect places(Edges.new([0, 18], :above, :own_bin), [0, 17, 18, 19])
    == [:bin(0), :bin(0), :bin(1), :high]
  expect places(Edges.new([0, 18], :below, :own_bin), [-1, 0, 1, 18])
    == [:low, :bin(0), :bin(1), :bin(1)]
  expect places(Edges.new([7], each(Owner.all), :own_bin), [6, 7, 8]) == [:low, :bin(0), :high]
}

test "none and NaN are missing, and the infinities are low and high" {
  edges = Edges<F64>.new([-1.0, 0.0, 1.0], each(Owner.all))
  expect edges.place(none) == :missing and edges.place(F64.nan()) == :missing
  expect edges.place(-F64.infinity()) == :low and edges.place(F64.infinity()) == :high
  expect edges.place(-0.0) == edges.place(0.0)
}

test "a repeated edge counts once" {
  edges = Edges<Int>.new([0, 0, 5, 5, 5, 9])
  expect edges.points == [0, 5, 9] and edges.bin_count() == 2
}

test "edges that can't make bins are refused" {
  expect Edges<Int>.new([], :above, each(Outer.all)) fails :too_few_edges
  expect Edges<Int>.new([5, 5]) fails :too_few_edges
  expect Edges<Int>.new([0, 81, 65]) fails :edge_out_of_order(2)
  expect Edges<F64>.new([0.0, F64.nan(), 1.0]) fails :edge_is_nan(1)
}

test "a refusal names the first point that's wrong" {
  expect Edges<F64>.new([F64.nan(), 1.0, 0.0]) fails :edge_is_nan(0)
  expect Edges<F64>.new([1.0, 0.0, F64.nan()]) fails :edge_out_of_order(1)
}

test "each problem says what's wrong" {
  expect "{Problem.too_few_edges}" == "there are too few different edges to make a bin"
  expect "{Problem.edge_is_nan(1)}" == "the edge at index 1 isn't a number"
  expect "{Problem.edge_out_of_order(2)}" == "the edge at index 2 is less than the one before it"
  expect "{Problem.count_not_positive(0)}" == "the number of bins must be at least 1, not 0"
  expect "{Problem.no_keys}" == "there are no keys to derive edges from"
}

fn ranges(edges: Edges<Int>) -> Text {
  List.filled_by(edges.bin_count(), index => "{edges.range(index)}").join(" ")
}

test "each bin's range shows which edges it owns" {
  expect ranges(Edges.new([0, 18, 65], :above, :included)) == "[0, 18) [18, 65]"
  expect ranges(Edges.new([0, 18, 65], :above, :excluded)) == "[0, 18) [18, 65)"
  expect ranges(Edges.new([0, 18, 65], :above, :own_bin)) == "[0, 18) [18, 65) [65, 65]"
  expect ranges(Edges.new([0, 18, 65], :below, :included)) == "[0, 18] (18, 65]"
  expect ranges(Edges.new([0, 18, 65], :below, :excluded)) == "(0, 18] (18, 65]"
  expect ranges(Edges.new([0, 18, 65], :below, :own_bin)) == "[0, 0] (0, 18] (18, 65]"
}

test "edges are saved with their boundary rules" {
  edges = Edges<Int>.new([0, 18, 65], :below, :own_bin)
  saved = `{"points":[0,18,65],"owner":"below","outer":"own_bin"}`
  expect json.encode(edges) == saved and json.decode<Edges<Int>>(saved) == edges
}

test "float edges read back exactly" (points: List<F64>, owner: Owner) {
  ends: List<F64> = [-F64.infinity(), 1.0 / 3.0, F64.infinity()]
  edges = Edges<F64>.new((points.filter(x => not x.is_nan()) + ends).sorted(), owner)
  expect json.decode<Edges<F64>>(json.encode(edges)) == edges
}

test "saved edges that break a rule are refused" {
  points = each("[]", "[1]", "[1,1]", "[2,1]", `[1,"NaN"]`)
  saved = `{"points":` + points + `,"owner":"above","outer":"included"}`
  expect json.decode<Edges<F64>>(saved) fails json.Error { .. }
}

// A lone NaN isn't out of order with anything, so only the rule on NaNs can refuse it.
test "under each boundary rule, saved edges are loaded only if they make a bin" {
  nan = F64.nan()
  choices: List<List<F64>> = [[], [1.0], [nan], [1.0, 2.0], [2.0, 1.0], [1.0, 2.0, nan]]
  points = choices[each(0..choices.size)]
  (owner, outer) = (each(Owner.all), each(Outer.all))
  saved = `{"points":`
    + json.encode(points)
    + `,"owner":"`
    + owner.name
    + `","outer":"`
    + outer.name
    + `"}`
  if points == [1.0, 2.0] or (points == [1.0] and outer == :own_bin) {
    expect json.decode<Edges<F64>>(saved) == Edges<F64>.new(points, owner, outer)
  } else {
    expect json.decode<Edges<F64>>(saved) fails json.Error { .. }
  }
}
