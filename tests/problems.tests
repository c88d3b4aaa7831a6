// How a refusal reads. Each feature's tests say which calls are refused.
import ../bins { Problem }

test "each problem says what's wrong" {
  expect "{Problem.too_few_edges}" == "there are too few different edges to make a bin"
  expect "{Problem.edge_is_nan(1)}" == "the edge at index 1 isn't a number"
  expect "{Problem.edge_out_of_order(2)}" == "the edge at index 2 is less than the one before it"
  expect "{Problem.count_not_positive(0)}" == "the number of bins must be at least 1, not 0"
  expect "{Problem.no_keys}" == "there are no keys to derive edges from"
  expect "{Problem.outliers_negative(-1)}" == "the number of outliers must be at least 0, not -1"
  expect "{Problem.outliers_without_open_end}"
    == "outliers need an open end, but neither end is open"
  expect "{Problem.kept_edge_not_a_point(1)}"
    == "the edge to keep at index 1 isn't one of the points"
}
