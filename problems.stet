// Why a call may be refused.

pub type Problem =
  | too_few_edges
  | edge_is_nan(index: Int)
  | edge_out_of_order(index: Int)
  | count_not_positive(count: Int)
  | no_keys
  | outliers_negative(outliers: Int)
  | outliers_without_open_end
  | kept_edge_not_a_point(index: Int)

Problem is Shown {
  fn text(self) -> Text {
    match self {
      :too_few_edges => "there are too few different edges to make a bin"
      :edge_is_nan(index) => "the edge at index {index} isn't a number"
      :edge_out_of_order(index) => "the edge at index {index} is less than the one before it"
      :count_not_positive(count) => "the number of bins must be at least 1, not {count}"
      :no_keys => "there are no keys to derive edges from"
      :outliers_negative(outliers) => "the number of outliers must be at least 0, not {outliers}"
      :outliers_without_open_end => "outliers need an open end, but neither end is open"
      :kept_edge_not_a_point(index) => "the edge to keep at index {index} isn't one of the points"
    }
  }
}
