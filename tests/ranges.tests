// What a range holds, and how it reads as an interval and as a label.
import ../bins { Range }
import ./helpers { Usd }

fn range<K: Copy + Owned>(opening: Str, from: K?, to: K?, closing: Str) -> Range<K> {
  Range { from, to, includes_from: opening == "[", includes_to: closing == "]" }
}

fn both_forms<K: Equal + Shown>(range: Range<K>) -> Text { "{range} is {range.label()}" }

test "a closed range has a label" {
  expect both_forms(range<Int>("[", 18, 65, ")")) == "[18, 65) is 18 to under 65"
  expect both_forms(range<Int>("(", 18, 65, "]")) == "(18, 65] is over 18 to 65"
  expect both_forms(range<Int>("[", 18, 65, "]")) == "[18, 65] is 18 to 65"
  expect both_forms(range<Int>("(", 18, 65, ")")) == "(18, 65) is over 18 to under 65"
}

test "a range of one value is labeled by that value" {
  expect both_forms(range<Int>("[", 5, 5, "]")) == "[5, 5] is 5"
  expect both_forms(range<Int>("[", 5, 5, ")")) == "[5, 5) is 5 to under 5"
  expect both_forms(range<Int>("(", 5, 5, "]")) == "(5, 5] is over 5 to 5"
}

test "each of the five open ranges has an interval and a label" {
  expect both_forms(range<Int>("(", none, 18, ")")) == "(.., 18) is under 18"
  expect both_forms(range<Int>("(", none, 18, "]")) == "(.., 18] is 18 and under"
  expect both_forms(range<Int>("[", 65, none, ")")) == "[65, ..) is 65 and over"
  expect both_forms(range<Int>("(", 65, none, ")")) == "(65, ..) is over 65"
  expect both_forms(range<Int>("(", none, none, ")")) == "(.., ..) is any"
}

test "a label prints its keys as the interval does" {
  expect both_forms(range<Text>("[", "A", "M", ")")) == "[A, M) is A to under M"
  expect both_forms(range<Usd>("(", none, 1.50, "]")) == "(.., 1.50] is 1.50 and under"
  expect both_forms(range<F64>("[", 0.0, 0.5, ")")) == "[0, 0.5) is 0 to under 0.5"
  expect both_forms(range<Duration>("(", 1.5s, none, ")")) == "(1.5s, ..) is over 1.5s"
}

test "an open range has every key on its side" {
  keys = [-F64.infinity(), 4.0, 5.0, 6.0, F64.infinity(), F64.nan()]
  expect keys.filter(key => range<F64>("(", none, 5.0, ")").has(key)) == keys[..2]
  expect keys.filter(key => range<F64>("(", none, 5.0, "]").has(key)) == keys[..3]
  expect keys.filter(key => range<F64>("[", 5.0, none, ")").has(key)) == keys[2..5]
  expect keys.filter(key => range<F64>("(", 5.0, none, ")").has(key)) == keys[3..5]
  expect keys.filter(key => range<F64>("(", none, none, ")").has(key)) == keys[..5]
}

test "no range has a key with a NaN inside it" {
  expect not range<(Int, F64)>("[", (1, 0.5), none, ")").has((2, F64.nan()))
  expect not range<(Int, F64)>("[", (1, 0.5), (3, 0.5), "]").has((2, F64.nan()))
}
