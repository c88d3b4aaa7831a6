// What the tests in this folder share.
import ../bins { Binned }

pub type Usd = Decimal(2)

// Types for generated inputs. There are few keys, so that many are equal.
pub type Small = Int where -6 <= it <= 6
pub type Count = Int where 1 <= it <= 20
pub type MinSize = Int where -1 <= it <= 5

pub fn ints(keys: [Small]) -> List<Int> { keys.map(key => Int(key)) }

// Lists each bin's label and members, and then any low, high and missing items, as in
// "0 to under 5 [1, 2]; 5 to 9 [7]; high [12]".
pub fn report<T: Shown, K: Ordered + Copy + Owned + Shown>(binned: Binned<T, K>) -> Text {
  var rows = binned.bins.map(bin => "{bin.range.label()} {bin.members}")
  if not binned.low.is_empty() { rows.push("low {binned.low}") }
  if not binned.high.is_empty() { rows.push("high {binned.high}") }
  if not binned.missing.is_empty() { rows.push("missing {binned.missing}") }
  rows.join("; ")
}

pub fn members<T: Copy, K: Ordered + Copy + Owned>(binned: Binned<T, K>) -> List<List<T>> {
  binned.bins.map(bin => bin.members)
}

// Returns every list that has each of these keys up to twice, in their order.
pub fn lists_with_up_to_two_of(keys: [Int]) -> List<List<Int>> {
  var lists: List<List<Int>> = [[]]
  for key in keys {
    lists = lists.flat_map(list => [0, 1, 2].map(times => list + List.filled(times, key)))
  }

  lists
}

expect lists_with_up_to_two_of([4, 7])
  == [[], [7], [7, 7], [4], [4, 7], [4, 7, 7], [4, 4], [4, 4, 7], [4, 4, 7, 7]]
