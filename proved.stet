// This file is only here for its proofs. A generic function is proved for the types that it's
// given, so these calls choose them.
import ./bins { Binned, Outer, Owner }

pub data Row<K> { id: Int, key: K? }

pub fn cut_ints(
  rows: [Row<Int>],
  points: [Int],
  owner: Owner,
  outer: Outer,
  min_size: Int,
) -> Binned<Row<Int>, Int> {
  bins.by_edges(rows, row => row.key, points, owner, outer, min_size)
}

pub fn cut_floats(
  rows: [Row<F64>],
  points: [F64],
  owner: Owner,
  outer: Outer,
  min_size: Int,
) -> Binned<Row<F64>, F64> {
  bins.by_edges(rows, row => row.key, points, owner, outer, min_size)
}

pub fn count_ints(
  rows: [Row<Int>],
  count: Int,
  owner: Owner,
  min_size: Int,
) -> Binned<Row<Int>, Int> {
  bins.by_count(rows, row => row.key, count, owner, min_size)
}

pub fn count_floats(
  rows: [Row<F64>],
  count: Int,
  owner: Owner,
  min_size: Int,
) -> Binned<Row<F64>, F64> {
  bins.by_count(rows, row => row.key, count, owner, min_size)
}

pub fn width_ints(
  rows: [Row<Int>],
  count: Int,
  owner: Owner,
  min_size: Int,
) -> Binned<Row<Int>, Int> {
  bins.by_width(rows, row => row.key, count, owner, min_size)
}

pub fn width_floats(
  rows: [Row<F64>],
  count: Int,
  owner: Owner,
  min_size: Int,
) -> Binned<Row<F64>, F64> {
  bins.by_width(rows, row => row.key, count, owner, min_size)
}
