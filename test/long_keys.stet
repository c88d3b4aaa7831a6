// A very long key costs about as much at a closed end as a short one does. This runs as a
// development build, which makes every copy that the code asks for.
import ../bins { Edges, Open, Outer, Owner, Problem }

fn time_of(key: Text, cut: fn(Text) fails Problem) -> Duration {
  start = Clock.monotonic()
  cut(key)
  Clock.monotonic() - start
}

// Copying the long key for each item or each bin takes seconds. A busy machine can slow any one
// call, so there are three tries.
fn check_time(name: Str, letter: Str, length: Int, cut: fn(Text) fails Problem) {
  for _ in 0..3 {
    (short, long) = (time_of(letter.repeat(10), cut), time_of(letter.repeat(length), cut))
    if long <= short * 2 + 500ms { return }
    Log.line("{name}: {long} with a long key of {letter}'s, and {short} with a short one")
  }

  panic("a long key is slow")
}

// Cuts a million short keys into ten bins, with one more key that sorts first or last.
fn check_ten_bins() {
  keys = List.filled_by(1_000_000, i => "m{i}")
  sizes = List.filled(5, 100_000) + [100_001] + List.filled(4, 100_000)
  for letter in ["z", "a"] {
    for min_size in [0, 2] {
      check_time("ten bins", letter, 1_000_000, extra => {
        items = keys + [extra]
        binned = bins.by_count(items, key => key, 10, min_size: min_size)
        if binned.bins.map(bin => bin.members.size) != sizes { panic("the sizes are wrong") }
        if bins.apply(items, key => key, binned.edges) != binned { panic("the bins differ") }
      })
    }
  }
}

// Each call is given many items and many bins, with a long key or point at its closed end.
fn check_every_call(letter: Str, owner: Owner, open: Open, min_size: Int) {
  (keys, length) = (List.filled_by(20_000, i => "m{i}"), 2_000_000)
  options = "{owner}, {open} open, min_size {min_size}"
  check_time("by_count, {options}", letter, length, extra => {
    _ = bins.by_count(keys + [extra], key => key, keys.size, owner, min_size, open)
  })

  // Here the end of every share is nearest to the same cut, beside the long key.
  check_time("by_count of equal keys, {options}", letter, length, extra => {
    items = List.filled(keys.size, keys[0]) + [extra]
    _ = bins.by_count(items, key => key, 2_000, owner, min_size, open)
  })

  sorted = keys.sorted()
  for outer in Outer.all {
    check_time("by_edges and apply, {outer}, {options}", letter, length, extra => {
      points = if extra < sorted[0] { [extra] + sorted } else { sorted + [extra] }
      _ = bins.by_edges(keys, key => key, points, owner, outer, min_size, open, keep: points)
      _ = bins.apply(keys, key => key, Edges<Text>.new(points, owner, outer, open))
    })
  }
}

fn main() {
  for owner in Owner.all {
    for min_size in [0, 2] {
      for open in [Open.neither, :low] { check_every_call("z", owner, open, min_size) }
      for open in [Open.neither, :high] { check_every_call("a", owner, open, min_size) }
    }
  }

  check_ten_bins()
}
