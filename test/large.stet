// Cuts the ten million numbers that README.md mentions into a million bins. Work that grew with the
// items times the bins would never finish.
import ../bins { Binned }

const size = 10_000_000
const count = 1_000_000

fn check_runs_of(width: Int, binned: Binned<Int, Int>) {
  if binned.bins.size != size / width { panic("the number of bins is wrong") }
  for index, bin in binned.bins {
    if bin.members.size != width or bin.members.any(number => number / width != index) {
      panic("a bin has the wrong members")
    }
  }
}

fn main() {
  // This has each number below size once, since the factor shares none with it.
  numbers = List.filled_by(size, i => i * 7_919 % size)
  check_runs_of(10, bins.by_count(numbers, number => number, count))
  check_runs_of(20, bins.by_width(numbers, number => number, count, min_size: 11))

  // Repair would join these bins in threes, but every fourth edge is kept. The list of those is out
  // of order, and has each four times.
  points = List.filled_by(count + 1, i => i * 10)
  keep = numbers[..count].map(number => number % (count / 4) * 40)
  check_runs_of(40, bins.by_edges(numbers, number => number, points, min_size: 30, keep: keep))

  // One far-off number at each end is ignored, and lands in the open bin beside the others.
  with_outliers = numbers + [-1_000 * size, 1_000 * size]
  binned = bins.by_width(with_outliers, number => number, count, open: :both, outliers: 1)
  sizes = binned.bins.map(bin => bin.members.size)
  if sizes != [11] + List.filled(count - 2, 10) + [11] { panic("an outlier moved the edges") }
}
