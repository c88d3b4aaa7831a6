// A program that uses the package. It derives bands from Monday's response times, saves their
// edges, and uses them again on Tuesday.
import json
import ../bins { Binned, Edges }

// A request that got no answer has no time.
data Request { path: Text, ms: Int? }

fn requests(times: [Int?]) -> List<Request> { times.map(ms => Request { path: "/search", ms }) }

fn print_chart(title: Str, binned: Binned<Request, Int>) {
  Console.print(title)
  for bin in binned.bins { print_bar("{bin.range}", bin.members) }
  print_bar("low", binned.low)
  print_bar("high", binned.high)
  print_bar("missing", binned.missing)
}

fn print_bar(label: Str, members: [Request]) {
  if not members.is_empty() {
    Console.print("  {label.pad_end(11)}{"#".repeat(members.size)}")
  }
}

fn main() {
  // Half of the answers came from a cache, in 2 ms.
  monday = requests([2, 2, 35, 2, 480, 2, 41, none, 2, 120, 2, 95, 2, 2, 60, 210, 28])

  targets = bins.by_edges(monday, request => request.ms, [0, 50, 200], owner: :below)
  print_chart("Monday, against the targets", targets)

  widths = bins.by_width(monday, request => request.ms, 10, min_size: 2)
  print_chart("Monday, by equal widths, with sparse bins joined", widths)

  quartiles = bins.by_count(monday, request => request.ms, 4)
  print_chart("Monday, by equal counts", quartiles)

  saved = json.encode(quartiles.edges)
  Console.print("Saved {saved}")

  tuesday = requests([1, 2, 2, 30, 150, 300, 310, 900])
  edges = json.decode<Edges<Int>>(saved)
  print_chart("Tuesday, in Monday's bins", bins.apply(tuesday, request => request.ms, edges))
}
