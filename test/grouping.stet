// Checks that grouping by many labels takes about as long as listing and printing the series.
import totals { Cell, Tally, Totals }

// It should take no more than a few times as long.
const most_slowdown = 4

fn label_names(width: Int) -> List<Text> { List.filled_by(width, at => "f{at}") }

// The value of each label is one bit of n.
fn values_of(n: Int, width: Int) -> List<Text> {
  List.filled_by(width, at => "{(n >> (at % 16)) % 2}")
}

// The best of three runs, since other work on the machine may hold one up.
fn time_of(work: fn() -> Int) -> Duration {
  var best = 1h
  for _ in 0..3 {
    start = Clock.monotonic()
    if work() == 0 { panic("nothing was found") }
    best = min(best, Clock.monotonic() - start)
  }

  best
}

fn is_quick(title: Str, table: Totals, names: [Text]) -> Bool {
  listing = time_of(() => table.series().sum(series => "{series}".size))
  grouping = time_of(() => match table.query(group_by: names.map(name => name[..])) {
    :complete(found) | :incomplete(found, _) => found.rows.size
  })

  Console.print("{title}: {listing} to list and print, {grouping} to group")
  grouping <= listing * most_slowdown
}

fn record_bits(edit table: Totals, count: Int, names: [Text]) {
  for n in 0..count {
    values = values_of(n, names.size)
    table.record(1, List.filled_by(names.size, at => (names[at][..], values[at][..])))
  }
}

fn fifty_thousand_series() -> Bool {
  names = label_names(100)
  var table = Totals.new(100_000)
  record_bits(edit table, 50_000, names)
  :complete(found) =
    table.query(group_by: names.map(name => name[..])) else panic("nothing was given up")

  keys = List.filled_by(50_000, n => values_of(n, 100)).sorted()
  if found.rows.size != keys.size { panic("the rows are wrong") }
  for at, row in found.rows {
    if row.key != keys[at].map(value => Cell.value(value)) or row.tally != Tally.of(1) {
      panic("a row is wrong")
    }
  }

  is_quick("50,000 series of 100 labels", table, names)
}

fn two_thousand_labels() -> Bool {
  names = label_names(2000)
  var table = Totals.new(100_000, name_limit: names.size)
  record_bits(edit table, 1000, names)
  is_quick("1,000 series of 2,000 labels", table, names)
}

fn main() {
  if [fifty_thousand_series(), two_thousand_labels()].has(false) { panic("grouping took too long") }
}
