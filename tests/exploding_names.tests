// A table keeps a limited number of names, and drops the labels that have any other.
import random
import totals { Cell, Row, Tally, Totals }
import ./helpers { ordinary, pairs, with_360_ordinary }

fn ones(count: Int) -> Tally { Tally { amount: count, count } }

test "a new name in each record costs no ordinary label" {
  var table = with_360_ordinary()
  for n in 0..10_000 { table.record(1, pairs("{ordinary(n)} k{n}=1")) }
  expect table.report().folds.size == 0 and table.series_count() == 457
  for name in ["route", "k96"] { expect table.query(group_by: [name]).is_complete() }
  :incomplete(found, _) = table.query(group_by: ["k97"]) else panic("it was complete")
  expect found.rows == [
    Row { key: [Cell.absent], tally: ones(97) },
    Row { key: [Cell.folded], tally: ones(10_263) },
  ]
}

// Every name that the table holds on to, in a series or for the report.
fn remembered(table: Totals) -> Set<Text> {
  var names = Set.of(table.report().folds.flat_map(fold => fold.labels.map(label => label.name)))
  for series in table.series() {
    names.extend(series.folded)
    if series.key is :labels(labels) { names.extend(labels.map(label => label.name)) }
  }

  names
}

// The names may fit, be folded or overflow, and come alone, in bunches or beside an id.
test "however names change, a table remembers at most 100 and folds each once" (seed: Int) {
  var rng = random.new(seed)
  var table = Totals.new([2, 5, 30, 1000][rng.below(4)], protect: ["shop"])
  most_new = 1 + rng.below(4)
  for n in 0..250 {
    fresh = List.filled_by(rng.below(most_new + 1), at => "name_{n}_{at}={rng.below(2)}").join(" ")
    table.record(1, pairs("shop={rng.below(3)} id={rng.below(n + 1)} {fresh}"))
  }

  expect remembered(table).count(name => name != "shop") <= 100
  folded = table.report().folds.flat_map(fold => fold.labels.map(label => label.name))
  expect folded.size == Set.of(folded).size and table.report().folds.size <= folded.size
}
