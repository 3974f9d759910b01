// A table keeps a limited number of names, and drops the labels that have any other.
import totals { Cell, Row, Tally }
import ./helpers { ordinary, pairs, with_360_ordinary }

fn ones(count: Int) -> Tally { Tally { amount: count, count } }

test "a new name in each record costs no ordinary label" {
  var table = with_360_ordinary()
  for n in 0..10_000 { table.record(1, pairs("{ordinary(n)} k{n}=1")) }
  expect table.report().folds.size == 0 and table.series_count() == 457
  for name in ["route", "k96"] { expect table.query(group_by: [name]).is_complete() }
  :incomplete(found, _) = table.query(group_by: ["k97"]) else panic("it was complete")
  expect found.rows == [
    Row { key: [Cell.absent], tally: ones(97) },
    Row { key: [Cell.folded], tally: ones(10_263) },
  ]
}
