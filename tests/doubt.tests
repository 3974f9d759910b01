// Where a query needs one lost label in a series, only the amounts that lost it are in doubt.
import totals { Answer, Cap, Condition, Tally, Totals }
import ./helpers { listed, record_all }

// The amount that was found, and the amount that's undecided.
fn figures(table: Totals, conditions: [Condition]) -> (i128, i128) {
  :incomplete(found, gaps) = table.query(conditions) else panic("it was complete")
  (found.total.amount, gaps.undecided.amount)
}

fn rows(answer: Answer) -> List<Text> {
  :incomplete(found, _) = answer else panic("it was complete")
  found.rows.map(row => "{row}")
}

fn with_errors_capped(limit: totals.Limit) -> Totals {
  Totals.with_caps(limit, own_caps: [Cap { name: "error", keep: ["timeout"] }])
}

test "one trimmed record leaves a million others out of doubt" {
  var table = with_errors_capped(100)
  for _ in 0..1_000_000 { table.record(1, []) }
  table.record(1, [("error", "odd")])
  expect table.series_count() == 1
  expect figures(table, [:absent("error")]) == (1_000_000, 1)
  expect figures(table, [:present("error")]) == (0, 1)
  expect rows(table.query(group_by: ["error"]))
    == ["[(absent)] 1,000,000 in 1,000,000 records", "[(folded)] 1 in 1 record"]
}

fn with_two_lost() -> Totals {
  var table = with_errors_capped(3)
  record_all(edit table, ["", "id=1", "id=2 error=odd", "error=odd", "id=3"])
  table
}

test "each lost label of a series has its own amounts in doubt" {
  table = with_two_lost()
  expect table.report().folds.map(fold => fold.at_record) == [3]
  expect listed(table) == ["\{error=*, id=*} 31 in 5 records"]
  expect figures(table, [:absent("id")]) == (9, 22)
  expect figures(table, [:absent("id"), :differs("error", "timeout")]) == (9, 22)
  expect figures(table, [:absent("error")]) == (19, 12)
}

test "a label that a query uses twice is still one label" {
  answer = with_two_lost().query([:differs("id", "1"), :absent("id")], ["id", "id"])
  expect rows(answer) == ["[(absent), (absent)] 9 in 2 records"]
}

test "a whole series is in doubt if the query needs several of its lost labels" {
  table = with_two_lost()
  expect figures(table, [:absent("id"), :absent("error")]) == (0, 31)
  expect rows(table.query([:absent("id")], ["error"])) == []
  expect rows(table.query(group_by: ["id", "error"])) == ["[(folded), (folded)] 31 in 5 records"]
}

test "all dropped names count as one lost label" {
  var table = Totals.new(10, protect: ["shop"], name_limit: 0)
  record_all(edit table, ["shop=n", "shop=n a=1", "shop=n b=1"])
  expect figures(table, [:equals("a", "1")]) == (0, 6)
  expect rows(table.query(group_by: ["a", "b"]))
    == ["[(absent), (absent)] 1 in 1 record", "[(folded), (folded)] 6 in 2 records"]
}

test "amounts that cancel out still have their rows, and no row is empty" {
  var table = with_errors_capped(10)
  for amount in [5, -5] { table.record(amount, [("error", "odd")]) }
  expect rows(table.query(group_by: ["error"])) == ["[(folded)] 0 in 2 records"]
  for amount in [3, -3] { table.record(amount, []) }
  expect rows(table.query(group_by: ["error"]))
    == ["[(absent)] 0 in 2 records", "[(folded)] 0 in 2 records"]
  expect table.query([:absent("error")]) is :incomplete(_, gaps)
    and gaps.undecided == Tally { amount: 0, count: 2 }
}
