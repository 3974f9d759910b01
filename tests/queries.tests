import totals { Answer, Condition, Gaps, Tally, Totals }
import ./helpers { recorded }

fn rows(answer: Answer) -> List<Text> {
  match answer {
    :complete(found) | :incomplete(found, _) => found.rows.map(row => "{row}")
  }
}

fn gaps(answer: Answer) -> Gaps? {
  if answer is :incomplete(_, found) { found } else { none }
}

fn complete_amount(table: Totals, conditions: [Condition]) -> i128? {
  if table.query(conditions) is :complete(found) { found.total.amount } else { none }
}

test "each kind of condition picks its amounts, and all of them have to hold" {
  table = recorded(10, ["team"], ["team=a os=mac", "team=b os=mac", "team=c os=bsd", "team=a"])
  expect complete_amount(table, []) == 15
  expect complete_amount(table, [:equals("team", "a")]) == 9
  expect complete_amount(table, [:differs("os", "mac")]) == 12
  expect complete_amount(table, [:one_of("team", ["b", "c", "z"])]) == 6
  expect complete_amount(table, [:present("os")]) == 7
  expect complete_amount(table, [:absent("os")]) == 8
  expect complete_amount(table, [:equals("team", "a"), :equals("os", "mac")]) == 1
  expect complete_amount(table, [:equals("unheard_of", "a")]) == 0
}

test "rows are in order of their keys, with amounts that lack a label last" {
  table = recorded(10, [], ["team=a", "team=b os=mac", "team=a os=mac", "team=a os=bsd id=1"])
  expect rows(table.query(group_by: ["os", "team"])) == [
    `["bsd", "a"] 8 in 1 record`,
    `["mac", "a"] 4 in 1 record`,
    `["mac", "b"] 2 in 1 record`,
    `[(absent), "a"] 1 in 1 record`,
  ]
}

test "nothing recorded is a complete answer with no rows" {
  answer = Totals.new(1).query([:present("a")], ["b"])
  expect answer.is_complete() and rows(answer).is_empty()
}

fn with_id_folded() -> Totals { recorded(3, [], ["job=web id=1", "job=web id=2", "job=db"]) }

test "a query that doesn't need the folded label is complete" {
  expect complete_amount(with_id_folded(), [:equals("job", "web")]) == 3
  expect with_id_folded().query(group_by: ["job"]).is_complete()

  // No amount of this job ever had the label.
  expect with_id_folded().query([:equals("job", "db")], ["id"]).is_complete()
}

test "grouping by a folded label is incomplete, but leaves nothing out" {
  answer = with_id_folded().query(group_by: ["id"])
  expect rows(answer) == ["[(absent)] 4 in 1 record", "[(folded)] 3 in 2 records"]
  expect gaps(answer) == Gaps { folded: ["id"], needs_overflow: false, undecided: Tally {} }
}

test "filtering by a folded label sets aside the amounts that lost it" {
  answer = with_id_folded().query([:differs("id", "1")])
  undecided = Tally { amount: 3, count: 2 }
  expect rows(answer) == ["[] 4 in 1 record"]
  expect gaps(answer) == Gaps { folded: ["id"], needs_overflow: false, undecided }
}

fn with_overflow() -> Totals { recorded(3, ["team"], ["team=a", "team=b", "team=c"]) }

test "the grand total is complete despite overflow" {
  expect complete_amount(with_overflow(), []) == 7
}

test "overflow has a row of its own when grouped, and is undecided when filtered" {
  grouped = with_overflow().query(group_by: ["team"])
  expect rows(grouped).last() == "[(overflow)] 4 in 1 record"
  expect gaps(grouped) == Gaps { folded: [], needs_overflow: true, undecided: Tally {} }

  filtered = with_overflow().query([:equals("team", "c")])
  undecided = Tally { amount: 4, count: 1 }
  expect rows(filtered).is_empty()
  expect gaps(filtered) == Gaps { folded: [], needs_overflow: true, undecided }
}

test "lost amounts that cancel out still make an answer incomplete" {
  var table = Totals.new(2)
  table.record(5, [("id", "1")])
  table.record(-5, [("id", "2")])
  :incomplete(_, found) = table.query([:equals("id", "1")]) else panic("it was complete")
  expect "{found}" == "it needs the folded label id, so it may or may not include 0 in 2 records"
}

test "protected values that have their own series are complete despite overflow" {
  expect complete_amount(with_overflow(), [:equals("team", "a")]) == 1
  expect complete_amount(with_overflow(), [:one_of("team", ["a", "b", "a"])]) == 3
  expect complete_amount(with_overflow(), [:one_of("team", ["b", "c"]), :differs("team", "c")]) == 2
  expect complete_amount(with_overflow(), [:one_of("team", ["a", "c"])]) is none
  expect complete_amount(with_overflow(), [:absent("team")]) is none
}

test "only a filter on every protected label can rule out overflow" {
  table = recorded(2, ["team", "zone"], ["team=a", "team=a zone=1"])
  expect complete_amount(table, [:equals("team", "a")]) is none
  expect complete_amount(table, [:equals("team", "a"), :absent("zone")]) == 1
}

test "a filter that allows four combinations is incomplete if only three have series" {
  table = recorded(4, ["a", "b"], ["a=0 b=0", "a=0 b=1", "a=1 b=0", "a=1 b=1"])
  answer = table.query([:one_of("a", ["0", "1"]), :one_of("b", ["0", "1"])])
  expect gaps(answer) == Gaps { folded: [], needs_overflow: true, undecided: Tally.of(8) }
  expect complete_amount(table, [:equals("a", "0"), :one_of("b", ["0", "1"])]) == 3
}

test "a filter that allows more combinations than an Int can count is incomplete" {
  names = List.filled_by(64, n => "label_{n}")
  table = recorded(1, names.map(name => name[..]), [""])
  expect complete_amount(table, names.map(name => Condition.one_of(name, ["0", "1"]))) is none
}

test "gaps name every folded label that was needed, once and in order" {
  table = recorded(2, [], ["z=1 m=1 a=1 k=1", "z=2 m=2 a=2 k=2"])
  expect gaps(table.query([:present("z")], ["m", "z", "a"]))?.folded == ["a", "m", "z"]
}

test "rows have values first, then absent, folded and overflow" {
  records = ["team=b id=1", "team=b id=2", "team=a", "", "team=c"]
  expect rows(recorded(4, ["team"], records).query(group_by: ["id", "team"])) == [
    `[(absent), "a"] 4 in 1 record`,
    `[(absent), (absent)] 8 in 1 record`,
    `[(folded), "b"] 3 in 2 records`,
    `[(overflow), (overflow)] 16 in 1 record`,
  ]
}

test "gaps explain themselves" {
  table = recorded(2, ["team"], ["team=a id=1", "team=a id=2", "team=b"])
  :incomplete(_, found) = table.query([:present("id")]) else panic("it was complete")
  expect "{found}"
    == "it needs the folded label id and labels that overflowed, "
      + "so it may or may not include 7 in 3 records"
}
