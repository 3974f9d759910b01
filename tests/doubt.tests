// Where a query needs one lost label in a series, only the amounts that lost it are in doubt.
import random
import totals { Answer, Cap, Cell, Condition, Tally, Totals }
import ./helpers { series_lines, record_all }

// The amount that was found, and the amount that's undecided.
fn figures(table: Totals, conditions: [Condition]) -> (i128, i128) {
  :incomplete(found, gaps) = table.query(conditions) else panic("it was complete")
  (found.total.amount, gaps.undecided.amount)
}

fn rows(answer: Answer) -> List<Text> {
  :incomplete(found, _) = answer else panic("it was complete")
  found.rows.map(row => "{row}")
}

fn with_errors_capped(limit: totals.Limit) -> Totals {
  Totals.with_caps(limit, own_caps: [Cap { name: "error", keep: ["timeout"] }])
}

test "one trimmed record leaves a million others out of doubt" {
  var table = with_errors_capped(100)
  for _ in 0..1_000_000 { table.record(1, []) }
  table.record(1, [("error", "odd")])
  expect table.series_count() == 1
  expect figures(table, [:absent("error")]) == (1_000_000, 1)
  expect table.query([:absent("error")]) is :incomplete(_, gaps)
    and "{gaps}" == "it needs the trimmed label error, so it may or may not include 1 in 1 record"
  expect figures(table, [:present("error")]) == (0, 1)
  expect rows(table.query(group_by: ["error"]))
    == ["[(absent)] 1,000,000 in 1,000,000 records", "[(folded)] 1 in 1 record"]
}

fn with_two_lost() -> Totals {
  var table = with_errors_capped(3)
  record_all(edit table, ["", "id=1", "id=2 error=odd", "error=odd", "id=3"])
  table
}

test "each lost label of a series has its own amounts in doubt" {
  table = with_two_lost()
  expect table.report().folds.map(fold => fold.at_record) == [3]
  expect series_lines(table) == ["\{error=*, id=*} 31 in 5 records"]
  expect figures(table, [:absent("id")]) == (9, 22)
  expect figures(table, [:absent("id"), :differs("error", "timeout")]) == (9, 22)
  expect figures(table, [:absent("error")]) == (19, 12)
}

test "a label that a query uses twice is still one label" {
  answer = with_two_lost().query([:differs("id", "1"), :absent("id")], ["id", "id"])
  expect rows(answer) == ["[(absent), (absent)] 9 in 2 records"]
}

test "a whole series is in doubt if the query needs several of its lost labels" {
  table = with_two_lost()
  expect figures(table, [:absent("id"), :absent("error")]) == (0, 31)
  expect rows(table.query([:absent("id")], ["error"])) == []
  expect rows(table.query(group_by: ["id", "error"])) == ["[(folded), (folded)] 31 in 5 records"]
}

test "all dropped names count as one lost label" {
  var table = Totals.new(10, protect: ["shop"], name_limit: 0)
  record_all(edit table, ["shop=n", "shop=n a=1", "shop=n b=1"])
  expect figures(table, [:equals("a", "1")]) == (0, 6)
  expect rows(table.query(group_by: ["a", "b"]))
    == ["[(absent), (absent)] 1 in 1 record", "[(folded), (folded)] 6 in 2 records"]
}

test "amounts that cancel out still have their rows, and no row is empty" {
  var table = with_errors_capped(10)
  for amount in [5, -5] { table.record(amount, [("error", "odd")]) }
  expect rows(table.query(group_by: ["error"])) == ["[(folded)] 0 in 2 records"]
  for amount in [3, -3] { table.record(amount, []) }
  expect rows(table.query(group_by: ["error"]))
    == ["[(absent)] 0 in 2 records", "[(folded)] 0 in 2 records"]
  expect table.query([:absent("error")]) is :incomplete(_, gaps)
    and gaps.undecided == Tally { amount: 0, count: 2 }
}

// The rest judges drawn tables by their raw records, and knows nothing of series. Each amount is a
// different power of two, so a tally shows just which records are in it.
data Record { amount: i128, values: Map<Text, Text> }

// `a` may be protected, `b` has its own cap, and the others need places for their names.
const names: List<Text> = ["a", "b", "c", "d", "e"]

fn any_table(edit rng: random.Rng) -> (Totals, List<Record>) {
  var table = Totals.with_caps(
    2 + rng.below(20),
    protect: if rng.below(2) == 0 { ["a"] } else { [] },
    name_limit: rng.below(5),
    general_cap: 1 + rng.below(3),
    own_caps: [Cap { name: "b", keep: ["0"], places: rng.below(2) }],
  )

  var records = List<Record>()
  for at in 0..rng.below(40) {
    if rng.below(10) == 0 {
      table.list_value("b", "{rng.below(3)}") catch totals.NoOwnCap(_) {}
    }

    values = Map.of(names.filter(_ => rng.below(2) == 0), name => (name, "{rng.below(3)}"))
    record_all(edit table, [values.map((name, value) => "{name}={value}").join(" ")])
    records.push(Record { amount: 1 << at, values })
  }

  (table, records)
}

fn any_condition(edit rng: random.Rng, name: Str) -> Condition {
  match rng.below(5) {
    0 => :equals(name, "{rng.below(3)}")
    1 => :differs(name, "{rng.below(3)}")
    2 => :one_of(name, List.filled_by(rng.below(3), _ => "{rng.below(3)}"))
    3 => :present(name)
    else => :absent(name)
  }
}

fn Record.meets(self, condition: Condition) -> Bool {
  match condition {
    :equals(name, value) => @values.get(name) == value
    :differs(name, value) => @values.get(name) != value
    :one_of(name, values) => values.any(value => @values.get(name) == value)
    :present(name) => @values.has(name)
    :absent(name) => not @values.has(name)
  }
}

fn Record.fits(self, name: Str, cell: Cell) -> Bool {
  match cell {
    :value(value) => @values.get(name) == value
    :absent => not @values.has(name)
    :folded | :overflow => true
  }
}

fn Record.is_in(self, tally: Tally) -> Bool { tally.amount / @amount % 2 == 1 }

fn parts(answer: Answer) -> (List<totals.Row>, Tally) {
  match answer {
    :complete(found) => (found.rows, Tally {})
    :incomplete(found, gaps) => (found.rows, gaps.undecided)
  }
}

test "each amount in a row belongs there, and each that passes is in one row or undecided" {
  var rng = random.new(each(0..300))
  (table, records) = any_table(edit rng)
  for _ in 0..40 {
    conditions = List.filled_by(rng.below(4), _ => any_condition(edit rng, names[rng.below(5)]))
    group_by = List.filled_by(rng.below(3), _ => names[rng.below(5)][..])
    (found, undecided) = parts(table.query(conditions, group_by))
    tallies = found.map(row => row.tally) + [undecided]
    expect tallies.all(tally => tally.count == records.count(record => record.is_in(tally)))
    expect found.all(row => row.tally.count > 0)
    for record in records {
      passes = conditions.all(condition => record.meets(condition))
      places = tallies.count(tally => record.is_in(tally))
      expect if passes { places == 1 } else { places == Int(record.is_in(undecided)) }
      for row in found.filter(row => record.is_in(row.tally)) {
        for at, name in group_by { expect record.fits(name, row.key[at]) }
      }
    }
  }
}

// A name is known to have a place if a series shows it or lists it as lost.
fn has_place(table: Totals, name: Str) -> Bool {
  table.series().any(series => {
    series.folded.has(name) or series.key is :labels(kept) and kept.any(label => label.name == name)
  })
}

test "a query on one label only doubts amounts that may have had it" {
  var rng = random.new(each(0..300))
  (table, records) = any_table(edit rng)
  unplaced = names.filter(name => not has_place(table, name))
  for name in names {
    causes = if unplaced.has(name) { unplaced } else { [name] }
    for _ in 0..8 {
      conditions = List.filled_by(rng.below(3), _ => any_condition(edit rng, name))
      (found, undecided) = parts(table.query(conditions, [name]))
      doubted = found.filter(row => row.key == [:folded]).map(row => row.tally) + [undecided]
      for record in records.filter(each => doubted.any(tally => each.is_in(tally))) {
        expect record.is_in(table.overflow) or causes.any(cause => record.values.has(cause))
      }
    }
  }
}
