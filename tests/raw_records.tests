// Judges the answers of drawn tables by their raw records. It knows nothing of series, and shares
// no rule with the model.
import random
import totals { Cap, Cell, Condition, Tally, Totals }
import ./helpers { parts, record_all }

// Each amount is a different power of two, so a tally shows just which records are in it.
data Record { amount: i128, values: Map<Text, Text> }

// `a` may be protected, `b` has its own cap, and the others need places for their names.
const names: List<Text> = ["a", "b", "c", "d", "e"]

fn any_table(edit rng: random.Rng) -> (Totals, List<Record>) {
  var table = Totals.with_caps(
    2 + rng.below(20),
    protect: if rng.below(2) == 0 { ["a"] } else { [] },
    name_limit: rng.below(5),
    general_cap: 1 + rng.below(3),
    own_caps: [Cap { name: "b", keep: ["0"], places: rng.below(2) }],
  )

  var records = List<Record>()
  for at in 0..rng.below(40) {
    if rng.below(10) == 0 {
      table.list_value("b", "{rng.below(3)}") catch totals.NoOwnCap(_) {}
    }

    values = Map.of(names.filter(_ => rng.below(2) == 0), name => (name, "{rng.below(3)}"))
    record_all(edit table, [values.map((name, value) => "{name}={value}").join(" ")])
    records.push(Record { amount: 1 << at, values })
  }

  (table, records)
}

fn any_condition(edit rng: random.Rng, name: Str) -> Condition {
  match rng.below(5) {
    0 => :equals(name, "{rng.below(3)}")
    1 => :differs(name, "{rng.below(3)}")
    2 => :one_of(name, List.filled_by(rng.below(3), _ => "{rng.below(3)}"))
    3 => :present(name)
    else => :absent(name)
  }
}

fn Record.meets(self, condition: Condition) -> Bool {
  match condition {
    :equals(name, value) => @values.get(name) == value
    :differs(name, value) => @values.get(name) != value
    :one_of(name, values) => values.any(value => @values.get(name) == value)
    :present(name) => @values.has(name)
    :absent(name) => not @values.has(name)
  }
}

fn Record.fits(self, name: Str, cell: Cell) -> Bool {
  match cell {
    :value(value) => @values.get(name) == value
    :absent => not @values.has(name)
    :folded | :overflow => true
  }
}

fn Record.is_in(self, tally: Tally) -> Bool { tally.amount / @amount % 2 == 1 }

test "each amount in a row belongs there, and each that passes is in one row or undecided" {
  var rng = random.new(each(0..300))
  (table, records) = any_table(edit rng)
  for _ in 0..40 {
    conditions = List.filled_by(rng.below(4), _ => any_condition(edit rng, names[rng.below(5)]))
    group_by = List.filled_by(rng.below(3), _ => names[rng.below(5)][..])
    answer = parts(table.query(conditions, group_by))
    (found, undecided) = (answer.rows, answer.gaps.undecided)
    tallies = found.map(row => row.tally) + [undecided]
    expect tallies.all(tally => tally.count == records.count(record => record.is_in(tally)))
    expect found.all(row => row.tally.count > 0)
    for record in records {
      passes = conditions.all(condition => record.meets(condition))
      places = tallies.count(tally => record.is_in(tally))
      expect if passes { places == 1 } else { places == Int(record.is_in(undecided)) }
      for row in found.filter(row => record.is_in(row.tally)) {
        for at, name in group_by { expect record.fits(name, row.key[at]) }
      }
    }
  }
}

// A name is known to have a place if a series shows it or lists it as lost.
fn has_place(table: Totals, name: Str) -> Bool {
  table.series().any(series => {
    series.folded.has(name) or series.key is :labels(kept) and kept.any(label => label.name == name)
  })
}

test "a query on one label only doubts amounts that may have had it" {
  var rng = random.new(each(0..300))
  (table, records) = any_table(edit rng)
  unplaced = names.filter(name => not has_place(table, name))
  for name in names {
    causes = if unplaced.has(name) { unplaced } else { [name] }
    for _ in 0..8 {
      conditions = List.filled_by(rng.below(3), _ => any_condition(edit rng, name))
      answer = parts(table.query(conditions, [name]))
      (found, undecided) = (answer.rows, answer.gaps.undecided)
      doubted = found.filter(row => row.key == [:folded]).map(row => row.tally) + [undecided]
      for record in records.filter(each => doubted.any(tally => each.is_in(tally))) {
        expect record.is_in(table.overflow) or causes.any(cause => record.values.has(cause))
      }
    }
  }
}
