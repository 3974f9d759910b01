// What it means for an answer to be the one that you'd get with no limit. It's only for proofs.
import ./filter { Condition }
import ./query { Breakdown }
import ./truth { Figure, Record, adds_up_to, cells_in, meets_all }

// It's what you'd get by filtering and grouping the records themselves.
pub spec fn is_exact(
  found: Breakdown,
  records: [Record],
  conditions: [Condition],
  group_by: [Str],
) -> Bool {
  passing = records.filter(record => meets_all(record.labels, conditions))
  adds_up_to(passing, found.total)
    and found.rows.all_distinct(row => row.key)
    and (every record in passing {
      any row in found.rows { row.key == cells_in(record.labels, group_by) }
    })
    and every row in found.rows {
      row.tally.count > 0
        and adds_up_to(
          passing.filter(record => cells_in(record.labels, group_by) == row.key),
          row.tally,
        )
    }
}

// The same, said one figure at a time, which is how the code's proofs build it up.
pub spec fn has_figures(
  found: Breakdown,
  records: [Record],
  conditions: [Condition],
  group_by: [Str],
) -> Bool {
  found.rows.all_distinct(row => row.key)
    and (every row in found.rows { row.tally.count > 0 })
    and every figure: Figure {
      if figure.is_of(conditions, group_by) { shows(found, figure, figure.over(records)) }
    }
}

spec fn shows(found: Breakdown, figure: Figure, value: Int) -> Bool {
  key = figure.row else return figure.read(found.total) == value
  (value == 0 or any row in found.rows { row.key == key })
    and every row in found.rows { row.key != key or figure.read(row.tally) == value }
}

proof fn over_is(figure: Figure, records: [Record]) {
  spec passing = records.filter(record => meets_all(record.labels, figure.conditions))
  spec included = if figure.row is some(key) {
    passing.filter(record => cells_in(record.labels, figure.group_by) == key)
  } else {
    passing
  }

  claim figure.over(records)
    == if figure.is_count { included.size } else { included.sum(record => record.amount) }
}

pub proof fn figures_suffice(
  found: Breakdown,
  records: [Record],
  conditions: [Condition],
  group_by: [Str],
) {
  require has_figures(found, records, conditions, group_by)
  claim is_exact(found, records, conditions, group_by)

  passing = records.filter(record => meets_all(record.labels, conditions))
  amount = Figure { conditions, group_by, row: none, is_count: false }
  count = Figure { ..amount, is_count: true }
  prove adds_up_to(passing, found.total) by {
    over_is(amount, records)
    over_is(count, records)
  }

  prove every record in passing {
    any row in found.rows { row.key == cells_in(record.labels, group_by) }
  } by {
    over_is(Figure { ..count, row: cells_in(record.labels, group_by) }, records)
  }

  prove every row in found.rows {
    adds_up_to(passing.filter(record => cells_in(record.labels, group_by) == row.key), row.tally)
  } by {
    over_is(Figure { ..amount, row: row.key }, records)
    over_is(Figure { ..count, row: row.key }, records)
  }
}
