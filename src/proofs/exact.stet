// Why an honest answer with nothing in doubt is exact.
part of exact

pub proof fn honesty_suffices(
  found: Breakdown,
  split: Split,
  records: [Record],
  conditions: [Condition],
  group_by: [Str],
) {
  require is_honest(:complete(found), split, records, conditions, group_by)
  claim is_exact(found, records, conditions, group_by)

  prove every figure: Figure {
    if figure.is_of(conditions, group_by) { shows(found, figure, figure.over(records)) }
  } by {
    shows_shares(found, figure, split.shares)
  }

  figures_suffice(found, records, conditions, group_by)
}

// `is_exact`, said one figure at a time.
spec fn has_figures(
  found: Breakdown,
  records: [Record],
  conditions: [Condition],
  group_by: [Str],
) -> Bool {
  found.rows.all_distinct(row => row.key)
    and (every row in found.rows { row.tally.count > 0 })
    and every figure: Figure {
      if figure.is_of(conditions, group_by) { shows(found, figure, figure.over(records)) }
    }
}

spec fn shows(found: Breakdown, figure: Figure, value: Int) -> Bool {
  key = figure.row else return figure.read(found.total) == value
  (value == 0 or any row in found.rows { row.key == key })
    and every row in found.rows { row.key != key or figure.read(row.tally) == value }
}

proof fn over_is(figure: Figure, records: [Record]) {
  spec passing = records.filter(record => meets_all(record.labels, figure.conditions))
  spec included = if figure.row is some(key) {
    passing.filter(record => cells_in(record.labels, figure.group_by) == key)
  } else {
    passing
  }

  claim figure.over(records)
    == if figure.is_count { included.size } else { included.sum(record => record.amount) }
}

proof fn shows_shares(found: Breakdown, figure: Figure, shares: [Share]) {
  require has_rows_of(found, shares)
  require every share in shares {
    share.is_certain() and share.is_true(figure.conditions, figure.group_by)
  }

  claim shows(found, figure, figure.over_shares(shares))

  prove every share in shares {
    figure.over(share.records)
      == if figure.row is none or figure.row == share.key { figure.read(share.tally) } else { 0 }
  } by {
    if share.key is some(key) {
      prove every record in share.records { cells_in(record.labels, figure.group_by) == key }
    }

    truth.all_or_none(
      figure,
      share.records,
      share.tally,
      figure.row is none or figure.row == share.key,
    )
  }

  included = if figure.row is some(key) {
    shares.filter(share => share.key == key)
  } else {
    shares.filter(share => share.key is not none)
  }

  prove figure.over_shares(shares)
    == if figure.is_count {
      included.sum(share => share.tally.count)
    } else {
      included.sum(share => share.tally.amount)
    }
}

proof fn figures_suffice(
  found: Breakdown,
  records: [Record],
  conditions: [Condition],
  group_by: [Str],
) {
  require has_figures(found, records, conditions, group_by)
  claim is_exact(found, records, conditions, group_by)

  passing = records.filter(record => meets_all(record.labels, conditions))
  amount = Figure { conditions, group_by, row: none, is_count: false }
  count = Figure { ..amount, is_count: true }
  prove adds_up_to(passing, found.total) by {
    over_is(amount, records)
    over_is(count, records)
  }

  prove every record in passing {
    any row in found.rows { row.key == cells_in(record.labels, group_by) }
  } by {
    over_is(Figure { ..count, row: cells_in(record.labels, group_by) }, records)
  }

  prove every row in found.rows {
    adds_up_to(passing.filter(record => cells_in(record.labels, group_by) == row.key), row.tally)
  } by {
    over_is(Figure { ..amount, row: row.key }, records)
    over_is(Figure { ..count, row: row.key }, records)
  }
}
