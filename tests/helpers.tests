import totals { Answer, Cap, Gaps, Row, Tally, Totals }

// Reads labels that are written as "route=/ status=200".
pub fn pairs(labels: Str) -> List<(Str, Str)> {
  labels.words().map(word => (word.cut('=').0, word.cut('=').1 else panic("a label needs a value")))
}

// Records amounts of 1, 2, 4 and so on, going on from those that the table has, so that each total
// shows which records are in it.
pub fn record_all(edit table: Totals, records: [Str]) {
  for labels in records { table.record(1 << table.grand_total.count, pairs(labels)) }
}

pub fn recorded(limit: totals.Limit, protect: [Str], records: [Str]) -> Totals {
  var table = Totals.new(limit, protect)
  record_all(edit table, records)
  table
}

// The label `route` lists /home, and has one place.
pub fn with_routes(records: [Str]) -> Totals {
  var table = Totals.with_caps(10, own_caps: [Cap { name: "route", keep: ["/home"], places: 1 }])
  record_all(edit table, records)
  table
}

pub fn last_lines(table: Totals, count: Size) -> Text {
  "{table.report()}".lines().last_items(count).join("\n")
}

pub fn series_lines(table: Totals) -> List<Text> { table.series().map(series => "{series}") }

// An answer that's been taken apart. A complete one has empty gaps.
pub data Parts { total: Tally, rows: List<Row>, gaps: Gaps }

pub fn parts(answer: Answer) -> Parts {
  (found, gaps) = match answer {
    :complete(found) => (found, Gaps { folded: [], needs_overflow: false, undecided: Tally {} })
    :incomplete(found, gaps) => (found, gaps)
  }

  Parts { total: found.total, rows: found.rows, gaps }
}

pub fn complete(answer: Answer) -> Parts {
  expect answer.is_complete()
  parts(answer)
}

pub fn incomplete(answer: Answer) -> Parts {
  expect not answer.is_complete()
  parts(answer)
}

pub fn Parts.row_lines(self) -> List<Text> { @rows.map(row => "{row}") }

// The amount that was found, and the amount that's undecided.
pub fn Parts.figures(self) -> (i128, i128) { (@total.amount, @gaps.undecided.amount) }

// Goes through 360 combinations in turn: 3 services, 20 routes, 3 statuses and 2 methods.
pub fn ordinary(n: Int) -> Text {
  "service={n % 3} route={n / 3 % 20} status={n / 60 % 3} method={n / 180 % 2}"
}

pub fn with_360_ordinary(limit: totals.Limit = 1000) -> Totals {
  var table = Totals.new(limit, protect: ["service"])
  for n in 0..360 { table.record(1, pairs(ordinary(n))) }
  table
}
