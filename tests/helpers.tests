import totals { Totals }

// Reads labels that are written as "route=/ status=200".
pub fn pairs(labels: Str) -> List<(Str, Str)> {
  labels.words().map(word => (word.cut('=').0, word.cut('=').1 else panic("a label needs a value")))
}

// Records amounts of 1, 2, 4 and so on, so that each total shows which records are in it.
pub fn recorded(limit: totals.Limit, protect: [Str], records: [Str]) -> Totals {
  var table = Totals.new(limit, protect)
  for at, labels in records { table.record(1 << at, pairs(labels)) }
  table
}

pub fn listed(table: Totals) -> List<Text> { table.series().map(series => "{series}") }
