import totals { ConflictingLabel, Label, Tally, Totals }
import ./helpers { pairs, recorded, series_lines }

test "amounts with the same labels share a series" {
  table = recorded(10, ["b"], ["b=1 a=2", "a=1 b=1", "a=2 b=1", ""])
  expect table.grand_total == Tally { amount: 15, count: 4 } and table.series_count() == 3
  expect series_lines(table)
    == [`{} 8 in 1 record`, `{a="1", b="1"} 2 in 1 record`, `{a="2", b="1"} 5 in 2 records`]
}

test "an empty value isn't the same as a missing label" {
  expect series_lines(recorded(10, [], ["a=", ""])) == [`{} 2 in 1 record`, `{a=""} 1 in 1 record`]
}

test "amounts that don't fit overflow, and the series that did fit keep counting" {
  table = recorded(3, ["team"], ["team=a", "team=b", "team=c", "team=a", "team=d"])
  expect table.grand_total.amount == 31 and table.series_count() == 3
  expect series_lines(table)
    == [`{team="a"} 9 in 2 records`, `{team="b"} 2 in 1 record`, `(overflow) 20 in 2 records`]
}

test "a limit of one leaves only the overflow series" {
  expect series_lines(recorded(1, [], ["a=1", ""])) == ["(overflow) 3 in 2 records"]
}

test "the overflow series stays visible when its amounts cancel out" {
  var table = Totals.new(1)
  for amount in [7, -7] { table.record(amount, []) }
  expect series_lines(table) == ["(overflow) 0 in 2 records"]
}

test "totals are exact beyond the range of an amount" {
  var table = Totals.new(2)
  for _ in 0..3 { table.record(Int.min_value(), []) }
  expect table.grand_total.amount == i128(Int.min_value()) * 3
  expect series_lines(table) == [`{} -27,670,116,110,564,327,424 in 3 records`]
}

test "a record with conflicting labels changes nothing" {
  var table = recorded(10, [], ["a=1"])
  expect table.record(5, pairs("a=1 a=2")) fails ConflictingLabel { name: "a" }
  expect table.grand_total.amount == 1 and series_lines(table) == [`{a="1"} 1 in 1 record`]
}

test "every label of a wide record is kept, wherever the protected one comes" {
  names = List.filled_by(100, n => "label_{n.zero_pad(2)}")
  protected = names[each(0, 8, 99)]
  var table = Totals.new(2, protect: [protected])
  table.record(1, names.map(name => (name[..], "1")))
  expect table.series()[0].key == :labels(names.map(name => Label { name, value: "1" }))

  table.record(2, names.map(name => (name[..], if name == protected { "2" } else { "1" })))
  expect table.overflow == Tally.of(2)
}

test "names and values are compared byte for byte" {
  long = "x".repeat(1000)
  texts = ["", " ", "a", "A", "a ", "\u{e9}", "e\u{301}", long + "1", long + "2"].map(t => Text(t))
  var table = Totals.new(100, protect: ["a"])
  for name in texts {
    for value in texts { table.record(1, [(name, value)]) }
  }

  for name in texts {
    for value in texts {
      expect table.query([:equals(name, value)]) is :complete(found) and found.total == Tally.of(1)
    }
  }

  expect table.report().protected[0].values == texts.size
}
