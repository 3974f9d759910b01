// Names and values may come from outside, so nothing in them may pass for the package's own words.
import ./helpers { listed, recorded }

test "a name can't add lines to the report" {
  var table = recorded(2, [], [""])
  table.record(2, [("x\nNo detail was given up.", "1")])
  expect "{table.report()}" == """
    Total 3 in 2 records, using 1 of 2 series.
    Folded "x\\nNo detail was given up." at record 2, which saved 1 series.
      "x\\nNo detail was given up." had 1 value then, and is missing from 2 in 1 record.
    """
}

test "a name can't pass for two labels" {
  var table = recorded(3, [], ["a=1 b=2"])
  table.record(1, [(`a="1", b`, "2")])
  expect listed(table) == [`{a="1", b="2"} 1 in 1 record`, `{"a=\"1\", b"="2"} 1 in 1 record`]
}

test "a value can't break a line or turn the figures around" {
  table = recorded(2, [], ["a=\u{2028}\u{202e}\u{9b}\u{e9}"])
  expect listed(table) == [`{a="\u2028\u202e\u009bé"} 1 in 1 record`]
}
