// Names and values may come from outside, so nothing in them may pass for the package's own words.
import json
import totals { Cell, ConflictingCap, ConflictingLabel, Label, NoOwnCap, Totals }
import ./helpers { recorded, series_lines }

test "a name can't add lines to the report" {
  var table = recorded(2, [], [""])
  table.record(2, [("x\nNo detail was given up.", "1")])
  expect "{table.report()}" == """
    Total 3 in 2 records, using 1 of 2 series.
    Folded "x\\nNo detail was given up." at record 2, which saved 1 series.
      "x\\nNo detail was given up." had 1 value then, and is missing from 2 in 1 record.
    """
}

test "a name can't pass for two labels" {
  var table = recorded(3, [], ["a=1 b=2"])
  table.record(1, [(`a="1", b`, "2")])
  expect series_lines(table) == [`{a="1", b="2"} 1 in 1 record`, `{"a=\"1\", b"="2"} 1 in 1 record`]
}

test "a folded name can't pass for dropped labels" {
  expect series_lines(recorded(2, [], ["*=1", "*=2"])) == [`{"*"=*} 3 in 2 records`]
}

test "a value can't break a line or turn the figures around" {
  table = recorded(2, [], ["a=\u{2028}\u{202e}\u{9b}\u{e9}"])
  expect series_lines(table) == [`{a="\u2028\u202e\u009bé"} 1 in 1 record`]
}

// Prints the text as a name and as a value, in every place where one is printed.
fn expect_harmless(text: Str) {
  var protecting = Totals.new(2, protect: [text])
  protecting.record(1, [(text, text)])
  expect_lines("{protecting.report()}", 3)
  expect_lines("{protecting.series()}", 1)
  :complete(found) = protecting.query(group_by: [text]) else panic("nothing was given up")
  expect_lines("{found.rows}", 1)
  expect_lines("{ConflictingLabel { name: text }}", 1)

  var folding = recorded(2, [], [""])
  folding.record(1, [(text, text)])
  expect_lines("{folding.report()}", 3)
  expect_lines("{folding.series()}", 1)
  :incomplete(_, gaps) = folding.query(group_by: [text]) else panic("the label was folded")
  expect_lines("{gaps}", 1)

  var dropping = Totals.new(2, name_limit: 0)
  dropping.record(1, [(text, text)])
  expect_lines("{dropping.report()}", 2)

  var trimming = Totals.with_caps(2, general_cap: 0)
  trimming.record(1, [(text, text)])
  expect_lines("{trimming.report()}", 2)
  expect_lines("{ConflictingCap { name: text }}", 1)
  expect_lines("{NoOwnCap { name: text }}", 1)

  // A name is a bare word or a JSON string, and a value is a JSON string, so each reads back.
  value = "{Cell.value(text)}"
  name = "{Label { name: text, value: text }}".strip_suffix("={value}") else panic("no value")
  expect json.decode<Text>(value) == text
  expect name == value or name == text and name != "" and name.find_in(separators) is none
}

const separators = ascii_set(` ,="{}*`)

fn expect_lines(printed: Str, count: Int) {
  expect printed.char_list().filter(c => c.is_unsafe_to_print()) == List.filled(count - 1, '\n')
}

test "any text prints harmlessly, and reads back as it was" (text: Text) { expect_harmless(text) }

// Generated text seldom has these.
test "each separator and each unsafe character prints harmlessly" {
  code = each(each(0..0xa1), 0x61c, each(0x200e..0x2030), each(0x2066..0x206a), 0x10fe80)
  c = Char.of(u32(code)) else panic("it's a character")
  for text in ["{c}", "a{c}b"] { expect_harmless(text) }
}
