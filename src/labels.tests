test "the order of labels doesn't matter, and nor does a repeated pair" {
  expected = [Label { name: "a", value: "2" }, Label { name: "b", value: "1" }]
  expect from_pairs([("b", "1"), ("a", "2")]) == expected
  expect from_pairs([("a", "2"), ("b", "1"), ("a", "2")]) == expected
}

test "a label can't have two values" {
  expect from_pairs([("a", "1"), ("b", "1"), ("a", "2")]) fails ConflictingLabel { name: "a" }
  expect from_pairs([("b", "1"), ("a", "1"), ("b", "")]) fails ConflictingLabel { name: "b" }
}

test "a value can't pass for more labels when it's printed" {
  label = Label { name: "path", value: "/\", admin=\"yes\n" }
  expect "{label}" == `path="/\", admin=\"yes\n"`
}

test "a value is found among any number of labels, and only by its own name" {
  count = each(0..20)
  given = List.filled_by(count, at => Label { name: "{2 * at + 1}", value: "v{at}" }).sorted()
  for n in 0..=2 * count {
    expect value_of(given, "{n}") == if n % 2 == 1 { "v{n / 2}" } else { none }
  }
}
