import ./helpers { pairs, recorded, series_lines }

test "nothing is folded while the series fit" {
  table = recorded(3, [], ["id=1", "id=2", "id=1"])
  expect series_lines(table) == [`{id="1"} 5 in 2 records`, `{id="2"} 2 in 1 record`]
}

test "the exploding label is folded, and stays folded in later records" {
  var table = recorded(4, [], ["id=1 ok=y", "id=2 ok=n", "id=3 ok=y", "id=4 ok=y"])
  expect series_lines(table) == [`{ok="n", id=*} 2 in 1 record`, `{ok="y", id=*} 13 in 3 records`]
  table.record(16, pairs("id=5 ok=n"))
  expect series_lines(table) == [`{ok="n", id=*} 18 in 2 records`, `{ok="y", id=*} 13 in 3 records`]
}

test "the label that combines the most is chosen over the one with the most values" {
  table = recorded(5, [], ["id=1 a=x", "id=1 a=y", "id=2 a=z", "id=3 a=x b=1", "id=4 a=z b=2"])
  expect table.series().all(series => series.folded == ["a"])
}

test "a tie goes to the label with more values" {
  table = recorded(5, [], ["a=1 id=1", "a=1 id=2", "a=2 id=3", "a=3 id=3", "a=3 b=1 id=4"])
  expect table.series().all(series => series.folded == ["id"])
}

test "a full tie goes to the first label by name" {
  table = recorded(4, [], ["b=1 a=1", "b=1 a=2", "b=2 a=1", "b=2 a=2"])
  expect series_lines(table) == [`{b="1", a=*} 3 in 2 records`, `{b="2", a=*} 12 in 2 records`]
}

test "a series can be combined with one that never had the label" {
  expect series_lines(recorded(2, [], ["a=1", "a=1 debug=y"]))
    == [`{a="1", debug=*} 3 in 2 records`]
}

test "a protected label is kept even if it would combine more" {
  table = recorded(4, ["team"], ["team=a x=1", "team=b x=1", "team=c x=1", "team=a x=2"])
  expect series_lines(table) == [
    `{team="a", x=*} 9 in 2 records`,
    `{team="b", x=*} 2 in 1 record`,
    `{team="c", x=*} 4 in 1 record`,
  ]
}

test "a label is folded to make room for a new protected value" {
  table = recorded(3, ["team"], ["team=a x=1", "team=a x=2", "team=b"])
  expect series_lines(table) == [`{team="a", x=*} 3 in 2 records`, `{team="b"} 4 in 1 record`]
}

test "no label is given up for an amount that would overflow anyway" {
  table = recorded(2, ["team"], ["team=a x=1", "team=b x=2"])
  expect series_lines(table) == [`{team="a", x="1"} 1 in 1 record`, "(overflow) 2 in 1 record"]
}

test "labels that explode together are folded together" {
  table = recorded(3, [], ["id=1 trace=a ok=y", "id=2 trace=b ok=n", "id=3 trace=c ok=y"])
  expect series_lines(table)
    == [`{ok="n", id=*, trace=*} 2 in 1 record`, `{ok="y", id=*, trace=*} 5 in 2 records`]
}

test "a label that has many values but isn't in the way is spared" {
  table = recorded(
    4,
    ["team"],
    [
      "team=a owner=ann id=1 trace=1",
      "team=b owner=bob",
      "team=c owner=cy",
      "team=a owner=ann id=2 trace=2",
    ],
  )

  expect series_lines(table)[0] == `{owner="ann", team="a", id=*, trace=*} 9 in 2 records`
}

test "of two labels that repeat equally often, the one with fewer values is spared" {
  // Either a or z could be kept, but not both. Each repeats once, and a has more values.
  table = recorded(3, [], ["a=1 id=1", "a=1 id=2 z=1", "a=2 id=3 z=1"])
  expect series_lines(table) == [`{a=*, id=*} 1 in 1 record`, `{z="1", a=*, id=*} 6 in 2 records`]
}

test "labels whose names explode are folded before an ordinary one that combines nothing" {
  var table = recorded(6, [], [])
  for n in 0..6 { table.record(1, pairs("user_{n}=y status={n % 3}")) }
  expect series_lines(table).has(`{status="2", user_2=*, user_5=*} 2 in 2 records`)

  for n in 6..40 { table.record(1, pairs("user_{n}=y status={n % 3}")) }
  expect table.series_count() <= 5 and table.series().sum(series => series.tally.count) == 40
}

test "the exploding label is found among many, wherever it comes" {
  names = List.filled_by(100, n => "label_{n.zero_pad(2)}")
  exploding = names[each(0, 8, 99)]
  var table = recorded(3, [], [])
  for value in ["1", "2", "3"] {
    table.record(1, names.map(name => (name[..], if name == exploding { value } else { "1" })))
  }

  expect table.series().map(series => series.folded) == [[exploding]]
}
