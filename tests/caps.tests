// A capped label keeps some of its values, and is trimmed from the amounts that have any other.
import totals {
  Cap, Condition, ConflictingCap, ConflictingLabel, Gaps, Tally, Totals, TrimmedLabel,
}
import ./helpers {
  complete, incomplete, last_lines, ordinary, pairs, record_all, series_lines, with_routes,
}

// The 360 ordinary series, and then a crawler's 2,000 routes at the first service.
fn crawled() -> Totals {
  var table = Totals.with_caps(1000, protect: ["service"], general_cap: 50)
  for n in 0..360 { table.record(1, pairs(ordinary(n))) }
  for n in 0..2000 {
    table.record(1, pairs("service=0 status=0 method=0 route=/junk{n}"))
  }

  table
}

// With these, `route` keeps /home and /a, and is trimmed from 2 and 32.
const visits: List<Str> = ["route=/a", "route=/b", "route=/home", "", "route=/a", "route=/c"]

test "a crawler's junk costs no ordinary route" {
  table = crawled()
  expect table.report().folds.size == 0 and table.series_count() == 391
  lost_by = Tally { amount: 1970, count: 1970 }
  expect table.report().trimmed
    == [TrimmedLabel { name: "route", values: 50, first_value: "/junk30", lost_by }]
  second = complete(table.query([:equals("service", "1")], ["route"]))
  expect second.rows.map(row => row.tally.amount) == List.filled(20, i128(6))
  expect table.query([:equals("route", "7")]) is :complete(one) and one.total.amount == 18
  all = incomplete(table.query(group_by: ["route"]))
  expect all.rows.filter(row => row.key == [:folded]).map(row => row.tally.amount) == [1970]
}

test "an id with no places makes no series" {
  var table = Totals.with_caps(500, protect: ["service"], own_caps: [Cap { name: "request_id" }])
  for n in 0..360 { table.record(1, pairs(ordinary(n))) }
  for n in 0..2000 { table.record(1, pairs("{ordinary(n)} request_id={n}")) }
  expect table.report().folds.size == 0 and table.series_count() == 360
  expect table.query(group_by: ["route"]) is :complete(found) and found.total.amount == 2360
  expect last_lines(table, 1)
    == `Trimmed request_id past 0 values, starting with "0", from 2,000 in 2,000 records.`
}

test "a listed value is kept though it comes after the places are gone" {
  table = with_routes(visits)
  expect series_lines(table) == [
    `{route=*} 42 in 3 records`,
    `{route="/a"} 17 in 2 records`,
    `{route="/home"} 4 in 1 record`,
  ]
  expect "{table.report()}" == """
    Total 63 in 6 records, using 3 of 10 series.
    Trimmed route past 2 values, starting with "/b", from 34 in 2 records.
    """
}

test "a condition on kept values is settled where the label was trimmed" {
  table = with_routes(visits)
  expect table.query([:equals("route", "/a")]) is :complete(equal) and equal.total.amount == 17
  expect table.query([:differs("route", "/home")]) is :complete(rest) and rest.total.amount == 59
  expect table.query([:one_of("route", ["/a", "/home"])], ["route"]) is :complete(both)
    and both.rows.map(row => row.tally.amount) == [17, 4]
  expect table.query([:one_of("route", [])]) is :complete(neither) and neither.total == Tally {}
}

const needs_route = Gaps {
  folded: ["route"],
  needs_overflow: false,
  undecided: Tally { amount: 34, count: 2 },
  trimmed: ["route"],
}

test "any other condition goes as if the trimmed label had been folded" {
  cases: List<(List<Condition>, Int)> = [
    ([:equals("route", "/b")], 0),
    ([:absent("route")], 8),
    ([:present("route")], 21),
    ([:one_of("route", ["/a", "/b"])], 17),
    ([:differs("route", "/b")], 29),
    ([:differs("route", "/a"), :present("route")], 4),
  ]

  for (conditions, total) in cases {
    answer = incomplete(with_routes(visits).query(conditions))
    expect answer.total.amount == total and answer.gaps == needs_route
  }
}

test "a series that passes by a kept value still can't be grouped by its trimmed label" {
  answer = incomplete(with_routes(visits).query([:differs("route", "/a")], ["route"]))
  expect answer.row_lines()
    == [`["/home"] 4 in 1 record`, "[(absent)] 8 in 1 record", "[(folded)] 34 in 2 records"]
  expect answer.gaps == Gaps { ..needs_route, undecided: Tally {} }
}

test "grouping by a trimmed label sets apart the amounts that never had it" {
  answer = incomplete(with_routes(visits).query(group_by: ["route"]))
  expect answer.rows.map(row => (row.key[0], row.tally.amount))
    == [(:value("/a"), 17), (:value("/home"), 4), (:absent, 8), (:folded, 34)]
}

test "a kept value may still be in the overflow series" {
  var table = Totals.with_caps(2, ["shop"], own_caps: [Cap { name: "a", keep: ["1"] }])
  record_all(edit table, ["shop=n a=2", "shop=s a=1"])
  expect table.query([:equals("a", "1")]) is :incomplete(_, gaps)
    and gaps == Gaps { folded: [], needs_overflow: true, undecided: Tally.of(2) }
}

test "a listed value counts once as kept, even if it was never recorded" {
  var table = Totals.with_caps(10, own_caps: [Cap { name: "a", keep: ["x", "y", "x"], places: 1 }])
  record_all(edit table, ["a=1"])
  expect last_lines(table, 1) == "No detail was given up."
  for amount in [5, -5] { table.record(amount, pairs("a=")) }
  expect last_lines(table, 1) == `Trimmed a past 3 values, starting with "", from 0 in 2 records.`
}

test "a capped label can still be folded, and then nothing more is trimmed from it" {
  var table = Totals.with_caps(4, general_cap: 2)
  record_all(edit table, ["route=/a zone=x", "route=/b zone=x", "route=/c zone=x"])
  expect table.query([:equals("route", "/a")]) is :complete(found) and found.total.amount == 1
  record_all(edit table, ["route=/a zone=y", "route=/d zone=y", "zone=z"])
  expect table.query([:equals("route", "/a")]) is :incomplete(_, gaps)
    and gaps.undecided.amount == 31
  expect "{table.report()}" == """
    Total 63 in 6 records, using 3 of 4 series.
    Folded route at record 4, which saved 2 series.
      route had 2 values then, and is missing from 31 in 5 records.
    Trimmed route past 2 values, starting with "/c", from 4 in 1 record.
    Trimmed zone past 2 values, starting with "z", from 32 in 1 record.
    """
}

test "a label's own cap replaces the general one, and takes no place for its name" {
  var table = Totals.with_caps(10, ["shop"], name_limit: 1, general_cap: 1, own_caps: [
    Cap { name: "till", keep: ["t1"] },
  ])

  expect table.record(1, pairs("shop=n a=9 a=8")) fails ConflictingLabel { name: "a" }
  table.record(2, pairs("shop=n a=1 b=1 till=t1"))
  table.record(4, pairs("shop=s a=2 b=2 till=t2"))
  expect series_lines(table) == [
    `{a="1", shop="n", till="t1", *=*} 2 in 1 record`,
    `{shop="s", a=*, till=*, *=*} 4 in 1 record`,
  ]

  expect last_lines(table, 3) == """
    Trimmed a past 1 value, starting with "2", from 4 in 1 record.
    Trimmed till past 1 value, starting with "t2", from 4 in 1 record.
    Dropped labels past the limit of 1 name, starting with b, from 6 in 2 records.
    """
}

test "a name takes a place though its value is trimmed" {
  var table = Totals.with_caps(10, name_limit: 1, general_cap: 0)
  record_all(edit table, ["a=1", "b=1"])
  expect series_lines(table) == [`{a=*, *=*} 3 in 2 records`]
  expect last_lines(table, 2) == """
    Trimmed a past 0 values, starting with "1", from 1 in 1 record.
    Dropped labels past the limit of 1 name, starting with b, from 2 in 1 record.
    """
}

test "a record that's trimmed may also cause its label's fold" {
  var table = Totals.with_caps(3, general_cap: 2)
  record_all(edit table, ["a=1", "a=2", "a=3"])
  expect "{table.report()}" == """
    Total 7 in 3 records, using 1 of 3 series.
    Folded a at record 3, which saved 2 series.
      a had 2 values then, and is missing from 7 in 3 records.
    Trimmed a past 2 values, starting with "3", from 4 in 1 record.
    """
}

test "a record that overflows takes no place for its value" {
  var table = Totals.with_caps(3, protect: ["shop"], general_cap: 1)
  record_all(edit table, ["shop=n", "shop=s", "shop=w a=1", "shop=n a=2"])
  expect "{table.report()}" == """
    Total 15 in 4 records, using 3 of 3 series.
    Protected shop, with 2 values.
    Folded a at record 4, which saved 1 series.
      a had 1 value then, and is missing from 8 in 1 record.
    Overflowed 4 in 1 record, losing all labels, as no folding could make room.
    """
}

test "a cap may be as large as you like" {
  most = Int.max_value()
  var table = Totals.with_caps(9, [], most, most, [Cap { name: "a", keep: ["1"], places: most }])
  record_all(edit table, ["a=1 b=1", "a=2 b=2"])
  expect series_lines(table) == [`{a="1", b="1"} 1 in 1 record`, `{a="2", b="2"} 2 in 1 record`]
}

fn with_own_caps(names: [Str]) -> Totals {
  Totals.with_caps(10, protect: ["shop"], own_caps: names.map(name => Cap { name }))
}

test "a cap is refused for a protected or repeated name, and the first by name is given" {
  expect with_own_caps(["till", "till", "shop"]) fails ConflictingCap { name: "shop" }
  expect with_own_caps(["till", "till"]) fails ConflictingCap { name: "till" }
  expect with_own_caps(["shop", "bay", "aisle", "bay"]) fails ConflictingCap { name: "bay" }
  expect "{ConflictingCap { name: "shop" }}"
    == "the label shop was given a cap, but is protected or already has one"
}
