// A value can be added to a label's list while the table is running.
import totals { Cap, Condition, Gaps, NoOwnCap, Tally, Totals }
import ./helpers { incomplete, last_lines, pairs, record_all, series_lines, with_routes }

test "a value that's listed after the places are gone is kept" {
  var table = with_routes(["route=/a"])
  table.list_value("route", "/pay")
  record_all(edit table, ["route=/pay", "route=/b"])
  expect series_lines(table)
    == [`{route=*} 4 in 1 record`, `{route="/a"} 1 in 1 record`, `{route="/pay"} 2 in 1 record`]
  expect last_lines(table, 1)
    == `Trimmed route past 3 values, starting with "/b", from 4 in 1 record.`
  expect table.query([:equals("route", "/pay")]) is :complete(found) and found.total == Tally.of(2)
}

test "a listed value makes no series and takes no place" {
  var table = with_routes([])
  for route in ["/pay", "/help"] { table.list_value("route", route) }
  expect table.series() == [] and last_lines(table, 1) == "No detail was given up."
  record_all(edit table, ["route=/pay", "route=/a", "route=/b"])
  expect series_lines(table).has(`{route="/a"} 2 in 1 record`)
  expect last_lines(table, 1)
    == `Trimmed route past 4 values, starting with "/b", from 4 in 1 record.`
}

test "listing a value that's already kept changes nothing" {
  var table = with_routes(["route=/a"])
  for route in ["/a", "/home", "/a"] { table.list_value("route", route) }
  record_all(edit table, ["route=/b"])
  expect last_lines(table, 1)
    == `Trimmed route past 2 values, starting with "/b", from 2 in 1 record.`

  for route in ["/a", "/home"] { table.list_value("route", route) }
  expect table.query([:one_of("route", ["/a", "/home"])]) is :complete(found)
    and found.total == Tally.of(1)
}

test "a label with no cap of its own can't list a value" {
  var table = Totals.with_caps(10, ["shop"], general_cap: 2, own_caps: [Cap { name: "route" }])
  table.record(1, pairs("shop=n zone=x"))
  (series, report) = (table.series(), table.report())
  for name in ["shop", "zone", "till"] {
    expect table.list_value(name, "y") fails NoOwnCap { name: refused } and refused == name
    expect table.series() == series and table.report() == report
  }

  var uncapped = Totals.new(10)
  expect uncapped.list_value("route", "/pay") fails NoOwnCap { name: "route" }
  expect "{NoOwnCap { name: "route" }}"
    == "the label route can't list a value, as it has no cap of its own or was folded"
}

test "a folded label can't list a value, even one that it listed before" {
  var table = Totals.with_caps(3, own_caps: [Cap { name: "route" }])
  for route in ["/a", "/b", "/c"] { table.list_value("route", route) }
  for route in ["/a", "/b", "/c"] { table.record(1, [("route", route)]) }
  expect "{table.report()}".lines()[1] == "Folded route at record 3, which saved 2 series."
  for route in ["/d", "/a"] {
    expect table.list_value("route", route) fails NoOwnCap { name: "route" }
  }
}

test "the report counts a value that's listed after its label was trimmed" {
  var table = with_routes(["route=/a", "route=/pay"])
  for route in ["/pay", "/help", "/pay"] { table.list_value("route", route) }
  expect series_lines(table) == [`{route=*} 2 in 1 record`, `{route="/a"} 1 in 1 record`]
  expect last_lines(table, 1)
    == `Trimmed route past 4 values, starting with "/pay", from 2 in 1 record.`
}

test "an answer is marked if its value may have been trimmed before it was listed" {
  var table = with_routes(["route=/a", "route=/b", "route=/pay"])
  table.list_value("route", "/pay")
  record_all(edit table, ["route=/pay", "route=/c"])
  cases: List<(Condition, Int)> = [
    (:equals("route", "/pay"), 8),
    (:differs("route", "/pay"), 1),
    (:one_of("route", ["/a", "/pay"]), 9),
  ]

  undecided = Tally { amount: 22, count: 3 }
  for (condition, total) in cases {
    answer = incomplete(table.query([condition]))
    expect answer.total.amount == total
    expect answer.gaps
      == Gaps { folded: ["route"], needs_overflow: false, undecided, trimmed: ["route"] }
  }

  expect table.query([:equals("route", "/a")]) is :complete(found) and found.total == Tally.of(1)
}

test "only the series that were trimmed before a listing are in doubt" {
  var table = Totals.with_caps(10, ["shop"], own_caps: ["route", "till"].map(name => Cap { name }))
  record_all(edit table, ["shop=n route=/pay", "shop=s till=1"])
  table.list_value("route", "/pay")
  record_all(edit table, ["shop=s route=/help", "shop=s route=/pay"])
  table.list_value("route", "/help")
  expect table.query([:equals("shop", "s"), :equals("route", "/pay")]) is :complete(found)
    and found.total == Tally.of(8)
  expect table.query([:equals("route", "/pay")]) is :incomplete(_, gaps)
    and gaps.undecided == Tally.of(1)
  expect table.query([:one_of("route", ["/help", "/pay"])]) is :incomplete(_, both)
    and both.undecided.amount == 5
}

test "a fold keeps the doubt of each series that it combines" {
  var table = Totals.with_caps(4, own_caps: [Cap { name: "route" }])
  (first, second) = each(("id=1", "id=2"), ("id=2", "id=1"))
  record_all(edit table, ["id=1", "{first} route=/pay"])
  table.list_value("route", "/pay")
  record_all(edit table, ["{second} route=/b", "id=3 route=/b", "route=/pay"])
  expect series_lines(table) == [`{id=*, route=*} 15 in 4 records`, `{route="/pay"} 16 in 1 record`]
  expect table.query([:equals("route", "/pay")]) is :incomplete(_, gaps)
    and gaps.undecided.amount == 14
}
