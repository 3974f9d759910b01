// Answers that need detail which was given up.
import totals { Cap, Condition, Gaps, Tally, Totals }
import ./helpers { complete, incomplete, pairs, record_all, recorded, series_lines }

// --- Which answers are incomplete ---

fn with_id_folded() -> Totals { recorded(3, [], ["job=web id=1", "job=web id=2", "job=db"]) }

test "a query that doesn't need the folded label is complete" {
  expect complete(with_id_folded().query([:equals("job", "web")])).total.amount == 3
  expect with_id_folded().query(group_by: ["job"]).is_complete()

  // No amount of this job ever had the label.
  expect with_id_folded().query([:equals("job", "db")], ["id"]).is_complete()
}

test "grouping by a folded label is incomplete, but leaves nothing out" {
  answer = incomplete(with_id_folded().query(group_by: ["id"]))
  expect answer.row_lines() == ["[(absent)] 4 in 1 record", "[(folded)] 3 in 2 records"]
  expect answer.gaps == Gaps { folded: ["id"], needs_overflow: false, undecided: Tally {} }
}

test "filtering by a folded label sets aside the amounts that lost it" {
  answer = incomplete(with_id_folded().query([:differs("id", "1")]))
  undecided = Tally { amount: 3, count: 2 }
  expect answer.row_lines() == ["[] 4 in 1 record"]
  expect answer.gaps == Gaps { folded: ["id"], needs_overflow: false, undecided }
}

test "lost amounts that cancel out still make an answer incomplete" {
  var table = Totals.new(2)
  table.record(5, [("id", "1")])
  table.record(-5, [("id", "2")])
  gaps = incomplete(table.query([:equals("id", "1")])).gaps
  expect "{gaps}" == "it needs the folded label id, so it may or may not include 0 in 2 records"
}

fn with_overflow() -> Totals { recorded(3, ["team"], ["team=a", "team=b", "team=c"]) }

test "the grand total is complete despite overflow" {
  expect complete(with_overflow().query([])).total.amount == 7
}

test "overflow has a row of its own when grouped, and is undecided when filtered" {
  grouped = incomplete(with_overflow().query(group_by: ["team"]))
  expect grouped.row_lines().last() == "[(overflow)] 4 in 1 record"
  expect grouped.gaps == Gaps { folded: [], needs_overflow: true, undecided: Tally {} }

  filtered = incomplete(with_overflow().query([:equals("team", "c")]))
  undecided = Tally { amount: 4, count: 1 }
  expect filtered.row_lines().is_empty()
  expect filtered.gaps == Gaps { folded: [], needs_overflow: true, undecided }
}

test "protected values that have their own series are complete despite overflow" {
  table = with_overflow()
  expect complete(table.query([:equals("team", "a")])).total.amount == 1
  expect complete(table.query([:one_of("team", ["a", "b", "a"])])).total.amount == 3
  expect complete(table.query([:one_of("team", ["b", "c"]), :differs("team", "c")])).total.amount
    == 2
  expect not table.query([:one_of("team", ["a", "c"])]).is_complete()
  expect not table.query([:absent("team")]).is_complete()
}

test "a filter that contradicts itself is complete despite overflow" {
  table = with_overflow()
  (is_a, is_c) = (Condition.equals("team", "a"), Condition.equals("team", "c"))
  for conditions in [[is_a, is_c], [is_c, is_a], [is_c, :differs("team", "c")]] {
    expect complete(table.query(conditions)).rows.is_empty()
  }

  expect incomplete(table.query([is_c])).figures() == (0, 4)
}

test "only a filter on every protected label can rule out overflow" {
  table = recorded(2, ["team", "zone"], ["team=a", "team=a zone=1"])
  expect not table.query([:equals("team", "a")]).is_complete()
  expect complete(table.query([:equals("team", "a"), :absent("zone")])).total.amount == 1
}

test "a filter that allows four combinations is incomplete if only three have series" {
  table = recorded(4, ["a", "b"], ["a=0 b=0", "a=0 b=1", "a=1 b=0", "a=1 b=1"])
  answer = incomplete(table.query([:one_of("a", ["0", "1"]), :one_of("b", ["0", "1"])]))
  expect answer.gaps == Gaps { folded: [], needs_overflow: true, undecided: Tally.of(8) }
  expect complete(table.query([:equals("a", "0"), :one_of("b", ["0", "1"])])).total.amount == 3
}

test "a filter that allows more combinations than an Int can count is incomplete" {
  names = List.filled_by(64, n => "label_{n}")
  table = recorded(1, names.map(name => name[..]), [""])
  expect not table.query(names.map(name => Condition.one_of(name, ["0", "1"]))).is_complete()
}

// --- Which amounts are in doubt ---

fn with_errors_capped(limit: totals.Limit) -> Totals {
  Totals.with_caps(limit, own_caps: [Cap { name: "error", keep: ["timeout"] }])
}

test "one trimmed record leaves a million others out of doubt" {
  var table = with_errors_capped(100)
  for _ in 0..1_000_000 { table.record(1, []) }
  table.record(1, [("error", "odd")])
  expect table.series_count() == 1
  absent = incomplete(table.query([:absent("error")]))
  expect absent.figures() == (1_000_000, 1)
  expect "{absent.gaps}"
    == "it needs the trimmed label error, so it may or may not include 1 in 1 record"
  expect incomplete(table.query([:present("error")])).figures() == (0, 1)
  expect incomplete(table.query(group_by: ["error"])).row_lines()
    == ["[(absent)] 1,000,000 in 1,000,000 records", "[(folded)] 1 in 1 record"]
}

fn with_two_lost() -> Totals {
  var table = with_errors_capped(3)
  record_all(edit table, ["", "id=1", "id=2 error=odd", "error=odd", "id=3"])
  table
}

test "each lost label of a series has its own amounts in doubt" {
  table = with_two_lost()
  expect table.report().folds.map(fold => fold.at_record) == [3]
  expect series_lines(table) == ["\{error=*, id=*} 31 in 5 records"]
  expect incomplete(table.query([:absent("id")])).figures() == (9, 22)
  expect incomplete(table.query([:absent("id"), :differs("error", "timeout")])).figures() == (9, 22)
  expect incomplete(table.query([:absent("error")])).figures() == (19, 12)
}

test "a label that a query uses twice is still one label" {
  answer = incomplete(with_two_lost().query([:differs("id", "1"), :absent("id")], ["id", "id"]))
  expect answer.row_lines() == ["[(absent), (absent)] 9 in 2 records"]
}

test "a whole series is in doubt if the query needs several of its lost labels" {
  table = with_two_lost()
  expect incomplete(table.query([:absent("id"), :absent("error")])).figures() == (0, 31)
  expect incomplete(table.query([:absent("id")], ["error"])).row_lines() == []
  expect incomplete(table.query(group_by: ["id", "error"])).row_lines()
    == ["[(folded), (folded)] 31 in 5 records"]
}

test "a query may need several lost labels, and just one in each series" {
  var table = Totals.with_caps(10, ["shop"], own_caps: [Cap { name: "a" }, Cap { name: "b" }])
  record_all(edit table, ["shop=n", "shop=n a=1", "shop=s", "shop=s b=1"])
  expect series_lines(table)
    == [`{shop="n", a=*} 3 in 2 records`, `{shop="s", b=*} 12 in 2 records`]
  expect incomplete(table.query([:absent("a"), :absent("b")])).figures() == (5, 10)
  expect incomplete(table.query(group_by: ["a", "b"])).row_lines() == [
    "[(absent), (absent)] 5 in 2 records",
    "[(absent), (folded)] 8 in 1 record",
    "[(folded), (absent)] 2 in 1 record",
  ]
}

test "a trimmed label and a dropped one are two lost labels" {
  var table = Totals.with_caps(10, name_limit: 0, own_caps: [Cap { name: "error" }])
  record_all(edit table, ["", "error=x", "a=1"])
  expect series_lines(table) == [`{error=*, *=*} 7 in 3 records`]
  expect incomplete(table.query([:absent("error")])).figures() == (5, 2)
  expect incomplete(table.query([:absent("a")])).figures() == (3, 4)
  expect incomplete(table.query([:absent("error"), :absent("a")])).figures() == (0, 7)
}

test "an empty list of choices is undecided for the amounts that lost a folded label" {
  answer = incomplete(recorded(2, [], ["id=1", "id=2", ""]).query([:one_of("id", [])]))
  expect answer.total == Tally {}
  expect answer.gaps
    == Gaps { folded: ["id"], needs_overflow: false, undecided: Tally { amount: 3, count: 2 } }
}

test "all dropped names count as one lost label" {
  var table = Totals.new(10, protect: ["shop"], name_limit: 0)
  record_all(edit table, ["shop=n", "shop=n a=1", "shop=n b=1"])
  expect incomplete(table.query([:equals("a", "1")])).figures() == (0, 6)
  expect incomplete(table.query(group_by: ["a", "b"])).row_lines()
    == ["[(absent), (absent)] 1 in 1 record", "[(folded), (folded)] 6 in 2 records"]
}

test "amounts that cancel out still have their rows, and no row is empty" {
  var table = with_errors_capped(10)
  for amount in [5, -5] { table.record(amount, [("error", "odd")]) }
  expect incomplete(table.query(group_by: ["error"])).row_lines() == ["[(folded)] 0 in 2 records"]
  for amount in [3, -3] { table.record(amount, []) }
  expect incomplete(table.query(group_by: ["error"])).row_lines()
    == ["[(absent)] 0 in 2 records", "[(folded)] 0 in 2 records"]
  expect incomplete(table.query([:absent("error")])).gaps.undecided == Tally { amount: 0, count: 2 }
}

// --- What the gaps say ---

test "gaps name every folded label that was needed, once and in order" {
  table = recorded(2, [], ["z=1 m=1 a=1 k=1", "z=2 m=2 a=2 k=2"])
  expect incomplete(table.query([:present("z")], ["m", "z", "a"])).gaps.folded == ["a", "m", "z"]
}

test "gaps explain themselves" {
  table = recorded(2, ["team"], ["team=a id=1", "team=a id=2", "team=b"])
  gaps = incomplete(table.query([:present("id")])).gaps
  expect "{gaps}"
    == "it needs the folded label id and labels that overflowed, "
      + "so it may or may not include 7 in 3 records"
}

test "a label that was only trimmed isn't called folded" {
  routes = Cap { name: "route", keep: ["/checkout"], places: 50 }
  var hits = Totals.with_caps(1000, protect: ["service"], general_cap: 20, own_caps: [routes])
  for n in 0..360 {
    hits.record(1, pairs("service=s{n % 3} route=/page{n % 20}"))
  }

  for n in 0..2000 { hits.record(1, pairs("service=s0 route=/junk{n}")) }
  hits.record(1, pairs("service=s0 route=/checkout"))
  hits.list_value("route", "/pay")
  gaps = incomplete(hits.query([:equals("route", "/pay")])).gaps
  expect "{gaps}"
    == "it needs the trimmed label route, so it may or may not include 1,970 in 1,970 records"
}

test "a label that was trimmed and then folded is called folded" {
  var table = Totals.with_caps(4, general_cap: 2)
  record_all(edit table, ["route=/a zone=x", "route=/b zone=x", "route=/c zone=x"])
  record_all(edit table, ["route=/a zone=y", "route=/d zone=y", "zone=z"])
  gaps = incomplete(table.query(group_by: ["route", "zone"])).gaps
  expect "{gaps}" == "it needs the folded label route and the trimmed label zone"
}

test "labels are in order of name, however they were lost" {
  gaps = incomplete(with_two_lost().query([:absent("id"), :absent("error")])).gaps
  expect "{gaps}"
    == "it needs the trimmed label error and the folded label id, "
      + "so it may or may not include 31 in 5 records"
}

test "a name with no place is called possibly dropped" {
  var table = Totals.new(10, protect: ["shop"], name_limit: 0)
  record_all(edit table, ["shop=n", "shop=n a=1", "shop=n b=1"])
  gaps = incomplete(table.query(group_by: ["a", "b"])).gaps
  expect "{gaps}" == "it needs the possibly dropped label a and the possibly dropped label b"
}

test "one answer may have every kind of gap" {
  var table = Totals.with_caps(2, ["shop"], name_limit: 1, own_caps: [Cap { name: "t" }])
  record_all(edit table, ["shop=n f=1", "shop=n f=2 t=1", "shop=n x=1", "shop=s"])
  answer = incomplete(table.query(group_by: ["x", "t", "f"]))
  expect answer.row_lines() == [
    "[(folded), (folded), (folded)] 7 in 3 records",
    "[(overflow), (overflow), (overflow)] 8 in 1 record",
  ]

  expect "{answer.gaps}"
    == "it needs the folded label f and the trimmed label t and the possibly dropped label x "
      + "and labels that overflowed"
}
