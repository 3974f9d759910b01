// A table keeps a limited number of names, and drops the labels that have any other.
import random
import totals { Cell, ConflictingLabel, Gaps, Row, Tally, Totals }
import ./helpers { incomplete, ordinary, pairs, series_lines, with_360_ordinary }

fn ones(count: Int) -> Tally { Tally { amount: count, count } }

test "a new name in each record costs no ordinary label" {
  var table = with_360_ordinary()
  for n in 0..10_000 { table.record(1, pairs("{ordinary(n)} k{n}=1")) }
  expect table.report().folds.size == 0 and table.series_count() == 457
  expect table.report().first_dropped == "k97" and table.report().dropped == ones(9903)
  for name in ["route", "k96"] { expect table.query(group_by: [name]).is_complete() }
  expect incomplete(table.query(group_by: ["k97"])).rows
    == [Row { key: [Cell.absent], tally: ones(457) }, Row { key: [Cell.folded], tally: ones(9903) }]
}

test "a dropped label is marked in its series, in the report and in the answers that need it" {
  var table = Totals.new(10, protect: ["shop"], name_limit: 2)
  table.record(5, pairs("shop=n c=1 b=1 a=1"))
  table.record(7, pairs("shop=s a=2"))
  expect series_lines(table)
    == [`{a="1", b="1", shop="n", *=*} 5 in 1 record`, `{a="2", shop="s"} 7 in 1 record`]
  expect "{table.report()}" == """
    Total 12 in 2 records, using 2 of 10 series.
    Protected shop, with 2 values.
    Dropped labels past the limit of 2 names, starting with c, from 5 in 1 record.
    """

  expect incomplete(table.query([:equals("c", "1")])).gaps
    == Gaps { folded: ["c"], needs_overflow: false, undecided: Tally.of(5), dropped: ["c"] }
  expect incomplete(table.query(group_by: ["zzz"])).row_lines()
    == ["[(absent)] 7 in 1 record", "[(folded)] 5 in 1 record"]
  expect table.query([:equals("shop", "s"), :absent("c")]) is :complete(found)
    and found.total == Tally.of(7)
}

test "a folded name keeps its place, and a record that's refused or overflows takes none" {
  var table = Totals.new(2, protect: ["shop"], name_limit: 1)
  table.record(1, pairs("shop=n"))
  table.record(2, pairs("shop=s a=1"))
  expect table.record(16, pairs("shop=n b=1 b=2")) fails ConflictingLabel { name: "b" }
  table.record(4, pairs("shop=n c=1"))
  table.record(8, pairs("shop=n d=1"))
  expect table.record(32, pairs("shop=n e=1 e=2")) fails ConflictingLabel { name: "e" }
  expect series_lines(table) == [`{shop="n", c=*, *=*} 13 in 3 records`, "(overflow) 2 in 1 record"]
  expect "{table.report()}" == """
    Total 15 in 4 records, using 2 of 2 series.
    Protected shop, with 1 value.
    Folded c at record 3, which saved 1 series.
      c had 1 value then, and is missing from 4 in 1 record.
    Dropped labels past the limit of 1 name, starting with d, from 8 in 1 record.
    Overflowed 2 in 1 record, losing all labels, as no folding could make room.
    """
}

test "with no places, a protected name is still known, even if it was never recorded" {
  var table = Totals.new(3, protect: ["shop", "till"], name_limit: 0)
  table.record(5, pairs("shop=n b=1 a=1"))
  table.record(-5, pairs("shop=n c=1"))
  expect series_lines(table) == [`{shop="n", *=*} 0 in 2 records`]
  expect table.query([:absent("till")], ["shop"]).is_complete()
  expect "{table.report()}".ends_with("limit of 0 names, starting with a, from 0 in 2 records.")
}

test "the limit on names may be as large as you like" {
  var table = Totals.new(2, protect: ["shop"], name_limit: Int.max_value())
  table.record(1, pairs("shop=n a=1"))
  expect series_lines(table) == [`{a="1", shop="n"} 1 in 1 record`]
}

// Every name that the table holds on to, in a series or for the report.
fn remembered(table: Totals) -> Set<Text> {
  var names = Set.of(table.report().folds.flat_map(fold => fold.labels.map(label => label.name)))
  for series in table.series() {
    names.extend(series.folded)
    if series.key is :labels(labels) { names.extend(labels.map(label => label.name)) }
  }

  names
}

// The names may fit, be folded or overflow, and come alone, in bunches or beside an id.
test "however names change, a table remembers at most 100 and folds each once" (seed: Int) {
  var rng = random.new(seed)
  var table = Totals.new([2, 5, 30, 1000][rng.below(4)], protect: ["shop"])
  most_new = 1 + rng.below(4)
  for n in 0..250 {
    fresh = List.filled_by(rng.below(most_new + 1), at => "name_{n}_{at}={rng.below(2)}").join(" ")
    table.record(1, pairs("shop={rng.below(3)} id={rng.below(n + 1)} {fresh}"))
  }

  expect remembered(table).count(name => name != "shop") <= 100
  folded = table.report().folds.flat_map(fold => fold.labels.map(label => label.name))
  expect folded.size == Set.of(folded).size and table.report().folds.size <= folded.size
}
