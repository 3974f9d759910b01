// Ids that explode together are weighed against the best single label.
import random
import totals { Cap, Tally, Totals }
import ./helpers { ordinary, pairs, recorded, series_lines, with_360_ordinary }

// Each fold's labels, the record that caused it, and the series that it saved.
fn folds(table: Totals) -> List<(List<Text>, Int, Int)> {
  table.report().folds.map(fold => {
    (fold.labels.map(label => label.name), fold.at_record, fold.series_saved)
  })
}

test "a request id and a trace id cost no ordinary label" {
  var table = with_360_ordinary()
  for n in 0..2000 {
    table.record(1, pairs("{ordinary(n)} request_id={n} trace_id={n}"))
  }

  expect folds(table) == [(["request_id", "trace_id"], 1000, 640)]
  expect table.series_count() == 360
  :complete(found) = table.query(group_by: ["route"]) else panic("the routes were lost")
  expect found.total == Tally { amount: 2360, count: 2360 }
}

test "two ids go together even if one of them would combine a series by itself" {
  var table = recorded(9, [], ["region=east", "region=west", "region=north"])
  for at, trace_id in [1, 1, 2, 3, 4, 5] { table.record(1, pairs("id={at + 1} trace={trace_id}")) }
  expect folds(table) == [(["id", "trace"], 9, 5)]
  expect series_lines(table) == [
    `{id=*, trace=*} 6 in 6 records`,
    `{region="east"} 1 in 1 record`,
    `{region="north"} 4 in 1 record`,
    `{region="west"} 2 in 1 record`,
  ]
}

test "an ordinary label with more values than the best one is spared" {
  var table = Totals.new(8)
  for at, route in ["a", "b", "c", "a", "b", "c", "a"] {
    table.record(1, pairs("id={at + 1} trace={at + 1} route={route} status=200"))
  }

  table.record(1, pairs("id=1 trace=1 route=a status=500"))
  expect folds(table) == [(["id", "trace"], 8, 4)]
  expect table.query(group_by: ["route", "status"]) is :complete(found) and found.rows.size == 4
}

test "a single label is folded if the ids together would combine no more" {
  records = [
    "id=1 trace=1 region=east",
    "id=1 trace=1 region=west",
    "id=2 trace=2 region=east",
    "id=3 trace=3 region=east zone=x",
  ]

  expect folds(recorded(4, [], records)) == [(["region"], 4, 1)]
}

test "an ordinary label still goes first if the limit leaves the ids little room" {
  var table = with_360_ordinary(limit: 500)
  for n in 0..140 {
    table.record(1, pairs("{ordinary(n)} request_id={n} trace_id={n}"))
  }

  expect folds(table) == [(["route"], 500, 342)]
}

// This doesn't look at the rule for choosing. Any label may be missing from an ordinary series, and
// the ids come before or after the ordinary labels by name.
test "with room for twice the ordinary series, only the ids are folded" (seed: Int) {
  var rng = random.new(seed)
  names: List<Str> = ["b", "d", "f", "h"]
  usual = List.filled_by(1 + rng.below(30), _ => {
    names
      .filter_map(name => if rng.below(5) > 0 { "{name}={rng.below(4)}" } else { none })
      .join(" ")
  })

  ids = ["a", "e", "z"][rng.below(3)..].map(name => Text(name))
  limit = 2 * Set.of(usual).size + 1 + rng.below(10)
  var table = Totals.new(limit, protect: names[..rng.below(3)])
  for labels in usual { table.record(1, pairs(labels)) }
  for n in 0..2 * limit {
    identifiers = ids.map(id => "{id}={n}").join(" ")
    table.record(1, pairs("{usual[rng.below(usual.size)]} {identifiers}"))
  }

  expect folds(table).map(fold => fold.0) == [ids]
  expect table.query(group_by: names) is :complete(found) and found.rows.size == Set.of(usual).size
}

// README.md's advice, at the least room that it allows. Records with all of the ids are mixed with
// records that have none, and an ordinary series may first come at any time.
test "twice the room is enough if every record has all of the ids or none" {
  var rng = random.new(each(0..300))
  names: List<Str> = ["b", "d", "f"]
  spreads = names.map(_ => [1, 2, 5, 40][rng.below(4)])
  usual = List.filled_by(1 + rng.below(25), _ => {
    List
      .filled_by(3, at => "{names[at]}={rng.below(spreads[at])}")
      .filter(_ => rng.below(5) > 0)
      .join(" ")
  })

  ids = ["a", "e", "z"][rng.below(3)..].map(name => Text(name))
  limit = 2 * Set.of(usual).size + 1
  var table = Totals.new(limit, protect: names[..rng.below(2)])
  most_without = 1 + rng.below(6)
  for n in 0..limit {
    for _ in 0..rng.below(most_without) { table.record(1, pairs(usual[rng.below(usual.size)])) }
    table.record(1, pairs("{usual[rng.below(usual.size)]} {ids.map(id => "{id}={n}").join(" ")}"))
  }

  expect folds(table).map(fold => fold.0) == [ids]
}

// Records each of 300 routes, and then goes through them in turn with the ids that `ids_of` gives.
fn with_300_routes(limit: totals.Limit, capped: [Text], ids_of: fn(Int) -> Text) -> Totals {
  var table = Totals.with_caps(limit, own_caps: capped.map(name => Cap { name }))
  for n in 0..300 { table.record(1, pairs("route={n}")) }
  for n in 0..16_000 { table.record(1, pairs("route={n % 300} {ids_of(n)}")) }
  table
}

fn sampled_ids(n: Int) -> Text {
  if n % 2 == 0 { "request_id={n} trace_id={n}" } else { "request_id={n}" }
}

test "an id that's on only some records costs an ordinary label, unless the ids have caps" {
  table = with_300_routes(800, [], sampled_ids)
  expect folds(table)[0] is (labels, 800, _) and labels == ["route"]
  expect table.series_count() == 1

  capped = with_300_routes(800, ["request_id", "trace_id"], sampled_ids)
  expect folds(capped) == [] and capped.series_count() == 300
}

test "an id for each kind of request costs an ordinary label, unless the ids have caps" {
  table = with_300_routes(3000, [], n => "id_{n % 10}={n}")
  expect folds(table)[0] is (labels, 3000, _) and labels == ["route"]

  capped = with_300_routes(3000, List.filled_by(10, kind => "id_{kind}"), n => "id_{n % 10}={n}")
  expect folds(capped) == [] and capped.series_count() == 300
}
