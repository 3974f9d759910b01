// Ids that explode together are weighed against the best single label.
import random
import totals { Cap, Tally, Totals }
import ./helpers { complete, ordinary, pairs, recorded, series_lines, with_360_ordinary }

// Each fold's labels, the record that caused it, and the series that it saved.
fn folds(table: Totals) -> List<(List<Text>, Int, Int)> {
  table.report().folds.map(fold => {
    (fold.labels.map(label => label.name), fold.at_record, fold.series_saved)
  })
}

test "a request id and a trace id cost no ordinary label" {
  var table = with_360_ordinary()
  for n in 0..2000 {
    table.record(1, pairs("{ordinary(n)} request_id={n} trace_id={n}"))
  }

  expect folds(table) == [(["request_id", "trace_id"], 1000, 640)]
  expect table.series_count() == 360
  :complete(found) = table.query(group_by: ["route"]) else panic("the routes were lost")
  expect found.total == Tally { amount: 2360, count: 2360 }
}

test "two ids go together even if one of them would combine a series by itself" {
  var table = recorded(9, [], ["region=east", "region=west", "region=north"])
  for at, trace_id in [1, 1, 2, 3, 4, 5] { table.record(1, pairs("id={at + 1} trace={trace_id}")) }
  expect folds(table) == [(["id", "trace"], 9, 5)]
  expect series_lines(table) == [
    `{id=*, trace=*} 6 in 6 records`,
    `{region="east"} 1 in 1 record`,
    `{region="north"} 4 in 1 record`,
    `{region="west"} 2 in 1 record`,
  ]
}

test "an ordinary label with more values than the best one is spared" {
  var table = Totals.new(8)
  for at, route in ["a", "b", "c", "a", "b", "c", "a"] {
    table.record(1, pairs("id={at + 1} trace={at + 1} route={route} status=200"))
  }

  table.record(1, pairs("id=1 trace=1 route=a status=500"))
  expect folds(table) == [(["id", "trace"], 8, 4)]
  expect table.query(group_by: ["route", "status"]) is :complete(found) and found.rows.size == 4
}

test "a single label is folded if the ids together would combine no more" {
  records = [
    "id=1 trace=1 region=east",
    "id=1 trace=1 region=west",
    "id=2 trace=2 region=east",
    "id=3 trace=3 region=east zone=x",
  ]

  expect folds(recorded(4, [], records)) == [(["region"], 4, 1)]
}

test "an ordinary label still goes first if the limit leaves the ids little room" {
  var table = with_360_ordinary(limit: 500)
  for n in 0..140 {
    table.record(1, pairs("{ordinary(n)} request_id={n} trace_id={n}"))
  }

  expect folds(table) == [(["route"], 500, 342)]
}

// The next two tests check README.md's advice on room, and don't look at the rule for choosing.
// The ids come before or after the ordinary labels by name.
const usual_names: List<Str> = ["b", "d", "f", "h"]

// A table with room for more than twice the ordinary series, whose labels are in `usual`.
data Roomy { table: Totals, usual: List<Text>, ids: List<Text> }

// `spreads` says how many values each ordinary label has. Any of them may be missing from a series,
// and all but the last two may be protected.
fn any_roomy(edit rng: random.Rng, spreads: [Int], spare: Size) -> Roomy {
  usual = List.filled_by(1 + rng.below(30), _ => {
    labels = List.filled_by(spreads.size, at => "{usual_names[at]}={rng.below(spreads[at])}")
    labels.filter(_ => rng.below(5) > 0).join(" ")
  })

  limit = 2 * Set.of(usual).size + 1 + spare
  table = Totals.new(limit, protect: usual_names[..rng.below(spreads.size - 1)])
  Roomy { table, usual, ids: ["a", "e", "z"][rng.below(3)..].map(name => Text(name)) }
}

// Records in one of the ordinary series, with this value for every id, or else with no ids.
fn Roomy.record_any(edit self, edit rng: random.Rng, id: Int?) {
  ids = @ids.filter_map(name => "{name}={try id}").join(" ")
  @table.record(1, pairs("{@usual[rng.below(@usual.size)]} {ids}"))
}

test "with room for twice the ordinary series, only the ids are folded" (seed: Int) {
  var rng = random.new(seed)
  spare = rng.below(10)
  var run = any_roomy(edit rng, [4, 4, 4, 4], spare)
  for labels in run.usual { run.table.record(1, pairs(labels)) }
  for n in 0..2 * run.table.limit { run.record_any(edit rng, n) }
  expect folds(run.table).map(fold => fold.0) == [run.ids]
  expect complete(run.table.query(group_by: usual_names)).rows.size == Set.of(run.usual).size
}

// This has the least room that's allowed, and an ordinary series may first come at any time.
test "twice the room is enough if every record has all of the ids or none" {
  var rng = random.new(each(0..300))
  spreads = List.filled_by(3, _ => [1, 2, 5, 40][rng.below(4)])
  var run = any_roomy(edit rng, spreads, spare: 0)
  most_without = 1 + rng.below(6)
  for n in 0..run.table.limit {
    for _ in 0..rng.below(most_without) { run.record_any(edit rng, none) }
    run.record_any(edit rng, n)
  }

  expect folds(run.table).map(fold => fold.0) == [run.ids]
}

// Records each of 300 routes, and then goes through them in turn with the ids that `ids_of` gives.
fn with_300_routes(limit: totals.Limit, capped: [Text], ids_of: fn(Int) -> Text) -> Totals {
  var table = Totals.with_caps(limit, own_caps: capped.map(name => Cap { name }))
  for n in 0..300 { table.record(1, pairs("route={n}")) }
  for n in 0..16_000 { table.record(1, pairs("route={n % 300} {ids_of(n)}")) }
  table
}

fn sampled_ids(n: Int) -> Text {
  if n % 2 == 0 { "request_id={n} trace_id={n}" } else { "request_id={n}" }
}

test "an id that's on only some records costs an ordinary label, unless the ids have caps" {
  table = with_300_routes(800, [], sampled_ids)
  expect folds(table)[0] is (labels, 800, _) and labels == ["route"]
  expect table.series_count() == 1

  capped = with_300_routes(800, ["request_id", "trace_id"], sampled_ids)
  expect folds(capped) == [] and capped.series_count() == 300
}

test "an id for each kind of request costs an ordinary label, unless the ids have caps" {
  table = with_300_routes(3000, [], n => "id_{n % 10}={n}")
  expect folds(table)[0] is (labels, 3000, _) and labels == ["route"]

  capped = with_300_routes(3000, List.filled_by(10, kind => "id_{kind}"), n => "id_{n % 10}={n}")
  expect folds(capped) == [] and capped.series_count() == 300
}
