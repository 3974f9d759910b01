// Runs the package at the size that it's for: ten million request ids, a large table that's full,
// a million names, a million values under a cap, 100,000 values that are listed one by one, and
// a query for each of 200,000 customers.
import totals { Cap, ConflictingCap, ConflictingLabel, NoOwnCap, Tally, Totals }

const routes = ["/", "/a", "/b", "/c", "/d", "/e", "/f", "/g", "/h", "/i"]

fn ten_million_request_ids() {
  var table = Totals.new(1000, protect: ["service"])
  for n in 0..10_000_000 {
    table.record(n, [("service", "web"), ("route", routes[n % 10]), ("request_id", "{n}")])
  }

  if table.grand_total.amount != 49_999_995_000_000 { panic("the grand total is wrong") }
  :complete(by_route) = table.query(group_by: ["route"]) else panic("the routes were lost")
  if by_route.rows.size != 10 or by_route.total != table.grand_total { panic("the rows are wrong") }
}

// An amount that overflows mustn't set off a search for a label to fold, or this would take hours.
fn overflow_from_a_large_table() {
  var table = Totals.new(200_001, protect: ["customer"])
  for n in 0..2_000_000 {
    table.record(1, [("customer", "{n / 2}"), ("request_id", "{n}"), ("trace_id", "t{n}")])
  }

  if table.overflow.amount != 1_600_000 { panic("the overflow is wrong") }
  if table.series().size != 200_001 { panic("the table isn't full") }
  if table.query(group_by: ["customer"]).is_complete() { panic("the overflow wasn't marked") }
  if table.report().folds.size != 1 { panic("the two ids weren't folded together") }
}

// A name that finds no place mustn't cost a fold, or this would take hours.
fn a_million_names() {
  var table = Totals.new(100_000)
  for n in 0..1_000_000 { table.record(1, [("name_{n}", "1")]) }
  report = table.report()
  if report.folds.size != 0 or report.series_count != 101 { panic("the series are wrong") }
  if report.dropped.count != 999_900 { panic("the dropped records are wrong") }
}

fn a_million_capped_values() {
  var table = Totals.with_caps(100_000, general_cap: 50_000)
  for n in 0..1_000_000 { table.record(1, [("id", "{n}")]) }
  report = table.report()
  if report.folds.size != 0 or report.series_count != 50_001 { panic("the series are wrong") }
  trimmed = report.trimmed.map(label => (label.name, label.lost_by.count))
  if trimmed != [("id", 950_000)] { panic("the trimmed records are wrong") }
}

fn many_listed_values() {
  var table = Totals.with_caps(200_000, own_caps: [Cap { name: "id" }])
  for n in 0..100_000 {
    table.list_value("id", "{n}")
    table.record(1, [("id", "{n}")])
  }

  expected = "Total 100,000 in 100,000 records, using 100,000 of 200,000 series."
  if "{table.report()}" != "{expected}\nNo detail was given up." { panic("the report is wrong") }
}

// This takes under a second. If each query visited every series, it would take an hour.
fn ask_about_each_customer() {
  var table = Totals.new(200_001, protect: ["customer"])
  for n in 0..200_010 { table.record(1, [("customer", "{n}")]) }
  start = Clock.monotonic()
  for n in 0..200_010 {
    is_right = match table.query([:equals("customer", "{n}")]) {
      :complete(found) => n < 200_000 and found.total == Tally.of(1)
      :incomplete(found, gaps) => n >= 200_000
        and found.total.is_empty()
        and gaps.undecided == Tally { amount: 10, count: 10 }
    }

    if not is_right { panic("a customer's answer is wrong") }
    if Clock.monotonic() - start > 20s { panic("asking about each customer takes too long") }
  }
}

fn timed(title: Str, work: fn() fails ConflictingCap | ConflictingLabel | NoOwnCap) {
  start = Clock.monotonic()
  work()
  Console.print("{title}: {Clock.monotonic() - start}")
}

fn main() {
  timed("request ids", ten_million_request_ids)
  timed("overflow", overflow_from_a_large_table)
  timed("names", a_million_names)
  timed("capped values", a_million_capped_values)
  timed("listed values", many_listed_values)
  timed("each customer", ask_about_each_customer)
}
