// Checks that time grows in proportion to the input. It compares runs with each other, so it
// doesn't depend on how fast the machine is.
import totals { Cap, Condition, ConflictingCap, ConflictingLabel, NoOwnCap, Totals }

// One large run is compared with this many small ones, which have as much input between them.
const factor = 100

// Quadratic work would make the large run 100 times slower. Caches and a busy machine cost far
// less.
const most_slowdown = 10

fn time_of(work: fn() fails ConflictingCap | ConflictingLabel | NoOwnCap) -> Duration {
  start = Clock.monotonic()
  work()
  Clock.monotonic() - start
}

fn is_proportional(
  title: Str,
  small: Int,
  work: fn(Int) fails ConflictingCap | ConflictingLabel | NoOwnCap,
) -> Bool {
  smalls = time_of(() => {
    for _ in 0..factor { work(small) }
  })

  large = time_of(() => work(small * factor))
  Console.print("{title}: {smalls} for the small runs, {large} for the large one")
  large <= smalls * most_slowdown
}

fn customer(n: Int) -> Text { "customer-{n.zero_pad(7)}" }

fn label_names(width: Int) -> List<Text> { List.filled_by(width, at => "label_{at}") }

// The table is full, and one more customer has overflowed.
fn with_customers(count: Int) -> Totals {
  var table = Totals.new(count + 1, protect: ["customer"])
  for n in 0..=count { table.record(1, [("customer", customer(n))]) }
  table
}

fn list_every_customer(count: Int) {
  answer = with_customers(count).query([:one_of("customer", List.filled_by(count, customer))])
  :complete(found) = answer else panic("each customer has a series")
  if found.total.count != count { panic("the total is wrong") }
}

fn group_by_customer(count: Int) {
  :incomplete(found, _) =
    with_customers(count).query(group_by: ["customer"]) else panic("a customer overflowed")

  if found.rows.size != count + 1 { panic("the rows are wrong") }
}

// Each filter names a customer and a zone, which may have series or have overflowed. The other
// conditions and the grouping vary, and some filters contradict themselves.
fn ask_about_each_customer(count: Int, overflowing: Int) {
  var table = Totals.with_caps(count + 1, ["zone", "customer"], own_caps: [Cap { name: "id" }])
  for n in 0..count + overflowing {
    table.record(1, [("customer", customer(n)), ("zone", "x"), ("os", "mac"), ("id", "{n}")])
  }

  further: List<(Condition, Int)> = [
    (:equals("os", "mac"), 1),
    (:present("id"), 0),
    (:one_of("zone", ["x", "y"]), 1),
    (:equals("zone", "y"), 0),
  ]

  for n in 0..count + overflowing {
    for (condition, passing) in further {
      conditions = [condition, :equals("customer", customer(n)), :equals("zone", "x")]
      match table.query(conditions, group_by: ["os", "customer", "id"].first_items(n % 4)) {
        :complete(found) | :incomplete(found, _) => if found.total.count
            != passing * Int(n < count) {
          panic("a customer's total is wrong")
        }
      }
    }
  }
}

// How a table treats its labels. A trimmed or dropped one is in doubt in every series.
type Fate = protected | kept | trimmed | dropped

// Groups 20 series by all of their labels, and then has a condition on each.
fn ask_about_every_label(width: Int, fate: Fate) {
  names = label_names(width)
  all = names.map(name => name[..])
  var table = Totals.with_caps(
    100,
    protect: ["customer"] + if fate is :protected { all } else { [] },
    name_limit: if fate is :dropped { 0 } else { width },
    general_cap: if fate is :trimmed { 0 } else { 1 },
  )

  for n in 0..20 {
    number = customer(n)
    table.record(1, all.map(name => (name, "y"[..])) + [("customer", number[..])])
  }

  is_known = fate is :protected | :kept
  for answer in [
    table.query(group_by: all),
    table.query(all.map(name => Condition.present(name))),
  ] {
    if answer.is_complete() != is_known { panic("the mark is wrong") }
  }
}

fn list_and_report(count: Int) {
  table = with_customers(count)
  if table.series().size != count + 1 { panic("the series are wrong") }
  if table.report().protected[0].values != count { panic("the report is wrong") }
}

// Each record has all of the names. The first `ids` are identifiers, and the rest never change.
fn record_ids(edit table: Totals, count: Int, names: [Text], ids: Int) {
  for n in 0..count {
    values = List.filled_by(names.size, at => "{if at < ids { n } else { 0 }}")
    table.record(1, List.filled_by(names.size, at => (names[at][..], values[at][..])))
  }
}

// Fills a table until it folds.
fn fold_ids(series: Int, width: Int, ids: Int) {
  names = label_names(width)
  var table = Totals.new(series + 1, name_limit: width)
  record_ids(edit table, series + 1, names, ids)
  if table.series().map(each => each.folded) != [names[..ids]] { panic("the fold is wrong") }
}

// Two series differ only in their region, so two ids have to be weighed against that label.
fn weigh_ids(series: Int, width: Int) {
  var table = Totals.new(series + 2, name_limit: width + 1)
  for region in ["east", "west"] { table.record(1, [("region", region)]) }
  record_ids(edit table, series, label_names(width), ids: 2)
  if table.series_count() != 3 { panic("the fold is wrong") }
}

fn fold_names(count: Int) {
  var table = Totals.new(10, name_limit: count)
  for n in 0..count { table.record(1, [("user_{n}", "y")]) }
  if table.report().folds.size < count - 10 { panic("the names weren't folded") }
}

// Every series has had its route trimmed, and the filter lists every route that's kept.
fn list_every_kept_value(count: Int) {
  keep = List.filled_by(count, n => "/page{n}")
  var table = Totals.with_caps(count + 1, ["customer"], own_caps: [Cap { name: "route", keep }])
  for n in 0..count {
    table.record(1, [("customer", customer(n)), ("route", "/junk")])
  }

  if not table.query([:one_of("route", keep)]).is_complete() { panic("the filter wasn't settled") }
}

// Each route is listed once it has been trimmed from a new series.
fn list_trimmed_values(count: Int) {
  routes = List.filled_by(count, n => "/page{n}")
  var table = Totals.with_caps(count + 1, ["customer"], own_caps: [Cap { name: "route" }])
  for n, route in routes {
    table.record(1, [("customer", customer(n)), ("route", route)])
    table.list_value("route", route)
  }

  :incomplete(_, gaps) = table.query([:one_of("route", routes)]) else panic("routes were trimmed")
  if gaps.undecided.count != count { panic("the undecided amounts are wrong") }
}

fn trim_names(count: Int) {
  own_caps = List.filled_by(count, n => Cap { name: "user_{n}" })
  var table = Totals.with_caps(2, own_caps: own_caps)
  for cap in own_caps { table.record(1, [(cap.name, "y")]) }
  if table.report().trimmed.size != count { panic("the names weren't trimmed") }
}

fn main() {
  results = [
    is_proportional("values in a filter", 500, list_every_customer),
    is_proportional("rows in an answer", 2000, group_by_customer),
    is_proportional("customers asked about", 200, count => ask_about_each_customer(count, 0)),
    is_proportional("the same with overflow", 100, count => ask_about_each_customer(count, count)),
    is_proportional("series in a listing", 2000, list_and_report),
    is_proportional("series in a fold", 1000, series => fold_ids(series, width: 3, ids: 1)),
    is_proportional("series in a joint fold", 1000, series => fold_ids(series, width: 3, ids: 2)),
    is_proportional("labels in a record", 10, width => fold_ids(100, width, ids: 1)),
    is_proportional("series with ids to weigh", 1000, series => weigh_ids(series, width: 2)),
    is_proportional("labels beside ids to weigh", 10, width => weigh_ids(100, width)),
    is_proportional("names that are folded", 500, fold_names),
    is_proportional("kept values in a filter", 500, list_every_kept_value),
    is_proportional("values listed one by one", 500, list_trimmed_values),
    is_proportional("names with their own caps", 500, trim_names),
  ]
    + Fate.all.map(fate => {
      is_proportional("{fate} labels in a query", 200, width => ask_about_every_label(width, fate))
    })

  if results.has(false) { panic("a large run was out of proportion") }
}
