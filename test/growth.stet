// Checks that time grows in proportion to the input. It compares runs with each other, so it
// doesn't depend on how fast the machine is.
import totals { ConflictingLabel, Totals }

// One large run is compared with this many small ones, which have as much input between them.
const factor = 100

// Quadratic work would make the large run 100 times slower. Caches and a busy machine cost far
// less.
const most_slowdown = 10

fn time_of(work: fn() fails ConflictingLabel) -> Duration {
  start = Clock.monotonic()
  work()
  Clock.monotonic() - start
}

fn is_proportional(title: Str, small: Int, work: fn(Int) fails ConflictingLabel) -> Bool {
  smalls = time_of(() => {
    for _ in 0..factor { work(small) }
  })

  large = time_of(() => work(small * factor))
  Console.print("{title}: {smalls} for the small runs, {large} for the large one")
  large <= smalls * most_slowdown
}

fn customer(n: Int) -> Text { "customer-{n.zero_pad(7)}" }

// The table is full, and one more customer has overflowed.
fn with_customers(count: Int) -> Totals {
  var table = Totals.new(count + 1, protect: ["customer"])
  for n in 0..=count { table.record(1, [("customer", customer(n))]) }
  table
}

fn list_every_customer(count: Int) {
  answer = with_customers(count).query([:one_of("customer", List.filled_by(count, customer))])
  :complete(found) = answer else panic("each customer has a series")
  if found.total.count != count { panic("the total is wrong") }
}

fn main() {
  results = [is_proportional("values in a filter", 500, list_every_customer)]
  if results.has(false) { panic("a large run was out of proportion") }
}
