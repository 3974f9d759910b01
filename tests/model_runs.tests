// Compares the package with its model, on generated and drawn runs.
import random
import totals { Cap, Condition }
import ./model { Caps, Name, Record }
import ./model_checks { FewNames, check_query, run }
import ./model_inputs { Digit, Step, any_caps, any_condition, any_listings, any_name, any_step }

type SmallLimit = Int where 1 <= it <= 9

test "any records give the model's series" (limit: SmallLimit, protect: [Name], steps: [Step]) {
  (table, model) = run(limit, protect, steps.map(Step.record))
  for name in Name.all { check_query(table, model, [], [name.name]) }
}

test "any records give the model's series under a limit on names" (
  limit: SmallLimit,
  name_limit: FewNames,
  protect: [Name],
  steps: [Step],
) {
  (table, model) = run(limit, protect, steps.map(Step.record), name_limit)
  for name in Name.all { check_query(table, model, [], [name.name]) }
}

// Generated lists tend to be short and alike, so this draws runs that are sure to fill the table.
fn check_busy_run(
  seed: Int,
  name_limit: FewNames,
  has_caps: Bool = false,
  listing_count: Size = 0,
) {
  var rng = random.new(seed)
  protect = List.filled_by(rng.below(3), _ => any_name(edit rng))
  caps = if has_caps { any_caps(edit rng, protect) } else { Caps {} }
  steps = List.filled_by(rng.below(25), _ => any_step(edit rng))
  listings = any_listings(edit rng, caps, listing_count, steps.size)
  records = steps.map(Step.record)
  (table, model) = run(rng.below(9) + 1, protect, records, name_limit, caps, listings)
  for _ in 0..40 {
    conditions = List.filled_by(rng.below(4), _ => any_condition(edit rng))
    check_query(
      table,
      model,
      conditions,
      List.filled_by(rng.below(3), _ => any_name(edit rng).name),
    )
  }
}

test "busy runs give the model's series and answers" { check_busy_run(each(0..300), name_limit: 4) }

test "busy runs that drop labels give the model's series and answers" {
  seed = each(300..500)
  check_busy_run(seed, name_limit: seed % 4)
}

test "busy runs with caps give the model's series and answers" {
  seed = each(500..900)
  check_busy_run(seed, name_limit: seed % 5, has_caps: true)
}

test "busy runs that list values give the model's series and answers" {
  seed = each(900..1200)
  check_busy_run(seed, name_limit: seed % 5, has_caps: true, listing_count: 1 + seed % 8)
}

// A busy run has often folded its capped labels by the end. Here a and b have their own caps and
// mostly keep them, while folds of c combine series that were trimmed at different times.
test "each listed value is settled just where it was kept before any trimming" {
  var rng = random.new(each(0..200))
  caps = Caps { own: ["a", "b"].map(name => Cap { name, places: rng.below(2) }) }
  records = List.filled_by(16, at => {
    var step = Step { amount: 1 << at, values: [none; 4] }
    for edit value in step.values[..3] { value = Digit.of(rng.below(5)) }
    step.record()
  })

  listings = any_listings(edit rng, caps, 4, records.size)
  (table, model) = run(6 + rng.below(10), [], records, caps: caps, listings: listings)
  for name in ["a", "b"] {
    for value in ["0", "1", "2"] {
      check_query(table, model, [:equals(name, value)], [])
      check_query(table, model, [:differs(name, value)], ["c"])
      check_query(table, model, [:one_of(name, [value, "{rng.below(3)}"])], [])
    }
  }
}

// With only three values, several labels seldom have more than the best one. Here each label has
// its own number of values, and some have so many that they explode.
fn check_run_with_ids(seed: Int, caps: Caps) {
  var rng = random.new(seed)
  spreads = Name.all.map(_ => [2, 3, 8, 1000][rng.below(4)])
  records = List.filled_by(20, amount => {
    is_plain = rng.below(3) == 0
    labels = Name.all.filter_map(name => {
      spread = spreads[Int(name)]
      if rng.below(8) == 0 or is_plain and spread > 3 { return none }
      (Text(name.name), "{rng.below(spread)}")
    })

    Record { amount, labels }
  })

  limit = 4 + rng.below(12)
  _ = run(limit, List.filled_by(rng.below(2), _ => any_name(edit rng)), records, caps: caps)
}

test "runs with ids give the model's folds" { check_run_with_ids(each(0..150), Caps {}) }

test "runs with capped ids give the model's folds" {
  seed = each(150..250)
  check_run_with_ids(seed, Caps { general: 2 + seed % 6 })
}

// Drawn filters seldom have an `:equals` for every protected label, as these all do.
test "filters that name one combination give the model's answers" {
  var rng = random.new(each(0..100))
  protect = List.filled_by(1 + rng.below(3), _ => any_name(edit rng))
  steps = List.filled_by(20, _ => any_step(edit rng))
  caps = any_caps(edit rng, protect)
  (table, model) = run(2 + rng.below(12), protect, steps.map(Step.record), rng.below(5), caps)
  for _ in 0..20 {
    var conditions = protect.map(name => Condition.equals(name.name, "{rng.below(3)}"))
    for _ in 0..rng.below(3) { conditions.push(any_condition(edit rng)) }
    rng.shuffle(edit conditions)
    check_query(
      table,
      model,
      conditions,
      List.filled_by(rng.below(3), _ => any_name(edit rng).name),
    )
  }
}

// The positions of the bits that are set.
fn members(bits: Int) -> List<Int> {
  List.filled_by(6, at => at).filter(at => (bits >> at) % 2 == 1)
}

// Drawn filters seldom give several choices for two protected labels, so this tries them all. Any
// of six combinations have series, and the others overflow.
test "overflow is ruled out just when every allowed combination has a series" {
  held = members(each(0..64))
  steps = (held + members(63)).map(n => {
    Step { amount: 1 << n, values: [Digit(n / 3), Digit(n % 3), none, none] }
  })

  (table, model) = run(held.size + 1, [:a, :b], steps.map(Step.record))
  for a in 0..8 {
    for b in 0..8 {
      conditions = [("a", a), ("b", b)].map(((name, bits)) => {
        Condition.one_of(name, members(bits).map(digit => "{digit}"))
      })

      check_query(table, model, conditions, [])
    }
  }
}
