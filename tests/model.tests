// Compares the package with a model that keeps every record, and works everything out from those.
import random
import totals { Answer, Breakdown, Cap, Cell, Condition, Gaps, Label, Row, Series, Tally, Totals }

type Name = a | b | c | d
type Digit = Int where 0 <= it <= 2
type SmallLimit = Int where 1 <= it <= 9
type FewNames = Int where 0 <= it <= 4  // With four, nothing is dropped.

// The values are those of the labels a to d.
data Step { amount: Int, values: [Digit?; 4] }
data Record { amount: Int, labels: List<(Text, Text)> }

data Caps { general: totals.ValueLimit? = none, own: List<Cap> = [] }

// A value that's listed once there are `at` records.
data Listing { name: Text, value: Text, at: Int }

data Model {
  limit: Int,
  protected: List<Text>,
  name_limit: Int,
  caps: Caps,
  held: List<Record> = [],
  overflowed: List<Record> = [],
  listings: List<Listing> = [],  // Their `at` counts only the held records.
  folded: List<Text> = [],
  held_at_fold: Map<Text, Int> = Map(),  // How many records were held when a label was folded.
  folds: List<totals.Fold> = [],  // Their `lost_by` is left empty, and worked out for each report.
}

fn tally_of(records: [Record]) -> Tally {
  Tally { amount: records.sum(record => i128(record.amount)), count: records.size }
}

fn Record.get(self, name: Str) -> Text? { @labels.first_where(pair => pair.0 == name)?.1 }

fn Record.without(self, names: [Text]) -> List<(Text, Text)> {
  @labels.filter(pair => not names.has(pair.0))
}

fn count_without(records: [Record], names: [Text]) -> Int {
  Set.of(records.map(record => record.without(names))).size
}

fn Model.unprotected(self) -> List<Text> {
  Name.all.map(name => Text(name.name)).filter(name => not @protected.has(name))
}

fn Model.needs_place(self, name: Str) -> Bool {
  not @protected.has(name) and @caps.own.all(cap => cap.name != name)
}

// The held records' names that need a place, in the order that they first came.
fn Model.names_seen(self) -> List<Text> {
  names = @held.flat_map(record => record.labels.map(pair => pair.0).sorted())
  Set.of(names.filter(name => @needs_place(name))).keys()
}

// The names that need a place and have none, whether or not they were recorded.
fn Model.unplaced(self) -> List<Text> {
  seen = @names_seen()
  @unprotected().filter(name => @needs_place(name) and not seen.first_items(@name_limit).has(name))
}

// The names that no series shows.
fn Model.gone(self) -> List<Text> { @folded + @unplaced() }

fn Record.has_any(self, names: [Text]) -> Bool { @labels.any(pair => names.has(pair.0)) }

// The held records that came no later than the label's fold.
fn Model.until_fold(self, name: Str) -> List<Record> {
  @held.first_items(@held_at_fold.get(name) else @held.size)
}

// Each value that's kept, and the position of the first held record that can't have it trimmed.
type Kept = Map<Text, Int>

fn is_kept(kept: Kept, value: Str, at: Int) -> Bool { kept.get(value) is some(from) and from <= at }

// Returns none if no cap applies to the label.
fn Model.kept_values(self, name: Str) -> Kept? {
  own = @caps.own.first_where(cap => cap.name == name)
  places = try (own?.places else @caps.general)
  if @protected.has(name) or @unplaced().has(name) { return none }
  var kept = Map.of(own?.keep else [], value => (value, 0)), unlisted = Set<Text>()
  for listing in @listings {
    if listing.name == name and not kept.has(listing.value) { kept[listing.value] = listing.at }
  }

  for at, record in @until_fold(name) {
    if record.get(name) is some(value) and not is_kept(kept, value, at) { unlisted.add(value) }
  }

  for value in unlisted.keys().first_items(places) { kept[value] = 0 }
  kept
}

// The held records, each without the values that aren't kept.
fn Model.filed(self) -> List<Record> {
  var records = @held
  for name in @unprotected() {
    kept = @kept_values(name) else continue
    for at, edit record in records {
      record.labels.retain(pair => pair.0 != name or is_kept(kept, pair.1, at))
    }
  }

  records
}

// For each held record, the labels of its series.
fn Model.keys(self) -> List<List<(Text, Text)>> {
  gone = @gone()
  @filed().map(record => record.without(gone))
}

fn Model.trimmed(self, name: Str) -> totals.TrimmedLabel? {
  kept = try @kept_values(name)
  var records = List<Record>()
  for at, record in @until_fold(name) {
    if record.get(name) is some(value) and not is_kept(kept, value, at) { records.push(record) }
  }

  first_value = try records.first()?.get(name)
  totals.TrimmedLabel { name, values: kept.size, first_value, lost_by: tally_of(records) }
}

// The value that each series has for a label, if it has one.
fn Model.values_in_series(self, name: Str) -> List<Text> {
  Set.of(@keys()).keys().filter_map(labels => Record { amount: 0, labels }.get(name))
}

fn Model.value_count(self, name: Str) -> Int { Set.of(@values_in_series(name)).size }

// The labels to fold, with ties broken as NOTES.md says.
fn Model.choice(self) -> List<Text> {
  filed = @filed()
  names = @unprotected().filter(name => @value_count(name) > 0)
  best = names.min_by(name => (count_without(filed, @gone() + [name]), -@value_count(name), name))
    else panic("there is nothing to fold")

  to_beat = count_without(filed, @gone() + [best])
  var needed = names.filter(name => to_beat >= @limit or @value_count(name) > @value_count(best))
  if count_without(filed, @gone() + needed) >= to_beat { return [best] }

  repeats = needed.map(name => (name, @values_in_series(name).size - @value_count(name)))
  for (name, _) in repeats.sorted_by(((name, count)) => (-count, @value_count(name), name)) {
    rest = needed.filter(other => other != name)
    if count_without(filed, @gone() + rest) < to_beat { needed = rest }
  }

  needed
}

// The model is told what the package folded. It judges that by the spec, and then by its own
// choice.
fn Model.record(edit self, record: Record, chosen: [Text]) {
  if count_without(@held + [record], @unprotected()) >= @limit {
    @overflowed.push(record)
    expect chosen.is_empty()
    return
  }

  @held.push(record)
  filed = @filed()
  before = count_without(filed, @gone())
  after = count_without(filed, @gone() + chosen)
  expect after < @limit and chosen.is_empty() == (before < @limit)
  expect chosen.all(name => @unprotected().has(name) and not @gone().has(name))
  if chosen.is_empty() { return }

  best = @unprotected().map(name => count_without(filed, @gone() + [name])).min() else before
  expect if chosen.size == 1 { after == best } else { after < best }
  for spared in chosen {
    expect count_without(filed, @gone() + chosen.filter(name => name != spared)) >= best
  }

  expect chosen == @choice()
  @folds.push(totals.Fold {
    at_record: @held.size + @overflowed.size,
    series_saved: before - after,
    labels: chosen.map(name => {
      totals.FoldedLabel { name, values: @value_count(name), lost_by: Tally {} }
    }),
  })

  @folded.extend(chosen)
  for name in chosen { @held_at_fold[name] = @held.size }
}

// Returns false if the listing is refused.
fn Model.list(edit self, listing: Listing) -> Bool {
  if @folded.has(listing.name) or @caps.own.all(cap => cap.name != listing.name) { return false }
  @listings.push(Listing { ..listing, at: @held.size })
  true
}

fn Model.report(self) -> totals.Report {
  var folds = @folds
  for edit fold in folds {
    for edit label in fold.labels {
      label.lost_by = tally_of(@held.filter(record => record.get(label.name) is not none))
    }
  }

  unplaced = @unplaced()
  totals.Report {
    limit: @limit,
    series_count: @series().size,
    grand_total: tally_of(@held + @overflowed),
    folds,
    overflow: tally_of(@overflowed),
    protected: Set.of(@protected)
      .keys()
      .sorted()
      .map(name => { totals.ProtectedLabel { name, values: @value_count(name) } }),
    name_limit: @name_limit,
    first_dropped: @names_seen().get(@name_limit),
    dropped: tally_of(@held.filter(record => record.has_any(unplaced))),
    trimmed: @unprotected().filter_map(name => @trimmed(name)),
  }
}

// The held records whose series has these labels. `keys` is what `Model.keys` returns.
fn Model.held_under(self, keys: [List<(Text, Text)>], key: [(Text, Text)]) -> List<Record> {
  List.filled_by(keys.size, at => at).filter(at => keys[at] == key).map(at => @held[at])
}

fn Model.series(self) -> List<Series> {
  (keys, unplaced) = (@keys(), @unplaced())
  var all = Set.of(keys).keys().sorted().map(key => {
    records = @held_under(keys, key)
    missing = @unprotected().filter(name => not unplaced.has(name) and key.all(p => p.0 != name))
    Series {
      key: :labels(key.map(((name, value)) => Label { name, value })),
      tally: tally_of(records),
      folded: missing.filter(name => records.any(record => record.get(name) is not none)),
      has_dropped: records.any(record => record.has_any(unplaced)),
    }
  })

  if @overflowed.size > 0 {
    all.push(Series { key: :overflow, tally: tally_of(@overflowed) })
  }

  all
}

fn Step.record(self) -> Record {
  labels = Name.all.filter_map(name => (Text(name.name), "{try @values[Int(name)]}"))
  Record { amount: @amount, labels }
}

fn list_in_both(edit table: Totals, edit model: Model, listing: Listing) {
  series = table.series()
  if model.list(listing) {
    table.list_value(listing.name, listing.value)
  } else {
    expect table.list_value(listing.name, listing.value) fails totals.NoOwnCap { name }
      and name == listing.name
  }

  expect table.series() == series and table.report() == model.report()
}

// Adds the records and the listings to both, and compares them after each.
fn run(
  limit: totals.Limit,
  protect: [Name],
  records: [Record],
  name_limit: FewNames = 4,
  caps: Caps = Caps {},
  listings: [Listing] = [],
) -> (Totals, Model) {
  names = protect.map(name => name.name)
  var table = if caps == Caps {} {
    Totals.new(limit, names, name_limit)
  } else {
    Totals.with_caps(limit, names, name_limit, caps.general, caps.own)
  }

  var model = Model { limit, protected: names.map(name => Text(name)), name_limit, caps }
  for at in 0..=records.size {
    for listing in listings.filter(each => each.at == at) {
      list_in_both(edit table, edit model, listing)
    }

    record = records.get(at) else break
    table.record(record.amount, record.labels.reversed().map(pair => (pair.0[..], pair.1[..])))

    report = table.report()
    newest = report.folds.filter(fold => fold.at_record == at + 1).flat_map(fold => fold.labels)
    model.record(record, newest.map(label => label.name))

    expect table.series() == model.series()
    expect table.series_count() == model.series().size and table.series_count() <= limit
    expect table.grand_total == tally_of(model.held + model.overflowed)
    expect report == model.report()
  }

  (table, model)
}

fn Record.meets(self, condition: Condition) -> Bool {
  match condition {
    :equals(name, value) => @labels.has((name, value))
    :differs(name, value) => not @labels.has((name, value))
    :one_of(name, values) => values.any(value => @labels.has((name, value)))
    :present(name) => @get(name) is not none
    :absent(name) => @get(name) is none
  }
}

fn Record.cell(self, name: Str) -> Cell {
  if @get(name) is some(value) { :value(value) } else { :absent }
}

// The rows that there would be with no limit.
fn true_rows(records: [Record], group_by: [Str]) -> Map<List<Cell>, Tally> {
  var groups = Map<List<Cell>, List<Record>>()
  for record in records {
    groups.get_or_insert(group_by.map(name => record.cell(name)), []).push(record)
  }

  Map.of_pairs(groups.map((key, members) => (copy key, tally_of(members))))
}

// The names that a series has lost. Those are the folded and trimmed ones that any of its amounts
// had, and all that have no place if any of its amounts had one of them.
fn Model.lost_names(self, keys: [List<(Text, Text)>], key: [(Text, Text)]) -> List<Text> {
  (alike, unplaced) = (@held_under(keys, key), @unplaced())
  @unprotected().filter(name => {
    causes = if unplaced.has(name) { unplaced } else { [name] }
    key.all(pair => pair.0 != name) and alike.any(other => other.has_any(causes))
  })
}

// Whether the condition has an answer in a series that has lost its label. Each of its values has
// to have been kept when the label was first trimmed from that series.
fn Model.settles(
  self,
  condition: Condition,
  keys: [List<(Text, Text)>],
  key: [(Text, Text)],
) -> Bool {
  if @folded.has(condition.label()) { return false }
  kept = @kept_values(condition.label()) else return false
  first = List
      .filled_by(keys.size, at => at)
      .find_where(at => keys[at] == key and @held[at].get(condition.label()) is not none)
    else panic("the series never had the label")

  match condition {
    :equals(_, value) | :differs(_, value) => is_kept(kept, value, first)
    :one_of(_, values) => values.all(value => is_kept(kept, value, first))
    :present(_) | :absent(_) => false
  }
}

// `wanted` is the lost labels that a query needs in the record's series. All dropped names count as
// one label.
fn Model.is_in_doubt(self, record: Record, wanted: [Text]) -> Bool {
  unplaced = @unplaced()
  (dropped, others) =
    (wanted.any(name => unplaced.has(name)), wanted.filter(name => not unplaced.has(name)))
  others.size + Int(dropped) > 1 or record.has_any(if dropped { unplaced } else { others })
}

// Writes out every combination of protected labels that the filter allows, and looks for each.
fn Model.rules_out_overflow(self, conditions: [Condition]) -> Bool {
  var combinations: List<List<(Text, Text)>> = [[]]
  for name in Set.of(@protected).keys().sorted() {
    relevant = conditions.filter(condition => condition.label() == name)
    if relevant.all(condition => condition is :differs(_, _) | :present(_)) { return false }

    var choices: List<List<(Text, Text)>> = [[]]
    for digit in 0..3 { choices.push([(name, "{digit}")]) }
    choices.retain(labels => relevant.all(c => Record { amount: 0, labels }.meets(c)))
    combinations = combinations.flat_map(earlier => choices.map(choice => earlier + choice))
  }

  combinations.all(labels => @held.any(record => record.without(@unprotected()) == labels))
}

// Every cell that there can be, in the order that rows have.
const cell_order: List<Cell> = [:value("0"), :value("1"), :value("2"), :absent, :folded, :overflow]

// The exact answer, with its mark and its gaps.
fn Model.answer(self, conditions: [Condition], group_by: [Str]) -> Answer {
  used = conditions.map(condition => condition.label()) + group_by
  var placed = List<(List<Cell>, Record)>(), undecided = List<Record>(), needed = Set<Text>()
  keys = @keys()
  for at, record in @held {
    lost = @lost_names(keys, keys[at])
    unknown = conditions.filter(c => lost.has(c.label()) and not @settles(c, keys, keys[at]))
    if conditions.any(c => not unknown.has(c) and not record.meets(c)) { continue }

    wanted = lost.filter(name => group_by.has(name) or unknown.any(c => c.label() == name))
    needed.extend(wanted)
    if not @is_in_doubt(record, wanted) {
      if conditions.all(c => record.meets(c)) {
        placed.push((group_by.map(name => record.cell(name)), record))
      }
    } else if unknown.size > 0 {
      undecided.push(record)
    } else {
      key = group_by.map(name => if lost.has(name) { Cell.folded } else { record.cell(name) })
      placed.push((key, record))
    }
  }

  overflowed = @overflowed.filter(_ => not @rules_out_overflow(conditions))
  if conditions.is_empty() {
    for record in overflowed { placed.push((group_by.map(_ => Cell.overflow), record)) }
  } else {
    undecided.extend(overflowed)
  }

  rows = Set.of(placed.map(pair => pair.0))
    .keys()
    .sorted_by(key => key.map(cell => cell_order.find(cell) else panic("it's not listed")))
    .map(key => Row { key, tally: tally_of(placed.filter(p => p.0 == key).map(p => p.1)) })

  found = Breakdown { total: tally_of(placed.map(pair => pair.1)), rows }
  needs_overflow = overflowed.size > 0 and used.size > 0
  if needed.is_empty() and not needs_overflow { return :complete(found) }

  folded = needed.keys().sorted()
  trimmed = folded.filter(name => not @folded.has(name) and @trimmed(name) is not none)
  dropped = folded.filter(name => @unplaced().has(name))
  :incomplete(found, Gaps {
    folded,
    needs_overflow,
    undecided: tally_of(undecided),
    trimmed,
    dropped,
  })
}

fn check_query(table: Totals, model: Model, conditions: [Condition], group_by: [Str]) {
  expect table.query(conditions, group_by) == model.answer(conditions, group_by)

  // Whatever the rules for marks are, no answer may mislead.
  passing = (model.held + model.overflowed).filter(each => conditions.all(c => each.meets(c)))
  truth = true_rows(passing, group_by)
  match table.query(conditions, group_by) {
    :complete(found) => {
      expect_rows_add_up(found)
      expect Map.of(found.rows, row => (row.key, row.tally)) == truth
    }
    :incomplete(found, gaps) => {
      expect_rows_add_up(found)
      expect found.total.count <= passing.size <= found.total.count + gaps.undecided.count
      if gaps.undecided.count == 0 { expect found.total == tally_of(passing) }
      for row in found.rows.filter(row => row.key.all(cell => cell is :value(_) | :absent)) {
        expect row.tally.count <= truth[row.key].count
      }

      // The mark has a real cause.
      used = conditions.map(condition => condition.label()) + group_by
      expect gaps.needs_overflow or gaps.folded.size > 0
      causes = model.folded
        + model.unprotected().filter(name => model.trimmed(name) is not none)
        + model.unplaced().filter(_ => model.names_seen().size > model.name_limit)
      expect gaps.folded.all(name => causes.has(name) and used.has(name))
      if gaps.needs_overflow { expect model.overflowed.size > 0 and used.size > 0 }
      expect "{gaps}".cut(',').0 == "it needs {causes_in(table.report(), gaps).join(" and ")}"
    }
  }
}

// What the report bears out as the cause of each gap.
fn causes_in(report: totals.Report, gaps: Gaps) -> List<Text> {
  var causes = gaps.folded.map(name => {
    if report.folds.any(fold => fold.labels.any(label => label.name == name)) {
      "the folded label {name}"
    } else if report.trimmed.any(label => label.name == name) {
      "the trimmed label {name}"
    } else {
      "the possibly dropped label {name}"
    }
  })

  if gaps.needs_overflow { causes.push("labels that overflowed") }
  causes
}

fn expect_rows_add_up(found: Breakdown) {
  expect found.total.amount == found.rows.sum(row => row.tally.amount)
  expect found.total.count == found.rows.sum(row => row.tally.count)
}

test "any records give the model's series" (limit: SmallLimit, protect: [Name], steps: [Step]) {
  (table, model) = run(limit, protect, steps.map(Step.record))
  for name in Name.all { check_query(table, model, [], [name.name]) }
}

test "any records give the model's series under a limit on names" (
  limit: SmallLimit,
  name_limit: FewNames,
  protect: [Name],
  steps: [Step],
) {
  (table, model) = run(limit, protect, steps.map(Step.record), name_limit)
  for name in Name.all { check_query(table, model, [], [name.name]) }
}

fn any_name(edit rng: random.Rng) -> Name { Name.all[rng.below(4)] }

fn any_step(edit rng: random.Rng) -> Step {
  var step = Step { amount: rng.below(2000) - 1000, values: [none; 4] }
  for edit value in step.values { value = Digit.of(rng.below(4)) }
  step
}

fn any_condition(edit rng: random.Rng) -> Condition {
  name = any_name(edit rng).name
  match rng.below(6) {
    0 | 1 => :equals(name, "{rng.below(3)}")
    2 => :differs(name, "{rng.below(3)}")
    3 => :one_of(name, List.filled_by(rng.below(4), _ => "{rng.below(3)}"))
    4 => :present(name)
    else => :absent(name)
  }
}

// A list may repeat a value, or have one that's never recorded.
fn any_caps(edit rng: random.Rng, protect: [Name]) -> Caps {
  general = if rng.below(4) == 0 { none } else { totals.ValueLimit.of(rng.below(3)) }
  own = Name.all.filter(name => not protect.has(name) and rng.below(3) == 0).map(name => Cap {
    name: name.name,
    keep: List.filled_by(rng.below(3), _ => "{rng.below(4)}"),
    places: rng.below(3),
  })

  Caps { general, own }
}

// Most are for labels that have their own caps, and the rest may be for any name.
fn any_listings(edit rng: random.Rng, caps: Caps, count: Size, records: Size) -> List<Listing> {
  names = Name.all.map(name => Text(name.name)) + caps.own.flat_map(cap => List.filled(4, cap.name))
  List.filled_by(count, _ => Listing {
    name: names[rng.below(names.size)],
    value: "{rng.below(4)}",
    at: rng.below(records + 1),
  })
}

// Generated lists tend to be short and alike, so this draws runs that are sure to fill the table.
fn check_busy_run(
  seed: Int,
  name_limit: FewNames,
  has_caps: Bool = false,
  listing_count: Size = 0,
) {
  var rng = random.new(seed)
  protect = List.filled_by(rng.below(3), _ => any_name(edit rng))
  caps = if has_caps { any_caps(edit rng, protect) } else { Caps {} }
  steps = List.filled_by(rng.below(25), _ => any_step(edit rng))
  listings = any_listings(edit rng, caps, listing_count, steps.size)
  records = steps.map(Step.record)
  (table, model) = run(rng.below(9) + 1, protect, records, name_limit, caps, listings)
  for _ in 0..40 {
    conditions = List.filled_by(rng.below(4), _ => any_condition(edit rng))
    check_query(
      table,
      model,
      conditions,
      List.filled_by(rng.below(3), _ => any_name(edit rng).name),
    )
  }
}

test "busy runs give the model's series and answers" { check_busy_run(each(0..300), name_limit: 4) }

test "busy runs that drop labels give the model's series and answers" {
  seed = each(300..500)
  check_busy_run(seed, name_limit: seed % 4)
}

test "busy runs with caps give the model's series and answers" {
  seed = each(500..900)
  check_busy_run(seed, name_limit: seed % 5, has_caps: true)
}

test "busy runs that list values give the model's series and answers" {
  seed = each(900..1200)
  check_busy_run(seed, name_limit: seed % 5, has_caps: true, listing_count: 1 + seed % 8)
}

// A busy run has often folded its capped labels by the end. Here a and b have their own caps and
// mostly keep them, while folds of c combine series that were trimmed at different times.
test "each listed value is settled just where it was kept before any trimming" {
  var rng = random.new(each(0..200))
  caps = Caps { own: ["a", "b"].map(name => Cap { name, places: rng.below(2) }) }
  records = List.filled_by(16, at => {
    var step = Step { amount: 1 << at, values: [none; 4] }
    for edit value in step.values[..3] { value = Digit.of(rng.below(5)) }
    step.record()
  })

  listings = any_listings(edit rng, caps, 4, records.size)
  (table, model) = run(6 + rng.below(10), [], records, caps: caps, listings: listings)
  for name in ["a", "b"] {
    for value in ["0", "1", "2"] {
      check_query(table, model, [:equals(name, value)], [])
      check_query(table, model, [:differs(name, value)], ["c"])
      check_query(table, model, [:one_of(name, [value, "{rng.below(3)}"])], [])
    }
  }
}

// With only three values, several labels seldom have more than the best one. Here each label has
// its own number of values, and some have so many that they explode.
fn check_run_with_ids(seed: Int, caps: Caps) {
  var rng = random.new(seed)
  spreads = Name.all.map(_ => [2, 3, 8, 1000][rng.below(4)])
  records = List.filled_by(20, amount => {
    is_plain = rng.below(3) == 0
    labels = Name.all.filter_map(name => {
      spread = spreads[Int(name)]
      if rng.below(8) == 0 or is_plain and spread > 3 { return none }
      (Text(name.name), "{rng.below(spread)}")
    })

    Record { amount, labels }
  })

  limit = 4 + rng.below(12)
  _ = run(limit, List.filled_by(rng.below(2), _ => any_name(edit rng)), records, caps: caps)
}

test "runs with ids give the model's folds" { check_run_with_ids(each(0..150), Caps {}) }

test "runs with capped ids give the model's folds" {
  seed = each(150..250)
  check_run_with_ids(seed, Caps { general: 2 + seed % 6 })
}

// Drawn filters seldom have an `:equals` for every protected label, as these all do.
test "filters that name one combination give the model's answers" {
  var rng = random.new(each(0..100))
  protect = List.filled_by(1 + rng.below(3), _ => any_name(edit rng))
  steps = List.filled_by(20, _ => any_step(edit rng))
  caps = any_caps(edit rng, protect)
  (table, model) = run(2 + rng.below(12), protect, steps.map(Step.record), rng.below(5), caps)
  for _ in 0..20 {
    var conditions = protect.map(name => Condition.equals(name.name, "{rng.below(3)}"))
    for _ in 0..rng.below(3) { conditions.push(any_condition(edit rng)) }
    rng.shuffle(edit conditions)
    check_query(
      table,
      model,
      conditions,
      List.filled_by(rng.below(3), _ => any_name(edit rng).name),
    )
  }
}

// The positions of the bits that are set.
fn members(bits: Int) -> List<Int> {
  List.filled_by(6, at => at).filter(at => (bits >> at) % 2 == 1)
}

// Drawn filters seldom list several choices for two protected labels, so this tries them all. Any
// of six combinations have series, and the others overflow.
test "overflow is ruled out just when every allowed combination has a series" {
  held = members(each(0..64))
  steps = (held + members(63)).map(n => {
    Step { amount: 1 << n, values: [Digit(n / 3), Digit(n % 3), none, none] }
  })

  (table, model) = run(held.size + 1, [:a, :b], steps.map(Step.record))
  for a in 0..8 {
    for b in 0..8 {
      listed = [("a", a), ("b", b)].map(((name, bits)) => {
        Condition.one_of(name, members(bits).map(digit => "{digit}"))
      })

      check_query(table, model, listed, [])
    }
  }
}
