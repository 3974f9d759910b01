// A model that keeps every record, and works everything out from those. It shares only types with
// the package. model_runs.tests compares the two.
import totals { Answer, Breakdown, Cap, Cell, Condition, Gaps, Label, Row, Series, Tally }

pub type Name = a | b | c | d

pub data Record { amount: Int, labels: List<(Text, Text)> }

pub data Caps { general: totals.ValueLimit? = none, own: List<Cap> = [] }

// A value that's listed once there are `at` records.
pub data Listing { name: Text, value: Text, at: Int }

pub data Model {
  limit: Int,
  protected: List<Text>,
  name_limit: Int,
  caps: Caps,
  held: List<Record> = [],
  overflowed: List<Record> = [],
  listings: List<Listing> = [],  // Their `at` counts only the held records.
  folded: List<Text> = [],
  held_at_fold: Map<Text, Int> = Map(),  // How many records were held when a label was folded.
  folds: List<totals.Fold> = [],  // Their `lost_by` is left empty, and worked out for each report.
}

pub fn tally_of(records: [Record]) -> Tally {
  Tally { amount: records.sum(record => i128(record.amount)), count: records.size }
}

fn Record.get(self, name: Str) -> Text? { @labels.first_where(pair => pair.0 == name)?.1 }

fn Record.without(self, names: [Text]) -> List<(Text, Text)> {
  @labels.filter(pair => not names.has(pair.0))
}

fn count_without(records: [Record], names: [Text]) -> Int {
  Set.of(records.map(record => record.without(names))).size
}

pub fn Model.unprotected(self) -> List<Text> {
  Name.all.map(name => Text(name.name)).filter(name => not @protected.has(name))
}

fn Model.needs_place(self, name: Str) -> Bool {
  not @protected.has(name) and @caps.own.all(cap => cap.name != name)
}

// The held records' names that need a place, in the order that they first came.
pub fn Model.names_seen(self) -> List<Text> {
  names = @held.flat_map(record => record.labels.map(pair => pair.0).sorted())
  Set.of(names.filter(name => @needs_place(name))).keys()
}

// The names that need a place and have none, whether or not they were recorded.
pub fn Model.unplaced(self) -> List<Text> {
  seen = @names_seen()
  @unprotected().filter(name => @needs_place(name) and not seen.first_items(@name_limit).has(name))
}

// The names that no series shows.
fn Model.gone(self) -> List<Text> { @folded + @unplaced() }

fn Record.has_any(self, names: [Text]) -> Bool { @labels.any(pair => names.has(pair.0)) }

// The held records that came no later than the label's fold.
fn Model.until_fold(self, name: Str) -> List<Record> {
  @held.first_items(@held_at_fold.get(name) else @held.size)
}

// Each value that's kept, and the position of the first held record that can't have it trimmed.
type Kept = Map<Text, Int>

fn is_kept(kept: Kept, value: Str, at: Int) -> Bool { kept.get(value) is some(from) and from <= at }

// Returns none if no cap applies to the label.
fn Model.kept_values(self, name: Str) -> Kept? {
  own = @caps.own.first_where(cap => cap.name == name)
  places = try (own?.places else @caps.general)
  if @protected.has(name) or @unplaced().has(name) { return none }
  var kept = Map.of(own?.keep else [], value => (value, 0)), unlisted = Set<Text>()
  for listing in @listings {
    if listing.name == name and not kept.has(listing.value) { kept[listing.value] = listing.at }
  }

  for at, record in @until_fold(name) {
    if record.get(name) is some(value) and not is_kept(kept, value, at) { unlisted.add(value) }
  }

  for value in unlisted.keys().first_items(places) { kept[value] = 0 }
  kept
}

// The held records, each without the values that aren't kept.
fn Model.filed(self) -> List<Record> {
  var records = @held
  for name in @unprotected() {
    kept = @kept_values(name) else continue
    for at, edit record in records {
      record.labels.retain(pair => pair.0 != name or is_kept(kept, pair.1, at))
    }
  }

  records
}

// For each held record, the labels of its series.
fn Model.keys(self) -> List<List<(Text, Text)>> {
  gone = @gone()
  @filed().map(record => record.without(gone))
}

pub fn Model.trimmed(self, name: Str) -> totals.TrimmedLabel? {
  kept = try @kept_values(name)
  var records = List<Record>()
  for at, record in @until_fold(name) {
    if record.get(name) is some(value) and not is_kept(kept, value, at) { records.push(record) }
  }

  first_value = try records.first()?.get(name)
  totals.TrimmedLabel { name, values: kept.size, first_value, lost_by: tally_of(records) }
}

// The value that each series has for a label, if it has one.
fn Model.values_in_series(self, name: Str) -> List<Text> {
  Set.of(@keys()).keys().filter_map(labels => Record { amount: 0, labels }.get(name))
}

fn Model.value_count(self, name: Str) -> Int { Set.of(@values_in_series(name)).size }

// The labels to fold, with ties broken as NOTES.md says.
fn Model.choice(self) -> List<Text> {
  filed = @filed()
  names = @unprotected().filter(name => @value_count(name) > 0)
  best = names.min_by(name => (count_without(filed, @gone() + [name]), -@value_count(name), name))
    else panic("there is nothing to fold")

  to_beat = count_without(filed, @gone() + [best])
  var needed = names.filter(name => to_beat >= @limit or @value_count(name) > @value_count(best))
  if count_without(filed, @gone() + needed) >= to_beat { return [best] }

  repeats = needed.map(name => (name, @values_in_series(name).size - @value_count(name)))
  for (name, _) in repeats.sorted_by(((name, count)) => (-count, @value_count(name), name)) {
    rest = needed.filter(other => other != name)
    if count_without(filed, @gone() + rest) < to_beat { needed = rest }
  }

  needed
}

// The model is told what the package folded. It judges that by the spec, and then by its own
// choice.
pub fn Model.record(edit self, record: Record, chosen: [Text]) {
  if count_without(@held + [record], @unprotected()) >= @limit {
    @overflowed.push(record)
    expect chosen.is_empty()
    return
  }

  @held.push(record)
  filed = @filed()
  before = count_without(filed, @gone())
  after = count_without(filed, @gone() + chosen)
  expect after < @limit and chosen.is_empty() == (before < @limit)
  expect chosen.all(name => @unprotected().has(name) and not @gone().has(name))
  if chosen.is_empty() { return }

  best = @unprotected().map(name => count_without(filed, @gone() + [name])).min() else before
  expect if chosen.size == 1 { after == best } else { after < best }
  for spared in chosen {
    expect count_without(filed, @gone() + chosen.filter(name => name != spared)) >= best
  }

  expect chosen == @choice()
  @folds.push(totals.Fold {
    at_record: @held.size + @overflowed.size,
    series_saved: before - after,
    labels: chosen.map(name => {
      totals.FoldedLabel { name, values: @value_count(name), lost_by: Tally {} }
    }),
  })

  @folded.extend(chosen)
  for name in chosen { @held_at_fold[name] = @held.size }
}

// Returns false if the listing is refused.
pub fn Model.list(edit self, listing: Listing) -> Bool {
  if @folded.has(listing.name) or @caps.own.all(cap => cap.name != listing.name) { return false }
  @listings.push(Listing { ..listing, at: @held.size })
  true
}

pub fn Model.report(self) -> totals.Report {
  var folds = @folds
  for edit fold in folds {
    for edit label in fold.labels {
      label.lost_by = tally_of(@held.filter(record => record.get(label.name) is not none))
    }
  }

  unplaced = @unplaced()
  totals.Report {
    limit: @limit,
    series_count: @series().size,
    grand_total: tally_of(@held + @overflowed),
    folds,
    overflow: tally_of(@overflowed),
    protected: Set.of(@protected)
      .keys()
      .sorted()
      .map(name => { totals.ProtectedLabel { name, values: @value_count(name) } }),
    name_limit: @name_limit,
    first_dropped: @names_seen().get(@name_limit),
    dropped: tally_of(@held.filter(record => record.has_any(unplaced))),
    trimmed: @unprotected().filter_map(name => @trimmed(name)),
  }
}

// The held records whose series has these labels. `keys` is what `Model.keys` returns.
fn Model.held_under(self, keys: [List<(Text, Text)>], key: [(Text, Text)]) -> List<Record> {
  List.filled_by(keys.size, at => at).filter(at => keys[at] == key).map(at => @held[at])
}

pub fn Model.series(self) -> List<Series> {
  (keys, unplaced) = (@keys(), @unplaced())
  var all = Set.of(keys).keys().sorted().map(key => {
    records = @held_under(keys, key)
    missing = @unprotected().filter(name => not unplaced.has(name) and key.all(p => p.0 != name))
    Series {
      key: :labels(key.map(((name, value)) => Label { name, value })),
      tally: tally_of(records),
      folded: missing.filter(name => records.any(record => record.get(name) is not none)),
      has_dropped: records.any(record => record.has_any(unplaced)),
    }
  })

  if @overflowed.size > 0 {
    all.push(Series { key: :overflow, tally: tally_of(@overflowed) })
  }

  all
}

pub fn Record.meets(self, condition: Condition) -> Bool {
  match condition {
    :equals(name, value) => @labels.has((name, value))
    :differs(name, value) => not @labels.has((name, value))
    :one_of(name, values) => values.any(value => @labels.has((name, value)))
    :present(name) => @get(name) is not none
    :absent(name) => @get(name) is none
  }
}

pub fn Record.cell(self, name: Str) -> Cell {
  if @get(name) is some(value) { :value(value) } else { :absent }
}

// The names that a series has lost. Those are the folded and trimmed ones that any of its amounts
// had, and all that have no place if any of its amounts had one of them.
fn Model.lost_names(self, keys: [List<(Text, Text)>], key: [(Text, Text)]) -> List<Text> {
  (alike, unplaced) = (@held_under(keys, key), @unplaced())
  @unprotected().filter(name => {
    causes = if unplaced.has(name) { unplaced } else { [name] }
    key.all(pair => pair.0 != name) and alike.any(other => other.has_any(causes))
  })
}

// Whether the condition has an answer in a series that has lost its label. Each of its values has
// to have been kept when the label was first trimmed from that series.
fn Model.settles(
  self,
  condition: Condition,
  keys: [List<(Text, Text)>],
  key: [(Text, Text)],
) -> Bool {
  if @folded.has(condition.label()) { return false }
  kept = @kept_values(condition.label()) else return false
  first = List
      .filled_by(keys.size, at => at)
      .find_where(at => keys[at] == key and @held[at].get(condition.label()) is not none)
    else panic("the series never had the label")

  match condition {
    :equals(_, value) | :differs(_, value) => is_kept(kept, value, first)
    :one_of(_, values) => values.all(value => is_kept(kept, value, first))
    :present(_) | :absent(_) => false
  }
}

// `wanted` is the lost labels that a query needs in the record's series. All dropped names count as
// one label.
fn Model.is_in_doubt(self, record: Record, wanted: [Text]) -> Bool {
  unplaced = @unplaced()
  (dropped, others) =
    (wanted.any(name => unplaced.has(name)), wanted.filter(name => not unplaced.has(name)))
  others.size + Int(dropped) > 1 or record.has_any(if dropped { unplaced } else { others })
}

// Writes out every combination of protected labels that the filter allows, and looks for each.
fn Model.rules_out_overflow(self, conditions: [Condition]) -> Bool {
  var combinations: List<List<(Text, Text)>> = [[]]
  for name in Set.of(@protected).keys().sorted() {
    relevant = conditions.filter(condition => condition.label() == name)
    if relevant.all(condition => condition is :differs(_, _) | :present(_)) { return false }

    var choices: List<List<(Text, Text)>> = [[]]
    for digit in 0..3 { choices.push([(name, "{digit}")]) }
    choices.retain(labels => relevant.all(c => Record { amount: 0, labels }.meets(c)))
    combinations = combinations.flat_map(earlier => choices.map(choice => earlier + choice))
  }

  combinations.all(labels => @held.any(record => record.without(@unprotected()) == labels))
}

// Every cell that there can be, in the order that rows have.
const cell_order: List<Cell> = [:value("0"), :value("1"), :value("2"), :absent, :folded, :overflow]

// The exact answer, with its mark and its gaps.
pub fn Model.answer(self, conditions: [Condition], group_by: [Str]) -> Answer {
  used = conditions.map(condition => condition.label()) + group_by
  var placed = List<(List<Cell>, Record)>(), undecided = List<Record>(), needed = Set<Text>()
  keys = @keys()
  for at, record in @held {
    lost = @lost_names(keys, keys[at])
    unknown = conditions.filter(c => lost.has(c.label()) and not @settles(c, keys, keys[at]))
    if conditions.any(c => not unknown.has(c) and not record.meets(c)) { continue }

    wanted = lost.filter(name => group_by.has(name) or unknown.any(c => c.label() == name))
    needed.extend(wanted)
    if not @is_in_doubt(record, wanted) {
      if conditions.all(c => record.meets(c)) {
        placed.push((group_by.map(name => record.cell(name)), record))
      }
    } else if unknown.size > 0 {
      undecided.push(record)
    } else {
      key = group_by.map(name => if lost.has(name) { Cell.folded } else { record.cell(name) })
      placed.push((key, record))
    }
  }

  overflowed = @overflowed.filter(_ => not @rules_out_overflow(conditions))
  if conditions.is_empty() {
    for record in overflowed { placed.push((group_by.map(_ => Cell.overflow), record)) }
  } else {
    undecided.extend(overflowed)
  }

  rows = Set.of(placed.map(pair => pair.0))
    .keys()
    .sorted_by(key => key.map(cell => cell_order.find(cell) else panic("it's not listed")))
    .map(key => Row { key, tally: tally_of(placed.filter(p => p.0 == key).map(p => p.1)) })

  found = Breakdown { total: tally_of(placed.map(pair => pair.1)), rows }
  needs_overflow = overflowed.size > 0 and used.size > 0
  if needed.is_empty() and not needs_overflow { return :complete(found) }

  folded = needed.keys().sorted()
  trimmed = folded.filter(name => not @folded.has(name) and @trimmed(name) is not none)
  dropped = folded.filter(name => @unplaced().has(name))
  :incomplete(found, Gaps {
    folded,
    needs_overflow,
    undecided: tally_of(undecided),
    trimmed,
    dropped,
  })
}
