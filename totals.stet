// Keeps totals by combinations of labels, within a fixed number of series.

pub module

import ./src/answer
import ./src/caps { Caps }
import ./src/exact
import ./src/filter
import ./src/judge
import ./src/labels { Labels }
import ./src/places { Places }
import ./src/query { Query }
import ./src/reach
import ./src/report
import ./src/series
import ./src/store { Store }
import ./src/tally
import ./src/truth { Figure, Record, Split }

pub type Answer = answer.Answer
pub type Breakdown = answer.Breakdown
pub type Cap = caps.Cap
pub type Cell = filter.Cell
pub type Condition = filter.Condition
pub type ConflictingCap = caps.ConflictingCap
pub type ConflictingLabel = labels.ConflictingLabel
pub type Fold = report.Fold
pub type FoldedLabel = report.FoldedLabel
pub type Gaps = answer.Gaps
pub type Label = labels.Label
pub type NoOwnCap = caps.NoOwnCap
pub type ProtectedLabel = report.ProtectedLabel
pub type Report = report.Report
pub type Row = answer.Row
pub type Series = series.Series
pub type SeriesKey = series.SeriesKey
pub type Tally = tally.Tally
pub type TrimmedLabel = report.TrimmedLabel

// The most series that there may be. One of them is set aside for overflow.
pub type Limit = Int where it >= 1

// The most names that there may be, apart from those that are protected or have their own caps.
pub type NameLimit = places.PlaceCount

// How many values a label may keep, apart from any that are listed.
pub type ValueLimit = places.PlaceCount

const default_name_limit = 100

pub type Totals {
  pub readonly limit: Limit,
  pub readonly name_limit: NameLimit,
  pub readonly grand_total: Tally = Tally {},
  pub readonly overflow: Tally = Tally {},
  protected_names: Set<Text>,
  store: Store,
  reserved: ProofOnly<Set<Text>>,                      // The names that need no place.
  recorded: ProofOnly<List<Record>> = proof_only([]),  // Every amount so far, with all its labels.
  overflowed: ProofOnly<List<Record>> = proof_only([]),
}
  claim @grand_total.amount == @store.amount() + @overflow.amount
  claim @store.size < @limit
  claim @overflow.count > 0 or @overflow == Tally {}
  claim truth.adds_up_to(@recorded, @grand_total) and truth.adds_up_to(@overflowed, @overflow)
  claim @store.is_faithful() and @store.history_is_whole()
  claim @store.spares_the_rest() and @store.is_within_caps()

  // No series has lost a protected label, or holds one where folding could reach it.
  claim every name in @protected_names { not @store.puts_at_risk(name) }

  // Every name that's protected or has its own cap has a place, and no more than `name_limit`
  // others do.
  claim every name: Text {
    @reserved.has(name)
      == (@protected_names.has(name) or @store.caps.own.any(cap => cap.name == name))
  }

  claim every name in @reserved { @store.places.holders.has(name) }
  claim @store.places.holders.size + @store.places.free == @reserved.size + @name_limit

  // However you pick them out, each record is in one series or has overflowed.
  claim every figure: Figure {
    figure.over(@recorded) == @store.measure(figure) + figure.over(@overflowed)
  }

  // A family is never removed, and none is added once something has overflowed, so no amount of a
  // family is in the overflow series.
  claim @overflowed.size == 0 or @store.families.size >= @limit - 1
  claim every record in @overflowed {
    labels.in_order(record.labels)
      and not @store.families.has(truth.protected_of(record.labels, @protected_names))
  }

  claim every protected, _ in @store.families {
    labels.in_order(protected) and every label in protected { @protected_names.has(label.name) }
  }

// The labels that are named in `protect` are never folded or dropped. Of other names, the first
// `name_limit` to be recorded are kept, and labels with any more are dropped.
pub fn Totals.new(
  limit: Limit,
  protect: [Str] = [],
  name_limit: NameLimit = default_name_limit,
) -> Totals {
  claim result.limit == limit and result.grand_total == Tally {} and result.series_count() == 0
  claim result.recorded.size == 0
  claim result.name_limit == name_limit
    and result.store.dropped == Tally {}
    and result.store.trimmed.is_empty()
  claim every name: Text { result.protected_names.has(name) == protect.has(name) }
  claim result.store.caps.general is none and result.store.caps.own.size == 0

  empty_table(limit, protect, name_limit, none, [])
}

// Starts a table that trims a label from an amount if its value isn't kept. Each unprotected label
// keeps its first `general_cap` values, unless it has a cap of its own. This is apart from `new`
// so that a program with no caps has no failure to handle.
pub fn Totals.with_caps(
  limit: Limit,
  protect: [Str] = [],
  name_limit: NameLimit = default_name_limit,
  general_cap: ValueLimit? = none,
  own_caps: [Cap] = [],
) -> Totals fails ConflictingCap {
  claim fails == caps.has_conflict(own_caps, protect)
  claim if succeeds {
    result.limit == limit
      and result.name_limit == name_limit
      and result.recorded.size == 0
      and result.store.dropped == Tally {}
      and result.store.trimmed.is_empty()
      and result.store.caps.general == general_cap
      and result.store.caps.own == own_caps
      and every name: Text { result.protected_names.has(name) == protect.has(name) }
  }

  caps.refuse_conflicts(own_caps, protect)
  empty_table(limit, protect, name_limit, general_cap, own_caps)
}

// Adds an amount under some labels, which are names and values in any order. A call that fails
// changes nothing.
pub fn Totals.record(edit self, amount: Int, pairs: [(Str, Str)]) fails ConflictingLabel {
  claim fails == labels.has_conflict(pairs)
  claim if succeeds { @grand_total.amount == old @grand_total.amount + amount }
  claim if fails { identical(self, old self) }
  claim @limit == old @limit and identical(@protected_names, old @protected_names)
  claim @name_limit == old @name_limit and @store.caps.follows(old @store.caps)

  // Nothing is folded while there's a series to spare.
  claim if old @store.size < @limit - 1 {
    every name: Text { @store.is_folded(name) == (old @store).is_folded(name) }
  }

  // The amount is filed under all of its labels that aren't counted as dropped or trimmed.
  claim if labels.from_pairs(pairs) returns given {
    @recorded
        == old @recorded + [Record { amount, labels: given, listings: old @store.caps.listings }]
      and @credits(old self, amount, given)
      and @places_names(old self, amount, given)
      and @counts_trims(old self, amount, given)
  }

  @add(amount, labels.from_pairs(pairs))
}

// Adds a value to the list of a label that has its own cap and hasn't been folded, so that no later
// record has it trimmed. What was trimmed before stays where it is. A call that fails changes
// nothing, and nor does one for a value that's already kept.
pub fn Totals.list_value(edit self, name: Str, value: Str) fails NoOwnCap {
  spec has_own_cap = (old @store.caps.own).any(cap => cap.name == name)

  claim fails == (not has_own_cap or (old @store).is_folded(name))
  claim if fails or (old @store.caps).keeps(name, value) {
    identical(self, old self)
  } else {
    @store.caps.adds_to_list(old @store.caps, name, value)
  }

  // No amount moves, nothing is folded, and it doesn't count as a record.
  claim identical(self, Totals { ..old self, store: @store }) and @store.has_amounts_of(old @store)

  @store.list_value(name, value)
}

// The overflow series counts once something has gone to it.
pub fn Totals.series_count(self) -> Int {
  claim result <= @limit

  @store.size + Int(not @overflow.is_empty())
}

// Returns every series in order of its labels, and then the overflow series if it's in use.
pub fn Totals.series(self) -> List<Series> {
  claim result.size == @series_count() and result.size <= @limit
  claim result.sum(each => each.tally.amount) == @grand_total.amount

  var all = @store.series()
  if not @overflow.is_empty() { all.push(Series { key: :overflow, tally: @overflow }) }
  all
}

// Adds up the amounts that meet all of the conditions, with a row for each combination of the
// labels in `group_by`.
pub fn Totals.query(self, conditions: [Condition] = [], group_by: [Str] = []) -> Answer {
  // An answer that isn't marked is the one that you'd get from all of the records, with no limit.
  claim if result is :complete(found) { exact.is_exact(found, @recorded, conditions, group_by) }

  // Even if it's marked, every amount in a row belongs there, and every amount that passes the
  // filter is in one row or is undecided.
  claim any split: Split {
    exact.is_honest(result, split, @recorded, conditions, group_by)
  }

  // The gaps name just the lost labels that it needed, in order, and no mark is without a cause.
  claim every name: Text {
    query.names_lost(result, name) == any protected, members in @store.families {
      judge.misses(conditions, group_by, @store.caps, @store.places, protected, members, name)
    }
  }

  claim if result is :incomplete(_, gaps) {
    gaps.folded.strictly_sorted((a, b) => a < b)
      and if gaps.needs_overflow { @overflow.count > 0 } else { gaps.folded.size > 0 }
  }

  // They say how each was lost, and blame no fold or trim that never happened.
  claim if result is :incomplete(_, gaps) {
    every name in gaps.folded {
      gaps.trimmed.has(name) == (@store.trimmed.has(name) and not @store.is_folded(name))
        and gaps.dropped.has(name) == not @store.places.holders.has(name)
        and @store.is_folded(name) == not (gaps.trimmed.has(name) or gaps.dropped.has(name))
    }
  }

  var pending = Query.new(conditions, group_by, @store.caps)
  pending.add_store(@store, @protected_names)
  if not @overflow.is_empty()
      and not reach.rules_out_overflow(conditions, @protected_names, @store.families) {
    pending.add_overflow(@overflow, @overflowed)
  } else {
    prove every figure: Figure {
      if figure.conditions == conditions { figure.over(@overflowed) == 0 }
    } by {
      truth.none_pass(figure, @overflowed)
    }
  }

  answer = pending.answer(@store)
  spec split = Split { shares: pending.sums.shares }
  prove exact.is_honest(answer, split, @recorded, conditions, group_by)
  if answer is :complete(found) {
    proof exact.honesty_suffices(found, split, @recorded, conditions, group_by)
  }

  answer
}

// Says which labels were folded and when, and what was trimmed, dropped or overflowed. It prints as
// a few lines of English.
pub fn Totals.report(self) -> Report {
  claim every name: Text {
    if @store.is_folded(name) { report.names_label(result.folds, name) }
  }

  claim every name: Text {
    if @store.has_lost(name) {
      @store.is_folded(name) or any label in result.trimmed { label.name == name }
    }
  }

  claim truth.adds_up_to(@overflowed, result.overflow)
    and truth.adds_up_to(@recorded, result.grand_total)
  claim result.dropped == @store.dropped
  claim is_permutation(result.trimmed, @store.trimmed.values())

  protected = @protected_names.keys().sorted().map(name => {
    values = @store.families.filter_map((key, _) => Text(try labels.value_of(key, name)))
    ProtectedLabel { name, values: Set.of(values).size }
  })

  Report {
    limit: @limit,
    series_count: @series_count(),
    grand_total: @grand_total,
    folds: @store.folds(),
    overflow: @overflow,
    protected,
    name_limit: @name_limit,
    first_dropped: @store.first_dropped,
    dropped: @store.dropped,
    trimmed: @store.trimmed.values().sorted_by(label => label.name),
  }
}

fn empty_table(
  limit: Limit,
  protect: [Str],
  name_limit: NameLimit,
  general_cap: ValueLimit?,
  own_caps: [Cap],
) -> Totals {
  proved require own_caps.all_distinct(cap => cap.name)

  protected_names = Set.of(protect.map(name => Text(name)))
  reserved = protected_names.union(Set.of(own_caps.map(cap => cap.name)))
  Totals {
    limit,
    name_limit,
    protected_names,
    store: Store.new(Places.new(name_limit, reserved), Caps.new(general_cap, own_caps)),
    reserved: proof_only(reserved),
  }
}

fn Totals.add(edit self, amount: Int, take given: Labels) {
  proved require labels.in_order(given)
  claim @grand_total.amount == old @grand_total.amount + amount
  claim @credits(old self, amount, old given)
  claim @places_names(old self, amount, old given)
  claim @counts_trims(old self, amount, old given)
  claim @store.caps.follows(old @store.caps)
  claim if old @store.size < @limit - 1 {
    every name: Text { @store.is_folded(name) == (old @store).is_folded(name) }
  }

  claim @recorded
    == old @recorded + [Record { amount, labels: old given, listings: old @store.caps.listings }]

  spec record = Record { amount, labels: given, listings: @store.caps.listings }
  tally = Tally.of(amount)
  protected = given.filter(label => @protected_names.has(label.name))
  if @can_hold(protected) {
    capacity = @capacity()
    others = given.into_filtered(label => not @protected_names.has(label.name))

    // The new series goes in first, so that it counts when the label to fold is chosen.
    @store.add(protected, others, tally, proof_only(record))
    @store.shrink_to(capacity, at_record: @grand_total.count + 1)
  } else {
    @overflow.add(tally)
    @overflowed = proof_only(@overflowed + [record])
  }

  // This step saves a long search.
  prove @store.amount() + @overflow.amount == old @grand_total.amount + amount
  @grand_total.add(tally)
  @recorded = proof_only(@recorded + [record])
}

// Folding can bring a family down to one series but no further, so it can make room for anything
// but one family too many.
fn Totals.can_hold(self, protected: Labels) -> Bool {
  @store.families.size < @capacity() or @store.families.has(protected)
}

// How many series there may be, apart from the overflow series.
fn Totals.capacity(self) -> Int { @limit - 1 }

// --- Terms for claims ---

// Whatever is folded, the amount goes to its own protected labels, and no other amount moves. It
// overflows just if those are one combination too many, and then no detail is given up for it.
spec fn Totals.credits(self, before: Totals, amount: Int, given: Labels) -> Bool {
  own = truth.protected_of(given, before.protected_names)
  if not before.store.families.has(own) and before.store.families.size >= before.limit - 1 {
    return @overflow.amount == before.overflow.amount + amount and identical(@store, before.store)
  }

  @overflow == before.overflow and every key: Labels {
    @store.amount_under(key) == before.store.amount_under(key) + if key == own { amount } else { 0 }
  }
}

// Only a record's own names take places. Unless it overflows, which changes nothing in the store,
// it counts as having had a label dropped just if one of them is left without a place.
spec fn Totals.places_names(self, before: Totals, amount: Int, given: Labels) -> Bool {
  @store.places.follows(before.store.places)
    and (every name in @store.places.holders {
      before.store.places.holders.has(name) or labels.has_name(given, name)
    })
    and (@overflow != before.overflow or @store.counts_drops(before.store, Tally.of(amount), given))
}

// Unless it overflows, a record counts for each unprotected label that's trimmed from it.
spec fn Totals.counts_trims(self, before: Totals, amount: Int, given: Labels) -> Bool {
  others = given.filter(label => not before.protected_names.has(label.name))
  @overflow != before.overflow or @store.counts_trims(before.store, Tally.of(amount), others)
}
