// Filters and groups series, and keeps track of what the answer couldn't know.
part proofs/query

import ./answer { Answer, Gaps }
import ./caps { Caps }
import ./entry { Entry, Losses, doubts_enough }
import ./exact
import ./family { Family }
import ./filter { Cell, Check, Condition }
import ./labels { Label }
import ./places { Places }
import ./store { Store }
import ./sums { Sums }
import ./tally { Tally }
import ./truth { Figure, Record }

// Builds an answer from the series, which are offered to it one at a time.
pub type Query {
  pub readonly conditions: [Condition],
  pub readonly group_by: [Str],
  pub readonly caps: ProofOnly<Caps>,
  checks: List<Check>,
  pub readonly sums: Sums = Sums.new(),
  pub readonly lost: Set<Text> = Set(),  // The lost labels that it has needed.
  pub readonly needs_overflow: Bool = false,
}
  claim @checks.size == @conditions.size
  claim every at, check in @checks { check.condition == @conditions[at] }
  claim every check in @checks {
    every losses: Losses {
      check.is_settled(losses) == truth.is_settled(check.condition, @caps, losses)
    }
  }

// Its figures are those of its shares, which are true, and are certain until a label is found
// missing.
pub spec fn Query.is_sound(self) -> Bool {
  opaque

  every share in @sums.shares {
    share.is_true(@conditions, @group_by) and (share.is_certain() or @has_gaps())
  }
}

fn Query.has_gaps(self) -> Bool { @needs_overflow or not @lost.is_empty() }

spec fn Query.asks_as(self, before: Query) -> Bool {
  @conditions == before.conditions
    and @group_by == before.group_by
    and identical(@caps, before.caps)
}

// Whether the query needs to know the label, in a series that has lost it.
pub spec fn asks_about(
  conditions: [Condition],
  group_by: [Str],
  caps: Caps,
  losses: Losses,
  name: Str,
) -> Bool {
  group_by.has(name) or any condition in conditions {
    condition.label() == name and not truth.is_settled(condition, caps, losses)
  }
}

// Whether a series that could pass the filter has lost this label, and the query needs it there.
pub spec fn misses(
  conditions: [Condition],
  group_by: [Str],
  caps: Caps,
  places: Places,
  protected: [Label],
  members: Family,
  name: Str,
) -> Bool {
  any others, entry in members.series {
    entry.hides(protected, others, places, name)
      and not entry.is_ruled_out(protected, others, places, caps, conditions)
      and asks_about(conditions, group_by, caps, entry.losses, name)
  }
}

pub fn Query.new(conditions: [Condition], group_by: [Str], caps: Caps) -> Query {
  checks = conditions.map(condition => Check.with_caps(condition, caps))
  Query { conditions, group_by, caps: proof_only(caps), checks }
}

pub fn Query.offer_family(edit self, protected: [Label], members: Family, places: Places) {
  proved require labels.in_order(protected)

  spec is_true = members.protected == protected
    and members.is_faithful(places)
    and (every name: Text { places.holders.has(name) or not members.has_lost(name) })
    and every label: Label, listings: Size {
      if members.lacks(label, listings) and (old @caps).keeps(label.name, label.value) {
        places.holders.has(label.name)
          and (old @caps).lists_after(label.name, label.value, listings)
      }
    }

  claim if (old self).is_sound() and is_true { @is_sound() }

  claim @needs_overflow == (old self).needs_overflow
  claim every name: Text {
    @lost.has(name)
      == ((old self).lost.has(name)
        or misses(@conditions, @group_by, @caps, places, protected, members, name))
  }

  claim @asks_as(old self)
  claim every figure: Figure {
    if is_true and figure.conditions == @conditions {
      figure.over_shares(@sums.shares)
        == figure.over_shares(old @sums.shares) + members.measure(figure)
    }
  }

  for at in 0..members.series.size {
    invariant every figure: Figure {
      if is_true and figure.conditions == @conditions {
        figure.over_shares(@sums.shares)
          == figure.over_shares(old @sums.shares)
            + members.series.values()[..at].sum(each => figure.over(each.records))
      }
    }

    others = members.series.key_at(at)
    entry = members.series.value_at(at)
    prove every record in entry.records {
      every name: Text {
        if is_true and entry.hides(protected, others, places, name) {
          not truth.has_spared_value(record.labels, @caps, entry.losses, name)
        }
      }
    } by {
      if is_true
          and entry.hides(protected, others, places, name)
          and truth.cell_in(record.labels, name) is :value(value) {
        label = Label { name, value }
        prove record.labels.has(label)
        prove entry.lacks(protected, others, label, record.listings)
        prove members.lacks(label, record.listings)
      }
    }

    prove if is_true { is_true_series(protected, others, entry, places, @caps) }
    @offer_series(protected, others, entry, places)
  }
}

// Only the amounts that may have had a label which is needed are in doubt.
fn Query.offer_series(
  edit self,
  protected: [Label],
  others: [Label],
  entry: Entry,
  places: Places,
) {
  proved require labels.in_order(protected) and labels.in_order(others)

  spec is_true = is_true_series(protected, others, entry, places, old @caps)

  claim if (old self).is_sound() and is_true { @is_sound() }
  claim @asks_as(old self) and @needs_overflow == (old self).needs_overflow
  claim every name: Text {
    @lost.has(name)
      == ((old self).lost.has(name)
        or entry.hides(protected, others, places, name)
          and not entry.is_ruled_out(protected, others, places, @caps, @conditions)
          and asks_about(@conditions, @group_by, @caps, entry.losses, name))
  }

  claim every figure: Figure {
    if is_true and figure.conditions == @conditions {
      figure.over_shares(@sums.shares)
        == figure.over_shares(old @sums.shares) + figure.over(entry.records)
    }
  }

  ruling = @judge(protected, others, entry, places) else return
  if ruling.needed.is_empty() { return @sums.add(ruling.key, entry.tally, entry.records) }

  spec doubted_records = entry.records.filter(record => entry.doubts(record, ruling.needed, places))
  spec other_records =
    entry.records.filter(record => not entry.doubts(record, ruling.needed, places))
  doubted = entry.doubted_by(ruling.needed)
  rest = entry.tally.without(doubted)
  prove if is_true {
    truth.adds_up_to(doubted_records, doubted)
      and doubted_records.size > 0
      and truth.adds_up_to(other_records, rest)
      and all_look_like(other_records, protected + others, @conditions, @group_by)
      and ruling.is_true_of(doubted_records, @conditions, @group_by)
  } by {
    splits_truly(self, protected, others, entry, places, ruling)
  }

  prove every figure: Figure {
    figure.over(entry.records) == figure.over(doubted_records) + figure.over(other_records)
  }

  @lost.extend(ruling.needed)
  @sums.add(ruling.key, doubted, proof_only(doubted_records))

  // The other amounts never had the labels that were needed.
  if not rest.is_empty() {
    @offer_plain(protected, others, rest, proof_only(other_records))
  }
}

// Takes amounts that lack any label which their series doesn't show.
fn Query.offer_plain(
  edit self,
  protected: [Label],
  others: [Label],
  tally: Tally,
  records: ProofOnly<List<Record>>,
) {
  proved require labels.in_order(protected) and labels.in_order(others)

  spec is_true = records.size > 0
    and truth.adds_up_to(records, tally)
    and all_look_like(records, protected + others, old @conditions, old @group_by)

  claim if (old self).is_sound() and is_true { @is_sound() }
  claim @asks_as(old self)
    and identical(@lost, old @lost)
    and @needs_overflow == old @needs_overflow
  claim every figure: Figure {
    if is_true and figure.conditions == @conditions {
      figure.over_shares(@sums.shares)
        == figure.over_shares(old @sums.shares) + figure.over(records)
    }
  }

  if not passes(protected, others, @checks) {
    prove every record in records {
      not is_true or not truth.meets_all(record.labels, @conditions)
    }

    return
  }

  key = @group_by.map(name => cell_shown(name, protected, others))
  prove every record in records {
    not is_true or truth.belongs_in(record.labels, @conditions, @group_by, key)
  }

  @sums.add(key, tally, records)
}

pub fn Query.offer_overflow(edit self, tally: Tally, records: ProofOnly<List<Record>>) {
  claim if (old self).is_sound() and records.size > 0 and truth.adds_up_to(records, tally) {
    @is_sound()
  }

  claim @asks_as(old self) and every name: Text { @lost.has(name) == (old self).lost.has(name) }
  claim every figure: Figure {
    figure.over_shares(@sums.shares) == figure.over_shares(old @sums.shares) + figure.over(records)
  }

  key = if @checks.is_empty() { @group_by.map(_ => Cell.overflow) } else { none }
  @needs_overflow = not (@checks.is_empty() and @group_by.is_empty())
  @sums.add(key, tally, records)
}

// Whether amounts with just these protected and other labels pass all of the checks.
pub fn passes(protected: [Label], others: [Label], checks: [Check]) -> Bool {
  proved require labels.in_order(protected) and labels.in_order(others)
  claim result == every check in checks { truth.meets(protected + others, check.condition) }

  checks.all(check => check.judge(cell_shown(check.label(), protected, others)) is :passes)
}

fn cell_in_series(
  name: Str,
  protected: [Label],
  others: [Label],
  entry: Entry,
  places: Places,
) -> Cell {
  proved require labels.in_order(protected) and labels.in_order(others)
  claim result
    == if entry.hides(protected, others, places, name) {
      :folded
    } else {
      truth.cell_in(protected + others, name)
    }

  cell = cell_shown(name, protected, others)
  if cell is :absent and (entry.losses.has(name) or entry.has_dropped() and places.excludes(name)) {
    :folded
  } else {
    cell
  }
}

fn cell_shown(name: Str, protected: [Label], others: [Label]) -> Cell {
  proved require labels.in_order(protected) and labels.in_order(others)
  claim result == truth.cell_in(protected + others, name)

  value = labels.value_of(protected, name) else labels.value_of(others, name) else return :absent
  :value(value)
}

// What a query makes of some amounts that it can't rule out.
data Ruling {
  key: List<Cell>?,    // Their row, or none if they're undecided.
  needed: List<Text>,  // The labels that it needed and that aren't known. A name may be repeated.
}

// Returns none if the series fails the filter.
fn Query.judge(self, protected: [Label], others: [Label], entry: Entry, places: Places) -> Ruling? {
  proved require labels.in_order(protected) and labels.in_order(others)

  spec is_true = is_true_series(protected, others, entry, places, @caps)

  claim (result is none) == entry.is_ruled_out(protected, others, places, @caps, @conditions)
  claim every figure: Figure {
    if result is none and is_true and figure.conditions == @conditions {
      figure.over(entry.records) == 0
    }
  }

  claim if result is some(ruling) {
    every name: Text {
      ruling.needed.has(name)
        == (entry.hides(protected, others, places, name)
          and asks_about(@conditions, @group_by, @caps, entry.losses, name))
    }
  }

  claim if is_true and result is some(ruling) {
    ruling.is_true_of(entry.records, @conditions, @group_by)
  }

  var needed = @unsettled(protected, others, entry, places) else {
    prove every record in entry.records {
      not is_true or not truth.meets_all(record.labels, @conditions)
    } by {
      shows_truly(protected, others, entry, places, @caps, record)
    }

    return none
  }

  key = @group_by.map(name => cell_in_series(name, protected, others, entry, places))
  is_decided = needed.is_empty()
  spec unsettled = needed
  for at, cell in key {
    invariant every name: Text {
      needed.has(name)
        == (unsettled.has(name)
          or @group_by[..at].has(name) and entry.hides(protected, others, places, name))
    }

    if cell is :folded { needed.push(@group_by[at]) }
  }

  if not is_decided { return Ruling { key: none, needed } }

  prove every record in entry.records {
    not is_true or truth.belongs_in(record.labels, @conditions, @group_by, key)
  } by {
    shows_truly(protected, others, entry, places, @caps, record)
  }

  Ruling { key, needed }
}

// The labels of the conditions that a series can't settle. If one condition rules it out, it
// doesn't matter what else it has lost, and this returns none.
fn Query.unsettled(
  self,
  protected: [Label],
  others: [Label],
  entry: Entry,
  places: Places,
) -> List<Text>? {
  proved require labels.in_order(protected) and labels.in_order(others)
  claim (result is none) == entry.is_ruled_out(protected, others, places, @caps, @conditions)
  claim if result is some(names) {
    every name: Text {
      names.has(name) == any condition in @conditions {
        condition.label() == name
          and not answers(protected, others, entry, places, @caps, condition)
      }
    }
  }

  var names = List<Text>()
  for at, check in @checks {
    invariant not entry.is_ruled_out(protected, others, places, @caps, @conditions[..at])
    invariant every name: Text {
      names.has(name) == any condition in @conditions[..at] {
        condition.label() == name
          and not answers(protected, others, entry, places, @caps, condition)
      }
    }

    match check.judge(
      cell_in_series(check.label(), protected, others, entry, places),
      entry.losses,
    ) {
      :rejected => return none
      :undecided => names.push(check.label())
      :passes => {}
    }
  }

  names
}

pub fn Query.answer(self, store: Store) -> Answer {
  claim every name: Text { result.names_lost(name) == @lost.has(name) }
  claim if result is :incomplete(_, gaps) {
    gaps.needs_overflow == @needs_overflow and (gaps.needs_overflow or gaps.folded.size > 0)
  }

  claim if result is :incomplete(_, gaps) { gaps.folded.strictly_sorted((a, b) => a < b) }
  claim if @is_sound() {
    exact.is_made_of(result, @sums.shares)
      and every share in @sums.shares { share.is_true(@conditions, @group_by) }
  }

  claim if result is :incomplete(_, gaps) {
    gaps.trimmed == gaps.folded.filter(name => store.is_only_trimmed(name))
      and gaps.dropped == gaps.folded.filter(name => store.places.excludes(name))
  }

  breakdown = @sums.breakdown()
  if not @has_gaps() { return :complete(breakdown) }

  lost = @lost.keys().sorted()
  :incomplete(breakdown, Gaps {
    trimmed: lost.filter(name => store.is_only_trimmed(name)),
    dropped: lost.filter(name => store.places.excludes(name)),
    folded: lost,
    needs_overflow: @needs_overflow,
    undecided: @sums.undecided,
  })
}
