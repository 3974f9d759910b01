// Filters and groups series, and keeps track of what the answer couldn't know.
import ./caps { Caps, Losses }
import ./exact
import ./family { Entry, Family }
import ./filter { Cell, Check, Condition }
import ./labels { Label }
import ./places { Places }
import ./printing
import ./store { Store }
import ./tally { Tally }
import ./truth { Figure, Record }

// `key` has a cell for each label that the query groups by.
pub data Row { key: List<Cell>, tally: Tally }

Row is Shown {
  fn text(self) -> Text { "{@key} {@tally}" }
}

// The amounts that are known to pass the filter, in order of their keys. The rows add up to
// `total`.
pub data Breakdown { total: Tally, rows: List<Row> }

// What an answer depends on and no longer has.
pub data Gaps {
  folded: List<Text>,  // The labels that it needed, and that were folded, trimmed or maybe dropped.
  needs_overflow: Bool,  // Whether it needed the labels of amounts that overflowed.
  undecided: Tally,  // Amounts that may or may not pass the filter. They're in none of the rows.
  trimmed: List<Text> = [],  // Those of `folded` that have only been trimmed.
  dropped: List<Text> = [],  // Those of `folded` that have no place, and so may have been dropped.
}

Gaps is Shown {
  fn text(self) -> Text {
    (trimmed, dropped) = (Set.of(@trimmed), Set.of(@dropped))
    var needed = @folded.map(name => {
      how = if trimmed.has(name) {
        "trimmed"
      } else if dropped.has(name) {
        "possibly dropped"
      } else {
        "folded"
      }

      "the {how} label {printing.name(name)}"
    })

    if @needs_overflow { needed.push("labels that overflowed") }
    doubt = if @undecided.is_empty() { "" } else { ", so it may or may not include {@undecided}" }
    "it needs {needed.join(" and ")}{doubt}"
  }
}

// This is a variant, and not a flag, so that a caller can't overlook a gap.
pub type Answer = complete(Breakdown) | incomplete(Breakdown, Gaps)

pub fn Answer.is_complete(self) -> Bool { self is :complete(_) }

pub spec fn names_folded(answer: Answer, name: Str) -> Bool {
  answer is :incomplete(_, gaps) and gaps.folded.has(name)
}

// Builds an answer from the series, which are offered to it one at a time.
pub type Query {
  pub readonly conditions: [Condition],
  pub readonly group_by: [Str],
  pub readonly caps: ProofOnly<Caps>,
  checks: List<Check>,
  rows: Map<List<Cell>, Tally> = Map(),
  total: Tally = Tally {},
  undecided: Tally = Tally {},
  // Each label that was needed, and what stood in its place.
  unknown: Set<(Text, Cell)> = Set(),
  pub readonly offered: ProofOnly<List<Record>> = proof_only([]),
}
  claim @checks.size == @conditions.size
  claim every at, check in @checks { check.condition == @conditions[at] }
  claim every check in @checks {
    every losses: Losses {
      check.is_settled(losses) == truth.is_settled(check.condition, @caps, losses)
    }
  }

  claim every gap in @unknown { not gap.1.is_known() }

// Until a label is found missing, its figures are the true ones for the records that it was
// offered.
pub spec fn Query.is_sound(self) -> Bool {
  (every _, tally in @rows { tally.count > 0 })
    and (not @unknown.is_empty() or every figure: Figure {
      if figure.is_of(@conditions, @group_by) {
        held(@total, @rows, figure) == figure.over(@offered)
      }
    })
}

spec fn held(total: Tally, rows: Map<List<Cell>, Tally>, figure: Figure) -> Int {
  key = figure.row else return figure.read(total)
  if rows.get(key) is some(tally) { figure.read(tally) } else { 0 }
}

pub spec fn Query.needs_folded(self, name: Str) -> Bool { @unknown.has((name, :folded)) }

pub spec fn Query.needs_overflow(self) -> Bool {
  any gap in @unknown { gap.1 is :overflow }
}

// Whether the query needs to know the label, in a series that has `cell` in its place.
pub spec fn asks_about(
  conditions: [Condition],
  group_by: [Str],
  caps: Caps,
  losses: Losses,
  name: Str,
  cell: Cell,
) -> Bool {
  group_by.has(name) or any condition in conditions {
    condition.label() == name
      and not (cell is :folded and truth.is_settled(condition, caps, losses))
  }
}

// Whether a series that could pass the filter has lost this label, and the query needs it there.
pub spec fn misses(
  conditions: [Condition],
  group_by: [Str],
  caps: Caps,
  places: Places,
  kept: [Label],
  members: Family,
  name: Str,
) -> Bool {
  any others, entry in members.series {
    entry.hides(kept, others, places, name)
      and not entry.is_ruled_out(kept, others, places, caps, conditions)
      and asks_about(conditions, group_by, caps, entry.folded, name, :folded)
  }
}

pub fn Query.new(conditions: [Condition], group_by: [Str], caps: Caps) -> Query {
  checks = conditions.map(condition => Check.with_caps(condition, caps))
  Query { conditions, group_by, caps: proof_only(caps), checks }
}

pub fn Query.offer_family(edit self, kept: [Label], members: Family, places: Places) {
  spec is_true = members.kept == kept
    and members.is_faithful(places)
    and every label: Label, listings: Size {
      if members.lacks(label, listings) and (old @caps).keeps(label.name, label.value) {
        places.holders.has(label.name)
          and (old @caps).lists_after(label.name, label.value, listings)
      }
    }

  claim if (old self).is_sound() and is_true { @is_sound() }

  claim @needs_overflow() == (old self).needs_overflow()
  claim every name: Text {
    @needs_folded(name)
      == ((old self).needs_folded(name)
        or misses(@conditions, @group_by, @caps, places, kept, members, name))
  }

  claim @conditions == old @conditions
    and @group_by == old @group_by
    and identical(@caps, old @caps)
  claim every figure: Figure {
    figure.over(@offered) == figure.over(old @offered) + members.measure(figure)
  }

  for at in 0..members.series.size {
    invariant if (old self).is_sound() and is_true { @is_sound() }
    invariant @needs_overflow() == (old self).needs_overflow()
    invariant every name: Text {
      @needs_folded(name)
        == ((old self).needs_folded(name) or any i in 0..at {
          members.series.value_at(i).hides(kept, members.series.key_at(i), places, name)
            and not members.series.value_at(i)
              .is_ruled_out(kept, members.series.key_at(i), places, @caps, @conditions)
            and asks_about(
              @conditions,
              @group_by,
              @caps,
              members.series.value_at(i).folded,
              name,
              :folded,
            )
        })
    }

    invariant @conditions == old @conditions
      and @group_by == old @group_by
      and identical(@caps, old @caps)
    invariant every figure: Figure {
      figure.over(@offered)
        == figure.over(old @offered)
          + members.series.values()[..at].sum(each => figure.over(each.records))
    }

    others = members.series.key_at(at)
    entry = members.series.value_at(at)
    prove if is_true { entry.is_faithful(kept, others, places) }
    prove every record in entry.records {
      every name: Text {
        if is_true and entry.hides(kept, others, places, name) {
          not truth.has_spared_value(record.labels, @caps, entry.folded, name)
        }
      }
    } by {
      if is_true
          and entry.hides(kept, others, places, name)
          and truth.cell_in(record.labels, name) is :value(value) {
        label = Label { name, value }
        prove record.labels.has(label)
        prove entry.lacks(kept, others, label, record.listings)
        prove members.lacks(label, record.listings)
        prove entry.marks_lost_by(places, name, record.listings)
      }
    }

    @offer_series(kept, others, entry, places)
  }
}

fn Query.offer_series(edit self, kept: [Label], others: [Label], entry: Entry, places: Places) {
  @offered = proof_only(@offered + entry.records)
  ruling =
    @judge(entry.folded, name => cell_in_series(name, kept, others, entry, places)) else return

  if ruling.needed.is_empty() { return @file(ruling.key, entry.tally) }

  doubted = entry.doubted_by(ruling.needed)
  for name in ruling.needed { @unknown.put((name, :folded)) }
  @file(ruling.key, doubted)

  // The other amounts never had the labels that were needed.
  rest = entry.tally.without(doubted)
  if not rest.is_empty()
      and @judge(Map(), name => cell_shown(name, kept, others)) is some(lacking) {
    @file(lacking.key, rest)
  }
}

pub fn Query.offer_overflow(edit self, tally: Tally, records: ProofOnly<List<Record>>) {
  @offered = proof_only(@offered + records)
  ruling = @judge(Map(), _ => :overflow) else return
  for name in ruling.needed { @unknown.put((name, :overflow)) }
  @file(ruling.key, tally)
}

// Whether a family's protected labels pass all of the checks.
pub fn passes(kept: [Label], checks: [Check]) -> Bool {
  claim result == every check in checks { truth.meets(kept, check.condition) }

  checks.all(check => {
    cell: Cell = if labels.value_of(kept, check.label()) is some(value) {
      :value(value)
    } else {
      :absent
    }

    check.judge(cell) is :passes
  })
}

fn cell_in_series(name: Str, kept: [Label], others: [Label], entry: Entry, places: Places) -> Cell {
  claim result
    == if entry.hides(kept, others, places, name) {
      :folded
    } else {
      truth.cell_in(kept + others, name)
    }

  claim every record: Record {
    if entry.describes(kept, others, places, record) {
      result is :folded or result == truth.cell_in(record.labels, name)
    }
  }

  cell = cell_shown(name, kept, others)
  if cell is :absent and (entry.folded.has(name) or entry.has_dropped() and places.excludes(name)) {
    :folded
  } else {
    cell
  }
}

fn cell_shown(name: Str, kept: [Label], others: [Label]) -> Cell {
  claim result == truth.cell_in(kept + others, name)

  value = labels.value_of(kept, name) else labels.value_of(others, name) else return :absent
  :value(value)
}

// What a query makes of some amounts that it can't rule out.
data Ruling {
  key: List<Cell>?,    // Their row, or none if they're undecided.
  needed: List<Text>,  // The labels that it needed and that aren't known. A name may be repeated.
}

// `cell_of` says what's known of a label. Returns none if the amounts fail the filter.
fn Query.judge(self, losses: Losses, cell_of: fn(Str) -> Cell) -> Ruling? {
  claim (result is none)
    == any check in @checks { check.judge(cell_of(check.label()), losses) is :rejected }

  claim if result is some(ruling) {
    every name: Text {
      ruling.needed.has(name)
        == (not cell_of(name).is_known()
          and asks_about(@conditions, @group_by, @caps, losses, name, cell_of(name)))
    }
  }

  // If one condition rules the amounts out, it doesn't matter what else they've lost.
  var needed = List<Text>()
  for at, check in @checks {
    invariant every earlier in @checks[..at] {
      earlier.judge(cell_of(earlier.label()), losses) is not :rejected
    }

    invariant every name: Text {
      needed.has(name) == any earlier in @checks[..at] {
        earlier.label() == name and earlier.judge(cell_of(name), losses) is :undecided
      }
    }

    match check.judge(cell_of(check.label()), losses) {
      :rejected => return none
      :undecided => needed.push(check.label())
      :passes => {}
    }
  }

  is_decided = needed.is_empty()
  cells = @group_by.map(cell_of)
  for at, cell in cells {
    if not cell.is_known() { needed.push(@group_by[at]) }
  }

  Ruling { key: if is_decided { cells } else { none }, needed }
}

fn Query.file(edit self, key: List<Cell>?, tally: Tally) {
  if key is some(cells) {
    @rows.get_or_insert(cells, Tally {}).add(tally)
    @total.add(tally)
  } else {
    @undecided.add(tally)
  }
}

pub fn Query.answer(self, store: Store) -> Answer {
  claim every name: Text { names_folded(result, name) == @needs_folded(name) }
  claim if result is :incomplete(_, gaps) {
    gaps.needs_overflow == @needs_overflow() and (gaps.needs_overflow or gaps.folded.size > 0)
  }

  claim if result is :incomplete(_, gaps) { gaps.folded.strictly_sorted((a, b) => a < b) }
  claim if @is_sound() and result is :complete(found) {
    exact.has_figures(found, @offered, @conditions, @group_by)
  }

  var rows = @rows.map((key, tally) => Row { key, tally })
  rows.sort_by(row => row.key.map(sort_key))
  breakdown = Breakdown { total: @total, rows }
  if @unknown.is_empty() { return :complete(breakdown) }

  lost = @unknown.keys().filter(gap => gap.1 is :folded).map(gap => gap.0).sorted()
  :incomplete(breakdown, Gaps {
    trimmed: lost.filter(name => store.is_only_trimmed(name)),
    dropped: lost.filter(name => store.places.excludes(name)),
    folded: lost,
    needs_overflow: @unknown.any(gap => gap.1 is :overflow),
    undecided: @undecided,
  })
}

fn sort_key(cell: Cell) -> (Int, Text) {
  match cell {
    :value(value) => (0, value)
    :absent => (1, "")
    :folded => (2, "")
    :overflow => (3, "")
  }
}
