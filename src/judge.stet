// Decides whether a series passes a query's filter, and which row it belongs in. It adds nothing
// up.
part proofs/judge

import ./caps { Caps }
import ./entry { Losses, doubts_enough }
import ./family { Family }
import ./filter { Cell, Check, Condition }
import ./labels { Label }
import ./places { Places }
import ./series_view { SeriesView, shows_truly }
import ./truth { Record }

pub type Judge {
  pub readonly conditions: [Condition],
  pub readonly group_by: [Str],
  pub readonly caps: ProofOnly<Caps>,
  checks: List<Check>,
}
  claim @checks.size == @conditions.size
  claim every at, check in @checks { check.condition == @conditions[at] }
  claim every check in @checks {
    every losses: Losses {
      check.is_settled(losses) == truth.is_settled(check.condition, @caps, losses)
    }
  }

// What a query makes of a series that it can't rule out.
pub data Ruling {
  key: List<Cell>?,    // Its row, or none if it's undecided.
  needed: List<Text>,  // The lost labels that the query needed. A name may be repeated.
}

pub fn Judge.new(conditions: [Condition], group_by: [Str], caps: Caps) -> Judge {
  checks = conditions.map(condition => Check.with_caps(condition, caps))
  Judge { conditions, group_by, caps: proof_only(caps), checks }
}

// Returns none if the series fails the filter.
pub fn Judge.rule_on(self, series: SeriesView) -> Ruling? {
  proved require series.is_reliable(@caps)
  claim (result is none) == series.is_ruled_out(@caps, @conditions)
  claim if result is some(ruling) {
    @needs_just(ruling.needed, series) and @upholds(ruling, series.entry.records)
  } else {
    @rejects(series.entry.records)
  }

  var needed = @unsettled(series) else {
    prove every record in series.entry.records {
      not truth.meets_all(record.labels, @conditions)
    } by {
      shows_truly(series, @caps, record)
    }

    return none
  }

  key = @group_by.map(name => series.cell(name))
  is_decided = needed.is_empty()
  spec unsettled = needed
  for at, cell in key {
    invariant every name: Text {
      needed.has(name) == (unsettled.has(name) or @group_by[..at].has(name) and series.hides(name))
    }

    if cell is :folded { needed.push(@group_by[at]) }
  }

  if not is_decided { return Ruling { key: none, needed } }

  prove every record in series.entry.records {
    truth.belongs_in(record.labels, @conditions, @group_by, key)
  } by {
    shows_truly(series, @caps, record)
  }

  Ruling { key, needed }
}

// The labels of the conditions that a series can't settle. If one condition rules it out, it
// doesn't matter what else it has lost, and this returns none.
fn Judge.unsettled(self, series: SeriesView) -> List<Text>? {
  claim (result is none) == series.is_ruled_out(@caps, @conditions)
  claim if result is some(names) {
    every name: Text {
      names.has(name) == any condition in @conditions {
        condition.label() == name and not series.answers(@caps, condition)
      }
    }
  }

  var names = List<Text>()
  for at, check in @checks {
    invariant not series.is_ruled_out(@caps, @conditions[..at])

    match check.judge(series.cell(check.label()), series.entry.losses) {
      :rejected => return none
      :undecided => names.push(check.label())
      :passes => {}
    }
  }

  names
}

// The row for amounts that have just the labels which their series shows. Returns none if they fail
// the filter.
pub fn Judge.row_as_shown(
  self,
  series: SeriesView,
  records: ProofOnly<List<Record>>,
) -> List<Cell>? {
  proved require @takes_as_shown(records, series)
  claim if result is some(key) {
    @upholds(Ruling { key, needed: [] }, records)
  } else {
    @rejects(records)
  }

  if not filter.passes(series.protected, series.others, @checks) { return none }
  key = @group_by.map(name => series.shown_cell(name))
  key
}

// --- Terms for claims ---

// Whether the query needs to know the label, in a series that has lost it.
pub spec fn asks_about(
  conditions: [Condition],
  group_by: [Str],
  caps: Caps,
  losses: Losses,
  name: Str,
) -> Bool {
  group_by.has(name) or any condition in conditions {
    condition.label() == name and not truth.is_settled(condition, caps, losses)
  }
}

// Whether a series that could pass the filter has lost this label, and the query needs it there.
pub spec fn misses(
  conditions: [Condition],
  group_by: [Str],
  caps: Caps,
  places: Places,
  protected: [Label],
  members: Family,
  name: Str,
) -> Bool {
  any others, entry in members.series {
    entry.hides(protected, others, places, name)
      and not entry.is_ruled_out(protected, others, places, caps, conditions)
      and asks_about(conditions, group_by, caps, entry.losses, name)
  }
}

// Whether these are all of the labels that the series has lost and the query needs.
pub spec fn Judge.needs_just(self, names: [Text], series: SeriesView) -> Bool {
  every name: Text {
    names.has(name)
      == (series.hides(name)
        and asks_about(@conditions, @group_by, @caps, series.entry.losses, name))
  }
}

// The records belong in the ruling's row, if it gives one, and it only leaves them in doubt for a
// reason.
pub spec fn Judge.upholds(self, ruling: Ruling, records: [Record]) -> Bool {
  key = ruling.key else return ruling.needed.size > 0
  (ruling.needed.size > 0 or every cell in key { cell.is_known() })
    and every record in records { truth.belongs_in(record.labels, @conditions, @group_by, key) }
}

// None of the records passes the filter.
pub spec fn Judge.rejects(self, records: [Record]) -> Bool {
  every record in records { not truth.meets_all(record.labels, @conditions) }
}

// Whether the query can't tell the records' labels from those that the series shows.
pub spec fn Judge.takes_as_shown(self, records: [Record], series: SeriesView) -> Bool {
  opaque

  every record in records {
    (every condition in @conditions {
      truth.meets(record.labels, condition) == truth.meets(series.shown(), condition)
    })
      and every name in @group_by {
        truth.cell_in(record.labels, name) == truth.cell_in(series.shown(), name)
      }
  }
}
