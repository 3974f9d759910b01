// Why a query can go by what a series shows. It's only for proofs.
part of query

// The series is faithful, and has lost no value that it's taken to have spared.
spec fn is_true_series(
  protected: [Label],
  others: [Label],
  entry: Entry,
  places: Places,
  caps: Caps,
) -> Bool {
  opaque

  entry.is_faithful(protected, others, places)
    and (every name, _ in entry.losses { places.holders.has(name) })
    and every record in entry.records {
      every name: Text {
        if entry.hides(protected, others, places, name) {
          not truth.has_spared_value(record.labels, caps, entry.losses, name)
        }
      }
    }
}

// Whether a series' labels are enough to answer the condition.
spec fn answers(
  protected: [Label],
  others: [Label],
  entry: Entry,
  places: Places,
  caps: Caps,
  condition: Condition,
) -> Bool {
  not entry.hides(protected, others, places, condition.label())
    or truth.is_settled(condition, caps, entry.losses)
}

// A series shows the truth about a record, apart from the labels that the record lost.
proof fn shows_truly(
  protected: [Label],
  others: [Label],
  entry: Entry,
  places: Places,
  caps: Caps,
  record: Record,
) {
  require is_true_series(protected, others, entry, places, caps), entry.records.has(record)
  claim every name: Text {
    if not entry.hides(protected, others, places, name)
        or not labels.has_name(record.labels, name) {
      truth.cell_in(record.labels, name) == truth.cell_in(protected + others, name)
    }
  }

  claim every condition: Condition {
    if answers(protected, others, entry, places, caps, condition)
        or not labels.has_name(record.labels, condition.label()) {
      truth.meets(record.labels, condition) == truth.meets(protected + others, condition)
    }
  }

  prove entry.describes(protected, others, places, record)
  prove every name: Text {
    if not entry.hides(protected, others, places, name)
        or not labels.has_name(record.labels, name) {
      truth.cell_in(record.labels, name) == truth.cell_in(protected + others, name)
    }
  }
}

// The records belong in its row, if it gives one, and it only leaves them in doubt for a reason.
spec fn Ruling.is_true_of(
  self,
  records: [Record],
  conditions: [Condition],
  group_by: [Str],
) -> Bool {
  key = @key else return @needed.size > 0
  (@needed.size > 0 or every cell in key { cell.is_known() })
    and every record in records { truth.belongs_in(record.labels, conditions, group_by, key) }
}

// Whether the query can't tell the records' labels from those that are shown.
spec fn all_look_like(
  records: [Record],
  shown: [Label],
  conditions: [Condition],
  group_by: [Str],
) -> Bool {
  opaque

  every record in records {
    (every condition in conditions {
      truth.meets(record.labels, condition) == truth.meets(shown, condition)
    })
      and every name in group_by {
        truth.cell_in(record.labels, name) == truth.cell_in(shown, name)
      }
  }
}

// A series' amounts that are out of doubt can be taken as having just the labels that it shows.
proof fn splits_truly(
  pending: Query,
  protected: [Label],
  others: [Label],
  entry: Entry,
  places: Places,
  ruling: Ruling,
) {
  spec doubted = entry.records.filter(record => entry.doubts(record, ruling.needed, places))
  spec rest = entry.records.filter(record => not entry.doubts(record, ruling.needed, places))
  spec (conditions, group_by) = (pending.conditions, pending.group_by)

  require is_true_series(protected, others, entry, places, pending.caps), ruling.needed.size > 0
  require ruling.is_true_of(entry.records, conditions, group_by)
  require every name: Text {
    ruling.needed.has(name)
      == (entry.hides(protected, others, places, name)
        and asks_about(conditions, group_by, pending.caps, entry.losses, name))
  }

  claim truth.adds_up_to(doubted, entry.doubted_by(ruling.needed)) and doubted.size > 0
  claim rest.sum(record => record.amount) + doubted.sum(record => record.amount)
      == entry.tally.amount
    and rest.size + doubted.size == entry.tally.count
  claim all_look_like(rest, protected + others, conditions, group_by)
  claim ruling.is_true_of(doubted, conditions, group_by)

  doubts_enough(entry, protected, others, places, ruling.needed)
  prove every condition in conditions {
    answers(protected, others, entry, places, pending.caps, condition)
      or ruling.needed.has(condition.label())
  }

  prove every record in rest {
    every condition in conditions {
      truth.meets(record.labels, condition) == truth.meets(protected + others, condition)
    }
  } by {
    shows_truly(protected, others, entry, places, pending.caps, record)
  }

  prove every record in rest {
    every name in group_by {
      truth.cell_in(record.labels, name) == truth.cell_in(protected + others, name)
    }
  } by {
    shows_truly(protected, others, entry, places, pending.caps, record)
  }
}

// Whether the family has no part in the answer, or in its gaps.
pub spec fn passes_over(
  conditions: [Condition],
  group_by: [Str],
  caps: Caps,
  places: Places,
  members: Family,
) -> Bool {
  (every name: Text {
    not misses(conditions, group_by, caps, places, members.protected, members, name)
  })
    and every figure: Figure {
      if figure.conditions == conditions { members.measure(figure) == 0 }
    }
}

// A family that fails a condition on a label which it can't have lost adds nothing to an answer.
pub proof fn one_failure_suffices(
  conditions: [Condition],
  group_by: [Str],
  caps: Caps,
  places: Places,
  members: Family,
  condition: Condition,
) {
  require members.is_faithful(places),
    conditions.has(condition),
    not truth.meets(members.protected, condition)
  require places.holders.has(condition.label()),
    not members.shows(condition.label()),
    not members.has_lost(condition.label())
  claim passes_over(conditions, group_by, caps, places, members)

  prove every others, entry in members.series {
    truth.cell_in(members.protected + others, condition.label())
        == truth.cell_in(members.protected, condition.label())
      and not entry.marks_lost(places, condition.label())
  }

  prove every _, entry in members.series {
    every record in entry.records {
      truth.cell_in(record.labels, condition.label())
        == truth.cell_in(members.protected, condition.label())
    }
  }

  prove every figure: Figure {
    every _, entry in members.series {
      if figure.conditions == conditions { figure.over(entry.records) == 0 }
    }
  } by {
    truth.none_pass(figure, entry.records)
  }
}
