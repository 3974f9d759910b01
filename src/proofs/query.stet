// Why a query can go by a store's series.
part of query

// The family is faithful to its records, and has only lost a value that's kept if that value was
// listed later.
spec fn is_reliable(members: Family, places: Places, caps: Caps) -> Bool {
  members.is_faithful(places)
    and (every name: Text { places.holders.has(name) or not members.has_lost(name) })
    and every label: Label, listings: Size {
      if members.lacks(label, listings) and caps.keeps(label.name, label.value) {
        places.holders.has(label.name) and caps.lists_after(label.name, label.value, listings)
      }
    }
}

// So is each of its series.
proof fn series_is_reliable(members: Family, series: SeriesView, caps: Caps) {
  spec entry = series.entry

  require is_reliable(members, series.places, caps), members.protected == series.protected
  require any others, each in members.series { others == series.others and identical(each, entry) }

  claim series.is_reliable(caps)

  prove every record in entry.records {
    every name: Text {
      if series.hides(name) {
        not truth.has_spared_value(record.labels, caps, entry.losses, name)
      }
    }
  } by {
    if series.hides(name) and truth.cell_in(record.labels, name) is :value(value) {
      label = Label { name, value }
      prove record.labels.has(label)
      prove entry.lacks(series.protected, series.others, label, record.listings)
      prove members.lacks(label, record.listings)
    }
  }
}

// Whether the family has no part in the answer, or in its gaps.
pub spec fn passes_over(
  conditions: [Condition],
  group_by: [Str],
  caps: Caps,
  places: Places,
  members: Family,
) -> Bool {
  (every name: Text {
    not misses(conditions, group_by, caps, places, members.protected, members, name)
  })
    and every figure: Figure {
      if figure.conditions == conditions { members.measure(figure) == 0 }
    }
}

// A family that fails a condition on a label which it can't have lost adds nothing to an answer.
pub proof fn one_failure_suffices(
  conditions: [Condition],
  group_by: [Str],
  caps: Caps,
  places: Places,
  members: Family,
  condition: Condition,
) {
  require members.is_faithful(places),
    conditions.has(condition),
    not truth.meets(members.protected, condition)
  require places.holders.has(condition.label()),
    not members.shows(condition.label()),
    not members.has_lost(condition.label())
  claim passes_over(conditions, group_by, caps, places, members)

  prove every others, entry in members.series {
    truth.cell_in(members.protected + others, condition.label())
        == truth.cell_in(members.protected, condition.label())
      and not entry.marks_lost(places, condition.label())
  }

  prove every _, entry in members.series {
    every record in entry.records {
      truth.cell_in(record.labels, condition.label())
        == truth.cell_in(members.protected, condition.label())
    }
  }

  prove every figure: Figure {
    every _, entry in members.series {
      if figure.conditions == conditions { figure.over(entry.records) == 0 }
    }
  } by {
    truth.none_pass(figure, entry.records)
  }
}
