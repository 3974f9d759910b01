// Why a query can pass over the families that are out of reach, and over the overflow series.
part of reach

// The families that are out of reach have no part in an answer.
pub proof fn suffices(
  store: Store,
  protected_names: Set<Text>,
  conditions: [Condition],
  group_by: [Str],
  start: Int,
  end: Int,
) {
  spec all = store.families.values()

  require store.is_faithful(), store.protects(protected_names)
  require is_reach(conditions, protected_names, store.families, start, end)

  claim every at in 0..all.size {
    start <= at < end or every name: Text {
      not misses(
        conditions,
        group_by,
        store.caps,
        store.places,
        store.families.key_at(at),
        all[at],
        name,
      )
    }
  }

  claim every figure: Figure {
    if figure.conditions == conditions {
      store.measure(figure) == all[start..end].sum(members => members.measure(figure))
    }
  }

  prove every at in 0..all.size {
    start <= at < end or passes_over(conditions, group_by, store.caps, store.places, all[at])
  } by {
    if conditions.first_where(
      each => protected_names.has(each.label()) and not truth.meets(all[at].protected, each)
    ) is some(failed) {
      one_failure_suffices(conditions, group_by, store.caps, store.places, all[at], failed)
    }
  }

  prove every figure: Figure {
    if figure.conditions == conditions {
      all[..start].sum(members => members.measure(figure)) == 0
        and all[end..].sum(members => members.measure(figure)) == 0
    }
  }
}

// Whether the family has no part in the answer, or in its gaps.
spec fn passes_over(
  conditions: [Condition],
  group_by: [Str],
  caps: Caps,
  places: Places,
  members: Family,
) -> Bool {
  (every name: Text {
    not misses(conditions, group_by, caps, places, members.protected, members, name)
  })
    and every figure: Figure {
      if figure.conditions == conditions { members.measure(figure) == 0 }
    }
}

// A family that fails a condition on a label which it can't have lost adds nothing to an answer.
proof fn one_failure_suffices(
  conditions: [Condition],
  group_by: [Str],
  caps: Caps,
  places: Places,
  members: Family,
  condition: Condition,
) {
  require members.is_faithful(places),
    conditions.has(condition),
    not truth.meets(members.protected, condition)
  require places.holders.has(condition.label()),
    not members.shows(condition.label()),
    not members.has_lost(condition.label())
  claim passes_over(conditions, group_by, caps, places, members)

  prove every others, entry in members.series {
    truth.cell_in(members.protected + others, condition.label())
        == truth.cell_in(members.protected, condition.label())
      and not entry.marks_lost(places, condition.label())
  }

  prove every _, entry in members.series {
    every record in entry.records {
      truth.cell_in(record.labels, condition.label())
        == truth.cell_in(members.protected, condition.label())
    }
  }

  prove every figure: Figure {
    every _, entry in members.series {
      if figure.conditions == conditions { figure.over(entry.records) == 0 }
    }
  } by {
    truth.none_pass(figure, entry.records)
  }
}

proof fn keeps_protected(given: Labels, names: Set<Text>) {
  require labels.in_order(given)
  claim labels.in_order(truth.protected_of(given, names))
  claim every name in names {
    truth.cell_in(truth.protected_of(given, names), name) == truth.cell_in(given, name)
  }
}

// Every way to add one of the cells to one of the combinations.
spec fn extended(combinations: [[Cell]], cells: [Cell]) -> [[Cell]] {
  claim result.size == combinations.size * cells.size
  claim every earlier in combinations {
    every cell in cells { result.has(earlier + [cell]) }
  }

  last = cells.last() else return []
  extended(combinations, cells[..cells.size - 1]) + combinations.map(earlier => earlier + [last])
}

spec fn uses_only(given: [Label], names: [Str]) -> Bool {
  labels.in_order(given) and every label in given { names.has(label.name) }
}

proof fn tells_apart(a: [Label], b: [Label], names: [Str]) {
  require uses_only(a, names),
    uses_only(b, names),
    truth.cells_in(a, names) == truth.cells_in(b, names)
  claim a == b

  prove every label in a { b.has(label) }

  prove every label in b { a.has(label) }
}

// No other labels with the same names equal all of these.
proof fn meets_only_itself(wanted: [Label], other: [Label]) {
  require labels.in_order(wanted), labels.in_order(other)
  require every label in wanted { truth.meets(other, :equals(label.name, label.value)) }
  require every label in other { labels.has_name(wanted, label.name) }
  claim other == wanted
}

// If there are as many different keys as combinations, there's no combination left for another.
proof fn leave_none_over(keys: [Labels], other: Labels, names: [Str], combinations: [[Cell]]) {
  require keys.all_distinct(key => key), keys.size == combinations.size
  require every key in keys {
    uses_only(key, names) and combinations.has(truth.cells_in(key, names))
  }

  require uses_only(other, names), combinations.has(truth.cells_in(other, names))
  claim keys.has(other)

  prove every a in keys {
    every b in keys {
      if truth.cells_in(a, names) == truth.cells_in(b, names) { a == b }
    }
  } by {
    tells_apart(a, b, names)
  }

  pigeonhole(keys, key => truth.cells_in(key, names), combinations)
  prove every key in keys {
    if truth.cells_in(key, names) == truth.cells_in(other, names) { key == other }
  } by {
    tells_apart(key, other, names)
  }
}
