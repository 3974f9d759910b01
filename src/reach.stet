// Works out which families a filter can touch, from its conditions on the protected labels.
part proofs/reach

import ./caps { Caps }
import ./family { Family }
import ./filter { Cell, Check, Condition }
import ./judge { misses }
import ./labels { Label, Labels }
import ./places { Places }
import ./store { Store }
import ./truth { Figure }

// The range of positions outside which no family can pass the filter. If the filter gives a value
// for every protected label, that has one family at most, and it's found without a search.
pub fn positions(
  conditions: [Condition],
  protected_names: Set<Text>,
  families: Map<Labels, Family>,
) -> (Int, Int) {
  proved require is_keyed_by(families, protected_names)
  claim is_reach(conditions, protected_names, families, result.0, result.1)

  required = required_labels(conditions, protected_names) else return (0, families.size)
  prove every key, _ in families {
    key == required or fails_on(key, conditions, protected_names)
  } by {
    if not fails_on(key, conditions, protected_names) { meets_only_itself(required, key) }
  }

  at = families.position(required) else return (0, 0)
  (at, at + 1)
}

// No amount of a family is in the overflow series. A filter therefore can't reach that series if
// every combination of protected labels that it allows has a family.
pub fn rules_out_overflow(
  conditions: [Condition],
  protected_names: Set<Text>,
  families: Map<Labels, Family>,
) -> Bool {
  proved require is_keyed_by(families, protected_names)
  claim every given: Labels {
    if result and labels.in_order(given) and truth.meets_all(given, conditions) {
      families.has(truth.protected_of(given, protected_names))
    }
  }

  on_protected = conditions.filter(condition => protected_names.has(condition.label()))
  names = protected_names.keys()
  prove every name in protected_names { names.has(name) }
  prove every protected in families.keys() { uses_only(protected, names) }

  // The code only counts the combinations that the filter allows, and the proof writes them out.
  var allowed = 1
  spec var written_out: [[Cell]] = [[]]
  for at, name in names {
    invariant written_out.size == allowed
    invariant every given: Labels {
      if truth.meets_all(given, on_protected) {
        written_out.has(truth.cells_in(given, names[..at]))
      }
    }

    choices = passing_cells(on_protected, name) else return false

    // If the product doesn't fit, there can't be that many families.
    allowed = allowed.checked_mul(choices.size) else return false
    prove every given: Labels {
      truth.cells_in(given, names[..at + 1])
        == truth.cells_in(given, names[..at]) + [truth.cell_in(given, name)]
    }

    spec written_out = extended(written_out, choices)
  }

  checks = on_protected.map(Check.new)
  prove every protected in families.keys() {
    filter.passes(protected, [], checks) == truth.meets_all(protected, on_protected)
  }

  (start, end) = positions(conditions, protected_names, families)
  prove every at, protected in families.keys() {
    start <= at < end or not truth.meets_all(protected, on_protected)
  }

  var present = 0
  for at in start..end {
    invariant present
      == families.keys()[..at].count(protected => truth.meets_all(protected, on_protected))

    if filter.passes(families.key_at(at), [], checks) { present += 1 }
  }

  spec keys = families.keys().filter(protected => truth.meets_all(protected, on_protected))
  prove families.keys()[end..].count(protected => truth.meets_all(protected, on_protected)) == 0
  prove present == keys.size
  prove keys.all_distinct(key => key)
  prove every key in keys {
    uses_only(key, names) and written_out.has(truth.cells_in(key, names))
  }

  prove every given: Labels {
    if present == allowed and labels.in_order(given) and truth.meets_all(given, conditions) {
      families.has(truth.protected_of(given, protected_names))
    }
  } by {
    if present == allowed and labels.in_order(given) and truth.meets_all(given, conditions) {
      own = truth.protected_of(given, protected_names)
      keeps_protected(given, protected_names)
      prove truth.meets_all(own, on_protected)
      leave_none_over(keys, own, names, written_out)
    }
  }

  present == allowed
}

// The value that the filter asks each of these labels to equal, or none if it leaves one of them
// open.
fn required_labels(conditions: [Condition], names: Set<Text>) -> Labels? {
  claim if result is some(required) {
    labels.in_order(required)
      and (every name in names { labels.has_name(required, name) })
      and every label in required {
        names.has(label.name) and conditions.has(:equals(label.name, label.value))
      }
  }

  var required = Labels()
  sorted = names.keys().sorted()
  prove sorted.strictly_sorted((a, b) => a < b)
  for at, name in sorted {
    invariant required.size == at
    invariant every i, label in required {
      label.name == sorted[i] and conditions.has(:equals(label.name, label.value))
    }

    required.push(Label { name, value: try required_value(conditions, name) })
  }

  required
}

fn required_value(conditions: [Condition], name: Str) -> Text? {
  claim if result is some(value) { conditions.has(:equals(name, value)) }

  for condition in conditions {
    if condition is :equals(label, value) and label == name { return value }
  }

  none
}

// Returns the different cells of a label that would pass, or none if there's no end to them.
fn passing_cells(conditions: [Condition], name: Str) -> List<Cell>? {
  claim if result is some(cells) {
    every given: Labels {
      if truth.meets_all(given, conditions) { cells.has(truth.cell_in(given, name)) }
    }
  }

  relevant = conditions.filter(condition => condition.label() == name)
  candidates = try relevant.filter_map(named_cells).first()
  different = Set.of(candidates).keys()
  prove every cell in candidates { different.has(cell) }
  checks = relevant.map(Check.new)
  prove every given: Labels {
    if truth.meets_all(given, conditions) {
      every check in checks { check.judge(truth.cell_in(given, name)) is :passes }
    }
  }

  different.filter(cell => checks.all(check => check.judge(cell) is :passes))
}

fn named_cells(condition: Condition) -> List<Cell>? {
  claim if result is some(cells) {
    every given: Labels {
      if truth.meets(given, condition) { cells.has(truth.cell_in(given, condition.label())) }
    }
  }

  match condition {
    :equals(_, value) => [:value(value)]
    :one_of(_, values) => values.map(value => Cell.value(value))
    :absent(_) => [:absent]
    :differs(_, _) | :present(_) => none
  }
}

// --- Terms for claims ---

// Each family's key has only labels with these names.
pub spec fn is_keyed_by(families: Map<Labels, Family>, names: Set<Text>) -> Bool {
  every key, _ in families {
    labels.in_order(key) and every label in key { names.has(label.name) }
  }
}

// Every family outside `start..end` fails a condition on a protected label.
pub spec fn is_reach(
  conditions: [Condition],
  protected_names: Set<Text>,
  families: Map<Labels, Family>,
  start: Int,
  end: Int,
) -> Bool {
  0 <= start <= end <= families.size and every at in 0..families.size {
    start <= at < end or fails_on(families.key_at(at), conditions, protected_names)
  }
}

// Whether the labels fail a condition on one of these names.
spec fn fails_on(protected: Labels, conditions: [Condition], names: Set<Text>) -> Bool {
  any condition in conditions {
    names.has(condition.label()) and not truth.meets(protected, condition)
  }
}
