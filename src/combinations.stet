// The arguments by which a filter rules out the overflow series, or other families. It's only for
// proofs.
import ./filter { Cell }
import ./labels { Label, Labels }
import ./truth { cells_in }

// Every way to add one of the cells to one of the combinations.
pub spec fn extended(combinations: [[Cell]], cells: [Cell]) -> [[Cell]] {
  claim result.size == combinations.size * cells.size
  claim every earlier in combinations {
    every cell in cells { result.has(earlier + [cell]) }
  }

  last = cells.last() else return []
  extended(combinations, cells[..cells.size - 1]) + combinations.map(earlier => earlier + [last])
}

pub spec fn uses_only(given: [Label], names: [Str]) -> Bool {
  labels.in_order(given) and every label in given { names.has(label.name) }
}

proof fn tells_apart(a: [Label], b: [Label], names: [Str]) {
  require uses_only(a, names), uses_only(b, names), cells_in(a, names) == cells_in(b, names)
  claim a == b

  prove every label in a { b.has(label) }

  prove every label in b { a.has(label) }
}

// No other labels with the same names equal all of these.
pub proof fn meets_only_itself(wanted: [Label], other: [Label]) {
  require labels.in_order(wanted), labels.in_order(other)
  require every label in wanted { truth.meets(other, :equals(label.name, label.value)) }
  require every label in other { labels.has_name(wanted, label.name) }
  claim other == wanted
}

// If there are as many different keys as combinations, there's no combination left for another.
pub proof fn leave_none_over(keys: [Labels], other: Labels, names: [Str], combinations: [[Cell]]) {
  require keys.all_distinct(key => key), keys.size == combinations.size
  require every key in keys {
    uses_only(key, names) and combinations.has(cells_in(key, names))
  }

  require uses_only(other, names), combinations.has(cells_in(other, names))
  claim keys.has(other)

  prove every a in keys {
    every b in keys {
      if cells_in(a, names) == cells_in(b, names) { a == b }
    }
  } by {
    tells_apart(a, b, names)
  }

  pigeonhole(keys, key => cells_in(key, names), combinations)
  prove every key in keys {
    if cells_in(key, names) == cells_in(other, names) { key == other }
  } by {
    tells_apart(key, other, names)
  }
}
