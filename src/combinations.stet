// The counting argument by which a filter rules out the overflow series. It's only for proofs.
import ./filter { Cell }
import ./labels { Label, Labels }
import ./truth

// What some labels say for each of the names.
pub spec fn of(given: [Label], names: [Str]) -> [Cell] {
  names.map(name => truth.cell_in(given, name))
}

// Every way to add one of the cells to one of the combinations.
pub spec fn extended(combinations: [[Cell]], cells: [Cell]) -> [[Cell]] {
  claim result.size == combinations.size * cells.size
  claim every earlier in combinations {
    every cell in cells { result.has(earlier + [cell]) }
  }

  last = cells.last() else return []
  extended(combinations, cells[..cells.size - 1]) + combinations.map(earlier => earlier + [last])
}

pub spec fn uses_only(given: [Label], names: [Str]) -> Bool {
  labels.in_order(given) and every label in given { names.has(label.name) }
}

proof fn tells_apart(a: [Label], b: [Label], names: [Str]) {
  require uses_only(a, names), uses_only(b, names), of(a, names) == of(b, names)
  claim a == b

  prove every name in names { truth.cell_in(a, name) == truth.cell_in(b, name) }
  prove every label in a { b.has(label) } by {
    prove truth.cell_in(a, label.name) == :value(label.value)
  }

  prove every label in b { a.has(label) } by {
    prove truth.cell_in(b, label.name) == :value(label.value)
  }

  same_members_sorted(a, b, (x, y) => x.name < y.name)
}

// If there are as many different keys as combinations, there's no combination left for another.
pub proof fn leave_none_over(keys: [Labels], other: Labels, names: [Str], combinations: [[Cell]]) {
  require keys.all_distinct(key => key), keys.size == combinations.size
  require every key in keys { uses_only(key, names) and combinations.has(of(key, names)) }
  require uses_only(other, names), combinations.has(of(other, names))
  claim keys.has(other)

  prove every a in keys {
    every b in keys {
      if of(a, names) == of(b, names) { a == b }
    }
  } by {
    tells_apart(a, b, names)
  }

  pigeonhole(keys, key => of(key, names), combinations)
  prove every key in keys {
    if of(key, names) == of(other, names) { key == other }
  } by {
    tells_apart(key, other, names)
  }
}
