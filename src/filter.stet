// Conditions on labels, which have a third answer for when the label is no longer known.
import ./labels { Labels }
import ./printing
import ./truth

// What is known of one label, for all of the amounts in a series or a row.
pub type Cell = value(Text) | absent | folded | overflow

Cell is Shown {
  fn text(self) -> Text {
    match self {
      :value(value) => printing.quoted(value)
      :absent => "(absent)"
      :folded => "(folded)"
      :overflow => "(overflow)"
    }
  }
}

pub fn Cell.is_known(self) -> Bool { self is :value(_) | :absent }

// The first Text is a label's name. An amount that lacks the label passes `differs`.
pub type Condition =
  | equals(Text, Text)
  | differs(Text, Text)
  | one_of(Text, List<Text>)
  | present(Text)
  | absent(Text)

pub type Verdict = passes | rejected | undecided

pub fn Condition.label(self) -> Str {
  match self {
    :equals(name, _) | :differs(name, _) | :one_of(name, _) | :present(name) | :absent(name) => name
  }
}

pub fn judge(condition: Condition, cell: Cell) -> Verdict {
  claim (result is :undecided) == not cell.is_known()
  claim every given: Labels {
    if truth.cell_in(given, condition.label()) == cell {
      (result is :passes) == truth.meets(given, condition)
    }
  }

  match cell {
    :value(value) => if condition.accepts(value) { :passes } else { :rejected }
    :absent => if condition.accepts(none) { :passes } else { :rejected }
    :folded | :overflow => :undecided
  }
}

fn Condition.accepts(self, value: Str?) -> Bool {
  match self {
    :equals(_, wanted) => value == wanted
    :differs(_, unwanted) => value != unwanted
    :one_of(_, wanted) => wanted.any(each => value == each)
    :present(_) => value is not none
    :absent(_) => value is none
  }
}

// Returns the different cells of a label that would pass, or none if there's no end to them.
pub fn passing_cells(conditions: [Condition], name: Str) -> List<Cell>? {
  claim if result is some(cells) {
    every given: Labels {
      if truth.meets_all(given, conditions) { cells.has(truth.cell_in(given, name)) }
    }
  }

  relevant = conditions.filter(condition => condition.label() == name)
  candidates = try relevant.filter_map(listed_cells).first()
  prove every given: Labels {
    if truth.meets_all(given, relevant) { candidates.has(truth.cell_in(given, name)) }
  }

  different = Set.of(candidates).keys()
  prove every cell in candidates { different.has(cell) }
  different.filter(cell => relevant.all(condition => judge(condition, cell) is :passes))
}

fn listed_cells(condition: Condition) -> List<Cell>? {
  claim if result is some(cells) {
    every given: Labels {
      if truth.meets(given, condition) { cells.has(truth.cell_in(given, condition.label())) }
    }
  }

  match condition {
    :equals(_, value) => [:value(value)]
    :one_of(_, values) => values.map(value => Cell.value(value))
    :absent(_) => [:absent]
    :differs(_, _) | :present(_) => none
  }
}
