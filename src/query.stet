// Filters and groups series, and keeps track of what the answer couldn't know.
import ./filter { Cell, Condition }
import ./tally { Tally }

// `key` has a cell for each label that the query groups by.
pub data Row { key: List<Cell>, tally: Tally }

Row is Shown {
  fn text(self) -> Text { "{@key} {@tally}" }
}

// The amounts that are known to pass the filter, in order of their keys. The rows add up to
// `total`.
pub data Breakdown { total: Tally, rows: List<Row> }

// What an answer depends on and no longer has.
pub data Gaps {
  folded: List<Text>,  // The folded labels that it needed.
  needs_overflow: Bool,  // Whether it needed the labels of amounts that overflowed.
  undecided: Tally,  // Amounts that may or may not pass the filter. They're in none of the rows.
}

Gaps is Shown {
  fn text(self) -> Text {
    var needed = @folded.map(name => "the folded label {name}")
    if @needs_overflow { needed.push("labels that overflowed") }
    doubt = if @undecided.is_empty() { "" } else { ", so it may or may not include {@undecided}" }
    "it needs {needed.join(" and ")}{doubt}"
  }
}

// This is a variant, and not a flag, so that a caller can't overlook a gap.
pub type Answer = complete(Breakdown) | incomplete(Breakdown, Gaps)

pub fn Answer.is_complete(self) -> Bool { self is :complete(_) }

// Builds an answer from the series, which are offered to it one at a time.
pub type Query {
  conditions: [Condition],
  group_by: [Str],
  rows: Map<List<Cell>, Tally> = Map(),
  total: Tally = Tally {},
  undecided: Tally = Tally {},
  unknown: Set<(Text, Cell)> = Set(),  // Each label that was needed, and what stood in its place.
}

pub fn Query.new(conditions: [Condition], group_by: [Str]) -> Query {
  Query { conditions, group_by }
}

// `cell_of` says what the series knows of a label.
pub fn Query.offer(edit self, tally: Tally, cell_of: fn(Str) -> Cell) {
  // If one condition rules the series out, it doesn't matter what else the series has lost.
  var is_decided = true
  for condition in @conditions {
    match filter.judge(condition, cell_of(condition.label())) {
      :rejected => return
      :undecided => is_decided = false
      :passes => {}
    }
  }

  for name in @conditions.map(condition => condition.label()) + @group_by {
    cell = cell_of(name)
    if not cell.is_known() { @unknown.put((name, cell)) }
  }

  if is_decided {
    @rows.get_or_insert(@group_by.map(cell_of), Tally {}).add(tally)
    @total.add(tally)
  } else {
    @undecided.add(tally)
  }
}

pub fn Query.answer(self) -> Answer {
  var rows = @rows.map((key, tally) => Row { key, tally })
  rows.sort_by(row => row.key.map(sort_key))
  breakdown = Breakdown { total: @total, rows }
  if @unknown.is_empty() { return :complete(breakdown) }

  :incomplete(breakdown, Gaps {
    folded: @unknown.keys().filter(gap => gap.1 is :folded).map(gap => gap.0).sorted(),
    needs_overflow: @unknown.any(gap => gap.1 is :overflow),
    undecided: @undecided,
  })
}

fn sort_key(cell: Cell) -> (Int, Text) {
  match cell {
    :value(value) => (0, value)
    :absent => (1, "")
    :folded => (2, "")
    :overflow => (3, "")
  }
}
