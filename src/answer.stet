// The answer to a query, as callers see it.
import ./filter { Cell }
import ./printing
import ./tally { Tally }

// `key` has a cell for each label that the query groups by.
pub data Row { key: List<Cell>, tally: Tally }

Row is Shown {
  fn text(self) -> Text { "{@key} {@tally}" }
}

// The amounts that are known to pass the filter, in order of their keys. The rows add up to
// `total`.
pub data Breakdown { total: Tally, rows: List<Row> }

// What an answer depends on and no longer has.
pub data Gaps {
  folded: List<Text>,  // The labels that it needed, and that were folded, trimmed or maybe dropped.
  needs_overflow: Bool,  // Whether it needed the labels of amounts that overflowed.
  undecided: Tally,  // Amounts that may or may not pass the filter. They're in none of the rows.
  trimmed: List<Text> = [],  // Those of `folded` that have only been trimmed.
  dropped: List<Text> = [],  // Those of `folded` that have no place, and so may have been dropped.
}

Gaps is Shown {
  fn text(self) -> Text {
    (trimmed, dropped) = (Set.of(@trimmed), Set.of(@dropped))
    var needed = @folded.map(name => {
      how = if trimmed.has(name) {
        "trimmed"
      } else if dropped.has(name) {
        "possibly dropped"
      } else {
        "folded"
      }

      "the {how} label {printing.name(name)}"
    })

    if @needs_overflow { needed.push("labels that overflowed") }
    doubt = if @undecided.is_empty() { "" } else { ", so it may or may not include {@undecided}" }
    "it needs {needed.join(" and ")}{doubt}"
  }
}

// This is a variant, and not a flag, so that a caller can't overlook a gap.
pub type Answer = complete(Breakdown) | incomplete(Breakdown, Gaps)

pub fn Answer.is_complete(self) -> Bool { self is :complete(_) }
