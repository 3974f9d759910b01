// Conditions on labels, which have a third answer for when the label is no longer known.
import ./caps { Caps }
import ./entry { Losses }
import ./labels { Label, Labels }
import ./printing
import ./truth

// What is known of one label, for all of the amounts in a series or a row.
pub type Cell = value(Text) | absent | folded | overflow

Cell is Shown {
  fn text(self) -> Text {
    match self {
      :value(value) => printing.quoted(value)
      :absent => "(absent)"
      :folded => "(folded)"
      :overflow => "(overflow)"
    }
  }
}

pub fn Cell.is_known(self) -> Bool { self is :value(_) | :absent }

// The first Text is a label's name. An amount that lacks the label passes `differs`.
pub type Condition =
  | equals(Text, Text)
  | differs(Text, Text)
  | one_of(Text, List<Text>)
  | present(Text)
  | absent(Text)

pub type Verdict = passes | rejected | undecided

pub fn Condition.label(self) -> Str {
  match self {
    :equals(name, _) | :differs(name, _) | :one_of(name, _) | :present(name) | :absent(name) => name
  }
}

// A condition that's ready to judge many series. A `one_of` may have as many values as there are
// series, so they're looked up in a set.
pub type Check {
  pub readonly condition: Condition,
  choices: Set<Text>,
  // It has an answer in a series that first lost the label after this many listings, or more.
  pub readonly settled_after: Size? = none,
}
  claim if @condition is :one_of(_, values) {
    every value: Text { @choices.has(value) == values.has(value) }
  }

pub fn Check.new(condition: Condition) -> Check {
  claim result.condition == condition and result.settled_after is none

  Check { condition, choices: if condition is :one_of(_, values) { Set.of(values) } else { Set() } }
}

pub fn Check.with_caps(condition: Condition, caps: Caps) -> Check {
  claim result.condition == condition
  claim every losses: Losses {
    result.is_settled(losses) == truth.is_settled(condition, caps, losses)
  }

  Check { ..Check.new(condition), settled_after: all_kept_after(condition, caps) }
}

// A label that still has its cap can only have been lost by trimming, which spares its kept values.
// So to a condition that names no others, a lost value is the same as none. Returns how many
// listings it took for that to be so, or none if it isn't.
fn all_kept_after(condition: Condition, caps: Caps) -> Size? {
  kept = try caps.values.get(condition.label())
  match condition {
    :equals(name, value) | :differs(name, value) if kept.holders.has(value) =>
      caps.listing_of(name, value)
    :one_of(name, values) if values.all(value => kept.holders.has(value)) =>
      values.map(value => caps.listing_of(name, value)).max() else 0
    else => none
  }
}

pub fn Check.is_settled(self, losses: Losses) -> Bool {
  needed = @settled_after else return false
  needed == 0 or losses.get(@label()) is some(loss) and needed <= loss.listings
}

pub fn Check.label(self) -> Str { @condition.label() }

pub fn Check.judge(self, cell: Cell, losses: Losses = Map()) -> Verdict {
  claim (result is :undecided) == not (cell.is_known() or cell is :folded and @is_settled(losses))
  claim if cell is :folded and @is_settled(losses) {
    (result is :passes) == (@condition is :differs(_, _) | :absent(_))
  }

  claim every given: Labels {
    if truth.cell_in(given, @label()) == cell {
      (result is :passes) == truth.meets(given, @condition)
    }
  }

  match cell {
    :value(value) => if @accepts(value) { :passes } else { :rejected }
    :folded if not @is_settled(losses) => :undecided
    :absent | :folded => if @accepts(none) { :passes } else { :rejected }
    :overflow => :undecided
  }
}

fn Check.accepts(self, value: Str?) -> Bool {
  match @condition {
    :equals(_, wanted) => value == wanted
    :differs(_, unwanted) => value != unwanted
    :one_of(_, _) => value is some(text) and @choices.has(text)
    :present(_) => value is not none
    :absent(_) => value is none
  }
}

// Whether amounts with just these protected and other labels pass all of the checks.
pub fn passes(protected: [Label], others: [Label], checks: [Check]) -> Bool {
  proved require labels.in_order(protected) and labels.in_order(others)
  claim result == every check in checks { truth.meets(protected + others, check.condition) }

  checks.all(check => check.judge(cell_among(protected, others, check.label())) is :passes)
}

pub fn cell_among(protected: [Label], others: [Label], name: Str) -> Cell {
  proved require labels.in_order(protected) and labels.in_order(others)
  claim result == truth.cell_in(protected + others, name)

  value = labels.value_of(protected, name) else labels.value_of(others, name) else return :absent
  :value(value)
}
