// Explains which detail was given up.
import ./printing
import ./tally { Tally }

pub data FoldedLabel {
  name: Text,
  values: Int,     // How many different values it had when it was folded.
  lost_by: Tally,  // The amounts that had it, before the fold and since, apart from overflow.
}

// One time that room was made. It has several labels only if they made more than any one would.
pub data Fold {
  at_record: Int,  // The first record is number 1.
  series_saved: Int,
  labels: List<FoldedLabel>,
}

pub spec fn names_label(folds: [Fold], name: Str) -> Bool {
  any fold in folds {
    any label in fold.labels { label.name == name }
  }
}

// A capped label that had a value which it didn't keep. A fold leaves these figures as they are.
pub data TrimmedLabel {
  name: Text,
  values: Int,  // How many values are kept, with any that are listed and were never recorded.
  first_value: Text,  // The first that was trimmed.
  lost_by: Tally = Tally {},  // The amounts that it was trimmed from.
}

// `values` is how many different values have series of their own. If amounts overflow, the label
// with the most is the likely cause.
pub data ProtectedLabel { name: Text, values: Int }

pub data Report {
  limit: Int,
  series_count: Int,
  grand_total: Tally,
  folds: List<Fold>,  // The oldest is first.
  overflow: Tally,
  protected: List<ProtectedLabel>,
  name_limit: Int,
  first_dropped: Text?,              // The first name that found no place.
  dropped: Tally,                    // The amounts that had any label dropped, each counted once.
  trimmed: List<TrimmedLabel> = [],  // In order of their names.
}

Report is Shown {
  fn text(self) -> Text {
    usage = "{@series_count.with_commas()} of {@limit.with_commas()}"
    var lines: List<Text> = ["Total {@grand_total}, using {usage} series."]
    for label in @protected {
      lines.push("Protected {printing.name(label.name)}, with {values(label.values)}.")
    }

    for fold in @folds { lines.append(fold_lines(fold)) }
    lines.append(@trimmed.map(trimmed_line))
    if @first_dropped is some(first) {
      limit = @name_limit.with_noun("name", "names")
      name = printing.name(first)
      lines.push("Dropped labels past the limit of {limit}, starting with {name}, from {@dropped}.")
    }

    if not @overflow.is_empty() {
      lines.push("Overflowed {@overflow}, losing all labels, as no folding could make room.")
    } else if @folds.is_empty() and @trimmed.is_empty() and @first_dropped is none {
      lines.push("No detail was given up.")
    }

    lines.join("\n")
  }
}

fn fold_lines(fold: Fold) -> List<Text> {
  names = fold.labels.map(label => printing.name(label.name)).join(" and ")
  at = fold.at_record.with_commas()
  details = fold.labels.map(label => {
    name = printing.name(label.name)
    "  {name} had {values(label.values)} then, and is missing from {label.lost_by}."
  })

  ["Folded {names} at record {at}, which saved {fold.series_saved.with_commas()} series."] + details
}

fn trimmed_line(label: TrimmedLabel) -> Text {
  (name, first) = (printing.name(label.name), printing.quoted(label.first_value))
  "Trimmed {name} past {values(label.values)}, starting with {first}, from {label.lost_by}."
}

fn values(count: Int) -> Text { count.with_noun("value", "values") }
