// A series as callers see it.
import ./labels { Label }
import ./printing
import ./tally { Tally }

// The overflow series has a case of its own, so no labels that are recorded can be mistaken for it.
pub type SeriesKey = labels(List<Label>) | overflow

// `folded` names the labels that were folded or trimmed from some of its amounts. `has_dropped`
// says whether any of them had a label dropped for the limit on names.
pub data Series { key: SeriesKey, tally: Tally, folded: List<Text> = [], has_dropped: Bool = false }

// A folded or trimmed label is shown as `name=*`, and any dropped ones as `*=*`.
Series is Shown {
  fn text(self) -> Text {
    :labels(labels) = @key else return "(overflow) {@tally}"
    var parts = labels.map(label => "{label}") + @folded.map(name => "{printing.name(name)}=*")
    if @has_dropped { parts.push("*=*") }
    "\{{parts.join(", ")}} {@tally}"
  }
}
