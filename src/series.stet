// A series as callers see it.
import ./labels { Label }
import ./tally { Tally }

// The overflow series has a case of its own, so no labels that are recorded can be mistaken for it.
pub type SeriesKey = labels(List<Label>) | overflow

pub data Series { key: SeriesKey, tally: Tally }

Series is Shown {
  fn text(self) -> Text {
    match @key {
      :labels(labels) => "\{{labels.map(label => "{label}").join(", ")}} {@tally}"
      :overflow => "(overflow) {@tally}"
    }
  }
}
