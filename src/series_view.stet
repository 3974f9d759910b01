// One series as a query reads it, with all that it takes to say what's known of each label.
part proofs/series_view

import ./caps { Caps }
import ./entry { Entry }
import ./filter { Cell, Condition }
import ./labels { Label }
import ./places { Places }
import ./truth { Record }

pub type SeriesView {
  pub readonly protected: [Label],
  pub readonly others: [Label],
  pub readonly entry: read Entry,
  pub readonly places: read Places,  // The table's places for names.
}
  claim labels.in_order(@protected) and labels.in_order(@others)

pub fn SeriesView.new(
  protected: [Label],
  others: [Label],
  entry: Entry,
  places: Places,
) -> SeriesView {
  proved require labels.in_order(protected) and labels.in_order(others)

  SeriesView { protected, others, entry, places }
}

// The label's cell in the amounts that may have lost it.
pub fn SeriesView.cell(self, name: Str) -> Cell {
  claim result == if @hides(name) { :folded } else { truth.cell_in(@shown(), name) }

  cell = @shown_cell(name)
  if cell is :absent
      and (@entry.losses.has(name) or @entry.has_dropped() and @places.excludes(name)) {
    :folded
  } else {
    cell
  }
}

// The label's cell in the amounts that didn't lose it.
pub fn SeriesView.shown_cell(self, name: Str) -> Cell {
  claim result == truth.cell_in(@shown(), name)

  filter.cell_among(@protected, @others, name)
}

// --- Terms for claims ---

pub spec fn SeriesView.shown(self) -> [Label] { @protected + @others }

// Whether the series has lost this label.
pub spec fn SeriesView.hides(self, name: Str) -> Bool {
  @entry.hides(@protected, @others, @places, name)
}

pub spec fn SeriesView.is_ruled_out(self, caps: Caps, conditions: [Condition]) -> Bool {
  @entry.is_ruled_out(@protected, @others, @places, caps, conditions)
}

// Whether the series' labels are enough to answer the condition.
pub spec fn SeriesView.answers(self, caps: Caps, condition: Condition) -> Bool {
  not @hides(condition.label()) or truth.is_settled(condition, caps, @entry.losses)
}

// The series is faithful to its records, and has lost no value that it's taken to have spared.
pub spec fn SeriesView.is_reliable(self, caps: Caps) -> Bool {
  opaque

  @entry.is_faithful(@protected, @others, @places)
    and (every name, _ in @entry.losses { @places.holders.has(name) })
    and every record in @entry.records {
      every name: Text {
        if @hides(name) {
          not truth.has_spared_value(record.labels, caps, @entry.losses, name)
        }
      }
    }
}
