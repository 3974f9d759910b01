// Why a query can go by what a series shows.
part of series_view

// A series shows the truth about a record, apart from the labels that the record lost.
pub proof fn shows_truly(series: SeriesView, caps: Caps, record: Record) {
  require series.is_reliable(caps), series.entry.records.has(record)
  claim every name: Text {
    if not series.hides(name) or not labels.has_name(record.labels, name) {
      truth.cell_in(record.labels, name) == truth.cell_in(series.shown(), name)
    }
  }

  claim every condition: Condition {
    if series.answers(caps, condition) or not labels.has_name(record.labels, condition.label()) {
      truth.meets(record.labels, condition) == truth.meets(series.shown(), condition)
    }
  }

  prove series.entry.describes(series.protected, series.others, series.places, record)
}
