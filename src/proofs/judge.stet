// Why only some of a series' amounts need be in doubt.
part of judge

// A series' amounts that are out of doubt can be taken as having just the labels that it shows.
pub proof fn splits_truly(judge: Judge, series: SeriesView, ruling: Ruling) {
  spec entry = series.entry
  spec doubted = entry.records.filter(record => entry.doubts(record, ruling.needed, series.places))
  spec rest = entry.records.filter(record => not entry.doubts(record, ruling.needed, series.places))

  require series.is_reliable(judge.caps), ruling.needed.size > 0
  require judge.needs_just(ruling.needed, series), judge.upholds(ruling, entry.records)

  claim truth.adds_up_to(doubted, entry.doubted_by(ruling.needed)) and doubted.size > 0
  claim rest.sum(record => record.amount) + doubted.sum(record => record.amount)
      == entry.tally.amount
    and rest.size + doubted.size == entry.tally.count
  claim judge.takes_as_shown(rest, series)
  claim judge.upholds(ruling, doubted)

  doubts_enough(entry, series.protected, series.others, series.places, ruling.needed)
  prove every condition in judge.conditions {
    series.answers(judge.caps, condition) or ruling.needed.has(condition.label())
  }

  prove every record in rest {
    every condition in judge.conditions {
      truth.meets(record.labels, condition) == truth.meets(series.shown(), condition)
    }
  } by {
    shows_truly(series, judge.caps, record)
  }

  prove every record in rest {
    every name in judge.group_by {
      truth.cell_in(record.labels, name) == truth.cell_in(series.shown(), name)
    }
  } by {
    shows_truly(series, judge.caps, record)
  }
}
