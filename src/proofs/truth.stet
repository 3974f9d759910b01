// What a figure comes to when its records are all alike.
part of truth

// A figure includes all of a series' records or none of them, unless it needs a label that's lost.
pub proof fn all_or_none(figure: Figure, records: [Record], tally: Tally, is_included: Bool) {
  require adds_up_to(records, tally)
  require every record in records { figure.includes(record) == is_included }
  claim figure.over(records) == if is_included { figure.read(tally) } else { 0 }
}

pub proof fn none_pass(figure: Figure, records: [Record]) {
  require every record in records { not meets_all(record.labels, figure.conditions) }
  claim figure.over(records) == 0
}
