// Why a series stays true to its records.
part of entry

// No amount that's out of doubt had any of the labels.
pub proof fn doubts_enough(
  entry: Entry,
  protected: Labels,
  others: Labels,
  places: Places,
  names: [Text],
) {
  spec doubted = entry.records.filter(record => entry.doubts(record, names, places))
  spec rest = entry.records.filter(record => not entry.doubts(record, names, places))

  require entry.is_faithful(protected, others, places), names.size > 0
  require every name in names { entry.hides(protected, others, places, name) }
  require every name, _ in entry.losses { places.holders.has(name) }

  claim truth.adds_up_to(doubted, entry.doubted_by(names)) and doubted.size > 0
  claim every record in rest {
    every name in names { not labels.has_name(record.labels, name) }
  }

  if names.first_where(each => entry.losses.has(each)) is some(name) {
    prove not labels.has_name(protected + others, name)
    prove doubted
      == if names.all(each => each == name) { having(entry.records, name) } else { entry.records }
  } else {
    prove entry.hides(protected, others, places, names[0])
    prove doubted == entry.records.filter(record => has_unplaced(record, places))
  }
}

// A series of one record is counted right if each of its losses has the whole amount.
pub proof fn counts_one(
  entry: Entry,
  record: Record,
  protected: Labels,
  others: Labels,
  places: Places,
) {
  require entry.records == [record], entry.tally.amount == record.amount, entry.tally.count == 1
  require entry.describes(protected, others, places, record)
  require every name, loss in entry.losses {
    loss.tally == entry.tally and labels.has_name(record.labels, name)
  }

  require if any label in record.labels { not places.holders.has(label.name) } {
    entry.dropped == entry.tally and places.free == 0
  } else {
    entry.dropped == Tally {}
  }

  claim entry.counts_losses(protected, others, places)
}

// Two series that are counted right still are when they're combined.
pub proof fn counts_add_up(
  a: Entry,
  b: Entry,
  both: Entry,
  protected: Labels,
  key: Labels,
  places: Places,
) {
  require a.counts_losses(protected, key, places), b.counts_losses(protected, key, places)
  require both.records == a.records + b.records, is_sum(both.dropped, a.dropped, b.dropped)
  require every name: Text {
    both.losses.has(name) == (a.losses.has(name) or b.losses.has(name))
      and is_sum(lost_by(both.losses, name), lost_by(a.losses, name), lost_by(b.losses, name))
  }

  claim both.counts_losses(protected, key, places)
}

// Folding a label leaves a series true to its records.
pub proof fn stays_faithful(
  before: Entry,
  after: Entry,
  protected: Labels,
  key: Labels,
  places: Places,
  name: Str,
) {
  spec remaining = key.filter(label => label.name != name)

  require before.is_faithful(protected, key, places),
    after.dropped == before.dropped,
    after.tally == before.tally,
    after.records == before.records
  require every each: Text {
    after.losses.get(each)
      == if each == name and labels.has_name(key, name) {
        Loss { listings: 0, tally: before.tally }
      } else {
        before.losses.get(each)
      }
  }

  claim after.is_faithful(protected, remaining, places)

  prove if labels.has_name(key, name) { having(before.records, name) == before.records }

  prove after.counts_losses(protected, remaining, places)
}

// Names that take places later don't change the counts.
pub proof fn counts_outlast_places(
  entry: Entry,
  protected: Labels,
  others: Labels,
  before: Places,
  after: Places,
) {
  require entry.counts_losses(protected, others, before), after.follows(before)
  claim entry.counts_losses(protected, others, after)
}
