// The amounts of one series, and the labels that they've lost.
part proofs/entry

import ./caps { Caps }
import ./filter { Condition }
import ./labels { Label, Labels }
import ./places { Places }
import ./tally { Tally }
import ./truth { Record }

// A label that a series has lost. `listings` is how many there had been when it first did. Their
// values were kept by then, so the series hasn't lost any of them.
pub data Loss {
  listings: Size,
  tally: Tally,  // The amounts that had the label. The series' other amounts never did.
}

pub type Losses = Map<Text, Loss>  // By the label's name.

// What's stored for one series. `losses` names the labels that any of its amounts had and lost,
// by folding or trimming. Dropped labels have no end of names, so `dropped` counts the amounts
// that had any.
pub data Entry {
  tally: Tally = Tally {},
  losses: Losses = Map(),
  dropped: Tally = Tally {},
  records: ProofOnly<List<Record>> = proof_only([]),
}

pub fn Entry.has_dropped(self) -> Bool { not @dropped.is_empty() }

// The amounts that may have had any of these labels, all of which the series has lost. It isn't
// known which losses came together, so for several that's all of its amounts. All dropped names
// count as one loss.
pub fn Entry.doubted_by(self, names: [Text]) -> Tally {
  name = names.first_where(each => @losses.has(each)) else return @dropped
  if names.all(each => each == name) { @losses[name].tally } else { @tally }
}

pub fn add_losses(edit losses: Losses, more: Losses) {
  claim every name: Text {
    is_sum(lost_by(losses, name), lost_by(old losses, name), lost_by(more, name))
  }

  claim every name: Text {
    losses.has(name) == ((old losses).has(name) or more.has(name))
  }

  claim every name, loss in old losses { losses[name].listings <= loss.listings }
  claim every name, loss in more { losses[name].listings <= loss.listings }

  for name, loss in more {
    edit both = losses.get_or_insert(name, Loss { listings: loss.listings, tally: Tally {} })
    both.listings = min(both.listings, loss.listings)
    both.tally.add(loss.tally)
  }
}

// --- Terms for claims ---

// Whether the record is one of those that `doubted_by` counts.
pub spec fn Entry.doubts(self, record: Record, names: [Text], places: Places) -> Bool {
  name = names.first_where(each => @losses.has(each)) else return has_unplaced(record, places)
  labels.has_name(record.labels, name) or any each in names { each != name }
}

// The series shows only labels that its records had, and any that it doesn't show is marked as
// lost.
pub spec fn Entry.is_faithful(self, protected: Labels, others: Labels, places: Places) -> Bool {
  @records.size > 0
    and truth.adds_up_to(@records, @tally)
    and (every record in @records { @describes(protected, others, places, record) })
    and @counts_losses(protected, others, places)
}

// Each loss counts just the amounts that had its label, and `dropped` those that had a name with no
// place.
pub spec fn Entry.counts_losses(self, protected: Labels, others: Labels, places: Places) -> Bool {
  opaque

  (every name: Text {
    if not labels.has_name(protected + others, name)
        and (places.free > 0 or places.holders.has(name)) {
      truth.adds_up_to(having(@records, name), lost_by(@losses, name))
    }
  })
    and (every _, loss in @losses { loss.tally.count > 0 })
    and truth.adds_up_to(@records.filter(record => has_unplaced(record, places)), @dropped)
    and (@dropped.count == 0 or places.free == 0)
}

spec fn having(records: [Record], name: Str) -> [Record] {
  records.filter(record => labels.has_name(record.labels, name))
}

spec fn lost_by(losses: Losses, name: Str) -> Tally { losses.get(name)?.tally else Tally {} }

spec fn has_unplaced(record: Record, places: Places) -> Bool {
  any label in record.labels { not places.holders.has(label.name) }
}

// A series that has dropped any label counts as having lost every name that has no place.
pub spec fn Entry.marks_lost(self, places: Places, name: Str) -> Bool {
  @losses.has(name) or @has_dropped() and places.free == 0 and not places.holders.has(name)
}

// The same, and it's marked as having lost the label by the time there were this many listings.
pub spec fn Entry.marks_lost_by(self, places: Places, name: Str, listings: Int) -> Bool {
  @losses.get(name) is some(loss) and loss.listings <= listings
    or @has_dropped() and places.free == 0 and not places.holders.has(name)
}

// Whether the series has lost this label.
pub spec fn Entry.hides(
  self,
  protected: Labels,
  others: Labels,
  places: Places,
  name: Str,
) -> Bool {
  @marks_lost(places, name) and truth.cell_in(protected + others, name) is :absent
}

// Whether an amount that came after this many listings had the label, and the series doesn't show
// it.
pub spec fn Entry.lacks(
  self,
  protected: Labels,
  others: Labels,
  label: Label,
  listings: Size,
) -> Bool {
  not protected.has(label)
    and not others.has(label)
    and any record in @records { record.listings == listings and record.labels.has(label) }
}

// Whether the labels that the series still has, and the values that it can't have had, are enough
// to fail a filter.
pub spec fn Entry.is_ruled_out(
  self,
  protected: Labels,
  others: Labels,
  places: Places,
  caps: Caps,
  conditions: [Condition],
) -> Bool {
  any condition in conditions {
    (not @hides(protected, others, places, condition.label())
        or truth.is_settled(condition, caps, @losses))
      and not truth.meets(protected + others, condition)
  }
}

pub spec fn Entry.describes(
  self,
  protected: Labels,
  others: Labels,
  places: Places,
  record: Record,
) -> Bool {
  given = record.labels
  labels.in_order(given)
    and (every label in protected { given.has(label) })
    and (every label in others { given.has(label) })
    and every label in given {
      protected.has(label)
        or others.has(label)
        or @marks_lost_by(places, label.name, record.listings)
    }
}

spec fn is_sum(both: Tally, a: Tally, b: Tally) -> Bool {
  both.amount == a.amount + b.amount and both.count == a.count + b.count
}
