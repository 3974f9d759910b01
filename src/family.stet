// A family is the series that have the same protected labels. It doesn't hold those labels itself,
// so nothing that's done to it can touch them.
import ./caps { Caps, Loss, Losses }
import ./filter { Condition }
import ./labels { Label, Labels }
import ./places { Places }
import ./series { Series }
import ./tally { Tally }
import ./truth { Figure, Record }

// What's kept for one series. `losses` names the labels that any of its amounts had and lost,
// by folding or trimming. Dropped labels have no end of names, so `dropped` counts the amounts
// that had any.
pub data Entry {
  tally: Tally = Tally {},
  losses: Losses = Map(),
  dropped: Tally = Tally {},
  records: ProofOnly<List<Record>> = proof_only([]),
}

pub fn Entry.has_dropped(self) -> Bool { not @dropped.is_empty() }

// The amounts that may have had any of these labels, all of which the series has lost. It isn't
// known which losses came together, so for several that's all of its amounts. All dropped names
// count as one loss.
pub fn Entry.doubted_by(self, names: [Text]) -> Tally {
  name = names.first_where(each => @losses.has(each)) else return @dropped
  if names.all(each => each == name) { @losses[name].tally } else { @tally }
}

// Whether the record is one of those that `doubted_by` counts.
pub spec fn Entry.doubts(self, record: Record, names: [Text], places: Places) -> Bool {
  name = names.first_where(each => @losses.has(each)) else return has_unplaced(record, places)
  labels.has_name(record.labels, name) or any each in names { each != name }
}

// No amount that's out of doubt had any of the labels.
pub proof fn doubts_enough(
  entry: Entry,
  protected: Labels,
  others: Labels,
  places: Places,
  names: [Text],
) {
  spec doubted = entry.records.filter(record => entry.doubts(record, names, places))
  spec rest = entry.records.filter(record => not entry.doubts(record, names, places))

  require entry.is_faithful(protected, others, places), names.size > 0
  require every name in names { entry.hides(protected, others, places, name) }
  require every name, _ in entry.losses { places.holders.has(name) }

  claim truth.adds_up_to(doubted, entry.doubted_by(names)) and doubted.size > 0
  claim every record in rest {
    every name in names { not labels.has_name(record.labels, name) }
  }

  if names.first_where(each => entry.losses.has(each)) is some(name) {
    prove not labels.has_name(protected + others, name)
    prove doubted
      == if names.all(each => each == name) { having(entry.records, name) } else { entry.records }
  } else {
    prove entry.hides(protected, others, places, names[0])
    prove doubted == entry.records.filter(record => has_unplaced(record, places))
  }
}

// The series shows only labels that its records had, and any that it doesn't show is marked as
// lost.
pub spec fn Entry.is_faithful(self, protected: Labels, others: Labels, places: Places) -> Bool {
  @records.size > 0
    and truth.adds_up_to(@records, @tally)
    and (every record in @records { @describes(protected, others, places, record) })
    and @counts_losses(protected, others, places)
}

// Each loss counts just the amounts that had its label, and `dropped` those that had a name with no
// place.
pub spec fn Entry.counts_losses(self, protected: Labels, others: Labels, places: Places) -> Bool {
  opaque

  (every name: Text {
    if not labels.has_name(protected + others, name)
        and (places.free > 0 or places.holders.has(name)) {
      truth.adds_up_to(having(@records, name), lost_by(@losses, name))
    }
  })
    and (every _, loss in @losses { loss.tally.count > 0 })
    and truth.adds_up_to(@records.filter(record => has_unplaced(record, places)), @dropped)
    and (@dropped.count == 0 or places.free == 0)
}

spec fn having(records: [Record], name: Str) -> [Record] {
  records.filter(record => labels.has_name(record.labels, name))
}

spec fn lost_by(losses: Losses, name: Str) -> Tally { losses.get(name)?.tally else Tally {} }

spec fn has_unplaced(record: Record, places: Places) -> Bool {
  any label in record.labels { not places.holders.has(label.name) }
}

// A series that has dropped any label counts as having lost every name that has no place.
pub spec fn Entry.marks_lost(self, places: Places, name: Str) -> Bool {
  @losses.has(name) or @has_dropped() and places.free == 0 and not places.holders.has(name)
}

// The same, and it's marked as having lost the label by the time there were this many listings.
pub spec fn Entry.marks_lost_by(self, places: Places, name: Str, listings: Int) -> Bool {
  @losses.get(name) is some(loss) and loss.listings <= listings
    or @has_dropped() and places.free == 0 and not places.holders.has(name)
}

// Whether the series has lost this label.
pub spec fn Entry.hides(
  self,
  protected: Labels,
  others: Labels,
  places: Places,
  name: Str,
) -> Bool {
  @marks_lost(places, name) and truth.cell_in(protected + others, name) is :absent
}

// Whether an amount that came after this many listings had the label, and the series doesn't show
// it.
pub spec fn Entry.lacks(
  self,
  protected: Labels,
  others: Labels,
  label: Label,
  listings: Size,
) -> Bool {
  not protected.has(label)
    and not others.has(label)
    and any record in @records { record.listings == listings and record.labels.has(label) }
}

// Whether the labels that the series still has, and the values that it can't have had, are enough
// to fail a filter.
pub spec fn Entry.is_ruled_out(
  self,
  protected: Labels,
  others: Labels,
  places: Places,
  caps: Caps,
  conditions: [Condition],
) -> Bool {
  any condition in conditions {
    (not @hides(protected, others, places, condition.label())
        or truth.is_settled(condition, caps, @losses))
      and not truth.meets(protected + others, condition)
  }
}

pub spec fn Entry.describes(
  self,
  protected: Labels,
  others: Labels,
  places: Places,
  record: Record,
) -> Bool {
  given = record.labels
  labels.in_order(given)
    and (every label in protected { given.has(label) })
    and (every label in others { given.has(label) })
    and every label in given {
      protected.has(label)
        or others.has(label)
        or @marks_lost_by(places, label.name, record.listings)
    }
}

// Each key is a series' unprotected labels.
pub type Family {
  pub readonly series: Map<Labels, Entry> = Map(),
  pub readonly protected: ProofOnly<Labels>,  // Its protected labels, which only proofs can see.
}
  claim every others, _ in @series { labels.in_order(others) }

pub spec fn Family.is_faithful(self, places: Places) -> Bool {
  every others, entry in @series { entry.is_faithful(@protected, others, places) }
}

pub fn Family.new(protected: Labels) -> Family { Family { protected: proof_only(protected) } }

pub spec fn Family.measure(self, figure: Figure) -> Int {
  @series.values().sum(entry => figure.over(entry.records))
}

pub spec fn Family.amount(self) -> Int { @series.values().sum(entry => entry.tally.amount) }

pub spec fn Family.shows(self, name: Str) -> Bool {
  any others, _ in @series { labels.has_name(others, name) }
}

pub spec fn Family.holds(self, label: Label) -> Bool {
  any others, _ in @series { others.has(label) }
}

pub spec fn Family.has_lost(self, name: Str) -> Bool {
  any _, entry in @series { entry.losses.has(name) }
}

pub spec fn Family.lacks(self, label: Label, listings: Size) -> Bool {
  any others, entry in @series { entry.lacks(@protected, others, label, listings) }
}

// Adds to the series that has these labels, and starts it if there is none.
pub fn Family.add(edit self, key: Labels, take entry: Entry) {
  proved require labels.in_order(key)
  claim every places: Places {
    if (old self).is_faithful(places) and (old entry).is_faithful(@protected, key, places) {
      @is_faithful(places)
    }
  }

  claim @protected == old @protected
  claim every name: Text {
    if @shows(name) { (old self).shows(name) or labels.has_name(key, name) }
  }

  claim every name: Text {
    if @has_lost(name) { (old self).has_lost(name) or (old entry.losses).has(name) }
  }

  claim every label: Label, listings: Size {
    if @lacks(label, listings) {
      (old self).lacks(label, listings) or (old entry).lacks(@protected, key, label, listings)
    }
  }

  claim every label: Label {
    if @holds(label) { (old self).holds(label) or key.has(label) }
  }

  claim @amount() == (old self).amount() + old entry.tally.amount
  claim every figure: Figure {
    @measure(figure) == (old self).measure(figure) + figure.over(old entry.records)
  }

  if edit @series.get(key) is some(found) {
    spec before = found
    found.tally.add(entry.tally)
    add_losses(edit found.losses, entry.losses)
    found.dropped.add(entry.dropped)
    found.records = proof_only(found.records + entry.records)
    prove every places: Places {
      if before.counts_losses(@protected, key, places)
          and entry.counts_losses(@protected, key, places) {
        found.counts_losses(@protected, key, places)
      }
    } by {
      counts_add_up(before, entry, found, @protected, key, places)
    }
  } else {
    @series[key] = entry
  }
}

spec fn is_sum(both: Tally, a: Tally, b: Tally) -> Bool {
  both.amount == a.amount + b.amount and both.count == a.count + b.count
}

proof fn counts_add_up(
  a: Entry,
  b: Entry,
  both: Entry,
  protected: Labels,
  key: Labels,
  places: Places,
) {
  require a.counts_losses(protected, key, places), b.counts_losses(protected, key, places)
  require both.records == a.records + b.records, is_sum(both.dropped, a.dropped, b.dropped)
  require every name: Text {
    both.losses.has(name) == (a.losses.has(name) or b.losses.has(name))
      and is_sum(lost_by(both.losses, name), lost_by(a.losses, name), lost_by(b.losses, name))
  }

  claim both.counts_losses(protected, key, places)
}

fn add_losses(edit losses: Losses, more: Losses) {
  claim every name: Text {
    is_sum(lost_by(losses, name), lost_by(old losses, name), lost_by(more, name))
  }

  claim every name: Text {
    losses.has(name) == ((old losses).has(name) or more.has(name))
  }

  claim every name, loss in old losses { losses[name].listings <= loss.listings }
  claim every name, loss in more { losses[name].listings <= loss.listings }

  for name, loss in more {
    edit both = losses.get_or_insert(name, Loss { listings: loss.listings, tally: Tally {} })
    both.listings = min(both.listings, loss.listings)
    both.tally.add(loss.tally)
  }
}

// Removes a label from every series, and combines those that are then alike.
pub fn Family.fold(edit self, name: Str) {
  claim every places: Places {
    if (old self).is_faithful(places) { @is_faithful(places) }
  }

  claim @protected == old @protected
  claim every each: Text {
    if @shows(each) { (old self).shows(each) }
  }

  claim every each: Text {
    if @has_lost(each) {
      (old self).has_lost(each) or each == name and (old self).shows(each)
    }
  }

  claim every label: Label, listings: Size {
    if @lacks(label, listings) { (old self).lacks(label, listings) or label.name == name }
  }

  claim every label: Label {
    if @holds(label) { (old self).holds(label) }
  }

  claim @amount() == (old self).amount()
  claim every figure: Figure { @measure(figure) == (old self).measure(figure) }

  before = replace(edit @series, Map()).into_list()
  spec all = before
  for at, (key, entry) in take before {
    invariant every places: Places {
      if (old self).is_faithful(places) { @is_faithful(places) }
    }

    invariant @protected == old @protected
    invariant every each: Text {
      if @shows(each) { (old self).shows(each) }
    }

    invariant every each: Text {
      if @has_lost(each) {
        (old self).has_lost(each) or each == name and (old self).shows(each)
      }
    }

    invariant every label: Label, listings: Size {
      if @lacks(label, listings) { (old self).lacks(label, listings) or label.name == name }
    }

    invariant every label: Label {
      if @holds(label) { (old self).holds(label) }
    }

    invariant @amount() == all[..at].sum(pair => pair.1.tally.amount)
    invariant every figure: Figure {
      @measure(figure) == all[..at].sum(pair => figure.over(pair.1.records))
    }

    remaining = labels.without(key, name)
    var moved = entry

    // A fold spares no value, and every amount of a series has the labels that it shows.
    if remaining.size < key.size {
      moved.losses[name] = Loss { listings: 0, tally: moved.tally }
    }

    prove every places: Places {
      if (old self).is_faithful(places) { moved.is_faithful(@protected, remaining, places) }
    } by {
      stays_faithful(all[at].1, moved, @protected, key, places, name)
    }

    @add(remaining, moved)
  }
}

proof fn stays_faithful(
  before: Entry,
  after: Entry,
  protected: Labels,
  key: Labels,
  places: Places,
  name: Str,
) {
  spec remaining = key.filter(label => label.name != name)

  require before.is_faithful(protected, key, places),
    after.dropped == before.dropped,
    after.tally == before.tally,
    after.records == before.records
  require every each: Text {
    after.losses.get(each)
      == if each == name and labels.has_name(key, name) {
        Loss { listings: 0, tally: before.tally }
      } else {
        before.losses.get(each)
      }
  }

  claim after.is_faithful(protected, remaining, places)

  prove if labels.has_name(key, name) { having(before.records, name) == before.records }

  prove after.counts_losses(protected, remaining, places)
}

// A series of one record is counted right if each of its losses has the whole amount.
pub proof fn counts_one(
  entry: Entry,
  record: Record,
  protected: Labels,
  others: Labels,
  places: Places,
) {
  require entry.records == [record], entry.tally.amount == record.amount, entry.tally.count == 1
  require entry.describes(protected, others, places, record)
  require every name, loss in entry.losses {
    loss.tally == entry.tally and labels.has_name(record.labels, name)
  }

  require if any label in record.labels { not places.holders.has(label.name) } {
    entry.dropped == entry.tally and places.free == 0
  } else {
    entry.dropped == Tally {}
  }

  claim entry.counts_losses(protected, others, places)
}

// Names that take places later don't change what a series has lost.
pub proof fn outlasts_places(members: Family, before: Places, after: Places) {
  require members.is_faithful(before), after.follows(before)
  claim members.is_faithful(after)

  prove every others, entry in members.series {
    entry.counts_losses(members.protected, others, after)
  } by {
    counts_outlast_places(entry, members.protected, others, before, after)
  }
}

proof fn counts_outlast_places(
  entry: Entry,
  protected: Labels,
  others: Labels,
  before: Places,
  after: Places,
) {
  require entry.counts_losses(protected, others, before), after.follows(before)
  claim entry.counts_losses(protected, others, after)
}

// Returns the series as callers see them, given the family's protected labels.
pub fn Family.to_series(self, protected: [Label]) -> List<Series> {
  claim result.size == @series.size and result.sum(each => each.tally.amount) == @amount()

  @series.map((others, entry) => Series {
    key: :labels((protected + others).sorted()),
    tally: entry.tally,
    folded: entry.losses.keys().sorted(),
    has_dropped: entry.has_dropped(),
  })
}
