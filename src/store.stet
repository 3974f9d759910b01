// Holds the labeled series, and folds labels away when it's told to shrink.
part proofs/store

import ./caps { Caps, NoOwnCap }
import ./choice
import ./entry { Entry, Loss, counts_one }
import ./family { Family }
import ./labels { Label, Labels }
import ./places { Places }
import ./report { Fold, FoldedLabel, TrimmedLabel }
import ./series { Series }
import ./tally { Tally }
import ./truth { Figure, Record }

pub type Store {
  pub readonly families: Map<Labels, Family> = Map(),  // By their protected labels.
  pub readonly size: Int = 0,                          // The series in all of the families.
  pub readonly places: Places,                         // For names.
  pub readonly caps: Caps,
  pub readonly first_dropped: Text? = none,
  pub readonly dropped: Tally = Tally {},  // The amounts that had any label dropped.
  pub readonly trimmed: Map<Text, TrimmedLabel> = Map(),
  folded: Map<Text, FoldedLabel> = Map(),
  history: List<PastFold> = [],
}
  claim @size == @families.values().sum(members => members.series.size)
  claim every protected, members in @families { members.protected == protected }
  claim every name, label in @folded { label.name == name }
  claim every name, label in @trimmed { label.name == name }
  claim every name: Text {
    if @has_lost(name) { @folded.has(name) or @trimmed.has(name) }
  }

  // Only a name that has a place is remembered, in a series or as a folded, trimmed or capped
  // label.
  claim every name: Text {
    if @puts_at_risk(name) or @folded.has(name) or @trimmed.has(name) { @places.holders.has(name) }
  }

  // A label has its cap until it's folded.
  claim every name, _ in @caps.values { @places.holders.has(name) and not @folded.has(name) }
  claim every cap in @caps.own { @caps.values.has(cap.name) or @folded.has(cap.name) }

// The figures for each label are in `Store.folded`, where later records add to them.
data PastFold { at_record: Int, series_saved: Int, names: List<Text> }

pub fn Store.new(take places: Places, take caps: Caps) -> Store {
  proved require every name, _ in caps.values { places.holders.has(name) }
  proved require every cap in caps.own { caps.values.has(cap.name) }

  Store { places, caps }
}

// Adds to the series with these protected and other labels, less any that have been folded or
// whose names or values find no place. Its steps are inline, as calls would slow each record by 2%.
pub fn Store.add(
  edit self,
  protected: Labels,
  take others: Labels,
  tally: Tally,
  record: ProofOnly<Record>,
) {
  proved require labels.in_order(others) and @is_arriving(record, protected, others, tally)
  claim if (old self).is_faithful() { @is_faithful() }
  claim if (old self).spares_the_rest() { @spares_the_rest() }
  claim if (old self).is_within_caps() { @is_within_caps() }
  claim @caps.follows(old @caps) and every name, _ in old @caps.values { @caps.values.has(name) }
  claim @size <= old @size + 1
  claim @places.follows(old @places) and @counts_drops(old self, tally, old others)
  claim @counts_trims(old self, tally, old others)
  claim every name in @places.holders {
    (old @places).holders.has(name) or labels.has_name(old others, name)
  }

  claim if (old self).history_is_whole() { @history_is_whole() }
  claim every name: Text { @is_folded(name) == (old self).is_folded(name) }
  claim every name: Text {
    if @puts_at_risk(name) {
      (old self).puts_at_risk(name) or labels.has_name(old others, name)
    }
  }

  claim @families.keys()
    == (old @families).keys() + if (old @families).has(protected) { [] } else { [protected] }
  claim @amount() == (old self).amount() + tally.amount
  claim every key: Labels {
    @amount_under(key)
      == (old self).amount_under(key) + if key == protected { tally.amount } else { 0 }
  }

  claim every figure: Figure {
    @measure(figure) == (old self).measure(figure) + figure.share_of(record)
  }

  (shown, entry) = @sift(others, tally, record)
  proof counts_one(entry, record, protected, shown, @places)
  proof outlasts_sifting(old self, self)
  @file(protected, shown, entry)
}

// Returns the labels that a record keeps, and an entry for its amount that marks the rest as lost.
inline fn Store.sift(
  edit self,
  take others: Labels,
  tally: Tally,
  record: ProofOnly<Record>,
) -> (Labels, Entry) {
  proved require labels.in_order(others) and tally.count == 1
  claim @has_admitted(old self, old others, tally) and @counts_drops(old self, tally, old others)
  claim @accounts_for(old others, result.0, result.1)
  claim result.1.tally == tally and result.1.records == [record]

  var entry = Entry { tally, records: proof_only([record]) }, shown = Labels()
  for at, label in take others {
    invariant @has_admitted(old self, (old others)[..at], tally)
    invariant @accounts_for((old others)[..at], shown, entry)

    // This step saves a long search.
    invariant every name, _ in @caps.values { @places.holders.has(name) and not @folded.has(name) }

    match @admit(label, tally) {
      :folded | :trimmed =>
        _ = entry.losses.put(label.name, Loss { listings: @caps.listings, tally })
      :dropped => entry.dropped = tally
      :kept => shown.push(label)
    }
  }

  if entry.has_dropped() { @dropped.add(tally) }
  (shown, entry)
}

// What becomes of an unprotected label when it's recorded.
type Fate = folded | dropped | trimmed | kept

// Gives the label's name and value places if it can, and notes any loss for the report.
inline fn Store.admit(edit self, label: Label, tally: Tally) -> Fate {
  if edit @folded.get(label.name) is some(folded) {
    folded.lost_by.add(tally)
    :folded
  } else if not @places.admit(label.name) {
    if @first_dropped is none { @first_dropped = label.name }
    :dropped
  } else if not @caps.admit(label) {
    count_trimmed(edit @trimmed, @caps, label, tally)
    :trimmed
  } else {
    :kept
  }
}

// A label is only trimmed once its places are gone, so only listing can add to the values it keeps.
fn count_trimmed(edit trimmed: Map<Text, TrimmedLabel>, caps: Caps, label: Label, tally: Tally) {
  proved require every name, each in trimmed { each.name == name }
  claim every name, each in trimmed { each.name == name }
  claim every name: Text {
    trimmed.has(name) == ((old trimmed).has(name) or name == label.name)
  }

  claim is_counted(trimmed, old trimmed, label.name, tally)
  claim every name: Text {
    name == label.name or trimmed.get(name) == (old trimmed).get(name)
  }

  edit counted = trimmed.get_or_insert_by(label.name, () => TrimmedLabel {
    name: label.name,
    values: caps.values[label.name].holders.size,
    first_value: label.value,
  })

  counted.lost_by.add(tally)
}

// Adds the entry to the series with just these labels, and starts that or its family if need be.
inline fn Store.file(edit self, protected: Labels, shown: Labels, take entry: Entry) {
  proved require labels.in_order(shown) and every label in shown { @places.holders.has(label.name) }
  proved require every name, _ in entry.losses { @folded.has(name) or @trimmed.has(name) }
  claim every name: Text {
    if @puts_at_risk(name) {
      (old self).puts_at_risk(name) or labels.has_name(shown, name) or (old entry.losses).has(name)
    }
  }

  claim every label: Label, listings: Size {
    if @lacks(label, listings) {
      (old self).lacks(label, listings) or (old entry).lacks(protected, shown, label, listings)
    }
  }

  edit members = @families.get_or_insert(protected, Family.new(protected))
  size_before = members.series.size
  members.add(shown, entry)
  @size += members.series.size - size_before
}

// Has a label keep one more value, and leaves the series as they are.
pub fn Store.list_value(edit self, name: Str, value: Str) fails NoOwnCap {
  claim fails == not (old @caps).added.has(name)
  claim if fails or (old @caps).keeps(name, value) {
    identical(self, old self)
  } else {
    @caps.adds_to_list(old @caps, name, value)
  }

  claim @has_amounts_of(old self)
  claim if (old self).spares_the_rest() { @spares_the_rest() }
  claim if (old self).is_within_caps() { @is_within_caps() }

  if not @caps.list_value(name, value) { return }
  if edit @trimmed.get(name) is some(trimmed) { trimmed.values += 1 }
}

// Folds labels until the series fit. There must be room for one series in each family.
pub fn Store.shrink_to(edit self, capacity: Int, at_record: Int) {
  claim @size <= capacity
  claim identical(@places, old @places) and @dropped == old @dropped
  claim if (old self).is_faithful() { @is_faithful() }
  claim if (old self).spares_the_rest() { @spares_the_rest() }
  claim if (old self).is_within_caps() { @is_within_caps() }
  claim @caps.is_part_of(old @caps) and identical(@trimmed, old @trimmed)
  claim if (old self).history_is_whole() { @history_is_whole() }
  claim every name: Text {
    if @puts_at_risk(name) { (old self).puts_at_risk(name) }
  }

  claim @families.keys() == (old @families).keys()
  claim if old @size <= capacity { identical(self, old self) }
  claim @amount() == (old self).amount()
  claim every key: Labels { @amount_under(key) == (old self).amount_under(key) }
  claim every figure: Figure { @measure(figure) == (old self).measure(figure) }

  while @size > capacity {
    spec before = self
    names = choice.labels_to_fold(@families)
    size_before = @size
    for name in names {
      invariant every each: Text {
        if @folded.has(each) { before.folded.has(each) or names.has(each) }
      }

      @fold(name)
    }

    @history.push(PastFold { at_record, series_saved: size_before - @size, names })
  }
}

// Gives up a label for good, in the series that there are and in all later records.
fn Store.fold(edit self, name: Str) {
  proved require @places.holders.has(name)
  claim identical(@history, old @history)
  claim if (old self).is_faithful() { @is_faithful() }
  claim if (old self).spares_the_rest() { @spares_the_rest() }
  claim if (old self).is_within_caps() { @is_within_caps() }
  claim @caps.is_part_of(old @caps) and identical(@trimmed, old @trimmed)
  claim every each: Text {
    @folded.has(each) == ((old @folded).has(each) or each == name)
  }

  claim every each: Text {
    if @puts_at_risk(each) { (old self).puts_at_risk(each) }
  }

  claim @families.keys() == (old @families).keys()
  claim @amount() == (old self).amount()
  claim every key: Labels { @amount_under(key) == (old self).amount_under(key) }
  claim every figure: Figure { @measure(figure) == (old self).measure(figure) }

  @folded[name] = @cost_of_folding(name)
  @caps.remove(name)
  for position in 0..@families.size {
    invariant @size == @families.values().sum(members => members.series.size)
    invariant every each: Text {
      if @puts_at_risk(each) { (old self).puts_at_risk(each) }
    }

    invariant every each: Text {
      if @has_lost(each) { @folded.has(each) or @trimmed.has(each) }
    }

    invariant if (old self).is_faithful() { @is_faithful() }
    invariant every label: Label, listings: Size {
      if @lacks(label, listings) { (old self).lacks(label, listings) or label.name == name }
    }

    invariant every label: Label {
      if @holds(label) { (old self).holds(label) }
    }

    invariant @families.keys() == (old @families).keys()
    invariant @amount() == (old self).amount()
    invariant every key: Labels { @amount_under(key) == (old self).amount_under(key) }
    invariant every figure: Figure { @measure(figure) == (old self).measure(figure) }
    invariant every protected, members in @families { members.protected == protected }

    edit members = @families.value_at(position)
    size_before = members.series.size
    members.fold(name)
    @size += members.series.size - size_before
  }
}

// What folding a label would give up, with what it has been trimmed from already.
fn Store.cost_of_folding(self, name: Str) -> FoldedLabel {
  var values = Set<Text>(), lost_by = @trimmed.get(name)?.lost_by else Tally {}
  for _, members in @families {
    for others, entry in members.series {
      value = labels.value_of(others, name) else continue
      values.add(value)
      lost_by.add(entry.tally)
    }
  }

  FoldedLabel { name, values: values.size, lost_by }
}

pub fn Store.is_only_trimmed(self, name: Str) -> Bool {
  @trimmed.has(name) and not @folded.has(name)
}

pub fn Store.folds(self) -> List<Fold> {
  claim if @history_is_whole() {
    every name: Text {
      if @is_folded(name) { report.names_label(result, name) }
    }
  }

  @history.map(past => Fold {
    at_record: past.at_record,
    series_saved: past.series_saved,
    labels: past.names.map(name => @folded[name]),
  })
}

// Returns the series in order of their labels.
pub fn Store.series(self) -> List<Series> {
  claim result.size == @size and result.sum(each => each.tally.amount) == @amount()

  var all = List<Series>()
  for position in 0..@families.size {
    invariant all.size == @families.values()[..position].sum(members => members.series.size)

    all.append(@families.value_at(position).to_series(@families.key_at(position)))
  }

  all.sort_with((a, b) => a.key is :labels(left) and b.key is :labels(right) and left < right)
  all
}

// --- Terms for claims ---

pub spec fn Store.amount(self) -> Int {
  opaque

  @families.values().sum(members => members.amount())
}

pub spec fn Store.measure(self, figure: Figure) -> Int {
  opaque

  @families.values().sum(members => members.measure(figure))
}

pub spec fn Store.is_faithful(self) -> Bool {
  opaque

  every _, members in @families { members.is_faithful(@places) }
}

pub spec fn Store.lacks(self, label: Label, listings: Size) -> Bool {
  any _, members in @families { members.lacks(label, listings) }
}

// Whether the label is folded, dropped or trimmed from any amount that has it, as things stand.
pub spec fn Store.gives_up(self, label: Label) -> Bool {
  @folded.has(label.name)
    or @places.free == 0 and not @places.holders.has(label.name)
    or @caps.turns_away(label)
}

// No amount has lost any other label, unless its value was listed after that amount was recorded.
// So none has been trimmed of a value that was kept at the time.
pub spec fn Store.spares_the_rest(self) -> Bool {
  opaque

  every label: Label, listings: Size {
    if @lacks(label, listings) {
      @folded.has(label.name)
        or listings <= @caps.listings
          and (@gives_up(label) or @caps.lists_after(label.name, label.value, listings))
    }
  }
}

pub spec fn Store.holds(self, label: Label) -> Bool {
  any _, members in @families { members.holds(label) }
}

// The series show only the values that a label's cap keeps, for as long as it has one.
pub spec fn Store.is_within_caps(self) -> Bool {
  opaque

  every label: Label {
    if @holds(label) { @folded.has(label.name) or @caps.allows(label) }
  }
}

pub spec fn Store.has_lost(self, name: Str) -> Bool {
  any _, members in @families { members.has_lost(name) }
}

// Whether some series treats the label as one that can be folded.
pub spec fn Store.puts_at_risk(self, name: Str) -> Bool {
  opaque

  any _, members in @families { members.shows(name) or members.has_lost(name) }
}

// These names have places, and no series has lost one or holds one where folding could reach it.
pub spec fn Store.protects(self, names: Set<Text>) -> Bool {
  every name in names { @places.holders.has(name) and not @puts_at_risk(name) }
}

pub spec fn Store.is_folded(self, name: Str) -> Bool { @folded.has(name) }

// This is broken between folding a label and noting it, so it can't be a claim of the type.
pub spec fn Store.history_is_whole(self) -> Bool {
  opaque

  every name, _ in @folded {
    any past in @history { past.names.has(name) }
  }
}

// The total for one combination of protected labels.
pub spec fn Store.amount_under(self, protected: Labels) -> Int {
  opaque

  if @families.get(protected) is some(members) { members.amount() } else { 0 }
}

// The labels and the tally are those of a record that's being made now.
spec fn Store.is_arriving(
  self,
  record: Record,
  protected: Labels,
  others: Labels,
  tally: Tally,
) -> Bool {
  tally.amount == record.amount
    and tally.count == 1
    and (every label in protected { @places.holders.has(label.name) })
    and record.listings == @caps.listings
    and labels.in_order(record.labels)
    and every label: Label {
      record.labels.has(label) == (protected.has(label) or others.has(label))
    }
}

// The amount is counted, once, just if one of its labels found no place.
pub spec fn Store.counts_drops(self, before: Store, tally: Tally, given: Labels) -> Bool {
  if every label in given { @places.holders.has(label.name) } { return @dropped == before.dropped }

  @places.free == 0
    and @dropped.amount == before.dropped.amount + tally.amount
    and @dropped.count == before.dropped.count + tally.count
}

// Whether the label with this name is neither folded nor dropped, and its value finds no place.
spec fn Store.trims(self, before: Store, given: [Label], name: Str) -> Bool {
  not before.folded.has(name)
    and @places.holders.has(name)
    and any label in given { label.name == name and before.caps.turns_away(label) }
}

// The amount is counted, once, for each label that's trimmed from it, and for no other.
pub spec fn Store.counts_trims(self, before: Store, tally: Tally, given: [Label]) -> Bool {
  opaque

  every name: Text {
    if @trims(before, given, name) {
      is_counted(@trimmed, before.trimmed, name, tally)
    } else {
      @trimmed.get(name) == before.trimmed.get(name)
    }
  }
}

spec fn is_counted(
  after: Map<Text, TrimmedLabel>,
  before: Map<Text, TrimmedLabel>,
  name: Str,
  tally: Tally,
) -> Bool {
  earlier = before.get(name)?.lost_by else Tally {}
  after.get(name) is some(label)
    and label.lost_by.amount == earlier.amount + tally.amount
    and label.lost_by.count == earlier.count + tally.count
}

// Nothing differs but the caps, and the counts of their values.
pub spec fn Store.has_amounts_of(self, before: Store) -> Bool {
  identical(self, Store { ..before, caps: @caps, trimmed: @trimmed }) and every name: Text {
    @trimmed.get(name)?.lost_by == before.trimmed.get(name)?.lost_by
  }
}
