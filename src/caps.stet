// Limits how many values each label keeps.
import ./labels { Label }
import ./places { PlaceCount, Places }
import ./printing

// One label's own cap. It keeps the values in `keep`, and the first `places` others.
pub data Cap { name: Text, keep: List<Text> = [], places: PlaceCount = 0 }

// A label was given a cap of its own, though it's protected or has another.
pub data ConflictingCap { name: Text }

ConflictingCap is Shown {
  fn text(self) -> Text {
    "the label {printing.name(@name)} was given a cap, but is protected or already has one"
  }
}

// A value was to be listed for a label that has no cap of its own, or has been folded.
pub data NoOwnCap { name: Text }

NoOwnCap is Shown {
  fn text(self) -> Text {
    "the label {printing.name(@name)} can't list a value, as it has no cap of its own or was folded"
  }
}

pub spec fn has_conflict(own: [Cap], protect: [Str]) -> Bool {
  not own.all_distinct(cap => cap.name) or any cap in own { protect.has(cap.name) }
}

// Fails with the first label by name that can't have its cap.
pub fn refuse_conflicts(own: [Cap], protect: [Str]) fails ConflictingCap {
  claim fails == has_conflict(own, protect)

  var taken = Set.of(protect.map(name => Text(name)))
  names = own.map(cap => cap.name).sorted()
  proof permutation_distinct(own.map(cap => cap.name), names, name => name)
  for at, name in names {
    invariant every each: Text {
      taken.has(each) == (protect.has(each) or names[..at].has(each))
    }

    invariant names[..at].all_distinct(each => each)
    invariant every each in names[..at] { not protect.has(each) }

    if not taken.add(name) { fail ConflictingCap { name } }
  }
}

// The labels that a series has lost, each with how many listings there had been when it first did.
// The values of those listings were kept by then, so the series hasn't lost any of them.
pub type Losses = Map<Text, Size>

pub type Caps {
  pub readonly general: PlaceCount?,
  // By the label's name. A label under the general cap is added when it first comes.
  pub readonly values: Map<Text, Places>,
  // For each label that still has its own cap, the values that were listed after the table was
  // made. Those listings are numbered from 1, across all of the labels.
  pub readonly added: Map<Text, Map<Text, Size>>,
  pub readonly listings: Size = 0,  // How many there have been.
  pub readonly own: ProofOnly<List<Cap>>,
}
  // A label keeps every value that it lists, and its other values and free places add up to its
  // cap.
  claim every name, kept in @values {
    every cap in @own {
      if cap.name == name {
        kept.holders.count(value => not cap.keep.has(value)) + kept.free == cap.places
          and every value in cap.keep { kept.holders.has(value) }
      }
    }
  }

  claim every name, kept in @values {
    @own.any(cap => cap.name == name)
      or @general is some(count) and kept.holders.size + kept.free == count
  }

// Whether the value is listed for its label, or has a place.
pub spec fn Caps.keeps(self, name: Str, value: Str) -> Bool {
  @values.get(name) is some(kept) and kept.holders.has(value)
}

// Whether the value was only listed after there had been this many listings.
pub spec fn Caps.lists_after(self, name: Str, value: Str, listings: Int) -> Bool {
  @added.get(name) is some(values) and values.get(value) is some(number) and number > listings
}

// Whether the label's value is kept, or it has no cap.
pub spec fn Caps.allows(self, label: Label) -> Bool {
  @keeps(label.name, label.value) or @general is none and not @values.has(label.name)
}

// The caps are the same ones, and no label that still has its cap has given up a value.
pub spec fn Caps.follows(self, before: Caps) -> Bool {
  @general == before.general and @own == before.own and every name, kept in @values {
    if before.values.get(name) is some(earlier) { kept.follows(earlier) }
  }
}

// Nothing has changed, except that some labels may have been forgotten.
pub spec fn Caps.is_part_of(self, before: Caps) -> Bool {
  @general == before.general
    and @own == before.own
    and every name, _ in @values { identical(@values.get(name), before.values.get(name)) }
}

// Whether the label's value isn't kept, and would find no place.
pub spec fn Caps.turns_away(self, label: Label) -> Bool {
  kept = @values.get(label.name) else return @general == 0
  kept.free == 0 and not kept.holders.has(label.value)
}

pub fn Caps.new(general: PlaceCount?, own: [Cap]) -> Caps {
  proved require own.all_distinct(cap => cap.name)
  claim result.general == general and result.own == own
  claim every name: Text { result.values.has(name) == own.any(cap => cap.name == name) }

  values = Map.of(own, cap => (cap.name, Places.new(cap.places, Set.of(cap.keep))))
  added = Map.of(own, cap => (cap.name, Map<Text, Size>()))
  Caps { general, values, added, own: proof_only(own) }
}

// Keeps the value from now on, without a place. One that's already kept is left as it is.
pub fn Caps.list_value(edit self, name: Str, value: Str) fails NoOwnCap {
  edit added = @added.get(name) else fail NoOwnCap { name }
  if not @values[name].reserve(value) { return }
  @listings += 1
  added[value] = @listings
}

// The number of the listing that made the value kept, or 0 if none did.
pub fn Caps.listing_of(self, name: Str, value: Str) -> Size {
  added = @added.get(name) else return 0
  added.get(value) else 0
}

// Gives the label's value a place if it needs one and one is free. Returns whether it's kept.
pub fn Caps.admit(edit self, label: Label) -> Bool {
  proved require @values.has(label.name) or every cap in @own { cap.name != label.name }
  claim result == not (old self).turns_away(label) and result == @allows(label)
  claim @follows(old self) and every name, _ in old @values { @values.has(name) }
  claim every each: Label {
    if (old self).allows(each) { @allows(each) }
  }

  claim every each: Label {
    if (old self).turns_away(each) { @turns_away(each) }
  }

  claim every name: Text {
    name == label.name or identical(@values.get(name), (old @values).get(name))
  }

  // This spares a table with no caps a lookup for each label.
  if @general is none and @values.is_empty() { return true }
  if edit @values.get(label.name) is some(found) { return found.admit(label.value) }
  count = @general else return true
  @values.get_or_insert(label.name, Places.new(count, Set())).admit(label.value)
}

// Forgets a label that has been folded, and so keeps no values.
pub fn Caps.remove(edit self, name: Str) {
  claim not @values.has(name) and @general == old @general and @own == old @own
  claim every each: Text {
    each == name or identical(@values.get(each), (old @values).get(each))
  }

  @values.swap_remove(name)
  @added.swap_remove(name)
}
