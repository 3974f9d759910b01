// Limits how many values each label keeps.
import ./labels { Label }
import ./places { PlaceCount, Places }
import ./printing

// One label's own cap. It keeps the values in `keep`, and the first `places` others.
pub data Cap { name: Text, keep: List<Text> = [], places: PlaceCount = 0 }

// A label was given a cap of its own, though it's protected or has another.
pub data ConflictingCap { name: Text }

ConflictingCap is Shown {
  fn text(self) -> Text {
    "the label {printing.name(@name)} was given a cap, but is protected or already has one"
  }
}

// A value was to be listed for a label that has no cap of its own, or has been folded.
pub data NoOwnCap { name: Text }

NoOwnCap is Shown {
  fn text(self) -> Text {
    "the label {printing.name(@name)} can't list a value, as it has no cap of its own or was folded"
  }
}

// Fails with the first label by name that can't have its cap.
pub fn refuse_conflicts(own: [Cap], protect: [Str]) fails ConflictingCap {
  claim fails == has_conflict(own, protect)

  var taken = Set.of(protect.map(name => Text(name)))
  names = own.map(cap => cap.name).sorted()
  proof permutation_distinct(own.map(cap => cap.name), names, name => name)
  for at, name in names {
    invariant every each: Text {
      taken.has(each) == (protect.has(each) or names[..at].has(each))
    }

    invariant names[..at].all_distinct(each => each)
    invariant every each in names[..at] { not protect.has(each) }

    if not taken.add(name) { fail ConflictingCap { name } }
  }
}

pub type Caps {
  pub readonly general: PlaceCount?,
  // By the label's name. A label under the general cap is added when it first comes.
  pub readonly values: Map<Text, Places>,
  // For each label that still has its own cap, the values that were listed after the table was
  // made. Those listings are numbered from 1, across all of the labels.
  pub readonly added: Map<Text, Map<Text, Size>>,
  pub readonly listings: Size = 0,  // How many there have been.
  pub readonly own: ProofOnly<List<Cap>>,
}
  // A label keeps every value that it first listed. Its other values and free places add up to its
  // cap, and one more for each value that it has listed since.
  claim every name, kept in @values {
    every cap in @own {
      if cap.name == name {
        @added.get(name) is some(later)
          and kept.holders.count(value => not cap.keep.has(value)) + kept.free
            == cap.places + later.size
          and every value in cap.keep { kept.holders.has(value) and not later.has(value) }
      }
    }
  }

  claim every name, kept in @values {
    @own.any(cap => cap.name == name)
      or @general is some(count) and kept.holders.size + kept.free == count
  }

  claim every name: Text {
    @added.has(name) == (@values.has(name) and @own.any(cap => cap.name == name))
  }

  claim every name, values in @added {
    every value, number in values { @keeps(name, value) and 1 <= number <= @listings }
  }

pub fn Caps.new(general: PlaceCount?, own: [Cap]) -> Caps {
  proved require own.all_distinct(cap => cap.name)
  claim result.general == general and result.own == own and result.listings == 0
  claim every name: Text { result.values.has(name) == own.any(cap => cap.name == name) }

  values = Map.of(own, cap => (cap.name, Places.new(cap.places, Set.of(cap.keep))))
  added = Map.of(own, cap => (cap.name, Map<Text, Size>()))
  prove every cap in own {
    values.get(cap.name) is some(kept)
      and kept.free == cap.places
      and every value: Text { kept.holders.has(value) == cap.keep.has(value) }
  }

  prove every cap in own { added.get(cap.name) is some(later) and later.size == 0 }
  prove every name: Text { added.has(name) == values.has(name) }
  Caps { general, values, added, own: proof_only(own) }
}

// Keeps the value from now on, without a place. Returns false if it was already kept.
pub fn Caps.list_value(edit self, name: Str, value: Str) -> Bool fails NoOwnCap {
  claim if succeeds { result == not (old self).keeps(name, value) }
  claim fails == not (old @added).has(name)
  claim if fails or (old self).keeps(name, value) {
    identical(self, old self)
  } else {
    @adds_to_list(old self, name, value)
  }

  if not @added.has(name) { fail NoOwnCap { name } }
  if @values[name].holders.has(value) { return false }
  prove not @added[name].has(value)
  @values[name].reserve(value)
  @listings += 1
  @added[name][value] = @listings
  true
}

// The number of the listing that made the value kept, or 0 if none did.
pub fn Caps.listing_of(self, name: Str, value: Str) -> Size {
  claim every count: Size { @lists_after(name, value, count) == (result > count) }

  added = @added.get(name) else return 0
  added.get(value) else 0
}

// Gives the label's value a place if it needs one and one is free. Returns whether it's kept.
pub fn Caps.admit(edit self, label: Label) -> Bool {
  proved require @values.has(label.name) or every cap in @own { cap.name != label.name }
  claim result == not (old self).turns_away(label) and result == @allows(label)
  claim @follows(old self) and every name, _ in old @values { @values.has(name) }
  claim identical(@added, old @added)
  claim every each: Label {
    if (old self).allows(each) { @allows(each) }
  }

  claim every each: Label {
    if (old self).turns_away(each) { @turns_away(each) }
  }

  claim every name: Text {
    name == label.name or identical(@values.get(name), (old @values).get(name))
  }

  // This spares a table with no caps a lookup for each label.
  if @general is none and @values.is_empty() { return true }
  if edit @values.get(label.name) is some(found) { return found.admit(label.value) }
  count = @general else return true
  @values.get_or_insert(label.name, Places.new(count, Set())).admit(label.value)
}

// Forgets a label that has been folded, and so keeps no values.
pub fn Caps.remove(edit self, name: Str) {
  claim not @values.has(name) and @has_lists_of(old self)
  claim every each: Text {
    each == name or identical(@values.get(each), (old @values).get(each))
  }

  @values.swap_remove(name)
  @added.swap_remove(name)
}

// --- Terms for claims ---

pub spec fn has_conflict(own: [Cap], protect: [Str]) -> Bool {
  not own.all_distinct(cap => cap.name) or any cap in own { protect.has(cap.name) }
}

// Whether the value is listed for its label, or has a place.
pub spec fn Caps.keeps(self, name: Str, value: Str) -> Bool {
  @values.get(name) is some(kept) and kept.holders.has(value)
}

// Whether the value was only listed after there had been this many listings.
pub spec fn Caps.lists_after(self, name: Str, value: Str, listings: Int) -> Bool {
  @added.get(name) is some(values) and values.get(value) is some(number) and number > listings
}

// Whether the label's value is kept, or it has no cap.
pub spec fn Caps.allows(self, label: Label) -> Bool {
  @keeps(label.name, label.value) or @general is none and not @values.has(label.name)
}

// The caps are the same ones, and nothing has been listed.
spec fn Caps.has_lists_of(self, before: Caps) -> Bool {
  @general == before.general
    and @own == before.own
    and @listings == before.listings
    and every name, _ in @added { identical(@added.get(name), before.added.get(name)) }
}

// The caps are the same ones, and no label that still has its cap has given up a value.
pub spec fn Caps.follows(self, before: Caps) -> Bool {
  @has_lists_of(before) and every name, kept in @values {
    if before.values.get(name) is some(earlier) { kept.follows(earlier) }
  }
}

// Nothing has changed, except that some labels may have been forgotten.
pub spec fn Caps.is_part_of(self, before: Caps) -> Bool {
  @has_lists_of(before)
    and every name, _ in @values { identical(@values.get(name), before.values.get(name)) }
}

// The value has become a listed one, by the latest listing. No other value has come or gone, and
// each label has as many free places as it had.
pub spec fn Caps.adds_to_list(self, before: Caps, name: Str, value: Str) -> Bool {
  @general == before.general
    and @own == before.own
    and @listings == before.listings + 1
    and (every each: Text { @values.get(each)?.free == before.values.get(each)?.free })
    and every label: Label {
      is_new = label.name == name and label.value == value
      @keeps(label.name, label.value) == (is_new or before.keeps(label.name, label.value))
        and every count: Size {
          @lists_after(label.name, label.value, count)
            == if is_new {
              count < @listings
            } else {
              before.lists_after(label.name, label.value, count)
            }
        }
    }
}

// Whether the label's value isn't kept, and would find no place.
pub spec fn Caps.turns_away(self, label: Label) -> Bool {
  kept = @values.get(label.name) else return @general == 0
  kept.free == 0 and not kept.holders.has(label.value)
}
