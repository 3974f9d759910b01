// Limits how many values each label keeps.
import ./labels { Label }
import ./places { PlaceCount, Places }
import ./printing

// One label's own cap. It keeps the values in `keep`, and the first `places` others.
pub data Cap { name: Text, keep: List<Text> = [], places: PlaceCount = 0 }

// A label was given a cap of its own, though it's protected or has another.
pub data ConflictingCap { name: Text }

ConflictingCap is Shown {
  fn text(self) -> Text {
    "the label {printing.name(@name)} was given a cap, but is protected or already has one"
  }
}

// Fails with the first label by name that can't have its cap.
pub fn refuse_conflicts(own: [Cap], protect: [Str]) fails ConflictingCap {
  var taken = Set.of(protect.map(name => Text(name)))
  for name in own.map(cap => cap.name).sorted() {
    if not taken.add(name) { fail ConflictingCap { name } }
  }
}

pub type Caps {
  pub readonly general: PlaceCount?,
  // By the label's name. A label under the general cap is added when it first comes.
  pub readonly values: Map<Text, Places>,
}

// Whether the value is listed for its label, or has a place.
pub spec fn Caps.keeps(self, name: Str, value: Str) -> Bool {
  @values.get(name) is some(kept) and kept.holders.has(value)
}

// Whether the label's value isn't kept, and would find no place.
pub spec fn Caps.turns_away(self, label: Label) -> Bool {
  kept = @values.get(label.name) else return @general == 0
  kept.free == 0 and not kept.holders.has(label.value)
}

pub fn Caps.new(general: PlaceCount?, own: [Cap]) -> Caps {
  claim result.general == general
  claim every name: Text { result.values.has(name) == own.any(cap => cap.name == name) }

  Caps { general, values: Map.of(own, cap => (cap.name, Places.new(cap.places, Set.of(cap.keep)))) }
}

// Gives the label's value a place if it needs one and one is free. Returns whether it's kept.
pub fn Caps.admit(edit self, label: Label) -> Bool {
  claim result == not (old self).turns_away(label)
  claim every each: Label {
    if (old self).turns_away(each) { @turns_away(each) }
  }

  claim every name: Text {
    name == label.name or identical(@values.get(name), (old @values).get(name))
  }

  // This spares a table with no caps a lookup for each label.
  if @general is none and @values.is_empty() { return true }
  if edit @values.get(label.name) is some(found) { return found.admit(label.value) }
  count = @general else return true
  @values.get_or_insert(label.name, Places.new(count, Set())).admit(label.value)
}

// Forgets a label that has been folded, and so keeps no values.
pub fn Caps.remove(edit self, name: Str) {
  claim not @values.has(name) and @general == old @general
  claim every each: Text {
    each == name or identical(@values.get(each), (old @values).get(each))
  }

  @values.swap_remove(name)
}
