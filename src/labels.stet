// Sets of labels, in the one form in which they're stored and compared.
import ./printing

pub data Label { name: Text, value: Text }

Label is Ordered

Label is Shown {
  fn text(self) -> Text { "{printing.name(@name)}={printing.quoted(@value)}" }
}

// Sorted by name, with no name twice, so that equal sets are equal lists.
pub type Labels = List<Label>

pub spec fn in_order(labels: [Label]) -> Bool {
  every i in 0..labels.size {
    every j in 0..i { labels[j].name < labels[i].name }
  }
}

pub spec fn has_name(labels: [Label], name: Str) -> Bool {
  any label in labels { label.name == name }
}

// One amount was given two different values for the same label.
pub data ConflictingLabel { name: Text }

ConflictingLabel is Shown {
  fn text(self) -> Text {
    "the label {printing.name(@name)} was given two different values"
  }
}

pub spec fn has_conflict(pairs: [(Str, Str)]) -> Bool {
  any a in pairs {
    any b in pairs { a.0 == b.0 and a.1 != b.1 }
  }
}

// Accepts names and values in any order. A pair that's repeated counts once.
pub fn from_pairs(pairs: [(Str, Str)]) -> Labels fails ConflictingLabel {
  claim fails == has_conflict(pairs)
  claim if succeeds { in_order(result) }

  // No pair is dropped, and none is made up.
  claim if succeeds {
    every pair in pairs { result.has(Label { name: pair.0, value: pair.1 }) }
  }

  claim if succeeds {
    every label in result { pairs.has((label.name, label.value)) }
  }

  var labels = pairs.map(((name, value)) => Label { name, value })
  labels.sort()
  labels.dedup()

  // Keeping either value would file the amount under something that the caller didn't choose.
  for at in 1..labels.size {
    if labels[at - 1].name == labels[at].name { fail ConflictingLabel { name: labels[at].name } }
  }

  prove in_order(labels)
  prove every a in labels {
    every b in labels {
      if a.name == b.name { a.value == b.value }
    }
  }

  prove every pair in pairs { labels.has(Label { name: pair.0, value: pair.1 }) }
  labels
}

pub fn without(labels: [Label], name: Str) -> Labels {
  claim (result.size < labels.size) == has_name(labels, name)

  labels.filter(label => label.name != name)
}

// With this many labels or fewer, a scan is quicker than a binary search.
const few_labels = 8

pub fn value_of(labels: [Label], name: Str) -> Str? {
  claim if in_order(labels) {
    result == labels.first_where(label => label.name == name)?.value
  }

  if labels.size <= few_labels {
    return labels.first_where(label => label.name == name)?.value
  }

  found = try labels.get(labels.partition_point(label => label.name < name))
  if found.name == name { found.value[..] } else { none }
}
