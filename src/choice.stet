// Decides which label to give up when there are too many series. It changes nothing itself.
import ./family { Family }
import ./labels { Labels }

// A series, as its family's position and its unprotected labels.
data Member { family: Int, labels: Labels }

// For one label, the positions of the series that have each of its values.
type Holders = Map<Text, List<Int>>

// Returns the label whose removal would combine the most series. A tie goes to the label with more
// values, since it's likelier to be the one that's exploding, and then to the first by name.
pub fn label_to_fold(families: Map<Labels, Family>) -> Text {
  members = members_of(families)
  ranks = holders_by_name(members).map((name, holders) => {
    (-series_combined(members, name, holders), -holders.size, Text(name))
  })

  best = ranks.min() else panic("series of one family differ in some unprotected label")
  best.2
}

fn members_of(families: Map<Labels, Family>) -> Set<Member> {
  var members = Set<Member>()
  for position in 0..families.size {
    for key, _ in families.value_at(position).series {
      members.put(Member { family: position, labels: key })
    }
  }

  members
}

// With this index, weighing a label only visits the series that have it.
fn holders_by_name(members: Set<Member>) -> Map<Text, Holders> {
  var index = Map<Text, Holders>()
  for position in 0..members.size {
    for label in members.key_at(position).labels {
      index.get_or_insert(label.name, Map()).get_or_insert(label.value, []).push(position)
    }
  }

  index
}

// How many fewer series there would be without this label.
fn series_combined(members: Set<Member>, name: Str, holders: Holders) -> Int {
  var reduced = Set<Member>(), combined = 0
  for _, positions in holders {
    for position in positions {
      member = members.key_at(position)
      rest = Member { family: member.family, labels: labels.without(member.labels, name) }

      // It may meet a series that never had the label, or another that has just lost it.
      if members.has(rest) or not reduced.put(rest) { combined += 1 }
    }
  }

  combined
}
