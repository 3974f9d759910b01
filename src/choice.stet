// Decides which labels to give up when there are too many series. It changes nothing itself.
import ./family { Family }
import ./labels { Labels }
import ./partition { Partition }

// A series, as its family's position and its unprotected labels.
data Member { family: Int, labels: Labels }

// For one label, the positions of the series that have each of its values.
type Holders = Map<Text, List<Int>>

// Returns the label whose removal would combine the most series. A tie goes to the label with more
// values, since it's likelier to be the one that's exploding, and then to the first by name. If no
// label would combine any by itself, it returns several that do so together.
//
// Some family has to have more than one series.
pub fn labels_to_fold(families: Map<Labels, Family>) -> List<Text> {
  members = members_of(families)
  index = holders_by_name(members)
  ranks = index.map((name, holders) => {
    (-series_combined(members, name, holders), -holders.size, Text(name))
  })

  best = ranks.min() else panic("series of one family differ in some unprotected label")
  if best.0 < 0 { [best.2] } else { exploding_together(members, index) }
}

fn members_of(families: Map<Labels, Family>) -> Set<Member> {
  var members = Set<Member>()
  for position in 0..families.size {
    for key, _ in families.value_at(position).series {
      members.put(Member { family: position, labels: key })
    }
  }

  members
}

// With this index, weighing a label only visits the series that have it.
fn holders_by_name(members: Set<Member>) -> Map<Text, Holders> {
  var index = Map<Text, Holders>()
  for position in 0..members.size {
    for label in members.key_at(position).labels {
      index.get_or_insert(label.name, Map()).get_or_insert(label.value, []).push(position)
    }
  }

  index
}

// How many fewer series there would be without this label.
fn series_combined(members: Set<Member>, name: Str, holders: Holders) -> Int {
  var reduced = Set<Member>(), combined = 0
  for _, positions in holders {
    for position in positions {
      member = members.key_at(position)
      rest = Member { family: member.family, labels: labels.without(member.labels, name) }

      // It may meet a series that never had the label, or another that has just lost it.
      if members.has(rest) or not reduced.put(rest) { combined += 1 }
    }
  }

  combined
}

// Finds labels that make room when they're all removed, and of which none could be spared. Each
// label in turn is kept if two series would still be alike with only the kept labels. Those that
// look least like an identifier get the first turns.
fn exploding_together(members: Set<Member>, index: Map<Text, Holders>) -> List<Text> {
  turns = index.map((name, holders) => (-repeats(holders), holders.size, Text(name))).sorted()
  var alike = Partition.new(members.map(member => member.family)), needed = List<Text>()
  for (_, _, name) in turns {
    if not alike.split_unless_all_apart(index[name].values()) { needed.push(name) }
  }

  needed.sorted()
}

// How many series share their value with an earlier one. For an identifier, none do.
fn repeats(holders: Holders) -> Int { holders.map((_, positions) => positions.size - 1).sum() }
