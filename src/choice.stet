// Decides which labels to give up when there are too many series. It changes nothing itself.
import ./family { Family }
import ./labels { Label, Labels }
import ./partition { Partition }

// A series, as its family's position and its unprotected labels.
data Member { family: Int, labels: [Label] }

// For one label, the positions of the series that have each of its values.
type Holders = Map<Text, List<Int>>

// Returns the label whose removal would combine the most series. A tie goes to the label with more
// values, since it's likelier to be the one that's exploding, and then to the first by name. But
// ids that explode together hide each other's effect, so it returns several labels if they have
// more values than that one and would combine more. If it combines nothing, any labels will do.
//
// Some family has to have more than one series.
pub fn labels_to_fold(families: Map<Labels, Family>) -> List<Text> {
  claim every name in result {
    any _, members in families { members.shows(name) }
  }

  members = members_of(families)
  index = holders_by_name(members)
  combined = series_combined(members, index)
  ranks = List.filled_by(index.size, at => {
    (-combined[at], -index.value_at(at).size, Text(index.key_at(at)))
  })

  best = ranks.min() else panic("series of one family differ in some unprotected label")
  to_beat = -best.0
  values = if to_beat > 0 { -best.1 } else { 0 }
  exploding_together(members, index, to_beat, values) else [best.2]
}

fn members_of(families: Map<Labels, Family>) -> List<Member> {
  claim every member in result {
    every label in member.labels {
      any _, each in families { each.shows(label.name) }
    }
  }

  var members = List<Member>()
  for position in 0..families.size {
    for key, _ in families.value_at(position).series {
      members.push(Member { family: position, labels: key })
    }
  }

  members
}

// With this index, weighing a label only visits the series that have it.
fn holders_by_name(members: [Member]) -> Map<Text, Holders> {
  claim every name, _ in result {
    any member in members { labels.has_name(member.labels, name) }
  }

  var index = Map<Text, Holders>()
  for position, member in members {
    for label in member.labels {
      index.get_or_insert(label.name, Map()).get_or_insert(label.value, []).push(position)
    }
  }

  index
}

// For each label of the index in turn, how many fewer series there would be without it.
//
// What's left of a series without a label is a head, of its family and the labels before that one,
// and a tail, of those after. Heads and tails are compared by numbers that stand for them, since
// comparing their labels would take time by the square of how many there are.
fn series_combined(members: [Member], index: Map<Text, Holders>) -> List<Int> {
  uses = uses_in(index)
  var runs = Map<(Int, Int), Int>()
  var tails = List.filled(members.size, -1), tails_after = List.filled(uses.size, -1)
  for at, each in reverse uses {
    tails_after[at] = tails[each.member]
    tails[each.member] = extended(edit runs, tails[each.member], each.label)
  }

  // `whole` has each series, cut into a head and a tail at every place that has been reached.
  var heads = members.map(member => -1 - member.family)
  var whole = Set.of(List.filled_by(members.size, at => (heads[at], tails[at])))
  var reduced = Set<(Int, Int, Int)>(), combined = List.filled(index.size, 0)
  for at, each in uses {
    (head, tail) = (heads[each.member], tails_after[at])

    // It may meet a series that never had the label, or another that has just lost it.
    if whole.has((head, tail)) or not reduced.put((each.name, head, tail)) {
      combined[each.name] += 1
    }

    heads[each.member] = extended(edit runs, head, each.label)
    whole.put((heads[each.member], tail))
  }

  combined
}

// One label of one series. `name` is a position in the index, and `label` stands for the name and
// the value together.
data Use { member: Int, name: Int, label: Int }

// Returns them name by name, so that every series meets its labels in the same order.
fn uses_in(index: Map<Text, Holders>) -> List<Use> {
  var uses = List<Use>()
  for name in 0..index.size {
    for _, positions in index.value_at(name) {
      label = uses.size
      for member in positions { uses.push(Use { member, name, label }) }
    }
  }

  uses
}

// Returns the number for a run of labels with one more added. An empty run's number is negative.
fn extended(edit runs: Map<(Int, Int), Int>, run: Int, label: Int) -> Int {
  next = runs.size
  runs.get_or_insert((run, label), next)
}

// Finds labels with more than `values` values that combine more than `to_beat` series when they're
// all removed, and of which none could be spared. Each in turn is kept if enough series would still
// be alike with only the kept labels. Those that look least like an identifier get the first turns.
fn exploding_together(
  members: [Member],
  index: Map<Text, Holders>,
  to_beat: Int,
  values: Int,
) -> List<Text>? {
  claim if result is some(names) {
    every name in names { index.has(name) }
  }

  turns = index.filter_map((name, holders) => {
    if holders.size > values { (-repeats(holders), holders.size, Text(name)) } else { none }
  })

  // No label beats the best one by itself.
  if turns.size < 2 { return none }

  var alike = Partition.new(members.map(member => member.family)), needed = List<Text>()
  for _, holders in index {
    if holders.size <= values and not alike.try_split(holders.values(), to_beat) { return none }
  }

  for (_, _, name) in turns.sorted() {
    if not alike.try_split(index[name].values(), to_beat) { needed.push(name) }
  }

  needed.sorted()
}

// How many series share their value with an earlier one. For an identifier, none do.
fn repeats(holders: Holders) -> Int { holders.map((_, positions) => positions.size - 1).sum() }
