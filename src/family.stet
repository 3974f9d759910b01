// A family is the series that have the same protected labels. It doesn't hold those labels itself,
// so nothing that's done to it can touch them.
import ./labels { Labels }
import ./series { Series }
import ./tally { Tally }

// What's kept for one series. `folded` names the labels that any of its amounts had and lost.
pub data Entry { tally: Tally = Tally {}, folded: Set<Text> = Set() }

// Each key is a series' unprotected labels.
pub type Family { pub readonly series: Map<Labels, Entry> = Map() }

pub fn Family.new() -> Family { Family {} }

pub spec fn Family.amount(self) -> Int { @series.values().sum(entry => entry.tally.amount) }

// Adds to the series that has these labels, and starts it if there is none.
pub fn Family.add(edit self, key: Labels, take entry: Entry) {
  claim @amount() == (old self).amount() + old entry.tally.amount

  if edit @series.get(key) is some(found) {
    found.tally.add(entry.tally)
    found.folded.add_all(entry.folded)
  } else {
    @series[key] = entry
  }
}

// Removes a label from every series, and combines those that are then alike.
pub fn Family.fold(edit self, name: Str) {
  claim @amount() == (old self).amount()

  for (key, entry) in take replace(edit @series, Map()).into_list() {
    remaining = labels.without(key, name)
    var moved = entry
    if remaining.size < key.size { moved.folded.add(name) }
    @add(remaining, moved)
  }
}

// Returns the series as callers see them, given the family's protected labels.
pub fn Family.listed(self, kept: Labels) -> List<Series> {
  claim result.size == @series.size and result.sum(each => each.tally.amount) == @amount()

  @series.map((others, entry) => Series {
    key: :labels((kept + others).sorted()),
    tally: entry.tally,
    folded: entry.folded.keys().sorted(),
  })
}
