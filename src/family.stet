// A family is the series that have the same protected labels. It doesn't hold those labels itself,
// so nothing that's done to it can touch them.
import ./labels { Labels }
import ./tally { Tally }

// What's kept for one series. `folded` names the labels that any of its amounts had and lost.
pub data Entry { tally: Tally = Tally {}, folded: Set<Text> = Set() }

// Each key is a series' unprotected labels.
pub type Family { pub readonly series: Map<Labels, Entry> = Map() }

pub fn Family.new() -> Family { Family {} }

// Adds to the series that has these labels, and starts it if there is none.
pub fn Family.add(edit self, key: Labels, take entry: Entry) {
  if edit @series.get(key) is some(found) {
    found.tally.add(entry.tally)
    found.folded.add_all(entry.folded)
  } else {
    @series[key] = entry
  }
}

// Removes a label from every series, and combines those that are then alike.
pub fn Family.fold(edit self, name: Str) {
  for (key, entry) in take replace(edit @series, Map()).into_list() {
    remaining = labels.without(key, name)
    var moved = entry
    if remaining.size < key.size { moved.folded.add(name) }
    @add(remaining, moved)
  }
}
