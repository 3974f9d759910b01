// A family is the series that have the same protected labels. It doesn't hold those labels itself,
// so nothing that's done to it can touch them.
import ./labels { Labels }
import ./tally { Tally }

// What's kept for one series.
pub data Entry { tally: Tally = Tally {} }

// Each key is a series' unprotected labels.
pub type Family { pub readonly series: Map<Labels, Entry> = Map() }

pub fn Family.new() -> Family { Family {} }

pub fn Family.add(edit self, labels: Labels, entry: Entry) {
  @series.get_or_insert(labels, Entry {}).tally.add(entry.tally)
}
