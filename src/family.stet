// A family is the series that have the same protected labels. It doesn't hold those labels itself,
// so nothing that's done to it can touch them.
part proofs/family

import ./entry { Entry, Loss, add_losses, counts_add_up, counts_outlast_places, stays_faithful }
import ./labels { Label, Labels }
import ./places { Places }
import ./series { Series }
import ./truth { Figure }

// Each key is a series' unprotected labels.
pub type Family {
  pub readonly series: Map<Labels, Entry> = Map(),
  pub readonly protected: ProofOnly<Labels>,  // Its protected labels, which only proofs can see.
}
  claim every others, _ in @series { labels.in_order(others) }

pub fn Family.new(protected: Labels) -> Family { Family { protected: proof_only(protected) } }

// Adds to the series that has these labels, and starts it if there is none.
pub fn Family.add(edit self, key: Labels, take entry: Entry) {
  proved require labels.in_order(key)
  claim every places: Places {
    if (old self).is_faithful(places) and (old entry).is_faithful(@protected, key, places) {
      @is_faithful(places)
    }
  }

  claim @protected == old @protected
  claim every name: Text {
    if @shows(name) { (old self).shows(name) or labels.has_name(key, name) }
  }

  claim every name: Text {
    if @has_lost(name) { (old self).has_lost(name) or (old entry.losses).has(name) }
  }

  claim every label: Label, listings: Size {
    if @lacks(label, listings) {
      (old self).lacks(label, listings) or (old entry).lacks(@protected, key, label, listings)
    }
  }

  claim every label: Label {
    if @holds(label) { (old self).holds(label) or key.has(label) }
  }

  claim @amount() == (old self).amount() + old entry.tally.amount
  claim every figure: Figure {
    @measure(figure) == (old self).measure(figure) + figure.over(old entry.records)
  }

  if edit @series.get(key) is some(found) {
    spec before = found
    found.tally.add(entry.tally)
    add_losses(edit found.losses, entry.losses)
    found.dropped.add(entry.dropped)
    found.records = proof_only(found.records + entry.records)
    prove every places: Places {
      if before.counts_losses(@protected, key, places)
          and entry.counts_losses(@protected, key, places) {
        found.counts_losses(@protected, key, places)
      }
    } by {
      counts_add_up(before, entry, found, @protected, key, places)
    }
  } else {
    @series[key] = entry
  }
}

// Removes a label from every series, and combines those that are then alike.
pub fn Family.fold(edit self, name: Str) {
  claim every places: Places {
    if (old self).is_faithful(places) { @is_faithful(places) }
  }

  claim @protected == old @protected
  claim every each: Text {
    if @shows(each) { (old self).shows(each) }
  }

  claim every each: Text {
    if @has_lost(each) {
      (old self).has_lost(each) or each == name and (old self).shows(each)
    }
  }

  claim every label: Label, listings: Size {
    if @lacks(label, listings) { (old self).lacks(label, listings) or label.name == name }
  }

  claim every label: Label {
    if @holds(label) { (old self).holds(label) }
  }

  claim @amount() == (old self).amount()
  claim every figure: Figure { @measure(figure) == (old self).measure(figure) }

  before = replace(edit @series, Map()).into_list()
  spec all = before
  for at, (key, entry) in take before {
    invariant every places: Places {
      if (old self).is_faithful(places) { @is_faithful(places) }
    }

    invariant @protected == old @protected
    invariant every each: Text {
      if @shows(each) { (old self).shows(each) }
    }

    invariant every each: Text {
      if @has_lost(each) {
        (old self).has_lost(each) or each == name and (old self).shows(each)
      }
    }

    invariant every label: Label, listings: Size {
      if @lacks(label, listings) { (old self).lacks(label, listings) or label.name == name }
    }

    invariant every label: Label {
      if @holds(label) { (old self).holds(label) }
    }

    invariant @amount() == all[..at].sum(pair => pair.1.tally.amount)
    invariant every figure: Figure {
      @measure(figure) == all[..at].sum(pair => figure.over(pair.1.records))
    }

    remaining = labels.without(key, name)
    var moved = entry

    // A fold spares no value, and every amount of a series has the labels that it shows.
    if remaining.size < key.size {
      moved.losses[name] = Loss { listings: 0, tally: moved.tally }
    }

    prove every places: Places {
      if (old self).is_faithful(places) { moved.is_faithful(@protected, remaining, places) }
    } by {
      stays_faithful(all[at].1, moved, @protected, key, places, name)
    }

    @add(remaining, moved)
  }
}

// Returns the series as callers see them, given the family's protected labels.
pub fn Family.to_series(self, protected: [Label]) -> List<Series> {
  claim result.size == @series.size and result.sum(each => each.tally.amount) == @amount()

  @series.map((others, entry) => Series {
    key: :labels((protected + others).sorted()),
    tally: entry.tally,
    folded: entry.losses.keys().sorted(),
    has_dropped: entry.has_dropped(),
  })
}

// --- Terms for claims ---

pub spec fn Family.is_faithful(self, places: Places) -> Bool {
  every others, entry in @series { entry.is_faithful(@protected, others, places) }
}

pub spec fn Family.measure(self, figure: Figure) -> Int {
  @series.values().sum(entry => figure.over(entry.records))
}

pub spec fn Family.amount(self) -> Int { @series.values().sum(entry => entry.tally.amount) }

pub spec fn Family.shows(self, name: Str) -> Bool {
  any others, _ in @series { labels.has_name(others, name) }
}

pub spec fn Family.holds(self, label: Label) -> Bool {
  any others, _ in @series { others.has(label) }
}

pub spec fn Family.has_lost(self, name: Str) -> Bool {
  any _, entry in @series { entry.losses.has(name) }
}

pub spec fn Family.lacks(self, label: Label, listings: Size) -> Bool {
  any others, entry in @series { entry.lacks(@protected, others, label, listings) }
}
