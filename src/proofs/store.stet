// What's known once some of a record's labels have been sifted.
part of store

// These labels have taken what places they could, and their trims are counted.
spec fn Store.has_admitted(self, before: Store, given: [Label], tally: Tally) -> Bool {
  @has_placed_names(before, given)
    and @has_placed_values(before, given)
    and @counts_trims(before, tally, given)
    and (every name, _ in before.trimmed { @trimmed.has(name) })
    and every name: Text { @folded.has(name) == before.folded.has(name) }
}

// Each of these labels' names has a place, unless none is free. No other name has taken one.
spec fn Store.has_placed_names(self, before: Store, given: [Label]) -> Bool {
  @places.follows(before.places)
    and (every label in given { @places.holders.has(label.name) or @places.free == 0 })
    and every name in @places.holders {
      before.places.holders.has(name) or labels.has_name(given, name)
    }
}

// Only these labels' values have taken places. No value that was allowed or turned away has changed
// sides.
spec fn Store.has_placed_values(self, before: Store, given: [Label]) -> Bool {
  @caps.follows(before.caps)
    and identical(@caps.added, before.caps.added)
    and (every name, _ in before.caps.values { @caps.values.has(name) })
    and (every label: Label {
      if before.caps.turns_away(label) { @caps.turns_away(label) }
    })
    and (every label: Label {
      if before.caps.allows(label) { @caps.allows(label) }
    })
    and every name: Text {
      labels.has_name(given, name)
        or identical(@caps.values.get(name), before.caps.values.get(name))
    }
}

// Each of one record's labels is either shown, or marked in its entry as lost for good reason.
spec fn Store.accounts_for(self, given: [Label], shown: [Label], entry: Entry) -> Bool {
  labels.in_order(shown)
    and (every label in shown {
      given.has(label) and @places.holders.has(label.name) and @caps.allows(label)
    })
    and (every label in given {
      shown.has(label)
        or entry.marks_lost_by(@places, label.name, @caps.listings) and @gives_up(label)
    })
    and (every name, loss in entry.losses {
      loss.tally == entry.tally
        and labels.has_name(given, name)
        and (@folded.has(name) or @trimmed.has(name))
    })
    and if any label in given { not @places.holders.has(label.name) } {
      entry.dropped == entry.tally and @places.free == 0
    } else {
      entry.dropped == Tally {}
    }
}

// The places that a record takes leave the series true to the earlier ones.
proof fn outlasts_sifting(before: Store, after: Store) {
  require identical(after.families, before.families), after.places.follows(before.places)
  claim if before.is_faithful() { after.is_faithful() }

  prove every _, members in after.families {
    if before.is_faithful() { members.is_faithful(after.places) }
  } by {
    family.outlasts_places(members, before.places, after.places)
  }
}
