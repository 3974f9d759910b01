// Why a query can go by a store's series.
part of query

// The family is faithful to its records, and has only lost a value that's kept if that value was
// listed later.
spec fn is_reliable(members: Family, places: Places, caps: Caps) -> Bool {
  members.is_faithful(places)
    and (every name: Text { places.holders.has(name) or not members.has_lost(name) })
    and every label: Label, listings: Size {
      if members.lacks(label, listings) and caps.keeps(label.name, label.value) {
        places.holders.has(label.name) and caps.lists_after(label.name, label.value, listings)
      }
    }
}

// So is each of its series.
proof fn series_is_reliable(members: Family, series: SeriesView, caps: Caps) {
  spec entry = series.entry

  require is_reliable(members, series.places, caps), members.protected == series.protected
  require any others, each in members.series { others == series.others and identical(each, entry) }

  claim series.is_reliable(caps)

  prove every record in entry.records {
    every name: Text {
      if series.hides(name) {
        not truth.has_spared_value(record.labels, caps, entry.losses, name)
      }
    }
  } by {
    if series.hides(name) and truth.cell_in(record.labels, name) is :value(value) {
      label = Label { name, value }
      prove record.labels.has(label)
      prove entry.lacks(series.protected, series.others, label, record.listings)
      prove members.lacks(label, record.listings)
    }
  }
}
