// Why a family stays true to its records.
part of family

// Names that take places later don't change what a series has lost.
pub proof fn outlasts_places(members: Family, before: Places, after: Places) {
  require members.is_faithful(before), after.follows(before)
  claim members.is_faithful(after)

  prove every others, entry in members.series {
    entry.counts_losses(members.protected, others, after)
  } by {
    counts_outlast_places(entry, members.protected, others, before, after)
  }
}
