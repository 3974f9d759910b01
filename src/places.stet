// Limits how many label names a table keeps. A name never gives up its place, so one that finds no
// place never will, and needn't be remembered.

// The most names that there may be, apart from the protected ones.
pub type NameLimit = Int where it >= 0

pub type Places {
  pub readonly names: Set<Text>,  // The protected names, and those that have taken a place.
  pub readonly free: NameLimit,
}

// No name has lost its place, and each new one has used up a free place.
pub spec fn Places.follows(self, before: Places) -> Bool {
  @names.size + @free == before.names.size + before.free
    and @free <= before.free
    and (every name in before.names { @names.has(name) })
    and (before.free > 0 or identical(@names, before.names))
}

pub fn Places.new(limit: NameLimit, protected: Set<Text>) -> Places {
  Places { names: protected, free: limit }
}

// Gives the name a place if it needs one and one is free. Returns whether its labels are kept.
pub fn Places.admit(edit self, name: Str) -> Bool {
  if @free == 0 { return @names.has(name) }
  if @names.add(name) { @free -= 1 }
  true
}

// Whether labels with this name are dropped, now and from now on.
pub fn Places.excludes(self, name: Str) -> Bool { @free == 0 and not @names.has(name) }
