// Limits how many different texts are kept, such as a table's label names. A text never gives up
// its place, so one that finds no place never will, and needn't be remembered. It can still be
// reserved, and then needs none.

pub type PlaceCount = Int where it >= 0

pub type Places {
  pub readonly holders: Set<Text>,  // The texts that need no place, and those that have taken one.
  pub readonly free: PlaceCount,
}

// No text has lost its place, and each new one has used up a free place.
pub spec fn Places.follows(self, before: Places) -> Bool {
  @holders.size + @free == before.holders.size + before.free
    and @free <= before.free
    and (every text in before.holders { @holders.has(text) })
    and (before.free > 0 or identical(@holders, before.holders))
}

// The `reserved` texts are always kept, and `count` others can be.
pub fn Places.new(count: PlaceCount, reserved: Set<Text>) -> Places {
  Places { holders: reserved, free: count }
}

// Gives the text a place if it needs one and one is free. Returns whether it's kept.
pub fn Places.admit(edit self, text: Str) -> Bool {
  if @free == 0 { return @holders.has(text) }
  if @holders.add(text) { @free -= 1 }
  true
}

// Keeps the text without giving it a place.
pub fn Places.reserve(edit self, text: Str) { @holders.add(text) }

// Whether the text is turned away, now and until it's reserved.
pub fn Places.excludes(self, text: Str) -> Bool { @free == 0 and not @holders.has(text) }
