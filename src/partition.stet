// Sorts numbered items into classes, which are split as more is learned about the items. A split
// only visits the items that it's about, so many rare labels cost no more than one common one.

pub type Partition {
  class_of: List<Int>,
  class_sizes: Map<Int, Int>,  // A class that has been emptied is left out.
  next_class: Int,
}

// `class_of` has a number for each item, and items with the same number start out together.
pub fn Partition.new(take class_of: List<Int>) -> Partition {
  var class_sizes = Map<Int, Int>(), next_class = 0
  for class in class_of {
    class_sizes.increment(class)
    next_class = max(next_class, class + 1)
  }

  Partition { class_of, class_sizes, next_class }
}

// Separates the items of each set from all others, if the items would still outnumber the classes
// by more than `margin`. Returns whether it did. No item may be in two of the sets.
pub fn Partition.try_split(edit self, sets: [List<Int>], margin: Int) -> Bool {
  var parts = Map<(Int, Int), List<Int>>(), leaving = Map<Int, Int>()
  for position, items in sets {
    for item in items {
      parts.get_or_insert((@class_of[item], position), []).push(item)
      leaving.increment(@class_of[item])
    }
  }

  emptied = leaving.count((class, count) => count == @class_sizes[class])
  classes = @class_sizes.size - emptied + parts.size
  if @class_of.size - classes <= margin { return false }

  for class, count in leaving {
    @class_sizes[class] -= count
    if @class_sizes[class] == 0 { @class_sizes.swap_remove(class) }
  }

  for _, items in parts {
    for item in items { @class_of[item] = @next_class }
    @class_sizes[@next_class] = items.size
    @next_class += 1
  }

  true
}
