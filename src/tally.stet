// The sum of some amounts, and how many there were. The count tells amounts that cancel out from no
// amounts at all. The sum is twice as wide as an amount, so it can't overflow before the count
// does.
pub data Tally { amount: i128 = 0, count: Int = 0 }

Tally is Shown {
  fn text(self) -> Text {
    "{@amount.text().with_commas()} in {@count.with_noun("record", "records")}"
  }
}

pub fn Tally.of(amount: Int) -> Tally { Tally { amount, count: 1 } }

pub fn Tally.add(edit self, other: Tally) {
  claim @amount == old @amount + other.amount and @count == old @count + other.count

  @amount += other.amount
  @count += other.count
}

// `part` has to be some of the same amounts.
pub fn Tally.without(self, part: Tally) -> Tally {
  Tally { amount: @amount - part.amount, count: @count - part.count }
}

pub fn Tally.is_empty(self) -> Bool { @count == 0 }
