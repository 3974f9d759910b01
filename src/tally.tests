test "a sum stays exact past the largest Int" {
  var tally = Tally.of(Int.max_value())
  tally.add(Tally.of(Int.max_value()))
  expect "{tally}" == "18,446,744,073,709,551,614 in 2 records"
}

test "amounts that cancel out are still counted" {
  var tally = Tally.of(5)
  tally.add(Tally.of(-5))
  expect tally.amount == 0 and not tally.is_empty()
}
