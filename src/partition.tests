test "with no margin, a split is refused only if no two items would stay together" {
  var partition = Partition.new([0, 0, 0, 0, 1])
  expect not partition.try_split([[0], [1], [2, 4]], margin: 0)
  expect partition.try_split([[0, 1, 4], [2, 3]], margin: 0)
  expect not partition.try_split([[0, 2]], margin: 0)
  expect partition.try_split([[0]], margin: 0)
  expect not partition.try_split([[3]], margin: 0)
  expect partition.try_split([[2, 3]], margin: 0)
}

test "a split has to beat the margin, and not just equal it" {
  var partition = Partition.new([0, 0, 0, 0, 0])
  expect not partition.try_split([[0], [1]], margin: 2)
  expect partition.try_split([[0, 1]], margin: 2)
  expect not partition.try_split([[0]], margin: 2)
  expect partition.try_split([[0]], margin: 1)
}
