test "a split is refused only if no two items would stay together" {
  var partition = Partition.new([0, 0, 0, 0, 1])
  expect not partition.split_unless_all_apart([[0], [1], [2, 4]])
  expect partition.split_unless_all_apart([[0, 1, 4], [2, 3]])
  expect not partition.split_unless_all_apart([[0, 2]])
  expect partition.split_unless_all_apart([[0]])
  expect not partition.split_unless_all_apart([[3]])
  expect partition.split_unless_all_apart([[2, 3]])
}
