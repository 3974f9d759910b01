// Filtering and grouping.
import totals { Totals }
import ./helpers { complete, incomplete, recorded }

test "each kind of condition picks its amounts, and all of them have to hold" {
  table = recorded(10, ["team"], ["team=a os=mac", "team=b os=mac", "team=c os=bsd", "team=a"])
  expect complete(table.query([])).total.amount == 15
  expect complete(table.query([:equals("team", "a")])).total.amount == 9
  expect complete(table.query([:differs("os", "mac")])).total.amount == 12
  expect complete(table.query([:one_of("team", ["b", "c", "z"])])).total.amount == 6
  expect complete(table.query([:present("os")])).total.amount == 7
  expect complete(table.query([:absent("os")])).total.amount == 8
  expect complete(table.query([:equals("team", "a"), :equals("os", "mac")])).total.amount == 1
  expect complete(table.query([:equals("unheard_of", "a")])).total.amount == 0
}

test "rows are in order of their keys, with amounts that lack a label last" {
  table = recorded(10, [], ["team=a", "team=b os=mac", "team=a os=mac", "team=a os=bsd id=1"])
  expect complete(table.query(group_by: ["os", "team"])).row_lines() == [
    `["bsd", "a"] 8 in 1 record`,
    `["mac", "a"] 4 in 1 record`,
    `["mac", "b"] 2 in 1 record`,
    `[(absent), "a"] 1 in 1 record`,
  ]
}

test "nothing recorded is a complete answer with no rows" {
  expect complete(Totals.new(1).query([:present("a")], ["b"])).rows.is_empty()
}

test "rows have values first, then absent, folded and overflow" {
  records = ["team=b id=1", "team=b id=2", "team=a", "", "team=c"]
  expect incomplete(recorded(4, ["team"], records).query(group_by: ["id", "team"])).row_lines() == [
    `[(absent), "a"] 4 in 1 record`,
    `[(absent), (absent)] 8 in 1 record`,
    `[(folded), "b"] 3 in 2 records`,
    `[(overflow), (overflow)] 16 in 1 record`,
  ]
}
