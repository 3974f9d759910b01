import totals { Totals }
import ./helpers { recorded }

test "the report says when nothing was given up" {
  expect "{recorded(5, [], ["a=1", "a=2"]).report()}" == """
    Total 3 in 2 records, using 2 of 5 series.
    No detail was given up.
    """
}

test "the report counts what lost a label before its fold and since, and what overflowed" {
  records = ["team=a id=1", "team=a", "team=a id=2", "team=b id=3", "team=c id=4", "team=b"]
  expect "{recorded(3, ["team"], records).report()}" == """
    Total 63 in 6 records, using 3 of 3 series.
    Protected team, with 2 values.
    Folded id at record 3, which saved 2 series.
      id had 2 values then, and is missing from 13 in 3 records.
    Overflowed 16 in 1 record, losing all labels, as no folding could make room.
    """
}

test "folds are reported in order, with labels that went together as one" {
  expect "{recorded(2, [], ["z=1", "z=2", "id=1 trace=1"]).report()}" == """
    Total 7 in 3 records, using 1 of 2 series.
    Folded z at record 2, which saved 1 series.
      z had 2 values then, and is missing from 3 in 2 records.
    Folded id and trace at record 3, which saved 1 series.
      id had 1 value then, and is missing from 4 in 1 record.
      trace had 1 value then, and is missing from 4 in 1 record.
    """
}

test "protected labels are in order of their names, each with its own number of values" {
  records = ["zone=1 team=a", "zone=1 team=b", "zone=2 team=c", "zone=2 team=a", "zone=1"]
  expect "{recorded(9, ["zone", "team", "unused", "zone"], records).report()}" == """
    Total 31 in 5 records, using 5 of 9 series.
    Protected team, with 3 values.
    Protected unused, with 0 values.
    Protected zone, with 2 values.
    No detail was given up.
    """
}

test "overflow is reported even if its amounts cancel out" {
  var table = Totals.new(1)
  for amount in [7, -7] { table.record(amount, []) }
  expect "{table.report()}" == """
    Total 0 in 2 records, using 1 of 1 series.
    Overflowed 0 in 2 records, losing all labels, as no folding could make room.
    """
}

test "a long report prints every fold" {
  var table = Totals.new(2, name_limit: 200)
  table.record(1, [])
  for n in 0..200 { table.record(1, [("label_{n}", "y")]) }
  printed = "{table.report()}".lines().filter(line => line.starts_with("Folded")).map(l => Text(l))
  expect printed
    == List.filled_by(200, n => "Folded label_{n} at record {n + 2}, which saved 1 series.")
}
