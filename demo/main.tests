import system { FakeLog, FakeStdout }

test "the demo keeps its customers apart, and says what it gave up" {
  var stdout = FakeStdout.new()
  code = with Console = edit stdout, Log = FakeLog.new() { main() }
  expect code == 0
  expect stdout.out.utf8_lossy().trim_end() == """
    Errors by customer:
      ["acme"] 10,000 in 100 records
      ["birch"] 10,000 in 100 records
    Request 7:
      Incomplete: it needs the folded label request_id, so it may or may not include 100,000 in 1,000 records.
    By customer:
      ["acme"] 50,000 in 500 records
      ["birch"] 50,000 in 500 records
      ["cedar"] 1,000 in 10 records
      ["delta"] 1,000 in 10 records
      [(overflow)] 1,000 in 10 records
      Incomplete: it needs labels that overflowed.
    Just acme:
      [] 50,000 in 500 records

    Total 103,000 in 1,030 records, using 5 of 5 series.
    Protected customer, with 4 values.
    Folded request_id at record 5, which saved 2 series.
      request_id had 5 values then, and is missing from 102,000 in 1,020 records.
    Folded status at record 1,001, which saved 2 series.
      status had 2 values then, and is missing from 102,000 in 1,020 records.
    Overflowed 1,000 in 10 records, losing all labels, as no folding could make room.
    """
}
