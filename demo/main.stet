// Counts the bytes that a web server sends. A careless request id threatens the limit first, and
// then more customers arrive than there is room for.
import totals { Answer, Totals }

fn serve(edit sent: Totals, requests: Int, customers: [Str]) {
  for n in 0..requests {
    sent.record(100, [
      ("customer", customers[n % customers.size]),
      ("status", if n % 5 == 0 { "500" } else { "200" }),
      ("request_id", "{sent.grand_total.count}"),
    ])
  }
}

fn show(title: Str, answer: Answer) {
  match answer {
    :complete(found) => {
      Console.print("{title}:")
      for row in found.rows { Console.print("  {row}") }
    }
    :incomplete(found, gaps) => {
      Console.print("{title} (incomplete):")
      for row in found.rows { Console.print("  {row}") }
      for name in gaps.folded { Console.print("  It needs {name}, which was folded.") }
      if gaps.needs_overflow { Console.print("  It needs labels that overflowed.") }
      if gaps.undecided.count > 0 {
        Console.print("  It may or may not include {gaps.undecided}.")
      }
    }
  }
}

fn main() {
  var sent = Totals.new(5, protect: ["customer"])
  serve(edit sent, 1000, ["acme", "birch"])
  show("Errors by customer", sent.query([:equals("status", "500")], group_by: ["customer"]))
  show("Request 7", sent.query([:equals("request_id", "7")]))

  serve(edit sent, 30, ["cedar", "delta", "ember"])
  show("By customer", sent.query(group_by: ["customer"]))
  show("Just acme", sent.query([:equals("customer", "acme")]))
  Console.print("\n{sent.report()}")
}
