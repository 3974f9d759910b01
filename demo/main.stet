// Counts the bytes that a web server sends. A careless request id threatens the limit first, and
// then more customers arrive than there is room for.
import totals { Answer, Totals }

fn serve(edit sent: Totals, requests: Int, customers: [Str]) {
  for n in 0..requests {
    sent.record(100, [
      ("customer", customers[n % customers.size]),
      ("status", if n % 5 == 0 { "500" } else { "200" }),
      ("request_id", "{sent.grand_total.count}"),
    ])
  }
}

fn show(title: Str, answer: Answer) {
  Console.print("{title}:")
  match answer {
    :complete(found) => for row in found.rows { Console.print("  {row}") }
    :incomplete(found, gaps) => {
      for row in found.rows { Console.print("  {row}") }
      Console.print("  Incomplete: {gaps}.")
    }
  }
}

fn main() {
  var sent = Totals.new(5, protect: ["customer"])
  serve(edit sent, 1000, ["acme", "birch"])
  show("Errors by customer", sent.query([:equals("status", "500")], group_by: ["customer"]))
  show("Request 7", sent.query([:equals("request_id", "7")]))

  serve(edit sent, 30, ["cedar", "delta", "ember"])
  show("By customer", sent.query(group_by: ["customer"]))
  show("Just acme", sent.query([:equals("customer", "acme")]))
  Console.print("\n{sent.report()}")
}
