# totals
This Stet package adds up amounts, such as sales or requests, by the labels that you record them with. A *label* is a name and a value, such as `shop="north"`. A *series* is the running total for one combination of labels.

One careless label, such as a request id, can turn ten series into ten million. So a table has a limit on its series, and when they don't fit, it gives up the label that's exploding. The grand total stays exact, the labels that you protect are kept, and any answer that needed the lost detail says so.

## Recording and asking
Add the package to your project with `stet add PATH/TO/THIS/FOLDER metrics/totals`. This program has room for 100 series, and carelessly labels each sale with its order's id:

```stet
import metrics/totals { Totals }

fn main() {
  var sales = Totals.new(100, protect: ["shop"])
  for order in 0..10_000 {
    shop = if order % 4 == 0 { "north" } else { "south" }
    sales.record(250, [("shop", shop), ("order_id", "{order}")])
  }

  match sales.query(group_by: ["shop"]) {
    :complete(found) => for row in found.rows { Console.print("{row}") }
    :incomplete(_, gaps) => Console.print("This is incomplete: {gaps}.")
  }

  if sales.query([:equals("order_id", "7")]) is :incomplete(_, gaps) {
    Console.print("Order 7 may be anywhere in {gaps.undecided}.")
  }

  Console.print("{sales.report()}")
}
```
```text
["north"] 625,000 in 2,500 records
["south"] 1,875,000 in 7,500 records
Order 7 may be anywhere in 2,500,000 in 10,000 records.
Total 2,500,000 in 10,000 records, using 2 of 100 series.
Protected shop, with 2 values.
Folded order_id at record 100, which saved 98 series.
  order_id had 100 values then, and is missing from 2,500,000 in 10,000 records.
```
The table *folded* `order_id`, which means that it removed that label from every series and from all later records. Each shop's total is still exact. demo/main.stet is a longer example.

| Call | What it does |
|-|-|
| `Totals.new(limit, protect: names, name_limit: 100)` | Starts an empty table. Only `limit` is required, and `name_limit` may be 0. |
| `Totals.with_caps(limit, protect: names, name_limit: 100, general_cap: places, own_caps: caps)` | Also caps labels' values. It fails with `ConflictingCap` for the first name, in order, that has two caps, or has one and is protected. |
| `record(amount, labels)` | Adds an Int, which may be negative. It fails with `ConflictingLabel` if a label has two different values. |
| `query(conditions, group_by: names)` | Adds up the amounts that meet every condition, with a row for each group. Both arguments are optional. |
| `list_value(name, value)` | Has a capped label keep one more value. It fails with `NoOwnCap` if the label has no cap of its own, or has been folded. |
| `series()`, `series_count()` | List or count the series. The overflow series is last, once it's in use. |
| `grand_total`, `overflow` | Each is a `Tally`, with an exact i128 `amount` and a `count` of records. |
| `report()` | Says what detail was given up. You can print it, or read its fields (src/report.stet). |

A condition is `:equals(name, value)`, `:differs(name, value)`, `:one_of(name, values)`, `:present(name)` or `:absent(name)`.

## What you can rely on
These are proved for every call that returns. The last section has the rest, and says what's only tested.
- The grand total is exactly the sum of what you recorded, and the series add up to it.
- There are never more series than your limit.
- A protected label is never folded, trimmed or dropped, though an amount that overflows loses all of its labels.
- A complete answer has the total and the rows that you'd get with no limits or caps.
- Even in an incomplete answer, every amount in a row passes the filter, and has or lacks each label as the row says. Every amount that passes is in one row or is set aside as undecided, once only.

## How detail is lost
| What happens | When | What to do about it |
|-|-|-|
| A label is *folded*, everywhere and for good | The series don't fit | Allow more room, or cap the label that explodes |
| An amount *overflows*, and loses all of its labels | No folding could make room | Protect only labels with a bounded number of values |
| A label is *trimmed* from one amount | Its value doesn't fit under its cap | List the values that you need |
| A label is *dropped* from one amount | The table has too many names | Keep changing data in values, and not in names |

### Folding, and how much room to allow
The table folds the unprotected label whose removal combines the most series. Ids that explode together, such as a request id and a trace id, combine little or nothing one at a time. So if the labels that have more values than the best single one would combine more series between them, they're folded instead, apart from any that aren't needed to beat it. If no label would combine any series by itself, all of the unprotected labels are considered.

That's a guess about which labels are exploding, and an ordinary label can still go first. It won't if all three of these hold:
1. The limit is more than twice the number of ordinary series, which are those that you'd have without the ids.
2. No id ever repeats a value.
3. **Every record that has any of the ids has all of them.** Records with none do no harm, and an id that's trimmed from a record isn't on it.

Otherwise even ten times the room may not be enough:
- **An id may be on only some of the records with ids,** as a sampled trace id is. With 300 routes, a new `request_id` on every record and a new `trace_id` on every second one, a limit of 800 folds `route` and ends with 1 series.
- **Ids may have a different name for each kind of request.** With ten kinds, those 300 routes are folded even at a limit of 3,000.
- **Many series may share an id,** such as that of a run or a session.

**Give each such id its own cap,** with no list and 0 places, and the ids that come with it too. They then make no series, and all 300 routes stay:

```stet
ids = [Cap { name: "request_id" }, Cap { name: "trace_id" }]
var hits = Totals.with_caps(800, own_caps: ids)
```

### Overflow
One of the `limit` series is always set aside for overflow. Once each of the others has a combination of protected labels to itself, the amounts of any new combination go there.

**Junk in a protected label costs the unprotected detail before anything overflows,** because labels are folded to make room for each new combination. After that, real values that are new overflow too. So protect only labels that have a bounded number of values.

### Capping a label's values
If a crawler asks one service for junk routes, folding would cost every service its routes. With a cap, you lose just the junk:

```stet
import metrics/totals { Cap, Totals }

fn main() {
  routes = Cap { name: "route", keep: ["/checkout"], places: 50 }
  var hits = Totals.with_caps(1000, protect: ["service"], general_cap: 20, own_caps: [routes])
  for n in 0..360 { hits.record(1, [("service", "s{n % 3}"), ("route", "/page{n % 20}")]) }
  for n in 0..2000 { hits.record(1, [("service", "s0"), ("route", "/junk{n}")]) }
  hits.record(1, [("service", "s0"), ("route", "/checkout")])

  for route in ["/page7", "/checkout"] {
    if hits.query([:equals("route", route)]) is :complete(found) {
      Console.print("{route}: {found.total}")
    }
  }

  Console.print("{hits.report()}")
}
```
```text
/page7: 18 in 18 records
/checkout: 1 in 1 record
Total 2,361 in 2,361 records, using 92 of 1,000 series.
Protected service, with 3 values.
Trimmed route past 51 values, starting with "/junk30", from 1,970 in 1,970 records.
```
`general_cap` gives each unprotected label that many *places* for values. A label's own `Cap` replaces it with a list of values to `keep` and some `places` for others, and by default has none of either. Unlisted values take the places as they first come, across the whole table, and hold them for good. A value is *kept* if it's listed or has a place. Any other is trimmed, and its amount is filed under its other labels.

To list a value later, call `hits.list_value("route", "/pay")`. That isn't a record, takes no place and moves no amount. It changes nothing if the value is already kept. It needs a label with its own cap, so give one to any label that you may want to list values for.

- **Junk that comes first can take the places of ordinary values.** Above, `/checkout` is only kept because it's listed. So list the values that you can't do without.
- **A listed value is still lost if its label is folded, or the amount overflows.** A capped label can be folded like any other, and nothing more is trimmed from it after that.
- **Listing a value doesn't bring back what was trimmed.** The table doesn't remember which values it trimmed, so a series that had already lost the label may hold the new one, even if it was never recorded. Above, asking for `/pay` would be incomplete, with the junk undecided.

### Too many names
A table has places for `name_limit` names, apart from those that are protected or have their own caps. Names take the places as they first come, and within a record in order of name. They hold them for good, even once they're folded. A label whose name finds no place is dropped, and its amount is filed under its other labels.

**An ordinary label that first comes after the places are gone is dropped too.** So keep changing data in labels' values and not in their names, and protect the labels that you can't do without.

Dropped names aren't remembered. So to a query, an amount that had any label dropped has lost every name that needs a place and has none, even one that was never recorded.

## Reading an incomplete answer
An answer is `:complete(found)` or `:incomplete(found, gaps)`. `found` has the `rows` and the `total` of the amounts that are known to pass the filter. Each cell of a row's `key` is `:value(text)`, `:absent`, `:folded` or `:overflow`, where `:folded` stands for a trimmed or dropped label too.

| Field of `gaps` | What it holds |
|-|-|
| `folded` | Every lost label that the query needed. Unless it's in one of the next two, it prints as `the folded label route`. |
| `trimmed` | Those that have only been trimmed, and never folded. Each prints as `the trimmed label route`. |
| `dropped` | Those whose names have no place. Each prints as `the possibly dropped label route`. |
| `needs_overflow` | Whether it needed the labels of amounts that overflowed. |
| `undecided` | The amounts that may or may not pass the filter, which are in no row. |

**If amounts can be negative, those in `undecided` may cancel out,** so its `amount` is no bound on the error.

A query needs a label that a series has lost if it groups by it, or has a condition on it. The exception is a label that has only been trimmed, in an `:equals`, `:differs` or `:one_of` whose values are all kept. The series can't hold those values, unless one was listed after the label was first trimmed from it.
- **If a query needs one lost label in a series, only the amounts that lost it are in doubt.** They're undecided if a condition needs it, and otherwise their row has `:folded` for it. The other amounts count as lacking it.
- **If it needs several, that whole series is in doubt,** even its amounts that had none of them, since the table doesn't know which were lost together. For this, all dropped names count as one label.

In `series()`, each series names its folded and trimmed labels in `folded`, and prints them as `route=*`. If it had any dropped, it has `has_dropped` set, and prints `*=*` last.

## Time and memory
- **Folding is slow on wide tables.** Each label that's folded visits every series, so folding hundreds of labels together takes time by the square of their number. At a limit of 100,000, with 100 random on/off labels on each record, one call of `record` took over 30 seconds.
- A record that causes no fold doesn't visit the other series, and nor does a listing. Ten million records take about 3 seconds.
- A query visits every series, unless it has an `:equals` for every protected label. Then it goes straight to that combination, so you can ask about each of 200,000 customers in turn.
- **The limits count series and names, and not bytes.** Long values and many labels take more memory. With 8 KB URLs as values, a table of 100,000 series took 1.6 GB to fill and fold.

## What's proved and what's only tested
The proofs measure the table against a list of every record with all of its labels (src/truth.stet), which isn't kept at run time. Besides the five guarantees above, they show the following.

**Recording.** A call fails in just the cases that are given above, and then changes nothing. The total for a combination of protected labels changes only by the amounts recorded under it. An amount overflows just when its combination has no series and `limit - 1` others do, and it then takes no place and causes no fold. Nothing is folded while there's a series to spare. Which labels are folded once the table is full, and that folding ends, is only tested.

**Names and caps.** At most `name_limit` names take places, and each of those was recorded and holds its place for good. A label is only dropped or trimmed when it needs a place and none is free, and no dropped name stays in a series. Until it's folded, a capped label keeps its listed values and no more others than it has places, and the series show no other value. Listing a value changes no series or total, and takes or frees no place. The order in which places are taken is only tested.

**Answers.** No row is empty, and an answer is only incomplete if its gaps name a label or something has overflowed. The gaps name a label, once and in order, just when the query needs it in a series that's marked as having lost it and that the filter can't rule out. Their lists say rightly how each was lost. It's only tested that no series is marked without cause, that no more amounts are in doubt than the rules say, and which filters stay complete despite overflow.

**The report.** It names every folded label, and counts just the amounts that overflowed, had a label dropped, or had each label trimmed. Its other figures, and that it names no other label as folded, are only tested.

All that's printed, the order of rows and other lists, the name in a failure, the labels and figures of each of `series()`, and the advice on room are only tested too. Most tests are examples. The rest compare generated runs with a model that keeps every record, judge answers by the raw records, or check that no name or value can forge what's printed. The scripts in test/ check speed at full size, and memory was only measured by hand.

It isn't proved that a call never panics. Some indexes and lookups are checked at run time, and so are sums, which would take 2^63 records to overflow.
