# totals
A Stet package that keeps totals by combinations of labels, within a fixed number of series. When a careless label such as a request id would take you past the limit, it's folded away. The grand total stays exact, the labels that you protect are kept, and any answer that needed the lost detail says so.

Add it to your project with `stet add PATH/TO/THIS/FOLDER metrics/totals`. Then:

```stet
import metrics/totals { Totals }

fn main() {
  var sales = Totals.new(100, protect: ["shop"])
  for order in 0..10_000 {
    shop = if order % 4 == 0 { "north" } else { "south" }
    sales.record(250, [("shop", shop), ("order_id", "{order}")])
  }

  match sales.query(group_by: ["shop"]) {
    :complete(found) => for row in found.rows { Console.print("{row}") }
    :incomplete(_, gaps) => Console.print("This is incomplete: {gaps}.")
  }

  if sales.query([:equals("order_id", "7")]) is :incomplete(_, gaps) {
    Console.print("Order 7 may be anywhere in {gaps.undecided}.")
  }

  Console.print("{sales.report()}")
}
```
```text
["north"] 625,000 in 2,500 records
["south"] 1,875,000 in 7,500 records
Order 7 may be anywhere in 2,500,000 in 10,000 records.
Total 2,500,000 in 10,000 records, using 2 of 100 series.
Protected shop, with 2 values.
Folded order_id at record 100, which saved 98 series.
  order_id had 100 values then, and is missing from 2,500,000 in 10,000 records.
```
demo/main.stet is a longer program, which also runs into overflow.

## Calls
| Call | What it does |
|-|-|
| `Totals.new(limit, protect: names, name_limit: 100)` | Starts an empty table. One of the `limit` series is set aside for overflow. `name_limit` is 0 or more. You can leave out all but `limit`. |
| `record(amount, labels)` | Adds an Int, which may be negative. It fails with `ConflictingLabel` if a label is given two different values. |
| `query(conditions, group_by: names)` | Adds up the amounts that meet every condition, with a row for each group. You can leave out either argument. |
| `series()`, `series_count()` | List or count the series. The overflow series is last, once it's in use. |
| `grand_total`, `overflow` | Each is a `Tally`, which has an exact i128 `amount` and a `count` of records. |
| `report()` | Says which labels were folded and when, and what was dropped or overflowed. Print it, or read its fields. |

A condition is `:equals(name, value)`, `:differs(name, value)`, `:one_of(name, values)`, `:present(name)` or `:absent(name)`.

## When the series don't fit
The unprotected label whose removal combines the most series is folded. It's removed from every series, and from all later records.

Ids that explode together, such as a request id and a trace id, combine little or nothing one at a time. So if the labels that have more values than the best single one would combine more series between them, they're folded instead, apart from any that aren't needed to beat it. If no label would combine any series by itself, all of the unprotected labels are considered.

That's a guess about which labels are exploding. An ordinary label can still go first when the limit leaves little room beyond the ordinary series, so allow more than twice as many series as you expect.

If each series already has a combination of protected labels to itself, no folding can make room for a new combination. Its amounts go to the overflow series, which has no labels. So protect only labels that have a bounded number of values.

## When the names don't fit
A table has places for `name_limit` different unprotected names, so ever new names can't make its memory grow without bound. Names take the places as they first come, and within a record in order of name. A name keeps its place for good, even once it's folded. Protected names need none.

A label whose name finds no place is dropped, and the amount is filed under its other labels. Its series then has `has_dropped` set, and prints `*=*` after its other labels. The report has the `name_limit`, the `first_dropped` name, and the tally of the records that had any label `dropped`.

Dropped names aren't remembered. So to a query, such a series has lost every unprotected name that has no place, even one that was never recorded, just as if it had been folded there.

An ordinary label that first comes after the places are gone is dropped too. So keep changing data in labels' values and not in their names, and protect the labels that you can't do without.

## Incomplete answers
An answer is `:complete(found)` or `:incomplete(found, gaps)`. `found` has the `rows` and the `total` of the amounts that are known to pass the filter. Each cell of a row's `key` is `:value(text)`, `:absent`, `:folded` or `:overflow`. `gaps` names the `folded` labels that the query needed, says whether it `needs_overflow`, and has the `undecided` amounts, which may or may not pass the filter and are in no row. If amounts can be negative, those in `undecided` may cancel out, so its `amount` is no bound on the error.

## What's proved
These hold for every call that returns. The proofs keep every record with all of its labels, as src/truth.stet describes, and none of that is built.
- `record` refuses an amount just when a label has two values, and then changes nothing. Otherwise it adds exactly the amount to the grand total.
- The series that are listed, with overflow, add up to the grand total, and there are never more of them than the limit.
- No series ever loses a protected label, by folding or dropping. The total that's stored for a combination of protected labels changes only by the amounts recorded under it, whatever is folded.
- An amount overflows just when its combination of protected labels is new, and there are already `limit - 1` of those. Nothing is folded for such an amount, or while there's a series to spare.
- At most `name_limit` unprotected names have places. Only a name that was recorded takes one, and it never gives it up. A record that's refused or that overflows takes none. Every unprotected name that a series shows, and every name that was folded, has a place.
- A label is only dropped when its name has no place and none is free.
- A complete answer has the total and the rows, with their amounts and counts, that you'd get from all of your records with no limit on series or names.
- An answer's gaps name just the labels that the query uses and that are lost in a series which its other labels don't rule out. A label is lost there if it's marked as folded, or if it has no place and the series is marked as having dropped one. They're in order, with none twice. An answer is only incomplete if there's such a label, or something has overflowed.
- The report's `folds` name every label that was folded out of a series, and its `overflow` is exactly what overflowed. Its `dropped` counts each amount that had a label dropped, once, and no other. An amount that overflows isn't among those.

## What's only tested
A model that keeps every record works out the exact series, answers and report for generated runs of up to four labels, with places for 0 to 4 names. It checks what the proofs leave out:
- Which labels are chosen, that folding ends, and that a record which fits an existing series folds nothing.
- The order in which a record's names take places, and that a dropped label makes no new series.
- That a series is only marked as having folded or dropped labels if it had them, and the labels, figures and order with which `series()` lists each one.
- The order of an answer's rows, the rows and `undecided` of an incomplete answer, and which filters stay complete despite overflow. NOTES.md has that rule, which errs toward marking an answer.
- That the report names no label that wasn't folded, its `first_dropped` and other figures, and the order of its lists.

Other generated runs check that with room for more than twice the ordinary series, only ids are folded, and that no name is folded twice, so the list of folds is bounded too. Memory itself was only measured by hand.

Examples cover all that's printed, the name in a `ConflictingLabel`, and records with many labels. Generated names and values check that none can add a line to what's printed, or pass for another label. Sums are checked for overflow at run time, which would take 2^63 records. Indexes and lookups that aren't proved safe are checked at run time too, so it isn't proved that a call never panics.

test/scale.stet records ten million request ids, which takes about 3 seconds, overflows a table of 200,000 series, and records a million different names. test/growth.stet checks that time grows in proportion to the series, the labels in a record and the values in a `:one_of`. Each label that's folded, and each condition of a query, visits every series, but a record that causes no fold doesn't. So folding hundreds of labels together takes time by the square of their number.
