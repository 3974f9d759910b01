# totals
A Stet package that keeps totals by combinations of labels, within a fixed number of series. When a careless label such as a request id would take you past the limit, it's folded away. The grand total stays exact, the labels that you protect are kept, and any answer that needed the lost detail says so.

Add it to your project with `stet add PATH/TO/THIS/FOLDER metrics/totals`. Then:

```stet
import metrics/totals { Totals }

fn main() {
  var sales = Totals.new(100, protect: ["shop"])
  for order in 0..10_000 {
    shop = if order % 4 == 0 { "north" } else { "south" }
    sales.record(250, [("shop", shop), ("order_id", "{order}")])
  }

  match sales.query(group_by: ["shop"]) {
    :complete(found) => for row in found.rows { Console.print("{row}") }
    :incomplete(_, gaps) => Console.print("This is incomplete: {gaps}.")
  }

  if sales.query([:equals("order_id", "7")]) is :incomplete(_, gaps) {
    Console.print("Order 7 may be anywhere in {gaps.undecided}.")
  }

  Console.print("{sales.report()}")
}
```
```text
["north"] 625,000 in 2,500 records
["south"] 1,875,000 in 7,500 records
Order 7 may be anywhere in 2,500,000 in 10,000 records.
Total 2,500,000 in 10,000 records, using 2 of 100 series.
Protected shop, with 2 values.
Folded order_id at record 100, which saved 98 series.
  order_id had 100 values then, and is missing from 2,500,000 in 10,000 records.
```
demo/main.stet is a longer program, which also runs into overflow.

## Calls
| Call | What it does |
|-|-|
| `Totals.new(limit, protect: names, name_limit: 100)` | Starts an empty table. One of the `limit` series is set aside for overflow. `name_limit` is 0 or more. You can leave out all but `limit`. |
| `Totals.with_caps(limit, protect: names, name_limit: 100, general_cap: places, own_caps: caps)` | The same, with caps on labels' values. It fails with `ConflictingCap` if a protected name has its own cap, or any name has two, and gives the first such name in order. |
| `record(amount, labels)` | Adds an Int, which may be negative. It fails with `ConflictingLabel` if a label is given two different values. |
| `list_value(name, value)` | Adds a value to a label's list, so that no later record has it trimmed. It fails with `NoOwnCap`, which gives the name, unless the label has its own cap and hasn't been folded. |
| `query(conditions, group_by: names)` | Adds up the amounts that meet every condition, with a row for each group. You can leave out either argument. |
| `series()`, `series_count()` | List or count the series. The overflow series is last, once it's in use. |
| `grand_total`, `overflow` | Each is a `Tally`, which has an exact i128 `amount` and a `count` of records. |
| `report()` | Says which labels were folded and when, and what was trimmed, dropped or overflowed. Print it, or read its fields. |

A condition is `:equals(name, value)`, `:differs(name, value)`, `:one_of(name, values)`, `:present(name)` or `:absent(name)`.

A query visits every series, unless its filter has an `:equals` for every protected label. Then it goes straight to the series of that combination, so you can ask about each of 200,000 customers in turn.

## When the series don't fit
The unprotected label whose removal combines the most series is folded. It's removed from every series, and from all later records.

Ids that explode together, such as a request id and a trace id, combine little or nothing one at a time. So if the labels that have more values than the best single one would combine more series between them, they're folded instead, apart from any that aren't needed to beat it. If no label would combine any series by itself, all of the unprotected labels are considered.

That's a guess about which labels are exploding, and an ordinary label can still go first. It won't if all three of these hold:
1. The limit is more than twice the number of ordinary series, which are those that you'd have without the ids.
2. No id ever repeats a value.
3. **Every record that has any of the ids has all of them.** Records with none do no harm, and an id that's trimmed from a record isn't on it.

Otherwise even ten times the room may not be enough:
- **An id that's on only some of the records with ids,** such as a sampled trace id. With 300 routes, a new `request_id` on every record and a new `trace_id` on every second one, a limit of 800 folds `route` and ends with 1 series.
- **Ids with a different name for each kind of request.** With ten kinds, those 300 routes are folded even at a limit of 3,000.
- **An id that many series share,** such as that of a run or a session.

**Give each such id its own cap,** with no list and 0 places, and the ids that come with it too. They then make no series, and all 300 routes stay:

```stet
ids = [Cap { name: "request_id" }, Cap { name: "trace_id" }]
var hits = Totals.with_caps(800, own_caps: ids)
```

If each series already has a combination of protected labels to itself, no folding can make room for a new combination. Its amounts go to the overflow series, which has no labels. So protect only labels that have a bounded number of values.

## Capping a label's values
If a crawler asks one service for junk routes, folding would cost every service its routes, for good. With a cap, you lose just the junk:

```stet
import metrics/totals { Cap, Totals }

fn main() {
  routes = Cap { name: "route", keep: ["/checkout"], places: 50 }
  var hits = Totals.with_caps(1000, protect: ["service"], general_cap: 20, own_caps: [routes])
  for n in 0..360 { hits.record(1, [("service", "s{n % 3}"), ("route", "/page{n % 20}")]) }
  for n in 0..2000 { hits.record(1, [("service", "s0"), ("route", "/junk{n}")]) }
  hits.record(1, [("service", "s0"), ("route", "/checkout")])

  for route in ["/page7", "/checkout"] {
    if hits.query([:equals("route", route)]) is :complete(found) {
      Console.print("{route}: {found.total}")
    }
  }

  Console.print("{hits.report()}")
}
```
```text
/page7: 18 in 18 records
/checkout: 1 in 1 record
Total 2,361 in 2,361 records, using 92 of 1,000 series.
Protected service, with 3 values.
Trimmed route past 51 values, starting with "/junk30", from 1,970 in 1,970 records.
```
`general_cap` is how many places each unprotected label has for its values. A label's own `Cap` replaces that with a list of values to `keep` and a number of `places` for others, and by default has none of either. A label's *kept* values are its listed ones and those that have a place. Unlisted values take the places as they first come, across the whole table, and hold them for good.

**Junk that comes first can take the places of ordinary values, unless they're listed.** Above, `/checkout` is only kept because it's listed. So list the values that you can't do without.

If a value isn't kept and finds no place, the label is *trimmed*, and the amount is filed under its other labels. Its series lists the label in `folded`, and prints `route=*`. For each such label, the report's `trimmed` has its `name`, how many `values` are kept, the `first_value` that was trimmed, and the tally that it was `lost_by`.

Such a series holds none of the label's kept values, unless one was listed later, as below. So it fails `:equals` with a kept value and `:one_of` with only kept values, and passes `:differs` with a kept value, and those conditions leave an answer complete. Any other condition on the label, or grouping by it, goes as if the label had been folded there.

A capped label can still be folded if the series don't fit. From then on it's like any folded label, even for its listed values, and nothing more is trimmed from it.

## Listing a value while the table is running
If a release adds a route that you can't do without, add it to the list of the table above:

```stet
hits.list_value("route", "/pay")
```
From then on it's one of the label's listed values, and the report counts it as kept. It takes no place, isn't a record and moves no amount. If the value is already kept, by the list or by a place, nothing changes. The label needs a cap of its own, so give one to any label that you may want to list values for.

**Listing a value doesn't bring back what was trimmed.** The table doesn't remember which values it trimmed, so a series that the label had already been trimmed from may hold the new one. There, a condition on that value goes as if the label had been folded, even if the value was never recorded before. So in the table above, asking for `/pay` is now incomplete: its total has the amounts since the listing, and the amounts that had the junk are undecided. A series that the label is first trimmed from after the listing holds none of that value, and leaves an answer complete.

## When the names don't fit
A table has places for `name_limit` different unprotected names, so ever new names can't make its memory grow without bound. Names take the places as they first come, and within a record in order of name. A name keeps its place for good, even once it's folded. A name that's protected or has its own cap needs none, and is never dropped.

A label whose name finds no place is dropped, and the amount is filed under its other labels. Its series then has `has_dropped` set, and prints `*=*` after its other labels. The report has the `name_limit`, the `first_dropped` name, and the tally of the records that had any label `dropped`.

Dropped names aren't remembered. So to a query, such a series has lost every name that needs a place and has none, even one that was never recorded, just as if it had been folded from the amounts that had any label dropped.

An ordinary label that first comes after the places are gone is dropped too. So keep changing data in labels' values and not in their names, and protect the labels that you can't do without.

## Incomplete answers
An answer is `:complete(found)` or `:incomplete(found, gaps)`. `found` has the `rows` and the `total` of the amounts that are known to pass the filter, and no row is empty. Each cell of a row's `key` is `:value(text)`, `:absent`, `:folded` or `:overflow`. `gaps` names the labels that the query needed in `folded`, whether they were folded, trimmed or dropped, says whether it `needs_overflow`, and has the `undecided` amounts, which may or may not pass the filter and are in no row. If amounts can be negative, those in `undecided` may cancel out, so its `amount` is no bound on the error.

When printed, the gaps say how each label was lost:

| It prints | If the label | Besides `folded`, it's listed in |
|-|-|-|
| `the folded label route` | has been folded, even if it was trimmed before | |
| `the trimmed label route` | has only been trimmed | `trimmed` |
| `the possibly dropped label route` | has a name with no place | `dropped` |

A query needs a label that a series has lost if it groups by it, or has a condition on it that the series can't settle.
- **If it needs just one lost label in a series, only the amounts that lost that label are in doubt.** They're undecided if a condition needs it, and otherwise their row has `:folded` for it. The series' other amounts never had the label, so they're filtered and grouped as lacking it.
- **If it needs several lost labels in one series, that whole series is in doubt,** even its amounts that had none of them. The table counts the amounts that lost each label, but not which labels were lost together.
- For this, all dropped names count as one label, lost by the amounts that had any label dropped.

## What's proved
These hold for every call that returns. The proofs measure the table against a list of every record with all of its labels (src/truth.stet), which isn't kept at run time.

**Totals and series**
- `record` refuses an amount just when a label has two values, and then changes nothing. Otherwise it adds exactly the amount to the grand total.
- The amounts in `series()`, with overflow, add up to the grand total, and there are never more series than the limit.
- A protected label is never folded, trimmed or dropped. The total that's stored for a combination of protected labels changes only by the amounts recorded under it.
- An amount overflows just when its combination of protected labels has no series, and `limit - 1` other combinations do. It then takes no place and causes no fold.
- Nothing is folded while there's a series to spare. Once the table is full, which labels are folded, and how many, is only tested.

**Names**
- A name that's protected or has its own cap is never dropped. At most `name_limit` other names have places. Only a name that was recorded takes one, and it keeps it for good.
- A label is only dropped when its name has no place and none is free. No dropped name is kept in a series, or among the folded or trimmed labels.

**Caps and listed values**
- `with_caps` fails just when a protected name has its own cap, or any name has two.
- Until it's folded, a capped label keeps all of its listed values, and no more others than it has places. The series show no other value of it.
- A label is only trimmed when its value isn't kept and no place is free. So once you've listed a value, no later record has it trimmed. **A listed value is still lost if its label is folded, or the amount overflows.**
- `list_value` fails just when the label has no cap of its own or has been folded. If it fails, or the value is already kept, nothing changes. Otherwise the label keeps that value too. No series, total or fold changes, and no place is taken or freed.

**Answers**
- A complete answer has the total and the rows, with their amounts and counts, that you'd get from all of your records with no limits or caps.
- Even in an incomplete answer, every amount in a row passes the filter, and has or lacks each label as the row's `:value` and `:absent` cells say. Every amount that passes the filter is in one row or is undecided, once only. No row is empty. That no more amounts are in doubt than the rules above say is only tested.
- An answer is only incomplete if its gaps name a label, or something has overflowed.
- The gaps name a label just when the query needs it in a series that's marked as having lost it, and that the filter can't rule out. They name each once, in order. The sections above say when a query needs a trimmed or dropped label. That no series is marked without cause is only tested.
- Of those labels, the gaps' `trimmed` has just the ones that have only been trimmed, and `dropped` just those whose names have no place. The rest have been folded. The words that are printed for them are only tested.

**The report**
- `folds` names every label that was folded, and `overflow` is exactly what overflowed.
- `dropped` counts just the amounts that had a label dropped, once each. For each label, `trimmed` counts just the amounts that it was trimmed from, once each. An amount that overflows counts in neither.

## What's only tested
A model that keeps every record works out the exact series, answers and report for generated runs of up to four labels, with places for 0 to 4 names, with and without caps, and with values listed along the way. It checks what the proofs leave out:
- Which labels are chosen, that folding ends, and that a record which fits an existing series folds nothing.
- The order in which a record's names take places, and that a dropped label makes no new series.
- That a label's places go to the first values that are recorded.
- That a listed value is only in doubt in the series that its label was trimmed from before the listing.
- That a series is only marked as having folded, trimmed or dropped labels if it had them, and the labels, figures and order with which `series()` lists each one.
- The order of an answer's rows, just which amounts an incomplete answer has in doubt, and which filters stay complete despite overflow. NOTES.md has that rule, which errs toward marking an answer.
- That the report names no label that wasn't folded, its `first_dropped`, each trimmed label's `values` and `first_value`, its other figures, and the order of its lists.

Other generated runs judge answers by the raw records, and check that a query on one label only doubts amounts that may have had it. More check that with room for more than twice the ordinary series, only ids are folded, if no id repeats and each record has all of them or none. They also check that no name is folded twice, so the list of folds is bounded too. Memory itself was only measured by hand.

Examples cover all that's printed, the name in a `ConflictingLabel`, a `ConflictingCap` or a `NoOwnCap`, and records with many labels. Generated names and values check that none can add a line to what's printed, or pass for another label. Sums are checked for overflow at run time, which would take 2^63 records. Indexes and lookups that aren't proved safe are checked at run time too, so it isn't proved that a call never panics.

test/scale.stet records ten million request ids, which takes about 3 seconds, overflows a table of 200,000 series, records a million different names, records a million values under a cap of 50,000, lists 100,000 values one by one, and asks about each of 200,010 customers. test/growth.stet checks that time grows in proportion to the series, the labels in a record, the caps, the values that are listed later, the values in a `:one_of` and the labels in a query, and that a query on one combination of protected labels takes no longer in a larger table. test/grouping.stet checks that grouping by 100 or 2,000 labels takes at most four times as long as listing and printing the series. Each label that's folded visits every series, but a listing, or a record that causes no fold, doesn't. So folding hundreds of labels together takes time by the square of their number.
