# Reviews

## 2027-01-07, after `list_value`
No bug found. Five gaps are for the owner to decide, below.

### What I tried
All of it went through a separate program that imports the package.
- 20,000 random runs against a new model, written from the tickets and NOTES.md. They had up to 10 labels, limits from 1 to the largest Int, caps, listings, refused records, the largest and smallest amounts, many ties, and empty and non-ASCII values. About 3,500 folded several labels together. Every series, answer and report matched to the letter.
- The README's examples, which print what it says, and listing in a copy of a table, which leaves the original alone.
- A record with a million labels, a 20 MB name and value, 300,000 listings with a query and a report after each, and a full table of a million series.

### For the owner to decide
Each follows the rules as they're written. The worst is first.

1. **One id that records share can cost an ordinary label, even with plenty of room.** Protect `service`, with a limit of 5,000. Record the 360 ordinary series (3 services, 20 routes, 3 statuses, 2 methods) 400 times over, with a new `run_id` for each round. `route` is folded at record 5,000, and `run_id` only at record 99,962, which leaves 18 series. Folding just `run_id` would have kept all 360, as happens at a limit of 10,000. `route` does combine the most series, as SPEC.md asks, but it isn't the label that's exploding. README.md's advice, to allow twice the series that you expect, only holds for ids that are new in every record. Should the rule allow for ids of runs, deploys and sessions?
2. **Junk can still cost a listed value, by causing a fold.** Limit 100, and `route` has its own cap with 50 places. List `/pay`, and record 9 under {route=/pay, status=200}. Then record 1 under each of 50 junk routes with each of 2 statuses. `route` is folded at record 100, and asking for `/pay` is incomplete from then on, with a total of 0. Nothing warns that a cap is too large for the limit. Should a fold spare listed values?
3. **Folding a large table with many labels holds up `record` for a long time.** At a limit of 100,000, 150,000 records with 100 random on/off labels took 94 s, and one call took 32 s. With room for them all, they took 2.5 s. With 30 such labels they took 34 s. At worst, 99,999 protected customers each had one series with the same 100 labels, and then 100 records each changed a different label: that took over 7 minutes, as each fold saved one series. It's paid only once for each name. README.md says that folds visit every series, but gives no such times. Is that acceptable?
4. **A value that's listed after any trimming never gets a complete answer by itself.** In the README's crawler table, list `/pay` and record 5 under {service=s1, route=/pay}. Asking for `/pay` is incomplete, with 5 found and 1,970 undecided, though `/pay` was never trimmed. It's complete if the filter also asks for `s1`. This is the open question in NOTES.md. The gap prints as "it needs the folded label route", though the report shows no fold.
5. **Very wide queries are slow.** On 100,000 series, leaving out 10,000 customers takes 10,000 `:differs` conditions and 12 s, as there's no opposite of `:one_of`. Grouping 150,000 series by all of their 100 labels took 65 s, where `series()` took 3 s.

The times are from a machine that was running other trials too.

## 2027-01-07, a second review
No bug found. Six more gaps are for the owner to decide, below. The first shows that README.md's advice on room promises too much.

### What I tried
I looked where the review above didn't, through programs that added the package with `stet add`.
- 5,000 random tables with 100,000 queries, judged by the raw records and not by a model of the rules. In each of the 74,414 incomplete answers, the true total was between what was found and that plus `undecided`, and no row had too many records. Native, JavaScript and Wasm builds printed the same, with odd text and sums past 64 bits.
- An importer's `stet run`, `stet test`, `stet release` and `stet prove deps`, and the package's own release. All passed. The compiler refused my tries to change a table's totals or limit from outside.
- Eight tasks that record into one shared table and list values for it, and a task that ran out of processor time during a fold. The totals stayed exact.
- Memory, which stayed under 14 MB through ten million records. I tried new names, overflow, refused calls and a huge cap.
- Long values that are nearly alike, which were no slower in one shape than another, and grouping a million series, which took 1.4 s.

### For the owner to decide
Each follows the rules in NOTES.md. The worst is first, and the numbers go on from those above.

6. **Ids that are on only some records can cost an ordinary label, though no id ever repeats.** With a limit of 800, record 1 under each of 300 routes. Then go through the routes in turn for 16,000 records, each with a new `request_id`, and every second one with a new `trace_id` too, as when traces are sampled. `route` is folded at record 800, and both ids later, which leaves 1 series. With `trace_id` on every record, only the ids go, and all 300 stay. It's worse if each kind of request has an id of its own name: with ten kinds, `route` goes first at a limit of 3,000. README.md advises more than twice the room for "ids that are new in every record", and only warns of ids that series share. Its test has every id on every record that has any. Own caps for the two ids keep all 300. Should the rule weigh such ids together, or should README.md say that the advice needs every id on every record?
7. **Junk in a protected label costs everyone's detail, and then shuts out real values.** Protect `service`, with a limit of 1,000. Record the 360 ordinary series, then 2,000 junk services, and then 500 under {service=billing}. `route`, `status` and `method` are folded for good, to make room for 357 more junk services. `billing` overflows all the same, and always will. A protected label can't have a cap or a list, so nothing can keep a place for it. Should it be able to?
8. **One trimmed record puts a whole series in doubt.** Give `error` its own cap, which lists `timeout`. Record a million amounts with no labels, and one under {error=odd}. Asking for `error` to be absent now finds 0, with 1,000,001 undecided, and grouping by `error` has only a folded row. The report knows that just 1 was trimmed. This hurts any label that's usually missing. Is sharing the series worth that?
9. **Junk that comes first takes the places for good.** After 100 records with one-off names, the 360 ordinary series lose `route`, `status` and `method`, with 103 of 1,000 series in use. Under a general cap of 50, 50 junk routes get every later route trimmed, and `list_value` is refused. README.md warns of both, but once it has happened the only cure is a new table, without the totals. Should a running table be able to give a name a place or a cap?
10. **The limits count series and names, and not bytes.** A table of 100,000 series took 1.6 GB to fill and fold with 8 KB URLs as values. With 99 labels trimmed from each series, it took 0.9 GB, though it kept none of their values. README.md gives no figures for memory. Should it?
11. **Asking about each customer in turn takes time by the square of their number.** With 20,000 protected customers, an `:equals` query for each took 31 s in all. One query grouped by customer took 10 ms. README.md says that a query visits every series. Should one on protected labels go straight to its own?
