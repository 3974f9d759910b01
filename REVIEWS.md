# Reviews

## 2027-01-07, after `list_value`
No bug found. Five gaps are for the owner to decide, below.

### What I tried
All of it went through a separate program that imports the package.
- 20,000 random runs against a new model, written from the tickets and NOTES.md. They had up to 10 labels, limits from 1 to the largest Int, caps, listings, refused records, the largest and smallest amounts, many ties, and empty and non-ASCII values. About 3,500 folded several labels together. Every series, answer and report matched to the letter.
- The README's examples, which print what it says, and listing in a copy of a table, which leaves the original alone.
- A record with a million labels, a 20 MB name and value, 300,000 listings with a query and a report after each, and a full table of a million series.

### For the owner to decide
Each follows the rules as they're written. The worst is first.

1. **One id that records share can cost an ordinary label, even with plenty of room.** Protect `service`, with a limit of 5,000. Record the 360 ordinary series (3 services, 20 routes, 3 statuses, 2 methods) 400 times over, with a new `run_id` for each round. `route` is folded at record 5,000, and `run_id` only at record 99,962, which leaves 18 series. Folding just `run_id` would have kept all 360, as happens at a limit of 10,000. `route` does combine the most series, as SPEC.md asks, but it isn't the label that's exploding. README.md's advice, to allow twice the series that you expect, only holds for ids that are new in every record. Should the rule allow for ids of runs, deploys and sessions?
2. **Junk can still cost a listed value, by causing a fold.** Limit 100, and `route` has its own cap with 50 places. List `/pay`, and record 9 under {route=/pay, status=200}. Then record 1 under each of 50 junk routes with each of 2 statuses. `route` is folded at record 100, and asking for `/pay` is incomplete from then on, with a total of 0. Nothing warns that a cap is too large for the limit. Should a fold spare listed values?
3. **Folding a large table with many labels holds up `record` for a long time.** At a limit of 100,000, 150,000 records with 100 random on/off labels took 94 s, and one call took 32 s. With room for them all, they took 2.5 s. With 30 such labels they took 34 s. At worst, 99,999 protected customers each had one series with the same 100 labels, and then 100 records each changed a different label: that took over 7 minutes, as each fold saved one series. It's paid only once for each name. README.md says that folds visit every series, but gives no such times. Is that acceptable?
4. **A value that's listed after any trimming never gets a complete answer by itself.** In the README's crawler table, list `/pay` and record 5 under {service=s1, route=/pay}. Asking for `/pay` is incomplete, with 5 found and 1,970 undecided, though `/pay` was never trimmed. It's complete if the filter also asks for `s1`. This is the open question in NOTES.md. The gap prints as "it needs the folded label route", though the report shows no fold.
5. **Very wide queries are slow.** On 100,000 series, leaving out 10,000 customers takes 10,000 `:differs` conditions and 12 s, as there's no opposite of `:one_of`. Grouping 150,000 series by all of their 100 labels took 65 s, where `series()` took 3 s.

The times are from a machine that was running other trials too.
