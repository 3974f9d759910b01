# Notes

## Open questions about the spec
None.

## Rules that must always hold
1. The grand total is exactly the sum of what I recorded, and the series add up to it.
2. I never have more series than my limit, counting the overflow series.
3. A label that I protected is never folded, dropped or trimmed, and an amount never moves from one combination of protected labels to another.
4. A label is only folded when the series don't fit. A fold combines at least as many series as any single label would, and it only takes several labels if they combine more.
5. An amount only goes to the overflow series if no folding could make room for it.
6. An answer that isn't marked incomplete is the one that I'd have got with no limits or caps.
7. The report names every folded label, and counts every amount that had a label dropped or trimmed and all that overflowed.
8. A label is only dropped when its name isn't protected, has no cap of its own and finds no place.
9. Records with ever new label names can't make the table's memory grow without bound.
10. A label never keeps more unlisted values than it has places, and a value is never trimmed from an amount that's recorded while it's kept.
11. Once I've listed a value, no later record has it trimmed.
12. Listing a value moves no amount, and neither takes nor frees a place.
13. Even in an incomplete answer, every amount in a row really passes the filter, and has or lacks each label as the row says.
14. Every amount that really passes the filter is in a row or is undecided, once only.

## Other rules
- Names and values are compared byte for byte. An empty value differs from a missing label, and a pair that's given twice counts once.
- A value prints as a JSON string, and so does a name unless it's all ASCII letters, digits and `_ - . : /`. Line breaks, control characters and text direction marks are escaped.
- The overflow series' place is always set aside, so a limit of 100 holds 99 labeled series.
- The protected labels and the caps are fixed when a table is made, except that a label's own list can grow. A record needn't have the protected labels, and lacking one counts as a combination of its own.
- The record that doesn't fit is counted when the label to fold is chosen.
- The best single label is the one that would combine the most series. A tie goes to the one with more values, and then to the first by name.
- When several labels are folded together, each is spared if the rest would still combine more series than the best single label. Labels whose values repeat most are spared first, then those with fewer values, and then the first by name.
- Labels are folded to make room for a new combination of protected labels, so a protected label that explodes costs the unprotected detail before anything overflows.
- A record that's refused or that overflows takes no place for its names or its values. Two values for a name refuse the record, even if the label would be dropped or trimmed.
- An amount that overflows counts as neither dropped nor trimmed. It loses all of its labels, and the report's overflow line counts it.
- A dropped or folded label takes no place for its value. Under the general cap, a name takes one of the places for names even if its value is trimmed.
- A label is trimmed before the table sees whether the series fit. So the record that causes a label's fold may still take a place for its value, or be counted as trimmed.
- Only the values that are in series count as a label's values, when one is chosen to fold and in the report's line on that fold.
- A dropped label makes no new series and causes no fold. Its amount shares a series with those that never had it, and that whole series is marked.
- The report's lines on trimmed labels come after the folds, in order of name. The line on dropped labels is next, and then any overflow. A report with any of those never says that no detail was given up.
- A value that's listed after its label was trimmed counts among the kept values in the report's line on that label. The rest of the line stays, even if it starts with that value.
- A value that already has a place isn't added to the list, so conditions on it stay settled in every series.
- When a fold combines series, a label counts as trimmed from the new one since it was first trimmed from any of them.
- An amount that lacks a label passes `:differs`.
- A `:one_of` with an empty list fails in a series that its label was trimmed from, as it has no unkept value. It's undecided for the amounts that lost the label, if that was folded or dropped.
- A folded label only makes an answer incomplete if a series that lost it isn't ruled out by another condition. It does so even if the lost amounts add up to zero.
- Overflow makes any filtered or grouped answer incomplete, unless the filter lists the choices for every protected label, and each combination of those has its own series.
- What the report says a folded label is missing from includes the amounts that it was trimmed from. It leaves out the amounts that overflowed, which have a line of their own.
- A row whose amounts add up to zero isn't empty, and is still given.
- Rows are in order of their keys: values first, then absent, folded and overflow.
- An answer's gaps name every lost label that it needed, in order of their names, however each was lost. The report lists the protected labels in that order too.
