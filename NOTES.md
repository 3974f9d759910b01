# Notes

## Open questions about the spec
- **Does an amount that overflows count as having had a label dropped?** Here it doesn't, even if one of its names has no place. It loses all of its labels, and the report's overflow line counts it, as it does for a folded label.

## Rules that must always hold
1. The grand total is exactly the sum of what I recorded, and the series add up to it.
2. I never have more series than my limit, counting the overflow series.
3. A label that I protected is never folded or dropped, and an amount never moves from one combination of protected labels to another.
4. A label is only folded when the series don't fit. A fold combines at least as many series as any single label would, and it only takes several labels if they combine more.
5. An amount only goes to the overflow series if no folding could make room for it.
6. An answer that isn't marked incomplete is the one that I'd have got with no limit on series or names.
7. The report names every folded label, and counts every amount that had a label dropped and all that overflowed.
8. A label is only dropped when its name isn't protected and finds no place.
9. Records with ever new label names can't make the table's memory grow without bound.

## Other rules
- Names and values are compared byte for byte. An empty value differs from a missing label, and a pair that's given twice counts once.
- A value prints as a JSON string, and so does a name unless it's all ASCII letters, digits and `_ - . : /`. Line breaks, control characters and text direction marks are escaped.
- The overflow series' place is always set aside, so a limit of 100 holds 99 labeled series.
- The protected labels are fixed when a table is made. A record needn't have them, and lacking one counts as a combination of its own.
- The record that doesn't fit is counted when the label to fold is chosen.
- The best single label is the one that would combine the most series. A tie goes to the one with more values, and then to the first by name.
- When several labels are folded together, each is spared if the rest would still combine more series than the best single label. Labels whose values repeat most are spared first, then those with fewer values, and then the first by name.
- Labels are folded to make room for a new combination of protected labels, so a protected label that explodes costs the unprotected detail before anything overflows.
- A record that's refused or that overflows takes no place for its names. Two values for a name refuse the record, even if the label would be dropped.
- A dropped label makes no new series and causes no fold. Its amount shares a series with those that never had it, and that whole series is marked.
- The report's line on dropped labels comes after the folds and before any overflow.
- An amount that lacks a label passes `:differs`.
- A folded label only makes an answer incomplete if a series that lost it isn't ruled out by another condition. It does so even if the lost amounts add up to zero.
- Overflow makes any filtered or grouped answer incomplete, unless the filter lists the choices for every protected label, and each combination of those has its own series.
- What the report says a folded label is missing from leaves out the amounts that overflowed, which have a line of their own.
- Rows are in order of their keys: values first, then absent, folded and overflow.
- An answer's gaps name every folded label that it needed, in order of their names. The report lists the protected labels in that order too.
