# Notes

## Open questions about the spec
None.

## Rules that must always hold
1. The grand total is exactly the sum of what I recorded, and the series add up to it.
2. I never have more series than my limit, counting the overflow series.
3. A label that I protected is never folded, dropped or trimmed, and an amount never moves from one combination of protected labels to another.
4. A label is only folded when the series don't fit. A fold combines at least as many series as any single label would, and it only takes several labels if they combine more.
5. An amount only goes to the overflow series if no folding could make room for it.
6. Records with ever new label names can't make the table's memory grow without bound, but a label is only dropped when its name isn't protected, has no cap of its own and finds no place.
7. A label never keeps more unlisted values than it has places. A value that has a place, or that I've listed, is never trimmed from a later record.
8. Listing a value moves no amount, and neither takes nor frees a place.
9. An answer that isn't marked incomplete is the one that I'd have got with no limits or caps.
10. Even in an incomplete answer, every amount in a row really passes the filter, and has or lacks each label as the row says. Every amount that really passes is in a row or is undecided, once only.
11. The report names every folded label, and counts every amount that had a label dropped or trimmed and all that overflowed.

## Other rules
**Recording**
- Names and values are compared byte for byte. An empty value differs from a missing label, and a pair that's given twice counts once. Two values for a name refuse the record, even if the label would be dropped or trimmed.
- The protected labels and the caps are fixed when a table is made, except that a label's own list can grow. A record needn't have the protected labels, and lacking one counts as a combination of its own.
- A record that's refused or that overflows takes no place for its names or its values, and counts as neither dropped nor trimmed. One that overflows loses all of its labels, but the report counts it under overflow, and not as missing a folded label.
- A dropped or folded label takes no place for its value. Under the general cap, a name takes one of the places for names even if its value is trimmed.
- A dropped label makes no new series and causes no fold. Its amount shares a series with those that never had it, and that whole series is marked.

**Folding**
- The record that doesn't fit is trimmed first, and is then counted when the label to fold is chosen. So it may still take a place for a value of that label, or be counted as trimmed.
- If single labels would combine as many series, the one with more values is folded, and then the first by name. Only the values that are in series count, both here and in the report's line on the fold.
- When several labels are folded together, each is spared if the rest would still combine more series than the best single label. Labels whose values repeat most are spared first, then those with fewer values, and then the first by name.
- When a fold combines series, a label counts as trimmed from the new one since it was first trimmed from any of them.

**Answers**
- An amount that lacks a label passes `:differs`.
- A `:one_of` with an empty list fails in a series that its label was trimmed from, as it has no unkept value. It's undecided for the amounts that lost the label, if that was folded or dropped.
- A lost label makes an answer incomplete even if the amounts that lost it add up to zero, but not in a series that another condition rules out. A row whose amounts add up to zero is still given.
- Overflow makes any filtered or grouped answer incomplete, unless the filter lists the choices for every protected label, and each combination of those has its own series.
- Rows are in order of their keys: values first, then absent, folded and overflow. An answer's gaps are in order of name, however each label was lost.

**The report, and printing**
- The report has the protected labels in order of name, the folds, the trimmed labels in order of name, the dropped labels and then any overflow. It only says that no detail was given up if it has none of the last four.
- What the report says a folded label is missing from includes the amounts that it was trimmed from.
- Listing a value after its label was trimmed only changes the number of kept values in the report's line on that label, even if the line starts with that value.
- A value prints as a JSON string, and so does a name unless it's all ASCII letters, digits and `_ - . : /`. Line breaks, control characters and text direction marks are escaped.
