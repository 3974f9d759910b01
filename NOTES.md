# Notes

## Open questions about the spec
- **What if the names of labels explode, and not their values?** The series stay within the limit, but memory doesn't: each folded name is remembered, for the report and to mark queries, at about 400 bytes. The table also stays full, so each such record costs a fold, which is about 0.3 ms at 1,000 series and 0.1 s at 100,000. Ordinary labels can be folded along the way. The spec gives no limit on names, so there is none. The alternative is a limit on names, past which new ones are dropped and only counted, but then the report couldn't name them all.

## Rules that must always hold
1. The grand total is exactly the sum of what I recorded, and the series add up to it.
2. I never have more series than my limit, counting the overflow series.
3. A label that I protected is never folded, and an amount never moves from one combination of protected labels to another.
4. A label is only given up when the series don't fit. A fold combines at least as many series as any single label would, and it only takes several labels if they combine more.
5. An amount only goes to the overflow series if no folding could make room for it.
6. An answer that isn't marked incomplete is the one that I'd have got with no limit at all.
7. The report names every label that was given up, and all that overflowed.

## Other rules
- Names and values are compared byte for byte. An empty value differs from a missing label, and a pair that's given twice counts once.
- A value prints as a JSON string, and so does a name unless it's all ASCII letters, digits and `_ - . : /`. Line breaks, control characters and text direction marks are escaped.
- The overflow series' place is always set aside, so a limit of 100 holds 99 labeled series.
- The protected labels are fixed when a table is made. A record needn't have them, and lacking one counts as a combination of its own.
- The record that doesn't fit is counted when the label to fold is chosen.
- The best single label is the one that would combine the most series. A tie goes to the one with more values, and then to the first by name.
- When several labels are folded together, each is spared if the rest would still combine more series than the best single label. Labels whose values repeat most are spared first, then those with fewer values, and then the first by name.
- Labels are folded to make room for a new combination of protected labels, so a protected label that explodes costs the unprotected detail before anything overflows.
- An amount that lacks a label passes `:differs`.
- A folded label only makes an answer incomplete if a series that lost it isn't ruled out by another condition. It does so even if the lost amounts add up to zero.
- Overflow makes any filtered or grouped answer incomplete, unless the filter lists the choices for every protected label, and each combination of those has its own series.
- What the report says a folded label is missing from leaves out the amounts that overflowed, which have a line of their own.
- Rows are in order of their keys: values first, then absent, folded and overflow.
- An answer's gaps name every folded label that it needed, in order of their names. The report lists the protected labels in that order too.
