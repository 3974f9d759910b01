# Notes

## Open questions about the spec
- **Does the overflow series count toward the limit?** Here it does, so that the limit is one that an exporter can rely on. Its place is always set aside, so a limit of 100 holds 99 labeled series.
- **What if no single label would combine any series?** That happens when two labels explode together, such as a request id and a trace id. Here they're folded one after the other, since otherwise everything from then on would overflow.
- **What if the names of labels explode, and not their values?** The series stay within the limit, but each folded name is remembered, for the report and to mark queries. The spec gives no limit on names, so there is none.

## Rules that must always hold
1. The grand total is exactly the sum of what I recorded, and the series add up to it.
2. I never have more series than my limit, counting the overflow series.
3. A label that I protected is never folded, and an amount never moves from one combination of protected labels to another.
4. A label is only given up when the series don't fit, and it's the one whose removal combines the most series.
5. An amount only goes to the overflow series if no folding could make room for it.
6. An answer that isn't marked incomplete is the one that I'd have got with no limit at all.
7. The report names every label that was given up, and all that overflowed.
