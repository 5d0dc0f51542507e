# Notes

## Open questions about the spec
None.

## Rules that must always hold
1. A left-out example has no say in its own vote, balanced or not, whether as a voter or in a weight. That goes for choosing the neighborhood size, looking for labeling mistakes and the report.
2. Only the nearest examples vote, and no vote has both a voter at a finite distance and one at an infinite distance. No label gets more votes than the one that I'm given, or for a balanced classifier, more weight.
3. Of the sizes that are tried, the neighborhood size is one that gets the most left-out examples right. For a balanced classifier, its average is within 1e-9 of the best, and it's never more than half the number of examples, unless there's only one.
4. The report's misses are exactly the suspects.
5. Asking for higher confidence, of either kind, never removes a label from the offered set.
6. For values like the calibration set's, the true label is offered at least as often as I asked for, apart from labels that are in neither set. When I ask for a confidence for each label, that holds among each label's own values.
7. A condensed store gives every original example its own label, except for the conflicts that it reports, and those are all at zero distance. That goes for a store with a limit too, so none of them is too far.
8. Among duplicates, no label has more examples than the one that the store gives them.
9. A store never gives me a label from an example that's farther than its limit, and only calls a value too far if no kept example is within it.
10. A restored store answers every value exactly as the saved one did, and has no limit only if I said that it has none.
11. A distance that's negative or not a number gets me a failure, and never a wrong answer.

## Other rules that a user would notice
- Each voter has one vote, however near it is. In a balanced vote, equal fractions tie.
- A label with a single example counts as 0 in a size's average, and that example is always a suspect, if there are other examples.
- A classifier with one example has no trials and no suspects.
- Suspects that are outvoted by the same share are listed in the examples' order.
- Labels that are equally doubtful are offered in the order that they first appear, in the examples and then in the calibration set.
- "How much farther" in a label's doubt is a difference of distances, so a value that matches an example is treated like any other.
- A label that only the calibration set has counts as the most doubtful.
- If calibrating fails with `InvalidDistance`, its `from` is a position in the calibration set, and its `to` is one in the classifier's examples.
- A store isn't always the smallest possible, but it never keeps a duplicate that's outvoted.
- An infinite limit reads back as infinite, and not as none.
- Restoring reports a wrong number of positions before any that don't rise, and of those, only the first.
