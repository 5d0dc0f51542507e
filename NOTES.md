# Notes

## Open questions about the spec
None.

## Rules that must always hold
1. A left-out example has no say in its own vote, balanced or not, whether as a voter or in a weight. That goes for choosing the neighborhood size, looking for labeling mistakes and the report.
2. Only the nearest examples vote, and no label gets more votes than the one that I'm given. For a balanced classifier, none has more weight.
3. Of the sizes that are tried, the neighborhood size is one that gets the most left-out examples right. For a balanced classifier, its average is within 1e-9 of the best.
4. Asking for higher confidence, of either kind, never removes a label from the offered set.
5. For values like the calibration set's, the true label is offered at least as often as I asked for, apart from labels that are in neither set.
6. A condensed store gives every original example its own label, except for the conflicts that it reports, and those are all at zero distance. That goes for a store with a limit too, so none of them is too far.
7. A distance that's negative or not a number gets me a failure, and never a wrong answer.
8. A restored store answers every value exactly as the saved one did.
9. Among duplicates, no label has more examples than the one that the store gives them.
10. When I ask for a confidence for each label, every label in either set is offered that often or more, for its own values that are like the calibration set's.
11. The report's misses are exactly the suspects.
12. A store never gives me a label from an example that's farther than its limit.
13. A value is only called too far if no kept example is within the limit.
14. A balanced classifier's size is never more than half its number of examples, unless it has only one.
15. No vote has both a voter at a finite distance and one at an infinite distance.
16. A restored store has no limit only if I said that it has none.

## Other rules that a user would notice
- Each voter has one vote, however near it is. A balanced vote divides each label's votes by its number of examples, and equal fractions tie.
- Examples that are exactly as near as the last one in the neighborhood vote too, so a vote can have more voters than the neighborhood's size. The exception is those at an infinite distance, which only vote if all that could vote are infinitely far.
- A tied vote goes to the label with the nearest voter, and then to the one whose voter is earlier in the list.
- Of neighborhood sizes that score equally, the smallest is chosen. For a balanced classifier, that's the smallest within 1e-9 of the best average.
- A size's average is over all of the examples' labels, so a label with a single example counts as 0.
- Training and condensing fail with `NoExamples` on an empty list. With one example, the size is 1, and there are no trials and no suspects, and the report is empty.
- A label's only example is always a suspect, if there are other examples.
- Suspects that are outvoted by the same share are listed in the examples' order.
- A vote's share, the order of the suspects and how doubtful a label is count each voter once, even in a balanced vote. So its winner may have a smaller share than a label that's offered after it.
- Labels are offered by their share of the vote, and then by how much farther their nearest example is than the nearest of any label. That's a difference of distances, so a value that matches an example is treated like any other. Any that still tie keep the order in which they first appear, in the examples and then in the calibration set.
- A label that only the calibration set has can be offered, and counts as the most doubtful. An empty calibration set gets every label at any confidence above 0.
- A confidence for each label weighs a label against its own m calibration examples, so one above m / (m + 1) always offers it. A label that only the calibration set has is offered at any such confidence above 0, but is only listed as always offered above m / (m + 1).
- If calibrating fails with `InvalidDistance`, its `from` is a position in the calibration set, and its `to` is one in the classifier's examples.
- A confidence outside 0 to 1, a `max_size` below 1, or a limit that's negative or a NaN, is the caller's mistake, and panics. `Confidence.of(x)` and `Limit.of(x)` check one from outside.
- In a condensed store, the earlier of two equally near examples decides. The store isn't always the smallest possible.
- A value that's exactly at a store's limit is within it. One that's beyond it fails with `TooFar`, unless any of its distances is invalid.
- A store with a limit keeps enough examples that every original one is within the limit. So it may keep other examples than a store without one, and more of them.
- An infinite limit keeps the same examples and gives the same answers as no limit, but reads back as infinite.
- A duplicate that's outvoted is never kept in the store.
- If a distance puts an example above zero from itself, and that costs the example its label, condensing fails with `ApartFromItself`. That includes one whose label rested on a duplicate that's outvoted. But if the example that decides is at zero distance, it's reported as a conflict. With a limit, condensing also fails that way if such an example is beyond the limit from every example that could be kept.
- Restoring reports only the first thing that's wrong: no examples, then the number of positions, then the first position that doesn't rise.
- Restoring takes the limit as it's given. With a smaller one than the store was condensed with, an original example may be too far.
