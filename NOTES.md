# Notes

## Open questions about the spec
- **Which "training answers" does condensing keep?** It's taken to mean the answer of the single nearest neighbor, as the spec's last sentence says, and not the vote of a larger neighborhood. So a mislabeled example survives condensing, unless the caller removes it first. On overlapping clusters, the store and the classifier disagreed on about a sixth of the examples.
- **What if the calibration set isn't separate?** A training example that's passed again for calibration can't be told from an honest duplicate, so it isn't refused. It then votes for its copy, and too few labels are offered: with a neighborhood of 1, asking for 90% got 57%. Keeping the two sets apart is left to the caller.
- **Should there be a call that restores a saved store?** There's none, and both ways to rebuild one from its `examples` can silently lose original labels. `Classifier.new(…, max_size: 1)` lets tied examples vote, and lost some in 93 of 100 runs on whole-number points. Condensing again can drop more if the original list had duplicates, and lost some in 6. The README warns of both.
- **Is a duplicate the example itself?** It's taken not to be, so it votes when its twin is left out. Listing 200 noisy examples twice took the size from 62 to 1, the score from 69% to 100%, and the suspects from 63 to none. The alternative is to leave out everything at zero distance, which would also hide contradictory labels from `suspects`.
- **Should the offered set say "or a new label"?** It can't now, so rule 5 leaves out labels that are in neither set. Where a fifth of the values had a label of their own, asking for 90% got 80%, with no warning.
- **Who wins a conflict?** The earliest example does, so one wrong label that comes first beats any number of right ones, and those are reported as the conflicts. The alternative is the majority at zero distance.
- **Should a distance that rounds to just above zero count as zero?** It doesn't. A cosine distance often puts a value about 1e-16 from itself, so a contradictory duplicate made condensing fail with `ApartFromItself` in a quarter of the runs. The alternative is to report it as a conflict, though the spec only allows those at zero distance.

## Rules that must always hold
1. An example never votes for itself, either when the neighborhood size is chosen or when labeling mistakes are looked for.
2. Only the nearest examples vote, and no label gets more votes than the one that I'm given.
3. The neighborhood size is one that gets the most left-out examples right.
4. Asking for higher confidence never removes a label from the offered set.
5. For values like the calibration set's, the true label is offered at least as often as I asked for, apart from labels that are in neither set.
6. A condensed store gives every original example its own label, except for the conflicts that it reports, and those are all at zero distance.
7. A distance that's negative or not a number gets me a failure, and never a wrong answer.

## Other rules that a user would notice
- Each voter has one vote, however near it is.
- Examples that are exactly as near as the last one in the neighborhood vote too, so a vote can have more voters than the neighborhood's size.
- A tied vote goes to the label with the nearest voter, and then to the one whose voter is earlier in the list.
- Of neighborhood sizes that score equally, the smallest is chosen.
- Leaving an example out doesn't leave out its duplicates.
- Training and condensing fail with `NoExamples` on an empty list. With one example, the size is 1, and there are no trials and no suspects.
- A label's only example is always a suspect, if there are other examples.
- Suspects that are outvoted by the same share are listed in the examples' order.
- Labels are offered by their share of the vote, and then by how much farther their nearest example is than the nearest of any label. That's a difference of distances, so a value that matches an example is treated like any other. Any that still tie keep the order in which they first appear, in the examples and then in the calibration set.
- A label that only the calibration set has can be offered, and counts as the most doubtful. An empty calibration set gets every label at any confidence above 0.
- If calibrating fails with `InvalidDistance`, its `from` is a position in the calibration set, and its `to` is one in the classifier's examples.
- A confidence outside 0 to 1, or a `max_size` below 1, is the caller's mistake, and panics. `Confidence.of(x)` checks one from outside.
- In a condensed store, the earlier of two equally near examples decides, so a caller who copies the examples out has to keep their order. The store isn't always the smallest possible.
- If a distance puts an example above zero from itself, and that costs the example its label, condensing fails with `ApartFromItself`. But if the example that decides is at zero distance, it's reported as a conflict, even if that one comes later.
