# Notes

## Open questions about the spec
- **Which "training answers" does condensing keep?** It's taken to mean the answer of the single nearest neighbor, as the spec's last sentence says, and not the vote of a larger neighborhood. So a mislabeled example survives condensing, unless the caller removes it first.
- **What if the calibration set isn't separate?** A training example that's passed again for calibration can't be told from an honest duplicate, so it isn't refused. It then votes for its copy, and too few labels are offered. Keeping the two sets apart is left to the caller.

## Rules that must always hold
1. An example never votes for itself, either when the neighborhood size is chosen or when labeling mistakes are looked for.
2. Only the nearest examples vote, and no label gets more votes than the one that I'm given.
3. The neighborhood size is one that gets the most left-out examples right.
4. Asking for higher confidence never removes a label from the offered set.
5. For values like the calibration set's, the true label is offered at least as often as I asked for.
6. A condensed store gives every original example its own label, except for the conflicts that it reports, and those are all at zero distance.
7. A distance that's negative or not a number gets me a failure, and never a wrong answer.
