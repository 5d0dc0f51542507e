# nearvote
A Stet package that classifies any value by a vote of its nearest labeled examples. SPEC.md describes it.
