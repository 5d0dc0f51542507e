# nearvote
nearvote is a Stet package that classifies any value by a vote of its nearest labeled examples. You bring a few hundred examples and a function that says how far apart two values are. The package chooses how many neighbors should vote, and gives you the winner, along with any other labels that are plausible at the confidence that you ask for.

It can also [find labeling mistakes](#checking-your-examples), help with a [rare label](#rare-labels), and shrink the examples to a smaller [store](#stores).

## Getting started
Add the package with `stet add PATH/TO/nearvote me/nearvote`. This program tells limes from lemons by their weight in grams, and its comments show what it prints.

```stet
import me/nearvote { Calibrated, Classifier, Example }

fn difference(a: Int, b: Int) -> F64 { (F64(a) - F64(b)).abs() }

fn labeled(label: Str, values: [Int]) -> List<Example<Int, Text>> {
  values.map(value => Example<Int, Text> { value, label })
}

fn main() {
  // Train on some examples, and classify a value.
  examples = labeled("lime", [55, 60, 64, 70, 77]) + labeled("lemon", [66, 95, 104, 110, 121])
  classifier = Classifier.new(examples, difference)
  Console.print(classifier.classify(58).label)  // lime

  // Calibrate on other examples, and get the labels that are plausible at a confidence of 90%.
  held_out = labeled("lime", [52, 61, 68, 73, 88]) + labeled("lemon", [84, 99, 108, 115])
  calibrated = Calibrated.new(classifier, held_out)
  Console.print(calibrated.predict(58).labels(0.9).join(" or "))  // lime
  Console.print(calibrated.predict(87).labels(0.9).join(" or "))  // lemon or lime
}
```

1. **Train.** `Classifier.new` tries each neighborhood size by leaving out each example in turn and letting the others vote on it. It keeps the best as `neighborhood_size`. Pass `max_size:` to try fewer.
2. **Classify.** `classify` returns a `Vote`, with the winning `label`, its `share()` of the voters, and its `supporters` and `dissenters`. Each of those has a `position` in your list of examples and a `distance`.
3. **Get the plausible labels.** `Calibrated.new` learns from a second list, the calibration set, how doubtful true labels tend to look. Then `predict` returns a `Prediction`, which has the `vote`, and `labels(confidence)` for any confidence from 0 to 1.

demo/main.stet is a fuller program, with records for values and a variant for labels.

### Using it well
- **The distance** is a named function, and may have stored arguments, as in `weighted(_, _, weights)`. It gets the value that's being classified first, and needn't be symmetric. If it can be infinite or suffers from rounding, read [Odd distances](#odd-distances).
- **Keep the calibration set apart** from the classifier's examples, since the package can't tell a reused example from a duplicate. One that's reused votes for its own copy, and too few labels are offered. With a neighborhood of 1, asking for 90% got 57%.
- **A confidence of 0.9** means that the true label is offered for at least 90% of values on average, and not for each value or each label. That needs a calibration set that's a fair sample of the values to come, which the package can't check. So shuffle your data before you split it, and don't remove the hard cases. A label that's in neither set is never offered, so the rate is lower if new labels keep turning up.
- **A high confidence needs many calibration examples.** With n of them, a confidence above n / (n + 1) gets every label. So 0.9 needs at least 9, and 0.99 needs 99.
- **A value that's like nothing in your examples can still get a single label,** because labels are only compared with each other. Above, a stone of 900 grams gets just "lemon" at a confidence of 0.9. To turn such values away, look at the voters' distances, or use a store with a [limit](#limits).
- **Check numbers from outside** with `Confidence.of`, `NeighborhoodSize.of` or `Limit.of`. Otherwise a confidence outside 0 to 1, a `max_size` below 1, or a limit that's negative or a NaN, panics.

## What's proved, and what's only tested
The compiler proves these rules for Int values and labels, with any number of each, and with any table of distances, even a lopsided one. Each later section ends by saying the same of its own calls.

- **Only the nearest examples vote.** An example votes exactly if fewer than `neighborhood_size` others are strictly nearer, unless an [infinite distance](#odd-distances) rules it out. A vote lists each voter once, on its own side, nearest first and at its true distance. The trials, the suspects, the report and a prediction all go by the same voters.
- **No label has more votes than the winner.** A tie goes to the nearest voter, and then to the earliest.
- **An example never has a say in its own vote.** The sizes that are tried run from 1 to one less than the number of examples, and stop at `max_size`. The chosen one is the smallest of those that get the most examples right.
- **The winner is offered first, and the rest follow from the least doubtful,** with none repeated. A label's doubt has two parts: the share of the voters against it, and how much farther its nearest example is than the nearest of any label. For any other label in either set, count the calibration examples whose true label was less doubtful than this one is now. With n calibration examples, it's offered exactly if that count, divided by n + 1, is below the confidence.
- **Asking for higher confidence never removes a label.**
- **The true label is offered as often as you asked.** Take any pool of labeled values, and predict each one with all the others as the calibration set. The share whose true label is offered is at least the confidence, up to a float's rounding, where a label that was in neither set doesn't count as a miss.
- **Bad input gets a failure.** Each distance is checked as it's measured, and a call fails with `InvalidDistance` exactly if one is negative or a NaN. For training and condensing, that includes each example's distance to itself. Those two and restoring fail with `NoExamples` exactly if the list is empty. `Confidence.of` accepts exactly the numbers from 0 to 1, and `Limit.of` exactly those that are zero or more.
- **No call panics or runs forever,** given a valid confidence, `max_size` and limit, unless your distance does or memory runs out. That covers training, classifying, the suspects, the report, calibrating, both kinds of confidence and the stores.

These are only tested:
- `Vote.share()` is the winner's part of the voters.
- The share of the voters counts first in a label's doubt, and equally doubtful labels have a fixed order.
- A label that's far from everything is ruled out, given enough calibration examples.
- The positions and numbers in a failure are right. Only those in `TooFar` are proved.

Your own types and distance run the same generic code, but the proofs aren't repeated for them unless you [make a claim that depends on them](#claims-of-your-own).

## Checking your examples
A classifier has three views of how its own examples fare when each is left out. None of them promises how new values will go.
- `trials` has the score of each size: how many examples are `correct`, and an `average`, which is the fraction of each label's examples that are right, averaged over the labels.
- `suspects()` lists the examples that the others outvote, clearest first, each with its `position` and that `vote`. Their labels may be mistakes, like that of the lemon of 66 grams above.
- `report()` has a `LabelReport` for each `label`, with its `count` of examples and how many are `correct`. Its `misses` are its suspects, as a `count` for each other `label` that they get. The rows follow the labels' first appearance, and the misses follow the rows. With only one example, the report is empty.

A duplicate is another example, and votes when its twin is left out. So rows that were copied by accident inflate the scores and hide suspects, and you should remove them first.

**It's proved** that the trials' and the report's counts are true, that each average is true up to rounding, that the report has one row for each label, with its misses in the rows' order, and that the suspects are exactly the outvoted examples, each listed once. **It's only tested** that the suspects and the rows are in order, and that rounding leaves an average within 1e-14 of the exact one, and a perfect one at exactly 1.

## Rare labels
The label that matters most, such as a defect, is often rare, and the common ones outvote it. In one trial, with a label that was 8% of 250 examples, the overall score was 94%. But the vote found that label 30% of the time, a confidence of 0.9 offered it 31% of the time, and 63% of its correct examples were called suspects. So read the report before you remove a rare label's suspects.

The report and each trial's `average` show the problem. A balanced vote and a confidence for each label are two cures, which work alone or together.

```stet
import me/nearvote { Calibrated, Classifier, Example, LabelReport }

fn difference(a: Int, b: Int) -> F64 { (F64(a) - F64(b)).abs() }

fn labeled(label: Str, values: [Int]) -> List<Example<Int, Text>> {
  values.map(value => Example<Int, Text> { value, label })
}

fn describe(report: [LabelReport<Text>]) -> Text {
  report.map(row => "{row.label} {row.correct} of {row.count}").join(", ")
}

fn main() {
  parts = labeled("ok", [10, 20, 30, 40, 50, 60]) + labeled("bad", [54, 67])

  // Six of the eight come out right, but the report shows that no bad part does.
  plain = Classifier.new(parts, difference)
  Console.print(describe(plain.report()))  // ok 6 of 6, bad 0 of 2
  Console.print(plain.classify(58).label)  // ok

  // A balanced vote finds both, and rejects two good parts.
  balanced = Classifier.new(parts, difference, is_balanced: true)
  Console.print(describe(balanced.report()))  // ok 4 of 6, bad 2 of 2
  Console.print(balanced.classify(58).label)  // bad

  // To offer "bad" for 60% of the bad parts, ask for a confidence for each label.
  calibrated = Calibrated.new(plain, labeled("ok", [15, 25, 35]) + labeled("bad", [58]))
  prediction = calibrated.predict(45)
  Console.print(prediction.labels(0.6).join(" or "))  // ok
  Console.print(prediction.labels_for_each(0.6).join(" or "))  // ok or bad

  // One calibration example is too few ever to rule it out.
  for short in calibrated.always_offered(0.6) {
    Console.print("collect more than {short.count} {short.label}")  // collect more than 1 bad
  }
}
```

### A balanced vote
`is_balanced: true` changes two rules, and `classifier.is_balanced` reads the choice back.
- **The heaviest label wins.** The voters are the same, but a label's weight is its votes divided by its number of examples, not counting one that's left out. Classifying, trials, suspects, the report and a prediction's winner all use this vote.
- **The size goes by the `average`.** It's the smallest whose average is within 1e-9 of the best. Only sizes up to half of the examples, rounded down, are tried and listed in `trials`. `max_size` can lower that, but not raise it. With one example, the size is 1.

A vote's `share()`, the order of the suspects and a label's doubt still count each voter once, so a winner may have a small share.

Balancing costs the common labels. In that trial, it found the rare label 85% of the time, but the overall score fell to 84%. It also magnifies mistakes: one misspelled label with a single example won 11% of all values. So look through the report for tiny counts first.

### A confidence for each label
`prediction.labels_for_each(confidence)` weighs a label against just its own m calibration examples, in place of all n. So each label is offered for at least that share of its own values. The order is the same as in `labels`, though one label may be skipped while a later one is offered.

That costs longer lists, since a rare label is offered for more of the other labels' values too. It also takes more calibration examples, since a confidence above m / (m + 1) always offers a label, even when m is 0. For 0.9, that means 9 of every label. `calibrated.always_offered(confidence)` lists each such `label` once, with its `count`, so that you know which to collect more of. They're in order of first appearance, in the examples and then the calibration set.

A label that only the calibration set has is never ruled out at a confidence above 0, listed or not, so give the classifier some examples of it.

**It's proved** that a balanced classifier follows its two rules, and that `always_offered` lists exactly those labels, with their true counts. All that's proved above also holds with these changes, for a balanced vote and for `labels_for_each`. **It's only tested** that `always_offered` is in order.

## Stores
`Condensed.new` shrinks your examples to a store, which labels a value by its single nearest kept example. It has the `examples` that were kept, and their original `positions`.

```stet
import json { Json }
import me/nearvote { Condensed, Conflict, Example, Limit, TooFar }

data Saved is Json {
  examples: List<Example<Int, Text>>,
  positions: List<Size>,
  conflicts: List<Conflict>,
  limit: Limit?,
}

fn difference(a: Int, b: Int) -> F64 { (F64(a) - F64(b)).abs() }

fn labeled(label: Str, values: [Int]) -> List<Example<Int, Text>> {
  values.map(value => Example<Int, Text> { value, label })
}

fn identify(store: Condensed<Int, Text>, grams: Int) -> Text {
  vote = store.classify(grams) catch TooFar(far) {
    return "too far, at {far.distance} from example {far.position}"
  }

  vote.label
}

fn main() {
  // Without a limit, this store would call a stone of 900 grams a lemon.
  examples = labeled("lime", [55, 60, 64, 70, 77]) + labeled("lemon", [66, 95, 104, 110, 121])
  store = Condensed.new(examples, difference, limit: 30.0)
  Console.print("{store.examples.size} kept")  // 5 kept
  Console.print(identify(store, 900))  // too far, at 796 from example 7

  // Save the store's four parts, and later restore it with the same distance.
  text = json.encode(Saved {
    examples: store.examples,
    positions: store.positions,
    conflicts: store.conflicts,
    limit: store.limit,
  })

  saved = json.decode<Saved>(text)
  restored =
    Condensed.restore(saved.examples, saved.positions, saved.conflicts, difference, saved.limit)
  Console.print(identify(restored, 67))  // lemon
  Console.print(identify(restored, 900))  // too far, at 796 from example 7
}
```

A store keeps the original examples' own labels, and not the answers of a classifier's larger vote. That includes wrong labels, so remove real mistakes first. For a new value, its answer may differ from the full list's.

The exception is duplicates that disagree. Examples at zero distance from each other form a group, and the store gives the whole group the label that most of them have. A tie goes to the tied label that appears first in the group. The members with any other label are the store's `conflicts`, and each one's `other` is the group's earliest member with the winning label.

### Limits
A store with a `limit` only labels values within that distance of a kept example, and fails with `TooFar` for the rest. A value that's exactly at the limit is within it, and an infinite limit turns nothing away. `store.limit` reads it back, and is none if you gave none.
- **Name the failure that you catch,** as in `catch TooFar(far)`, since `store.classify` still fails with `InvalidDistance` for a bad distance, however far the value is from the rest.
- **A limit can change which examples are kept,** and a small one makes a larger store, since none of the original examples may be too far. So it can change a new value's label, and not only withhold one. Above, 85 grams is a lime with the limit of 30, and a lemon with none.
- **The limit is measured from the kept examples,** so a new value can be too far even though it's near one that was dropped.

### Saving a store
Write out the four parts in any format that keeps their order, and give them to `Condensed.restore` with the same distance.
- **The limit always has to be passed,** and is `none` for a store that had none. Stet's JSON keeps an infinite limit, and reads a file that has no limit as none. So save a store again if it had a limit that you didn't write out.
- **To change the limit, condense again,** since restoring with a smaller one can turn original examples away. Restoring can't tell whether the distance and the limit are the same, and doesn't check the conflicts.
- **Restoring fails with `InvalidPositions`** if there are examples, and the positions aren't one for each (`:wrong_count`) or don't strictly rise (`:not_rising`). Read each position as a `Size`, or through `Size.of`, so that a negative one is refused too.

### What's proved of stores
- A store from `Condensed.new` gives an original example its own label exactly when it doesn't report a conflict for it, and each conflict is between different labels at zero distance. It has the limit that it was given, and never calls an original example too far, even a conflict.
- Duplicates follow the rule above wherever there's a group. That is, an example is at zero from itself, and each example at zero from it is at zero from just the same ones.
- The kept examples are in their original order. A label, or a `TooFar`, names the nearest of them, or the earliest of those that are equally near, with its original `position` and true `distance`.
- A label never comes from beyond the limit. A value is too far exactly if its distances are all valid and no kept example is within the limit.
- Restoring keeps its parts as given, and fails only as described here. A condensed store's own parts and distance make an identical store, with the same answer or failure for every value. Nothing is proved of your file format, or of what the original examples get with another limit or distance.

These are only tested:
- Condensing keeps the examples that a plain model keeps, and makes the store smaller. It keeps the same ones with an infinite limit as with none.
- The conflicts are in the examples' order, and none is listed twice.
- Restoring measures no distance, and gives the right kind of `InvalidPositions`. A program that doesn't pass it a limit doesn't build.

## Odd distances
**Rounding can take a distance below zero,** which makes it invalid. If yours might, return `max(d, 0.0)`.

**Only zero is zero.** Rounding often leaves a cosine distance about 1e-16 to either side of it. Then duplicates aren't seen as duplicates, and condensing can fail with `ApartFromItself`. So have a cosine distance return 0 for anything below about 1e-12.

**Use infinity for "nothing in common".** An example at an infinite distance doesn't vote if any that could vote is at a finite one, so a vote may have fewer voters than `neighborhood_size`. A left-out example isn't one that could vote. If all are infinitely far, they all vote. A balanced weight is still divided by the label's examples that are infinitely far.

**Finite distances tie however large they are.** So if yours tops out at some number, return `F64.infinity()` there. Otherwise all the examples at that number can vote together, and outvote exact matches.

**Some distances make no groups of duplicates,** being zero one way only, or in a chain, or above zero from an example to itself. Condensing covers them by this rule, which comes to the majority wherever there is a group.
1. The examples take turns, from the one that's at zero from the most examples of its own label, and then the earliest.
2. One is set aside if it's at zero from one with another label that has had its turn and stayed.
3. Each example gets the label of the nearest that stayed, or the earliest of those that are equally near.
4. An example that loses its label this way is a conflict if that one is at zero distance. If it's farther, condensing fails with `ApartFromItself`. It also fails that way if an example is beyond the limit from itself, and from every other that could be kept.

**It's proved** that votes follow the rule on infinity, so that none has both a finite voter and an infinite one, and that `ApartFromItself` needs an example that's above zero from itself. **It's only tested** that `ApartFromItself` comes only as step 4 says, and that where there's no group, these steps decide which examples are conflicts, which one each names as `other`, and which label it gets.

## Time and memory
Training, `suspects`, `report` and condensing each measure every pair of examples, and condensing holds those distances while it works. In any order, with or without a limit, condensing's time grows no faster than the number of pairs, apart from sorting. That's only tested. Classifying measures the distance to each example once, and `predict` also looks through the examples once for each label. A balanced classifier measures no more distances, but its calls take up to about twice as long with a trivial one.

On short words under edit distance, making every call but `report` once takes a fraction of a second with 500 examples, and about 8 seconds and 300 MB with 5,000. `report` takes as long as `suspects`.

## Claims of your own
A claim that rests on a `Classifier` or a `Calibrated` needs a distance that provably can't panic. The examples' can't, but `F64((a - b).abs())` could overflow. A program with such a distance can still be released, if it makes no such claim. A module with `must not panic` can't call the package, but a function with `claim never panics` can.

## Working on the package
| Where | What's there |
|-|-|
| nearvote.stet | It has the names that a user can import. |
| neighbors.stet, voting.stet | They rank the examples and hold a vote. poll.stet defines a vote without their code, for the claims. |
| classifier.stet, classifier/, reporting.stet | They train a classifier, and find its suspects and its report. |
| calibration.stet | It works out the plausible labels. |
| condensing.stet, condensing/ | They make a store and ask it. |
| proved.stet, proofs/ | proved.stet and proofs/confidence.stet have the rules that span several calls. The rest are lemmas. |
| tests/model.tests | It's a slow, plain model. The model_*.tests files compare the package with it, balanced and not, and with several limits. They use short generated lists with many ties, duplicates and odd distances, and fixed lists of 250 examples. |
| The other .tests files | They have worked cases, and share helpers.tests. |
| test/ | Its scripts release and run each example above, also with a distance that can overflow. They also run 1,500 words under edit distance, time condensing and training, and try to restore a store without its limit. |
| slow/claiming_importer.sh | It releases a program that claims that its calls never panic. Run it by hand after you change a claim. |
