# nearvote
A Stet package that classifies any value by a vote of its nearest labeled examples. You bring a few hundred examples and a distance function. It chooses how many neighbors vote, offers a set of plausible labels at the confidence that you ask for, points out labels that may be mistakes, and can shrink the examples to a smaller store, which can say that a value is too far from all of them. If one of your labels is rare, see [Rare labels](#rare-labels).

Add it with `stet add PATH/TO/nearvote me/nearvote`, and then:

```stet
import json { Json }
import me/nearvote { Calibrated, Classifier, Condensed, Conflict, Example, Limit, TooFar }

data Saved is Json {
  examples: List<Example<Int, Text>>,
  positions: List<Size>,
  conflicts: List<Conflict>,
  limit: Limit?,
}

fn difference(a: Int, b: Int) -> F64 { (F64(a) - F64(b)).abs() }

fn weighed(label: Str, grams: [Int]) -> List<Example<Int, Text>> {
  grams.map(value => Example<Int, Text> { value, label })
}

fn identify(store: Condensed<Int, Text>, grams: Int) -> Text {
  vote = store.classify(grams) catch TooFar(far) {
    return "too far, at {far.distance} from example {far.position}"
  }

  vote.label
}

fn main() {
  examples = weighed("lime", [55, 60, 64, 70, 77]) + weighed("lemon", [66, 95, 104, 110, 121])
  classifier = Classifier.new(examples, difference)
  Console.print(classifier.classify(58).label)  // lime
  for suspect in classifier.suspects() {
    Console.print("check {examples[suspect.position].value}")  // check 66
  }

  // Calibrate on other examples, never on those that the classifier was given.
  held_out = weighed("lime", [52, 61, 68, 73, 88]) + weighed("lemon", [84, 99, 108, 115])
  calibrated = Calibrated.new(classifier, held_out)
  Console.print(calibrated.predict(58).labels(0.9).join(" or "))  // lime
  Console.print(calibrated.predict(87).labels(0.9).join(" or "))  // lemon or lime

  // Without a limit, this store would call a stone of 900 grams a lemon.
  store = Condensed.new(examples, difference, limit: 30.0)
  Console.print("{store.examples.size} kept")  // 5 kept
  Console.print(identify(store, 900))  // too far, at 796 from example 7

  // Save the store's four parts, and later restore it with the same distance.
  text = json.encode(Saved {
    examples: store.examples,
    positions: store.positions,
    conflicts: store.conflicts,
    limit: store.limit,
  })

  saved = json.decode<Saved>(text)
  restored =
    Condensed.restore(saved.examples, saved.positions, saved.conflicts, difference, saved.limit)
  Console.print(identify(restored, 67))  // lemon
  Console.print(identify(restored, 900))  // too far, at 796 from example 7
}
```

demo/main.stet is a fuller program, with records for values and a variant for labels.

| Call | What it gives |
|-|-|
| `Classifier.new(examples, distance)` | A classifier. It tries every neighborhood size, or those up to `max_size:`, by leaving out each example in turn. `neighborhood_size` is the best, and `trials` has each one's score: how many are `correct`, and the `average` over the labels. |
| `Classifier.new(examples, distance, is_balanced: true)` | A classifier with a balanced vote, whose size goes by the `average`, and is at most half its number of examples. `classifier.is_balanced` reads the choice back. |
| `classifier.classify(value)` | A `Vote`: the `label`, its `share()`, and the `supporters` and `dissenters`, nearest first. Each of those has a `position` in your list of examples and a `distance`. |
| `classifier.suspects()` | The examples that the others outvote, clearest first, each with that vote. |
| `classifier.report()` | A `LabelReport` for each `label`: its `count` of examples, how many of them the others' vote gets `correct`, and its `misses`, each a `label` and a `count`. Both lists follow the labels' first appearance. The misses are the suspects. With only one example, it's empty. |
| `Calibrated.new(classifier, held_out)` | A calibrated classifier. |
| `calibrated.predict(value)` | A `Prediction`: its `vote`, and `labels(confidence)` for any confidence from 0 to 1. The winner always comes first. |
| `prediction.labels_for_each(confidence)` | The same kind of list, at a confidence that holds for each label separately. |
| `calibrated.always_offered(confidence)` | Each `label` that has too few calibration examples for `labels_for_each` to rule it out, with the `count` that it has. They're in order of first appearance, in the examples and then the calibration set. |
| `Condensed.new(examples, distance)` | A smaller store: the `examples` that it kept, their original `positions`, and the `conflicts`. |
| `Condensed.new(examples, distance, limit: 30.0)` | A store that only labels values within that distance of a kept example. `store.limit` reads it back, and is none for a store with no limit. |
| `Condensed.restore(examples, positions, conflicts, distance, limit)` | The store that those parts came from. It measures no distance. `limit` always has to be passed, and is `none` for a store with no limit. |
| `store.classify(value)` | A `Vote` by the nearest kept example alone. If that's beyond the limit, it fails with `TooFar`, which has that example's original `position` and its `distance`. |

## Rare labels
The label that matters most, such as a defect, is often rare, and the common ones outvote it. In one trial, with a label that was 8% of 250 examples, the overall score was 94%. But the vote found that label 30% of the time, a confidence of 0.9 offered it 31% of the time, and 63% of its correct examples were called suspects. A report shows the problem, and a balanced vote and a confidence for each label are two cures, which work alone or together.

```stet
import me/nearvote { Calibrated, Classifier, Example, LabelReport }

fn difference(a: Int, b: Int) -> F64 { (F64(a) - F64(b)).abs() }

fn measured(label: Str, lengths: [Int]) -> List<Example<Int, Text>> {
  lengths.map(value => Example<Int, Text> { value, label })
}

fn describe(report: [LabelReport<Text>]) -> Text {
  report.map(row => "{row.label} {row.correct} of {row.count}").join(", ")
}

fn main() {
  parts = measured("ok", [10, 20, 30, 40, 50, 60]) + measured("bad", [54, 67])

  // Six of the eight come out right, but the report shows that no bad part does.
  plain = Classifier.new(parts, difference)
  Console.print(describe(plain.report()))  // ok 6 of 6, bad 0 of 2
  Console.print(plain.classify(58).label)  // ok

  // A balanced vote finds both, and rejects two good parts.
  balanced = Classifier.new(parts, difference, is_balanced: true)
  Console.print(describe(balanced.report()))  // ok 4 of 6, bad 2 of 2
  Console.print(balanced.classify(58).label)  // bad

  // To offer "bad" for 60% of the bad parts, ask for a confidence for each label.
  calibrated = Calibrated.new(plain, measured("ok", [15, 25, 35]) + measured("bad", [58]))
  prediction = calibrated.predict(45)
  Console.print(prediction.labels(0.6).join(" or "))  // ok
  Console.print(prediction.labels_for_each(0.6).join(" or "))  // ok or bad

  // One calibration example is too few ever to rule it out.
  for short in calibrated.always_offered(0.6) {
    Console.print("collect more than {short.count} {short.label}")  // collect more than 1 bad
  }
}
```

- **The report** costs as much time as `suspects`. Read it before you remove a rare label's suspects, since most of them may be right. Each trial's `average` shows the problem too. It's the fraction of each label's examples that come out right, averaged over the labels.
- **A balanced vote** has the same voters, but a label's weight is its votes divided by its number of examples, and the heaviest wins. An example that's left out isn't counted. The size is the smallest whose average is within 1e-9 of the best. Classifying, trials, suspects, the report and a prediction's winner all use this vote. A vote's `share()`, the order of the suspects and how doubtful a label is still count each voter once, so a winner may have a small share.
- **A balanced classifier only tries sizes up to half its number of examples,** rounded down, and its `trials` list just those. `max_size` can lower that, but not raise it. With one example, the size is 1.
- **Balancing costs the common labels.** In that trial, it found the rare label 80% of the time, but the overall score fell to 85%. It also magnifies mistakes: one misspelled label with a single example won 11% of all values. So look through the report for tiny counts first. Its calls take up to about twice as long with a trivial distance, and measure no more distances.
- **A confidence for each label** weighs a label against just its own m calibration examples, so each label is offered for at least that share of its own values. The winner comes first, and the rest follow from the least doubtful, though one may be skipped while a later one is offered.
- **That costs longer lists, and more calibration examples.** A rare label is offered for more of the other labels' values too. A confidence above m / (m + 1) always offers a label, even when m is 0, so 0.9 needs at least 9 of every label, and 0.99 needs 99. `always_offered` says which to collect more of. A label that only the calibration set has is never ruled out at a confidence above 0, listed or not, so give the classifier some examples of it.

## Using it well
- **The distance** is a named function, and may have stored arguments, as in `weighted(_, _, weights)`. It gets the value that's being classified first, and needn't be symmetric. It may be infinite. A negative number or a NaN fails with `InvalidDistance`, so use `max(d, 0.0)` if rounding can take yours below zero.
- **Use infinity for "nothing in common".** An example at an infinite distance doesn't vote if any that could vote is at a finite one, so a vote may have fewer voters than `neighborhood_size`. A left-out example isn't one that could vote. If all are infinitely far, they all vote. A balanced weight is still divided by all of its label's examples, less one that's left out. Finite distances tie however large they are, so if yours tops out at some number, return `F64.infinity()` there. Otherwise all the examples at that number can vote together, and outvote exact matches.
- **Only zero is zero.** Rounding often leaves a cosine distance about 1e-16 to either side of it, and then duplicates aren't seen as duplicates, and condensing can fail with `ApartFromItself`. So have a cosine distance return 0 for anything below about 1e-12.
- **A duplicate is another example,** and votes when its twin is left out. Rows that were copied by accident inflate the scores in `trials` and hide suspects, so remove them first.
- **Keeping the calibration set apart** from the classifier's examples is your job, since the package can't tell a reused example from a duplicate. One that's reused votes for its own copy, and too few labels are offered: with a neighborhood of 1, asking for 90% got 57%.
- **A confidence of 0.9** means that the true label is offered for at least 90% of values, on average, and not for each value or, unless you call `labels_for_each`, each label. That holds if the calibration set is a fair sample of the values to come, so shuffle your data before you split it, and don't remove the hard cases. With n calibration examples, a confidence above n / (n + 1) gets every label: 0.9 needs at least 9, and 0.99 needs 99. A label that's in neither set is never offered, so the rate is lower if new labels keep turning up.
- **A calibrated classifier can offer a single label for a value that's like nothing it knows.** It compares the labels with each other, and doesn't ask whether any of them is near. In the first example, a stone of 900 grams gets just "lemon" at a confidence of 0.9. To turn such values away, look at the voters' distances, or use a store with a limit.
- **A conflict** is an example that the store gives another label. Examples at zero distance from each other form a group of duplicates, and the store gives the whole group the label that most of them have. A tie goes to the tied label that appears first in the group. The members with any other label are the `conflicts`, in the examples' order, and each one's `other` is the group's earliest member with the winning label.
- **Some distances make no such groups,** being zero one way only, or in a chain, or above zero from an example to itself. This rule covers them, and comes to the majority wherever there is a group. The examples take turns, from the one that's at zero from the most examples of its own label, and then the earliest. One is set aside if it's at zero from one with another label that has had its turn and stayed. Each example then gets the label of the nearest that stayed, or the earliest of those that are equally near. An example that loses its label this way is a conflict if that one is at zero distance. If it's farther, condensing fails with `ApartFromItself`, which can only happen to an example that's above zero from itself.
- **Condensing** keeps the single nearest neighbor's answers for the original examples, and not those of the classifier's larger vote. That includes wrong labels, so remove real mistakes first. For a new value, the store's answer may differ from the full list's.
- **A limit** is zero or more, and a value that's exactly at it is within it. An infinite one turns nothing away. An invalid distance still fails with `InvalidDistance`, however far the value is from the rest. `store.classify` can fail with either type, so name the one that you catch, as in `catch TooFar(far)` or `catch InvalidDistance(e)`.
- **A limit can change which examples are kept,** and a small one makes a larger store, since condensing keeps enough examples that none of the original ones is too far. If your distance puts an example beyond the limit from itself, and from every other that could be kept, condensing fails with `ApartFromItself`. The limit is measured from the kept examples, so a new value can be too far even though it's near one that was dropped.
- **Giving a store a limit can change a new value's label,** and not only withhold one, since other examples may be kept. In the first example, 85 grams is a lime with the limit of 30, and a lemon with none.
- **To save a store,** write out its `examples`, `positions`, `conflicts` and `limit` in any format that keeps their order, and give them to `Condensed.restore` with the same distance, as above. A program that leaves the limit out of that call doesn't build. For parts that were saved with no limit, pass `none`. Stet's JSON keeps an infinite limit, and reads a file that has no limit as none, so save a store again if it had a limit that you didn't write out. To change the limit, condense again, since restoring with a smaller one can turn original examples away. With no examples, restoring fails with `NoExamples`. Otherwise it fails with `InvalidPositions` if the positions aren't one for each example (`:wrong_count`) or don't strictly rise (`:not_rising`). Read each position as a `Size`, or through `Size.of`, so that a negative one is refused too. Restoring doesn't check the conflicts, and can't tell whether the distance and the limit are the same.
- **Cost.** Training, `suspects`, `report` and condensing each measure every pair of examples, and condensing holds those distances while it works. In any order, with or without a limit, condensing's time grows no faster than the number of pairs, apart from sorting. Classifying measures the distance to each example once, and `predict` also looks through the examples once for each label. On short words under edit distance, making every call but `report` once takes a fraction of a second with 500 examples, and about 8 seconds and 300 MB with 5,000.

## What's proved
These are proved for Int values and labels, with any number of examples and labels, balanced or not, and with any table of distances, even a lopsided one. poll.stet defines a vote without the package's code, and proved.stet has the rules that span several calls.
- **Votes.** In the vote that `classify` or `predict` returns, or that comes with a suspect, an example votes exactly if fewer than `neighborhood_size` others are strictly nearer, and either its distance is finite or all that could vote are infinitely far. So no vote has both a voter at a finite distance and one at an infinite distance. The trials, the report and a label's doubt go by the same voters. Each voter is listed once, on its own side, nearest first and at its true distance. No label has more votes than the winner, or in a balanced vote more weight, and a tie goes to the nearest voter, and then the earliest.
- **Evaluation.** An example has no say in its own vote, as a voter or in a weight. Each trial's `correct` is the number of examples that get their own label from the others. Its `average` is the fraction of each label's examples that do, averaged over the labels, up to rounding. The sizes tried run from 1 to one less than the number of examples, or if balanced to half that number, and stop at `max_size`. So a balanced classifier's size is never more than half its number of examples, unless it has only one. Of those sizes, the chosen one is the smallest with the most correct, or if balanced, the smallest within 1e-9 of the best average. The suspects are exactly the examples that the others outvote, each listed once.
- **The report.** It has one row for each label, with the true counts of what the others' vote gives its examples. A row's misses are the other labels that any of them gets, in the rows' order.
- **The offered labels.** The winner comes first. For any other label in either set, count the calibration examples whose true label was less doubtful than this one is now. With n calibration examples, the label is offered exactly if that count, divided by n + 1, is below the confidence. Those labels follow from the least doubtful, with none repeated. A label's doubt has two parts: the share of the voters against it, and how much farther its nearest example is than the nearest of any label. That the share counts first is only tested. Asking for higher confidence, of either kind, never removes a label.
- **A confidence for each label.** The same holds of `labels_for_each`, with the label's own m calibration examples in place of all n. `always_offered` lists exactly the labels for which the confidence is above m / (m + 1), each once and with its m, and each is offered for every value.
- **Coverage.** Take any pool of labeled values, and predict each one with all the others as the calibration set. The share whose true label is offered is at least the confidence, up to a float's rounding, where a label that was in neither set doesn't count as a miss. With `labels_for_each`, that holds among the values of each label. That gives the promised rate on new values only if you've seen every label, and your calibration set is a fair sample that the classifier wasn't trained on. The package can't check either.
- **Condensing.** A store from `Condensed.new`, with any limit or none, gives an original example its own label exactly when it doesn't report a conflict for it. Each conflict is between different labels at zero distance. The kept examples are in their original order, and a label from `store.classify` comes from the nearest of them, with its original position and true distance.
- **The limit.** A store never gives a label from an example that's farther than its limit. It fails with `TooFar` exactly if the value's distances are all valid and no kept example is within the limit. That names the nearest kept example, or the earliest of those that are equally near, with its original position and true distance. A store from `Condensed.new` has the limit that it was given, and never calls an original example too far, even a conflict.
- **Duplicates.** Where an example is at zero from itself, and each example at zero from it is at zero from just the same ones, they're a group. No label has more of its members than the one that the store gives them, and a tie goes to the label that appears first. A conflict in a group names the earliest member with that label.
- **Restoring.** `Condensed.restore` keeps its parts as given. It succeeds exactly if there are examples and the positions are one for each and strictly rise, whatever the conflicts, the limit and the distance are. The parts of a store from `Condensed.new`, including its limit, with the same distance, make an identical store, which has the same answer or failure for every value. Your file format isn't covered. With any other limit or distance, nothing is proved about what the original examples get.
- **Failures.** A call fails with `InvalidDistance` exactly if a distance that it measures is negative or a NaN. For training and condensing, that includes each example's distance to itself. Those two and restoring fail with `NoExamples` exactly if the list is empty. `ApartFromItself` needs an example that's above zero from itself. Given a valid confidence, `max_size` and limit, no call in the table above panics or runs forever, unless your distance does or memory runs out. `Confidence.of` accepts exactly the numbers from 0 to 1, and `Limit.of` exactly those that are zero or more.

**A score only describes left-out votes.** The trials, the suspects and the report all come from votes on your own examples, with one left out. They don't promise how new values will go.

Your own types and distance run the same generic code, but the proofs aren't repeated for them unless a claim of yours depends on them. A claim that rests on a `Classifier` or a `Calibrated` needs a distance that provably can't panic. The example's can't, but `F64((a - b).abs())` could overflow. A program with such a distance can still be released, if it makes no such claim. A module with `must not panic` can't call the package, but a function with `claim never panics` can.

## What's checked at run time
Each distance is checked as it's measured. A confidence outside 0 to 1, a `max_size` below 1, or a limit that's negative or a NaN, panics if you pass it without `Confidence.of`, `NeighborhoodSize.of` or `Limit.of`.

## What's only tested
- `Vote.share()`, and the order of the suspects.
- The order of the report's rows, and of `always_offered`.
- That rounding leaves an average within 1e-14 of the exact one, and a perfect one at exactly 1.
- Which part of a label's doubt counts first, and the order of labels that are equally doubtful.
- That a label that's far from everything is ruled out, given enough calibration examples.
- The order of the conflicts, and that none is listed twice.
- Where there's no group, which examples are conflicts, which one each names as `other`, and that it gets that one's label.
- That restoring measures no distance, and that a program which doesn't pass it a limit doesn't build.
- That `ApartFromItself` comes only when an example would lose its label, which kind of `InvalidPositions` you get, and the positions and the numbers in any failure but `TooFar`.
- That condensing takes about as long in any order.
- Which examples condensing keeps, and that it makes the store smaller. That includes keeping the same ones with an infinite limit as with none.

tests/model.tests compares the package with a slow, plain model. It generates short lists with many ties and duplicates, up to a dozen labels, and lopsided and infinite distances. For condensing, it generates whole tables of distances too. It also has fixed lists of 250 examples, one with a neighborhood of over 50 and one with forty labels. Its tests of votes run both balanced and not, and those of generated stores run with several limits. tests/rare_labels.tests has worked cases for rare labels, tests/infinity.tests for infinite distances, and tests/limits.tests for limits. tests/restoring.tests takes stores through JSON and back. test/large.stet runs 1,500 words under edit distance, condenses them with and without a limit, and then makes one word rare. test/timing.stet times condensing on several shapes of data, in several orders and with several limits, and training with many infinite distances. test/lost_limit.sh tries to build programs that restore a store without its limit. test/importer.sh releases and runs each example above in a project of its own, both as it is and with a distance that can overflow. slow/claiming_importer.sh, which is run by hand, releases a program that claims that its calls never panic.
