# nearvote
A Stet package that classifies any value by a vote of its nearest labeled examples. You bring a few hundred examples and a distance function. It chooses how many neighbors vote, offers a set of plausible labels at the confidence that you ask for, points out labels that may be mistakes, and can shrink the examples to a smaller store.

Add it with `stet add PATH/TO/nearvote me/nearvote`, and then:

```stet
import json { Json }
import me/nearvote { Calibrated, Classifier, Condensed, Conflict, Example }

data Saved is Json {
  examples: List<Example<Int, Text>>,
  positions: List<Size>,
  conflicts: List<Conflict>,
}

fn difference(a: Int, b: Int) -> F64 { (F64(a) - F64(b)).abs() }

fn weighed(label: Str, grams: [Int]) -> List<Example<Int, Text>> {
  grams.map(value => Example<Int, Text> { value, label })
}

fn main() {
  examples = weighed("lime", [55, 60, 64, 70, 77]) + weighed("lemon", [66, 95, 104, 110, 121])
  classifier = Classifier.new(examples, difference)
  Console.print(classifier.classify(58).label)  // lime
  for suspect in classifier.suspects() {
    Console.print("check {examples[suspect.position].value}")  // check 66
  }

  // Calibrate on other examples, never on those that the classifier was given.
  held_out = weighed("lime", [52, 61, 68, 73, 88]) + weighed("lemon", [84, 99, 108, 115])
  calibrated = Calibrated.new(classifier, held_out)
  Console.print(calibrated.predict(58).labels(0.9).join(" or "))  // lime
  Console.print(calibrated.predict(87).labels(0.9).join(" or "))  // lemon or lime

  store = Condensed.new(examples, difference)
  Console.print("{store.examples.size} kept")  // 5 kept

  // Save the store's three parts, and later restore it with the same distance.
  text = json.encode(
    Saved { examples: store.examples, positions: store.positions, conflicts: store.conflicts }
  )
  saved = json.decode<Saved>(text)
  restored = Condensed.restore(saved.examples, saved.positions, saved.conflicts, difference)
  Console.print(restored.classify(67).label)  // lemon
}
```

demo/main.stet is a fuller program, with records for values and a variant for labels.

| Call | What it gives |
|-|-|
| `Classifier.new(examples, distance)` | A classifier. It tries every neighborhood size, or those up to `max_size:`, by leaving out each example in turn. `neighborhood_size` is the best, and `trials` has each one's score. |
| `classifier.classify(value)` | A `Vote`: the `label`, its `share()`, and the `supporters` and `dissenters`, nearest first. Each of those has a `position` in your list of examples and a `distance`. |
| `classifier.suspects()` | The examples that the others outvote, clearest first, each with that vote. |
| `Calibrated.new(classifier, held_out)` | A calibrated classifier. |
| `calibrated.predict(value)` | A `Prediction`: its `vote`, and `labels(confidence)` for any confidence from 0 to 1. The winner always comes first. |
| `Condensed.new(examples, distance)` | A smaller store: the `examples` that it kept, their original `positions`, and the `conflicts`. |
| `Condensed.restore(examples, positions, conflicts, distance)` | The store that those parts came from. It measures no distance. |
| `store.classify(value)` | A `Vote` by the nearest kept example alone. |

## Using it well
- **The distance** is a named function, and may have stored arguments, as in `weighted(_, _, weights)`. It gets the value that's being classified first, and needn't be symmetric. It may be infinite. A negative number or a NaN fails with `InvalidDistance`, so use `max(d, 0.0)` if rounding can take yours below zero.
- **Only zero is zero.** Rounding often leaves a cosine distance about 1e-16 to either side of it, and then duplicates aren't seen as duplicates, and condensing can fail with `ApartFromItself`. So have a cosine distance return 0 for anything below about 1e-12.
- **A duplicate is another example,** and votes when its twin is left out. Rows that were copied by accident inflate the scores in `trials` and hide suspects, so remove them first.
- **Keeping the calibration set apart** from the classifier's examples is your job, since the package can't tell a reused example from a duplicate. One that's reused votes for its own copy, and too few labels are offered: with a neighborhood of 1, asking for 90% got 57%.
- **A confidence of 0.9** means that the true label is offered for at least 90% of values, on average, and not for each value or each label. That holds if the calibration set is a fair sample of the values to come, so shuffle your data before you split it, and don't remove the hard cases. With n calibration examples, a confidence above n / (n + 1) gets every label: 0.9 needs at least 9, and 0.99 needs 99. A label that's in neither set is never offered, so the rate is lower if new labels keep turning up.
- **A conflict** is an example that the store gives another label. Examples at zero distance from each other form a group of duplicates, and the store gives the whole group the label that most of them have. A tie goes to the tied label that appears first in the group. The members with any other label are the `conflicts`, in the examples' order, and each one's `other` is the group's earliest member with the winning label.
- **Some distances make no such groups,** being zero one way only, or in a chain, or above zero from an example to itself. This rule covers them, and comes to the majority wherever there is a group. The examples take turns, from the one that's at zero from the most examples of its own label, and then the earliest. One is set aside if it's at zero from one with another label that has had its turn and stayed. Each example then gets the label of the nearest that stayed, or the earliest of those that are equally near. An example that loses its label this way is a conflict if that one is at zero distance. If it's farther, condensing fails with `ApartFromItself`, which can only happen to an example that's above zero from itself.
- **Condensing** keeps the single nearest neighbor's answers for the original examples, and not those of the classifier's larger vote. That includes wrong labels, so remove real mistakes first. For a new value, the store's answer may differ from the full list's.
- **To save a store,** write out its `examples`, `positions` and `conflicts` in any format that keeps their order, and give them to `Condensed.restore` with the same distance, as above. With no examples, that fails with `NoExamples`. Otherwise it fails with `InvalidPositions` if the positions aren't one for each example (`:wrong_count`) or don't strictly rise (`:not_rising`). Read each position as a `Size`, or through `Size.of`, so that a negative one is refused too. Restoring doesn't check the conflicts, and can't tell whether the distance is the same.
- **Cost.** Training, `suspects` and condensing each measure every pair of examples, and condensing holds those distances while it works. Classifying measures the distance to each example once, and `predict` also looks through the examples once for each label. On short words under edit distance, making every call once takes a fraction of a second with 500 examples, and about 8 seconds and 300 MB with 5,000.

## What's proved
These are proved for Int values and labels, with any number of examples and labels, and with any table of distances, even a lopsided one. poll.stet defines a vote without the package's code, and proved.stet has the rules that span several calls.
- **Votes.** In the vote that `classify` or `predict` returns, or that comes with a suspect, an example votes exactly if fewer than `neighborhood_size` others are strictly nearer. Each voter is listed once, on its own side, nearest first and at its true distance. No label has more votes than the winner, and a tie goes to the nearest voter, and then the earliest.
- **Evaluation.** An example never votes for itself. Each score in `trials` is the number of examples that get their own label from the others, and the chosen size is the smallest with the best score. The suspects are exactly the examples that the others outvote, each listed once.
- **The offered labels.** A label is more doubtful the smaller its share of the vote, and then the farther its nearest example is beyond the nearest of any label. The winner comes first. Any other label from either set is offered exactly if the calibration examples that were less doubtful, divided by n + 1, come to less than the confidence. Those follow from the least doubtful, with none repeated. Asking for higher confidence never removes a label.
- **Coverage.** Take any pool of labeled values, and predict each one with all the others as the calibration set. The share whose true label is offered is at least the confidence, up to a float's rounding, where a label that was in neither set doesn't count as a miss. That gives the promised rate on new values only if you've seen every label, and your calibration set is a fair sample that the classifier wasn't trained on. The package can't check either.
- **Condensing.** A store gives an original example its own label exactly when it doesn't report a conflict for it. Each conflict is between different labels at zero distance. The kept examples are in their original order, and `store.classify` reports the nearest of them, with its original position and true distance.
- **Duplicates.** Where an example is at zero from itself, and each example at zero from it is at zero from just the same ones, they're a group. No label has more of its members than the one that the store gives them, and a tie goes to the label that appears first. A conflict in a group names the earliest member with that label.
- **Restoring.** `Condensed.restore` keeps its parts as given. It succeeds exactly if there are examples and the positions are one for each and strictly rise, whatever the conflicts and the distance are. The parts of a store from `Condensed.new`, with the same distance, make an identical store, which has the same answer or failure for every value. Your file format isn't covered.
- **Failures.** A call fails with `InvalidDistance` exactly if a distance that it measures is negative or a NaN. For training and condensing, that includes each example's distance to itself. Those two and restoring fail with `NoExamples` exactly if the list is empty. `ApartFromItself` needs an example that's above zero from itself. Given a valid confidence and `max_size`, no call in the table above panics or runs forever, unless your distance does or memory runs out. `Confidence.of` accepts exactly the numbers from 0 to 1.

Your own types and distance run the same generic code, but the proofs aren't repeated for them unless a claim of yours depends on them. A claim that rests on a `Classifier` or a `Calibrated` needs a distance that provably can't panic. The example's can't, but `F64((a - b).abs())` could overflow. A program with such a distance can still be released, if it makes no such claim. A module with `must not panic` can't call the package, but a function with `claim never panics` can.

## What's checked at run time
Each distance is checked as it's measured. A confidence outside 0 to 1, or a `max_size` below 1, panics if you pass it without `Confidence.of` or `NeighborhoodSize.of`.

## What's only tested
- `Vote.share()`, and the order of the suspects.
- That a label's votes count before its remoteness, when doubts are compared, and the order of labels that are equally doubtful.
- That a label that's far from everything is ruled out, given enough calibration examples.
- The order of the conflicts, and that none is listed twice.
- Where there's no group, which examples are conflicts, which one each names as `other`, and that it gets that one's label.
- That restoring measures no distance.
- That `ApartFromItself` comes only when an example would lose its label, which kind of `InvalidPositions` you get, and the positions and the numbers in a failure.
- Which examples condensing keeps, and that it makes the store smaller.

tests/model.tests compares the package with a slow, plain model. It generates short lists with many ties and duplicates, up to a dozen labels, and lopsided and infinite distances. For condensing, it generates whole tables of distances too. It also has fixed lists of 250 examples, one with a neighborhood of over 50 and one with forty labels. tests/restoring.tests takes stores through JSON and back. test/large.stet runs 1,500 words under edit distance, and test/importer.sh releases and runs the example above in a project of its own, both as it is and with a distance that can overflow.
