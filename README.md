# nearvote
A Stet package that classifies any value by a vote of its nearest labeled examples. You bring a few hundred examples and a distance function. It chooses how many neighbors vote, offers a set of plausible labels at the confidence that you ask for, points out labels that may be mistakes, and can shrink the examples to a smaller store.

Add it with `stet add PATH/TO/nearvote me/nearvote`, and then:

```stet
import me/nearvote { Calibrated, Classifier, Condensed, Example }

fn difference(a: Int, b: Int) -> F64 { F64((a - b).abs()) }

fn weighed(label: Str, grams: [Int]) -> List<Example<Int, Text>> {
  grams.map(value => Example<Int, Text> { value, label })
}

fn main() {
  examples = weighed("lime", [55, 60, 64, 70, 77]) + weighed("lemon", [66, 95, 104, 110, 121])
  classifier = Classifier.new(examples, difference)
  Console.print(classifier.classify(58).label)  // lime
  for suspect in classifier.suspects() {
    Console.print("check {examples[suspect.position].value}")  // check 66
  }

  // Calibrate on other examples, never on those that the classifier was given.
  held_out = weighed("lime", [52, 61, 68, 73, 88]) + weighed("lemon", [84, 99, 108, 115])
  calibrated = Calibrated.new(classifier, held_out)
  Console.print(calibrated.predict(58).labels(0.9).join(" or "))  // lime
  Console.print(calibrated.predict(87).labels(0.9).join(" or "))  // lemon or lime

  store = Condensed.new(examples, difference)
  Console.print("{store.examples.size} kept")  // 5 kept
}
```

demo/main.stet is a fuller program, with records for values and a variant for labels.

| Call | What it gives |
|-|-|
| `Classifier.new(examples, distance)` | A classifier. It tries every neighborhood size, or those up to `max_size:`, by leaving out each example in turn. `neighborhood_size` is the best, and `trials` has each one's score. |
| `classifier.classify(value)` | A `Vote`: the `label`, its `share()`, and the `supporters` and `dissenters`, nearest first. Each of those has a `position` in your list of examples and a `distance`. |
| `classifier.suspects()` | The examples that the others outvote, clearest first, each with that vote. |
| `Calibrated.new(classifier, held_out)` | A calibrated classifier. |
| `calibrated.predict(value)` | A `Prediction`: its `vote`, and `labels(confidence)` for any confidence from 0 to 1. The winner always comes first. |
| `Condensed.new(examples, distance)` | A smaller store: the `examples` that it kept, their original `positions`, and the `conflicts`. |
| `store.classify(value)` | A `Vote` by the nearest kept example alone. |

## Using it well
- **The distance** is a named function, and may have stored arguments, as in `weighted(_, _, weights)`. It gets the value that's being classified first, and needn't be symmetric. It may be infinite. A negative number or a NaN fails with `InvalidDistance`, so use `max(d, 0.0)` if rounding can take yours below zero, as it can a cosine distance.
- **A confidence of 0.9** means that the true label is offered for at least 90% of values, on average, and not for each value or each label. That holds if the calibration set is a fair sample of the values to come, so shuffle your data before you split it, and don't remove the hard cases. With n calibration examples, a confidence above n / (n + 1) gets every label: 0.9 needs at least 9, and 0.99 needs 99. A label that's in neither set is never offered.
- **A conflict** is an example that's at zero distance from an earlier one with another label. The store gives it the earlier label.
- **Condensing** keeps the nearest neighbor's answers for the original examples, wrong labels included, so remove real mistakes first. For a new value, the store's answer may differ from the full list's.
- **Cost.** Training, `suspects` and condensing each measure every pair of examples, and condensing holds those distances while it works. Classifying measures the distance to each example once. On short words under edit distance, making every call once takes a fraction of a second with 500 examples, and about 8 seconds and 300 MB with 5,000.

## What's proved
The proofs are about calls that succeed. They're checked for Int values and labels, and for the demo's types.
- An example isn't among its own voters, either when the sizes are scored or in a suspect's vote. Each suspect's label differs from that vote's.
- Asking a prediction for higher confidence never removes a label, and the vote's winner is always offered.
- Whatever the distance function, a condensed store gives an original example its own label exactly when it doesn't report a conflict for it. Each conflict is between different labels at zero distance.
- Neighbors are ranked nearest first, a vote is among those that are no farther than the last in the neighborhood, and no label gets more votes than the winner. That `classify` and `predict` join these steps correctly is only tested.
- No size in `trials` scored better than the one that's chosen. The scores themselves are only tested.

## What's only tested
tests/model.tests compares the package with a slow, plain model, on generated examples with many ties and duplicates, and with lopsided and infinite distances. That covers the scores, how ties are broken, that no suspect is missed, exactly which labels are offered, and that the true label is among them as often as was asked. It's also only tested that valid input never fails or panics, and that condensing makes the store smaller. Each distance is checked as it's measured.
