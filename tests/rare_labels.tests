// What the package offers for a rare label, as a user sees it.
import nearvote { Classifier, Example, LabelCount, LabelReport }

type Label = ok | bad | red | green | blue | pink
type Sample = Example<Int, Label>

fn gap(a: Int, b: Int) -> F64 { F64((a - b).abs()) }

fn labeled(label: Label, values: [Int]) -> List<Sample> {
  values.map(value => Sample { value, label })
}

fn parts() -> List<Sample> {
  labeled(:ok, [10, 20, 30, 40, 50, 60]) + labeled(:bad, [54, 67])
}

fn counts(pairs: [(Label, Size)]) -> List<LabelCount<Label>> {
  pairs.map(((label, count)) => LabelCount { label, count })
}

fn averages(classifier: Classifier<Int, Label>) -> List<F64> {
  classifier.trials.map(trial => trial.average)
}

fn twelfths(numerators: [Int]) -> List<F64> { numerators.map(numerator => F64(numerator) / 12.0) }

test "the report shows a rare label that's never found" {
  classifier = Classifier.new(parts(), gap)
  expect classifier.trials.map(trial => trial.correct) == [4, 5, 5, 4, 6, 6, 6]
  expect averages(classifier) == twelfths([4, 5, 5, 4, 6, 6, 6])
  expect classifier.neighborhood_size == 5 and classifier.classify(58).label == :ok
  expect classifier.report() == [
    LabelReport { label: Label.ok, count: 6, correct: 6, misses: [] },
    LabelReport { label: Label.bad, count: 2, correct: 0, misses: counts([(:ok, 2)]) },
  ]
}

test "the report and its misses follow the labels' first appearance" {
  // The red that's given blue comes before the one that's given green.
  examples = labeled(:green, [0])
    + labeled(:red, [10])
    + labeled(:blue, [21])
    + labeled(:red, [19, 3])
    + labeled(:green, [1])
  classifier = Classifier.new(examples, gap, max_size: 1)
  expect averages(classifier) == [4.0 / 9.0]
  expect classifier.report() == [
    LabelReport { label: Label.green, count: 2, correct: 2, misses: [] },
    LabelReport {
      label: Label.red,
      count: 3,
      correct: 1,
      misses: counts([(:green, 1), (:blue, 1)]),
    },
    LabelReport { label: Label.blue, count: 1, correct: 0, misses: counts([(:red, 1)]) },
  ]
}

test "an only example has an empty report" {
  classifier = Classifier.new(labeled(:red, [0]), gap, max_size: 1)
  expect classifier.report().is_empty() and classifier.classify(6).label == :red
}

test "getting everything right is an average of exactly 1" {
  // As floats, six sixths come to less than 1, and nine ninths to more.
  examples =
    labeled(:ok, List.filled(each(6, 9, 49), 0)) + labeled(:bad, List.filled(each(2, 6, 9), 100))
  expect averages(Classifier.new(examples, gap, max_size: 1)) == [1.0]
}
