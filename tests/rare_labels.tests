// What the package offers for a rare label, as a user sees it.
import nearvote { Calibrated, Classifier, LabelCount, LabelReport, NeighborhoodSize }
import ../helpers { Label, Labeled, gap, labeled, positions }

fn parts() -> List<Labeled> {
  labeled(:ok, [10, 20, 30, 40, 50, 60]) + labeled(:bad, [54, 67])
}

fn counts(pairs: [(Label, Size)]) -> List<LabelCount<Label>> {
  pairs.map(((label, count)) => LabelCount { label, count })
}

fn averages(classifier: Classifier<Int, Label>) -> List<F64> {
  classifier.trials.map(trial => trial.average)
}

fn twelfths(numerators: [Int]) -> List<F64> { numerators.map(numerator => F64(numerator) / 12.0) }

test "the report shows a rare label that's never found" {
  classifier = Classifier.new(parts(), gap)
  expect classifier.trials.map(trial => trial.correct) == [4, 5, 5, 4, 6, 6, 6]
  expect averages(classifier) == twelfths([4, 5, 5, 4, 6, 6, 6])
  expect classifier.neighborhood_size == 5 and classifier.classify(58).label == :ok
  expect classifier.report() == [
    LabelReport { label: Label.ok, count: 6, correct: 6, misses: [] },
    LabelReport { label: Label.bad, count: 2, correct: 0, misses: counts([(:ok, 2)]) },
  ]
}

test "the report and its misses follow the labels' first appearance" {
  // The red that's given blue comes before the one that's given green.
  examples = labeled(:green, [0])
    + labeled(:red, [10])
    + labeled(:blue, [21])
    + labeled(:red, [19, 3])
    + labeled(:green, [1])
  classifier = Classifier.new(examples, gap, max_size: 1, is_balanced: each(false, true))
  expect averages(classifier) == [4.0 / 9.0]
  expect classifier.report() == [
    LabelReport { label: Label.green, count: 2, correct: 2, misses: [] },
    LabelReport {
      label: Label.red,
      count: 3,
      correct: 1,
      misses: counts([(:green, 1), (:blue, 1)]),
    },
    LabelReport { label: Label.blue, count: 1, correct: 0, misses: counts([(:red, 1)]) },
  ]
}

test "an only example has an empty report" {
  classifier = Classifier.new(labeled(:red, [0]), gap, max_size: 1, is_balanced: each(false, true))
  expect classifier.report().is_empty() and classifier.classify(6).label == :red
}

test "getting everything right is an average of exactly 1" {
  // As floats, six sixths come to less than 1, and nine ninths to more.
  examples =
    labeled(:ok, List.filled(each(6, 9, 49), 0)) + labeled(:bad, List.filled(each(2, 6, 9), 100))
  expect averages(Classifier.new(examples, gap, max_size: 1)) == [1.0]
}

fn balanced_parts() -> Classifier<Int, Label> { Classifier.new(parts(), gap, is_balanced: true) }

test "a classifier is only balanced if that's asked for" {
  expect balanced_parts().is_balanced and not Classifier.new(parts(), gap).is_balanced
}

test "a balanced classifier chooses its size by the average" {
  classifier = balanced_parts()
  expect correct(classifier) == [4, 5, 5, 6]
  expect averages(classifier) == twelfths([4, 7, 9, 10])
  expect classifier.neighborhood_size == 4

  // Size 2 gets as many right.
  expect Classifier.new(parts(), gap, max_size: 3, is_balanced: true).neighborhood_size == 3
}

test "a balanced classifier finds the rare label, at a cost to the common one" {
  classifier = balanced_parts()
  expect classifier.suspects().map(suspect => (suspect.position, suspect.vote.label))
    == [(4, :bad), (5, :bad)]
  expect classifier.report() == [
    LabelReport { label: Label.ok, count: 6, correct: 4, misses: counts([(:bad, 2)]) },
    LabelReport { label: Label.bad, count: 2, correct: 2, misses: [] },
  ]

  vote = classifier.classify(58)
  expect vote.label == :bad
  expect positions(vote.supporters) == [6, 7] and positions(vote.dissenters) == [5, 4]
  expect Calibrated.new(classifier, []).predict(58).vote == vote
}

test "equal weights go to the nearest voter, and a share counts each voter once" {
  // Three of the six ok tie with one of the two bad.
  classifier = balanced_parts()
  expect classifier.classify(49).label == :ok and classifier.classify(49).share() == 0.75
  expect classifier.classify(53).label == :bad and classifier.classify(53).share() == 0.25
}

fn correct(classifier: Classifier<Int, Label>) -> List<Int> {
  classifier.trials.map(trial => trial.correct)
}

fn found(classifier: Classifier<Int, Label>) -> List<(Label, Int, Int)> {
  classifier.report().map(row => (row.label, row.correct, row.count))
}

// The bad parts are too short or too long.
fn two_sided_parts() -> List<Labeled> {
  labeled(:ok, [10, 12, 14, 16, 18, 20]) + labeled(:bad, [7, 8, 22, 23])
}

test "a balanced classifier gives a rare label that lies on both sides of the common one" {
  max_size = each<NeighborhoodSize?>(none, 9)
  classifier = Classifier.new(two_sided_parts(), gap, max_size, is_balanced: true)
  expect classifier.classify(each(7, 8, 22, 23)).label == :bad
  expect classifier.classify(15).label == :ok
  expect correct(classifier) == [8, 8, 8, 4, 6] and classifier.neighborhood_size == 1
  expect found(classifier) == [(:ok, 4, 6), (:bad, 4, 4)]
}

test "it does so with hundreds of examples too" {
  examples = labeled(:ok, List.filled_by(200, at => 100 + 2 * at))
    + labeled(:bad, [90, 92, 94, 96, 97, 98, 500, 501, 502, 504, 506, 508])
  classifier = Classifier.new(examples, gap, is_balanced: true)
  expect classifier.classify(90).label == :bad and classifier.classify(508).label == :bad
  expect classifier.classify(300).label == :ok
  expect classifier.trials.size == 106 and classifier.neighborhood_size == 1
  expect found(classifier) == [(:ok, 198, 200), (:bad, 12, 12)]
}

test "only a balanced classifier stops at half of its examples, and max_size can lower that" {
  expect Classifier.new(two_sided_parts(), gap).trials.size == 9
  expect Classifier.new(two_sided_parts(), gap, max_size: 3, is_balanced: true).trials.size == 3
}

test "two or three balanced examples have one trial" {
  examples = labeled(:ok, [10, 20][..each(1, 2)]) + labeled(:bad, [54])
  expect Classifier.new(examples, gap, is_balanced: true).trials.size == 1
}

fn colors_calibrated_on(held_out: [Labeled]) -> Calibrated<Int, Label> {
  colors = labeled(:red, [0, 2]) + labeled(:green, [10, 12]) + labeled(:blue, [20, 22])
  Calibrated.new(Classifier.new(colors, gap, max_size: 1), held_out)
}

test "a confidence for each label may skip a label and offer a more doubtful one" {
  held_out = labeled(:red, [1, 3, 4]) + labeled(:green, [9, 11, 13]) + labeled(:blue, [21, 15, 5])
  prediction = colors_calibrated_on(held_out).predict(5)
  expect prediction.labels_for_each(each(0.0, 0.5)) == [:red]
  expect prediction.labels_for_each(each(0.7, 0.75)) == [:red, :blue]
  expect prediction.labels_for_each(0.76) == [:red, :green, :blue]
  expect prediction.labels(0.7) == [:red] and prediction.labels(0.75) == [:red, :green]
}

test "labels with too few calibration examples are listed, and always offered" {
  calibrated =
    colors_calibrated_on(labeled(:red, [1, 3, 4]) + labeled(:green, [9]) + labeled(:pink, [30]))
  expect calibrated.always_offered(0.0).is_empty()
  expect calibrated.always_offered(0.5) == counts([(:blue, 0)])
  expect calibrated.always_offered(0.75) == counts([(:green, 1), (:blue, 0), (:pink, 1)])
  expect calibrated.always_offered(1.0) == counts([(:red, 3), (:green, 1), (:blue, 0), (:pink, 1)])
  expect calibrated.predict(1).labels_for_each(0.0) == [:red]
  expect calibrated.predict(1).labels_for_each(0.5) == [:red, :blue, :pink]
}

test "a balanced winner comes first, though it's the more doubtful label" {
  calibrated = Calibrated.new(balanced_parts(), labeled(:ok, [15, 25, 35]) + labeled(:bad, [58]))
  expect calibrated.predict(53).labels(0.7) == [:bad, :ok]
  expect calibrated.predict(53).labels_for_each(0.7) == [:bad]
  expect calibrated.predict(49).labels_for_each(0.5) == [:ok]
  expect calibrated.predict(49).labels_for_each(0.6) == [:ok, :bad]
}

test "rounding doesn't move the number of examples that a confidence needs" {
  calibrated =
    colors_calibrated_on(labeled(:red, List.filled(9, 1)) + labeled(:green, List.filled(99, 11)))
  expect calibrated.always_offered(0.9) == counts([(:blue, 0)])
  expect calibrated.always_offered(0.99) == counts([(:red, 9), (:blue, 0)])
  expect calibrated.predict(21).labels_for_each(0.9) == [:blue]
  expect calibrated.predict(21).labels_for_each(0.99) == [:blue, :red]
}

test "a label's only example is a suspect, and can still win a new value" {
  examples = labeled(:ok, [10, 12, 14]) + labeled(:bad, [50])
  classifier = Classifier.new(examples, gap, is_balanced: each(false, true))
  sizes = if classifier.is_balanced { 2 } else { 3 }
  expect correct(classifier) == List.filled(sizes, 3)
  expect averages(classifier) == List.filled(sizes, 0.5)
  expect classifier.neighborhood_size == 1

  suspects = classifier.suspects()
  expect suspects.map(suspect => (suspect.position, suspect.vote.label)) == [(3, :ok)]
  expect positions(suspects[0].vote.supporters) == [2] and suspects[0].vote.dissenters.is_empty()
  expect classifier.classify(49).label == :bad
}
