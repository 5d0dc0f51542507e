// Votes under a distance that's infinite between things that have nothing in common.
import nearvote {
  Calibrated, Classifier, Condensed, LabelCount, LabelReport, Neighbor, TooFar, Vote,
}
import ../helpers { Label, Labeled, answer, gap, labeled }

fn walled(a: Int, b: Int, beyond: F64) -> F64 {
  if gap(a, b) <= 100.0 { gap(a, b) } else { beyond }
}

fn trained(examples: [Labeled], is_balanced: Bool = false) -> Classifier<Int, Label> {
  Classifier.new(examples, walled(_, _, F64.infinity()), is_balanced: is_balanced)
}

fn walled_parts() -> List<Labeled> {
  labeled(:ok, [10, 14, 20, 24, 30, 34, 40, 44]) + labeled(:bad, [12, 22, 32, 42, 1000, 1000])
}

fn voters_at(distance: F64, positions: [Size]) -> List<Neighbor> {
  positions.map(position => Neighbor { position, distance })
}

test "examples that are infinitely far don't outvote exact matches" {
  classifier = trained(walled_parts(), is_balanced: each(false, true))
  expect classifier.classify(1000)
    == Vote { label: Label.bad, supporters: voters_at(0.0, [12, 13]), dissenters: [] }
  expect classifier.neighborhood_size == 3
  expect classifier.trials.size == if classifier.is_balanced { 7 } else { 13 }
}

test "a vote may have fewer voters than its size" {
  expect trained(walled_parts()).classify(143)
    == Vote { label: Label.ok, supporters: voters_at(99.0, [7]), dissenters: [] }
}

test "if every example is infinitely far, they all vote" {
  expect trained(walled_parts()).classify(5000) == Vote {
    label: Label.ok,
    supporters: voters_at(F64.infinity(), [0, 1, 2, 3, 4, 5, 6, 7]),
    dissenters: voters_at(F64.infinity(), [8, 9, 10, 11, 12, 13]),
  }
}

test "the trials, the report and the suspects leave out those that are infinitely far" {
  classifier = trained(walled_parts())
  expect classifier.trials.map(trial => trial.correct) == [2, 2, 10, 2][..] + List.filled(9, 10)
  expect classifier.suspects().map(suspect => suspect.position) == [8, 9, 10, 11]
  expect classifier.report() == [
    LabelReport { label: Label.ok, count: 8, correct: 8, misses: [] },
    LabelReport {
      label: Label.bad,
      count: 6,
      correct: 2,
      misses: [LabelCount { label: Label.ok, count: 4 }],
    },
  ]
}

test "so do calibrating and predicting" {
  prediction = Calibrated.new(trained(walled_parts()), labeled(:ok, [11, 21, 31])).predict(1000)
  expect prediction.labels(0.75) == [:bad] and prediction.labels(0.76) == [:bad, :ok]
}

test "a left-out example that's only near itself gets the vote of all the others" {
  suspects = trained(labeled(:ok, [10, 12]) + labeled(:bad, [1000])).suspects()
  expect suspects.map(suspect => suspect.vote)
    == [Vote { label: Label.ok, supporters: voters_at(F64.infinity(), [0, 1]), dissenters: [] }]
}

test "a balanced weight is still divided by the examples that are infinitely far" {
  // Each label has one voter, which is a quarter of the ok examples and a third of the bad.
  examples = labeled(:ok, [0, 1000, 3000, 3000]) + labeled(:bad, [10, 2000, 2000])
  expect trained(examples, is_balanced: true).classify(5)
    == Vote { label: Label.bad, supporters: voters_at(5.0, [4]), dissenters: voters_at(5.0, [0]) }
}

test "finite distances tie however large they are" {
  vote = Classifier.new(walled_parts(), walled(_, _, F64.max_value())).classify(1000)
  expect vote.label == :ok and vote.supporters.size == 8 and vote.dissenters.size == 6
}

fn five_parts() -> List<Labeled> { labeled(:bad, [10, 12]) + labeled(:ok, [50, 52, 54]) }

test "if all are infinitely far, the commonest label wins, or if balanced, the earliest" {
  bad = voters_at(F64.infinity(), [0, 1])
  ok = voters_at(F64.infinity(), [2, 3, 4])
  expect trained(five_parts()).classify(5000)
    == Vote { label: Label.ok, supporters: ok, dissenters: bad }
  expect trained(five_parts(), is_balanced: true).classify(5000)
    == Vote { label: Label.bad, supporters: bad, dissenters: ok }
}

test "a value that's infinitely far from all can still have a label ruled out" {
  held_out = labeled(:bad, [11]) + labeled(:ok, [51, 53])
  prediction = Calibrated.new(trained(five_parts()), held_out).predict(5000)
  expect prediction.labels(0.75) == [:ok] and prediction.labels(0.76) == [:ok, :bad]
  expect prediction.labels_for_each(0.5) == [:ok]
  expect prediction.labels_for_each(0.51) == [:ok, :bad]
}

test "a store only keeps a cluster that's infinitely far if its label or its limit needs it" {
  examples = labeled(:ok, [0, 10, 1000, 1010]) + labeled(:bad, [2000])
  unlimited = Condensed.new(examples, walled(_, _, F64.infinity()))
  expect unlimited.positions == [0, 4]
  expect unlimited.classify(1010) == answer(:ok, 0, F64.infinity())

  store = Condensed.new(examples, walled(_, _, F64.infinity()), limit: 100.0)
  expect store.positions == [0, 2, 4]
  expect store.classify(1010) == answer(:ok, 2, 10.0)
  expect store.classify(5000) fails TooFar(far)
    and far == TooFar { position: 0, distance: F64.infinity() }
}
