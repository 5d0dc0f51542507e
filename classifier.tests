import ./helpers { gap, line, positions }

fn scores(picture: Str) -> List<Int> {
  Classifier.new(line(picture), gap).trials.map(trial => trial.correct)
}

test "clean clusters only need the nearest neighbor" {
  classifier = Classifier.new(line("rrr....ggg"), gap)
  expect classifier.neighborhood_size == 1
  expect classifier.classify(3).label == :red and classifier.classify(6).label == :green
}

test "a wrong label is outvoted by a larger neighborhood" {
  classifier = Classifier.new(line("r.rg..r.r..........g.g.g.g.g"), gap)
  expect classifier.neighborhood_size == 3
  expect positions(classifier.classify(3).dissenters) == [2]
}

test "an example doesn't vote for itself" {
  // If one did, a neighborhood of 1 would get every example right.
  expect scores("rgrgrg")[0] == 0
  expect scores("rgb") == [0, 0]
}

test "an example's duplicate does vote for it" {
  expect Classifier.new(line("r..g") + line("r..g"), gap).trials[0].correct == 4
}

test "max_size limits the sizes that are tried" {
  examples = line("r.rg..r.r..........g.g.g.g.g")
  expect Classifier.new(examples, gap, max_size: 1).neighborhood_size == 1
  expect Classifier.new(examples, gap, max_size: 4).trials.size == 4
  expect Classifier.new(examples, gap, max_size: 99).trials.size == 9
}

fn size_for(averages: [F64]) -> Int {
  best_size_on_average(List.filled_by(averages.size, at => Trial {
    size: at + 1,
    correct: 0,
    average: averages[at],
  }))
}

test "a balanced size is the smallest within 1e-9 of the best average" {
  expect size_for([0.5, 0.5 + 0.9e-9]) == 1
  expect size_for([0.5, 0.5 + 1.1e-9]) == 2

  // The first is near the second, but only the second is near the best.
  expect size_for([0.5, 0.5 + 0.8e-9, 0.5 + 1.6e-9]) == 2
  expect size_for([0.0, 0.0]) == 1 and size_for([]) == 1
}

test "one example is enough, and none isn't" {
  classifier = Classifier.new(line("b"), gap)
  expect classifier.classify(50).label == :blue and classifier.trials.is_empty()
  expect Classifier.new(line(""), gap) fails NoExamples {}
}

fn signed_gap(a: Int, b: Int) -> F64 { F64(b - a) }

test "a bad distance is refused in training and in classifying" {
  expect Classifier.new(line("r..g"), signed_gap) fails InvalidDistance { from: some(1), to: 0, .. }
  expect Classifier.new(line("r"), signed_gap).classify(2) fails InvalidDistance {
    from: none,
    to: 0,
    ..,
  }
}

test "a wrong label is suspected, and its neighbors' labels aren't" {
  suspects = Classifier.new(line("r.rg..r.r..........g.g.g.g.g"), gap).suspects()
  expect suspects.map(suspect => (suspect.position, suspect.vote.label)) == [(2, :red)]
  expect positions(suspects[0].vote.supporters) == [1, 0, 3]
}

test "the clearest mistake comes first" {
  // The example at 1 has one neighbor on its side, and the last one has none.
  suspects = Classifier.new(line("grr.......bb..g"), gap, max_size: 1).suspects()
  expect suspects.map(suspect => (suspect.position, suspect.vote.share()))
    == [(0, 1.0), (5, 1.0), (1, 0.5)]
}

test "clean clusters have no suspects, and nor does an only example" {
  expect Classifier.new(line(each("rrr....ggg", "b")), gap).suspects().is_empty()
}

test "the report fails as the suspects do" {
  // Training refuses this distance, so no caller could make this classifier.
  classifier = Classifier { ..Classifier.new(line("r..g"), gap), distance: signed_gap }
  expect classifier.suspects() fails InvalidDistance { from: some(1), to: 0, .. }
  expect classifier.report() fails InvalidDistance { from: some(1), to: 0, .. }
}

test "alternating labels are all suspects, until each example is listed twice" {
  once = Classifier.new(line("rgrg"), gap)
  expect once.neighborhood_size == 1
  expect once.suspects().map(suspect => suspect.position) == [0, 1, 2, 3]

  twice = Classifier.new(line("rgrg") + line("rgrg"), gap)
  expect twice.neighborhood_size == 1 and twice.trials[0].correct == 8
  expect twice.suspects().is_empty()
}
