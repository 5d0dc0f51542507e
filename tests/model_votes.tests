// Compares a classifier's trials, votes, suspects and report with the model's.
import nearvote { Classifier, Trial }
import ./model { model_average, model_mistakes, model_report, model_suspects, model_vote }
import ./samples {
  Drawn, Ruler, Sample, Varied, along_the_line, apart, crowd, samples, spots_and_beyond,
  varied_samples,
}

test "each size is scored as the model does, and the best is kept" (drawn: Drawn, ruler: Ruler) {
  examples = samples(drawn)
  classifier = Classifier.new(examples, apart(_, _, ruler))
  correct = List.filled_by(examples.size - 1, at => {
    examples.size - model_mistakes(examples, at + 1, ruler, is_balanced: false).size
  })

  expect classifier.trials.map(trial => trial.correct) == correct
  expect classifier.neighborhood_size == 1 + (correct.find(correct.max() else 0) else 0)
}

fn expect_average(trial: Trial, examples: [Sample], ruler: Ruler, is_balanced: Bool) {
  expect (trial.average - model_average(examples, trial.size, ruler, is_balanced)).abs() < 1e-14
}

test "each size's average is the model's" (drawn: Drawn, varied: Varied, ruler: Ruler) {
  for examples in [samples(drawn), varied_samples(varied)] {
    for trial in Classifier.new(examples, apart(_, _, ruler)).trials {
      expect_average(trial, examples, ruler, is_balanced: false)
    }
  }
}

test "each balanced size is scored as the model does, and the best average is kept" (
  drawn: Drawn,
  varied: Varied,
  ruler: Ruler,
) {
  for examples in [samples(drawn), varied_samples(varied)] {
    classifier = Classifier.new(examples, apart(_, _, ruler), is_balanced: true)
    expect classifier.trials.size == examples.size / 2
    for trial in classifier.trials {
      expect trial.correct
        == examples.size - model_mistakes(examples, trial.size, ruler, is_balanced: true).size
      expect_average(trial, examples, ruler, is_balanced: true)
    }

    averages = classifier.trials.map(trial => trial.average)
    best = averages.max() else 0.0
    expect classifier.neighborhood_size
      == 1 + (averages.find_where(average => average >= best - 1e-9) else 0)
  }
}

fn expect_votes(examples: [Sample], ruler: Ruler, is_balanced: Bool, values: [Int]) {
  classifier = Classifier.new(examples, apart(_, _, ruler), is_balanced: is_balanced)
  for value in values {
    expect classifier.classify(value)
      == model_vote(value, examples, classifier.neighborhood_size, ruler, is_balanced)
  }
}

test "the vote and its voters are the model's" (drawn: Drawn, ruler: Ruler) {
  expect_votes(samples(drawn), ruler, each(false, true), spots_and_beyond)
}

fn expect_suspects(examples: [Sample], ruler: Ruler, is_balanced: Bool) {
  classifier = Classifier.new(examples, apart(_, _, ruler), is_balanced: is_balanced)
  expect classifier.suspects()
    == model_suspects(examples, classifier.neighborhood_size, ruler, is_balanced)
}

test "the suspects are the examples that the model outvotes" (drawn: Drawn, ruler: Ruler) {
  expect_suspects(samples(drawn), ruler, is_balanced: each(false, true))
}

fn expect_report(examples: [Sample], ruler: Ruler, is_balanced: Bool) {
  classifier = Classifier.new(examples, apart(_, _, ruler), is_balanced: is_balanced)
  expect classifier.report()
    == model_report(examples, classifier.neighborhood_size, ruler, is_balanced)
}

test "the report counts what the model gives each label" (
  drawn: Drawn,
  varied: Varied,
  ruler: Ruler,
) {
  is_balanced = each(false, true)
  expect_report(samples(drawn), ruler, is_balanced)
  expect_report(varied_samples(varied), ruler, is_balanced)
}

test "large neighborhoods are scored as the model does" {
  examples = crowd()
  classifier = Classifier.new(examples, apart(_, _, :plain))
  correct = classifier.trials.map(trial => trial.correct)
  expect correct.size == 249
  expect classifier.neighborhood_size == 1 + (correct.find(correct.max() else 0) else 0)
  for size in [12, classifier.neighborhood_size, 249] {
    expect correct[size - 1]
      == 250 - model_mistakes(examples, size, :plain, is_balanced: false).size
    expect_average(classifier.trials[size - 1], examples, :plain, is_balanced: false)
  }
}

test "a large neighborhood votes as the model does" {
  expect_votes(crowd(), :plain, each(false, true), along_the_line)
}

test "a large neighborhood finds the model's suspects" {
  expect_suspects(crowd(), :plain, is_balanced: each(false, true))
}

test "a large neighborhood gets the model's report" {
  expect_report(crowd(), :plain, is_balanced: each(false, true))
}
