// Compares the offered labels with the model's, and counts how often the true one is among them.
import nearvote { Calibrated, Classifier, LabelCount }
import ./model {
  is_too_few, is_within, model_label, model_labels, model_rivals, model_true_doubts, without,
}
import ./samples {
  Drawn, Ruler, Sample, Varied, along_the_line, apart, crowd, noisy_samples, samples,
  spots_and_beyond, varied_samples,
}

type Percent = Int where 0 <= it <= 100

// Expects the winner, and then each label that's within the threshold, least doubtful first. For a
// confidence for each label, that comes from the label's own calibration examples.
fn expect_offers(
  examples: [Sample],
  held_out: [Sample],
  ruler: Ruler,
  values: [Int],
  percents: [Int],
) {
  is_balanced = each(false, true)
  classifier = Classifier.new(examples, apart(_, _, ruler), is_balanced: is_balanced)
  size = classifier.neighborhood_size
  calibrated = Calibrated.new(classifier, held_out)
  doubts = model_true_doubts(held_out, examples, size, ruler)
  known = model_labels(examples + held_out)
  own_doubts = Map.of(known, label => {
    own = held_out.filter(sample => sample.label == label)
    (label, model_true_doubts(own, examples, size, ruler))
  })

  for percent in percents {
    expect calibrated.always_offered(F64(percent) / 100.0)
      == known
        .map(label => LabelCount { label, count: own_doubts[label].size })
        .filter(own => is_too_few(own.count, percent))
  }

  for value in values {
    prediction = calibrated.predict(value)
    expect prediction.vote == classifier.classify(value)

    winner = model_label(value, examples, size, ruler, is_balanced)
    rivals = model_rivals(value, known.filter(label => label != winner), examples, size, ruler)
    for percent in percents {
      var expected: List<Int> = [winner], expected_for_each: List<Int> = [winner]
      for (label, doubt) in rivals {
        if is_within(doubt, doubts, percent) { expected.push(label) }
        if is_within(doubt, own_doubts[label], percent) { expected_for_each.push(label) }
      }

      expect prediction.labels(F64(percent) / 100.0) == expected
      expect prediction.labels_for_each(F64(percent) / 100.0) == expected_for_each
    }
  }
}

test "the offered labels are those within the textbook threshold, in order" (
  drawn: Drawn,
  held_out: Drawn,
  ruler: Ruler,
  percent: Percent,
) {
  expect_offers(samples(drawn), samples(held_out), ruler, spots_and_beyond, [percent])
}

test "the offered labels are exact with a dozen labels too" (
  drawn: Varied,
  held_out: Varied,
  ruler: Ruler,
  percent: Percent,
) {
  expect_offers(varied_samples(drawn), varied_samples(held_out), ruler, spots_and_beyond, [
    percent,
    100,
  ])
}

// This needs no model and no luck. If any example of a pool is equally likely to be the new one,
// and the rest calibrate, then the chance of a miss is just the share of the pool that's missed.
fn expect_coverage(examples: [Sample], pool: [Sample], ruler: Ruler, percent: Percent) {
  classifier = Classifier.new(examples, apart(_, _, ruler), is_balanced: each(false, true))
  confidence = F64(percent) / 100.0
  var misses = 0, missed_for_each = List<Int>()
  for position, sample in pool {
    held_out = without(pool, position)
    prediction = Calibrated.new(classifier, held_out).predict(sample.value)

    // A label that was never seen can't be offered.
    is_known = (examples + held_out).any(example => example.label == sample.label)
    if not is_known { continue }
    if not prediction.labels(confidence).has(sample.label) { misses += 1 }
    if not prediction.labels_for_each(confidence).has(sample.label) {
      missed_for_each.push(sample.label)
    }
  }

  expect misses * 100 <= pool.size * (100 - percent)
  for label in model_labels(pool) {
    expect missed_for_each.count(missed => missed == label) * 100
      <= pool.count(sample => sample.label == label) * (100 - percent)
  }
}

test "the true label is offered as often as was asked" (
  drawn: Drawn,
  pool: Drawn,
  ruler: Ruler,
  percent: Percent,
) {
  expect_coverage(samples(drawn), samples(pool), ruler, percent)
}

test "the true label is offered as often with a dozen labels" (
  drawn: Varied,
  pool: Varied,
  ruler: Ruler,
  percent: Percent,
) {
  expect_coverage(varied_samples(drawn), varied_samples(pool), ruler, percent)
}

// The next two say which labels are plausible without the model, which shares the package's measure
// of doubt and so would share a mistake in it. `walled` is left out of the first, since a true
// label may be infinitely far there, and then nothing can be ruled out.
test "a label that's far from everything is ruled out, if the calibration set is large enough" (
  drawn: Drawn,
  pool: Drawn,
) {
  remote = Sample { value: 1_000_000, label: 99 }
  examples = samples(drawn) + [remote]
  held_out = samples(pool).filter(sample => examples.any(other => other.label == sample.label))
  ruler = each(Ruler.plain, :uphill, :coarse)
  calibrated = Calibrated.new(Classifier.new(examples, apart(_, _, ruler)), held_out)
  highest = F64(held_out.size) / F64(held_out.size + 1)
  for value in spots_and_beyond {
    expect not calibrated.predict(value).labels(highest).has(remote.label)
  }
}

test "of labels with equal votes, the one with the nearer example is offered first" (
  drawn: Varied,
  ruler: Ruler,
) {
  examples = varied_samples(drawn)
  calibrated = Calibrated.new(Classifier.new(examples, apart(_, _, ruler)), [])
  for value in spots_and_beyond {
    prediction = calibrated.predict(value)
    standings = prediction.labels(1.0)[1..].map(label => {
      votes = prediction.vote.dissenters.count(voter => examples[voter.position].label == label)
      own = examples.filter(example => example.label == label)
      nearest = own.map(example => apart(value, example.value, ruler)).min()
      (-votes, nearest else panic("each label has an example"))
    })

    expect standings == standings.sorted()
  }
}

test "a large neighborhood offers the model's labels, of two or of forty" {
  percents = List.filled_by(101, percent => percent)
  expect_offers(crowd(), noisy_samples(150, 2, seed: 100), :plain, along_the_line, percents)
  expect_offers(
    noisy_samples(250, 40, seed: 101),
    noisy_samples(150, 40, seed: 102),
    :plain,
    along_the_line,
    percents,
  )
}
