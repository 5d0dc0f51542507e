// Compares the package, as a user sees it, with a slow model that calls none of its code.
import nearvote {
  ApartFromItself, Calibrated, Classifier, Condensed, Conflict, Example, InvalidDistance,
  LabelCount, LabelReport, Limit, Neighbor, Suspect, TooFar, Trial, Vote,
}
import random

// There are few spots and labels, so that ties, duplicates and conflicts are common.
type Spot = Int where 0 <= it <= 7
type Label = Int where 0 <= it <= 2
type Sample = Example<Int, Int>
type Drawn = List<(Spot, Label)> where 1 <= it.size <= 12

// With this many labels, a prediction has a long list of rivals.
type AnyLabel = Int where 0 <= it <= 11
type Varied = List<(Spot, AnyLabel)> where 1 <= it.size <= 20

// `uphill` isn't symmetric, `coarse` puts different spots at zero distance, and `walled` is
// infinite between some.
type Ruler = plain | uphill | coarse | walled

fn apart(a: Int, b: Int, ruler: Ruler) -> F64 {
  gap = F64((a - b).abs())
  match ruler {
    :plain => gap
    :uphill => if a < b { gap * 3.0 } else { gap }
    :coarse => if gap <= 1.0 { 0.0 } else { gap }
    :walled => if a / 3 == b / 3 { gap } else { F64.infinity() }
  }
}

fn samples(drawn: Drawn) -> List<Sample> { drawn.map(((value, label)) => Sample { value, label }) }

fn varied_samples(drawn: Varied) -> List<Sample> {
  drawn.map(((value, label)) => Sample { value, label })
}

fn without(examples: [Sample], position: Int) -> List<Sample> {
  var others = copy examples
  _ = others.remove(position)
  others
}

// An example votes if fewer than `size` examples are strictly nearer, but not from
// infinitely far if any other is nearer than that. Returns their positions.
fn model_voters(value: Int, examples: [Sample], size: Int, ruler: Ruler) -> List<Int> {
  away = examples.map(example => apart(value, example.value, ruler))
  List
    .filled_by(examples.size, position => position)
    .filter(position => away.count(other => other < away[position]) < size)
    .filter(position => away[position] < F64.infinity() or away.min() == F64.infinity())
    .sorted_by(position => away[position])
}

// Equal fractions of small numbers divide to the same float, and unequal ones don't.
fn model_label(value: Int, examples: [Sample], size: Int, ruler: Ruler, is_balanced: Bool) -> Int {
  ballots = model_voters(value, examples, size, ruler).map(position => examples[position].label)
  weights = ballots.map(label => {
    votes = F64(ballots.count(ballot => ballot == label))
    if is_balanced {
      votes / F64(examples.count(example => example.label == label))
    } else {
      votes
    }
  })

  ballots[weights.find(weights.max() else 0.0) else panic("somebody votes")]
}

// The positions of the examples that get another label once they're really removed from the list.
fn model_mistakes(examples: [Sample], size: Int, ruler: Ruler, is_balanced: Bool) -> List<Int> {
  if examples.size == 1 { return [] }
  List.filled_by(examples.size, position => position).filter(position => {
    example = examples[position]
    model_label(example.value, without(examples, position), size, ruler, is_balanced)
      != example.label
  })
}

test "each size is scored as the model does, and the best is kept" (drawn: Drawn, ruler: Ruler) {
  examples = samples(drawn)
  classifier = Classifier.new(examples, apart(_, _, ruler))
  correct = List.filled_by(examples.size - 1, at => {
    examples.size - model_mistakes(examples, at + 1, ruler, is_balanced: false).size
  })

  expect classifier.trials.map(trial => trial.correct) == correct
  expect classifier.neighborhood_size == 1 + (correct.find(correct.max() else 0) else 0)
}

fn model_average(examples: [Sample], size: Int, ruler: Ruler, is_balanced: Bool) -> F64 {
  mistakes = model_mistakes(examples, size, ruler, is_balanced)
  labels = model_labels(examples)
  var total = 0.0
  for label in labels {
    count = examples.count(example => example.label == label)
    total += F64(count - mistakes.count(at => examples[at].label == label)) / F64(count)
  }

  total / F64(labels.size)
}

fn expect_average(trial: Trial, examples: [Sample], ruler: Ruler, is_balanced: Bool) {
  expect (trial.average - model_average(examples, trial.size, ruler, is_balanced)).abs() < 1e-14
}

test "each size's average is the model's" (drawn: Drawn, varied: Varied, ruler: Ruler) {
  for examples in [samples(drawn), varied_samples(varied)] {
    for trial in Classifier.new(examples, apart(_, _, ruler)).trials {
      expect_average(trial, examples, ruler, is_balanced: false)
    }
  }
}

test "each balanced size is scored as the model does, and the best average is kept" (
  drawn: Drawn,
  varied: Varied,
  ruler: Ruler,
) {
  for examples in [samples(drawn), varied_samples(varied)] {
    classifier = Classifier.new(examples, apart(_, _, ruler), is_balanced: true)
    expect classifier.trials.size == examples.size / 2
    for trial in classifier.trials {
      expect trial.correct
        == examples.size - model_mistakes(examples, trial.size, ruler, is_balanced: true).size
      expect_average(trial, examples, ruler, is_balanced: true)
    }

    averages = classifier.trials.map(trial => trial.average)
    best = averages.max() else 0.0
    expect classifier.neighborhood_size
      == 1 + (averages.find_where(average => average >= best - 1e-9) else 0)
  }
}

// The vote that the model holds on a value. An example that's left out is really removed, so the
// positions of those after it have to be moved back up.
fn model_vote(
  value: Int,
  all: [Sample],
  size: Int,
  ruler: Ruler,
  is_balanced: Bool,
  left_out: Int? = none,
) -> Vote<Int> {
  examples = if left_out is some(position) { without(all, position) } else { copy all }
  label = model_label(value, examples, size, ruler, is_balanced)
  voters = model_voters(value, examples, size, ruler)
    .map(at => at + Int(left_out is some(removed) and at >= removed))
    .map(position => Neighbor { position, distance: apart(value, all[position].value, ruler) })
  Vote {
    label,
    supporters: voters.filter(voter => all[voter.position].label == label),
    dissenters: voters.filter(voter => all[voter.position].label != label),
  }
}

const spots_and_beyond = [-1, 0, 1, 2, 3, 4, 5, 6, 7, 8]

fn expect_votes(examples: [Sample], ruler: Ruler, is_balanced: Bool, values: [Int]) {
  classifier = Classifier.new(examples, apart(_, _, ruler), is_balanced: is_balanced)
  for value in values {
    expect classifier.classify(value)
      == model_vote(value, examples, classifier.neighborhood_size, ruler, is_balanced)
  }
}

test "the vote and its voters are the model's" (drawn: Drawn, ruler: Ruler) {
  expect_votes(samples(drawn), ruler, each(false, true), spots_and_beyond)
}

fn expect_suspects(examples: [Sample], ruler: Ruler, is_balanced: Bool) {
  classifier = Classifier.new(examples, apart(_, _, ruler), is_balanced: is_balanced)
  size = classifier.neighborhood_size
  expected = model_mistakes(examples, size, ruler, is_balanced)
    .map(position => Suspect {
      position,
      vote: model_vote(
        examples[position].value,
        examples,
        size,
        ruler,
        is_balanced,
        left_out: position,
      ),
    })
    .sorted_by(suspect => {
      against = suspect.vote.dissenters.size
      F64(against) / F64(against + suspect.vote.supporters.size)
    })

  expect classifier.suspects() == expected
}

test "the suspects are the examples that the model outvotes" (drawn: Drawn, ruler: Ruler) {
  expect_suspects(samples(drawn), ruler, is_balanced: each(false, true))
}

fn model_labels(examples: [Sample]) -> List<Int> {
  var labels = List<Int>()
  for example in examples { _ = labels.push_unique(example.label) }
  labels
}

fn expect_report(examples: [Sample], ruler: Ruler, is_balanced: Bool) {
  classifier = Classifier.new(examples, apart(_, _, ruler), is_balanced: is_balanced)
  if examples.size == 1 {
    expect classifier.report().is_empty()
    return
  }

  outcomes = positions_in(examples).map(
    at => (
      examples[at].label,
      model_label(
        examples[at].value,
        without(examples, at),
        classifier.neighborhood_size,
        ruler,
        is_balanced,
      ),
    )
  )
  labels = model_labels(examples)
  expect classifier.report() == labels.map(label => LabelReport {
    label,
    count: examples.count(example => example.label == label),
    correct: outcomes.count(outcome => outcome == (label, label)),
    misses: labels
      .map(other => LabelCount {
        label: other,
        count: outcomes.count(outcome => outcome == (label, other)),
      })
      .filter(miss => miss.label != label and miss.count > 0),
  })
}

test "the report counts what the model gives each label" (
  drawn: Drawn,
  varied: Varied,
  ruler: Ruler,
) {
  is_balanced = each(false, true)
  expect_report(samples(drawn), ruler, is_balanced)
  expect_report(varied_samples(varied), ruler, is_balanced)
}

type Percent = Int where 0 <= it <= 100

fn model_doubt(sample: Sample, examples: [Sample], size: Int, ruler: Ruler) -> (F64, F64) {
  voters = model_voters(sample.value, examples, size, ruler)
  against = F64(voters.count(at => examples[at].label != sample.label)) / F64(voters.size)
  own = examples.filter(example => example.label == sample.label)
  far = own.map(example => apart(sample.value, example.value, ruler)).min()
    else return (against, F64.infinity())
  near = apart(sample.value, examples[voters[0]].value, ruler)
  (against, if far == near { 0.0 } else { far - near })
}

// The textbook threshold, for true doubts that are sorted.
fn is_within(doubt: (F64, F64), doubts: [(F64, F64)], percent: Int) -> Bool {
  place = ((doubts.size + 1) * percent).ceil_div(100)
  place > doubts.size or (place > 0 and doubt <= doubts[place - 1])
}

// Expects the winner, and then each label that's within the threshold, least doubtful first. For a
// confidence for each label, that comes from the label's own calibration examples.
fn expect_offers(
  examples: [Sample],
  held_out: [Sample],
  ruler: Ruler,
  values: [Int],
  percents: [Int],
) {
  is_balanced = each(false, true)
  classifier = Classifier.new(examples, apart(_, _, ruler), is_balanced: is_balanced)
  size = classifier.neighborhood_size
  calibrated = Calibrated.new(classifier, held_out)
  doubts = held_out.map(sample => model_doubt(sample, examples, size, ruler)).sorted()
  known = model_labels(examples + held_out)
  own_doubts = Map.of(
    known,
    label => (
      label,
      held_out
        .filter(sample => sample.label == label)
        .map(sample => model_doubt(sample, examples, size, ruler))
        .sorted(),
    ),
  )

  for percent in percents {
    expect calibrated.always_offered(F64(percent) / 100.0)
      == known
        .map(label => LabelCount { label, count: own_doubts[label].size })
        .filter(own => percent * (own.count + 1) > own.count * 100)
  }

  for value in values {
    prediction = calibrated.predict(value)
    expect prediction.vote == classifier.classify(value)

    winner = model_label(value, examples, size, ruler, is_balanced)
    rivals = known
      .filter(label => label != winner)
      .map(label => (label, model_doubt(Sample { value, label }, examples, size, ruler)))
      .sorted_by(((_, doubt)) => doubt)
    for percent in percents {
      var expected: List<Int> = [winner], expected_for_each: List<Int> = [winner]
      for (label, doubt) in rivals {
        if is_within(doubt, doubts, percent) { expected.push(label) }
        if is_within(doubt, own_doubts[label], percent) { expected_for_each.push(label) }
      }

      expect prediction.labels(F64(percent) / 100.0) == expected
      expect prediction.labels_for_each(F64(percent) / 100.0) == expected_for_each
    }
  }
}

test "the offered labels are those within the textbook threshold, in order" (
  drawn: Drawn,
  held_out: Drawn,
  ruler: Ruler,
  percent: Percent,
) {
  expect_offers(samples(drawn), samples(held_out), ruler, spots_and_beyond, [percent])
}

test "the offered labels are exact with a dozen labels too" (
  drawn: Varied,
  held_out: Varied,
  ruler: Ruler,
  percent: Percent,
) {
  expect_offers(varied_samples(drawn), varied_samples(held_out), ruler, spots_and_beyond, [
    percent,
    100,
  ])
}

// This needs no model and no luck. If any example of a pool is equally likely to be the new one,
// and the rest calibrate, then the chance of a miss is just the share of the pool that's missed.
fn expect_coverage(examples: [Sample], pool: [Sample], ruler: Ruler, percent: Percent) {
  classifier = Classifier.new(examples, apart(_, _, ruler), is_balanced: each(false, true))
  confidence = F64(percent) / 100.0
  var misses = 0, missed_for_each = List<Int>()
  for position, sample in pool {
    held_out = without(pool, position)
    prediction = Calibrated.new(classifier, held_out).predict(sample.value)

    // A label that was never seen can't be offered.
    is_known = (examples + held_out).any(example => example.label == sample.label)
    if not is_known { continue }
    if not prediction.labels(confidence).has(sample.label) { misses += 1 }
    if not prediction.labels_for_each(confidence).has(sample.label) {
      missed_for_each.push(sample.label)
    }
  }

  expect misses * 100 <= pool.size * (100 - percent)
  for label in model_labels(pool) {
    expect missed_for_each.count(missed => missed == label) * 100
      <= pool.count(sample => sample.label == label) * (100 - percent)
  }
}

test "the true label is offered as often as was asked" (
  drawn: Drawn,
  pool: Drawn,
  ruler: Ruler,
  percent: Percent,
) {
  expect_coverage(samples(drawn), samples(pool), ruler, percent)
}

test "the true label is offered as often with a dozen labels" (
  drawn: Varied,
  pool: Varied,
  ruler: Ruler,
  percent: Percent,
) {
  expect_coverage(varied_samples(drawn), varied_samples(pool), ruler, percent)
}

// The next two say which labels are plausible without the model, which shares the package's measure
// of doubt and so would share a mistake in it. `walled` is left out of the first, since a true
// label may be infinitely far there, and then nothing can be ruled out.
test "a label that's far from everything is ruled out, if the calibration set is large enough" (
  drawn: Drawn,
  pool: Drawn,
) {
  remote = Sample { value: 1_000_000, label: 99 }
  examples = samples(drawn) + [remote]
  held_out = samples(pool).filter(sample => examples.any(other => other.label == sample.label))
  ruler = each(Ruler.plain, :uphill, :coarse)
  calibrated = Calibrated.new(Classifier.new(examples, apart(_, _, ruler)), held_out)
  highest = F64(held_out.size) / F64(held_out.size + 1)
  for value in spots_and_beyond {
    expect not calibrated.predict(value).labels(highest).has(remote.label)
  }
}

test "of labels with equal votes, the one with the nearer example is offered first" (
  drawn: Varied,
  ruler: Ruler,
) {
  examples = varied_samples(drawn)
  calibrated = Calibrated.new(Classifier.new(examples, apart(_, _, ruler)), [])
  for value in spots_and_beyond {
    prediction = calibrated.predict(value)
    standings = prediction.labels(1.0)[1..].map(label => {
      votes = prediction.vote.dissenters.count(voter => examples[voter.position].label == label)
      own = examples.filter(example => example.label == label)
      nearest = own.map(example => apart(value, example.value, ruler)).min()
      (-votes, nearest else panic("each label has an example"))
    })

    expect standings == standings.sorted()
  }
}

// No limit, or one that some distance between spots is exactly at.
fn each_limit() -> Limit? { each<Limit?>(none, 0.0, 1.0, 2.0, 3.0, F64.infinity()) }

fn is_beyond(distance: F64, limit: Limit?) -> Bool { limit is some(most) and distance > most }

test "a store with a limit answers from within it, or says that the value is too far" (
  drawn: Drawn,
  ruler: Ruler,
) {
  limit = each_limit()
  store = Condensed.new(samples(drawn), apart(_, _, ruler), limit)
  expect store.limit == limit
  for value in spots_and_beyond[..] + [-1_000_000, 50] {
    at = model_voters(value, store.examples, 1, ruler)[0]
    position = store.positions[at]
    distance = apart(value, store.examples[at].value, ruler)
    if store.examples.all(kept => is_beyond(apart(value, kept.value, ruler), limit)) {
      expect store.classify(value) fails TooFar(far) and far == TooFar { position, distance }
    } else {
      expect store.classify(value) == Vote {
        label: store.examples[at].label,
        supporters: [Neighbor { position, distance }],
        dissenters: [],
      }
    }
  }
}

// The earliest of a value's duplicates that has their most common label. It needs a ruler that
// makes groups.
fn model_winner(value: Int, examples: [Sample], ruler: Ruler) -> Int {
  group = positions_in(examples).filter(at => apart(value, examples[at].value, ruler) == 0.0)
  votes = group.map(at => group.count(other => examples[other].label == examples[at].label))
  group[votes.find(votes.max() else 0) else panic("an example is in its own group")]
}

fn positions_in(examples: [Sample]) -> List<Int> { List.filled_by(examples.size, at => at) }

// The README's rule for any distance. Returns the example whose label each one gets.
fn model_deciders(examples: [Sample], distance: fn(Int, Int) -> F64) -> List<Int> {
  all = positions_in(examples)
  zeros = examples.map(from => all.filter(to => distance(from.value, examples[to].value) == 0.0))
  var waiting = copy all, stayed = List<Int>()
  while not waiting.is_empty() {
    votes = waiting.map(at => zeros[at].count(other => examples[other].label == examples[at].label))
    next = waiting.remove(votes.find(votes.max() else 0) else panic("somebody is waiting"))
    if stayed.all(at => examples[at].label == examples[next].label or not zeros[next].has(at)) {
      stayed.push(next)
    }
  }

  examples.map(example => model_nearest(example.value, stayed, examples, distance))
}

fn model_nearest(
  value: Int,
  among: [Int],
  examples: [Sample],
  distance: fn(Int, Int) -> F64,
) -> Int {
  among.sorted_by(at => (distance(value, examples[at].value), at))[0]
}

test "a condensed store only gets its reported conflicts wrong" (drawn: Drawn, ruler: Ruler) {
  examples = samples(drawn)
  store = Condensed.new(examples, apart(_, _, ruler), each_limit())
  expect store.examples == store.positions.map(position => examples[position])
  deciders = if ruler is :coarse {
    model_deciders(examples, (a, b) => apart(a, b, ruler))
  } else {
    examples.map(example => model_winner(example.value, examples, ruler))
  }

  expect store.conflicts.map(conflict => conflict.position).is_sorted()
  for position, example in examples {
    answer = store.classify(example.value).label
    decider = deciders[position]
    expect answer == examples[decider].label

    reported = store.conflicts.filter(conflict => conflict.position == position)
    expect reported.map(conflict => conflict.other)
      == if answer == example.label { [] } else { [decider] }
    expect apart(example.value, examples[decider].value, ruler) == 0.0

    kept = model_voters(example.value, store.examples, 1, ruler)[0]
    expect store.classify(example.value).supporters.map(voter => voter.position)
      == [store.positions[kept]]
  }
}

test "a store gives large groups of duplicates their majority's label" {
  examples =
    noisy_samples(250, 3, seed: 3).map(sample => Sample { ..sample, value: sample.value / 50 })
  store = Condensed.new(examples, apart(_, _, :plain))
  var conflicts = List<Conflict>()
  for position, example in examples {
    other = model_winner(example.value, examples, :plain)
    expect store.classify(example.value).label == examples[other].label
    if examples[other].label != example.label { conflicts.push(Conflict { position, other }) }
  }

  expect store.conflicts == conflicts
}

// Any distances at all among four spots. They may be zero one way only, or in a chain, or above
// zero from a spot to itself.
type Corner = Int where 0 <= it <= 3
type Step = Int where 0 <= it <= 2
type Crowded = List<(Corner, Label)> where 1 <= it.size <= 10

fn look_up(from: Int, to: Int, steps: [Step; 16]) -> F64 { F64(steps[from * 4 + to]) }

test "a store keeps its promise under any distance, by the README's rule" (
  drawn: Crowded,
  steps: [Step; 16],
) {
  examples = drawn.map(((value, label)) => Sample { value, label })
  deciders = model_deciders(examples, (a, b) => look_up(a, b, steps))
  losers = positions_in(examples).filter(at => examples[deciders[at]].label != examples[at].label)
  limit = each_limit()
  stranded = positions_in(examples).first_where(at => {
    away = look_up(examples[at].value, examples[deciders[at]].value, steps)
    (losers.has(at) and away > 0.0) or is_beyond(away, limit)
  })

  if stranded is some(position) {
    expect Condensed.new(examples, look_up(_, _, steps), limit) fails ApartFromItself(e)
      and e.position == position
    expect look_up(examples[position].value, examples[position].value, steps) > 0.0
    return
  }

  store = Condensed.new(examples, look_up(_, _, steps), limit)
  expect store.conflicts == losers.map(position => Conflict { position, other: deciders[position] })
  expect store.positions == model_kept(examples, deciders, (a, b) => look_up(a, b, steps), limit)
  for position, example in examples {
    expect store.classify(example.value).label == examples[deciders[position]].label
  }
}

// Hart's rule, which adds an example's decider wherever the store doesn't give it that one's label,
// or would call it too far.
fn model_kept(
  examples: [Sample],
  deciders: [Int],
  distance: fn(Int, Int) -> F64,
  limit: Limit?,
) -> List<Int> {
  var kept = List<Int>()
  loop {
    before = kept.size
    for position, example in examples {
      if not kept.is_empty() {
        answer = examples[model_nearest(example.value, kept, examples, distance)]
        is_too_far = is_beyond(distance(example.value, answer.value), limit)
        if answer.label == examples[deciders[position]].label and not is_too_far { continue }
      }

      kept.push(deciders[position])
    }

    if kept.size == before { return kept.sorted() }
  }
}

test "with no conflicts, the examples that are kept are those of Hart's rule" (
  drawn: Drawn,
  ruler: Ruler,
) {
  var examples = List<Sample>()
  for sample in samples(drawn) {
    twins = examples.filter(other => apart(sample.value, other.value, ruler) == 0.0)
    if twins.all(twin => twin.label == sample.label) { examples.push(sample) }
  }

  limit = each_limit()
  store = Condensed.new(examples, apart(_, _, ruler), limit)
  nearest = examples.map(example => model_voters(example.value, examples, 1, ruler)[0])
  expect store.positions == model_kept(examples, nearest, (a, b) => apart(a, b, ruler), limit)
    and store.conflicts.is_empty()
}

test "with conflicts too, the examples that are kept are the model's" (
  drawn: Varied,
  ruler: Ruler,
) {
  examples = varied_samples(drawn)
  deciders = model_deciders(examples, (a, b) => apart(a, b, ruler))
  limit = each_limit()
  expect Condensed.new(examples, apart(_, _, ruler), limit).positions
    == model_kept(examples, deciders, (a, b) => apart(a, b, ruler), limit)
}

// Even values are one lane, and odd ones are another beside it.
fn across_lanes(a: Int, b: Int) -> F64 { (F64(a - b) / 2.0).hypot(F64(a % 2 - b % 2)) }

test "the examples that are kept are the model's when that takes many passes" {
  examples = List
    .filled_by(60, value => Sample { value, label: value % 2 })
    .sorted_by(sample => sample.label)
  limit = each_limit()
  expect Condensed.new(examples, across_lanes, limit).positions
    == model_kept(examples, positions_in(examples), across_lanes, limit)
}

fn bad_between(a: Int, b: Int, from: Int, to: Int) -> F64 {
  if a == from and b == to { -2.5 } else { apart(a, b, :plain) }
}

test "one bad distance anywhere is refused, and the failure says where" {
  // Each value is its position, and the labels alternate so that condensing keeps them all.
  examples = List.filled_by(12, value => Sample { value, label: value % 2 })
  held_out = examples.map(example => Sample { ..example, value: example.value + 100 })
  from = Size(each(0..12))
  to = Size(each(0..12))
  between = InvalidDistance { from, to, measured: -2.5 }
  expect Classifier.new(examples, bad_between(_, _, from, to)) fails InvalidDistance(e)
    and e == between
  expect Condensed.new(examples, bad_between(_, _, from, to)) fails InvalidDistance(e)
    and e == between

  classifier = Classifier.new(examples, bad_between(_, _, from + 100, to))
  expect Calibrated.new(classifier, held_out) fails InvalidDistance(e) and e == between

  from_new = InvalidDistance { ..between, from: none }
  store = Condensed.new(examples, bad_between(_, _, from + 100, to), each_limit())
  expect classifier.classify(from + 100) fails InvalidDistance(e) and e == from_new
  expect Calibrated.new(classifier, []).predict(from + 100) fails InvalidDistance(e)
    and e == from_new
  expect store.classify(from + 100) fails InvalidDistance(e) and e == from_new
}

// Generated lists are too short for a large neighborhood, so the tests below are at the real size.
// The line has a stretch for each label, but most labels are random, so it takes many voters to
// find the right one.
fn noisy_samples(count: Size, labels: Size, seed: u64) -> List<Sample> {
  var rng = random.new(seed)
  List.filled_by(count, _ => {
    value = rng.below(1000)
    Sample { value, label: if rng.chance(0.3) { value * labels / 1000 } else { rng.below(labels) } }
  })
}

fn crowd() -> List<Sample> {
  examples = noisy_samples(250, 2, seed: 2)
  expect Classifier.new(examples, apart(_, _, :plain)).neighborhood_size >= 50
  examples
}

const along_the_line = [-40, 0, 137, 333, 480, 499, 500, 520, 777, 999, 1500]

test "large neighborhoods are scored as the model does" {
  examples = crowd()
  classifier = Classifier.new(examples, apart(_, _, :plain))
  correct = classifier.trials.map(trial => trial.correct)
  expect correct.size == 249
  expect classifier.neighborhood_size == 1 + (correct.find(correct.max() else 0) else 0)
  for size in [12, classifier.neighborhood_size, 249] {
    expect correct[size - 1]
      == 250 - model_mistakes(examples, size, :plain, is_balanced: false).size
    expect_average(classifier.trials[size - 1], examples, :plain, is_balanced: false)
  }
}

test "a large neighborhood votes as the model does" {
  expect_votes(crowd(), :plain, each(false, true), along_the_line)
}

test "a large neighborhood finds the model's suspects" {
  expect_suspects(crowd(), :plain, is_balanced: each(false, true))
}

test "a large neighborhood gets the model's report" {
  expect_report(crowd(), :plain, is_balanced: each(false, true))
}

test "a large neighborhood offers the model's labels, of two or of forty" {
  percents = List.filled_by(101, percent => percent)
  expect_offers(crowd(), noisy_samples(150, 2, seed: 100), :plain, along_the_line, percents)
  expect_offers(
    noisy_samples(250, 40, seed: 101),
    noisy_samples(150, 40, seed: 102),
    :plain,
    along_the_line,
    percents,
  )
}
