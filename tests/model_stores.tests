// Compares condensed stores with the model's.
import nearvote { ApartFromItself, Condensed, Conflict, Neighbor, TooFar, Vote }
import ../helpers { positions }
import ./model { is_beyond, model_deciders, model_kept, model_voters, model_winner, positions_in }
import ./samples {
  CommonLabel, Drawn, Ruler, Sample, Varied, apart, each_limit, noisy_samples, samples,
  spots_and_beyond, varied_samples,
}

test "a store with a limit answers from within it, or says that the value is too far" (
  drawn: Drawn,
  ruler: Ruler,
) {
  limit = each_limit()
  store = Condensed.new(samples(drawn), apart(_, _, ruler), limit)
  expect store.limit == limit
  for value in spots_and_beyond[..] + [-1_000_000, 50] {
    at = model_voters(value, store.examples, 1, ruler)[0]
    position = store.positions[at]
    distance = apart(value, store.examples[at].value, ruler)
    if store.examples.all(kept => is_beyond(apart(value, kept.value, ruler), limit)) {
      expect store.classify(value) fails TooFar(far) and far == TooFar { position, distance }
    } else {
      expect store.classify(value) == Vote {
        label: store.examples[at].label,
        supporters: [Neighbor { position, distance }],
        dissenters: [],
      }
    }
  }
}

test "a condensed store only gets its reported conflicts wrong" (drawn: Drawn, ruler: Ruler) {
  examples = samples(drawn)
  store = Condensed.new(examples, apart(_, _, ruler), each_limit())
  expect store.examples == store.positions.map(position => examples[position])
  deciders = if ruler is :coarse {
    model_deciders(examples, (a, b) => apart(a, b, ruler))
  } else {
    examples.map(example => model_winner(example.value, examples, ruler))
  }

  expect store.conflicts.map(conflict => conflict.position).is_sorted()
  for position, example in examples {
    answer = store.classify(example.value).label
    decider = deciders[position]
    expect answer == examples[decider].label

    reported = store.conflicts.filter(conflict => conflict.position == position)
    expect reported.map(conflict => conflict.other)
      == if answer == example.label { [] } else { [decider] }
    expect apart(example.value, examples[decider].value, ruler) == 0.0

    kept = model_voters(example.value, store.examples, 1, ruler)[0]
    expect positions(store.classify(example.value).supporters) == [store.positions[kept]]
  }
}

test "a store gives large groups of duplicates their majority's label" {
  examples =
    noisy_samples(250, 3, seed: 3).map(sample => Sample { ..sample, value: sample.value / 50 })
  store = Condensed.new(examples, apart(_, _, :plain))
  var conflicts = List<Conflict>()
  for position, example in examples {
    other = model_winner(example.value, examples, :plain)
    expect store.classify(example.value).label == examples[other].label
    if examples[other].label != example.label { conflicts.push(Conflict { position, other }) }
  }

  expect store.conflicts == conflicts
}

// Any distances at all among four spots. They may be zero one way only, or in a chain, or above
// zero from a spot to itself.
type Corner = Int where 0 <= it <= 3
type Step = Int where 0 <= it <= 2
type Crowded = List<(Corner, CommonLabel)> where 1 <= it.size <= 10

fn look_up(from: Int, to: Int, steps: [Step; 16]) -> F64 { F64(steps[from * 4 + to]) }

test "a store keeps its promise under any distance, by the README's rule" (
  drawn: Crowded,
  steps: [Step; 16],
) {
  examples = drawn.map(((value, label)) => Sample { value, label })
  deciders = model_deciders(examples, (a, b) => look_up(a, b, steps))
  losers = positions_in(examples).filter(at => examples[deciders[at]].label != examples[at].label)
  limit = each_limit()
  stranded = positions_in(examples).first_where(at => {
    away = look_up(examples[at].value, examples[deciders[at]].value, steps)
    (losers.has(at) and away > 0.0) or is_beyond(away, limit)
  })

  if stranded is some(position) {
    expect Condensed.new(examples, look_up(_, _, steps), limit) fails ApartFromItself(e)
      and e.position == position
    expect look_up(examples[position].value, examples[position].value, steps) > 0.0
    return
  }

  store = Condensed.new(examples, look_up(_, _, steps), limit)
  expect store.conflicts == losers.map(position => Conflict { position, other: deciders[position] })
  expect store.positions == model_kept(examples, deciders, (a, b) => look_up(a, b, steps), limit)
  for position, example in examples {
    expect store.classify(example.value).label == examples[deciders[position]].label
  }
}

test "with no conflicts, the examples that are kept are those of Hart's rule" (
  drawn: Drawn,
  ruler: Ruler,
) {
  var examples = List<Sample>()
  for sample in samples(drawn) {
    twins = examples.filter(other => apart(sample.value, other.value, ruler) == 0.0)
    if twins.all(twin => twin.label == sample.label) { examples.push(sample) }
  }

  limit = each_limit()
  store = Condensed.new(examples, apart(_, _, ruler), limit)
  nearest = examples.map(example => model_voters(example.value, examples, 1, ruler)[0])
  expect store.positions == model_kept(examples, nearest, (a, b) => apart(a, b, ruler), limit)
    and store.conflicts.is_empty()
}

test "with conflicts too, the examples that are kept are the model's" (
  drawn: Varied,
  ruler: Ruler,
) {
  examples = varied_samples(drawn)
  deciders = model_deciders(examples, (a, b) => apart(a, b, ruler))
  limit = each_limit()
  expect Condensed.new(examples, apart(_, _, ruler), limit).positions
    == model_kept(examples, deciders, (a, b) => apart(a, b, ruler), limit)
}

// Even values are one lane, and odd ones are another beside it.
fn across_lanes(a: Int, b: Int) -> F64 { (F64(a - b) / 2.0).hypot(F64(a % 2 - b % 2)) }

test "the examples that are kept are the model's when that takes many passes" {
  examples = List
    .filled_by(60, value => Sample { value, label: value % 2 })
    .sorted_by(sample => sample.label)
  limit = each_limit()
  expect Condensed.new(examples, across_lanes, limit).positions
    == model_kept(examples, positions_in(examples), across_lanes, limit)
}
