// A slow, plain model of the package, which calls none of its code and only borrows its records.
// The model_*.tests files compare the two.
import nearvote { LabelCount, LabelReport, Limit, Neighbor, Suspect, Vote }
import ./samples { Ruler, Sample, apart }

// Helpers that the whole model uses.

pub fn model_labels(examples: [Sample]) -> List<Int> {
  var labels = List<Int>()
  for example in examples { _ = labels.push_unique(example.label) }
  labels
}

pub fn positions_in(examples: [Sample]) -> List<Int> { List.filled_by(examples.size, at => at) }

pub fn without(examples: [Sample], position: Int) -> List<Sample> {
  var others = copy examples
  _ = others.remove(position)
  others
}

// A vote.

// An example votes if fewer than `size` examples are strictly nearer, but not from
// infinitely far if any other is nearer than that. Returns their positions.
pub fn model_voters(value: Int, examples: [Sample], size: Int, ruler: Ruler) -> List<Int> {
  away = examples.map(example => apart(value, example.value, ruler))
  List
    .filled_by(examples.size, position => position)
    .filter(position => away.count(other => other < away[position]) < size)
    .filter(position => away[position] < F64.infinity() or away.min() == F64.infinity())
    .sorted_by(position => away[position])
}

// Equal fractions of small numbers divide to the same float, and unequal ones don't.
pub fn model_label(
  value: Int,
  examples: [Sample],
  size: Int,
  ruler: Ruler,
  is_balanced: Bool,
) -> Int {
  ballots = model_voters(value, examples, size, ruler).map(position => examples[position].label)
  weights = ballots.map(label => {
    votes = F64(ballots.count(ballot => ballot == label))
    if is_balanced {
      votes / F64(examples.count(example => example.label == label))
    } else {
      votes
    }
  })

  ballots[weights.find(weights.max() else 0.0) else panic("somebody votes")]
}

// The vote that the model holds on a value. An example that's left out is really removed, so the
// positions of those after it have to be moved back up.
pub fn model_vote(
  value: Int,
  all: [Sample],
  size: Int,
  ruler: Ruler,
  is_balanced: Bool,
  left_out: Int? = none,
) -> Vote<Int> {
  examples = if left_out is some(position) { without(all, position) } else { copy all }
  label = model_label(value, examples, size, ruler, is_balanced)
  voters = model_voters(value, examples, size, ruler)
    .map(at => at + Int(left_out is some(removed) and at >= removed))
    .map(position => Neighbor { position, distance: apart(value, all[position].value, ruler) })
  Vote {
    label,
    supporters: voters.filter(voter => all[voter.position].label == label),
    dissenters: voters.filter(voter => all[voter.position].label != label),
  }
}

// Leaving each example out.

// The positions of the examples that get another label once they're really removed from the list.
pub fn model_mistakes(examples: [Sample], size: Int, ruler: Ruler, is_balanced: Bool) -> List<Int> {
  if examples.size == 1 { return [] }
  List.filled_by(examples.size, position => position).filter(position => {
    example = examples[position]
    model_label(example.value, without(examples, position), size, ruler, is_balanced)
      != example.label
  })
}

pub fn model_average(examples: [Sample], size: Int, ruler: Ruler, is_balanced: Bool) -> F64 {
  mistakes = model_mistakes(examples, size, ruler, is_balanced)
  labels = model_labels(examples)
  var total = 0.0
  for label in labels {
    count = examples.count(example => example.label == label)
    total += F64(count - mistakes.count(at => examples[at].label == label)) / F64(count)
  }

  total / F64(labels.size)
}

// The clearest comes first.
pub fn model_suspects(
  examples: [Sample],
  size: Int,
  ruler: Ruler,
  is_balanced: Bool,
) -> List<Suspect<Int>> {
  model_mistakes(examples, size, ruler, is_balanced)
    .map(position => Suspect {
      position,
      vote: model_vote(
        examples[position].value,
        examples,
        size,
        ruler,
        is_balanced,
        left_out: position,
      ),
    })
    .sorted_by(suspect => {
      against = suspect.vote.dissenters.size
      F64(against) / F64(against + suspect.vote.supporters.size)
    })
}

pub fn model_report(
  examples: [Sample],
  size: Int,
  ruler: Ruler,
  is_balanced: Bool,
) -> List<LabelReport<Int>> {
  if examples.size == 1 { return [] }

  outcomes = positions_in(examples).map(at => {
    given = model_label(examples[at].value, without(examples, at), size, ruler, is_balanced)
    (examples[at].label, given)
  })

  labels = model_labels(examples)
  labels.map(label => LabelReport {
    label,
    count: examples.count(example => example.label == label),
    correct: outcomes.count(outcome => outcome == (label, label)),
    misses: labels
      .map(other => LabelCount {
        label: other,
        count: outcomes.count(outcome => outcome == (label, other)),
      })
      .filter(miss => miss.label != label and miss.count > 0),
  })
}

// The offered labels.

// The share of the voters against a label, and then how much farther its nearest example is.
pub type Doubt = (F64, F64)

fn model_doubt(sample: Sample, examples: [Sample], size: Int, ruler: Ruler) -> Doubt {
  voters = model_voters(sample.value, examples, size, ruler)
  against = F64(voters.count(at => examples[at].label != sample.label)) / F64(voters.size)
  own = examples.filter(example => example.label == sample.label)
  far = own.map(example => apart(sample.value, example.value, ruler)).min()
    else return (against, F64.infinity())
  near = apart(sample.value, examples[voters[0]].value, ruler)
  (against, if far == near { 0.0 } else { far - near })
}

// The doubts of some calibration examples' own labels, sorted.
pub fn model_true_doubts(
  held_out: [Sample],
  examples: [Sample],
  size: Int,
  ruler: Ruler,
) -> List<Doubt> {
  held_out.map(sample => model_doubt(sample, examples, size, ruler)).sorted()
}

// The labels that lost the vote on a value, least doubtful first.
pub fn model_rivals(
  value: Int,
  losers: [Int],
  examples: [Sample],
  size: Int,
  ruler: Ruler,
) -> List<(Int, Doubt)> {
  losers
    .map(label => (label, model_doubt(Sample { value, label }, examples, size, ruler)))
    .sorted_by(((_, doubt)) => doubt)
}

// A rival is offered if it's within the textbook threshold, for true doubts that are sorted.
pub fn is_within(doubt: Doubt, doubts: [Doubt], percent: Int) -> Bool {
  place = ((doubts.size + 1) * percent).ceil_div(100)
  place > doubts.size or (place > 0 and doubt <= doubts[place - 1])
}

// A label with this many calibration examples is always offered at a confidence for each label.
pub fn is_too_few(count: Int, percent: Int) -> Bool { percent * (count + 1) > count * 100 }

// A store.

fn model_nearest(
  value: Int,
  among: [Int],
  examples: [Sample],
  distance: fn(Int, Int) -> F64,
) -> Int {
  among.sorted_by(at => (distance(value, examples[at].value), at))[0]
}

pub fn is_beyond(distance: F64, limit: Limit?) -> Bool { limit is some(most) and distance > most }

// The earliest of a value's duplicates that has their most common label. It needs a ruler that
// makes groups.
pub fn model_winner(value: Int, examples: [Sample], ruler: Ruler) -> Int {
  group = positions_in(examples).filter(at => apart(value, examples[at].value, ruler) == 0.0)
  votes = group.map(at => group.count(other => examples[other].label == examples[at].label))
  group[votes.find(votes.max() else 0) else panic("an example is in its own group")]
}

// The README's rule for any distance. Returns the example whose label each one gets.
pub fn model_deciders(examples: [Sample], distance: fn(Int, Int) -> F64) -> List<Int> {
  all = positions_in(examples)
  zeros = examples.map(from => all.filter(to => distance(from.value, examples[to].value) == 0.0))
  var waiting = copy all, stayed = List<Int>()
  while not waiting.is_empty() {
    votes = waiting.map(at => zeros[at].count(other => examples[other].label == examples[at].label))
    next = waiting.remove(votes.find(votes.max() else 0) else panic("somebody is waiting"))
    if stayed.all(at => examples[at].label == examples[next].label or not zeros[next].has(at)) {
      stayed.push(next)
    }
  }

  examples.map(example => model_nearest(example.value, stayed, examples, distance))
}

// Hart's rule, which adds an example's decider wherever the store doesn't give it that one's label,
// or would call it too far.
pub fn model_kept(
  examples: [Sample],
  deciders: [Int],
  distance: fn(Int, Int) -> F64,
  limit: Limit?,
) -> List<Int> {
  var kept = List<Int>()
  loop {
    before = kept.size
    for position, example in examples {
      if not kept.is_empty() {
        answer = examples[model_nearest(example.value, kept, examples, distance)]
        is_too_far = is_beyond(distance(example.value, answer.value), limit)
        if answer.label == examples[deciders[position]].label and not is_too_far { continue }
      }

      kept.push(deciders[position])
    }

    if kept.size == before { return kept.sorted() }
  }
}
