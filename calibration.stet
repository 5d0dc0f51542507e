// Offers a set of plausible labels, by split conformal prediction.
//
// Each label gets a measure of how doubtful it is for a value. The calibration set shows how
// doubtful true labels turn out to be, and a label is offered unless it's more doubtful than the
// wanted share of those. For a confidence that holds for each label, only its own examples count.

part proofs/calibration

import ./classifier { Classifier }
import ./neighbors { Example, InvalidDistance, Neighbor }
import ./poll { Poll, vote_is_outcome, voters_are_counted }
import ./reporting { LabelCount }
import ./voting { Vote, hold_vote, voter_count }

// How often the true label should be among those that are offered, such as 0.9.
pub type Confidence = F64 where 0.0 <= it <= 1.0

// The vote on a value, and how plausible each of the other labels is.
pub type Prediction<L: Owned + Copy> {
  pub readonly vote: Vote<L>,
  internal readonly rivals: List<Rival<L>>,
}

// A confidence holds either over all values together, or among the values of each label.
internal type ConfidenceKind = overall | for_each

// A label that lost the vote. It's offered at any confidence above `level`, and at any confidence
// for each label above `own_level`.
internal data Rival<L> { label: L, level: F64, own_level: F64 }

internal fn Rival.level_for(self, kind: ConfidenceKind) -> F64 {
  match kind {
    :overall => @level
    :for_each => @own_level
  }
}

// Returns the plausible labels, starting with the vote's winner and then the least doubtful. With
// n calibration examples, a confidence above n / (n + 1) can't rule any out.
pub fn Prediction.labels(self, confidence: Confidence) -> List<L> {
  claim @is_offer(result, :overall, confidence)

  @offer(:overall, confidence)
}

// Like `labels`, but the confidence holds for each label separately, however rare it is. A label
// with m calibration examples can't be ruled out at a confidence above m / (m + 1).
pub fn Prediction.labels_for_each(self, confidence: Confidence) -> List<L> {
  claim @is_offer(result, :for_each, confidence)

  @offer(:for_each, confidence)
}

// This is inline so that the kind isn't tested again for each rival.
inline fn Prediction.offer(self, kind: ConfidenceKind, confidence: Confidence) -> List<L> {
  claim @is_offer(result, kind, confidence)

  var labels: List<L> = [copy @vote.label]
  labels.append(
    @rivals.filter(rival => rival.level_for(kind) < confidence).map(rival => rival.label)
  )
  labels
}

// `against` is the share of the voters that didn't vote for a label. That alone is too coarse, as
// a small neighborhood gives most labels no votes, and they'd be offered all together or not at
// all. So ties go by `remoteness`: how much farther the label's nearest example is than the nearest
// of any label. It isn't a ratio, since the nearest is at zero whenever a value matches an example.
internal type Doubt { against: F64, remoteness: F64 }

pub Doubt is Ordered

// `labels` has those of both the examples and the calibration set. `true_doubts` is sorted, and
// so is each label's part of it in `doubts_by_label`.
pub type Calibrated<T: Owned + Copy, L: Owned + Copy + Key> {
  pub readonly classifier: Classifier<T, L>,
  labels: List<L>,
  internal readonly true_doubts: List<Doubt>,
  internal readonly doubts_by_label: Map<L, List<Doubt>>,
}
  claim is_ascending(@true_doubts)
  claim @labels.all_distinct(label => label)
  claim every _, doubts in @doubts_by_label { is_ascending(doubts) }

// Calibrates a classifier on examples that it wasn't trained on. They have to be a fair sample of
// the values to come, so don't weed out the hard ones. They never vote.
pub fn Calibrated.new(
  take classifier: Classifier<T, L>,
  held_out: [Example<T, L>],
) -> Calibrated<T, L> fails InvalidDistance {
  claim succeeds
    == every example in held_out { (old classifier).poll(example.value).is_measurable() }
  claim if succeeds { identical(result.classifier, old classifier) }
  claim if succeeds {
    every label: L {
      result.labels.has(label)
        == (is_among(label, (old classifier).examples) or is_among(label, held_out))
    }
  }

  claim if succeeds {
    is_permutation(
      result.true_doubts,
      held_out.map(example => doubt_in((old classifier).poll(example.value), example.label)),
    )
  }

  claim if succeeds {
    every label: L {
      is_permutation(
        group_in(result.doubts_by_label, label),
        held_out
          .filter(example => example.label == label)
          .map(example => doubt_in((old classifier).poll(example.value), example.label)),
      )
    }
  }

  var labels = Set.of(classifier.examples.map(example => example.label))
  var true_doubts = List<Doubt>()
  for position, example in held_out {
    invariant every label: L {
      labels.has(label)
        == (is_among(label, classifier.examples) or is_among(label, held_out[..position]))
    }

    invariant every done in 0..position { classifier.poll(held_out[done].value).is_measurable() }
    invariant every doubt in true_doubts { doubt.is_comparable() }
    invariant true_doubts.size == position and every done, doubt in true_doubts {
      identical(doubt, doubt_in(classifier.poll(held_out[done].value), held_out[done].label))
    }

    labels.add(example.label)
    ranking = classifier.ranking(example.value, from: position)
    true_doubts.push(doubt_of(example.label, ranking, classifier))
  }

  prove identical(
    true_doubts,
    held_out.map(example => doubt_in(classifier.poll(example.value), example.label)),
  )
  doubts_by_label = split_by_label(true_doubts, held_out)
  prove every label: L {
    identical(
      part_for(label, true_doubts, held_out),
      held_out
        .filter(example => example.label == label)
        .map(example => doubt_in(classifier.poll(example.value), example.label)),
    )
  } by {
    part_is_filter(
      label,
      true_doubts,
      held_out,
      example => doubt_in(classifier.poll(example.value), example.label),
    )
  }

  true_doubts.sort()
  Calibrated { classifier, labels: labels.keys(), true_doubts, doubts_by_label }
}

// Takes a doubt for each example, and returns each label's doubts, sorted.
fn split_by_label<T, L: Owned + Copy + Key>(
  doubts: [Doubt],
  examples: [Example<T, L>],
) -> Map<L, List<Doubt>> {
  require doubts.size == examples.size
  proved require every doubt in doubts { doubt.is_comparable() }

  claim every _, group in result { is_ascending(group) }
  claim every label: L {
    is_permutation(group_in(result, label), part_for(label, doubts, examples))
  }

  var groups = Map<L, List<Doubt>>()
  for position, example in examples {
    invariant every label: L {
      identical(group_in(groups, label), part_for(label, doubts, examples[..position]))
    }

    invariant every _, group in groups {
      every doubt in group { doubt.is_comparable() }
    }

    groups.get_or_insert(example.label, []).push(doubts[position])
  }

  spec unsorted = groups
  for _, edit group in groups {
    invariant every label: L {
      is_permutation(group_in(groups, label), group_in(unsorted, label))
    }

    invariant every label, other in groups {
      (every doubt in other { doubt.is_comparable() }) and (_rest.has(label) or is_ascending(other))
    }

    group.sort()
  }

  groups
}

// The sorted doubts of the calibration examples that have this label.
fn Calibrated.own_doubts(self, label: L) -> [Doubt] {
  claim identical(result, group_in(@doubts_by_label, label)) and is_ascending(result)

  if @doubts_by_label.get(label) is some(doubts) { doubts[..] } else { [] }
}

// Votes on a value, and weighs each label that lost against the calibration set.
pub fn Calibrated.predict(self, value: T) -> Prediction<L> fails InvalidDistance {
  claim succeeds == @classifier.poll(value).is_measurable()
  claim if succeeds { @classifier.poll(value).is_outcome(result.vote) }

  // Every other label is a rival, at the level that the calibration set gives it.
  claim if succeeds {
    every label: L {
      result.rivals.count(rival => rival.label == label)
        == Int(@labels.has(label) and label != result.vote.label)
    }
  }

  claim if succeeds {
    every rival in result.rivals {
      identical(
        rival.level,
        share_below(doubt_in(@classifier.poll(value), rival.label), @true_doubts),
      )
        and identical(
          rival.own_level,
          share_below(
            doubt_in(@classifier.poll(value), rival.label),
            group_in(@doubts_by_label, rival.label),
          ),
        )
    }
  }

  claim if succeeds {
    result.rivals.sorted(
      (a, b) => doubt_in(@classifier.poll(value), a.label)
        < doubt_in(@classifier.poll(value), b.label)
    )
  }

  ranking = @classifier.ranking(value)
  vote =
    hold_vote(ranking, @classifier.neighborhood_size, @classifier.examples, @classifier.is_balanced)
  losers = @labels.filter(label => label != vote.label)
  doubted = losers.map(label => (label, doubt_of(label, ranking, @classifier)))
  spec unordered = doubted
  ordered = doubted.sorted_by(((_, doubt)) => doubt)
  rivals = ordered.map(((label, doubt)) => Rival {
    label,
    level: level_of(doubt, @true_doubts),
    own_level: level_of(doubt, @own_doubts(label)),
  })

  spec poll = @classifier.poll(value)
  proof {
    vote_is_outcome(poll, ranking, @classifier.examples, vote)

    // Each label keeps its own doubt through the sort.
    prove every (label, doubt) in unordered {
      identical(doubt, doubt_in(poll, label)) and doubt.is_comparable()
    }

    prove every (label, doubt) in ordered {
      identical(doubt, doubt_in(poll, label)) and doubt.is_comparable()
    }

    prove ordered.sorted((a, b) => a.1 < b.1)
    prove every at, rival in rivals {
      identical(doubt_in(poll, rival.label), ordered[at].1)
        and identical(rival.level, share_below(ordered[at].1, @true_doubts))
        and identical(
          rival.own_level,
          share_below(ordered[at].1, group_in(@doubts_by_label, rival.label)),
        )
    }

    // No step loses or repeats a label.
    prove every label: L {
      @labels.count(other => other == label) == Int(@labels.has(label))
    }

    prove every label: L {
      losers.count(other => other == label) == Int(@labels.has(label) and label != vote.label)
    }

    prove every label: L {
      unordered.count(pair => pair.0 == label) == losers.count(other => other == label)
    }

    prove every label: L {
      ordered.count(pair => pair.0 == label) == unordered.count(pair => pair.0 == label)
    }

    prove every label: L {
      ordered.count(pair => pair.0 == label) == rivals.count(rival => rival.label == label)
    }
  }

  Prediction { vote, rivals }
}

// Returns the labels that have too few calibration examples for `labels_for_each` ever to rule them
// out at this confidence, each with the number that it has. They're in order of first appearance,
// in the classifier's examples and then in the calibration set.
pub fn Calibrated.always_offered(self, confidence: Confidence) -> List<LabelCount<L>> {
  claim every listed in result {
    listed.count == group_in(@doubts_by_label, listed.label).size
  }

  claim result.all_distinct(listed => listed.label)
  claim every label: L {
    result.any(listed => listed.label == label)
      == (@labels.has(label) and is_too_few(group_in(@doubts_by_label, label).size, confidence))
  }

  @labels
    .map(label => LabelCount { label, count: @own_doubts(label).size })
    .filter(known => F64(known.count) / F64(known.count + 1) < confidence)
}

// The share of the true labels that were less doubtful, where the new value counts as one more.
// Dividing here, and not multiplying the confidence, makes 7 in 100 exactly equal to 0.07.
fn level_of(doubt: Doubt, true_doubts: [Doubt]) -> F64 {
  proved require is_ascending(true_doubts)

  claim identical(result, share_below(doubt, true_doubts))

  F64(true_doubts.partition_point(known => known < doubt)) / F64(true_doubts.size + 1)
}

fn doubt_of<T: Owned + Copy, L: Owned + Copy + Key>(
  label: L,
  ranking: [Neighbor],
  classifier: Classifier<T, L>,
) -> Doubt {
  claim every value: T {
    if classifier.poll(value).is_ranked(ranking) {
      identical(result, doubt_in(classifier.poll(value), label)) and result.is_comparable()
    }
  } by {
    voters_are_counted(classifier.poll(value), ranking, classifier.examples, label)
    nearest_are_first(classifier.poll(value), ranking, label)
  }

  examples = classifier.examples
  voters = ranking[..voter_count(ranking, classifier.neighborhood_size)]
  against = F64(voters.count(voter => examples[voter.position].label != label)) / F64(voters.size)

  // A label that only the calibration set has is as doubtful as can be.
  closest = ranking.first_where(neighbor => examples[neighbor.position].label == label)
    else return Doubt { against, remoteness: F64.infinity() }
  Doubt { against, remoteness: farther_by(closest.distance, ranking[0].distance) }
}

// Subtracting one infinity from another would give a NaN.
fn farther_by(far: F64, near: F64) -> F64 {
  claim if far >= near { result >= 0.0 }

  // The sign of a zero makes no difference.
  claim every a: F64, b: F64 {
    if a == far and b == near and a != b { identical(result, a - b) }
  }

  if far == near { 0.0 } else { far - near }
}

// The claims above are written in terms of these definitions.

// The labels are the winner, and then each rival whose level is below the confidence.
spec fn Prediction.is_offer(self, labels: [L], kind: ConfidenceKind, confidence: F64) -> Bool {
  identical(labels.first(), some(@vote.label))
    and identical(
      labels[1..],
      @rivals.filter(rival => rival.level_for(kind) < confidence).map(rival => rival.label),
    )
}

// How doubtful a label is in a poll, worked out with no ranking.
internal spec fn doubt_in<L: Equal>(poll: Poll<L>, label: L) -> Doubt {
  Doubt { against: share_against(poll, label), remoteness: remoteness_in(poll, label) }
}

spec fn share_against<L: Equal>(poll: Poll<L>, label: L) -> F64 {
  F64(poll.turnout() - poll.votes_for(label)) / F64(poll.turnout())
}

spec fn remoteness_in<L: Equal>(poll: Poll<L>, label: L) -> F64 {
  own = poll.candidates().filter(position => poll.has_label(position, label))
  far = poll.least_distance(own) else return F64.infinity()
  near = poll.least_distance(poll.candidates()) else far
  if far == near { 0.0 } else { far - near }
}

internal spec fn share_below(doubt: Doubt, true_doubts: [Doubt]) -> F64 {
  F64(true_doubts.count(known => known < doubt)) / F64(true_doubts.size + 1)
}

// The confidence is above m / (m + 1).
internal spec fn is_too_few(m: Size, confidence: F64) -> Bool { F64(m) / F64(m + 1) < confidence }

internal spec fn group_in<L: Key>(groups: Map<L, List<Doubt>>, label: L) -> [Doubt] {
  if groups.get(label) is some(group) { group[..] } else { [] }
}

// Takes a doubt for each example, and returns those of the examples that have this label.
spec fn part_for<T, L: Equal>(label: L, doubts: [Doubt], examples: [Example<T, L>]) -> [Doubt] {
  last = examples.size - 1
  if last < 0 or last >= doubts.size { return [] }
  before = part_for(label, doubts, examples[..last])
  if examples[last].label == label { before + [doubts[last]] } else { before }
}

spec fn is_ascending(doubts: [Doubt]) -> Bool {
  doubts.sorted((a, b) => a < b) and every doubt in doubts { doubt.is_comparable() }
}

// Neither part is a NaN, which would have no place in a sorted list.
spec fn Doubt.is_comparable(self) -> Bool { @against >= 0.0 and @remoteness >= 0.0 }

pub spec fn is_among<T, L: Equal>(label: L, examples: [Example<T, L>]) -> Bool {
  any example in examples { example.label == label }
}
