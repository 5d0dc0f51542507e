// Laws about several calls. This file is only here for its proofs, and users can't import it.
// The long ones, on which labels are offered and how often the true one is, are in the part.

part proofs/confidence

import ./calibration {
  Calibrated, Confidence, ConfidenceKind, Doubt, Prediction, doubt_in, group_in, is_among,
  is_too_few, share_below,
}
import ./classifier { Classifier, NeighborhoodSize }
import ./condensing { Condensed, Conflict, Limit, TooFar, is_reported }
import ./neighbors { Example }
import ./poll { Poll, count_in_any_order, one_winner }
import ./reporting { LabelCount }
import ./voting { Vote }

// A confidence is a share. If 90 were taken for one, its caller would silently get every label.
pub fn check_confidence(number: F64) -> Confidence? {
  claim (result is not none) == (0.0 <= number <= 1.0)

  Confidence.of(number)
}

// With a negative limit every value would be too far, and with a NaN none would.
pub fn check_limit(number: F64) -> Limit? {
  claim (result is not none) == (number >= 0.0)

  Limit.of(number)
}

// A left-out example has no say in its own vote. Whatever its label is, and however near it is to
// itself, each label has the same votes and the same divisor, and the same one wins.
pub proof fn left_out_has_no_say(poll: Poll<Int>, position: Int, label: Int, distance: F64) {
  require poll.left_out == position,
    0 <= position < poll.labels.size,
    poll.labels.size == poll.distances.size

  spec changed = Poll {
    ..poll,
    labels: poll.labels.with_item_at(position, label),
    distances: poll.distances.with_item_at(position, distance),
  }

  claim every other: Int { changed.is_winner(other) == poll.is_winner(other) }

  prove every at in poll.candidates() {
    at != position and identical(changed.away(at), poll.away(at))
  }

  prove every at: Int { changed.is_voter(at) == poll.is_voter(at) }
  prove every other: Int {
    changed.votes_for(other) == poll.votes_for(other)
      and changed.divisor(other) == poll.divisor(other)
  }

  prove every a: Int, b: Int { changed.margin(a, b) == poll.margin(a, b) }
  prove every first in 0..poll.labels.size {
    changed.speaks_for_winner(first) == poll.speaks_for_winner(first)
  }
}

// No vote has both a voter at a finite distance and one at an infinite distance. Each vote that
// `classify`, `suspects` or `predict` returns is some poll's outcome.
pub proof fn no_vote_mixes_finite_and_infinite(poll: Poll<Int>, vote: Vote<Int>) {
  require poll.is_outcome(vote)

  spec voters = vote.supporters + vote.dissenters
  claim (every voter in voters { voter.distance < F64.infinity() })
    or every voter in voters { voter.distance == F64.infinity() }
}

// Asking for higher confidence, of either kind, never removes a label from the offered set.
pub proof fn more_confidence_keeps_labels(
  prediction: Prediction<Int>,
  lower: Confidence,
  higher: Confidence,
) {
  require lower <= higher

  claim every label in prediction.labels(lower) { prediction.labels(higher).has(label) }
  claim every label in prediction.labels_for_each(lower) {
    prediction.labels_for_each(higher).has(label)
  }
}

// Proofs about a stored function cover the functions that the package stores. A table can stand for
// any distance at all, even one that's lopsided or returns a NaN.
fn look_up(from: Int, to: Int, table: Map<(Int, Int), F64>) -> F64 {
  table.get((from, to)) else 0.0
}

// The next six make every call with such a table, so all of their claims hold for any distance.
// Whatever the input, each call returns or fails.
pub fn train_and_classify(
  examples: [Example<Int, Int>],
  table: Map<(Int, Int), F64>,
  max_size: NeighborhoodSize?,
  is_balanced: Bool,
  value: Int,
) {
  claim never panics
  claim terminates

  _ = Classifier.new(examples, look_up(_, _, table), max_size, is_balanced).classify(value)
}

pub fn train_and_suspect(
  examples: [Example<Int, Int>],
  table: Map<(Int, Int), F64>,
  max_size: NeighborhoodSize?,
  is_balanced: Bool,
) {
  claim never panics
  claim terminates

  _ = Classifier.new(examples, look_up(_, _, table), max_size, is_balanced).suspects()
}

pub fn train_and_report(
  examples: [Example<Int, Int>],
  table: Map<(Int, Int), F64>,
  max_size: NeighborhoodSize?,
  is_balanced: Bool,
) {
  claim never panics
  claim terminates

  _ = Classifier.new(examples, look_up(_, _, table), max_size, is_balanced).report()
}

pub fn train_and_offer(
  examples: [Example<Int, Int>],
  table: Map<(Int, Int), F64>,
  max_size: NeighborhoodSize?,
  is_balanced: Bool,
  held_out: [Example<Int, Int>],
  value: Int,
  confidence: Confidence,
) {
  claim never panics
  claim terminates

  calibrated =
    Calibrated.new(Classifier.new(examples, look_up(_, _, table), max_size, is_balanced), held_out)
  _ = calibrated.always_offered(confidence)
  prediction = calibrated.predict(value)
  _ = prediction.labels(confidence)
  _ = prediction.labels_for_each(confidence)
}

pub fn condense_and_ask(
  examples: [Example<Int, Int>],
  table: Map<(Int, Int), F64>,
  limit: Limit?,
  value: Int,
) {
  claim never panics
  claim terminates

  _ = Condensed.new(examples, look_up(_, _, table), limit).classify(value)
}

pub fn restore_and_ask(
  examples: [Example<Int, Int>],
  positions: [Size],
  conflicts: [Conflict],
  table: Map<(Int, Int), F64>,
  limit: Limit?,
  value: Int,
) {
  claim never panics
  claim terminates

  _ = Condensed.restore(examples, positions, conflicts, look_up(_, _, table), limit).classify(value)
}

// A condensed store gives an original example its own label, unless it reports a conflict for it.
// Whatever the limit is, it never turns one away.
pub fn condense_then_classify(
  examples: [Example<Int, Int>],
  table: Map<(Int, Int), F64>,
  limit: Limit?,
  position: Size,
) -> ProofOnly<Bool> {
  require position < examples.size

  claim succeeds and result

  store = Condensed.new(examples, look_up(_, _, table), limit) catch _ { return proof_only(true) }
  vote = store.classify(examples[position].value)
  proof_only((vote.label == examples[position].label) != is_reported(position, store.conflicts))
}

// The limit as its owner sees it, with none of condensing's definitions. A label comes from one of
// the owner's own examples that's within it, and a value that's too far is beyond it from all that
// were kept.
pub fn limit_then_classify(
  examples: [Example<Int, Int>],
  table: Map<(Int, Int), F64>,
  limit: Limit,
  value: Int,
) -> ProofOnly<Bool> {
  claim if succeeds { result }

  store = Condensed.new(examples, look_up(_, _, table), limit)
  vote = store.classify(value) catch TooFar(_) {
    return proof_only(every kept in store.examples { look_up(value, kept.value, table) > limit })
  }

  source = examples[vote.supporters[0].position]
  proof_only(source.label == vote.label and look_up(value, source.value, table) <= limit)
}

// A store's own parts are never refused, and with the same distance they make the very same store.
// The limit is one of them. So it has the same answer, or the same failure, for every value.
pub fn condense_then_restore(
  examples: [Example<Int, Int>],
  table: Map<(Int, Int), F64>,
  limit: Limit?,
) -> ProofOnly<Bool> {
  claim succeeds and result

  saved = Condensed.new(examples, look_up(_, _, table), limit) catch _ { return proof_only(true) }
  restored = Condensed.restore(
    copy saved.examples,
    copy saved.positions,
    copy saved.conflicts,
    look_up(_, _, table),
    saved.limit,
  )
  proof_only(identical(restored, saved))
}
