// Laws about several calls. This file is only here for its proofs, and users can't import it.
import ./calibration {
  Calibrated, Confidence, Doubt, Prediction, doubt_in, group_in, is_among, is_too_few, share_below,
}
import ./classifier { Classifier, NeighborhoodSize }
import ./condensing { Condensed, Conflict, Limit, TooFar, is_reported }
import ./neighbors { Example }
import ./poll { Poll, count_in_any_order, one_winner }
import ./reporting { LabelCount }
import ./voting { Vote }

// A confidence is a share. If 90 were taken for one, its caller would silently get every label.
pub fn check_confidence(number: F64) -> Confidence? {
  claim (result is not none) == (0.0 <= number <= 1.0)

  Confidence.of(number)
}

// With a negative limit every value would be too far, and with a NaN none would.
pub fn check_limit(number: F64) -> Limit? {
  claim (result is not none) == (number >= 0.0)

  Limit.of(number)
}

// A left-out example has no say in its own vote. Whatever its label is, and however near it is to
// itself, each label has the same votes and the same divisor, and the same one wins.
pub proof fn left_out_has_no_say(poll: Poll<Int>, position: Int, label: Int, distance: F64) {
  require poll.left_out == position,
    0 <= position < poll.labels.size,
    poll.labels.size == poll.distances.size

  spec changed = Poll {
    ..poll,
    labels: poll.labels.with_item_at(position, label),
    distances: poll.distances.with_item_at(position, distance),
  }

  claim every other: Int { changed.is_winner(other) == poll.is_winner(other) }

  prove every at in poll.candidates() {
    at != position and identical(changed.away(at), poll.away(at))
  }

  prove every at: Int { changed.is_voter(at) == poll.is_voter(at) }
  prove every other: Int {
    changed.votes_for(other) == poll.votes_for(other)
      and changed.divisor(other) == poll.divisor(other)
  }

  prove every a: Int, b: Int { changed.margin(a, b) == poll.margin(a, b) }
  prove every first in 0..poll.labels.size {
    changed.speaks_for_winner(first) == poll.speaks_for_winner(first)
  }
}

// No vote has both a voter at a finite distance and one at an infinite distance. Each vote that
// `classify`, `suspects` or `predict` returns is some poll's outcome.
pub proof fn no_vote_mixes_finite_and_infinite(poll: Poll<Int>, vote: Vote<Int>) {
  require poll.is_outcome(vote)

  spec voters = vote.supporters + vote.dissenters
  claim (every voter in voters { voter.distance < F64.infinity() })
    or every voter in voters { voter.distance == F64.infinity() }
}

// Asking for higher confidence, of either kind, never removes a label from the offered set.
pub proof fn more_confidence_keeps_labels(
  prediction: Prediction<Int>,
  lower: Confidence,
  higher: Confidence,
) {
  require lower <= higher

  claim every label in prediction.labels(lower) { prediction.labels(higher).has(label) }
  claim every label in prediction.labels_for_each(lower) {
    prediction.labels_for_each(higher).has(label)
  }
}

// Ties the offered labels to the calibration set.
pub fn calibrate_then_offer(
  classifier: Classifier<Int, Int>,
  held_out: [Example<Int, Int>],
  value: Int,
  confidence: Confidence,
) -> List<Int> {
  spec poll = classifier.poll(value)

  // Besides the winner, a known label is offered exactly if too few true labels were less doubtful.
  claim if succeeds {
    every label: Int {
      result.has(label)
        == (poll.is_winner(label)
          or ((is_among(label, classifier.examples) or is_among(label, held_out))
            and share_below(doubt_in(poll, label), true_doubts(classifier, held_out)) < confidence))
    }
  }

  // The winner is first, and the rest follow from the least doubtful, with none repeated.
  claim if succeeds {
    poll.is_winner(result[0])
      and result[1..].sorted((a, b) => doubt_in(poll, a) < doubt_in(poll, b))
      and every label in result { result.count_of(label) == 1 }
  }

  calibrated = Calibrated.new(classifier, held_out)
  prediction = calibrated.predict(value)
  prove every label: Int { poll.is_winner(label) == (label == prediction.vote.label) } by {
    one_winner(poll, prediction.vote.label, label)
  }

  prove every rival in prediction.rivals {
    identical(
      rival.level,
      share_below(doubt_in(poll, rival.label), true_doubts(classifier, held_out)),
    )
  } by {
    count_in_any_order(
      calibrated.true_doubts,
      true_doubts(classifier, held_out),
      known => known < doubt_in(poll, rival.label),
    )
  }

  prove every label: Int {
    (any rival in prediction.rivals { rival.label == label })
      == (label != prediction.vote.label
        and (is_among(label, classifier.examples) or is_among(label, held_out)))
  } by {
    count_range(prediction.rivals, rival => rival.label == label)
  }

  offered = prediction.labels(confidence)
  spec kept = prediction.rivals.filter(rival => rival.level < confidence)
  prove identical(offered, [prediction.vote.label] + kept.map(rival => rival.label))
  prove every label: Int {
    offered.has(label)
      == (label == prediction.vote.label
        or any rival in prediction.rivals { rival.label == label and rival.level < confidence })
  }

  prove kept.sorted((a, b) => doubt_in(poll, a.label) < doubt_in(poll, b.label))
  prove every label: Int {
    kept.count(rival => rival.label == label)
      <= prediction.rivals.count(rival => rival.label == label)
  }

  prove every label: Int {
    kept.map(rival => rival.label).count_of(label) == kept.count(rival => rival.label == label)
  }

  offered
}

// The true label is offered as often as was asked. If any example of a pool is equally likely to be
// the new one, and the rest calibrate, the chance of a miss is the share of the pool that's missed.
// This claim doesn't mention doubts or levels, so it can't share a mistake in them.
pub fn count_misses(
  classifier: Classifier<Int, Int>,
  pool: [Example<Int, Int>],
  confidence: Confidence,
) -> Size {
  require not pool.is_empty()

  claim if succeeds { F64(pool.size - result) / F64(pool.size) >= confidence }

  spec doubts = true_doubts(classifier, pool)
  spec var least = doubts[0]  // The least doubtful of the misses so far.
  var misses: Size = 0
  for position, example in pool {
    invariant misses <= position
    invariant misses == 0 or doubts[..position].count(doubt => doubt < least) + misses <= position
    invariant misses == 0
      or F64(doubts.count(doubt => doubt < least)) / F64(pool.size) >= confidence

    var held_out = copy pool
    _ = held_out.remove(position)

    // A label that was never seen can't be offered.
    is_known = classifier.examples.any(other => other.label == example.label)
      or held_out.any(other => other.label == example.label)
    offered = calibrate_then_offer(classifier, held_out, example.value, confidence)
    if is_known and not offered.has(example.label) {
      spec own = doubts[position]
      prove identical(true_doubts(classifier, held_out), doubts.without(position))
      prove doubts.without(position).count(doubt => doubt < own)
        == doubts.count(doubt => doubt < own)
      prove not (share_below(own, true_doubts(classifier, held_out)) < confidence)
      prove F64(doubts.count(doubt => doubt < own)) / F64(pool.size) >= confidence
      prove if own < least {
        doubts[..position].count(doubt => doubt < own)
          <= doubts[..position].count(doubt => doubt < least)
      }

      spec least = if misses == 0 or own < least { own } else { least }
      misses += 1
    }
  }

  prove misses == 0 or doubts.count(doubt => doubt < least) <= pool.size - misses
  misses
}

// Ties the labels at a confidence for each label to their own calibration examples.
pub fn calibrate_then_offer_for_each(
  classifier: Classifier<Int, Int>,
  held_out: [Example<Int, Int>],
  value: Int,
  confidence: Confidence,
) -> List<Int> {
  spec poll = classifier.poll(value)

  // Besides the winner, a known label is offered exactly if too few of its own were less doubtful.
  claim if succeeds {
    every label: Int {
      result.has(label)
        == (poll.is_winner(label)
          or ((is_among(label, classifier.examples) or is_among(label, held_out))
            and share_below(doubt_in(poll, label), own_doubts(label, classifier, held_out))
              < confidence))
    }
  }

  // The winner is first, and the rest follow from the least doubtful, with none repeated.
  claim if succeeds {
    poll.is_winner(result[0])
      and result[1..].sorted((a, b) => doubt_in(poll, a) < doubt_in(poll, b))
      and every label in result { result.count_of(label) == 1 }
  }

  calibrated = Calibrated.new(classifier, held_out)
  prediction = calibrated.predict(value)
  prove every label: Int { poll.is_winner(label) == (label == prediction.vote.label) } by {
    one_winner(poll, prediction.vote.label, label)
  }

  prove every rival in prediction.rivals {
    identical(
      rival.own_level,
      share_below(doubt_in(poll, rival.label), own_doubts(rival.label, classifier, held_out)),
    )
  } by {
    count_in_any_order(
      group_in(calibrated.doubts_by_label, rival.label),
      own_doubts(rival.label, classifier, held_out),
      known => known < doubt_in(poll, rival.label),
    )
  }

  prove every label: Int {
    (any rival in prediction.rivals { rival.label == label })
      == (label != prediction.vote.label
        and (is_among(label, classifier.examples) or is_among(label, held_out)))
  } by {
    count_range(prediction.rivals, rival => rival.label == label)
  }

  offered = prediction.labels_for_each(confidence)
  spec kept = prediction.rivals.filter(rival => rival.own_level < confidence)
  prove identical(offered, [prediction.vote.label] + kept.map(rival => rival.label))
  prove every label: Int {
    offered.has(label)
      == (label == prediction.vote.label
        or any rival in prediction.rivals { rival.label == label and rival.own_level < confidence })
  }

  prove kept.sorted((a, b) => doubt_in(poll, a.label) < doubt_in(poll, b.label))
  prove every label: Int {
    kept.count(rival => rival.label == label)
      <= prediction.rivals.count(rival => rival.label == label)
  }

  prove every label: Int {
    kept.map(rival => rival.label).count_of(label) == kept.count(rival => rival.label == label)
  }

  offered
}

// Each label is offered as often as was asked, for its own values. This is `count_misses` for the
// examples of a pool that have one label, whatever else is in it.
pub fn count_misses_of(
  label: Int,
  classifier: Classifier<Int, Int>,
  pool: [Example<Int, Int>],
  confidence: Confidence,
) -> Size {
  spec total = pool.count(example => example.label == label)
  claim if succeeds and total > 0 {
    result <= total and F64(total - result) / F64(total) >= confidence
  }

  spec doubts = own_doubts(label, classifier, pool)
  prove doubts.size == total
  spec var least: Doubt? = none  // The least doubtful of the misses so far.
  spec var seen = 0
  var misses: Size = 0
  for position, example in pool {
    invariant seen == pool[..position].count(earlier => earlier.label == label)
    invariant misses <= seen <= doubts.size and seen <= position
    invariant if least is some(low) {
      doubts[..seen].count(doubt => doubt < low) + misses <= seen
        and F64(doubts.count(doubt => doubt < low)) / F64(total) >= confidence
    } else {
      misses == 0
    }

    if example.label != label { continue }
    var held_out = copy pool
    _ = held_out.remove(position)
    proof own_doubts_without(label, classifier, pool, position)

    // A label that was never seen can't be offered.
    is_known = classifier.examples.any(other => other.label == label)
      or held_out.any(other => other.label == label)
    offered = calibrate_then_offer_for_each(classifier, held_out, example.value, confidence)
    if is_known and not offered.has(label) {
      spec own = doubts[seen]
      prove identical(own_doubts(label, classifier, held_out), doubts.without(seen))
      prove doubts.without(seen).count(doubt => doubt < own) == doubts.count(doubt => doubt < own)
      prove not (share_below(own, own_doubts(label, classifier, held_out)) < confidence)
      prove F64(doubts.count(doubt => doubt < own)) / F64(total) >= confidence by {
        share_is_at_least(
          confidence,
          own,
          own_doubts(label, classifier, held_out),
          doubts.count(doubt => doubt < own),
          total,
        )
      }

      prove if least is some(low) and own < low {
        doubts[..seen].count(doubt => doubt < own) <= doubts[..seen].count(doubt => doubt < low)
      }

      spec least = if least is some(low) and not (own < low) { low } else { own }
      misses += 1
    }

    spec seen += 1
  }

  prove if least is some(low) { doubts.count(doubt => doubt < low) <= total - misses }
  misses
}

// Removing an example from a pool removes just its doubt from those of its label.
proof fn own_doubts_without(
  label: Int,
  classifier: Classifier<Int, Int>,
  pool: [Example<Int, Int>],
  position: Int,
) {
  require 0 <= position < pool.size, pool[position].label == label

  spec doubts = own_doubts(label, classifier, pool)
  spec place = pool[..position].count(earlier => earlier.label == label)
  claim place < doubts.size
    and identical(doubts[place], doubt_in(classifier.poll(pool[position].value), label))
    and identical(own_doubts(label, classifier, pool.without(position)), doubts.without(place))

  before = pool[..position].filter(example => example.label == label)
  after = pool[position + 1..].filter(example => example.label == label)
  prove pool == pool[..position] + [pool[position]] + pool[position + 1..]
  prove pool.filter(example => example.label == label) == before + [pool[position]] + after
  prove pool.without(position).filter(example => example.label == label) == before + after
}

// The labels that are listed are those with too few calibration examples, and each really is
// offered for any value.
pub fn calibrate_then_list(
  classifier: Classifier<Int, Int>,
  held_out: [Example<Int, Int>],
  value: Int,
  confidence: Confidence,
) -> (List<LabelCount<Int>>, List<Int>) {
  claim if succeeds {
    every label: Int {
      result.0.any(listed => listed.label == label)
        == ((is_among(label, classifier.examples) or is_among(label, held_out))
          and is_too_few(held_out.count(example => example.label == label), confidence))
    }
  }

  claim if succeeds {
    every listed in result.0 {
      listed.count == held_out.count(example => example.label == listed.label)
        and result.1.has(listed.label)
    }
  }

  calibrated = Calibrated.new(classifier, held_out)
  prove every label: Int {
    group_in(calibrated.doubts_by_label, label).size
      == held_out.count(example => example.label == label)
  }

  always = calibrated.always_offered(confidence)
  offered = calibrate_then_offer_for_each(classifier, held_out, value, confidence)
  prove every listed in always {
    share_below(
      doubt_in(classifier.poll(value), listed.label),
      own_doubts(listed.label, classifier, held_out),
    ) < confidence
  } by {
    prove own_doubts(listed.label, classifier, held_out).size == listed.count
      and is_too_few(listed.count, confidence)
    share_is_at_most(
      doubt_in(classifier.poll(value), listed.label),
      own_doubts(listed.label, classifier, held_out),
      listed.count,
    )
  }

  (always, offered)
}

proof fn share_is_at_least(
  least: Confidence,
  doubt: Doubt,
  doubts: [Doubt],
  below: Size,
  total: Size,
) {
  require below == doubts.count(known => known < doubt), total == doubts.size + 1
  require not (share_below(doubt, doubts) < least)

  claim F64(below) / F64(total) >= least
}

proof fn share_is_at_most(doubt: Doubt, doubts: [Doubt], m: Size) {
  require doubts.size == m

  claim share_below(doubt, doubts) <= F64(m) / F64(m + 1)
}

spec fn own_doubts(
  label: Int,
  classifier: Classifier<Int, Int>,
  examples: [Example<Int, Int>],
) -> List<Doubt> {
  examples
    .filter(example => example.label == label)
    .map(example => doubt_in(classifier.poll(example.value), example.label))
}

spec fn true_doubts(
  classifier: Classifier<Int, Int>,
  examples: [Example<Int, Int>],
) -> List<Doubt> {
  examples.map(example => doubt_in(classifier.poll(example.value), example.label))
}

// Proofs about a stored function cover the functions that the package stores. A table can stand for
// any distance at all, even one that's lopsided or returns a NaN.
fn look_up(from: Int, to: Int, table: Map<(Int, Int), F64>) -> F64 {
  table.get((from, to)) else 0.0
}

// The next six make every call with such a table, so all of their claims hold for any distance.
// Whatever the input, each call returns or fails.
pub fn train_and_classify(
  examples: [Example<Int, Int>],
  table: Map<(Int, Int), F64>,
  max_size: NeighborhoodSize?,
  is_balanced: Bool,
  value: Int,
) {
  claim never panics
  claim terminates

  _ = Classifier.new(examples, look_up(_, _, table), max_size, is_balanced).classify(value)
}

pub fn train_and_suspect(
  examples: [Example<Int, Int>],
  table: Map<(Int, Int), F64>,
  max_size: NeighborhoodSize?,
  is_balanced: Bool,
) {
  claim never panics
  claim terminates

  _ = Classifier.new(examples, look_up(_, _, table), max_size, is_balanced).suspects()
}

pub fn train_and_report(
  examples: [Example<Int, Int>],
  table: Map<(Int, Int), F64>,
  max_size: NeighborhoodSize?,
  is_balanced: Bool,
) {
  claim never panics
  claim terminates

  _ = Classifier.new(examples, look_up(_, _, table), max_size, is_balanced).report()
}

pub fn train_and_offer(
  examples: [Example<Int, Int>],
  table: Map<(Int, Int), F64>,
  max_size: NeighborhoodSize?,
  is_balanced: Bool,
  held_out: [Example<Int, Int>],
  value: Int,
  confidence: Confidence,
) {
  claim never panics
  claim terminates

  calibrated =
    Calibrated.new(Classifier.new(examples, look_up(_, _, table), max_size, is_balanced), held_out)
  _ = calibrated.always_offered(confidence)
  prediction = calibrated.predict(value)
  _ = prediction.labels(confidence)
  _ = prediction.labels_for_each(confidence)
}

pub fn condense_and_ask(
  examples: [Example<Int, Int>],
  table: Map<(Int, Int), F64>,
  limit: Limit?,
  value: Int,
) {
  claim never panics
  claim terminates

  _ = Condensed.new(examples, look_up(_, _, table), limit).classify(value)
}

pub fn restore_and_ask(
  examples: [Example<Int, Int>],
  positions: [Size],
  conflicts: [Conflict],
  table: Map<(Int, Int), F64>,
  limit: Limit?,
  value: Int,
) {
  claim never panics
  claim terminates

  _ = Condensed.restore(examples, positions, conflicts, look_up(_, _, table), limit).classify(value)
}

// A condensed store gives an original example its own label, unless it reports a conflict for it.
// Whatever the limit is, it never turns one away.
pub fn condense_then_classify(
  examples: [Example<Int, Int>],
  table: Map<(Int, Int), F64>,
  limit: Limit?,
  position: Size,
) -> ProofOnly<Bool> {
  require position < examples.size

  claim succeeds and result

  store = Condensed.new(examples, look_up(_, _, table), limit) catch _ { return proof_only(true) }
  vote = store.classify(examples[position].value)
  proof_only((vote.label == examples[position].label) != is_reported(position, store.conflicts))
}

// The limit as its owner sees it, with none of condensing's definitions. A label comes from one of
// the owner's own examples that's within it, and a value that's too far is beyond it from all that
// were kept.
pub fn limit_then_classify(
  examples: [Example<Int, Int>],
  table: Map<(Int, Int), F64>,
  limit: Limit,
  value: Int,
) -> ProofOnly<Bool> {
  claim if succeeds { result }

  store = Condensed.new(examples, look_up(_, _, table), limit)
  vote = store.classify(value) catch TooFar(_) {
    return proof_only(every kept in store.examples { look_up(value, kept.value, table) > limit })
  }

  source = examples[vote.supporters[0].position]
  proof_only(source.label == vote.label and look_up(value, source.value, table) <= limit)
}

// A store's own parts are never refused, and with the same distance they make the very same store.
// The limit is one of them. So it has the same answer, or the same failure, for every value.
pub fn condense_then_restore(
  examples: [Example<Int, Int>],
  table: Map<(Int, Int), F64>,
  limit: Limit?,
) -> ProofOnly<Bool> {
  claim succeeds and result

  saved = Condensed.new(examples, look_up(_, _, table), limit) catch _ { return proof_only(true) }
  restored = Condensed.restore(
    copy saved.examples,
    copy saved.positions,
    copy saved.conflicts,
    look_up(_, _, table),
    saved.limit,
  )
  proof_only(identical(restored, saved))
}
