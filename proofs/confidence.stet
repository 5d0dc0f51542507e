// The laws of calibration, for both kinds of confidence. The kinds differ only in a label's peers,
// which are the calibration examples that it's weighed against.

part of proved

spec fn is_peer(kind: ConfidenceKind, label: Int, example: Example<Int, Int>) -> Bool {
  kind is :overall or example.label == label
}

// How doubtful the true label of each peer is.
spec fn peer_doubts(
  kind: ConfidenceKind,
  label: Int,
  classifier: Classifier<Int, Int>,
  examples: [Example<Int, Int>],
) -> List<Doubt> {
  examples
    .filter(example => is_peer(kind, label, example))
    .map(example => doubt_in(classifier.poll(example.value), example.label))
}

// Ties the offered labels to the calibration set.
pub fn calibrate_then_offer(
  kind: ConfidenceKind,
  classifier: Classifier<Int, Int>,
  held_out: [Example<Int, Int>],
  value: Int,
  confidence: Confidence,
) -> List<Int> {
  spec poll = classifier.poll(value)

  // Besides the winner, a known label is offered exactly if too few of its peers were less
  // doubtful.
  claim if succeeds {
    every label: Int {
      result.has(label)
        == (poll.is_winner(label)
          or ((is_among(label, classifier.examples) or is_among(label, held_out))
            and share_below(doubt_in(poll, label), peer_doubts(kind, label, classifier, held_out))
              < confidence))
    }
  }

  // The winner is first, and the rest follow from the least doubtful, with none repeated.
  claim if succeeds {
    poll.is_winner(result[0])
      and result[1..].sorted((a, b) => doubt_in(poll, a) < doubt_in(poll, b))
      and every label in result { result.count_of(label) == 1 }
  }

  calibrated = Calibrated.new(classifier, held_out)
  prediction = calibrated.predict(value)
  prove every label: Int { poll.is_winner(label) == (label == prediction.vote.label) } by {
    one_winner(poll, prediction.vote.label, label)
  }

  prove every rival in prediction.rivals {
    identical(
      rival.level_for(kind),
      share_below(
        doubt_in(poll, rival.label),
        peer_doubts(kind, rival.label, classifier, held_out),
      ),
    )
  } by {
    peers_of_each_kind(rival.label, classifier, held_out)
    count_in_any_order(
      calibrated.true_doubts,
      peer_doubts(:overall, rival.label, classifier, held_out),
      known => known < doubt_in(poll, rival.label),
    )
    count_in_any_order(
      group_in(calibrated.doubts_by_label, rival.label),
      peer_doubts(:for_each, rival.label, classifier, held_out),
      known => known < doubt_in(poll, rival.label),
    )
    cases kind
  }

  prove every label: Int {
    (any rival in prediction.rivals { rival.label == label })
      == (label != prediction.vote.label
        and (is_among(label, classifier.examples) or is_among(label, held_out)))
  } by {
    count_range(prediction.rivals, rival => rival.label == label)
  }

  offered = match kind {
    :overall => prediction.labels(confidence)
    :for_each => prediction.labels_for_each(confidence)
  }

  spec kept = prediction.rivals.filter(rival => rival.level_for(kind) < confidence)
  prove identical(offered, [prediction.vote.label] + kept.map(rival => rival.label))
  prove every label: Int {
    offered.has(label)
      == (label == prediction.vote.label or any rival in prediction.rivals {
        rival.label == label and rival.level_for(kind) < confidence
      })
  }

  prove kept.sorted((a, b) => doubt_in(poll, a.label) < doubt_in(poll, b.label))
  prove every label: Int {
    kept.count(rival => rival.label == label)
      <= prediction.rivals.count(rival => rival.label == label)
  }

  prove every label: Int {
    kept.map(rival => rival.label).count_of(label) == kept.count(rival => rival.label == label)
  }

  offered
}

// The true label is offered as often as was asked: over a whole pool, or at a confidence for each
// label, over its examples that have `label`. If any of those is equally likely to be the new one,
// and the rest of the pool calibrate, the chance of a miss is the share of them that's missed.
// This claim doesn't mention doubts or levels, so it can't share a mistake in them.
pub fn count_misses(
  kind: ConfidenceKind,
  label: Int,
  classifier: Classifier<Int, Int>,
  pool: [Example<Int, Int>],
  confidence: Confidence,
) -> Size {
  spec total = pool.count(example => is_peer(kind, label, example))
  claim if succeeds and total > 0 {
    result <= total and F64(total - result) / F64(total) >= confidence
  }

  spec doubts = peer_doubts(kind, label, classifier, pool)
  prove doubts.size == total
  spec var least: Doubt? = none  // The least doubtful of the misses so far.
  spec var seen = 0
  var misses: Size = 0
  for position, example in pool {
    invariant seen == pool[..position].count(earlier => is_peer(kind, label, earlier))
    invariant misses <= seen <= doubts.size and seen <= position
    invariant if least is some(low) {
      doubts[..seen].count(doubt => doubt < low) + misses <= seen
        and F64(doubts.count(doubt => doubt < low)) / F64(total) >= confidence
    } else {
      misses == 0
    }

    if kind is :for_each and example.label != label { continue }
    var held_out = copy pool
    _ = held_out.remove(position)
    proof peer_doubts_without(kind, label, classifier, pool, position)

    // A label that was never seen can't be offered.
    is_known = classifier.examples.any(other => other.label == example.label)
      or held_out.any(other => other.label == example.label)
    offered = calibrate_then_offer(kind, classifier, held_out, example.value, confidence)
    if is_known and not offered.has(example.label) {
      spec own = doubts[seen]
      spec others = peer_doubts(kind, example.label, classifier, held_out)
      prove identical(others, doubts.without(seen))
      prove doubts.without(seen).count(doubt => doubt < own) == doubts.count(doubt => doubt < own)
      prove not (share_below(own, others) < confidence)
      prove F64(doubts.count(doubt => doubt < own)) / F64(total) >= confidence by {
        share_is_at_least(confidence, own, others, doubts.count(doubt => doubt < own), total)
      }

      prove if least is some(low) and own < low {
        doubts[..seen].count(doubt => doubt < own) <= doubts[..seen].count(doubt => doubt < low)
      }

      spec least = if least is some(low) and not (own < low) { low } else { own }
      misses += 1
    }

    spec seen += 1
  }

  prove if least is some(low) { doubts.count(doubt => doubt < low) <= total - misses }
  misses
}

// The labels that are listed are those with too few calibration examples, and each really is
// offered for any value.
pub fn calibrate_then_list(
  classifier: Classifier<Int, Int>,
  held_out: [Example<Int, Int>],
  value: Int,
  confidence: Confidence,
) -> (List<LabelCount<Int>>, List<Int>) {
  claim if succeeds {
    every label: Int {
      result.0.any(listed => listed.label == label)
        == ((is_among(label, classifier.examples) or is_among(label, held_out))
          and is_too_few(held_out.count(example => example.label == label), confidence))
    }
  }

  claim if succeeds {
    every listed in result.0 {
      listed.count == held_out.count(example => example.label == listed.label)
        and result.1.has(listed.label)
    }
  }

  calibrated = Calibrated.new(classifier, held_out)
  prove every label: Int {
    group_in(calibrated.doubts_by_label, label).size
      == held_out.count(example => example.label == label)
  }

  always = calibrated.always_offered(confidence)
  offered = calibrate_then_offer(:for_each, classifier, held_out, value, confidence)
  prove every listed in always {
    share_below(
      doubt_in(classifier.poll(value), listed.label),
      peer_doubts(:for_each, listed.label, classifier, held_out),
    ) < confidence
  } by {
    prove peer_doubts(:for_each, listed.label, classifier, held_out).size == listed.count
      and is_too_few(listed.count, confidence)
    share_is_at_most(
      doubt_in(classifier.poll(value), listed.label),
      peer_doubts(:for_each, listed.label, classifier, held_out),
      listed.count,
    )
  }

  (always, offered)
}

// These are the two lists that `Calibrated.new` claims to keep.
proof fn peers_of_each_kind(
  label: Int,
  classifier: Classifier<Int, Int>,
  examples: [Example<Int, Int>],
) {
  claim identical(
    peer_doubts(:overall, label, classifier, examples),
    examples.map(example => doubt_in(classifier.poll(example.value), example.label)),
  )
  claim identical(
    peer_doubts(:for_each, label, classifier, examples),
    examples
      .filter(example => example.label == label)
      .map(example => doubt_in(classifier.poll(example.value), example.label)),
  )
}

// Removing a peer from a pool removes just its doubt, and the other peers are its own label's too.
proof fn peer_doubts_without(
  kind: ConfidenceKind,
  label: Int,
  classifier: Classifier<Int, Int>,
  pool: [Example<Int, Int>],
  position: Int,
) {
  require 0 <= position < pool.size, is_peer(kind, label, pool[position])

  spec removed = pool[position]
  spec doubts = peer_doubts(kind, label, classifier, pool)
  spec place = pool[..position].count(earlier => is_peer(kind, label, earlier))
  claim place < doubts.size
    and identical(doubts[place], doubt_in(classifier.poll(removed.value), removed.label))
    and identical(
      peer_doubts(kind, removed.label, classifier, pool.without(position)),
      doubts.without(place),
    )

  before = pool[..position].filter(example => is_peer(kind, label, example))
  after = pool[position + 1..].filter(example => is_peer(kind, label, example))
  prove pool == pool[..position] + [removed] + pool[position + 1..]
  prove pool.filter(example => is_peer(kind, label, example)) == before + [removed] + after
  prove pool.without(position).filter(example => is_peer(kind, label, example)) == before + after
  filter_same(
    pool.without(position),
    example => is_peer(kind, label, example),
    example => is_peer(kind, removed.label, example),
  )
}

proof fn share_is_at_least(
  least: Confidence,
  doubt: Doubt,
  doubts: [Doubt],
  below: Size,
  total: Size,
) {
  require below == doubts.count(known => known < doubt), total == doubts.size + 1
  require not (share_below(doubt, doubts) < least)

  claim F64(below) / F64(total) >= least
}

proof fn share_is_at_most(doubt: Doubt, doubts: [Doubt], m: Size) {
  require doubts.size == m

  claim share_below(doubt, doubts) <= F64(m) / F64(m + 1)
}
