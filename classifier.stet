// A classifier, which evaluates itself by leaving out each of its examples in turn.
// This file has its calls, and the parts score the neighborhood sizes.

part classifier/trials, classifier/credits

import ./neighbors {
  Example, InvalidDistance, Neighbor, NoExamples, is_nearest_first, measure, rank,
}
import ./poll {
  Poll, all_measurable, leader_is_winner, one_winner, poll_on, poll_without, vote_is_outcome,
}
import ./reporting { LabelReport, is_report, report_on }
import ./voting {
  Vote, ballots_cast, ballots_of, census_of, count_labels, hold_vote, leaders, leads, one_leader,
  take_census, voter_count,
}

pub type NeighborhoodSize = Size where it >= 1

// How many examples got their own label from a vote of the others, with a neighborhood of one size.
// `average` is the fraction of each label's examples that did, averaged over the labels.
pub data Trial { size: NeighborhoodSize, correct: Size, average: F64 }

// An example whose label may be a mistake, and the vote of the others, which gave it another.
pub data Suspect<L> { position: Size, vote: Vote<L> }

// `trials` has each size that was tried, from 1 up. It's empty if there's only one example.
pub type Classifier<T: Owned + Copy, L: Owned + Copy + Key> {
  pub readonly examples: List<Example<T, L>>,
  pub readonly neighborhood_size: NeighborhoodSize,
  pub readonly is_balanced: Bool,
  pub readonly trials: List<Trial>,
  distance: fn(T, T) -> F64,
}
  claim @neighborhood_size <= max(@examples.size - 1, 1) and not @examples.is_empty()
  claim if @is_balanced and @examples.size > 1 { 2 * @neighborhood_size <= @examples.size }

// Tries every neighborhood size, up to `max_size` if that's given, and keeps the smallest of those
// that get the most examples right. It measures the distance from each example to every other.
//
// If `is_balanced`, each label's votes are divided by its number of examples, so that a rare label
// can win, and the size goes by each trial's `average`. That usually costs the common labels. It
// only tries sizes up to half of the examples. Once nearly all of them vote, every label weighs
// about the same, and a left-out vote can be right where a new value's never is.
//
// `distance` is called with the value that's being classified, and then an example's value.
pub fn Classifier.new(
  take examples: List<Example<T, L>>,
  take distance: fn(T, T) -> F64,
  max_size: NeighborhoodSize? = none,
  is_balanced: Bool = false,
) -> Classifier<T, L> fails NoExamples | InvalidDistance {
  claim (fails NoExamples) == (old examples).is_empty()
  claim (fails InvalidDistance) == not all_measurable(old examples, old distance)
  claim if succeeds {
    identical(result.examples, old examples)
      and identical(result.distance, old distance)
      and result.is_balanced == is_balanced
  }

  claim if succeeds {
    given = Training { examples: old examples, distance: old distance, is_balanced }
    every at, trial in result.trials { trial.size == at + 1 and given.is_true_trial(trial) }
  }

  claim if succeeds and result.examples.size > 1 {
    count = result.examples.size
    if is_balanced {
      result.trials.size == min(count / 2, max_size else count)
        and is_best_on_average(result.neighborhood_size, result.trials)
    } else {
      result.trials.size == min(count - 1, max_size else count)
        and is_best(result.neighborhood_size, result.trials)
    }
  }

  if examples.is_empty() { fail NoExamples {} }
  largest = if is_balanced { examples.size / 2 } else { examples.size - 1 }
  training = Training { examples, distance, is_balanced }
  trials = training.run_trials(min(max_size else largest, largest))
  Classifier {
    examples: take training.examples,
    neighborhood_size: if is_balanced { best_size_on_average(trials) } else { best_size(trials) },
    is_balanced,
    trials,
    distance: take training.distance,
  }
}

// Returns the label that the nearest examples vote for, and who voted which way.
pub fn Classifier.classify(self, value: T) -> Vote<L> fails InvalidDistance {
  claim succeeds == @poll(value).is_measurable()
  claim if succeeds { @poll(value).is_outcome(result) }

  ranking = @ranking(value)
  vote = hold_vote(ranking, @neighborhood_size, @examples, @is_balanced)
  proof vote_is_outcome(@poll(value), ranking, @examples, vote)
  vote
}

// Returns the examples that the others outvote. Those where the winner has the largest share come
// first. Like training, it measures the distance from each example to every other.
pub fn Classifier.suspects(self) -> List<Suspect<L>> fails InvalidDistance {
  claim if succeeds {
    every suspect in result {
      suspect.position < @examples.size
        and suspect.vote.label != @examples[suspect.position].label
        and (every voter in suspect.vote.supporters { voter.position != suspect.position })
        and (every voter in suspect.vote.dissenters { voter.position != suspect.position })
    }
  }

  claim succeeds == (@examples.size == 1 or all_measurable(@examples, @distance))
  claim if succeeds {
    every suspect in result { @poll_of_others(suspect.position).is_outcome(suspect.vote) }
  }

  // Each example that the others outvote is listed once, and no other is.
  claim if succeeds and @examples.size > 1 {
    every position, example in @examples {
      result.count(suspect => suspect.position == position)
        == Int(not @poll_of_others(position).is_winner(example.label))
    }
  }

  // An only example has nobody to vote on it.
  if @examples.size == 1 { return [] }

  var suspects = List<Suspect<L>>()
  for position, example in @examples {
    invariant every done in 0..position { @poll_of_others(done).is_measurable() }
    invariant every suspect in suspects {
      suspect.position < position and @poll_of_others(suspect.position).is_outcome(suspect.vote)
    }

    invariant every done in 0..@examples.size {
      suspects.count(suspect => suspect.position == done)
        == Int(done < position and not @poll_of_others(done).is_winner(@examples[done].label))
    }

    others = rank_others(position, @examples, @distance)
    vote = hold_vote(others, @neighborhood_size, @examples, @is_balanced)
    proof vote_is_outcome(@poll_of_others(position), others, @examples, vote)
    proof one_winner(@poll_of_others(position), vote.label, example.label)
    if vote.label != example.label { suspects.push(Suspect { position, vote }) }
  }

  suspects.sort_by(suspect => -suspect.vote.share())
  suspects
}

// Says for each label what the others' vote gives its examples. The misses are the suspects, and it
// takes as long as finding those.
pub fn Classifier.report(self) -> List<LabelReport<L>> fails InvalidDistance {
  claim succeeds == (@examples.size == 1 or all_measurable(@examples, @distance))
  claim if succeeds and @examples.size == 1 { result.is_empty() }
  claim if succeeds and @examples.size > 1 {
    any given: List<L> {
      is_report(result, @examples.map(example => example.label), given) and @are_winners(given)
    }
  }

  // An only example has no vote, so it's neither right nor wrong.
  if @examples.size == 1 { return [] }

  own = @examples.map(example => example.label)
  suspects = @suspects()
  var given = List<L>()
  for position, label in own {
    invariant given.size == position
      and every done, answer in given { @poll_of_others(done).is_winner(answer) }

    given.push(suspects.first_where(suspect => suspect.position == position)?.vote.label else label)
  }

  report_on(own, given)
}

// Lists every example, nearest to the value first. `from` is only for a failure to report.
internal fn Classifier.ranking(self, value: T, from: Size? = none) -> List<Neighbor> {
  claim succeeds == @poll(value).is_measurable()
  claim if succeeds { @poll(value).is_ranked(result) }
  claim if succeeds {
    result.size == @examples.size
      and every neighbor in result { neighbor.position < @examples.size }
  }

  rank(measure(value, @examples, @distance, from))
}

// Ranks the examples that may vote on the one at `position`. All evaluation has to go through this.
fn rank_others<T, L>(
  position: Size,
  examples: [Example<T, L>],
  distance: fn(T, T) -> F64,
) -> List<Neighbor> {
  require position < examples.size

  claim if succeeds {
    every neighbor in result {
      neighbor.position != position and neighbor.position < examples.size
    }
  }

  claim succeeds
    == every other in examples { distance(examples[position].value, other.value) >= 0.0 }
  claim if succeeds { result.size == examples.size - 1 }

  // One ranking serves every size, balanced or not.
  claim if succeeds {
    every size: Int, is_balanced: Bool {
      poll_without(position, examples, distance, size, is_balanced).is_ranked(result)
    }
  }

  rank(measure(examples[position].value, examples, distance, from: position), left_out: position)
}

// The claims above are written in terms of these definitions.

// The list has the label that the others' vote gives each example.
spec fn Classifier.are_winners(self, given: [L]) -> Bool {
  given.size == @examples.size
    and every position, label in given { @poll_of_others(position).is_winner(label) }
}

// The poll on a value, with the neighborhood size that was chosen.
internal spec fn Classifier.poll(self, value: T) -> Poll<L> {
  poll_on(value, @examples, @distance, @neighborhood_size, @is_balanced, none)
}

spec fn Classifier.poll_of_others(self, position: Int) -> Poll<L> {
  require 0 <= position < @examples.size

  poll_without(position, @examples, @distance, @neighborhood_size, @is_balanced)
}
