// A classifier, which evaluates itself by leaving out each of its examples in turn.
import ./neighbors {
  Example, InvalidDistance, Neighbor, NoExamples, is_nearest_first, measure, rank,
}
import ./poll {
  Poll, all_measurable, leader_is_winner, one_winner, poll_on, poll_without, vote_is_outcome,
}
import ./reporting { LabelReport, is_report, report_on }
import ./voting {
  Vote, ballots_cast, ballots_of, census_of, count_labels, hold_vote, leaders, leads, one_leader,
  take_census, voter_count,
}

pub type NeighborhoodSize = Size where it >= 1

// How many examples got their own label from a vote of the others, with a neighborhood of one size.
// `average` is the fraction of each label's examples that did, averaged over the labels.
pub data Trial { size: NeighborhoodSize, correct: Size, average: F64 }

// An example whose label may be a mistake, and the vote of the others, which gave it another.
pub data Suspect<L> { position: Size, vote: Vote<L> }

// `trials` has each size that was tried, from 1 up. It's empty if there's only one example.
pub type Classifier<T: Owned + Copy, L: Owned + Copy + Key> {
  pub readonly examples: List<Example<T, L>>,
  pub readonly neighborhood_size: NeighborhoodSize,
  pub readonly is_balanced: Bool,
  pub readonly trials: List<Trial>,
  distance: fn(T, T) -> F64,
}
  claim @neighborhood_size <= max(@examples.size - 1, 1) and not @examples.is_empty()
  claim if @is_balanced and @examples.size > 1 { 2 * @neighborhood_size <= @examples.size }

// Tries every neighborhood size, up to `max_size` if that's given, and keeps the smallest of those
// that get the most examples right. It measures the distance from each example to every other.
//
// If `is_balanced`, each label's votes are divided by its number of examples, so that a rare label
// can win, and the size goes by each trial's `average`. That usually costs the common labels. It
// only tries sizes up to half of the examples. Once nearly all of them vote, every label weighs
// about the same, and a left-out vote can be right where a new value's never is.
//
// `distance` is called with the value that's being classified, and then an example's value.
pub fn Classifier.new(
  take examples: List<Example<T, L>>,
  take distance: fn(T, T) -> F64,
  max_size: NeighborhoodSize? = none,
  is_balanced: Bool = false,
) -> Classifier<T, L> fails NoExamples | InvalidDistance {
  claim (fails NoExamples) == (old examples).is_empty()
  claim (fails InvalidDistance) == not all_measurable(old examples, old distance)
  claim if succeeds {
    identical(result.examples, old examples)
      and identical(result.distance, old distance)
      and result.is_balanced == is_balanced
  }

  claim if succeeds {
    every at, trial in result.trials {
      trial.size == at + 1 and result.training().is_true_trial(trial)
    }
  }

  claim if succeeds and result.examples.size > 1 {
    count = result.examples.size
    if is_balanced {
      result.trials.size == min(count / 2, max_size else count)
        and is_best_on_average(result.neighborhood_size, result.trials)
    } else {
      result.trials.size == min(count - 1, max_size else count)
        and is_best(result.neighborhood_size, result.trials)
    }
  }

  if examples.is_empty() { fail NoExamples {} }
  largest = if is_balanced { examples.size / 2 } else { examples.size - 1 }
  training = Training { examples, distance, is_balanced }
  trials = training.run_trials(min(max_size else largest, largest))
  Classifier {
    examples: take training.examples,
    neighborhood_size: if is_balanced { best_size_on_average(trials) } else { best_size(trials) },
    is_balanced,
    trials,
    distance: take training.distance,
  }
}

// Returns the label that the nearest examples vote for, and who voted which way.
pub fn Classifier.classify(self, value: T) -> Vote<L> fails InvalidDistance {
  claim succeeds == @poll(value).is_measurable()
  claim if succeeds { @poll(value).is_outcome(result) }

  ranking = @ranking(value)
  vote = hold_vote(ranking, @neighborhood_size, @examples, @is_balanced)
  proof vote_is_outcome(@poll(value), ranking, @examples, vote)
  vote
}

// Lists every example, nearest to the value first. `from` is only for a failure to report.
internal fn Classifier.ranking(self, value: T, from: Size? = none) -> List<Neighbor> {
  claim succeeds == @poll(value).is_measurable()
  claim if succeeds { @poll(value).is_ranked(result) }
  claim if succeeds {
    result.size == @examples.size
      and every neighbor in result { neighbor.position < @examples.size }
  }

  rank(measure(value, @examples, @distance, from))
}

// Returns the examples that the others outvote. Those where the winner has the largest share come
// first. Like training, it measures the distance from each example to every other.
pub fn Classifier.suspects(self) -> List<Suspect<L>> fails InvalidDistance {
  claim if succeeds {
    every suspect in result {
      suspect.position < @examples.size
        and suspect.vote.label != @examples[suspect.position].label
        and (every voter in suspect.vote.supporters { voter.position != suspect.position })
        and (every voter in suspect.vote.dissenters { voter.position != suspect.position })
    }
  }

  claim succeeds == (@examples.size == 1 or all_measurable(@examples, @distance))
  claim if succeeds {
    every suspect in result { @poll_of_others(suspect.position).is_outcome(suspect.vote) }
  }

  // Each example that the others outvote is listed once, and no other is.
  claim if succeeds and @examples.size > 1 {
    every position, example in @examples {
      result.count(suspect => suspect.position == position)
        == Int(not @poll_of_others(position).is_winner(example.label))
    }
  }

  // An only example has nobody to vote on it.
  if @examples.size == 1 { return [] }

  var suspects = List<Suspect<L>>()
  for position, example in @examples {
    invariant every done in 0..position { @poll_of_others(done).is_measurable() }
    invariant every suspect in suspects {
      suspect.position < position and @poll_of_others(suspect.position).is_outcome(suspect.vote)
    }

    invariant every done in 0..@examples.size {
      suspects.count(suspect => suspect.position == done)
        == Int(done < position and not @poll_of_others(done).is_winner(@examples[done].label))
    }

    others = rank_others(position, @examples, @distance)
    vote = hold_vote(others, @neighborhood_size, @examples, @is_balanced)
    proof vote_is_outcome(@poll_of_others(position), others, @examples, vote)
    proof one_winner(@poll_of_others(position), vote.label, example.label)
    if vote.label != example.label { suspects.push(Suspect { position, vote }) }
  }

  suspects.sort_by(suspect => -suspect.vote.share())
  suspects
}

// Says for each label what the others' vote gives its examples. The misses are the suspects, and it
// takes as long as finding those.
pub fn Classifier.report(self) -> List<LabelReport<L>> fails InvalidDistance {
  claim succeeds == (@examples.size == 1 or all_measurable(@examples, @distance))
  claim if succeeds and @examples.size == 1 { result.is_empty() }
  claim if succeeds and @examples.size > 1 {
    any given: List<L> {
      is_report(result, @examples.map(example => example.label), given) and @are_winners(given)
    }
  }

  // An only example has no vote, so it's neither right nor wrong.
  if @examples.size == 1 { return [] }

  own = @examples.map(example => example.label)
  suspects = @suspects()
  var given = List<L>()
  for position, label in own {
    invariant given.size == position
      and every done, answer in given { @poll_of_others(done).is_winner(answer) }

    given.push(suspects.first_where(suspect => suspect.position == position)?.vote.label else label)
  }

  report_on(own, given)
}

// Ranks the examples that may vote on the one at `position`. All evaluation has to go through this.
fn rank_others<T, L>(
  position: Size,
  examples: [Example<T, L>],
  distance: fn(T, T) -> F64,
) -> List<Neighbor> {
  require position < examples.size

  claim if succeeds {
    every neighbor in result {
      neighbor.position != position and neighbor.position < examples.size
    }
  }

  claim succeeds
    == every other in examples { distance(examples[position].value, other.value) >= 0.0 }
  claim if succeeds { result.size == examples.size - 1 }

  // One ranking serves every size, balanced or not.
  claim if succeeds {
    every size: Int, is_balanced: Bool {
      poll_without(position, examples, distance, size, is_balanced).is_ranked(result)
    }
  }

  rank(measure(examples[position].value, examples, distance, from: position), left_out: position)
}

// All that a left-out vote depends on, apart from the size.
type Training<T: Owned + Copy, L: Owned + Copy + Key> {
  examples: List<Example<T, L>>,
  distance: fn(T, T) -> F64,
  is_balanced: Bool,
}

// Returns a trial for each size, from 1 up to `max_size`.
fn Training.run_trials(self, max_size: Size) -> List<Trial> {
  proved require max_size < @examples.size

  claim succeeds == all_measurable(@examples, @distance)
  claim if succeeds {
    result.size == max_size
      and every at, trial in result { trial.size == at + 1 and @is_true_trial(trial) }
  }

  credits = credits_of(@examples)
  trials_from(@try_sizes(max_size, credits), credits)
}

// Returns a tally for each size, from 1 up.
fn Training.try_sizes(self, max_size: Size, credits: [i128]) -> List<Tally> {
  require max_size < @examples.size
  proved require are_credits(credits, @examples)

  claim succeeds == all_measurable(@examples, @distance)
  claim if succeeds {
    result.size == max_size
      and every at, tally in result { tally.correct == @score(at + 1, @examples.size) }
  }

  claim if succeeds {
    every at, tally in result {
      tally.credit == @credit_earned(at + 1, @examples.size) and 0 <= tally.credit <= credits.sum()
    }
  }

  var tallies = List.filled(max_size, Tally { correct: 0, credit: 0 })
  for position in 0..@examples.size {
    invariant tallies.size == max_size
      and every at, tally in tallies { tally.correct == @score(at + 1, position) }

    invariant every at, tally in tallies {
      tally.credit == @credit_earned(at + 1, position)
        and 0 <= tally.credit <= credits[..position].sum()
    }

    others = rank_others(position, @examples, @distance)
    spec before = tallies
    score_example(edit tallies, position, credits[position], others, @examples, @is_balanced)
    prove every at, tally in tallies {
      tally.correct == before[at].correct + Int(@gets_own_label(position, at + 1))
        and tally.credit
          == before[at].credit
            + if @gets_own_label(position, at + 1) { credits[position] } else { 0 }
    } by {
      leader_is_winner(
        poll_without(position, @examples, @distance, at + 1, @is_balanced),
        others,
        @examples,
        @examples[position].label,
      )
    }
  }

  tallies
}

fn trials_from(tallies: [Tally], credits: [i128]) -> List<Trial> {
  proved require not credits.is_empty() and every credit in credits { 1 <= credit <= label_credit }
  proved require every tally in tallies { 0 <= tally.credit <= credits.sum() }

  claim never panics
  claim result.size == tallies.size and every at, trial in result {
    trial.size == at + 1
      and trial.correct == tallies[at].correct
      and is_fraction(trial.average, tallies[at].credit, credits.sum())
      and 0.0 <= trial.average <= 1.0
  }

  proof credits_fit(credits)
  possible = credits.sum()
  List.filled_by(tallies.size, at => Trial {
    size: at + 1,
    correct: tallies[at].correct,
    average: fraction(tallies[at].credit, possible),
  })
}

// Divides before converting, since turning each number into a float would round them both.
fn fraction(part: i128, whole: i128) -> F64 {
  require 0 <= part <= whole, whole >= 1

  claim is_fraction(result, part, whole) and 0.0 <= result <= 1.0

  steps = i128(1 << 62).mul_div(part, whole, :floor) else never
  F64(Int(steps)) / F64(1 << 62)
}

// The examples that one size has got right so far, and their total credit.
type Tally { correct: Size, credit: i128 }

// Each label is worth this much, so that a size needs one total and not one for each label. Whole
// numbers add up without rounding, where six sixths as floats come to less than 1. This one is so
// large that a remainder is too small to show in an average, and any list's total still fits.
const label_credit: i128 = 1 << 78

// Returns what each example is worth, which is an equal part of its label's credit.
fn credits_of<T, L: Owned + Copy + Key>(examples: [Example<T, L>]) -> List<i128> {
  claim are_credits(result, examples)
  claim result.sum() == range_list(0, examples.size).sum(position => credit_of(position, examples))

  counts = count_labels(examples.map(example => example.label))
  examples.map(example => label_credit / (counts.get(example.label) else panic("it was counted")))
}

// Credits each size whose vote gives the example at `position` its own label.
fn score_example<T, L: Owned + Copy + Key>(
  edit tallies: [Tally],
  position: Size,
  credit: i128,
  others: [Neighbor],
  examples: [Example<T, L>],
  is_balanced: Bool,
) {
  proved require every neighbor in others { neighbor.position != position }
  proved require every neighbor in others { neighbor.position < examples.size }
  proved require position < examples.size
  proved require is_nearest_first(others) and tallies.size <= others.size
  proved require every tally in tallies { tally.correct <= position }
  proved require 0 <= credit <= label_credit
  proved require every tally in tallies { 0 <= tally.credit <= position * label_credit }

  claim tallies.size == (old tallies).size and every at, tally in tallies {
    tally.correct
      == (old tallies)[at].correct + Int(
        leads(
          examples[position].label,
          ballots_cast(others, at + 1, examples),
          census_of(others, examples, is_balanced),
        )
      )
  }

  claim every at, tally in tallies {
    tally.credit
      == (old tallies)[at].credit
        + if tally.correct > (old tallies)[at].correct { credit } else { 0 }
  }

  spec census = census_of(others, examples, is_balanced)
  winners = leaders(ballots_of(others, examples), take_census(others, examples, is_balanced))
  var voters: Size = 0
  for done, edit tally in tallies {
    invariant voters == if done == 0 { 0 } else { voter_count(others, done) }

    // An importer's `claim never panics` proves this loop again, and needs it spelled out.
    invariant tallies.size == (old tallies).size
      and every at in done..tallies.size { tallies[at] == (old tallies)[at] }

    // This is the part that's done.
    invariant every at in 0..done {
      tallies[at].correct
          == (old tallies)[at].correct
            + Int(leads(examples[position].label, ballots_cast(others, at + 1, examples), census))
        and tallies[at].credit
          == (old tallies)[at].credit
            + if tallies[at].correct > (old tallies)[at].correct { credit } else { 0 }
    }

    // Sizes that end within one run of ties have the same voters, so the run is only read once.
    // Once the voters fall short of the size, the rest are infinitely far, and no more will join.
    if voters == done { voters = voter_count(others, done + 1) }
    prove voters == voter_count(others, done + 1)
    prove identical(
      ballots_of(others, examples)[..voters],
      ballots_cast(others, done + 1, examples),
    )

    // The winner leads these ballots.
    prove leads(winners[voters - 1], ballots_cast(others, done + 1, examples), census)

    // Only one label does.
    proof one_leader(
      winners[voters - 1],
      examples[position].label,
      ballots_cast(others, done + 1, examples),
      census,
    )

    // The totals have room for one more example.
    prove tally.correct <= position and 0 <= tally.credit <= position * label_credit
    if winners[voters - 1] == examples[position].label {
      tally.correct += 1
      tally.credit += credit
    }
  }
}

fn best_size(trials: [Trial]) -> NeighborhoodSize {
  trials.max_by(trial => (trial.correct, -trial.size))?.size else 1
}

fn best_size_on_average(trials: [Trial]) -> NeighborhoodSize {
  proved require every at, trial in trials { trial.size == at + 1 and 0.0 <= trial.average <= 1.0 }

  claim if trials.is_empty() { result == 1 } else { is_best_on_average(result, trials) }

  best = trials.map(trial => trial.average).max() else return 1
  trials.first_where(trial => best - trial.average <= 1e-9)?.size
    else panic("the best is near enough to itself")
}

// The trial has the number and the average that the polls of its size come to.
spec fn Training.is_true_trial(self, trial: Trial) -> Bool {
  trial.correct == @score(trial.size, @examples.size)
    and @has_true_average(trial)
    and 0.0 <= trial.average <= 1.0
}

// How many of the first `count` examples get their own label from a poll of all the others.
spec fn Training.score(self, size: Int, count: Int) -> Int {
  range_list(0, count).count(position => @gets_own_label(position, size))
}

// Each label has the same credit, split evenly among its examples. So the part of all the credit
// that's earned is the fraction of each label's examples that are right, averaged over the labels.
spec fn Training.has_true_average(self, trial: Trial) -> Bool {
  possible = range_list(0, @examples.size).sum(position => credit_of(position, @examples))
  is_fraction(trial.average, @credit_earned(trial.size, @examples.size), possible)
}

// The number is `part / whole`, to 62 binary places.
spec fn is_fraction(number: F64, part: Int, whole: Int) -> Bool {
  steps = (1 << 62) * part / max(whole, 1)
  whole >= 1 and 0 <= steps <= 1 << 62 and identical(number, F64(steps) / F64(1 << 62))
}

// The credit of those of the first `count` examples that get their own label.
spec fn Training.credit_earned(self, size: Int, count: Int) -> Int {
  range_list(0, count).sum(position => {
    if @gets_own_label(position, size) { credit_of(position, @examples) } else { 0 }
  })
}

spec fn are_credits<T, L: Equal>(credits: [i128], examples: [Example<T, L>]) -> Bool {
  credits.size == examples.size and every position, credit in credits {
    credit == credit_of(position, examples) and 1 <= credit <= label_credit
  }
}

// This has its own `1 << 78` on purpose. If it used `label_credit`, making that too small would
// spoil the averages and leave every claim true.
spec fn credit_of<T, L: Equal>(position: Int, examples: [Example<T, L>]) -> Int {
  own = examples.get(position) else return 0
  (1 << 78) / max(examples.count(example => example.label == own.label), 1)
}

spec fn Training.gets_own_label(self, position: Int, size: Int) -> Bool {
  0 <= position < @examples.size
    and poll_without(position, @examples, @distance, size, @is_balanced)
      .is_winner(@examples[position].label)
}

// No size did better than this one, and no smaller size did as well.
spec fn is_best(size: Int, trials: [Trial]) -> Bool {
  any best in trials {
    best.size == size and every trial in trials {
      trial.correct < best.correct or (trial.correct == best.correct and trial.size >= size)
    }
  }
}

// No size's average is more than 1e-9 above this one's, which isn't so of any smaller size.
spec fn is_best_on_average(size: Int, trials: [Trial]) -> Bool {
  1 <= size <= trials.size
    and is_near_best(trials[size - 1], trials)
    and every smaller in trials[..size - 1] { not is_near_best(smaller, trials) }
}

spec fn is_near_best(trial: Trial, trials: [Trial]) -> Bool {
  every other in trials { other.average - trial.average <= 1e-9 }
}

spec fn Classifier.training(self) -> Training<T, L> {
  Training { examples: @examples, distance: @distance, is_balanced: @is_balanced }
}

// The list has the label that the others' vote gives each example.
spec fn Classifier.are_winners(self, given: [L]) -> Bool {
  given.size == @examples.size
    and every position, label in given { @poll_of_others(position).is_winner(label) }
}

// The poll on a value, with the neighborhood size that was chosen.
internal spec fn Classifier.poll(self, value: T) -> Poll<L> {
  poll_on(value, @examples, @distance, @neighborhood_size, @is_balanced, none)
}

spec fn Classifier.poll_of_others(self, position: Int) -> Poll<L> {
  require 0 <= position < @examples.size

  poll_without(position, @examples, @distance, @neighborhood_size, @is_balanced)
}

proof fn credits_fit(credits: [i128]) {
  require every credit in credits { 1 <= credit <= label_credit }

  claim credits.size <= credits.sum() <= credits.size * label_credit
  claim every end in 0..=credits.size { 0 <= credits[..end].sum() <= end * label_credit }
}
