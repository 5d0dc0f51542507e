// Tries each neighborhood size, by leaving out each example in turn, and picks the best.

part of classifier

// All that a left-out vote depends on, apart from the size.
type Training<T: Owned + Copy, L: Owned + Copy + Key> {
  examples: List<Example<T, L>>,
  distance: fn(T, T) -> F64,
  is_balanced: Bool,
}

// The examples that one size has got right so far, and their total credit.
type Tally { correct: Size, credit: i128 }

// Returns a trial for each size, from 1 up to `max_size`.
fn Training.run_trials(self, max_size: Size) -> List<Trial> {
  proved require max_size < @examples.size

  claim succeeds == all_measurable(@examples, @distance)
  claim if succeeds {
    result.size == max_size
      and every at, trial in result { trial.size == at + 1 and @is_true_trial(trial) }
  }

  credits = credits_of(@examples)
  trials_from(@try_sizes(max_size, credits), credits)
}

// Returns a tally for each size, from 1 up.
fn Training.try_sizes(self, max_size: Size, credits: [i128]) -> List<Tally> {
  require max_size < @examples.size
  proved require are_credits(credits, @examples)

  claim succeeds == all_measurable(@examples, @distance)
  claim if succeeds {
    result.size == max_size
      and every at, tally in result { tally.correct == @score(at + 1, @examples.size) }
  }

  claim if succeeds {
    every at, tally in result {
      tally.credit == @credit_earned(at + 1, @examples.size) and 0 <= tally.credit <= credits.sum()
    }
  }

  var tallies = List.filled(max_size, Tally { correct: 0, credit: 0 })
  for position in 0..@examples.size {
    invariant tallies.size == max_size
      and every at, tally in tallies { tally.correct == @score(at + 1, position) }

    invariant every at, tally in tallies {
      tally.credit == @credit_earned(at + 1, position)
        and 0 <= tally.credit <= credits[..position].sum()
    }

    others = rank_others(position, @examples, @distance)
    spec before = tallies
    score_example(edit tallies, position, credits[position], others, @examples, @is_balanced)
    prove every at, tally in tallies {
      tally.correct == before[at].correct + Int(@gets_own_label(position, at + 1))
        and tally.credit
          == before[at].credit
            + if @gets_own_label(position, at + 1) { credits[position] } else { 0 }
    } by {
      leader_is_winner(
        poll_without(position, @examples, @distance, at + 1, @is_balanced),
        others,
        @examples,
        @examples[position].label,
      )
    }
  }

  tallies
}

// Credits each size whose vote gives the example at `position` its own label.
fn score_example<T, L: Owned + Copy + Key>(
  edit tallies: [Tally],
  position: Size,
  credit: i128,
  others: [Neighbor],
  examples: [Example<T, L>],
  is_balanced: Bool,
) {
  proved require every neighbor in others { neighbor.position != position }
  proved require every neighbor in others { neighbor.position < examples.size }
  proved require position < examples.size
  proved require is_nearest_first(others) and tallies.size <= others.size
  proved require every tally in tallies { tally.correct <= position }
  proved require 0 <= credit <= label_credit
  proved require every tally in tallies { 0 <= tally.credit <= position * label_credit }

  claim tallies.size == (old tallies).size and every at, tally in tallies {
    tally.correct
      == (old tallies)[at].correct + Int(
        leads(
          examples[position].label,
          ballots_cast(others, at + 1, examples),
          census_of(others, examples, is_balanced),
        )
      )
  }

  claim every at, tally in tallies {
    tally.credit
      == (old tallies)[at].credit
        + if tally.correct > (old tallies)[at].correct { credit } else { 0 }
  }

  spec census = census_of(others, examples, is_balanced)
  winners = leaders(ballots_of(others, examples), take_census(others, examples, is_balanced))
  var voters: Size = 0
  for done, edit tally in tallies {
    invariant voters == if done == 0 { 0 } else { voter_count(others, done) }

    // An importer's `claim never panics` proves this loop again, and needs it spelled out.
    invariant tallies.size == (old tallies).size
      and every at in done..tallies.size { tallies[at] == (old tallies)[at] }

    // This is the part that's done.
    invariant every at in 0..done {
      tallies[at].correct
          == (old tallies)[at].correct
            + Int(leads(examples[position].label, ballots_cast(others, at + 1, examples), census))
        and tallies[at].credit
          == (old tallies)[at].credit
            + if tallies[at].correct > (old tallies)[at].correct { credit } else { 0 }
    }

    // Sizes that end within one run of ties have the same voters, so the run is only read once.
    // Once the voters fall short of the size, the rest are infinitely far, and no more will join.
    if voters == done { voters = voter_count(others, done + 1) }
    prove voters == voter_count(others, done + 1)
    prove identical(
      ballots_of(others, examples)[..voters],
      ballots_cast(others, done + 1, examples),
    )

    // The winner leads these ballots.
    prove leads(winners[voters - 1], ballots_cast(others, done + 1, examples), census)

    // Only one label does.
    proof one_leader(
      winners[voters - 1],
      examples[position].label,
      ballots_cast(others, done + 1, examples),
      census,
    )

    // The totals have room for one more example.
    prove tally.correct <= position and 0 <= tally.credit <= position * label_credit
    if winners[voters - 1] == examples[position].label {
      tally.correct += 1
      tally.credit += credit
    }
  }
}

fn trials_from(tallies: [Tally], credits: [i128]) -> List<Trial> {
  proved require not credits.is_empty() and every credit in credits { 1 <= credit <= label_credit }
  proved require every tally in tallies { 0 <= tally.credit <= credits.sum() }

  claim never panics
  claim result.size == tallies.size and every at, trial in result {
    trial.size == at + 1
      and trial.correct == tallies[at].correct
      and is_fraction(trial.average, tallies[at].credit, credits.sum())
      and 0.0 <= trial.average <= 1.0
  }

  proof credits_fit(credits)
  possible = credits.sum()
  List.filled_by(tallies.size, at => Trial {
    size: at + 1,
    correct: tallies[at].correct,
    average: fraction(tallies[at].credit, possible),
  })
}

fn best_size(trials: [Trial]) -> NeighborhoodSize {
  trials.max_by(trial => (trial.correct, -trial.size))?.size else 1
}

fn best_size_on_average(trials: [Trial]) -> NeighborhoodSize {
  proved require every at, trial in trials { trial.size == at + 1 and 0.0 <= trial.average <= 1.0 }

  claim if trials.is_empty() { result == 1 } else { is_best_on_average(result, trials) }

  best = trials.map(trial => trial.average).max() else return 1
  trials.first_where(trial => best - trial.average <= 1e-9)?.size
    else panic("the best is near enough to itself")
}

// The claims above are written in terms of these definitions.

// The trial has the number and the average that the polls of its size come to.
spec fn Training.is_true_trial(self, trial: Trial) -> Bool {
  trial.correct == @score(trial.size, @examples.size)
    and @has_true_average(trial)
    and 0.0 <= trial.average <= 1.0
}

// How many of the first `count` examples get their own label from a poll of all the others.
spec fn Training.score(self, size: Int, count: Int) -> Int {
  range_list(0, count).count(position => @gets_own_label(position, size))
}

// Each label has the same credit, split evenly among its examples. So the part of all the credit
// that's earned is the fraction of each label's examples that are right, averaged over the labels.
spec fn Training.has_true_average(self, trial: Trial) -> Bool {
  possible = range_list(0, @examples.size).sum(position => credit_of(position, @examples))
  is_fraction(trial.average, @credit_earned(trial.size, @examples.size), possible)
}

// The credit of those of the first `count` examples that get their own label.
spec fn Training.credit_earned(self, size: Int, count: Int) -> Int {
  range_list(0, count).sum(position => {
    if @gets_own_label(position, size) { credit_of(position, @examples) } else { 0 }
  })
}

spec fn Training.gets_own_label(self, position: Int, size: Int) -> Bool {
  0 <= position < @examples.size
    and poll_without(position, @examples, @distance, size, @is_balanced)
      .is_winner(@examples[position].label)
}

// No size did better than this one, and no smaller size did as well.
spec fn is_best(size: Int, trials: [Trial]) -> Bool {
  any best in trials {
    best.size == size and every trial in trials {
      trial.correct < best.correct or (trial.correct == best.correct and trial.size >= size)
    }
  }
}

// No size's average is more than 1e-9 above this one's, which isn't so of any smaller size.
spec fn is_best_on_average(size: Int, trials: [Trial]) -> Bool {
  1 <= size <= trials.size
    and is_near_best(trials[size - 1], trials)
    and every smaller in trials[..size - 1] { not is_near_best(smaller, trials) }
}

spec fn is_near_best(trial: Trial, trials: [Trial]) -> Bool {
  every other in trials { other.average - trial.average <= 1e-9 }
}
