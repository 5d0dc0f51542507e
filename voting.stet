// The vote among a value's nearest examples. Each voter has one vote, and the heaviest label wins.
// A label's weight is its votes, which a balanced vote divides by its number of examples.

part proofs/voting

import ./neighbors { Example, Neighbor, is_nearest_first }

// The label that won, and the examples that voted for and against it, each nearest first.
pub data Vote<L> { label: L, supporters: List<Neighbor>, dissenters: List<Neighbor> }

// Returns the part of the votes that the winner got, up to 1. Each voter counts once, even in a
// balanced vote.
pub fn Vote.share(self) -> F64 {
  F64(@supporters.size) / F64(@supporters.size + @dissenters.size)
}

// Returns how many neighbors vote, if the neighborhood's size is `size`. Any that are exactly as
// near as the last of those vote too. Otherwise, with a distance that often ties, the labels that
// the caller listed first would be favored. But those that are infinitely far only vote if they
// all are, so there may be fewer voters than `size`.
pub fn voter_count(ranking: [Neighbor], size: Size) -> Size {
  require 1 <= size <= ranking.size

  claim 1 <= result <= ranking.size
  claim if is_nearest_first(ranking) {
    every place, neighbor in ranking {
      (place < result)
        == (neighbor.distance <= ranking[size - 1].distance
          and (neighbor.distance.is_finite() or not ranking[0].distance.is_finite()))
    }
  }

  if ranking[0].distance.is_finite() and not ranking[size - 1].distance.is_finite() {
    return ranking.find_where(neighbor => not neighbor.distance.is_finite())
      else panic("the last in the neighborhood is infinitely far")
  }

  var count = size
  while count < ranking.size and ranking[count].distance == ranking[size - 1].distance {
    count += 1
  }

  count
}

// Returns how many times each label appears.
pub fn count_labels<L: Key + Copy + Owned>(labels: [L]) -> Map<L, Int> {
  claim every label: L {
    result.has(label) == (labels.count_of(label) > 0)
      and (result.get(label) else 0) == labels.count_of(label)
  }

  var counts = Map<L, Int>()
  for done, label in labels {
    invariant every other: L {
      counts.has(other) == (labels[..done].count_of(other) > 0)
        and (counts.get(other) else 0) == labels[..done].count_of(other)
    }

    counts.increment(label)
  }

  counts
}

// The label's weight is `votes / divisor`. `arrival` is the number of labels that got a vote before
// this one did.
type Standing { votes: Size, divisor: Int, arrival: Size }

// Multiplying out compares the two fractions exactly.
fn Standing.beats(self, other: Standing) -> Bool {
  mine = i128(@votes) * other.divisor
  theirs = i128(other.votes) * @divisor
  mine > theirs or (mine == theirs and @arrival < other.arrival)
}

// Returns the label that leads after each ballot, so that one count serves for every
// neighborhood size. Of labels that have equal weight, the one whose first ballot came first leads.
// A label that's in the census has its votes divided by the number of times that it's there.
pub fn leaders<L: Key + Copy + Owned>(ballots: [L], census: [L]) -> List<L> {
  claim result.size == ballots.size
  claim every last, leader in result { leads(leader, ballots[..last + 1], census) }

  divisors = count_labels(census)
  var standings = Map<L, Standing>(), found = List<L>()
  var best = Standing { votes: 0, divisor: 1, arrival: 0 }
  spec var firsts = List<Int>()  // Where each label's first ballot is, in order of arrival.
  for done, label in ballots {
    invariant firsts.size == standings.size
    invariant every later, first in firsts {
      0 <= first < done and every earlier in 0..later { firsts[earlier] < first }
    }

    invariant every other, standing in standings {
      standing.arrival < firsts.size
        and ballots[firsts[standing.arrival]] == other
        and standing.divisor == divisor(other, census)
    }

    invariant every at in 0..done {
      standings.get(ballots[at]) is some(standing) and firsts[standing.arrival] <= at
    }

    invariant done == 0 or leads_from(firsts[best.arrival], ballots[..done], census)

    invariant if done == 0 {
      best.votes == 0 and best.divisor == 1
    } else {
      standings.get(found[done - 1]) == some(best)
    }

    invariant every last, leader in found { leads(leader, ballots[..last + 1], census) }
    invariant found.size == done
    invariant every other: L {
      (standings.get(other)?.votes else 0) == ballots[..done].count_of(other)
    }

    spec firsts = if standings.has(label) { firsts } else { firsts + [done] }
    var standing = standings.get(label)
      else Standing { votes: 0, divisor: divisors.get(label) else 1, arrival: standings.size }
    standing.votes += 1
    standings[label] = standing
    proof {
      if done > 0 {
        lead_passes(firsts[best.arrival], firsts[standing.arrival], ballots, done, census)
      }

      prove standing.votes == ballots[..done + 1].count_of(label)
        and standing.divisor == divisor(label, census)
      prove if done == 0 or found[done - 1] == label { standing.beats(best) }
      prove if done > 0 and found[done - 1] != label {
        margin(label, found[done - 1], ballots[..done + 1], census)
          == standing.votes * best.divisor - best.votes * standing.divisor
      }
    }

    if standing.beats(best) {
      best = standing
      found.push(label)
    } else {
      found.push(found[done - 1])
    }

    prove leads_from(firsts[best.arrival], ballots[..done + 1], census)
  }

  found
}

pub spec fn divisor<L: Exact + Equal>(label: L, census: [L]) -> Int {
  max(census.count_of(label), 1)
}

// This is above zero if `a` is heavier than `b`, and zero if they tie.
pub spec fn margin<L: Exact + Equal>(a: L, b: L, ballots: [L], census: [L]) -> Int {
  ballots.count_of(a) * divisor(b, census) - ballots.count_of(b) * divisor(a, census)
}

// No label is heavier than this one, and none that's as heavy got a vote before it did.
pub spec fn leads<L: Exact + Equal>(label: L, ballots: [L], census: [L]) -> Bool {
  any first, ballot in ballots { ballot == label and leads_from(first, ballots, census) }
}

pub spec fn leads_from<L: Exact + Equal>(first: Int, ballots: [L], census: [L]) -> Bool {
  0 <= first < ballots.size and every at, other in ballots {
    margin(ballots[first], other, ballots, census) > 0
      or (margin(ballots[first], other, ballots, census) == 0 and first <= at)
  }
}

// Returns the label that each voter votes for.
pub fn ballots_of<T, L: Copy>(voters: [Neighbor], examples: [Example<T, L>]) -> List<L> {
  claim result.size == voters.size
  claim every at, voter in voters { identical(result[at], examples[voter.position].label) }

  voters.map(voter => examples[voter.position].label)
}

// Returns the labels of the examples that a vote's weights count, which is none unless it's
// balanced. They come from the ranking, so an example that's left out of that isn't counted.
pub fn take_census<T, L: Copy>(
  ranking: [Neighbor],
  examples: [Example<T, L>],
  is_balanced: Bool,
) -> List<L> {
  claim identical(result, census_of(ranking, examples, is_balanced))

  if is_balanced { ballots_of(ranking, examples) } else { [] }
}

pub spec fn census_of<T, L>(
  ranking: [Neighbor],
  examples: [Example<T, L>],
  is_balanced: Bool,
) -> List<L> {
  require not is_balanced or every neighbor in ranking { neighbor.position < examples.size }

  if is_balanced { ranking.map(neighbor => examples[neighbor.position].label) } else { [] }
}

// The ballots of the neighbors that vote, if the neighborhood's size is `size`.
pub spec fn ballots_cast<T, L>(
  ranking: [Neighbor],
  size: Size,
  examples: [Example<T, L>],
) -> List<L> {
  require 1 <= size <= ranking.size
  require every voter in ranking[..voter_count(ranking, size)] { voter.position < examples.size }

  ranking[..voter_count(ranking, size)].map(voter => examples[voter.position].label)
}

// Holds the vote of a neighborhood of this size, whose voters `voter_count` decides.
pub fn hold_vote<T, L: Key + Copy + Owned>(
  ranking: [Neighbor],
  size: Size,
  examples: [Example<T, L>],
  is_balanced: Bool,
) -> Vote<L> {
  require 1 <= size <= ranking.size

  spec nearest = ranking[..voter_count(ranking, size)]
  spec census = census_of(ranking, examples, is_balanced)
  claim leads(result.label, ballots_cast(ranking, size, examples), census)
  claim identical(
    result.supporters,
    nearest.filter(voter => examples[voter.position].label == result.label),
  )
  claim identical(
    result.dissenters,
    nearest.filter(voter => examples[voter.position].label != result.label),
  )

  voters = ranking[..voter_count(ranking, size)]
  label = leaders(
    ballots_of(voters, examples),
    take_census(ranking, examples, is_balanced),
  )[voters.size - 1]
  Vote {
    label,
    supporters: voters.filter(voter => examples[voter.position].label == label),
    dissenters: voters.filter(voter => examples[voter.position].label != label),
  }
}
