// The vote among a value's nearest examples. Each voter has one vote.
import ./neighbors { Example, Neighbor, is_nearest_first }

// The label that won, and the examples that voted for and against it, each nearest first.
pub data Vote<L> { label: L, supporters: List<Neighbor>, dissenters: List<Neighbor> }

// Returns the part of the votes that the winner got, up to 1.
pub fn Vote.share(self) -> F64 {
  F64(@supporters.size) / F64(@supporters.size + @dissenters.size)
}

// Returns how many neighbors vote, if the neighborhood's size is `size`. Any that are exactly as
// near as the last of those vote too. Otherwise, with a distance that often ties, the labels that
// the caller listed first would be favored.
pub fn voter_count(ranking: [Neighbor], size: Size) -> Size {
  require 1 <= size <= ranking.size

  claim size <= result <= ranking.size
  claim if is_nearest_first(ranking) {
    every place, neighbor in ranking {
      (place < result) == (neighbor.distance <= ranking[size - 1].distance)
    }
  }

  var count = size
  while count < ranking.size and ranking[count].distance == ranking[size - 1].distance {
    count += 1
  }

  count
}

// Returns how many times each label appears.
pub fn count_labels<L: Key + Copy + Owned>(labels: [L]) -> Map<L, Int> {
  var counts = Map<L, Int>()
  for label in labels { counts.increment(label) }
  counts
}

// `arrival` is the number of labels that got a vote before this one did.
type Standing { votes: Size, arrival: Size }

fn Standing.beats(self, other: Standing) -> Bool {
  @votes > other.votes or (@votes == other.votes and @arrival < other.arrival)
}

// Returns the label that leads after each ballot, so that one count serves for every
// neighborhood size. Of labels that have equal votes, the one whose first ballot came first leads.
pub fn leaders<L: Key + Copy + Owned>(ballots: [L]) -> List<L> {
  claim result.size == ballots.size
  claim every last, leader in result { has_most_votes(leader, ballots[..last + 1]) }
  claim every last, leader in result { leads(leader, ballots[..last + 1]) }

  var standings = Map<L, Standing>(), found = List<L>(), best = Standing { votes: 0, arrival: 0 }
  spec var firsts = List<Int>()  // Where each label's first ballot is, in order of arrival.
  for done, label in ballots {
    invariant firsts.size == standings.size
    invariant every later, first in firsts {
      0 <= first < done and every earlier in 0..later { firsts[earlier] < first }
    }

    invariant every other, standing in standings {
      standing.arrival < firsts.size and ballots[firsts[standing.arrival]] == other
    }

    invariant every at in 0..done {
      standings.get(ballots[at]) is some(standing)
        and firsts[standing.arrival] <= at
        and not standing.beats(best)
    }

    invariant done == 0 or standings.get(found[done - 1]) == some(best)
    invariant every last, leader in found { leads(leader, ballots[..last + 1]) }
    invariant found.size == done
    invariant every other: L {
      (standings.get(other)?.votes else 0) == ballots[..done].count_of(other)
    }

    invariant every other: L { ballots[..done].count_of(other) <= best.votes }
    invariant best.votes == if done == 0 { 0 } else { ballots[..done].count_of(found[done - 1]) }
    invariant every last, leader in found { has_most_votes(leader, ballots[..last + 1]) }

    spec firsts = if standings.has(label) { firsts } else { firsts + [done] }
    var standing = standings.get(label) else Standing { votes: 0, arrival: standings.size }
    standing.votes += 1
    standings[label] = standing
    if standing.beats(best) {
      best = standing
      found.push(label)
    } else {
      found.push(found[done - 1])
    }

    prove leads_from(firsts[best.arrival], ballots[..done + 1])
  }

  found
}

pub spec fn has_most_votes<L: Exact + Equal>(label: L, ballots: [L]) -> Bool {
  every other in ballots { ballots.count_of(other) <= ballots.count_of(label) }
}

// No label has more votes than this one, and none that has as many got a vote before it did.
pub spec fn leads<L: Exact + Equal>(label: L, ballots: [L]) -> Bool {
  any first, ballot in ballots { ballot == label and leads_from(first, ballots) }
}

pub spec fn leads_from<L: Exact + Equal>(first: Int, ballots: [L]) -> Bool {
  0 <= first < ballots.size and every at, other in ballots {
    ballots.count_of(other) < ballots.count_of(ballots[first])
      or (ballots.count_of(other) == ballots.count_of(ballots[first]) and first <= at)
  }
}

// Returns the label that each voter votes for.
pub fn ballots_of<T, L: Copy>(voters: [Neighbor], examples: [Example<T, L>]) -> List<L> {
  claim result.size == voters.size
  claim every at, voter in voters { identical(result[at], examples[voter.position].label) }

  voters.map(voter => examples[voter.position].label)
}

// The ballots of the nearest `size` neighbors, and of any that tie with them.
pub spec fn ballots_cast<T, L>(
  ranking: [Neighbor],
  size: Size,
  examples: [Example<T, L>],
) -> List<L> {
  require 1 <= size <= ranking.size
  require every voter in ranking[..voter_count(ranking, size)] { voter.position < examples.size }

  ranking[..voter_count(ranking, size)].map(voter => examples[voter.position].label)
}

// Lets the nearest `size` neighbors vote, along with any that tie with them.
pub fn hold_vote<T, L: Key + Copy + Owned>(
  ranking: [Neighbor],
  size: Size,
  examples: [Example<T, L>],
) -> Vote<L> {
  require 1 <= size <= ranking.size

  spec nearest = ranking[..voter_count(ranking, size)]
  claim has_most_votes(result.label, ballots_of(nearest, examples))
  claim leads(result.label, ballots_cast(ranking, size, examples))
  claim identical(
    result.supporters,
    nearest.filter(voter => examples[voter.position].label == result.label),
  )
  claim identical(
    result.dissenters,
    nearest.filter(voter => examples[voter.position].label != result.label),
  )

  voters = ranking[..voter_count(ranking, size)]
  label = leaders(ballots_of(voters, examples))[voters.size - 1]
  Vote {
    label,
    supporters: voters.filter(voter => examples[voter.position].label == label),
    dissenters: voters.filter(voter => examples[voter.position].label != label),
  }
}
