// Why sorting the examples, and counting the ballots of the first few, gives a poll's outcome.

part of poll

// The ranking has each candidate once, at its true distance, nearest first.
pub spec fn Poll.is_ranked(self, ranking: [Neighbor]) -> Bool {
  @labels.size == @distances.size
    and @is_measurable()
    and is_in_order(ranking)
    and is_permutation(ranking.map(neighbor => neighbor.position), @candidates())
    and (every neighbor in ranking {
      neighbor.position < @distances.size
        and neighbor.position != @left_out
        and neighbor.distance == @away(neighbor.position)
    })
    and every position in 0..@distances.size {
      position == @left_out or any neighbor in ranking { neighbor.position == position }
    }
}

// The first `count` of the ranking are the poll's voters.
pub spec fn Poll.is_cut(self, ranking: [Neighbor], count: Int) -> Bool {
  @is_ranked(ranking)
    and 1 <= @size <= ranking.size
    and 1 <= count <= ranking.size
    and every place, neighbor in ranking {
      (place < count)
        == (neighbor.distance <= ranking[@size - 1].distance
          and (neighbor.distance.is_finite() or not ranking[0].distance.is_finite()))
    }
}

proof fn count_by_rank<L>(poll: Poll<L>, ranking: [Neighbor], test: fn(Int) -> Bool) {
  require poll.is_ranked(ranking)

  claim poll.candidates().count(test) == ranking.count(neighbor => test(neighbor.position))

  count_in_any_order(ranking.map(neighbor => neighbor.position), poll.candidates(), test)
}

pub proof fn count_in_any_order<T: Exact>(a: [T], b: [T], test: fn(T) -> Bool) {
  require is_permutation(a, b)

  claim a.count(test) == b.count(test)
}

proof fn count_within(ranking: [Neighbor], end: Int, test: fn(Neighbor) -> Bool) {
  require 0 <= end <= ranking.size

  claim if every place in end..ranking.size { not test(ranking[place]) } {
    ranking.count(test) == ranking[..end].count(test) <= end
  }

  claim if every place in 0..end { test(ranking[place]) } { ranking.count(test) >= end }
}

pub proof fn voters_come_first<L>(poll: Poll<L>, ranking: [Neighbor], count: Int) {
  require poll.is_cut(ranking, count)

  claim every place, neighbor in ranking {
    poll.is_voter(neighbor.position) == (place < count)
  } by {
    count_by_rank(poll, ranking, other => poll.away(other) < poll.away(neighbor.position))
    count_within(
      ranking,
      poll.size - 1,
      other => poll.away(other.position) < poll.away(neighbor.position),
    )
    count_within(
      ranking,
      poll.size,
      other => poll.away(other.position) < poll.away(neighbor.position),
    )
  }
}

pub spec fn Poll.is_cast(self, ranking: [Neighbor], ballots: [L]) -> Bool {
  @is_cut(ranking, ballots.size)
    and every place, ballot in ballots { identical(ballot, @labels[ranking[place].position]) }
}

proof fn ballots_are_votes<L: Equal>(poll: Poll<L>, ranking: [Neighbor], ballots: [L], label: L) {
  require poll.is_cast(ranking, ballots)

  claim poll.votes_for(label) == ballots.count_of(label)

  voters_come_first(poll, ranking, ballots.size)
  count_by_rank(
    poll,
    ranking,
    position => poll.is_voter(position) and poll.has_label(position, label),
  )
  count_within(
    ranking,
    ballots.size,
    voter => poll.is_voter(voter.position) and poll.has_label(voter.position, label),
  )
}

// The census gives each voter's label the poll's divisor.
spec fn Poll.is_weighed<L: Equal>(self, ballots: [L], census: [L]) -> Bool {
  every ballot in ballots { @divisor(ballot) == divisor(ballot, census) }
}

proof fn same_first_voter<L: Equal>(
  poll: Poll<L>,
  ranking: [Neighbor],
  ballots: [L],
  census: [L],
  first: Int,
) {
  require poll.is_cast(ranking, ballots),
    poll.is_weighed(ballots, census),
    0 <= first < ballots.size

  claim poll.speaks_for_winner(ranking[first].position) == leads_from(first, ballots, census)

  voters_come_first(poll, ranking, ballots.size)
  prove every ballot in ballots { poll.votes_for(ballot) == ballots.count_of(ballot) } by {
    ballots_are_votes(poll, ranking, ballots, ballot)
  }

  prove every place, neighbor in ranking {
    poll.comes_first(ranking[first].position, neighbor.position) == (first <= place)
  }

  prove if leads_from(first, ballots, census) { poll.speaks_for_winner(ranking[first].position) }
}

proof fn leader_wins<L: Equal>(
  poll: Poll<L>,
  ranking: [Neighbor],
  ballots: [L],
  census: [L],
  label: L,
) {
  require poll.is_cast(ranking, ballots), poll.is_weighed(ballots, census)

  claim poll.is_winner(label) == leads(label, ballots, census)

  voters_come_first(poll, ranking, ballots.size)
  prove every first in 0..ballots.size {
    poll.speaks_for_winner(ranking[first].position) == leads_from(first, ballots, census)
  } by {
    same_first_voter(poll, ranking, ballots, census, first)
  }
}

pub proof fn one_winner<L: Equal>(poll: Poll<L>, a: L, b: L) {
  require poll.is_winner(a)

  claim poll.is_winner(b) == (a == b)
}

pub proof fn leader_is_winner<T, L: Equal>(
  poll: Poll<L>,
  ranking: [Neighbor],
  examples: [Example<T, L>],
  label: L,
) {
  require poll.is_ranked(ranking), 1 <= poll.size <= ranking.size
  require identical(poll.labels, examples.map(example => example.label))

  spec census = census_of(ranking, examples, poll.is_balanced)
  claim leads(label, ballots_cast(ranking, poll.size, examples), census) == poll.is_winner(label)

  ballots = ballots_cast(ranking, poll.size, examples)
  prove every ballot in ballots { poll.divisor(ballot) == divisor(ballot, census) } by {
    count_by_rank(poll, ranking, position => poll.has_label(position, ballot))
    prove if poll.is_balanced {
      census.count_of(ballot)
        == ranking.count(neighbor => poll.has_label(neighbor.position, ballot))
    }

    prove if poll.is_balanced { census.has(ballot) and census.count_of(ballot) > 0 }
  }

  leader_wins(poll, ranking, ballots, census, label)
}

pub proof fn sides_are_listed<L: Equal>(
  poll: Poll<L>,
  ranking: [Neighbor],
  count: Int,
  label: L,
  agrees: Bool,
) {
  require poll.is_cut(ranking, count)

  claim poll.lists_side(
    ranking[..count].filter(voter => poll.has_label(voter.position, label) == agrees),
    label,
    agrees,
  )

  voters_come_first(poll, ranking, count)
}

pub proof fn vote_is_outcome<T, L: Key + Copy + Owned>(
  poll: Poll<L>,
  ranking: [Neighbor],
  examples: [Example<T, L>],
  vote: Vote<L>,
) {
  require poll.is_ranked(ranking), 1 <= poll.size <= ranking.size
  require identical(poll.labels, examples.map(example => example.label))
  require hold_vote(ranking, poll.size, examples, poll.is_balanced) returns _
  require identical(vote, hold_vote(ranking, poll.size, examples, poll.is_balanced))

  claim poll.is_outcome(vote)

  count = voter_count(ranking, poll.size)
  leader_is_winner(poll, ranking, examples, vote.label)
  sides_are_listed(poll, ranking, count, vote.label, true)
  sides_are_listed(poll, ranking, count, vote.label, false)
  filter_same(
    ranking[..count],
    voter => examples[voter.position].label == vote.label,
    voter => poll.has_label(voter.position, vote.label) == true,
  )
  filter_same(
    ranking[..count],
    voter => examples[voter.position].label != vote.label,
    voter => poll.has_label(voter.position, vote.label) == false,
  )
}

pub proof fn voters_are_counted<T, L: Equal>(
  poll: Poll<L>,
  ranking: [Neighbor],
  examples: [Example<T, L>],
  label: L,
) {
  require poll.is_ranked(ranking), 1 <= poll.size <= ranking.size
  require identical(poll.labels, examples.map(example => example.label))

  spec voters = ranking[..voter_count(ranking, poll.size)]
  claim poll.turnout() == voters.size
  claim poll.turnout() - poll.votes_for(label)
    == voters.count(voter => examples[voter.position].label != label)

  ballots = ballots_cast(ranking, poll.size, examples)
  voters_come_first(poll, ranking, voters.size)
  count_by_rank(poll, ranking, position => poll.is_voter(position))
  count_within(ranking, voters.size, voter => poll.is_voter(voter.position))
  ballots_are_votes(poll, ranking, ballots, label)
  prove every end in 0..=voters.size {
    voters[..end].count(voter => examples[voter.position].label != label)
      == end - ballots[..end].count_of(label)
  }
}
