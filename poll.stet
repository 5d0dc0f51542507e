// What a vote has to come to, for the claims on the public calls. None of this is ever run.
// These definitions don't sort, and mustn't call the code that they judge, or one slip would change
// both. The lemmas that connect them to that code are in the part.

part proofs/poll

import ./neighbors { Example, Neighbor, all_but, is_in_order }
import ./voting {
  Vote, ballots_cast, census_of, divisor, hold_vote, leads, leads_from, voter_count,
}

// The question that's put to the examples: how far each one is from some value, what its label is,
// how large the neighborhood is, whether the vote is balanced, and which example, if any, is being
// evaluated.
pub spec data Poll<L> {
  distances: List<F64>,
  labels: List<L>,
  size: Int,
  is_balanced: Bool,
  left_out: Int?,
}

pub spec fn poll_on<T, L>(
  value: T,
  examples: [Example<T, L>],
  distance: fn(T, T) -> F64,
  size: Int,
  is_balanced: Bool,
  left_out: Int?,
) -> Poll<L> {
  Poll {
    distances: examples.map(example => distance(value, example.value)),
    labels: examples.map(example => example.label),
    size,
    is_balanced,
    left_out,
  }
}

// The poll of the other examples on the one at `position`.
pub spec fn poll_without<T, L>(
  position: Int,
  examples: [Example<T, L>],
  distance: fn(T, T) -> F64,
  size: Int,
  is_balanced: Bool,
) -> Poll<L> {
  require 0 <= position < examples.size

  poll_on(examples[position].value, examples, distance, size, is_balanced, position)
}

// No distance from one example to another, or to itself, is negative or a NaN.
pub spec fn all_measurable<T, L>(examples: [Example<T, L>], distance: fn(T, T) -> F64) -> Bool {
  every from in examples {
    every to in examples { distance(from.value, to.value) >= 0.0 }
  }
}

// No distance is negative or a NaN.
pub spec fn Poll.is_measurable(self) -> Bool {
  every distance in @distances { distance >= 0.0 }
}

// Every example but the one that's left out.
pub spec fn Poll.candidates(self) -> List<Int> { all_but(@left_out, @distances.size) }

pub spec fn Poll.away(self, position: Int) -> F64 { @distances.get(position) else 0.0 }

// An example votes if fewer than `size` others are strictly nearer, unless it's left out. One
// that's infinitely far only votes if every candidate is.
pub spec fn Poll.is_voter(self, position: Int) -> Bool {
  0 <= position < @distances.size
    and position != @left_out
    and @candidates().count(other => @away(other) < @away(position)) < @size
    and (@away(position).is_finite() or not @has_finite_candidate())
}

pub spec fn Poll.has_finite_candidate(self) -> Bool {
  any position in 0..@distances.size { position != @left_out and @away(position).is_finite() }
}

pub spec fn Poll.turnout(self) -> Int { @candidates().count(position => @is_voter(position)) }

pub spec fn Poll.least_distance(self, positions: [Int]) -> F64? {
  claim (result is none) == positions.is_empty()
  claim if result is some(least) and @is_measurable() {
    (every position in positions { least <= @away(position) })
      and any position in positions { least == @away(position) }
  }

  last = @away(try positions.last())
  if @least_distance(positions[..positions.size - 1]) is some(least) and least <= last {
    least
  } else {
    last
  }
}

pub spec fn Poll.has_label<L: Equal>(self, position: Int, label: L) -> Bool {
  0 <= position < @labels.size and @labels[position] == label
}

pub spec fn Poll.votes_for<L: Equal>(self, label: L) -> Int {
  @candidates().count(position => @is_voter(position) and @has_label(position, label))
}

// A label's weight is its votes divided by this.
pub spec fn Poll.divisor<L: Equal>(self, label: L) -> Int {
  if @is_balanced { @candidates().count(position => @has_label(position, label)) } else { 1 }
}

// How much heavier `a` is than `b`, multiplied by both of their divisors.
pub spec fn Poll.margin<L: Equal>(self, a: L, b: L) -> Int {
  @votes_for(a) * @divisor(b) - @votes_for(b) * @divisor(a)
}

pub spec fn Poll.is_winner<L: Equal>(self, label: L) -> Bool {
  any first, own in @labels { own == label and @speaks_for_winner(first) }
}

// This voter's label has the most weight. Of all the voters whose labels have that much, it's the
// nearest, and then the earliest.
pub spec fn Poll.speaks_for_winner<L: Equal>(self, first: Int) -> Bool {
  @is_voter(first) and first < @labels.size and every position, other in @labels {
    if @is_voter(position) {
      @margin(@labels[first], other) > 0
        or (@margin(@labels[first], other) == 0 and @comes_first(first, position))
    }
  }
}

spec fn Poll.comes_first(self, a: Int, b: Int) -> Bool {
  @away(a) < @away(b) or (@away(a) == @away(b) and a <= b)
}

// The vote names the winner, and lists each voter once, on its own side and at its true distance.
pub spec fn Poll.is_outcome<L: Equal>(self, vote: Vote<L>) -> Bool {
  @is_winner(vote.label)
    and @lists_side(vote.supporters, vote.label, true)
    and @lists_side(vote.dissenters, vote.label, false)
}

pub spec fn Poll.lists_side<L: Equal>(self, side: [Neighbor], label: L, agrees: Bool) -> Bool {
  is_in_order(side)
    and (every voter in side {
      @is_voter(voter.position)
        and @has_label(voter.position, label) == agrees
        and voter.distance == @away(voter.position)
    })
    and every position in 0..@labels.size {
      if @is_voter(position) and @has_label(position, label) == agrees {
        any voter in side { voter.position == position }
      }
    }
}
