// Shrinks a store of examples, without changing what the nearest neighbor says about any of them.
// This file is the store, and the parts are the steps of making one.

part condensing/distances, condensing/duplicates, condensing/choosing, proofs/condensing

import ./neighbors { Distance, Example, InvalidDistance, Neighbor, NoExamples, measure }
import ./poll { all_measurable }
import ./voting { Vote }

// How far a value may be from a store's nearest example, and still get its label. An infinite limit
// turns nothing away.
pub type Limit = F64 where it >= 0.0

// The value is beyond the store's limit from every example that was kept. The nearest of them is at
// `position` in the original list.
pub data TooFar { position: Size, distance: Distance }

TooFar is Shown {
  fn text(self) -> Text {
    "the value is too far: the distance to example {@position}, the nearest, is {@distance}"
  }
}

// The example at `position` is at zero distance from the one at `other`, and is given that one's
// label in place of its own. Among duplicates, `other` is the earliest with the winning label.
pub data Conflict { position: Size, other: Size }

// The distance function puts this example at some distance from itself, and one with another label
// at least as near, or none within the limit. So it can't be given its own label, and yet it isn't
// a conflict.
pub data ApartFromItself { position: Size }

ApartFromItself is Shown {
  fn text(self) -> Text {
    "the distance from example {@position} to itself has to be zero"
  }
}

// A saved store's positions aren't one for each example, or don't strictly rise. `at` is the index,
// in the list of positions, of the first that isn't above the one before it.
pub type InvalidPositions = wrong_count(positions: Size, examples: Size) | not_rising(at: Size)

InvalidPositions is Shown {
  fn text(self) -> Text {
    match self {
      :wrong_count(positions, examples) => {
        "the number of positions is {positions}, but has to be {examples}, one for each example"
      }
      :not_rising(at) => "the positions have to rise strictly, but the one at index {at} doesn't"
    }
  }
}

// `examples` are those that were kept, in their original order, and `positions` says where each
// was in the original list. The order matters, since the earlier of two equally near examples
// decides. `conflicts` are the original examples that get another label.
pub type Condensed<T: Owned + Copy, L: Owned + Copy + Key> {
  pub readonly examples: List<Example<T, L>>,
  pub readonly positions: List<Size>,
  pub readonly conflicts: List<Conflict>,
  pub readonly limit: Limit?,
  distance: fn(T, T) -> F64,
}
  claim @positions.size == @examples.size > 0
  claim @positions.strictly_sorted((a, b) => a < b)

// Picks the examples to keep. They're few if the labels form clusters, though not always the fewest
// possible. With a limit, it keeps enough that none of the examples is too far. While it works, it
// holds the distance between every two examples, at 8 bytes each.
pub fn Condensed.new(
  examples: [Example<T, L>],
  take distance: fn(T, T) -> F64,
  limit: Limit? = none,
) -> Condensed<T, L> fails NoExamples | InvalidDistance | ApartFromItself {
  claim (fails NoExamples) == examples.is_empty()
  claim (fails InvalidDistance) == not all_measurable(examples, old distance)
  claim if fails ApartFromItself(_) {
    any example in examples { distance(example.value, example.value) > 0.0 }
  }

  claim if succeeds {
    identical(result.distance, old distance) and identical(result.limit, limit)
  }

  claim if succeeds {
    every at, position in result.positions {
      position < examples.size and identical(result.examples[at], examples[position])
    }
  }

  // Each example's nearest kept one is within the limit. It has the example's own label exactly
  // when no conflict is reported, and among duplicates it has the majority's.
  claim if succeeds {
    every position, example in examples {
      every at, kept in result.examples {
        if result.is_nearest(at, example.value) {
          is_within(result.apart(example.value, kept.value), limit)
            and (kept.label == example.label) != is_reported(position, result.conflicts)
            and respects_majority(kept.label, example.value, examples, old distance)
        }
      }
    }
  }

  claim if succeeds {
    every conflict in result.conflicts { is_true_conflict(conflict, examples, old distance) }
  }

  if examples.is_empty() { fail NoExamples {} }

  rows = measure_all(examples, distance)
  labels = examples.map(example => example.label)
  stays = settle_duplicates(rows, labels)
  deciders = find_deciders(rows, stays)
  prove every position, example in examples {
    if has_group(example.value, examples, distance) {
      speaks_for_group(deciders[position], example.value, examples, distance)
    }
  } by {
    decider_speaks_for_group(position, deciders[position], stays, rows, labels, examples, distance)
  }

  conflicts = find_conflicts(rows, labels, deciders, limit)
  is_kept = choose(rows, labels, deciders, limit)
  positions = positions_of(is_kept)
  kept = positions.map(position => examples[position])
  store = Condensed { examples: kept, positions, conflicts, limit, distance }

  // The store gives each example its decider's label, from within the limit.
  prove every position, example in examples {
    every at in 0..store.positions.size {
      if store.is_nearest(at, example.value) {
        labels[store.positions[at]] == labels[deciders[position]]
          and is_within(rows[position][store.positions[at]], limit)
      }
    }
  } by {
    nearest_kept_agrees(
      rows[position],
      labels,
      is_kept,
      store.positions,
      at,
      deciders[position],
      limit,
    )
  }

  store
}

// Makes a store again from the parts of one that was saved, and measures no distance. With the same
// distance and limit, it answers as that one did. The conflicts aren't checked, since no answer
// uses them. `limit` has no default, or a caller that forgot it would silently lose it.
pub fn Condensed.restore(
  take examples: List<Example<T, L>>,
  take positions: List<Size>,
  take conflicts: List<Conflict>,
  take distance: fn(T, T) -> F64,
  limit: Limit?,
) -> Condensed<T, L> fails NoExamples | InvalidPositions {
  claim (fails NoExamples) == (old examples).is_empty()
  claim succeeds
    == ((old positions).size == (old examples).size > 0
      and (old positions).strictly_sorted((a, b) => a < b))
  claim if succeeds {
    identical(result.examples, old examples)
      and identical(result.positions, old positions)
      and identical(result.conflicts, old conflicts)
      and identical(result.limit, limit)
      and identical(result.distance, old distance)
  }

  if examples.is_empty() { fail NoExamples {} }
  if positions.size != examples.size {
    fail InvalidPositions.wrong_count(positions: positions.size, examples: examples.size)
  }

  for at in 1..positions.size {
    if positions[at] <= positions[at - 1] { fail InvalidPositions.not_rising(at) }
  }

  Condensed { examples, positions, conflicts, limit, distance }
}

// Returns the label of the nearest example that was kept, which is the vote's only supporter. Its
// position is in the original list. If it's farther than the limit, the value gets no label.
pub fn Condensed.classify(self, value: T) -> Vote<L> fails InvalidDistance | TooFar {
  spec is_measurable = every example in @examples { @apart(value, example.value) >= 0.0 }
  claim (fails InvalidDistance) == not is_measurable

  // A label never comes from beyond the limit, and a value is only too far if nothing is within it.
  claim if succeeds {
    every supporter in result.supporters { is_within(supporter.distance, @limit) }
  }

  claim (fails TooFar)
    == (is_measurable
      and every example in @examples { not is_within(@apart(value, example.value), @limit) })
  claim if fails TooFar(far) {
    any at in 0..@examples.size {
      @is_nearest(at, value)
        and far.position == @positions[at]
        and far.distance == @apart(value, @examples[at].value)
    }
  }

  claim if succeeds {
    any at in 0..@examples.size {
      @is_nearest(at, value)
        and result.label == @examples[at].label
        and result.supporters.size == 1
        and result.supporters[0].position == @positions[at]
        and result.supporters[0].distance == @apart(value, @examples[at].value)
        and result.dissenters.is_empty()
    }
  }

  distances = measure(value, @examples, @distance) catch e {
    fail InvalidDistance { ..e, to: @positions[e.to] }
  }

  Neighbor { position: at, distance } = nearest(distances)
  prove @is_nearest(at, value)
  position = @positions[at]
  if is_beyond(distance, @limit) { fail TooFar { position, distance } }

  Vote { label: @examples[at].label, supporters: [Neighbor { position, distance }], dissenters: [] }
}

// A distance that's exactly at the limit is within it.
fn is_beyond(distance: Distance, limit: Limit?) -> Bool { limit is some(most) and distance > most }

// The claims above are written in terms of these definitions.

pub spec fn Condensed.apart(self, from: T, to: T) -> F64 { @distance(from, to) }

// No kept example is nearer to the value than the one at `at`, and no earlier one is as near.
pub spec fn Condensed.is_nearest(self, at: Int, value: T) -> Bool {
  0 <= at < @examples.size and every other, example in @examples {
    comes_first(@apart(value, @examples[at].value), at, @apart(value, example.value), other)
  }
}

pub spec fn is_within(distance: F64, limit: Limit?) -> Bool {
  if limit is some(most) { distance <= most } else { true }
}

pub spec fn is_reported(position: Int, conflicts: [Conflict]) -> Bool {
  any conflict in conflicts { conflict.position == position }
}
