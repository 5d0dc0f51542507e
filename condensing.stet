// Shrinks a store of examples, without changing what the nearest neighbor says about any of them.
//
// This is Hart's condensed nearest neighbor rule, with one change. Where the store gets an example
// wrong, Hart adds that example, and this adds its nearest neighbor in the full list. That's the
// example itself, unless an earlier one is at zero distance, so conflicts can't bloat the store.
import ./neighbors { Distance, Example, InvalidDistance, Neighbor, NoExamples, measure }
import ./voting { Vote }

// The example at `position` is at zero distance from the earlier one at `other`, whose label is
// different. No store could get both right, so it's given the earlier one's label.
pub data Conflict { position: Size, other: Size }

// The distance function puts this example at some distance from itself, and one with another label
// at least as near. So it can't be given its own label, and yet it isn't a conflict.
pub data ApartFromItself { position: Size }

ApartFromItself is Shown {
  fn text(self) -> Text {
    "the distance from example {@position} to itself has to be zero"
  }
}

// `examples` are those that were kept, in their original order, and `positions` says where each
// was in the original list. `conflicts` are the original examples that get another label.
pub type Condensed<T: Owned + Copy, L: Owned + Copy + Key> {
  pub readonly examples: List<Example<T, L>>,
  pub readonly positions: List<Size>,
  pub readonly conflicts: List<Conflict>,
  distance: fn(T, T) -> F64,
}
  claim @positions.size == @examples.size

// Picks the examples to keep. They're few if the labels form clusters, though not always the fewest
// possible. While it works, it holds the distance between every two examples, at 8 bytes each.
pub fn Condensed.new(examples: [Example<T, L>], take distance: fn(T, T) -> F64) -> Condensed<T, L>
    fails NoExamples | InvalidDistance | ApartFromItself {
  if examples.is_empty() { fail NoExamples {} }

  var rows = List<List<Distance>>()
  for position, example in examples {
    rows.push(measure(example.value, examples, distance, from: position))
  }

  labels = examples.map(example => example.label)
  conflicts = find_conflicts(rows, labels)
  var kept = List<Example<T, L>>(), positions = List<Size>()
  for position, is_kept in choose(rows, labels) {
    if is_kept {
      kept.push(examples[position])
      positions.push(position)
    }
  }

  Condensed { examples: kept, positions, conflicts, distance }
}

// Returns the label of the nearest example that was kept, which is the vote's only supporter. Its
// position is in the original list.
pub fn Condensed.classify(self, value: T) -> Vote<L> fails InvalidDistance {
  distances = measure(value, @examples, @distance) catch e {
    fail InvalidDistance { ..e, to: @positions[e.to] }
  }

  at = nearest(distances)
  Vote {
    label: @examples[at].label,
    supporters: [Neighbor { position: @positions[at], distance: distances[at] }],
    dissenters: [],
  }
}

// Returns the position of the least distance, or of the first if several tie.
fn nearest(distances: [Distance]) -> Size {
  require not distances.is_empty()

  claim result < distances.size
  claim every position, distance in distances {
    distances[result] < distance or (distances[result] == distance and result <= position)
  }

  var best: Size = 0
  for position, distance in distances {
    if distance < distances[best] { best = position }
  }

  best
}

// `rows[a][b]` is the distance from example a to example b.
fn find_conflicts<L: Key>(rows: [List<Distance>], labels: [L]) -> List<Conflict> {
  var conflicts = List<Conflict>()
  for position, row in rows {
    other = nearest(row)
    if labels[other] == labels[position] { continue }
    if row[other] > 0.0 { fail ApartFromItself { position } }
    conflicts.push(Conflict { position, other })
  }

  conflicts
}

// Says which examples to keep. Keeping one can spoil the answer for another that had been right,
// so it goes over them until nothing is added.
fn choose<L: Key>(rows: [List<Distance>], labels: [L]) -> List<Bool> {
  deciders = rows.map(row => nearest(row))
  var is_kept = List.filled(rows.size, false)
  loop {
    var has_grown = false
    for position, row in rows {
      decider = deciders[position]
      if not is_kept[decider] and not clearly_wins(labels[decider], row, labels, is_kept) {
        is_kept[decider] = true
        has_grown = true
      }
    }

    if not has_grown { return is_kept }
  }
}

// Whether a kept example with this label is strictly nearer than every kept one with another. A
// tie isn't enough, since the answer would then depend on the order that the store is kept in.
fn clearly_wins<L: Key>(label: L, row: [Distance], labels: [L], is_kept: [Bool]) -> Bool {
  var ally: Distance? = none, rival: Distance? = none
  for position, distance in row {
    if not is_kept[position] { continue }
    edit least = if labels[position] == label { ally } else { rival }
    least = min(least else distance, distance)
  }

  near = ally else return false
  far = rival else return true
  near < far
}
