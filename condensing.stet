// Shrinks a store of examples, without changing what the nearest neighbor says about any of them.
//
// This is Hart's condensed nearest neighbor rule, with one change. Duplicates that are outvoted are
// set aside first, and an example's decider is the nearest of those that stay. Where the store gets
// an example wrong, Hart adds that example, and this adds its decider, so conflicts can't bloat it.
// An example that would be beyond the store's limit counts as one that it gets wrong.

part proofs/condensing

import ./neighbors { Distance, Example, InvalidDistance, Neighbor, NoExamples, measure }
import ./poll { all_measurable }
import ./voting { Vote }

// How far a value may be from a store's nearest example, and still get its label. An infinite limit
// turns nothing away.
pub type Limit = F64 where it >= 0.0

// The value is beyond the store's limit from every example that was kept. The nearest of them is at
// `position` in the original list.
pub data TooFar { position: Size, distance: Distance }

TooFar is Shown {
  fn text(self) -> Text {
    "the value is too far: the distance to example {@position}, the nearest, is {@distance}"
  }
}

// The example at `position` is at zero distance from the one at `other`, and is given that one's
// label in place of its own. Among duplicates, `other` is the earliest with the winning label.
pub data Conflict { position: Size, other: Size }

// The distance function puts this example at some distance from itself, and one with another label
// at least as near, or none within the limit. So it can't be given its own label, and yet it isn't
// a conflict.
pub data ApartFromItself { position: Size }

ApartFromItself is Shown {
  fn text(self) -> Text {
    "the distance from example {@position} to itself has to be zero"
  }
}

// A saved store's positions aren't one for each example, or don't strictly rise. `at` is the index,
// in the list of positions, of the first that isn't above the one before it.
pub type InvalidPositions = wrong_count(positions: Size, examples: Size) | not_rising(at: Size)

InvalidPositions is Shown {
  fn text(self) -> Text {
    match self {
      :wrong_count(positions, examples) => {
        "the number of positions is {positions}, but has to be {examples}, one for each example"
      }
      :not_rising(at) => "the positions have to rise strictly, but the one at index {at} doesn't"
    }
  }
}

// `examples` are those that were kept, in their original order, and `positions` says where each
// was in the original list. The order matters, since the earlier of two equally near examples
// decides. `conflicts` are the original examples that get another label.
pub type Condensed<T: Owned + Copy, L: Owned + Copy + Key> {
  pub readonly examples: List<Example<T, L>>,
  pub readonly positions: List<Size>,
  pub readonly conflicts: List<Conflict>,
  pub readonly limit: Limit?,
  distance: fn(T, T) -> F64,
}
  claim @positions.size == @examples.size > 0
  claim @positions.strictly_sorted((a, b) => a < b)

// Picks the examples to keep. They're few if the labels form clusters, though not always the fewest
// possible. With a limit, it keeps enough that none of the examples is too far. While it works, it
// holds the distance between every two examples, at 8 bytes each.
pub fn Condensed.new(
  examples: [Example<T, L>],
  take distance: fn(T, T) -> F64,
  limit: Limit? = none,
) -> Condensed<T, L> fails NoExamples | InvalidDistance | ApartFromItself {
  claim (fails NoExamples) == examples.is_empty()
  claim (fails InvalidDistance) == not all_measurable(examples, old distance)
  claim if fails ApartFromItself(_) {
    any example in examples { distance(example.value, example.value) > 0.0 }
  }

  claim if succeeds {
    identical(result.distance, old distance) and result.positions.strictly_sorted((a, b) => a < b)
  }

  claim if succeeds { identical(result.limit, limit) }
  claim if succeeds {
    every at, position in result.positions {
      position < examples.size and identical(result.examples[at], examples[position])
    }
  }

  // No example is too far from the store.
  claim if succeeds {
    every example in examples {
      every at, kept in result.examples {
        if result.is_nearest(at, example.value) {
          is_within(result.apart(example.value, kept.value), limit)
        }
      }
    }
  }

  // An example gets its own label exactly when it isn't reported as a conflict.
  claim if succeeds {
    every position, example in examples {
      every at, kept in result.examples {
        if result.is_nearest(at, example.value) {
          (kept.label == example.label) != is_reported(position, result.conflicts)
        }
      }
    }
  }

  claim if succeeds {
    every conflict in result.conflicts {
      conflict.position < examples.size
        and conflict.other < examples.size
        and examples[conflict.position].label != examples[conflict.other].label
        and result.apart(examples[conflict.position].value, examples[conflict.other].value) == 0.0
    }
  }

  // Among duplicates, no label has more examples than the one that the store gives them.
  claim if succeeds {
    every example in examples {
      every at, kept in result.examples {
        if has_group(example.value, examples, old distance)
            and result.is_nearest(at, example.value) {
          every other in examples {
            headcount(other.label, example.value, examples, old distance)
              <= headcount(kept.label, example.value, examples, old distance)
          }
        }
      }
    }
  }

  // A group of duplicates gets its winning label, and its conflicts name that label's earliest
  // member.
  claim if succeeds {
    every example in examples {
      every at, kept in result.examples {
        if has_group(example.value, examples, old distance)
            and result.is_nearest(at, example.value) {
          any first, member in examples {
            member.label == kept.label
              and speaks_for_group(first, example.value, examples, old distance)
          }
        }
      }
    }
  }

  claim if succeeds {
    every conflict in result.conflicts {
      if conflict.position < examples.size
          and has_group(examples[conflict.position].value, examples, old distance) {
        speaks_for_group(conflict.other, examples[conflict.position].value, examples, old distance)
      }
    }
  }

  if examples.is_empty() { fail NoExamples {} }

  rows = measure_all(examples, distance)
  labels = examples.map(example => example.label)
  stays = settle_duplicates(rows, labels)
  deciders = find_deciders(rows, stays)
  prove every position, example in examples {
    if has_group(example.value, examples, distance) {
      speaks_for_group(deciders[position], example.value, examples, distance)
    }
  } by {
    decider_speaks_for_group(position, deciders[position], stays, rows, labels, examples, distance)
  }

  reach = limit else F64.infinity()
  conflicts = find_conflicts(rows, labels, deciders, reach)
  is_kept = choose(rows, labels, deciders, reach)
  positions = positions_of(is_kept)
  kept = positions.map(position => examples[position])
  store = Condensed { examples: kept, positions, conflicts, limit, distance }

  // The store gives each example its decider's label, from within the limit.
  prove every position, example in examples {
    every at in 0..store.positions.size {
      if store.is_nearest(at, example.value) {
        labels[store.positions[at]] == labels[deciders[position]]
          and rows[position][store.positions[at]] <= reach
      }
    }
  } by {
    nearest_kept_agrees(
      rows[position],
      labels,
      is_kept,
      store.positions,
      at,
      deciders[position],
      reach,
    )
  }

  store
}

// Makes a store again from the parts of one that was saved, and measures no distance. With the same
// distance and limit, it answers as that one did. The conflicts aren't checked, since no answer
// uses them. `limit` has no default, or a caller that forgot it would silently lose it.
pub fn Condensed.restore(
  take examples: List<Example<T, L>>,
  take positions: List<Size>,
  take conflicts: List<Conflict>,
  take distance: fn(T, T) -> F64,
  limit: Limit?,
) -> Condensed<T, L> fails NoExamples | InvalidPositions {
  claim (fails NoExamples) == (old examples).is_empty()
  claim succeeds
    == ((old positions).size == (old examples).size > 0
      and (old positions).strictly_sorted((a, b) => a < b))
  claim if succeeds {
    identical(result.examples, old examples)
      and identical(result.positions, old positions)
      and identical(result.conflicts, old conflicts)
      and identical(result.limit, limit)
      and identical(result.distance, old distance)
  }

  if examples.is_empty() { fail NoExamples {} }
  if positions.size != examples.size {
    fail InvalidPositions.wrong_count(positions: positions.size, examples: examples.size)
  }

  for at in 1..positions.size {
    if positions[at] <= positions[at - 1] { fail InvalidPositions.not_rising(at) }
  }

  Condensed { examples, positions, conflicts, limit, distance }
}

// Returns the label of the nearest example that was kept, which is the vote's only supporter. Its
// position is in the original list. If it's farther than the limit, the value gets no label.
pub fn Condensed.classify(self, value: T) -> Vote<L> fails InvalidDistance | TooFar {
  spec is_measurable = every example in @examples { @apart(value, example.value) >= 0.0 }
  claim (fails InvalidDistance) == not is_measurable

  // A label never comes from beyond the limit, and a value is only too far if nothing is within it.
  claim if succeeds {
    every supporter in result.supporters { is_within(supporter.distance, @limit) }
  }

  claim (fails TooFar)
    == (is_measurable
      and every example in @examples { not is_within(@apart(value, example.value), @limit) })
  claim if fails TooFar(far) {
    any at in 0..@examples.size {
      @is_nearest(at, value)
        and far.position == @positions[at]
        and far.distance == @apart(value, @examples[at].value)
    }
  }

  claim if succeeds {
    any at in 0..@examples.size {
      @is_nearest(at, value)
        and result.label == @examples[at].label
        and result.supporters.size == 1
        and result.supporters[0].position == @positions[at]
        and result.supporters[0].distance == @apart(value, @examples[at].value)
        and result.dissenters.is_empty()
    }
  }

  distances = measure(value, @examples, @distance) catch e {
    fail InvalidDistance { ..e, to: @positions[e.to] }
  }

  at = nearest(distances)
  prove @is_nearest(at, value)
  if @limit is some(limit) and distances[at] > limit {
    fail TooFar { position: @positions[at], distance: distances[at] }
  }

  Vote {
    label: @examples[at].label,
    supporters: [Neighbor { position: @positions[at], distance: distances[at] }],
    dissenters: [],
  }
}

// Returns the position of the least distance, or of the first if several tie.
fn nearest(distances: [Distance]) -> Size {
  require not distances.is_empty()

  claim result < distances.size
  claim every position, distance in distances {
    comes_first(distances[result], result, distance, position)
  }

  var best: Size = 0
  for position, distance in distances {
    if distance < distances[best] { best = position }
  }

  best
}

// `rows[a][b]` is the distance from example a to example b.
fn measure_all<T, L>(examples: [Example<T, L>], distance: fn(T, T) -> F64) -> List<List<Distance>> {
  claim succeeds == all_measurable(examples, distance)
  claim if succeeds {
    is_square(result, examples.size) and every from, row in result {
      every to in 0..examples.size {
        row[to] == distance(examples[from].value, examples[to].value)
      }
    }
  }

  var rows = List<List<Distance>>()
  for position, example in examples {
    rows.push(measure(example.value, examples, distance, from: position))
  }

  rows
}

// Says which examples stay, and may decide a label. They take turns, from the one with the most
// support, and then the earliest. One is set aside if it's at zero from one with another label that
// has stayed. So in a group of duplicates, just those with the winning label stay. And with any
// distance at all, one that's set aside is at zero from one that stays, which a plain vote at each
// example wouldn't ensure.
fn settle_duplicates<L: Key>(rows: [List<Distance>], labels: [L]) -> List<Bool> {
  proved require is_square(rows, labels.size)

  claim follows_turns(result, rows, labels)

  supports = List.filled_by(rows.size, at => support_for(labels[at], rows[at], labels))
  turns = List.filled_by(rows.size, at => at).sorted_by(at => -supports[at])
  var stays = List.filled(rows.size, false)
  prove every later in 0..turns.size {
    every earlier in 0..later { goes_before(turns[earlier], turns[later], rows, labels) }
  }

  for done, position in turns {
    invariant every later in done..turns.size { not stays[turns[later]] }
    invariant every earlier in 0..done {
      stays[turns[earlier]] != is_overruled(turns[earlier], stays, rows, labels)
    }

    stays[position] = not is_opposed(labels[position], rows[position], labels, stays)
  }

  stays
}

// Counts the examples at zero distance that have this label.
fn support_for<L: Key>(label: L, row: [Distance], labels: [L]) -> Size {
  proved require row.size == labels.size

  claim result == support_in(label, row, labels)

  var support: Size = 0
  for position, distance in row {
    if distance == 0.0 and labels[position] == label { support += 1 }
  }

  support
}

// Says whether an example at zero distance has another label, and has stayed.
fn is_opposed<L: Key>(label: L, row: [Distance], labels: [L], stays: [Bool]) -> Bool {
  proved require row.size == labels.size == stays.size

  claim result == any at, distance in row { distance == 0.0 and stays[at] and labels[at] != label }

  for position, distance in row {
    if distance == 0.0 and stays[position] and labels[position] != label { return true }
  }

  false
}

// Returns the position of the example whose label each one is given: the nearest that stays.
fn find_deciders(rows: [List<Distance>], stays: [Bool]) -> List<Size> {
  proved require is_square(rows, stays.size) and stays.has(true)

  claim result.size == rows.size
  claim every position, row in rows { is_nearest_kept(result[position], row, stays) }

  rows.map(row => nearest_kept(row, stays) else panic("the example whose turn is first stays"))
}

// Fails if an example can neither be given its own label nor be called a conflict.
fn find_conflicts<L: Key>(
  rows: [List<Distance>],
  labels: [L],
  deciders: [Size],
  reach: Limit,
) -> List<Conflict> {
  proved require is_square(rows, labels.size) and deciders.size == rows.size
  proved require every decider in deciders { decider < rows.size }

  claim if fails {
    any position, row in rows { row[deciders[position]] > 0.0 }
  }

  claim if succeeds {
    every position, row in rows { row[deciders[position]] <= reach }
  }

  claim if succeeds {
    every position, decider in deciders {
      is_reported(position, result) == (labels[decider] != labels[position])
    }
  }

  claim if succeeds {
    every conflict in result {
      conflict.position < rows.size
        and conflict.other == deciders[conflict.position]
        and labels[conflict.position] != labels[conflict.other]
        and rows[conflict.position][conflict.other] == 0.0
    }
  }

  var conflicts = List<Conflict>()
  for position, row in rows {
    other = deciders[position]
    if labels[other] == labels[position] and row[other] <= reach { continue }
    if row[other] > 0.0 { fail ApartFromItself { position } }
    conflicts.push(Conflict { position, other })
  }

  conflicts
}

// Says which examples to keep. Keeping one can spoil the answer for another that had been right,
// so it goes over them until nothing is added. That can take a pass for each one that's kept, so
// it remembers each example's nearest, and a pass never searches a row.
fn choose<L: Key>(
  rows: [List<Distance>],
  labels: [L],
  deciders: [Size],
  reach: Limit,
) -> List<Bool> {
  proved require is_square(rows, labels.size) and deciders.size == rows.size
  proved require every decider in deciders { decider < rows.size }
  proved require every position, row in rows { row[deciders[position]] <= reach }
  proved require every position, row in rows {
    every other in deciders {
      comes_first(row[deciders[position]], deciders[position], row[other], other)
    }
  }

  claim terminates
  claim result.size == rows.size
  claim every position, row in rows { is_settled(row, labels, result, deciders[position], reach) }

  var is_kept = List.filled(rows.size, false)
  var closest = List<Neighbor?>.filled(rows.size, none)
  loop {
    invariant are_closest(closest, rows, is_kept, deciders)
    decreases is_kept.count(kept => not kept)
    invariant every at, kept in is_kept {
      if kept { deciders.has(at) }
    }

    spec before = is_kept
    var has_grown = false
    for position, row in rows {
      invariant if has_grown {
        is_kept.count(kept => not kept) < before.count(kept => not kept)
      } else {
        is_kept == before
      }

      // A pass that adds nothing has found every example settled.
      invariant has_grown or every done in 0..position {
        is_settled(rows[done], labels, is_kept, deciders[done], reach)
      }

      decider = deciders[position]
      if is_kept[decider] { continue }
      if closest[position] is some(best)
          and labels[best.position] == labels[decider]
          and best.distance <= reach {
        continue
      }

      keep(decider, edit is_kept, edit closest, rows, deciders)
      has_grown = true
    }

    if not has_grown { return is_kept }
  }
}

// Keeps one more example. `closest` has each example's nearest that's kept, and breaks ties as
// `nearest` does, so that it's the one that the finished store will find. Reading down a column is
// slow, so it skips those whose decider is kept, which are settled for good.
fn keep(
  added: Size,
  edit is_kept: [Bool],
  edit closest: [Neighbor?],
  rows: [List<Distance>],
  deciders: [Size],
) {
  proved require is_square(rows, is_kept.size) and added < rows.size
  proved require are_closest(closest, rows, is_kept, deciders)

  claim is_kept == (old is_kept).with_item_at(added, true)
  claim are_closest(closest, rows, is_kept, deciders)

  is_kept[added] = true
  for position, row in rows {
    if is_kept[deciders[position]] { continue }
    distance = row[added]
    if closest[position] is some(best) and (best.distance, best.position) < (distance, added) {
      continue
    }

    closest[position] = Neighbor { position: added, distance }
  }
}

// Breaks ties as `nearest` does, so that it finds the example that the finished store will.
fn nearest_kept(row: [Distance], is_kept: [Bool]) -> Size? {
  proved require row.size == is_kept.size

  claim if result is some(at) { is_nearest_kept(at, row, is_kept) } else { not is_kept.has(true) }

  var best: Size? = none
  for position, distance in row {
    if not is_kept[position] { continue }
    if best is some(at) and row[at] <= distance { continue }
    best = position
  }

  best
}

fn positions_of(is_kept: [Bool]) -> List<Size> {
  claim lists_kept(result, is_kept)

  var positions = List<Size>()
  for position, kept in is_kept {
    if kept { positions.push(position) }
  }

  positions
}

// The claims above are written in terms of these definitions.

pub spec fn Condensed.apart(self, from: T, to: T) -> F64 { @distance(from, to) }

// No kept example is nearer to the value than the one at `at`, and no earlier one is as near.
pub spec fn Condensed.is_nearest(self, at: Int, value: T) -> Bool {
  0 <= at < @examples.size and every other, example in @examples {
    comes_first(@apart(value, @examples[at].value), at, @apart(value, example.value), other)
  }
}

pub spec fn is_within(distance: F64, limit: Limit?) -> Bool {
  if limit is some(most) { distance <= most } else { true }
}

spec fn comes_first(distance: F64, position: Int, other_distance: F64, other: Int) -> Bool {
  distance < other_distance or (distance == other_distance and position <= other)
}

pub spec fn is_reported(position: Int, conflicts: [Conflict]) -> Bool {
  any conflict in conflicts { conflict.position == position }
}

// The examples at zero distance from this value are a group of duplicates, since each of them is at
// zero from just the same ones. With an ordinary distance, that's true of every example's value.
spec fn has_group<T, L>(value: T, examples: [Example<T, L>], distance: fn(T, T) -> F64) -> Bool {
  distance(value, value) == 0.0 and every member in examples {
    if distance(value, member.value) == 0.0 {
      every other in examples {
        (distance(member.value, other.value) == 0.0) == (distance(value, other.value) == 0.0)
      }
    }
  }
}

// How many of the examples at zero distance from this value have the label.
spec fn headcount<T, L: Equal>(
  label: L,
  value: T,
  examples: [Example<T, L>],
  distance: fn(T, T) -> F64,
) -> Int {
  range_list(0, examples.size)
    .count(at => distance(value, examples[at].value) == 0.0 and examples[at].label == label)
}

// No label has more of the value's duplicates than the one at `first` does, and of the duplicates
// whose labels have that many, it's the earliest.
spec fn speaks_for_group<T, L: Equal>(
  first: Int,
  value: T,
  examples: [Example<T, L>],
  distance: fn(T, T) -> F64,
) -> Bool {
  0 <= first < examples.size
    and distance(value, examples[first].value) == 0.0
    and every at, member in examples {
      most = headcount(examples[first].label, value, examples, distance)
      own = headcount(member.label, value, examples, distance)
      if distance(value, member.value) == 0.0 { own < most or (own == most and first <= at) }
    }
}

spec fn is_square(rows: [List<Distance>], size: Int) -> Bool {
  rows.size == size and every row in rows { row.size == size }
}

spec fn support_in<L: Exact + Equal>(label: L, row: [Distance], labels: [L]) -> Int {
  require row.size == labels.size

  range_list(0, row.size).count(at => row[at] == 0.0 and labels[at] == label)
}

// Example a has its turn before b.
spec fn goes_before<L: Exact + Equal>(a: Int, b: Int, rows: [List<Distance>], labels: [L]) -> Bool {
  require is_square(rows, labels.size), 0 <= a < rows.size, 0 <= b < rows.size

  first = support_in(labels[a], rows[a], labels)
  second = support_in(labels[b], rows[b], labels)
  first > second or (first == second and a < b)
}

// This example is at zero from one with another label, which has its turn first and stays.
spec fn is_overruled<L: Exact + Equal>(
  position: Int,
  stays: [Bool],
  rows: [List<Distance>],
  labels: [L],
) -> Bool {
  require is_square(rows, labels.size), stays.size == rows.size, 0 <= position < rows.size

  any other in 0..rows.size {
    stays[other]
      and rows[position][other] == 0.0
      and labels[other] != labels[position]
      and goes_before(other, position, rows, labels)
  }
}

spec fn follows_turns<L: Exact + Equal>(
  stays: [Bool],
  rows: [List<Distance>],
  labels: [L],
) -> Bool {
  is_square(rows, labels.size) and stays.size == rows.size and every position in 0..rows.size {
    stays[position] != is_overruled(position, stays, rows, labels)
  }
}

spec fn is_nearest_kept(at: Int, row: [Distance], is_kept: [Bool]) -> Bool {
  0 <= at < row.size and row.size == is_kept.size and is_kept[at] and every other, distance in row {
    if is_kept[other] { comes_first(row[at], at, distance, other) }
  }
}

// Each row whose decider isn't kept has its nearest that is, or none while nothing is kept.
spec fn are_closest(
  closest: [Neighbor?],
  rows: [List<Distance>],
  is_kept: [Bool],
  deciders: [Size],
) -> Bool {
  closest.size == rows.size == deciders.size and every position, row in rows {
    deciders[position] < is_kept.size
      and (is_kept[deciders[position]]
        or if closest[position] is some(best) {
          is_nearest_kept(best.position, row, is_kept) and best.distance == row[best.position]
        } else {
          not is_kept.has(true)
        })
  }
}

// The kept examples give this row's example its decider's label, from within reach.
spec fn is_settled<L: Exact + Equal>(
  row: [Distance],
  labels: [L],
  is_kept: [Bool],
  decider: Int,
  reach: F64,
) -> Bool {
  row.size == labels.size == is_kept.size and 0 <= decider < row.size and any at in 0..row.size {
    is_nearest_kept(at, row, is_kept) and labels[at] == labels[decider] and row[at] <= reach
  }
}

// The positions are those that are kept, in order.
spec fn lists_kept(positions: [Size], is_kept: [Bool]) -> Bool {
  (every position in positions { position < is_kept.size and is_kept[position] })
    and (every position, kept in is_kept {
      if kept { positions.has(position) }
    })
    and every later in 0..positions.size {
      every earlier in 0..later { positions[earlier] < positions[later] }
    }
}
