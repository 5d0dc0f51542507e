// Settles which label each example is to get, where duplicates disagree. Those that are outvoted
// are set aside, and an example's decider is the nearest of those that stay.

part of condensing

// Says which examples stay, and may decide a label. They take turns, from the one with the most
// support, and then the earliest. One is set aside if it's at zero from one with another label that
// has stayed. So in a group of duplicates, just those with the winning label stay. And with any
// distance at all, one that's set aside is at zero from one that stays, which a plain vote at each
// example wouldn't ensure.
fn settle_duplicates<L: Key>(rows: [List<Distance>], labels: [L]) -> List<Bool> {
  proved require is_square(rows, labels.size)

  claim follows_turns(result, rows, labels)

  supports = List.filled_by(rows.size, at => support_for(labels[at], rows[at], labels))
  turns = List.filled_by(rows.size, at => at).sorted_by(at => -supports[at])
  var stays = List.filled(rows.size, false)
  prove every later in 0..turns.size {
    every earlier in 0..later { goes_before(turns[earlier], turns[later], rows, labels) }
  }

  for done, position in turns {
    invariant every later in done..turns.size { not stays[turns[later]] }
    invariant every earlier in 0..done {
      stays[turns[earlier]] != is_overruled(turns[earlier], stays, rows, labels)
    }

    stays[position] = not is_opposed(labels[position], rows[position], labels, stays)
  }

  stays
}

// Counts the examples at zero distance that have this label.
fn support_for<L: Key>(label: L, row: [Distance], labels: [L]) -> Size {
  proved require row.size == labels.size

  claim result == support_in(label, row, labels)

  var support: Size = 0
  for position, distance in row {
    if distance == 0.0 and labels[position] == label { support += 1 }
  }

  support
}

// Says whether an example at zero distance has another label, and has stayed.
fn is_opposed<L: Key>(label: L, row: [Distance], labels: [L], stays: [Bool]) -> Bool {
  proved require row.size == labels.size == stays.size

  claim result == any at, distance in row { distance == 0.0 and stays[at] and labels[at] != label }

  for position, distance in row {
    if distance == 0.0 and stays[position] and labels[position] != label { return true }
  }

  false
}

// Returns the position of the example whose label each one is given: the nearest that stays.
fn find_deciders(rows: [List<Distance>], stays: [Bool]) -> List<Size> {
  proved require is_square(rows, stays.size) and stays.has(true)

  claim result.size == rows.size
  claim every position, row in rows { is_nearest_among(result[position], row, stays) }

  staying = positions_of(stays)
  rows.map(row => nearest_among(staying, row) else panic("the example whose turn is first stays"))
}

// Fails if an example can neither be given its own label nor be called a conflict.
fn find_conflicts<L: Key>(
  rows: [List<Distance>],
  labels: [L],
  deciders: [Size],
  limit: Limit?,
) -> List<Conflict> {
  proved require is_square(rows, labels.size) and deciders.size == rows.size
  proved require every decider in deciders { decider < rows.size }

  claim if fails {
    any position, row in rows { row[deciders[position]] > 0.0 }
  }

  claim if succeeds {
    every position, row in rows { is_within(row[deciders[position]], limit) }
  }

  claim if succeeds {
    every position, decider in deciders {
      is_reported(position, result) == (labels[decider] != labels[position])
    }
  }

  claim if succeeds {
    every conflict in result {
      conflict.position < rows.size
        and conflict.other == deciders[conflict.position]
        and labels[conflict.position] != labels[conflict.other]
        and rows[conflict.position][conflict.other] == 0.0
    }
  }

  var conflicts = List<Conflict>()
  for position, row in rows {
    other = deciders[position]
    if labels[other] == labels[position] and not is_beyond(row[other], limit) { continue }
    if row[other] > 0.0 { fail ApartFromItself { position } }
    conflicts.push(Conflict { position, other })
  }

  conflicts
}

// The claims above are written in terms of these definitions.

// If the value has a group of duplicates, no label has more of them than this one, and of labels
// that have as many, this one appears first.
spec fn respects_majority<T, L: Equal>(
  label: L,
  value: T,
  examples: [Example<T, L>],
  distance: fn(T, T) -> F64,
) -> Bool {
  not has_group(value, examples, distance)
    or ((every other in examples {
      headcount(other.label, value, examples, distance)
        <= headcount(label, value, examples, distance)
    })
      and any first, member in examples {
        member.label == label and speaks_for_group(first, value, examples, distance)
      })
}

// The two examples have different labels and are at zero distance. In a group of duplicates,
// `other` is the earliest member with the winning label.
spec fn is_true_conflict<T, L: Equal>(
  conflict: Conflict,
  examples: [Example<T, L>],
  distance: fn(T, T) -> F64,
) -> Bool {
  own = examples.get(conflict.position) else return false
  other = examples.get(conflict.other) else return false
  own.label != other.label
    and distance(own.value, other.value) == 0.0
    and (not has_group(own.value, examples, distance)
      or speaks_for_group(conflict.other, own.value, examples, distance))
}

// The examples at zero distance from this value are a group of duplicates, since each of them is at
// zero from just the same ones. With an ordinary distance, that's true of every example's value.
spec fn has_group<T, L>(value: T, examples: [Example<T, L>], distance: fn(T, T) -> F64) -> Bool {
  distance(value, value) == 0.0 and every member in examples {
    if distance(value, member.value) == 0.0 {
      every other in examples {
        (distance(member.value, other.value) == 0.0) == (distance(value, other.value) == 0.0)
      }
    }
  }
}

// How many of the examples at zero distance from this value have the label.
spec fn headcount<T, L: Equal>(
  label: L,
  value: T,
  examples: [Example<T, L>],
  distance: fn(T, T) -> F64,
) -> Int {
  range_list(0, examples.size)
    .count(at => distance(value, examples[at].value) == 0.0 and examples[at].label == label)
}

// No label has more of the value's duplicates than the one at `first` does, and of the duplicates
// whose labels have that many, it's the earliest.
spec fn speaks_for_group<T, L: Equal>(
  first: Int,
  value: T,
  examples: [Example<T, L>],
  distance: fn(T, T) -> F64,
) -> Bool {
  0 <= first < examples.size
    and distance(value, examples[first].value) == 0.0
    and every at, member in examples {
      most = headcount(examples[first].label, value, examples, distance)
      own = headcount(member.label, value, examples, distance)
      if distance(value, member.value) == 0.0 { own < most or (own == most and first <= at) }
    }
}

spec fn support_in<L: Exact + Equal>(label: L, row: [Distance], labels: [L]) -> Int {
  require row.size == labels.size

  range_list(0, row.size).count(at => row[at] == 0.0 and labels[at] == label)
}

// Example a has its turn before b.
spec fn goes_before<L: Exact + Equal>(a: Int, b: Int, rows: [List<Distance>], labels: [L]) -> Bool {
  require is_square(rows, labels.size), 0 <= a < rows.size, 0 <= b < rows.size

  first = support_in(labels[a], rows[a], labels)
  second = support_in(labels[b], rows[b], labels)
  first > second or (first == second and a < b)
}

// This example is at zero from one with another label, which has its turn first and stays.
spec fn is_overruled<L: Exact + Equal>(
  position: Int,
  stays: [Bool],
  rows: [List<Distance>],
  labels: [L],
) -> Bool {
  require is_square(rows, labels.size), stays.size == rows.size, 0 <= position < rows.size

  any other in 0..rows.size {
    stays[other]
      and rows[position][other] == 0.0
      and labels[other] != labels[position]
      and goes_before(other, position, rows, labels)
  }
}

spec fn follows_turns<L: Exact + Equal>(
  stays: [Bool],
  rows: [List<Distance>],
  labels: [L],
) -> Bool {
  is_square(rows, labels.size) and stays.size == rows.size and every position in 0..rows.size {
    stays[position] != is_overruled(position, stays, rows, labels)
  }
}
