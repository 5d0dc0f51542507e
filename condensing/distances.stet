// The table of distances that condensing works from, and the rule for which example is nearest.

part of condensing

// `rows[a][b]` is the distance from example a to example b.
fn measure_all<T, L>(examples: [Example<T, L>], distance: fn(T, T) -> F64) -> List<List<Distance>> {
  claim succeeds == all_measurable(examples, distance)
  claim if succeeds {
    is_square(result, examples.size) and every from, row in result {
      every to in 0..examples.size {
        row[to] == distance(examples[from].value, examples[to].value)
      }
    }
  }

  var rows = List<List<Distance>>()
  for position, example in examples {
    rows.push(measure(example.value, examples, distance, from: position))
  }

  rows
}

// Of two examples that are equally near, the earlier comes first. Making a store and asking it both
// go by this, or the finished store might find another example than the one that was counted on.
fn is_ahead(a: Neighbor, b: Neighbor) -> Bool {
  if a.distance > b.distance { return false }
  a.distance < b.distance or a.position < b.position
}

// Returns the nearest example, by its place in the row.
fn nearest(row: [Distance]) -> Neighbor {
  require not row.is_empty()

  claim result.position < row.size and identical(result.distance, row[result.position])
  claim every position, distance in row {
    comes_first(result.distance, result.position, distance, position)
  }

  var best = Neighbor { position: 0, distance: row[0] }
  for position, distance in row {
    next = Neighbor { position, distance }
    if is_ahead(next, best) { best = next }
  }

  best
}

// The claims above are written in terms of these definitions.

spec fn is_square(rows: [List<Distance>], size: Int) -> Bool {
  rows.size == size and every row in rows { row.size == size }
}

spec fn comes_first(distance: F64, position: Int, other_distance: F64, other: Int) -> Bool {
  distance < other_distance or (distance == other_distance and position <= other)
}

// The example at `at` is a candidate, no other is nearer, and no earlier one is as near.
spec fn is_nearest_among(at: Int, row: [Distance], is_candidate: [Bool]) -> Bool {
  0 <= at < row.size
    and row.size == is_candidate.size
    and is_candidate[at]
    and every other, distance in row {
      if is_candidate[other] { comes_first(row[at], at, distance, other) }
    }
}
