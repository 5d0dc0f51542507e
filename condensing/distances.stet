// The table of distances that condensing works from, and the rule for which example is nearest.

part of condensing

// `rows[a][b]` is the distance from example a to example b.
fn measure_all<T, L>(examples: [Example<T, L>], distance: fn(T, T) -> F64) -> List<List<Distance>> {
  claim succeeds == all_measurable(examples, distance)
  claim if succeeds {
    is_square(result, examples.size) and every from, row in result {
      every to in 0..examples.size {
        row[to] == distance(examples[from].value, examples[to].value)
      }
    }
  }

  var rows = List<List<Distance>>()
  for position, example in examples {
    rows.push(measure(example.value, examples, distance, from: position))
  }

  rows
}

// Of two examples that are equally near, the earlier comes first. Making a store and asking it both
// go by this, or the finished store might find another example than the one that was counted on.
fn is_ahead(a: Neighbor, b: Neighbor) -> Bool {
  if a.distance > b.distance { return false }
  a.distance < b.distance or a.position < b.position
}

// Returns the nearest example, by its place in the row.
fn nearest(row: [Distance]) -> Neighbor {
  require not row.is_empty()

  claim result.position < row.size and identical(result.distance, row[result.position])
  claim every position, distance in row {
    comes_first(result.distance, result.position, distance, position)
  }

  var best = Neighbor { position: 0, distance: row[0] }
  for position, distance in row {
    next = Neighbor { position, distance }
    if is_ahead(next, best) { best = next }
  }

  best
}

// Returns the position of the nearest candidate, or none if there isn't one.
fn nearest_among(candidates: [Size], row: [Distance]) -> Size? {
  proved require every position in candidates { position < row.size }

  claim (result is none) == candidates.is_empty()
  claim if result is some(at) {
    candidates.has(at) and every other in candidates { comes_first(row[at], at, row[other], other) }
  }

  first = try candidates.first()
  var best = Neighbor { position: first, distance: row[first] }
  for position in candidates {
    invariant candidates.has(best.position) and best.distance == row[best.position]

    next = Neighbor { position, distance: row[position] }
    if is_ahead(next, best) { best = next }
  }

  best.position
}

fn positions_of(is_marked: [Bool]) -> List<Size> {
  claim lists_marked(result, is_marked)

  var positions = List<Size>()
  for position, marked in is_marked {
    if marked { positions.push(position) }
  }

  positions
}

// The claims above are written in terms of these definitions.

spec fn is_square(rows: [List<Distance>], size: Int) -> Bool {
  rows.size == size and every row in rows { row.size == size }
}

spec fn comes_first(distance: F64, position: Int, other_distance: F64, other: Int) -> Bool {
  distance < other_distance or (distance == other_distance and position <= other)
}

// The example at `at` is a candidate, no other is nearer, and no earlier one is as near.
spec fn is_nearest_among(at: Int, row: [Distance], is_candidate: [Bool]) -> Bool {
  0 <= at < row.size
    and row.size == is_candidate.size
    and is_candidate[at]
    and every other, distance in row {
      if is_candidate[other] { comes_first(row[at], at, distance, other) }
    }
}

// The positions are those that are marked, in order.
spec fn lists_marked(positions: [Size], is_marked: [Bool]) -> Bool {
  (every position in positions { position < is_marked.size and is_marked[position] })
    and (every position, marked in is_marked {
      if marked { positions.has(position) }
    })
    and every later in 0..positions.size {
      every earlier in 0..later { positions[earlier] < positions[later] }
    }
}
