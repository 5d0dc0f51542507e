// The table of distances that condensing works from, and how to find the nearest example in a row.

part of condensing

// `rows[a][b]` is the distance from example a to example b.
fn measure_all<T, L>(examples: [Example<T, L>], distance: fn(T, T) -> F64) -> List<List<Distance>> {
  claim succeeds == all_measurable(examples, distance)
  claim if succeeds {
    is_square(result, examples.size) and every from, row in result {
      every to in 0..examples.size {
        row[to] == distance(examples[from].value, examples[to].value)
      }
    }
  }

  var rows = List<List<Distance>>()
  for position, example in examples {
    rows.push(measure(example.value, examples, distance, from: position))
  }

  rows
}

// Returns the position of the least distance, or of the first if several tie.
fn nearest(distances: [Distance]) -> Size {
  require not distances.is_empty()

  claim result < distances.size
  claim every position, distance in distances {
    comes_first(distances[result], result, distance, position)
  }

  var best: Size = 0
  for position, distance in distances {
    if distance < distances[best] { best = position }
  }

  best
}

// Breaks ties as `nearest` does, so that it finds the example that the finished store will.
fn nearest_kept(row: [Distance], is_kept: [Bool]) -> Size? {
  proved require row.size == is_kept.size

  claim if result is some(at) { is_nearest_kept(at, row, is_kept) } else { not is_kept.has(true) }

  var best: Size? = none
  for position, distance in row {
    if not is_kept[position] { continue }
    if best is some(at) and row[at] <= distance { continue }
    best = position
  }

  best
}

// The claims above are written in terms of these definitions.

spec fn is_square(rows: [List<Distance>], size: Int) -> Bool {
  rows.size == size and every row in rows { row.size == size }
}

spec fn comes_first(distance: F64, position: Int, other_distance: F64, other: Int) -> Bool {
  distance < other_distance or (distance == other_distance and position <= other)
}

spec fn is_nearest_kept(at: Int, row: [Distance], is_kept: [Bool]) -> Bool {
  0 <= at < row.size and row.size == is_kept.size and is_kept[at] and every other, distance in row {
    if is_kept[other] { comes_first(row[at], at, distance, other) }
  }
}
