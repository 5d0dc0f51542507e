// Labeled examples, and how near each one is to a value.

// A value, and the label that it's known to have.
pub data Example<T, L> { value: T, label: L }

// A distance is never a NaN, so any two can be compared. It may be infinite.
pub type Distance = F64 where it >= 0.0

// An example, by its position in the list that the caller gave, and how far away it is.
pub data Neighbor { position: Size, distance: Distance }

// A value can't be given a label without at least one example.
pub data NoExamples {}

NoExamples is Shown {
  fn text(self) -> Text { "there has to be at least one example" }
}

// The distance function returned a negative number or a NaN for the example at position `to`. If
// it was measuring from an example too, and not from a new value, `from` is that one's position.
pub data InvalidDistance { from: Size?, to: Size, measured: F64 }

InvalidDistance is Shown {
  fn text(self) -> Text {
    origin = if @from is some(position) { " from example {position}" } else { "" }
    "the distance{origin} to example {@to} is {@measured}, but it has to be zero or more"
  }
}

// Returns the distance from a value to each example. `from` is only for a failure to report.
pub fn measure<T, L>(
  value: T,
  examples: [Example<T, L>],
  distance: fn(T, T) -> F64,
  from: Size? = none,
) -> List<Distance> fails InvalidDistance {
  claim succeeds == every example in examples { distance(value, example.value) >= 0.0 }
  claim if succeeds {
    result.size == examples.size
      and every to, example in examples { identical(result[to], distance(value, example.value)) }
  }

  var distances = List<Distance>()
  for to, example in examples {
    measured = distance(value, example.value)
    distances.push(Distance.of(measured) else fail InvalidDistance { from, to, measured })
  }

  distances
}

// Lists every example but the one that's left out, nearest first. Those that are equally near stay
// in their order. Leaving out goes by position, so an example's duplicates are still listed.
pub fn rank(distances: [Distance], left_out: Size? = none) -> List<Neighbor> {
  claim is_nearest_first(result) and is_in_order(result)
  claim is_permutation(result.map(neighbor => neighbor.position), all_but(left_out, distances.size))
  claim result.size == distances.size - Int(left_out is some(skipped) and skipped < distances.size)
  claim every neighbor in result {
    neighbor.position != left_out
      and neighbor.position < distances.size
      and neighbor.distance == distances[neighbor.position]
  }

  claim every position in 0..distances.size {
    position == left_out or result.any(neighbor => neighbor.position == position)
  }

  var ranking = List<Neighbor>()
  for position, distance in distances {
    invariant ranking.map(neighbor => neighbor.position) == all_but(left_out, position)
    invariant every later in 0..ranking.size {
      ranking[later].position < position
        and every earlier in 0..later { ranking[earlier].position < ranking[later].position }
    }

    if position != left_out { ranking.push(Neighbor { position, distance }) }
  }

  ranking.sort_with((a, b) => a.distance < b.distance)
  ranking
}

pub spec fn is_nearest_first(ranking: [Neighbor]) -> Bool {
  every later in 0..ranking.size {
    every earlier in 0..later { ranking[earlier].distance <= ranking[later].distance }
  }
}

// Nearest first, and of two that are equally near, the earlier example first. So none is repeated.
pub spec fn is_in_order(neighbors: [Neighbor]) -> Bool {
  every later, second in neighbors {
    every first in neighbors[..later] {
      first.distance < second.distance
        or (first.distance == second.distance and first.position < second.position)
    }
  }
}

pub spec fn all_but(left_out: Int?, count: Int) -> List<Int> {
  range_list(0, count).filter(position => position != left_out)
}
