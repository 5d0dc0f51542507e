// The lemmas that connect condensing's table of distances to the claims on `Condensed.new`.

part of condensing

proof fn nearest_kept_agrees<L: Exact + Equal>(
  row: [Distance],
  labels: [L],
  is_kept: [Bool],
  positions: [Size],
  at: Int,
  decider: Int,
  limit: Limit?,
) {
  require is_settled(row, labels, is_kept, decider, limit),
    lists_marked(positions, is_kept),
    0 <= at < positions.size
  require every other, position in positions {
    comes_first(row[positions[at]], at, row[position], other)
  }

  claim labels[positions[at]] == labels[decider] and is_within(row[positions[at]], limit)
}

// In a group, taking turns comes to a vote.
proof fn decider_speaks_for_group<T, L: Equal>(
  position: Int,
  decider: Int,
  stays: [Bool],
  rows: [List<Distance>],
  labels: [L],
  examples: [Example<T, L>],
  distance: fn(T, T) -> F64,
) {
  require follows_turns(stays, rows, labels), rows.size == examples.size, 0 <= position < rows.size
  require every at, example in examples { labels[at] == example.label }
  require every from, row in rows {
    every to in 0..examples.size {
      row[to] == distance(examples[from].value, examples[to].value)
    }
  }

  require is_nearest_among(decider, rows[position], stays)
  require has_group(examples[position].value, examples, distance)

  claim speaks_for_group(decider, examples[position].value, examples, distance)

  value = examples[position].value
  row = rows[position]
  prove row[decider] == 0.0
  prove every member in 0..rows.size {
    if row[member] == 0.0 {
      support_in(labels[member], rows[member], labels)
        == headcount(examples[member].label, value, examples, distance)
    }
  }

  // Of two members with different labels, the later turn would have been overruled.
  prove every member in 0..rows.size {
    if row[member] == 0.0 and stays[member] { labels[member] == labels[decider] }
  }

  prove every member in 0..rows.size {
    if row[member] == 0.0 and member != decider { goes_before(decider, member, rows, labels) }
  }
}
