import ./helpers { gap, line }

test "each clean cluster shrinks to one example" {
  store = Condensed.new(line("rrr.....ggg.....bbb"), gap)
  expect store.positions == [0, 3, 6] and store.conflicts.is_empty()
  expect store.examples == line("r.......g.......b")
  expect store.classify(9)
    == Vote { label: :green, supporters: [Neighbor { position: 3, distance: 1.0 }], dissenters: [] }
}

test "an example that a later addition spoils is kept too" {
  expect Condensed.new(line("rrrrg"), gap).positions == [0, 3, 4]
}

test "an example that's halfway between two labels is dropped only if the earlier one is its own" {
  expect Condensed.new(line("rrg"), gap).positions == [0, 2]
  expect Condensed.new(line("r") + line("..g") + line(".g"), gap).positions == [0, 1, 2]
}

test "nothing is dropped if every example is needed" {
  expect Condensed.new(line("rgrgrg"), gap).positions == [0, 1, 2, 3, 4, 5]
}

test "conflicts are reported and left out, and duplicates that agree aren't conflicts" {
  store = Condensed.new(line("r....b") + line("g....b") + line("g"), gap)
  expect store.conflicts == [Conflict { position: 2, other: 0 }, Conflict { position: 4, other: 0 }]
  expect store.positions == [0, 1] and store.classify(0).label == :red
}

test "one example is enough, and none isn't" {
  expect Condensed.new(line("b"), gap).classify(9).label == :blue
  expect Condensed.new(line(""), gap) fails NoExamples {}
}

fn padded_gap(a: Int, b: Int) -> F64 { gap(a, b) + 1e-16 }

test "a distance that's never quite zero is only refused if it costs an example its label" {
  expect Condensed.new(line("rr..gg"), padded_gap).positions == [0, 2]
  expect Condensed.new(line("rr..gg") + line(".b"), padded_gap) fails ApartFromItself {
    position: 4,
  }
}

fn gap_or_nan(a: Int, b: Int) -> F64 {
  if a == 99 and b == 8 { 0.0 / 0.0 } else { gap(a, b) }
}

test "a bad distance is refused, with positions from the original list" {
  examples = line("rrr.....ggg")
  expect Condensed.new(examples, gap_or_nan).classify(99) fails InvalidDistance { to: 3, .. }
  expect Condensed.new(
    examples + [Example { value: 99, label: :red }],
    gap_or_nan,
  ) fails InvalidDistance { from: some(6), to: 3, .. }
}
