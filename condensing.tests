import ./helpers { Label, Labeled, answer, gap, line }

test "each clean cluster shrinks to one example" {
  store = Condensed.new(line("rrr.....ggg.....bbb"), gap)
  expect store.positions == [0, 3, 6] and store.conflicts.is_empty()
  expect store.examples == line("r.......g.......b")
  expect store.classify(9) == answer(:green, 3, 1.0)
}

test "an example that a later addition spoils is kept too" {
  expect Condensed.new(line("rrrrg"), gap).positions == [0, 3, 4]
}

test "an example that's halfway between two labels is dropped only if the earlier one is its own" {
  expect Condensed.new(line("rrg"), gap).positions == [0, 2]
  expect Condensed.new(line("r") + line("..g") + line(".g"), gap).positions == [0, 1, 2]
}

test "nothing is dropped if every example is needed" {
  expect Condensed.new(line("rgrgrg"), gap).positions == [0, 1, 2, 3, 4, 5]
}

test "conflicts are reported and left out, and duplicates that agree aren't conflicts" {
  store = Condensed.new(line("r....b") + line("g....b") + line("g"), gap)
  expect store.conflicts == [Conflict { position: 0, other: 2 }]
  expect store.positions == [1, 2] and store.classify(0).label == :green
}

fn duplicates_at(value: Int, labels: [Label]) -> List<Labeled> {
  labels.map(label => Example { value, label })
}

test "duplicates get the majority's label, even if another comes first" {
  store = Condensed.new(
    duplicates_at(60, [:red, :green, :green, :green]) + duplicates_at(100, [:red]),
    gap,
  )
  expect store.classify(60).label == :green and store.classify(100).label == :red
  expect store.conflicts == [Conflict { position: 0, other: 1 }]
  expect store.positions == [1, 4]
}

test "a tie among duplicates goes to the tied label that appears first" {
  store = Condensed.new(duplicates_at(0, [:red, :green, :blue, :blue, :green]), gap)
  expect store.classify(0).label == :green
  expect store.conflicts == [
    Conflict { position: 0, other: 1 },
    Conflict { position: 2, other: 1 },
    Conflict { position: 3, other: 1 },
  ]

  pair = Condensed.new(duplicates_at(0, [:red, :green]), gap)
  expect pair.classify(0).label == :red and pair.conflicts == [Conflict { position: 1, other: 0 }]
}

fn coarse_gap(a: Int, b: Int) -> F64 {
  if gap(a, b) <= 1.0 { 0.0 } else { gap(a, b) }
}

test "a chain of zero distances only costs an example its label if it's reported" {
  examples = line("rggbb") + line("....b")
  store = Condensed.new(examples, coarse_gap)
  expect store.conflicts == [Conflict { position: 0, other: 1 }]
  expect examples.map(example => store.classify(example.value).label)
    == [:green, :green, :green, :blue, :blue, :blue]
}

fn zero_to_next(a: Int, b: Int) -> F64 {
  if b == a or b == (a + 1) % 3 { 0.0 } else { 1.0 }
}

test "a ring of one-way zeros still makes a store" {
  store = Condensed.new(line("rgb"), zero_to_next)
  expect store.positions == [0, 1] and store.conflicts == [Conflict { position: 2, other: 0 }]
}

test "one example is enough, and none isn't" {
  expect Condensed.new(line("b"), gap).classify(9).label == :blue
  expect Condensed.new(line(""), gap) fails NoExamples {}
}

fn padded_gap(a: Int, b: Int) -> F64 { gap(a, b) + 1e-16 }

test "a distance that's never quite zero is only refused if it costs an example its label" {
  expect Condensed.new(line("rr..gg"), padded_gap).positions == [0, 2]
  expect Condensed.new(line("rr..gg") + line(".b"), padded_gap) fails ApartFromItself {
    position: 4,
  }
}

test "with a limit, enough examples are kept that none of them is too far" {
  examples = line("rrrrrrr.....g")
  expect Condensed.new(examples, gap).positions == [0, 7]
  expect Condensed.new(examples, gap, limit: 6.0).positions == [0, 7]
  expect Condensed.new(examples, gap, limit: 5.0).positions == [0, 6, 7]
  expect Condensed.new(examples, gap, limit: 2.0).positions == [0, 3, 6, 7]
  expect Condensed.new(examples, gap, limit: 0.0).examples == examples
}

test "with a limit, a conflict still gets its majority's label" {
  store = Condensed.new(line("g") + duplicates_at(9, [:red, :green, :green]), gap, limit: 1.0)
  expect store.positions == [0, 2] and store.conflicts == [Conflict { position: 1, other: 2 }]
  expect store.classify(9).label == :green
}

test "an example that's beyond the limit even from itself is refused" {
  expect Condensed.new(line("r.g"), padded_gap, limit: 0.0) fails ApartFromItself { position: 0 }
  expect Condensed.new(line("r.g"), padded_gap, limit: 1e-16).classify(2).label == :green
}

fn one_is_apart(a: Int, b: Int) -> F64 {
  if a == 1 and b == 1 { 5.0 } else { gap(a, b) }
}

test "an example that's above zero from itself can't rely on a duplicate that's outvoted" {
  expect Condensed.new(line("rr") + line("g"), one_is_apart).classify(1).label == :red
  expect Condensed.new(line("rr") + line("g") + line("g"), one_is_apart) fails ApartFromItself {
    position: 1,
  }
}

test "an example that's beyond the limit from itself can rely on a neighbor that's within it" {
  expect Condensed.new(line("rr"), one_is_apart, limit: 1.0).classify(1).label == :red
  expect Condensed.new(line("rr"), one_is_apart, limit: 0.5) fails ApartFromItself { position: 1 }
}

fn gap_or_nan(a: Int, b: Int) -> F64 {
  if a == 99 and b == 8 { 0.0 / 0.0 } else { gap(a, b) }
}

test "a bad distance is refused, with positions from the original list" {
  examples = line("rrr.....ggg")
  expect Condensed.new(examples, gap_or_nan).classify(99) fails InvalidDistance { to: 3, .. }
  expect Condensed.new(
    examples + [Example { value: 99, label: :red }],
    gap_or_nan,
  ) fails InvalidDistance { from: some(6), to: 3, .. }
}
