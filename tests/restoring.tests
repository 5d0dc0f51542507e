// Restores saved stores, by the names that a caller uses.
import json { Json }
import nearvote {
  Classifier, Condensed, Conflict, Example, InvalidDistance, InvalidPositions, Limit, NoExamples,
  TooFar,
}
import ../helpers { Label, Labeled, answer, gap, labeled }

fn blocks(a: (Int, Int), b: (Int, Int)) -> F64 { gap(a.0, b.0) + gap(a.1, b.1) }

test "a restored store keeps a label that a classifier of its examples would lose" {
  examples: List<Example<(Int, Int), Label>> = [
    Example { value: (1, 0), label: :red },
    Example { value: (0, 1), label: :green },
    Example { value: (2, 1), label: :green },
    Example { value: (1, 1), label: :red },
  ]
  store = Condensed.new(examples, blocks)
  expect store.positions == [0, 1, 2]
  expect Classifier.new(store.examples, blocks, max_size: 1).classify((1, 1)).label == :green

  restored =
    Condensed.restore(store.examples, store.positions, store.conflicts, blocks, limit: none)
  expect restored.classify((1, 1)) == answer(:red, 0, 1.0)
}

fn five_fruits() -> List<Labeled> { labeled(:lime, [55, 64, 70]) + labeled(:lemon, [66, 95]) }

test "a restored store answers with the original positions" {
  store = Condensed.restore(five_fruits(), [0, 2, 3, 5, 6], [], gap, limit: none)
  expect store.classify(67) == answer(:lemon, 5, 1.0)
  expect store.classify(68) == answer(:lime, 3, 2.0)
}

fn nan_to_66(a: Int, b: Int) -> F64 {
  if b == 66 { 0.0 / 0.0 } else { gap(a, b) }
}

test "a bad distance isn't met until a value is classified" {
  store = Condensed.restore(five_fruits(), [0, 2, 3, 5, 6], [], nan_to_66, limit: none)
  expect store.classify(58) fails InvalidDistance { from: none, to: 5, .. }
}

fn forbidden(_a: Int, _b: Int) -> F64 { panic("no distance should be measured") }

test "restoring measures no distance" {
  expect Condensed.restore(five_fruits(), [0, 2, 3, 5, 6], [], forbidden, limit: none) succeeds
  expect Condensed.restore(five_fruits(), [0, 2, 3, 5, 6], [], forbidden, limit: 15.0) succeeds
}

fn three_limes() -> List<Labeled> { labeled(:lime, [55, 60, 64]) }

test "the parts are kept as given, even examples that condensing would drop" {
  conflicts: List<Conflict> = [Conflict { position: 7, other: 4 }]
  store = Condensed.restore(three_limes(), [0, 4, 9], conflicts, gap, limit: none)
  expect store.examples == three_limes() and store.positions == [0, 4, 9]
  expect store.conflicts == conflicts
  expect store.classify(63) == answer(:lime, 9, 1.0)
}

test "any conflicts are accepted, and positions of any size" (conflicts: List<Conflict>) {
  store = Condensed.restore(three_limes(), [0, 4, 1 << 56], conflicts, gap, limit: none)
  expect store.conflicts == conflicts and store.classify(63) == answer(:lime, 1 << 56, 1.0)
}

fn restore_limes(positions: List<Size>) {
  _ = Condensed.restore(three_limes(), positions, [], gap, limit: none)
}

test "positions that aren't one for each example are refused" {
  expect restore_limes([]) fails InvalidPositions(:wrong_count(0, 3))
  expect restore_limes([0, 4]) fails InvalidPositions(:wrong_count(2, 3))
  expect restore_limes([0, 4, 4, 9]) fails InvalidPositions(:wrong_count(4, 3))
}

test "positions that don't strictly rise are refused, at the first that doesn't" {
  expect restore_limes([0, 4, 4]) fails InvalidPositions(:not_rising(2))
  expect restore_limes([4, 0, 9]) fails InvalidPositions(:not_rising(1))
  expect restore_limes([9, 4, 0]) fails InvalidPositions(:not_rising(1))
}

test "the failure says what's wrong with the positions" {
  expect "{InvalidPositions.wrong_count(positions: 2, examples: 3)}"
    == "the number of positions is 2, but has to be 3, one for each example"
  expect "{InvalidPositions.not_rising(2)}"
    == "the positions have to rise strictly, but the one at index 2 doesn't"
}

test "no examples are refused, whatever the positions are" (positions: List<Size>) {
  expect Condensed.restore(labeled(:lime, []), positions, [], gap, limit: none) fails NoExamples {}
}

// There are few weights and labels, so that ties, duplicates and conflicts are common.
type Grams = Int where 0 <= it <= 7
type Fruit = Label where it is :lime | :lemon
type Drawn = List<(Grams, Fruit)> where 1 <= it.size <= 12

data Saved is Json {
  examples: List<Labeled>,
  positions: List<Size>,
  conflicts: List<Conflict>,
  limit: Limit?,
}

// From 100, this is negative to any weight above 3.
fn bad_from_100(a: Int, b: Int) -> F64 {
  if a == 100 { F64(3 - b) } else { gap(a, b) }
}

test "a store that's been through a file answers and fails as it did" (drawn: Drawn) {
  examples = drawn.map(((value, label)) => Labeled { value, label })
  store = Condensed.new(examples, bad_from_100, each<Limit?>(none, 0.0, 2.0, F64.infinity()))
  text = json.encode(Saved {
    examples: store.examples,
    positions: store.positions,
    conflicts: store.conflicts,
    limit: store.limit,
  })

  saved = json.decode<Saved>(text)
  restored =
    Condensed.restore(saved.examples, saved.positions, saved.conflicts, bad_from_100, saved.limit)
  expect restored.conflicts == store.conflicts and restored.limit == store.limit
  for value in -1..=100 {
    vote = store.classify(value) catch failure {
      match failure {
        InvalidDistance(bad) =>
          expect restored.classify(value) fails InvalidDistance(e) and e == bad
        TooFar(far) => expect restored.classify(value) fails TooFar(e) and e == far
      }

      continue
    }

    expect restored.classify(value) == vote
  }
}

test "a file from before there were limits makes a store with none" {
  text = `{"examples":[{"value":60,"label":"lime"}],"positions":[3],"conflicts":[]}`
  saved = json.decode<Saved>(text)
  store = Condensed.restore(saved.examples, saved.positions, saved.conflicts, gap, saved.limit)
  expect store.limit is none and store.classify(900) == answer(:lime, 3, 840.0)
}

test "a file whose limit is negative or not a number is refused" {
  parts = `"examples":[{"value":60,"label":"lime"}],"positions":[3],"conflicts":[]`
  limit = each("-1", `"NaN"`)
  expect json.decode<Saved>("\{{parts},\"limit\":{limit}}") fails json.Error { path: "limit", .. }
}
