// Stores that have a limit, by the names that a caller uses.
import nearvote { Condensed, Example, Neighbor, TooFar, Vote }

type Fruit = lime | lemon | orange

fn difference(a: Int, b: Int) -> F64 { (F64(a) - F64(b)).abs() }

fn weighed(label: Fruit, grams: [Int]) -> List<Example<Int, Fruit>> {
  grams.map(value => Example { value, label })
}

fn answer(label: Fruit, position: Size, distance: F64) -> Vote<Fruit> {
  Vote { label, supporters: [Neighbor { position, distance }], dissenters: [] }
}

fn expect_too_far(store: Condensed<Int, Fruit>, value: Int, position: Size, distance: F64) {
  expect store.classify(value) fails TooFar(far) and far == TooFar { position, distance }
}

test "a restored store has the limit that it's given, or none" {
  examples = weighed(:lime, [60]) + weighed(:lemon, [100])
  store = Condensed.restore(examples, [3, 8], [], difference, limit: 15.0)
  expect store.limit == 15.0
  expect store.classify(110) == answer(:lemon, 8, 10.0)
  expect_too_far(store, 116, position: 8, distance: 16.0)

  unlimited = Condensed.restore(examples, [3, 8], [], difference)
  expect unlimited.limit is none and unlimited.classify(116) == answer(:lemon, 8, 16.0)
}

test "the failure says which example is nearest, and how far it is" {
  expect "{TooFar { position: 8, distance: 16.5 }}"
    == "the value is too far: the distance to example 8, the nearest, is 16.5"
}
