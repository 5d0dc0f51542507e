// Stores that have a limit, by the names that a caller uses.
import nearvote { Calibrated, Classifier, Condensed, Conflict, InvalidDistance, TooFar }
import ../helpers { Label, Labeled, answer, gap, labeled }

fn expect_too_far(store: Condensed<Int, Label>, value: Int, position: Size, distance: F64) {
  expect store.classify(value) fails TooFar(far) and far == TooFar { position, distance }
}

fn fruits() -> List<Labeled> {
  labeled(:lime, [60]) + labeled(:lemon, [100]) + labeled(:orange, [150])
}

test "a value gets a label up to the limit, and is too far beyond it" {
  store = Condensed.new(fruits(), gap, limit: 15.0)
  expect store.limit == 15.0 and store.positions == [0, 1, 2]
  expect store.classify(70) == answer(:lime, 0, 10.0)
  expect store.classify(75) == answer(:lime, 0, 15.0)
  expect_too_far(store, 76, position: 0, distance: 16.0)
  expect_too_far(store, 900, position: 2, distance: 750.0)

  unlimited = Condensed.new(fruits(), gap)
  expect unlimited.limit is none and unlimited.classify(900) == answer(:orange, 2, 750.0)
}

test "of two that are equally near, the earlier is named" {
  expect_too_far(Condensed.new(fruits(), gap, limit: 19.0), 80, position: 0, distance: 20.0)
  expect Condensed.new(fruits(), gap, limit: 20.0).classify(80) == answer(:lime, 0, 20.0)
}

test "a limit of zero only lets a match through" {
  store = Condensed.new(fruits(), gap, limit: 0.0)
  expect store.classify(100) == answer(:lemon, 1, 0.0)
  expect_too_far(store, 101, position: 1, distance: 1.0)
}

fn infinite_from_2000(a: Int, b: Int) -> F64 {
  if a == 2000 { F64.infinity() } else { gap(a, b) }
}

test "an infinite distance is too far, unless the limit is infinite too" {
  store = Condensed.new(fruits(), infinite_from_2000, limit: 15.0)
  expect_too_far(store, 2000, position: 0, distance: F64.infinity())

  lime = answer(:lime, 0, F64.infinity())
  boundless = Condensed.new(fruits(), infinite_from_2000, limit: F64.infinity())
  expect boundless.limit == F64.infinity() and boundless.classify(2000) == lime
  expect Condensed.new(fruits(), infinite_from_2000).classify(2000) == lime
}

fn nan_from_900_to_150(a: Int, b: Int) -> F64 {
  if a == 900 and b == 150 { 0.0 / 0.0 } else { gap(a, b) }
}

test "an invalid distance is reported, however far the value is from the rest" {
  store = Condensed.new(fruits(), nan_from_900_to_150, limit: 15.0)
  expect store.classify(900) fails InvalidDistance { from: none, to: 2, .. }
}

test "a duplicate that's outvoted isn't named as the nearest" {
  examples = labeled(:lime, [60]) + labeled(:lemon, [60, 60]) + labeled(:orange, [150])
  store = Condensed.new(examples, gap, limit: 5.0)
  expect store.conflicts == [Conflict { position: 0, other: 1 }]
  expect store.classify(63) == answer(:lemon, 1, 3.0)
  expect_too_far(store, 66, position: 1, distance: 6.0)
}

test "a restored store has the limit that it's given, or none" {
  examples = labeled(:lime, [60]) + labeled(:lemon, [100])
  store = Condensed.restore(examples, [3, 8], [], gap, limit: 15.0)
  expect store.limit == 15.0
  expect store.classify(110) == answer(:lemon, 8, 10.0)
  expect_too_far(store, 116, position: 8, distance: 16.0)

  unlimited = Condensed.restore(examples, [3, 8], [], gap, limit: none)
  expect unlimited.limit is none and unlimited.classify(116) == answer(:lemon, 8, 16.0)
}

fn ten_fruits() -> List<Labeled> {
  labeled(:lime, [55, 60, 64, 70, 77]) + labeled(:lemon, [66, 95, 104, 110, 121])
}

test "a limit can change a new value's label, as the README warns" {
  expect Condensed.new(ten_fruits(), gap, limit: 30.0).classify(85).label == :lime
  expect Condensed.new(ten_fruits(), gap).classify(85).label == :lemon
}

test "a calibrated classifier has no limit, and is sure of a stone, as the README warns" {
  held_out = labeled(:lime, [52, 61, 68, 73, 88]) + labeled(:lemon, [84, 99, 108, 115])
  calibrated = Calibrated.new(Classifier.new(ten_fruits(), gap), held_out)
  expect calibrated.predict(900).labels(0.9) == [:lemon]
}

test "the failure says which example is nearest, and how far it is" {
  expect "{TooFar { position: 8, distance: 16.5 }}"
    == "the value is too far: the distance to example 8, the nearest, is 16.5"
}

test "the limit is measured from the examples that were kept" {
  limes = labeled(:lime, [60, 75])
  one = Condensed.new(limes, gap, limit: 15.0)
  expect one.positions == [0] and one.classify(45).label == :lime
  expect_too_far(one, 76, position: 0, distance: 16.0)

  both = Condensed.new(limes, gap, limit: 14.0)
  expect both.positions == [0, 1] and both.classify(76).label == :lime
  expect_too_far(both, 45, position: 0, distance: 15.0)
}

test "restoring with a smaller limit can turn an original example away" {
  saved = Condensed.new(ten_fruits(), gap)
  expect saved.positions == [0, 2, 3, 5, 6]

  store = Condensed.restore(saved.examples, saved.positions, saved.conflicts, gap, 15.0)
  expect store.classify(110) == answer(:lemon, 6, 15.0)
  expect_too_far(store, 121, position: 6, distance: 26.0)
}

test "with only one label, every answer is that label, and only a limit keeps a second example" {
  limes = labeled(:lime, [55, 60, 64, 70])
  classifier = Classifier.new(limes, gap)
  expect classifier.trials.map(trial => trial.correct) == [4, 4, 4]
  expect classifier.neighborhood_size == 1 and classifier.suspects().is_empty()

  prediction = Calibrated.new(classifier, []).predict(900)
  expect prediction.labels(1.0) == [:lime] and prediction.labels_for_each(1.0) == [:lime]

  expect Condensed.new(limes, gap).positions == [0]
  expect Condensed.new(limes, gap, limit: 5.0).positions == [0, 2, 3]
}
