// A distance that's invalid between just two values, in each call that measures.
import nearvote { Calibrated, Classifier, Condensed, InvalidDistance }
import ../helpers { gap }
import ./samples { Sample, each_limit }

fn bad_between(a: Int, b: Int, from: Int, to: Int) -> F64 {
  if a == from and b == to { -2.5 } else { gap(a, b) }
}

test "one bad distance anywhere is refused, and the failure says where" {
  // Each value is its position, and the labels alternate so that condensing keeps them all.
  examples = List.filled_by(12, value => Sample { value, label: value % 2 })
  held_out = examples.map(example => Sample { ..example, value: example.value + 100 })
  from = Size(each(0..12))
  to = Size(each(0..12))
  between = InvalidDistance { from, to, measured: -2.5 }
  expect Classifier.new(examples, bad_between(_, _, from, to)) fails InvalidDistance(e)
    and e == between
  expect Condensed.new(examples, bad_between(_, _, from, to)) fails InvalidDistance(e)
    and e == between

  classifier = Classifier.new(examples, bad_between(_, _, from + 100, to))
  expect Calibrated.new(classifier, held_out) fails InvalidDistance(e) and e == between

  from_new = InvalidDistance { ..between, from: none }
  store = Condensed.new(examples, bad_between(_, _, from + 100, to), each_limit())
  expect classifier.classify(from + 100) fails InvalidDistance(e) and e == from_new
  expect Calibrated.new(classifier, []).predict(from + 100) fails InvalidDistance(e)
    and e == from_new
  expect store.classify(from + 100) fails InvalidDistance(e) and e == from_new
}
