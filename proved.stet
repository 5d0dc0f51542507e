// Laws about several calls. This file is only here for its proofs, and users can't import it.
import ./calibration { Calibrated, Confidence, Prediction }
import ./classifier { Classifier }
import ./condensing { Condensed, is_reported }
import ./neighbors { Example }

// A confidence is a share. If 90 were taken for one, its caller would silently get every label.
pub fn check_confidence(number: F64) -> Confidence? {
  claim (result is not none) == (0.0 <= number <= 1.0)

  Confidence.of(number)
}

// Asking for higher confidence never removes a label from the offered set.
pub proof fn more_confidence_keeps_labels(
  prediction: Prediction<Int>,
  lower: Confidence,
  higher: Confidence,
) {
  require lower <= higher

  claim every label in prediction.labels(lower) { prediction.labels(higher).has(label) }
}

// Proofs about a stored function cover the functions that the package stores. A table can stand for
// any distance at all, even one that's lopsided or returns a NaN.
fn look_up(from: Int, to: Int, table: Map<(Int, Int), F64>) -> F64 {
  table.get((from, to)) else 0.0
}

// Makes every call with such a table, so that all of their claims are proved for any distance.
pub fn make_every_call(
  examples: [Example<Int, Int>],
  held_out: [Example<Int, Int>],
  table: Map<(Int, Int), F64>,
  value: Int,
  confidence: Confidence,
) {
  classifier = Classifier.new(examples, look_up(_, _, table))
  _ = classifier.classify(value)
  _ = classifier.suspects()
  _ = Calibrated.new(classifier, held_out).predict(value).labels(confidence)
  _ = Condensed.new(examples, look_up(_, _, table)).classify(value)
}

// A condensed store gives an original example its own label, unless it reports a conflict for it.
pub fn condense_then_classify(
  examples: [Example<Int, Int>],
  table: Map<(Int, Int), F64>,
  position: Size,
) -> ProofOnly<Bool> {
  require position < examples.size

  claim if succeeds { result }

  store = Condensed.new(examples, look_up(_, _, table))
  vote = store.classify(examples[position].value)
  proof_only((vote.label == examples[position].label) != is_reported(position, store.conflicts))
}
