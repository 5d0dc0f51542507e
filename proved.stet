// Laws about several calls. This file is only here for its proofs, and users can't import it.
import ./calibration { Confidence, Prediction }

// Asking for higher confidence never removes a label from the offered set.
pub proof fn more_confidence_keeps_labels(
  prediction: Prediction<Int>,
  lower: Confidence,
  higher: Confidence,
) {
  require lower <= higher

  claim every label in prediction.labels(lower) { prediction.labels(higher).has(label) }
}
