// The arithmetic behind a trial's average. Each label has the same credit, which its examples
// share, and the average is the part of all the credit that a size earns.

part of classifier

// Each label is worth this much, so that a size needs one total and not one for each label. Whole
// numbers add up without rounding, where six sixths as floats come to less than 1. This one is so
// large that a remainder is too small to show in an average, and any list's total still fits.
const label_credit: i128 = 1 << 78

// Returns what each example is worth, which is an equal part of its label's credit.
fn credits_of<T, L: Owned + Copy + Key>(examples: [Example<T, L>]) -> List<i128> {
  claim are_credits(result, examples)
  claim result.sum() == range_list(0, examples.size).sum(position => credit_of(position, examples))

  counts = count_labels(examples.map(example => example.label))
  examples.map(example => label_credit / (counts.get(example.label) else panic("it was counted")))
}

// Divides before converting, since turning each number into a float would round them both.
fn fraction(part: i128, whole: i128) -> F64 {
  require 0 <= part <= whole, whole >= 1

  claim is_fraction(result, part, whole) and 0.0 <= result <= 1.0

  steps = i128(1 << 62).mul_div(part, whole, :floor) else never
  F64(Int(steps)) / F64(1 << 62)
}

// The claims above are written in terms of these definitions.

spec fn are_credits<T, L: Equal>(credits: [i128], examples: [Example<T, L>]) -> Bool {
  credits.size == examples.size and every position, credit in credits {
    credit == credit_of(position, examples) and 1 <= credit <= label_credit
  }
}

// This has its own `1 << 78` on purpose. If it used `label_credit`, making that too small would
// spoil the averages and leave every claim true.
spec fn credit_of<T, L: Equal>(position: Int, examples: [Example<T, L>]) -> Int {
  own = examples.get(position) else return 0
  (1 << 78) / max(examples.count(example => example.label == own.label), 1)
}

// The number is `part / whole`, to 62 binary places.
spec fn is_fraction(number: F64, part: Int, whole: Int) -> Bool {
  steps = (1 << 62) * part / max(whole, 1)
  whole >= 1 and 0 <= steps <= 1 << 62 and identical(number, F64(steps) / F64(1 << 62))
}

proof fn credits_fit(credits: [i128]) {
  require every credit in credits { 1 <= credit <= label_credit }

  claim credits.size <= credits.sum() <= credits.size * label_credit
  claim every end in 0..=credits.size { 0 <= credits[..end].sum() <= end * label_credit }
}
