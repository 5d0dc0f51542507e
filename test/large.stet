// Runs every call on 1,500 words under edit distance, which is well past the few hundred examples
// that the package is meant for. Each word is a garbled copy of its label.
import nearvote { Calibrated, Classifier, Condensed, Example, TooFar }
import random

const words = ["station", "nation", "stallion", "relation", "rotation", "starling", "sterling"]

fn edit_distance(a: Text, b: Text) -> F64 {
  var costs = List.filled_by(b.size + 1, at => at)
  for i, from in a.bytes {
    var diagonal = replace(edit costs[0], i + 1)
    for j, to in b.bytes {
      cost = min(diagonal + Int(from != to), min(costs[j], costs[j + 1]) + 1)
      diagonal = replace(edit costs[j + 1], cost)
    }
  }

  F64(costs[b.size])
}

fn garbled(count: Size, edit rng: random.Rng) -> List<Example<Text, Text>> {
  List.filled_by(count, _ => {
    word = words[rng.below(words.size)]
    var value = ""
    for letter in word.chars {
      if rng.chance(0.15) { continue }
      value.push_char(if rng.chance(0.3) { Char(u8(rng.between('a', 'z'))) } else { letter })
    }

    Example<Text, Text> { value, label: word }
  })
}

fn check(holds: Bool, rule: Str) {
  if not holds { panic("expected that {rule}") }
}

// Makes one word rare, which a plain vote and a plain confidence then neglect.
fn check_rare_label(edit rng: random.Rng) {
  rare = words[0]
  examples =
    garbled(1500, edit rng).filter(example => example.label != rare) + garbled(150, edit rng)
  plain = Classifier.new(examples, edit_distance)
  balanced = Classifier.new(examples, edit_distance, is_balanced: true)
  plain_found = found(rare, plain)
  balanced_found = found(rare, balanced)
  check(balanced_found > plain_found, "balancing finds the rare label more often")

  held_out =
    garbled(5000, edit rng).filter(example => example.label != rare) + garbled(500, edit rng)
  calibrated = Calibrated.new(plain, held_out)
  check(calibrated.always_offered(0.9).is_empty(), "every label can be ruled out")
  fresh = garbled(3500, edit rng).filter(example => example.label == rare)
  var covered = 0, covered_for_each = 0
  for example in fresh {
    prediction = calibrated.predict(example.value)
    covered += Int(prediction.labels(0.9).has(rare))
    covered_for_each += Int(prediction.labels_for_each(0.9).has(rare))
  }

  // With about 70 calibration examples, one standard deviation of the rate is about 4%.
  check(covered * 100 < fresh.size * 70, "a plain confidence neglects the rare label")
  check(covered_for_each * 100 >= fresh.size * 82, "a confidence for each label covers it")
  Console.print(
    "rare label found {plain_found}, balanced {balanced_found}, "
      + "covered {covered} of {fresh.size}, for each {covered_for_each}"
  )
}

// How many of a label's examples the report says are right.
fn found(label: Str, classifier: Classifier<Text, Text>) -> Size {
  report = classifier.report()
  check(
    report.sum(row => row.correct) == classifier.trials[classifier.neighborhood_size - 1].correct,
    "the report adds up to the trial",
  )
  report.first_where(row => row.label == label)?.correct else panic("the label has examples")
}

// A limit of two edits turns a foreign word away, and changes no original example's label.
fn check_limit(examples: [Example<Text, Text>], unlimited: Condensed<Text, Text>) {
  store = Condensed.new(examples, edit_distance, limit: 2.0)
  check(store.examples.size < examples.size, "a store with a limit still shrinks")
  check(store.conflicts == unlimited.conflicts, "a limit changes no conflict")
  for example in examples {
    check(
      store.classify(example.value).label == unlimited.classify(example.value).label,
      "a limit changes no original example's label",
    )
  }

  _ = store.classify("hippopotamus") catch TooFar(far) {
    Console.print("with a limit, kept {store.examples.size}, and {far}")
    return
  }

  panic("expected that a foreign word is too far")
}

fn main() {
  var rng = random.new(1)
  examples = garbled(1500, edit rng)
  classifier = Classifier.new(examples, edit_distance)
  correct = classifier.trials[classifier.neighborhood_size - 1].correct
  check(classifier.suspects().size == examples.size - correct, "each miss is a suspect")

  calibrated = Calibrated.new(classifier, garbled(1000, edit rng))
  var covered = 0, offered = 0
  for fresh in garbled(1000, edit rng) {
    labels = calibrated.predict(fresh.value).labels(0.95)
    covered += Int(labels.has(fresh.label))
    offered += labels.size
  }

  // One standard deviation of the count is about 10.
  check(920 <= covered <= 980, "about 95% are covered")
  check(offered < 2000, "fewer than two labels are offered on average")

  store = Condensed.new(examples, edit_distance)
  check(store.examples.size < examples.size * 2 / 3, "the store shrinks")
  for position, example in examples {
    is_conflict = store.conflicts.any(conflict => conflict.position == position)
    check((store.classify(example.value).label == example.label) != is_conflict, "labels are kept")
  }

  restored =
    Condensed.restore(store.examples, store.positions, store.conflicts, edit_distance, store.limit)
  for example in examples + garbled(200, edit rng) {
    check(restored.classify(example.value) == store.classify(example.value), "it's restored")
  }

  Console.print(
    "size {classifier.neighborhood_size}, correct {correct}, covered {covered}, "
      + "offered {offered}, kept {store.examples.size}, conflicts {store.conflicts.size}"
  )
  check_limit(examples, store)
  check_rare_label(edit rng)
}
