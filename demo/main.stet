// Tells citrus fruit apart by size and color, from 400 labeled examples, two of which are wrong.
import nearvote { Calibrated, Classifier, Condensed, Example }
import random

// The width is in millimeters, and the hue is in degrees: 30 is orange and 90 is green.
data Fruit { width: F64, hue: F64 }

table Kind | width: F64 | hue: F64 {
  lime     | 52.0       | 76.0
  lemon    | 60.0       | 56.0
  mandarin | 62.0       | 30.0
  orange   | 78.0       | 33.0
}

// Both measurements vary by about as much. If they didn't, they would have to be scaled.
fn difference(a: Fruit, b: Fruit) -> F64 { (a.width - b.width).hypot(a.hue - b.hue) }

// Stands in for real measurements.
fn harvest(count: Size, edit rng: random.Rng) -> List<Example<Fruit, Kind>> {
  List.filled_by(count, _ => {
    kind = Kind.all[rng.below(Kind.all.size)]
    fruit = Fruit { width: kind.width + 5.0 * rng.normal(), hue: kind.hue + 5.0 * rng.normal() }
    Example { value: fruit, label: kind }
  })
}

fn describe(fruit: Fruit) -> Text { "{fruit.width.round()} mm, hue {fruit.hue.round()}" }

fn print_suspects(classifier: Classifier<Fruit, Kind>) {
  suspects = classifier.suspects()
  Console.print("\n{suspects.size} labels are outvoted. The clearest cases:")
  for suspect in suspects.first_items(3) {
    example = classifier.examples[suspect.position]
    Console.print(
      "  #{suspect.position} ({describe(example.value)}) is labeled {example.label.name}, "
        + "but {(100.0 * suspect.vote.share()).round()}% say {suspect.vote.label.name}"
    )
  }
}

fn print_prediction(calibrated: Calibrated<Fruit, Kind>, fruit: Fruit) {
  prediction = calibrated.predict(fruit)
  vote = prediction.vote
  Console.print(
    "\nA fruit of {describe(fruit)} is voted {vote.label.name}, "
      + "by {vote.supporters.size} to {vote.dissenters.size}."
  )

  closest = vote.supporters[0].position
  Console.print(
    "  It's like #{closest} ({describe(calibrated.classifier.examples[closest].value)})."
  )
  for percent in [80, 98] {
    labels = prediction.labels(F64(percent) / 100.0)
    Console.print("  To be {percent}% sure, say {labels.map(kind => kind.name).join(" or ")}.")
  }
}

fn main() {
  var rng = random.new(1)
  var examples = harvest(400, edit rng)
  examples[7] = Example { value: Fruit { width: 51.0, hue: 78.0 }, label: :orange }
  examples[42] = Example { value: Fruit { width: 81.0, hue: 33.0 }, label: :lemon }

  // These are already in a random order. If yours aren't, shuffle them before you split them.
  held_out = examples.split_off(250)
  classifier = Classifier.new(examples, difference)
  trial = classifier.trials[classifier.neighborhood_size - 1]
  Console.print(
    "With {trial.size} neighbors, {trial.correct} of {examples.size} left-out examples "
      + "get their own label."
  )
  for row in classifier.report() {
    Console.print("  {row.label.name}: {row.correct} of {row.count}")
  }

  print_suspects(classifier)

  calibrated = Calibrated.new(classifier, held_out)
  print_prediction(calibrated, Fruit { width: 50.0, hue: 80.0 })
  print_prediction(calibrated, Fruit { width: 70.0, hue: 31.0 })

  store = Condensed.new(examples, difference)
  Console.print(
    "\nCondensing keeps {store.examples.size} of the {examples.size} examples, "
      + "with {store.conflicts.size} conflicts."
  )
}
