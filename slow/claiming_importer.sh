#!/bin/sh
# Releases a program that claims that its calls of the package never panic, as the README allows.
# That proves the package's claims again for the program's types, with none of our saved searches,
# so it can fail while our own proofs pass. Run it from the project's top. It takes a few minutes.
set -eu

package=$PWD
work=$(mktemp -d)
trap 'rm -rf "$work"' EXIT

cd "$work"
stet new claiming tool empty
cd claiming
rm -f src/main.tests
stet add "$package" me/nearvote
cat > src/main.stet <<'END'
import me/nearvote { Calibrated, Classifier, Condensed, Example, Limit }

fn difference(a: Int, b: Int) -> F64 { (F64(a) - F64(b)).abs() }

fn offer(examples: [Example<Int, Text>], is_balanced: Bool, value: Int) -> List<Text> {
  claim never panics

  classifier = Classifier.new(examples, difference, is_balanced: is_balanced)
  _ = classifier.classify(value)
  _ = classifier.suspects()
  _ = classifier.report()
  calibrated = Calibrated.new(classifier, [])
  _ = calibrated.always_offered(0.9)
  prediction = calibrated.predict(value)
  _ = prediction.labels(0.9)
  prediction.labels_for_each(0.9)
}

fn identify(examples: [Example<Int, Text>], limit: Limit?, value: Int) -> Text {
  claim never panics

  store = Condensed.new(examples, difference, limit)
  restored = Condensed.restore(store.examples, store.positions, store.conflicts, difference, limit)
  restored.classify(value).label
}

fn main() {
  _ = identify([Example<Int, Text> { value: 1, label: "ok" }], 2.0, 3)
  Console.print(offer([Example<Int, Text> { value: 1, label: "ok" }], true, 3).join(" or "))
}
END
stet release
test "$(out/main)" = ok
