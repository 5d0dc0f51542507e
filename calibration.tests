import ./helpers { Label, Labeled, gap, line }

// Red ends at 1, green is at 10 and 11, and blue starts at 30.
fn calibrated_on(held_out: [Labeled]) -> Calibrated<Int, Label> {
  Calibrated.new(Classifier.new(line("rr........gg..................bb"), gap), held_out)
}

// Seven of these nine win their vote. The green at 5 and the red at 7 don't.
const overlapping = "..rrrggrggg"

test "a close vote gets two labels, and a clear one gets one" {
  calibrated = calibrated_on(line(overlapping))
  expect calibrated.predict(2).labels(0.9) == [:red]
  expect calibrated.predict(5).labels(0.9) == [:red, :green]
  expect calibrated.predict(6).labels(0.9) == [:green, :red]
}

test "a label joins just above the share of true labels that were less doubtful" {
  calibrated = calibrated_on(line(overlapping))
  expect calibrated.predict(5).labels(0.7) == [:red]
  expect calibrated.predict(5).labels(0.71) == [:red, :green]
  expect calibrated.predict(4).labels(0.8) == [:red]
  expect calibrated.predict(4).labels(0.81) == [:red, :green]
}

test "the winner is offered even at no confidence" {
  expect calibrated_on(line(overlapping)).predict(5).labels(0.0) == [:red]
}

test "a confidence that the calibration set is too small for gets every label" {
  expect calibrated_on(line(overlapping)).predict(33).labels(each(0.91, 1.0))
    == [:blue, :green, :red]
  expect calibrated_on([]).predict(33).labels(0.01) == [:blue, :green, :red]
}

test "a label with more votes is offered before one with a nearer example" {
  // The six voters are three reds, two greens and the blue that's right there.
  prediction = Calibrated.new(Classifier.new(line("rrrgrrgrb"), gap), []).predict(8)
  expect prediction.vote.share() == 0.5
  expect prediction.labels(1.0) == [:red, :green, :blue]
}

test "equally doubtful labels are offered in the order that they first appear" {
  examples = line("..r") + line("..r") + line("....b") + line("g")
  expect Calibrated.new(Classifier.new(examples, gap), []).predict(2).labels(1.0)
    == [:red, :blue, :green]
}

test "rounding doesn't move the boundary" {
  // As floats, 100 * 0.07 is more than 7.
  calibrated = calibrated_on(List.filled_by(99, at => {
    Example { value: 0, label: if at < 7 { Label.red } else { :blue } }
  }))

  expect calibrated.predict(2).labels(0.07) == [:red]
  expect calibrated.predict(2).labels(0.071) == [:red, :green, :blue]
}

test "a label that only the calibration set has can be offered" {
  calibrated = Calibrated.new(Classifier.new(line("rr....gg"), gap), line("..r.bg"))
  expect calibrated.predict(2).labels(0.5) == [:red]
  expect calibrated.predict(2).labels(0.75) == [:red, :green, :blue]
}

test "a calibration value that matches an example doesn't get every label offered" {
  // The last one is green, and right on top of a red example. That's no reason to doubt blue less.
  calibrated = calibrated_on(line(overlapping) + line(".g"))
  expect calibrated.predict(2).labels(0.9) == [:red, :green]
}

test "a value that matches an example is offered the nearer label first" {
  calibrated = Calibrated.new(Classifier.new(line("bb........rr..gg"), gap), [])
  expect calibrated.predict(11).labels(1.0) == [:red, :green, :blue]
}

test "zeros and infinities can be compared" {
  expect farther_by(0.0, -0.0) == 0.0 and farther_by(F64.infinity(), F64.infinity()) == 0.0
  expect farther_by(2.0, each(0.0, -0.0)) == 2.0
  expect farther_by(F64.infinity(), 2.0) == F64.infinity()
}

fn gap_below_ten(a: Int, b: Int) -> F64 {
  if a < 10 { gap(a, b) } else { 0.0 / 0.0 }
}

test "a bad distance is refused, with the calibration example's position" {
  classifier = Classifier.new(line("rg"), gap_below_ten)
  expect Calibrated.new(classifier, line("rg........b")) fails InvalidDistance { from: some(2), .. }
  expect Calibrated.new(classifier, []).predict(10) fails InvalidDistance { from: none, .. }
}
