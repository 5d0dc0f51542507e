// Condensing takes about as long whatever its examples are, and whatever order they're in.
// Training takes about as long when many of its distances are infinite.
import nearvote { Classifier, Condensed, Example, Limit }
import random

data Point { x: F64, y: F64 }

type Sample = Example<Point, Text>

fn apart(a: Point, b: Point) -> F64 { (a.x - b.x).hypot(a.y - b.y) }

fn lane(label: Str, count: Size, start: F64, y: F64) -> List<Sample> {
  List.filled_by(count, at => Sample { value: Point { x: start + F64(at), y }, label })
}

fn lanes(count: Size) -> List<Sample> {
  lane("north", count / 2, 0.0, 0.0) + lane("south", count / 2, 0.5, 1.0)
}

fn shuffled(take examples: List<Sample>) -> List<Sample> {
  var rng = random.new(1), mixed = examples
  rng.shuffle(edit mixed)
  mixed
}

fn time_to_condense(examples: [Sample], limit: Limit?) -> Duration {
  start = Clock.monotonic()
  _ = Condensed.new(examples, apart, limit)
  Clock.monotonic() - start
}

// Compares two times that are taken one after the other. It has three tries, since the machine may
// be busy with other scripts. At these sizes, a cubic time is dozens of times as long.
fn check_as_fast<E>(
  what: Str,
  time: fn() -> Duration fails E,
  usual_time: fn() -> Duration fails E,
) {
  for _ in 0..3 {
    usual = usual_time()
    taken = time()
    if taken <= usual * 8 { return }
    Log.line("{what} took {taken}, against {usual}")
  }

  panic("expected about the usual time")
}

fn check_lanes() {
  examples = lanes(5000)
  store = Condensed.new(examples, apart)
  if store.positions != List.filled_by(2500, at => 2 * at) or not store.conflicts.is_empty() {
    panic("expected that the lanes condense to their even positions, with no conflicts")
  }

  check_as_fast(
    "condensing the lanes",
    () => time_to_condense(examples, none),
    () => time_to_condense(shuffled(examples), none),
  )
}

type Shape = noisy_lanes | wide_lanes | rings | duplicates | all_different
type Order = by_label | backward | by_x | mixed

fn draw(shape: Shape, count: Size) -> List<Sample> {
  var rng = random.new(2)
  lanes(count).map(sample => {
    Point { x, y } = sample.value
    radius = F64(count) / 12.0 + y
    angle = x * 12.0 / F64(count)
    value = match shape {
      :noisy_lanes => Point { x: x + 0.1 * rng.normal(), y: y + 0.1 * rng.normal() }
      :wide_lanes => Point { x, y: y * 4.0 }
      :rings => Point { x: radius * angle.cos(), y: radius * angle.sin() }
      :duplicates => Point { x: F64(rng.below(50)), y: 0.0 }
      :all_different => sample.value
    }

    Sample { value, label: if shape is :all_different { "{x}" } else { sample.label } }
  })
}

fn arrange(examples: [Sample], order: Order) -> List<Sample> {
  match order {
    :by_label => copy examples
    :backward => examples.reversed()
    :by_x => examples.sorted_by(sample => sample.value.x)
    :mixed => shuffled(examples)
  }
}

fn check_any_order(shape: Shape, order: Order, limit: Limit?) {
  examples = arrange(draw(shape, 2000), order)
  check_as_fast(
    "condensing {shape.name}, {order.name}, within {limit else F64.infinity()}",
    () => time_to_condense(examples, limit),
    () => time_to_condense(shuffled(lanes(2000)), none),
  )
}

fn apart_in_lane(a: Point, b: Point, between_lanes: F64) -> F64 {
  if a.y == b.y { apart(a, b) } else { between_lanes }
}

fn time_to_train(between_lanes: F64) -> Duration {
  start = Clock.monotonic()
  _ = Classifier.new(lanes(2000), apart_in_lane(_, _, between_lanes))
  Clock.monotonic() - start
}

fn main() {
  limits: List<Limit?> = [none, 0.0, 30.0]
  for shape in Shape.all {
    for order in Order.all {
      for limit in limits { check_any_order(shape, order, limit) }
    }
  }

  check_lanes()

  // With infinity between the lanes, half of the sizes have too few voters.
  check_as_fast("training", () => time_to_train(F64.infinity()), () => time_to_train(1e9))
}
