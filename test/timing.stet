// Condensing takes about as long whatever order its examples are in.
import nearvote { Condensed, Example, Limit }
import random

data Point { x: F64, y: F64 }

type Sample = Example<Point, Text>

fn apart(a: Point, b: Point) -> F64 { (a.x - b.x).hypot(a.y - b.y) }

fn lane(label: Str, count: Size, start: F64, y: F64) -> List<Sample> {
  List.filled_by(count, at => Sample { value: Point { x: start + F64(at), y }, label })
}

fn lanes(count: Size) -> List<Sample> {
  lane("north", count / 2, 0.0, 0.0) + lane("south", count / 2, 0.5, 1.0)
}

fn shuffled(take examples: List<Sample>) -> List<Sample> {
  var rng = random.new(1), mixed = examples
  rng.shuffle(edit mixed)
  mixed
}

// The least of three runs, since the machine may be busy with other scripts.
fn time_to_condense(examples: [Sample], limit: Limit?) -> Duration {
  var least = 1h
  for _ in 0..3 {
    start = Clock.monotonic()
    _ = Condensed.new(examples, apart, limit)
    least = min(least, Clock.monotonic() - start)
  }

  least
}

fn main() {
  examples = lanes(5000)
  store = Condensed.new(examples, apart)
  if store.positions != List.filled_by(2500, at => 2 * at) or not store.conflicts.is_empty() {
    panic("expected that the lanes condense to their even positions, with no conflicts")
  }

  listed = time_to_condense(examples, none)
  mixed = time_to_condense(shuffled(examples), none)
  Console.print("the lanes take {listed}, and {mixed} when they're shuffled")
  if listed > mixed * 5 { panic("expected that they take about as long") }
}
