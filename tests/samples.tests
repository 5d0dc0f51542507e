// The examples, distances and limits on which the package is compared with the model.
import nearvote { Classifier, Example, Limit }
import random
import ../helpers { gap }

pub type Sample = Example<Int, Int>

// There are few spots and labels, so that ties, duplicates and conflicts are common.
pub type Spot = Int where 0 <= it <= 7
pub type CommonLabel = Int where 0 <= it <= 2
pub type Drawn = List<(Spot, CommonLabel)> where 1 <= it.size <= 12

// With this many labels, a prediction has a long list of rivals.
pub type AnyLabel = Int where 0 <= it <= 11
pub type Varied = List<(Spot, AnyLabel)> where 1 <= it.size <= 20

pub fn samples(drawn: Drawn) -> List<Sample> {
  drawn.map(((value, label)) => Sample { value, label })
}

pub fn varied_samples(drawn: Varied) -> List<Sample> {
  drawn.map(((value, label)) => Sample { value, label })
}

pub const spots_and_beyond = [-1, 0, 1, 2, 3, 4, 5, 6, 7, 8]

// `uphill` isn't symmetric, `coarse` puts different spots at zero distance, and `walled` is
// infinite between some.
pub type Ruler = plain | uphill | coarse | walled

pub fn apart(a: Int, b: Int, ruler: Ruler) -> F64 {
  match ruler {
    :plain => gap(a, b)
    :uphill => if a < b { gap(a, b) * 3.0 } else { gap(a, b) }
    :coarse => if gap(a, b) <= 1.0 { 0.0 } else { gap(a, b) }
    :walled => if a / 3 == b / 3 { gap(a, b) } else { F64.infinity() }
  }
}

// No limit, or one that some distance between spots is exactly at.
pub fn each_limit() -> Limit? { each<Limit?>(none, 0.0, 1.0, 2.0, 3.0, F64.infinity()) }

// Generated lists are too short for a large neighborhood, so this makes one of the real size.
// The line has a stretch for each label, but most labels are random, so it takes many voters to
// find the right one.
pub fn noisy_samples(count: Size, labels: Size, seed: u64) -> List<Sample> {
  var rng = random.new(seed)
  List.filled_by(count, _ => {
    value = rng.below(1000)
    Sample { value, label: if rng.chance(0.3) { value * labels / 1000 } else { rng.below(labels) } }
  })
}

pub fn crowd() -> List<Sample> {
  examples = noisy_samples(250, 2, seed: 2)
  expect Classifier.new(examples, apart(_, _, :plain)).neighborhood_size >= 50
  examples
}

pub const along_the_line = [-40, 0, 137, 333, 480, 499, 500, 520, 777, 999, 1500]
