// Compares the package, as a user sees it, with a slow model that calls none of its code.
import nearvote { Classifier, Example }

// There are few spots and labels, so that ties, duplicates and conflicts are common.
type Spot = Int where 0 <= it <= 7
type Color = red | green | blue
type Sample = Example<Int, Color>
type Drawn = List<(Spot, Color)> where 1 <= it.size <= 12

// `uphill` isn't symmetric, `coarse` puts different spots at zero distance, and `walled` is
// infinite between some.
type Ruler = plain | uphill | coarse | walled

fn apart(a: Int, b: Int, ruler: Ruler) -> F64 {
  gap = F64((a - b).abs())
  match ruler {
    :plain => gap
    :uphill => if a < b { gap * 3.0 } else { gap }
    :coarse => if gap <= 1.0 { 0.0 } else { gap }
    :walled => if a / 3 == b / 3 { gap } else { F64.infinity() }
  }
}

fn samples(drawn: [(Spot, Color)]) -> List<Sample> {
  drawn.map(((value, label)) => Sample { value, label })
}

fn without(examples: [Sample], position: Int) -> List<Sample> {
  var others = copy examples
  _ = others.remove(position)
  others
}

// An example votes if fewer than `size` examples are strictly nearer. Returns their positions.
fn model_voters(value: Int, examples: [Sample], size: Int, ruler: Ruler) -> List<Int> {
  away = examples.map(example => apart(value, example.value, ruler))
  List
    .filled_by(examples.size, position => position)
    .filter(position => away.count(other => other < away[position]) < size)
    .sorted_by(position => away[position])
}

fn model_label(value: Int, examples: [Sample], size: Int, ruler: Ruler) -> Color {
  ballots = model_voters(value, examples, size, ruler).map(position => examples[position].label)
  ballots.first_where(label => Color.all.all(other => {
    ballots.count(ballot => ballot == other) <= ballots.count(ballot => ballot == label)
  })) else panic("somebody votes")
}

// The positions of the examples that get another label once they're really removed from the list.
fn model_mistakes(examples: [Sample], size: Int, ruler: Ruler) -> List<Int> {
  if examples.size == 1 { return [] }
  List.filled_by(examples.size, position => position).filter(position => {
    example = examples[position]
    model_label(example.value, without(examples, position), size, ruler) != example.label
  })
}

test "each size is scored as the model does, and the best is kept" (drawn: Drawn, ruler: Ruler) {
  examples = samples(drawn)
  classifier = Classifier.new(examples, apart(_, _, ruler))
  correct = List.filled_by(examples.size - 1, at => {
    examples.size - model_mistakes(examples, at + 1, ruler).size
  })

  expect classifier.trials.map(trial => trial.correct) == correct
  expect classifier.neighborhood_size == 1 + (correct.find(correct.max() else 0) else 0)
}

test "the vote and its voters are the model's" (drawn: Drawn, ruler: Ruler) {
  examples = samples(drawn)
  classifier = Classifier.new(examples, apart(_, _, ruler))
  for value in -1..=8 {
    vote = classifier.classify(value)
    voters = model_voters(value, examples, classifier.neighborhood_size, ruler)
    expect vote.label == model_label(value, examples, classifier.neighborhood_size, ruler)
    expect vote.supporters.map(voter => voter.position)
      == voters.filter(position => examples[position].label == vote.label)
    expect vote.dissenters.map(voter => voter.position)
      == voters.filter(position => examples[position].label != vote.label)
    expect (vote.supporters + vote.dissenters).all(voter => {
      voter.distance == apart(value, examples[voter.position].value, ruler)
    })
  }
}

test "the suspects are the examples that the model outvotes" (drawn: Drawn, ruler: Ruler) {
  examples = samples(drawn)
  classifier = Classifier.new(examples, apart(_, _, ruler))
  size = classifier.neighborhood_size
  suspects = classifier.suspects()
  expect suspects.map(suspect => suspect.position).sorted() == model_mistakes(examples, size, ruler)
  expect suspects.map(suspect => -suspect.vote.share()).is_sorted()
  for suspect in suspects {
    others = without(examples, suspect.position)
    expect suspect.vote.label == model_label(examples[suspect.position].value, others, size, ruler)
  }
}
