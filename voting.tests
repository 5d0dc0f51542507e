import ./helpers { Label, gap, line }
import ./neighbors { measure, rank }

fn vote_at(value: Int, picture: Str, size: Size) -> Vote<Label> {
  examples = line(picture)
  hold_vote(rank(measure(value, examples, gap)), size, examples, is_balanced: false)
}

test "the majority outvotes the nearest example" {
  vote = vote_at(0, "rgg...bbbb", 3)
  expect vote.label == :green and vote.share() == 2.0 / 3.0
  expect vote.supporters
    == [Neighbor { position: 1, distance: 1.0 }, Neighbor { position: 2, distance: 2.0 }]
  expect vote.dissenters == [Neighbor { position: 0, distance: 0.0 }]
}

test "a tied vote goes to the label with the nearest voter" {
  expect vote_at(0, "rggr", 4).label == :red
  expect vote_at(3, "ggrr", 4).label == :red
}

test "if the nearest voters tie too, the earlier example decides" {
  expect vote_at(1, "g.r", 1).label == :green
  expect vote_at(1, "r.g", 1).label == :red
}

test "an example that's as near as the last voter votes too" {
  vote = vote_at(2, "b.r.b", 2)
  expect vote.label == :blue and vote.supporters.size == 2 and vote.dissenters.size == 1
}

test "the lead changes hands as the ballots come in" {
  expect leaders(["a", "b", "b", "c", "a", "c", "c"], []) == ["a", "a", "b", "b", "a", "a", "c"]
}

test "with a census, the lead goes to the label that has used the most of its examples" {
  // After the third ballot, two of four tie with one of two.
  census: List<Text> = ["a", "a", "a", "a", "b", "b"]
  expect leaders(["a", "b", "a", "b", "a", "a"], census) == ["a", "b", "a", "b", "b", "a"]
}

test "weights are compared exactly, however large the counts" {
  // As floats, these two fractions are equal.
  many = 1 << 40
  heavier = Standing { votes: many, divisor: many + 1, arrival: 1 }
  lighter = Standing { votes: many - 1, divisor: many, arrival: 0 }
  expect heavier.beats(lighter) and not lighter.beats(heavier)
}
