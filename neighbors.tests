import ./helpers { gap, line, positions }

test "the nearest example comes first, and ties keep their order" {
  distances = measure(3, line("r.g.b..r"), gap)
  expect distances == [3.0, 1.0, 1.0, 4.0]
  expect positions(rank(distances)) == [1, 2, 0, 3]
}

test "leaving an example out keeps its duplicates" {
  expect positions(rank([0.0, 0.0, 2.0, 0.0], left_out: 1)) == [0, 3, 2]
}

test "an infinite distance comes last, and a negative zero ties with zero" {
  expect positions(rank([F64.infinity(), 0.0, -0.0, 1.0])) == [1, 2, 3, 0]
}

test "a distance that's negative or not a number is refused" {
  bad = each(-1e-300, -F64.infinity(), 0.0 / 0.0)
  expect measure(0, line("rgb"), (_, to) => if to == 2 { bad } else { 1.0 }) fails InvalidDistance {
    from: none,
    to: 2,
    ..,
  }
}

test "the failure says which examples were being compared" {
  expect "{InvalidDistance { from: 4, to: 2, measured: -1.5 }}"
    == "the distance from example 4 to example 2 is -1.5, but it has to be zero or more"
  expect "{InvalidDistance { from: none, to: 2, measured: -1.5 }}"
    == "the distance to example 2 is -1.5, but it has to be zero or more"
}
