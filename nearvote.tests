// The limits on what a caller may pass, by the names that a caller uses.

test "a confidence is a share, so a percentage is refused" {
  expect Confidence.of(each(90.0, 100.0, 1.0 + F64.epsilon(), F64.infinity())) is none
}

test "a confidence that's negative or not a number is refused" {
  expect Confidence.of(each(-1e-300, -1.0, 0.0 / 0.0)) is none
}

test "any confidence from 0 to 1 is accepted" {
  share = each(0.0, 1e-300, 0.9, 1.0)
  expect Confidence.of(share) == share
}

test "a neighborhood has at least one neighbor, and no upper limit" {
  expect NeighborhoodSize.of(each(0, -1)) is none
  size = each(1, 1_000_000)
  expect NeighborhoodSize.of(size) == size
}

test "a limit is zero or more, and may be infinite" {
  limit = each(0.0, 1e-300, 15.0, F64.infinity())
  expect Limit.of(limit) == limit
}

test "a limit that's negative or not a number is refused" {
  expect Limit.of(each(-1.0, -1e-300, -F64.infinity(), 0.0 / 0.0)) is none
}
