// Why only the label that has just got a vote can take the lead.

part of voting

proof fn fractions_chain(a: Int, b: Int, c: Int, x: Int, y: Int, z: Int) {
  require x > 0, y > 0, z > 0, a * y >= b * x, b * z >= c * y

  claim a * z >= c * x
  claim if a * y > b * x or b * z > c * y { a * z > c * x }
}

proof fn margins_chain<L: Exact + Equal>(a: L, b: L, c: L, ballots: [L], census: [L]) {
  spec upper = margin(a, b, ballots, census)
  spec lower = margin(b, c, ballots, census)
  claim if upper >= 0 and lower >= 0 {
    margin(a, c, ballots, census) >= 0
      and (margin(a, c, ballots, census) > 0) == (upper > 0 or lower > 0)
  }

  if upper >= 0 and lower >= 0 {
    fractions_chain(
      ballots.count_of(a),
      ballots.count_of(b),
      ballots.count_of(c),
      divisor(a, census),
      divisor(b, census),
      divisor(c, census),
    )
    if upper == 0 and lower == 0 {
      fractions_chain(
        ballots.count_of(c),
        ballots.count_of(b),
        ballots.count_of(a),
        divisor(c, census),
        divisor(b, census),
        divisor(a, census),
      )
    }
  }
}

// The ballot at `done` is for a label whose first is at `own`, and `first` is the leader's.
proof fn lead_passes<L: Exact + Equal>(first: Int, own: Int, ballots: [L], done: Int, census: [L]) {
  require 0 <= own <= done < ballots.size, leads_from(first, ballots[..done], census)
  require ballots[own] == ballots[done], every at in 0..own { ballots[at] != ballots[done] }

  spec cast = ballots[..done + 1]
  spec ahead = margin(ballots[done], ballots[first], cast, census)
  claim if ahead > 0 or (ahead == 0 and own <= first) { leads_from(own, cast, census) }
  claim if ahead < 0 or (ahead == 0 and first <= own) { leads_from(first, cast, census) }

  prove every at, other in cast {
    if ahead > 0 or (ahead == 0 and own <= first) {
      margin(ballots[done], other, cast, census) > 0
        or (margin(ballots[done], other, cast, census) == 0 and own <= at)
    }
  } by {
    margins_chain(ballots[done], ballots[first], other, cast, census)
  }
}

pub proof fn one_leader<L: Exact + Equal>(a: L, b: L, ballots: [L], census: [L]) {
  require leads(a, ballots, census)

  claim leads(b, ballots, census) == (a == b)
}
