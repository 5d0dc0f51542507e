// Lemmas for the claims in calibration.stet.

part of calibration

proof fn nearest_are_first<L: Equal>(poll: Poll<L>, ranking: [Neighbor], label: L) {
  require poll.is_ranked(ranking), not ranking.is_empty()

  spec own = poll.candidates().filter(position => poll.has_label(position, label))
  claim poll.least_distance(poll.candidates()) is some(near) and near == ranking[0].distance
  claim if ranking.find_where(neighbor => poll.has_label(neighbor.position, label)) is some(place) {
    poll.least_distance(own) is some(far) and far == ranking[place].distance
  } else {
    poll.least_distance(own) is none
  }

  prove every position in poll.candidates() {
    any neighbor in ranking { neighbor.position == position }
  }

  prove every neighbor in ranking { poll.candidates().has(neighbor.position) }
}

proof fn part_is_filter<T, L: Equal>(
  label: L,
  doubts: [Doubt],
  examples: [Example<T, L>],
  doubt_for: fn(Example<T, L>) -> Doubt,
) {
  require examples.size <= doubts.size
  require every at, example in examples { identical(doubts[at], doubt_for(example)) }

  claim identical(
    part_for(label, doubts, examples),
    examples.filter(example => example.label == label).map(doubt_for),
  )

  if not examples.is_empty() {
    part_is_filter(label, doubts, examples[..examples.size - 1], doubt_for)
  }
}
