// A report by label, which shows what an overall score hides about a rare one.

// A label, and a number of examples.
pub data LabelCount<L> { label: L, count: Size }

// Of the `count` examples that have this label, how many get it, and how many get each other label.
// `misses` leaves out the labels that none of them gets.
pub data LabelReport<L> { label: L, count: Size, correct: Size, misses: List<LabelCount<L>> }

// Compares each example's own label with the one that it was given. Labels are listed in the order
// that they first appear in `own`.
pub fn report_on<L: Owned + Copy + Key>(own: [L], given: [L]) -> List<LabelReport<L>> {
  require own.size == given.size

  labels = Set.of(own).keys()
  labels.map(label => {
    var answers = List<L>()
    for position, answer in given {
      if own[position] == label { answers.push(answer) }
    }

    var misses = List<LabelCount<L>>()
    for other in labels {
      count = answers.count(answer => answer == other)
      if other != label and count > 0 { misses.push(LabelCount { label: other, count }) }
    }

    LabelReport {
      label,
      count: answers.size,
      correct: answers.count(answer => answer == label),
      misses,
    }
  })
}
