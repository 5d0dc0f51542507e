// A report by label, which shows what an overall score hides about a rare one.

// A label, and a number of examples.
pub data LabelCount<L> { label: L, count: Size }

// Of the `count` examples that have this label, how many get it, and how many get each other label.
// `misses` leaves out the labels that none of them gets.
pub data LabelReport<L> { label: L, count: Size, correct: Size, misses: List<LabelCount<L>> }

// Compares each example's own label with the one that it was given. Labels are listed in the order
// that they first appear in `own`.
pub fn report_on<L: Owned + Copy + Key>(own: [L], given: [L]) -> List<LabelReport<L>> {
  require own.size == given.size

  claim is_report(result, own, given)

  labels = Set.of(own).keys()
  labels.map(label => report_for(label, labels, own, given))
}

fn report_for<L: Owned + Copy + Key>(
  label: L,
  labels: [L],
  own: [L],
  given: [L],
) -> LabelReport<L> {
  require own.size == given.size

  claim result.label == label and result.count == own.count_of(label)
  claim result.correct == times_given(label, label, own, given)
  claim every miss in result.misses { miss.count == times_given(label, miss.label, own, given) }
  claim identical(
    result.misses.map(miss => miss.label),
    labels.filter(other => other != label and times_given(label, other, own, given) > 0),
  )

  var answers = List<L>()
  for position, answer in given {
    invariant answers.size == own[..position].count_of(label)
    invariant every other: L {
      answers.count(earlier => earlier == other) == range_list(0, position)
        .count(at => own.get(at) == some(label) and given.get(at) == some(other))
    }

    if own[position] == label { answers.push(answer) }
  }

  var misses = List<LabelCount<L>>()
  for done, other in labels {
    invariant every miss in misses { miss.count == times_given(label, miss.label, own, given) }
    invariant identical(
      misses.map(miss => miss.label),
      labels[..done].filter(
        earlier => earlier != label and times_given(label, earlier, own, given) > 0
      ),
    )

    count = answers.count(answer => answer == other)
    if other != label and count > 0 { misses.push(LabelCount { label: other, count }) }
  }

  LabelReport {
    label,
    count: answers.size,
    correct: answers.count(answer => answer == label),
    misses,
  }
}

// There's one row for each label, with its true counts, and one miss for each other label that any
// of its examples is given.
pub spec fn is_report<L: Equal>(rows: [LabelReport<L>], own: [L], given: [L]) -> Bool {
  opaque

  labels = rows.map(row => row.label)
  labels.all_distinct(label => label)
    and (every label: L { labels.has(label) == own.has(label) })
    and every row in rows {
      row.count == own.count_of(row.label)
        and row.correct == times_given(row.label, row.label, own, given)
        and (every miss in row.misses {
          miss.count == times_given(row.label, miss.label, own, given)
        })
        and identical(
          row.misses.map(miss => miss.label),
          labels.filter(
            other => other != row.label and times_given(row.label, other, own, given) > 0
          ),
        )
    }
}

// How many examples with this label are given that answer.
spec fn times_given<L: Equal>(label: L, answer: L, own: [L], given: [L]) -> Int {
  range_list(0, own.size).count(at => own.get(at) == some(label) and given.get(at) == some(answer))
}
