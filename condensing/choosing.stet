// Chooses the examples to keep, by Hart's condensed nearest neighbor rule, with one change. Where
// the store gets an example wrong, Hart adds that example, and this adds its decider, so conflicts
// can't bloat it. An example that would be beyond the store's limit counts as one that it gets
// wrong.

part of condensing

// Says which examples to keep. Keeping one can spoil the answer for another that had been right,
// so it goes over them until nothing is added. That can take a pass for each one that's kept, so
// it remembers each example's nearest, and a pass never searches a row.
fn choose<L: Key>(
  rows: [List<Distance>],
  labels: [L],
  deciders: [Size],
  limit: Limit?,
) -> List<Bool> {
  proved require is_square(rows, labels.size) and deciders.size == rows.size
  proved require every decider in deciders { decider < rows.size }
  proved require every position, row in rows { is_within(row[deciders[position]], limit) }
  proved require every position, row in rows {
    every other in deciders {
      comes_first(row[deciders[position]], deciders[position], row[other], other)
    }
  }

  claim terminates
  claim result.size == rows.size
  claim every position, row in rows { is_settled(row, labels, result, deciders[position], limit) }

  var is_kept = List.filled(rows.size, false)
  var closest = List<Neighbor?>.filled(rows.size, none)
  loop {
    invariant are_closest(closest, rows, is_kept, deciders)
    decreases is_kept.count(kept => not kept)
    invariant every at, kept in is_kept {
      if kept { deciders.has(at) }
    }

    spec before = is_kept
    var has_grown = false
    for position, row in rows {
      invariant if has_grown {
        is_kept.count(kept => not kept) < before.count(kept => not kept)
      } else {
        is_kept == before
      }

      // A pass that adds nothing has found every example settled.
      invariant has_grown or every done in 0..position {
        is_settled(rows[done], labels, is_kept, deciders[done], limit)
      }

      decider = deciders[position]
      if is_kept[decider] { continue }
      if closest[position] is some(best)
          and labels[best.position] == labels[decider]
          and not is_beyond(best.distance, limit) {
        continue
      }

      keep(decider, edit is_kept, edit closest, rows, deciders)
      has_grown = true
    }

    if not has_grown { return is_kept }
  }
}

// Keeps one more example. `closest` has each example's nearest that's kept. Reading down a column
// is slow, so it skips those whose decider is kept, which are settled for good.
fn keep(
  added: Size,
  edit is_kept: [Bool],
  edit closest: [Neighbor?],
  rows: [List<Distance>],
  deciders: [Size],
) {
  proved require is_square(rows, is_kept.size) and added < rows.size
  proved require are_closest(closest, rows, is_kept, deciders)

  claim is_kept == (old is_kept).with_item_at(added, true)
  claim are_closest(closest, rows, is_kept, deciders)

  is_kept[added] = true
  for position, row in rows {
    if is_kept[deciders[position]] { continue }
    next = Neighbor { position: added, distance: row[added] }
    if closest[position] is some(best) and not is_ahead(next, best) { continue }
    closest[position] = next
  }
}

// The claims above are written in terms of these definitions.

// Each row whose decider isn't kept has its nearest that is, or none while nothing is kept.
spec fn are_closest(
  closest: [Neighbor?],
  rows: [List<Distance>],
  is_kept: [Bool],
  deciders: [Size],
) -> Bool {
  closest.size == rows.size == deciders.size and every position, row in rows {
    deciders[position] < is_kept.size
      and (is_kept[deciders[position]]
        or if closest[position] is some(best) {
          is_nearest_among(best.position, row, is_kept) and best.distance == row[best.position]
        } else {
          not is_kept.has(true)
        })
  }
}

// The kept examples give this row's example its decider's label, from within the limit.
spec fn is_settled<L: Exact + Equal>(
  row: [Distance],
  labels: [L],
  is_kept: [Bool],
  decider: Int,
  limit: Limit?,
) -> Bool {
  row.size == labels.size == is_kept.size and 0 <= decider < row.size and any at in 0..row.size {
    is_nearest_among(at, row, is_kept)
      and labels[at] == labels[decider]
      and is_within(row[at], limit)
  }
}
