// Why dropping results changes nothing that's shown.
part of retention

// `after` is `before` less some results. The one that it showed is left, and none has overtaken it.
spec fn keeps_shown(before: Cell, after: Cell, current: Size?) -> Bool {
  after.id == before.id and identical(after.versions, before.versions) and match current {
    none => (before.is_deleted() or identical(after.results.last(), before.results.last()))
      and are_among(after.results, 0, before.results, 0)
    some(was) => was < before.results.size and any now in 0..after.results.size {
      identical(after.results[now], before.results[was])
        and are_among(after.results, now + 1, before.results, was + 1)
    }
  }
}

spec fn may_be_current(cell: Cell, current: Size?) -> Bool {
  if current is some(at) {
    at < cell.results.size and not cell.is_deleted() and not cell.has_conflict()
  }
}

// `kept` is some of `seen`. If the current result was among those, it's kept and not overtaken.
spec fn keeps_current(kept: [SavedResult], seen: [SavedResult], current: Size?) -> Bool {
  are_among(kept, 0, seen, 0)
    and if current is some(was) and was < seen.size {
      any now in 0..kept.size {
        identical(kept[now], seen[was]) and are_among(kept, now + 1, seen, was + 1)
      }
    }
}

// If a competing version's latest result is among the cell's first `count`, it's the latest kept.
spec fn keeps_latest(kept: [SavedResult], cell: Cell, count: Int) -> Bool {
  cell.versions.size <= 1 or cell.is_deleted() or every at in 0..count {
    if is_latest_of_a_version(cell, at) {
      identical(latest_result(kept, cell.results[at].version), some(cell.results[at]))
    }
  }
}

// The cell has no spare results, whichever is current. Unless versions compete, it has one at most.
spec fn is_bare(cell: Cell) -> Bool {
  if cell.is_deleted() { return cell.results.size == 0 }
  if cell.versions.size <= 1 { return cell.results.size <= 1 }
  every at in 0..cell.results.size - 1 { is_latest_of_a_version(cell, at) }
}

// `kept` has no spare result from among the cell's first `count`.
spec fn keeps_only_needed(kept: [SavedResult], cell: Cell, current: Size?, count: Int) -> Bool {
  if cell.is_deleted() { return kept.size == 0 }
  shown = current else (cell.results.size - 1)
  if cell.versions.size <= 1 {
    return kept.size <= if shown < count { 1 } else { 0 }
  }

  count >= 0 and every at in 0..kept.size - (if shown < count { 1 } else { 0 }) {
    any version in cell.versions { version.id == kept[at].version }
      and every later in at + 1..kept.size { kept[later].version != kept[at].version }
      and every later in count..cell.results.size {
        cell.results[later].version != kept[at].version
      }
  }
}

// Whether all of `kept[from..]` are in `all[since..]`.
spec fn are_among(kept: [SavedResult], from: Int, all: [SavedResult], since: Int) -> Bool {
  from >= 0 and since >= 0 and every at in from..kept.size {
    any origin in since..all.size { identical(kept[at], all[origin]) }
  }
}

proof fn first_cells_look_the_same(
  before: [Cell],
  after: [Cell],
  was: [Size?],
  now: [Size?],
  count: Size,
) {
  require count <= before.size and before.size == after.size == was.size == now.size
  require every at in 0..before.size { keeps_shown(before[at], after[at], was[at]) }
  require every at in 0..before.size { freshness.is_judged(before, was, at) }
  require every at in 0..after.size { freshness.is_judged(after, now, at) }
  claim every at in 0..count { looks_the_same(before[at], after[at], was[at], now[at]) }
  claim every name: Text {
    names.nearest(after, count, name) == names.nearest(before, count, name)
  }

  if count > 0 {
    last = count - 1
    first_cells_look_the_same(before, after, was, now, last)
    prove keeps_shown(before[last], after[last], was[last])

    // The cells above have the same current results as before, so the same results match here.
    prove every saved in before[last].results {
      freshness.matches(before, was, last, saved) == freshness.matches(after, now, last, saved)
    }
  }
}
