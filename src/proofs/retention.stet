// Why dropping results changes nothing that's shown.
part of retention

// `after` is `before` less some results. The one that it showed is left, and none has overtaken it.
spec fn keeps_shown(before: Cell, after: Cell, current: Size?) -> Bool {
  after.id == before.id
    and identical(after.versions, before.versions)
    and every saved in after.results { (after.pin == saved.id) == (before.pin == saved.id) }
    and (before.is_deleted()
      or keeps_one(after.results, before.results, shown_position(before, current)))
}

spec fn may_be_current(cell: Cell, current: Size?) -> Bool {
  if current is some(at) {
    at < cell.results.size and not cell.is_deleted() and not cell.has_conflict()
  }
}

// `kept` is some of `seen`. If the result at `was` is among those, it's kept and not overtaken.
spec fn keeps_one(kept: [SavedResult], seen: [SavedResult], was: Int) -> Bool {
  are_among(kept, 0, seen, 0)
    and if 0 <= was < seen.size {
      any now in 0..kept.size {
        identical(kept[now], seen[was]) and are_among(kept, now + 1, seen, was + 1)
      }
    }
}

// If a competing version's latest result is among the cell's first `count`, it's the latest kept.
spec fn keeps_latest(kept: [SavedResult], cell: Cell, count: Int) -> Bool {
  cell.versions.size <= 1 or cell.is_deleted() or every at in 0..count {
    if is_latest_of_a_version(cell, at) {
      identical(latest_result(kept, cell.results[at].version), some(cell.results[at]))
    }
  }
}

// The cell has no spare results, whichever is current. Unless versions compete, it has one at most.
spec fn is_bare(cell: Cell) -> Bool {
  if cell.is_deleted() { return cell.results.size == 0 }
  if cell.versions.size <= 1 { return cell.results.size <= 1 }
  every at in 0..cell.results.size {
    at == shown_position(cell, none) or is_latest_of_a_version(cell, at)
  }
}

// `kept` has no spare result from among the cell's first `count`.
spec fn keeps_only_needed(kept: [SavedResult], cell: Cell, current: Size?, count: Int) -> Bool {
  if cell.is_deleted() { return kept.size == 0 }
  shown = shown_position(cell, current)
  if cell.versions.size <= 1 {
    return kept.size <= if shown < count { 1 } else { 0 }
  }

  count >= 0 and every at in 0..kept.size {
    is_shown = shown < count
      and if has_pin_at(cell, shown) {
        cell.pin == kept[at].id and every later in at + 1..kept.size { cell.pin != kept[later].id }
      } else {
        at == kept.size - 1
      }

    is_shown
      or (any version in cell.versions { version.id == kept[at].version }
        and every later in at + 1..kept.size { kept[later].version != kept[at].version }
        and every later in count..cell.results.size {
          cell.results[later].version != kept[at].version
        })
  }
}

// Whether all of `kept[from..]` are in `all[since..]`.
spec fn are_among(kept: [SavedResult], from: Int, all: [SavedResult], since: Int) -> Bool {
  from >= 0 and since >= 0 and every at in from..kept.size {
    any origin in since..all.size { identical(kept[at], all[origin]) }
  }
}

proof fn first_cells_look_the_same(
  before: [Cell],
  after: [Cell],
  was: [Size?],
  now: [Size?],
  count: Size,
) {
  require count <= before.size and before.size == after.size == was.size == now.size
  require every at in 0..before.size { keeps_shown(before[at], after[at], was[at]) }
  require every at in 0..before.size { freshness.is_judged(before, was, at) }
  require every at in 0..after.size { freshness.is_judged(after, now, at) }
  claim every at in 0..count { looks_the_same(before[at], after[at], was[at], now[at]) }
  claim every name: Text {
    names.nearest(after, count, name) == names.nearest(before, count, name)
  }

  if count > 0 {
    last = count - 1
    first_cells_look_the_same(before, after, was, now, last)
    prove keeps_shown(before[last], after[last], was[last])

    // The cells above have the same current results as before, so the same results match here.
    prove every saved in before[last].results {
      freshness.matches(before, was, last, saved) == freshness.matches(after, now, last, saved)
    }
  }
}

pub proof fn pins_outlast_dropping(first: [Cell], before: [Cell], after: [Cell]) {
  require changes.keeps_pins(first, before), after.size == before.size
  require every at, cell in after { cell.id == before[at].id }
  claim if every at, cell in after { keeps_pinned_result(before[at], cell) } {
    changes.keeps_pins(first, after)
  }
}
