// Proves that one pass down the rerun list is enough. Nothing calls this module.
import ../cells { Cell }
import ../freshness { current_id }
import ../names
import ../planning
import ../views { RerunView }

// `ids` has the result that a tablet reads from each cell as it follows the rerun list: the one
// that was current, the pin that it skipped the cell for, or else its new run. Each of those ends
// up current, so no listed cell is left stale, and no run is wasted.
pub fn following_the_rerun_list_makes_it_current(
  before: [Cell],
  after: [Cell],
  ids: [Text?],
) -> ProofOnly<Bool> {
  proved require every cell in before { ids_settle_inputs(cell) }
  claim result

  (was, now) = (freshness.judge(before), freshness.judge(after))
  (rerun, entries) = (planning.plan(before, was).rerun, views.plan_view(before).rerun)
  proof first_reruns_are_current(
    before, after, was.current, now.current, rerun, entries, ids, before.size,
  )
  proof_only(
    if is_one_pass(before, after, was.current, rerun, entries, ids) {
      are_current(after, now.current, ids, before.size)
    }
  )
}

// Each entry has had its turn, and nothing else has changed. `rerun` has the entries' positions.
spec fn is_one_pass(
  before: [Cell],
  after: [Cell],
  was: [Size?],
  rerun: [Size],
  entries: [RerunView],
  ids: [Text?],
) -> Bool {
  opaque
  after.size == before.size == ids.size
    and entries.size == rerun.size
    and every step, at in rerun {
      at < before.size and takes_turn(before, after[at], ids, at, entries[step])
    }
    and every at, cell in before {
      rerun.any(listed => listed == at)
        or (identical(after[at], cell) and ids[at] == current_id(before, was, at))
    }
}

// These are README.md's steps. Only the entry and `ids` decide whether the cell is skipped.
spec fn takes_turn(before: [Cell], after: Cell, ids: [Text?], at: Size, entry: RerunView) -> Bool {
  cell = before.get(at) else return false
  if at >= ids.size { return false }
  if entry.pin is some(pin) and are_inputs(pin.inputs, before, ids, at) {
    return identical(after, cell) and ids[at] == pin.id
  }

  after.results.last() is some(saved)
    and ids[at] == saved.id
    and saved.version == entry.version
    and are_inputs(saved.inputs, before, ids, at)
    and identical(after, Cell { ..cell, results: after.results })
    and every kept in after.results {
      kept.id == saved.id or any earlier in cell.results { identical(kept, earlier) }
    }
}

// They cite just the names that the cell reads, each by the id that the tablet has for its source.
spec fn are_inputs(inputs: Map<Text, Text>, cells: [Cell], ids: [Text?], at: Size) -> Bool {
  at < cells.size
    and ids.size == cells.size
    and every name, _ in inputs { cells[at].reads().has(name) }
    and every name in cells[at].reads() {
      if names.nearest(cells, at, name) is some(from) { inputs.get(name) == ids[from] }
    }
}

spec fn are_current(cells: [Cell], current: [Size?], ids: [Text?], count: Int) -> Bool {
  count <= ids.size
    and every at in 0..count { ids[at] is none or current_id(cells, current, at) == ids[at] }
}

// A result's id is a hash of its inputs, among other things.
spec fn ids_settle_inputs(cell: Cell) -> Bool {
  every one in cell.results {
    every other in cell.results { one.id != other.id or one.inputs == other.inputs }
  }
}

proof fn first_reruns_are_current(
  before: [Cell],
  after: [Cell],
  was: [Size?],
  now: [Size?],
  rerun: [Size],
  entries: [RerunView],
  ids: [Text?],
  count: Size,
) {
  require count <= before.size and was.size == before.size and now.size == after.size
  require every cell in before { ids_settle_inputs(cell) }
  require every at in 0..before.size { freshness.is_judged(before, was, at) }
  require every at in 0..after.size { freshness.is_judged(after, now, at) }
  require entries.size == rerun.size and every step, at in rerun {
    planning.is_due(before, was, rerun, at)
      and before[at].has_version(entries[step].version)
      and views.gives_pin(entries[step], before[at])
  }

  claim if is_one_pass(before, after, was, rerun, entries, ids) {
    are_current(after, now, ids, count)
  }

  claim if is_one_pass(before, after, was, rerun, entries, ids) {
    every name: Text {
      names.nearest(after, count, name) == names.nearest(before, count, name)
    }
  }

  if count > 0 and is_one_pass(before, after, was, rerun, entries, ids) {
    last = count - 1
    first_reruns_are_current(before, after, was, now, rerun, entries, ids, last)
    prove identical(after[last].versions, before[last].versions)
    if was[last] is not none or rerun.has(last) {
      prove every name in before[last].reads() {
        names.nearest(before, last, name) is some(from) and ids[from] is not none
      }

      // What the tablet has for the cells above is current, so it can tell what matches here.
      prove every saved in after[last].results {
        freshness.matches(after, now, last, saved)
          == (before[last].has_version(saved.version)
            and are_inputs(saved.inputs, before, ids, last))
      }
    }

    if was[last] is not none {
      prove every saved in before[last].results {
        freshness.matches(before, was, last, saved) == freshness.matches(after, now, last, saved)
      }
    } else if rerun.find(last) is some(step) {
      prove takes_turn(before, after[last], ids, last, entries[step])
      a_turn_leaves_its_result_current(before, after, now, ids, last, entries[step])
    }
  }
}

proof fn a_turn_leaves_its_result_current(
  before: [Cell],
  after: [Cell],
  now: [Size?],
  ids: [Text?],
  at: Size,
  entry: RerunView,
) {
  require at < before.size and before.size == after.size == now.size == ids.size
  require before[at].versions.size == 1 and before[at].has_version(entry.version)
  require ids_settle_inputs(before[at]), views.gives_pin(entry, before[at])
  require takes_turn(before, after[at], ids, at, entry), freshness.is_judged(after, now, at)
  require every saved in after[at].results {
    freshness.matches(after, now, at, saved)
      == (before[at].has_version(saved.version) and are_inputs(saved.inputs, before, ids, at))
  }

  claim current_id(after, now, at) == ids[at]
}
