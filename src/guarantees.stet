// What follows from the rule in freshness.stet for a whole notebook. This module is only proofs,
// and nothing calls it. The Judgment from `judge` is proved to be one that `is_of` its cells.
import ./batches
import ./cells { Cell, have_distinct_ids }
import ./changes { Change }
import ./freshness { Judgment }
import ./batch_progress { BatchProgress }
import ./names
import ./planning
import ./results { SavedResult }
import ./views { RerunView }

// If a batch of moves changes no name's source, each cell has the same current result as before.
// Sources may change partway through the batch.
pub fn moves_that_keep_sources_invalidate_nothing(
  before: [Cell],
  moves: [Change],
  author: Str,
) -> ProofOnly<Bool> {
  proved require have_distinct_ids(before) and moves.all(change => change is :move(_))
  claim if succeeds { result }

  var after = copy before
  batches.merge(edit after, moves, author)
  (was, now) = (freshness.judge(before), freshness.judge(after))
  proof same_sources_give_same_results(before, after, was, now)
  proof_only(if have_same_sources(before, after) { have_same_results(before, after, was, now) })
}

// The id of the cell that a name comes from, as a reader sees it in `sources`.
spec fn source_id(cells: [Cell], at: Int, name: Text) -> Text? {
  if names.nearest(cells, at, name) is some(from) { cells[from].id } else { none }
}

spec fn have_same_sources(before: [Cell], after: [Cell]) -> Bool {
  opaque
  every from in 0..before.size {
    every to in 0..after.size {
      if before[from].id == after[to].id {
        every name in before[from].reads() {
          source_id(before, from, name) == source_id(after, to, name)
        }
      }
    }
  }
}

spec fn have_same_results(before: [Cell], after: [Cell], was: Judgment, now: Judgment) -> Bool {
  every from in 0..before.size {
    any to in 0..after.size {
      identical(after[to], before[from]) and now.current.get(to) == was.current.get(from)
    }
  }
}

proof fn same_sources_give_same_results(
  before: [Cell],
  after: [Cell],
  was: Judgment,
  now: Judgment,
) {
  require is_permutation(after, before), have_distinct_ids(after)
  require was.is_of(before), now.is_of(after)
  claim if have_same_sources(before, after) { have_same_results(before, after, was, now) }

  if have_same_sources(before, after) {
    place: [Size] = before.map(cell => after.find_where(moved => moved.id == cell.id) else 0)
    prove every at in 0..before.size {
      any moved in after { identical(moved, before[at]) }
    }

    prove every at in 0..before.size {
      place[at] < after.size and identical(after[place[at]], before[at])
    }

    a_reordering_that_keeps_sources_invalidates_nothing(before, after, place, was, now)
  }
}

// Each cell of `before` is in `after`, unchanged, at the position that `place` gives. Every name
// that it reads comes from the same cell as it did, or from none in both.
pub spec fn keeps_sources(before: [Cell], after: [Cell], place: [Size]) -> Bool {
  place.size == before.size and every at in 0..before.size {
    place[at] < after.size
      and identical(after[place[at]], before[at])
      and every name in before[at].reads() {
        match names.nearest(before, at, name) {
          none => names.nearest(after, place[at], name) is none
          some(from) => names.nearest(after, place[at], name) == place[from]
        }
      }
  }
}

pub proof fn a_reordering_that_keeps_sources_invalidates_nothing(
  before: [Cell],
  after: [Cell],
  place: [Size],
  was: Judgment,
  now: Judgment,
) {
  require keeps_sources(before, after, place), was.is_of(before), now.is_of(after)
  claim every at in 0..before.size { now.current[place[at]] == was.current[at] }

  first_cells_agree(before, after, place, was.current, now.current, before.size)
}

proof fn first_cells_agree(
  before: [Cell],
  after: [Cell],
  place: [Size],
  was: [Size?],
  now: [Size?],
  count: Size,
) {
  require keeps_sources(before, after, place)
  require count <= before.size and was.size == before.size and now.size == after.size
  require every at in 0..before.size { freshness.is_judged(before, was, at) }
  require every at in 0..after.size { freshness.is_judged(after, now, at) }
  claim every at in 0..count { now[place[at]] == was[at] }

  if count > 0 {
    last = count - 1
    first_cells_agree(before, after, place, was, now, last)

    // This cell reads only from those above it, which agree, so the same results match.
    prove every saved in before[last].results {
      freshness.matches(before, was, last, saved)
        == freshness.matches(after, now, place[last], saved)
    }
  }
}

// Each cell on the path reads a name from the next.
pub spec fn is_path_upstream(cells: [Cell], path: [Size]) -> Bool {
  every at in path { at < cells.size } and every step in 1..path.size {
    any name in cells[path[step - 1]].reads() {
      names.nearest(cells, path[step - 1], name) == path[step]
    }
  }
}

// The harm to rule out is that someone trusts a result, though code that it depends on has changed.
// So however far upstream a cell is, it has a current result, of the code that it has now.
pub proof fn all_code_behind_a_current_result_was_run(
  cells: [Cell],
  judged: Judgment,
  path: [Size],
  step: Size,
) {
  require judged.is_of(cells), is_path_upstream(cells, path), step < path.size
  require judged.current[path[0]] is not none
  claim judged.current[path[step]] is some(chosen) and every version in cells[path[step]].versions {
    version.id == cells[path[step]].results[chosen].version
  }

  if step > 0 {
    all_code_behind_a_current_result_was_run(cells, judged, path, step - 1)
  }
}

// `ids` has the result that a tablet reads from each cell as it follows the rerun list: the one
// that was current, the pin that it skipped the cell for, or else its new run. Each of those ends
// up current, so no listed cell is left stale, and no run is wasted.
pub fn following_the_rerun_list_makes_it_current(
  before: [Cell],
  after: [Cell],
  ids: [Text?],
) -> ProofOnly<Bool> {
  proved require every cell in before { ids_settle_inputs(cell) }
  claim result

  (was, now) = (freshness.judge(before), freshness.judge(after))
  (rerun, entries) = (planning.plan(before, was).rerun, views.plan_view(before).rerun)
  proof first_reruns_are_current(
    before, after, was.current, now.current, rerun, entries, ids, before.size,
  )
  proof_only(
    if is_one_pass(before, after, was.current, rerun, entries, ids) {
      are_current(after, now.current, ids, before.size)
    }
  )
}

// Each entry has had its turn, and nothing else has changed. `rerun` has the entries' positions.
spec fn is_one_pass(
  before: [Cell],
  after: [Cell],
  was: [Size?],
  rerun: [Size],
  entries: [RerunView],
  ids: [Text?],
) -> Bool {
  opaque
  after.size == before.size == ids.size
    and entries.size == rerun.size
    and every step, at in rerun {
      at < before.size and takes_turn(before, after[at], ids, at, entries[step])
    }
    and every at, cell in before {
      rerun.any(listed => listed == at)
        or (identical(after[at], cell) and ids[at] == current_id(before, was, at))
    }
}

// These are README.md's steps. Only the entry and `ids` decide whether the cell is skipped.
spec fn takes_turn(before: [Cell], after: Cell, ids: [Text?], at: Size, entry: RerunView) -> Bool {
  cell = before.get(at) else return false
  if at >= ids.size { return false }
  if entry.pin is some(pin) and are_inputs(pin.inputs, before, ids, at) {
    return identical(after, cell) and ids[at] == pin.id
  }

  after.results.last() is some(saved)
    and ids[at] == saved.id
    and saved.version == entry.version
    and are_inputs(saved.inputs, before, ids, at)
    and identical(after, Cell { ..cell, results: after.results })
    and every kept in after.results {
      kept.id == saved.id or any earlier in cell.results { identical(kept, earlier) }
    }
}

// They cite just the names that the cell reads, each by the id that the tablet has for its source.
spec fn are_inputs(inputs: Map<Text, Text>, cells: [Cell], ids: [Text?], at: Size) -> Bool {
  at < cells.size
    and ids.size == cells.size
    and every name, _ in inputs { cells[at].reads().has(name) }
    and every name in cells[at].reads() {
      if names.nearest(cells, at, name) is some(from) { inputs.get(name) == ids[from] }
    }
}

spec fn are_current(cells: [Cell], current: [Size?], ids: [Text?], count: Int) -> Bool {
  count <= ids.size
    and every at in 0..count { ids[at] is none or current_id(cells, current, at) == ids[at] }
}

// A result's id is a hash of its inputs, among other things.
spec fn ids_settle_inputs(cell: Cell) -> Bool {
  every one in cell.results {
    every other in cell.results { one.id != other.id or one.inputs == other.inputs }
  }
}

proof fn first_reruns_are_current(
  before: [Cell],
  after: [Cell],
  was: [Size?],
  now: [Size?],
  rerun: [Size],
  entries: [RerunView],
  ids: [Text?],
  count: Size,
) {
  require count <= before.size and was.size == before.size and now.size == after.size
  require every cell in before { ids_settle_inputs(cell) }
  require every at in 0..before.size { freshness.is_judged(before, was, at) }
  require every at in 0..after.size { freshness.is_judged(after, now, at) }
  require entries.size == rerun.size and every step, at in rerun {
    planning.is_due(before, was, rerun, at)
      and before[at].has_version(entries[step].version)
      and views.gives_pin(entries[step], before[at])
  }

  claim if is_one_pass(before, after, was, rerun, entries, ids) {
    are_current(after, now, ids, count)
  }

  claim if is_one_pass(before, after, was, rerun, entries, ids) {
    every name: Text {
      names.nearest(after, count, name) == names.nearest(before, count, name)
    }
  }

  if count > 0 and is_one_pass(before, after, was, rerun, entries, ids) {
    last = count - 1
    first_reruns_are_current(before, after, was, now, rerun, entries, ids, last)
    prove identical(after[last].versions, before[last].versions)
    if was[last] is not none or rerun.has(last) {
      prove every name in before[last].reads() {
        names.nearest(before, last, name) is some(from) and ids[from] is not none
      }

      // What the tablet has for the cells above is current, so it can tell what matches here.
      prove every saved in after[last].results {
        freshness.matches(after, now, last, saved)
          == (before[last].has_version(saved.version)
            and are_inputs(saved.inputs, before, ids, last))
      }
    }

    if was[last] is not none {
      prove every saved in before[last].results {
        freshness.matches(before, was, last, saved) == freshness.matches(after, now, last, saved)
      }
    } else if rerun.find(last) is some(step) {
      prove takes_turn(before, after[last], ids, last, entries[step])
      a_turn_leaves_its_result_current(before, after, now, ids, last, entries[step])
    }
  }
}

proof fn a_turn_leaves_its_result_current(
  before: [Cell],
  after: [Cell],
  now: [Size?],
  ids: [Text?],
  at: Size,
  entry: RerunView,
) {
  require at < before.size and before.size == after.size == now.size == ids.size
  require before[at].versions.size == 1 and before[at].has_version(entry.version)
  require ids_settle_inputs(before[at]), views.gives_pin(entry, before[at])
  require takes_turn(before, after[at], ids, at, entry), freshness.is_judged(after, now, at)
  require every saved in after[at].results {
    freshness.matches(after, now, at, saved)
      == (before[at].has_version(saved.version) and are_inputs(saved.inputs, before, ids, at))
  }

  claim current_id(after, now, at) == ids[at]
}

// If a cell's current result is pinned, another run with the same code and inputs leaves every cell
// with the current result and the pin that it had. So the same holds of the next run.
pub fn running_a_pinned_cell_again_invalidates_nothing(
  before: [Cell],
  upload: Change,
  author: Str,
  edit progress: BatchProgress,
) -> ProofOnly<Bool> {
  claim if succeeds { result }

  saved = upload.new_result(author) else return proof_only(true)
  var after = copy before
  changes.apply(edit after, upload, author, edit progress)
  cell_id = upload.cell_id()
  at = before.find_where(cell => cell.id == cell_id) else return proof_only(false)
  (was, now) = (freshness.judge(before).current, freshness.judge(after).current)
  proof first_cells_are_held(before, after, was, now, at, saved, before.size)
  proof_only(
    if repeats_pinned_run(before, was, at, saved) {
      every other, cell in before {
        after[other].pin == cell.pin
          and current_id(after, now, other) == current_id(before, was, other)
      }
    }
  )
}

spec fn current_id(cells: [Cell], current: [Size?], at: Int) -> Text? {
  if not (0 <= at < cells.size and at < current.size) { return none }
  cells[at].results.get(try current[at])?.id
}

spec fn repeats_pinned_run(cells: [Cell], current: [Size?], at: Size, saved: SavedResult) -> Bool {
  at < cells.size
    and at < current.size
    and current[at] is some(chosen)
    and cells[at].results.get(chosen) is some(pinned)
    and cells[at].pin == pinned.id
    and saved.version == pinned.version
    and saved.inputs == pinned.inputs
}

proof fn first_cells_are_held(
  before: [Cell],
  after: [Cell],
  was: [Size?],
  now: [Size?],
  at: Size,
  saved: SavedResult,
  count: Size,
) {
  require at < before.size and before.find_where(cell => cell.id == before[at].id) == at
  require changes.is_recorded(before, after, before[at].id, saved)
  require count <= before.size and was.size == before.size and now.size == after.size
  require every other in 0..before.size { freshness.is_judged(before, was, other) }
  require every other in 0..after.size { freshness.is_judged(after, now, other) }
  claim if repeats_pinned_run(before, was, at, saved) {
    every other in 0..count {
      current_id(after, now, other) == current_id(before, was, other)
    }
  }

  claim every name: Text {
    names.nearest(after, count, name) == names.nearest(before, count, name)
  }

  if count > 0 {
    last = count - 1
    first_cells_are_held(before, after, was, now, at, saved, last)
    if repeats_pinned_run(before, was, at, saved) {
      // The cells above have the same current results as before, so the same results match here.
      prove every above in 0..last {
        match (was[above], now[above]) {
          (none, none) => true
          (some(from), some(to)) => from < before[above].results.size
            and to < after[above].results.size
            and after[above].results[to].id == before[above].results[from].id
          else => false
        }
      }

      prove identical(after[last].versions, before[last].versions)
      prove every run in before[last].results {
        freshness.matches(before, was, last, run) == freshness.matches(after, now, last, run)
      }

      if last == at { prove freshness.matches(after, now, at, saved) }
    }
  }
}
