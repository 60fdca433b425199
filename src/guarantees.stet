// What follows from the rule in freshness.stet for a whole notebook. This module is only proofs,
// and nothing calls it. The Judgment from `judge` is proved to be one that `is_of` its cells.
import ./batches
import ./cells { Cell, have_distinct_ids }
import ./changes { Change }
import ./freshness { Judgment }
import ./history { History }
import ./names
import ./planning
import ./results { SavedResult }

// If a batch of moves changes no name's source, each cell has the same current result as before.
// Sources may change partway through the batch.
pub fn moves_that_keep_sources_invalidate_nothing(
  before: [Cell],
  moves: [Change],
  author: Str,
) -> ProofOnly<Bool> {
  proved require have_distinct_ids(before) and moves.all(change => change is :move(_))
  claim if succeeds { result }

  var after = copy before
  batches.merge(edit after, moves, author)
  (was, now) = (freshness.judge(before), freshness.judge(after))
  proof same_sources_give_same_results(before, after, was, now)
  proof_only(if have_same_sources(before, after) { have_same_results(before, after, was, now) })
}

// The id of the cell that a name comes from, as a reader sees it in `sources`.
spec fn source_id(cells: [Cell], at: Int, name: Text) -> Text? {
  if names.nearest(cells, at, name) is some(from) { cells[from].id } else { none }
}

spec fn have_same_sources(before: [Cell], after: [Cell]) -> Bool {
  opaque
  every from in 0..before.size {
    every to in 0..after.size {
      if before[from].id == after[to].id {
        every name in before[from].reads() {
          source_id(before, from, name) == source_id(after, to, name)
        }
      }
    }
  }
}

spec fn have_same_results(before: [Cell], after: [Cell], was: Judgment, now: Judgment) -> Bool {
  every from in 0..before.size {
    any to in 0..after.size {
      identical(after[to], before[from]) and now.current.get(to) == was.current.get(from)
    }
  }
}

proof fn same_sources_give_same_results(
  before: [Cell],
  after: [Cell],
  was: Judgment,
  now: Judgment,
) {
  require is_permutation(after, before), have_distinct_ids(after)
  require was.is_of(before), now.is_of(after)
  claim if have_same_sources(before, after) { have_same_results(before, after, was, now) }

  if have_same_sources(before, after) {
    place: [Size] = before.map(cell => after.find_where(moved => moved.id == cell.id) else 0)
    prove every at in 0..before.size {
      any moved in after { identical(moved, before[at]) }
    }

    prove every at in 0..before.size {
      place[at] < after.size and identical(after[place[at]], before[at])
    }

    a_reordering_that_keeps_sources_invalidates_nothing(before, after, place, was, now)
  }
}

// Each cell of `before` is in `after`, unchanged, at the position that `place` gives. Every name
// that it reads comes from the same cell as it did, or from none in both.
pub spec fn keeps_sources(before: [Cell], after: [Cell], place: [Size]) -> Bool {
  place.size == before.size and every at in 0..before.size {
    place[at] < after.size
      and identical(after[place[at]], before[at])
      and every name in before[at].reads() {
        match names.nearest(before, at, name) {
          none => names.nearest(after, place[at], name) is none
          some(from) => names.nearest(after, place[at], name) == place[from]
        }
      }
  }
}

pub proof fn a_reordering_that_keeps_sources_invalidates_nothing(
  before: [Cell],
  after: [Cell],
  place: [Size],
  was: Judgment,
  now: Judgment,
) {
  require keeps_sources(before, after, place), was.is_of(before), now.is_of(after)
  claim every at in 0..before.size { now.current[place[at]] == was.current[at] }

  first_cells_agree(before, after, place, was.current, now.current, before.size)
}

proof fn first_cells_agree(
  before: [Cell],
  after: [Cell],
  place: [Size],
  was: [Size?],
  now: [Size?],
  count: Size,
) {
  require keeps_sources(before, after, place)
  require count <= before.size and was.size == before.size and now.size == after.size
  require every at in 0..before.size { freshness.is_judged(before, was, at) }
  require every at in 0..after.size { freshness.is_judged(after, now, at) }
  claim every at in 0..count { now[place[at]] == was[at] }

  if count > 0 {
    last = count - 1
    first_cells_agree(before, after, place, was, now, last)

    // This cell reads only from those above it, which agree, so the same results match.
    prove every saved in before[last].results {
      freshness.matches(before, was, last, saved)
        == freshness.matches(after, now, place[last], saved)
    }
  }
}

// Each cell on the path reads a name from the next.
pub spec fn is_path_upstream(cells: [Cell], path: [Size]) -> Bool {
  every at in path { at < cells.size } and every step in 1..path.size {
    any name in cells[path[step - 1]].reads() {
      names.nearest(cells, path[step - 1], name) == path[step]
    }
  }
}

// The harm to rule out is that someone trusts a result, though code that it depends on has changed.
// So however far upstream a cell is, it has a current result, of the code that it has now.
pub proof fn all_code_behind_a_current_result_was_run(
  cells: [Cell],
  judged: Judgment,
  path: [Size],
  step: Size,
) {
  require judged.is_of(cells), is_path_upstream(cells, path), step < path.size
  require judged.current[path[0]] is not none
  claim judged.current[path[step]] is some(chosen) and every version in cells[path[step]].versions {
    version.id == cells[path[step]].results[chosen].version
  }

  if step > 0 {
    all_code_behind_a_current_result_was_run(cells, judged, path, step - 1)
  }
}

// Once the rerun list has been followed, each listed cell has a current result, which is its new
// one unless its pinned one matches again. Each result that was current still is.
pub fn following_the_rerun_list_makes_it_current(before: [Cell], after: [Cell]) -> ProofOnly<Bool> {
  claim result

  (was, now) = (freshness.judge(before), freshness.judge(after))
  rerun = planning.plan(before, was).rerun
  proof first_reruns_are_current(before, after, was.current, now.current, rerun, before.size)
  proof_only(
    if is_rerun(before, after, was.current, now.current, rerun) {
      are_up_to_date(after, was.current, now.current, rerun, before.size)
    }
  )
}

// The position of the result that a rerun reads from this cell. For a listed cell that's its pinned
// one if that matches, or else its new one. `now` only matters for the cells above `at`.
spec fn result_to_read(after: [Cell], was: [Size?], now: [Size?], rerun: [Size], at: Int) -> Int? {
  if not (0 <= at < after.size and at < was.size) { return none }
  if not rerun.any(listed => listed == at) { return was[at] }
  pinned = after[at].results.find_last_where(saved => {
    after[at].pin == saved.id and freshness.matches(after, now, at, saved)
  })

  if pinned is some(found) { found } else { after[at].results.size - 1 }
}

// Each listed cell's latest result is now of its code, and read just its names from their sources.
// Nothing else has changed.
spec fn is_rerun(before: [Cell], after: [Cell], was: [Size?], now: [Size?], rerun: [Size]) -> Bool {
  opaque
  after.size == before.size and every at, cell in before {
    if rerun.any(listed => listed == at) {
      identical(after[at].versions, cell.versions)
        and after[at].results.last() is some(saved)
        and cell.has_version(saved.version)
        and every name, _ in saved.inputs { cell.reads().has(name) }
        and every name in cell.reads() {
          if names.nearest(before, at, name) is some(from)
              and result_to_read(after, was, now, rerun, from) is some(upstream) {
            saved.inputs.get(name) == after[from].results.get(upstream)?.id
          }
        }
    } else {
      identical(after[at], cell)
    }
  }
}

spec fn are_up_to_date(
  after: [Cell],
  was: [Size?],
  now: [Size?],
  rerun: [Size],
  count: Int,
) -> Bool {
  count <= now.size and every at in 0..count {
    if result_to_read(after, was, now, rerun, at) is some(wanted) {
      now[at] is some(chosen) and chosen == wanted
    }
  }
}

proof fn first_reruns_are_current(
  before: [Cell],
  after: [Cell],
  was: [Size?],
  now: [Size?],
  rerun: [Size],
  count: Size,
) {
  require count <= before.size and was.size == before.size and now.size == after.size
  require every at in 0..before.size { freshness.is_judged(before, was, at) }
  require every at in 0..after.size { freshness.is_judged(after, now, at) }
  require every at in rerun { planning.is_due(before, was, rerun, at) }
  claim if is_rerun(before, after, was, now, rerun) {
    are_up_to_date(after, was, now, rerun, count)
  }

  claim if is_rerun(before, after, was, now, rerun) {
    every name: Text {
      names.nearest(after, count, name) == names.nearest(before, count, name)
    }
  }

  if count > 0 and is_rerun(before, after, was, now, rerun) {
    last = count - 1
    first_reruns_are_current(before, after, was, now, rerun, last)
    if was[last] is not none {
      prove every saved in before[last].results {
        freshness.matches(before, was, last, saved) == freshness.matches(after, now, last, saved)
      }
    } else if rerun.has(last) {
      prove after[last].results.last() is some(saved) and freshness.matches(after, now, last, saved)
    }
  }
}

// If a cell's current result is pinned, another run with the same code and inputs leaves every cell
// with the current result and the pin that it had. So the same holds of the next run.
pub fn running_a_pinned_cell_again_invalidates_nothing(
  before: [Cell],
  upload: Change,
  author: Str,
  edit history: History,
) -> ProofOnly<Bool> {
  claim if succeeds { result }

  saved = upload.new_result(author) else return proof_only(true)
  var after = copy before
  changes.apply(edit after, upload, author, edit history)
  cell_id = upload.cell_id()
  at = before.find_where(cell => cell.id == cell_id) else return proof_only(false)
  (was, now) = (freshness.judge(before).current, freshness.judge(after).current)
  proof first_cells_are_held(before, after, was, now, at, saved, before.size)
  proof_only(
    if repeats_pinned_run(before, was, at, saved) {
      every other, cell in before {
        after[other].pin == cell.pin
          and current_id(after, now, other) == current_id(before, was, other)
      }
    }
  )
}

spec fn current_id(cells: [Cell], current: [Size?], at: Int) -> Text? {
  if not (0 <= at < cells.size and at < current.size) { return none }
  cells[at].results.get(try current[at])?.id
}

spec fn repeats_pinned_run(cells: [Cell], current: [Size?], at: Size, saved: SavedResult) -> Bool {
  at < cells.size
    and at < current.size
    and current[at] is some(chosen)
    and cells[at].results.get(chosen) is some(pinned)
    and cells[at].pin == pinned.id
    and saved.version == pinned.version
    and saved.inputs == pinned.inputs
}

proof fn first_cells_are_held(
  before: [Cell],
  after: [Cell],
  was: [Size?],
  now: [Size?],
  at: Size,
  saved: SavedResult,
  count: Size,
) {
  require at < before.size and before.find_where(cell => cell.id == before[at].id) == at
  require changes.is_recorded(before, after, before[at].id, saved)
  require count <= before.size and was.size == before.size and now.size == after.size
  require every other in 0..before.size { freshness.is_judged(before, was, other) }
  require every other in 0..after.size { freshness.is_judged(after, now, other) }
  claim if repeats_pinned_run(before, was, at, saved) {
    every other in 0..count {
      current_id(after, now, other) == current_id(before, was, other)
    }
  }

  claim every name: Text {
    names.nearest(after, count, name) == names.nearest(before, count, name)
  }

  if count > 0 {
    last = count - 1
    first_cells_are_held(before, after, was, now, at, saved, last)
    if repeats_pinned_run(before, was, at, saved) {
      // The cells above have the same current results as before, so the same results match here.
      prove every above in 0..last {
        match (was[above], now[above]) {
          (none, none) => true
          (some(from), some(to)) => from < before[above].results.size
            and to < after[above].results.size
            and after[above].results[to].id == before[above].results[from].id
          else => false
        }
      }

      prove identical(after[last].versions, before[last].versions)
      prove every run in before[last].results {
        freshness.matches(before, was, last, run) == freshness.matches(after, now, last, run)
      }

      if last == at { prove freshness.matches(after, now, at, saved) }
    }
  }
}
