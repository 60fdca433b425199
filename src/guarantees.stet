// What follows from the rule in freshness.stet for a whole notebook. This module is only proofs.
// They hold for any Judgment that `is_of` its cells, as the one from `judge` is proved to be.
import ./cells { Cell }
import ./freshness { Judgment }
import ./names

// Each cell of `before` is in `after`, unchanged, at the position that `place` gives. Every name
// that it reads comes from the same cell as it did, or from none in both.
pub spec fn keeps_sources(before: [Cell], after: [Cell], place: [Size]) -> Bool {
  place.size == before.size and every at in 0..before.size {
    place[at] < after.size
      and identical(after[place[at]], before[at])
      and every name in before[at].reads() {
        match names.nearest(before, at, name) {
          none => names.nearest(after, place[at], name) is none
          some(from) => names.nearest(after, place[at], name) == place[from]
        }
      }
  }
}

pub proof fn a_move_that_keeps_sources_invalidates_nothing(
  before: [Cell],
  after: [Cell],
  place: [Size],
  was: Judgment,
  now: Judgment,
) {
  require keeps_sources(before, after, place), was.is_of(before), now.is_of(after)
  claim every at in 0..before.size { now.current[place[at]] == was.current[at] }

  first_cells_agree(before, after, place, was.current, now.current, before.size)
}

proof fn first_cells_agree(
  before: [Cell],
  after: [Cell],
  place: [Size],
  was: [Size?],
  now: [Size?],
  count: Size,
) {
  require keeps_sources(before, after, place)
  require count <= before.size and was.size == before.size and now.size == after.size
  require every at in 0..before.size { freshness.is_judged(before, was, at) }
  require every at in 0..after.size { freshness.is_judged(after, now, at) }
  claim every at in 0..count { now[place[at]] == was[at] }

  if count > 0 {
    last = count - 1
    first_cells_agree(before, after, place, was, now, last)

    // This cell reads only from those above it, which agree, so the same results match.
    prove every saved in before[last].results {
      freshness.matches(before, was, last, saved)
        == freshness.matches(after, now, place[last], saved)
    }
  }
}

// Each cell on the path reads a name from the next.
pub spec fn is_path_upstream(cells: [Cell], path: [Size]) -> Bool {
  every at in path { at < cells.size } and every step in 1..path.size {
    any name in cells[path[step - 1]].reads() {
      names.nearest(cells, path[step - 1], name) == path[step]
    }
  }
}

// The harm to rule out is that someone trusts a result, though code that it depends on has changed.
// So however far upstream a cell is, it has a current result, of the code that it has now.
pub proof fn all_code_behind_a_current_result_was_run(
  cells: [Cell],
  judged: Judgment,
  path: [Size],
  step: Size,
) {
  require judged.is_of(cells), is_path_upstream(cells, path), step < path.size
  require judged.current[path[0]] is not none
  claim judged.current[path[step]] is some(chosen) and every version in cells[path[step]].versions {
    version.id == cells[path[step]].results[chosen].version
  }

  if step > 0 {
    all_code_behind_a_current_result_was_run(cells, judged, path, step - 1)
  }
}
