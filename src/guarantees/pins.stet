// Proves that running a pinned cell again makes nothing stale. Nothing calls this module.
import ../batch_progress { BatchProgress }
import ../cells { Cell }
import ../changes { Change }
import ../freshness { current_id }
import ../names
import ../results { SavedResult }

// If a cell's current result is pinned, another run with the same code and inputs leaves every cell
// with the current result and the pin that it had. So the same holds of the next run.
pub fn running_a_pinned_cell_again_invalidates_nothing(
  before: [Cell],
  upload: Change,
  author: Str,
  edit progress: BatchProgress,
) -> ProofOnly<Bool> {
  claim if succeeds { result }

  saved = upload.new_result(author) else return proof_only(true)
  var after = copy before
  changes.apply(edit after, upload, author, edit progress)
  cell_id = upload.cell_id()
  at = before.find_where(cell => cell.id == cell_id) else return proof_only(false)
  (was, now) = (freshness.judge(before).current, freshness.judge(after).current)
  proof first_cells_are_held(before, after, was, now, at, saved, before.size)
  proof_only(
    if repeats_pinned_run(before, was, at, saved) {
      every other, cell in before {
        after[other].pin == cell.pin
          and current_id(after, now, other) == current_id(before, was, other)
      }
    }
  )
}

spec fn repeats_pinned_run(cells: [Cell], current: [Size?], at: Size, saved: SavedResult) -> Bool {
  at < cells.size
    and at < current.size
    and current[at] is some(chosen)
    and cells[at].results.get(chosen) is some(pinned)
    and cells[at].pin == pinned.id
    and saved.version == pinned.version
    and saved.inputs == pinned.inputs
}

proof fn first_cells_are_held(
  before: [Cell],
  after: [Cell],
  was: [Size?],
  now: [Size?],
  at: Size,
  saved: SavedResult,
  count: Size,
) {
  require at < before.size and before.find_where(cell => cell.id == before[at].id) == at
  require changes.is_recorded(before, after, before[at].id, saved)
  require count <= before.size and was.size == before.size and now.size == after.size
  require every other in 0..before.size { freshness.is_judged(before, was, other) }
  require every other in 0..after.size { freshness.is_judged(after, now, other) }
  claim if repeats_pinned_run(before, was, at, saved) {
    every other in 0..count {
      current_id(after, now, other) == current_id(before, was, other)
    }
  }

  claim every name: Text {
    names.nearest(after, count, name) == names.nearest(before, count, name)
  }

  if count > 0 {
    last = count - 1
    first_cells_are_held(before, after, was, now, at, saved, last)
    if repeats_pinned_run(before, was, at, saved) {
      // The cells above have the same current results as before, so the same results match here.
      prove every above in 0..last {
        match (was[above], now[above]) {
          (none, none) => true
          (some(from), some(to)) => from < before[above].results.size
            and to < after[above].results.size
            and after[above].results[to].id == before[above].results[from].id
          else => false
        }
      }

      prove identical(after[last].versions, before[last].versions)
      prove every run in before[last].results {
        freshness.matches(before, was, last, run) == freshness.matches(after, now, last, run)
      }

      if last == at { prove freshness.matches(after, now, at, saved) }
    }
  }
}
