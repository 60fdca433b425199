// Proves that a current result rests only on code that was run. Nothing calls this module.
import ../cells { Cell }
import ../freshness { Judgment }
import ../names

// Each cell on the path reads a name from the next.
pub spec fn is_path_upstream(cells: [Cell], path: [Size]) -> Bool {
  every at in path { at < cells.size } and every step in 1..path.size {
    any name in cells[path[step - 1]].reads() {
      names.nearest(cells, path[step - 1], name) == path[step]
    }
  }
}

// The harm to rule out is that someone trusts a result, though code that it depends on has changed.
// So however far upstream a cell is, it has a current result, of the code that it has now.
// `judge` is proved to give a Judgment that `is_of` its cells.
pub proof fn all_code_behind_a_current_result_was_run(
  cells: [Cell],
  judged: Judgment,
  path: [Size],
  step: Size,
) {
  require judged.is_of(cells), is_path_upstream(cells, path), step < path.size
  require judged.current[path[0]] is not none
  claim judged.current[path[step]] is some(chosen) and every version in cells[path[step]].versions {
    version.id == cells[path[step]].results[chosen].version
  }

  if step > 0 {
    all_code_behind_a_current_result_was_run(cells, judged, path, step - 1)
  }
}
