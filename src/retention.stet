// Which results a cell keeps. It keeps more than the one that it shows, since undoing an edit or
// choosing a version can make an earlier result current again.
import ./cells { Cell }
import ./freshness
import ./results { SavedResult }

const recent_results = 4

// Drops the spare results of the cells whose ids are in `changed`.
pub fn trim(edit cells: List<Cell>, changed: Set<Text>) {
  judged = freshness.judge(cells)
  for at, edit cell in cells {
    if changed.has(cell.id) { cell.results = worth_keeping(cell, judged.current[at]) }
  }
}

fn worth_keeping(cell: Cell, current: Size?) -> List<SavedResult> {
  claim if current is some(at) and at < cell.results.size and not cell.is_deleted() {
    any kept in result { identical(kept, cell.results[at]) }
  }

  if cell.is_deleted() { return [] }
  latest_of_each_version = cell.versions.filter_map(
    version => cell.results.find_last_where(saved => saved.version == version.id)
  )

  var kept = List<SavedResult>()
  for at, saved in cell.results {
    is_recent = at >= cell.results.size - recent_results
    if is_recent or current == at or latest_of_each_version.has(at) { kept.push(saved) }
  }

  kept
}
