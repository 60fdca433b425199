// Which results a cell keeps. While there's room, it keeps more than the one that it shows, since
// undoing an edit or choosing a version can make an earlier result current again.
import ./cells { Cell }
import ./freshness
import ./quotas
import ./results { SavedResult }

const recent_results = 4

// Drops the results that aren't worth keeping, from the cells whose ids are in `changed`.
pub fn trim(edit cells: List<Cell>, changed: Set<Text>) {
  judged = freshness.judge(cells)
  for at, edit cell in cells {
    if changed.has(cell.id) { cell.results = worth_keeping(cell, judged.current[at]) }
  }
}

fn worth_keeping(cell: Cell, current: Size?) -> List<SavedResult> {
  claim if current is some(at) and at < cell.results.size and not cell.is_deleted() {
    any kept in result { identical(kept, cell.results[at]) }
  }

  if cell.is_deleted() { return [] }
  latest = latest_of_each_version(cell)

  var kept = List<SavedResult>()
  for at, saved in cell.results {
    is_recent = at >= cell.results.size - recent_results
    if is_recent or current == at or latest.has(at) { kept.push(saved) }
  }

  kept
}

// Drops spare results until the notebook fits or has none left, and returns the ids of the cells
// that lost any. It starts at the last cell, since a result is of no use without those that it
// read.
pub fn make_room(edit cells: List<Cell>, byte_limit: Int) -> Set<Text> {
  var excess = quotas.notebook_bytes(cells) - byte_limit, thinned = Set<Text>()
  if excess <= 0 { return thinned }

  judged = freshness.judge(cells)
  for at in reverse 0..cells.size {
    if excess <= 0 { break }
    freed = drop_spares(edit cells[at], judged.current[at], excess)
    if freed > 0 { thinned.add(cells[at].id) }
    excess -= freed
  }

  thinned
}

// Drops a cell's spare results, oldest first, until `wanted` bytes are freed. Returns how many
// were.
fn drop_spares(edit cell: Cell, current: Size?, wanted: Int) -> Int {
  needed = needed_results(cell, current)
  var kept = List<SavedResult>(), freed = 0
  for at, saved in cell.results {
    if freed >= wanted or needed.has(at) {
      kept.push(saved)
    } else {
      freed += quotas.result_bytes(saved)
    }
  }

  cell.results = kept
  freed
}

// The positions of the results that aren't spare: the one that the cell shows, and the latest of
// each version if several compete. A deleted cell shows none, but `trim` has already emptied it.
fn needed_results(cell: Cell, current: Size?) -> List<Size> {
  if cell.results.is_empty() { return [] }
  shown = current else (cell.results.size - 1)
  if cell.has_conflict() { latest_of_each_version(cell) + [shown] } else { [shown] }
}

fn latest_of_each_version(cell: Cell) -> List<Size> {
  cell.versions.filter_map(
    version => cell.results.find_last_where(saved => saved.version == version.id)
  )
}
