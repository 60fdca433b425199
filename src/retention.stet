// Which results a cell keeps. While there's room, it keeps more than the one that it shows, since
// undoing an edit or choosing a version can make an earlier result current again.
part proofs/retention

import ./cells { Cell }
import ./changes
import ./freshness { has_pin_at, shown_position }
import ./names
import ./quotas
import ./results { SavedResult }

const recent_results = 4

// Whatever results have gone, each cell looks the same, and each competing version has its latest.
pub spec fn loses_only_spares(before: [Cell], after: [Cell]) -> Bool {
  after.size == before.size
    and every at, cell in before {
      after[at].id == cell.id
        and identical(after[at].versions, cell.versions)
        and keeps_competing_results(cell, after[at])
    }
    and if freshness.judge(before) returns was and freshness.judge(after) returns now {
      every at in 0..before.size {
        looks_the_same(before[at], after[at], was.current[at], now.current[at])
      }
    }
}

// The cell has the same code and shows the same result, which is current in both or in neither.
pub spec fn looks_the_same(before: Cell, after: Cell, was: Size?, now: Size?) -> Bool {
  after.id == before.id
    and identical(after.versions, before.versions)
    and (was is none) == (now is none)
    and identical(shown_result(after, now), shown_result(before, was))
}

// The result that a cell shows, and whether it's pinned. A deleted cell shows none.
spec fn shown_result(cell: Cell, current: Size?) -> (SavedResult?, Bool) {
  opaque
  if current is none and cell.is_deleted() { return (none, false) }
  at = shown_position(cell, current)
  (cell.results.get(at), has_pin_at(cell, at))
}

// If the cell had a pinned result, it still has.
pub spec fn keeps_pinned_result(before: Cell, after: Cell) -> Bool {
  every saved in before.results {
    if before.pin == saved.id {
      after.pin == before.pin and any kept in after.results { identical(kept, saved) }
    }
  }
}

// If the cell's versions compete, each has the same latest result as it had.
pub spec fn keeps_competing_results(before: Cell, after: Cell) -> Bool {
  if before.versions.size > 1 and not before.is_deleted() {
    every version in before.versions {
      identical(latest_result(after.results, version.id), latest_result(before.results, version.id))
    }
  }
}

spec fn is_latest_of_a_version(cell: Cell, at: Int) -> Bool {
  0 <= at < cell.results.size
    and any version in cell.versions { version.id == cell.results[at].version }
    and every later in at + 1..cell.results.size {
      cell.results[later].version != cell.results[at].version
    }
}

spec fn latest_result(results: [SavedResult], version_id: Text) -> SavedResult? {
  results.last_where(saved => saved.version == version_id)
}

// A result is spare unless its cell shows it, or it's the latest of one of several competing
// versions.
spec fn is_spare(cell: Cell, current: Size?, at: Int) -> Bool {
  is_shown = at == shown_position(cell, current)
  cell.is_deleted()
    or not (is_shown or (cell.versions.size > 1 and is_latest_of_a_version(cell, at)))
}

pub spec fn has_no_spares(cells: [Cell], current: [Size?]) -> Bool {
  current.size == cells.size and every at, cell in cells {
    every kept in 0..cell.results.size { not is_spare(cell, current[at], kept) }
  }
}

// Drops the results that aren't worth keeping, from the cells whose ids are in `changed`.
pub fn trim(edit cells: List<Cell>, changed: Set<Text>) {
  claim loses_only_spares(old cells, cells)
  claim every at, cell in cells { keeps_pinned_result((old cells)[at], cell) }
  claim every at, cell in cells { changed.has(cell.id) or identical(cell, (old cells)[at]) }
  claim quotas.notebook_size(cells) <= quotas.notebook_size(old cells)

  judged = freshness.judge(cells)
  for at, edit cell in cells {
    invariant every left in at..cells.size { identical(cells[left], (old cells)[left]) }
    invariant every done in 0..at {
      keeps_shown((old cells)[done], cells[done], judged.current[done])
    }

    if changed.has(cell.id) { trim_cell(edit cell, judged.current[at]) }
  }

  proof first_cells_look_the_same(
    old cells,
    cells,
    judged.current,
    freshness.judge(cells).current,
    cells.size,
  )
}

fn trim_cell(edit cell: Cell, current: Size?) {
  proved require may_be_current(cell, current)
  claim keeps_shown(old cell, cell, current)
  claim keeps_competing_results(old cell, cell)
  claim keeps_pinned_result(old cell, cell)
  claim quotas.cell_size(cell) <= quotas.cell_size(old cell)

  if cell.is_deleted() {
    return cell.keep_results(cell.results.filter(saved => cell.is_pinned(saved)))
  }

  latest = latest_of_each_version(cell)

  var kept = List<SavedResult>()
  for at, saved in cell.results {
    invariant keeps_one(kept, cell.results[..at], shown_position(cell, current))
    invariant keeps_latest(kept, cell, at)

    is_recent = at >= cell.results.size - recent_results
    if is_recent or current == at or latest.has(at) or cell.is_pinned(saved) { kept.push(saved) }
  }

  cell.keep_results(kept)
}

// Drops spare results until the notebook fits or has none left, and returns the ids of the cells
// that lost any. It starts at the last cell, since a result is of no use without its inputs. Pinned
// ones are a last resort, so they wait for a second pass.
pub fn make_room(edit cells: List<Cell>, byte_limit: Int) -> Set<Text> {
  claim loses_only_spares(old cells, cells)
  claim every at, cell in cells { result.has(cell.id) or identical(cell, (old cells)[at]) }

  // A notebook that fits loses nothing, and one that stays too large has no spare results left.
  claim if quotas.notebook_size(old cells) <= byte_limit { identical(cells, old cells) }
  claim if quotas.notebook_size(cells) > byte_limit and freshness.judge(cells) returns now {
    has_no_spares(cells, now.current)
  }

  // This lets a caller join what's claimed here to what it knows of the step before.
  claim identical(cells, old cells) or freshness.judge(old cells) returns _

  var excess = quotas.notebook_bytes(cells) - byte_limit, thinned = Set<Text>()
  for drops_pinned in [false, true] {
    if excess <= 0 { break }
    judged = freshness.judge(cells)
    spec before = cells
    for at in reverse 0..cells.size {
      invariant excess == quotas.notebook_size(cells) - byte_limit
      invariant not drops_pinned
        or excess <= 0
        or every done in at..cells.size { is_bare(cells[done]) }

      if excess <= 0 { break }
      freed = drop_spares(edit cells[at], judged.current[at], excess, drops_pinned)
      if freed > 0 { thinned.add(cells[at].id) }
      excess -= freed
    }

    proof first_cells_look_the_same(
      before,
      cells,
      judged.current,
      freshness.judge(cells).current,
      cells.size,
    )
  }

  thinned
}

// Drops spare results, oldest first, until `wanted` bytes are freed. Returns the bytes freed.
fn drop_spares(edit cell: Cell, current: Size?, wanted: Int, drops_pinned: Bool) -> Int {
  proved require may_be_current(cell, current)
  claim keeps_shown(old cell, cell, current)
  claim keeps_competing_results(old cell, cell)
  claim result == quotas.cell_size(old cell) - quotas.cell_size(cell)
  claim not drops_pinned or result >= wanted or is_bare(cell)
  claim result > 0 or identical(cell, old cell)

  needed = needed_results(cell, current)
  var kept = List<SavedResult>(), freed = 0
  for at, saved in cell.results {
    invariant cell.is_deleted()
      or keeps_one(kept, cell.results[..at], shown_position(cell, current))
    invariant keeps_latest(kept, cell, at)
    invariant freed + quotas.results_size(kept) == quotas.results_size(cell.results[..at])
    invariant not drops_pinned or freed >= wanted or keeps_only_needed(kept, cell, current, at)
    invariant freed > 0 or (freed == 0 and identical(kept, cell.results[..at]))

    if freed >= wanted or needed.has(at) or (cell.is_pinned(saved) and not drops_pinned) {
      kept.push(saved)
    } else {
      freed += quotas.result_bytes(saved)
    }
  }

  if freed > 0 { cell.keep_results(kept) }
  freed
}

// The positions of the results that aren't spare: the one that the cell shows, and the latest of
// each version if several compete. A deleted cell shows none.
fn needed_results(cell: Cell, current: Size?) -> List<Size> {
  if cell.is_deleted() { return [] }
  shown = cell.shown(current) else return []
  if cell.has_conflict() { latest_of_each_version(cell) + [shown] } else { [shown] }
}

fn latest_of_each_version(cell: Cell) -> List<Size> {
  claim every at in 0..cell.results.size { result.has(at) == is_latest_of_a_version(cell, at) }

  cell.versions.filter_map(
    version => cell.results.find_last_where(saved => saved.version == version.id)
  )
}
