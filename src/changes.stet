// What an editor can do offline, and how each change is merged into a notebook's list of cells.
// Changes name cells by id and never by position, so they still apply after other people's.
part proofs/changes

import json { Json }
import ./cells { Cell, CellId, have_distinct_ids }
import ./batch_progress { BatchProgress }
import ./results { Run, SavedResult }
import ./versions { Source, Version, VersionIds }

pub type Change = add(Addition) | edit(Edit) | delete(Deletion) | move(Move) | upload(Upload)

pub Change is Json {
  tag = :member("type")
  upload as "result"
}

// With no `after`, a cell goes to the top. `base` has the versions that the editor was looking at.
pub data Addition { cell: CellId, after: CellId?, source: Source } where after != some(cell)
pub data Edit { cell: CellId, base: VersionIds, source: Source }
pub data Deletion { cell: CellId, base: VersionIds }
pub data Move { cell: CellId, after: CellId? } where after != some(cell)
pub data Upload { cell: CellId, run: Run }

pub data UnknownCell { id: Text }

pub fn Change.cell_id(self) -> Text {
  match self {
    :add(Addition { cell, .. })
      | :edit(Edit { cell, .. })
      | :delete(Deletion { cell, .. })
      | :move(Move { cell, .. })
      | :upload(Upload { cell, .. }) => cell
  }
}

// Whether the change is to this cell's code or results, and not just to its place.
pub spec fn Change.alters(self, cell_id: Text) -> Bool {
  self is not :move(_) and @cell_id() == cell_id
}

// Whether the change has this version of this cell in its `base`.
pub spec fn Change.lists(self, cell_id: Text, version_id: Text) -> Bool {
  match self {
    :edit(Edit { cell, base, .. }) | :delete(Deletion { cell, base }) =>
      cell == cell_id and base.any(listed => listed == version_id)
    :add(_) | :move(_) | :upload(_) => false
  }
}

// No change may replace a version that it isn't based on.
pub spec fn Change.is_based_on(self, cell_id: Text, version_id: Text) -> Bool {
  @lists(cell_id, version_id)
    or (self is :add(_) and @cell_id() == cell_id and version_id == versions.deletion_id)
}

pub spec fn Change.writes(self, cell_id: Text, version_id: Text, author: Str) -> Bool {
  @cell_id() == cell_id and @new_version(author) is some(version) and version.id == version_id
}

// What a change should leave in its cell. These two are for claims, so `apply` doesn't use them.
pub fn Change.new_version(self, author: Str) -> Version? {
  match self {
    :add(Addition { source, .. }) | :edit(Edit { source, .. }) => versions.written(source, author)
    :delete(_) => versions.deletion(author)
    :move(_) | :upload(_) => none
  }
}

pub fn Change.new_result(self, author: Str) -> SavedResult? {
  :upload(Upload { cell, run }) = self else return none
  run.saved(cell, author)
}

// Whether the change can only be made in a notebook that has this cell.
pub spec fn Change.needs(self, cell_id: Text) -> Bool {
  match self {
    :add(Addition { after, .. }) => after is some(id) and id == cell_id
    :move(Move { cell, after }) => cell == cell_id or (after is some(id) and id == cell_id)
    :edit(Edit { cell, .. }) | :delete(Deletion { cell, .. }) | :upload(Upload { cell, .. }) =>
      cell == cell_id
  }
}

pub spec fn has_cell(cells: [Cell], id: Text) -> Bool {
  any cell in cells { cell.id == id }
}

pub spec fn has_version(cells: [Cell], cell_id: Text, id: Text) -> Bool {
  any cell in cells {
    cell.id == cell_id and any version in cell.versions { version.id == id }
  }
}

pub spec fn has_result(cells: [Cell], cell_id: Text, id: Text) -> Bool {
  any cell in cells {
    cell.id == cell_id and any saved in cell.results { saved.id == id }
  }
}

spec fn has_pin(cells: [Cell], cell_id: Text, id: Text) -> Bool {
  any cell in cells {
    cell.id == cell_id and cell.pin == id and any saved in cell.results { saved.id == id }
  }
}

// Each result that was pinned is still there, and still pinned.
pub spec fn keeps_pins(before: [Cell], after: [Cell]) -> Bool {
  opaque
  every earlier in before {
    every saved in earlier.results {
      if earlier.pin == saved.id { has_pin(after, earlier.id, saved.id) }
    }
  }
}

// Whether the cell is just below the one that `after` names, or at the top if it names none.
spec fn is_placed(cells: [Cell], id: Text, after: CellId?) -> Bool {
  any at in 0..cells.size {
    cells[at].id == id and match after {
      none => at == 0
      some(above) => at > 0 and cells[at - 1].id == above
    }
  }
}

spec fn have_same_order(before: [Cell], after: [Cell]) -> Bool {
  after.size == before.size and every at in 0..before.size { after[at].id == before[at].id }
}

// A cell that's added under an id in use stays where it is, as does one whose deletion is left to
// compete.
spec fn is_added(
  before: [Cell],
  after: [Cell],
  addition: Addition,
  progress: BatchProgress,
) -> Bool {
  if before.find_where(cell => cell.id == addition.cell) is some(at)
      and (not before[at].is_deleted()
        or progress.unseen.has((addition.cell, versions.deletion_id))) {
    have_same_order(before, after)
  } else {
    is_placed(after, addition.cell, addition.after)
  }
}

// `now` gains what the change wrote. The change shows that a version was seen by listing it,
// or by starting a deleted cell again, but only if the batch hadn't written that version.
pub spec fn is_noted(
  was: BatchProgress,
  now: BatchProgress,
  before: [Cell],
  change: Change,
  author: Str,
) -> Bool {
  every cell_id: Text {
    every id: Text {
      key = (cell_id, id)
      now.written.has(key) == (was.written.has(key) or change.writes(cell_id, id, author))
        and now.unseen.has(key)
          == (was.unseen.has(key)
            and (was.written.has(key) or not shows(before, change, cell_id, id)))
    }
  }
}

spec fn shows(cells: [Cell], change: Change, cell_id: Text, id: Text) -> Bool {
  change.is_based_on(cell_id, id)
    and (change is not :add(_)
      or (cells.find_where(cell => cell.id == cell_id) is some(at) and cells[at].is_deleted()))
}

// No cell is lost, and a version only if the change is based on it and it isn't unseen.
pub spec fn keeps_unseen(
  before: [Cell],
  after: [Cell],
  change: Change,
  now: BatchProgress,
) -> Bool {
  every earlier in before {
    any kept in after {
      kept.id == earlier.id and every version in earlier.versions {
        kept.versions.has(version)
          or (change.is_based_on(earlier.id, version.id)
            and not now.unseen.has((earlier.id, version.id)))
      }
    }
  }
}

// The rest of what an edit or a deletion was based on is gone, unless it's a choice made offline of
// a version that has since been dropped. So is a deletion that the batch made before an `add`.
pub spec fn replaces_seen(
  before: [Cell],
  after: [Cell],
  change: Change,
  author: Str,
  was: BatchProgress,
  now: BatchProgress,
) -> Bool {
  cell_id = change.cell_id()
  made = change.new_version(author) else return true
  earlier = before.first_where(cell => cell.id == cell_id) else return true
  if (change is not :add(_)
        or earlier.is_deleted()
        or was.written.has((cell_id, versions.deletion_id)))
      and (not change.is_based_on(cell_id, made.id) or earlier.has_version(made.id)) {
    any cell in after {
      cell.id == cell_id and every version in cell.versions {
        version.id == made.id
          or not change.is_based_on(cell_id, version.id)
          or now.unseen.has((cell_id, version.id))
      }
    }
  }
}

pub spec fn makes_nothing_up(before: [Cell], after: [Cell], change: Change, author: Str) -> Bool {
  every cell in after {
    every version in cell.versions {
      has_version(before, cell.id, version.id) or change.writes(cell.id, version.id, author)
    }
  }
}

// An upload changes only its cell's results, and replaces none but an earlier upload of itself.
pub spec fn is_recorded(before: [Cell], after: [Cell], cell_id: Text, saved: SavedResult) -> Bool {
  at = before.find_where(cell => cell.id == cell_id) else return false
  after.size == before.size
    and every other, cell in before { other == at or identical(after[other], cell) }
    and identical(after[at], Cell { ..before[at], results: after[at].results })
    and identical(after[at].results.last(), some(saved))
    and every earlier in before[at].results {
      earlier.id == saved.id or any kept in after[at].results { identical(kept, earlier) }
    }
}

spec fn others(cells: [Cell], id: Text) -> [Cell] { cells.filter(cell => cell.id != id) }

// `progress` is that of the batch that the change is part of.
pub fn apply(edit cells: List<Cell>, change: Change, author: Str, edit progress: BatchProgress) {
  // A change is refused only if it names a cell that the notebook never had.
  claim if fails UnknownCell { id } { change.needs(id) and not has_cell(old cells, id) }
  claim if fails { identical(cells, old cells) }

  claim if succeeds { is_noted(old progress, progress, old cells, change, author) }
  claim if succeeds { keeps_unseen(old cells, cells, change, progress) }
  claim if succeeds {
    replaces_seen(old cells, cells, change, author, old progress, progress)
  }

  claim if succeeds { makes_nothing_up(old cells, cells, change, author) }

  // Unless it follows the batch's own deletion, an `add` replaces one only if no code competes with
  // it.
  claim if change is :add(_) {
    every earlier in old cells {
      earlier.is_deleted()
        or (old progress).written.has((earlier.id, versions.deletion_id))
        or every version in earlier.versions { has_version(cells, earlier.id, version.id) }
    }
  }

  // The new version is kept, and the new result is its cell's latest.
  claim if succeeds and change.new_version(author) is some(version) {
    has_version(cells, change.cell_id(), version.id)
  }

  claim if succeeds and change.new_result(author) is some(saved) {
    any cell in cells {
      cell.id == change.cell_id() and identical(cell.results.last(), some(saved))
    }
  }

  claim every earlier in old cells {
    every saved in earlier.results { has_result(cells, earlier.id, saved.id) }
  }

  claim if succeeds and change.new_result(author) is some(saved) {
    is_recorded(old cells, cells, change.cell_id(), saved)
  }

  claim keeps_pins(old cells, cells)

  // A cell lands where it's moved or added, and no other change moves one.
  claim if succeeds {
    match change {
      :move(Move { cell, after }) =>
        is_placed(cells, cell, after) and is_permutation(cells, old cells)
      :add(addition) => is_added(old cells, cells, addition, progress)
      :edit(_) | :delete(_) | :upload(_) => have_same_order(old cells, cells)
    }
  }

  // The other cells are as they were, in the same order, and no id comes to name two.
  spec named = change.cell_id()
  claim identical(others(cells, named), others(old cells, named))
  claim every kept in cells {
    kept.id == named or any earlier in old cells { identical(kept, earlier) }
  }

  claim if have_distinct_ids(old cells) { have_distinct_ids(cells) }

  match change {
    :add(addition) => add(edit cells, addition, author, edit progress)
    :edit(edited) => {
      at = position(cells, edited.cell)
      progress.merge_edit(edit cells[at], edited.base, versions.written(edited.source, author))
    }
    :delete(deletion) => {
      at = position(cells, deletion.cell)
      progress.merge_edit(edit cells[at], deletion.base, versions.deletion(author))
    }
    :move(Move { cell, after }) => move(edit cells, position(cells, cell), gap_after(cells, after))
    :upload(Upload { cell, run }) => {
      at = position(cells, cell)
      cells[at].record(run.saved(cell, author))
    }
  }
}

fn position(cells: [Cell], id: Str) -> Size {
  claim if succeeds { result < cells.size and cells[result].id == id }

  cells.find_where(cell => cell.id == id) else fail UnknownCell { id }
}

// Gap 0 is the top, and gap n is just below the first n cells.
fn gap_after(cells: [Cell], after: CellId?) -> Size {
  if after is some(id) { position(cells, id) + 1 } else { 0 }
}

// Two editors may pick the same id for a new cell. Their versions then compete, where the first put
// it. After a deletion of the cell in the same batch, an `add` is an edit based on that deletion.
fn add(edit cells: List<Cell>, addition: Addition, author: Str, edit progress: BatchProgress) {
  claim identical(others(cells, addition.cell), others(old cells, addition.cell))
  claim if succeeds { is_added(old cells, cells, addition, progress) }
  claim if succeeds { keeps_unseen(old cells, cells, :add(addition), progress) }

  gap = gap_after(cells, addition.after)
  version = versions.written(addition.source, author)
  match cells.find_where(cell => cell.id == addition.cell) {
    none => {
      progress.written.add((addition.cell, version.id))
      cells.insert(gap, Cell { id: addition.cell, versions: [version] })
    }
    some(at) => {
      deletion: (Text, Text) = (addition.cell, versions.deletion_id)
      was_deleted = cells[at].is_deleted()
      is_undo = was_deleted or progress.written.has(deletion)
      progress.merge_edit(
        edit cells[at],
        if is_undo { [versions.deletion_id] } else { [] },
        version,
      )
      if was_deleted and not progress.unseen.has(deletion) { move(edit cells, at, gap) }
    }
  }
}

fn move(edit cells: List<Cell>, from: Size, gap: Size) {
  require from < cells.size and gap <= cells.size
  claim is_permutation(cells, old cells)
  claim identical(others(cells, (old cells)[from].id), others(old cells, (old cells)[from].id))
  claim if gap == 0 { cells[0].id == (old cells)[from].id }
  claim if 0 < gap and gap != from + 1 {
    any at in 1..cells.size {
      cells[at].id == (old cells)[from].id and cells[at - 1].id == (old cells)[gap - 1].id
    }
  }

  to = if gap > from { gap - 1 } else { gap }
  cell = cells.remove(from)
  cells.insert(to, cell)

  // The two lists are the same with the moved cell taken out.
  prove identical(cells.without(to), (old cells).without(from))
  proof others_without(old cells, from)
}
