// What an editor can do offline, and how each change is merged into a notebook's list of cells.
// Changes name cells by id and never by position, so they still apply after other people's.
part proofs/changes

import json { Json }
import ./cells { Cell, CellId, have_distinct_ids }
import ./history { History }
import ./results { Run, SavedResult }
import ./versions { Source, Version, VersionIds }

pub type Change = add(Addition) | revise(Revision) | delete(Deletion) | move(Move) | upload(Upload)

pub Change is Json {
  tag = :member("type")
  revise as "edit"
  upload as "result"
}

// With no `after`, a cell goes to the top. `base` has the versions that the editor was looking at.
pub data Addition { cell: CellId, after: CellId?, source: Source } where after != some(cell)
pub data Revision { cell: CellId, base: VersionIds, source: Source }
pub data Deletion { cell: CellId, base: VersionIds }
pub data Move { cell: CellId, after: CellId? } where after != some(cell)
pub data Upload { cell: CellId, run: Run }

pub data UnknownCell { id: Text }

pub fn Change.cell_id(self) -> Text {
  match self {
    :add(Addition { cell, .. })
      | :revise(Revision { cell, .. })
      | :delete(Deletion { cell, .. })
      | :move(Move { cell, .. })
      | :upload(Upload { cell, .. }) => cell
  }
}

// Whether the change is to this cell's code or results, and not just to its place.
pub spec fn Change.alters(self, cell_id: Text) -> Bool {
  self is not :move(_) and @cell_id() == cell_id
}

// Whether the change has this version of this cell in its `base`.
pub spec fn Change.lists(self, cell_id: Text, version_id: Text) -> Bool {
  match self {
    :revise(Revision { cell, base, .. }) | :delete(Deletion { cell, base }) =>
      cell == cell_id and base.any(listed => listed == version_id)
    :add(_) | :move(_) | :upload(_) => false
  }
}

// No change may replace a version that it isn't based on.
pub spec fn Change.is_based_on(self, cell_id: Text, version_id: Text) -> Bool {
  @lists(cell_id, version_id)
    or (self is :add(_) and @cell_id() == cell_id and version_id == versions.deletion_id)
}

pub spec fn Change.writes(self, cell_id: Text, version_id: Text, author: Str) -> Bool {
  @cell_id() == cell_id and @new_version(author) is some(version) and version.id == version_id
}

// What a change should leave in its cell. These two are for claims, so `apply` doesn't use them.
pub fn Change.new_version(self, author: Str) -> Version? {
  match self {
    :add(Addition { source, .. }) | :revise(Revision { source, .. }) =>
      versions.written(source, author)
    :delete(_) => versions.deletion(author)
    :move(_) | :upload(_) => none
  }
}

pub fn Change.new_result(self, author: Str) -> SavedResult? {
  :upload(Upload { cell, run }) = self else return none
  run.saved(cell, author)
}

// Whether the change can only be made in a notebook that has this cell.
pub spec fn Change.needs(self, cell_id: Text) -> Bool {
  match self {
    :add(Addition { after, .. }) => after is some(id) and id == cell_id
    :move(Move { cell, after }) => cell == cell_id or (after is some(id) and id == cell_id)
    :revise(Revision { cell, .. })
      | :delete(Deletion { cell, .. })
      | :upload(Upload { cell, .. }) => cell == cell_id
  }
}

pub spec fn has_cell(cells: [Cell], id: Text) -> Bool {
  any cell in cells { cell.id == id }
}

pub spec fn has_version(cells: [Cell], cell_id: Text, id: Text) -> Bool {
  any cell in cells {
    cell.id == cell_id and any version in cell.versions { version.id == id }
  }
}

pub spec fn has_result(cells: [Cell], cell_id: Text, id: Text) -> Bool {
  any cell in cells {
    cell.id == cell_id and any saved in cell.results { saved.id == id }
  }
}

// Whether the cell is just below the one that `after` names, or at the top if it names none.
spec fn is_placed(cells: [Cell], id: Text, after: CellId?) -> Bool {
  any at in 0..cells.size {
    cells[at].id == id and match after {
      none => at == 0
      some(above) => at > 0 and cells[at - 1].id == above
    }
  }
}

spec fn have_same_order(before: [Cell], after: [Cell]) -> Bool {
  after.size == before.size and every at in 0..before.size { after[at].id == before[at].id }
}

// A cell that's added under an id in use stays where it is.
spec fn is_added(before: [Cell], after: [Cell], addition: Addition) -> Bool {
  if before.find_where(cell => cell.id == addition.cell) is some(at)
      and not before[at].is_deleted() {
    have_same_order(before, after)
  } else {
    is_placed(after, addition.cell, addition.after)
  }
}

spec fn others(cells: [Cell], id: Text) -> [Cell] { cells.filter(cell => cell.id != id) }

// `history` is that of the batch that the change is part of.
pub fn apply(edit cells: List<Cell>, change: Change, author: Str, edit history: History) {
  // A change is refused only if it names a cell that the notebook never had.
  claim if fails UnknownCell { id } { change.needs(id) and not has_cell(old cells, id) }
  claim if fails { identical(cells, old cells) }

  // No cell is lost, and nor is any version that the change's author hadn't seen.
  claim every earlier in old cells {
    any kept in cells {
      kept.id == earlier.id and every version in earlier.versions {
        kept.versions.has(version) or change.is_based_on(earlier.id, version.id)
      }
    }
  }

  // An `add` replaces a deletion only if no code competes with it.
  claim if change is :add(_) {
    every earlier in old cells {
      earlier.is_deleted()
        or every version in earlier.versions { has_version(cells, earlier.id, version.id) }
    }
  }

  // What an edit or a deletion was based on is gone, unless it's a choice made offline.
  claim if succeeds
      and change is :revise(_) | :delete(_)
      and change.new_version(author) is some(made)
      and not change.is_based_on(change.cell_id(), made.id) {
    any cell in cells {
      cell.id == change.cell_id()
        and every version in cell.versions { not change.is_based_on(cell.id, version.id) }
    }
  }

  // The new version is kept, and the new result is its cell's latest.
  claim if succeeds and change.new_version(author) is some(version) {
    has_version(cells, change.cell_id(), version.id)
  }

  claim if succeeds and change.new_result(author) is some(saved) {
    any cell in cells {
      cell.id == change.cell_id() and identical(cell.results.last(), some(saved))
    }
  }

  claim every earlier in old cells {
    every saved in earlier.results { has_result(cells, earlier.id, saved.id) }
  }

  // A cell lands where it's moved or added, and no other change moves one.
  claim if succeeds {
    match change {
      :move(Move { cell, after }) =>
        is_placed(cells, cell, after) and is_permutation(cells, old cells)
      :add(addition) => is_added(old cells, cells, addition)
      :revise(_) | :delete(_) | :upload(_) => have_same_order(old cells, cells)
    }
  }

  // The other cells are as they were, in the same order, and no id comes to name two.
  spec named = change.cell_id()
  claim identical(others(cells, named), others(old cells, named))
  claim every kept in cells {
    kept.id == named or any earlier in old cells { identical(kept, earlier) }
  }

  claim if have_distinct_ids(old cells) { have_distinct_ids(cells) }

  match change {
    :add(addition) => add(edit cells, addition, author, edit history)
    :revise(revision) => {
      at = position(cells, revision.cell)
      history.revise(edit cells[at], revision.base, versions.written(revision.source, author))
    }
    :delete(deletion) => {
      at = position(cells, deletion.cell)
      history.revise(edit cells[at], deletion.base, versions.deletion(author))
    }
    :move(Move { cell, after }) => move(edit cells, position(cells, cell), gap_after(cells, after))
    :upload(Upload { cell, run }) => {
      at = position(cells, cell)
      cells[at].record(run.saved(cell, author))
    }
  }
}

fn position(cells: [Cell], id: Str) -> Size {
  claim if succeeds { result < cells.size and cells[result].id == id }

  cells.find_where(cell => cell.id == id) else fail UnknownCell { id }
}

// Gap 0 is the top, and gap n is just below the first n cells.
fn gap_after(cells: [Cell], after: CellId?) -> Size {
  if after is some(id) { position(cells, id) + 1 } else { 0 }
}

// Two editors may pick the same id for a new cell. Their versions then compete, where the first put
// it. After a deletion of the cell in the same batch, an `add` is an edit based on that deletion.
fn add(edit cells: List<Cell>, addition: Addition, author: Str, edit history: History) {
  claim identical(others(cells, addition.cell), others(old cells, addition.cell))
  claim if succeeds { is_added(old cells, cells, addition) }

  gap = gap_after(cells, addition.after)
  version = versions.written(addition.source, author)
  match cells.find_where(cell => cell.id == addition.cell) {
    none => {
      history.written.add((addition.cell, version.id))
      cells.insert(gap, Cell { id: addition.cell, versions: [version] })
    }
    some(at) => {
      was_deleted = cells[at].is_deleted()
      is_undo = was_deleted or history.written.has((addition.cell, versions.deletion_id))
      history.revise(edit cells[at], if is_undo { [versions.deletion_id] } else { [] }, version)
      if was_deleted and not cells[at].has_conflict() { move(edit cells, at, gap) }
    }
  }
}

fn move(edit cells: List<Cell>, from: Size, gap: Size) {
  require from < cells.size and gap <= cells.size
  claim is_permutation(cells, old cells)
  claim identical(others(cells, (old cells)[from].id), others(old cells, (old cells)[from].id))
  claim if gap == 0 { cells[0].id == (old cells)[from].id }
  claim if 0 < gap and gap != from + 1 {
    any at in 1..cells.size {
      cells[at].id == (old cells)[from].id and cells[at - 1].id == (old cells)[gap - 1].id
    }
  }

  to = if gap > from { gap - 1 } else { gap }
  cell = cells.remove(from)
  cells.insert(to, cell)

  // The two lists are the same with the moved cell taken out.
  prove identical(cells.without(to), (old cells).without(from))
  proof others_without(old cells, from)
}
