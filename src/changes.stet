// What an editor can do offline, and how each change is merged into a notebook's list of cells.
// Changes name cells by id and never by position, so they still apply after other people's.
import json { Json }
import ./cells { Cell, CellId }
import ./results { Run }
import ./versions { Source, Version, VersionIds }

pub type Change = add(Addition) | revise(Revision) | delete(Deletion) | move(Move) | upload(Upload)

pub Change is Json {
  tag = :member("type")
  revise as "edit"
  upload as "result"
}

// With no `after`, a cell goes to the top. `base` has the versions that the editor was looking at.
pub data Addition { cell: CellId, after: CellId?, source: Source } where after != some(cell)
pub data Revision { cell: CellId, base: VersionIds, source: Source }
pub data Deletion { cell: CellId, base: VersionIds }
pub data Move { cell: CellId, after: CellId? } where after != some(cell)
pub data Upload { cell: CellId, run: Run }

pub data UnknownCell { id: Text }

pub fn Change.cell_id(self) -> Text {
  match self {
    :add(Addition { cell, .. })
      | :revise(Revision { cell, .. })
      | :delete(Deletion { cell, .. })
      | :move(Move { cell, .. })
      | :upload(Upload { cell, .. }) => cell
  }
}

// Whether the change was made by someone who had this version of this cell before them.
spec fn Change.replaces(self, cell_id: Text, version: Version) -> Bool {
  match self {
    :revise(Revision { cell, base, .. }) | :delete(Deletion { cell, base }) =>
      cell == cell_id and base.any(seen => seen == version.id)
    :add(Addition { cell, .. }) => cell == cell_id and version.id == versions.deletion_id
    :move(_) | :upload(_) => false
  }
}

pub fn apply(edit cells: List<Cell>, change: Change, author: Str) {
  // No cell is lost, and nor is any version that the change's author hadn't seen.
  claim every earlier in old cells {
    any kept in cells {
      kept.id == earlier.id and every version in earlier.versions {
        kept.versions.has(version) or change.replaces(earlier.id, version)
      }
    }
  }

  match change {
    :add(addition) => add(edit cells, addition, author)
    :revise(revision) => {
      at = position(cells, revision.cell)
      cells[at].revise(revision.base, versions.written(revision.source, author))
    }
    :delete(deletion) => {
      at = position(cells, deletion.cell)
      cells[at].revise(deletion.base, versions.deletion(author))
    }
    :move(Move { cell, after }) => move(edit cells, position(cells, cell), gap_after(cells, after))
    :upload(Upload { cell, run }) => {
      at = position(cells, cell)
      cells[at].record(run.saved(cell, author))
    }
  }
}

fn position(cells: [Cell], id: Str) -> Size {
  claim if succeeds { result < cells.size and cells[result].id == id }

  cells.find_where(cell => cell.id == id) else fail UnknownCell { id }
}

// Gap 0 is the top, and gap n is just below the first n cells.
fn gap_after(cells: [Cell], after: CellId?) -> Size {
  if after is some(id) { position(cells, id) + 1 } else { 0 }
}

// Two editors may pick the same id for a new cell. Their versions then compete, where the first put
// it.
fn add(edit cells: List<Cell>, addition: Addition, author: Str) {
  gap = gap_after(cells, addition.after)
  version = versions.written(addition.source, author)
  match cells.find_where(cell => cell.id == addition.cell) {
    none => cells.insert(gap, Cell { id: addition.cell, versions: [version] })
    some(at) if cells[at].is_deleted() => {
      cells[at].revise([versions.deletion_id], version)
      move(edit cells, at, gap)
    }
    some(at) => cells[at].revise([], version)
  }
}

fn move(edit cells: List<Cell>, from: Size, gap: Size) {
  require from < cells.size and gap <= cells.size
  claim is_permutation(cells, old cells)

  cell = cells.remove(from)
  cells.insert(if gap > from { gap - 1 } else { gap }, cell)
}
