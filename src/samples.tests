// Short ways to write changes, for the other tests.
import ./cells { Cell, CellId }
import ./changes { Addition, Change, Deletion, Move, Edit, Upload }
import ./batch_progress { BatchProgress }
import ./results { Digest, Run, Stamp }
import ./versions { Name, Source, VersionId }

// Code in these tests declares its own names, as in "c = a b", which defines c and reads a and b.
// Numbers and # comments aren't names, so "a = 1" and "a = 2" are two versions that read nothing.
pub fn source(code: versions.Code) -> Source {
  (left, right) = code.cut('#').0.cut('=')
  Source { code, reads: names_in(right else ""), defines: names_in(left) }
}

fn names_in(text: Str) -> List<Name> {
  text.words()
    .filter(word => word.to_int() is none)
    .map(word => Name.of(word) else panic("not a name"))
}

pub fn version_id(code: versions.Code) -> VersionId { versions.written(source(code), "").id }

pub fn add(cell: CellId, after: CellId?, code: versions.Code) -> Change {
  :add(Addition { cell, after, source: source(code) })
}

pub fn rewrite(cell: CellId, from: versions.Code, to: versions.Code) -> Change {
  :edit(Edit { cell, base: [version_id(from)], source: source(to) })
}

// An edit by someone who had two competing versions before them.
pub fn settle(cell: CellId, one: versions.Code, other: versions.Code, to: versions.Code) -> Change {
  :edit(Edit { cell, base: [version_id(one), version_id(other)], source: source(to) })
}

pub fn undelete(cell: CellId, code: versions.Code) -> Change {
  :edit(Edit { cell, base: [versions.deletion_id], source: source(code) })
}

pub fn delete(cell: CellId, seen: versions.Code) -> Change {
  :delete(Deletion { cell, base: [version_id(seen)] })
}

pub fn move(cell: CellId, after: CellId?) -> Change { :move(Move { cell, after }) }

// The upload of running `code` in `cell`. `inputs` has the upload that each name was read from.
pub fn ran(
  cell: CellId,
  code: versions.Code,
  inputs: [(Name, Change)] = [],
  stamp: Stamp = "first",
) -> Change {
  ids = Map.of(inputs, ((name, upload)) => (name, result_id(upload)))
  :upload(Upload {
    cell,
    run: Run { version: version_id(code), inputs: ids, stamp, output: "ran {code}" },
  })
}

// The same upload, with an output of `size` bytes.
pub fn with_output(change: Change, size: Size) -> Change {
  :upload(upload) = change else panic("not an upload")
  :upload(Upload { ..upload, run: Run { ..upload.run, output: "x".repeat(size) } })
}

pub fn result_id(change: Change) -> Digest {
  :upload(upload) = change else panic("not an upload")
  upload.run.id(upload.cell)
}

// Each change is a batch of its own, as if from different editors.
pub fn merged(cells: [Cell], made: [Change]) -> List<Cell> {
  var after = copy cells
  for change in made {
    var progress = BatchProgress(after, Set.of([change.cell_id()]))
    changes.apply(edit after, change, "ann", edit progress)
  }

  after
}

// Makes cells "0", "1", "2" and so on, in that order.
pub fn notebook_of(codes: [versions.Code]) -> List<Cell> {
  List.filled_by(codes.size, at => Cell {
    id: "{at}",
    versions: [versions.written(source(codes[at]), "ann")],
  })
}
