import ./cells { Cell }
import ./changes { Change }
import ./samples { add, delete, move, ran, rewrite, undelete }

// Each change makes one revision.
fn revisions_after(made: [Change]) -> Revisions {
  var cells = List<Cell>(), noted = Revisions { notebook: of_new_notebook, cells: [] }
  for change in made {
    before = views.cell_views(cells)
    cells = samples.merged(cells, [change])
    noted = noted.next(before, views.cell_views(cells))
  }

  noted
}

fn two_cells_run() -> List<Change> {
  a = ran("a", "a = 1")
  [add("a", none, "a = 1"), add("b", "a", "b = a"), a, ran("b", "b = a", [("a", a)])]
}

test "an edit changes the results below it, but not their ids" {
  noted = revisions_after(two_cells_run() + [rewrite("a", "a = 1", "a = 2")])
  expect noted.notebook == NotebookRevisions { latest: 5, order: 2 }
  expect noted.cells[0] == CellRevisions { versions: 5, sources: 1, result: 5, result_id: 3 }
  expect noted.cells[1] == CellRevisions { versions: 2, sources: 2, result: 5, result_id: 4 }
}

test "a move changes the order, and the sources of the cells that it affects" {
  noted = revisions_after(two_cells_run() + [move("b", none)])
  expect noted.notebook == NotebookRevisions { latest: 5, order: 5 }
  expect noted.cells[0] == CellRevisions { versions: 2, sources: 5, result: 5, result_id: 4 }
  expect noted.cells[1] == CellRevisions { versions: 1, sources: 1, result: 3, result_id: 3 }
}

test "a cell that comes back from deletion is new in every part" {
  noted = revisions_after([add("a", none, "a = 1"), delete("a", "a = 1"), undelete("a", "a = 1")])
  expect noted.cells == [appeared_at(3)]
}

test "the order of a result's inputs is no change" {
  a = ran("a", "a b = 1")
  made = [add("a", none, "a b = 1"), a, add("c", "a", "c = a b")]
  uploads = [ran("c", "c = a b", [("a", a), ("b", a)]), ran("c", "c = a b", [("b", a), ("a", a)])]
  expect revisions_after(made[..] + uploads).cells[1].result == 4
}
