// Ann and Ed both change a cell that holds `n = 100`, and neither sees the other's work. These
// tests know nothing of how a batch is merged, and only say what the two should find afterwards.
import ./samples { add, delete, notebook_of, rewrite, undelete }
import ./versions { Code }

// A draft is some code, or none for a deletion.
const drafts: List<Code?> = ["n = 100", "n = 200", "n = 300", none]

// The batch of an editor who went through these drafts in turn.
fn batch_through(path: [Code?], undoes_by_add: Bool = false) -> List<Change> {
  var made = List<Change>(), last = drafts[0]
  for draft in path {
    match (last, draft) {
      (some(from), some(to)) => made.push(rewrite("0", from, to))
      (some(from), none) => made.push(delete("0", from))
      (none, some(to)) if undoes_by_add => made.push(add("0", none, to))
      (none, some(to)) => made.push(undelete("0", to))
      (none, none) => {}
    }

    last = draft
  }

  made
}

fn credits(cell: Cell) -> List<(Code?, Text)> {
  cell.versions.map(version => (version.source?.code, version.author))
}

test "whatever drafts an editor went past, just the two versions that they ended on are left" {
  anns = each(drafts[1..])
  path = [each(drafts), each(drafts), each(drafts), each(drafts)]
  eds = path[3]

  var cells = notebook_of(["n = 100"])
  merge(edit cells, batch_through([anns]), "ann")
  merge(edit cells, batch_through(path, undoes_by_add: each(false, true)), "ed")
  expect credits(cells[0])
    == if anns == eds { [(anns, "ann")] } else { [(anns, "ann"), (eds, "ed")] }
}
