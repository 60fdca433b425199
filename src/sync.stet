// The route by which a tablet sends what its editor did offline.
import error
import json { Json }
import server/http { Request, Response, SignedIn }
import server/verbs { Verbs }
import ./access
import ./cells { Cell }
import ./changes { Change, UnknownCell }
import ./state { database }

pub fn add_routes(edit router: http.Router<Text>) {
  router.with(http.Options { max_body: 8 << 20 }, group => {
    group.write("POST /notebooks/:id/sync", sync)
  })
}

type Changes = List<Change> where it.size <= 1000
data Batch is Json { changes: Changes }

data Outcome is Json { conflicts: List<Text> }

fn sync(caller: SignedIn<Text>, request: Request, id: Str, batch: Batch) -> Response {
  database.write(request, caller, (state, tx) => {
    viewer = access.writer_for(state, tx, id, :change)
    author = tx.members.get(tx.user_id) else panic("accounts are never removed")
    var cells = viewer.cells(state)
    merge(edit cells, batch.changes, author.name)
    state.save_cells(id, cells, Set.of(batch.changes.map(change => change.cell_id())))
    http.json_of(200, outcome(cells))
  })
}

fn merge(edit cells: List<Cell>, made: [Change], author: Str) {
  for at, change in made {
    changes.apply(edit cells, change, author) catch UnknownCell(_) {
      fail error.new(
        422,
        "change {at} names a cell that the notebook never had",
        code: "unknown_cell",
      )
    }
  }
}

fn outcome(cells: [Cell]) -> Outcome {
  Outcome {
    conflicts: cells.filter_map(cell => if cell.has_conflict() { some(cell.id) } else { none }),
  }
}
