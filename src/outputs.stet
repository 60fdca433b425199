// The route for one result's output, so that a tablet can leave big ones for later.
import error
import json { Json }
import server/http { Request, SignedIn }
import server/verbs { Verbs }
import ./access
import ./state { database }

pub fn add_routes(edit router: http.Router<Text>) {
  router.read("GET /notebooks/:id/cells/:cell/results/:result", show)
}

data OutputView is Json { output: Text }

fn show(caller: SignedIn<Text>, request: Request, id: Str, cell: Str, result: Str) -> OutputView {
  database.read(request, state => {
    viewer = access.viewer_for(state, caller, id, :see)
    kept = error.found(viewer.cell(state, cell)).results
    OutputView { output: error.found(kept.first_where(saved => saved.id == result)?.output) }
  })
}
