// The routes that make, list, show and delete notebooks.
import error
import json { Json }
import server/http { Created, Reply, Request, Response, SignedIn }
import server/verbs { Verbs }
import ./access
import ./catching_up
import ./state { database, Role, Title }
import ./views { CellView, PlanView }

pub fn add_routes(edit router: http.Router<Text>) {
  router.write("POST /notebooks", create)
  router.read("GET /notebooks", list)
  router.read("GET /notebooks/:id", show)
  router.read("GET /notebooks/:id/changes", show_changes)
  router.read("GET /notebooks/:id/rerun", show_plan)
  router.write("DELETE /notebooks/:id", delete)
}

data NewNotebook is Json { title: Title }
data Summary is Json { id: Text, title: Text, role: Role }

fn create(caller: SignedIn<Text>, request: Request, new: NewNotebook) -> Response {
  database.write(request, caller, (state, tx) => {
    id = tx.new_id()
    state.add_notebook(id, new.title, tx.user_id)
    Created(Summary { id, title: new.title, role: :owner }).respond()
  })
}

type PageSize = Int where 1 <= it <= 200
data WantedPage is http.Query { from: Text = "", limit: PageSize = 50 }

data SummaryPage { notebooks: List<Summary>, next: Text? }
SummaryPage is Json { writes_null = true }

fn list(caller: SignedIn<Text>, request: Request, wanted: WantedPage) -> SummaryPage {
  database.read(request, state => {
    roles = state.roles.all_with_key(it => it.member, caller.id)
    page = roles.page(wanted.from, wanted.limit, ((id, _), role) => {
      viewer = access.viewer_for(state, caller, id, :see)
      Summary { id, title: viewer.heading(state).title, role }
    })

    SummaryPage { notebooks: page.items, next: page.next }
  })
}

data NotebookView is Json {
  id: Text,
  title: Text,
  role: Role,
  revision: Int,
  cells: List<CellView>,
}

// The JSON can be large, so it's written inside the read, where other requests get their turns.
fn show(caller: SignedIn<Text>, request: Request, id: Str) -> Response {
  database.read(request, state => {
    viewer = access.viewer_for(state, caller, id, :see)
    cells = views.cell_views(viewer.cells(state))
    http.json_of(200, NotebookView {
      id,
      title: viewer.heading(state).title,
      role: viewer.role,
      revision: viewer.notebook_revisions(state, cells).latest,
      cells,
    })
  })
}

type WholeNumber = Text
  where not it.is_empty() and it.bytes.all(byte => byte.is_digit()),
    "must be a whole number from 0 up"

// A number that's too large for an Int is beyond every revision and size, as the largest Int is.
fn value_of(number: WholeNumber) -> Int { number.to_int() else Int.max_value() }

data WantedChanges { since: WholeNumber, max_output: WholeNumber? }
WantedChanges is http.Query { null_is_none = false }

fn show_changes(
  caller: SignedIn<Text>,
  request: Request,
  id: Str,
  query: http.Later<WantedChanges>,
) -> Response {
  database.read(request, state => {
    viewer = access.viewer_for(state, caller, id, :see)
    wanted = query.read()
    since = value_of(wanted.since)
    shown = views.cell_views(viewer.cells(state))
    noted = viewer.revisions(state, shown)
    if since > noted.notebook.latest {
      fail error.conflict(
        "the notebook is at revision {noted.notebook.latest}",
        code: "unknown_revision",
      )
    }

    http.json_of(200, catching_up.update(shown, noted, since, wanted.max_output.map(value_of)))
  })
}

fn show_plan(caller: SignedIn<Text>, request: Request, id: Str) -> PlanView {
  database.read(request, state => {
    viewer = access.viewer_for(state, caller, id, :change)
    views.plan_view(viewer.cells(state))
  })
}

fn delete(caller: SignedIn<Text>, request: Request, id: Str) -> Response {
  database.write(request, caller, (state, tx) => {
    _ = access.writer_for(state, tx, id, :manage)
    state.remove_notebook(id)
    http.empty(204)
  })
}
