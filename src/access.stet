// Who may do what. Handlers look inside a notebook's rows only through a Viewer, and don't test the
// caller's role themselves.
import error
import server/http { SignedIn }
import server/private_rows { Private, Reader }
import server/saved_state { Tx }
import ./cells { Cell, have_distinct_ids }
import ./receipts { Receipt }
import ./revisions { CellRevisions, NotebookRevisions, Revisions }
import ./state { Heading, Role, State }
import ./views { CellView }

pub type Action = see | leave | change | manage

table may(role: Role, action: Action) -> Bool {
  _                 | :see or :leave => true
  :owner or :editor | :change        => true
  :owner            | :manage        => true
  _                 | _              => false
}

// A member of one notebook's team.
pub check Viewer { reader: Reader, pub readonly role: Role }

// Lets the caller in for a read.
pub fn viewer_for(state: State, caller: SignedIn<Text>, id: Str, action: Action) -> Viewer {
  claim if succeeds {
    result.reader.owner == id and state.role(id, caller.id) is not none
  }

  Viewer { role: permitted_role(state, caller.id, id, action), reader: private_rows.read_as(id) }
}

// Lets in whoever a change is made for, which a handler can't set.
pub fn writer_for(state: State, tx: Tx, id: Str, action: Action) -> Viewer {
  claim if succeeds {
    result.reader.owner == id and state.role(id, tx.user_id) is not none
  }

  Viewer { role: permitted_role(state, tx.user_id, id, action), reader: private_rows.read_as(id) }
}

// Someone who isn't on the team gets 404, as if the notebook didn't exist.
fn permitted_role(state: State, member_id: Str, id: Str, action: Action) -> Role {
  role = error.found(state.role(id, member_id))
  if not may(role, action) {
    fail error.forbidden("your role doesn't allow that", code: "not_allowed")
  }

  role
}

pub fn Viewer.notebook_id(self) -> Str { @reader.owner }

pub fn Viewer.open<T: Copy + Owned>(self, row: Private<T>) -> T {
  row.read(@reader) else panic("a row belongs to the notebook in its key")
}

pub fn Viewer.heading(self, state: State) -> Heading {
  @open(state.notebooks.get(@notebook_id()) else panic("a role goes when its notebook does"))
}

// Returns the notebook's cells in order, including those that were deleted.
pub fn Viewer.cells(self, state: State) -> List<Cell> {
  claim if state.is_intact(@notebook_id()) {
    state.holds(@notebook_id(), result) and have_distinct_ids(result)
  }

  order = @open(state.orders.get(@notebook_id()) else return [])
  order.cell_ids.map(id => {
    @open(state.cells.get((@notebook_id(), id)) else panic("a cell is saved along with its place"))
  })
}

pub fn Viewer.cell(self, state: State, cell_id: Str) -> Cell? {
  @open(try state.cells.get((@notebook_id(), cell_id)))
}

// `shown` is what a reader is shown of the stored cells.
pub fn Viewer.revisions(self, state: State, shown: [CellView]) -> Revisions {
  Revisions {
    notebook: @notebook_revisions(state, shown),
    cells: shown.map(cell => @cell_revisions(state, cell.id)),
  }
}

// A notebook has no row if it was last written by a build that didn't count revisions.
pub fn Viewer.notebook_revisions(self, state: State, shown: [CellView]) -> NotebookRevisions {
  @open(state.notebook_revisions.get(@notebook_id()) else return revisions.after_one_batch(shown))
}

// Nor have that notebook's cells.
fn Viewer.cell_revisions(self, state: State, cell_id: Str) -> CellRevisions {
  @open(state.cell_revisions.get((@notebook_id(), cell_id)) else return revisions.appeared_at(1))
}

pub fn Viewer.receipt(self, state: State, member_id: Str, device: Str) -> Receipt? {
  @open(try state.receipts.get((@notebook_id(), member_id, device)))
}
