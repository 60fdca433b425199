// The routes that say who may edit or read a notebook.
import error
import json { Json }
import server/http { Request, Response, SignedIn }
import server/verbs { Verbs }
import ./access
import ./state { database, Role }

pub fn add_routes(edit router: http.Router<Text>) {
  router.read("GET /notebooks/:id/members", list)
  router.write("POST /notebooks/:id/members", share)
  router.write("DELETE /notebooks/:id/members/:member", remove)
}

data Teammate is Json { id: Text, name: Text, role: Role }
data Team is Json { members: List<Teammate> }

fn list(caller: SignedIn<Text>, request: Request, id: Str) -> Team {
  roles = database.read(request, state => {
    viewer = access.viewer_for(state, caller, id, :see)
    state.roles.all().under(viewer.notebook_id()).to_list()
  })

  // Accounts are read second, so that they include everyone who had a role.
  accounts = database.members()
  members = roles.map((((_, member_id), role)) => {
    account = accounts.get(member_id) else panic("accounts are never removed")
    Teammate { id: member_id, name: account.name, role }
  })

  Team { members }
}

type SharedRole = editor | reader
data Share is Json { name: Text, role: SharedRole }

// Adds someone to the team, or changes their role.
fn share(caller: SignedIn<Text>, request: Request, id: Str, wanted: Share) -> Response {
  role: Role = match wanted.role {
    :editor => :editor
    :reader => :reader
  }

  database.write(request, caller, (state, tx) => {
    _ = access.writer_for(state, tx, id, :manage)
    account = tx.members.by_name(wanted.name)
      else fail error.new(422, "nobody has that name", code: "unknown_member")

    if state.role(id, account.id) == :owner { fail owner_stays() }
    state.roles.put((id, account.id), role)
    http.json_of(200, Teammate { id: account.id, name: account.name, role })
  })
}

// The owner may remove anyone else, and anyone else may leave.
fn remove(caller: SignedIn<Text>, request: Request, id: Str, member: Str) -> Response {
  database.write(request, caller, (state, tx) => {
    _ = access.writer_for(state, tx, id, if member == tx.user_id { :leave } else { :manage })
    if error.found(state.role(id, member)) is :owner { fail owner_stays() }
    state.roles.remove((id, member))
    tx.withhold_stored_responses(member)
    http.empty(204)
  })
}

fn owner_stays() -> error.Error {
  error.conflict("the owner's role can't be changed", code: "owner_stays")
}
