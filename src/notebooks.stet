// The routes that make, list, show and delete notebooks.
import json { Json }
import server/http { Created, Reply, Request, Response, SignedIn }
import server/private_rows { Private }
import server/verbs { Verbs }
import ./state { database, Heading, Title }

pub fn add_routes(edit router: http.Router<Text>) { router.write("POST /notebooks", create) }

data NewNotebook is Json { title: Title }
data Summary is Json { id: Text, title: Text }

fn create(caller: SignedIn<Text>, request: Request, new: NewNotebook) -> Response {
  database.write(request, caller, (state, tx) => {
    id = tx.new_id()
    state.notebooks.insert(id, Private(id, Heading { title: new.title }))
    Created(Summary { id, title: new.title }).respond()
  })
}
