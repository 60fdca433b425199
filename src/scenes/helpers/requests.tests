// The requests that scenes make.
import json
import server/scenarios { Reply, TestClient, anonymous, as_user }
import ../../cells { CellId }
import ../../changes { Change }
import ../../samples { result_id, version_id }
import ../../versions { Code }

pub fn sign_up(name: Str) -> TestClient {
  as_user(name).with_login(anonymous().post("/join", "name={name}&password={name}+password", :form))
}

pub fn enter(route: Str, name: Str) -> Reply {
  anonymous()
    .post(route, json.object().put("name", name).put("password", "a long password").finish())
}

// Returns the new notebook's path.
pub fn new_notebook(owner: TestClient, title: Str = "Sales") -> Text {
  id = owner.post("/notebooks", json.object().put("title", title).finish()).text_at("id")
  "/notebooks/{id}"
}

pub fn share(owner: TestClient, path: Str, name: Str, role: Str) -> Reply {
  owner.post("{path}/members", json.object().put("name", name).put("role", role).finish())
}

pub fn send_from(
  editor: TestClient,
  path: Str,
  device: Str,
  sequence: Int,
  made: List<Change>,
) -> Reply {
  batch = json.object().put("device", device).put("sequence", sequence).put("changes", made)
  editor.post("{path}/sync", batch.finish())
}

// Sends the first batch of a new device.
pub fn send(editor: TestClient, path: Str, made: List<Change>) -> Reply {
  send_from(editor, path, "device {Random.below(1 << 40)}", 1, made)
}

pub fn choose(editor: TestClient, path: Str, cell: Str, keep: Code, over: Code) -> Reply {
  choice = json.object().put("keep", version_id(keep)).put("over", [version_id(over)])
  editor.post("{path}/cells/{cell}/choice", choice.finish())
}

pub fn pin(editor: TestClient, path: Str, cell: Str, upload: Change) -> Reply {
  editor.post("{path}/cells/{cell}/pin", json.object().put("result", result_id(upload)).finish())
}

pub fn unpin(editor: TestClient, path: Str, cell: Str) -> Reply {
  editor.delete("{path}/cells/{cell}/pin")
}

pub fn long_id(seed: Str) -> CellId { versions.digest(seed) }
