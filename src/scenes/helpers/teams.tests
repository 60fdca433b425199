// A team with a notebook: what its members do, and what they are then shown.
import json
import server/scenarios { Reply, TestClient }
import ../../changes { Change }
import ../../samples { result_id }
import ./requests { new_notebook, pin, send, share, sign_up }

// Ann owns the notebook at `path`, Ed edits it and Rea reads it.
pub data Team { ann: TestClient, ed: TestClient, rea: TestClient, path: Text }

pub fn team_with(cells: List<Change>) -> Team {
  (ann, ed, rea) = (sign_up("ann"), sign_up("ed"), sign_up("rea"))
  path = new_notebook(ann)
  expect share(ann, path, "ed", "editor").status() == 200
  expect share(ann, path, "rea", "reader").status() == 200
  expect send(ann, path, cells).status() == 200
  Team { ann, ed, rea, path }
}

pub fn Team.sync(self, editor: TestClient, made: List<Change>) {
  expect send(editor, @path, made).status() == 200
}

// Syncs a batch, and returns the reply's `conflicts`.
pub fn Team.conflicts_after(self, editor: TestClient, made: List<Change>) -> Text {
  reply = send(editor, @path, made)
  expect reply.status() == 200
  reply.json_at("conflicts")
}

pub fn Team.pin_as(self, editor: TestClient, upload: Change) {
  expect pin(editor, @path, upload.cell_id(), upload).status() == 204
}

// Returns each cell's code, with "|" between competing versions.
pub fn Team.codes(self) -> List<Text> {
  notebook = @rea.get(@path)
  List.filled_by(notebook.int_at("cells.size"), cell => {
    List
      .filled_by(notebook.int_at("cells.{cell}.versions.size"), version => {
        source = "cells.{cell}.versions.{version}.source"
        if notebook.json_at(source) == "null" {
          "deleted"
        } else {
          notebook.text_at("{source}.code")
        }
      })
      .join(" | ")
  })
}

// Returns who is credited with each version of the cell at this position.
pub fn Team.authors(self, cell: Int) -> List<Text> {
  (notebook, listed) = (@rea.get(@path), "cells.{cell}.versions")
  List.filled_by(notebook.int_at("{listed}.size"), at => notebook.text_at("{listed}.{at}.author"))
}

// Returns each cell's result as its stamp, its state or else why it's stale, and any `pinned`. It's
// "none" if the cell has no result.
pub fn Team.results(self) -> List<Text> {
  body = json.parse(@rea.get(@path).body)
  body.at("cells").items().map(cell => {
    shown = cell.get("result") else panic("a cell with no result has a null")
    if not shown.has_value() { return Text("none") }
    state = shown.at("state").text()
    verdict = if state == "stale" { shown.at("reason").text() } else { state }
    expect (shown.get("reason") is not none) == (state == "stale")
    mark = if shown.get("pinned") is none { "" } else { " pinned={shown.at("pinned").bool()}" }
    "{shown.at("stamp").text()} {verdict}{mark}"
  })
}

pub fn count_current(notebook: Reply) -> Int { notebook.body.count(`"state":"current"`) }

pub fn Team.to_rerun(self) -> List<Text> {
  plan = @ed.get("{@path}/rerun")
  List.filled_by(plan.int_at("rerun.size"), at => plan.text_at("rerun.{at}.cell"))
}

pub fn Team.blocked(self) -> Text { @ed.get("{@path}/rerun").json_at("blocked") }

pub fn Team.revision(self) -> Int { @rea.get(@path).int_at("revision") }

pub fn Team.changes(self, query: Str) -> Reply { @rea.get("{@path}/changes?{query}") }

// Returns a line for a reply's revision, one for any order, and one for each entry, with its parts.
pub fn outline(reply: Reply) -> List<Text> {
  body = json.parse(reply.body)
  var lines: List<Text> = ["revision {body.at("revision").int()}"]
  if body.root().get("order") is not none {
    lines.push("order {body.at("order").decode<List<Text>>().join(" ")}")
  }

  for entry in body.at("cells").items() {
    var words: List<Text> = ["{entry.at("id").text()}:"]
    for name in ["versions", "sources"] {
      if entry.get(name) is not none { words.push(name) }
    }

    shown = entry.at("result")
    if entry.get("result") is not none and not shown.has_value() { words.push("null") }
    for name in ["state", "reason", "name"] { words.push(shown.at(name).as_text() else continue) }
    for name in ["output", "output_bytes"] {
      if shown.get(name) is not none { words.push(name) }
    }

    lines.push(words.join(" "))
  }

  lines
}

pub fn Team.since(self, revision: Int) -> List<Text> { outline(@changes("since={revision}")) }

pub fn Team.output_path(self, cell: Str, upload: Change) -> Text {
  "{@path}/cells/{cell}/results/{result_id(upload)}"
}
