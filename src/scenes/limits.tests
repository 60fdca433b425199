// The limits on a notebook's size, and how spare results make room.
import json
import server/scenarios { TestClient, power_loss, start }
import ../cells { CellId }
import ../changes { Change }
import ../main { with_server }
import ../results { Stamp }
import ../samples { add, ran, result_id, rewrite, with_output }
import ../versions { Code }
import ./helpers/chain { new_team }
import ./helpers/random_draw { sample_team, sampling }
import ./helpers/requests { choose, new_notebook, send, send_from, sign_up }
import ./helpers/teams { count_current }

// Returns the path of a notebook with a cell "load" that defines x, and 30 below it that read x.
fn new_gallery(owner: TestClient) -> Text {
  path = new_notebook(owner)
  plots = List.filled_by(30, i => add("plot-{i}", "load", "= x"))
  expect send(owner, path, [add("load", none, "x = 0")] + plots).status() == 200
  path
}

// The batch of round k, which edits "load" to `x = k` and reruns everything, making 4.5 MB of
// plots.
fn edit_and_rerun(k: Int) -> List<Change> {
  load = with_output(ran("load", "x = {k}", stamp: "{k}"), 0)
  plots =
    List.filled_by(30, i => with_output(ran("plot-{i}", "= x", [("x", load)], "{k}"), 150_000))
  [rewrite("load", "x = {k - 1}", "x = {k}"), load] + plots
}

fn sync_rounds(editor: TestClient, path: Str, rounds: Int) {
  for k in 1..=rounds { expect send(editor, path, edit_and_rerun(k)).status() == 200 }
}

fn largest_run(cell: CellId, code: Code, stamp: Stamp = "first") -> Change {
  with_output(ran(cell, code, stamp: stamp), 1 << 20)
}

test "a batch that's over a quota saves nothing, and doesn't use up its number" with scenarios {
  with_server(() => {
    team = new_team()
    rivals = List.filled_by(100, i => rewrite("a", "a = 0", "a = 1 {i}"))
    expect send_from(team.ed, team.path, "tablet", 1, rivals).text_at("error")
      == "too_many_versions"
    expect team.codes()[0] == "a = 1"
    expect send_from(team.ed, team.path, "tablet", 1, copy rivals[1..]).status() == 200
  })
}

test "an output over 1 MiB refuses its batch, even if a later run supersedes it" with scenarios {
  with_server(() => {
    team = sample_team()
    edited = rewrite("load", sampling, "x = 2")
    (large, empty) = (ran("load", "x = 2"), with_output(ran("load", "x = 2", stamp: "second"), 0))
    made = [edited, with_output(large, 1_048_576), empty]
    body = json.object().put("device", "tablet").put("sequence", 1).put("changes", made).finish()

    // A Run can't hold one more byte, so that's added to its JSON.
    one_more = body.replace(`"output":"x`, `"output":"xx`)
    expect team.ed.post("{team.path}/sync", one_more).status() == 400 and team.revision() == 1
    reply = team.ed.post("{team.path}/sync", body)
    expect reply.status() == 200 and reply.text_at("results.0.state") == "superseded"
    expect reply.text_at("results.1.state") == "current"
  })
}

test "a 4.5 MB notebook can be rerun again and again" with scenarios {
  set_time_limit(120s)

  with_server(() => {
    ann = sign_up("ann")
    path = new_gallery(ann)
    for k in 1..=10 {
      expect send(ann, path, edit_and_rerun(k)).status() == 200
      expect count_current(ann.get(path)) == 31
      expect ann.get("{path}/rerun").json_at("rerun") == "[]"
    }

    before = ann.get(path).body
    power_loss()
    start([])
    expect ann.get(path).body == before
  })
}

test "while there's room, an undo makes an earlier run current again" with scenarios {
  with_server(() => {
    ann = sign_up("ann")
    path = new_gallery(ann)
    sync_rounds(ann, path, 3)
    expect send(ann, path, [rewrite("load", "x = 3", "x = 1")]).status() == 200
    notebook = ann.get(path)
    expect count_current(notebook) == 31 and notebook.body.count(`"stamp":"1"`) == 31
  })
}

test "room is made in cells that a batch doesn't name, and no more than it needs" with scenarios {
  with_server(() => {
    ann = sign_up("ann")
    path = new_gallery(ann)
    sync_rounds(ann, path, 3)
    added = List.filled_by(4, i => add("{i}", none, "a = 1"))
    uploads = List.filled_by(4, i => largest_run("{i}", "a = 1"))
    expect send(ann, path, added + uploads).status() == 200
    expect count_current(ann.get(path)) == 35

    // Seven results had to go: runs 1 and 2 of the last three plots, and run 1 of the one above.
    power_loss()
    start([])
    expect send(ann, path, [rewrite("load", "x = 3", "x = 2")]).status() == 200
    expect count_current(ann.get(path)) == 35 - 3
    expect send(ann, path, [rewrite("load", "x = 2", "x = 1")]).status() == 200
    expect count_current(ann.get(path)) == 35 - 4
  })
}

test "making room leaves each competing version its result" with scenarios {
  set_time_limit(120s)

  with_server(() => {
    ann = sign_up("ann")
    path = new_gallery(ann)
    codes: List<Code> = ["# one", "# other"]
    for code in codes {
      expect send(ann, path, [add("a", "plot-0", code), largest_run("a", code)]).status() == 200
    }

    sync_rounds(ann, path, 10)
    keep = each(0, 1)
    expect choose(ann, path, "a", codes[keep], codes[1 - keep]).status() == 204
    notebook = ann.get(path)
    expect notebook.text_at("cells.31.result.id") == result_id(largest_run("a", codes[keep]))
    expect count_current(notebook) == 32
  })
}

test "a notebook is full once the results that it shows don't fit" with scenarios {
  set_time_limit(120s)

  with_server(() => {
    ann = sign_up("ann")
    path = new_notebook(ann)
    expect send(ann, path, List.filled_by(16, i => add("{i}", none, "a = 1"))).status() == 200
    for round in 1..=2 {
      for i in 0..15 {
        expect send(ann, path, [largest_run("{i}", "a = 1", "{round}")]).status() == 200
      }
    }

    before = ann.get(path).body
    refusal = send_from(ann, path, "tablet", 1, [largest_run("15", "a = 1")])
    expect refusal.status() == 409 and refusal.text_at("error") == "notebook_full"
    expect ann.get(path).body == before
    expect send_from(ann, path, "tablet", 1, []).json_at("is_repeat") == "false"

    // A late upload is spare, so it's answered for, though there's no room to keep it.
    late = largest_run("0", "a = 0")
    reply = send(ann, path, [late])
    expect reply.text_at("results.0.id") == result_id(late)
    expect reply.text_at("results.0.state") == "stale"
    expect ann.get(path).body == before.replace(`"revision":31,`, `"revision":33,`)
  })
}
