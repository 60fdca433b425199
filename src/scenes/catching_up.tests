// Revisions, what a tablet is sent when it catches up, and the outputs that it leaves for later.
import json
import tasks
import server/scenarios { power_loss, start }
import ../changes { Change, Upload }
import ../copies
import ../main { with_server }
import ../results { Run }
import ../samples { add, delete, move, ran, result_id, rewrite, version_id, with_output }
import ../versions { Name }
import ./helpers/chain { edit_from_tablet, new_team, run_all }
import ./helpers/random_draw { plot_that_read }
import ./helpers/requests { choose, long_id, new_notebook, send, send_from, share, sign_up }
import ./helpers/teams { Team, outline, team_with }

fn load_run() -> Change {
  :upload(upload) = ran("load", "x = 1") else panic("not an upload")
  :upload(Upload { ..upload, run: Run { ..upload.run, output: "é" } })
}

fn plot_of_size(size: Size) -> Change { with_output(plot_that_read(load_run()), size) }

fn report_batch() -> List<Change> {
  cells = [add("load", none, "x = 1"), add("plot", "load", "= x"), add("note", "plot", "# note")]
  cells + [load_run(), plot_of_size(150_000)]
}

// The notebook has "load", which defines x, "plot", which reads it, and "note", which has no
// result.
fn report_team() -> Team { team_with(report_batch()) }

fn Team.shown(self) -> copies.Shown { copies.read_cells(@rea.get(@path).json_at("cells")) }

test "each batch or choice that's saved adds a revision, and nothing else does" with scenarios {
  with_server(() => {
    team = new_team()
    expect team.ann.get(new_notebook(team.ann)).int_at("revision") == 0
    expect team.revision() == 1
    for _ in 0..2 {
      expect send_from(team.ed, team.path, "tablet", 1, []).status() == 200
    }

    expect team.revision() == 2
    expect choose(team.ed, team.path, "a", "a = 1", "a = 2").status() == 204
    expect team.revision() == 3

    expect choose(team.ed, team.path, "a", "a = 2", "a = 1").status() == 409
    expect send(team.ed, team.path, [move("nowhere", none)]).status() == 422
    expect send_from(team.ed, team.path, "tablet", 3, []).status() == 409
    expect share(team.ann, team.path, "ed", "reader").status() == 200
    power_loss()
    start([])
    expect team.revision() == 3
  })
}

test "a choice that's sent again adds a revision, unless it repeats its key" with scenarios {
  with_server(() => {
    team = new_team()
    for _ in 0..2 {
      expect choose(team.ed, team.path, "a", "a = 1", "a = 2").status() == 204
    }

    expect team.revision() == 3
    keyed = team.ed.with_header("idempotency-key", long_id("choice"))
    for _ in 0..2 {
      expect choose(keyed, team.path, "a", "a = 1", "a = 2").status() == 204
    }

    expect team.revision() == 4
  })
}

test "catching up from 0 gives everything, and from the latest revision nothing" with scenarios {
  with_server(() => {
    team = report_team()
    expect team.since(0) == [
      "revision 1",
      "order load plot note",
      "load: versions sources current output",
      "plot: versions sources current output",
      "note: versions sources null",
    ]

    expect team.changes("since=0").json_at("cells") == team.rea.get(team.path).json_at("cells")
    expect team.changes("since=1").body == `{"revision":1,"cells":[]}`
  })
}

test "repeats, refusals and new members leave nothing to catch up on" with scenarios {
  with_server(() => {
    (ann, rea) = (sign_up("ann"), sign_up("rea"))
    path = new_notebook(ann)
    for _ in 0..2 {
      expect send_from(ann, path, "tablet", 1, report_batch()).status() == 200
    }

    refused = [rewrite("load", "x = 1", "x = 2"), move("nowhere", none)]
    expect send(ann, path, refused).text_at("error") == "unknown_cell"
    expect share(ann, path, "rea", "reader").status() == 200
    expect rea.get("{path}/changes?since=1").body == `{"revision":1,"cells":[]}`
    expect send(ann, path, []).status() == 200
    expect rea.get("{path}/changes?since=1").body == `{"revision":2,"cells":[]}`
  })
}

test "catching up needs a place on the team, and a revision that there has been" with scenarios {
  with_server(() => {
    (team, stranger) = (report_team(), sign_up("stranger"))
    for query in ["since=2", "since={"9".repeat(30)}"] {
      refusal = team.changes(query)
      expect refusal.status() == 409 and refusal.text_at("error") == "unknown_revision"
    }

    for query in ["", "since=", "since=-1", "since=x", "since=0.5"] {
      expect team.changes(query).status() == 400
    }

    for query in ["since=1", "since=3", "since=x"] {
      expect stranger.get("{team.path}/changes?{query}").status() == 404
    }
  })
}

test "a result that goes stale, or is current again, is sent without its output" with scenarios {
  with_server(() => {
    team = report_team()
    team.sync(team.ann, [rewrite("load", "x = 1", "x = 2")])
    expect team.since(1)
      == ["revision 2", "load: versions stale code_changed", "plot: stale input_stale x"]
    expect team.changes("since=1").body.size < 2000

    team.sync(team.ann, [rewrite("load", "x = 2", "x = 1")])
    for since in [1, 2] {
      expect team.since(since) == ["revision 3", "load: versions current", "plot: current"]
    }
  })
}

test "a run that's uploaded again with its inputs reordered is no change" with scenarios {
  with_server(() => {
    inputs: List<(Name, Change)> = [("b", load_run()), ("a", load_run())]
    team = team_with([add("note", none, "# note"), ran("note", "# note", inputs)])
    first = team.since(0)
    team.sync(team.ann, [ran("note", "# note", inputs.reversed())])
    expect team.changes("since=1").body == `{"revision":2,"cells":[]}`
    expect first[2] == "note: versions sources stale wrong_inputs a output"
  })
}

test "after a move, a tablet is sent the order, and any sources that changed" with scenarios {
  with_server(() => {
    team = report_team()
    team.sync(team.ann, [move("plot", none), move("plot", "load")])
    expect team.changes("since=1").body == `{"revision":2,"cells":[]}`
    team.sync(team.ann, [move("note", none)])
    expect team.since(2) == ["revision 3", "order note load plot"]
    team.sync(team.ann, [move("plot", none)])
    expect team.since(3)
      == ["revision 4", "order plot note load", "plot: sources stale undefined_name x"]
    expect team.changes("since=3").json_at("cells.0.sources") == `{"x":null}`
  })
}

test "a deleted cell leaves the order, and is sent whole if it comes back" with scenarios {
  with_server(() => {
    team = report_team()
    team.sync(team.ann, [delete("load", "x = 1")])
    expect team.since(1)
      == ["revision 2", "order plot note", "plot: sources stale undefined_name x"]

    expect team.conflicts_after(team.ed, [rewrite("load", "x = 1", "x = 3")]) == `["load"]`
    expect team.changes("since=2").int_at("cells.0.versions.size") == 2
    for since in [1, 2] {
      expect team.since(since) == [
        "revision 3",
        "order load plot note",
        "load: versions sources null",
        "plot: sources stale input_stale x",
      ]
    }

    choice = json.object().put("keep", version_id("x = 3")).put("over", ["deleted"]).finish()
    expect team.ann.post("{team.path}/cells/load/choice", choice).status() == 204
    expect team.since(3) == ["revision 4", "load: versions"]
  })
}

test "once every cell is deleted, the order is sent empty" with scenarios {
  with_server(() => {
    team = team_with([add("a", none, "a = 1")])
    team.sync(team.ann, [delete("a", "a = 1")])
    expect team.changes("since={each(0, 1)}").body == `{"revision":2,"order":[],"cells":[]}`
  })
}

test "a result that's shown again after another is sent with its output" with scenarios {
  with_server(() => {
    team = report_team()
    load = ran("load", "x = 2")
    team.sync(team.ann, [rewrite("load", "x = 1", "x = 2"), load, plot_that_read(load)])
    team.sync(team.ann, [rewrite("load", "x = 2", "x = 1")])
    reply = team.changes("since=2")
    expect outline(reply) == ["revision 3", "load: versions current output", "plot: current output"]
    expect reply.text_at("cells.0.result.output") == "é"
    expect reply.text_at("cells.1.result.id") == result_id(plot_of_size(150_000))
    expect team.changes("since=1").body == reply.body

    power_loss()
    start([])
    for since in [1, 2] { expect team.changes("since={since}").body == reply.body }
  })
}

test "an output that's over max_output is replaced by its size in bytes" with scenarios {
  with_server(() => {
    team = report_team()
    team.sync(team.ann, [plot_of_size(200_000)])
    for limit in ["", "&max_output=200000", "&max_output={"9".repeat(30)}"] {
      reply = team.changes("since=1{limit}")
      expect outline(reply) == ["revision 2", "plot: current output"]
      expect reply.text_at("cells.0.result.output").size == 200_000
    }

    deferred = team.changes("since=1&max_output=199999")
    expect outline(deferred) == ["revision 2", "plot: current output_bytes"]
    expect deferred.int_at("cells.0.result.output_bytes") == 200_000
    expect team.changes("since=0&max_output=1").int_at("cells.0.result.output_bytes") == 2

    expect team.conflicts_after(team.ed, [plot_of_size(200_000)]) == "[]"
    credited = team.changes("since=2&max_output=0")
    expect outline(credited) == ["revision 3", "plot: current"]
    expect credited.text_at("cells.0.result.author") == "ed"

    for limit in ["", "-1", "x", "0.5"] {
      expect team.changes("since=1&max_output={limit}").status() == 400
    }
  })
}

test "the team can fetch the output of any result that a cell keeps, shown or not" with scenarios {
  with_server(() => {
    (team, stranger) = (report_team(), sign_up("stranger"))
    team.sync(team.ann, [plot_of_size(200_000)])
    for size in [150_000, 200_000] {
      path = team.output_path("plot", plot_of_size(size))
      expect team.rea.get(path).body == json.object().put("output", "x".repeat(size)).finish()
      expect stranger.get(path).status() == 404
      for cell in ["load", "nowhere", "x".repeat(3900)] {
        expect team.rea.get(team.output_path(cell, plot_of_size(size))).status() == 404
      }
    }

    team.sync(team.ann, [delete("plot", "= x")])
    for size in [150_000, 200_000] {
      expect team.rea.get(team.output_path("plot", plot_of_size(size))).status() == 404
    }
  })
}

test "the output of a result that has been dropped is gone" with scenarios {
  with_server(() => {
    team = report_team()
    team.sync(team.ann, List.filled_by(4, size => plot_of_size(size)))
    expect team.rea.get(team.output_path("plot", plot_of_size(150_000))).status() == 404
    expect team.rea.get(team.output_path("plot", plot_of_size(0))).body == `{"output":""}`
  })
}

test "tablets that sync and catch up at once each get one revision's notebook" with scenarios {
  with_server(() => {
    team = new_team()
    replies = simulate(only: [], () => tasks.map_index(3, i => {
      expect edit_from_tablet(team, i).status() == 200
      team.changes("since=1")
    }))

    // Each batch has added one competing version, and one revision.
    expect team.revision() == 4
    for i, reply in replies {
      expect reply.int_at("cells.0.versions.size") == reply.int_at("revision") - 1
      expect reply.int_at("cells.size") == 1 and reply.contains("a = {i} 1")
    }
  })
}

test "whatever fails, a batch is saved with its revision, and a tablet catches up" with scenarios {
  with_server(() => {
    team = new_team()
    var history: List<copies.Shown> = [[], team.shown()]
    team.sync(team.ann, run_all("a = 1"))
    history.push(team.shown())

    _ = simulate(() => edit_from_tablet(team, 0))
    if team.codes()[0] != "a = 1" { history.push(team.shown()) }
    for since in 0..history.size {
      copies.expect_catches_up(history, since, none, team.changes("since={since}").body)
    }
  })
}
