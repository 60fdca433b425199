// A batch is saved whole or not at all, and only once.
import tasks
import server/scenarios { day, wait }
import ../changes { Change, Edit }
import ../main { with_server }
import ../samples { delete, move, ran, rewrite, version_id }
import ../versions { Name, Source }
import ./helpers/chain { edit_from_tablet, new_team, run_all }
import ./helpers/random_draw { sample_team, sampling }
import ./helpers/requests { send, send_from, share, sign_up }

test "a batch with a bad change, or from a reader, saves nothing" with scenarios {
  with_server(() => {
    team = new_team()
    edited = rewrite("a", "a = 1", "a = 2")
    refusal = send(team.ed, team.path, [edited, move("nowhere", none)])
    expect refusal.status() == 422 and refusal.contains("change 1 ")
    expect send(team.rea, team.path, [edited]).status() == 403
    expect send(sign_up("stranger"), team.path, [edited]).status() == 404
    expect team.codes() == ["a = 1", "b = a", "c = b"]
  })
}

test "a batch out of sequence is refused, and each editor's devices count apart" with scenarios {
  with_server(() => {
    team = new_team()
    (first, second) = (rewrite("a", "a = 1", "a = 2"), rewrite("a", "a = 2", "a = 3"))
    expect send_from(team.ed, team.path, "tablet", 2, [second]).status() == 409
    expect send_from(team.ed, team.path, "tablet", 1, [first]).status() == 200
    reused = send_from(team.ed, team.path, "tablet", 1, [second])
    expect reused.status() == 409 and reused.contains("number 2")
    expect send_from(team.ed, team.path, "tablet", 2, [second]).status() == 200
    expect send_from(team.ed, team.path, "tablet", 1, [first]).status() == 409
    expect send_from(team.ann, team.path, "tablet", 1, []).status() == 200
    expect team.codes() == ["a = 3", "b = a", "c = b"]
  })
}

test "a batch that's sent again weeks later doesn't undo what came between" with scenarios {
  with_server(() => {
    team = new_team()
    batch = [rewrite("a", "a = 1", "a = 2"), move("c", none)]
    expect send_from(team.ed, team.path, "tablet", 1, batch).json_at("is_repeat") == "false"
    team.sync(team.ann, [rewrite("a", "a = 2", "a = 3"), move("c", "b")])
    wait(14 * day)
    expect send_from(team.ed, team.path, "tablet", 1, batch).json_at("is_repeat") == "true"
    expect team.codes() == ["a = 3", "b = a", "c = b"]
  })
}

test "a retry is known, though the tablet wrote a run's inputs in another order" with scenarios {
  with_server(() => {
    team = new_team()
    inputs: List<(Name, Change)> = [("a", run_all("a = 1")[0]), ("b", run_all("a = 1")[1])]
    first = send_from(team.ed, team.path, "tablet", 1, [ran("c", "c = a b", inputs)])
    expect first.json_at("is_repeat") == "false"
    retry = send_from(team.ed, team.path, "tablet", 1, [ran("c", "c = a b", inputs.reversed())])
    expect retry.status() == 200 and retry.json_at("is_repeat") == "true"
    other = send_from(team.ed, team.path, "tablet", 1, [ran("c", "c = a b", inputs[1..])])
    expect other.status() == 409
  })
}

test "a retry has to keep each list in the same order" with scenarios {
  with_server(() => {
    team = new_team()
    source = samples.source("c d = a b")
    sent = Edit { cell: "c", base: [version_id("c = b"), version_id("c = 1")], source }
    expect send_from(team.ed, team.path, "tablet", 1, [:edit(sent)]).status() == 200

    reordered = [
      Edit { ..sent, base: sent.base.reversed() },
      Edit { ..sent, source: Source { ..source, reads: source.reads.reversed() } },
      Edit { ..sent, source: Source { ..source, defines: source.defines.reversed() } },
    ]

    for edited in reordered {
      retry = send_from(team.ed, team.path, "tablet", 1, [:edit(edited)])
      expect retry.status() == 409 and retry.text_at("error") == "out_of_sequence"
    }
  })
}

test "a retry calls an upload superseded if it matches, but has been dropped" with scenarios {
  with_server(() => {
    team = new_team()
    batch = [ran("a", "a = 1")]
    expect send_from(team.ed, team.path, "tablet", 1, batch).text_at("results.0.state") == "current"
    for change in [delete("a", "a = 1"), samples.undelete("a", "a = 1")] {
      team.sync(team.ann, [change])
    }

    retry = send_from(team.ed, team.path, "tablet", 1, batch)
    expect retry.text_at("results.0.state") == "superseded" and team.results()[0] == "none"
  })
}

test "a device's receipt outlasts its editor's role, but lets nobody in" with scenarios {
  with_server(() => {
    team = sample_team()
    batch = [rewrite("load", sampling, "x = 2")]
    expect send_from(team.ed, team.path, "tablet", 1, batch).status() == 200

    ed_id = share(team.ann, team.path, "ed", "reader").text_at("id")
    refusal = send_from(team.ed, team.path, "tablet", 1, batch)
    expect refusal.status() == 403 and refusal.text_at("error") == "not_allowed"
    expect team.ann.delete("{team.path}/members/{ed_id}").status() == 204
    expect send_from(team.ed, team.path, "tablet", 1, batch).status() == 404

    expect share(team.ann, team.path, "ed", "editor").status() == 200
    retry = send_from(team.ed, team.path, "tablet", 1, batch)
    expect retry.status() == 200 and retry.json_at("is_repeat") == "true" and team.revision() == 2
    next = send_from(team.ed, team.path, "tablet", 2, [rewrite("load", "x = 2", "x = 3")])
    expect next.status() == 200 and team.codes()[0] == "x = 3" and team.revision() == 3
  })
}

test "when several tablets sync at once, each one's edit is kept once" with scenarios {
  with_server(() => {
    team = new_team()
    replies = simulate(only: [], () => tasks.map_index(4, i => edit_from_tablet(team, i % 3)))
    expect replies.count(reply => reply.json_at("is_repeat") == "true") == 1
    expect team.codes()[0].split_text(" | ").list().sorted() == ["a = 0 1", "a = 1 1", "a = 2 1"]
  })
}

test "whatever fails, a batch is saved whole or not at all, and a retry saves it once"
    with scenarios {
  with_server(() => {
    team = new_team()
    replies = simulate(() => tasks.map_index(2, i => edit_from_tablet(team, i)))
    saved = team.codes()[0]
    for i, reply in replies {
      is_saved = saved.contains("a = {i} 1")
      if reply.end is :status(200) { expect is_saved }
      expect not saved.contains("a = {i} 0")
      expect edit_from_tablet(team, i).json_at("is_repeat") == "{is_saved}"
    }

    expect team.codes()[0].split_text(" | ").list().sorted() == ["a = 0 1", "a = 1 1"]
  })
}
