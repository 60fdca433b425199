// Pinning a result, and what becomes of a pin through edits, deletions and failures.
import json
import tasks
import server/scenarios { power_loss, start }
import ../changes { Change, Edit }
import ../main { with_server }
import ../samples { add, delete, move, ran, rewrite, version_id, with_output }
import ../versions
import ./helpers/random_draw { agreed_team, plot_that_read, sample, sample_team, sampling }
import ./helpers/requests { choose, long_id, pin, send, sign_up, unpin }
import ./helpers/teams { team_with }

// Only its pin keeps sample "a" after these.
fn four_more_samples() -> List<Change> { [sample("b"), sample("c"), sample("d"), sample("e")] }

test "a pinned result is marked, and a tablet is sent just that" with scenarios {
  with_server(() => {
    team = sample_team()
    team.pin_as(team.ann, sample("a"))
    expect team.results() == ["a current pinned=true", "first current"]
    expect team.revision() == 2 and team.since(1) == ["revision 2", "load: current"]
    expect team.changes("since=1").json_at("cells.0.result.pinned") == "true"
  })
}

test "running a pinned cell again changes nothing, even after a restart" with scenarios {
  with_server(() => {
    team = sample_team()
    team.pin_as(team.ann, sample("a"))
    for revision in 3..=8 {
      reply = send(team.ed, team.path, [sample("b{revision}")])
      expect reply.text_at("results.0.state") == "superseded"
      expect team.results() == ["a current pinned=true", "first current"]
      expect team.to_rerun().is_empty()
      expect team.changes("since=2").body == "\{\"revision\":{revision},\"cells\":[]}"
    }

    power_loss()
    start([])
    expect team.changes("since=2").body == `{"revision":8,"cells":[]}`
    expect team.results() == ["a current pinned=true", "first current"]
    expect team.rea.get(team.output_path("load", sample("b5"))).status() == 200
    expect pin(team.ed, team.path, "load", sample("b4")).text_at("error") == "result_gone"
  })
}

test "pinning a superseded result brings back the results that read it" with scenarios {
  with_server(() => {
    team = sample_team()
    team.sync(team.ed, [sample("b")])
    expect team.results() == ["b current", "first input_changed"] and team.to_rerun() == ["plot"]
    team.pin_as(team.ed, sample("a"))
    expect team.results() == ["a current pinned=true", "first current"]
    expect team.rea.get(team.path).text_at("cells.0.result.author") == "ann"
    expect team.to_rerun().is_empty()
    expect team.since(2) == ["revision 3", "load: current output", "plot: current"]
  })
}

test "with its pin off, a cell shows its latest matching upload" with scenarios {
  with_server(() => {
    team = sample_team()
    is_pinned_first = each(true, false)
    if is_pinned_first { team.pin_as(team.ann, sample("a")) }
    team.sync(team.ed, [sample("b")])
    if not is_pinned_first { team.pin_as(team.ann, sample("a")) }

    expect unpin(team.ed, team.path, "load").status() == 204 and team.revision() == 4
    expect team.results() == ["b current", "first input_changed"] and team.to_rerun() == ["plot"]
    expect unpin(team.ed, team.path, "load").status() == 204
    expect team.changes("since=4").body == `{"revision":5,"cells":[]}`
  })
}

test "a new pin replaces the old, and stays if its result is uploaded again" with scenarios {
  with_server(() => {
    team = sample_team()
    team.pin_as(team.ann, sample("a"))
    team.sync(team.ed, [sample("b")])
    team.pin_as(team.ed, sample("b"))
    expect team.results() == ["b current pinned=true", "first input_changed"]
    expect send(team.ann, team.path, [sample("a")]).text_at("results.0.state") == "superseded"
    expect team.results()[0] == "b current pinned=true"

    team.sync(team.ann, [sample("b"), sample("a")])
    expect team.results()[0] == "b current pinned=true"
    expect team.rea.get(team.path).text_at("cells.0.result.author") == "ann"
  })
}

test "a pin needs an editor, a known cell and one of that cell's results" with scenarios {
  with_server(() => {
    team = sample_team()
    refusals = [
      (team.rea, "load", 403),
      (sign_up("stranger"), "load", 404),
      (team.ann, "nope", 404),
    ]
    for (caller, cell, status) in refusals {
      expect pin(caller, team.path, cell, sample("a")).status() == status
      expect unpin(caller, team.path, cell).status() == status
    }

    gone = pin(team.ann, team.path, "load", plot_that_read(sample("a")))
    expect gone.status() == 409 and gone.text_at("error") == "result_gone"
    for (body, status) in [(`{}`, 400), (`{"result":null}`, 400), (`{"result":"nope"}`, 409)] {
      expect team.ann.post("{team.path}/cells/load/pin", body).status() == status
    }

    expect team.revision() == 1
  })
}

test "a pin or an unpinning adds a revision each time, unless it repeats its key" with scenarios {
  with_server(() => {
    team = sample_team()
    for _ in 0..2 { team.pin_as(team.ed, sample("a")) }
    expect team.revision() == 3
    pinner = team.ed.with_header("idempotency-key", long_id("pin"))
    unpinner = team.ed.with_header("idempotency-key", long_id("unpin"))
    for _ in 0..2 {
      team.pin_as(pinner, sample("a"))
      expect unpin(unpinner, team.path, "load").status() == 204
    }

    expect team.revision() == 5
  })
}

test "a stale pin is shown until another run matches, and comes back with an undo" with scenarios {
  with_server(() => {
    team = sample_team()
    team.sync(team.ann, [sample("b"), rewrite("load", sampling, "x = 2")])
    team.pin_as(team.ann, sample("a"))
    expect team.results() == ["a code_changed pinned=true", "first input_stale"]
    expect team.to_rerun() == ["load", "plot"]

    edited = List.filled_by(5, i => ran("load", "x = 2", stamp: "c{i}"))
    team.sync(team.ann, edited + [plot_that_read(edited[4])])
    expect team.results() == ["c4 current", "first current"] and team.to_rerun().is_empty()

    team.sync(team.ann, [rewrite("load", "x = 2", sampling), sample("b")])
    expect team.results() == ["a current pinned=true", "first current"]
  })
}

test "a pin settles no conflict, and outlasts a choice" with scenarios {
  with_server(() => {
    team = sample_team()
    expect team.conflicts_after(team.ed, [sample("b"), rewrite("load", "x = 0", "x = 2")])
      == `["load"]`
    team.pin_as(team.ann, sample("a"))
    expect team.results() == ["a conflict pinned=true", "first input_stale"]
    expect team.codes() == ["{sampling} | x = 2", "= x"]
    expect choose(team.ann, team.path, "load", sampling, "x = 2").status() == 204
    expect team.results() == ["a current pinned=true", "first current"]
  })
}

test "a deletion that's overruled loses no pinned result, whoever syncs first" with scenarios {
  with_server(() => {
    team = agreed_team()
    (deletion, edited) = (delete("load", sampling), rewrite("load", sampling, "x = 2"))
    offline = [(team.ed, deletion), (team.ann, edited)]
    first = each(0, 1)
    for (editor, change) in [offline[first], offline[1 - first]] {
      expect send(editor, team.path, [change]).status() == 200
      power_loss()
      start([])
    }

    expect team.results() == ["a conflict pinned=true", "first input_stale"]
    base: versions.VersionIds = [versions.deletion_id, version_id("x = 2")]
    team.sync(team.ann, [:edit(Edit { cell: "load", base, source: samples.source(sampling) })])
    expect team.results() == ["a current pinned=true", "first current"]
    expect team.to_rerun().is_empty()
  })
}

test "choosing a deletion blocks the cells below, and loses no pinned result" with scenarios {
  with_server(() => {
    team = agreed_team()
    team.sync(team.ann, [rewrite("load", sampling, "x = 2")])
    expect team.conflicts_after(team.ed, [delete("load", sampling)]) == `["load"]`
    expect team.to_rerun().is_empty()
    expect team.blocked()
      == `[{"cell":"load","reason":"conflict"},{"cell":"plot","reason":"input_blocked","name":"x"}]`

    choice = json.object().put("keep", "deleted").put("over", [version_id("x = 2")]).finish()
    expect team.ann.post("{team.path}/cells/load/choice", choice).status() == 204
    expect team.codes() == ["= x"]
    expect team.blocked() == `[{"cell":"plot","reason":"undefined_name","name":"x"}]`

    team.sync(team.ann, [samples.undelete("load", sampling)])
    expect team.results() == ["a current pinned=true", "first current"]
  })
}

test "a deleted cell's pinned result is hidden until the cell comes back" with scenarios {
  with_server(() => {
    team = agreed_team()
    team.sync(team.ed, [sample("b"), delete("load", sampling)])
    expect team.codes() == ["= x"] and team.results() == ["first undefined_name"]
    gone = pin(team.ann, team.path, "load", sample("a"))
    expect gone.status() == 409 and gone.text_at("error") == "result_gone"
    expect team.rea.get(team.output_path("load", sample("a"))).status() == 200
    expect team.rea.get(team.output_path("load", sample("b"))).status() == 404

    team.sync(team.ed, [each(add("load", none, sampling), samples.undelete("load", sampling))])
    expect team.results() == ["a current pinned=true", "first current"]
    expect team.since(3) == [
      "revision 4",
      "order load plot",
      "load: versions sources current output",
      "plot: sources current",
    ]
  })
}

test "a deleted cell's pinned result gives way only when a write needs the room" with scenarios {
  set_time_limit(120s)

  with_server(() => {
    agreed = with_output(sample("a"), 1_000_000)
    team = team_with([
      add("load", none, sampling),
      add("plot", "load", "= x"),
      agreed,
      plot_that_read(agreed),
    ])
    team.pin_as(team.ann, agreed)
    team.sync(team.ed, [delete("load", sampling)])
    count = each(15, 16)
    for i in 0..count {
      made = [add("{i}", "plot", "# note"), with_output(ran("{i}", "# note"), 1_000_000)]
      team.sync(team.ed, made)
    }

    team.sync(team.ed, [add("load", none, sampling)])
    back = team.changes("since={3 + count}")
    if count == 15 {
      expect back.json_at("cells.0.result.pinned") == "true"
    } else {
      expect back.json_at("cells.0.result") == "null"
    }
  })
}

test "a mistaken pin or unpinning can be put right, even after a restart" with scenarios {
  with_server(() => {
    team = agreed_team()
    team.sync(team.ed, four_more_samples())
    if each(true, false) {
      expect unpin(team.ed, team.path, "load").status() == 204
      expect team.results() == ["e current", "first input_changed"]
    } else {
      team.pin_as(team.ed, sample("e"))
      expect team.results() == ["e current pinned=true", "first input_changed"]
    }

    team.sync(team.ed, [move("load", none), add("note", "plot", "# note"), ran("note", "# note")])
    power_loss()
    start([])
    team.pin_as(team.ed, sample("a"))
    expect team.results() == ["a current pinned=true", "first current", "first current"]
    expect team.rea.get(team.path).text_at("cells.0.result.author") == "ann"
  })
}

test "a result that has lost its pin can go at its cell's next batch or choice" with scenarios {
  with_server(() => {
    team = agreed_team()
    team.sync(team.ed, four_more_samples())
    is_choice = each(false, true)
    if is_choice {
      expect team.conflicts_after(team.ed, [rewrite("load", "x = 0", "x = 2")]) == `["load"]`
    }

    expect unpin(team.ed, team.path, "load").status() == 204
    if is_choice {
      expect choose(team.ed, team.path, "load", sampling, "x = 2").status() == 204
    } else {
      team.sync(team.ed, [sample("f")])
    }

    gone = pin(team.ed, team.path, "load", sample("a"))
    expect gone.status() == 409 and gone.text_at("error") == "result_gone"
  })
}

test "unpinning a deleted cell takes its pin off, and leaves its result" with scenarios {
  with_server(() => {
    team = agreed_team()
    team.sync(team.ed, [delete("load", sampling)])
    expect unpin(team.ann, team.path, "load").status() == 204
    team.sync(team.ed, [add("load", none, sampling)])
    expect team.results() == ["a current", "first current"]
  })
}

test "a pin that races with reruns either holds, or is refused" with scenarios {
  with_server(() => {
    team = sample_team()
    statuses = simulate(only: [], () => tasks.map_index(3, i => {
      if i == 0 {
        return pin(team.ann, team.path, "load", sample("a")).status()
      }

      send(team.ed, team.path, [sample("b{i}"), sample("c{i}")]).status()
    }))

    // It takes both batches to push out a result that isn't pinned.
    if statuses[0] == 204 {
      expect team.results() == ["a current pinned=true", "first current"] and team.revision() == 4
    } else {
      expect statuses[0] == 409 and team.to_rerun() == ["plot"] and team.revision() == 3
    }
  })
}

test "whatever fails, a pin is saved with its revision or not at all" with scenarios {
  with_server(() => {
    team = sample_team()
    team.sync(team.ann, [sample("b")])
    reply = simulate(() => pin(team.ed, team.path, "load", sample("a")))
    if reply.end is :status(204) or team.revision() != 2 {
      expect team.results() == ["a current pinned=true", "first current"]
      expect team.since(2) == ["revision 3", "load: current output", "plot: current"]
    } else {
      expect team.results() == ["b current", "first input_changed"]
    }
  })
}
