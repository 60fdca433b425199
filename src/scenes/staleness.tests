// Which results are current, and which cells are left to rerun.
import json
import server/scenarios
import ../changes { Change }
import ../main { with_server }
import ../results { Stamp }
import ../samples { add, move, ran, result_id, rewrite, version_id }
import ../versions { Code }
import ./helpers/chain { new_team, run_all }
import ./helpers/random_draw { plot_that_read, sample }
import ./helpers/requests { choose, send }
import ./helpers/teams { Team, count_current, team_with }

const drawing: Code = "x = d # sample()"

// The uploads of running "data", "load" and "plot", each of which reads from the one above.
fn data_runs(d: Int, stamp: Stamp = "first") -> List<Change> {
  top = ran("data", "d = {d}", stamp: stamp)
  load = ran("load", drawing, [("d", top)], stamp)
  [top, load, plot_that_read(load)]
}

// The first run of "load" is pinned. "data" is back at its first code, but has lost that run.
fn team_after_detour() -> Team {
  cells = [add("data", none, "d = 0"), add("load", "data", drawing), add("plot", "load", "= x")]
  team = team_with(cells[..] + data_runs(0))
  team.pin_as(team.ann, data_runs(0)[1])
  for d in 1..=5 {
    team.sync(team.ed, [rewrite("data", "d = {d - 1}", "d = {d}")] + data_runs(d))
  }

  team.sync(team.ed, [rewrite("data", "d = 5", "d = 0")])
  expect team.to_rerun() == ["data", "load", "plot"]
  team
}

test "a reader sees each name's source, and which results are stale" with scenarios {
  with_server(() => {
    team = new_team()
    expect team.results() == ["none", "none", "none"]
    expect send(team.ed, team.path, run_all("a = 1")).text_at("results.2.state") == "current"
    expect team.results() == ["first current", "first current", "first current"]

    team.sync(team.ann, [rewrite("a", "a = 1", "a = 2"), move("c", none)])
    expect team.results() == ["first undefined_name", "first code_changed", "first input_stale"]
    notebook = team.rea.get(team.path)
    expect notebook.json_at("cells.0.sources") == `{"b":null}`
    expect notebook.json_at("cells.2.sources") == `{"a":"a"}`
    expect notebook.text_at("cells.2.result.name") == "a"
    expect notebook.text_at("cells.2.result.output") == "ran b = a"
  })
}

test "results made offline are stale if the team has moved on, and displace nothing"
    with scenarios {
  with_server(() => {
    team = new_team()
    team.sync(team.ann, [rewrite("a", "a = 1", "a = 2")] + run_all("a = 2"))
    late = send(team.ed, team.path, run_all("a = 1"))
    reasons = List.filled_by(3, i => late.text_at("results.{i}.reason"))
    expect reasons == ["code_changed", "input_changed", "input_changed"]
    expect team.results() == ["first current", "first current", "first current"]
    expect team.rea.get(team.path).text_at("cells.2.result.id") == result_id(run_all("a = 2")[2])
  })
}

test "the results of whichever version is chosen are current, with no rerun" with scenarios {
  with_server(() => {
    team = new_team()
    team.sync(team.ann, [rewrite("a", "a = 1", "a = 2")] + run_all("a = 2"))
    team.sync(team.ed, [rewrite("a", "a = 1", "a = 3")] + run_all("a = 3"))
    expect team.results() == ["first conflict", "first input_stale", "first input_stale"]

    (keep, over) = each<(Code, Code)>(("a = 2", "a = 3"), ("a = 3", "a = 2"))
    expect choose(team.ann, team.path, "a", keep, over).status() == 204
    expect team.results() == ["first current", "first current", "first current"]
    expect team.rea.get(team.path).text_at("cells.0.result.output") == "ran {keep}"
  })
}

test "of two matching uploads, the earlier is superseded" with scenarios {
  with_server(() => {
    team = new_team()
    reply = send(team.ed, team.path, [ran("a", "a = 1"), ran("a", "a = 1", stamp: "second")])
    expect reply.text_at("results.0.state") == "superseded"
    expect reply.text_at("results.1.state") == "current"
  })
}

test "an editor gets the cells to rerun in order, and those that can't be run" with scenarios {
  with_server(() => {
    team = new_team()
    made = run_all("a = 1") + [rewrite("b", "b = a", "b = a 1"), add("d", "c", "d = missing")]
    team.sync(team.ed, made)
    plan = team.ed.get("{team.path}/rerun")
    expect plan.int_at("rerun.size") == 2
    expect plan.text_at("rerun.0.cell") == "b" and plan.text_at("rerun.1.cell") == "c"
    expect plan.text_at("rerun.0.version") == version_id("b = a 1")
    expect plan.json_at("rerun.1.sources") == `{"b":"b"}`
    expect plan.json_at("blocked") == `[{"cell":"d","reason":"undefined_name","name":"missing"}]`
    expect team.rea.get("{team.path}/rerun").status() == 403
  })
}

test "a rerun can make a pinned result match again, and the cells below should read that"
    with scenarios {
  with_server(() => {
    team = new_team()
    [a, b, c] = run_all("a = 1") else panic("there are three cells")
    team.sync(team.ann, [b])
    team.pin_as(team.ann, b)
    expect team.to_rerun() == ["a", "b", "c"]

    // This tablet takes no notice of the pin.
    expect team.rea.get(team.path).json_at("cells.1.result.pinned") == "true"
    again = ran("b", "b = a", [("a", a)], "again")
    team.sync(team.ed, [a, again, ran("c", "c = b", [("b", again)])])
    expect team.to_rerun() == ["c"]
    team.sync(team.ed, [c])
    expect team.results() == ["first current", "first current pinned=true", "first current"]
  })
}

test "the rerun list gives a pin that may match again, so one pass is enough" with scenarios {
  with_server(() => {
    team = team_after_detour()
    [top, load, plot] = data_runs(0) else panic("there are three cells")
    plan = team.ed.get("{team.path}/rerun")
    inputs = json.object().put("d", result_id(top))
    expect plan.json_at("rerun.1.pin")
      == json.object().put("id", result_id(load)).object("inputs", inputs).finish()
    expect plan.body.count(`"pin"`) == 1

    expect count_current(send(team.ed, team.path, [top, plot])) == 2
    expect team.results() == ["first current", "first current pinned=true", "first current"]
    expect team.to_rerun().is_empty()
  })
}

test "a pinned cell is rerun if its inputs or its code differ from the pin's" with scenarios {
  with_server(() => {
    team = team_after_detour()
    expect count_current(send(team.ed, team.path, data_runs(0, "new"))) == 3
    expect team.to_rerun().is_empty()

    team.sync(team.ed, [rewrite("load", drawing, "x = d 2")])
    expect team.to_rerun() == ["load", "plot"]
    expect not team.ed.get("{team.path}/rerun").body.contains(`"pin"`)
  })
}
