// How offline edits are merged, and how editors choose between competing versions.
import tasks
import server/scenarios { power_loss, start }
import ../changes { Change }
import ../main { with_server }
import ../samples { add, delete, move, ran, rewrite }
import ../versions { Code }
import ./helpers/chain { new_team, run_all }
import ./helpers/random_draw { sample_team, sampling }
import ./helpers/requests { choose, send_from }
import ./helpers/teams { Team, team_with }

// Leaves cell "a" with the versions "a = 2" and "a = 3".
fn Team.disagree(self) {
  @sync(@ann, [rewrite("a", "a = 1", "a = 2")])
  @sync(@ed, [rewrite("a", "a = 1", "a = 3")])
}

// The notebook has the cells "top" and "c", which is `n = 100`. Ann then syncs `anns`.
fn team_after(anns: List<Change>) -> Team {
  team = team_with([add("top", none, "# top"), add("c", "top", "n = 100")])
  team.sync(team.ann, anns)
  team
}

fn edit_n(from: Int, to: Int) -> Change { rewrite("c", "n = {from}", "n = {to}") }

test "offline changes are merged with the team's, and outlast a power failure" with scenarios {
  with_server(() => {
    team = new_team()
    online = [rewrite("a", "a = 1", "a = 2"), move("c", none), delete("b", "b = a")]
    expect team.conflicts_after(team.ann, online) == "[]"
    expect team.codes() == ["c = b", "a = 2"]

    offline = [
      rewrite("a", "a = 1", "a = 3"),
      rewrite("b", "b = a", "b = a 1"),
      rewrite("c", "c = b", "c = a"),
    ]
    expect team.conflicts_after(team.ed, offline) == `["a","b"]`

    power_loss()
    start([])
    expect team.codes() == ["c = a", "a = 2 | a = 3", "deleted | b = a 1"]
    expect team.rea.get(team.path).text_at("cells.1.versions.1.author") == "ed"
  })
}

test "moving cells doesn't write their results to the disk again" with scenarios {
  with_server(() => {
    team = new_team()
    team.sync(team.ed, run_all("a = 1"))
    writes = scenarios.count_writes_containing("ran c = b")
    expect writes > 0

    made = [move("c", none), rewrite("a", "a = 1", "a = 2"), move("a", "b")]
    team.sync(team.ed, made)
    expect scenarios.count_writes_containing("ran c = b") == writes

    power_loss()
    start([])
    expect team.codes() == ["c = b", "b = a", "a = 2"]
  })
}

test "a draft that an editor went past leaves a teammate's version and its result" with scenarios {
  with_server(() => {
    team = team_after([edit_n(100, 200), ran("c", "n = 200")])
    expect team.conflicts_after(team.ed, [edit_n(100, 200), edit_n(200, 300)]) == `["c"]`
    expect team.codes() == ["# top", "n = 200 | n = 300"] and team.authors(1) == ["ann", "ed"]

    expect choose(team.ed, team.path, "c", "n = 200", "n = 300").status() == 204
    expect team.results() == ["none", "first current"]
    expect team.rea.get(team.path).text_at("cells.1.result.author") == "ann"
  })
}

test "undoing a draft doesn't undo a teammate's edit" with scenarios {
  with_server(() => {
    team = team_after([edit_n(100, 200)])
    expect team.conflicts_after(team.ed, [edit_n(100, 200), edit_n(200, 100)]) == `["c"]`
    expect team.codes() == ["# top", "n = 200 | n = 100"] and team.authors(1) == ["ann", "ed"]
  })
}

test "undoing a deletion doesn't undo a teammate's, or move the cell" with scenarios {
  with_server(() => {
    team = team_after([delete("c", "n = 100")])
    undo = each(samples.undelete("c", "n = 100"), add("c", none, "n = 100"))
    expect team.conflicts_after(team.ed, [delete("c", "n = 100"), undo]) == `["c"]`
    expect team.codes() == ["# top", "deleted | n = 100"] and team.authors(1) == ["ann", "ed"]
  })
}

test "adding a cell again withdraws the batch's own deletion of it" with scenarios {
  with_server(() => {
    team = team_after([edit_n(100, 200)])
    expect team.conflicts_after(team.ed, [delete("c", "n = 100"), add("c", none, "n = 300")])
      == `["c"]`
    expect team.codes() == ["# top", "n = 200 | n = 300"] and team.authors(1) == ["ann", "ed"]
  })
}

test "a cell that's deleted and added again moves, if nobody else has changed it" with scenarios {
  with_server(() => {
    team = team_after([])
    expect team.conflicts_after(team.ed, [delete("c", "n = 100"), add("c", none, "n = 300")])
      == "[]"
    expect team.codes() == ["n = 300", "# top"]
  })
}

test "two editors who end on the same code make one version, credited to the first" with scenarios {
  with_server(() => {
    team = team_after([edit_n(100, 200)])
    expect team.conflicts_after(team.ed, [edit_n(100, 200), edit_n(200, 300), edit_n(300, 200)])
      == "[]"
    expect team.codes() == ["# top", "n = 200"] and team.authors(1) == ["ann"]
  })
}

test "a version that a batch has seen stays seen, though the batch writes it too" with scenarios {
  with_server(() => {
    team = team_after([edit_n(100, 200)])
    expect team.conflicts_after(team.ed, [edit_n(200, 300), edit_n(300, 200), edit_n(200, 400)])
      == "[]"
    expect team.codes() == ["# top", "n = 400"] and team.authors(1) == ["ed"]
  })
}

test "an editor can settle a conflict offline, and go on editing" with scenarios {
  with_server(() => {
    team = team_after([edit_n(100, 200)])
    expect team.conflicts_after(team.ed, [edit_n(100, 300)]) == `["c"]`
    choice = samples.settle("c", "n = 200", "n = 300", to: "n = 200")
    expect team.conflicts_after(team.ed, [choice, edit_n(200, 400)]) == "[]"
    expect team.codes() == ["# top", "n = 400"] and team.authors(1) == ["ed"]
  })
}

test "an offline choice of a version that has since been dropped competes" with scenarios {
  with_server(() => {
    team = sample_team()
    team.sync(team.ann, [rewrite("load", sampling, "x = 1")])
    expect team.conflicts_after(team.ed, [rewrite("load", sampling, "x = 2")]) == `["load"]`
    choice = samples.settle("load", "x = 1", "x = 2", to: "x = 1")
    team.sync(team.ann, [choice, rewrite("load", "x = 1", "x = 3")])
    expect team.conflicts_after(team.ed, [choice]) == `["load"]`
    expect team.codes()[0] == "x = 3 | x = 1" and team.authors(0) == ["ann", "ed"]
  })
}

test "a later batch's base is taken at its word" with scenarios {
  with_server(() => {
    team = team_after([edit_n(100, 200)])
    expect send_from(team.ed, team.path, "tablet", 1, [edit_n(100, 200)]).status() == 200
    expect send_from(team.ed, team.path, "tablet", 2, [edit_n(200, 300)]).status() == 200
    expect team.codes() == ["# top", "n = 300"] and team.authors(1) == ["ed"]
  })
}

test "an editor chooses between competing versions, and a reader can't" with scenarios {
  with_server(() => {
    team = new_team()
    team.disagree()
    expect choose(team.rea, team.path, "a", "a = 2", "a = 3").status() == 403
    expect choose(team.ed, team.path, "nowhere", "a = 2", "a = 3").status() == 404
    expect choose(team.ed, team.path, "a", "a = 1", "a = 3").status() == 409
    expect team.codes()[0] == "a = 2 | a = 3"
    expect choose(team.ed, team.path, "a", "a = 2", "a = 3").status() == 204
    expect team.codes()[0] == "a = 2"
  })
}

test "of two opposite choices at once, one is saved and the other is refused" with scenarios {
  with_server(() => {
    team = new_team()
    team.disagree()
    codes: List<Code> = ["a = 2", "a = 3"]
    statuses = simulate(only: [], () => tasks.map_index(2, i => {
      choose(team.ed, team.path, "a", codes[i], codes[1 - i]).status()
    }))

    expect statuses.sorted() == [204, 409]
    expect team.codes()[0] == codes[if statuses[0] == 204 { 0 } else { 1 }]
  })
}
