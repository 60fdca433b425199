// No reply tells an outsider anything of a notebook, even if they guess its ids.
import server/scenarios { TestClient, anonymous }
import server/two_worlds
import ../changes { Change }
import ../main { with_secret_cell_server }
import ../samples { add, delete, move, ran, result_id, rewrite }
import ./helpers/chain { new_team }
import ./helpers/requests { choose, new_notebook, pin, send_from, share, sign_up, unpin }

fn secret_run() -> Change { ran("secret", "s = 42") }

fn secret_work() -> List<Change> { [add("secret", none, "s = 42"), secret_run()] }

// An outsider has guessed the secret cell's id, its code and its result. They cite those in each
// input of a sync, a choice and a pin, to the secret's notebook and to one of their own.
fn cite_secret(outsider: TestClient, secret_path: Str) {
  guesses = [
    add("mine", none, "m = s"),
    add("next", "secret", "n = 1"),
    move("mine", "secret"),
    move("secret", none),
    rewrite("secret", "s = 42", "s = 0"),
    delete("secret", "s = 42"),
    secret_run(),
    ran("mine", "s = 42"),
    ran("mine", "m = s", [("s", secret_run())]),
    rewrite("mine", "s = 42", "m = 1"),
    delete("mine", "s = 42"),
    add("secret", none, "s = 42"),
  ]

  for path in [Text(secret_path), new_notebook(outsider)] {
    for at, guess in guesses {
      // The team's device has the first of these names too.
      _ = send_from(outsider, path, "tablet {at}", 1, [guess])
      for cell in ["mine", "secret"] {
        _ = choose(outsider, path, cell, "s = 42", "s = 0")
        _ = unpin(outsider, path, cell)
        _ = pin(outsider, path, cell, secret_run())
      }

      for page in [
        "",
        "/rerun",
        "/changes?since=0",
        "/changes?since=2",
        "/cells/secret/results/{result_id(secret_run())}",
      ] {
        _ = outsider.get("{path}{page}")
      }
    }
  }
}

test "an outsider can't tell that a notebook exists" with scenarios {
  set_time_limit(120s)

  two_worlds.run(with_secret_cell_server, worlds => {
    (ann, bo) = (sign_up("ann"), sign_up("bo"))
    notebook = worlds.secretly(owner: ann, outsiders: [bo, anonymous()], () => {
      path = new_notebook(ann)
      expect send_from(ann, path, "tablet 0", 1, secret_work()).status() == 200
      ann.get(path)
    })

    cite_secret(bo, "/notebooks/{notebook.text_at("id")}")
  })
}

test "a former editor can't tell what the team has done since" with scenarios {
  set_time_limit(120s)

  two_worlds.run(with_secret_cell_server, worlds => {
    team = new_team()
    ed_id = share(team.ann, team.path, "ed", "editor").text_at("id")
    expect team.ann.delete("{team.path}/members/{ed_id}").status() == 204
    _ = worlds.secretly(owner: team.ann, outsiders: [team.ed], () => {
      send_from(team.ann, team.path, "tablet 0", 1, secret_work())
    })

    cite_secret(team.ed, team.path)
  })
}
