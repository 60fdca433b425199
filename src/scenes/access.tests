// These tests try every route, including any that is added later.
import server/access_test { Customer }
import server/request_search
import server/scenarios
import ../main { with_server }
import ../samples { add, delete, move, ran, result_id, rewrite }
import ./helpers/requests { choose, long_id, new_notebook, pin, send_from, share, sign_up, unpin }

// One team, which has used every route. Its texts have its name in them, so that a leak shows.
fn set_up_team(name: Str) -> Customer {
  (owner, editor) = (sign_up(name), sign_up("{name}-editor"))
  (reader, spare) = (sign_up("{name}-reader"), sign_up("{name}-spare"))
  path = new_notebook(owner, "{name}'s sales")
  expect share(owner, path, "{name}-editor", "editor").status() == 200
  expect share(owner, path, "{name}-reader", "reader").status() == 200
  spare_id = share(owner, path, "{name}-spare", "editor").text_at("id")

  // The access test copies these requests. It takes a long word of hex for an id, and varies each
  // text that has the team's name. So a copy comes from a new device, and isn't out of sequence.
  (top, a, b) = (long_id("{name} top"), long_id("{name} a"), long_id("{name} b"))

  // It also makes up changes, and finds an id for their `after` only if a cell has that word in it.
  opening = [add(top, none, "after = 1"), add(long_id("{name} end"), top, "= after")]
  expect send_from(owner, path, "{name}'s phone", 1, opening).status() == 200

  (first, second, third) = ("a = 1 # by {name}", "a = 2 # by {name}", "a = 3 # by {name}")
  made = [
    add(a, top, first),
    add(b, a, "b = a"),
    ran(a, first),
    ran(b, "b = a", [("a", ran(a, first))]),
    rewrite(a, first, second),
    rewrite(a, first, third),
    move(top, b),
    delete(b, "b = a"),
  ]

  expect send_from(owner, path, "{name}'s laptop", 1, made).status() == 200
  expect choose(editor, path, a, second, third).status() == 204
  expect unpin(editor, path, a).status() == 204
  expect pin(editor, path, a, ran(a, first)).status() == 204
  for page in ["changes?since=0", "cells/{a}/results/{result_id(ran(a, first))}"] {
    expect reader.get("{path}/{page}").status() == 200
  }

  Customer {
    people: [owner, editor, reader],
    refused: [
      (reader, "POST /notebooks/:id/*"),
      (reader, "GET /notebooks/:id/rerun"),
      (reader, "DELETE /notebooks/:id"),
      (reader, "DELETE /notebooks/:id/cells/:cell/pin"),
      (editor, "POST /notebooks/:id/members"),
      (editor, "DELETE /notebooks/:id"),
    ],
    leavers: [(spare, owner.new_request("DELETE", "{path}/members/{spare_id}", ""))],
  }
}

test "each route keeps teams apart, and keeps each role to its own" with scenarios {
  set_time_limit(5m)

  access_test.run(with_server, set_up_team, [
    // An owner may share a notebook with any account, by its name.
    :shared_input("POST /notebooks/:id/members", "name"),

    // A tablet picks its own ids for cells, so `add` takes one that another notebook has too.
    :shared_input("POST /notebooks/:id/sync", "cell"),
  ])
}

test "no sequence of requests breaks a rule" (seed: request_search.Seed) with scenarios {
  request_search.run(with_server, seed, set_up_team)
}
