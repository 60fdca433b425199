// Making, listing, sharing and deleting notebooks.
import server/scenarios { anonymous }
import ../main { with_server }
import ./helpers/requests { new_notebook, share, sign_up }

test "a member can make a notebook, which needs a title" with scenarios {
  with_server(() => {
    ann = sign_up("ann")
    expect ann.post("/notebooks", `{"title":"Sales"}`).text_at("title") == "Sales"
    expect ann.post("/notebooks", `{"title":""}`).status() == 400
    expect anonymous().post("/notebooks", `{"title":"Sales"}`).status() == 401
  })
}

test "members list their own notebooks, a page at a time" with scenarios {
  with_server(() => {
    (ann, bo) = (sign_up("ann"), sign_up("bo"))
    for title in ["One", "Two", "Three"] { _ = new_notebook(ann, title) }
    first = ann.get("/notebooks?limit=2")
    expect first.int_at("notebooks.size") == 2 and first.text_at("notebooks.0.role") == "owner"
    second = ann.get("/notebooks?limit=2&from={first.text_at("next")}")
    expect second.text_at("notebooks.0.title") == "Three" and second.json_at("next") == "null"
    expect bo.get("/notebooks").int_at("notebooks.size") == 0
  })
}

test "a page lists 50 notebooks, or any limit from 1 to 200" with scenarios {
  with_server(() => {
    cy = sign_up("cy")
    for _ in 0..51 { _ = new_notebook(cy) }
    first = cy.get("/notebooks")
    expect first.int_at("notebooks.size") == 50
    second = cy.get("/notebooks?from={first.text_at("next")}")
    expect second.int_at("notebooks.size") == 1 and second.json_at("next") == "null"
    expect cy.get("/notebooks?limit=200").int_at("notebooks.size") == 51
    for limit in [0, 201] { expect cy.get("/notebooks?limit={limit}").status() == 400 }
  })
}

test "a member owns up to 100 notebooks, and deleting one makes room" with scenarios {
  with_server(() => {
    (ann, bo) = (sign_up("ann"), sign_up("bo"))
    paths = List.filled_by(100, _ => new_notebook(ann))
    expect ann.post("/notebooks", `{"title":"More"}`).status() == 409
    expect bo.delete(paths[0]).status() == 404
    expect ann.delete(paths[0]).status() == 204
    expect ann.delete(paths[0]).status() == 404
    expect ann.post("/notebooks", `{"title":"More"}`).status() == 201
  })
}

test "only the owner shares a notebook, and stays its owner" with scenarios {
  with_server(() => {
    (ann, ed, rea) = (sign_up("ann"), sign_up("ed"), sign_up("rea"))
    path = new_notebook(ann)
    expect ed.get("{path}/members").status() == 404
    expect share(ann, path, "ed", "editor").status() == 200
    expect ed.get("/notebooks").text_at("notebooks.0.role") == "editor"
    expect ed.get("{path}/members").int_at("members.size") == 2

    expect share(ed, path, "rea", "reader").status() == 403
    expect share(rea, path, "rea", "reader").status() == 404
    expect ed.delete(path).status() == 403
    expect share(ann, path, "nobody", "reader").status() == 422
    expect share(ann, path, "ed", "owner").status() == 400
    expect share(ann, path, "ann", "reader").status() == 409
  })
}

test "a member can leave a team, or be removed by its owner" with scenarios {
  with_server(() => {
    (ann, ed, rea) = (sign_up("ann"), sign_up("ed"), sign_up("rea"))
    path = new_notebook(ann)
    ann_id = ann.get("{path}/members").text_at("members.0.id")
    ed_id = share(ann, path, "ed", "editor").text_at("id")
    rea_id = share(ann, path, "rea", "reader").text_at("id")

    expect ed.delete("{path}/members/{rea_id}").status() == 403
    expect ann.delete("{path}/members/{ann_id}").status() == 409
    expect rea.delete("{path}/members/{rea_id}").status() == 204
    expect ann.delete("{path}/members/{ed_id}").status() == 204
    expect ann.delete("{path}/members/{ed_id}").status() == 404
    for former in [ed, rea] { expect former.get("{path}/members").status() == 404 }
  })
}
