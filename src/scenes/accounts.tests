// Signing up, logging in and logging out.
import sim
import server/scenarios { TestClient, anonymous, as_user }
import ../main { with_server }
import ./helpers/requests { enter, new_notebook, share, sign_up }

fn count_signed_in(sessions: [TestClient]) -> Int {
  statuses = sessions.map(session => session.get("/notebooks").status())
  expect statuses.all(status => status is 200 | 401)
  statuses.count(status => status == 200)
}

type FewTexts = List<Text> where it.size <= 5

test "a name with an @ is refused, and makes no account" with scenarios {
  with_server(() => {
    for name in ["bo@example.com", "bo@", "@bo", "Bo @ Lab", "bo@{"x".repeat(300)}"] {
      refusal = enter("/join", name)
      expect refusal.status() == 400 and refusal.text_at("error") == "bad_name"
      expect refusal.text_at("message").has('@') and enter("/login", name).status() == 401
    }

    by_form = anonymous().post("/join", "name=bo%40lab&password=a+long+password", :form)
    expect by_form.text_at("error") == "bad_name"

    ann = sign_up("ann")
    expect enter("/join", "bo").status() == 200
    expect share(ann, new_notebook(ann), "bo", "editor").status() == 200
  })
}

test "anyone who can sign up can be added to a team" (words: FewTexts) with scenarios {
  with_server(() => {
    ann = sign_up("ann")
    path = new_notebook(ann)
    for word in words {
      pieces: List<Text> = [word, "bo", "É", "e\u{301}", " ", ".", "@", "＠", "+", "/", "lab.org"]
      name = List.filled_by(1 + Sim.below(4), _ => sim.one_of(pieces)).join("")
      if enter("/join", name).status() == 200 {
        expect share(ann, path, name, "editor").status() == 200
      }
    }
  })
}

test "an account has up to 20 sessions, and logging out ends just one" with scenarios {
  with_server(() => {
    earlier = List.filled_by(20, i => {
      as_user("bo").with_login(enter(if i == 0 { "/join" } else { "/login" }, "bo"))
    })

    expect count_signed_in(earlier) == 20
    latest = as_user("bo").with_login(enter("/login", "bo"))
    expect count_signed_in([latest]) == 1 and count_signed_in(earlier) == 19
    expect latest.post("/logout", "").status() == 204
    expect count_signed_in([latest]) == 0 and count_signed_in(earlier) == 19
  })
}
