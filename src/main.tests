// These tests run the real server on a simulated network, disk and clock.
import server/scenarios { TestClient, anonymous, as_user }

fn with_server(scenario: fn()) { scenarios.run(main, scenario) }

fn sign_up(name: Str) -> TestClient {
  as_user(name).with_login(anonymous().post("/join", "name={name}&password={name}+password", :form))
}

test "a member can make a notebook, which needs a title" with scenarios {
  with_server(() => {
    ann = sign_up("ann")
    expect ann.post("/notebooks", `{"title":"Sales"}`).text_at("title") == "Sales"
    expect ann.post("/notebooks", `{"title":""}`).status() == 400
    expect anonymous().post("/notebooks", `{"title":"Sales"}`).status() == 401
  })
}
