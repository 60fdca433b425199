// Runs the server on a simulated network, disk and clock, for the tests in scenes/.
import server/scenarios

pub fn with_server(scenario: fn()) { scenarios.run(main, scenario) }

// The server for `two_worlds`, which tries every combination of a scene's words in each route's
// path. The route for an output has three inputs, which would take over 200,000 requests, and a
// test can't make that many. So here that route's cell is always "secret".
pub fn with_secret_cell_server(scenario: fn()) {
  scenarios.run(() => {
    serve_secret_cell() catch _ { return 1 }
    0
  }, scenario)
}

fn serve_secret_cell() {
  with saved_state.Store = database.open() {
    http.serve(
      "127.0.0.1",
      8090,
      http.Config {},
      sign_in,
      http.coded_errors,
      add_secret_cell_routes,
      store: database.upkeep(),
    )
  }
}

fn add_secret_cell_routes(edit router: http.Router<Text>) {
  accounts.add_routes(edit router)
  notebooks.add_routes(edit router)
  outputs.add_secret_cell_route(edit router)
  team.add_routes(edit router)
  sync.add_routes(edit router)
  router.health("/healthz", () => true)
}

fn served_routes() -> List<Text> {
  scenarios.served_routes().map(((method, path)) => "{method} {path}")
}

test "the server for `two_worlds` has every route that the real one has" with scenarios {
  var real = List<Text>()
  with_server(() => real = served_routes())
  expect real.has("GET /notebooks/:id/cells/:cell/results/:result")
  with_secret_cell_server(() => {
    expect served_routes().map(route => route.replace("/secret/", "/:cell/")).sorted()
      == real.sorted()
  })
}
