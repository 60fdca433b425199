// The route with its cell fixed, for `with_secret_cell_server` in main.tests, which says why.
pub fn add_secret_cell_route(edit router: http.Router<Text>) {
  router.read("GET /notebooks/:id/cells/secret/results/:result", show_secret)
}

fn show_secret(caller: SignedIn<Text>, request: Request, id: Str, result: Str) -> OutputView {
  show(caller, request, id, "secret", result)
}
