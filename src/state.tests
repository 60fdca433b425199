// These tests break each rule in `State.rules` on purpose. The routes never do, so nothing else
// would notice if a rule were weakened or removed.
import ./samples

fn add_notebook(edit state: State, id: Str, owner: Str) { state.add_notebook(id, "Sales", owner) }

fn add_revision(edit state: State) {
  notebook = NotebookRevisions { latest: 1, order: 1 }
  state.save_revisions("n", ["0"], Revisions { notebook, cells: [revisions.appeared_at(1)] })
}

// Ann owns notebook "n", which Ed edits and Rea reads.
fn team_state() -> State {
  var state = State {}
  add_notebook(edit state, "n", "ann")
  state.roles.insert(("n", "ed"), :editor)
  state.roles.insert(("n", "rea"), :reader)
  state.save_cells("n", samples.notebook_of(["a = 1", "b = a"]), Set.of(["0", "1"]))
  state
}

fn is_allowed(user_id: Str, make_edit: fn(edit State)) -> Bool {
  before = team_state()
  var after = copy before, tx = saved_state.fake_tx(user_id, Moment.epoch())
  make_edit(edit after)
  saved_state.run_rules(before, after, edit tx)
  tx.broken_rule is none
}

test "a row belongs to the notebook in its key" {
  heading = Private("other", Heading { title: "Sales" })
  expect not is_allowed("ann", state => state.notebooks.put("n", heading))
  order = Private("other", Order { cell_ids: [] })
  expect not is_allowed("ann", state => state.orders.put("n", order))
  cell = Private("other", samples.notebook_of(["a = 1"])[0])
  expect not is_allowed("ann", state => state.cells.put(("n", "0"), cell))
  of_notebook = Private("other", revisions.of_new_notebook)
  expect not is_allowed("ann", state => state.notebook_revisions.put("n", of_notebook))
  of_cell = Private("other", revisions.appeared_at(1))
  expect not is_allowed("ann", state => state.cell_revisions.put(("n", "0"), of_cell))
}

test "only its editors change a notebook's cells" {
  user = each("ann", "ed", "rea", "stranger")
  is_editor = user is "ann" | "ed"
  edited = samples.notebook_of(["a = 2", "b = a"])
  expect is_allowed(user, state => state.save_cells("n", edited, Set.of(["0"]))) == is_editor
  expect is_allowed(user, state => state.save_cells("n", edited.reversed(), Set())) == is_editor
  of_notebook = Private("n", NotebookRevisions { latest: 1, order: 0 })
  expect is_allowed(user, state => state.notebook_revisions.put("n", of_notebook)) == is_editor
  of_cell = Private("n", revisions.appeared_at(1))
  expect is_allowed(user, state => state.cell_revisions.put(("n", "0"), of_cell)) == is_editor
}

test "only its owner makes or deletes a notebook" {
  expect is_allowed("ed", state => add_notebook(edit state, "new", "ed"))
  expect not is_allowed("ed", state => add_notebook(edit state, "new", "ann"))
  expect is_allowed("ann", state => state.remove_notebook("n"))
  expect not is_allowed(each("ed", "rea", "stranger"), state => state.remove_notebook("n"))
}

test "only its owner changes a team, though anyone may leave" {
  expect is_allowed("ann", state => state.roles.put(("n", "rea"), :editor))
  expect is_allowed("rea", state => state.roles.remove(("n", "rea")))
  expect not is_allowed(each("ed", "rea"), state => state.roles.put(("n", "rea"), :editor))
  expect not is_allowed("ed", state => state.roles.remove(("n", "rea")))
  expect not is_allowed("stranger", state => state.roles.put(("n", "stranger"), :reader))
}

test "a notebook keeps its one owner" {
  expect not is_allowed("ann", state => state.roles.remove(("n", "ann")))
  expect not is_allowed("ann", state => state.roles.put(("n", "ed"), :owner))
}

test "a team has up to 500 members" {
  expect is_allowed("ann", state => for i in 3..500 { state.roles.put(("n", "{i}"), :reader) })
  expect not is_allowed("ann", state => for i in 3..501 { state.roles.put(("n", "{i}"), :reader) })
}

fn add_devices(edit state: State, count: Int) {
  for i in 0..count {
    state.receipts.put(("n", "ed", "{i}"), Private("n", Receipt { sequence: 1, digest: "" }))
  }
}

test "an editor syncs a notebook from up to 1,000 devices" {
  expect is_allowed("ed", state => add_devices(edit state, 1000))
  expect not is_allowed("ed", state => add_devices(edit state, 1001))
}

test "a deleted notebook leaves no rows, and takes no other's with it" {
  var state = team_state()
  add_notebook(edit state, "n2", "ed")
  add_devices(edit state, 1)
  add_revision(edit state)
  state.remove_notebook("n")
  expect state.notebooks.all().keys() == ["n2"] and state.roles.all().keys() == [("n2", "ed")]
  expect state.orders.size() == 0 and state.cells.size() == 0 and state.receipts.size() == 0
  expect state.notebook_revisions.all().keys() == ["n2"] and state.cell_revisions.size() == 0
}
