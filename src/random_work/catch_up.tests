// Catching up agrees with the model in copies.tests, after any batches, choices and pins.
import json
import sim
import ../batches
import ../catching_up
import ../cells { Cell }
import ../copies
import ../saving
import ../state { State }
import ../views
import ./helpers/stored { ann, change_a_pin, stored_cells }
import ./helpers/tablets { Step, editors, world_after }

// Each revision is compared with all those before it, so a long history is slow.
type FewSteps = List<Step> where it.size <= 40

// Adds the stored notebook to its history, and catches up from each revision in that.
fn expect_catching_up(state: State, edit history: List<copies.Shown>) {
  shown = views.cell_views(stored_cells(state))
  history.push(copies.read_cells(json.encode(shown)))
  expect state.notebook_revisions.size() <= 1 and state.cell_revisions.size() <= state.cells.size()
  noted = ann(state).revisions(state, shown)
  for since in 0..history.size {
    max_output = sim.one_of<Int?>([none, 0, 5, 8])
    reply = json.encode(catching_up.update(shown, noted, since, max_output))
    copies.expect_catches_up(history, since, max_output, reply)
  }
}

test "a tablet catches up from every revision, as in the model" (steps: FewSteps, is_old: Bool) {
  set_time_limit(120s)

  var state = State.new(), history: List<copies.Shown> = [[]]
  synced = world_after(steps).batches

  // Earlier builds stored the same cells, and no revisions.
  old_count = if is_old { Sim.below(synced.size) } else { 0 }
  if is_old {
    var cells = List<Cell>()
    for batch in synced[..old_count] { batches.merge(edit cells, batch, "ann") }
    state.roles.insert(("n", "ann"), :owner)
    state.save_cells("n", cells, Set.of(cells.map(cell => cell.id)))
    expect_catching_up(state, edit history)
  } else {
    state.add_notebook("n", "Sales", "ann")
  }

  viewer = ann(state)
  for batch in synced[old_count..] {
    cells = saving.save_batch(edit state, viewer, batch, sim.one_of(editors))
    expect_catching_up(state, edit history)

    if cells.first_where(cell => cell.has_conflict()) is some(cell) and Sim.below(2) == 0 {
      ids = cell.versions.map(version => version.id)
      saving.save_choice(edit state, viewer, cell.id, sim.one_of(ids), ids)
      expect_catching_up(state, edit history)
    }

    if Sim.below(3) == 0 {
      change_a_pin(edit state)
      expect_catching_up(state, edit history)
    }
  }
}
