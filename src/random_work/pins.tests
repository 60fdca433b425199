// Which writes keep a pin, and which results can have one.
import error
import sim
import ../cells { Cell }
import ../samples
import ../saving
import ../state { State }
import ./helpers/stored { ann, change_a_pin, stored_cells }
import ./helpers/tablets { Step, world_after }

fn pinned_ids(cells: [Cell]) -> Set<Text> {
  Set.of(cells.filter_map(cell => cell.results.first_where(saved => cell.pin == saved.id)?.id))
}

test "while there's room, no batch or choice loses a pin or its result" (steps: List<Step>) {
  var state = State.new()
  state.add_notebook("n", "Sales", "ann")
  viewer = ann(state)
  for batch in world_after(steps).batches {
    pinned = pinned_ids(stored_cells(state))
    for cell in saving.save_batch(edit state, viewer, batch, "ann") {
      ids = cell.versions.map(version => version.id)
      if cell.has_conflict() and Sim.below(2) == 0 {
        saving.save_choice(edit state, viewer, cell.id, sim.one_of(ids), ids)
      }
    }

    expect pinned_ids(stored_cells(state)) == pinned
    change_a_pin(edit state)
  }
}

test "a result that's still stored in a deleted cell can't be pinned" {
  upload = samples.ran("0", "a = 1")
  cells = samples.merged(samples.notebook_of(["a = 1"]), [upload, samples.delete("0", "a = 1")])
  var state = State.new()
  state.add_notebook("n", "Sales", "ann")
  state.save_cells("n", cells, Set.of(["0"]))
  (viewer, wanted) = (ann(state), Text(samples.result_id(upload)))
  expect saving.save_pin(edit state, viewer, "0", wanted) fails error.Error {
    code: "result_gone",
    ..,
  }
}
