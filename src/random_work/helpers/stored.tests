// Reads and changes the stored notebook "n" as its owner Ann, with no server.
import error
import sim
import server/saved_state
import ../../access
import ../../cells { Cell }
import ../../saving
import ../../state { State }

pub fn ann(state: State) -> access.Viewer {
  access.writer_for(state, saved_state.fake_tx("ann", Moment.epoch()), "n", :change)
}

pub fn stored_cells(state: State) -> List<Cell> { ann(state).cells(state) }

// Pins any result that a cell keeps, or takes a cell's pin off. Nothing else may change.
pub fn change_a_pin(edit state: State) {
  (viewer, before) = (ann(state), stored_cells(state))
  cell = sim.one_of(before)
  wanted: Text? = cell.results.get(Sim.below(cell.results.size + 1))?.id
  if cell.is_deleted() and wanted is not none {
    expect saving.save_pin(edit state, viewer, cell.id, wanted) fails error.Error {
      code: "result_gone",
      ..,
    }

    return saving.save_pin(edit state, viewer, cell.id, none)
  }

  saving.save_pin(edit state, viewer, cell.id, wanted)
  expect stored_cells(state)
    == before.map(was => Cell { ..was, pin: if was.id == cell.id { wanted } else { was.pin } })
}
