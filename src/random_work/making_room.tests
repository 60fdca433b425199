// Making room agrees with a plain model, which drops one spare result at a time.
import error
import sim
import ../cells { Cell }
import ../changes { Change }
import ../quotas
import ../saving
import ../state { State }
import ../sync { replies }
import ./helpers/stored { ann, change_a_pin, stored_cells }
import ./helpers/tablets { Step, current_ids, world_after }

fn save_batch(edit state: State, batch: [Change], byte_limit: Int) {
  viewer = ann(state)
  _ = saving.save_batch(edit state, viewer, batch, "ann", byte_limit)
}

fn stored_after(state: State, batch: [Change], byte_limit: Int) -> List<Cell> {
  var after = copy state
  save_batch(edit after, batch, byte_limit)
  stored_cells(after)
}

// Drops the oldest spare result of the last cell that has one, or returns none if no cell does.
// A pinned one goes only if there's no other.
fn without_next_spare(cells: List<Cell>) -> List<Cell>? {
  without_spare(cells, is_pinned: false) else without_spare(cells, is_pinned: true)
}

fn without_spare(take cells: List<Cell>, is_pinned: Bool) -> List<Cell>? {
  current = current_ids(cells)
  for at in reverse 0..cells.size {
    cell = cells[at]
    shown = if cell.is_deleted() {
      none
    } else {
      current[at] else cell.pin else cell.results.last()?.id
    }

    competing = if cell.versions.size > 1 { cell.versions } else { [] }
    latest =
      competing.map(version => cell.results.last_where(saved => saved.version == version.id)?.id)
    spare = cell.results.find_where(saved => {
      shown != saved.id and not latest.has(saved.id) and (cell.pin == saved.id) == is_pinned
    })

    cells[at].results.remove(spare else continue)
    if is_pinned { cells[at].pin = none }
    return cells
  }

  none
}

test "whatever the limit, spare results give way to a batch, and nobody sees a difference" (
  steps: List<Step>,
) {
  set_time_limit(120s)

  var state = State.new()
  state.roles.insert(("n", "ann"), :owner)
  for batch in world_after(steps).batches {
    roomy = stored_after(state, batch, quotas.max_bytes)

    // A notebook that just fits loses nothing more, and one that's a byte over loses one result.
    var expected = copy roomy
    loop {
      size = quotas.notebook_bytes(expected)
      expect stored_after(state, batch, size) == expected
      expect replies(expected, batch) == replies(roomy, batch)
      expected = without_next_spare(expected) else break
      expect stored_after(state, batch, size - 1) == expected
    }

    (least, most) = (quotas.notebook_bytes(expected), quotas.notebook_bytes(roomy))
    before = stored_cells(state)
    expect save_batch(edit state, batch, least - 1) fails error.Error { code: "notebook_full", .. }
    expect stored_cells(state) == before

    save_batch(edit state, batch, least + Sim.below(most - least + 1))
    if Sim.below(2) == 0 { change_a_pin(edit state) }
  }
}
