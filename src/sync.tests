import error
import json
import random
import sim
import server/saved_state
import ./access
import ./batches
import ./catching_up
import ./cells { Cell }
import ./changes { Change }
import ./copies
import ./quotas
import ./random_work/helpers/tablets { Step, codes, current_ids, editors, world_after }
import ./samples
import ./saving
import ./state { State }
import ./versions
import ./views

fn ann(state: State) -> access.Viewer {
  access.writer_for(state, saved_state.fake_tx("ann", Moment.epoch()), "n", :change)
}

fn stored_cells(state: State) -> List<Cell> { ann(state).cells(state) }

fn save_batch(edit state: State, batch: [Change], byte_limit: Int) {
  viewer = ann(state)
  _ = saving.save_batch(edit state, viewer, batch, "ann", byte_limit)
}

fn stored_after(state: State, batch: [Change], byte_limit: Int) -> List<Cell> {
  var after = copy state
  save_batch(edit after, batch, byte_limit)
  stored_cells(after)
}

// Drops the oldest spare result of the last cell that has one, or returns none if no cell does.
// A pinned one goes only if there's no other.
fn without_next_spare(cells: List<Cell>) -> List<Cell>? {
  without_spare(cells, is_pinned: false) else without_spare(cells, is_pinned: true)
}

fn without_spare(take cells: List<Cell>, is_pinned: Bool) -> List<Cell>? {
  current = current_ids(cells)
  for at in reverse 0..cells.size {
    cell = cells[at]
    shown = if cell.is_deleted() {
      none
    } else {
      current[at] else cell.pin else cell.results.last()?.id
    }

    competing = if cell.versions.size > 1 { cell.versions } else { [] }
    latest =
      competing.map(version => cell.results.last_where(saved => saved.version == version.id)?.id)
    spare = cell.results.find_where(saved => {
      shown != saved.id and not latest.has(saved.id) and (cell.pin == saved.id) == is_pinned
    })

    cells[at].results.remove(spare else continue)
    if is_pinned { cells[at].pin = none }
    return cells
  }

  none
}

// Pins any result that a cell keeps, or takes a cell's pin off. Nothing else may change.
fn change_a_pin(edit state: State) {
  (viewer, before) = (ann(state), stored_cells(state))
  cell = sim.one_of(before)
  wanted: Text? = cell.results.get(Sim.below(cell.results.size + 1))?.id
  if cell.is_deleted() and wanted is not none {
    expect saving.save_pin(edit state, viewer, cell.id, wanted) fails error.Error {
      code: "result_gone",
      ..,
    }

    return saving.save_pin(edit state, viewer, cell.id, none)
  }

  saving.save_pin(edit state, viewer, cell.id, wanted)
  expect stored_cells(state)
    == before.map(was => Cell { ..was, pin: if was.id == cell.id { wanted } else { was.pin } })
}

fn pinned_ids(cells: [Cell]) -> Set<Text> {
  Set.of(cells.filter_map(cell => cell.results.first_where(saved => cell.pin == saved.id)?.id))
}

test "while there's room, no batch or choice loses a pin or its result" (steps: List<Step>) {
  var state = State.new()
  state.add_notebook("n", "Sales", "ann")
  viewer = ann(state)
  for batch in world_after(steps).batches {
    pinned = pinned_ids(stored_cells(state))
    for cell in saving.save_batch(edit state, viewer, batch, "ann") {
      ids = cell.versions.map(version => version.id)
      if cell.has_conflict() and Sim.below(2) == 0 {
        saving.save_choice(edit state, viewer, cell.id, sim.one_of(ids), ids)
      }
    }

    expect pinned_ids(stored_cells(state)) == pinned
    change_a_pin(edit state)
  }
}

// What the batch's author, a reader and an editor are told.
fn replies(cells: [Cell], batch: [Change]) -> List<Text> {
  [
    json.encode(outcome(cells, batch, false)),
    json.encode(views.cell_views(cells)),
    json.encode(views.plan_view(cells)),
  ]
}

type FewNames = List<versions.Name> where it.size <= 8

test "the order of a run's inputs changes no reply" (cited: FewNames, seed: u64) {
  (top, code) = (samples.ran("0", "a b c = 1"), sim.one_of(codes))
  reads = samples.source(code).reads
  var inputs = (reads[..] + cited).map(name => (name, top)), rng = random.new(seed)
  var told = Set<List<Text>>()
  for _ in 0..3 {
    rng.shuffle(edit inputs)
    batch = [top, samples.ran("1", code, inputs)]
    cells = batches.merged(samples.notebook_of(["a b c = 1", code]), batch, "ann")
    told.add(replies(cells, batch))

    unread = cited.filter(name => not reads.has(name)).map(name => copy name.bytes)
    at_fault = outcome(cells, batch, false).results[1].verdict.value.name
    expect at_fault.map(name => copy name.bytes) == unread.min()
  }

  expect told.size == 1
}

test "whatever the limit, spare results give way to a batch, and nobody sees a difference" (
  steps: List<Step>,
) {
  set_time_limit(120s)

  var state = State.new()
  state.roles.insert(("n", "ann"), :owner)
  for batch in world_after(steps).batches {
    roomy = stored_after(state, batch, quotas.max_bytes)

    // A notebook that just fits loses nothing more, and one that's a byte over loses one result.
    var expected = copy roomy
    loop {
      size = quotas.notebook_bytes(expected)
      expect stored_after(state, batch, size) == expected
      expect replies(expected, batch) == replies(roomy, batch)
      expected = without_next_spare(expected) else break
      expect stored_after(state, batch, size - 1) == expected
    }

    (least, most) = (quotas.notebook_bytes(expected), quotas.notebook_bytes(roomy))
    before = stored_cells(state)
    expect save_batch(edit state, batch, least - 1) fails error.Error { code: "notebook_full", .. }
    expect stored_cells(state) == before

    save_batch(edit state, batch, least + Sim.below(most - least + 1))
    if Sim.below(2) == 0 { change_a_pin(edit state) }
  }
}

// Adds the stored notebook to its history, and catches up from each revision in that.
fn expect_catching_up(state: State, edit history: List<copies.Shown>) {
  shown = views.cell_views(stored_cells(state))
  history.push(copies.read_cells(json.encode(shown)))
  expect state.notebook_revisions.size() <= 1 and state.cell_revisions.size() <= state.cells.size()
  noted = ann(state).revisions(state, shown)
  for since in 0..history.size {
    max_output = sim.one_of<Int?>([none, 0, 5, 8])
    reply = json.encode(catching_up.update(shown, noted, since, max_output))
    copies.expect_catches_up(history, since, max_output, reply)
  }
}

// Each revision is compared with all those before it, so a long history is slow.
type FewSteps = List<Step> where it.size <= 40

test "a tablet catches up from every revision, as in the model" (steps: FewSteps, is_old: Bool) {
  set_time_limit(120s)

  var state = State.new(), history: List<copies.Shown> = [[]]
  synced = world_after(steps).batches

  // Earlier builds stored the same cells, and no revisions.
  old_count = if is_old { Sim.below(synced.size) } else { 0 }
  if is_old {
    var cells = List<Cell>()
    for batch in synced[..old_count] { batches.merge(edit cells, batch, "ann") }
    state.roles.insert(("n", "ann"), :owner)
    state.save_cells("n", cells, Set.of(cells.map(cell => cell.id)))
    expect_catching_up(state, edit history)
  } else {
    state.add_notebook("n", "Sales", "ann")
  }

  viewer = ann(state)
  for batch in synced[old_count..] {
    cells = saving.save_batch(edit state, viewer, batch, sim.one_of(editors))
    expect_catching_up(state, edit history)

    if cells.first_where(cell => cell.has_conflict()) is some(cell) and Sim.below(2) == 0 {
      ids = cell.versions.map(version => version.id)
      saving.save_choice(edit state, viewer, cell.id, sim.one_of(ids), ids)
      expect_catching_up(state, edit history)
    }

    if Sim.below(3) == 0 {
      change_a_pin(edit state)
      expect_catching_up(state, edit history)
    }
  }
}

test "a result that's still stored in a deleted cell can't be pinned" {
  upload = samples.ran("0", "a = 1")
  cells = samples.merged(samples.notebook_of(["a = 1"]), [upload, samples.delete("0", "a = 1")])
  var state = State.new()
  state.add_notebook("n", "Sales", "ann")
  state.save_cells("n", cells, Set.of(["0"]))
  (viewer, wanted) = (ann(state), Text(samples.result_id(upload)))
  expect saving.save_pin(edit state, viewer, "0", wanted) fails error.Error {
    code: "result_gone",
    ..,
  }
}
