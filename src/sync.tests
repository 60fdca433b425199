// Two tablets edit and run a notebook offline, and sync in any order. After each sync, the real
// notebook has to agree with the model in model.tests.
import random
import sim
import server/saved_state
import ./batches
import ./catching_up
import ./changes { Deletion, Edit }
import ./model { Deed }
import ./planning
import ./quotas
import ./results { Digest, Inputs, Run }
import ./retention
import ./samples
import ./state { State }
import ./copies

// With so few names and versions, steps often collide.
const codes: List<versions.Code> = [
  "a = 1", "a = 2", "a b = 1", "a = a", "b = a", "b = a 1", "c = a b", "c = c",
]

const editors: List<Text> = ["ann", "ed"]

type Pick = Int where 0 <= it < 8

type Action =
  | add(Pick, Pick)
  | add_again(Pick, Pick, Pick)
  | rewrite(Pick, Pick)
  | delete(Pick)
  | move(Pick, Pick)
  | run(Pick)
  | run_all
  | pin(Pick, Pick)
  | sync

data Step { is_first_tablet: Bool, action: Action, is_other_stamp: Bool }

data Tablet { notebook: model.Notebook = model.Notebook {}, queue: List<(Deed, Change)> = [] }

data World {
  real: List<Cell> = [],
  expected: model.Notebook = model.Notebook {},
  tablets: List<Tablet> = [Tablet {}, Tablet {}],
  result_ids: Map<Text, Digest> = Map(),  // by story
  cells_made: Int = 0,
  batches: List<List<Change>> = [],  // all that have been synced
}

fn id_of(code: Text) -> VersionId {
  if code == model.deleted { versions.deletion_id } else { samples.version_id(code) }
}

fn World.queue(edit self, tablet: Size, deed: Deed, change: Change) {
  @tablets[tablet].notebook.merge([deed], editors[tablet])
  @tablets[tablet].queue.push((deed, change))
}

fn World.run_cell(edit self, tablet: Size, at: Size, stamp: results.Stamp) {
  run = @tablets[tablet].notebook.run(at, stamp) else return
  cell = copy @tablets[tablet].notebook.cells[at].id
  var inputs = Map<versions.Name, Digest>()
  for i, name in model.reads(run.code) { inputs[name] = @result_ids[run.input_stories[i]] }
  upload: Change =
    :upload(Upload { cell, run: Run { version: id_of(run.code), inputs, stamp, output: run.code } })
  @result_ids[run.story] = samples.result_id(upload)
  @queue(tablet, :ran(cell, run), upload)
}

fn World.act(edit self, tablet: Size, action: Action, stamp: results.Stamp) {
  seen = copy @tablets[tablet].notebook.cells
  match action {
    :add(gap, pick) => {
      @cells_made += 1
      (id, after) = ("{@cells_made}", anchor(seen, gap))
      @queue(tablet, :add(id, after, codes[pick]), samples.add(id, after, codes[pick]))
    }
    :add_again(at, gap, pick) => {
      (id, after) = (seen[at % seen.size].id, anchor(seen, gap))
      if after != id {
        @queue(tablet, :add(id, after, codes[pick]), samples.add(id, after, codes[pick]))
      }
    }
    :rewrite(at, pick) => {
      cell = seen[at % seen.size]
      edited = Edit {
        cell: cell.id,
        base: cell.codes.map(code => id_of(code)),
        source: samples.source(codes[pick]),
      }

      @queue(tablet, :rewrite(cell.id, cell.codes, codes[pick]), :edit(edited))
    }
    :delete(at) => {
      cell = seen[at % seen.size]
      deletion = Deletion { cell: cell.id, base: cell.codes.map(code => id_of(code)) }
      @queue(tablet, :rewrite(cell.id, cell.codes, model.deleted), :delete(deletion))
    }
    :move(at, gap) => {
      (id, after) = (seen[at % seen.size].id, anchor(seen, gap))
      if after != id { @queue(tablet, :move(id, after), samples.move(id, after)) }
    }
    :run(at) => @run_cell(tablet, at % seen.size, stamp)
    :run_all => for at in 0..seen.size { @run_cell(tablet, at, stamp) }
    :pin(at, pick) => @pin(tablet, at % @real.size, pick)
    :sync => @sync(tablet)
  }
}

// Pins one of the cell's runs, or none. That takes a connection, so the tablet then syncs.
fn World.pin(edit self, tablet: Size, at: Size, pick: Pick) {
  runs = copy @expected.cells[at].runs
  run = runs.get(pick % (runs.size + 1))
  @expected.cells[at].pinned = run
  @real[at].pin = run.map(pinned => Text(@result_ids[pinned.story]))
  @sync(tablet)
}

fn anchor(seen: [model.Cell], gap: Pick) -> cells.CellId? {
  (try seen.get(gap % (seen.size + 1) - 1)).id
}

fn World.sync(edit self, tablet: Size) {
  batch = @tablets[tablet].queue.map(queued => queued.1)
  batches.merge(edit @real, batch, editors[tablet])
  @batches.push(batch)
  @expected.merge(@tablets[tablet].queue.map(queued => queued.0), editors[tablet])
  @tablets[tablet] = Tablet { notebook: @expected }

  expect @real.map(cell => cell.id) == @expected.cells.map(cell => cell.id)
  for at, cell in @real {
    expected = @expected.cells[at]
    expect cell.versions.map(version => Text(version.source?.code else model.deleted))
      == expected.codes
    expect cell.versions.map(version => version.author)
      == expected.codes.map(code => expected.authors[code])
  }

  current =
    List.filled_by(@real.size, at => @expected.current(at).map(run => Text(@result_ids[run.story])))
  expect current_ids(@real) == current
  expect planning.plan(@real, freshness.judge(@real)).rerun == @expected.rerun()

  // The model keeps every result. Trimming them mustn't change what's current.
  var trimmed = copy @real
  retention.trim(edit trimmed, Set.of(@real.map(cell => cell.id)))
  expect current_ids(trimmed) == current

  for view in views.cell_views(trimmed) {
    at = @real.find_where(cell => cell.id == view.id) else panic("no such cell")
    shown = @expected.shown(at)
    expect view.result?.id == shown.map(run => Text(@result_ids[run.story]))
    is_pinned = shown is not none and shown == @expected.cells[at].pinned
    expect (view.result is some(sent) and sent.pinned is not none) == is_pinned
  }
}

fn current_ids(cells: [Cell]) -> List<Text?> {
  judged = freshness.judge(cells)
  List.filled_by(cells.size, at => judged.current_result(cells, at)?.id)
}

// Both tablets start with three cells that have been run.
fn new_world() -> World {
  var world = World {}
  start: List<Action> = [:add(0, 0), :add(1, 4), :add(2, 6), :run_all, :sync]
  for action in start { world.act(0, action, "first") }
  world.sync(1)
  world
}

fn world_after(steps: [Step]) -> World {
  var world = new_world()
  for step in steps {
    world.act(
      if step.is_first_tablet { 0 } else { 1 },
      step.action,
      if step.is_other_stamp { "other" } else { "first" },
    )
  }

  for tablet in 0..2 { world.sync(tablet) }
  world
}

test "offline work merges and is judged as in the model" (steps: List<Step>) {
  var world = world_after(steps)

  // Following the rerun list leaves nothing to rerun, and blocks nothing new.
  plan = planning.plan(world.real, freshness.judge(world.real))
  for at in plan.rerun { world.run_cell(1, at, "rerun") }
  world.sync(1)
  expect planning.plan(world.real, freshness.judge(world.real))
    == planning.Plan { ..plan, rerun: [] }
}

data ListedPin is Json { id: Digest, inputs: Inputs }

data Listed is Json {
  cell: cells.CellId,
  version: Digest,
  sources: Map<versions.Name, Text>,
  pin: ListedPin?,
}

// The uploads of a tablet that follows README.md. It has only the rerun list's JSON, and the id of
// each cell's current result.
fn follow(list: Str, take to_read: Map<Text, Digest>) -> List<Change> {
  var uploads = List<Change>()
  for entry in json.parse(list).at("rerun").decode<List<Listed>>() {
    inputs: Inputs = Map.of_pairs(entry.sources.map((name, from) => (name, to_read[from])))
    if entry.pin is some(pinned) and pinned.inputs == inputs {
      to_read[entry.cell] = pinned.id
      continue
    }

    // With the stamp "first", a run gives the same result as an earlier one did.
    stamp = sim.one_of<results.Stamp>(["first", "rerun"])
    code = codes.first_where(known => id_of(known) == entry.version) else panic("no such code")
    run = Run { version: entry.version, inputs, stamp, output: code }
    to_read[entry.cell] = run.id(entry.cell)
    uploads.push(:upload(Upload { cell: entry.cell, run }))
  }

  uploads
}

test "one pass down the rerun list is enough, and wastes no run" (steps: List<Step>) {
  // Some cells have a pin, and some have lost the results that a pinned one read.
  var cells = world_after(steps).real
  for edit cell in cells {
    cell.pin = cell.results.get(Sim.below(cell.results.size + 1))?.id
    if Sim.below(2) == 0 {
      cell.results = cell.results.filter(saved => cell.pin == saved.id)
    }
  }

  (before, plan) = (current_ids(cells), views.plan_view(cells))
  var to_read = Map<Text, Digest>()
  for at, id in before { to_read[cells[at].id] = id else continue }
  uploads = follow(json.encode(plan), to_read)
  batches.merge(edit cells, uploads, "ed")

  expect views.plan_view(cells) == views.PlanView { ..plan, rerun: [] }
  after = current_ids(cells)
  for upload in uploads { expect after.has(Text(samples.result_id(upload))) }
  for at, id in before { expect id is none or after[at] == id }
}

// These all change the first cell, and leave it first.
const drafts: List<Action> = [
  :rewrite(0, 0),
  :rewrite(0, 1),
  :rewrite(0, 2),
  :delete(0),
  :add_again(0, 0, 1),
]

type Draft = Int where 0 <= it < 5

// Random steps seldom take two tablets through the same versions of one cell, so these do little
// else.
test "drafts that collide merge as in the model" (steps: List<(Bool, Draft?)>) {
  _ = world_after(steps.map(((is_first_tablet, draft)) => Step {
    is_first_tablet,
    action: draft.map(at => drafts[at]) else :sync,
    is_other_stamp: false,
  }))
}

fn ann(state: State) -> access.Viewer {
  access.writer_for(state, saved_state.fake_tx("ann", Moment.epoch()), "n", :change)
}

fn stored_cells(state: State) -> List<Cell> { ann(state).cells(state) }

fn save_batch(edit state: State, batch: [Change], byte_limit: Int) {
  viewer = ann(state)
  _ = saving.save_batch(edit state, viewer, batch, "ann", byte_limit)
}

fn stored_after(state: State, batch: [Change], byte_limit: Int) -> List<Cell> {
  var after = copy state
  save_batch(edit after, batch, byte_limit)
  stored_cells(after)
}

// Drops the oldest spare result of the last cell that has one, or returns none if no cell does.
// A pinned one goes only if there's no other.
fn without_next_spare(cells: List<Cell>) -> List<Cell>? {
  without_spare(cells, is_pinned: false) else without_spare(cells, is_pinned: true)
}

fn without_spare(take cells: List<Cell>, is_pinned: Bool) -> List<Cell>? {
  current = current_ids(cells)
  for at in reverse 0..cells.size {
    cell = cells[at]
    shown = if cell.is_deleted() {
      none
    } else {
      current[at] else cell.pin else cell.results.last()?.id
    }

    competing = if cell.versions.size > 1 { cell.versions } else { [] }
    latest =
      competing.map(version => cell.results.last_where(saved => saved.version == version.id)?.id)
    spare = cell.results.find_where(saved => {
      shown != saved.id and not latest.has(saved.id) and (cell.pin == saved.id) == is_pinned
    })

    cells[at].results.remove(spare else continue)
    if is_pinned { cells[at].pin = none }
    return cells
  }

  none
}

// Pins any result that a cell keeps, or takes a cell's pin off. Nothing else may change.
fn change_a_pin(edit state: State) {
  (viewer, before) = (ann(state), stored_cells(state))
  cell = sim.one_of(before)
  wanted: Text? = cell.results.get(Sim.below(cell.results.size + 1))?.id
  if cell.is_deleted() and wanted is not none {
    expect saving.save_pin(edit state, viewer, cell.id, wanted) fails error.Error {
      code: "result_gone",
      ..,
    }

    return saving.save_pin(edit state, viewer, cell.id, none)
  }

  saving.save_pin(edit state, viewer, cell.id, wanted)
  expect stored_cells(state)
    == before.map(was => Cell { ..was, pin: if was.id == cell.id { wanted } else { was.pin } })
}

fn pinned_ids(cells: [Cell]) -> Set<Text> {
  Set.of(cells.filter_map(cell => cell.results.first_where(saved => cell.pin == saved.id)?.id))
}

test "while there's room, no batch or choice loses a pin or its result" (steps: List<Step>) {
  var state = State.new()
  state.add_notebook("n", "Sales", "ann")
  viewer = ann(state)
  for batch in world_after(steps).batches {
    pinned = pinned_ids(stored_cells(state))
    for cell in saving.save_batch(edit state, viewer, batch, "ann") {
      ids = cell.versions.map(version => version.id)
      if cell.has_conflict() and Sim.below(2) == 0 {
        saving.save_choice(edit state, viewer, cell.id, sim.one_of(ids), ids)
      }
    }

    expect pinned_ids(stored_cells(state)) == pinned
    change_a_pin(edit state)
  }
}

// What the batch's author, a reader and an editor are told.
fn replies(cells: [Cell], batch: [Change]) -> List<Text> {
  [
    json.encode(outcome(cells, batch, false)),
    json.encode(views.cell_views(cells)),
    json.encode(views.plan_view(cells)),
  ]
}

type FewNames = List<versions.Name> where it.size <= 8

test "the order of a run's inputs changes no reply" (cited: FewNames, seed: u64) {
  (top, code) = (samples.ran("0", "a b c = 1"), sim.one_of(codes))
  reads = samples.source(code).reads
  var inputs = (reads[..] + cited).map(name => (name, top)), rng = random.new(seed)
  var told = Set<List<Text>>()
  for _ in 0..3 {
    rng.shuffle(edit inputs)
    batch = [top, samples.ran("1", code, inputs)]
    cells = batches.merged(samples.notebook_of(["a b c = 1", code]), batch, "ann")
    told.add(replies(cells, batch))

    unread = cited.filter(name => not reads.has(name)).map(name => copy name.bytes)
    at_fault = outcome(cells, batch, false).results[1].verdict.value.name
    expect at_fault.map(name => copy name.bytes) == unread.min()
  }

  expect told.size == 1
}

test "whatever the limit, spare results give way to a batch, and nobody sees a difference" (
  steps: List<Step>,
) {
  set_time_limit(120s)

  var state = State.new()
  state.roles.insert(("n", "ann"), :owner)
  for batch in world_after(steps).batches {
    roomy = stored_after(state, batch, quotas.max_bytes)

    // A notebook that just fits loses nothing more, and one that's a byte over loses one result.
    var expected = copy roomy
    loop {
      size = quotas.notebook_bytes(expected)
      expect stored_after(state, batch, size) == expected
      expect replies(expected, batch) == replies(roomy, batch)
      expected = without_next_spare(expected) else break
      expect stored_after(state, batch, size - 1) == expected
    }

    (least, most) = (quotas.notebook_bytes(expected), quotas.notebook_bytes(roomy))
    before = stored_cells(state)
    expect save_batch(edit state, batch, least - 1) fails error.Error { code: "notebook_full", .. }
    expect stored_cells(state) == before

    save_batch(edit state, batch, least + Sim.below(most - least + 1))
    if Sim.below(2) == 0 { change_a_pin(edit state) }
  }
}

// Adds the stored notebook to its history, and catches up from each revision in that.
fn expect_catching_up(state: State, edit history: List<copies.Shown>) {
  shown = views.cell_views(stored_cells(state))
  history.push(copies.read_cells(json.encode(shown)))
  expect state.notebook_revisions.size() <= 1 and state.cell_revisions.size() <= state.cells.size()
  noted = ann(state).revisions(state, shown)
  for since in 0..history.size {
    max_output = sim.one_of<Int?>([none, 0, 5, 8])
    reply = json.encode(catching_up.update(shown, noted, since, max_output))
    copies.expect_catches_up(history, since, max_output, reply)
  }
}

// Each revision is compared with all those before it, so a long history is slow.
type FewSteps = List<Step> where it.size <= 40

test "a tablet catches up from every revision, as in the model" (steps: FewSteps, is_old: Bool) {
  set_time_limit(120s)

  var state = State.new(), history: List<copies.Shown> = [[]]
  synced = world_after(steps).batches

  // Earlier builds stored the same cells, and no revisions.
  old_count = if is_old { Sim.below(synced.size) } else { 0 }
  if is_old {
    var cells = List<Cell>()
    for batch in synced[..old_count] { batches.merge(edit cells, batch, "ann") }
    state.roles.insert(("n", "ann"), :owner)
    state.save_cells("n", cells, Set.of(cells.map(cell => cell.id)))
    expect_catching_up(state, edit history)
  } else {
    state.add_notebook("n", "Sales", "ann")
  }

  viewer = ann(state)
  for batch in synced[old_count..] {
    cells = saving.save_batch(edit state, viewer, batch, sim.one_of(editors))
    expect_catching_up(state, edit history)

    if cells.first_where(cell => cell.has_conflict()) is some(cell) and Sim.below(2) == 0 {
      ids = cell.versions.map(version => version.id)
      saving.save_choice(edit state, viewer, cell.id, sim.one_of(ids), ids)
      expect_catching_up(state, edit history)
    }

    if Sim.below(3) == 0 {
      change_a_pin(edit state)
      expect_catching_up(state, edit history)
    }
  }
}

test "a result that's still stored in a deleted cell can't be pinned" {
  upload = samples.ran("0", "a = 1")
  cells = samples.merged(samples.notebook_of(["a = 1"]), [upload, samples.delete("0", "a = 1")])
  var state = State.new()
  state.add_notebook("n", "Sales", "ann")
  state.save_cells("n", cells, Set.of(["0"]))
  (viewer, wanted) = (ann(state), Text(samples.result_id(upload)))
  expect saving.save_pin(edit state, viewer, "0", wanted) fails error.Error {
    code: "result_gone",
    ..,
  }
}
