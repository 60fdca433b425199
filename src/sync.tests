// Two tablets edit and run a notebook offline, and sync in any order. After each sync, the real
// notebook has to agree with the model in model.tests.
import ./changes { Deletion, Revision }
import ./model
import ./planning
import ./results { Digest, Inputs, Run }
import ./samples

// With so few names and versions, steps often collide.
const codes: List<versions.Code> = [
  "a = 1", "a = 2", "a b = 1", "a = a", "b = a", "b = a 1", "c = a b", "c = c",
]

type Pick = Int where 0 <= it < 8

type Action =
  | add(Pick, Pick)
  | rewrite(Pick, Pick)
  | delete(Pick)
  | move(Pick, Pick)
  | run(Pick)
  | run_all
  | sync

data Step { is_first_tablet: Bool, action: Action, is_other_stamp: Bool }

// A change as the model sees it.
type Deed =
  | put(model.Cell, Text?)
  | rewrite(Text, List<Text>, Text)
  | move(Text, Text?)
  | ran(Text, model.Run)

fn perform(edit notebook: model.Notebook, deed: Deed) {
  match deed {
    :put(cell, after) => notebook.put(cell, after)
    :rewrite(id, seen, code) => notebook.rewrite(id, seen, code)
    :move(id, after) => notebook.put(notebook.cells[notebook.find(id)], after)
    :ran(id, run) => notebook.cells[notebook.find(id)].runs.push(run)
  }
}

data Tablet { notebook: model.Notebook = model.Notebook {}, queue: List<(Deed, Change)> = [] }

data World {
  real: List<Cell> = [],
  expected: model.Notebook = model.Notebook {},
  tablets: List<Tablet> = [Tablet {}, Tablet {}],
  result_ids: Map<Text, Digest> = Map(),  // by story
  cells_made: Int = 0,
}

fn id_of(code: Text) -> VersionId {
  if code == model.deleted { versions.deletion_id } else { samples.version_id(code) }
}

fn World.queue(edit self, tablet: Size, deed: Deed, change: Change) {
  perform(edit @tablets[tablet].notebook, deed)
  @tablets[tablet].queue.push((deed, change))
}

fn World.run_cell(edit self, tablet: Size, at: Size, stamp: results.Stamp) {
  run = @tablets[tablet].notebook.run(at, stamp) else return
  cell = copy @tablets[tablet].notebook.cells[at].id
  var inputs = Map<versions.Name, Digest>()
  for i, name in model.reads(run.code) { inputs[name] = @result_ids[run.input_stories[i]] }
  upload: Change =
    :upload(Upload { cell, run: Run { version: id_of(run.code), inputs, stamp, output: "" } })
  @result_ids[run.story] = samples.result_id(upload)
  @queue(tablet, :ran(cell, run), upload)
}

fn World.act(edit self, tablet: Size, action: Action, stamp: results.Stamp) {
  seen = copy @tablets[tablet].notebook.cells
  match action {
    :add(gap, pick) => {
      @cells_made += 1
      (id, after) = ("{@cells_made}", anchor(seen, gap))
      cell = model.Cell { id, codes: [codes[pick]] }
      @queue(tablet, :put(cell, after), samples.add(id, after, codes[pick]))
    }
    :rewrite(at, pick) => {
      cell = seen[at % seen.size]
      revision = Revision {
        cell: cell.id,
        base: cell.codes.map(code => id_of(code)),
        source: samples.source(codes[pick]),
      }

      @queue(tablet, :rewrite(cell.id, cell.codes, codes[pick]), :revise(revision))
    }
    :delete(at) => {
      cell = seen[at % seen.size]
      deletion = Deletion { cell: cell.id, base: cell.codes.map(code => id_of(code)) }
      @queue(tablet, :rewrite(cell.id, cell.codes, model.deleted), :delete(deletion))
    }
    :move(at, gap) => {
      (id, after) = (seen[at % seen.size].id, anchor(seen, gap))
      if after != id { @queue(tablet, :move(id, after), samples.move(id, after)) }
    }
    :run(at) => @run_cell(tablet, at % seen.size, stamp)
    :run_all => for at in 0..seen.size { @run_cell(tablet, at, stamp) }
    :sync => @sync(tablet)
  }
}

fn anchor(seen: [model.Cell], gap: Pick) -> cells.CellId? {
  (try seen.get(gap % (seen.size + 1) - 1)).id
}

fn World.sync(edit self, tablet: Size) {
  merge(edit @real, @tablets[tablet].queue.map(queued => queued.1), "ann")
  for (deed, _) in @tablets[tablet].queue { perform(edit @expected, deed) }
  @tablets[tablet] = Tablet { notebook: @expected }

  expect @real.map(cell => cell.id) == @expected.cells.map(cell => cell.id)
  for at, cell in @real {
    expect cell.versions.map(version => Text(version.source?.code else model.deleted))
      == @expected.cells[at].codes
  }

  current =
    List.filled_by(@real.size, at => @expected.current(at).map(run => Text(@result_ids[run.story])))
  expect current_ids(@real) == current
  expect planning.plan(@real, freshness.judge(@real)).rerun == @expected.rerun()

  // The model keeps every result. Dropping the spare ones mustn't change what's current.
  var trimmed = copy @real
  retention.trim(edit trimmed, Set.of(@real.map(cell => cell.id)))
  expect current_ids(trimmed) == current
}

fn current_ids(cells: [Cell]) -> List<Text?> {
  judged = freshness.judge(cells)
  List.filled_by(cells.size, at => judged.current_result(cells, at)?.id)
}

// Both tablets start with three cells that have been run.
fn new_world() -> World {
  var world = World {}
  start: List<Action> = [:add(0, 0), :add(1, 4), :add(2, 6), :run_all, :sync]
  for action in start { world.act(0, action, "first") }
  world.sync(1)
  world
}

test "offline work merges and is judged as in the model" (steps: List<Step>) {
  var world = new_world()
  for step in steps {
    world.act(
      if step.is_first_tablet { 0 } else { 1 },
      step.action,
      if step.is_other_stamp { "other" } else { "first" },
    )
  }

  for tablet in 0..2 { world.sync(tablet) }

  // Following the rerun list leaves nothing to rerun, and blocks nothing new.
  plan = planning.plan(world.real, freshness.judge(world.real))
  for at in plan.rerun { world.run_cell(1, at, "rerun") }
  world.sync(1)
  expect planning.plan(world.real, freshness.judge(world.real))
    == planning.Plan { ..plan, rerun: [] }
}
