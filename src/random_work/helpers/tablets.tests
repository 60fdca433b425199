// Two tablets edit and run a notebook offline, and sync in any order. After each sync, the real
// notebook has to agree with the model in model.tests.
import ../../batches
import ../../cells { Cell }
import ../../changes { Change, Deletion, Edit, Upload }
import ../../freshness
import ../../model { Deed }
import ../../planning
import ../../results { Digest, Run }
import ../../retention
import ../../samples
import ../../versions { VersionId }
import ../../views

// With so few names and versions, steps often collide.
pub const codes: List<versions.Code> = [
  "a = 1", "a = 2", "a b = 1", "a = a", "b = a", "b = a 1", "c = a b", "c = c",
]

pub const editors: List<Text> = ["ann", "ed"]

pub type Pick = Int where 0 <= it < 8

pub type Action =
  | add(Pick, Pick)
  | add_again(Pick, Pick, Pick)
  | rewrite(Pick, Pick)
  | delete(Pick)
  | move(Pick, Pick)
  | run(Pick)
  | run_all
  | pin(Pick, Pick)
  | sync

pub data Step { is_first_tablet: Bool, action: Action, is_other_stamp: Bool }

pub data Tablet { notebook: model.Notebook = model.Notebook {}, queue: List<(Deed, Change)> = [] }

pub data World {
  real: List<Cell> = [],
  expected: model.Notebook = model.Notebook {},
  tablets: List<Tablet> = [Tablet {}, Tablet {}],
  result_ids: Map<Text, Digest> = Map(),  // by story
  cells_made: Int = 0,
  batches: List<List<Change>> = [],  // all that have been synced
}

pub fn id_of(code: Text) -> VersionId {
  if code == model.deleted { versions.deletion_id } else { samples.version_id(code) }
}

fn World.queue(edit self, tablet: Size, deed: Deed, change: Change) {
  @tablets[tablet].notebook.merge([deed], editors[tablet])
  @tablets[tablet].queue.push((deed, change))
}

pub fn World.run_cell(edit self, tablet: Size, at: Size, stamp: results.Stamp) {
  run = @tablets[tablet].notebook.run(at, stamp) else return
  cell = copy @tablets[tablet].notebook.cells[at].id
  var inputs = Map<versions.Name, Digest>()
  for i, name in model.reads(run.code) { inputs[name] = @result_ids[run.input_stories[i]] }
  upload: Change =
    :upload(Upload { cell, run: Run { version: id_of(run.code), inputs, stamp, output: run.code } })
  @result_ids[run.story] = samples.result_id(upload)
  @queue(tablet, :ran(cell, run), upload)
}

fn World.act(edit self, tablet: Size, action: Action, stamp: results.Stamp) {
  seen = copy @tablets[tablet].notebook.cells
  match action {
    :add(gap, pick) => {
      @cells_made += 1
      (id, after) = ("{@cells_made}", anchor(seen, gap))
      @queue(tablet, :add(id, after, codes[pick]), samples.add(id, after, codes[pick]))
    }
    :add_again(at, gap, pick) => {
      (id, after) = (seen[at % seen.size].id, anchor(seen, gap))
      if after != id {
        @queue(tablet, :add(id, after, codes[pick]), samples.add(id, after, codes[pick]))
      }
    }
    :rewrite(at, pick) => {
      cell = seen[at % seen.size]
      edited = Edit {
        cell: cell.id,
        base: cell.codes.map(code => id_of(code)),
        source: samples.source(codes[pick]),
      }

      @queue(tablet, :rewrite(cell.id, cell.codes, codes[pick]), :edit(edited))
    }
    :delete(at) => {
      cell = seen[at % seen.size]
      deletion = Deletion { cell: cell.id, base: cell.codes.map(code => id_of(code)) }
      @queue(tablet, :rewrite(cell.id, cell.codes, model.deleted), :delete(deletion))
    }
    :move(at, gap) => {
      (id, after) = (seen[at % seen.size].id, anchor(seen, gap))
      if after != id { @queue(tablet, :move(id, after), samples.move(id, after)) }
    }
    :run(at) => @run_cell(tablet, at % seen.size, stamp)
    :run_all => for at in 0..seen.size { @run_cell(tablet, at, stamp) }
    :pin(at, pick) => @pin(tablet, at % @real.size, pick)
    :sync => @sync(tablet)
  }
}

// Pins one of the cell's runs, or none. That takes a connection, so the tablet then syncs.
fn World.pin(edit self, tablet: Size, at: Size, pick: Pick) {
  runs = copy @expected.cells[at].runs
  run = runs.get(pick % (runs.size + 1))
  @expected.cells[at].pinned = run
  @real[at].pin = run.map(pinned => Text(@result_ids[pinned.story]))
  @sync(tablet)
}

fn anchor(seen: [model.Cell], gap: Pick) -> cells.CellId? {
  (try seen.get(gap % (seen.size + 1) - 1)).id
}

pub fn World.sync(edit self, tablet: Size) {
  batch = @tablets[tablet].queue.map(queued => queued.1)
  batches.merge(edit @real, batch, editors[tablet])
  @batches.push(batch)
  @expected.merge(@tablets[tablet].queue.map(queued => queued.0), editors[tablet])
  @tablets[tablet] = Tablet { notebook: @expected }

  expect @real.map(cell => cell.id) == @expected.cells.map(cell => cell.id)
  for at, cell in @real {
    expected = @expected.cells[at]
    expect cell.versions.map(version => Text(version.source?.code else model.deleted))
      == expected.codes
    expect cell.versions.map(version => version.author)
      == expected.codes.map(code => expected.authors[code])
  }

  current =
    List.filled_by(@real.size, at => @expected.current(at).map(run => Text(@result_ids[run.story])))
  expect current_ids(@real) == current
  expect planning.plan(@real, freshness.judge(@real)).rerun == @expected.rerun()

  // The model keeps every result. Trimming them mustn't change what's current.
  var trimmed = copy @real
  retention.trim(edit trimmed, Set.of(@real.map(cell => cell.id)))
  expect current_ids(trimmed) == current

  for view in views.cell_views(trimmed) {
    at = @real.find_where(cell => cell.id == view.id) else panic("no such cell")
    shown = @expected.shown(at)
    expect view.result?.id == shown.map(run => Text(@result_ids[run.story]))
    is_pinned = shown is not none and shown == @expected.cells[at].pinned
    expect (view.result is some(sent) and sent.pinned is not none) == is_pinned
  }
}

pub fn current_ids(cells: [Cell]) -> List<Text?> {
  judged = freshness.judge(cells)
  List.filled_by(cells.size, at => judged.current_result(cells, at)?.id)
}

// Both tablets start with three cells that have been run.
fn new_world() -> World {
  var world = World {}
  start: List<Action> = [:add(0, 0), :add(1, 4), :add(2, 6), :run_all, :sync]
  for action in start { world.act(0, action, "first") }
  world.sync(1)
  world
}

pub fn world_after(steps: [Step]) -> World {
  var world = new_world()
  for step in steps {
    world.act(
      if step.is_first_tablet { 0 } else { 1 },
      step.action,
      if step.is_other_stamp { "other" } else { "first" },
    )
  }

  for tablet in 0..2 { world.sync(tablet) }
  world
}
