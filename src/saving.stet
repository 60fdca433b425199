// Loads a notebook, changes it and stores it again. A claim can't see into a handler's write, so
// the routes in sync.stet leave that work to these functions.
import error
import server/private_rows { Private }
import ./access { Viewer }
import ./batches
import ./cells { Cell }
import ./changes { Change }
import ./freshness
import ./quotas
import ./receipts { Receipt }
import ./retention
import ./state { State }
import ./views { CellView }

pub data Sender { member_id: Text, name: Text, device: Text }
pub data Received { cells: List<Cell>, is_repeat: Bool }

// Saves a batch along with its receipt, unless it has been saved already.
pub fn receive(
  edit state: State,
  viewer: Viewer,
  sender: Sender,
  sent: Receipt,
  made: [Change],
) -> Received {
  spec id = viewer.notebook_id()
  spec last = (old state).receipt(id, sender.member_id, sender.device)

  // Only a device's next batch changes anything, and it uses up its number.
  claim if fails or result.is_repeat { identical(state, old state) }
  claim if succeeds and not result.is_repeat {
    sent.sequence == (last?.sequence else 0) + 1
      and state.receipt(id, sender.member_id, sender.device) == sent
  }

  // A batch that's acknowledged has been saved, and a retry is always acknowledged.
  claim (succeeds and result.is_repeat) == receipts.is_repeat(last, sent, made)
  claim if succeeds and (old state).is_intact(id) { state.holds(id, result.cells) }
  claim if succeeds
      and not result.is_repeat
      and (old state).is_intact(id)
      and viewer.cells(old state) returns before {
    batches.loses_no_edit(before, result.cells, made, sender.name)
  }

  // The whole batch is saved, with its moves and its uploads, and only `save_batch` refuses it.
  claim before save_batch(_, _, passed, author, byte_limit) {
    identical(passed, made) and author == sender.name and byte_limit == quotas.promised_bytes()
  }

  claim if succeeds and not result.is_repeat { save_batch returned _ }
  claim if fails and sent.sequence == (last?.sequence else 0) + 1 { save_batch failed _ }

  saved = viewer.receipt(state, sender.member_id, sender.device)
  match receipts.arrival(saved, sent, made) {
    :next => {
      cells = save_batch(edit state, viewer, made, sender.name)
      notebook_id = viewer.notebook_id()
      state.receipts.put((notebook_id, sender.member_id, sender.device), Private(notebook_id, sent))
      Received { cells, is_repeat: false }
    }
    :repeat => Received { cells: viewer.cells(state), is_repeat: true }
    :out_of_sequence => {
      expected = (saved?.sequence else 0) + 1
      fail error.conflict("this device's next batch is number {expected}", code: "out_of_sequence")
    }
  }
}

// What every write does: it touches just this notebook's cells, and leaves them intact. It adds one
// revision, at which just what a reader is shown differently has changed.
pub spec fn is_one_write(before: State, after: State, viewer: Viewer) -> Bool {
  opaque
  id = viewer.notebook_id()
  after.changed_only_cells_of(before, id)
    and if before.is_intact(id) {
      after.is_intact(id)
        and if viewer.cells(before) returns loaded
            and viewer.cells(after) returns stored
            and views.cell_views(loaded) returns was
            and views.cell_views(stored) returns now
            and viewer.revisions(before, was) returns last
            and viewer.revisions(after, now) returns noted {
              noted.follows(last, was, now)
            }
    }
}

// Returns the notebook's cells, as they're now stored.
pub fn save_batch(
  edit state: State,
  viewer: Viewer,
  made: [Change],
  author: Str,
  byte_limit: Int = quotas.max_bytes,
) -> List<Cell> {
  spec id = viewer.notebook_id()
  claim if succeeds { is_one_write(old state, state, viewer) } else { identical(state, old state) }
  claim if succeeds and (old state).is_intact(id) { state.holds(id, result) }
  claim if succeeds and (old state).is_intact(id) and viewer.cells(old state) returns before {
    batches.loses_no_edit(before, result, made, author)
  }

  // What's stored has the order, the code and the shown results that merging gave.
  claim if succeeds and batches.merged(viewer.cells(old state), made, author) returns merged {
    retention.loses_only_spares(merged, result)
  }

  // If what merging gave fits, no pinned result is lost.
  claim if succeeds
      and viewer.cells(old state) returns before
      and batches.merged(before, made, author) returns merged
      and quotas.notebook_size(merged) <= byte_limit {
    changes.keeps_pins(before, result)
  }

  // A cell can be many megabytes, so it's only written if the batch altered it, or to make room.
  claim before State.save_cells(_, _, _, written) {
    every cell_id in written {
      any change in made { change.alters(cell_id) }
        or any retention.make_room returned thinned { thinned.has(cell_id) }
    }
  }

  // Only an unknown cell or a quota refuses a batch, as the claims on these two functions say.
  claim if fails { batches.merge failed _ or save failed _ }

  var notebook = load(state, viewer)
  spec stored = notebook.cells
  batches.merge(edit notebook.cells, made, author)
  spec untrimmed = notebook.cells
  changed = batches.altered_ids(made)
  retention.trim(edit notebook.cells, changed)
  save(edit state, viewer, edit notebook, changed, byte_limit)
  proof retention.pins_outlast_dropping(stored, untrimmed, notebook.cells)
  notebook.cells
}

pub fn save_choice(edit state: State, viewer: Viewer, cell_id: Str, keep: Str, over: [Text]) {
  spec id = viewer.notebook_id()
  claim if succeeds { is_one_write(old state, state, viewer) } else { identical(state, old state) }

  // What's stored is the notebook with that choice made. If it fitted, no pinned result is lost.
  claim if succeeds
      and (old state).is_intact(id)
      and viewer.cells(old state) returns before
      and viewer.cells(state) returns after {
    retention.loses_only_spares(with_choice(before, cell_id, keep, over), after)
      and if quotas.notebook_size(before) <= quotas.promised_bytes() {
        every at, cell in after { retention.keeps_pinned_result(before[at], cell) }
      }
  }

  // Quotas aside, it's refused exactly when the cell doesn't have that version.
  claim before save(_, _, _, _, byte_limit) { byte_limit == quotas.promised_bytes() }
  claim if (old state).is_intact(id) and viewer.cells(old state) returns before {
    save failed _
      or succeeds == any cell in before { cell.id == cell_id and cell.has_version(keep) }
  }

  var notebook = load(state, viewer)
  at = notebook.position(cell_id)
  spec stored = notebook.cells
  if not notebook.cells[at].choose(keep, over) {
    fail error.conflict("the cell no longer has that version", code: "version_gone")
  }

  prove quotas.cell_size(notebook.cells[at]) <= quotas.cell_size(stored[at])
  prove quotas.notebook_size(notebook.cells) <= quotas.notebook_size(stored)
  prove if state.is_intact(id) {
    identical(notebook.cells, with_choice(stored, cell_id, keep, over))
  }

  changed = Set.of([Text(cell_id)])
  retention.trim(edit notebook.cells, changed)
  save(edit state, viewer, edit notebook, changed, quotas.max_bytes)
}

// The cell has lost just the versions in `over`, other than `keep`.
spec fn with_choice(cells: [Cell], cell_id: Str, keep: Str, over: [Text]) -> [Cell] {
  cells.map(cell => {
    kept = cell.versions.filter(version => version.id == keep or not over.has(version.id))
    if cell.id == cell_id { Cell { ..cell, versions: kept } } else { cell }
  })
}

// Pins one of the cell's results, or takes its pin off if `pin` is none.
pub fn save_pin(edit state: State, viewer: Viewer, cell_id: Str, pin: Text?) {
  spec id = viewer.notebook_id()
  claim if succeeds { is_one_write(old state, state, viewer) } else { identical(state, old state) }

  // Only that pin changes. A notebook that was too large, which `save` never stores, would lose
  // spare results too.
  claim if succeeds
      and (old state).is_intact(id)
      and viewer.cells(old state) returns before
      and viewer.cells(state) returns after {
    if quotas.notebook_size(before) <= quotas.promised_bytes() {
      identical(after, with_pin(before, cell_id, pin))
    } else {
      retention.loses_only_spares(with_pin(before, cell_id, pin), after)
    }
  }

  // Quotas aside, it's refused exactly when there's no such cell, or no such result to pin.
  claim before save(_, _, _, _, byte_limit) { byte_limit == quotas.promised_bytes() }
  claim if succeeds { save returned _ }
  claim if (old state).is_intact(id) and viewer.cells(old state) returns before {
    if save failed _ {
      quotas.notebook_size(before) > quotas.promised_bytes()
        or not quotas.has_few_cells_and_versions(before)
    } else {
      succeeds == any cell in before {
        cell.id == cell_id
          and (pin is none
            or (not cell.is_deleted() and any saved in cell.results { pin == saved.id }))
      }
    }
  }

  var notebook = load(state, viewer)
  at = notebook.position(cell_id)
  spec stored = notebook.cells
  if pin is some(wanted) and not notebook.cells[at].can_pin(wanted) {
    fail error.conflict("the cell doesn't keep that result", code: "result_gone")
  }

  // The cell isn't trimmed, so a result that loses its pin by mistake can be pinned again.
  notebook.cells[at].pin = pin
  prove if state.is_intact(id) { identical(notebook.cells, with_pin(stored, cell_id, pin)) }
  save(edit state, viewer, edit notebook, Set.of([Text(cell_id)]), quotas.max_bytes)
}

spec fn with_pin(cells: [Cell], cell_id: Str, pin: Text?) -> [Cell] {
  cells.map(cell => if cell.id == cell_id { Cell { ..cell, pin } } else { cell })
}

// A notebook's cells, for a write to change, and what a reader was shown of them before it.
data Loaded { cells: List<Cell>, shown_before: List<CellView> }

fn load(state: State, viewer: Viewer) -> Loaded {
  cells = viewer.cells(state)
  shown_before = views.cell_views(cells)
  Loaded { cells, shown_before }
}

fn Loaded.position(self, cell_id: Str) -> Size {
  error.found(@cells.find_where(cell => cell.id == cell_id))
}

// Every write ends here, which makes room for it, stores its cells and adds its revision. `changed`
// has the ids of the cells that it altered.
fn save(
  edit state: State,
  viewer: Viewer,
  edit notebook: Loaded,
  changed: Set<Text>,
  byte_limit: Int,
) {
  spec id = viewer.notebook_id()
  spec given = old notebook.cells
  proved require if views.cell_views(viewer.cells(state)) returns was {
    identical(notebook.shown_before, was)
  }

  proved require if state.is_intact(id) { state.holds_all_but(id, given, changed) }
  claim if succeeds { is_one_write(old state, state, viewer) } else { identical(state, old state) }
  claim if succeeds and (old state).holds_all_but(id, given, changed) {
    state.holds(id, notebook.cells) and state.is_intact(id)
  }

  // A notebook that fits is stored as it's given, and any other looks the same.
  claim if quotas.notebook_size(given) <= byte_limit { identical(notebook.cells, given) }
  claim retention.loses_only_spares(given, notebook.cells)

  // Only a quota refuses it, and a notebook is full only if it has no spare results left.
  claim succeeds
    == (quotas.has_few_cells_and_versions(notebook.cells)
      and quotas.notebook_size(notebook.cells) <= byte_limit)
  claim if quotas.notebook_size(notebook.cells) > byte_limit
      and freshness.judge(notebook.cells) returns now {
    retention.has_no_spares(notebook.cells, now.current)
  }

  // This lets a caller join what's claimed here to what it knows of `trim`.
  claim identical(notebook.cells, given) or freshness.judge(given) returns _

  thinned = retention.make_room(edit notebook.cells, byte_limit)
  quotas.check(notebook.cells, byte_limit)
  state.save_cells(viewer.notebook_id(), notebook.cells, changed.union(thinned))
  add_revision(edit state, viewer, notebook.shown_before, views.cell_views(notebook.cells))
}

// A reader was shown `before` until this write, and is now shown `after`.
fn add_revision(edit state: State, viewer: Viewer, before: [CellView], after: [CellView]) {
  claim state.changed_only_cells_of(old state, viewer.notebook_id())
  claim identical(state.orders, (old state).orders) and identical(state.cells, (old state).cells)
  claim if views.are_distinct(after)
      and viewer.revisions(old state, before) returns last
      and viewer.revisions(state, after) returns stored {
    stored.follows(last, before, after)
  }

  noted = viewer.revisions(state, before).next(before, after)
  state.save_revisions(viewer.notebook_id(), views.ids(after), noted)
}
