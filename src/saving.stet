// Loads a notebook, changes it and stores it again. A claim can't see into a handler's write, so
// the routes in sync.stet leave that work to these functions.
import error
import server/private_rows { Private }
import ./access { Viewer }
import ./batches
import ./cells { Cell }
import ./changes { Change }
import ./freshness
import ./quotas
import ./receipts { Receipt }
import ./retention
import ./state { State }
import ./views { CellView }

pub data Sender { member_id: Text, name: Text, device: Text }
pub data Received { cells: List<Cell>, is_repeat: Bool }

// Saves a batch along with its receipt, unless it has been saved already.
pub fn receive(
  edit state: State,
  viewer: Viewer,
  sender: Sender,
  sent: Receipt,
  made: [Change],
) -> Received {
  spec id = viewer.notebook_id()
  spec last = (old state).receipt(id, sender.member_id, sender.device)

  // Only a device's next batch changes anything, and it uses up its number.
  claim if fails or result.is_repeat { identical(state, old state) }
  claim if succeeds and not result.is_repeat { sent.sequence == (last?.sequence else 0) + 1 }
  claim if succeeds { state.receipt(id, sender.member_id, sender.device) == sent }

  // A batch that's acknowledged has been saved, and a retry is always acknowledged.
  claim (succeeds and result.is_repeat) == (last == sent)
  claim if succeeds and (old state).is_intact(id) { state.holds(id, result.cells) }
  claim if succeeds
      and not result.is_repeat
      and (old state).is_intact(id)
      and viewer.cells(old state) returns before {
    batches.loses_no_edit(before, result.cells, made, sender.name)
  }

  // The whole batch is saved, with its moves and its uploads, and only `save_batch` refuses it.
  claim before save_batch(_, _, passed, author, byte_limit) {
    identical(passed, made) and author == sender.name and byte_limit == quotas.promised_bytes()
  }

  claim if succeeds and not result.is_repeat { save_batch returned _ }
  claim if fails and sent.sequence == (last?.sequence else 0) + 1 { save_batch failed _ }

  saved = viewer.receipt(state, sender.member_id, sender.device)
  match receipts.arrival(saved, sent) {
    :next => {
      cells = save_batch(edit state, viewer, made, sender.name)
      notebook_id = viewer.notebook_id()
      state.receipts.put((notebook_id, sender.member_id, sender.device), Private(notebook_id, sent))
      Received { cells, is_repeat: false }
    }
    :repeat => Received { cells: viewer.cells(state), is_repeat: true }
    :out_of_sequence => {
      expected = (saved?.sequence else 0) + 1
      fail error.conflict("this device's next batch is number {expected}", code: "out_of_sequence")
    }
  }
}

// Returns the notebook's cells, as they're now stored.
pub fn save_batch(
  edit state: State,
  viewer: Viewer,
  made: [Change],
  author: Str,
  byte_limit: Int = quotas.max_bytes,
) -> List<Cell> {
  spec id = viewer.notebook_id()
  claim if fails { identical(state, old state) }
  claim state.changed_only_cells_of(old state, id)
  claim if succeeds and (old state).is_intact(id) {
    state.is_intact(id) and state.holds(id, result)
  }

  claim if succeeds and (old state).is_intact(id) and viewer.cells(old state) returns before {
    batches.loses_no_edit(before, result, made, author)
  }

  // What's stored has the order, the code and the shown results that merging gave.
  claim if succeeds
      and batches.merged(viewer.cells(old state), made, author) returns merged
      and freshness.judge(merged) returns was
      and freshness.judge(result) returns now {
    result.size == merged.size and every at in 0..merged.size {
      retention.looks_the_same(merged[at], result[at], was.current[at], now.current[at])
    }
  }

  // If what merging gave fits, no pinned result is lost.
  claim if succeeds
      and viewer.cells(old state) returns before
      and batches.merged(before, made, author) returns merged
      and quotas.notebook_size(merged) <= byte_limit {
    changes.keeps_pins(before, result)
  }

  // It makes one revision, at which just what a reader is shown differently has changed.
  claim if succeeds
      and (old state).is_intact(id)
      and views.cell_views(viewer.cells(old state)) returns before
      and views.cell_views(result) returns after
      and viewer.revisions(old state, before) returns last
      and viewer.revisions(state, after) returns noted {
    noted.follows(last, before, after)
  }

  // A cell can be many megabytes, so it's only written if the batch altered it, or to make room.
  claim before State.save_cells(_, _, _, written) {
    every cell_id in written {
      any change in made { change.alters(cell_id) }
        or any retention.make_room returned thinned { thinned.has(cell_id) }
    }
  }

  // Only an unknown cell or a quota refuses a batch, as the claims on these two functions say.
  claim if fails { batches.merge failed _ or save failed _ }

  var cells = viewer.cells(state)
  shown = views.cell_views(cells)
  spec stored = cells
  batches.merge(edit cells, made, author)
  spec untrimmed = cells
  save(edit state, viewer.notebook_id(), edit cells, batches.altered_ids(made), byte_limit)
  proof retention.pins_outlast_dropping(stored, untrimmed, cells)
  add_revision(edit state, viewer, shown, views.cell_views(cells))
  cells
}

pub fn save_choice(edit state: State, viewer: Viewer, cell_id: Str, keep: Str, over: [Text]) {
  spec id = viewer.notebook_id()
  claim if fails { identical(state, old state) }
  claim state.changed_only_cells_of(old state, id)
  claim if (old state).is_intact(id) { state.is_intact(id) }
  claim if succeeds
      and (old state).is_intact(id)
      and viewer.cells(old state) returns before
      and viewer.cells(state) returns after {
    is_chosen(before, after, cell_id, keep, over)
  }

  claim if fails and (old state).is_intact(id) and viewer.cells(old state) returns before {
    save failed _ or not any cell in before { cell.id == cell_id and cell.has_version(keep) }
  }

  claim if succeeds
      and (old state).is_intact(id)
      and views.cell_views(viewer.cells(old state)) returns before
      and views.cell_views(viewer.cells(state)) returns after
      and viewer.revisions(old state, before) returns last
      and viewer.revisions(state, after) returns noted {
    noted.follows(last, before, after)
  }

  claim if succeeds
      and (old state).is_intact(id)
      and viewer.cells(old state) returns before
      and viewer.cells(state) returns after
      and quotas.notebook_size(before) <= quotas.promised_bytes() {
    after.size == before.size
      and every at, cell in after { retention.keeps_pinned_result(before[at], cell) }
  }

  claim before save(_, _, _, _, byte_limit, _) { byte_limit == quotas.promised_bytes() }

  var cells = viewer.cells(state)
  shown = views.cell_views(cells)
  at = error.found(cells.find_where(cell => cell.id == cell_id))
  spec stored = cells
  if not cells[at].choose(keep, over) {
    fail error.conflict("the cell no longer has that version", code: "version_gone")
  }

  prove quotas.cell_size(cells[at]) <= quotas.cell_size(stored[at])
  prove quotas.notebook_size(cells) <= quotas.notebook_size(stored)
  save(edit state, viewer.notebook_id(), edit cells, Set.of([cells[at].id]), quotas.max_bytes)
  add_revision(edit state, viewer, shown, views.cell_views(cells))
}

// The cell has `keep`, and has lost just the other versions in `over`. No other code has changed.
spec fn is_chosen(before: [Cell], after: [Cell], cell_id: Str, keep: Str, over: [Text]) -> Bool {
  after.size == before.size and every at, cell in before {
    after[at].id == cell.id
      and if cell.id == cell_id {
        cell.has_version(keep)
          and after[at].versions
            == cell.versions.filter(version => version.id == keep or not over.has(version.id))
      } else {
        after[at].versions == cell.versions
      }
  }
}

// Pins one of the cell's results, or takes its pin off if `pin` is none.
pub fn save_pin(edit state: State, viewer: Viewer, cell_id: Str, pin: Text?) {
  spec id = viewer.notebook_id()
  claim if fails { identical(state, old state) }
  claim state.changed_only_cells_of(old state, id)
  claim if (old state).is_intact(id) { state.is_intact(id) }

  // No cell's code or place changes.
  claim if (old state).is_intact(id)
      and viewer.cells(old state) returns before
      and viewer.cells(state) returns after {
    after.size == before.size and every at, cell in before {
      after[at].id == cell.id and identical(after[at].versions, cell.versions)
    }
  }

  // Nor is any result lost. `save` never stores a larger notebook than this.
  claim if succeeds
      and (old state).is_intact(id)
      and viewer.cells(old state) returns before
      and viewer.cells(state) returns after
      and quotas.notebook_size(before) <= quotas.promised_bytes() {
    after.size == before.size and every at, cell in before {
      identical(after[at], if cell.id == cell_id { Cell { ..cell, pin } } else { cell })
    }
  }

  // What's saved is the notebook with just that cell's pin changed.
  claim if succeeds { save returned _ }
  claim before save(_, _, passed, _, byte_limit, _) {
    byte_limit == quotas.promised_bytes()
      and if (old state).is_intact(id) and viewer.cells(old state) returns before {
        passed.size == before.size and every at, cell in before {
          identical(passed[at], if cell.id == cell_id { Cell { ..cell, pin } } else { cell })
        }
      }
  }

  claim if (old state).is_intact(id) and viewer.cells(old state) returns before {
    save failed _
      or succeeds == any cell in before {
        cell.id == cell_id
          and (pin is none
            or (not cell.is_deleted() and any saved in cell.results { pin == saved.id }))
      }
  }

  claim if succeeds
      and (old state).is_intact(id)
      and views.cell_views(viewer.cells(old state)) returns before
      and views.cell_views(viewer.cells(state)) returns after
      and viewer.revisions(old state, before) returns last
      and viewer.revisions(state, after) returns noted {
    noted.follows(last, before, after)
  }

  var cells = viewer.cells(state)
  shown = views.cell_views(cells)
  at = error.found(cells.find_where(cell => cell.id == cell_id))
  if pin is some(wanted) and not cells[at].can_pin(wanted) {
    fail error.conflict("the cell doesn't keep that result", code: "result_gone")
  }

  // The cell isn't trimmed, so a result that loses its pin by mistake can be pinned again.
  cells[at].pin = pin
  changed = Set.of([cells[at].id])
  save(edit state, viewer.notebook_id(), edit cells, changed, quotas.max_bytes, trims: false)
  add_revision(edit state, viewer, shown, views.cell_views(cells))
}

// Every write of cells goes through here. `changed` has the ids of those that it altered.
fn save(
  edit state: State,
  id: Str,
  edit cells: List<Cell>,
  changed: Set<Text>,
  byte_limit: Int,
  trims: Bool = true,
) {
  claim if fails { identical(state, old state) }
  claim state.changed_only_cells_of(old state, id)
  claim identical(state.notebook_revisions, (old state).notebook_revisions)
  claim identical(state.cell_revisions, (old state).cell_revisions)
  claim if succeeds and (old state).holds_all_but(id, old cells, changed) {
    state.holds(id, cells) and state.is_intact(id)
  }

  // Whatever results it drops, nothing that's shown changes.
  claim cells.size == (old cells).size
  claim every at, cell in old cells {
    cells[at].id == cell.id and identical(cells[at].versions, cell.versions)
  }

  claim every at, cell in cells { retention.keeps_competing_results((old cells)[at], cell) }
  claim if freshness.judge(old cells) returns was and freshness.judge(cells) returns now {
    every at in 0..cells.size {
      retention.looks_the_same((old cells)[at], cells[at], was.current[at], now.current[at])
    }
  }

  // A write that fits loses no pinned result, whatever has become of its cell.
  claim if quotas.notebook_size(old cells) <= byte_limit {
    every at, cell in cells { retention.keeps_pinned_result((old cells)[at], cell) }
  }

  // Only a quota refuses it, and a notebook is full only if it has no spare results left.
  claim succeeds
    == (quotas.has_few_cells_and_versions(cells) and quotas.notebook_size(cells) <= byte_limit)
  claim if quotas.notebook_size(cells) > byte_limit and freshness.judge(cells) returns now {
    retention.has_no_spares(cells, now.current)
  }

  if trims { retention.trim(edit cells, changed) }
  thinned = retention.make_room(edit cells, byte_limit)
  quotas.check(cells, byte_limit)
  state.save_cells(id, cells, changed.union(thinned))
}

// Follows each `save`. A reader was shown `before` until then, and is now shown `after`.
fn add_revision(edit state: State, viewer: Viewer, before: [CellView], after: [CellView]) {
  claim state.changed_only_cells_of(old state, viewer.notebook_id())
  claim identical(state.orders, (old state).orders) and identical(state.cells, (old state).cells)
  claim if views.are_distinct(after)
      and viewer.revisions(old state, before) returns last
      and viewer.revisions(state, after) returns stored {
    stored.follows(last, before, after)
  }

  noted = viewer.revisions(state, before).next(before, after)
  state.save_revisions(viewer.notebook_id(), views.ids(after), noted)
}
