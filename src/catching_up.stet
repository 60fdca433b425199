// What a tablet is sent to bring its copy of a notebook up to date.
import json { Json }
import ./revisions { CellRevisions, Revisions }
import ./views { CellView, ResultView, VersionView }

// A part is none if it's unchanged, and `result` is `some(none)` if the cell now has no result.
pub data CellUpdate {
  id: Text,
  versions: List<VersionView>?,
  sources: Map<Text, Text?>?,
  result: ResultView??,
}

pub CellUpdate is Json

pub data Update { revision: Int, order: List<Text>?, cells: List<CellUpdate> }
pub Update is Json

pub spec fn entry_of(cells: [CellUpdate], id: Text) -> CellUpdate? {
  cells.last_where(entry => entry.id == id)
}

// The entry has just the parts that changed after `since`, and there's none if no part did.
pub spec fn is_entry_for(
  entry: CellUpdate?,
  cell: CellView,
  changed: CellRevisions,
  since: Int,
  max_output: Int?,
) -> Bool {
  is_due = changed.versions > since or changed.sources > since or changed.result > since
  sent = entry else return not is_due
  is_due
    and (if changed.versions > since {
      sent.versions == cell.versions
    } else {
      sent.versions is none
    })
    and (if changed.sources > since { sent.sources == cell.sources } else { sent.sources is none })
    and (sent.result is not none) == (changed.result > since)
    and match (sent.result, cell.result) {
      (none, _) | (some(none), none) => true
      (some(some(view)), some(shown)) =>
        is_sent_for(view, shown, changed.result_id > since, max_output)
      else => false
    }
}

// Only a new result has its output, or else its size if that's over the limit.
spec fn is_sent_for(sent: ResultView, shown: ResultView, is_new: Bool, max_output: Int?) -> Bool {
  identical(
    sent,
    if not is_new {
      ResultView { ..shown, output: none }
    } else if shown.output is some(output) and output.size > (max_output else output.size) {
      ResultView { ..shown, output: none, output_bytes: output.size }
    } else {
      shown
    },
  )
}

pub fn update(shown: [CellView], noted: Revisions, since: Int, max_output: Int?) -> Update {
  require noted.cells.size == shown.size
  claim result.revision == noted.notebook.latest
  claim if noted.notebook.order > since {
    result.order == views.ids(shown)
  } else {
    result.order is none
  }

  claim every entry in result.cells {
    any cell in shown { cell.id == entry.id }
  }

  claim if views.are_distinct(shown) {
    every at, cell in shown {
      is_entry_for(entry_of(result.cells, cell.id), cell, noted.cells[at], since, max_output)
    }
  }

  var cells = List<CellUpdate>()
  for at, cell in shown {
    invariant every entry in cells {
      any done in 0..at { shown[done].id == entry.id }
    }

    invariant if views.are_distinct(shown) {
      every done in 0..at {
        is_entry_for(
          entry_of(cells, shown[done].id),
          shown[done],
          noted.cells[done],
          since,
          max_output,
        )
      }
    }

    if cell_update(cell, noted.cells[at], since, max_output) is some(entry) { cells.push(entry) }
  }

  Update {
    revision: noted.notebook.latest,
    order: if noted.notebook.order > since { views.ids(shown) } else { none },
    cells,
  }
}

fn cell_update(
  cell: CellView,
  changed: CellRevisions,
  since: Int,
  max_output: Int?,
) -> CellUpdate? {
  if changed.versions <= since and changed.sources <= since and changed.result <= since {
    return none
  }

  CellUpdate {
    id: cell.id,
    versions: if changed.versions > since { cell.versions } else { none },
    sources: if changed.sources > since { cell.sources } else { none },
    result: if changed.result > since {
      some(cell.result.map(shown => result_update(shown, changed.result_id > since, max_output)))
    } else {
      none
    },
  }
}

fn result_update(shown: ResultView, is_new: Bool, max_output: Int?) -> ResultView {
  if not is_new { return ResultView { ..shown, output: none } }
  if max_output is some(limit) and shown.output is some(output) and output.size > limit {
    return ResultView { ..shown, output: none, output_bytes: output.size }
  }

  shown
}
