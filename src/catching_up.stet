// What a tablet is sent to bring its copy of a notebook up to date.
import json { Json }
import ./revisions { CellRevisions, Revisions }
import ./views { CellView, ResultView, VersionView }

// A part is none if it's unchanged, and `result` is `some(none)` if the cell now has no result.
pub data CellUpdate {
  id: Text,
  versions: List<VersionView>?,
  sources: Map<Text, Text?>?,
  result: ResultView??,
}

pub CellUpdate is Json

pub data Update { revision: Int, order: List<Text>?, cells: List<CellUpdate> }
pub Update is Json

pub fn update(shown: [CellView], noted: Revisions, since: Int, max_output: Int?) -> Update {
  var cells = List<CellUpdate>()
  for at, cell in shown {
    if cell_update(cell, noted.cells[at], since, max_output) is some(entry) { cells.push(entry) }
  }

  Update {
    revision: noted.notebook.latest,
    order: if noted.notebook.order > since { views.ids(shown) } else { none },
    cells,
  }
}

fn cell_update(
  cell: CellView,
  changed: CellRevisions,
  since: Int,
  max_output: Int?,
) -> CellUpdate? {
  if changed.versions <= since and changed.sources <= since and changed.result <= since {
    return none
  }

  CellUpdate {
    id: cell.id,
    versions: if changed.versions > since { cell.versions } else { none },
    sources: if changed.sources > since { cell.sources } else { none },
    result: if changed.result > since {
      some(cell.result.map(shown => result_update(shown, changed.result_id > since, max_output)))
    } else {
      none
    },
  }
}

fn result_update(shown: ResultView, is_new: Bool, max_output: Int?) -> ResultView {
  if not is_new { return ResultView { ..shown, output: none } }
  if max_output is some(limit) and shown.output is some(output) and output.size > limit {
    return ResultView { ..shown, output: none, output_bytes: output.size }
  }

  shown
}
