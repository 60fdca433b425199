// When each thing that a reader is shown last changed. That's enough to catch up from any revision,
// so no earlier state of a notebook is kept.
import ./views { CellView }

// `order` is the revision at which the list of shown cells last changed.
pub data NotebookRevisions { latest: Int, order: Int }

// The revision at which each part of a cell last changed. A result can change and keep its id, as
// when it goes stale.
pub data CellRevisions { versions: Int, sources: Int, result: Int, result_id: Int }

// `cells` has an item for each cell that's shown, in the same order.
pub data Revisions { notebook: NotebookRevisions, cells: List<CellRevisions> }

pub const of_new_notebook = NotebookRevisions { latest: 0, order: 0 }

// As if one batch had made all that's shown.
pub fn after_one_batch(shown: [CellView]) -> NotebookRevisions {
  NotebookRevisions { latest: 1, order: if shown.is_empty() { 0 } else { 1 } }
}

pub fn appeared_at(revision: Int) -> CellRevisions {
  CellRevisions { versions: revision, sources: revision, result: revision, result_id: revision }
}

pub type Part = versions | sources | result | result_id

pub spec fn CellRevisions.of(self, part: Part) -> Int {
  match part {
    :versions => @versions
    :sources => @sources
    :result => @result
    :result_id => @result_id
  }
}

pub spec fn is_alike(part: Part, was: CellView, now: CellView) -> Bool {
  was.id == now.id and match part {
    :versions => was.versions == now.versions
    :sources => was.sources == now.sources
    :result => was.result == now.result
    :result_id => was.result?.id == now.result?.id
  }
}

// There's one more revision than in `last`, and just what differs from `before` changed at it.
pub spec fn Revisions.follows(
  self,
  last: Revisions,
  before: [CellView],
  after: [CellView],
) -> Bool {
  latest = @notebook.latest
  latest == last.notebook.latest + 1
    and @notebook.order
      == (if views.ids(before) == views.ids(after) { last.notebook.order } else { latest })
    and last.cells.size == before.size
    and @cells.size == after.size
    and every at, cell in after {
      every part: Part {
        @cells[at].of(part) == match before.find_last_where(was => was.id == cell.id) {
          some(from) if is_alike(part, before[from], cell) => last.cells[from].of(part)
          else => latest
        }
      }
    }
}

// Adds a revision, in which a reader goes from being shown `before` to being shown `after`.
pub fn Revisions.next(self, before: [CellView], after: [CellView]) -> Revisions {
  require @cells.size == before.size
  claim result.follows(self, before, after)

  latest = @notebook.latest + 1
  is_same_order = views.ids(before) == views.ids(after)
  positions = positions_by_id(before)
  cells = after.map(cell => match positions.get(cell.id) {
    none => appeared_at(latest)
    some(at) => @cells[at].next(before[at], cell, latest)
  })

  Revisions {
    notebook: NotebookRevisions {
      latest,
      order: if is_same_order { @notebook.order } else { latest },
    },
    cells,
  }
}

fn CellRevisions.next(self, was: CellView, now: CellView, latest: Int) -> CellRevisions {
  // A new part won't compile until it's listed here.
  CellView { id: _, versions, sources, result: shown } = now
  CellRevisions {
    versions: if was.versions == versions { @versions } else { latest },
    sources: if was.sources == sources { @sources } else { latest },
    result: if was.result == shown { @result } else { latest },
    result_id: if was.result?.id == shown?.id { @result_id } else { latest },
  }
}

fn positions_by_id(shown: [CellView]) -> Map<Text, Size> {
  claim every id: Text {
    result.get(id) == shown.find_last_where(cell => cell.id == id)
  }

  var positions = Map<Text, Size>()
  for at, cell in shown { positions[cell.id] = at }
  positions
}
