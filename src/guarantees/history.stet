// What the claims on one write and one reply add up to, over a notebook's whole life. This module
// is only proofs, and nothing calls it. Its `history` has what a reader was shown at each revision,
// which the service never stores.
import ../catching_up { CellUpdate, Update, entry_of }
import ../revisions { Part, Revisions, is_alike }
import ../views { CellView, ResultView }

spec fn order_of(shown: [CellView]) -> [Text] { shown.map(cell => cell.id) }

spec fn cell_in(shown: [CellView], id: Text) -> CellView? {
  at = shown.find_last_where(cell => cell.id == id) else return none
  shown[at]
}

// The cell was shown, with this part as it is now, at every revision from `since` to `latest`.
spec fn has_stayed(
  history: [List<CellView>],
  since: Int,
  latest: Int,
  cell: CellView,
  part: Part,
) -> Bool {
  every revision, shown in history {
    if since <= revision <= latest {
      cell_in(shown, cell.id) is some(was) and is_alike(part, was, cell)
    }
  }
}

spec fn has_order_stayed(history: [List<CellView>], since: Int, latest: Int, ids: [Text]) -> Bool {
  every revision, shown in history {
    if since <= revision <= latest { order_of(shown) == ids }
  }
}

// What's recorded tells exactly what has changed since each revision.
spec fn sums_up(noted: Revisions, history: [List<CellView>]) -> Bool {
  latest = noted.notebook.latest
  0 <= latest < history.size
    and noted.cells.size == history[latest].size
    and every since in 0..=latest {
      (noted.notebook.order <= since)
        == has_order_stayed(history, since, latest, order_of(history[latest]))
    }
    and every at, cell in history[latest] {
      every since in 0..=latest {
        every part: Part {
          (noted.cells[at].of(part) <= since) == has_stayed(history, since, latest, cell, part)
        }
      }
    }
}

pub proof fn a_new_notebook_is_summed_up(history: [List<CellView>]) {
  require history.size > 0 and history[0].is_empty()
  claim sums_up(Revisions { notebook: revisions.of_new_notebook, cells: [] }, history)
}

pub proof fn an_older_notebook_is_summed_up(noted: Revisions, history: [List<CellView>]) {
  require history.size > 1 and history[0].is_empty() and views.are_distinct(history[1])
  require noted.notebook == revisions.after_one_batch(history[1])
  require noted.cells == history[1].map(_ => revisions.appeared_at(1))
  claim sums_up(noted, history)
}

// `saving.is_one_write` says that what each write stores `follows` what was there.
pub proof fn each_write_keeps_it_summed_up(
  last: Revisions,
  noted: Revisions,
  history: [List<CellView>],
) {
  require sums_up(last, history) and last.notebook.latest + 1 < history.size
  require views.are_distinct(history[last.notebook.latest + 1])
  require noted.follows(last, history[last.notebook.latest], history[last.notebook.latest + 1])
  claim sums_up(noted, history)

  latest = noted.notebook.latest
  prove every at, cell in history[latest] {
    every since in 0..=latest {
      every part: Part {
        (noted.cells[at].of(part) <= since) == has_stayed(history, since, latest, cell, part)
      }
    }
  } by {
    stays_one_more(history, since, latest, at, part)
  }
}

proof fn stays_one_more(history: [List<CellView>], since: Int, latest: Int, at: Int, part: Part) {
  require 0 <= since <= latest < history.size and 0 <= at < history[latest].size
  require views.are_distinct(history[latest])

  spec cell = history[latest][at]
  claim has_stayed(history, since, latest, cell, part)
    == (since == latest
      or (cell_in(history[latest - 1], cell.id) is some(was)
        and is_alike(part, was, cell)
        and has_stayed(history, since, latest - 1, was, part)))

  if since < latest
      and cell_in(history[latest - 1], cell.id) is some(was)
      and is_alike(part, was, cell) {
    prove every earlier: CellView {
      is_alike(part, earlier, was) == is_alike(part, earlier, cell)
    } by {
      likeness_carries_over(part, earlier, was, cell)
    }
  }
}

proof fn likeness_carries_over(part: Part, earlier: CellView, was: CellView, now: CellView) {
  require is_alike(part, was, now)
  claim is_alike(part, earlier, was) == is_alike(part, earlier, now)
}

// A tablet fetches an output that was deferred, and keeps its own if it was sent neither.
spec fn filled_in(sent: ResultView, held: CellView?, fetched: Text?) -> ResultView {
  if sent.output_bytes is not none {
    return ResultView { ..sent, output: fetched, output_bytes: none }
  }

  if sent.output is none { ResultView { ..sent, output: output_of(held) } } else { sent }
}

spec fn output_of(cell: CellView?) -> Text? {
  if cell is some(view) and view.result is some(shown) { shown.output } else { none }
}

// Applying the entry to the tablet's copy of the cell, if it has one, gives `cell`.
spec fn brings_up_to_date(entry: CellUpdate?, held: CellView?, cell: CellView) -> Bool {
  sent = entry else return held == cell
  (sent.versions else held?.versions) == cell.versions
    and (sent.sources else held?.sources) == cell.sources
    and match sent.result {
      none => held is some(was) and was.result == cell.result
      some(none) => cell.result is none
      some(some(view)) => cell.result == filled_in(view, held, output_of(cell))
    }
}

// The whole notebook has every output, as `cell_views` claims. A result's id is a hash of its
// output, among other things.
spec fn has_plain_output(held: CellView?, cell: CellView) -> Bool {
  shown = cell.result else return true
  shown.output is not none
    and shown.output_bytes is none
    and if held is some(was) and was.result?.id == shown.id { output_of(held) == shown.output }
}

// Sending a result's output, or its size, counts as sending `result_id`.
spec fn sends(entry: CellUpdate?, part: Part) -> Bool {
  sent = entry else return false
  match part {
    :versions => sent.versions is not none
    :sources => sent.sources is not none
    :result => sent.result is not none
    :result_id =>
      sent.result is some(some(view)) and (view.output is not none or view.output_bytes is not none)
  }
}

pub fn catch_up(
  noted: Revisions,
  history: [List<CellView>],
  since: Size,
  max_output: Int?,
) -> Update {
  proved require sums_up(noted, history) and since <= noted.notebook.latest
  spec latest = noted.notebook.latest
  proved require views.are_distinct(history[latest])
  proved require every cell in history[latest] {
    has_plain_output(cell_in(history[since], cell.id), cell)
  }

  // A copy from any revision becomes exactly what the whole notebook shows.
  claim (result.order else order_of(history[since])) == order_of(history[latest])
  claim every cell in history[latest] {
    brings_up_to_date(entry_of(result.cells, cell.id), cell_in(history[since], cell.id), cell)
  }

  // Nothing is sent that has stayed the same all along.
  claim (result.order is none)
    == has_order_stayed(history, since, latest, order_of(history[latest]))
  claim every cell in history[latest] {
    every part: Part {
      if has_stayed(history, since, latest, cell, part) {
        not sends(entry_of(result.cells, cell.id), part)
      }
    }
  }

  catching_up.update(history[noted.notebook.latest], noted, since, max_output)
}
