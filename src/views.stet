// How cells and their results are shown to clients.
import format
import json { Json }
import ./cells { Cell, have_distinct_ids }
import ./freshness { Judgment, Staleness }
import ./planning
import ./results { SavedResult }
import ./versions { Source }

// A result is superseded if it matches but isn't the one shown. Either a later upload or a pinned
// one matches too, or this is a retry, and the result has been dropped since.
type ResultState = current | stale | superseded

// `reason` says why a result is stale, and `name` which name is at fault, if one is.
pub data Verdict { state: ResultState, reason: Literal? = none, name: Text? = none }
pub Verdict is Json

pub fn verdict(cells: [Cell], judged: Judgment, at: Size, saved: SavedResult) -> Verdict {
  proved require judged.is_of(cells) and at < cells.size
  claim (result.state is :stale) == not freshness.matches(cells, judged.current, at, saved)
  claim if result.state is :current { judged.current_result(cells, at)?.id == saved.id }

  if freshness.staleness(cells, judged.current, at, judged.definers[at], saved) is some(why) {
    (reason, name) = in_words(why)
    return Verdict { state: :stale, reason, name }
  }

  Verdict {
    state: if judged.current_result(cells, at)?.id == saved.id { :current } else { :superseded },
  }
}

fn in_words(why: Staleness) -> (Literal, Text?) {
  match why {
    :deleted => ("deleted", none)
    :conflict => ("conflict", none)
    :code_changed => ("code_changed", none)
    :wrong_inputs(name) => ("wrong_inputs", name)
    :undefined_name(name) => ("undefined_name", name)
    :input_stale(name) => ("input_stale", name)
    :input_changed(name) => ("input_changed", name)
  }
}

pub data VersionView { id: Text, author: Text, source: Source? }
pub VersionView is Json { writes_null = true }

// Only catching up leaves out `output`, or sends its size in its place. `pinned` is true or
// left out.
pub data ResultView {
  id: Text,
  verdict: format.Flat<Verdict>,
  version: Text,
  inputs: Map<Text, Text>,
  stamp: Text,
  output: Text?,
  output_bytes: Size? = none,
  author: Text,
  pinned: Bool?,
}

pub ResultView is Json

// `sources` has the cell that each name is read from, or null if no earlier cell defines it.
pub data CellView {
  id: Text,
  versions: List<VersionView>,
  sources: Map<Text, Text?>,
  result: ResultView?,
}

pub CellView is Json { writes_null = true }

spec fn listed_positions(cells: [Cell], count: Int) -> [Int] {
  range_list(0, count).filter(at => cells.get(at) is some(cell) and not cell.is_deleted())
}

// The view is of the result that the cell should show, and says whether that's current or pinned.
spec fn shows_result(view: ResultView?, cell: Cell, current: Size?) -> Bool {
  saved = cell.results.get(freshness.shown_position(cell, current)) else return view is none
  view is some(shown)
    and shown.id == saved.id
    and shown.version == saved.version
    and identical(shown.inputs, saved.inputs)
    and shown.output == saved.output
    and shown.output_bytes is none
    and (if cell.pin == saved.id { shown.pinned == true } else { shown.pinned is none })
    and shown.verdict.value.state
      == if current is none { ResultState.stale } else { ResultState.current }
}

// The view has every version of the cell, and the result that it should show.
spec fn shows(view: CellView, cells: [Cell], current: [Size?], at: Int) -> Bool {
  0 <= at < cells.size
    and at < current.size
    and view.id == cells[at].id
    and view.versions.size == cells[at].versions.size
    and every index, version in cells[at].versions {
      view.versions[index].id == version.id and view.versions[index].source == version.source
    }
    and shows_result(view.result, cells[at], current[at])
}

pub spec fn are_distinct(shown: [CellView]) -> Bool {
  every at in 0..shown.size {
    every above in 0..at { shown[above].id != shown[at].id }
  }
}

pub fn cell_views(cells: [Cell]) -> List<CellView> {
  // A reader is sent each cell that isn't deleted, in order.
  spec listed = listed_positions(cells, cells.size)
  claim result.size == listed.size
  claim if freshness.judge(cells) returns judgment {
    every index, view in result { shows(view, cells, judgment.current, listed[index]) }
  }

  claim if have_distinct_ids(cells) { are_distinct(result) }

  judged = freshness.judge(cells)
  var views = List<CellView>()
  for at, cell in cells {
    invariant views.size == listed_positions(cells, at).size
    invariant every index, view in views {
      shows(view, cells, judged.current, listed_positions(cells, at)[index])
    }

    if cell.is_deleted() { continue }
    versions = cell.versions.map(version => VersionView {
      id: version.id,
      author: version.author,
      source: version.source,
    })

    views.push(CellView {
      id: cell.id,
      versions,
      sources: sources(cells, judged, at),
      result: result_view(cells, judged, at),
    })
  }

  views
}

pub fn ids(shown: [CellView]) -> List<Text> { shown.map(cell => cell.id) }

fn sources(cells: [Cell], judged: Judgment, at: Size) -> Map<Text, Text?> {
  Map.of(
    cells[at].reads(),
    name => (name, judged.definers[at].get(name).map(from => cells[from].id)),
  )
}

fn result_view(cells: [Cell], judged: Judgment, at: Size) -> ResultView? {
  proved require judged.is_of(cells) and at < cells.size
  claim (result is none) == cells[at].results.is_empty()
  claim shows_result(result, cells[at], judged.current[at])

  saved = cells[at].results[try cells[at].shown(judged.current[at])]
  SavedResult { id, version, inputs, stamp, output, author } = saved
  ResultView {
    id,
    verdict: format.Flat(verdict(cells, judged, at, saved)),
    version,
    inputs,
    stamp,
    output,
    author,
    pinned: if cells[at].is_pinned(saved) { true } else { none },
  }
}

// A tablet skips a cell whose inputs at its turn are those of its `pin`.
pub data PinView { id: Text, inputs: Map<Text, Text> }
pub data RerunView { cell: Text, version: Text, sources: Map<Text, Text?>, pin: PinView? }
data BlockedView { cell: Text, reason: Literal, name: Text? }

pub data PlanView { rerun: List<RerunView>, blocked: List<BlockedView> }
pub PlanView is Json

// The entry has the cell's pinned result exactly if that ran the entry's version.
pub spec fn gives_pin(entry: RerunView, cell: Cell) -> Bool {
  pin = entry.pin else return every saved in cell.results {
    cell.pin != saved.id or saved.version != entry.version
  }

  cell.pin == pin.id and any saved in cell.results {
    saved.id == pin.id and saved.version == entry.version and identical(saved.inputs, pin.inputs)
  }
}

pub fn plan_view(cells: [Cell]) -> PlanView {
  // An editor is sent the plan's cells, in its order, each with the version to run and its pin.
  claim if freshness.judge(cells) returns judgment
      and planning.plan(cells, judgment) returns planned {
    result.rerun.size == planned.rerun.size and every step, at in planned.rerun {
      result.rerun[step].cell == cells[at].id
        and cells[at].has_version(result.rerun[step].version)
        and gives_pin(result.rerun[step], cells[at])
    }
  }

  judged = freshness.judge(cells)
  plan = planning.plan(cells, judged)
  rerun = plan.rerun.map(at => RerunView {
    cell: cells[at].id,
    version: cells[at].versions[0].id,
    sources: sources(cells, judged, at),
    pin: pin_view(cells[at]),
  })

  blocked = plan.blocked.map((at, obstacle) => {
    cell = cells[at].id
    match obstacle {
      :conflict => BlockedView { cell, reason: "conflict", name: none }
      :undefined_name(name) => BlockedView { cell, reason: "undefined_name", name }
      :input_blocked(name) => BlockedView { cell, reason: "input_blocked", name }
    }
  })

  PlanView { rerun, blocked }
}

// A pinned result of other code is left out, since no run above can make it match.
fn pin_view(cell: Cell) -> PinView? {
  pinned =
    try cell.results.last_where(saved => cell.is_pinned(saved) and cell.has_version(saved.version))
  PinView { id: pinned.id, inputs: pinned.inputs }
}
