// Decides which results still match the code and the inputs that produced them. Nothing here is
// stored, so a verdict can't fall behind an edit.
import ./cells { Cell }
import ./names { Definers }
import ./results { SavedResult }

// For each cell, the position of its current result among its results, if it has one.
pub type Currents = List<Size?>

// The rule. `current` only matters for the cells above `at`.
pub spec fn matches(cells: [Cell], current: [Size?], at: Int, saved: SavedResult) -> Bool {
  0 <= at < cells.size
    and cells[at].versions.size == 1
    and cells[at].versions[0].source is not none
    and cells[at].versions[0].id == saved.version
    and every name, _ in saved.inputs { cells[at].reads().has(name) }
    and every name in cells[at].reads() {
      names.nearest(cells, at, name) is some(from)
        and from < current.size
        and current[from] is some(upstream)
        and upstream < cells[from].results.size
        and saved.inputs.get(name) == cells[from].results[upstream].id
    }
}

// A cell prefers its pinned result to the others, and otherwise a later upload to an earlier one.
spec fn prefers(cell: Cell, one: Int, other: Int) -> Bool {
  (is_one_pinned, is_other_pinned) = (has_pin_at(cell, one), has_pin_at(cell, other))
  if is_one_pinned == is_other_pinned { one > other } else { is_one_pinned }
}

pub spec fn has_pin_at(cell: Cell, at: Int) -> Bool {
  0 <= at < cell.results.size and cell.pin == cell.results[at].id
}

// Of a cell's results that match, the one that it prefers is current.
pub spec fn is_judged(cells: [Cell], current: [Size?], at: Int) -> Bool {
  0 <= at < cells.size
    and at < current.size
    and (if current[at] is some(chosen) {
      chosen < cells[at].results.size and matches(cells, current, at, cells[at].results[chosen])
    })
    and every other in 0..cells[at].results.size {
      if matches(cells, current, at, cells[at].results[other]) {
        current[at] is some(chosen) and not prefers(cells[at], other, chosen)
      }
    }
}

// A cell shows its current result, or else its pinned one, or else its latest. This is -1 if it has
// no results.
pub spec fn shown_position(cell: Cell, current: Size?) -> Int {
  if current is some(at) { return at }
  if cell.results.find_last_where(saved => cell.pin == saved.id) is some(at) { return at }
  cell.results.size - 1
}

pub spec fn current_id(cells: [Cell], current: [Size?], at: Int) -> Text? {
  if not (0 <= at < cells.size and at < current.size) { return none }
  cells[at].results.get(try current[at])?.id
}

pub data Judgment { definers: List<Definers>, current: Currents }

pub spec fn Judgment.is_of(self, cells: [Cell]) -> Bool {
  @definers.size == cells.size
    and @current.size == cells.size
    and every at in 0..cells.size { names.are_definers(cells, at, @definers[at]) }
    and every at in 0..cells.size { is_judged(cells, @current, at) }
}

pub fn Judgment.current_result(self, cells: [Cell], at: Size) -> read SavedResult? {
  cells[at].results[try @current[at]]
}

pub fn judge(cells: [Cell]) -> Judgment {
  claim result.is_of(cells)

  definers = names.resolve(cells)
  var current = Currents()
  for at, cell in cells {
    invariant current.size == at
    invariant every done in 0..at { is_judged(cells, current, done) }

    pinned = cell.results.find_last_where(saved => {
      cell.is_pinned(saved) and staleness(cells, current, at, definers[at], saved) is none
    })

    current.push(
      pinned else cell.results.find_last_where(
        saved => staleness(cells, current, at, definers[at], saved) is none
      )
    )
  }

  Judgment { definers, current }
}

// The cases that hold a text say which name is at fault.
pub type Staleness =
  | deleted
  | conflict
  | code_changed
  | wrong_inputs(Text)
  | undefined_name(Text)
  | input_stale(Text)
  | input_changed(Text)

// Says why a result of the cell at `at` doesn't match, or returns none if it does.
pub fn staleness(
  cells: [Cell],
  current: [Size?],
  at: Size,
  definers: Definers,
  saved: SavedResult,
) -> Staleness? {
  proved require names.are_definers(cells, at, definers)
  claim (result is none) == matches(cells, current, at, saved)

  cell = cells[at]
  if cell.has_conflict() { return :conflict }
  if cell.is_deleted() { return :deleted }
  if not cell.has_version(saved.version) { return :code_changed }
  for name in cell.reads() {
    input = saved.inputs.get(name) else return :wrong_inputs(name)
    from = definers.get(name) else return :undefined_name(name)
    upstream = current[from] else return :input_stale(name)
    if cells[from].results[upstream].id != input { return :input_changed(name) }
  }

  for name, _ in saved.inputs {
    if not definers.has(name) { return :wrong_inputs(name) }
  }

  none
}
