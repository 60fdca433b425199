import ./changes { Change }
import ./samples { delete, merged, notebook_of, ran, rewrite }
import ./versions

// Returns the stamps of the results that cell "1" keeps.
fn kept_after(made: [Change], byte_limit: Int = quotas.max_bytes) -> Text {
  var cells = merged(notebook_of(["a = 1", "b = a"]), made)
  trim(edit cells, Set.of(["0", "1"]))
  _ = make_room(edit cells, byte_limit)
  stamps(cells[1])
}

fn stale_runs(code: versions.Code) -> List<Change> {
  List.filled_by(6, i => ran("1", code, stamp: "{i}"))
}

test "a cell keeps its four latest results" { expect kept_after(stale_runs("b = a")) == "2 3 4 5" }

test "stale uploads never push out the current result" {
  a = ran("0", "a = 1")
  current = [a, ran("1", "b = a", [("a", a)], "current")]
  expect kept_after(current[..] + stale_runs("b = a")) == "current 2 3 4 5"
}

test "each competing version keeps its latest result" {
  rival = [rewrite("1", "b = 0", "b = 2"), ran("1", "b = 2", stamp: "rival")]
  expect kept_after(rival[..] + stale_runs("b = a")) == "rival 2 3 4 5"
}

test "a deleted cell with no pin keeps none" {
  expect kept_after(stale_runs("b = a") + [delete("1", "b = a")]) == ""
}

test "a deleted cell's results are spare, even before it's trimmed" {
  var cells = merged(notebook_of(["a = 1"]), [ran("0", "a = 1"), delete("0", "a = 1")])
  expect make_room(edit cells, 0) == Set.of(["0"])
  expect cells[0].results.is_empty()
}

test "with no room, a cell with one version keeps just the result that it shows" {
  a = ran("0", "a = 1")
  current = [a, ran("1", "b = a", [("a", a)], "current")]
  expect kept_after(current[..] + stale_runs("b = a"), byte_limit: 0) == "current"
  old_code = ran("1", "b = 0", stamp: "latest")
  expect kept_after(stale_runs("b = a") + [old_code], byte_limit: 0) == "latest"
}

test "with no room, a conflict keeps the result that it shows and the latest of each version" {
  rival = [rewrite("1", "b = 0", "b = 2"), ran("1", "b = 2", stamp: "rival")]
  old_code = ran("1", "b = 0", stamp: "latest")
  expect kept_after(rival[..] + stale_runs("b = a") + [old_code], byte_limit: 0) == "rival 5 latest"
}

// Cell "1" has a pinned result, and then gets `made`.
fn pinned_then(made: [Change]) -> List<Cell> {
  agreed = ran("1", "b = 1", stamp: "pinned")
  var pinned = merged(notebook_of(["a = 1", "b = 1"]), [agreed])
  pinned[1].pin = samples.result_id(agreed)
  var cells = merged(pinned, made)
  trim(edit cells, Set.of(["0", "1"]))
  cells
}

fn stamps(cell: Cell) -> Text { cell.results.map(saved => saved.stamp).join(" ") }

test "a pinned result that's shown is never dropped, even if it's stale" {
  edits: List<Change> = each([], [rewrite("1", "b = 1", "b = 2")])
  var cells = pinned_then(edits + stale_runs("b = 1"))
  expect stamps(cells[1]) == "pinned 2 3 4 5"
  _ = make_room(edit cells, 0)
  expect stamps(cells[1]) == "pinned" and cells[1].pin is not none
}

test "a pinned result that isn't shown is the last spare one to go, and its pin goes too" {
  above = [ran("0", "a = 1", stamp: "spare"), ran("0", "a = 1", stamp: "shown")]
  var cells = pinned_then(above[..] + [rewrite("1", "b = 1", "b = 2")] + stale_runs("b = 2"))
  for _ in 0..4 { _ = make_room(edit cells, quotas.notebook_bytes(cells) - 1) }
  expect cells.map(stamps) == ["shown", "pinned 5"] and cells[1].pin is not none
  expect make_room(edit cells, quotas.notebook_bytes(cells) - 1) == Set.of(["1"])
  expect cells.map(stamps) == ["shown", "5"] and cells[1].pin is none
}

test "a deleted cell keeps just its pinned result, which is the last spare one to go" {
  above = [ran("0", "a = 1", stamp: "spare"), ran("0", "a = 1", stamp: "shown")]
  var cells = pinned_then(above[..] + stale_runs("b = 1") + [delete("1", "b = 1")])
  expect cells.map(stamps) == ["spare shown", "pinned"]
  _ = make_room(edit cells, quotas.notebook_bytes(cells) - 1)
  expect cells.map(stamps) == ["shown", "pinned"] and cells[1].pin is not none
  _ = make_room(edit cells, quotas.notebook_bytes(cells) - 1)
  expect cells.map(stamps) == ["shown", ""] and cells[1].pin is none
}
