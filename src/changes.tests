import ./samples { delete, merged, notebook_of, rewrite, version_id }

fn three_cells() -> List<Cell> { notebook_of(["a = 1", "b = 1", "c = 1"]) }

fn order_after(made: [Change]) -> Text {
  merged(three_cells(), made).filter(cell => not cell.is_deleted()).map(cell => cell.id).join(" ")
}

test "a cell is added or moved to the top, or just after another" {
  expect order_after([samples.add("x", none, "x = 1")]) == "x 0 1 2"
  expect order_after([samples.add("x", "1", "x = 1")]) == "0 1 x 2"
  expect order_after([samples.move("2", none)]) == "2 0 1"
  expect order_after([samples.move("2", "0")]) == "0 2 1"
  expect order_after([samples.move("0", "1")]) == "1 0 2"
  expect order_after([samples.move("0", "2")]) == "1 2 0"
  expect order_after([samples.move("1", "0")]) == "0 1 2"
}

test "one editor's move and another's edit of a cell both take effect, in either order" {
  (moved, edited) = (samples.move("2", none), rewrite("2", "c = 1", "c = 2"))
  cells = merged(three_cells(), [moved, edited])
  expect cells == merged(three_cells(), [edited, moved])
  expect cells[0].versions.map(version => version.id) == [version_id("c = 2")]
}

test "moves that cross lose no cell, and the later of two moves decides" {
  expect order_after([samples.move("0", "2"), samples.move("2", "0")]) == "1 0 2"
  expect order_after([samples.move("1", none), samples.move("1", "2")]) == "0 2 1"
}

test "two editors' new cells in one gap aren't interleaved" {
  anns = [samples.add("a1", "0", "x = 1"), samples.add("a2", "a1", "x = 2")]
  bos = [samples.add("b1", "0", "y = 1"), samples.add("b2", "b1", "y = 2")]
  expect order_after(anns[..] + bos[..]) == "0 b1 b2 a1 a2 1 2"
}

test "a deleted cell keeps its place for those who hadn't seen it go" {
  gone = delete("1", "b = 1")
  expect order_after([gone]) == "0 2"
  expect order_after([gone, samples.add("x", "1", "x = 1")]) == "0 x 2"
  expect order_after([gone, samples.move("1", none)]) == "0 2"
  expect order_after([gone, rewrite("1", "b = 1", "b = 2")]) == "0 1 2"
}

test "adding under an id in use competes, and under a deleted one starts again" {
  expect merged(three_cells(), [samples.add("1", none, "x = 1")])[1].has_conflict()
  again = merged(three_cells(), [delete("1", "b = 1"), samples.add("1", none, "x = 1")])
  expect again[0].versions.map(version => version.id) == [version_id("x = 1")]
}

test "adding under an id whose deletion in an earlier batch is contested settles nothing" {
  made = [rewrite("1", "b = 1", "b = 2"), delete("1", "b = 1"), samples.add("1", none, "x = 1")]
  expect merged(three_cells(), made)[1].versions.map(version => version.id)
    == [version_id("b = 2"), versions.deletion_id, version_id("x = 1")]
}

test "a change to a cell that never existed fails" {
  changes = [
    samples.add("x", "no", "x = 1"),
    samples.move("no", none),
    samples.move("0", "no"),
    rewrite("no", "a = 1", "a = 2"),
    delete("no", "a = 1"),
  ]

  for change in changes {
    expect merged(three_cells(), [change]) fails UnknownCell { id: "no" }
  }
}

expect json.try_decode<Change>(`{"type":"move","cell":"a","after":"b"}`) == samples.move("a", "b")
expect json.try_decode<Change>(`{"type":"move","cell":"a","after":"a"}`) is none
