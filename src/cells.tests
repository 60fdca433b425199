import ./versions { Source }

fn version(code: versions.Code) -> Version {
  versions.written(Source { code, reads: [], defines: [] }, "ann")
}

fn cell_with(codes: [versions.Code]) -> Cell {
  Cell { id: "c", versions: codes.map(code => version(code)) }
}

fn Cell.rewrite(edit self, base: [versions.Code], code: versions.Code) {
  @merge_edit(base.map(seen => version(seen).id), version(code))
}

test "an edit replaces the version that it was based on" {
  var cell = cell_with(["a"])
  cell.rewrite(["a"], "b")
  expect cell == cell_with(["b"]) and not cell.has_conflict()
}

test "edits from one base compete, and each can go on being edited" {
  var cell = cell_with(["a"])
  cell.rewrite(["a"], "b")
  cell.rewrite(["a"], "c")
  cell.rewrite(["b"], "d")
  expect cell == cell_with(["c", "d"]) and cell.has_conflict()

  cell.rewrite(["c", "d"], "both")
  expect cell == cell_with(["both"])
}

test "the same edit by two editors is no conflict" {
  var cell = cell_with(["a"])
  for _ in 0..2 { cell.rewrite(["a"], "b") }
  expect cell == cell_with(["b"])
}

test "a deletion competes with an edit that it hadn't seen" {
  var cell = cell_with(["b"])
  cell.merge_edit([version("a").id], versions.deletion("bo"))
  expect cell.has_conflict() and not cell.is_deleted()
  expect cell.choose(versions.deletion_id, [version("b").id])
  expect cell.is_deleted()
}

test "a choice leaves alone a version that the chooser hadn't seen" {
  var cell = cell_with(["a", "b", "late"])
  expect cell.choose(version("a").id, [version("b").id])
  expect not cell.choose(version("b").id, [version("a").id])
  expect cell == cell_with(["a", "late"])
}

test "two opposite choices, made offline, compete again" {
  var cell = cell_with(["a", "b"])
  cell.rewrite(["a", "b"], "a")
  expect cell == cell_with(["a"])
  cell.rewrite(["a", "b"], "b")
  expect cell == cell_with(["a", "b"])
}
