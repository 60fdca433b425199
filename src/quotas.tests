import ./samples { delete, merged, notebook_of, ran, rewrite }

fn refusal(cells: [Cell]) -> Text? {
  check(cells) catch e { return e.code }
  none
}

test "a notebook has up to 10,000 cells" {
  cell = notebook_of([""])[0]
  expect refusal(List.filled(10_000, cell)) is none
  expect refusal(List.filled(10_001, cell)) == "too_many_cells"
}

test "deleted cells count toward the 10,000" {
  deleted = merged(notebook_of([""]), [delete("0", "")])[0]
  expect refusal(notebook_of([""]) + List.filled(10_000, deleted)) == "too_many_cells"
}

test "a cell has up to 100 competing versions" {
  rivals = List.filled_by(100, i => rewrite("0", "a = 0", "a = 1 {i}"))
  expect refusal(merged(notebook_of(["a = 1"]), rivals[1..])) is none
  expect refusal(merged(notebook_of(["a = 1"]), rivals)) == "too_many_versions"
}

test "code, names and results all count toward 16 MiB" {
  var cells = merged(notebook_of(["b = a"]), [ran("0", "b = a", [("a", ran("x", "a = 1"))], "s")])
  around_output = 2 * 256 + 3 * (128 + 1) + "b = a".size + "s".size
  cells[0].results[0].output = "x".repeat((16 << 20) - around_output)
  expect refusal(cells) is none
  cells[0].results[0].output.add("x")
  expect refusal(cells) == "notebook_full"
}
