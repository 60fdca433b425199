import ./samples { delete, merged, notebook_of, rewrite }

test "a name comes from the nearest earlier cell that defines it" {
  found = resolve(notebook_of(["a b = 1", "a = 2", "c = a b", "a = 3"]))
  expect found[2] == Map.of_pairs([("a", 1), ("b", 0)])
}

test "a cell can't read from itself, or from a later cell" {
  found = resolve(notebook_of(["a = a b", "b = 1", "a = a"]))
  expect found[0].is_empty() and found[2] == Map.of_pairs([("a", 0)])
}

test "a deleted cell defines nothing" {
  cells = merged(notebook_of(["a = 1", "a = 2", "b = a"]), [delete("1", "a = 2")])
  expect resolve(cells)[2] == Map.of_pairs([("a", 0)])
}

test "a cell in conflict defines what any of its versions does" {
  edits = [rewrite("1", "x = 1", "a = 2"), rewrite("1", "x = 1", "b = 2")]
  cells = merged(notebook_of(["a b = 1", "x = 1", "c = a b"]), edits)
  expect resolve(cells)[2] == Map.of_pairs([("a", 1), ("b", 1)])
}
