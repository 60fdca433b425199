import ./changes { Change }
import ./samples { add, delete, merged, move, notebook_of, ran, rewrite }

fn ran_a() -> Change { ran("0", "a = 1") }
fn ran_b() -> Change { ran("1", "b = a", [("a", ran_a())]) }

// A chain of three cells and one apart, all with current results.
fn all_run() -> List<Cell> {
  cells = notebook_of(["a = 1", "b = a", "c = b", "z = 1"])
  merged(cells, [ran_a(), ran_b(), ran("2", "c = b", [("b", ran_b())]), ran("3", "z = 1")])
}

// Lists each cell that has results but no current one, with what's wrong with its latest.
fn stale_after(made: [Change]) -> List<(Text, Staleness?)> {
  cells = merged(all_run(), made)
  Judgment { definers, current } = judge(cells)
  var stale = List<(Text, Staleness?)>()
  for at, cell in cells {
    if current[at] is none and cell.results.last() is some(latest) {
      stale.push((cell.id, staleness(cells, current, at, definers[at], latest)))
    }
  }

  stale
}

test "an edit makes its cell stale, and all that's downstream, until it's undone" {
  edited = rewrite("0", "a = 1", "a = 2")
  expect stale_after([edited])
    == [("0", :code_changed), ("1", :input_stale("a")), ("2", :input_stale("b"))]
  expect stale_after([edited, rewrite("0", "a = 2", "a = 1")]).is_empty()
}

test "a rerun makes its readers stale only if it gives another result" {
  expect stale_after([ran_a()]).is_empty()
  again = ran("0", "a = 1", stamp: "second")
  expect stale_after([again]) == [("1", :input_changed("a")), ("2", :input_stale("b"))]
  expect stale_after([again, ran_a()]).is_empty()
}

test "a move matters only if it changes where a name comes from" {
  expect stale_after([move("3", each(none, some("0"), some("1")))]).is_empty()
  expect stale_after([move("2", "0")]) == [("2", :undefined_name("b"))]
  expect stale_after([move("2", "0"), move("2", "3")]).is_empty()
}

test "a nearer definition makes a reader stale, even if its code is the same" {
  shadow = [add("x", "0", "a = 1"), ran("x", "a = 1")]
  expect stale_after(shadow) == [("1", :input_changed("a")), ("2", :input_stale("b"))]
  expect stale_after(shadow[..] + [move("x", none)]).is_empty()
}

test "a deletion leaves its readers without their name" {
  expect stale_after([delete("1", "b = a")]) == [("1", :deleted), ("2", :undefined_name("b"))]
}

test "nothing is current in or below a conflict" {
  competing = rewrite("1", "b = 0", "b = 2")
  expect stale_after([competing]) == [("1", :conflict), ("2", :input_stale("b"))]
}

test "a result has to cite just the names that its cell reads" {
  cell = add("x", "3", "x = a")
  expect stale_after([cell, ran("x", "x = a")]) == [("x", :wrong_inputs("a"))]
  extra = ran("x", "x = a", [("a", ran_a()), ("b", ran_b())])
  expect stale_after([cell, extra]) == [("x", :wrong_inputs("b"))]
  expect stale_after([cell, ran("x", "x = a", [("a", ran_b())])]) == [("x", :input_changed("a"))]
}

test "a late upload for old code doesn't displace the current result" {
  expect stale_after([ran("0", "a = 0")]).is_empty()
}

// Returns the stamp of each cell's current result, after `made`. Cell "1" has its first run pinned.
fn current_with_pin(made: [Change]) -> Text {
  var pinned = all_run()
  pinned[1].pin = samples.result_id(ran_b())
  cells = merged(pinned, made)
  judged = judge(cells)
  List.filled_by(3, at => Text(judged.current_result(cells, at)?.stamp else "-")).join(" ")
}

test "a pinned result stays current, whatever else is uploaded to its cell" {
  again = ran("1", "b = a", [("a", ran_a())], "second")
  last = each(again, ran_b(), ran("1", "b = 0"))
  expect current_with_pin([again, ran_b(), last]) == "first first first"
}

test "a pinned result is current only while its code matches" {
  edited = [rewrite("1", "b = a", "b = 2"), ran("1", "b = 2", stamp: "edited")]
  undone = [rewrite("1", "b = 2", "b = a"), ran("1", "b = a", [("a", ran_a())], "undone")]
  expect current_with_pin(edited[..1]) == "first - -"
  expect current_with_pin(edited) == "first edited -"
  expect current_with_pin(edited[..] + undone) == "first first first"
  expect current_with_pin([rewrite("1", "b = 0", "b = 2")]) == "first - -"
}

test "a pin doesn't hold the cells above it" {
  a = ran("0", "a = 1", stamp: "second")
  b = ran("1", "b = a", [("a", a)], "second")
  expect current_with_pin([a]) == "second - -"
  expect current_with_pin([a, b]) == "second second -"
  expect current_with_pin([a, b, ran_a()]) == "first first first"
}
