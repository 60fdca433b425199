// A plain model of catching up, written from the spec's words. It works on JSON, and on a history
// that has the whole notebook as a reader was shown it at each revision.
import json { Tree }

// Each cell's parts by their names, along with its id.
pub type Shown = List<Map<Text, Tree>>

const parts: List<Text> = ["versions", "sources", "result"]

// The order of an object's members means nothing.
fn sorted(text: Str) -> Tree {
  var tree = json.parse(text).tree()
  tree.sort()
  tree
}

pub fn read_cells(text: Str) -> Shown { sorted(text).root().decode<Shown>() }

fn ids(shown: Shown) -> List<Tree> { shown.map(cell => cell["id"]) }

fn part_of(shown: Shown, id: Tree, name: Str) -> Tree? {
  (try shown.first_where(cell => cell["id"] == id)).get(name)
}

fn result_field(shown: Shown, id: Tree, name: Str) -> Tree? {
  result = try part_of(shown, id, "result")
  result.get(name)
}

fn has_changed(history: [Shown], since: Size, look: fn(Shown) -> Tree?) -> Bool {
  for revision in since + 1..history.size {
    if look(history[revision]) != look(history[revision - 1]) { return true }
  }

  false
}

fn expected_entries(history: [Shown], since: Size, max_output: Int?) -> Shown {
  var entries = Shown()
  for cell in history[history.size - 1] {
    id = cell["id"]
    var entry = copy cell
    entry.retain(
      (name, _) => name == "id" or has_changed(history, since, shown => part_of(shown, id, name))
    )
    if edit entry.get("result") is some(result)
        and result.at("output").as_text()?.size is some(size) {
      if not has_changed(history, since, shown => result_field(shown, id, "id")) {
        _ = result.remove("output")
      } else if max_output is some(limit) and size > limit {
        _ = result.remove("output")
        _ = result.put("output_bytes", sorted("{size}"))
      }

      result.sort()
    }

    if entry.size > 1 { entries.push(entry) }
  }

  entries
}

// Applies a reply to a copy, as README.md tells a tablet to. Deferred outputs come from `latest`.
fn caught_up(held: Shown, reply: Tree, latest: Shown) -> Shown {
  entries = reply.at("cells").decode<Shown>()
  order = if reply.get("order") is none {
    ids(held)
  } else {
    reply.at("order").decode<List<Tree>>()
  }

  order.map(id => {
    var cell = Map<Text, Tree>()
    cell["id"] = id
    for name in parts {
      cell[name] =
        part_of(entries, id, name) else part_of(held, id, name) else panic("no such part")
    }

    edit result = cell["result"]
    if result is not :null and result.get("output") is none {
      from = if result.remove("output_bytes") is none { held } else { latest }
      expect result_field(from, id, "id") == result.get("id")
      _ = result.put("output", result_field(from, id, "output") else panic("no such output"))
      result.sort()
    }

    cell
  })
}

// `history` ends at the revision that the reply should have.
pub fn expect_catches_up(history: [Shown], since: Size, max_output: Int?, reply_text: Str) {
  (reply, latest) = (sorted(reply_text), history[history.size - 1])
  expect caught_up(history[since], reply, latest) == latest
  expect reply.at("revision").int() == history.size - 1
  expect (reply.get("order") is not none)
    == has_changed(history, since, shown => Tree.list(ids(shown)))
  expect reply.at("cells").decode<Shown>() == expected_entries(history, since, max_output)
}
