// A tablet follows the rerun list of a notebook that two others have worked on at random.
import json { Json }
import sim
import ../batches
import ../cells
import ../changes { Change, Upload }
import ../results { Digest, Inputs, Run }
import ../samples
import ../versions
import ../views
import ./helpers/tablets { Step, codes, current_ids, id_of, world_after }

data ListedPin is Json { id: Digest, inputs: Inputs }

data Listed is Json {
  cell: cells.CellId,
  version: Digest,
  sources: Map<versions.Name, Text>,
  pin: ListedPin?,
}

// The uploads of a tablet that follows README.md. It has only the rerun list's JSON, and the id of
// each cell's current result.
fn follow(list: Str, take to_read: Map<Text, Digest>) -> List<Change> {
  var uploads = List<Change>()
  for entry in json.parse(list).at("rerun").decode<List<Listed>>() {
    inputs: Inputs = Map.of_pairs(entry.sources.map((name, from) => (name, to_read[from])))
    if entry.pin is some(pinned) and pinned.inputs == inputs {
      to_read[entry.cell] = pinned.id
      continue
    }

    // With the stamp "first", a run gives the same result as an earlier one did.
    stamp = sim.one_of<results.Stamp>(["first", "rerun"])
    code = codes.first_where(known => id_of(known) == entry.version) else panic("no such code")
    run = Run { version: entry.version, inputs, stamp, output: code }
    to_read[entry.cell] = run.id(entry.cell)
    uploads.push(:upload(Upload { cell: entry.cell, run }))
  }

  uploads
}

test "one pass down the rerun list is enough, and wastes no run" (steps: List<Step>) {
  // Some cells have a pin, and some have lost the results that a pinned one read.
  var cells = world_after(steps).real
  for edit cell in cells {
    cell.pin = cell.results.get(Sim.below(cell.results.size + 1))?.id
    if Sim.below(2) == 0 {
      cell.results = cell.results.filter(saved => cell.pin == saved.id)
    }
  }

  (before, plan) = (current_ids(cells), views.plan_view(cells))
  var to_read = Map<Text, Digest>()
  for at, id in before { to_read[cells[at].id] = id else continue }
  uploads = follow(json.encode(plan), to_read)
  batches.merge(edit cells, uploads, "ed")

  expect views.plan_view(cells) == views.PlanView { ..plan, rerun: [] }
  after = current_ids(cells)
  for upload in uploads { expect after.has(Text(samples.result_id(upload))) }
  for at, id in before { expect id is none or after[at] == id }
}
