// What the team is told after a sync.
import json
import random
import sim
import ./batches
import ./cells { Cell }
import ./changes { Change }
import ./random_work/helpers/tablets { codes }
import ./samples
import ./versions
import ./views

// What the batch's author, a reader and an editor are told.
pub fn replies(cells: [Cell], batch: [Change]) -> List<Text> {
  [
    json.encode(outcome(cells, batch, false)),
    json.encode(views.cell_views(cells)),
    json.encode(views.plan_view(cells)),
  ]
}

type FewNames = List<versions.Name> where it.size <= 8

test "the order of a run's inputs changes no reply" (cited: FewNames, seed: u64) {
  (top, code) = (samples.ran("0", "a b c = 1"), sim.one_of(codes))
  reads = samples.source(code).reads
  var inputs = (reads[..] + cited).map(name => (name, top)), rng = random.new(seed)
  var told = Set<List<Text>>()
  for _ in 0..3 {
    rng.shuffle(edit inputs)
    batch = [top, samples.ran("1", code, inputs)]
    cells = batches.merged(samples.notebook_of(["a b c = 1", code]), batch, "ann")
    told.add(replies(cells, batch))

    unread = cited.filter(name => not reads.has(name)).map(name => copy name.bytes)
    at_fault = outcome(cells, batch, false).results[1].verdict.value.name
    expect at_fault.map(name => copy name.bytes) == unread.min()
  }

  expect told.size == 1
}
