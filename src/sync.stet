// The routes that change cells: a tablet sends what its editor did offline, or an editor settles a
// conflict or pins a result.
import format
import json { Json }
import server/http { Request, Response, SignedIn }
import server/rules
import server/verbs { Verbs }
import ./access
import ./cells { Cell }
import ./changes { Change, Upload }
import ./freshness
import ./receipts { Sequence }
import ./saving { Sender }
import ./state { database }
import ./versions { VersionId, VersionIds }
import ./views { Verdict }

pub fn add_routes(edit router: http.Router<Text>) {
  // The body has room for one cell's largest code and output, however JSON escapes them.
  router.with(http.Options { max_body: 8 << 20, cpu: 2s }, group => {
    group.write("POST /notebooks/:id/sync", sync)
    group.write("POST /notebooks/:id/cells/:cell/choice", choose)
    group.write("POST /notebooks/:id/cells/:cell/pin", pin)
    group.write("DELETE /notebooks/:id/cells/:cell/pin", unpin)
  })
}

type Changes = List<Change> where it.size <= 1000
type Device = Text where 1 <= it.size <= 64
data Batch is Json { device: Device, sequence: Sequence, changes: Changes }

fn sync(caller: SignedIn<Text>, request: Request, id: Str, batch: Batch) -> Response {
  // A batch can be megabytes, so it's hashed before the write, which holds up other writers.
  sent = receipts.for_batch(batch.sequence, batch.changes)

  // Receipts do the job of idempotency keys here.
  database.write(request, rules.caller(caller).ignore_idempotency_key(), (state, tx) => {
    viewer = access.writer_for(state, tx, id, :change)
    author = tx.members.get(tx.user_id) else panic("accounts are never removed")
    sender = Sender { member_id: tx.user_id, name: author.name, device: batch.device }
    received = saving.receive(edit state, viewer, sender, sent, batch.changes)
    http.json_of(200, outcome(received.cells, batch.changes, received.is_repeat))
  })
}

data Choice is Json { keep: VersionId, over: VersionIds }

fn choose(
  caller: SignedIn<Text>,
  request: Request,
  id: Str,
  cell: Str,
  choice: Choice,
) -> Response {
  database.write(request, caller, (state, tx) => {
    viewer = access.writer_for(state, tx, id, :change)
    saving.save_choice(edit state, viewer, cell, choice.keep, choice.over)
    http.empty(204)
  })
}

data Pin is Json { result: Text }

fn pin(caller: SignedIn<Text>, request: Request, id: Str, cell: Str, wanted: Pin) -> Response {
  database.write(request, caller, (state, tx) => {
    viewer = access.writer_for(state, tx, id, :change)
    saving.save_pin(edit state, viewer, cell, wanted.result)
    http.empty(204)
  })
}

fn unpin(caller: SignedIn<Text>, request: Request, id: Str, cell: Str) -> Response {
  database.write(request, caller, (state, tx) => {
    viewer = access.writer_for(state, tx, id, :change)
    saving.save_pin(edit state, viewer, cell, none)
    http.empty(204)
  })
}

data UploadOutcome is Json { cell: Text, id: Text, verdict: format.Flat<Verdict> }
data Outcome is Json { is_repeat: Bool, conflicts: List<Text>, results: List<UploadOutcome> }

// Each upload is judged against the notebook as it stands after the whole batch, kept or not.
fn outcome(cells: [Cell], made: [Change], is_repeat: Bool) -> Outcome {
  judged = freshness.judge(cells)
  positions = Map.of_pairs(List.filled_by(cells.size, at => (cells[at].id, at)))
  var results = List<UploadOutcome>()
  for change in made {
    :upload(Upload { cell, run }) = change else continue
    at = positions[cell]
    saved = run.saved(cell, author: "")
    results.push(UploadOutcome {
      cell,
      id: saved.id,
      verdict: format.Flat(views.verdict(cells, judged, at, saved)),
    })
  }

  conflicts = cells.filter(cell => cell.has_conflict()).map(cell => cell.id)
  Outcome { is_repeat, conflicts, results }
}
