# Offline Code Notebook

An HTTP service that merges edits to a shared programming notebook, and decides which uploaded
results still match the code and inputs that produced them. It never runs any code. Editors work
offline, sync later and get an ordered list of cells to rerun. Readers see which results are stale.

## Run it

    stet build    # writes tmp/main
    tmp/main      # serves http://127.0.0.1:8080, and keeps its data in data/

HOST, PORT and DATA change those. In another shell, make a notebook with two cells, and upload the
first one's result:

```sh
url=http://127.0.0.1:8080
field() { python3 -c "import json, sys; print(json.load(sys.stdin)['$1'])"; }
token=$(curl -s $url/join --json '{"name": "ann", "password": "a long password"}' | field token)
api() { path=$1; shift; curl -s -H "Authorization: Bearer $token" "$url$path" "$@"; echo; }

id=$(api /notebooks --json '{"title": "Sales"}' | field id)
version=$(printf '\nx\nx = 1' | sha256sum | cut -c1-64)
api /notebooks/$id/sync --json '{"device": "tablet", "sequence": 1, "changes": [
  {"type": "add", "cell": "load", "source": {"code": "x = 1", "reads": [], "defines": ["x"]}},
  {"type": "add", "cell": "show", "after": "load", "source": {"code": "print(x)", "reads": ["x"], "defines": []}},
  {"type": "result", "cell": "load", "run": {"version": "'$version'", "inputs": {}, "stamp": "1", "output": ""}}]}'

api /notebooks/$id          # "load" has a current result
api /notebooks/$id/rerun    # "show" is left to run
api "/notebooks/$id/changes?since=1"    # nothing has changed since that batch
```

Every notebook is kept in memory. Once three quarters of the machine's, or of STET_MEMORY, is in use,
a write that adds data gets 507.

This build opens the data of earlier ones, but they can't open its data, so back up before you upgrade.

**The service is meant for a network whose users are trusted.** Anyone who can reach the server can
sign up, and one account may store 1.6 GB, which can fill a small server for everyone.

## Routes

| Route | Who | What it does |
|-|-|-|
| `POST /join`, `POST /login` | anyone | Takes `name` and `password`, and returns a bearer `token` |
| `POST /logout` | signed in | Ends the session |
| `POST /notebooks` | signed in | Makes a notebook with this `title`, which the caller owns |
| `GET /notebooks` | signed in | Lists the caller's notebooks. Pass `limit`, and a page's `next` as `from` |
| `GET /notebooks/:id` | reader | The `revision`, and the `cells` in order, each with its `versions`, its `result`, and in `sources` the cell that each name comes from |
| `GET /notebooks/:id/changes` | reader | What changed after the revision `since`. Pass `max_output` to leave big outputs for later |
| `GET /notebooks/:id/cells/:cell/results/:result` | reader | The `output` of any result that the cell still keeps, shown or not |
| `POST /notebooks/:id/sync` | editor | Merges a batch of changes |
| `POST /notebooks/:id/cells/:cell/choice` | editor | Keeps the version `keep`, and drops those listed in `over` |
| `POST /notebooks/:id/cells/:cell/pin` | editor | Pins the cell's result whose id is `result` |
| `DELETE /notebooks/:id/cells/:cell/pin` | editor | Takes the cell's pin off, if it has one |
| `GET /notebooks/:id/rerun` | editor | The cells to `rerun`, in order, and those that are `blocked` |
| `GET /notebooks/:id/members` | reader | Lists the team |
| `POST /notebooks/:id/members` | owner | Gives the account `name` the `role` of `editor` or `reader` |
| `DELETE /notebooks/:id/members/:member` | owner, or that member | Takes someone off the team, by their id |
| `DELETE /notebooks/:id` | owner | Deletes the notebook |
| `GET /healthz` | anyone | Says that the server is up |

The owner is also an editor, and an editor is also a reader. Anyone else gets 404. A refusal is
`{"error": CODE, "message": …}`.

**A new account's name can't have an `@`,** since the service can't tell whose address that is. Joining
under one gets 400 `bad_name`. An older account that's named by an address still logs in and has its
notebooks, but can't be added to a team.

## Syncing

A batch is `{"device", "sequence", "changes"}`. Each device numbers its batches for a notebook
from 1. If no reply comes, send the same batch again, however much later: it is saved once. Any other
number than the next gets 409 `out_of_sequence`. A refused batch saves nothing, and doesn't use up
its number. After a sync, catch up to see the team's changes.

A retry must keep each list in the same order: `changes`, `base`, `reads` and `defines`. Otherwise
it's another batch, and gets that 409. The members of a JSON object may come in any order.

| A change's `type` | Its other fields |
|-|-|
| `add` | `cell`, a new id of your own such as a UUID; `after`; `source` |
| `edit` | `cell`; `base`, a list of the ids of the versions that you saw; `source` |
| `delete` | `cell`; `base` |
| `move` | `cell`; `after` |
| `result` | `cell`; `run` |

- `after` is a cell's id. If it's null or left out, the cell goes to the top.
- A `source` is `{"code", "reads", "defines"}`.
- A `run` is `{"version", "inputs", "stamp", "output"}`. `version` is the id of the version that ran.
  `inputs` maps each name that it read to the id of the result that defined it. `stamp` is a digest
  of the values that the run defined, or a random word if you can't make one.

An edit or a deletion replaces the versions in its `base` that the batch has seen, or brought into
the cell itself. Any other stays, with its author and its place, and competes with it, until an editor
chooses one or makes an edit based on them all. A competing deletion is shown as a version whose id
is `deleted` and whose source is null. The reply lists such cells in `conflicts`, and has the id and
state of each upload in `results`.

A batch has *seen* a version only if one of its changes lists it in `base`, and no earlier change in
the batch wrote the same version of that cell. It then stays seen for the rest of the batch. So if you
try `n = 200` and go on to `n = 300`, a teammate's `n = 200` stays. A deletion is a version like the
others.

An `add` that follows a deletion of that cell in the same batch counts as an edit based on `deleted`.
So it withdraws the batch's own deletion, and leaves a teammate's unseen one to compete. It moves the
cell to `after` only if it replaces a deletion that was the cell's only version.

**Send all of your offline changes to a cell in one batch, or else only their net change.** The
service can't tell what an editor saw between two batches, so a later batch's `base` is taken at its
word. If you send `n = 200` in one batch and `n = 300` in the next, the second replaces a teammate's
`n = 200`.

**Ids are hashes,** so a tablet can cite its own edits and results while it's offline. Each is the
lower-case hex SHA-256 of these parts in UTF-8, joined by `\n`. Names are sorted by their bytes,
without repeats, and a list is joined by spaces.

- A version: its reads, its defines, its code.
- A result: the cell's id, the version's id, its inputs as `name id name id …`, its stamp, its output.

## Results

A cell with no pin shows the latest uploaded result that matches, whose `state` is `current`. If none
does, it shows its latest as `stale`, with a `reason`, and the `name` at fault if there is one. A
sync's reply calls an upload `superseded` if it matches but isn't the one shown.

| `reason` | Meaning |
|-|-|
| `code_changed` | The cell's code or declared names aren't what was run |
| `input_changed` | The name now comes from another result than the one that was read |
| `input_stale` | The cell that defines the name has no current result |
| `undefined_name` | No earlier cell defines the name |
| `wrong_inputs` | The upload left out a name that the cell reads, or cited one that it doesn't |
| `conflict` | The cell has competing versions |
| `deleted` | The cell has been deleted |

A cell is `blocked` by a `conflict`, by an `undefined_name`, or by reading from a blocked cell
(`input_blocked`).

A cell also keeps a few spare results, which an undo can make current again. They're dropped as
needed to keep a notebook within 16 MiB, so they never cause a refusal. NOTES.md has the order that
they go in, the limits on size, and the finer rules.

## Pins

Pin the run that the team has agreed on, such as a random sample, and running its cell again makes
nothing stale. To go on from the example above:

```sh
result=$(printf 'load\n%s\n\n1\n' $version | sha256sum | cut -c1-64)
api /notebooks/$id/cells/load/pin --json '{"result": "'$result'"}'
api /notebooks/$id                            # that result has "pinned": true
api /notebooks/$id/cells/load/pin -X DELETE
```

Both get 204. You can pin any result that the cell keeps, even a superseded one, and any other gets
409 `result_gone`. An unknown cell gets 404. A cell has one pin at most, so a new one replaces it.
Pinning doesn't change a result's author, or which upload is the latest.

Neither request drops a result, so you can put a mistake right by pinning again. A result that has lost
its pin may go at the next batch or choice that changes its cell, other than by a move, or when a write
needs the room.

A pinned result is shown with `"pinned": true`, and no other has that field. A pin never makes a stale
result current:

| If | The cell shows |
|-|-|
| The pinned result matches | That one, as `current`, and the cells below should have read it. Another upload that matches is kept as usual, and is `superseded` |
| It doesn't, but others do | The latest of those, as `current`. The pin waits, and holds again once its result matches, as after an undo |
| None matches | The pinned one, as `stale` |

A deleted cell keeps its pin and pinned result, hidden, and has them again however it comes back. While
it's deleted, the pin waits, pinning gets 409 `result_gone`, and unpinning takes the pin off. A pin that's
waiting goes, with its result, if a write needs the room and the notebook has no other spare result.

## Following the rerun list

    GET /notebooks/:id/rerun

    {"rerun": [
      {"cell": "data", "version": …, "sources": {}},
      {"cell": "load", "version": …, "sources": {"d": "data"}, "pin": {"id": …, "inputs": {"d": …}}},
      {"cell": "plot", "version": …, "sources": {"x": "load"}}], "blocked": []}

An entry has a `pin` if its cell's pinned result ran that `version`, since the runs above may make it
match again. Start with the id of each cell's current result, and take the entries in order:

1. Work out the cell's inputs. For each name in `sources`, that's the id that you now have for its cell.
2. If the entry has a `pin` whose `inputs` are exactly those, skip the cell. The cells below read the
   pin's `id`.
3. Otherwise run the entry's `version` with those inputs. The cells below read your new result's id.

Then sync your runs. One pass brings everything that can run up to date.

## Catching up

A new notebook is at revision 0, and each batch, choice, pin or unpinning that's saved adds 1, even if
it changes nothing. Repeats, refusals and changes to the team add nothing. A notebook from before
there were revisions starts at 1.

A tablet keeps its last copy from the service, with that copy's `revision`. A new tablet can start
from no cells, at 0. Say that the copy is at 1, and someone has since edited `load`:

    GET /notebooks/:id/changes?since=1&max_output=10000

    {"revision": 2, "cells": [
      {"id": "load", "versions": […], "result": {"id": …, "state": "stale", "reason": "code_changed", …}},
      {"id": "plot", "result": {"id": …, "state": "stale", "reason": "input_stale", "name": "x", …}}]}

**Apply the reply to your last copy from the service, without your own offline changes.** Those that
you've synced come back in the reply, as they were merged. Keep the rest apart from that copy.

1. If there's an `order`, put the cells in that order, and drop any that it doesn't list.
2. For each entry in `cells`, replace the whole of each part that it has: `versions`, `sources` or
   `result`. A missing part is unchanged, and `"result": null` means that there's none. A cell that's
   new, or back from deletion, has all three.
3. A result with neither `output` nor `output_bytes` has the same id as in your copy. Keep its output,
   or your note that it's still to be fetched.
4. A result has `output_bytes` in place of an output that's over `max_output` bytes of UTF-8. Fetch it
   when you like, from `GET /notebooks/:id/cells/:cell/results/:result`. If that gets 404, the result
   has been dropped since, so catch up again.
5. Save the reply's `revision` along with the copy, and pass it as `since` next time. A sync's reply
   has no revision, since going on from it would skip your teammates' changes.

A part is sent if any write after `since` left a reader seeing it differently, even if that write
never named the cell, or a later one changed it back. Every earlier revision works, however old.
A `since` beyond the notebook's revision gets 409 `unknown_revision`. A missing `since` gets 400, as
does a `since` or `max_output` that isn't a whole number from 0 up.

Restoring the server from a backup takes its revisions back, and their numbers are then used again. So
after a restore, have every tablet start again from 0.

## What's proved, and what's tested

These are proved for every notebook. The numbers are those of the rules in NOTES.md.

1. A cell has a current result exactly when one of its results *matches*: it ran the cell's only
   version, read each name from the current result of that name's source, and read nothing else. So
   every cell upstream of a current result has a current result too, of the code that it has now.
   A reader is shown each cell that isn't deleted, in order, with all of its versions. The result shown
   is the current one, or else the pinned one, or else the latest, and is marked `pinned` exactly when
   it's pinned. It has the version, inputs and output that were uploaded.
2. Each name resolves to the nearest earlier cell that defines it. A moved or added cell lands just
   after the one that the change names, or at the top, and the other cells keep their order. But an
   `add` moves nothing if its id is in use, or if it leaves an unseen deletion to compete.
3. A batch of moves that ends with each name's source as it was leaves the same results current.
4. Once a batch is stored, the notebook has every cell that it had, and every version that the batch
   hadn't seen, with its author. The one exception is that an `add` can start a deleted cell again
   without having seen the deletion, unless the batch had itself deleted that cell. The notebook has
   each version that the batch made, unless a later change in the batch was based on it.
   An edit or a deletion replaces each version in its `base` that the batch has seen or brought in. So
   does a choice made offline, if the chosen version is still there. An `add` withdraws a deletion that
   the batch brought in. The `choice` route drops just the versions that it lists, apart from the one
   it keeps.
5. The rerun list has exactly the cells that aren't current and can run, each after those that it
   reads from. An entry has a `pin` exactly when its cell's pinned result ran its version. If a tablet
   follows the steps above, each new result is current, as is each pin that it skipped a cell for, and
   each result that was before. Every other cell that's neither current nor deleted is counted as blocked.
6. A batch is stored whole, with each change applied once and in its turn, and only if it has its
   device's next number, which it then uses up. If a device's latest batch comes again, it's
   acknowledged and changes nothing. A refused batch changes nothing either. No route takes a device's
   number back while its notebook exists. An upload that's spare may be dropped at once, as in 9.
7. A notebook's title and cells are only read for someone on its team. Only its editors change its
   cells, and only its owner deletes it or changes its team, apart from someone leaving. Storing a
   batch, a choice or a pin changes no other notebook's cells.
8. Once its sender has been let in as an editor, a device's next batch is refused only if it names an
   unknown cell or passes a quota. A notebook is only too large if it's over 16 MiB with no spare
   result left.
9. Dropping results, to make room or at any other write, changes no code, nor which result a cell
   shows, nor whether that result is current or pinned. Each competing version keeps its latest result.
10. Each stored batch, choice, pin or unpinning adds one revision, and records exactly which parts now
    look different to a reader. A copy from any earlier revision, with the changes applied and the
    deferred outputs filled in, has exactly the order and cells that the whole notebook shows.
11. Catching up sends no order or part that has been the same at every revision from `since` on. It
    sends no output or size for a result that the cell has shown all that time.
12. A pinned result that matches is current. While it matches, uploading another run with its code and
    inputs changes no cell's current result, and leaves it pinned. This doesn't cover a new run of a
    cell that it reads from, which can make it stale.
13. Pinning and unpinning change no cell's code or place. If one is refused, nothing changes.
14. A batch loses no pin or pinned result, even a deleted cell's, unless the notebook is over 16 MiB once
    the batch is merged. In a notebook within that size, nor does a choice, and pinning or unpinning
    changes nothing in its cells but that one pin.

A batch also writes a cell to the store only if it has a change to that cell other than a move, or
to make room.

Where those proofs stop:

- They compare versions, results and batches by their hashes, so they rely on SHA-256, and on the
  client's word for what it ran. Working out the hashes is only tested.
- "Seen" is judged within one batch, as Syncing explains. Nothing shows that an editor really saw a
  version that their batch lists before writing it.
- Where a cell lands (2), what an offline choice replaces (4) and running a pinned cell again (12) are
  proved of one change at a time. Following the rerun list (5) is proved given that each new run is its
  cell's latest result, and that nothing else has changed since the list was made. For all four, the
  outcome of a whole batch is only tested.
- They start from a request that has been read and is within its limits, and end at the store's tables
  and a reply's values. They trust the library's sign-in and store. A server that's short of memory,
  disk or time can still refuse a good batch.
- Those about stored cells and moves need a notebook's order to list each of its cells once. That's
  proved of a new server, and to stay true under every route. Nothing checks it of older data.
- Catching up is proved in three steps: a new or older notebook's record starts right, each write
  keeps it right, and a right record gives a right reply. That the store starts a notebook with
  that record is only tested, and so is fetching a deferred output.

The limits on a team's size, a member's notebooks and an editor's devices aren't proved, but are
checked at each save. The rules on who may change what are both proved and checked.

These are only tested:

- The JSON, and the few lines of each route that pass a request to the proved code. So are the
  authors, stamps, `sources`, `blocked` and reasons in replies, and the `conflicts` and `results` in a
  sync's.
- Someone whose role allows a request is let in. The proofs in 7 only keep others out.
- Which spare results a cell keeps while there's room, the order that they go in, and that dropping
  them stops as soon as the notebook fits.
- A pin outlasts restarts, and goes with its result. When a write needs room, a waiting pin's result is
  the last spare to go.
- Anyone who can sign up can be added to a team, and the order of a run's inputs changes no reply.
- The order of a cell's versions after a sync, and that code which two editors end on is listed once.
- Merging, staleness and the rerun list agree with a plain model, as two tablets edit, pin and sync
  at random. Following the list by its JSON alone leaves nothing to rerun, and blocks nothing new.
- Catching up from every revision agrees with a plain model that keeps the whole history, including
  the order of a reply's entries. What's stored for it is one small row for each notebook and cell.
- A batch is saved whole, only once and with its revision, through simultaneous syncs, crashes and
  disk faults. A pin is saved with its revision through those too.
- test/upgrade.py opens a store that was written before there were revisions, catches up on it and
  pins a result. test/upgrade_names.py opens one with an `@` in an account's name, and unsorted inputs.
- Each route keeps teams and roles apart. No reply tells a stranger that a notebook exists, or a
  former editor what has been done since, even if they guess its ids. Timing isn't compared.
- test/largest.py runs the built server on the largest notebooks, where each request takes about half
  a second or less.
