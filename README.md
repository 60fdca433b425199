# Offline Code Notebook

This is an HTTP service for a team that shares a programming notebook, which is an ordered list of
code cells with saved results. An editor can change and run cells on a tablet with no connection, and
sync later. The service merges everyone's edits, and works out which results still match the code and
inputs that produced them. Readers see which results are stale, and editors get a list of the cells to
rerun, in order.

The service never runs any code. Each cell declares the names that it reads and defines, and each name
comes from the nearest earlier cell that defines it.

## Try it

    stet build    # writes tmp/main
    tmp/main      # serves http://127.0.0.1:8080, and keeps its data in data/

In another shell, sign up and make a notebook. These commands need curl, python3 and sha256sum.

```sh
url=http://127.0.0.1:8080
field() { python3 -c "import json, sys; print(json.load(sys.stdin)['$1'])"; }
digest() { printf "$1" | sha256sum | cut -c1-64; }
api() { route=$1; shift; curl -s -H "Authorization: Bearer $token" "$url$route" "$@"; echo; }

token=$(curl -s $url/join --json '{"name": "ann", "password": "a long password"}' | field token)
id=$(api /notebooks --json '{"title": "Sales"}' | field id)
```

Add a cell `load` that defines `x`, and a cell `show` that reads it, and upload a result for each. The
ids of versions and results are hashes, which a tablet works out for itself.

```sh
load_version=$(digest '\nx\nx = 1')
show_version=$(digest 'x\n\nprint(x)')
load_result=$(digest "load\n$load_version\n\n1\n")
api /notebooks/$id/sync --json '{"device": "tablet", "sequence": 1, "changes": [
  {"type": "add", "cell": "load", "source": {"code": "x = 1", "reads": [], "defines": ["x"]}},
  {"type": "add", "cell": "show", "after": "load",
   "source": {"code": "print(x)", "reads": ["x"], "defines": []}},
  {"type": "result", "cell": "load",
   "run": {"version": "'$load_version'", "inputs": {}, "stamp": "1", "output": ""}},
  {"type": "result", "cell": "show",
   "run": {"version": "'$show_version'", "inputs": {"x": "'$load_result'"}, "stamp": "1", "output": "1"}}]}'
```

Both results are current. The replies on this page have line breaks added, and their ids cut short.

```json
{"is_repeat": false, "conflicts": [], "results": [
  {"cell": "load", "id": "cccbb7…", "state": "current"},
  {"cell": "show", "id": "26a177…", "state": "current"}]}
```

Now edit `load`, and read the notebook.

```sh
api /notebooks/$id/sync --json '{"device": "tablet", "sequence": 2, "changes": [
  {"type": "edit", "cell": "load", "base": ["'$load_version'"],
   "source": {"code": "x = 2", "reads": [], "defines": ["x"]}}]}'
api /notebooks/$id
```

Both results have gone stale. One ran the old code, and the other read from it.

```json
{"is_repeat": false, "conflicts": [], "results": []}
{"id": "…", "title": "Sales", "role": "owner", "revision": 2, "cells": [
  {"id": "load",
   "versions": [{"id": "40a04a…", "author": "ann",
                 "source": {"code": "x = 2", "reads": [], "defines": ["x"]}}],
   "sources": {},
   "result": {"id": "cccbb7…", "state": "stale", "reason": "code_changed",
              "version": "0756e9…", "inputs": {}, "stamp": "1", "output": "", "author": "ann"}},
  {"id": "show",
   "versions": [{"id": "a435aa…", "author": "ann",
                 "source": {"code": "print(x)", "reads": ["x"], "defines": []}}],
   "sources": {"x": "load"},
   "result": {"id": "26a177…", "state": "stale", "reason": "input_stale", "name": "x",
              "version": "a435aa…", "inputs": {"x": "cccbb7…"}, "stamp": "1", "output": "1",
              "author": "ann"}}]}
```

So both cells are on the rerun list, in the order to run them.

```sh
api /notebooks/$id/rerun
```

```json
{"rerun": [
  {"cell": "load", "version": "40a04a…", "sources": {}},
  {"cell": "show", "version": "a435aa…", "sources": {"x": "load"}}], "blocked": []}
```

## Running a server

The variables HOST, PORT and DATA set the server's address and its data folder.

**The service is meant for a network whose users are trusted.** Anyone who can reach the server can
sign up, and one account may store 1.6 GB, which can fill a small server for everyone.

Every notebook is kept in memory. Once three quarters of the machine's memory, or of STET_MEMORY, is in
use, a write that adds data gets 507. A full or busy server can also answer 503, so a client should try
again later.

This build opens the data of earlier ones, but they may not open its data, so back up before you upgrade.

Restoring a backup takes back all that has happened since, and the service can't tell that it has:

- Revision numbers are used again, so have every tablet catch up from 0.
- Batch numbers go back too. A tablet that synced after the backup gets 409 `out_of_sequence`, whose
  message gives the number to use.
- Changes to a team are undone, so someone who was removed after the backup is on the team again.

## Routes

| Route | Who | What it does |
|-|-|-|
| `POST /join`, `POST /login` | anyone | Takes `name` and `password`, and returns a bearer `token` |
| `POST /logout` | signed in | Ends the session |
| `POST /notebooks` | signed in | Makes a notebook with this `title`, which the caller owns |
| `GET /notebooks` | signed in | Lists the caller's notebooks, 50 at a time or a `limit` of up to 200. Pass a page's `next` as `from` |
| `GET /notebooks/:id` | reader | The `revision`, and the `cells` in order, each with its `versions`, its `result`, and in `sources` the cell that each name comes from |
| `GET /notebooks/:id/changes` | reader | What changed after the revision `since`. Pass `max_output` to leave big outputs for later |
| `GET /notebooks/:id/cells/:cell/results/:result` | reader | The `output` of any result that the cell still keeps, shown or not |
| `POST /notebooks/:id/sync` | editor | Merges a batch of changes |
| `POST /notebooks/:id/cells/:cell/choice` | editor | Keeps the version `keep`, and drops those listed in `over` |
| `POST /notebooks/:id/cells/:cell/pin` | editor | Pins the cell's result whose id is `result` |
| `DELETE /notebooks/:id/cells/:cell/pin` | editor | Takes the cell's pin off, if it has one |
| `GET /notebooks/:id/rerun` | editor | The cells to `rerun`, in order, and those that are `blocked` |
| `GET /notebooks/:id/members` | reader | Lists the team |
| `POST /notebooks/:id/members` | owner | Gives the account `name` the `role` of `editor` or `reader` |
| `DELETE /notebooks/:id/members/:member` | owner, or that member | Takes someone off the team, by their id |
| `DELETE /notebooks/:id` | owner | Deletes the notebook |
| `GET /healthz` | anyone | Says that the server is up |

The owner is also an editor, and an editor is also a reader. Anyone else gets 404. A refusal is
`{"error": CODE, "message": …}`.

A session ends 30 days after its login. An account has up to 20 sessions, and a further login ends one
of them. A tablet whose session has ended gets 401, logs in again and then syncs as usual.

**A new account's name can't have an `@`,** since the service can't tell whose address that is. Joining
under one gets 400 `bad_name`. An older account that's named by an address still logs in and has its
notebooks, but can't be added to a team.

## Syncing

A batch is `{"device", "sequence", "changes"}`. Each device numbers its batches for a notebook
from 1. If no reply comes, send the same batch again, however much later: it is saved once. Any other
number than the next gets 409 `out_of_sequence`, and a batch that names a cell that never existed gets
422 `unknown_cell`. A refused batch saves nothing, and doesn't use up its number. After a sync, catch up
to see the team's changes.

A retry must keep each list in the same order: `changes`, `base`, `reads` and `defines`. Otherwise
it's another batch, and gets that 409. The members of a JSON object may come in any order.

| A change's `type` | Its other fields |
|-|-|
| `add` | `cell`, a new id of your own such as a UUID; `after`; `source` |
| `edit` | `cell`; `base`, a list of the ids of the versions that you saw; `source` |
| `delete` | `cell`; `base` |
| `move` | `cell`; `after` |
| `result` | `cell`; `run` |

- `after` is a cell's id. If it's null or left out, the cell goes to the top.
- A `source` is `{"code", "reads", "defines"}`.
- A `run` is `{"version", "inputs", "stamp", "output"}`. `version` is the id of the version that ran.
  `inputs` maps each name that it read to the id of the result that defined it. `stamp` is a digest
  of the values that the run defined, or a random word if you can't make one. The service can't see
  values, so a rerun with another stamp or another output makes the results below it stale.

An edit or a deletion replaces the versions in its `base` that the batch has seen, or brought into
the cell itself. Any other stays, with its author and its place, and competes with it, until an editor
chooses one or makes an edit based on them all. A competing deletion is shown as a version whose id
is `deleted` and whose source is null. The reply lists such cells in `conflicts`, and has the id and
state of each upload in `results`. A choice whose `keep` is no longer one of the cell's versions gets
409 `version_gone`.

A batch has *seen* a version only if one of its changes lists it in `base`, and no earlier change in
the batch wrote the same version of that cell. It then stays seen for the rest of the batch. So if you
try `n = 200` and go on to `n = 300`, a teammate's `n = 200` stays. A deletion is a version like the
others.

An `add` that follows a deletion of that cell in the same batch counts as an edit based on `deleted`.
So it withdraws the batch's own deletion, and leaves a teammate's unseen one to compete. It moves the
cell to `after` only if it replaces a deletion that was the cell's only version.

**Send all of your offline changes to a cell in one batch, or else only their net change.** The
service can't tell what an editor saw between two batches, so a later batch's `base` is taken at its
word. If you send `n = 200` in one batch and `n = 300` in the next, the second replaces a teammate's
`n = 200`.

**Ids are hashes,** so a tablet can cite its own edits and results while it's offline. Each is the
lower-case hex SHA-256 of these parts in UTF-8, joined by `\n`. Names are sorted by their bytes,
without repeats, and a list is joined by spaces.

- A version: its reads, its defines, its code.
- A result: the cell's id, the version's id, its inputs as `name id name id …`, its stamp, its output.

## Results

A cell with no pin shows the latest uploaded result that matches, whose `state` is `current`. If none
does, it shows its latest as `stale`, with a `reason`, and the `name` at fault if there is one. A
sync's reply calls an upload `superseded` if it matches but isn't the one shown.

| `reason` | Meaning |
|-|-|
| `code_changed` | The cell's code or declared names aren't what was run |
| `input_changed` | The name now comes from another result than the one that was read |
| `input_stale` | The cell that defines the name has no current result |
| `undefined_name` | No earlier cell defines the name |
| `wrong_inputs` | The upload left out a name that the cell reads, or cited one that it doesn't |
| `conflict` | The cell has competing versions |
| `deleted` | The cell has been deleted |

A cell is `blocked` by a `conflict`, by an `undefined_name`, or by reading from a blocked cell
(`input_blocked`).

A cell also keeps a few spare results, which an undo can make current again. They're dropped as
needed to keep a notebook within 16 MiB, so they never cause a refusal. NOTES.md has the order that
they go in, the limits on size, and the finer rules.

## Pins

Pin the run that the team has agreed on, such as a random sample, and running its cell again makes
nothing stale. These commands pin a result from the example above, and take the pin off again.

```sh
api /notebooks/$id/cells/load/pin --json '{"result": "'$load_result'"}'
api /notebooks/$id/cells/load/pin -X DELETE
```

Both get 204. You can pin any result that the cell keeps, even a stale or superseded one, and any other
gets 409 `result_gone`. An unknown cell gets 404. A cell has one pin at most, so a new one replaces it.
Pinning doesn't change a result's author, or which upload is the latest.

**A pin doesn't hold the cells above it.** If one that it read from is run again with another stamp, the
pinned result goes stale. So pin those cells too, if their stamps are random.

Neither request drops a result, so you can put a mistake right by pinning again. A result that has lost
its pin may go at the next batch or choice that changes its cell, other than by a move, or when a write
needs the room.

A pinned result is shown with `"pinned": true`, and no other has that field. A pin never makes a stale
result current:

| If | The cell shows |
|-|-|
| The pinned result matches | That one, as `current`, and the cells below should have read it. Another upload that matches is kept as usual, and is `superseded` |
| It doesn't, but others do | The latest of those, as `current`. The pin waits, and holds again once its result matches, as after an undo |
| None matches | The pinned one, as `stale` |

A deleted cell keeps its pin and pinned result, hidden, and has them again however it comes back. While
it's deleted, the pin waits, pinning gets 409 `result_gone`, and unpinning takes the pin off. A pin that's
waiting goes, with its result, if a write needs the room and the notebook has no other spare result.

## Following the rerun list

    GET /notebooks/:id/rerun

    {"rerun": [
      {"cell": "data", "version": …, "sources": {}},
      {"cell": "load", "version": …, "sources": {"d": "data"}, "pin": {"id": …, "inputs": {"d": …}}},
      {"cell": "plot", "version": …, "sources": {"x": "load"}}], "blocked": []}

An entry has a `pin` if its cell's pinned result ran that `version`, since the runs above may make it
match again. Start with the id of each cell's current result, and take the entries in order:

1. Work out the cell's inputs. For each name in `sources`, that's the id that you now have for its cell.
2. If the entry has a `pin` whose `inputs` are exactly those, skip the cell. The cells below read the
   pin's `id`.
3. Otherwise run the entry's `version` with those inputs. The cells below read your new result's id.

Then sync your runs. One pass brings everything that can run up to date.

## Catching up

A new notebook is at revision 0, and each batch, choice, pin or unpinning that's saved adds 1, even if
it changes nothing. Repeats, refusals and changes to the team add nothing. A notebook from before
there were revisions starts at 1.

A tablet keeps its last copy from the service, with that copy's `revision`. A new tablet can start
from no cells, at 0. Say that the copy is at 1, and someone has since edited `load`:

    GET /notebooks/:id/changes?since=1&max_output=10000

    {"revision": 2, "cells": [
      {"id": "load", "versions": […], "result": {"id": …, "state": "stale", "reason": "code_changed", …}},
      {"id": "plot", "result": {"id": …, "state": "stale", "reason": "input_stale", "name": "x", …}}]}

**Apply the reply to your last copy from the service, without your own offline changes.** Those that
you've synced come back in the reply, as they were merged. Keep the rest apart from that copy.

1. If there's an `order`, put the cells in that order, and drop any that it doesn't list.
2. For each entry in `cells`, replace the whole of each part that it has: `versions`, `sources` or
   `result`. A missing part is unchanged, and `"result": null` means that there's none. A cell that's
   new, or back from deletion, has all three.
3. A result with neither `output` nor `output_bytes` has the same id as in your copy. Keep its output,
   or your note that it's still to be fetched.
4. A result has `output_bytes` in place of an output that's over `max_output` bytes of UTF-8. Fetch it
   when you like, from `GET /notebooks/:id/cells/:cell/results/:result`. If that gets 404, the result
   has been dropped since, so catch up again.
5. Save the reply's `revision` along with the copy, and pass it as `since` next time. A sync's reply
   has no revision, since going on from it would skip your teammates' changes.

A part is sent if any write after `since` left a reader seeing it differently, even if that write
never named the cell, or a later one changed it back. Every earlier revision works, however old.
A `since` beyond the notebook's revision gets 409 `unknown_revision`. A missing `since` gets 400, as
does a `since` or `max_output` that isn't a whole number from 0 up.

## What's proved, and what's only tested

`stet prove --thorough` checks the proofs, and `stet test --thorough --scripts` runs the tests. NOTES.md
gives the rules in full. These are proved for every notebook:

- **Results.** A result is shown as current only if its code, and all that's upstream of it, match what
  was run. Names come from the nearest earlier cell, and moves that change no name's source make nothing
  stale.
- **Edits.** A batch removes none of the notebook's versions that it hasn't seen, except that an `add`
  can start a deleted cell again. The versions that it ends on are kept. A choice drops only the
  versions that it lists.
- **Reruns.** The list has exactly the cells that aren't current and can run, and following it once
  makes them current.
- **Retries.** A batch is stored whole and once. A repeat or a refusal changes nothing.
- **Room.** Dropping spare results changes nothing that's shown, and a notebook only counts as full
  once they have all gone.
- **Pins.** Running a pinned cell again with the same code and inputs makes nothing stale. If a notebook
  fits in 16 MiB with all that a write adds, it loses no pinned result, and pinning changes only the pin.
- **Catching up.** A tablet that catches up has exactly what the whole notebook shows, and is sent no
  part that has stayed the same.
- **Access.** Only the team can read a notebook, only its editors can change its cells, and only its
  owner can share or delete it.

The proofs stop short in these places:

- They begin once a request has been read, and end at the store's tables and a reply's values. They
  trust the library's sign-in and store, SHA-256, and a tablet's word for what it saw and ran.
- Where a cell lands, what an offline choice replaces and running a pinned cell again are proved for one
  change at a time. Following the rerun list is proved given that each new run is its cell's latest, and
  that nothing else has changed. For all four, the outcome of a whole batch is only tested.
- They need a stored notebook to list each cell once. Every route is proved to keep that true, but
  nothing checks it of older data. That a notebook's record of revisions is first stored as the proofs
  expect is only tested.

The limits on a team's size, a member's notebooks and an editor's devices are checked at every save.
The rest is only tested:

- Tests cover the JSON, the hashes, accounts and sessions, fetching an output, and the authors, stamps,
  sources, reasons, conflicts and blocked cells in replies. They check that those whose role allows a
  request are let in, and that no reply tells an outsider anything. They don't compare timing.
- Two tablets edit, pin and sync at random, and are compared with plain models. Those tests and others
  cover the order of a cell's versions, which spare results are kept, and the order in which they go.
- Simulated crashes, disk faults and simultaneous requests test that a batch or a pin is saved with its
  revision, or not at all.
- The scripts in test/ open stores that earlier builds wrote, and run the largest notebooks, where each
  request takes about half a second or less.
