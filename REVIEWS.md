# Reviews

Both bugs below have since been mended, and so have cases 3 and 5, and the mistaken pin in case 2. The
owner has decided that the other cases stay as they are.

## 2027-01-08, after pins (351cd77)

**No bug found.** I tried these on the built server:

- 26,000 random batches, choices and pins from two offline editors, with 61 kills between them. The
  cells, sync replies, rerun list and catching up all agreed with a separate model. 2,500 of the writes
  were to notebooks within 9 KB of full, so that spare results and pins were dropped.
- Strangers, readers, repeats, reused idempotency keys, 16 tablets at once, odd text in names, paths and
  queries, paging, and the edges of the quotas on bytes, cells, notebooks and devices.
- The largest inputs: one 16 MB cell of 100 versions, one with 100,000 names, 8 MB batches and
  test/largest.py. No request that I timed took half a second.
- A data folder behind a link, which works. One that's cut short, damaged or already in use is refused.
- Full memory. With STET_MEMORY at 400 MB, writes got 503 `unavailable`, where README.md mentions only
  507. That's the library holding off callers. Reads went on, and deleting notebooks made room.

### For the owner to decide

Each of these follows README.md and NOTES.md, but could hurt someone. I saw each happen. As in the
ticket, `load` draws a sample, A is its agreed result, and `plot` read A.

1. **Running a cell above a pinned one defeats the pin.** `load` reads a name from an import cell, and A
   is pinned. Ed runs both, with no edit and with random stamps, as README.md allows. `load` shows his
   new sample, `plot` is stale, and nothing shows that there's a pin. After four such runs, the import's
   first result is gone, so it's too late to pin that too. Should a pin hold what it read as well?
2. **One mistaken pin or unpinning can lose the agreed run.** Pin A, and upload four more runs. Then
   unpin, or pin another. A is dropped at once, and pinning it back gets 409 `result_gone`. Only a
   tablet that still has A can bring it back. Four reruns before anyone pins A lose it too.
3. **A deletion that the team overrules still loses the pin and its result, if it syncs first.** Ed
   deletes `load` while Ann edits it, and they settle on the original code. If Ann synced first, A is
   pinned and all is current. If Ed did, `load` has no result, and `plot` is stale.
4. **A pin that's waiting can't be seen, and can go without warning.** Pin A, edit `load` and run it. No
   reply mentions the pin. Fill the notebook, and the sync that drops A and its pin gets a plain 200.
5. **One pass down the rerun list may not be enough.** If rerunning the import makes A match again, the
   new run of `load` is `superseded`, and a `plot` that read it is still listed. The list doesn't say
   which result to read. This and 4 are NOTES.md's open questions.
6. **Edits split over two batches can remove a teammate's code.** Ann syncs `x = 2`. Ed, who hasn't seen
   it, sends his own `x = 2` and then `x = 3`, a batch each. Ann's version is gone, with no conflict.
7. **Deleted cells use up a notebook.** After 10,000 have been added and deleted, it shows no cells, and
   a new one gets 409 `too_many_cells`.
8. **Anyone who can sign up can stop everyone's syncs.** One account filled a 1 GB server with 643 MB of
   outputs. Even a batch that only deleted a cell then got 507.

## 2027-01-08, a second look (35c1f90)

**Two bugs,** both seen on the built server. The second is slight.

1. **Someone whose name is an email address can never be added to a team.**
   - Input: `POST /join` with `{"name": "bo@example.com", "password": "a long password"}`, which gets 200
     and a token. Ann then sends `{"name": "bo@example.com", "role": "editor"}` to
     `POST /notebooks/:id/members`, for a notebook that she owns.
   - Right answer: 200, and Bo is an editor. README.md says that the route gives the account `name` that
     role, and rules out no kind of name.
   - What it did: 422 `unknown_member`, "nobody has that name", and Bo gets 404 for the notebook. It's the
     same for `reader`, after a restart, and for `bo@lab`, `bo@` and `Bo @ Lab`, though `@bo` works. Bo
     can log in, and make and share his own notebooks. His `/join` reply has `"unconfirmed": true`, which
     no document here explains and no route changes, so he needs a second account.
2. **The order of a result's `inputs` can count as a change.**
   - Input: batch 1 adds a cell that reads nothing, and uploads a run of it with the inputs
     `{"a": ID, "b": ID}`. Batch 2, from the same editor, uploads that run with `{"b": ID, "a": ID}`.
   - Right answer: catching up from 1 gives `{"revision": 2, "cells": []}`. NOTES.md says that this order
     "means nothing, so it's never a change".
   - What it did: sent the result again, with the `name` of its `wrong_inputs` changed from `a` to `b`.
     If the cell reads both names, nothing is sent.

I also tried these, and found no other bug:

- Upgrading stores written by four older builds (89c3544, 1851f4d, 3f9dfd5 and e64b506), directly and
  through each in turn, with 5,680 random batches and kills during startup. Cells, teams, sessions,
  exact retries and catching up all held. The older builds refuse the new data, and leave it intact.
- 40 kills and shutdowns in the middle of 1 MB syncs from four tablets, with 3 GB written in all. Each
  batch was saved whole and once. Under a limit on file size, writes got 507 and nothing was lost.
- Odd account names, bad JSON, and an editor who's removed, demoted or logged out during an upload.
- 8 MB batches of up to two million names, and 20 readers at once of a 100 MB reply.
- A team of 500 on 9,999 cells. When 499 synced at once, 139 got 503, and a sync to another notebook
  waited 30 s. That's the library holding off callers. 30 at once took 2.5 s.

### For the owner to decide

I saw each of these happen. The numbers go on from the list above.

9. **After a restore, starting again from 0 isn't enough.** A tablet that synced after the backup gets 409
   `out_of_sequence`, with the number to use only in the message. Renumbered, its whole batch gets 422 if
   it edits a cell that the restore lost. A member who was removed after the backup is back on the team.
10. **Two editors who make the same choice offline can reopen the conflict.** Both choose `x=1`. Ann goes
    on to `x=3`, runs it and syncs. Ed's sync brings `x=1` back to compete, and her results go stale.
11. **A new cell follows the cell that it was added after.** Ed adds a plot at the end, after a note, and
    runs it. Ann has moved the note to the top. The plot lands above `load`, stale and blocked.
12. **A conflict protects only its own cell's results.** Ann and Ed each edit `load`, and run it and
    `plot`, Ed four times. The team chooses Ann's version, but her plot is gone, and has to be rerun.
13. **One output over 1 MiB refuses its whole batch,** code edits included, with 400. That's so even if a
    later run in the batch supersedes it.
14. **An account's 21st login ends one of its sessions.** NOTES.md mentions only the 30 days.
15. **A retry with its JSON members in another order can get 409 after an upgrade,** if 89c3544 or 1851f4d
    saved the batch. README.md allows any order, which holds for batches that the later builds saved.
