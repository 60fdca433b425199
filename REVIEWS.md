# Reviews

## 2027-01-08, after pins (351cd77)

**No bug found.** I tried these on the built server:

- 26,000 random batches, choices and pins from two offline editors, with 61 kills between them. The
  cells, sync replies, rerun list and catching up all agreed with a separate model. 2,500 of the writes
  were to notebooks within 9 KB of full, so that spare results and pins were dropped.
- Strangers, readers, repeats, reused idempotency keys, 16 tablets at once, odd text in names, paths and
  queries, paging, and the edges of the quotas on bytes, cells, notebooks and devices.
- The largest inputs: one 16 MB cell of 100 versions, one with 100,000 names, 8 MB batches and
  test/largest.py. No request that I timed took half a second.
- A data folder behind a link, which works. One that's cut short, damaged or already in use is refused.
- Full memory. With STET_MEMORY at 400 MB, writes got 503 `unavailable`, where README.md mentions only
  507. That's the library holding off callers. Reads went on, and deleting notebooks made room.

### For the owner to decide

Each of these follows README.md and NOTES.md, but could hurt someone. I saw each happen. As in the
ticket, `load` draws a sample, A is its agreed result, and `plot` read A.

1. **Running a cell above a pinned one defeats the pin.** `load` reads a name from an import cell, and A
   is pinned. Ed runs both, with no edit and with random stamps, as README.md allows. `load` shows his
   new sample, `plot` is stale, and nothing shows that there's a pin. After four such runs, the import's
   first result is gone, so it's too late to pin that too. Should a pin hold what it read as well?
2. **One mistaken pin or unpinning can lose the agreed run.** Pin A, and upload four more runs. Then
   unpin, or pin another. A is dropped at once, and pinning it back gets 409 `result_gone`. Only a
   tablet that still has A can bring it back. Four reruns before anyone pins A lose it too.
3. **A deletion that the team overrules still loses the pin and its result, if it syncs first.** Ed
   deletes `load` while Ann edits it, and they settle on the original code. If Ann synced first, A is
   pinned and all is current. If Ed did, `load` has no result, and `plot` is stale.
4. **A pin that's waiting can't be seen, and can go without warning.** Pin A, edit `load` and run it. No
   reply mentions the pin. Fill the notebook, and the sync that drops A and its pin gets a plain 200.
5. **One pass down the rerun list may not be enough.** If rerunning the import makes A match again, the
   new run of `load` is `superseded`, and a `plot` that read it is still listed. The list doesn't say
   which result to read. This and 4 are NOTES.md's open questions.
6. **Edits split over two batches can remove a teammate's code.** Ann syncs `x = 2`. Ed, who hasn't seen
   it, sends his own `x = 2` and then `x = 3`, a batch each. Ann's version is gone, with no conflict.
7. **Deleted cells use up a notebook.** After 10,000 have been added and deleted, it shows no cells, and
   a new one gets 409 `too_many_cells`.
8. **Anyone who can sign up can stop everyone's syncs.** One account filled a 1 GB server with 643 MB of
   outputs. Even a batch that only deleted a cell then got 507.
