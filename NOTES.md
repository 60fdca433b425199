# Notes

## Rules that must always hold
1. A result is shown as current only if its code, and every input upstream of it, match what was run.
2. Each name comes from the nearest earlier cell that defines it.
3. Moving a cell without changing any name's source makes nothing stale.
4. Nobody's edit is lost. A version of a cell stays until an editor who has seen it replaces it, or
   chooses another. No batch removes a teammate's version just because one of its own drafts had the
   same content, or was a deletion too. An editor who has seen a version can replace it, and can
   settle a conflict offline. README.md says when a batch counts as having seen one.
5. One pass down the rerun list, going only by its entries and the ids of current results, brings
   everything that can run up to date, and reruns nothing that's current.
6. A sync is saved whole or not at all, and only once, however often the tablet sends it.
7. Only the team sees a notebook, and only its editors change it.
8. Spare results never keep anyone's work from being saved. A result is *spare* unless, once the whole
   write is applied, its cell shows it, or it's the latest of one of several competing versions.
9. Making room never changes any code, which result a cell shows, or whether that result is current.
10. A copy of the cells at any revision, with the changes since then applied and the deferred outputs
    filled in, is exactly what the whole notebook shows at the reply's revision. So a tablet that has
    caught up never calls a stale result current.
11. Catching up sends no part that hasn't changed, and no output of a result that the cell has shown
    all along.
12. However often a cell is run again with the same code and inputs, its pinned result stays, and
    nothing below it goes stale.
13. Pinning and unpinning change no cell's code or place.
14. A pinned result is lost only when a write needs its room. Pinning and unpinning lose no result.
15. Anyone who can sign up can be added to a team.

## Other rules
- The service can't see values, so it goes by the `stamp` that the client gives each result. A rerun
  with another stamp or another output makes the results below it stale.
- Two edits to different lines of one cell compete like any others. Code that nobody wrote is never
  made up.
- Two moves of one cell don't compete. A cell has one place, and the later sync decides it.
- While a cell's versions compete, neither its result nor any that depends on it is current. It
  counts as defining every name that any of its versions defines.
- Whoever made a notebook owns it, and names its editors and readers.
- A version is its content. Two editors who end on the same code make one version, credited to the
  first.
- An edit whose source is one of its own `base` versions is a choice made offline. If that version
  has since been dropped, it comes back and competes, and replaces nothing.
- A deleted cell keeps its place, so offline changes that name it still apply. An edit brings it
  back as a conflict, and a move doesn't bring it back.
- An `add` that doesn't follow a deletion of its cell in the same batch starts a deleted cell again,
  whoever deleted it. Under an id in use, it competes with that cell's versions, including any
  deletion, and leaves it where it is.
- A change that names a cell that never existed gets 422 `unknown_cell`, for its whole batch. An
  upload that's stale refuses nothing, and is kept like any other.
- A retry calls an upload `superseded` if it matches but has since been dropped, even if its cell has
  no result left.
- A choice whose `keep` is no longer one of the cell's versions gets 409 `version_gone`.
- While there's room, a cell keeps its current result, its pinned one, the latest for each of its
  versions, and its four latest. One of those can be current again as soon as it matches, as after an
  undo. A deleted cell keeps just its pinned one, whose output the team can still fetch by its id.
- A result that has lost its pin stays until its cell's next choice, or the next batch with a change to
  that cell other than a move, unless a write needs the room. A choice or an edit counts even if it leaves
  the code as it was.
- When a write would pass 16 MiB, spare results are dropped one at a time until the notebook fits:
  from the last cell up, and in each cell the earliest upload first. That includes cells that the
  write didn't name, and results that it uploaded, whose ids and states are still in the reply.
  Spare results that are pinned go in that order too, but only once the notebook has no other.
- A write gets 409 `notebook_full` only if the notebook wouldn't fit with every spare result gone.
  It then saves nothing and drops nothing.
- A result that's uploaded again becomes its cell's latest, and is credited to whoever sent it last.
- A pin whose result doesn't match gives way to a run that does, and waits. It holds again once it
  matches, whether through an undo or a rerun. While it waits, or its cell is deleted, it's spare.
- A pin goes when its result is dropped. Uploading that result again doesn't bring the pin back.
- A stale result can be pinned, as can one of a cell whose versions compete. A pin settles no conflict.
- Pinning a `result` whose text isn't an id gets 409 `result_gone`.
- A sync's reply gives an upload's state, and doesn't say whether it's pinned.
- A cell that reads a name that it also defines gets it from an earlier cell.
- Every earlier revision can be caught up from, for good. What's stored for that doesn't grow with the
  number of revisions, count toward the 16 MiB, or keep any result.
- A notebook from before there were revisions starts at 1, even if it was never synced. If it showed
  no cells then, its order hasn't changed since 0.
- The service doesn't detect a restore from a backup. After one, every tablet has to start again from 0.
- The order of the names in `sources` or in a result's `inputs` means nothing, so it's never a change.
- Of the names that an upload cites but its cell doesn't read, the one at fault is the first by its
  bytes. A result that an earlier build saved keeps the name that it showed, until it's uploaded again.
- `since` and `max_output` are written in digits alone, however many. An empty one gets 400. Someone
  who isn't on the team gets 404, whatever they pass.
- A choice, a pin or an unpinning that's sent again is saved again and adds a revision, unless it
  repeats an `idempotency-key`.
- A session ends 30 days after login. A tablet that has been away longer logs in again, and then
  syncs as usual.
- Sharing needs no acceptance. A notebook's owner can't be changed, and accounts can't be deleted.
- A batch has up to 1,000 changes and 8 MiB. Code has up to 256 KiB, and an output 1 MiB. A cell
  reads up to 1,000 names and defines as many, each of up to 200 bytes with no spaces.
- A cell's id is 1 to 64 letters, digits, `-` or `_`. A device's name has up to 64 bytes, a stamp
  one line of 200 bytes, and a title 200 characters.
- A notebook has up to 10,000 cells, counting deleted ones for good, and 100 competing versions of
  each. It holds 16 MiB, counting 256 bytes more for each version or result and 128 for each name. A pin
  counts for nothing.
- A member owns up to 100 notebooks, and syncs each notebook from up to 1,000 devices. A team has up
  to 500 members. A write that would pass one of these quotas, or a notebook's, gets 409. An account has
  no other quota, and no limit on its rate of syncs.
