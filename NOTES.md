# Notes

## Rules that must always hold
1. A result is shown as current only if its code, and every input upstream of it, match what was run.
2. Each name comes from the nearest earlier cell that defines it, even if the cell that reads it
   defines it too.
3. Moving a cell without changing any name's source makes nothing stale.
4. Nobody's edit is lost. A version of a cell stays until an editor who has seen it replaces it or
   chooses another, which they can do offline. README.md says when a batch has seen one.
5. One pass down the rerun list, going only by its entries and the ids of current results, brings
   everything that can run up to date, and reruns nothing that's current.
6. A sync is saved whole or not at all, and only once, however often the tablet sends it.
7. Only the team sees a notebook, and only its editors change it.
8. Spare results never keep anyone's work from being saved, and dropping them never changes any code,
   which result a cell shows, or whether that's current. A result is *spare* unless, once the whole
   write is applied, its cell shows it, or it's the latest of one of several competing versions.
9. Catching up from any revision leaves a tablet with exactly what the whole notebook shows, once it
   has fetched the deferred outputs. It's sent no part that hasn't changed, and no output of a result
   that the cell has shown all along.
10. However often a cell is run again with the same code and inputs, its pinned result stays, and
    nothing below it goes stale. A pinned result is lost only when a write needs its room.
11. Pinning and unpinning change no cell's code or place, and lose no result.
12. Anyone who can sign up can be added to a team.

## Other rules

### Merging
- Two edits to different lines of one cell compete like any others. Code that nobody wrote is never
  made up.
- Two editors who end on the same code make one version, credited to the first.
- Two moves of one cell don't compete. The later sync decides its place.
- While a cell's versions compete, it counts as defining every name that any of them defines.
- An edit whose source is one of its own `base` versions is a choice made offline. If that version
  has since been dropped, it comes back and competes, and replaces nothing.
- A deleted cell keeps its place, so offline changes that name it still apply. An edit that hadn't seen
  the deletion brings it back as a conflict, and a move doesn't bring it back.
- An `add` that doesn't follow a deletion of its cell in the same batch starts a deleted cell again,
  whoever deleted it. Under an id in use, it competes with that cell's versions, including any
  deletion, and leaves it where it is.

### Results
- A stale upload refuses nothing, and is kept like any other.
- A result that's uploaded again becomes its cell's latest, and is credited to whoever sent it last. If
  it had been dropped, its pin doesn't come back.
- A sync's reply doesn't say whether an upload is pinned. A retry calls one `superseded` if it matches
  but has since been dropped, even if its cell has no result left.
- The order of the names in `sources` or `inputs` is never a change. Of the names that an upload cites
  but its cell doesn't read, the first by its bytes is at fault. A result that an earlier build saved
  keeps the name that it showed, until it's uploaded again.
- While there's room, a cell keeps its current result, its pinned one, the latest for each of its
  versions, and its four latest. A deleted cell keeps just its pinned one, whose output the team can
  still fetch by its id. Any others go at the cell's next choice, or the next batch with a change to it
  other than a move, even if that leaves the code as it was.
- When a write would pass 16 MiB, spare results are dropped one at a time until the notebook fits:
  from the last cell up, and in each cell the earliest upload first. That includes cells that the
  write didn't name, and results that it uploaded, whose ids and states are still in the reply.
  Spare results that are pinned go last, in the same order.

### Revisions and retries
- What's stored for catching up doesn't grow with the number of revisions, count toward the 16 MiB, or
  keep any result.
- A notebook from before there were revisions is at 1 even if it was never synced. If it showed no
  cells then, its order hasn't changed since 0.
- `since` and `max_output` are written in digits alone, however many. An empty one gets 400. Someone
  who isn't on the team gets 404, whatever they pass.
- A choice, a pin or an unpinning that's sent again is saved again and adds a revision, unless it
  repeats an `idempotency-key`.
- A device's batch numbers outlast its editor's role, and go on from there if they're let back in.
- The earliest builds didn't sort a run's `inputs`, so a retry of a batch that one of those saved may
  get 409 unless it keeps them in the same order.

### Teams and limits
- Sharing needs no acceptance. A notebook's owner can't be changed, and accounts can't be deleted.
- A batch has up to 1,000 changes and 8 MiB. Code has up to 256 KiB, and an output 1 MiB. A cell
  reads up to 1,000 names and defines as many, each of up to 200 bytes with no spaces. One change
  that's over a limit refuses its whole batch.
- A cell's id is 1 to 64 letters, digits, `-` or `_`. A device's name has up to 64 bytes, a stamp
  one line of 200 bytes, and a title 200 characters.
- A notebook has up to 10,000 cells, counting deleted ones for good, and 100 competing versions of
  each. It holds 16 MiB, counting 256 bytes more for each version or result and 128 for each name. A pin
  counts for nothing. A write that doesn't fit gets 409 `notebook_full`, and drops no result.
- A member owns up to 100 notebooks, and syncs each notebook from up to 1,000 devices. A team has up
  to 500 members. A write that would pass one of these quotas, or a notebook's, gets 409. An account has
  no other quota, and no limit on its rate of syncs.
