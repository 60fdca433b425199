# Notes

## Open questions
SPEC.md is silent on these. Each is followed by what the service does today.

- **When do two runs of the same code give "the same input"?** The service can't see values, so
  each result carries a `stamp` from the client: a digest of the values that it defined, or else a
  random word. A rerun with another stamp or another output makes the results below it stale.
- **Are two edits to different lines of one cell merged?** No. Code that nobody wrote is never made
  up, so they compete like any others.
- **Do two moves of one cell compete?** No. A cell has one place, and the later sync decides it.
- **What is current while a cell's versions compete?** Neither its result nor any that depends on
  it. It counts as defining every name that any of its versions defines.
- **Who is on the team?** Whoever made the notebook owns it, and names its editors and readers.

## Rules that must always hold
1. A result is shown as current only if its code, and every input upstream of it, match what was run.
2. Each name comes from the nearest earlier cell that defines it.
3. Moving a cell without changing any name's source makes nothing stale.
4. Nobody's edit is lost. A version of a cell stays until an editor who has seen it replaces it, or
   chooses another.
5. Running the rerun list from top to bottom brings everything that can run up to date, and reruns
   nothing that's current.
6. A sync is saved whole or not at all, and only once, however often the tablet sends it.
7. Only the team sees a notebook, and only its editors change it.
