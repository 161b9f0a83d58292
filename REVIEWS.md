# Reviews

## 2027-01-07, at cea9797

**No bug found.**

### What was tried
All of it was on the built server.
- **Jobs.** 1,500 random matrices with groups, ignores, exclusions and odd names, and 9,000 commits and
  full runs, against a separate model in Python, with kills in between. All agreed. So did a commit of
  8,193 paths of which only one counts, with that one at each end of a batch.
- **Input.** Repeated, misspelled, null and mistyped fields, bad UTF-8, mangled paths, other tools'
  patterns, and odd matrix names.
- **Strangers and repeats.** Another account, a runner's key on the other routes, a deleted account's
  key after its name was taken again, wrong join codes, and repeated idempotency keys.
- **Callers at once.** 16 runners through 500 edits, with no old answer. A hang-up, a revoked key, an
  edit and a delete in the middle of a slow answer. Another account's small questions were still
  answered at once beside 60 that ran into the time limit.
- **Restarts.** Five kills during writes lost nothing that was acknowledged. A second server on the same
  data won't start, nor will one whose data file is emptied, altered or missing. A file that's cut
  short is refused after a clean stop. After a kill it's taken for a torn write, and the log says so.
  A full run works on the oldest stored data.
- **Limits.** The largest answer, 48 commits of 125,000 paths at once, 510 matrices saved in parallel
  (500 were kept), and deleting that account. A full run with 26,000 exclusions took 6 s.

### Gaps for the owner to decide
README.md or NOTES.md allows each of these, but they could hurt a user. The worst come first.

1. **Some patterns are saved and then skip jobs without a word.** With the filter `**/*.@(c|h)`, the
   commit `src/a.c` gets no job. Nor does `src/win/a.c` with `src/!(docs)/**`, or with a bare `src/win`.
   The first two are other tools' patterns, as the refused `**/*.{c,h}` is. Should they get 400 too?
2. **So do some mangled paths.** With the filter `src/win/**`, each of these gets 200 and no job:
   `src\win\a.c`, `README.md src/win/a.c` (a list joined by spaces), `M<tab>src/win/a.c` (from
   `--name-status`), and `src/win/a.c` after a byte order mark.
3. **One engineer's edit can undo another's.** A `PUT` with an old revision in `If-Match` gets 200, and
   the matrix that it replaces can't be got back.
4. **A release can be refused for paths that it doesn't need.** `{"all": true, "paths": [""]}` gets 400.
   The ticket's script always sends its paths, and splitting an empty diff gives just that list.
5. **One account can fill the memory.** 500 matrices of 256 KiB took 3 s to save, and the server then
   held 1.3 GB, even after a restart. Without `JOIN_CODE`, anyone who can reach it can do that. With
   one, guesses aren't limited: 1,000 wrong codes in a row each got 403.
6. **A huge commit may never get an answer.** 11,000 patterns like `**/*.s12.go` and 80,000 paths of
   seven segments got 504 both times. NOTES.md says that takes over 100,000 paths, which is too
   hopeful. 900 patterns and 130,000 paths took 4 s.
7. **A deleted account's matrices can still be read in the data folder,** until the store rewrites it.

### Smaller things
- A body with a byte that isn't UTF-8 gets 400 with no `field`, so the runner isn't told which path it is.
- A burst of 600 small commits got 43 503s with memory to spare. That's the library holding off callers,
  but NOTES.md only mentions 503 for edits and for a shortage of memory.
