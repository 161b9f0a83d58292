# Reviews

## 2027-01-07, at cea9797

**No bug found.**

### What was tried
All of it was on the built server.
- **Jobs.** 1,500 random matrices with groups, ignores, exclusions and odd names, and 9,000 commits and
  full runs, against a separate model in Python, with kills in between. All agreed. So did a commit of
  8,193 paths of which only one counts, with that one at each end of a batch.
- **Input.** Repeated, misspelled, null and mistyped fields, bad UTF-8, mangled paths, other tools'
  patterns, and odd matrix names.
- **Strangers and repeats.** Another account, a runner's key on the other routes, a deleted account's
  key after its name was taken again, wrong join codes, and repeated idempotency keys.
- **Callers at once.** 16 runners through 500 edits, with no old answer. A hang-up, a revoked key, an
  edit and a delete in the middle of a slow answer. Another account's small questions were still
  answered at once beside 60 that ran into the time limit.
- **Restarts.** Five kills during writes lost nothing that was acknowledged. A second server on the same
  data won't start, nor will one whose data file is emptied, altered or missing. A file that's cut
  short is refused after a clean stop. After a kill it's taken for a torn write, and the log says so.
  A full run works on the oldest stored data.
- **Limits.** The largest answer, 48 commits of 125,000 paths at once, 510 matrices saved in parallel
  (500 were kept), and deleting that account. A full run with 26,000 exclusions took 6 s.

### Gaps for the owner to decide
README.md or NOTES.md allows each of these, but they could hurt a user. The worst come first.

1. **Some patterns are saved and then skip jobs without a word.** With the filter `**/*.@(c|h)`, the
   commit `src/a.c` gets no job. Nor does `src/win/a.c` with `src/!(docs)/**`, or with a bare `src/win`.
   The first two are other tools' patterns, as the refused `**/*.{c,h}` is. Should they get 400 too?
2. **So do some mangled paths.** With the filter `src/win/**`, each of these gets 200 and no job:
   `src\win\a.c`, `README.md src/win/a.c` (a list joined by spaces), `M<tab>src/win/a.c` (from
   `--name-status`), and `src/win/a.c` after a byte order mark.
3. **One engineer's edit can undo another's.** A `PUT` with an old revision in `If-Match` gets 200, and
   the matrix that it replaces can't be got back.
4. **A release can be refused for paths that it doesn't need.** `{"all": true, "paths": [""]}` gets 400.
   The ticket's script always sends its paths, and splitting an empty diff gives just that list.
5. **One account can fill the memory.** 500 matrices of 256 KiB took 3 s to save, and the server then
   held 1.3 GB, even after a restart. Without `JOIN_CODE`, anyone who can reach it can do that. With
   one, guesses aren't limited: 1,000 wrong codes in a row each got 403.
6. **A huge commit may never get an answer.** 11,000 patterns like `**/*.s12.go` and 80,000 paths of
   seven segments got 504 both times. NOTES.md says that takes over 100,000 paths, which is too
   hopeful. 900 patterns and 130,000 paths took 4 s.
7. **A deleted account's matrices can still be read in the data folder,** until the store rewrites it.

### Smaller things
- A body with a byte that isn't UTF-8 gets 400 with no `field`, so the runner isn't told which path it is.
- A burst of 600 small commits got 43 503s with memory to spare. That's the library holding off callers,
  but NOTES.md only mentions 503 for edits and for a shortage of memory.

## 2027-01-07, a second review, at a07e9f3

**No bug found.** This one looked where the first didn't, and the first one's gaps are still open.

### What was tried
All of it was on the built server.
- **Runners that share one slow answer.** The first runner hung up or lost its key, or a waiting one
  lost its key while the matrix was edited. Each revoked key got 401, and the rest got the current jobs.
- **A full memory or data file.** With `STET_MEMORY` at 256M and 512M, and with a limit on a file's size,
  saves got 507. Revoking a key and restarting still worked. A really full disk wasn't tried.
- **Kills while the store rewrites its files.** Fifteen of them lost nothing that was acknowledged.
- **Slow and unusual clients.** Uploads of 45 s and downloads of 55 s arrived whole, despite the 30 s
  limit. Also chunked bodies, HTTP/1.0, forms, gzip, half a surrogate pair, and 8 MiB to the byte.
- **Accounts.** Look-alike names, 1,020 keys made in parallel (1,000 were kept), another account's key
  id, and 30 accounts deleted while they were saving matrices and making keys.
- **Limits.** The cache with answers of up to 65 MB, and 40 parallel saves each of matrices with 10,000
  values, a chain of 7,500 groups, or 8,000 values that use one group.
- **Real output from git,** by README.md's command.

### Gaps for the owner to decide
README.md or NOTES.md allows each of these. The worst come first.

1. **Updating a submodule skips jobs without a word.** git lists only `vendor/zlib`, and none of the
   files in it. The filter `vendor/zlib/**` selects its job, but `vendor/zlib/src/**`, `vendor/zlib/*`
   and `**/*.c` get 200 and no job. Should README.md warn of that?
2. **So does a stray space or comma in a pattern.** `"**/*.c "` and `"**/*.c,*.h"` are saved, and `a.c`
   then gets no job. Nor does `src/win/a.c` with `" src/win/**"`. Should a space at either end get 400?
3. **README.md's way of getting paths gives 400 if it's followed to the letter.** It says to split git's
   output at each NUL. git also ends the last path with one, so Python's `split("\0")` gives
   `["vendor/zlib", ""]`, and `paths[1]` is refused. That would happen to every commit, and not just to
   the first review's empty diff. README.md could say to drop the last piece.
4. **One account can stop another's nightly build.** With `STET_MEMORY=512M`, 139 matrices of 60,000
   short patterns filled the memory. Another account's full run, with a 4.5 MB answer, then got 500, as
   did its commit of 100,000 paths. Both had worked before, and both failed again on the idle server
   5 s later. NOTES.md says that it's safe to ask again, but stored matrices don't go away as a burst
   does. That account couldn't save a new matrix either (507).
5. **A leaked password or session can't be shut out.** No route changes a password, and `POST /logout`
   ends only the session that sends it. Deleting the account does it, but loses its matrices and keys.

### Smaller things
- An answer that's larger than the cache is never a `hit`. With `STET_MEMORY=256M`, a full run of 11 MB
  was a `miss` three times in a row. With 2G, even the largest was reused.
- An account's 21st session ends its least recently used one, and the log says that a session lasts 30
  days. Neither README.md nor NOTES.md says so, and a team that shares an account would notice.
- `If-None-Match: *` doesn't stop a `PUT` from replacing a matrix, and `DELETE` ignores `If-Match`.
- `"exclusions": null` gets 400, although a null `groups`, `filter` or `ignore` counts as left out.
- A question that SIGTERM cut off after 9 s got 504, with the message that it took too long.
