# Notes

## Open questions
- **Should anyone be able to sign up?** Here anyone who can reach the server can, and accounts share
  its memory and cores. One account's 500 matrices can take 2 GB, and once memory is full, nobody
  can add a matrix. The alternative is invitations, or a quota of bytes and of work.
- **Should another tool's pattern be refused?** Here `**/*.{c,h}`, `src/*.[ch]`, `!docs/**` and a
  bare folder such as `src/win` are stored, and only match files with just those names. So their
  jobs are skipped without a word. Refusing those characters would also refuse real names, such as
  `pages/[id].tsx`.
- **Should a path that looks mangled be refused?** One that git has quoted, that has backslashes for
  slashes or that ends in a carriage return is a legal name. So it's taken as it is, and can miss its
  filters.
- **Must an edit stop a reply that's already on its way?** Here it doesn't, so a runner that's slow
  to read can get the old jobs after the edit was saved. It can tell by the reply's `revision`.
- **Who shares a matrix?** The spec speaks of teams, but of no roles or invitations. A matrix belongs
  to the account that stored it, and only that account and its runners can use it.
- **Must an exclusion name every axis?** Here it needn't. It drops every job that has all of the
  values that it names.
- **Does `docs/**` match the path `docs`?** Here it does, since "any number" of segments includes
  none, and running a job too many is safer than skipping one.
- **What does `**` mean inside a segment, as in `**.md`?** The spec only gives it whole segments, so
  such a pattern is refused. Write `**/*.md`.

## Rules that must always hold
1. A job runs only if each of its values has no filter, or a filter that matches a changed path.
2. No job that a commit needs is skipped: one that passes rule 1 and isn't excluded is in the answer.
3. A single star never matches across a slash, and a double star matches any number of whole
   segments.
4. An excluded combination never runs, whatever its filters match.
5. An answer lists each job once, in a fixed order.
6. Once I've edited a matrix, nobody is given an answer from before my edit.
7. Nobody else can see or change my matrices, and a runner's key can only ask which jobs to run.
8. Once I've revoked a key or logged out, nothing that I save afterwards is shown to that key or
   session, even in a request that's already under way. It gets 401.

## Other rules
- Paths and patterns are compared byte for byte, so case matters, a backslash isn't a separator, and
  a star matches a leading dot.
- A path or a pattern gets 400 if it has a segment that's empty, `.` or `..`, as `/a`, `a/` and `./a`
  do. It would otherwise match nothing, and jobs would be skipped without a word.
- A commit gets 400 if any of its paths isn't UTF-8.
- A commit with no paths selects the jobs that have no filters.
- An empty filter or exclusion gets 400, and so does an exclusion whose axis or value isn't in the
  matrix. Axes have distinct names, and so do an axis's values.
- When two edits of a matrix overlap, the later one replaces the earlier. `If-Match` is ignored.
- An answer that an edit overtakes is worked out again. After five tries in a row, the runner gets 503
  with Retry-After. If the matrix is deleted meanwhile, it gets 404.
- Answers are reused for the same set of paths, whatever their order or repeats. They're kept in
  memory, so a restart or a full cache means that one is worked out again.
- Deleting an account deletes its matrices and keys. They stay in the data folder's files until the
  store next rewrites those.
- A key can ask about any of its account's matrices, and gets 401 on other signed-in routes. It lasts
  until it's revoked.
- Ten minutes after logging in, making a key or deleting the account needs a `password` in the body.
- An account may have 500 matrices and 1,000 keys.
- A matrix may have 256 KiB of JSON, 16 axes, and 10,000 combinations before exclusions. A name may
  have 100 bytes, and an axis's or a value's can't have a control character. A matrix's can't have
  a slash, so `org/repo` needs another spelling.
- A commit may have 8 MiB of JSON, and a path or a pattern 4,096 bytes.
- A question that takes over 30 seconds gets 504, and never part of an answer. The work grows with
  patterns times paths, and with jobs times exclusions. With ordinary patterns that takes thousands of
  them and over 100,000 paths, but a hundred that are thousands of bytes long can do it with 50.
- While the server is short of memory, as from dozens of huge commits at once, a question can get
  500 or 503. It's always safe to ask again.
