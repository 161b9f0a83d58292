# Notes

## Open questions
- Should `new_password` be refused if it's the current password? The ticket doesn't list that, so it's
  accepted. Every session and key ends, but whoever knows the password can log in again.
- Should there be a way to end sessions that an intruder can't hold up? Guesses at the current password
  are limited for the whole account, so one who has a session and keeps sending wrong passwords makes my
  own `POST /password` get 429 too, for as long as they go on.

## Rules that must always hold
1. A job runs only if each of its values passes. In a full run, every value does. Otherwise a value
   passes if it has neither `filter` nor `groups`, or if a changed path counts for it. A path counts
   for a value or a group if it matches its `filter` or counts for one of its `groups`, and matches
   nothing in its `ignore`.
2. No job that's needed is skipped: one that passes rule 1 and isn't excluded is in the answer.
3. A single star never matches across a slash, and a double star matches any number of whole
   segments.
4. An excluded combination never runs, whatever its filters match, even in a full run.
5. An answer lists each job once, in a fixed order.
6. Once I've edited a matrix, nobody is given an answer from before my edit.
7. Nobody else can see or change my matrices, and a runner's key can only ask which jobs to run.
8. Once I've revoked a key or logged out, nothing that I save afterwards is shown to that key or
   session, even in a request that's already under way. It gets 401.
9. No matrix is newly saved with a pattern that begins with `!`, or holds `?`, `[`, `{`, a backslash,
   NUL, a carriage return or a line feed, whether that's in a `filter` or an `ignore`.
10. No commit is given jobs if one of its paths begins with a double quote, or holds NUL, a carriage
    return or a line feed, even if it asks for a full run.
11. Every matrix that I've already stored keeps its revision, is shown as before, and still selects the
    same jobs for each commit that's accepted, no slower.
12. While a join code is set, nobody without it gets an account.
13. An ignored path never hides another: adding a path to a commit never takes a job away.
14. The work for a question doesn't multiply with the number of values that use a group, or with the
    number of routes that lead to it, and a long chain of groups works.
15. A full run has every job that any commit would select.
16. A body with neither `paths` nor `"all": true` is never given jobs.
17. An edit made on condition of one revision never replaces or deletes another, even when edits arrive
    together.
18. A condition that can't be read is never ignored.
19. Once I've changed my password, no earlier password, session or key can change anything, or see what
    I save afterwards, even in a request that's already under way.

## Other rules
- A matrix belongs to one account, and only that account and its runners can use it.
- An exclusion may name only some axes. It drops every job that has all of the values that it names.
- `docs/**` matches the path `docs`. `**.md` is refused, since `**` has to be a whole segment.
- A bare `src/win` matches only that path, and nothing inside it.
- A pattern that breaks rule 9 gets 400, with its place as `field`, and a message that says that only
  `*` and `**` are wildcards and points to `ignore`. So does one that begins with `!` and is malformed
  too, such as `!**/*.md` or `!docs/`. If a matrix has several faults, the reply may name any.
- A matrix that was stored with such a pattern still opens and is shown as it was stored, and those
  characters stand for themselves. Only saving it again is refused.
- A commit that breaks rule 10 gets 400, and the message for a quoted path points to git's `-z`.
  `field` names the first path that's refused for any reason, by its place in the list as sent.
- Paths and patterns are compared byte for byte, so case matters, a backslash isn't a separator, and
  a star matches a leading dot.
- A path or a pattern gets 400 if it has a segment that's empty, `.` or `..`, as `/a`, `a/` and `./a`
  do. It would otherwise match nothing, and jobs would be skipped without a word.
- A commit gets 400 if any of its paths isn't UTF-8.
- A commit whose `paths` is empty selects the jobs whose values have neither `filter` nor `groups`,
  unless it asks for a full run.
- A body that breaks rule 16 gets 400 with the `field` `paths`, even if there's no such matrix. A null
  `all` or `paths` counts as left out. Any other `all` but true or false gets 400 with the `field` `all`.
- Paths that are sent with `"all": true` are checked like any others, so a bad one gets 400.
- An empty filter or exclusion gets 400, and so does an exclusion whose axis or value isn't in the
  matrix. Axes have distinct names, and so do an axis's values.
- A `PUT` also gets 400 for each of these, and `field` names it: an empty `groups` or `ignore` on a value
  or a group, a group with neither `filter` nor `groups`, a value that only has `ignore`, and an entry
  in `groups` that isn't a group which its owner may use. For two groups with the same name, `field` is
  the matrix's `groups`.
- A group's name follows the rules for an axis's, and may be the same as an axis's or a value's. A group
  may be unused, or be named twice in one list. An `ignore` may cover everything.
- `GET` shows `groups` and `ignore` only where they were sent, including a matrix's empty `groups`. One
  that's null is taken as left out, as a null `filter` is.
- `exclusions` may be null or left out, and `GET` then shows `[]`. A null inside it gets 400.
- When two edits of a matrix overlap and have no conditions, the later one replaces the earlier.
- An edit gets 400 if its `If-Match` or `If-None-Match` is empty, or if any part of it can't be read, as
  with a revision that has no quotes or a `*` in a list. Deleting a missing matrix gets 404 even then.
- A weak tag, such as `W/"…"`, never satisfies `If-Match`. `If-None-Match` also works on a `DELETE`, and
  may list tags, weak or not, which the matrix mustn't have. If both headers are sent, both must hold.
- A `GET` ignores both headers, and every route ignores `If-Unmodified-Since`.
- An answer that an edit overtakes is worked out again. After five tries in a row, the runner gets 503
  with Retry-After. If the matrix is deleted meanwhile, it gets 404.
- A reply that's already on its way may arrive after an edit. Its `revision` says which matrix it's for.
- Answers are reused for the same set of paths, whatever their order or repeats. A matrix's full runs
  share one answer, whatever their paths, and never share it with a commit. Answers are kept in
  memory, so a restart or a full cache means that one is worked out again.
- While `JOIN_CODE` is set, a sign-up whose `code` is missing, wrong or not text gets 403, which is the
  same whether or not the name is taken. A body with no readable name or password still gets 400.
  Wrong codes aren't limited in number. If it isn't set, anyone can sign up, and `code` is ignored.
- Accounts, sessions and keys work without the join code, also after it's changed. The code never
  appears in a reply, the log or the data folder.
- If `JOIN_CODE` is set but has under 16 bytes, even none, the server names it and refuses to start,
  before it touches its data.
- Deleting an account deletes its matrices and keys. They stay in the data folder's files until the
  store next rewrites those.
- A key can ask about any of its account's matrices, and gets 401 on other signed-in routes. It lasts
  until it's revoked, or the account's password is changed.
- Ten minutes after logging in, making a key or deleting the account needs a `password` in the body.
- `POST /password` always needs the current `password`, and never the join code. A wrong one gets 403, a
  missing field 400, and a runner's key 401. A refusal changes nothing. After ten wrong passwords from
  an account's sessions, it gets one more try every 30 seconds, and otherwise 429 with Retry-After.
- A password gets 400, at sign-up and as a new one, if it has under 8 characters or over 4,096 bytes, is
  a common one, or is the account's name, in upper or lower case.
- An account may have 500 matrices and 1,000 keys. It has no quota of bytes or work.
- A matrix may have 256 KiB of JSON, 16 axes, and 10,000 combinations before exclusions. A name may
  have 100 bytes, and an axis's or a value's can't have a control character. A matrix's can't have
  a slash, so `org/repo` needs another spelling.
- A commit may have 8 MiB of JSON, and a path or a pattern 4,096 bytes.
- A question that takes over 30 seconds gets 504, and never part of an answer. The work grows with
  patterns times paths, and with jobs times exclusions. With ordinary patterns that takes thousands of
  them and over 100,000 paths, but a hundred that are thousands of bytes long can do it with 50.
  Patterns in an `ignore` count too. A group's count once however many use it, and not at all if no
  value does.
- While the server is short of memory, as from dozens of huge commits at once, a question can get
  500 or 503. It's always safe to ask again.
