# Notes

There are no open questions about the spec.

## Rules that must always hold
1. An answer has exactly the jobs whose values all pass and that no exclusion drops, each once and in a
   fixed order. In a full run, every value passes. Otherwise a value passes if it has neither `filter`
   nor `groups`, or if a changed path counts for it. A path counts for a value or a group if it matches
   its `filter` or counts for one of its `groups`, and matches nothing in its `ignore`. So adding a path
   to a commit never takes a job away, and a full run has every job that any commit would select.
2. A single star never matches across a slash, and a double star matches any number of whole
   segments.
3. Once I've edited a matrix, nobody is given an answer from before my edit.
4. An edit made on condition of one revision never replaces or deletes another, even when edits arrive
   together, and a condition that can't be read is never ignored.
5. Nobody else can see or change my matrices, and a runner's key can only ask which of their jobs to
   run.
6. Once I've revoked a key, logged out or changed my password, no key, session or password that this
   ended can change anything, or see what I save afterwards, even in a request that's already under
   way. It gets 401.
7. While a join code is set, nobody without it gets an account.
8. No matrix is newly saved with a pattern that begins with `!`, or holds `?`, `[`, `{`, a backslash,
   NUL, a carriage return or a line feed, whether that's in a `filter` or an `ignore`.
9. A question is never given jobs if it has neither `paths` nor `"all": true`, or if one of its paths
   begins with a double quote, or holds NUL, a carriage return or a line feed, even in a full run.
10. A matrix that an earlier release stored keeps its revision, is shown as it was stored, and selects
    the same jobs for each commit that's accepted, no slower. If it breaks rule 8, only saving it again
    is refused.
11. The work for a question doesn't multiply with the number of values that use a group, or with the
    number of routes that lead to it, and a long chain of groups works.

## Other rules

### Paths and patterns
- Paths and patterns are compared byte for byte, so case matters, a backslash isn't a separator, and
  a star matches a leading dot.
- A path or a pattern gets 400 if it has a segment that's empty, `.` or `..`, as `/a`, `a/` and `./a`
  do. It would otherwise match nothing, and jobs would be skipped without a word.
- `**.md` gets 400, since `**` has to be a whole segment.
- The 400 for a pattern that breaks rule 8 has its place as `field`, and a message that says that only
  `*` and `**` are wildcards and points to `ignore`. So does the 400 for one that begins with `!` and is
  malformed too, such as `!**/*.md` or `!docs/`.

### Saving a matrix
- A `PUT` gets 400 for each of these, and `field` names it. If there are several, it may name any.
  - An empty `filter`, `ignore` or exclusion, or an empty `groups` on a value or a group.
  - An exclusion whose axis or value isn't in the matrix, or a null inside `exclusions`.
  - A group with neither `filter` nor `groups`, or a value that only has `ignore`.
  - An entry in `groups` that isn't a group which its owner may use.
  - Two axes, two groups or two of an axis's values with the same name. `field` is then their list.
- A group may have the same name as an axis or a value, be unused, or be named twice in one list. An
  `ignore` may cover everything.
- A null `filter`, `groups`, `ignore` or `exclusions` counts as left out. `GET` shows the first three
  only where they were sent, including a matrix's empty `groups`, and shows `[]` for no exclusions.
- An edit gets 400 if its `If-Match` or `If-None-Match` is empty, or if any part of it can't be read, as
  with a revision that has no quotes or a `*` in a list. Deleting a missing matrix gets 404 even then.
  Several lines of one header are read as one list.
- A weak tag, such as `W/"…"`, never satisfies `If-Match`. `If-None-Match` also works on a `DELETE`, and
  may list tags, weak or not, which the matrix mustn't have. If both headers are sent, both must hold.
- A `GET` ignores both headers, and every route ignores `If-Unmodified-Since`.

### Asking for jobs
- In the 400 for a bad path, `field` names the first that's refused, by its place in the list as sent.
  The message for a quoted path points to git's `-z`. A path that isn't UTF-8 gets 400 too.
- A body with neither `paths` nor `"all": true` gets 400 with the `field` `paths`, even if there's no
  such matrix. A null `all` or `paths` counts as left out. Any other `all` but true or false gets 400
  with the `field` `all`.
- A commit whose `paths` is empty selects the jobs whose values have neither `filter` nor `groups`.
- An answer that an edit overtakes is worked out again. After five tries in a row, the runner gets 503
  with Retry-After. If the matrix is deleted meanwhile, it gets 404.
- Answers are reused whatever the order or repeats of their paths. They're kept in memory, so a restart
  or a full cache means that one is worked out again, and one that's larger than the cache is never
  reused.

### Accounts and keys
- While `JOIN_CODE` is set, a sign-up whose `code` is wrong or not text gets the same 403 as one with
  none, whether or not the name is taken. A body with no readable name or password still gets 400.
  Wrong codes aren't limited in number. If it isn't set, `code` is ignored.
- If `JOIN_CODE` is set but has under 16 bytes, even none, the server names it and refuses to start,
  before it touches its data. The code never appears in a reply, the log or the data folder.
- A password gets 400, at sign-up and as a new one, if it has under 8 characters or over 4,096 bytes, is
  a common one, or is the account's name, in upper or lower case.
- `POST /password` always needs the current `password`, and never the join code. A wrong one gets 403,
  and a missing field 400. A refusal changes nothing.
- A new password may be the same as the current one, which is a way to end every session and key.
- Wrong guesses from any session can hold up a change of password. After ten of them, the whole account
  gets one more try every 30 seconds, and otherwise 429 with Retry-After, even with the right password.
- An account's 21st session ends its least recently used one.
- Ten minutes after logging in, making a key or deleting the account needs a `password` in the body.
- A key can ask about any of its account's matrices, and gets 401 on other signed-in routes. It doesn't
  expire.
- Deleting an account deletes its matrices and keys. They stay in the data folder's files until the
  store next rewrites those.

### Limits
- An account may have 500 matrices and 1,000 keys. A 501st matrix gets 409. There's no quota of bytes or
  work.
- A matrix may have 256 KiB of JSON, and a commit 8 MiB. A larger body gets 413.
- A matrix may have 16 axes, and 10,000 combinations before exclusions. A path or a pattern may have
  4,096 bytes.
- A name may have 100 bytes, and an axis's, a value's or a group's can't have a control character. A
  matrix's gets 404 if it's longer, and 400 if it has a slash, so `org/repo` needs another spelling.
- A question that takes over 30 seconds gets 504, and never part of an answer. The work grows with
  patterns times paths, and with jobs times exclusions. 11,000 ordinary patterns and 80,000 paths got
  504, and a hundred patterns that are thousands of bytes long can do it with 50 paths. Patterns in an
  `ignore` count too. A group's count once however many use it, and not at all if no value does.
- While the server is short of memory, as from dozens of huge commits at once, a question can get
  500 or 503. It's always safe to ask again.
- Stored matrices can fill the memory too. Saves then get 507 and large questions 500, and asking again
  doesn't help until some matrices are deleted.
