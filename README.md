# Changed Path Job Picker

An HTTP service that stores build matrices, and answers which jobs a commit's changed paths select.
A job runs if each of its values passes, and no exclusion drops it. A value passes if it has neither
`filter` nor `groups`, or if a changed path counts for it. In a full run, every value passes.

## Running it

    stet build
    tmp/main

It listens on `HOST` and `PORT` (127.0.0.1:8080), and keeps its data in the folder `DATA` (data).
When you deploy it, set `HOSTS` to its public names, and set `JOIN_CODE` to a random secret of at
least 16 bytes, such as the output of `openssl rand -hex 16`. `POST /join` then needs that text as
`code` in its body, and gets 403 without it. If it isn't set, anyone who can reach the server can sign
up and fill its memory. Changing the code doesn't affect existing accounts, sessions or keys.

A build engineer signs up, stores a matrix, and makes a key for each runner:

    TOKEN=$(curl -s 127.0.0.1:8080/join --json '{"name": "ann", "password": "a long password"}' |
      sed 's/.*"token":"\([^"]*\)".*/\1/')

    curl -X PUT 127.0.0.1:8080/matrices/app -H "Authorization: Bearer $TOKEN" --json '{
      "axes": [
        {"name": "platform", "values": [
          {"name": "linux"},
          {"name": "windows", "filter": ["src/win/**", "src/shared/**"]}]},
        {"name": "compiler", "values": [
          {"name": "new"},
          {"name": "old", "filter": ["**/*.c"]}]}],
      "exclusions": [{"platform": "windows", "compiler": "old"}]}'

    KEY=$(curl -s 127.0.0.1:8080/keys -H "Authorization: Bearer $TOKEN" --json '{"label": "ci-1"}' |
      sed 's/.*"key":"\([^"]*\)".*/\1/')

The runner then asks about each commit:

    curl 127.0.0.1:8080/matrices/app/jobs -H "Authorization: Bearer $KEY" \
      --json '{"paths": ["src/win/ui.c", "README.md"]}'

```json
{"revision":"…","jobs":[{"platform":"linux","compiler":"new"},{"platform":"linux","compiler":"old"},{"platform":"windows","compiler":"new"}]}
```

Jobs come in the order that the matrix lists its values, with the first axis changing slowest. The
header `x-cache` is `hit` if the answer was reused, and otherwise `miss`. Get the paths from
`git diff --name-only --no-renames -z`, which doesn't quote them and lists both ends of a move, and
split them at each NUL. A commit gets 400 if a path begins with a double quote, or holds NUL, a
carriage return or a line feed, since it has most likely been mangled. So a real file with such a
name can't be asked about.

A nightly build or a release has no commit to compare with, so it asks for a **full run**:

    curl 127.0.0.1:8080/matrices/app/jobs -H "Authorization: Bearer $KEY" --json '{"all": true}'

That lists every job that isn't excluded, whatever its values' `filter`, `groups` and `ignore` say.
The body may have `paths` too. They don't narrow the answer or stop it from being reused, but a bad
one still gets 400. Unless `all` is true, `paths` is required.

| Route | What it does |
|-|-|
| `POST /matrices/:name/jobs` | Selects the jobs for a commit or a full run. It's the only route that takes a runner's key |
| `PUT /matrices/:name` | Creates a matrix or replaces it, and gives it a new `revision` |
| `GET /matrices`, `GET /matrices/:name`, `DELETE /matrices/:name` | List, show and delete matrices |
| `POST /keys`, `GET /keys`, `DELETE /keys/:id` | Make, list and revoke keys. A key is shown only once |
| `POST /join`, `POST /login`, `POST /logout`, `DELETE /me` | Accounts |
| `GET /healthz` | Says that the server is up |

## Patterns

A pattern has to match the whole path, from the top of the repository. `*` matches any characters
inside one segment, and `**` matches any number of whole segments, including none. So `*.md` only
matches files at the top, and `**/*.md` matches them anywhere. A bare `src/win` only matches that
path, so write `src/win/**` for a folder.

Those are the only wildcards. So that another tool's pattern, such as `**/*.{c,h}` or `!docs/**`,
can't skip jobs without a word, a pattern gets 400 if it begins with `!`, or holds `?`, `[`, `{`, a
backslash, NUL, a carriage return or a line feed. That also refuses a real name such as
`pages/[id].tsx`. Let a star stand in for the character, as in `pages/*id*.tsx`. Every other
character stands for itself. So do the refused ones, in a matrix that was stored before this rule.

## Ignored paths and groups

A changed path **counts** for a value or a group if it matches a pattern in its `filter` or counts
for one of its `groups`, and matches no pattern in its `ignore`. So this value runs for everything
but the docs, even in a folder that's added later:

```json
{"name": "linux", "filter": ["**"], "ignore": ["docs/**", "**/*.md"]}
```

A matrix's `groups` give names to sets of paths, so a shared library's patterns are written once:

```json
{"groups": [
  {"name": "core", "filter": ["lib/core/**"], "ignore": ["**/*.md"]},
  {"name": "http", "filter": ["lib/http/**"], "groups": ["core"]}],
 "axes": [{"name": "service", "values": [
  {"name": "api", "filter": ["services/api/**"], "groups": ["http"]},
  {"name": "worker", "filter": ["services/worker/**"], "groups": ["core"]}]}]}
```

`lib/core/a.c` selects both services, `lib/http/a.c` selects `api`, and `lib/core/README.md` selects
neither. A value may use any group, and a group only those that are listed before it.

Each path is judged by itself, so an ignored path never hides another. An `ignore` also applies to
the paths that come through its owner's `groups`, and only affects its owner and whatever uses that.
A path that one group ignores can still count through another, or through the value's own `filter`.

Once a matrix has been saved with `groups` or `ignore`, an earlier release won't start on the data.

## What's proved, and what's tested

**Proved,** for every matrix, list of paths and full run, whenever an answer is given:
- **The jobs.** An answer that's worked out has, by name, exactly the jobs whose values all pass
  and that no exclusion drops, each once and in the order above. Passing is a plain, recursive
  definition of the rule for `filter`, `groups` and `ignore`. The answer's JSON means just those jobs
  and the revision. Changing more paths never loses a job, even if they're ignored. A value that has
  no `groups` or `ignore` passes just if it has no filter, or one that matches a changed path.
- **Full runs.** A body with `"all": true` gets exactly the combinations that no exclusion drops,
  each once and in the same order, and those include every job that any commit would select. A body
  with neither that nor `paths` is never given jobs.
- **Patterns.** The matcher gives the same result as a plain, recursive definition of `*` and `**`.
  A pattern with no `**` only matches paths that have as many segments as it has, a segment with no
  star only matches itself, `*` matches every segment, and `**` matches every path.
- **Reused answers.** The cache's key has the matrix's revision, and either has all of the commit's
  paths or says that it's a full run. Different keys are never written alike. What's cached is the
  answer for that matrix and that commit or full run, and the reply's body is what the cache
  returned. This trusts the library's cache to return only what was put under the same key.
- **Edits.** Once an answer is ready, the route reads the store again, and only returns the answer
  if the matrix still has that revision. An edit can still be saved after that last look, while the
  reply is on its way. Each save takes a new id as its revision, and the library is trusted never to
  repeat an id.
- **Revoked keys.** Jobs are only sent if the library confirms the caller's key or session after the
  answer is ready.
- **Exclusions.** A matrix is only stored if each of its exclusions names axes and values that it
  has.
- **Groups.** A matrix is only stored if its values use only its groups, and each group only earlier
  ones, and that check refuses no other use of a group.
- **Other tools' patterns.** A matrix is only newly stored if it has none of the patterns refused
  above, in any value's or group's `filter` or `ignore`, and that check refuses no other pattern.
- **The join code.** Sign-up is only open if `JOIN_CODE` is absent. Otherwise `POST /join` only tries
  to make an account if the body's `code` is that setting, byte for byte, and no other route signs
  anyone up with a password. That the server hands the setting to the route is only tested. This
  trusts the library to read the body.
- **Accounts.** No route changes another account's matrices, and a stored matrix can only be opened
  for the account that's signed in. Other accounts' matrices make no difference to looking one up by
  name, even to a refusal, and a list has just your own. That the routes add nothing to those
  results is only tested. This trusts the library's sign-in and store, and says nothing of timing.

The proofs begin once a request has been read, and end where its handler returns. They don't say
that a question is answered at all, or how soon.

**Checked at run time:** every edit gives its matrix a later revision, an account has at most 500
matrices, names, paths and patterns keep to their limits, and no body that's given jobs has a mangled
path. So are the other rules for saving groups and ignores, such as that no two groups have the same
name.

**Only tested:**
- Reading and refusing requests, that a valid one is answered, and that a `PUT` stores the matrix
  that was sent and keeps it through crashes.
- That a question about groups is answered, and that its work doesn't multiply with the values that
  use a group or the routes that lead to it. test/run.stet tries chains of thousands.
- That answers are reused, including full runs, and that the whole server, with its real cache,
  agrees with a plain version through generated edits, deletes and crashes.
- That an answer which an edit overtakes is worked out again, up to five times.
- That whole replies, including `x-cache`, don't show what another account has stored or asked.
- That a matrix stored before there were groups, or with a pattern that's now refused, still opens,
  keeps its revision, and is shown and selects as it did. test/before_groups.stet and
  test/old_data.stet start the built server on files that the earlier programs wrote. That it's no
  slower was only measured by hand.
- That the right join code is accepted, that a short one stops the server before it touches its data,
  that the 403 doesn't show whether a name is taken, and that the code isn't in a reply, the log or
  the data.
- Keys, what a runner's key can do, and what deleting an account removes.
- That every signed-in route gives 401 to a caller who loses access while sending their request.

test/run.stet tries matrices, commits and answers near the size limits on the built server.
