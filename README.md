# Changed Path Job Picker

A large build matrix wastes hours when it tests every operating system and toolchain on a commit that
only touched the docs. This HTTP service tells your CI runners which jobs a commit really needs.

A build engineer stores a **matrix**. It has **axes**, such as platform and compiler, and a **job** is
one **value** from each. A value can have a `filter`, so that the Windows value only runs when Windows
code or shared code changes. An **exclusion** names values on some or all of the axes, and drops every
job that has all of them.

For each commit, a runner sends the paths that changed, and gets back every job whose values all pass
and that no exclusion drops. A value **passes** if it has no filter, or if a changed path matches its
filter. [Groups and ignored paths](#ignored-paths-and-groups) add to that rule.

## Trying it

Run these examples in order, in one shell, from the top of this project. They need curl 7.82 or later.
First build the server, start it in the background with an empty data folder, and wait until it's up:

```sh
stet build
DATA=$(mktemp -d) tmp/main > tmp/server.log 2>&1 &
SERVER=$!
curl -s --retry 5 --retry-connrefused 127.0.0.1:8080/healthz
```

A build engineer signs up, stores a matrix under the name `app`, and makes a key for each runner:

```sh
TOKEN=$(curl -s 127.0.0.1:8080/join --json '{"name": "ann", "password": "a long password"}' |
  sed 's/.*"token":"\([^"]*\)".*/\1/')

cat > tmp/app.json <<'END'
{"axes": [
  {"name": "platform", "values": [
    {"name": "linux"},
    {"name": "windows", "filter": ["src/win/**", "src/shared/**"]}]},
  {"name": "compiler", "values": [
    {"name": "new"},
    {"name": "old", "filter": ["**/*.c"]}]}],
 "exclusions": [{"platform": "windows", "compiler": "old"}]}
END

curl -X PUT 127.0.0.1:8080/matrices/app -H "Authorization: Bearer $TOKEN" --json @tmp/app.json

KEY=$(curl -s 127.0.0.1:8080/keys -H "Authorization: Bearer $TOKEN" --json '{"label": "ci-1"}' |
  sed 's/.*"key":"\([^"]*\)".*/\1/')
```

### Asking about a commit

The runner sends a commit's changed paths with its key:

```sh
curl 127.0.0.1:8080/matrices/app/jobs -H "Authorization: Bearer $KEY" \
  --json '{"paths": ["src/win/ui.h", "README.md"]}'
```

Windows code changed but no `.c` file did, so the old compiler is skipped:

```json
{"revision":"…","jobs":[{"platform":"linux","compiler":"new"},{"platform":"windows","compiler":"new"}]}
```

Jobs come in the order that the matrix lists its values, with the first axis changing slowest. The
`revision` says which version of the matrix they're for. The answer is reused for the same set of paths
until the matrix is edited, and the header `x-cache` is then `hit` instead of `miss`.

A commit gets 400 if a path is empty, begins with a double quote, or holds NUL, a carriage return or a
line feed, since it has most likely been mangled. So a real file with such a name can't be asked about.

### Asking for a full run

A nightly build or a release has no commit to compare with, so it asks for a **full run**:

```sh
curl 127.0.0.1:8080/matrices/app/jobs -H "Authorization: Bearer $KEY" --json '{"all": true}'
```

Every value passes in a full run, so only the excluded job is missing:

```json
{"revision":"…","jobs":[{"platform":"linux","compiler":"new"},{"platform":"linux","compiler":"old"},{"platform":"windows","compiler":"new"}]}
```

The body may have `paths` too. They don't narrow the answer or stop it from being reused, but a bad
one still gets 400. Unless `all` is true, `paths` is required.

### Getting the paths from git

This script goes from two git revisions to their jobs. Save it as `jobs.py`:

```python
import json, os, subprocess, sys, urllib.error, urllib.request

matrix_url, base, head = sys.argv[1:]

# This lists both ends of a move, and quotes no path, whatever git's settings say.
diff = subprocess.check_output([
    "git", "diff", "--name-only", "-z", "--no-renames", "--no-relative",
    "--ignore-submodules=none", "--end-of-options", base, head, "--"])

# Each path ends with a NUL, so the last piece is empty and isn't a path.
paths = diff.decode().split("\0")[:-1]

request = urllib.request.Request(
    matrix_url + "/jobs",
    json.dumps({"paths": paths}, ensure_ascii=False).encode(),
    {"Authorization": "Bearer " + os.environ["KEY"], "Content-Type": "application/json"})
try:
    answer = json.load(urllib.request.urlopen(request))
except urllib.error.HTTPError as refusal:
    sys.exit(f"{refusal}: {refusal.read().decode()}")

for job in answer["jobs"]:
    print(*job.values(), sep="\t")
```

Run it inside the repository that you're building. To try it out, this one will do:

```sh
KEY=$KEY python3 jobs.py http://127.0.0.1:8080/matrices/app HEAD~ HEAD
```

It prints a line for each job, with tabs between its values. If git fails or the server refuses, it
prints no jobs and fails too.

### Editing a matrix with others

Each save gives a matrix a new revision. Send the one that you read in `If-Match`, in double quotes, so
that your edit can't undo one that you haven't seen. The `ETag` of a `GET` or a `PUT` has it in that form.

```sh
REVISION=$(curl -s 127.0.0.1:8080/matrices/app -H "Authorization: Bearer $TOKEN" |
  sed 's/.*"revision":"\([^"]*\)".*/\1/')

curl -X PUT 127.0.0.1:8080/matrices/app -H "Authorization: Bearer $TOKEN" \
  -H "If-Match: \"$REVISION\"" --json @tmp/app.json
```

A `PUT` or a `DELETE` with `If-Match` only goes ahead if that lists the matrix's current tag, or is `*`
and the matrix exists. A `PUT` with `If-None-Match: *` only creates. Otherwise they get 412 and change
nothing, so read the matrix again and redo your edit. Deleting a missing matrix still gets 404. Without
these headers, the last edit wins.

### Changing your password

If someone else may have your password or a session, send the current password and a new one:

```sh
curl 127.0.0.1:8080/password -H "Authorization: Bearer $TOKEN" \
  --json '{"password": "a long password", "new_password": "a longer password"}'
```

The reply has a new `token`. The old password, every earlier session and every key stop working, since
an intruder may have made one. **So every runner will need a new key,** and gets 401 until it has one.
Your matrices and their revisions stay.

When you've finished, stop the server:

```sh
kill $SERVER
```

## Running it for a team

The server listens on `HOST` and `PORT` (127.0.0.1:8080), and keeps its data in the folder `DATA` (data).
When you deploy it, set `HOSTS` to its public names, and set `JOIN_CODE` to a random secret of at
least 16 bytes, such as the output of `openssl rand -hex 16`. `POST /join` then needs that text as
`code` in its body, and gets 403 without it. If it isn't set, anyone who can reach the server can sign
up and fill its memory. Changing the code doesn't affect existing accounts, sessions or keys.

| Route | What it does |
|-|-|
| `POST /matrices/:name/jobs` | Selects the jobs for a commit or a full run. It's the only route that takes a runner's key |
| `PUT /matrices/:name` | Creates a matrix or replaces it, and gives it a new `revision` |
| `GET /matrices`, `GET /matrices/:name`, `DELETE /matrices/:name` | List, show and delete matrices |
| `POST /keys`, `GET /keys`, `DELETE /keys/:id` | Make, list and revoke keys. A key is shown only once |
| `POST /join`, `POST /login`, `POST /logout`, `DELETE /me` | Sign up, log in, log out and delete your account |
| `POST /password` | Changes your password, and ends every session and key |
| `GET /healthz` | Says that the server is up |

NOTES.md has the limits and the finer rules.

## Patterns

A pattern has to match the whole path, from the top of the repository. `*` matches any characters
inside one segment, and `**` matches any number of whole segments, including none. So `*.md` only
matches files at the top, and `**/*.md` matches them anywhere. A bare `src/win` only matches that
path, so write `src/win/**` for a folder.

**A submodule is one path.** When `src/a.c` changes inside the submodule `vendor/zlib`, git only lists
`vendor/zlib`. So `vendor/zlib/src/**` and `**/*.c` don't match, and their jobs are skipped without a
word. Write `vendor/zlib/**` for a job that depends on anything in that submodule.

`*` and `**` are the only wildcards. So that another tool's pattern, such as `**/*.{c,h}` or `!docs/**`,
can't skip jobs without a word, a pattern gets 400 if it begins with `!`, or holds `?`, `[`, `{`, a
backslash, NUL, a carriage return or a line feed. That also refuses a real name such as
`pages/[id].tsx`. Let a star stand in for the character, as in `pages/*id*.tsx`.

**Every other character is read literally,** including `@(c|h)`, spaces and commas. So `**/*.@(c|h)`,
`*.c,*.h` and a `*.c` with a space after it are all saved, and none of them matches `a.c`. List each
pattern by itself, as in `["**/*.c", "**/*.h"]`. The refused characters are read literally too, in a
matrix that was stored before they were refused.

## Ignored paths and groups

A changed path **counts** for a value or a group if it matches a pattern in its `filter` or counts
for one of its `groups`, and matches no pattern in its `ignore`. A value that has a `filter` or `groups`
passes if any changed path counts for it. So this value runs for everything but the docs, even in a
folder that's added later:

```json
{"name": "linux", "filter": ["**"], "ignore": ["docs/**", "**/*.md"]}
```

A matrix's `groups` give names to sets of paths, so a shared library's patterns are written once:

```json
{"groups": [
  {"name": "core", "filter": ["lib/core/**"], "ignore": ["**/*.md"]},
  {"name": "http", "filter": ["lib/http/**"], "groups": ["core"]}],
 "axes": [{"name": "service", "values": [
  {"name": "api", "filter": ["services/api/**"], "groups": ["http"]},
  {"name": "worker", "filter": ["services/worker/**"], "groups": ["core"]}]}]}
```

`lib/core/a.c` selects both services, `lib/http/a.c` selects `api`, and `lib/core/README.md` selects
neither. A value may use any group, and a group only those that are listed before it.

Each path is judged by itself, so an ignored path never hides another. An `ignore` also applies to
the paths that come through its owner's `groups`, and only affects its owner and whatever uses that.
A path that one group ignores can still count through another, or through the value's own `filter`.

Once a matrix has been saved with `groups` or `ignore`, an earlier release won't start on the data.

## What's proved, and what's tested

A proof holds for every matrix, commit and full run, while a test only tries some. The proofs begin once
a request has been read, and end when its reply is handed over to be sent. They say that an answer is
right, but not that there is one, or how soon. They trust Stet's libraries to read requests, sign callers
in, keep the data, never repeat a revision, and return from the cache only what was put there for the
same question.

- **Jobs.** It's proved that an answer has exactly the jobs whose values all pass and that no exclusion
  drops, each once and in order, and that patterns match as described above. Adding a path never takes a
  job away, and a full run has every job that any commit would select. A body with neither `paths` nor
  `"all": true` is never given jobs. Mangled paths and the size limits are checked on every request.
  That a valid request is answered, even at those limits or with thousands of groups, is only tested.
- **Reused answers.** It's proved that an answer is only reused for the same revision, and then only for
  the same set of paths, or from one full run to another. It's only sent if the matrix still has that
  revision once the answer is ready, though an edit can be saved while the reply is on its way. That
  answers are reused at all, and that one which an edit overtakes is worked out again, is only tested.
- **Saving a matrix.** It's proved that each save gets a new revision, and that a matrix is only saved if
  its exclusions name its own axes and values, it only uses groups that it may, and no pattern has a
  leading `!` or a refused character. Those three checks refuse nothing else. The other rules, such as
  distinct names and 500 matrices to an account, are checked on every save. That a matrix is stored as
  it was sent and outlasts a crash, and that earlier releases' data still works, is only tested.
- **Conditions.** It's proved that a `PUT` or a `DELETE` only changes a matrix if `If-Match` and
  `If-None-Match: *` hold for the revision that it replaces. Reading those headers, `If-None-Match` with
  tags, and the `ETag` are only tested.
- **Privacy.** It's proved that no route changes or opens another account's matrices, that your list has
  just your own, and that looking one up gives the same result whatever others have stored. That the
  rest of a reply gives nothing away is only tested, and nothing is proved about its timing.
- **Keys and passwords.** It's proved that jobs are only sent if the caller's key or session still works
  once the answer is ready. It's only tested that the other routes refuse a caller who loses access, that
  a key can do nothing but ask, and that changing a password or deleting an account ends what it should.
- **The join code.** It's proved that while the route is given a code, `POST /join` only makes an account
  for exactly that text, and that no other route signs anyone up with a password. It's only tested that
  it's given `JOIN_CODE`, that the right code works, and that the code isn't shown, logged or stored.

`stet prove` checks the proofs, and `stet test --scripts` runs the tests. Those in src/scenes/ run the whole
server through simulated crashes and races. The scripts in test/ try the built server on the largest
requests, on old data, and with this page's examples and `jobs.py`, so they need python3, git and curl.
