# Changed Path Job Picker

An HTTP service that stores build matrices, and answers which jobs a commit's changed paths select.
A job runs if each of its values has no filter or a filter that matches a changed path, and no
exclusion drops it.

## Running it

    stet build
    tmp/main

It listens on `HOST` and `PORT` (127.0.0.1:8080), and keeps its data in the folder `DATA` (data).
Set `HOSTS` to its public names when you deploy it.

A build engineer signs up, stores a matrix, and makes a key for each runner:

    TOKEN=$(curl -s 127.0.0.1:8080/join --json '{"name": "ann", "password": "a long password"}' |
      sed 's/.*"token":"\([^"]*\)".*/\1/')

    curl -X PUT 127.0.0.1:8080/matrices/app -H "Authorization: Bearer $TOKEN" --json '{
      "axes": [
        {"name": "platform", "values": [
          {"name": "linux"},
          {"name": "windows", "filter": ["src/win/**", "src/shared/**"]}]},
        {"name": "compiler", "values": [
          {"name": "new"},
          {"name": "old", "filter": ["**/*.c"]}]}],
      "exclusions": [{"platform": "windows", "compiler": "old"}]}'

    KEY=$(curl -s 127.0.0.1:8080/keys -H "Authorization: Bearer $TOKEN" --json '{"label": "ci-1"}' |
      sed 's/.*"key":"\([^"]*\)".*/\1/')

The runner then asks about each commit:

    curl 127.0.0.1:8080/matrices/app/jobs -H "Authorization: Bearer $KEY" \
      --json '{"paths": ["src/win/ui.c", "README.md"]}'

```json
{"revision":"…","jobs":[{"platform":"linux","compiler":"new"},{"platform":"linux","compiler":"old"},{"platform":"windows","compiler":"new"}]}
```

Jobs come in the order that the matrix lists its values, with the first axis changing slowest. The
header `x-cache` is `hit` if the answer was reused, and otherwise `miss`. Get the paths from
`git diff --name-only --no-renames -z`, which doesn't quote them and lists both ends of a move.

| Route | What it does |
|-|-|
| `POST /matrices/:name/jobs` | Selects the jobs. It's the only route that takes a runner's key |
| `PUT /matrices/:name` | Creates a matrix or replaces it, and gives it a new `revision` |
| `GET /matrices`, `GET /matrices/:name`, `DELETE /matrices/:name` | List, show and delete matrices |
| `POST /keys`, `GET /keys`, `DELETE /keys/:id` | Make, list and revoke keys. A key is shown only once |
| `POST /join`, `POST /login`, `POST /logout`, `DELETE /me` | Accounts |
| `GET /healthz` | Says that the server is up |

## Patterns

A pattern has to match the whole path, from the top of the repository. `*` matches any characters
inside one segment, and `**` matches any number of whole segments, including none. So `*.md` only
matches files at the top, and `**/*.md` matches them anywhere. Every other character stands for
itself, including `?`, `[`, `{` and `!`.

## What's proved, and what's tested

**Proved,** for every matrix and list of paths:
- The selection has exactly the jobs whose values all pass their filters and that no exclusion
  drops, each once and in the order above. Changing more paths never loses a job.
- The matcher gives the same result as a plain, recursive definition of `*` and `**`, and a pattern
  with no `**` only matches paths that have as many segments as it has. The two share the one-line
  tests for a star and for equal bytes, which are only tested.
- Sorting the paths for the cache neither loses nor adds one.
- No route changes another account's matrices, and a stored matrix can only be opened for the
  account that's signed in. That trusts the library's sign-in and store.

**Checked at run time:** every edit gives its matrix a later revision, which is part of the cache's
key, and the revision is checked again just before each answer is sent.

**Only tested:** reading and refusing requests, and turning the selection into names and JSON, which
is compared with a plain version on generated matrices; that answers are reused, but never after an
edit or for another account; what a runner's key can do; and that saved matrices survive crashes.
test/run.stet tries a matrix and a commit near the size limits on the built server.
