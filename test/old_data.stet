// Starts the built server on data that earlier programs wrote.
//
// Each folder in old_data/ has one program's files, which have only lost their trailing zeros. They
// have the account "ann", and its matrix "app".
import exec
import io
import json { Json }
import settings
import web
import ./built_server

const files = embed "old_data/"

data OldData {
  folder: Literal,
  revision: Str,
  matrix: Text,
  jobs_by_path: List<(Text, Text)>,
  is_refused_now: Bool,
}

// This is from before another tool's patterns were refused.
const before_pattern_checks = OldData {
  folder: "before_pattern_checks",
  revision: "06647aed0c06c03bc9e105bcc0e05a8d",
  matrix: `{"axes":[{"name":"os","values":[{"name":"linux"},`
    + `{"name":"windows","filter":["pages/[id].tsx","**/*.{c,h}"]}]}],"exclusions":[]}`,
  jobs_by_path: [
    ("pages/[id].tsx", "linux windows"),
    (`src/a.{c,h}`, "linux windows"),
    ("pages/i.tsx", "linux"),
    ("src/a.c", "linux"),
  ],
  is_refused_now: true,
}

// This is from before a value could have `groups` or `ignore`.
const before_groups = OldData {
  folder: "before_groups",
  revision: "06647b64643238dcbb00f91b729c515f",
  matrix: `{"axes":[{"name":"os","values":[{"name":"linux"},`
    + `{"name":"windows","filter":["src/win/**"]}]}],"exclusions":[]}`,
  jobs_by_path: [("src/win/a.md", "linux windows"), ("src/a.md", "linux")],
  is_refused_now: false,
}

data LoggedIn is Json { token: Text }
data Detail is Json { revision: Text, matrix: json.RawJson }
data Commit is Json { paths: List<Text> }
data Job { os: Text }
data Answer is Json { jobs: List<Job> }

fn check_unchanged(ann: web.Client, stored: OldData) {
  shown = json.decode<Detail>(ann.request("/matrices/app", web.Request { method: "GET" }).body)
  if shown.revision != stored.revision or shown.matrix.text() != stored.matrix {
    panic("the matrix changed")
  }

  for (path, expected) in stored.jobs_by_path {
    answer = ann.post_json<Answer>("/matrices/app/jobs", json.encode(Commit { paths: [path] }))
    if answer.jobs.map(job => job.os).join(" ") != expected { panic("the jobs changed") }
  }
}

fn check(stored: OldData) {
  Log.line("checking {stored.folder}")
  io.make_folders("{stored.folder}")
  for name in ["state.0", "state.1"] {
    file = files.first_where(((path, _)) => path == "{stored.folder}/{name}")
    io.save("{stored.folder}/{name}", (file else panic("a file is missing")).1)
  }

  url = settings.url("URL") else panic("URL isn't set")
  var ann = web.Client { site: web.site(url) }, server = built_server.start("{stored.folder}")
  token = ann.post_json<LoggedIn>("/login", `{"name":"ann","password":"a long password"}`).token
  ann.auth = web.bearer_from_secret(copy token, url)
  check_unchanged(ann, stored)

  if stored.is_refused_now {
    saved = ann.send("/matrices/app", web.Request { method: "PUT", body: :json(stored.matrix) })
    if saved.status() != 400 { panic("saving the matrix again wasn't refused") }
    check_unchanged(ann, stored)
  }

  _ = exec.stop(server, :term, 10s)
  server = built_server.start("{stored.folder}")
  check_unchanged(ann, stored)

  deleted = ann.send("/matrices/app", web.Request { method: "DELETE" })
  if deleted.status() != 204 { panic("the matrix couldn't be deleted") }
  _ = exec.stop(server, :term, 10s)
}

fn main() {
  check(before_pattern_checks)
  check(before_groups)
}
