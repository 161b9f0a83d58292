// Starts the built server on data from before a value could have `groups` or `ignore`.
//
// That program wrote the files in old_data/before_groups/, which have only lost their trailing
// zeros. They have one account, and its matrix is `stored`.
import exec
import io
import json { Json }
import settings
import web

const state_0: [u8] = embed "old_data/before_groups/state.0"
const state_1: [u8] = embed "old_data/before_groups/state.1"

const revision = "06647b64643238dcbb00f91b729c515f"

const stored = `{"axes":[{"name":"os","values":[{"name":"linux"},`
  + `{"name":"windows","filter":["src/win/**"]}]}],"exclusions":[]}`

data LoggedIn is Json { token: Text }
data Detail is Json { revision: Text, matrix: json.RawJson }
data Commit is Json { paths: List<Text> }
data Job { os: Text }
data Answer is Json { jobs: List<Job> }

// Starts the server, and waits until it says that it's ready.
fn start() -> exec.Child {
  program = settings.program("PROGRAM") else panic("PROGRAM isn't set")
  options = exec.Start { output: :pipe, error: :inherit, overrides: exec.any_environment() }
  :started(server) = exec.start(program, options) else panic("the server didn't start")
  if Exec.stream(server, :output)?.next() is none { panic("the server didn't start") }
  server
}

fn check_unchanged(ann: web.Client) {
  shown = json.decode<Detail>(ann.request("/matrices/app", web.Request { method: "GET" }).body)
  if shown.revision != revision or shown.matrix.text() != stored { panic("the matrix changed") }

  for (path, expected) in [("src/win/a.md", "linux windows"), ("src/a.md", "linux")] {
    answer = ann.post_json<Answer>("/matrices/app/jobs", json.encode(Commit { paths: [path] }))
    if answer.jobs.map(job => job.os).join(" ") != expected { panic("the jobs changed") }
  }
}

fn main() {
  io.make_folders("data")
  io.save("data/state.0", state_0)
  io.save("data/state.1", state_1)

  url = settings.url("URL") else panic("URL isn't set")
  var ann = web.Client { site: web.site(url) }, server = start()
  token = ann.post_json<LoggedIn>("/login", `{"name":"ann","password":"a long password"}`).token
  ann.auth = web.bearer_from_secret(copy token, url)
  check_unchanged(ann)

  _ = exec.stop(server, :term, 10s)
  server = start()
  check_unchanged(ann)
  _ = exec.stop(server, :term, 10s)
}
