// Checks the built server, for what a simulation can't show: real sockets, files and cores, and the
// largest requests.
//
// This runs in an empty folder, with the program's path in PROGRAM, a free port in PORT, and its
// address in URL.
import exec
import io
import json { Json }
import settings
import system
import tasks
import unix
import web
import ./built_server

data Login is Json { name: Text, password: Text }
data Joined is Json { token: Text }
data NewKey is Json { key: Text }

data Value {
  name: Text,
  filter: List<Text>? = none,
  groups: List<Text>? = none,
  ignore: List<Text>? = none,
}

data Axis { name: Text, values: List<Value> }

data Matrix is Json {
  groups: List<Value>? = none,
  axes: List<Axis>,
  exclusions: List<Map<Text, Text>> = [],
}

data Stored is Json { revision: Text }
data Commit is Json { paths: List<Text> }
data Answer is Json { revision: Text, jobs: List<Map<Text, Text>> }

// The server has to stop before it makes its data folder.
fn check_short_code(code: system.Setting) {
  program = settings.program("PROGRAM") else panic("PROGRAM isn't set")
  variable = exec.EnvVar { name: "JOIN_CODE", value: code }
  options = exec.Start { settings: [variable], overrides: exec.any_environment() }
  ended = exec.run(program, options, timeout: 10s)
  if ended.code() != 2 or not ended.error.contains("JOIN_CODE") { panic("a short code was taken") }
  if io.list_names(".").has("data") { panic("a data folder was made") }
}

// Returns the new revision.
fn save(engineer: web.Client, name: Str, matrix: Matrix) -> Text {
  request = web.Request { method: "PUT", body: :json(json.encode(matrix)) }
  json.decode<Stored>(engineer.request("/matrices/{name}", request).body).revision
}

fn ask(runner: web.Client, name: Str, paths: List<Text>) -> Answer {
  runner.post_json<Answer>("/matrices/{name}/jobs", json.encode(Commit { paths }))
}

// It has 10,000 combinations, of which the even-numbered half are excluded one by one. Each value
// has a pattern that never matches, which makes the server try every path.
fn largest_matrix() -> Matrix {
  values =
    List.filled_by(10, v => Value { name: "v{v}", filter: ["**/*.x{v}", "src/module{v}/**"] })
  exclusions = List.filled_by(5_000, n => {
    digits = (n * 2).zero_pad(4)
    Map.of_pairs(List.filled_by(4, a => ("a{a}", "v{digits[a..a + 1]}")))
  })

  Matrix { axes: List.filled_by(4, a => Axis { name: "a{a}", values }), exclusions }
}

// These take nearly all of the 8 MiB that a commit may have.
fn most_paths() -> List<Text> {
  List.filled_by(
    125_000,
    i => "src/module{i % 500}/part{i % 37}/some_longer_directory/file_number_{i}.cpp",
  )
}

// Each edit has to show in the very next answers, whichever cores give them.
fn check_edits(engineer: web.Client, runner: web.Client) {
  for edit_number in 0..50 {
    value = Value { name: "v{edit_number}", filter: ["**"] }
    revision = save(engineer, "busy", Matrix { axes: [Axis { name: "a", values: [value] }] })
    for answer in tasks.map_index(8, _ => ask(runner, "busy", ["a"])) {
      if answer.revision != revision or answer.jobs != [Map.of_pairs([("a", value.name)])] {
        panic("an answer outlived an edit")
      }
    }
  }
}

// Only one edit of a revision is saved, whichever cores take them. These are the largest matrices.
fn check_conditions(engineer: web.Client) {
  body = json.encode(largest_matrix())
  for _ in 0..5 {
    tag = "\"{save(engineer, "contested", largest_matrix())}\""
    request = web.Request { method: "PUT", headers: [("if-match", tag)], body: :json(body) }
    statuses = tasks.map_index(16, _ => engineer.send("/matrices/contested", request).status())
    if statuses.count(status => status == 200) != 1
        or statuses.count(status => status == 412) != 15 {
      panic("an edit replaced a revision that it didn't name")
    }
  }
}

fn check_largest(runner: web.Client) {
  jobs = ask(runner, "largest", most_paths()).jobs
  numbers = jobs.map(job => job.values().join("").replace("v", ""))
  if numbers != List.filled_by(5_000, n => (n * 2 + 1).zero_pad(4)) { panic("the jobs are wrong") }

  // Every value passes for that commit, so a full run has the same jobs.
  for outcome in ["miss", "hit"] {
    request = web.Request { method: "POST", body: :json(`{"all":true}`) }
    reply = runner.request("/matrices/largest/jobs", request)
    if json.decode<Answer>(reply.body).jobs != jobs { panic("the full run's jobs are wrong") }
    if reply.headers.get("x-cache") != outcome { panic("a full run wasn't a {outcome}") }
  }
}

// One path among all the others has to make a difference, although it sorts last.
fn check_last_path(engineer: web.Client, runner: web.Client) {
  value = Value { name: "v", filter: ["web/**"] }
  _ = save(engineer, "web", Matrix { axes: [Axis { name: "a", values: [value] }] })
  without = ask(runner, "web", most_paths() + ["wea/index.js"])
  with_it = ask(runner, "web", most_paths() + ["web/index.js"])
  if without.jobs.size != 0 or with_it.jobs.size != 1 { panic("a commit got another's answer") }
}

// Its answer has the most jobs and axes, and the longest names, which JSON has to escape.
fn wordiest_matrix() -> Matrix {
  name = `"`.repeat(99)
  axes = List.filled_by(16, a => Axis {
    name: "{name}{a.hex(1)}",
    values: List.filled_by(if a < 4 { 10 } else { 1 }, v => Value {
      name: "{name}{v}",
      filter: ["**"],
    }),
  })

  Matrix { axes }
}

// A commit costs memory for each path, each segment and each byte, so this has an extreme of each.
type Shape = repeated | shortest | deepest | longest

fn Shape.path(self, number: Int) -> Text {
  name = number.to_radix(36, 1)
  match self {
    :repeated => "a"
    :shortest => name
    :deepest => name + "/a".repeat(2_040)
    :longest => name.pad_end(4_096, '-')
  }
}

// Returns as many paths of this shape as fit in a commit's 8 MiB.
fn fullest_commit(shape: Shape) -> Commit {
  var paths = List<Text>(), size = `{"paths":[]}`.size
  loop {
    path = shape.path(paths.size)
    size += path.size + `"",`.size
    if size > 8 << 20 { return Commit { paths } }
    paths.push(path)
  }
}

// Any commit within the limits gets the whole of the largest answer, and so does a full run.
fn check_wordiest(engineer: web.Client, runner: web.Client) {
  _ = save(engineer, "wordiest", wordiest_matrix())
  var bodies = Shape.all.map(shape => json.encode(fullest_commit(shape)))
  paths = fullest_commit(:shortest).paths

  // `all` needs room.
  bodies.push(json.object().put("all", true).put("paths", paths[3..]).finish())
  for body in bodies {
    request = web.Request { method: "POST", body: :json(body), max_body: 70 << 20, timeout: 40s }
    answer = json.decode<Answer>(runner.request("/matrices/wordiest/jobs", request).body)
    if answer.jobs.size != 10_000 { panic("the largest answer is incomplete") }
  }
}

// Each group uses the two before it, so there are countless routes from each value to the first.
fn check_many_routes(engineer: web.Client, runner: web.Client) {
  groups = List.filled_by(3_000, g => match g {
    0 => Value { name: "g0", filter: ["lib/**"], ignore: ["**/*.md"] }
    1 => Value { name: "g1", groups: ["g0"] }
    else => Value { name: "g{g}", groups: ["g{g - 1}", "g{g - 2}"] }
  })

  values = List.filled_by(500, v => Value { name: "v{v}", groups: ["g2999"] })
  _ = save(engineer, "routes", Matrix { groups, axes: [Axis { name: "a", values }] })
  docs = List.filled_by(1_000, i => "lib/{i}.md")
  started = Clock.monotonic()
  without = ask(runner, "routes", docs)
  with_it = ask(runner, "routes", docs + ["lib/z.c"])
  if without.jobs.size != 0 or with_it.jobs.size != 500 { panic("the groups' jobs are wrong") }
  if Clock.monotonic() - started > 5s { panic("the groups took too long") }
}

// The chain and its values fill a matrix, and the paths fill a commit. Every path counts for each
// group up to the last, which only lets through one that's in a folder.
fn check_longest_chain(engineer: web.Client, runner: web.Client) {
  var groups = List.filled_by(3_900, g => {
    if g == 0 {
      Value { name: "0", filter: ["**"] }
    } else {
      Value { name: "{g}", groups: ["{g - 1}"] }
    }
  })

  groups.push(Value { name: "end", groups: ["3899"], ignore: ["*"] })
  values = List.filled_by(4_000, v => Value { name: "{v}", groups: ["end"] })
  _ = save(engineer, "chain", Matrix { groups, axes: [Axis { name: "a", values }] })
  var paths = fullest_commit(:shortest).paths
  if ask(runner, "chain", paths).jobs.size != 0 { panic("an ignored path counted") }
  paths[paths.size - 1] = "~/a"
  if ask(runner, "chain", paths).jobs.size != 4_000 { panic("the last path didn't count") }
}

// These patterns and paths would take minutes to match.
fn check_time_limit(engineer: web.Client, runner: web.Client) {
  value = Value { name: "v", filter: List.filled_by(100, i => "*{"a".repeat(2_000)}b{i}") }
  _ = save(engineer, "slow", Matrix { axes: [Axis { name: "a", values: [value] }] })
  body = json.encode(Commit { paths: List.filled_by(1_000, i => "{"a".repeat(4_000)}{i}") })
  request = web.Request { method: "POST", body: :json(body), timeout: 50s }
  if runner.send("/matrices/slow/jobs", request).status() != 504 {
    panic("a question that took too long didn't get 504")
  }
}

fn main() {
  check_short_code("")
  check_short_code("fifteen-bytes-x")

  url = settings.url("URL") else panic("URL isn't set")
  var engineer = web.Client { site: web.site(url) }, server = built_server.start()
  login = Login { name: "ann", password: "a long password" }
  token = engineer.post_json<Joined>("/join", json.encode(login)).token
  engineer.auth = web.bearer_from_secret(copy token, url)
  key = engineer.post_json<NewKey>("/keys", `{"label":"runner"}`).key
  runner = web.Client { site: web.site(url), auth: web.bearer_from_secret(copy key, url) }
  _ = save(engineer, "largest", largest_matrix())

  // The matrix and the key are really on the disk.
  _ = exec.stop(server, :kill, 0s)
  server = built_server.start()
  _ = tasks.map_index(2, i => if i == 0 {
    check_largest(runner)
  } else {
    check_edits(engineer, runner)
  })

  check_conditions(engineer)
  check_last_path(engineer, runner)
  check_many_routes(engineer, runner)
  check_longest_chain(engineer, runner)
  _ = tasks.all(() => check_wordiest(engineer, runner), () => check_time_limit(engineer, runner))

  // On Windows, :term is a kill.
  stopped = exec.stop(server, :term, 10s)
  if stopped is not :exited(0) and Process.system() is not :windows {
    panic("the server didn't stop cleanly")
  }
}
