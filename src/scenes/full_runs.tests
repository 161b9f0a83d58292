// Asking for every job, with `"all": true`.
import tasks
import server/scenarios { anonymous }
import ../main { with_server }
import ./clients { ask, full_run, jobs_in, new_runner, sign_up }

const nightly = `
  {"groups": [{"name": "shared", "filter": ["src/shared/**"], "ignore": ["**/*.md"]}],
   "axes": [
    {"name": "os", "values": [
     {"name": "linux"},
     {"name": "windows", "filter": ["src/win/**"], "groups": ["shared"]},
     {"name": "bsd", "filter": ["**"], "ignore": ["**"]}]},
    {"name": "cc", "values": [{"name": "old", "filter": ["**/*.c"]}, {"name": "new"}]}]}
  `

const nightly_jobs: List<Text> = [
  "linux old", "linux new", "windows old", "windows new", "bsd old", "bsd new",
]

test "a full run has every job, for a key or a session" with scenarios {
  with_server(() => {
    ann = sign_up("ann")
    revision = ann.put("/matrices/app", nightly).text_at("revision")
    (runner, _) = new_runner(ann, "runner")
    reply = ask(runner, "app", full_run)
    expect reply.status() == 200 and reply.header("x-cache") == "miss"
    expect jobs_in(reply) == nightly_jobs
    expect reply.body == "\{\"revision\":\"{revision}\",\"jobs\":{reply.json_at("jobs")}}"
    expect ask(ann, "app", full_run).body == reply.body

    expect ask(runner, "other", full_run).status() == 404
    expect ask(sign_up("bo"), "app", full_run).status() == 404
    expect ask(anonymous(), "app", full_run).status() == 401
  })
}

test "a full run is reused whatever its paths, until its matrix is edited" with scenarios {
  with_server(() => {
    ann = sign_up("ann")
    _ = ann.put("/matrices/app", nightly)
    for (body, outcome) in [
      (`{"all":true,"paths":["README.md"]}`, "miss"),
      (`{"all":true,"paths":["src/win/a.c"]}`, "hit"),
      (`{"all":true,"paths":null}`, "hit"),
      (`{"all":true,"paths":[]}`, "hit"),
      (full_run, "hit"),
    ] {
      reply = ask(ann, "app", body)
      expect reply.header("x-cache") == outcome and jobs_in(reply) == nightly_jobs
    }

    exclusions = `"exclusions": [{"os": "windows", "cc": "old"}, {"os": "bsd"}], "axes"`
    _ = ann.put("/matrices/app", nightly.replace(`"axes"`, exclusions))
    edited = ask(ann, "app", full_run)
    expect edited.header("x-cache") == "miss"
    expect jobs_in(edited) == ["linux old", "linux new", "windows new"]
  })
}

test "an all that's false or null is the same as leaving it out" with scenarios {
  with_server(() => {
    ann = sign_up("ann")
    _ = ann.put("/matrices/app", nightly)
    for (body, outcome) in [
      (`{"all":false,"paths":["src/win/a.h"]}`, "miss"),
      (`{"all":null,"paths":["src/win/a.h"]}`, "hit"),
      (`{"paths":["src/win/a.h"]}`, "hit"),
    ] {
      reply = ask(ann, "app", body)
      expect reply.header("x-cache") == outcome and jobs_in(reply) == ["linux new", "windows new"]
    }
  })
}

test "full runs and commits that are asked together don't share an answer" with scenarios {
  cases: List<(Text, List<Text>)> = [
    (`{"paths":[]}`, ["linux new"]),
    (full_run, nightly_jobs),
    (`{"all":true,"paths":["**"]}`, nightly_jobs),
    (`{"paths":["**"]}`, ["linux new"]),
  ]

  with_server(() => {
    ann = sign_up("ann")
    _ = ann.put("/matrices/app", nightly)
    replies = simulate(only: [], () => tasks.map(cases, ((body, _)) => ask(ann, "app", body)))
    for i, (body, jobs) in cases {
      expect jobs_in(replies[i]) == jobs and jobs_in(ask(ann, "app", body)) == jobs
    }
  })
}

test "a body needs paths or a true all, and a full run's paths are still checked" with scenarios {
  with_server(() => {
    ann = sign_up("ann")
    _ = ann.put("/matrices/app", nightly)
    _ = ask(ann, "app", full_run)  // A cached answer makes no difference.
    for (body, field) in [
      (`{}`, "paths"),
      (`{"all":false}`, "paths"),
      (`{"all":null}`, "paths"),
      (`{"paths":null}`, "paths"),
      (`{"all":"true"}`, "all"),
      (`{"all":1,"paths":["a.c"]}`, "all"),
      (`{"all":true,"paths":"a.c"}`, "paths"),
      (`{"all":true,"paths":["a.c","\"b.c\""]}`, "paths[1]"),
      (`{"all":true,"paths":["a.c\nb.c"]}`, "paths[0]"),
      (`{"all":true,"paths":["./a.c"]}`, "paths[0]"),
    ] {
      for name in ["app", "other"] {
        refused = ask(ann, name, body)
        expect refused.status() == 400 and refused.text_at("field") == field
      }
    }
  })
}

test "a full run of the largest matrix has 10,000 jobs" with scenarios {
  values = List.filled_by(10, v => `{"name":"vN","filter":["never/**"]}`.replace("N", "{v}"))
  axes = List.filled_by(4, a => "\{\"name\":\"a{a}\",\"values\":[{values.join(",")}]}")
  with_server(() => {
    ann = sign_up("ann")
    _ = ann.put("/matrices/app", "\{\"axes\":[{axes.join(",")}]}")
    jobs = jobs_in(ask(ann, "app", full_run))
    expect jobs.size == 10_000 and jobs[0] == "v0 v0 v0 v0" and jobs[9_999] == "v9 v9 v9 v9"
  })
}
