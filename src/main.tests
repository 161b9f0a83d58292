// These tests run the real server on a simulated network, disk and clock.
import tasks
import server/cached
import server/scenarios { TestClient, anonymous, day, kill, start, wait }
import ./scenes/clients { ask, commit, full_run, jobs_in, new_runner, sign_up }
import ./scenes/samples { example, excluding, only }
import ./scenes/slow_cache { SlowCache, ask_during }

pub fn with_server(scene: fn()) { scenarios.run(main, scene) }

// Without `autostart`, the scene starts the server itself.
pub fn with_settings(settings: [Str], autostart: Bool = true, scene: fn()) {
  scenarios.run(main, autostart, settings, scene)
}

test "an answer is reused for the same set of paths, until its matrix is edited" with scenarios {
  with_server(() => {
    ann = sign_up("ann")
    _ = ann.put("/matrices/app", example)
    first = ask(ann, "app", commit(["src/win/a.c", "README.md"]))
    expect first.header("x-cache") == "miss"

    wait(day)
    _ = ann.put("/matrices/other", only("mac"))
    again = ask(ann, "app", commit(["README.md", "src/win/a.c", "README.md"]))
    expect again.header("x-cache") == "hit" and again.body == first.body
    expect jobs_in(ask(ann, "app", commit(["README.md"]))) == ["linux new"]

    _ = ann.put("/matrices/app", excluding(`[{"platform":"windows"}]`))
    edited = ask(ann, "app", commit(["src/win/a.c", "README.md"]))
    expect edited.header("x-cache") == "miss" and jobs_in(edited) == ["linux new", "linux old"]
  })
}

test "commits that differ in just one of many paths don't share an answer" with scenarios {
  // The path that differs sorts first, in the middle or last.
  (early, late) = each((0, 600), (300, 300), (600, 0))
  others = List.filled_by(early, i => "docs/{i}.md") + List.filled_by(late, i => "web/{i}.js")
  with_server(() => {
    ann = sign_up("ann")
    _ = ann.put("/matrices/app", example)
    for outcome in ["miss", "hit"] {
      for (changed, jobs) in [
        (others, 1),
        (others + ["src/wim/a.c"], 2),
        (others + ["src/win/a.c"], 4),
      ] {
        reply = ask(ann, "app", commit(changed))
        expect reply.header("x-cache") == outcome and reply.int_at("jobs.size") == jobs
      }
    }
  })
}

test "commits whose paths look alike don't share an answer" with scenarios {
  folder = "d".repeat(4_000)
  needed: List<Text> = ["{folder}/a.c", "z"]
  lookalikes: List<List<Text>> = [
    ["{folder}/a.h", "z"],
    ["{folder}/a.C", "z"],
    ["{folder}/a.c ", "z"],
    ["{folder}/a.", "cz"],
    [needed.join(",")],
    [needed.join(`","`)],
  ]

  with_server(() => {
    ann = sign_up("ann")
    _ = ann.put("/matrices/app", only("linux").replace(`"linux"`, `"linux","filter":["*/a.c"]`))
    expect jobs_in(ask(ann, "app", commit(needed))) == ["linux"]
    for changed in lookalikes { expect jobs_in(ask(ann, "app", commit(changed))).is_empty() }
    expect ask(ann, "app", commit([needed.join("\n")])).status() == 400
  })
}

test "an answer isn't reused for another matrix, even one with the same name" with scenarios {
  with_server(() => {
    (ann, bo) = (sign_up("ann"), sign_up("bo"))
    _ = ann.put("/matrices/app", only("linux"))
    _ = bo.put("/matrices/app", only("mac"))
    expect jobs_in(ask(ann, "app", commit(["a"]))) == ["linux"]
    expect jobs_in(ask(bo, "app", commit(["a"]))) == ["mac"]

    _ = ann.delete("/matrices/app")
    expect ask(ann, "app", commit(["a"])).status() == 404
    _ = ann.put("/matrices/app", only("bsd"))
    expect jobs_in(ask(ann, "app", commit(["a"]))) == ["bsd"]
  })
}

test "runners that ask during an edit don't leave an old answer behind" with scenarios {
  with_server(() => {
    ann = sign_up("ann")
    old_revision = ann.put("/matrices/app", only("linux")).text_at("revision")
    replies = simulate(only: [], () => tasks.map_index(4, i => {
      if i == 0 { _ = ann.put("/matrices/app", only("mac")) }
      ask(ann, "app", commit(["a"]))
    }))

    expect jobs_in(replies[0]) == ["mac"] and jobs_in(ask(ann, "app", commit(["a"]))) == ["mac"]
    for reply in replies {
      expect jobs_in(reply)
        == [if reply.text_at("revision") == old_revision { "linux" } else { "mac" }]
    }
  })
}

test "an answer that an edit overtakes is worked out again, even one from the cache"
    with scenarios, cached.Store = SlowCache {} {
  (is_cached, is_deleted_first) = (each(false, true), each(false, true))
  with_server(() => {
    ann = sign_up("ann")
    _ = ann.put("/matrices/app", only("linux"))
    if is_cached {
      _ = ask(ann, "app", commit(["a"]))
      expect ask(ann, "app", commit(["a"])).header("x-cache") == "hit"
    }

    reply = ask_during(ann, () => {
      if is_deleted_first { _ = ann.delete("/matrices/app") }
      _ = ann.put("/matrices/app", only("mac"))
    })

    expect jobs_in(reply) == ["mac"]
    expect reply.text_at("revision") == ann.get("/matrices/app").text_at("revision")
  })
}

test "an answer isn't sent if its matrix is deleted meanwhile"
    with scenarios, cached.Store = SlowCache {} {
  with_server(() => {
    ann = sign_up("ann")
    _ = ann.put("/matrices/app", only("linux"))
    expect ask_during(ann, () => _ = ann.delete("/matrices/app")).status() == 404
  })
}

test "a runner is told to retry once five answers in a row are overtaken"
    with scenarios, cached.Store = SlowCache {} {
  edits = each(4, 5)
  with_server(() => {
    ann = sign_up("ann")
    _ = ann.put("/matrices/app", only("linux"))
    reply = ask_during(
      ann,
      () => for number in 1..=edits {
        _ = ann.put("/matrices/app", only("os{number}"))
        wait(2s)
      },
    )

    if edits == 4 {
      expect jobs_in(reply) == ["os4"]
    } else {
      expect reply.status() == 503 and reply.header("retry-after") == "1"
    }
  })
}

const nightly = `
  {"groups": [{"name": "shared", "filter": ["src/shared/**"], "ignore": ["**/*.md"]}],
   "axes": [
    {"name": "os", "values": [
     {"name": "linux"},
     {"name": "windows", "filter": ["src/win/**"], "groups": ["shared"]},
     {"name": "bsd", "filter": ["**"], "ignore": ["**"]}]},
    {"name": "cc", "values": [{"name": "old", "filter": ["**/*.c"]}, {"name": "new"}]}]}
  `

const nightly_jobs: List<Text> = [
  "linux old", "linux new", "windows old", "windows new", "bsd old", "bsd new",
]

test "a full run has every job, for a key or a session" with scenarios {
  with_server(() => {
    ann = sign_up("ann")
    revision = ann.put("/matrices/app", nightly).text_at("revision")
    (runner, _) = new_runner(ann, "runner")
    reply = ask(runner, "app", full_run)
    expect reply.status() == 200 and reply.header("x-cache") == "miss"
    expect jobs_in(reply) == nightly_jobs
    expect reply.body == "\{\"revision\":\"{revision}\",\"jobs\":{reply.json_at("jobs")}}"
    expect ask(ann, "app", full_run).body == reply.body

    expect ask(runner, "other", full_run).status() == 404
    expect ask(sign_up("bo"), "app", full_run).status() == 404
    expect ask(anonymous(), "app", full_run).status() == 401
  })
}

test "a full run is reused whatever its paths, until its matrix is edited" with scenarios {
  with_server(() => {
    ann = sign_up("ann")
    _ = ann.put("/matrices/app", nightly)
    for (body, outcome) in [
      (`{"all":true,"paths":["README.md"]}`, "miss"),
      (`{"all":true,"paths":["src/win/a.c"]}`, "hit"),
      (`{"all":true,"paths":null}`, "hit"),
      (`{"all":true,"paths":[]}`, "hit"),
      (full_run, "hit"),
    ] {
      reply = ask(ann, "app", body)
      expect reply.header("x-cache") == outcome and jobs_in(reply) == nightly_jobs
    }

    exclusions = `"exclusions": [{"os": "windows", "cc": "old"}, {"os": "bsd"}], "axes"`
    _ = ann.put("/matrices/app", nightly.replace(`"axes"`, exclusions))
    edited = ask(ann, "app", full_run)
    expect edited.header("x-cache") == "miss"
    expect jobs_in(edited) == ["linux old", "linux new", "windows new"]
  })
}

test "an all that's false or null is the same as leaving it out" with scenarios {
  with_server(() => {
    ann = sign_up("ann")
    _ = ann.put("/matrices/app", nightly)
    for (body, outcome) in [
      (`{"all":false,"paths":["src/win/a.h"]}`, "miss"),
      (`{"all":null,"paths":["src/win/a.h"]}`, "hit"),
      (`{"paths":["src/win/a.h"]}`, "hit"),
    ] {
      reply = ask(ann, "app", body)
      expect reply.header("x-cache") == outcome and jobs_in(reply) == ["linux new", "windows new"]
    }
  })
}

test "full runs and commits that are asked together don't share an answer" with scenarios {
  cases: List<(Text, List<Text>)> = [
    (`{"paths":[]}`, ["linux new"]),
    (full_run, nightly_jobs),
    (`{"all":true,"paths":["**"]}`, nightly_jobs),
    (`{"paths":["**"]}`, ["linux new"]),
  ]

  with_server(() => {
    ann = sign_up("ann")
    _ = ann.put("/matrices/app", nightly)
    replies = simulate(only: [], () => tasks.map(cases, ((body, _)) => ask(ann, "app", body)))
    for i, (body, jobs) in cases {
      expect jobs_in(replies[i]) == jobs and jobs_in(ask(ann, "app", body)) == jobs
    }
  })
}

test "a body needs paths or a true all, and a full run's paths are still checked" with scenarios {
  with_server(() => {
    ann = sign_up("ann")
    _ = ann.put("/matrices/app", nightly)
    _ = ask(ann, "app", full_run)  // A cached answer makes no difference.
    for (body, field) in [
      (`{}`, "paths"),
      (`{"all":false}`, "paths"),
      (`{"all":null}`, "paths"),
      (`{"paths":null}`, "paths"),
      (`{"all":"true"}`, "all"),
      (`{"all":1,"paths":["a.c"]}`, "all"),
      (`{"all":true,"paths":"a.c"}`, "paths"),
      (`{"all":true,"paths":["a.c","\"b.c\""]}`, "paths[1]"),
      (`{"all":true,"paths":["a.c\nb.c"]}`, "paths[0]"),
      (`{"all":true,"paths":["./a.c"]}`, "paths[0]"),
    ] {
      for name in ["app", "other"] {
        refused = ask(ann, name, body)
        expect refused.status() == 400 and refused.text_at("field") == field
      }
    }
  })
}

test "a full run of the largest matrix has 10,000 jobs" with scenarios {
  values = List.filled_by(10, v => `{"name":"vN","filter":["never/**"]}`.replace("N", "{v}"))
  axes = List.filled_by(4, a => "\{\"name\":\"a{a}\",\"values\":[{values.join(",")}]}")
  with_server(() => {
    ann = sign_up("ann")
    _ = ann.put("/matrices/app", "\{\"axes\":[{axes.join(",")}]}")
    jobs = jobs_in(ask(ann, "app", full_run))
    expect jobs.size == 10_000 and jobs[0] == "v0 v0 v0 v0" and jobs[9_999] == "v9 v9 v9 v9"
  })
}

type Member = ann | bo
type Repo = app | web
type Folder = docs | src | tests

// A stored matrix has a value for each folder, filtered by it, and excludes one of them.
type Action = store(Member, Repo, Folder) | delete(Member, Repo) | crash
type Actions = List<Action> where it.size <= 6

fn without_folder(excluded: Folder) -> Text {
  value = `{"name":"DIR","filter":["DIR/**"]}`
  `{"axes":[{"name":"part","values":[VALUES]}],"exclusions":[{"part":"EXCLUDED"}]}`
    .replace("VALUES", Folder.all.map(folder => value.replace("DIR", folder.name)).join(","))
    .replace("EXCLUDED", excluded.name)
}

// The runner asks about a few commits at once, one of them twice, so that they meet in the cache.
// Then it asks for a full run.
fn expect_answers(runner: TestClient, repo: Repo, excluded: Folder?) {
  commits: List<List<Folder>> = [[:docs, :src], [:src, :docs], [:docs, :src, :tests]]
  replies =
    tasks.map(commits, dirs => ask(runner, repo.name, commit(dirs.map(dir => "{dir.name}/a"))))
  for i, reply in replies {
    if excluded is none {
      expect reply.status() == 404
    } else {
      needed = Folder.all.filter(folder => commits[i].has(folder) and folder != excluded)
      expect jobs_in(reply) == needed.map(folder => copy folder.name)
    }
  }

  full = ask(runner, repo.name, full_run)
  if excluded is none {
    expect full.status() == 404
  } else {
    expect jobs_in(full) == Folder.all.filter(dir => dir != excluded).map(dir => copy dir.name)
  }
}

test "after any edits, the answers are those of a plain version with no cache" (actions: Actions)
    with scenarios {
  set_time_limit(120s)
  with_server(() => {
    owners = Member.all.map(member => sign_up(member.name))
    runners = Member.all.map(member => new_runner(owners[Int(member)], "{member.name}-ci").0)
    var model = Map<(Member, Repo), Folder>()
    for action in actions {
      match action {
        :store(member, repo, excluded) => {
          reply = owners[Int(member)].put("/matrices/{repo.name}", without_folder(excluded))
          expect reply.status()
            == if model.put((member, repo), excluded) is none { 201 } else { 200 }
        }
        :delete(member, repo) => {
          reply = owners[Int(member)].delete("/matrices/{repo.name}")
          expect reply.status() == if model.swap_remove((member, repo)) is none { 404 } else { 204 }
        }
        :crash => {
          kill()
          start([])
        }
      }

      for member in Member.all {
        for repo in Repo.all {
          expect_answers(runners[Int(member)], repo, model.get((member, repo)))
        }
      }
    }
  })
}
