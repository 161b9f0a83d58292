// These tests run the real server on a simulated network, disk and clock.
import json
import tasks
import server/cached
import server/scenarios { TestClient, anonymous, day, kill, start, wait }
import ./scenes/clients { account_with_app, ask, commit, full_run, jobs_in, new_runner, sign_up }
import ./scenes/samples { example, excluding, only, windows_if }
import ./scenes/slow_cache { SlowCache, ask_during }

pub fn with_server(scene: fn()) { scenarios.run(main, scene) }

// Without `autostart`, the scene starts the server itself.
pub fn with_settings(settings: [Str], autostart: Bool = true, scene: fn()) {
  scenarios.run(main, autostart, settings, scene)
}

test "a commit gets the jobs that its paths select, in the matrix's order" with scenarios {
  with_server(() => {
    ann = sign_up("ann")
    revision = ann.put("/matrices/app", example).text_at("revision")
    docs = ask(ann, "app", commit(["docs/index.md"]))
    expect docs.json_at("jobs") == `[{"platform":"linux","compiler":"new"}]`
    expect docs.text_at("revision") == revision
    expect jobs_in(ask(ann, "app", commit([]))) == ["linux new"]
    expect jobs_in(ask(ann, "app", commit(["src/unix/a.c"]))) == ["linux new", "linux old"]
    expect jobs_in(ask(ann, "app", commit(["src/win/a.c", "src/shared/b.c", "src/win/a.c"])))
      == ["windows new", "windows old", "linux new", "linux old"]
  })
}

test "an excluded combination isn't run, and a mistyped exclusion is refused" with scenarios {
  with_server(() => {
    ann = sign_up("ann")
    _ = ann.put("/matrices/app", excluding(`[{"compiler":"old","platform":"windows"}]`))
    for (exclusions, field) in [
      (`[{"compiler":"old"},{"platform":"window"}]`, "exclusions[1].platform"),
      (`[{"os":"windows"}]`, "exclusions[0].os"),
      (`[{"platform":"old"}]`, "exclusions[0].platform"),
      (`[{"platform":""}]`, "exclusions[0].platform"),
      (`[{}]`, "exclusions[0]"),
    ] {
      refused = ann.put("/matrices/app", excluding(exclusions))
      expect refused.status() == 400 and refused.text_at("field") == field
    }

    twice = excluding(`[{"platform":"windows","platform":"linux"}]`)
    expect ann.put("/matrices/app", twice).status() == 400
    expect ann.put("/matrices/app", excluding(`[{"":"linux"}]`)).status() == 400
    expect jobs_in(ask(ann, "app", commit(["src/win/a.c"])))
      == ["windows new", "linux new", "linux old"]
  })
}

test "another tool's pattern is refused, and nothing is saved" with scenarios {
  with_server(() => {
    ann = sign_up("ann")
    revision = ann.put("/matrices/app", windows_if(["src/win/**", "**/*.c"])).text_at("revision")
    foreign: List<Text> = [
      `**/*.{c,h}`,
      "src/*.[ch]",
      "src/a?.c",
      "!docs/**",
      `src\win\*`,
      "src/*.c\r",
      "a\nb",
      "a\0",
    ]
    for pattern in foreign {
      for name in ["app", "new"] {
        refused = ann.put("/matrices/{name}", windows_if(["src/win/**", pattern]))
        expect refused.status() == 400 and refused.text_at("field") == "axes[0].values[1].filter[1]"
        expect refused.text_at("message").contains("only * and ** are wildcards")
      }
    }

    expect ann.get("/matrices/new").status() == 404
    expect ann.get("/matrices/app").text_at("revision") == revision
    expect jobs_in(ask(ann, "app", commit(["lib/a.c"]))) == ["linux", "windows"]
  })
}

test "a star can stand in for a refused character, and a later ! is ordinary" with scenarios {
  with_server(() => {
    ann = sign_up("ann")
    expect ann.put("/matrices/app", windows_if(["pages/*id*.tsx", "src/a!b/**"])).status() == 201
    expect jobs_in(ask(ann, "app", commit(["pages/[id].tsx"]))) == ["linux", "windows"]
    expect jobs_in(ask(ann, "app", commit(["src/a!b/x"]))) == ["linux", "windows"]
    expect jobs_in(ask(ann, "app", commit(["pages/home.tsx"]))) == ["linux"]
  })
}

test "a submodule's update only matches a pattern that its own path does" with scenarios {
  with_server(() => {
    (ann, _, runner) = account_with_app("ann")
    for (pattern, jobs) in [
      ("vendor/zlib/**", "linux windows"),
      ("vendor/zlib/src/**", "linux"),
      ("**/*.c", "linux"),
    ] {
      _ = ann.put("/matrices/app", windows_if([pattern]))
      expect jobs_in(ask(runner, "app", commit(["vendor/zlib"]))).join(" ") == jobs
    }
  })
}

test "an ignored path selects nothing, and doesn't hide another" with scenarios {
  with_server(() => {
    ann = sign_up("ann")
    matrix = windows_if(["**"]).replace(`["**"]`, `["**"],"ignore":["docs/**","**/*.md"]`)
    expect ann.put("/matrices/app", matrix).status() == 201
    expect ann.get("/matrices/app").json_at("matrix.axes.0.values.1")
      == `{"name":"windows","filter":["**"],"ignore":["docs/**","**/*.md"]}`
    expect jobs_in(ask(ann, "app", commit(["docs/a.png", "src/a.md"]))) == ["linux"]
    expect jobs_in(ask(ann, "app", commit(["docs/a.png", "new/a.c", "src/a.md"])))
      == ["linux", "windows"]
  })
}

const grouped = `
  {"groups": [
    {"name": "code", "filter": ["**"], "ignore": ["docs/**", "**/*.md"]},
    {"name": "shared", "filter": ["src/shared/**"], "ignore": ["**/*.md"]},
    {"name": "win", "filter": ["src/win/**"], "groups": ["shared"], "ignore": ["**/*_posix.c"]}],
   "axes": [{"name": "job", "values": [
    {"name": "lint"},
    {"name": "linux", "filter": ["docs/examples/**"], "groups": ["code"]},
    {"name": "windows", "groups": ["win"]},
    {"name": "mac", "groups": ["shared"], "ignore": ["src/shared/gpu/**"]},
    {"name": "site", "filter": ["docs/**"], "ignore": ["docs/drafts/**"]}]}],
   "exclusions": []}
  `

test "a path counts through groups, unless something on its way ignores it" with scenarios {
  cases: List<(List<Text>, Text)> = [
    ([], "lint"),
    (["README.md"], "lint"),
    (["docs/drafts/a.md"], "lint"),
    (["docs/a.md"], "lint site"),
    (["new/x.rs"], "lint linux"),
    (["docs/examples/a.md"], "lint linux site"),
    (["src/shared/a.c"], "lint linux windows mac"),
    (["src/shared/io_posix.c"], "lint linux mac"),
    (["src/shared/gpu/a.c"], "lint linux windows"),
    (["src/shared/a.md"], "lint"),
    (["src/win/a.md"], "lint windows"),
    (["src/shared/io_posix.c", "lib/a.c"], "lint linux mac"),
    (["src/shared/io_posix.c", "src/win/a.c", "README.md"], "lint linux windows mac"),
  ]

  with_server(() => {
    ann = sign_up("ann")
    expect ann.put("/matrices/app", grouped).status() == 201
    expect ann.get("/matrices/app").json_at("matrix") == grouped.words().list().join("")
    for (changed, jobs) in cases {
      expect jobs_in(ask(ann, "app", commit(changed))).join(" ") == jobs
    }
  })
}

test "two axes share a group, and exclusions still apply" with scenarios {
  cc = `{"name": "cc", "values": [{"name": "new"}, {"name": "old", "groups": ["shared"]}]}`
  matrix = grouped
    .replace("]}]}],", "]}]}, {cc}],")
    .replace(`"exclusions": []`, `"exclusions": [{"job": "windows", "cc": "old"}]`)
  with_server(() => {
    ann = sign_up("ann")
    _ = ann.put("/matrices/app", matrix)
    expect jobs_in(ask(ann, "app", commit(["src/shared/gpu/a.c"])))
      == ["lint new", "lint old", "linux new", "linux old", "windows new"]
    expect jobs_in(ask(ann, "app", commit(["src/win/a.c"])))
      == ["lint new", "linux new", "windows new"]
  })
}

test "changing only a group's ignore is an edit like any other" with scenarios {
  with_server(() => {
    ann = sign_up("ann")
    first = ann.put("/matrices/app", grouped).text_at("revision")
    for outcome in ["miss", "hit"] {
      reply = ask(ann, "app", commit(["src/shared/a.md"]))
      expect reply.header("x-cache") == outcome and jobs_in(reply) == ["lint"]
    }

    second =
      ann.put("/matrices/app", grouped.replace(`, "ignore": ["**/*.md"]`, "")).text_at("revision")
    expect second != first
    for _ in 0..2 {
      reply = ask(ann, "app", commit(["src/shared/a.md"]))
      expect reply.header("x-cache") == "miss" and reply.text_at("revision") == second
      expect jobs_in(reply) == ["lint", "windows", "mac"]
      kill()
      start([])
    }
  })
}

test "a bad group or ignore is refused with its place, and nothing is saved" with scenarios {
  // Each has some text in `grouped`, what replaces it, and the field that's then wrong.
  faults: List<(Text, Text, Text)> = [
    (`"docs/**", "**/*.md"`, `"docs/**", "**/*.{md,txt}"`, "groups[0].ignore[1]"),
    (`"src/shared/**"`, `"src/shared/"`, "groups[1].filter[0]"),
    (`"src/win/**"`, `"src/win/?"`, "groups[2].filter[0]"),
    (`"docs/drafts/**"`, `"!docs/a.md"`, "axes[0].values[4].ignore[0]"),
    (`["docs/**"]`, `["!docs/**"]`, "axes[0].values[4].filter[0]"),
    (`["win"]`, `["win", "Win"]`, "axes[0].values[2].groups[1]"),
    (`["win"]`, `["win", ""]`, "axes[0].values[2].groups[1]"),
    (`["win"]`, `["lint"]`, "axes[0].values[2].groups[0]"),
    (`"name": "shared"`, `"name": "shared", "groups": ["win"]`, "groups[1].groups[0]"),
    (`"name": "shared"`, `"name": "shared", "groups": ["shared"]`, "groups[1].groups[0]"),
    (`["src/shared/gpu/**"]`, "[]", "axes[0].values[3].ignore"),
    (`["win"]`, "[]", "axes[0].values[2].groups"),
    (`["**"]`, "[]", "groups[0].filter"),
    (`"name": "shared"`, `"name": "shared", "groups": []`, "groups[1].groups"),
    (`["**/*.md"]`, "[]", "groups[1].ignore"),
    (`"filter": ["**"], `, "", "groups[0]"),
    (`_posix.c"]}`, `_posix.c"]}, {"name": "bare"}`, "groups[3]"),
    (`"lint"`, `"lint", "ignore": ["docs/**"]`, "axes[0].values[0]"),
    (`_posix.c"]}`, `_posix.c"]}, {"name": "code", "filter": ["a"]}`, "groups"),
    (`_posix.c"]}`, `_posix.c"]}, {"name": "a\tb", "filter": ["a"]}`, "groups[3].name"),
  ]

  with_server(() => {
    ann = sign_up("ann")
    revision = ann.put("/matrices/app", grouped).text_at("revision")
    for (right, wrong, field) in faults {
      refused = ann.put("/matrices/app", grouped.replace(right, wrong))
      expect refused.status() == 400 and refused.text_at("field") == field
    }

    expect ann.get("/matrices/app").text_at("revision") == revision
  })
}

test "the refusal of a pattern that begins with ! points to ignore" with scenarios {
  with_server(() => {
    ann = sign_up("ann")
    for pattern in ["!docs/**", "!**/*.md", "!docs/", "!"] {
      refused = ann.put("/matrices/app", grouped.replace(`["docs/**"]`, "[{json.quote(pattern)}]"))
      expect refused.status() == 400 and refused.text_at("field") == "axes[0].values[4].filter[0]"
      expect refused.text_at("message").contains("only * and ** are wildcards")
      expect refused.text_at("message").contains("ignore")
    }
  })
}

test "groups may be empty, unused, repeated or named like an axis, and are shown as sent"
    with scenarios {
  axes = `"axes":[{"name":"os","values":[{"name":"mac"USES}]}],"exclusions":[]`
  groups = `[{"name":"os","filter":["a"],"ignore":["**"]},{"name":"mac","filter":["a"]}]`
  with_server(() => {
    ann = sign_up("ann")
    for matrix in [
      "\{{axes.replace("USES", "")}}",
      "\{\"groups\":[],{axes.replace("USES", "")}}",
      "\{\"groups\":{groups},{axes.replace("USES", `,"groups":["mac","mac"]`)}}",
    ] {
      _ = ann.put("/matrices/app", matrix)
      kill()
      start([])
      expect ann.get("/matrices/app").json_at("matrix") == matrix
      expect jobs_in(ask(ann, "app", commit(["a"]))) == ["mac"]
    }
  })
}

test "a bad question is refused, and not answered with too few jobs" with scenarios {
  with_server(() => {
    ann = sign_up("ann")
    _ = ann.put("/matrices/app", example)
    refused = ask(ann, "app", commit(["README.md", "./src/win/a.c"]))
    expect refused.status() == 400 and refused.text_at("field") == "paths[1]"
    for body in ["\{}", `{"paths":null}`, `{"path":["src/win/a.c"]}`] {
      expect ask(ann, "app", body).status() == 400
    }

    expect ask(ann, "other", commit([])).status() == 404
    expect ask(sign_up("bo"), "app", commit([])).status() == 404
    expect ask(anonymous(), "app", commit([])).status() == 401
  })
}

test "a commit with a mangled path is refused, and the reply names the first" with scenarios {
  with_server(() => {
    ann = sign_up("ann")
    _ = ann.put("/matrices/app", windows_if(["src/win/**", "**/*.c"]))

    // Git's escapes make the second of these longer than a path may be.
    for quoted in [`"src/win/caf\303\251.c"`, "\"{`\303\251`.repeat(600)}\""] {
      refused = ask(ann, "app", commit(["README.md", quoted, `"b"`]))
      expect refused.status() == 400 and refused.text_at("field") == "paths[1]"
      expect refused.text_at("message").contains("-z") and not refused.contains("linux")
    }

    for path in ["lib/a.c\r", "lib/a.c\nREADME.md", "lib/a.c\0README.md"] {
      alone = ask(ann, "app", commit([path]))
      expect alone.status() == 400 and alone.text_at("field") == "paths[0]"

      // The place is the one that it was sent in, before the paths are sorted and repeats dropped.
      expect ask(ann, "app", commit(["z", "z", path, `"b"`])).text_at("field") == "paths[2]"
    }
  })
}

test "other odd characters are ordinary in a path" with scenarios {
  with_server(() => {
    ann = sign_up("ann")
    _ = ann.put("/matrices/app", windows_if(["src/win/**", "**/*.c"]))
    for path in ["src/win/café.c", `lib/a\b.c`, "lib/a\tb.c", `lib/"a".c`, `!{x}/[y]?.c`] {
      expect jobs_in(ask(ann, "app", commit([path]))) == ["linux", "windows"]
    }
  })
}

test "an answer is reused for the same set of paths, until its matrix is edited" with scenarios {
  with_server(() => {
    ann = sign_up("ann")
    _ = ann.put("/matrices/app", example)
    first = ask(ann, "app", commit(["src/win/a.c", "README.md"]))
    expect first.header("x-cache") == "miss"

    wait(day)
    _ = ann.put("/matrices/other", only("mac"))
    again = ask(ann, "app", commit(["README.md", "src/win/a.c", "README.md"]))
    expect again.header("x-cache") == "hit" and again.body == first.body
    expect jobs_in(ask(ann, "app", commit(["README.md"]))) == ["linux new"]

    _ = ann.put("/matrices/app", excluding(`[{"platform":"windows"}]`))
    edited = ask(ann, "app", commit(["src/win/a.c", "README.md"]))
    expect edited.header("x-cache") == "miss" and jobs_in(edited) == ["linux new", "linux old"]
  })
}

test "commits that differ in just one of many paths don't share an answer" with scenarios {
  // The path that differs sorts first, in the middle or last.
  (early, late) = each((0, 600), (300, 300), (600, 0))
  others = List.filled_by(early, i => "docs/{i}.md") + List.filled_by(late, i => "web/{i}.js")
  with_server(() => {
    ann = sign_up("ann")
    _ = ann.put("/matrices/app", example)
    for outcome in ["miss", "hit"] {
      for (changed, jobs) in [
        (others, 1),
        (others + ["src/wim/a.c"], 2),
        (others + ["src/win/a.c"], 4),
      ] {
        reply = ask(ann, "app", commit(changed))
        expect reply.header("x-cache") == outcome and reply.int_at("jobs.size") == jobs
      }
    }
  })
}

test "commits whose paths look alike don't share an answer" with scenarios {
  folder = "d".repeat(4_000)
  needed: List<Text> = ["{folder}/a.c", "z"]
  lookalikes: List<List<Text>> = [
    ["{folder}/a.h", "z"],
    ["{folder}/a.C", "z"],
    ["{folder}/a.c ", "z"],
    ["{folder}/a.", "cz"],
    [needed.join(",")],
    [needed.join(`","`)],
  ]

  with_server(() => {
    ann = sign_up("ann")
    _ = ann.put("/matrices/app", only("linux").replace(`"linux"`, `"linux","filter":["*/a.c"]`))
    expect jobs_in(ask(ann, "app", commit(needed))) == ["linux"]
    for changed in lookalikes { expect jobs_in(ask(ann, "app", commit(changed))).is_empty() }
    expect ask(ann, "app", commit([needed.join("\n")])).status() == 400
  })
}

test "an answer isn't reused for another matrix, even one with the same name" with scenarios {
  with_server(() => {
    (ann, bo) = (sign_up("ann"), sign_up("bo"))
    _ = ann.put("/matrices/app", only("linux"))
    _ = bo.put("/matrices/app", only("mac"))
    expect jobs_in(ask(ann, "app", commit(["a"]))) == ["linux"]
    expect jobs_in(ask(bo, "app", commit(["a"]))) == ["mac"]

    _ = ann.delete("/matrices/app")
    expect ask(ann, "app", commit(["a"])).status() == 404
    _ = ann.put("/matrices/app", only("bsd"))
    expect jobs_in(ask(ann, "app", commit(["a"]))) == ["bsd"]
  })
}

test "runners that ask during an edit don't leave an old answer behind" with scenarios {
  with_server(() => {
    ann = sign_up("ann")
    old_revision = ann.put("/matrices/app", only("linux")).text_at("revision")
    replies = simulate(only: [], () => tasks.map_index(4, i => {
      if i == 0 { _ = ann.put("/matrices/app", only("mac")) }
      ask(ann, "app", commit(["a"]))
    }))

    expect jobs_in(replies[0]) == ["mac"] and jobs_in(ask(ann, "app", commit(["a"]))) == ["mac"]
    for reply in replies {
      expect jobs_in(reply)
        == [if reply.text_at("revision") == old_revision { "linux" } else { "mac" }]
    }
  })
}

test "an answer that an edit overtakes is worked out again, even one from the cache"
    with scenarios, cached.Store = SlowCache {} {
  (is_cached, is_deleted_first) = (each(false, true), each(false, true))
  with_server(() => {
    ann = sign_up("ann")
    _ = ann.put("/matrices/app", only("linux"))
    if is_cached {
      _ = ask(ann, "app", commit(["a"]))
      expect ask(ann, "app", commit(["a"])).header("x-cache") == "hit"
    }

    reply = ask_during(ann, () => {
      if is_deleted_first { _ = ann.delete("/matrices/app") }
      _ = ann.put("/matrices/app", only("mac"))
    })

    expect jobs_in(reply) == ["mac"]
    expect reply.text_at("revision") == ann.get("/matrices/app").text_at("revision")
  })
}

test "an answer isn't sent if its matrix is deleted meanwhile"
    with scenarios, cached.Store = SlowCache {} {
  with_server(() => {
    ann = sign_up("ann")
    _ = ann.put("/matrices/app", only("linux"))
    expect ask_during(ann, () => _ = ann.delete("/matrices/app")).status() == 404
  })
}

test "a runner is told to retry once five answers in a row are overtaken"
    with scenarios, cached.Store = SlowCache {} {
  edits = each(4, 5)
  with_server(() => {
    ann = sign_up("ann")
    _ = ann.put("/matrices/app", only("linux"))
    reply = ask_during(
      ann,
      () => for number in 1..=edits {
        _ = ann.put("/matrices/app", only("os{number}"))
        wait(2s)
      },
    )

    if edits == 4 {
      expect jobs_in(reply) == ["os4"]
    } else {
      expect reply.status() == 503 and reply.header("retry-after") == "1"
    }
  })
}

const nightly = `
  {"groups": [{"name": "shared", "filter": ["src/shared/**"], "ignore": ["**/*.md"]}],
   "axes": [
    {"name": "os", "values": [
     {"name": "linux"},
     {"name": "windows", "filter": ["src/win/**"], "groups": ["shared"]},
     {"name": "bsd", "filter": ["**"], "ignore": ["**"]}]},
    {"name": "cc", "values": [{"name": "old", "filter": ["**/*.c"]}, {"name": "new"}]}]}
  `

const nightly_jobs: List<Text> = [
  "linux old", "linux new", "windows old", "windows new", "bsd old", "bsd new",
]

test "a full run has every job, for a key or a session" with scenarios {
  with_server(() => {
    ann = sign_up("ann")
    revision = ann.put("/matrices/app", nightly).text_at("revision")
    (runner, _) = new_runner(ann, "runner")
    reply = ask(runner, "app", full_run)
    expect reply.status() == 200 and reply.header("x-cache") == "miss"
    expect jobs_in(reply) == nightly_jobs
    expect reply.body == "\{\"revision\":\"{revision}\",\"jobs\":{reply.json_at("jobs")}}"
    expect ask(ann, "app", full_run).body == reply.body

    expect ask(runner, "other", full_run).status() == 404
    expect ask(sign_up("bo"), "app", full_run).status() == 404
    expect ask(anonymous(), "app", full_run).status() == 401
  })
}

test "a full run is reused whatever its paths, until its matrix is edited" with scenarios {
  with_server(() => {
    ann = sign_up("ann")
    _ = ann.put("/matrices/app", nightly)
    for (body, outcome) in [
      (`{"all":true,"paths":["README.md"]}`, "miss"),
      (`{"all":true,"paths":["src/win/a.c"]}`, "hit"),
      (`{"all":true,"paths":null}`, "hit"),
      (`{"all":true,"paths":[]}`, "hit"),
      (full_run, "hit"),
    ] {
      reply = ask(ann, "app", body)
      expect reply.header("x-cache") == outcome and jobs_in(reply) == nightly_jobs
    }

    exclusions = `"exclusions": [{"os": "windows", "cc": "old"}, {"os": "bsd"}], "axes"`
    _ = ann.put("/matrices/app", nightly.replace(`"axes"`, exclusions))
    edited = ask(ann, "app", full_run)
    expect edited.header("x-cache") == "miss"
    expect jobs_in(edited) == ["linux old", "linux new", "windows new"]
  })
}

test "an all that's false or null is the same as leaving it out" with scenarios {
  with_server(() => {
    ann = sign_up("ann")
    _ = ann.put("/matrices/app", nightly)
    for (body, outcome) in [
      (`{"all":false,"paths":["src/win/a.h"]}`, "miss"),
      (`{"all":null,"paths":["src/win/a.h"]}`, "hit"),
      (`{"paths":["src/win/a.h"]}`, "hit"),
    ] {
      reply = ask(ann, "app", body)
      expect reply.header("x-cache") == outcome and jobs_in(reply) == ["linux new", "windows new"]
    }
  })
}

test "full runs and commits that are asked together don't share an answer" with scenarios {
  cases: List<(Text, List<Text>)> = [
    (`{"paths":[]}`, ["linux new"]),
    (full_run, nightly_jobs),
    (`{"all":true,"paths":["**"]}`, nightly_jobs),
    (`{"paths":["**"]}`, ["linux new"]),
  ]

  with_server(() => {
    ann = sign_up("ann")
    _ = ann.put("/matrices/app", nightly)
    replies = simulate(only: [], () => tasks.map(cases, ((body, _)) => ask(ann, "app", body)))
    for i, (body, jobs) in cases {
      expect jobs_in(replies[i]) == jobs and jobs_in(ask(ann, "app", body)) == jobs
    }
  })
}

test "a body needs paths or a true all, and a full run's paths are still checked" with scenarios {
  with_server(() => {
    ann = sign_up("ann")
    _ = ann.put("/matrices/app", nightly)
    _ = ask(ann, "app", full_run)  // A cached answer makes no difference.
    for (body, field) in [
      (`{}`, "paths"),
      (`{"all":false}`, "paths"),
      (`{"all":null}`, "paths"),
      (`{"paths":null}`, "paths"),
      (`{"all":"true"}`, "all"),
      (`{"all":1,"paths":["a.c"]}`, "all"),
      (`{"all":true,"paths":"a.c"}`, "paths"),
      (`{"all":true,"paths":["a.c","\"b.c\""]}`, "paths[1]"),
      (`{"all":true,"paths":["a.c\nb.c"]}`, "paths[0]"),
      (`{"all":true,"paths":["./a.c"]}`, "paths[0]"),
    ] {
      for name in ["app", "other"] {
        refused = ask(ann, name, body)
        expect refused.status() == 400 and refused.text_at("field") == field
      }
    }
  })
}

test "a full run of the largest matrix has 10,000 jobs" with scenarios {
  values = List.filled_by(10, v => `{"name":"vN","filter":["never/**"]}`.replace("N", "{v}"))
  axes = List.filled_by(4, a => "\{\"name\":\"a{a}\",\"values\":[{values.join(",")}]}")
  with_server(() => {
    ann = sign_up("ann")
    _ = ann.put("/matrices/app", "\{\"axes\":[{axes.join(",")}]}")
    jobs = jobs_in(ask(ann, "app", full_run))
    expect jobs.size == 10_000 and jobs[0] == "v0 v0 v0 v0" and jobs[9_999] == "v9 v9 v9 v9"
  })
}

type Member = ann | bo
type Repo = app | web
type Folder = docs | src | tests

// A stored matrix has a value for each folder, filtered by it, and excludes one of them.
type Action = store(Member, Repo, Folder) | delete(Member, Repo) | crash
type Actions = List<Action> where it.size <= 6

fn without_folder(excluded: Folder) -> Text {
  value = `{"name":"DIR","filter":["DIR/**"]}`
  `{"axes":[{"name":"part","values":[VALUES]}],"exclusions":[{"part":"EXCLUDED"}]}`
    .replace("VALUES", Folder.all.map(folder => value.replace("DIR", folder.name)).join(","))
    .replace("EXCLUDED", excluded.name)
}

// The runner asks about a few commits at once, one of them twice, so that they meet in the cache.
// Then it asks for a full run.
fn expect_answers(runner: TestClient, repo: Repo, excluded: Folder?) {
  commits: List<List<Folder>> = [[:docs, :src], [:src, :docs], [:docs, :src, :tests]]
  replies =
    tasks.map(commits, dirs => ask(runner, repo.name, commit(dirs.map(dir => "{dir.name}/a"))))
  for i, reply in replies {
    if excluded is none {
      expect reply.status() == 404
    } else {
      needed = Folder.all.filter(folder => commits[i].has(folder) and folder != excluded)
      expect jobs_in(reply) == needed.map(folder => copy folder.name)
    }
  }

  full = ask(runner, repo.name, full_run)
  if excluded is none {
    expect full.status() == 404
  } else {
    expect jobs_in(full) == Folder.all.filter(dir => dir != excluded).map(dir => copy dir.name)
  }
}

test "after any edits, the answers are those of a plain version with no cache" (actions: Actions)
    with scenarios {
  set_time_limit(120s)
  with_server(() => {
    owners = Member.all.map(member => sign_up(member.name))
    runners = Member.all.map(member => new_runner(owners[Int(member)], "{member.name}-ci").0)
    var model = Map<(Member, Repo), Folder>()
    for action in actions {
      match action {
        :store(member, repo, excluded) => {
          reply = owners[Int(member)].put("/matrices/{repo.name}", without_folder(excluded))
          expect reply.status()
            == if model.put((member, repo), excluded) is none { 201 } else { 200 }
        }
        :delete(member, repo) => {
          reply = owners[Int(member)].delete("/matrices/{repo.name}")
          expect reply.status() == if model.swap_remove((member, repo)) is none { 404 } else { 204 }
        }
        :crash => {
          kill()
          start([])
        }
      }

      for member in Member.all {
        for repo in Repo.all {
          expect_answers(runners[Int(member)], repo, model.get((member, repo)))
        }
      }
    }
  })
}
