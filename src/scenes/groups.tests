// Groups, and the paths that a value or a group ignores.
import server/scenarios { kill, start }
import ../main { with_server }
import ./clients { account_with_app, ask, commit, jobs_in, sign_up }
import ./samples { grouped, windows_if }

test "an ignored path selects nothing, and doesn't hide another" with scenarios {
  with_server(() => {
    ann = sign_up("ann")
    matrix = windows_if(["**"]).replace(`["**"]`, `["**"],"ignore":["docs/**","**/*.md"]`)
    expect ann.put("/matrices/app", matrix).status() == 201
    expect ann.get("/matrices/app").json_at("matrix.axes.0.values.1")
      == `{"name":"windows","filter":["**"],"ignore":["docs/**","**/*.md"]}`
    expect jobs_in(ask(ann, "app", commit(["docs/a.png", "src/a.md"]))) == ["linux"]
    expect jobs_in(ask(ann, "app", commit(["docs/a.png", "new/a.c", "src/a.md"])))
      == ["linux", "windows"]
  })
}

test "a path counts through groups, unless something on its way ignores it" with scenarios {
  cases: List<(List<Text>, Text)> = [
    ([], "lint"),
    (["README.md"], "lint"),
    (["docs/drafts/a.md"], "lint"),
    (["docs/a.md"], "lint site"),
    (["new/x.rs"], "lint linux"),
    (["docs/examples/a.md"], "lint linux site"),
    (["src/shared/a.c"], "lint linux windows mac"),
    (["src/shared/io_posix.c"], "lint linux mac"),
    (["src/shared/gpu/a.c"], "lint linux windows"),
    (["src/shared/a.md"], "lint"),
    (["src/win/a.md"], "lint windows"),
    (["src/shared/io_posix.c", "lib/a.c"], "lint linux mac"),
    (["src/shared/io_posix.c", "src/win/a.c", "README.md"], "lint linux windows mac"),
  ]

  with_server(() => {
    ann = sign_up("ann")
    expect ann.put("/matrices/app", grouped).status() == 201
    expect ann.get("/matrices/app").json_at("matrix") == grouped.words().list().join("")
    for (changed, jobs) in cases {
      expect jobs_in(ask(ann, "app", commit(changed))).join(" ") == jobs
    }
  })
}

test "two axes share a group, and exclusions still apply" with scenarios {
  cc = `{"name": "cc", "values": [{"name": "new"}, {"name": "old", "groups": ["shared"]}]}`
  matrix = grouped
    .replace("]}]}],", "]}]}, {cc}],")
    .replace(`"exclusions": []`, `"exclusions": [{"job": "windows", "cc": "old"}]`)
  with_server(() => {
    ann = sign_up("ann")
    _ = ann.put("/matrices/app", matrix)
    expect jobs_in(ask(ann, "app", commit(["src/shared/gpu/a.c"])))
      == ["lint new", "lint old", "linux new", "linux old", "windows new"]
    expect jobs_in(ask(ann, "app", commit(["src/win/a.c"])))
      == ["lint new", "linux new", "windows new"]
  })
}

test "changing only a group's ignore is an edit like any other" with scenarios {
  with_server(() => {
    ann = sign_up("ann")
    first = ann.put("/matrices/app", grouped).text_at("revision")
    for outcome in ["miss", "hit"] {
      reply = ask(ann, "app", commit(["src/shared/a.md"]))
      expect reply.header("x-cache") == outcome and jobs_in(reply) == ["lint"]
    }

    second =
      ann.put("/matrices/app", grouped.replace(`, "ignore": ["**/*.md"]`, "")).text_at("revision")
    expect second != first
    for _ in 0..2 {
      reply = ask(ann, "app", commit(["src/shared/a.md"]))
      expect reply.header("x-cache") == "miss" and reply.text_at("revision") == second
      expect jobs_in(reply) == ["lint", "windows", "mac"]
      kill()
      start([])
    }
  })
}

test "a bad group or ignore is refused with its place, and nothing is saved" with scenarios {
  // Each has some text in `grouped`, what replaces it, and the field that's then wrong.
  faults: List<(Text, Text, Text)> = [
    (`"docs/**", "**/*.md"`, `"docs/**", "**/*.{md,txt}"`, "groups[0].ignore[1]"),
    (`"src/shared/**"`, `"src/shared/"`, "groups[1].filter[0]"),
    (`"src/win/**"`, `"src/win/?"`, "groups[2].filter[0]"),
    (`"docs/drafts/**"`, `"!docs/a.md"`, "axes[0].values[4].ignore[0]"),
    (`["docs/**"]`, `["!docs/**"]`, "axes[0].values[4].filter[0]"),
    (`["win"]`, `["win", "Win"]`, "axes[0].values[2].groups[1]"),
    (`["win"]`, `["win", ""]`, "axes[0].values[2].groups[1]"),
    (`["win"]`, `["lint"]`, "axes[0].values[2].groups[0]"),
    (`"name": "shared"`, `"name": "shared", "groups": ["win"]`, "groups[1].groups[0]"),
    (`"name": "shared"`, `"name": "shared", "groups": ["shared"]`, "groups[1].groups[0]"),
    (`["src/shared/gpu/**"]`, "[]", "axes[0].values[3].ignore"),
    (`["win"]`, "[]", "axes[0].values[2].groups"),
    (`["**"]`, "[]", "groups[0].filter"),
    (`"name": "shared"`, `"name": "shared", "groups": []`, "groups[1].groups"),
    (`["**/*.md"]`, "[]", "groups[1].ignore"),
    (`"filter": ["**"], `, "", "groups[0]"),
    (`_posix.c"]}`, `_posix.c"]}, {"name": "bare"}`, "groups[3]"),
    (`"lint"`, `"lint", "ignore": ["docs/**"]`, "axes[0].values[0]"),
    (`_posix.c"]}`, `_posix.c"]}, {"name": "code", "filter": ["a"]}`, "groups"),
    (`_posix.c"]}`, `_posix.c"]}, {"name": "a\tb", "filter": ["a"]}`, "groups[3].name"),
  ]

  with_server(() => {
    ann = sign_up("ann")
    revision = ann.put("/matrices/app", grouped).text_at("revision")
    for (right, wrong, field) in faults {
      refused = ann.put("/matrices/app", grouped.replace(right, wrong))
      expect refused.status() == 400 and refused.text_at("field") == field
    }

    expect ann.get("/matrices/app").text_at("revision") == revision
  })
}

test "groups may be empty, unused, repeated or named like an axis, and are shown as sent"
    with scenarios {
  axes = `"axes":[{"name":"os","values":[{"name":"mac"USES}]}],"exclusions":[]`
  groups = `[{"name":"os","filter":["a"],"ignore":["**"]},{"name":"mac","filter":["a"]}]`
  with_server(() => {
    ann = sign_up("ann")
    for matrix in [
      "\{{axes.replace("USES", "")}}",
      "\{\"groups\":[],{axes.replace("USES", "")}}",
      "\{\"groups\":{groups},{axes.replace("USES", `,"groups":["mac","mac"]`)}}",
    ] {
      _ = ann.put("/matrices/app", matrix)
      kill()
      start([])
      expect ann.get("/matrices/app").json_at("matrix") == matrix
      expect jobs_in(ask(ann, "app", commit(["a"]))) == ["mac"]
    }
  })
}

test "values that have the same name or filter are still judged each by its own fields"
    with scenarios {
  matrix = `
    {"groups": [{"name": "x", "filter": ["lib/**"]}],
     "axes": [
      {"name": "a", "values": [
       {"name": "x", "filter": ["src/**"]},
       {"name": "y", "filter": ["src/**"], "ignore": ["**/*.md"]}]},
      {"name": "b", "values": [
       {"name": "x", "groups": ["x"]},
       {"name": "y", "filter": ["src/**"], "ignore": ["**/*.c"]}]}]}
    `

  with_server(() => {
    (ann, _, runner) = account_with_app("ann")
    expect ann.put("/matrices/app", matrix).status() == 200
    expect jobs_in(ask(runner, "app", commit(["src/a.md"]))) == ["x y"]
    expect jobs_in(ask(runner, "app", commit(["src/a.c"]))).is_empty()
    expect jobs_in(ask(runner, "app", commit(["src/a.c", "lib/a.c"]))) == ["x x", "y x"]
    expect jobs_in(ask(runner, "app", commit(["src/a.md", "src/a.c"]))) == ["x y", "y y"]
  })
}
