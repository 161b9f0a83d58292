// Which patterns are saved, and how they are read.
import json
import server/scenarios
import ../main { with_server }
import ./clients { account_with_app, ask, commit, jobs_in, sign_up }
import ./samples { grouped, windows_if }

test "another tool's pattern is refused, and nothing is saved" with scenarios {
  with_server(() => {
    ann = sign_up("ann")
    revision = ann.put("/matrices/app", windows_if(["src/win/**", "**/*.c"])).text_at("revision")
    foreign: List<Text> = [
      `**/*.{c,h}`,
      "src/*.[ch]",
      "src/a?.c",
      "!docs/**",
      `src\win\*`,
      "src/*.c\r",
      "a\nb",
      "a\0",
    ]
    for pattern in foreign {
      for name in ["app", "new"] {
        refused = ann.put("/matrices/{name}", windows_if(["src/win/**", pattern]))
        expect refused.status() == 400 and refused.text_at("field") == "axes[0].values[1].filter[1]"
        expect refused.text_at("message").contains("only * and ** are wildcards")
      }
    }

    expect ann.get("/matrices/new").status() == 404
    expect ann.get("/matrices/app").text_at("revision") == revision
    expect jobs_in(ask(ann, "app", commit(["lib/a.c"]))) == ["linux", "windows"]
  })
}

test "the refusal of a pattern that begins with ! points to ignore" with scenarios {
  with_server(() => {
    ann = sign_up("ann")
    for pattern in ["!docs/**", "!**/*.md", "!docs/", "!"] {
      refused = ann.put("/matrices/app", grouped.replace(`["docs/**"]`, "[{json.quote(pattern)}]"))
      expect refused.status() == 400 and refused.text_at("field") == "axes[0].values[4].filter[0]"
      expect refused.text_at("message").contains("only * and ** are wildcards")
      expect refused.text_at("message").contains("ignore")
    }
  })
}

test "a star can stand in for a refused character, and a later ! is ordinary" with scenarios {
  with_server(() => {
    ann = sign_up("ann")
    expect ann.put("/matrices/app", windows_if(["pages/*id*.tsx", "src/a!b/**"])).status() == 201
    expect jobs_in(ask(ann, "app", commit(["pages/[id].tsx"]))) == ["linux", "windows"]
    expect jobs_in(ask(ann, "app", commit(["src/a!b/x"]))) == ["linux", "windows"]
    expect jobs_in(ask(ann, "app", commit(["pages/home.tsx"]))) == ["linux"]
  })
}

test "a submodule's update only matches a pattern that its own path does" with scenarios {
  with_server(() => {
    (ann, _, runner) = account_with_app("ann")
    for (pattern, jobs) in [
      ("vendor/zlib/**", "linux windows"),
      ("vendor/zlib/src/**", "linux"),
      ("**/*.c", "linux"),
    ] {
      _ = ann.put("/matrices/app", windows_if([pattern]))
      expect jobs_in(ask(runner, "app", commit(["vendor/zlib"]))).join(" ") == jobs
    }
  })
}

test "an extended glob, a comma and a space are read literally" with scenarios {
  with_server(() => {
    (ann, _, runner) = account_with_app("ann")
    for (pattern, literal) in [
      ("**/*.@(c|h)", "a.@(c|h)"),
      ("*.c,*.h", "a.c,b.h"),
      ("*.c ", "a.c "),
    ] {
      expect ann.put("/matrices/app", windows_if([pattern])).status() == 200
      expect jobs_in(ask(runner, "app", commit(["a.c"]))) == ["linux"]
      expect jobs_in(ask(runner, "app", commit([literal]))) == ["linux", "windows"]
    }
  })
}
