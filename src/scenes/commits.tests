// Asking for a commit's jobs, and the questions that are refused.
import server/scenarios { anonymous }
import ../main { with_server }
import ./clients { account_with_app, ask, commit, jobs_in, sign_up }
import ./samples { example, excluding, windows_if }

test "a commit gets the jobs that its paths select, in the matrix's order" with scenarios {
  with_server(() => {
    ann = sign_up("ann")
    revision = ann.put("/matrices/app", example).text_at("revision")
    docs = ask(ann, "app", commit(["docs/index.md"]))
    expect docs.json_at("jobs") == `[{"platform":"linux","compiler":"new"}]`
    expect docs.text_at("revision") == revision
    expect jobs_in(ask(ann, "app", commit([]))) == ["linux new"]
    expect jobs_in(ask(ann, "app", commit(["src/unix/a.c"]))) == ["linux new", "linux old"]
    expect jobs_in(ask(ann, "app", commit(["src/win/a.c", "src/shared/b.c", "src/win/a.c"])))
      == ["windows new", "windows old", "linux new", "linux old"]
  })
}

test "an excluded combination isn't run, and a mistyped exclusion is refused" with scenarios {
  with_server(() => {
    ann = sign_up("ann")
    _ = ann.put("/matrices/app", excluding(`[{"compiler":"old","platform":"windows"}]`))
    for (exclusions, field) in [
      (`[{"compiler":"old"},{"platform":"window"}]`, "exclusions[1].platform"),
      (`[{"os":"windows"}]`, "exclusions[0].os"),
      (`[{"platform":"old"}]`, "exclusions[0].platform"),
      (`[{"platform":""}]`, "exclusions[0].platform"),
      (`[{}]`, "exclusions[0]"),
    ] {
      refused = ann.put("/matrices/app", excluding(exclusions))
      expect refused.status() == 400 and refused.text_at("field") == field
    }

    twice = excluding(`[{"platform":"windows","platform":"linux"}]`)
    expect ann.put("/matrices/app", twice).status() == 400
    expect ann.put("/matrices/app", excluding(`[{"":"linux"}]`)).status() == 400
    expect jobs_in(ask(ann, "app", commit(["src/win/a.c"])))
      == ["windows new", "linux new", "linux old"]
  })
}

test "a bad question is refused, and not answered with too few jobs" with scenarios {
  with_server(() => {
    ann = sign_up("ann")
    _ = ann.put("/matrices/app", example)
    refused = ask(ann, "app", commit(["README.md", "./src/win/a.c"]))
    expect refused.status() == 400 and refused.text_at("field") == "paths[1]"
    for body in ["\{}", `{"paths":null}`, `{"path":["src/win/a.c"]}`] {
      expect ask(ann, "app", body).status() == 400
    }

    expect ask(ann, "other", commit([])).status() == 404
    expect ask(sign_up("bo"), "app", commit([])).status() == 404
    expect ask(anonymous(), "app", commit([])).status() == 401
  })
}

test "a commit with a mangled path is refused, and the reply names the first" with scenarios {
  with_server(() => {
    ann = sign_up("ann")
    _ = ann.put("/matrices/app", windows_if(["src/win/**", "**/*.c"]))

    // Git's escapes make the second of these longer than a path may be.
    for quoted in [`"src/win/caf\303\251.c"`, "\"{`\303\251`.repeat(600)}\""] {
      refused = ask(ann, "app", commit(["README.md", quoted, `"b"`]))
      expect refused.status() == 400 and refused.text_at("field") == "paths[1]"
      expect refused.text_at("message").contains("-z") and not refused.contains("linux")
    }

    for path in ["lib/a.c\r", "lib/a.c\nREADME.md", "lib/a.c\0README.md"] {
      alone = ask(ann, "app", commit([path]))
      expect alone.status() == 400 and alone.text_at("field") == "paths[0]"

      // The place is the one that it was sent in, before the paths are sorted and repeats dropped.
      expect ask(ann, "app", commit(["z", "z", path, `"b"`])).text_at("field") == "paths[2]"
    }
  })
}

test "other odd characters are ordinary in a path" with scenarios {
  with_server(() => {
    ann = sign_up("ann")
    _ = ann.put("/matrices/app", windows_if(["src/win/**", "**/*.c"]))
    for path in ["src/win/café.c", `lib/a\b.c`, "lib/a\tb.c", `lib/"a".c`, `!{x}/[y]?.c`] {
      expect jobs_in(ask(ann, "app", commit([path]))) == ["linux", "windows"]
    }
  })
}

test "a commit has at most 8 MiB of JSON" with scenarios {
  set_time_limit(120s)
  body = commit(["src/win/a.c"])
  with_server(() => {
    (_, _, runner) = account_with_app("ann")
    expect jobs_in(ask(runner, "app", body.pad_end(8_388_608))) == ["linux", "windows"]
    expect ask(runner, "app", body.pad_end(8_388_609)).status() == 413
  })
}

test "a path has to be UTF-8" with scenarios {
  with_server(() => {
    (_, _, runner) = account_with_app("ann")
    client = runner.with_header("content-type", "application/json")
    for (byte, status) in [(u8('a'), 200), (0xFF, 400)] {
      body = concat([`{"paths":["src/win/`, [byte], `.c"]}`])
      expect client.call_with_bytes("POST", "/matrices/app/jobs", body).status() == status
    }
  })
}
