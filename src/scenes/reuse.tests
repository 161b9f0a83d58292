// When an answer is reused, and that none outlives an edit.
import tasks
import server/cached
import server/scenarios { TestClient, day, kill, start, wait }
import ../main { with_server }
import ./clients { ask, commit, full_run, jobs_in, new_runner, sign_up }
import ./samples { example, excluding, only }
import ./slow_cache { SlowCache, ask_during }

test "an answer is reused for the same set of paths, until its matrix is edited" with scenarios {
  with_server(() => {
    ann = sign_up("ann")
    _ = ann.put("/matrices/app", example)
    first = ask(ann, "app", commit(["src/win/a.c", "README.md"]))
    expect first.header("x-cache") == "miss"

    wait(day)
    _ = ann.put("/matrices/other", only("mac"))
    again = ask(ann, "app", commit(["README.md", "src/win/a.c", "README.md"]))
    expect again.header("x-cache") == "hit" and again.body == first.body
    expect jobs_in(ask(ann, "app", commit(["README.md"]))) == ["linux new"]

    _ = ann.put("/matrices/app", excluding(`[{"platform":"windows"}]`))
    edited = ask(ann, "app", commit(["src/win/a.c", "README.md"]))
    expect edited.header("x-cache") == "miss" and jobs_in(edited) == ["linux new", "linux old"]
  })
}

test "commits that differ in just one of many paths don't share an answer" with scenarios {
  // The path that differs sorts first, in the middle or last.
  (early, late) = each((0, 600), (300, 300), (600, 0))
  others = List.filled_by(early, i => "docs/{i}.md") + List.filled_by(late, i => "web/{i}.js")
  with_server(() => {
    ann = sign_up("ann")
    _ = ann.put("/matrices/app", example)
    for outcome in ["miss", "hit"] {
      for (changed, jobs) in [
        (others, 1),
        (others + ["src/wim/a.c"], 2),
        (others + ["src/win/a.c"], 4),
      ] {
        reply = ask(ann, "app", commit(changed))
        expect reply.header("x-cache") == outcome and reply.int_at("jobs.size") == jobs
      }
    }
  })
}

test "commits whose paths look alike don't share an answer" with scenarios {
  folder = "d".repeat(4_000)
  needed: List<Text> = ["{folder}/a.c", "z"]
  lookalikes: List<List<Text>> = [
    ["{folder}/a.h", "z"],
    ["{folder}/a.C", "z"],
    ["{folder}/a.c ", "z"],
    ["{folder}/a.", "cz"],
    [needed.join(",")],
    [needed.join(`","`)],
  ]

  with_server(() => {
    ann = sign_up("ann")
    _ = ann.put("/matrices/app", only("linux").replace(`"linux"`, `"linux","filter":["*/a.c"]`))
    expect jobs_in(ask(ann, "app", commit(needed))) == ["linux"]
    for changed in lookalikes { expect jobs_in(ask(ann, "app", commit(changed))).is_empty() }
    expect ask(ann, "app", commit([needed.join("\n")])).status() == 400
  })
}

test "an answer isn't reused for another matrix, even one with the same name" with scenarios {
  with_server(() => {
    (ann, bo) = (sign_up("ann"), sign_up("bo"))
    _ = ann.put("/matrices/app", only("linux"))
    _ = bo.put("/matrices/app", only("mac"))
    expect jobs_in(ask(ann, "app", commit(["a"]))) == ["linux"]
    expect jobs_in(ask(bo, "app", commit(["a"]))) == ["mac"]

    _ = ann.delete("/matrices/app")
    expect ask(ann, "app", commit(["a"])).status() == 404
    _ = ann.put("/matrices/app", only("bsd"))
    expect jobs_in(ask(ann, "app", commit(["a"]))) == ["bsd"]
  })
}

test "runners that ask during an edit don't leave an old answer behind" with scenarios {
  with_server(() => {
    ann = sign_up("ann")
    old_revision = ann.put("/matrices/app", only("linux")).text_at("revision")
    replies = simulate(only: [], () => tasks.map_index(4, i => {
      if i == 0 { _ = ann.put("/matrices/app", only("mac")) }
      ask(ann, "app", commit(["a"]))
    }))

    expect jobs_in(replies[0]) == ["mac"] and jobs_in(ask(ann, "app", commit(["a"]))) == ["mac"]
    for reply in replies {
      expect jobs_in(reply)
        == [if reply.text_at("revision") == old_revision { "linux" } else { "mac" }]
    }
  })
}

test "an answer that an edit overtakes is worked out again, even one from the cache"
    with scenarios, cached.Store = SlowCache {} {
  (is_cached, is_deleted_first) = (each(false, true), each(false, true))
  with_server(() => {
    ann = sign_up("ann")
    _ = ann.put("/matrices/app", only("linux"))
    if is_cached {
      _ = ask(ann, "app", commit(["a"]))
      expect ask(ann, "app", commit(["a"])).header("x-cache") == "hit"
    }

    reply = ask_during(ann, () => {
      if is_deleted_first { _ = ann.delete("/matrices/app") }
      _ = ann.put("/matrices/app", only("mac"))
    })

    expect jobs_in(reply) == ["mac"]
    expect reply.text_at("revision") == ann.get("/matrices/app").text_at("revision")
  })
}

test "an answer isn't sent if its matrix is deleted meanwhile"
    with scenarios, cached.Store = SlowCache {} {
  with_server(() => {
    ann = sign_up("ann")
    _ = ann.put("/matrices/app", only("linux"))
    expect ask_during(ann, () => _ = ann.delete("/matrices/app")).status() == 404
  })
}

test "a runner is told to retry once five answers in a row are overtaken"
    with scenarios, cached.Store = SlowCache {} {
  edits = each(4, 5)
  with_server(() => {
    ann = sign_up("ann")
    _ = ann.put("/matrices/app", only("linux"))
    reply = ask_during(
      ann,
      () => for number in 1..=edits {
        _ = ann.put("/matrices/app", only("os{number}"))
        wait(2s)
      },
    )

    if edits == 4 {
      expect jobs_in(reply) == ["os4"]
    } else {
      expect reply.status() == 503 and reply.header("retry-after") == "1"
    }
  })
}

type Member = ann | bo
type Repo = app | web
type Folder = docs | src | tests

// A stored matrix has a value for each folder, filtered by it, and excludes one of them.
type Action = store(Member, Repo, Folder) | delete(Member, Repo) | crash
type Actions = List<Action> where it.size <= 6

fn without_folder(excluded: Folder) -> Text {
  value = `{"name":"DIR","filter":["DIR/**"]}`
  `{"axes":[{"name":"part","values":[VALUES]}],"exclusions":[{"part":"EXCLUDED"}]}`
    .replace("VALUES", Folder.all.map(folder => value.replace("DIR", folder.name)).join(","))
    .replace("EXCLUDED", excluded.name)
}

// The runner asks about a few commits at once, one of them twice, so that they meet in the cache.
// Then it asks for a full run.
fn expect_answers(runner: TestClient, repo: Repo, excluded: Folder?) {
  commits: List<List<Folder>> = [[:docs, :src], [:src, :docs], [:docs, :src, :tests]]
  replies =
    tasks.map(commits, dirs => ask(runner, repo.name, commit(dirs.map(dir => "{dir.name}/a"))))
  for i, reply in replies {
    if excluded is none {
      expect reply.status() == 404
    } else {
      needed = Folder.all.filter(folder => commits[i].has(folder) and folder != excluded)
      expect jobs_in(reply) == needed.map(folder => copy folder.name)
    }
  }

  full = ask(runner, repo.name, full_run)
  if excluded is none {
    expect full.status() == 404
  } else {
    expect jobs_in(full) == Folder.all.filter(dir => dir != excluded).map(dir => copy dir.name)
  }
}

test "after any edits, the answers are those of a plain version with no cache" (actions: Actions)
    with scenarios {
  set_time_limit(120s)
  with_server(() => {
    owners = Member.all.map(member => sign_up(member.name))
    runners = Member.all.map(member => new_runner(owners[Int(member)], "{member.name}-ci").0)
    var model = Map<(Member, Repo), Folder>()
    for action in actions {
      match action {
        :store(member, repo, excluded) => {
          reply = owners[Int(member)].put("/matrices/{repo.name}", without_folder(excluded))
          expect reply.status()
            == if model.put((member, repo), excluded) is none { 201 } else { 200 }
        }
        :delete(member, repo) => {
          reply = owners[Int(member)].delete("/matrices/{repo.name}")
          expect reply.status() == if model.swap_remove((member, repo)) is none { 404 } else { 204 }
        }
        :crash => {
          kill()
          start([])
        }
      }

      for member in Member.all {
        for repo in Repo.all {
          expect_answers(runners[Int(member)], repo, model.get((member, repo)))
        }
      }
    }
  })
}
