// Saving, listing and deleting matrices.
import tasks
import server/scenarios { kill, move_clock, start }
import ../main { with_server }
import ./clients { account_with_app, ask, commit, jobs_in, sign_up }
import ./samples { excluding, only, windows_if }

test "a matrix survives a crash, and each save gives it a new revision" with scenarios {
  with_server(() => {
    ann = sign_up("ann")
    created = ann.put("/matrices/app", only("linux"))
    expect created.status() == 201

    kill()
    start([])
    shown = ann.get("/matrices/app")
    expect shown.json_at("matrix.axes.0.values") == `[{"name":"linux"}]`
    expect shown.text_at("revision") == created.text_at("revision")

    replaced = ann.put("/matrices/app", only("linux"))
    expect replaced.status() == 200
    expect replaced.text_at("revision") != created.text_at("revision")
  })
}

test "a revision is never used twice, even after a restart with the clock set back" with scenarios {
  with_server(() => {
    (ann, bo) = (sign_up("ann"), sign_up("bo"))
    var revisions = Set<Text>()
    for _ in 0..3 {
      for (owner, name) in [(ann, "app"), (ann, "web"), (bo, "app")] {
        revisions.add(owner.put("/matrices/{name}", only("linux")).text_at("revision"))
      }

      expect ann.delete("/matrices/app").status() == 204
      kill()
      move_clock(-1s)
      start([])
    }

    expect revisions.size == 9
  })
}

test "when two requests save a new name, only one creates it" with scenarios {
  with_server(() => {
    ann = sign_up("ann")
    statuses = simulate(only: [], () => {
      tasks.map_index(2, i => ann.put("/matrices/app", only("os{i}")).status())
    })

    expect statuses.sorted() == [200, 201]
  })
}

test "matrices are listed by name, and a deleted one is gone" with scenarios {
  with_server(() => {
    ann = sign_up("ann")
    for name in ["web", "old", "app"] { _ = ann.put("/matrices/{name}", only("linux")) }
    statuses =
      simulate(only: [], () => tasks.map_index(2, _ => ann.delete("/matrices/old").status()))
    expect statuses.sorted() == [204, 404]
    expect ann.get("/matrices/old").status() == 404

    listed = ann.get("/matrices")
    expect listed.int_at("matrices.size") == 2
    expect listed.text_at("matrices.0.name") == "app" and listed.text_at("matrices.1.name") == "web"
  })
}

test "whatever fails, an acknowledged matrix is kept" with scenarios {
  with_server(() => {
    ann = sign_up("ann")
    replies = simulate(() => tasks.map_index(2, i => ann.put("/matrices/m{i}", only("linux"))))
    for i, reply in replies {
      if reply.end is :status(201) {
        expect ann.get("/matrices/m{i}").text_at("revision") == reply.text_at("revision")
      }
    }
  })
}

test "a bad matrix is refused, with the field that's wrong" with scenarios {
  with_server(() => {
    refused = sign_up("ann").put("/matrices/app", only(""))
    expect refused.status() == 400
    expect refused.text_at("field") == "axes[0].values[0].name"
    expect refused.contains("must be 1 to 100 bytes")
  })
}

test "a null counts as left out in each of a matrix's optional fields, and nowhere else"
    with scenarios {
  plain = windows_if(["src/win/**"])
  with_server(() => {
    (ann, _, runner) = account_with_app("ann")
    shown = ann.get("/matrices/app").json_at("matrix")
    expect shown.ends_with(`"exclusions":[]}`)
    for matrix in [
      plain.replace(`"axes"`, `"exclusions":null,"axes"`),
      plain.replace(`"axes"`, `"groups":null,"axes"`),
      plain.replace(`"linux"`, `"linux","filter":null,"groups":null,"ignore":null`),
    ] {
      expect ann.put("/matrices/app", matrix).status() == 200
      expect ann.get("/matrices/app").json_at("matrix") == shown
      expect jobs_in(ask(runner, "app", commit(["src/win/a.c"]))) == ["linux", "windows"]
    }

    for (matrix, field) in [
      (excluding("[null]"), "exclusions[0]"),
      (excluding(`[{"platform":null}]`), "exclusions[0].platform"),
      (`{"axes":null}`, "axes"),
      (`{"axes":[{"name":"os","values":null}]}`, "axes[0].values"),
    ] {
      refused = ann.put("/matrices/app", matrix)
      expect refused.status() == 400 and refused.text_at("field") == field
    }
  })
}

test "a matrix's name has at most 100 bytes, and no slash" with scenarios {
  with_server(() => {
    (ann, _, _) = account_with_app("ann")
    for (letter, most) in [("a", 100), ("é".percent_encode(), 50)] {
      expect ann.put("/matrices/{letter.repeat(most)}", only("linux")).status() == 201
      refused = ann.put("/matrices/{letter.repeat(most + 1)}", only("linux"))
      expect refused.status() == 404 and refused.text_at("field") == "name"
    }

    expect ann.put("/matrices/org%2Frepo", only("linux")).status() == 400
    expect ann.get("/matrices").int_at("matrices.size") == 3
  })
}

test "a matrix has at most 256 KiB of JSON" with scenarios {
  matrix = windows_if(["src/win/**"])
  with_server(() => {
    (ann, revision, _) = account_with_app("ann")
    expect ann.put("/matrices/app", matrix.pad_end(262_145)).status() == 413
    expect ann.get("/matrices/app").text_at("revision") == revision
    expect ann.put("/matrices/app", matrix.pad_end(262_144)).status() == 200
  })
}

test "an account with 500 matrices can still edit them, but has to delete one to add another"
    with scenarios {
  set_time_limit(120s)
  with_server(() => {
    (ann, _, _) = account_with_app("ann")
    for number in 0..499 {
      expect ann.put("/matrices/m{number}", only("linux")).status() == 201
    }

    expect ann.put("/matrices/new", only("linux")).status() == 409
    expect ann.put("/matrices/app", only("linux")).status() == 200
    expect ann.delete("/matrices/m0").status() == 204
    expect ann.put("/matrices/new", only("linux")).status() == 201
  })
}
