// Runners' keys: what one can do, and when it ends.
import server/cached
import server/scenarios { as_user, day, kill, start, wait }
import ../main { with_server }
import ./clients { ask, change_password, commit, jobs_in, log_in, new_runner, sign_up }
import ./samples { only, windows_if }
import ./slow_cache { SlowCache, ask_during }

test "a runner's key asks for its owner's jobs, and can do nothing else" with scenarios {
  with_server(() => {
    ann = sign_up("ann")
    _ = ann.put("/matrices/app", only("linux"))
    _ = sign_up("bo").put("/matrices/web", only("mac"))
    (runner, id) = new_runner(ann, "runner")
    expect jobs_in(ask(runner, "app", commit(["a"]))) == ["linux"]
    expect ask(runner, "web", commit(["a"])).status() == 404

    for refused in [
      runner.get("/matrices"),
      runner.get("/matrices/app"),
      runner.put("/matrices/app", only("mac")),
      runner.delete("/matrices/app"),
      runner.get("/keys"),
      runner.post("/keys", `{"label":"more","password":"ann password"}`),
      runner.delete("/keys/{id}"),
      runner.call("DELETE", "/me", `{"password":"ann password"}`),
    ] {
      expect refused.status() == 401
    }
  })
}

test "an old session needs the password to make a key" with scenarios {
  with_server(() => {
    ann = sign_up("ann")
    wait(day)
    expect ann.post("/keys", `{"label":"a"}`).status() == 403
    expect ann.post("/keys", `{"label":"a","password":"ann password"}`).status() == 201
  })
}

test "a key outlasts a session and a crash, until it's revoked or its owner leaves" with scenarios {
  with_server(() => {
    ann = sign_up("ann")
    _ = ann.put("/matrices/app", only("linux"))
    ((first, first_id), (second, _)) = (new_runner(ann, "first"), new_runner(ann, "second"))
    expect ann.post("/logout", "").status() == 204
    kill()
    start([])
    expect sign_up("bo").delete("/keys/{first_id}").status() == 404
    expect ask(first, "app", commit(["a"])).status() == 200

    // The answer is in the cache by now, which mustn't let a dead key have it.
    back = log_in("ann")
    expect back.delete("/keys/{first_id}").status() == 204
    expect ask(first, "app", commit(["a"])).status() == 401
      and ask(second, "app", commit(["a"])).status() == 200
    listed = back.get("/keys")
    expect listed.int_at("keys.size") == 1 and listed.text_at("keys.0.label") == "second"

    expect back.delete("/me").status() == 204
    expect ask(second, "app", commit(["a"])).status() == 401
  })
}

test "a key that's revoked or ended by a new password in mid-answer isn't told of a later edit"
    with scenarios, cached.Store = SlowCache {} {
  is_revoked = each(true, false)
  with_server(() => {
    ann = sign_up("ann")
    _ = ann.put("/matrices/app", windows_if(["src/win/**"]))
    (runner, id) = new_runner(ann, "runner")
    reply = ask_during(runner, () => {
      editor = if is_revoked {
        expect ann.delete("/keys/{id}").status() == 204
        ann
      } else {
        as_user("ann").with_login(change_password(ann, "ann password", "a new password"))
      }

      expect editor.put("/matrices/app", only("unannounced")).status() == 200
    })

    expect reply.status() == 401 and not reply.contains("unannounced")
  })
}
