// Signing up while JOIN_CODE is set, and what that setting may be.
import json
import tasks
import server/scenarios { Reply, anonymous, as_user, start, wait }
import ../main { with_server, with_settings }
import ./clients {
  ask, can_log_in, change_password, commit, jobs_in, log_in, new_runner, password_of, send_login,
  sign_up,
}
import ./samples { windows_if }

const right_code = "correct-horse-battery"

fn join_with(name: Str, code: Text?) -> Reply { send_login("/join", name, password_of(name), code) }

fn wrong_codes() -> List<Text?> {
  texts: List<Text> = [
    "",
    "correct-horse-batter",
    "correct-horse-battery2",
    "Correct-horse-battery",
    " {right_code}",
    "{right_code}\n",
    "{right_code}\0",
  ]

  var codes: List<Text?> = [none, "null", "true", "16", json.encode([right_code])]
  for text in texts { codes.push(json.quote(text)) }
  codes
}

test "while there's a join code, only those who send it get an account" with scenarios {
  with_server(() => {
    _ = sign_up("ann")
    start(["JOIN_CODE={right_code}"])
    refusal = join_with("bob", none)
    for code in wrong_codes() {
      for name in ["bob", "ann"] {
        refused = join_with(name, code)
        expect refused.status() == 403 and refused.body == refusal.body
      }
    }

    form = "name=bob&password=bob+password"
    expect anonymous().post("/join", form, :form).status() == 403
    expect log_in("ann").post("/join", form, :form).status() == 403
    expect not can_log_in("bob", "bob password")

    expect join_with("ann", json.quote(right_code)).status() == 409
    expect join_with("", json.quote(right_code)).status() == 400
    expect anonymous().post("/join", "\{\"code\":\"{right_code}\"").status() == 400
    joined = join_with("bob", json.quote(right_code))
    expect joined.status() == 200
    expect as_user("bob").with_login(joined).get("/matrices").status() == 200
    by_form = anonymous().post("/join", "name=cy&password=cy+password&code={right_code}", :form)
    expect by_form.status() == 200
  })
}

test "with no join code, sign-up is open and a code is ignored" with scenarios {
  with_server(
    () => for i, code in wrong_codes() { expect join_with("user{i}", code).status() == 200 }
  )
}

test "accounts, sessions and keys outlast a new join code, and the old code doesn't"
    with scenarios {
  with_server(() => {
    ann = sign_up("ann")
    _ = ann.put("/matrices/app", windows_if(["src/win/**", "**/*.c"]))
    (runner, _) = new_runner(ann, "runner")
    for code in [right_code, "another-long-join-code"] {
      start(["JOIN_CODE={code}"])
      expect can_log_in("ann", "ann password") and ann.get("/matrices/app").status() == 200
      expect jobs_in(ask(runner, "app", commit(["lib/a.c"]))) == ["linux", "windows"]
    }

    expect change_password(ann, "ann password", "a new password").status() == 200
    expect join_with("bob", json.quote(right_code)).status() == 403
    expect join_with("bob", `"another-long-join-code"`).status() == 200
  })
}

test "a stranger who joins at the same time as a colleague gets no account" with scenarios {
  with_settings(["JOIN_CODE={right_code}"], () => {
    codes: List<Text?> = [none, json.quote(right_code), `"wrong"`, json.quote(right_code)]
    statuses = simulate(only: [], () => tasks.map(codes, code => join_with("bob", code).status()))
    expect statuses is [403, 200, 403, 409] | [403, 409, 403, 200]
  })
}

test "the join code isn't in a reply, the log or the data" with scenarios {
  with_settings([], autostart: false, () => {
    since = scenarios.checkpoint()
    start(["JOIN_CODE={right_code}"])
    var replies = wrong_codes().map(code => join_with("bob", code))
    for name in ["robert", "robert", ""] { replies.push(join_with(name, json.quote(right_code))) }

    replies.push(anonymous().post("/join?code={right_code}", "name=cy&password=cy+password", :form))
    replies.push(
      anonymous()
        .with_header("idempotency-key", "first")
        .post("/join", "name=cy&password=cy+password&code={right_code}", :form)
    )

    wait(10s)
    scenarios.send_sigterm()
    expect not replies.any(reply => reply.contains(right_code))
    expect since.was_logged("POST /join") and since.places_reached(right_code) == []
    expect not since.output().contains(right_code)
    expect scenarios.count_writes_containing("robert") > 0
    expect scenarios.count_writes_containing(right_code) == 0
  })
}

// A scene can't set a variable to nothing, so src/join_code.tests and test/run.stet try an
// empty code.
test "the server won't start with a join code of under 16 bytes" with scenarios {
  with_settings(["JOIN_CODE=fifteen-bytes-x"], autostart: false, () => {
    ended = scenarios.run_command("")
    expect ended.exit_code == 2 and ended.stderr.contains("JOIN_CODE")
    expect not (ended.stdout + ended.stderr).contains("fifteen")
    expect scenarios.count_files_containing("") == 0
  })
}

test "a join code of 16 bytes is enough, even if it has fewer characters" with scenarios {
  code = each("sixteen-bytes-xx", "éééééééé", " spaces at ends ")
  with_settings(["JOIN_CODE={code}"], () => {
    expect join_with("bob", json.quote(code)).status() == 200
    expect scenarios.count_files_containing("") > 0
  })
}
