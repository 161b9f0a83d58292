// Signing up, logging in, deleting an account and changing a password.
import tasks
import server/scenarios { Reply, TestClient, anonymous, as_user, day, kill, start, wait }
import ../main { with_server }
import ./clients {
  account_with_app, ask, can_log_in, change_password, commit, jobs_in, log_in, new_runner,
  send_login, sign_up,
}
import ./samples { only }

test "a name and a password may be sent as a form" with scenarios {
  with_server(
    () => for path in ["/join", "/login"] {
      reply = anonymous().post(path, "name=ann&password=ann+password", :form)
      expect as_user("ann").with_login(reply).get("/matrices").status() == 200
      expect can_log_in("ann", "ann password")
    }
  )
}

test "an old session needs the password to delete the account" with scenarios {
  with_server(() => {
    ann = sign_up("ann")
    wait(day)
    expect ann.delete("/me").status() == 403
    expect ann.call("DELETE", "/me", `{"password":"ann password"}`).status() == 204
  })
}

test "a new password ends the old one and every session and key, and keeps the matrices"
    with scenarios {
  with_server(() => {
    ((ann, revision, runner), (bob, _, bobs_runner)) =
      (account_with_app("ann"), account_with_app("bob"))
    second = log_in("ann")
    expect ask(runner, "app", commit(["a"])).status() == 200
    changed = change_password(ann, "ann password", "a new password")
    expect changed.status() == 200
    renewed = as_user("ann").with_login(changed)

    for _ in 0..2 {
      for refused in [
        ann.get("/matrices/app"),
        second.get("/matrices/app"),
        ask(runner, "app", commit(["a"])),
        send_login("/login", "ann", "ann password"),
      ] {
        expect refused.status() == 401
      }

      expect renewed.get("/matrices/app").text_at("revision") == revision
      expect renewed.get("/keys").int_at("keys.size") == 0
      back = as_user("ann").with_login(send_login("/login", "ann", "a new password"))
      (replacement, id) = new_runner(back, "replacement")
      expect jobs_in(ask(replacement, "app", commit(["a"]))) == ["linux"]
      expect back.delete("/keys/{id}").status() == 204
      expect bob.get("/matrices/app").status() == 200
      expect ask(bobs_runner, "app", commit(["a"])).status() == 200
      kill()
      start([])
    }
  })
}

test "a new password that's the same as the current one still ends every session and key"
    with scenarios {
  with_server(() => {
    (ann, _, runner) = account_with_app("ann")
    changed = change_password(ann, "ann password", "ann password")
    expect changed.status() == 200
    expect as_user("ann").with_login(changed).get("/matrices/app").status() == 200
    expect ann.get("/matrices/app").status() == 401
    expect ask(runner, "app", commit(["a"])).status() == 401
    expect can_log_in("ann", "ann password")
  })
}

test "a change of password that's refused changes nothing" with scenarios {
  with_server(() => {
    (ann, _, runner) = account_with_app("ann")
    expect change_password(ann, "wrong password", "a new password").status() == 403
    for body in [
      `{"new_password":"a new password"}`,
      `{"password":null,"new_password":"a new password"}`,
      `{"password":"ann password"}`,
      `{"password":"ann password","new_password":"short"}`,
    ] {
      expect ann.post("/password", body).status() == 400
    }

    for stranger in [runner, anonymous()] {
      expect change_password(stranger, "ann password", "a new password").status() == 401
    }

    expect can_log_in("ann", "ann password")
      and send_login("/login", "ann", "a new password").status() == 401
    expect ann.get("/matrices/app").status() == 200
      and ask(runner, "app", commit(["a"])).status() == 200
  })
}

test "ten wrong passwords hold up a change of password, and end no session or key" with scenarios {
  with_server(() => {
    (ann, _, runner) = account_with_app("ann")
    for _ in 0..10 {
      expect change_password(ann, "wrong password", "a new password").status() == 403
    }

    held_up = change_password(ann, "ann password", "a new password")
    expect held_up.status() == 429 and held_up.header("retry-after").to_int() is some(1..=30)
    expect ann.get("/matrices/app").status() == 200
    expect ask(runner, "app", commit(["a"])).status() == 200
  })
}

test "whatever fails, just one password works, and an acknowledged change is kept" with scenarios {
  with_server(() => {
    (ann, _, runner) = account_with_app("ann")
    reply = simulate(() => change_password(ann, "ann password", "a new password"))
    is_changed = can_log_in("ann", "a new password")
    expect is_changed or reply.end is not :status(200)
    expect can_log_in("ann", "ann password") != is_changed
    for client in [ann, runner] {
      expect ask(client, "app", commit(["a"])).status() == if is_changed { 401 } else { 200 }
    }
  })
}

test "a new password is refused just when sign-up would refuse it" with scenarios {
  names: List<Text> = ["Straße-İstanbul", "Éléonore-οδός", "office-user"]
  passwords: List<Text> = [
    "seven-7",
    "eight-88",
    "iloveyou",
    "a NUL\0in it",
    "x".repeat(4_096),
    "x".repeat(4_097),
    "STRASSE-ISTANBUL",
    "ſtraẞe-ıstanbul",
    "e\u{301}le\u{301}onore-ΟΔΌΣ",
    "eleonore-οδός",
    "office-user",
    "\u{a0}Office-User\n",
    "office-user\0",
    "office-user!",
    "oﬃce-user",
  ]

  (name, password) = (each(names), each(passwords))
  with_server(() => {
    joined = send_login("/join", name, password)
    if joined.status() == 200 { _ = as_user("first").with_login(joined).delete("/me") }
    member = as_user("second").with_login(send_login("/join", name, "a first password"))
    expect change_password(member, "a first password", password).status() == joined.status()
    expect member.get("/matrices").status() == if joined.status() == 200 { 401 } else { 200 }
    works = if joined.status() == 200 { password } else { "a first password" }
    expect can_log_in(name, works)
  })
}

// Each of these would let an intruder keep their access, or undo Ann's next edit.
type Intrusion = log_in | make_key | change_password | save | delete
type Intrusions = List<Intrusion> where 1 <= it.size <= 3

fn Intrusion.send(self, intruder: TestClient) -> Reply {
  match self {
    :log_in => send_login("/login", "ann", "ann password")
    :make_key => intruder.post("/keys", `{"label":"kept","password":"ann password"}`)
    :change_password => change_password(intruder, "ann password", "the intruder's")
    :save => intruder.put("/matrices/app", only("planted"))
    :delete => intruder.delete("/matrices/app")
  }
}

test "whatever an intruder sends while a password is changed, they keep no access" (
  intrusions: Intrusions,
) with scenarios {
  with_server(() => {
    (ann, _, _) = account_with_app("ann")
    intruder = log_in("ann")
    (changed, replies) = simulate(
      only: [],
      () => tasks.all(
        () => {
          reply = change_password(ann, "ann password", "a new password")
          if reply.status() == 200 {
            _ = as_user("ann").with_login(reply).put("/matrices/app", only("unannounced"))
          }

          reply
        },
        () => tasks.map(intrusions, intrusion => intrusion.send(intruder)),
      ),
    )

    // The intruder may change it first, but then Ann isn't told that she has.
    was_beaten = any i, reply in replies {
      intrusions[i] is :change_password and reply.status() == 200
    }

    expect (changed.status() == 200) != was_beaten
    if was_beaten { return }

    for i, reply in replies {
      if reply.status() is not 200 | 201 or intrusions[i] is :save { continue }
      token = reply.text_at(if intrusions[i] is :make_key { "key" } else { "token" })
      holder = as_user("intruder").with_header("authorization", "Bearer {token}")
      expect ask(holder, "app", commit(["a"])).status() == 401
    }

    for password in ["ann password", "the intruder's"] {
      expect send_login("/login", "ann", password).status() == 401
    }

    renewed = as_user("ann").with_login(changed)
    expect renewed.get("/keys").int_at("keys.size") == 0
    expect jobs_in(ask(renewed, "app", commit(["a"]))) == ["unannounced"]
  })
}
