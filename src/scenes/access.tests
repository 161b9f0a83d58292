// What holds for every route. These tests find the routes by themselves, so they cover new ones.
import tasks
import server/access_test { Customer }
import server/request_search
import server/scenarios { anonymous, as_user, wait }
import server/two_worlds
import ../main { with_server }
import ./clients {
  ask, change_password, commit, full_run, log_in, new_runner, password_of, sign_up,
}
import ./samples { example, only }

// It has every kind of field. The tests recognize a leak by the customer's name.
const customers_matrix = `
  {"exclusions": [{"platform": "CUSTOMER-os", "compiler": "old"}, {"platform": "windows"}],
   "groups": [
    {"name": "CUSTOMER-os-all", "filter": ["**"], "ignore": ["docs/**"]},
    {"name": "CUSTOMER-os-code", "groups": ["CUSTOMER-os-all"]}],
   "axes": [
    {"name": "platform", "values": [
     {"name": "windows", "filter": ["src/win/**", "src/shared/**"]},
     {"name": "CUSTOMER-os"}]},
    {"name": "compiler", "values": [
     {"name": "new"},
     {"name": "old", "filter": ["src/**"], "groups": ["CUSTOMER-os-code"], "ignore": ["**/*.md"]}]}]}
  `

// Creates one customer. The tests that use it find each route by themselves.
fn set_up_customer(name: Str) -> Customer {
  // The access tests copy this request. It keeps the password, so that the copies work too.
  changed = change_password(sign_up(name), password_of(name), password_of(name))
  (owner, spare) = (as_user(name).with_login(changed), log_in(name))
  matrix = customers_matrix.replace("CUSTOMER", name)
  expect owner.put("/matrices/{name}-app", matrix).status() == 201
  ((runner, _), (retired, retired_id)) =
    (new_runner(owner, "{name}-ci"), new_runner(owner, "{name}-old"))
  expect ask(runner, "{name}-app", commit(["src/{name}.c"])).status() == 200
  for body in [full_run, `{"all":false,"paths":["a"]}`] {
    expect ask(runner, "{name}-app", body).status() == 200
  }

  Customer {
    people: [owner, runner],
    refused: [(runner, "/* except /matrices/:name/jobs /join /login /healthz")],
    leavers: [
      (spare, spare.new_request("POST", "/logout", "")),
      (retired, owner.new_request("DELETE", "/keys/{retired_id}", "")),
    ],
  }
}

test "each route keeps customers apart" with scenarios {
  set_time_limit(5m)
  access_test.run(with_server, set_up_customer)
}

// This sends thousands of generated requests, and fails if one breaks a rule in state.stet, causes
// a panic or gets a 500.
test "no sequence of requests breaks a rule" (seed: request_search.Seed) with scenarios {
  saves_nothing = "POST /matrices/:name/jobs"
  request_search.run(with_server, seed, set_up_customer, except: [saves_nothing])
}

// This runs in two worlds, and Ann stores her matrix in only one. Then Bo and a guest try every
// route, and the test fails if they're sent anything different.
test "nobody else can tell that Ann has a matrix" with scenarios {
  two_worlds.run(with_server, worlds => {
    (ann, bo) = (set_up_customer("ann").people[0], set_up_customer("bo").people[0])
    _ = worlds.secretly(
      owner: ann,
      outsiders: [bo, anonymous()],
      () => ann.put("/matrices/secret", only("plan9")),
    )
  })
}

// A cache that was keyed by a matrix's contents would give the right jobs, and tell Bo by x-cache.
test "nobody else can tell what Ann has stored or asked by asking for jobs" with scenarios {
  two_worlds.run(with_server, worlds => {
    (ann, bo) = (sign_up("ann"), sign_up("bo"))
    (runner, _) = new_runner(bo, "runner")
    _ = bo.put("/matrices/app", example)
    _ = worlds.secretly(owner: ann, outsiders: [bo, runner], () => {
      for name in ["app", "secret"] { _ = ann.put("/matrices/{name}", example) }
      ask(ann, "app", commit(["src/win/a.c"]))
    })

    expect ask(runner, "app", commit(["src/win/a.c"])).header("x-cache") == "miss"
    expect ask(runner, "secret", commit(["src/win/a.c"])).status() == 404
  })
}

type Loss = log_out | revoke_key | delete_account | session_by_password | key_by_password

// Returns a body that the route accepts.
fn body_for(route: Str) -> Text {
  match route {
    "POST /matrices/:name/jobs" => `{"paths":["a"]}`
    "PUT /matrices/:name" => only("mac")
    "POST /keys" => `{"label":"more"}`
    "POST /password" => `{"password":"ann password","new_password":"the intruder's"}`
    else => "\{ }"
  }
}

// A caller signs in with a request's headers, and can then take their time over its body, even a
// GET's. The library only signs them in again if that takes over 3 s, so these are quicker. A
// refusal mustn't say which names are in use either.
test "a caller who loses access while sending a request gets 401 from every route" with scenarios {
  loss = each(Loss.all)
  with_server(() => {
    ann = sign_up("ann")
    _ = ann.put("/matrices/app", only("linux"))
    (runner, id) = new_runner(ann, "runner")
    leaver = if loss is :revoke_key | :key_by_password { runner } else { log_in("ann") }

    var calls = List<scenarios.Call>()
    for (method, pattern) in scenarios.served_routes() {
      if pattern is "/join" | "/login" | "/healthz" { continue }
      for path in scenarios.fill_in_path(pattern, ["app", "unused"]) {
        body = body_for("{method} {pattern}")
        calls.push(leaver.with_slow_body(2s).new_request(method, path, body))
      }
    }

    (replies, _) = tasks.all(
      () => tasks.map(calls, call => call.send()),
      () => {
        wait(1s)
        ended = match loss {
          :log_out => leaver.post("/logout", "")
          :revoke_key => ann.delete("/keys/{id}")
          :delete_account => ann.delete("/me")
          :session_by_password | :key_by_password =>
            change_password(ann, "ann password", "a new one")
        }

        expect ended.status()
          == if loss is :session_by_password | :key_by_password { 200 } else { 204 }
      },
    )

    var served = List<Text>()
    for i, reply in replies {
      if reply.status() != 401 {
        served.push("{calls[i].method} {calls[i].path}: {reply.status()}")
      }
    }

    expect served == []
  })
}
