// The callers that scenes share, and the requests that they send.
import json
import server/scenarios { Reply, TestClient, anonymous, as_user }
import ./samples { windows_if }

// Sends a name and a password to /join or /login. `code` is the JSON of a join code, so that a test
// can send one that isn't text.
pub fn send_login(path: Str, name: Str, password: Str, code: Text? = none) -> Reply {
  var body = json.object().put("name", name).put("password", password)
  if code is some(value) { body = body.raw("code", value) }
  anonymous().post(path, body.finish())
}

pub fn password_of(name: Str) -> Text { "{name} password" }

pub fn sign_up(name: Str) -> TestClient {
  as_user(name).with_login(send_login("/join", name, password_of(name)))
}

pub fn log_in(name: Str) -> TestClient {
  as_user(name).with_login(send_login("/login", name, password_of(name)))
}

pub fn can_log_in(name: Str, password: Str) -> Bool {
  send_login("/login", name, password).status() == 200
}

pub fn change_password(client: TestClient, password: Str, new_password: Str) -> Reply {
  body = json.object().put("password", password).put("new_password", new_password).finish()
  client.post("/password", body)
}

// Returns a runner that has a new key of `owner`'s, and the key's id.
pub fn new_runner(owner: TestClient, label: Str) -> (TestClient, Text) {
  created = owner.post("/keys", json.object().put("label", label).finish())
  expect created.status() == 201
  runner = as_user(label).with_header("authorization", "Bearer {created.text_at("key")}")
  (runner, created.text_at("id"))
}

// Returns a new account that has saved the matrix "app", that matrix's revision, and a runner.
pub fn account_with_app(name: Str) -> (TestClient, Text, TestClient) {
  owner = sign_up(name)
  revision = owner.put("/matrices/app", windows_if(["src/win/**"])).text_at("revision")
  (owner, revision, new_runner(owner, "{name}-ci").0)
}

// Asks for a matrix's jobs. `body` is usually a `commit` or a `full_run`.
pub fn ask(client: TestClient, matrix: Str, body: Str) -> Reply {
  client.post("/matrices/{matrix}/jobs", body)
}

pub fn commit(changed: List<Text>) -> Text { json.object().put("paths", changed).finish() }

pub const full_run = `{"all":true}`

// Returns an answer's jobs, each as its values with spaces between them.
pub fn jobs_in(reply: Reply) -> List<Text> {
  json.decode<List<Map<Text, Text>>>(reply.json_at("jobs")).map(job => job.values().join(" "))
}
