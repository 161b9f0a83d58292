// The routes by which a build engineer gives each CI runner a key. A key acts as that engineer, but
// only on the route that asks for keys, which is in jobs.stet.
import json { Json }
import server/account
import server/api_keys
import server/http { Request, Response, SignedIn, Stream }
import server/members
import server/verbs { Verbs }
import ./access
import ./state { database }

pub fn add_routes(edit router: http.Router<Text>) {
  router.stream("GET /keys", list)
  router.write("DELETE /keys/:id", revoke)
  router.with(members.slow, group => group.write("POST /keys", create))  // It may hash a password.
}

data Listing is Json { keys: List<api_keys.Key> }

fn list(caller: SignedIn<Text>, edit out: Stream) {
  keys = api_keys.list(database.members(), :member(caller.id))
  access.confirm_caller(out)
  out.send(http.json_of(200, Listing { keys }))
}

data NewKey is Json { label: Text, password: account.Password? = none }

// The library adds the key's text to the response, which is the only time that it's shown. Ten
// minutes after logging in this needs the password, so that a stolen session can't make a key.
fn create(caller: SignedIn<Text>, request: Request, new: NewKey) -> Response {
  api_keys.create(
    request,
    caller,
    new.password,
    new.label,
    database,
    password_grace: 600s,
    (_, _, key) => http.json_of(201, key),
    max_keys: 1_000,
  )
}

fn revoke(caller: SignedIn<Text>, request: Request, id: Str) -> Response {
  database.write(request, caller, (_, tx) => {
    api_keys.revoke(edit tx, :member(tx.user_id), id)
    http.empty(204)
  })
}
