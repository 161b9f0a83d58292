// The routes by which a build engineer keeps their matrices.
import json { Json }
import server/http { Request, Response, SignedIn }
import server/private_rows { Private }
import server/verbs { Verbs }
import ./access
import ./matrix { Matrix }
import ./state { database, Saved }

pub fn add_routes(edit router: http.Router<Text>) {
  router.with(http.Options { max_body: 256 << 10 }, group => {
    group.write("PUT /matrices/:name", save)
  })
}

pub type Name = Text where 1 <= it.size <= 100

data Summary is Json { name: Text, revision: Text }

// Creates a matrix, or replaces the whole of it.
fn save(caller: SignedIn<Text>, request: Request, name: Name, matrix: Matrix) -> Response {
  database.write(request, caller, (state, tx) => {
    key = access.writer_for(tx).key(name)
    status: u16 = if state.matrices.has(key) { 200 } else { 201 }
    revision = tx.new_id()
    state.matrices.put(key, Private(tx.user_id, Saved { revision, matrix: Frozen.of(matrix) }))
    http.json_of(status, Summary { name, revision })
  })
}
