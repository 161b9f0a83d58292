// The routes by which a build engineer keeps their matrices.
import json { Json }
import server/http { Request, Response, SignedIn, Stream }
import server/private_rows { Private }
import server/saved_state { Tx }
import server/verbs { Verbs }
import ./access
import ./conditions
import ./matrix { Matrix }
import ./state { database, Saved, State }

pub fn add_routes(edit router: http.Router<Text>) {
  router.stream("GET /matrices", list)
  router.stream("GET /matrices/:name", show)
  router.write("DELETE /matrices/:name", delete)

  // A null `exclusions` counts as left out, as it does for the other optional fields. This option
  // does that for a list whose default is empty, so that the stored type needn't be an optional.
  router.with(http.Options { max_body: 256 << 10, accepts_null_as_empty: true }, group => {
    group.write("PUT /matrices/:name", save)
  })
}

pub type Name = Text where 1 <= it.size <= 100

data Summary is Json { name: Text, revision: Text }
data Listing is Json { matrices: List<Summary> }
data Detail is Json { name: Text, revision: Text, matrix: Frozen<Matrix> }

// A member's quota is small enough that this needs no pages.
fn list(caller: SignedIn<Text>, edit out: Stream, request: Request) {
  listed = database.read(request, state => listing(state, caller))
  access.confirm_caller(out)
  out.send(http.json_of(200, listed))
}

fn listing(state: State, caller: SignedIn<Text>) -> Listing {
  // It has just the caller's matrices, in the order of their names, so no other row can affect it.
  claim every summary in result.matrices {
    state.matrices.row((caller.id, summary.name)) is some(stored)
      and access.read_matrix(access.viewer_for(caller), stored)?.revision == summary.revision
  }

  claim every name: Text {
    if state.matrices.row((caller.id, name)) is not none {
      any summary in result.matrices { summary.name == name }
    }
  }

  claim every i in 1..result.matrices.size { result.matrices[i - 1].name < result.matrices[i].name }

  viewer = access.viewer_for(caller)
  rows = state.matrices.all().under(viewer.customer()).to_list()
  prove every i in 0..rows.size { rows[i].0.0 == caller.id }
  prove every i in 1..rows.size { rows[i - 1].0 < rows[i].0 }
  matrices = rows.map(((key, stored)) => {
    saved = access.read_matrix(viewer, stored) else panic("a row is under its owner's key")
    Summary { name: key.1, revision: saved.revision }
  })

  Listing { matrices }
}

fn show(caller: SignedIn<Text>, edit out: Stream, name: Name) {
  state = database.state()
  access.confirm_caller(out)
  saved = access.matrix(state, access.viewer_for(caller), name)
  detail = Detail { name, revision: saved.revision, matrix: saved.matrix }
  out.send(http.json_of(200, detail).header("etag", conditions.etag(saved.revision)))
}

// Whether an edit changed no matrix but the one at `key`, and that one only if the request's
// conditions held for the revision that it had.
spec fn is_conditional_edit(
  before: State,
  after: State,
  key: (Text, Text),
  request: Request,
  has_failed: Bool,
) -> Bool {
  after.matrices.differs_only_at(before.matrices, key)
    and if has_failed {
      identical(after, before)
    } else {
      last conditions.check(asked, revision) returned _
        and identical(asked, request)
        and revision == access.revision_of(before.matrices.row(key))
    }
}

// Creates a matrix, or replaces the whole of it.
fn save(caller: SignedIn<Text>, request: Request, name: Name, matrix: Matrix) -> Response {
  matrix.check()
  database.write(request, caller, (state, tx) => put(edit state, edit tx, request, name, matrix))
}

fn put(edit state: State, edit tx: Tx, request: Request, name: Name, matrix: Matrix) -> Response {
  proved require matrix.can_be_saved()
  claim is_conditional_edit(old state, state, ((old tx).user_id, name), request, fails)

  viewer = access.writer_for(tx)
  key = viewer.key(name)
  replaced = if state.matrices.has(key) { some(access.matrix(state, viewer, name)) } else { none }
  conditions.check(request, replaced?.revision)
  saved = Saved(edit tx, matrix)
  state.matrices.put(key, Private(tx.user_id, saved))
  status: u16 = if replaced is none { 201 } else { 200 }
  http.json_of(status, Summary { name, revision: saved.revision })
    .header("etag", conditions.etag(saved.revision))
}

fn delete(caller: SignedIn<Text>, request: Request, name: Name) -> Response {
  database.write(request, caller, (state, tx) => remove(edit state, tx, request, name))
}

fn remove(edit state: State, tx: Tx, request: Request, name: Name) -> Response {
  claim is_conditional_edit(old state, state, (tx.user_id, name), request, fails)

  viewer = access.writer_for(tx)
  deleted = access.matrix(state, viewer, name)  // A missing one gets 404, whatever the conditions.
  conditions.check(request, deleted.revision)
  state.matrices.remove(viewer.key(name))
  http.empty(204)
}
