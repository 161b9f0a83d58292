// Who may do what. Handlers look inside rows only through these functions, and don't test the
// caller themselves.
//
// A member may do anything with their own matrices, and nothing with anyone else's.

import error
import server/http
import server/private_rows { Private, Reader }
import server/saved_state { Tx }
import ./state { Saved, State }

// Who is asking. The field is private, so that handlers can't test a role or read a row themselves.
pub check Viewer { reader: Reader }

pub fn viewer_for(caller: http.SignedIn<Text>) -> Viewer {
  claim result.reader.owner == caller.id

  Viewer { reader: private_rows.read_as(caller.id) }
}

// Who a change is for, which a handler can't set. Use this inside a change, so that a proof of the
// rules knows it too.
pub fn writer_for(tx: Tx) -> Viewer {
  claim result.reader.owner == tx.user_id

  Viewer { reader: private_rows.read_as(tx.user_id) }
}

// A key or a session can end while its request is under way. The store checks a write's caller
// again as it saves. A route that only reads has to call this instead, once it has its data.
// Only a `stream` route can ask the library, which is why they're all added as streams.
pub fn confirm_caller(out: http.Stream) {
  claim if succeeds { http.Stream.still_signed_in returned :yes }

  match out.still_signed_in() {
    :yes => {}
    :no => fail error.new(401, code: "bad_key")
    :unknown => fail error.unavailable("the caller's sign-in couldn't be checked")
  }
}

// The customer whose rows the viewer works with, which here is one member. To list them, use
// `all().under(viewer.customer())`.
pub fn Viewer.customer(self) -> Str { @reader.owner }

// The key of one of those rows.
pub fn Viewer.key(self, name: Str) -> (Text, Text) { (@customer(), name) }

// Returns none if the viewer may not see this matrix. Lists call this for each row.
pub fn read_matrix(viewer: Viewer, stored: Private<Saved>) -> Saved? {
  claim (result is not none) == (stored.owner == viewer.reader.owner)

  stored.read(viewer.reader)
}

// Someone else's matrix gets 404, as if it didn't exist.
pub fn matrix(state: State, viewer: Viewer, name: Str) -> Saved {
  spec own = state.matrices.row((viewer.reader.owner, name))
  claim succeeds == (own is some(row) and row.owner == viewer.reader.owner)
  claim if succeeds {
    own is some(row) and identical(read_matrix(viewer, row), some(result))
  }

  stored = error.found(state.matrices.get(viewer.key(name)))
  error.found(read_matrix(viewer, stored))
}

// Only a claim can call this, so it needn't ask who is looking.
pub spec fn revision_of(row: Private<Saved>?) -> Text? {
  stored = try row
  stored.read(private_rows.read_as(stored.owner))?.revision
}
