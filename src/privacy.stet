// Proves that one member's matrices make no difference to what another gets by looking one up.
// Nothing calls this code. A proof can't compare two walks of a table, so `matrices.listing` claims
// exactly what it holds instead.
import error
import server/http { SignedIn }
import server/private_rows { Private }
import ./access
import ./state { Saved, State }

// A refusal could give a matrix away too, so it's compared as a reply is.
type Outcome = found(Saved) | refused(error.Error)

fn look_up(state: State, caller: SignedIn<Text>, name: Str) -> Outcome {
  saved = access.matrix(state, access.viewer_for(caller), name) catch e { return :refused(e) }
  :found(saved)
}

// Creates or replaces a matrix, or with none deletes it.
fn set_row(edit state: State, key: (Text, Text), row: Private<Saved>?) {
  if row is some(stored) { state.matrices.put(key, stored) } else { state.matrices.remove(key) }
}

// Showing a matrix, deleting one and asking for its jobs all begin with this lookup.
pub fn others_change_no_lookup(
  edit state: State,
  caller: SignedIn<Text>,
  name: Str,
  other_key: (Text, Text),
  other_row: Private<Saved>?,
) -> ProofOnly<Bool> fails nothing {
  claim result

  if other_key.0 == caller.id { return proof_only(true) }
  before = look_up(state, caller, name)
  set_row(edit state, other_key, other_row)
  after = look_up(state, caller, name)
  proof_only(identical(before, after))
}
