// These tests break each rule in `State.rules` on purpose. The routes never do, so nothing else
// would notice if a rule were weakened or removed.
import ./matrix { Axis, Value }

// Returns whether the rules let `user_id` make this edit, starting from a State in which Ann has
// one matrix.
fn is_allowed(user_id: Str, make_edit: fn(edit State)) -> Bool {
  var before = State {}
  add_matrix(edit before, "ann", 0)
  var after = copy before, tx = saved_state.fake_tx(user_id, Moment.epoch())
  make_edit(edit after)
  saved_state.run_rules(before, after, edit tx)
  tx.broken_rule is none
}

fn row(owner: Str, revision: Str, platform: Str) -> Private<Saved> {
  axis = Axis { name: "platform", values: [Value { name: platform }] }
  Private(owner, Saved { revision, matrix: Frozen.of(Matrix { axes: [axis] }) })
}

fn add_matrix(edit state: State, owner: Str, number: Int) {
  state.matrices.put((owner, "{number}"), row(owner, "r1", "linux"))
}

test "a member can change only their own matrices" {
  expect is_allowed("ann", state => state.matrices.remove(("ann", "0")))
  expect not is_allowed("bo", state => state.matrices.remove(("ann", "0")))
  expect not is_allowed("bo", state => add_matrix(edit state, "ann", 1))
}

test "a matrix belongs to the member who stored it" {
  expect not is_allowed(
    "bo",
    state => state.matrices.insert(("bo", "1"), row("ann", "r1", "linux")),
  )
}

test "an edit gives a matrix a later revision" {
  expect is_allowed("ann", state => state.matrices.put(("ann", "0"), row("ann", "r2", "mac")))
  stale = row("ann", each("r1", "r0"), "mac")
  expect not is_allowed("ann", state => state.matrices.put(("ann", "0"), stale))
}

test "a member has at most 500 matrices" {
  expect is_allowed("ann", state => for i in 1..500 { add_matrix(edit state, "ann", i) })
  expect not is_allowed("ann", state => for i in 1..501 { add_matrix(edit state, "ann", i) })
}

test "a removed member's matrices are deleted, and nobody else's are" {
  var state = State {}, tx = saved_state.fake_tx("ann", Moment.epoch())
  for owner in ["ann", "bo"] { add_matrix(edit state, owner, 0) }
  state.remove_member(edit tx, "ann")
  expect state.matrices.size() == 1 and state.matrices.has(("bo", "0"))
}
