// The stored data, and the rules that it follows. Rows are kept in memory, and each change is
// synced to a log on disk before its response is sent.
import server/private_rows { Private }
import server/saved_state { Tx }
import server/store
import ./access
import ./matrix { Matrix }

// Answers are cached by `revision`, so one must never stand for two matrices, whoever owns them.
// The fields are readonly so that a route can't keep a revision or choose one.
pub type Saved { pub readonly revision: Text, pub readonly matrix: Frozen<Matrix> }
pub Saved is store.Row

// A count of the edits wouldn't do as a revision, since it would start again when a matrix is
// deleted and its name is reused.
pub fn Saved.new(edit tx: Tx, take matrix: Matrix) -> Saved {
  proved require matrix.can_be_saved()
  claim last Tx.new_id returned id and result.revision == id
  claim identical(result.matrix.value, matrix)

  Saved { revision: tx.new_id(), matrix: Frozen.of(matrix) }
}

// A matrix's key is its owner and its name. Only access.stet can look inside the row.
pub type State { pub matrices: store.Table<(Text, Text), Private<Saved>> = store.Table() }
pub State is store.Tables

pub const database = saved_state.Database<State>.new()

// Deletes a removed member's matrices. The library calls it as that member.
pub fn State.remove_member(edit self, edit tx: Tx, _member_id: Str) {
  State { matrices: _ } = self  // A new table won't compile until it's listed here.
  _ = @matrices.remove_range(:under(tx.user_id))
}

pub State is saved_state.Stored {
  keeps_members = true

  // This runs after every change, whichever route made it. If a rule is broken, nothing is saved.
  fn rules(before: State, after: State, edit tx: Tx) {
    State { matrices } = after  // A new table won't compile until it's listed here.

    only_own = matrices.all_changes(before.matrices, ((owner, _), _, _) => owner == tx.user_id)
    kept_only_own = tx.keeps_rule("a member can change only their own matrices", only_own)
    proved require kept_only_own

    // A matrix's owner decides who can read it.
    true_owner = matrices.all_new_values(before.matrices, row => row.owner, id => id == tx.user_id)
    kept_true_owner = tx.keeps_rule("a matrix belongs to the member who stored it", true_owner)
    proved require kept_true_owner

    // Answers are cached by revision, so an edit that kept its revision would leave them in use.
    viewer = access.writer_for(tx)
    revised = matrices.all_changes(before.matrices, (_, old_row, new_row) => {
      earlier = access.read_matrix(viewer, old_row else return true)
      later = access.read_matrix(viewer, new_row else return true)
      earlier is some(a) and later is some(b) and a.revision < b.revision
    })

    tx.guard_rule("an edit gives a matrix a later revision", revised)

    count = matrices.count_under(tx.user_id)
    tx.guard_rule(
      "a member has at most 500 matrices",
      count <= 500 or count <= before.matrices.count_under(tx.user_id),
      message: "You have too many matrices.",
    )
  }
}
