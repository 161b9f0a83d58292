// A service that stores build matrices, and tells CI runners which jobs a commit needs.
//
// What must never happen, and what stops it. NOTES.md has the rules in a user's words.
// - Someone reads another member's matrix. access.stet's claims refuse that, whichever route tries.
// - A refusal or a list gives such a matrix away. privacy.stet and `matrices.listing` prove that
//   theirs don't.
// - Someone changes another member's matrix. `State.rules` refuses that, whichever route tries.
// - An edit made on condition of one revision replaces or deletes another. The claims on
//   `matrices.put` and `matrices.remove` say that they call `conditions.check` inside the change.
// - An answer outlives an edit. The cache's key has the matrix's revision, `State.rules` makes each
//   edit change that, and the claims on `jobs.ask` say that it looks again once the answer is
//   ready.
// - A commit gets another's answer, or a full run gets a commit's. The claims on
//   `jobs.cached_answer` put all that an answer depends on in its key.
// - A needed job is skipped, or another one is run. The claims on `named.select` rule that out.
// - A full run lacks a commit's job. `named.a_full_run_has_every_commits_jobs` rules that out.
// - A body with neither paths nor `"all": true` is given jobs. A claim on `jobs.send_answer` rules
//   that out.
// - A matrix is saved with another tool's pattern. `Saved.new` has its callers prove that it isn't.
// - A matrix is saved that uses a missing group, or has a cycle of them. `Saved.new` has its
//   callers prove that too.
// - An ignored path hides another. `selection.more_paths_never_lose_a_job` rules that out.
// - A group is worked out again for each value or group that uses it. `counting.paths_by_group`
//   does each once, and test/run.stet would time out otherwise.
// - A mangled path is given jobs. `ChangedPath` can't hold one, and a body's paths are read as
//   those, even for a full run.
// - A runner's key does more than ask for jobs. A route refuses keys unless it lists them.
// - A revoked key or an ended session is shown something newer. Each route that only reads calls
//   `access.confirm_caller`, and scenes/access.tests tries every route.
// - An earlier password, session or key outlasts a change of password. `members.new_password` ends
//   them all in one change, and scenes/accounts.tests has an intruder race it.
// - A stranger signs up while there's a join code. Only `accounts.join` signs anyone up, and its
//   claim says that it checks the code first.
// - A member's matrices are kept after they leave. `State.remove_member` won't compile until it
//   lists every table.

import cores
import settings
import system
import server/account
import server/auth
import server/cached
import server/config
import server/http
import server/members
import server/private_rows
import server/saved_state
import ./access
import ./accounts
import ./jobs
import ./join_code
import ./keys
import ./matrices
import ./privacy
import ./state { database }

// A saved matrix can only be read for its owner. That takes this claim and those in access.stet. It
// trusts sign-in, and doesn't follow a matrix once that's been read.
claim never uses private_rows.read_as except [access.viewer_for, access.writer_for]

// Nothing else fills the cache, so every entry is one that `cached_answer`'s claims describe.
claim never uses cached.any_answer except [jobs.cached_answer]

// No other route gets round the join code.
claim never uses account.sign_up_with_rules except [accounts.join]
claim never uses members.add_account

fn add_routes(edit router: http.Router<Text>) {
  accounts.add_routes(edit router)
  matrices.add_routes(edit router)
  keys.add_routes(edit router)
  jobs.add_routes(edit router)
  router.health("/healthz", () => true)
}

fn sign_in(request: http.SignInRequest) -> auth.SignIn<Text> {
  members.identify_caller(request, database.members())
}

// HOSTS lists the names that the server answers to, DATA is the folder for its data, and JOIN_CODE
// is what people need to sign up.
fn main() {
  system.private_file_modes()  // so that this machine's other users can't read what it saves
  host = settings.host("HOST") else "127.0.0.1"
  port = settings.port("PORT") else 8080

  http_config = http.Config {
    max_body: 65_536,
    // The log shows these for each write, so they mustn't be secrets.
    logged_params: ["name", "id"],
  }

  // Check the settings first, since opening the data may upgrade it, and that can't be undone.
  http_config.validate(host)
  sign_up = join_code.from_settings()
  with settings.Given = settings.give(sign_up), saved_state.Store = database.open() {
    // Up to four cores serve requests. They share what's provided above, and each has its own
    // copy of anything that's created inside this call.
    cores.each(config.core_count(port), _ => {
      http.serve(
        host,
        port,
        http_config,
        sign_in,
        http.coded_errors,
        add_routes,
        store: database.upkeep(),
      )
    })
  }
}
