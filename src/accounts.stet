// Signing up, logging in, changing a password and leaving.
import error
import settings
import unicode
import server/account
import server/http { Anyone, NoLimit, Request, Response, SignedIn }
import server/members
import server/verbs { Verbs }
import ./join_code
import ./state { database, State }

pub fn add_routes(edit router: http.Router<Text>) {
  router.write("POST /logout", log_out)

  // These hash a password, so they get a longer time limit.
  router.with(members.slow, group => {
    group.write("POST /join", join)
    group.write("POST /login", log_in)
    group.write("POST /password", change_password)
    group.write("DELETE /me", leave)
  })

  members.on_removed(edit router, database, State.remove_member)
}

// server/members limits the rate of sign-ups itself. A wrong join code doesn't get that far.
fn join(_: Anyone<NoLimit>, request: Request) -> Response {
  // The code is checked first, so that a stranger can't learn which names are taken.
  claim before members.sign_up_by_name(joining, _) {
    last join_code.check(sign_up, checked) returned _
      and identical(checked, joining)
      and last settings.Given<join_code.SignUp>.get returned given
      and identical(sign_up, given.value)
  }

  _ = members.login_in(request, "name")  // A body that can't be read gets 400, whatever its code.
  join_code.check(settings.Given<join_code.SignUp>.get(), request)
  members.sign_up_by_name(request, database)
}

// server/members limits the rate of logins too.
fn log_in(_: Anyone<NoLimit>, request: Request) -> Response {
  members.log_in_by_name(request, database)
}

fn log_out(caller: SignedIn<Text>, request: Request) -> Response {
  members.log_out(request, caller, database)
}

// The library ends all of the member's sessions and keys in the same change, and adds a new token.
fn change_password(caller: SignedIn<Text>, request: Request) -> Response {
  (current, new) = (account.password_in(request), account.password_in(request, "new_password"))
  members.new_password(request, caller, current, new, database, (_, member) => {
    // Of sign-up's rules for a password, this is the one that the library leaves out here.
    if sends_name_as_password(request, member.name) {
      fail error.bad_request(
        "the password can't be the name that you sign in with",
        code: "bad_password",
      )
    }

    member.to_response()
  })
}

// A `Password` can't be compared with a name, so this reads the field again as text.
fn sends_name_as_password(request: Request, name: Str) -> Bool {
  typed = account.text_in(request, "new_password") catch error.Error { status: 400, .. } {
    // `text_in` refuses text that has a NUL. No name has one, so this password isn't the name.
    return false
  }

  without_case(typed) == without_case(name)
}

// This copies how the library's sign-up compares a password with a name, which is looser than
// `unicode.name_key`. Simple folding leaves ß and the Turkish İ and ı alone, but sign-up takes them
// for ss and i. The library doesn't document that. It was found by trying it, and a test in
// scenes/accounts.tests compares the two.
fn without_case(text: Str) -> Text {
  folded = unicode.fold_simple(unicode.nfc(unicode.trim(text)))
  folded.replace("ß", "ss").replace("İ", "i").replace("ı", "i")
}

// Ten minutes after logging in, a member has to send their password to do this.
fn leave(caller: SignedIn<Text>, request: Request) -> Response {
  password = account.password_if_sent(request)
  members.delete_account(request, caller, password, database, password_grace: 600s)
}
