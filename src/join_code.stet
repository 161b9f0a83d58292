// The setting JOIN_CODE, which closes sign-up to anyone who doesn't know it.
import error
import settings
import sha256
import server/account
import server/http { Request }

pub type SignUp = open | needs_code(settings.Secret)

pub fn from_settings() -> SignUp {
  // Sign-up is only open if the setting is absent, and not if it's empty or too short.
  claim if succeeds and result is :open {
    last Env.names returned names and not names.has("JOIN_CODE")
  }

  claim if succeeds and result is :needs_code(code) {
    last settings.secret(name) returned given
      and name == "JOIN_CODE"
      and identical(given, some(code))
  }

  // `settings.has` would take an empty variable for one that isn't set.
  if not Env.names().has("JOIN_CODE") { return :open }
  if settings.secret("JOIN_CODE") is some(code) and code.expose().exact_bytes().size >= 16 {
    return :needs_code(code)
  }

  fail settings.invalid("JOIN_CODE", "must have at least 16 bytes")
}

// Fails with 403 unless the request may make an account.
pub fn check(sign_up: SignUp, request: Request) {
  claim if sign_up is :open { succeeds }
  claim if succeeds and sign_up is :needs_code(code) {
    last account.text_in(_, field) returned sent
      and field == "code"
      and sent.bytes == code.expose().exact_bytes()
  }

  :needs_code(code) = sign_up else return
  refusal = error.forbidden("the join code is missing or wrong", code: "bad_code")

  // A code that's missing, isn't text or has a NUL is just another wrong one.
  sent = account.text_in(request, "code") catch error.Error { status: 400, .. } { fail refusal }
  if not sha256.constant_time_eq(sent, code.expose().exact_bytes()) { fail refusal }
}
