import system { FakeEnv }

with Env = FakeEnv.new()

test "sign-up is open if the setting is absent" { expect from_settings() is :open }

test "a code of under 16 bytes is refused, even an empty one" {
  Env.vars["JOIN_CODE"] = "x".repeat(each(0..16))
  expect from_settings() fails settings.Invalid { .. }
}
