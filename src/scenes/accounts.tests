// Signing up, logging in and out, and changing a password.
import keys { FakeKeys }
import server/scenarios { anonymous }
import ./tools { credentials, log_in, sign_up, with_server }

with scenarios
with Keys, KeyChecks = FakeKeys.with_keys(tools.secrets)

test "a name can be signed up once, with a password that's hard to guess" {
  with_server(() => {
    expect anonymous().post("/signup", credentials("ann", "oak")).status() == 400
    expect anonymous().post("/signup", credentials("ann")).text_at("name") == "ann"
    expect anonymous().post("/signup", credentials("Ann")).status() == 409
  })
}

test "logging in takes the password, and logging out ends just that session" {
  with_server(() => {
    at_home = sign_up("ann")
    expect anonymous().post("/login", credentials("ann", "blunt chisels")).status() == 401
    at_the_bench = log_in("ann")
    expect at_the_bench.post("/logout", "").status() == 204
    expect at_the_bench.post("/logout", "").status() == 401
    expect at_home.post("/logout", "").status() == 204
  })
}

test "a new password takes the old one, and ends the other sessions" {
  with_server(() => {
    (ann, elsewhere) = (sign_up("ann"), log_in("ann"))
    guess = `{"old_password":"blunt chisels","new_password":"quartersawn white oak"}`
    expect ann.post("/password", guess).status() == 403
    expect ann.post("/password", guess.replace("blunt chisels", "sharp chisels only")).status()
      == 200

    expect elsewhere.post("/logout", "").status() == 401
    expect anonymous().post("/login", credentials("ann")).status() == 401
    expect anonymous().post("/login", credentials("ann", "quartersawn white oak")).status() == 200
  })
}
