// These tests run the real server beside an empty database, on a simulated network and clock.
import json
import keys { FakeKeys }
import server/db { Schema }
import server/scenarios { TestClient, anonymous, as_user }
import server/test_db

with scenarios

// The test database accepts any client, so its password is empty.
with Keys, KeyChecks = FakeKeys.with_keys([("DATABASE_URL", "".bytes)])

fn with_server(scene: fn()) { test_db.run(main, database.Migrations.steps, scene) }

// ## Accounts

fn credentials(name: Str, password: Str = "sharp chisels only") -> Text {
  json.object().put("name", name).put("password", password).finish()
}

fn sign_up(name: Str) -> TestClient {
  as_user(name).with_login(anonymous().post("/signup", credentials(name)))
}

fn log_in(name: Str) -> TestClient {
  as_user(name).with_login(anonymous().post("/login", credentials(name)))
}

test "a name can be signed up once, with a password that's hard to guess" {
  with_server(() => {
    expect anonymous().post("/signup", credentials("ann", "oak")).status() == 400
    expect anonymous().post("/signup", credentials("ann")).text_at("name") == "ann"
    expect anonymous().post("/signup", credentials("Ann")).status() == 409
  })
}

test "logging in takes the password, and logging out ends just that session" {
  with_server(() => {
    at_home = sign_up("ann")
    expect anonymous().post("/login", credentials("ann", "blunt chisels")).status() == 401
    at_the_bench = log_in("ann")
    expect at_the_bench.post("/logout", "").status() == 204
    expect at_the_bench.post("/logout", "").status() == 401
    expect at_home.post("/logout", "").status() == 204
  })
}

test "a new password takes the old one, and ends the other sessions" {
  with_server(() => {
    (ann, elsewhere) = (sign_up("ann"), log_in("ann"))
    guess = `{"old_password":"blunt chisels","new_password":"quartersawn white oak"}`
    expect ann.post("/password", guess).status() == 403
    expect ann.post("/password", guess.replace("blunt chisels", "sharp chisels only")).status()
      == 200

    expect elsewhere.post("/logout", "").status() == 401
    expect anonymous().post("/login", credentials("ann")).status() == 401
    expect anonymous().post("/login", credentials("ann", "quartersawn white oak")).status() == 200
  })
}
