// These tests run the real server beside an empty database, on a simulated network and clock.
import json
import keys { FakeKeys }
import server/db { Schema }
import server/scenarios { anonymous }
import server/test_db

with scenarios

// The test database accepts any client, so its password is empty.
with Keys, KeyChecks = FakeKeys.with_keys([("DATABASE_URL", "".bytes)])

fn with_server(scene: fn()) { test_db.run(main, database.Migrations.steps, scene) }

// ## Accounts

fn credentials(name: Str, password: Str = "sharp chisels only") -> Text {
  json.object().put("name", name).put("password", password).finish()
}

test "a name can be signed up once, with a password that's hard to guess" {
  with_server(() => {
    expect anonymous().post("/signup", credentials("ann", "oak")).status() == 400
    expect anonymous().post("/signup", credentials("ann")).text_at("name") == "ann"
    expect anonymous().post("/signup", credentials("Ann")).status() == 409
  })
}
