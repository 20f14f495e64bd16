// The tests in this folder run the real server beside an empty database, on a simulated network and
// clock. Each file has one subject, and begins with its own helpers. These are the ones they share.
import json { Json }
import sql
import server/db { Schema }
import server/scenarios { Reply, TestClient, anonymous, as_user, kill, start }
import server/test_db
import ../database
import ../layout { Board }
import ../main

// The test database accepts any client, so its password is empty.
pub const secrets: [(Str, [u8])] = [("DATABASE_URL", "".bytes)]

// ## The server and its database

pub fn with_server(scene: fn()) { test_db.run(main.main, database.Migrations.steps, scene) }

// Sends a statement as another program might.
pub fn run_sql(statement: sql.Statement) {
  with db.Pool = db.new_pool(), db.Db = test_db.of_scene() {
    _ = db.transaction(tx => tx.execute(statement))
  }
}

// Starts the server on the data that it has now, marked as README.md has a restored backup marked.
pub fn restart_as_restored() {
  kill()
  run_sql("update st_origin set is_copy = true")
  start([])
}

// ## Members

pub const usual_password: Str = "sharp chisels only"
pub const login_form: Str = "name=ann&password=sharp+chisels+only"

pub fn credentials(name: Str, password: Str = usual_password) -> Text {
  json.object().put("name", name).put("password", password).finish()
}

pub fn sign_up(name: Str) -> TestClient {
  as_user(name).with_login(anonymous().post("/signup", credentials(name)))
}

pub fn log_in(name: Str) -> TestClient {
  as_user(name).with_login(anonymous().post("/login", credentials(name)))
}

// ## Boards and layouts

pub const drawer = Board { width: 384, tail_count: 4, ratio: 3, min_pin: 8 }
pub const sloped_drawer = Board { ..drawer, thickness: 48, slope: 8 }
pub const crowded = Board { width: 128, tail_count: 8, ratio: 3, min_pin: 16 }

pub fn calculate<Sent: Json>(member: TestClient, board: Sent) -> Reply {
  member.post("/calculate", json.encode(board))
}

pub fn saving_body<Sent: Json>(project: Str, name: Str, board: Sent) -> Text {
  json.object().put("project", project).put("name", name).put("board", board).finish()
}

pub fn save(member: TestClient, project: Str, name: Str, board: Board = drawer) -> Reply {
  member.post("/layouts", saving_body(project, name, board))
}

// Returns one field of each item on a page.
pub fn column(page: Reply, field: Str) -> List<Text> {
  List.filled_by(page.int_at("items.size"), at => page.text_at("items.{at}.{field}"))
}

// ## Clubs

// Returns the new club's path.
pub fn start_club(organizer: TestClient, name: Str) -> Text {
  "/clubs/{organizer.post("/clubs", json.object().put("name", name).finish()).text_at("id")}"
}

pub fn password_body(password: Str) -> Text { json.object().put("password", password).finish() }

pub fn joining_body(code: Str, password: Str) -> Text {
  json.object().put("code", code).put("password", password).finish()
}

pub fn new_code(organizer: TestClient, club: Str) -> Text {
  organizer.post("{club}/code", password_body(usual_password)).text_at("code")
}

pub fn join(member: TestClient, code: Str) -> Reply {
  member.post("/clubs/join", joining_body(code, usual_password))
}

pub fn member_path(asker: TestClient, club: Str, name: Str) -> Text {
  people = asker.get("{club}/members")
  at = column(people, "name").find(name) else panic("not in the club")
  "{club}/members/{people.text_at("items.{at}.id")}"
}
