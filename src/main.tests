// These tests run the real server beside an empty database, on a simulated network and clock.
import json
import keys { FakeKeys }
import tasks
import server/access_test { Customer }
import server/scenarios { BrowserClient, Reply, TestClient, anonymous, as_user, kill, start }
import server/test_db
import server/two_worlds
import ./layout { Board, Layout }
import ./printout
import ./sheet
import ./scenes/tools {
  calculate, column, credentials, drawer, join, joining_body, log_in, login_form, member_path,
  new_code, password_body, restart_as_restored, save, sign_up, sloped_drawer, start_club,
  usual_password, with_server,
}

with scenarios
with Keys, KeyChecks = FakeKeys.with_keys(tools.secrets)

// ## Listing

test "a member lists their layouts, newest first, by page and by project" {
  with_server(() => {
    ann = sign_up("ann")
    for (project, name) in [("Tool chest", "Sides"), ("Desk", "Drawer"), ("Tool chest", "Till")] {
      _ = save(ann, project, name)
    }

    _ = save(sign_up("bo"), "Tool chest", "Skirt")

    first = ann.get("/layouts?limit=2")
    expect column(first, "name") == ["Till", "Drawer"]
      and first.int_at("items.0.board.width") == 384
    expect column(ann.get("/layouts?after={first.text_at("next")}"), "name") == ["Sides"]
    expect column(ann.get("/layouts?project=Tool%20chest"), "name") == ["Till", "Sides"]

    projects = ann.get("/projects")
    expect column(projects, "project") == ["Desk", "Tool chest"]
    expect column(projects, "layouts") == ["1", "2"]
  })
}

test "the lists of projects and clubs skip an unknown parameter, and a page has 1 to 100 items" {
  with_server(() => {
    ann = sign_up("ann")
    for project in ["Box", "Desk", "Desk", "Stool"] { _ = save(ann, project, "Sides") }

    first = ann.get("/projects?limit=2&foo=1")
    expect first.status() == 200 and column(first, "project") == ["Box", "Desk"]
    expect column(first, "layouts") == ["1", "2"]
    expect ann.get("/projects?limit=2&foo=1&after={first.text_at("next")}").body
      == `{"items":[{"project":"Stool","layouts":1}]}`

    expect ann.get("/clubs?foo=1").status() == 200
    expect [100, 101, 0].map(limit => ann.get("/layouts?limit={limit}").status()) == [200, 400, 400]
  })
}

// The project and the name of each, oldest first.
const desk_and_chest: List<(Text, Text)> = [
  ("Desk", "Drawer"),
  ("Desk", "Tray"),
  ("Chest", "Sides"),
]

fn ann_with_desk_and_chest() -> TestClient {
  ann = sign_up("ann")
  for (project, name) in desk_and_chest { _ = save(ann, project, name) }
  ann
}

test "a list of layouts refuses a filter that it doesn't understand, and names it" {
  with_server(() => {
    ann = ann_with_desk_and_chest()
    for (query, field) in [
      ("project=", "project"),
      ("project", "project"),
      ("Project=Desk", "Project"),
      ("project=Desk&limt=1", "limt"),
      ("?project=Desk", "?project"),
      ("project%3DDesk", "project=Desk"),
    ] {
      refusal = ann.get("/layouts?{query}")
      expect refusal.status() == 400 and refusal.text_at("field") == field
      expect refusal.text_at("error").starts_with("{field}: ")
    }

    for query in ["=Desk", "%FF=Desk", "%zz"] { expect ann.get("/layouts?{query}").status() == 400 }
    for query in ["project=Desk&limit=5", "%70roject=Desk&"] {
      expect column(ann.get("/layouts?{query}"), "name") == ["Tray", "Drawer"]
    }

    expect column(ann.get("/layouts?project=Nope"), "name").is_empty()
    for query in ["after=", "after=&after="] {
      expect column(ann.get("/layouts?{query}"), "name") == ["Sides", "Tray", "Drawer"]
    }

    club = start_club(ann, "Guild")
    by_project = ann.get("{club}/layouts?project=Desk")
    expect by_project.status() == 400 and by_project.text_at("field") == "project"
    expect column(ann.get("{club}/layouts?limit=1"), "name") == ["Sides"]
  })
}

type Limit = Int where 1 <= it <= 4

type Parameter =
  | desk
  | chest
  | no_project
  | first_page
  | limit(Limit)
  | other(name: Text, value: Text)

type Parameters = List<Parameter> where it.size <= 3

fn Parameter.pair(self) -> (Text, Text) {
  match self {
    :desk => ("project", "Desk")
    :chest => ("project", "Chest")
    :no_project => ("project", "")
    :first_page => ("after", "")
    :limit(most) => ("limit", "{most}")
    :other(name, value) => ("P{name}", value)  // No list takes a name that begins so.
  }
}

// The names that a list should have, or none if it can't apply every one of the parameters.
fn names_listed_for(parameters: [Parameter], is_club: Bool) -> List<Text>? {
  // Only an empty `after` can be repeated, since it asks for nothing.
  names = parameters.filter(it => it != :first_page).map(it => it.pair().0)
  if Set.of(names).size < names.size { return none }

  var listed = desk_and_chest.reversed(), size = 100
  for parameter in parameters {
    match parameter {
      :desk | :chest if not is_club => listed.retain(saved => saved.0 == parameter.pair().1)
      :first_page => {}
      :limit(most) => size = most
      else => return none
    }
  }

  listed.first_items(size).map(saved => saved.1)
}

test "a list of layouts applies every parameter that it's given, or refuses" (
  parameters: Parameters,
) {
  query = parameters
    .map(parameter => parameter.pair())
    .map(((name, value)) => "{name.percent_encode()}={value.percent_encode()}")
    .join("&")
  with_server(() => {
    ann = ann_with_desk_and_chest()
    for prefix in ["", start_club(ann, "Guild")[..]] {
      reply = ann.get("{prefix}/layouts?{query}")
      if names_listed_for(parameters, is_club: prefix != "") is some(names) {
        expect column(reply, "name") == names
      } else {
        expect reply.status() == 400
      }
    }
  })
}

// ## Printing

test "a saved layout's sheet is a web page, for its owner" {
  with_server(() => {
    ann = sign_up("ann")
    path = "/layouts/{save(ann, "Tool chest", "Sides").int_at("id")}/sheet"
    reply = ann.get(path)
    expect reply.status() == 200 and reply.header("content-type").starts_with("text/html")
    expect reply.body.contains("<h1>Tool chest: Sides</h1>") and reply.body.contains("4 11/16")
    expect sign_up("bo").get(path).status() == 404
  })
}

test "the sheet that's served is the one that was measured, and a browser will apply its style" {
  with_server(() => {
    ann = sign_up("ann")
    reply = ann.get("/layouts/{save(ann, "Tool chest", "Sides").int_at("id")}/sheet")
    expect reply.body == sheet.page("Tool chest", "Sides", layout.lay_out(drawer)).into_text()
    policy = reply.header("content-security-policy")
    expect not policy.contains("style-src") and not policy.contains("default-src")

    // Nothing on the way may keep it, to show after its reader has left the club.
    expect reply.header("cache-control").contains("no-store")
  })
}

test "a browser that isn't signed in gets a form, which leads to the sheet" {
  with_server(() => {
    path = "/layouts/{save(sign_up("ann"), "Tool chest", "Sides").int_at("id")}/sheet"
    var browser = anonymous().with_cookies()
    form = browser.get(path)
    expect form.status() == 401 and form.body.contains("<form") and not form.contains("Tool chest")
    expect not form.contains("is wrong")

    wrong = browser.post(path, "name=ann&password=blunt+chisels")
    expect wrong.status() == 401 and wrong.body.contains("<form") and wrong.contains("is wrong")
    expect browser.post_cross_site(path, login_form).status() == 403

    expect browser.post(path, login_form).body.contains("<h1>Tool chest: Sides</h1>")
    expect browser.path == path
  })
}

// ## Signing out in a browser

// Returns where a browser posts the form on a page that was served at `path`.
fn form_address(page: Reply, path: Str) -> Text {
  [form] = printout.tags_of(page.body).filter(tag => tag.name == "form") else panic("one form")
  expect form.get("method") == "post"
  (folder, action) = (path.cut_last('/').0, form.get("action").trim_prefix("./"))
  if action.strip_prefix("../") is some(rest) { return "{folder.cut_last('/').0}/{rest}" }
  "{folder}/{action}"
}

fn press_sign_out(edit browser: BrowserClient, page: Reply, path: Str) -> Reply {
  expect page.body.contains("<button>Sign out</button></form>")
  browser.post(form_address(page, path), "")
}

// A redirect escapes the colon in a club's id.
fn is_form_for(path: Str, page: Reply, served_at: Str) -> Bool {
  page.status() == 401
    and page.body.contains("<button>Sign in")
    and not page.contains("is wrong")
    and form_address(page, served_at).replace("%3A", ":") == path.replace("%3A", ":")
}

// Someone who has copied the cookie that this browser has now.
fn with_cookie_of(browser: BrowserClient) -> TestClient {
  anonymous().with_header("cookie", "s={browser.cookie("s") else panic("not signed in")}")
}

test "signing out at a sheet ends that session alone, and shows the form for the same sheet" {
  with_server(() => {
    at_home = sign_up("ann")
    id = save(at_home, "Tool chest", "Sides").int_at("id")
    club = start_club(at_home, "Guild")
    for path in ["/layouts/{id}/sheet", "{club}/layouts/{id}/sheet"] {
      var browser = anonymous().with_cookies()
      page = browser.post(path, login_form)
      copied = with_cookie_of(browser)
      expect copied.get("/layouts").status() == 200

      form = press_sign_out(edit browser, page, path)
      expect is_form_for(path, form, browser.path)
      expect browser.cookie("s") is none and browser.get("/layouts/{id}").status() == 401
      expect copied.get("/layouts").status() == 401 and is_form_for(path, copied.get(path), path)
      expect at_home.get(path).status() == 200
    }
  })
}

test "the button works once the layout, the club or the session is gone" {
  with_server(() => {
    ann = sign_up("ann")
    own = "/layouts/{save(ann, "Tool chest", "Sides").int_at("id")}"
    club = start_club(ann, "Guild")
    path = "{each("", club[..])}{own}/sheet"
    var browser = anonymous().with_cookies()
    page = browser.post(path, login_form)
    copied = with_cookie_of(browser)
    expect ann.delete(own).status() == 204 and ann.delete(club).status() == 204

    // The second press is in another tab, which still shows the sheet.
    for _ in 0..2 {
      form = press_sign_out(edit browser, page, path)
      expect is_form_for(path, form, browser.path) and copied.get("/layouts").status() == 401
    }

    address = form_address(page, path)
    expect is_form_for(path, copied.post(address, "", :form), address)
  })
}

test "someone who finds a shared computer signed in as another can sign in as themselves" {
  with_server(() => {
    at_home = sign_up("ann")
    anns = "/layouts/{save(at_home, "Tool chest", "Sides").int_at("id")}/sheet"
    bobs = "/layouts/{save(sign_up("bob"), "Desk", "Drawer").int_at("id")}/sheet"
    var browser = anonymous().with_cookies()
    expect browser.post(anns, login_form).status() == 200
    anns_cookie = with_cookie_of(browser)

    not_found = browser.get(bobs)
    expect not_found.status() == 404 and not_found.header("content-type").starts_with("text/html")
    form = press_sign_out(edit browser, not_found, bobs)
    page = browser.post(form_address(form, browser.path), login_form.replace("ann", "bob"))
    expect page.body.contains("<h1>Desk: Drawer</h1>")
    expect anns_cookie.get(anns).status() == 401 and at_home.get(anns).status() == 200
    expect browser.get(anns).status() == 404

    last_form = press_sign_out(edit browser, page, bobs)
    expect is_form_for(bobs, last_form, browser.path)
  })
}

test "a sheet that isn't yours gets the same page as one that doesn't exist, and its button works" {
  with_server(() => {
    (ann, bo) = (sign_up("ann"), sign_up("bo"))
    id = save(bo, "Desk", "Drawer").int_at("id")
    (guild, school) = (start_club(ann, "Guild"), start_club(bo, "School"))
    missing = ann.get("/layouts/999/sheet")
    for prefix in ["", guild[..], school[..], "/clubs/none"] {
      for ending in ["{id}", "999", "typo"] {
        path = "{prefix}/layouts/{ending}/sheet"
        var browser = log_in("ann").with_cookies()
        page = browser.get(path)
        expect page.status() == 404 and page.body == missing.body
        form = press_sign_out(edit browser, page, path)
        expect is_form_for(path, form, browser.path)
      }
    }

    expect ann.get("/layouts/{id}").header("content-type") == "application/json"
  })
}

// Ann has an account, and there's no sheet for her at `path`.
fn check_form_works_at(path: Str) {
  var browser = anonymous().with_cookies()
  expect is_form_for(path, browser.get(path), path)

  wrong = browser.post(path, "name=ann&password=blunt+chisels")
  expect wrong.status() == 401 and wrong.contains("is wrong") and form_address(wrong, path) == path

  page = browser.post(path, login_form)
  expect browser.path == path and page.status() == 404 and page.body.contains("<button>Sign out")
  expect browser.get("/layouts").status() == 200
}

test "the form at a mistyped sheet signs in, and leads back to its 404 page" {
  with_server(() => {
    club = start_club(sign_up("ann"), "Guild")
    prefix = each("", club[..])
    id = each("12x", "99999999999999999999999", "12%23", "12%3A", "12%3F", "12%5C", "%252e")
    check_form_works_at("{prefix}/layouts/{id}/sheet")
  })
}

test "the form works wherever it's shown" (club: Text?, id: Text) {
  prefix = club.map(name => "/clubs/{name.percent_encode()}") else ""
  path = "{prefix}/layouts/{id.percent_encode()}/sheet"
  with_server(() => {
    _ = sign_up("ann")
    if anonymous().get(path).body.contains("<form") { check_form_works_at(path) }
  })
}

test "another site can't press the button, or frame it" {
  with_server(() => {
    ann = sign_up("ann")
    id = save(ann, "Tool chest", "Sides").int_at("id")
    for path in ["/layouts/{id}/sheet", "{start_club(ann, "Guild")}/layouts/{id}/sheet"] {
      var browser = anonymous().with_cookies()
      page = browser.post(path, login_form)
      expect page.header("content-security-policy").contains("frame-ancestors 'self'")
      expect browser.post_cross_site(form_address(page, path), "").status() == 403
      expect browser.get_cross_site(form_address(page, path)).status() == 405
      expect browser.get(path).status() == 200
    }
  })
}

test "a button that's pressed twice at once signs out" {
  with_server(() => {
    ann = sign_up("ann")
    path = "/layouts/{save(ann, "Tool chest", "Sides").int_at("id")}/sheet"
    address = form_address(ann.get(path), path)
    replies = simulate(only: [], () => tasks.map_index(2, _ => ann.post(address, "", :form)))
    for reply in replies {
      if reply.status() == 303 {
        expect reply.header("location") == path
      } else {
        expect is_form_for(path, reply, address)
      }
    }

    expect ann.get(path).status() == 401
  })
}

test "nobody seems signed out while the database is down and their session lives on" {
  with_server(() => {
    path = "/layouts/{save(sign_up("ann"), "Tool chest", "Sides").int_at("id")}/sheet"
    var browser = anonymous().with_cookies()
    address = form_address(browser.post(path, login_form), path)
    copied = with_cookie_of(browser)
    scenarios.set_peer("sql", :down)
    expect browser.post(address, "").status() == 503

    scenarios.set_peer("sql", :ok)
    scenarios.wait(1m)
    form = browser.post(address, "")
    expect is_form_for(path, form, browser.path) and copied.get(path).status() == 401
  })
}

// ## Clubs

test "a member joins a club with its latest code, which only the organizer can make" {
  with_server(() => {
    (ann, bo) = (sign_up("ann"), sign_up("bo"))
    club = start_club(ann, "Guild")
    expect join(bo, "").status() == 404

    (old_code, code) = (new_code(ann, club), new_code(ann, club))
    expect join(bo, old_code).status() == 404
    expect bo.get("{club}/members").status() == 404 and column(bo.get("/clubs"), "name").is_empty()

    expect join(bo, code).text_at("name") == "Guild"
    expect column(bo.get("/clubs"), "name") == ["Guild"]
    expect bo.post("{club}/code", password_body(usual_password)).status() == 403

    // Joining again changes nothing, even for the organizer.
    expect join(bo, code).status() == 200 and join(ann, code).status() == 200
    people = bo.get("{club}/members")
    expect column(people, "name") == ["ann", "bo"]
      and column(people, "role") == ["organizer", "member"]
  })
}

test "a club's members can see and print each other's layouts, but not delete them" {
  with_server(() => {
    (ann, bo, cy) = (sign_up("ann"), sign_up("bo"), sign_up("cy"))
    saved = save(bo, "Desk", "Drawer")
    id = saved.int_at("id")
    club = start_club(ann, "Guild")
    expect ann.get("{club}/layouts/{id}").status() == 404

    _ = join(bo, new_code(ann, club))
    _ = save(ann, "Tool chest", "Sides")
    for member in [ann, bo] {
      listed = member.get("{club}/layouts")
      expect column(listed, "name") == ["Sides", "Drawer"]
        and column(listed, "saved_by") == ["ann", "bo"]
    }

    expect ann.get("{club}/layouts/{id}").body == saved.body
    expect ann.delete("/layouts/{id}").status() == 404

    var browser = anonymous().with_cookies()
    expect browser.get("{club}/layouts/{id}/sheet").body.contains("<form")
    expect browser.post("{club}/layouts/{id}/sheet", login_form).body
      == bo.get("/layouts/{id}/sheet").body

    expect cy.get("{club}/layouts").status() == 404
      and cy.get("{club}/layouts/{id}").status() == 404
  })
}

// Ann saves `board`, and the server crashes. Expects her and a clubmate to find it listed as
// `listed`, and to reopen and print it as it was calculated. Returns the saved layout and its
// sheet.
fn share_with_club(board: Board, listed: Str) -> (Reply, Text) {
  (ann, bob) = (sign_up("ann"), sign_up("bob"))
  club = start_club(ann, "Guild")
  _ = join(bob, new_code(ann, club))
  saved = save(ann, "Desk", "Drawer", board)
  expect saved.json_at("layout") == calculate(ann, board).body
  page = sheet.page("Desk", "Drawer", json.decode<Layout>(saved.json_at("layout"))).into_text()

  kill()
  start([])
  for (member, prefix) in [(ann, ""), (bob, club[..])] {
    expect member.get("{prefix}/layouts").json_at("items.0.board") == listed
    path = "{prefix}/layouts/{saved.int_at("id")}"
    expect member.get(path).body == saved.body and member.get("{path}/sheet").body == page
  }

  (saved, page)
}

test "a sloped layout is listed with its slope, and a club's members see it as it was saved" {
  with_server(() => {
    (saved, page) = share_with_club(
      Board { ..drawer, width: 640, thickness: 96, slope: 6 },
      listed: `{"width":640,"tail_count":4,"ratio":3.000,"min_pin":8,"thickness":96,"slope":6.000}`,
    )
    expect saved.int_at("layout.run") == 16 and saved.int_at("layout.baseline.marks.5") == 444
    expect printout.drawings_of(page)[1..].map(it => it.polygons("pin").size) == [4, 2]
  })
}

test "a layout is listed with its half_pin, and a club's members see it as it was saved" {
  with_server(() => {
    (_, page) = share_with_club(
      Board { width: 256, tail_count: 3, ratio: 14, min_pin: 4, half_pin: 16 },
      listed: `{"width":256,"tail_count":3,"ratio":14.000,"min_pin":4,"half_pin":16}`,
    )
    expect page.contains("<td>Half-pin</td><td>0</td><td>1/4</td>")
    expect page.contains("<td>Half-pin</td><td>3 3/4</td><td>4</td>")
  })
}

test "a name alone starts a club, and an outsider gets 404 before their query is looked at" {
  with_server(() => {
    (ann, bob) = (sign_up("ann"), sign_up("bob"))
    started = ann.post("/clubs", `{"name":"Guild"}`)
    expect started.status() == 201

    path = "/clubs/{started.text_at("id")}/layouts?foo=1"
    expect ann.get(path).status() == 400 and bob.get(path).status() == 404
  })
}

test "someone who is in two clubs doesn't open one to the other" {
  with_server(() => {
    (ann, bo, cy) = (sign_up("ann"), sign_up("bo"), sign_up("cy"))
    (guild, school) = (start_club(ann, "Guild"), start_club(cy, "School"))
    _ = join(bo, new_code(ann, guild))
    _ = join(bo, new_code(cy, school))
    _ = save(bo, "Desk", "Drawer")
    id = save(cy, "Stool", "Top").int_at("id")

    expect column(ann.get("{guild}/layouts"), "name") == ["Drawer"]
    expect column(cy.get("{school}/layouts"), "name") == ["Top", "Drawer"]
    for path in ["{guild}/layouts/{id}", "{school}/layouts/{id}", "{guild}/layouts/{id}/sheet"] {
      expect ann.get(path).status() == 404
    }
  })
}

test "whoever leaves or is removed stops seeing and being seen, and can't come back unasked" {
  with_server(() => {
    (ann, bo) = (sign_up("ann"), sign_up("bo"))
    club = start_club(ann, "Guild")
    code = new_code(ann, club)
    _ = join(bo, code)
    (anns, bos) =
      (save(ann, "Tool chest", "Sides").int_at("id"), save(bo, "Desk", "Drawer").int_at("id"))

    remover = if each(true, false) { ann } else { bo }
    expect remover.delete(member_path(ann, club, "bo")).status() == 204
    expect bo.get("{club}/layouts/{anns}").status() == 404
    expect ann.get("{club}/layouts/{bos}").status() == 404
    expect column(ann.get("{club}/layouts"), "name") == ["Sides"]
    expect bo.get("/layouts/{bos}").status() == 200

    expect join(bo, code).status() == 404
    expect join(bo, new_code(ann, club)).status() == 200
  })
}

test "only the organizer removes others or closes the club, and can't leave it" {
  with_server(() => {
    (ann, bo, cy) = (sign_up("ann"), sign_up("bo"), sign_up("cy"))
    club = start_club(ann, "Guild")
    code = new_code(ann, club)
    _ = join(bo, code)
    id = save(bo, "Desk", "Drawer").int_at("id")

    expect bo.delete(member_path(bo, club, "ann")).status() == 403
      and bo.delete(club).status() == 403
    expect ann.delete(member_path(ann, club, "ann")).text_at("code") == "is_organizer"
    expect ann.delete("{club}/members/nobody").status() == 404
    expect join(cy, code).status() == 200  // None of those ended the code.

    expect ann.delete(club).status() == 204
    expect ann.get("{club}/layouts/{id}").status() == 404 and join(cy, code).status() == 404
    expect column(bo.get("/clubs"), "name").is_empty() and bo.get("/layouts/{id}").status() == 200
  })
}

test "a member who joins again just as they're removed ends up outside" {
  with_server(() => {
    (ann, bo) = (sign_up("ann"), sign_up("bo"))
    club = start_club(ann, "Guild")
    code = new_code(ann, club)
    _ = join(bo, code)
    path = member_path(ann, club, "bo")
    statuses = simulate(
      only: [],
      () => tasks.map_index(
        2,
        at => (if at == 0 { ann.delete(path) } else { join(bo, code) }).status(),
      ),
    )
    expect statuses == [204, 200] or statuses == [204, 404]
    expect column(ann.get("{club}/members"), "name") == ["ann"]
  })
}

test "nobody is left in a club that closes as they join" {
  with_server(() => {
    (ann, bo) = (sign_up("ann"), sign_up("bo"))
    club = start_club(ann, "Guild")
    code = new_code(ann, club)
    statuses = simulate(
      only: [],
      () => tasks.map_index(
        2,
        at => (if at == 0 { ann.delete(club) } else { join(bo, code) }).status(),
      ),
    )
    expect statuses == [204, 200] or statuses == [204, 404]
    expect test_db.rows("select 1 from st_seat").is_empty()
  })
}

test "several members can join at once" {
  with_server(() => {
    ann = sign_up("ann")
    club = start_club(ann, "Guild")
    (code, people) = (new_code(ann, club), ["bo", "cy", "di"].map(name => sign_up(name)))
    expect tasks
      .map_index(6, at => join(people[at % 3], code).status())
      .all(status => status == 200)
    expect column(ann.get("{club}/members"), "name") == ["ann", "bo", "cy", "di"]
  })
}

test "a member can be in a hundred clubs, and no more" {
  with_server(() => {
    (ann, bo) = (sign_up("ann"), sign_up("bo"))
    clubs = List.filled_by(100, at => start_club(ann, "Guild {at}"))
    expect ann.post("/clubs", `{"name":"One more"}`).text_at("code") == "too_many_clubs"
    expect join(ann, new_code(bo, start_club(bo, "One more"))).text_at("code") == "too_many_clubs"
    expect join(ann, new_code(ann, clubs[0])).status() == 200
    expect test_db.rows("select 1 from st_seat").size == 101
  })
}

// ## A borrowed session

fn is_bad_password(reply: Reply) -> Bool {
  reply.status() == 403 and reply.text_at("code") == "bad_password"
}

test "joining a club takes the member's own password" {
  with_server(() => {
    ann = sign_up("ann")
    eves_password = "quartersawn white oak"
    eve = as_user("eve").with_login(anonymous().post("/signup", credentials("eve", eves_password)))
    club = start_club(eve, "Guild")
    code = eve.post("{club}/code", password_body(eves_password)).text_at("code")
    path = "{club}/layouts/{save(ann, "Desk", "Drawer").int_at("id")}"

    expect ann.post("/clubs/join", json.object().put("code", code).finish()).status() == 400
    for guess in ["blunt chisels", "", eves_password] {
      expect is_bad_password(ann.post("/clubs/join", joining_body(code, guess)))
    }

    expect column(ann.get("/clubs"), "name").is_empty() and eve.get(path).status() == 404

    for _ in 0..2 {
      joined = ann.post("/clubs/join", joining_body(code, usual_password))
      expect joined.status() == 200 and joined.text_at("name") == "Guild"
    }

    expect eve.get(path).status() == 200
    expect ann.post("/clubs/join", joining_body("no such code", usual_password)).status() == 404
  })
}

test "making a club's code takes the organizer's password" {
  with_server(() => {
    (ann, bob, cy) = (sign_up("ann"), sign_up("bob"), sign_up("cy"))
    club = start_club(ann, "Guild")
    old_code = new_code(ann, club)
    _ = join(bob, old_code)

    for person in [ann, bob, cy] {
      for body in ["", `{}`, `{"password":null}`] {
        expect person.post("{club}/code", body).status() == 400
      }

      expect is_bad_password(person.post("{club}/code", password_body("blunt chisels")))
    }

    right = password_body(usual_password)
    refusal = bob.post("{club}/code", right)
    expect refusal.status() == 403 and refusal.contains("Only the club's organizer")
    expect cy.post("{club}/code", right).status() == 404
    expect join(bob, old_code).status() == 200  // None of those ended the code.

    made = ann.post("{club}/code", right)
    expect made.status() == 201 and join(cy, old_code).status() == 404
    expect join(cy, made.text_at("code")).status() == 200
  })
}

test "the password is checked before the club is looked for" {
  with_server(() => {
    ann = sign_up("ann")
    expect is_bad_password(ann.post("/clubs/none/code", password_body("blunt chisels")))
    expect ann.post("/clubs/none/code", password_body(usual_password)).status() == 404
  })
}

test "a retry's key doesn't stand in for the password" {
  with_server(() => {
    (ann, bo) = (sign_up("ann"), sign_up("bo").with_header("idempotency-key", "k"))
    code = new_code(ann, start_club(ann, "Guild"))
    expect join(bo, code).status() == 200
    expect is_bad_password(bo.post("/clubs/join", joining_body(code, "blunt chisels")))
    expect join(bo, code).status() == 200
  })
}

test "wrong passwords are slowed and then refused, by one count for all the routes that ask" {
  with_server(() => {
    ann = sign_up("ann")
    club = start_club(ann, "Guild")
    guesses: List<(Text, Text)> = [
      ("/password", `{"old_password":"blunt chisels","new_password":"quartersawn white oak"}`),
      ("/clubs/join", joining_body(new_code(ann, club), "blunt chisels")),
      ("{club}/code", password_body("blunt chisels")),
    ]

    (first, second) = (guesses[each(0..3)], guesses[each(0..3)])
    began = Clock.monotonic()
    for _ in 0..5 { expect is_bad_password(ann.post(first.0, first.1)) }
    expect Clock.monotonic() - began < 1s

    for _ in 0..5 { expect is_bad_password(ann.post(second.0, second.1)) }
    expect Clock.monotonic() - began >= 7.5s
    expect ann.post(second.0, second.1).status() == 429
  })
}

// ## Restoring a backup

test "a restore ends the backup's sessions and codes, and a restart ends neither" {
  with_server(() => {
    (ann, bob) = (sign_up("ann"), sign_up("bob"))
    club = start_club(ann, "Guild")
    old_code = new_code(ann, club)
    saved = save(ann, "Desk", "Drawer")
    path = "/layouts/{saved.int_at("id")}"
    printed = ann.get("{path}/sheet")
    kill()
    start([])
    expect ann.get(path).status() == 200 and join(bob, old_code).status() == 200

    restart_as_restored()
    cy = sign_up("cy")
    expect ann.get(path).status() == 401
    expect join(cy, old_code).status() == 404

    ann_again = log_in("ann")
    expect ann_again.get(path).body == saved.body
    expect ann_again.get("{path}/sheet").body == printed.body

    code = new_code(ann_again, club)
    kill()
    start([])
    expect join(cy, code).status() == 200
  })
}

// ## Keeping members apart

type Person = ann | bo | cy
type Organizer = ann | cy

type Action =
  | save(Person)
  | delete(by: Person, owner: Person)
  | invite(Person, Organizer)
  | join_with_last_code(Person, Organizer)
  | remove(by: Person, who: Person, from: Organizer)
  | close(by: Person, club: Organizer)
  | restart
  | restore

type Actions = List<Action> where it.size <= 10

data ModelLayout { id: Int, owner: Person, body: Text, is_deleted: Bool = false }

data ModelClub {
  path: Text,
  organizer: Person,
  members: List<Person>,
  last_code: Text = "",
  code_works: Bool = false,
}

// Rules 6 and 9 of NOTES.md, on plain lists. Each method acts on the server too, and compares its
// reply.
data Model {
  clients: List<TestClient>,
  member_ids: List<Text>,
  clubs: List<ModelClub> = [],
  layouts: List<ModelLayout> = [],
}

// Everyone has a layout, and Bo is in both Ann's club and Cy's.
fn Model.new() -> Model {
  replies = Person.all.map(person => anonymous().post("/signup", credentials(person.name)))
  var model = Model {
    clients: Person.all.map(person => as_user(person.name).with_login(replies[Int(person)])),
    member_ids: replies.map(reply => reply.text_at("id")),
  }

  for organizer in [Person.ann, :cy] {
    path = start_club(model.clients[Int(organizer)], "Guild")
    model.clubs.push(ModelClub { path, organizer, members: [organizer] })
  }

  for person in Person.all { model.act(:save(person)) }
  for club in Organizer.all { model.act(:invite(:bo, club)) }
  model
}

fn Model.act(edit self, action: Action) {
  match action {
    :save(owner) => {
      saved = save(@clients[Int(owner)], "Desk", "Drawer")
      @layouts.push(ModelLayout { id: saved.int_at("id"), owner, body: saved.body })
    }
    :delete(by, owner) => {
      edit newest =
        @layouts.last_where(saved => saved.owner == owner) else panic("everyone has one")
      may_delete = by == owner and not newest.is_deleted
      expect @clients[Int(by)].delete("/layouts/{newest.id}").status()
        == if may_delete { 204 } else { 404 }
      if may_delete { newest.is_deleted = true }
    }
    :invite(person, which) => {
      edit club = @clubs[Int(which)]
      if club.members.is_empty() { return }
      club.last_code = new_code(@clients[Int(club.organizer)], club.path)
      club.code_works = true
      @act_joining(person, which)
    }
    :join_with_last_code(person, which) => @act_joining(person, which)
    :remove(by, who, which) => {
      edit club = @clubs[Int(which)]
      expected = if not club.members.has(by) {
        404
      } else if by != who and by != club.organizer {
        403
      } else if who == club.organizer {
        409
      } else if club.members.has(who) {
        204
      } else {
        404
      }

      expect @clients[Int(by)].delete("{club.path}/members/{@member_ids[Int(who)]}").status()
        == expected
      if expected == 204 {
        club.members.retain(person => person != who)
        club.code_works = false
      }
    }
    :close(by, which) => {
      edit club = @clubs[Int(which)]
      expected = if not club.members.has(by) {
        404
      } else if by == club.organizer {
        204
      } else {
        403
      }

      expect @clients[Int(by)].delete(club.path).status() == expected
      if expected == 204 {
        club.members.clear()
        club.code_works = false
      }
    }
    :restart => {
      kill()
      start([])
      @check_last_codes()
    }
    :restore => {
      restart_as_restored()
      expect @clients.all(client => client.get("/layouts").status() == 401)
      @clients = Person.all.map(person => log_in(person.name))
      for edit club in @clubs { club.code_works = false }
      @check_last_codes()
    }
  }
}

// An organizer can try their own club's code without changing anything.
fn Model.check_last_codes(edit self) {
  for which in Organizer.all { @act_joining(@clubs[Int(which)].organizer, which) }
}

fn Model.act_joining(edit self, person: Person, which: Organizer) {
  edit club = @clubs[Int(which)]
  expect join(@clients[Int(person)], club.last_code).status()
    == if club.code_works { 200 } else { 404 }
  if club.code_works { club.members.push_unique(person) }
}

// Expects the routes under `prefix` to show the layouts of exactly these owners, as they were
// saved.
fn Model.check_view(self, viewer: TestClient, prefix: Str, owners: [Person]) {
  var ids = List<Text>()
  for saved in @layouts.reversed() {
    path = "{prefix}/layouts/{saved.id}"
    if owners.has(saved.owner) and not saved.is_deleted {
      expect viewer.get(path).body == saved.body and viewer.get("{path}/sheet").status() == 200
      ids.push("{saved.id}")
    } else {
      expect viewer.get(path).status() == 404 and viewer.get("{path}/sheet").status() == 404
    }
  }

  listed = viewer.get("{prefix}/layouts")
  if owners.is_empty() { expect listed.status() == 404 } else { expect column(listed, "id") == ids }
}

fn Model.check_every_view(self) {
  for person in Person.all {
    viewer = @clients[Int(person)]
    @check_view(viewer, "", [person])
    for club in @clubs {
      @check_view(viewer, club.path, if club.members.has(person) { club.members } else { [] })
    }
  }
}

test "whatever people do, each sees just their own layouts and their clubs', as they were saved" (
  actions: Actions,
) {
  set_time_limit(120s)
  with_server(() => {
    var model = Model()
    model.check_every_view()  // This would fill a cache, if there were one to go stale.
    for action in actions { model.act(action) }
    model.check_every_view()
  })
}

// Cy has left Ann's club, and each of them is still in a club with Bo. Then Ann saves a secret.
fn keep_from_cy(save_secret: fn(TestClient, [TestClient]) -> Reply) {
  (ann, bo, cy) = (sign_up("ann"), sign_up("bo"), sign_up("cy"))
  (guild, school) = (start_club(ann, "Guild"), start_club(cy, "School"))
  code = new_code(ann, guild)
  for person in [bo, cy] { _ = join(person, code) }
  _ = join(bo, new_code(cy, school))
  expect cy.delete(member_path(cy, guild, "cy")).status() == 204
  _ = save(cy, "Desk", "Drawer")

  id = save_secret(ann, [cy, anonymous()]).int_at("id")

  // The requests that two_worlds makes up don't try one person's layout in another's club.
  for prefix in ["", guild[..], school[..]] {
    for ending in ["", "/{id}", "/{id}/sheet", "?limit=1"] {
      _ = cy.get("{prefix}/layouts{ending}")
    }
  }

  _ = cy.get("/layouts?project=Desk")
  _ = cy.delete("/layouts/{id}")
}

test "no reply to an outsider depends on what's in a layout" {
  set_time_limit(5m)
  two_worlds.run(
    with_server,
    worlds => keep_from_cy(
      (ann, outsiders) => worlds.secretly_either(
        owner: ann,
        outsiders,
        () => save(ann, "Desk", "Drawer"),
        () => save(ann, "Cradle", "Hood", Board { ..drawer, width: 373, tail_count: 5, ratio: 2 }),
      )
    ),
  )
}

// Everyone's layouts are numbered from one counter, so a new one's id shows that someone else has
// saved one. NOTES.md has that as a rule.
test "no reply to an outsider shows that a layout exists, apart from the id of their own next one" {
  set_time_limit(5m)
  two_worlds.run(
    with_server,
    worlds => keep_from_cy(
      (ann, outsiders) => worlds.secretly(owner: ann, outsiders, () => save(ann, "Desk", "Drawer"))
    ),
    except: ["POST /layouts"],
  )
}

// Each customer is a club, with a spare member for the test to remove.
fn set_up_club(name: Str) -> Customer {
  (organizer, member, spare) = (sign_up(name), sign_up("{name}-friend"), sign_up("{name}-spare"))
  club = start_club(organizer, "{name}'s guild")
  code = new_code(organizer, club)
  for person in [member, spare] { _ = join(person, code) }
  for person in [organizer, member] {
    for (part, board) in [("sides", drawer), ("drawer", sloped_drawer)] {
      _ = save(person, "{name}'s chest {part}", "{name}'s {part}", board)
    }
  }

  Customer {
    people: [organizer, member],
    refused: [(member, "POST /clubs/:club/code"), (member, "DELETE /clubs/:club")],
    leavers: [
      (spare, organizer.new_request("DELETE", member_path(organizer, club, "{name}-spare"), "")),
    ],
  }
}

// This finds each route by itself, and fails if one club's members can see or change another's
// data.
test "each route keeps strangers apart" {
  set_time_limit(5m)
  access_test.run(with_server, set_up_club, [
    :shared_input("POST /clubs/join", "code"),  // A code works for whoever is given it.
    :shared("/calculate"),                      // It reads nothing but its request.
    // These only end the caller's own session, whichever layout the path names.
    :shared("POST /layouts/:id/sheet/logout"),
    :shared("POST /clubs/:club/layouts/:id/sheet/logout"),
  ])
}
