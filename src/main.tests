// These tests run the real server beside an empty database, on a simulated network and clock.
import json
import keys { FakeKeys }
import tasks
import server/access_test { Customer }
import server/scenarios { Reply, TestClient, anonymous, as_user, kill, start }
import server/test_db
import server/two_worlds
import ./layout { Board, Layout }
import ./printout
import ./sheet
import ./scenes/tools {
  calculate, column, credentials, drawer, join, joining_body, log_in, login_form, member_path,
  new_code, password_body, restart_as_restored, save, sign_up, sloped_drawer, start_club,
  usual_password, with_server,
}

with scenarios
with Keys, KeyChecks = FakeKeys.with_keys(tools.secrets)

// ## Clubs

test "a member joins a club with its latest code, which only the organizer can make" {
  with_server(() => {
    (ann, bo) = (sign_up("ann"), sign_up("bo"))
    club = start_club(ann, "Guild")
    expect join(bo, "").status() == 404

    (old_code, code) = (new_code(ann, club), new_code(ann, club))
    expect join(bo, old_code).status() == 404
    expect bo.get("{club}/members").status() == 404 and column(bo.get("/clubs"), "name").is_empty()

    expect join(bo, code).text_at("name") == "Guild"
    expect column(bo.get("/clubs"), "name") == ["Guild"]
    expect bo.post("{club}/code", password_body(usual_password)).status() == 403

    // Joining again changes nothing, even for the organizer.
    expect join(bo, code).status() == 200 and join(ann, code).status() == 200
    people = bo.get("{club}/members")
    expect column(people, "name") == ["ann", "bo"]
      and column(people, "role") == ["organizer", "member"]
  })
}

test "a club's members can see and print each other's layouts, but not delete them" {
  with_server(() => {
    (ann, bo, cy) = (sign_up("ann"), sign_up("bo"), sign_up("cy"))
    saved = save(bo, "Desk", "Drawer")
    id = saved.int_at("id")
    club = start_club(ann, "Guild")
    expect ann.get("{club}/layouts/{id}").status() == 404

    _ = join(bo, new_code(ann, club))
    _ = save(ann, "Tool chest", "Sides")
    for member in [ann, bo] {
      listed = member.get("{club}/layouts")
      expect column(listed, "name") == ["Sides", "Drawer"]
        and column(listed, "saved_by") == ["ann", "bo"]
    }

    expect ann.get("{club}/layouts/{id}").body == saved.body
    expect ann.delete("/layouts/{id}").status() == 404

    var browser = anonymous().with_cookies()
    expect browser.get("{club}/layouts/{id}/sheet").body.contains("<form")
    expect browser.post("{club}/layouts/{id}/sheet", login_form).body
      == bo.get("/layouts/{id}/sheet").body

    expect cy.get("{club}/layouts").status() == 404
      and cy.get("{club}/layouts/{id}").status() == 404
  })
}

// Ann saves `board`, and the server crashes. Expects her and a clubmate to find it listed as
// `listed`, and to reopen and print it as it was calculated. Returns the saved layout and its
// sheet.
fn share_with_club(board: Board, listed: Str) -> (Reply, Text) {
  (ann, bob) = (sign_up("ann"), sign_up("bob"))
  club = start_club(ann, "Guild")
  _ = join(bob, new_code(ann, club))
  saved = save(ann, "Desk", "Drawer", board)
  expect saved.json_at("layout") == calculate(ann, board).body
  page = sheet.page("Desk", "Drawer", json.decode<Layout>(saved.json_at("layout"))).into_text()

  kill()
  start([])
  for (member, prefix) in [(ann, ""), (bob, club[..])] {
    expect member.get("{prefix}/layouts").json_at("items.0.board") == listed
    path = "{prefix}/layouts/{saved.int_at("id")}"
    expect member.get(path).body == saved.body and member.get("{path}/sheet").body == page
  }

  (saved, page)
}

test "a sloped layout is listed with its slope, and a club's members see it as it was saved" {
  with_server(() => {
    (saved, page) = share_with_club(
      Board { ..drawer, width: 640, thickness: 96, slope: 6 },
      listed: `{"width":640,"tail_count":4,"ratio":3.000,"min_pin":8,"thickness":96,"slope":6.000}`,
    )
    expect saved.int_at("layout.run") == 16 and saved.int_at("layout.baseline.marks.5") == 444
    expect printout.drawings_of(page)[1..].map(it => it.polygons("pin").size) == [4, 2]
  })
}

test "a layout is listed with its half_pin, and a club's members see it as it was saved" {
  with_server(() => {
    (_, page) = share_with_club(
      Board { width: 256, tail_count: 3, ratio: 14, min_pin: 4, half_pin: 16 },
      listed: `{"width":256,"tail_count":3,"ratio":14.000,"min_pin":4,"half_pin":16}`,
    )
    expect page.contains("<td>Half-pin</td><td>0</td><td>1/4</td>")
    expect page.contains("<td>Half-pin</td><td>3 3/4</td><td>4</td>")
  })
}

test "a name alone starts a club, and an outsider gets 404 before their query is looked at" {
  with_server(() => {
    (ann, bob) = (sign_up("ann"), sign_up("bob"))
    started = ann.post("/clubs", `{"name":"Guild"}`)
    expect started.status() == 201

    path = "/clubs/{started.text_at("id")}/layouts?foo=1"
    expect ann.get(path).status() == 400 and bob.get(path).status() == 404
  })
}

test "someone who is in two clubs doesn't open one to the other" {
  with_server(() => {
    (ann, bo, cy) = (sign_up("ann"), sign_up("bo"), sign_up("cy"))
    (guild, school) = (start_club(ann, "Guild"), start_club(cy, "School"))
    _ = join(bo, new_code(ann, guild))
    _ = join(bo, new_code(cy, school))
    _ = save(bo, "Desk", "Drawer")
    id = save(cy, "Stool", "Top").int_at("id")

    expect column(ann.get("{guild}/layouts"), "name") == ["Drawer"]
    expect column(cy.get("{school}/layouts"), "name") == ["Top", "Drawer"]
    for path in ["{guild}/layouts/{id}", "{school}/layouts/{id}", "{guild}/layouts/{id}/sheet"] {
      expect ann.get(path).status() == 404
    }
  })
}

test "whoever leaves or is removed stops seeing and being seen, and can't come back unasked" {
  with_server(() => {
    (ann, bo) = (sign_up("ann"), sign_up("bo"))
    club = start_club(ann, "Guild")
    code = new_code(ann, club)
    _ = join(bo, code)
    (anns, bos) =
      (save(ann, "Tool chest", "Sides").int_at("id"), save(bo, "Desk", "Drawer").int_at("id"))

    remover = if each(true, false) { ann } else { bo }
    expect remover.delete(member_path(ann, club, "bo")).status() == 204
    expect bo.get("{club}/layouts/{anns}").status() == 404
    expect ann.get("{club}/layouts/{bos}").status() == 404
    expect column(ann.get("{club}/layouts"), "name") == ["Sides"]
    expect bo.get("/layouts/{bos}").status() == 200

    expect join(bo, code).status() == 404
    expect join(bo, new_code(ann, club)).status() == 200
  })
}

test "only the organizer removes others or closes the club, and can't leave it" {
  with_server(() => {
    (ann, bo, cy) = (sign_up("ann"), sign_up("bo"), sign_up("cy"))
    club = start_club(ann, "Guild")
    code = new_code(ann, club)
    _ = join(bo, code)
    id = save(bo, "Desk", "Drawer").int_at("id")

    expect bo.delete(member_path(bo, club, "ann")).status() == 403
      and bo.delete(club).status() == 403
    expect ann.delete(member_path(ann, club, "ann")).text_at("code") == "is_organizer"
    expect ann.delete("{club}/members/nobody").status() == 404
    expect join(cy, code).status() == 200  // None of those ended the code.

    expect ann.delete(club).status() == 204
    expect ann.get("{club}/layouts/{id}").status() == 404 and join(cy, code).status() == 404
    expect column(bo.get("/clubs"), "name").is_empty() and bo.get("/layouts/{id}").status() == 200
  })
}

test "a member who joins again just as they're removed ends up outside" {
  with_server(() => {
    (ann, bo) = (sign_up("ann"), sign_up("bo"))
    club = start_club(ann, "Guild")
    code = new_code(ann, club)
    _ = join(bo, code)
    path = member_path(ann, club, "bo")
    statuses = simulate(
      only: [],
      () => tasks.map_index(
        2,
        at => (if at == 0 { ann.delete(path) } else { join(bo, code) }).status(),
      ),
    )
    expect statuses == [204, 200] or statuses == [204, 404]
    expect column(ann.get("{club}/members"), "name") == ["ann"]
  })
}

test "nobody is left in a club that closes as they join" {
  with_server(() => {
    (ann, bo) = (sign_up("ann"), sign_up("bo"))
    club = start_club(ann, "Guild")
    code = new_code(ann, club)
    statuses = simulate(
      only: [],
      () => tasks.map_index(
        2,
        at => (if at == 0 { ann.delete(club) } else { join(bo, code) }).status(),
      ),
    )
    expect statuses == [204, 200] or statuses == [204, 404]
    expect test_db.rows("select 1 from st_seat").is_empty()
  })
}

test "several members can join at once" {
  with_server(() => {
    ann = sign_up("ann")
    club = start_club(ann, "Guild")
    (code, people) = (new_code(ann, club), ["bo", "cy", "di"].map(name => sign_up(name)))
    expect tasks
      .map_index(6, at => join(people[at % 3], code).status())
      .all(status => status == 200)
    expect column(ann.get("{club}/members"), "name") == ["ann", "bo", "cy", "di"]
  })
}

test "a member can be in a hundred clubs, and no more" {
  with_server(() => {
    (ann, bo) = (sign_up("ann"), sign_up("bo"))
    clubs = List.filled_by(100, at => start_club(ann, "Guild {at}"))
    expect ann.post("/clubs", `{"name":"One more"}`).text_at("code") == "too_many_clubs"
    expect join(ann, new_code(bo, start_club(bo, "One more"))).text_at("code") == "too_many_clubs"
    expect join(ann, new_code(ann, clubs[0])).status() == 200
    expect test_db.rows("select 1 from st_seat").size == 101
  })
}

// ## A borrowed session

fn is_bad_password(reply: Reply) -> Bool {
  reply.status() == 403 and reply.text_at("code") == "bad_password"
}

test "joining a club takes the member's own password" {
  with_server(() => {
    ann = sign_up("ann")
    eves_password = "quartersawn white oak"
    eve = as_user("eve").with_login(anonymous().post("/signup", credentials("eve", eves_password)))
    club = start_club(eve, "Guild")
    code = eve.post("{club}/code", password_body(eves_password)).text_at("code")
    path = "{club}/layouts/{save(ann, "Desk", "Drawer").int_at("id")}"

    expect ann.post("/clubs/join", json.object().put("code", code).finish()).status() == 400
    for guess in ["blunt chisels", "", eves_password] {
      expect is_bad_password(ann.post("/clubs/join", joining_body(code, guess)))
    }

    expect column(ann.get("/clubs"), "name").is_empty() and eve.get(path).status() == 404

    for _ in 0..2 {
      joined = ann.post("/clubs/join", joining_body(code, usual_password))
      expect joined.status() == 200 and joined.text_at("name") == "Guild"
    }

    expect eve.get(path).status() == 200
    expect ann.post("/clubs/join", joining_body("no such code", usual_password)).status() == 404
  })
}

test "making a club's code takes the organizer's password" {
  with_server(() => {
    (ann, bob, cy) = (sign_up("ann"), sign_up("bob"), sign_up("cy"))
    club = start_club(ann, "Guild")
    old_code = new_code(ann, club)
    _ = join(bob, old_code)

    for person in [ann, bob, cy] {
      for body in ["", `{}`, `{"password":null}`] {
        expect person.post("{club}/code", body).status() == 400
      }

      expect is_bad_password(person.post("{club}/code", password_body("blunt chisels")))
    }

    right = password_body(usual_password)
    refusal = bob.post("{club}/code", right)
    expect refusal.status() == 403 and refusal.contains("Only the club's organizer")
    expect cy.post("{club}/code", right).status() == 404
    expect join(bob, old_code).status() == 200  // None of those ended the code.

    made = ann.post("{club}/code", right)
    expect made.status() == 201 and join(cy, old_code).status() == 404
    expect join(cy, made.text_at("code")).status() == 200
  })
}

test "the password is checked before the club is looked for" {
  with_server(() => {
    ann = sign_up("ann")
    expect is_bad_password(ann.post("/clubs/none/code", password_body("blunt chisels")))
    expect ann.post("/clubs/none/code", password_body(usual_password)).status() == 404
  })
}

test "a retry's key doesn't stand in for the password" {
  with_server(() => {
    (ann, bo) = (sign_up("ann"), sign_up("bo").with_header("idempotency-key", "k"))
    code = new_code(ann, start_club(ann, "Guild"))
    expect join(bo, code).status() == 200
    expect is_bad_password(bo.post("/clubs/join", joining_body(code, "blunt chisels")))
    expect join(bo, code).status() == 200
  })
}

test "wrong passwords are slowed and then refused, by one count for all the routes that ask" {
  with_server(() => {
    ann = sign_up("ann")
    club = start_club(ann, "Guild")
    guesses: List<(Text, Text)> = [
      ("/password", `{"old_password":"blunt chisels","new_password":"quartersawn white oak"}`),
      ("/clubs/join", joining_body(new_code(ann, club), "blunt chisels")),
      ("{club}/code", password_body("blunt chisels")),
    ]

    (first, second) = (guesses[each(0..3)], guesses[each(0..3)])
    began = Clock.monotonic()
    for _ in 0..5 { expect is_bad_password(ann.post(first.0, first.1)) }
    expect Clock.monotonic() - began < 1s

    for _ in 0..5 { expect is_bad_password(ann.post(second.0, second.1)) }
    expect Clock.monotonic() - began >= 7.5s
    expect ann.post(second.0, second.1).status() == 429
  })
}

// ## Restoring a backup

test "a restore ends the backup's sessions and codes, and a restart ends neither" {
  with_server(() => {
    (ann, bob) = (sign_up("ann"), sign_up("bob"))
    club = start_club(ann, "Guild")
    old_code = new_code(ann, club)
    saved = save(ann, "Desk", "Drawer")
    path = "/layouts/{saved.int_at("id")}"
    printed = ann.get("{path}/sheet")
    kill()
    start([])
    expect ann.get(path).status() == 200 and join(bob, old_code).status() == 200

    restart_as_restored()
    cy = sign_up("cy")
    expect ann.get(path).status() == 401
    expect join(cy, old_code).status() == 404

    ann_again = log_in("ann")
    expect ann_again.get(path).body == saved.body
    expect ann_again.get("{path}/sheet").body == printed.body

    code = new_code(ann_again, club)
    kill()
    start([])
    expect join(cy, code).status() == 200
  })
}

// ## Keeping members apart

type Person = ann | bo | cy
type Organizer = ann | cy

type Action =
  | save(Person)
  | delete(by: Person, owner: Person)
  | invite(Person, Organizer)
  | join_with_last_code(Person, Organizer)
  | remove(by: Person, who: Person, from: Organizer)
  | close(by: Person, club: Organizer)
  | restart
  | restore

type Actions = List<Action> where it.size <= 10

data ModelLayout { id: Int, owner: Person, body: Text, is_deleted: Bool = false }

data ModelClub {
  path: Text,
  organizer: Person,
  members: List<Person>,
  last_code: Text = "",
  code_works: Bool = false,
}

// Rules 6 and 9 of NOTES.md, on plain lists. Each method acts on the server too, and compares its
// reply.
data Model {
  clients: List<TestClient>,
  member_ids: List<Text>,
  clubs: List<ModelClub> = [],
  layouts: List<ModelLayout> = [],
}

// Everyone has a layout, and Bo is in both Ann's club and Cy's.
fn Model.new() -> Model {
  replies = Person.all.map(person => anonymous().post("/signup", credentials(person.name)))
  var model = Model {
    clients: Person.all.map(person => as_user(person.name).with_login(replies[Int(person)])),
    member_ids: replies.map(reply => reply.text_at("id")),
  }

  for organizer in [Person.ann, :cy] {
    path = start_club(model.clients[Int(organizer)], "Guild")
    model.clubs.push(ModelClub { path, organizer, members: [organizer] })
  }

  for person in Person.all { model.act(:save(person)) }
  for club in Organizer.all { model.act(:invite(:bo, club)) }
  model
}

fn Model.act(edit self, action: Action) {
  match action {
    :save(owner) => {
      saved = save(@clients[Int(owner)], "Desk", "Drawer")
      @layouts.push(ModelLayout { id: saved.int_at("id"), owner, body: saved.body })
    }
    :delete(by, owner) => {
      edit newest =
        @layouts.last_where(saved => saved.owner == owner) else panic("everyone has one")
      may_delete = by == owner and not newest.is_deleted
      expect @clients[Int(by)].delete("/layouts/{newest.id}").status()
        == if may_delete { 204 } else { 404 }
      if may_delete { newest.is_deleted = true }
    }
    :invite(person, which) => {
      edit club = @clubs[Int(which)]
      if club.members.is_empty() { return }
      club.last_code = new_code(@clients[Int(club.organizer)], club.path)
      club.code_works = true
      @act_joining(person, which)
    }
    :join_with_last_code(person, which) => @act_joining(person, which)
    :remove(by, who, which) => {
      edit club = @clubs[Int(which)]
      expected = if not club.members.has(by) {
        404
      } else if by != who and by != club.organizer {
        403
      } else if who == club.organizer {
        409
      } else if club.members.has(who) {
        204
      } else {
        404
      }

      expect @clients[Int(by)].delete("{club.path}/members/{@member_ids[Int(who)]}").status()
        == expected
      if expected == 204 {
        club.members.retain(person => person != who)
        club.code_works = false
      }
    }
    :close(by, which) => {
      edit club = @clubs[Int(which)]
      expected = if not club.members.has(by) {
        404
      } else if by == club.organizer {
        204
      } else {
        403
      }

      expect @clients[Int(by)].delete(club.path).status() == expected
      if expected == 204 {
        club.members.clear()
        club.code_works = false
      }
    }
    :restart => {
      kill()
      start([])
      @check_last_codes()
    }
    :restore => {
      restart_as_restored()
      expect @clients.all(client => client.get("/layouts").status() == 401)
      @clients = Person.all.map(person => log_in(person.name))
      for edit club in @clubs { club.code_works = false }
      @check_last_codes()
    }
  }
}

// An organizer can try their own club's code without changing anything.
fn Model.check_last_codes(edit self) {
  for which in Organizer.all { @act_joining(@clubs[Int(which)].organizer, which) }
}

fn Model.act_joining(edit self, person: Person, which: Organizer) {
  edit club = @clubs[Int(which)]
  expect join(@clients[Int(person)], club.last_code).status()
    == if club.code_works { 200 } else { 404 }
  if club.code_works { club.members.push_unique(person) }
}

// Expects the routes under `prefix` to show the layouts of exactly these owners, as they were
// saved.
fn Model.check_view(self, viewer: TestClient, prefix: Str, owners: [Person]) {
  var ids = List<Text>()
  for saved in @layouts.reversed() {
    path = "{prefix}/layouts/{saved.id}"
    if owners.has(saved.owner) and not saved.is_deleted {
      expect viewer.get(path).body == saved.body and viewer.get("{path}/sheet").status() == 200
      ids.push("{saved.id}")
    } else {
      expect viewer.get(path).status() == 404 and viewer.get("{path}/sheet").status() == 404
    }
  }

  listed = viewer.get("{prefix}/layouts")
  if owners.is_empty() { expect listed.status() == 404 } else { expect column(listed, "id") == ids }
}

fn Model.check_every_view(self) {
  for person in Person.all {
    viewer = @clients[Int(person)]
    @check_view(viewer, "", [person])
    for club in @clubs {
      @check_view(viewer, club.path, if club.members.has(person) { club.members } else { [] })
    }
  }
}

test "whatever people do, each sees just their own layouts and their clubs', as they were saved" (
  actions: Actions,
) {
  set_time_limit(120s)
  with_server(() => {
    var model = Model()
    model.check_every_view()  // This would fill a cache, if there were one to go stale.
    for action in actions { model.act(action) }
    model.check_every_view()
  })
}

// Cy has left Ann's club, and each of them is still in a club with Bo. Then Ann saves a secret.
fn keep_from_cy(save_secret: fn(TestClient, [TestClient]) -> Reply) {
  (ann, bo, cy) = (sign_up("ann"), sign_up("bo"), sign_up("cy"))
  (guild, school) = (start_club(ann, "Guild"), start_club(cy, "School"))
  code = new_code(ann, guild)
  for person in [bo, cy] { _ = join(person, code) }
  _ = join(bo, new_code(cy, school))
  expect cy.delete(member_path(cy, guild, "cy")).status() == 204
  _ = save(cy, "Desk", "Drawer")

  id = save_secret(ann, [cy, anonymous()]).int_at("id")

  // The requests that two_worlds makes up don't try one person's layout in another's club.
  for prefix in ["", guild[..], school[..]] {
    for ending in ["", "/{id}", "/{id}/sheet", "?limit=1"] {
      _ = cy.get("{prefix}/layouts{ending}")
    }
  }

  _ = cy.get("/layouts?project=Desk")
  _ = cy.delete("/layouts/{id}")
}

test "no reply to an outsider depends on what's in a layout" {
  set_time_limit(5m)
  two_worlds.run(
    with_server,
    worlds => keep_from_cy(
      (ann, outsiders) => worlds.secretly_either(
        owner: ann,
        outsiders,
        () => save(ann, "Desk", "Drawer"),
        () => save(ann, "Cradle", "Hood", Board { ..drawer, width: 373, tail_count: 5, ratio: 2 }),
      )
    ),
  )
}

// Everyone's layouts are numbered from one counter, so a new one's id shows that someone else has
// saved one. NOTES.md has that as a rule.
test "no reply to an outsider shows that a layout exists, apart from the id of their own next one" {
  set_time_limit(5m)
  two_worlds.run(
    with_server,
    worlds => keep_from_cy(
      (ann, outsiders) => worlds.secretly(owner: ann, outsiders, () => save(ann, "Desk", "Drawer"))
    ),
    except: ["POST /layouts"],
  )
}

// Each customer is a club, with a spare member for the test to remove.
fn set_up_club(name: Str) -> Customer {
  (organizer, member, spare) = (sign_up(name), sign_up("{name}-friend"), sign_up("{name}-spare"))
  club = start_club(organizer, "{name}'s guild")
  code = new_code(organizer, club)
  for person in [member, spare] { _ = join(person, code) }
  for person in [organizer, member] {
    for (part, board) in [("sides", drawer), ("drawer", sloped_drawer)] {
      _ = save(person, "{name}'s chest {part}", "{name}'s {part}", board)
    }
  }

  Customer {
    people: [organizer, member],
    refused: [(member, "POST /clubs/:club/code"), (member, "DELETE /clubs/:club")],
    leavers: [
      (spare, organizer.new_request("DELETE", member_path(organizer, club, "{name}-spare"), "")),
    ],
  }
}

// This finds each route by itself, and fails if one club's members can see or change another's
// data.
test "each route keeps strangers apart" {
  set_time_limit(5m)
  access_test.run(with_server, set_up_club, [
    :shared_input("POST /clubs/join", "code"),  // A code works for whoever is given it.
    :shared("/calculate"),                      // It reads nothing but its request.
    // These only end the caller's own session, whichever layout the path names.
    :shared("POST /layouts/:id/sheet/logout"),
    :shared("POST /clubs/:club/layouts/:id/sheet/logout"),
  ])
}
