// Starting, joining and leaving clubs, and what their members see.
import json
import keys { FakeKeys }
import tasks
import server/scenarios { Reply, anonymous, kill, start }
import server/test_db
import ../layout { Board, Layout }
import ../printout
import ../sheet
import ./tools {
  calculate, column, drawer, join, login_form, member_path, new_code, password_body, save, sign_up,
  start_club, usual_password, with_server,
}

with scenarios
with Keys, KeyChecks = FakeKeys.with_keys(tools.secrets)

// Ann saves `board`, and the server crashes. Expects her and a clubmate to find it listed as
// `listed`, and to reopen and print it as it was calculated. Returns the saved layout and its
// sheet.
fn share_with_club(board: Board, listed: Str) -> (Reply, Text) {
  (ann, bob) = (sign_up("ann"), sign_up("bob"))
  club = start_club(ann, "Guild")
  _ = join(bob, new_code(ann, club))
  saved = save(ann, "Desk", "Drawer", board)
  expect saved.json_at("layout") == calculate(ann, board).body
  page = sheet.page("Desk", "Drawer", json.decode<Layout>(saved.json_at("layout"))).into_text()

  kill()
  start([])
  for (member, prefix) in [(ann, ""), (bob, club[..])] {
    expect member.get("{prefix}/layouts").json_at("items.0.board") == listed
    path = "{prefix}/layouts/{saved.int_at("id")}"
    expect member.get(path).body == saved.body and member.get("{path}/sheet").body == page
  }

  (saved, page)
}

test "a member joins a club with its latest code, which only the organizer can make" {
  with_server(() => {
    (ann, bo) = (sign_up("ann"), sign_up("bo"))
    club = start_club(ann, "Guild")
    expect join(bo, "").status() == 404

    (old_code, code) = (new_code(ann, club), new_code(ann, club))
    expect join(bo, old_code).status() == 404
    expect bo.get("{club}/members").status() == 404 and column(bo.get("/clubs"), "name").is_empty()

    expect join(bo, code).text_at("name") == "Guild"
    expect column(bo.get("/clubs"), "name") == ["Guild"]
    expect bo.post("{club}/code", password_body(usual_password)).status() == 403

    // Joining again changes nothing, even for the organizer.
    expect join(bo, code).status() == 200 and join(ann, code).status() == 200
    people = bo.get("{club}/members")
    expect column(people, "name") == ["ann", "bo"]
      and column(people, "role") == ["organizer", "member"]
  })
}

test "a club's members can see and print each other's layouts, but not delete them" {
  with_server(() => {
    (ann, bo, cy) = (sign_up("ann"), sign_up("bo"), sign_up("cy"))
    saved = save(bo, "Desk", "Drawer")
    id = saved.int_at("id")
    club = start_club(ann, "Guild")
    expect ann.get("{club}/layouts/{id}").status() == 404

    _ = join(bo, new_code(ann, club))
    _ = save(ann, "Tool chest", "Sides")
    for member in [ann, bo] {
      listed = member.get("{club}/layouts")
      expect column(listed, "name") == ["Sides", "Drawer"]
        and column(listed, "saved_by") == ["ann", "bo"]
    }

    expect ann.get("{club}/layouts/{id}").body == saved.body
    expect ann.delete("/layouts/{id}").status() == 404

    var browser = anonymous().with_cookies()
    expect browser.get("{club}/layouts/{id}/sheet").body.contains("<form")
    expect browser.post("{club}/layouts/{id}/sheet", login_form).body
      == bo.get("/layouts/{id}/sheet").body

    expect cy.get("{club}/layouts").status() == 404
      and cy.get("{club}/layouts/{id}").status() == 404
  })
}

test "a sloped layout is listed with its slope, and a club's members see it as it was saved" {
  with_server(() => {
    (saved, page) = share_with_club(
      Board { ..drawer, width: 640, thickness: 96, slope: 6 },
      listed: `{"width":640,"tail_count":4,"ratio":3.000,"min_pin":8,"thickness":96,"slope":6.000}`,
    )
    expect saved.int_at("layout.run") == 16 and saved.int_at("layout.baseline.marks.5") == 444
    expect printout.drawings_of(page)[1..].map(it => it.polygons("pin").size) == [4, 2]
  })
}

test "a layout is listed with its half_pin, and a club's members see it as it was saved" {
  with_server(() => {
    (_, page) = share_with_club(
      Board { width: 256, tail_count: 3, ratio: 14, min_pin: 4, half_pin: 16 },
      listed: `{"width":256,"tail_count":3,"ratio":14.000,"min_pin":4,"half_pin":16}`,
    )
    expect page.contains("<td>Half-pin</td><td>0</td><td>1/4</td>")
    expect page.contains("<td>Half-pin</td><td>3 3/4</td><td>4</td>")
  })
}

test "a name alone starts a club, and an outsider gets 404 before their query is looked at" {
  with_server(() => {
    (ann, bob) = (sign_up("ann"), sign_up("bob"))
    started = ann.post("/clubs", `{"name":"Guild"}`)
    expect started.status() == 201

    path = "/clubs/{started.text_at("id")}/layouts?foo=1"
    expect ann.get(path).status() == 400 and bob.get(path).status() == 404
  })
}

test "someone who is in two clubs doesn't open one to the other" {
  with_server(() => {
    (ann, bo, cy) = (sign_up("ann"), sign_up("bo"), sign_up("cy"))
    (guild, school) = (start_club(ann, "Guild"), start_club(cy, "School"))
    _ = join(bo, new_code(ann, guild))
    _ = join(bo, new_code(cy, school))
    _ = save(bo, "Desk", "Drawer")
    id = save(cy, "Stool", "Top").int_at("id")

    expect column(ann.get("{guild}/layouts"), "name") == ["Drawer"]
    expect column(cy.get("{school}/layouts"), "name") == ["Top", "Drawer"]
    for path in ["{guild}/layouts/{id}", "{school}/layouts/{id}", "{guild}/layouts/{id}/sheet"] {
      expect ann.get(path).status() == 404
    }
  })
}

test "whoever leaves or is removed stops seeing and being seen, and can't come back unasked" {
  with_server(() => {
    (ann, bo) = (sign_up("ann"), sign_up("bo"))
    club = start_club(ann, "Guild")
    code = new_code(ann, club)
    _ = join(bo, code)
    (anns, bos) =
      (save(ann, "Tool chest", "Sides").int_at("id"), save(bo, "Desk", "Drawer").int_at("id"))

    remover = if each(true, false) { ann } else { bo }
    expect remover.delete(member_path(ann, club, "bo")).status() == 204
    expect bo.get("{club}/layouts/{anns}").status() == 404
    expect ann.get("{club}/layouts/{bos}").status() == 404
    expect column(ann.get("{club}/layouts"), "name") == ["Sides"]
    expect bo.get("/layouts/{bos}").status() == 200

    expect join(bo, code).status() == 404
    expect join(bo, new_code(ann, club)).status() == 200
  })
}

test "only the organizer removes others or closes the club, and can't leave it" {
  with_server(() => {
    (ann, bo, cy) = (sign_up("ann"), sign_up("bo"), sign_up("cy"))
    club = start_club(ann, "Guild")
    code = new_code(ann, club)
    _ = join(bo, code)
    id = save(bo, "Desk", "Drawer").int_at("id")

    expect bo.delete(member_path(bo, club, "ann")).status() == 403
      and bo.delete(club).status() == 403
    expect ann.delete(member_path(ann, club, "ann")).text_at("code") == "is_organizer"
    expect ann.delete("{club}/members/nobody").status() == 404
    expect join(cy, code).status() == 200  // None of those ended the code.

    expect ann.delete(club).status() == 204
    expect ann.get("{club}/layouts/{id}").status() == 404 and join(cy, code).status() == 404
    expect column(bo.get("/clubs"), "name").is_empty() and bo.get("/layouts/{id}").status() == 200
  })
}

test "a member who joins again just as they're removed ends up outside" {
  with_server(() => {
    (ann, bo) = (sign_up("ann"), sign_up("bo"))
    club = start_club(ann, "Guild")
    code = new_code(ann, club)
    _ = join(bo, code)
    path = member_path(ann, club, "bo")
    statuses = simulate(
      only: [],
      () => tasks.map_index(
        2,
        at => (if at == 0 { ann.delete(path) } else { join(bo, code) }).status(),
      ),
    )
    expect statuses == [204, 200] or statuses == [204, 404]
    expect column(ann.get("{club}/members"), "name") == ["ann"]
  })
}

test "nobody is left in a club that closes as they join" {
  with_server(() => {
    (ann, bo) = (sign_up("ann"), sign_up("bo"))
    club = start_club(ann, "Guild")
    code = new_code(ann, club)
    statuses = simulate(
      only: [],
      () => tasks.map_index(
        2,
        at => (if at == 0 { ann.delete(club) } else { join(bo, code) }).status(),
      ),
    )
    expect statuses == [204, 200] or statuses == [204, 404]
    expect test_db.rows("select 1 from st_seat").is_empty()
  })
}

test "several members can join at once" {
  with_server(() => {
    ann = sign_up("ann")
    club = start_club(ann, "Guild")
    (code, people) = (new_code(ann, club), ["bo", "cy", "di"].map(name => sign_up(name)))
    expect tasks
      .map_index(6, at => join(people[at % 3], code).status())
      .all(status => status == 200)
    expect column(ann.get("{club}/members"), "name") == ["ann", "bo", "cy", "di"]
  })
}

test "a member can be in a hundred clubs, and no more" {
  with_server(() => {
    (ann, bo) = (sign_up("ann"), sign_up("bo"))
    clubs = List.filled_by(100, at => start_club(ann, "Guild {at}"))
    expect ann.post("/clubs", `{"name":"One more"}`).text_at("code") == "too_many_clubs"
    expect join(ann, new_code(bo, start_club(bo, "One more"))).text_at("code") == "too_many_clubs"
    expect join(ann, new_code(ann, clubs[0])).status() == 200
    expect test_db.rows("select 1 from st_seat").size == 101
  })
}
