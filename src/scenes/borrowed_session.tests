// What someone can't do with a member's session, unless they have the password too.
import json
import keys { FakeKeys }
import server/scenarios { Reply, anonymous, as_user }
import ./tools {
  column, credentials, join, joining_body, new_code, password_body, save, sign_up, start_club,
  usual_password, with_server,
}

with scenarios
with Keys, KeyChecks = FakeKeys.with_keys(tools.secrets)

fn is_bad_password(reply: Reply) -> Bool {
  reply.status() == 403 and reply.text_at("code") == "bad_password"
}

test "joining a club takes the member's own password" {
  with_server(() => {
    ann = sign_up("ann")
    eves_password = "quartersawn white oak"
    eve = as_user("eve").with_login(anonymous().post("/signup", credentials("eve", eves_password)))
    club = start_club(eve, "Guild")
    code = eve.post("{club}/code", password_body(eves_password)).text_at("code")
    path = "{club}/layouts/{save(ann, "Desk", "Drawer").int_at("id")}"

    expect ann.post("/clubs/join", json.object().put("code", code).finish()).status() == 400
    for guess in ["blunt chisels", "", eves_password] {
      expect is_bad_password(ann.post("/clubs/join", joining_body(code, guess)))
    }

    expect column(ann.get("/clubs"), "name").is_empty() and eve.get(path).status() == 404

    for _ in 0..2 {
      joined = ann.post("/clubs/join", joining_body(code, usual_password))
      expect joined.status() == 200 and joined.text_at("name") == "Guild"
    }

    expect eve.get(path).status() == 200
    expect ann.post("/clubs/join", joining_body("no such code", usual_password)).status() == 404
  })
}

test "making a club's code takes the organizer's password" {
  with_server(() => {
    (ann, bob, cy) = (sign_up("ann"), sign_up("bob"), sign_up("cy"))
    club = start_club(ann, "Guild")
    old_code = new_code(ann, club)
    _ = join(bob, old_code)

    for person in [ann, bob, cy] {
      for body in ["", `{}`, `{"password":null}`] {
        expect person.post("{club}/code", body).status() == 400
      }

      expect is_bad_password(person.post("{club}/code", password_body("blunt chisels")))
    }

    right = password_body(usual_password)
    refusal = bob.post("{club}/code", right)
    expect refusal.status() == 403 and refusal.contains("Only the club's organizer")
    expect cy.post("{club}/code", right).status() == 404
    expect join(bob, old_code).status() == 200  // None of those ended the code.

    made = ann.post("{club}/code", right)
    expect made.status() == 201 and join(cy, old_code).status() == 404
    expect join(cy, made.text_at("code")).status() == 200
  })
}

test "the password is checked before the club is looked for" {
  with_server(() => {
    ann = sign_up("ann")
    expect is_bad_password(ann.post("/clubs/none/code", password_body("blunt chisels")))
    expect ann.post("/clubs/none/code", password_body(usual_password)).status() == 404
  })
}

test "a retry's key doesn't stand in for the password" {
  with_server(() => {
    (ann, bo) = (sign_up("ann"), sign_up("bo").with_header("idempotency-key", "k"))
    code = new_code(ann, start_club(ann, "Guild"))
    expect join(bo, code).status() == 200
    expect is_bad_password(bo.post("/clubs/join", joining_body(code, "blunt chisels")))
    expect join(bo, code).status() == 200
  })
}

test "wrong passwords are slowed and then refused, by one count for all the routes that ask" {
  with_server(() => {
    ann = sign_up("ann")
    club = start_club(ann, "Guild")
    guesses: List<(Text, Text)> = [
      ("/password", `{"old_password":"blunt chisels","new_password":"quartersawn white oak"}`),
      ("/clubs/join", joining_body(new_code(ann, club), "blunt chisels")),
      ("{club}/code", password_body("blunt chisels")),
    ]

    (first, second) = (guesses[each(0..3)], guesses[each(0..3)])
    began = Clock.monotonic()
    for _ in 0..5 { expect is_bad_password(ann.post(first.0, first.1)) }
    expect Clock.monotonic() - began < 1s

    for _ in 0..5 { expect is_bad_password(ann.post(second.0, second.1)) }
    expect Clock.monotonic() - began >= 7.5s
    expect ann.post(second.0, second.1).status() == 429
  })
}
