// Like the claims in main.stet, these tests cover every route, including any that's added later.
// The server's other tests are in scenes/, by subject.
import keys { FakeKeys }
import server/access_test { Customer }
import server/scenarios { Reply, TestClient, anonymous }
import server/two_worlds
import ./layout { Board }
import ./scenes/tools {
  drawer, join, member_path, new_code, save, sign_up, sloped_drawer, start_club, with_server,
}

with scenarios
with Keys, KeyChecks = FakeKeys.with_keys(tools.secrets)

// Cy has left Ann's club, and each of them is still in a club with Bo. Then Ann saves a secret.
fn keep_from_cy(save_secret: fn(TestClient, [TestClient]) -> Reply) {
  (ann, bo, cy) = (sign_up("ann"), sign_up("bo"), sign_up("cy"))
  (guild, school) = (start_club(ann, "Guild"), start_club(cy, "School"))
  code = new_code(ann, guild)
  for person in [bo, cy] { _ = join(person, code) }
  _ = join(bo, new_code(cy, school))
  expect cy.delete(member_path(cy, guild, "cy")).status() == 204
  _ = save(cy, "Desk", "Drawer")

  id = save_secret(ann, [cy, anonymous()]).int_at("id")

  // The requests that two_worlds makes up don't try one person's layout in another's club.
  for prefix in ["", guild[..], school[..]] {
    for ending in ["", "/{id}", "/{id}/sheet", "?limit=1"] {
      _ = cy.get("{prefix}/layouts{ending}")
    }
  }

  _ = cy.get("/layouts?project=Desk")
  _ = cy.delete("/layouts/{id}")
}

test "no reply to an outsider depends on what's in a layout" {
  set_time_limit(5m)
  two_worlds.run(
    with_server,
    worlds => keep_from_cy(
      (ann, outsiders) => worlds.secretly_either(
        owner: ann,
        outsiders,
        () => save(ann, "Desk", "Drawer"),
        () => save(ann, "Cradle", "Hood", Board { ..drawer, width: 373, tail_count: 5, ratio: 2 }),
      )
    ),
  )
}

// Everyone's layouts are numbered from one counter, so a new one's id shows that someone else has
// saved one. NOTES.md has that as a rule.
test "no reply to an outsider shows that a layout exists, apart from the id of their own next one" {
  set_time_limit(5m)
  two_worlds.run(
    with_server,
    worlds => keep_from_cy(
      (ann, outsiders) => worlds.secretly(owner: ann, outsiders, () => save(ann, "Desk", "Drawer"))
    ),
    except: ["POST /layouts"],
  )
}

// Each customer is a club, with a spare member for the test to remove.
fn set_up_club(name: Str) -> Customer {
  (organizer, member, spare) = (sign_up(name), sign_up("{name}-friend"), sign_up("{name}-spare"))
  club = start_club(organizer, "{name}'s guild")
  code = new_code(organizer, club)
  for person in [member, spare] { _ = join(person, code) }
  for person in [organizer, member] {
    for (part, board) in [("sides", drawer), ("drawer", sloped_drawer)] {
      _ = save(person, "{name}'s chest {part}", "{name}'s {part}", board)
    }
  }

  Customer {
    people: [organizer, member],
    refused: [(member, "POST /clubs/:club/code"), (member, "DELETE /clubs/:club")],
    leavers: [
      (spare, organizer.new_request("DELETE", member_path(organizer, club, "{name}-spare"), "")),
    ],
  }
}

// This finds each route by itself, and fails if one club's members can see or change another's
// data.
test "each route keeps strangers apart" {
  set_time_limit(5m)
  access_test.run(with_server, set_up_club, [
    :shared_input("POST /clubs/join", "code"),  // A code works for whoever is given it.
    :shared("/calculate"),                      // It reads nothing but its request.
    // These only end the caller's own session, whichever layout the path names.
    :shared("POST /layouts/:id/sheet/logout"),
    :shared("POST /clubs/:club/layouts/:id/sheet/logout"),
  ])
}
