// Starting on a restored backup. test/server.py makes and restores a real one.
import keys { FakeKeys }
import server/scenarios { kill, start }
import ./tools {
  join, log_in, new_code, restart_as_restored, save, sign_up, start_club, with_server,
}

with scenarios
with Keys, KeyChecks = FakeKeys.with_keys(tools.secrets)

test "a restore ends the backup's sessions and codes, and a restart ends neither" {
  with_server(() => {
    (ann, bob) = (sign_up("ann"), sign_up("bob"))
    club = start_club(ann, "Guild")
    old_code = new_code(ann, club)
    saved = save(ann, "Desk", "Drawer")
    path = "/layouts/{saved.int_at("id")}"
    printed = ann.get("{path}/sheet")
    kill()
    start([])
    expect ann.get(path).status() == 200 and join(bob, old_code).status() == 200

    restart_as_restored()
    cy = sign_up("cy")
    expect ann.get(path).status() == 401
    expect join(cy, old_code).status() == 404

    ann_again = log_in("ann")
    expect ann_again.get(path).body == saved.body
    expect ann_again.get("{path}/sheet").body == printed.body

    code = new_code(ann_again, club)
    kill()
    start([])
    expect join(cy, code).status() == 200
  })
}
