// Runs random histories of three people and two clubs, and compares the server with a model.
import keys { FakeKeys }
import server/scenarios { TestClient, anonymous, as_user, kill, start }
import ./tools {
  column, credentials, join, log_in, new_code, restart_as_restored, save, start_club, with_server,
}

with scenarios
with Keys, KeyChecks = FakeKeys.with_keys(tools.secrets)

type Person = ann | bo | cy
type Organizer = ann | cy

type Action =
  | save(Person)
  | delete(by: Person, owner: Person)
  | invite(Person, Organizer)
  | join_with_last_code(Person, Organizer)
  | remove(by: Person, who: Person, from: Organizer)
  | close(by: Person, club: Organizer)
  | restart
  | restore

type Actions = List<Action> where it.size <= 10

data ModelLayout { id: Int, owner: Person, body: Text, is_deleted: Bool = false }

data ModelClub {
  path: Text,
  organizer: Person,
  members: List<Person>,
  last_code: Text = "",
  code_works: Bool = false,
}

// Rules 6 and 9 of NOTES.md, on plain lists. Each method acts on the server too, and compares its
// reply.
data Model {
  clients: List<TestClient>,
  member_ids: List<Text>,
  clubs: List<ModelClub> = [],
  layouts: List<ModelLayout> = [],
}

// Everyone has a layout, and Bo is in both Ann's club and Cy's.
fn Model.new() -> Model {
  replies = Person.all.map(person => anonymous().post("/signup", credentials(person.name)))
  var model = Model {
    clients: Person.all.map(person => as_user(person.name).with_login(replies[Int(person)])),
    member_ids: replies.map(reply => reply.text_at("id")),
  }

  for organizer in [Person.ann, :cy] {
    path = start_club(model.clients[Int(organizer)], "Guild")
    model.clubs.push(ModelClub { path, organizer, members: [organizer] })
  }

  for person in Person.all { model.act(:save(person)) }
  for club in Organizer.all { model.act(:invite(:bo, club)) }
  model
}

fn Model.act(edit self, action: Action) {
  match action {
    :save(owner) => {
      saved = save(@clients[Int(owner)], "Desk", "Drawer")
      @layouts.push(ModelLayout { id: saved.int_at("id"), owner, body: saved.body })
    }
    :delete(by, owner) => {
      edit newest =
        @layouts.last_where(saved => saved.owner == owner) else panic("everyone has one")
      may_delete = by == owner and not newest.is_deleted
      expect @clients[Int(by)].delete("/layouts/{newest.id}").status()
        == if may_delete { 204 } else { 404 }
      if may_delete { newest.is_deleted = true }
    }
    :invite(person, which) => {
      edit club = @clubs[Int(which)]
      if club.members.is_empty() { return }
      club.last_code = new_code(@clients[Int(club.organizer)], club.path)
      club.code_works = true
      @act_joining(person, which)
    }
    :join_with_last_code(person, which) => @act_joining(person, which)
    :remove(by, who, which) => {
      edit club = @clubs[Int(which)]
      expected = if not club.members.has(by) {
        404
      } else if by != who and by != club.organizer {
        403
      } else if who == club.organizer {
        409
      } else if club.members.has(who) {
        204
      } else {
        404
      }

      expect @clients[Int(by)].delete("{club.path}/members/{@member_ids[Int(who)]}").status()
        == expected
      if expected == 204 {
        club.members.retain(person => person != who)
        club.code_works = false
      }
    }
    :close(by, which) => {
      edit club = @clubs[Int(which)]
      expected = if not club.members.has(by) {
        404
      } else if by == club.organizer {
        204
      } else {
        403
      }

      expect @clients[Int(by)].delete(club.path).status() == expected
      if expected == 204 {
        club.members.clear()
        club.code_works = false
      }
    }
    :restart => {
      kill()
      start([])
      @check_last_codes()
    }
    :restore => {
      restart_as_restored()
      expect @clients.all(client => client.get("/layouts").status() == 401)
      @clients = Person.all.map(person => log_in(person.name))
      for edit club in @clubs { club.code_works = false }
      @check_last_codes()
    }
  }
}

// An organizer can try their own club's code without changing anything.
fn Model.check_last_codes(edit self) {
  for which in Organizer.all { @act_joining(@clubs[Int(which)].organizer, which) }
}

fn Model.act_joining(edit self, person: Person, which: Organizer) {
  edit club = @clubs[Int(which)]
  expect join(@clients[Int(person)], club.last_code).status()
    == if club.code_works { 200 } else { 404 }
  if club.code_works { club.members.push_unique(person) }
}

// Expects the routes under `prefix` to show the layouts of exactly these owners, as they were
// saved.
fn Model.check_view(self, viewer: TestClient, prefix: Str, owners: [Person]) {
  var ids = List<Text>()
  for saved in @layouts.reversed() {
    path = "{prefix}/layouts/{saved.id}"
    if owners.has(saved.owner) and not saved.is_deleted {
      expect viewer.get(path).body == saved.body and viewer.get("{path}/sheet").status() == 200
      ids.push("{saved.id}")
    } else {
      expect viewer.get(path).status() == 404 and viewer.get("{path}/sheet").status() == 404
    }
  }

  listed = viewer.get("{prefix}/layouts")
  if owners.is_empty() { expect listed.status() == 404 } else { expect column(listed, "id") == ids }
}

fn Model.check_every_view(self) {
  for person in Person.all {
    viewer = @clients[Int(person)]
    @check_view(viewer, "", [person])
    for club in @clubs {
      @check_view(viewer, club.path, if club.members.has(person) { club.members } else { [] })
    }
  }
}

test "whatever people do, each sees just their own layouts and their clubs', as they were saved" (
  actions: Actions,
) {
  set_time_limit(120s)
  with_server(() => {
    var model = Model()
    model.check_every_view()  // This would fill a cache, if there were one to go stale.
    for action in actions { model.act(action) }
    model.check_every_view()
  })
}
