// The routes for woodworking clubs.
import error
import json { Json }
import sql { Row }
import server/auth
import server/db { Page, Tx }
import server/http { Created, SignedIn }
import server/row
import server/row_ids { Id }
import server/verbs { Verbs }
import ./access { ClubMember, Clubs, InClub }
import ./layout { Board }
import ./layouts { Name, Paging, Saved }

pub fn add_routes(edit router: http.Router<Text>) {
  router.change("POST /clubs", start)
  router.query("GET /clubs", list)
  router.change("POST /clubs/join", join)
  router.query("GET /clubs/:club/members", list_members)
  router.change("DELETE /clubs/:club/members/:id", remove_member)
  router.change("DELETE /clubs/:club", access.close_club)
  router.query("GET /clubs/:club/layouts", list_layouts)
  router.query("GET /clubs/:club/layouts/:id", open_layout)
  router.query("GET /clubs/:club/layouts/:id/sheet", print_layout)

  // A code is never stored, so a retry can't be sent the same one. It gets a new one.
  router.change("POST /clubs/:club/code", replace_code, key: :ignored)
}

data Club is Json, Row { id: Id<Clubs>, name: Text }
data NewClub is Json { name: Name }

fn start(member: SignedIn<Text>, edit tx: Tx, new: NewClub) -> Created<Club> {
  clubs = access.new_club(member, edit tx)
  club = row.required(
    tx.execute_one<Club>("insert into {clubs} (name) values ({new.name}) returning id, name")
  )
  check_quota(member, edit tx)
  Created(club)
}

fn list(member: SignedIn<Text>, edit tx: Tx, paging: Paging) -> Page<Club> {
  tx.page<Club>(access.own_clubs(member), "name, id", paging.page())
}

// The club's last code stops working.
fn replace_code(caller: InClub, edit tx: Tx) -> http.Response {
  code = auth.new_token()
  tx.must_change("update {access.club_for_organizer(caller)} set code_hash = {code.hash}")
  http.json_with_token(201, "code", code)
}

data Joining is Json { code: Text }

fn join(member: SignedIn<Text>, edit tx: Tx, sent: Joining) -> Club {
  club = access.join_club(member, edit tx, sent.code)
  check_quota(member, edit tx)
  row.required(tx.one<Club>("select id, name from {club}"))
}

const max_clubs_per_member = 100

// This comes after the caller has been added to a club, which a failure undoes.
fn check_quota(member: SignedIn<Text>, edit tx: Tx) {
  if row.required(tx.one<Int>("select count(*) from {access.own_clubs(member)}"))
      > max_clubs_per_member {
    fail error.conflict(
      "You can be in {max_clubs_per_member} clubs, so leave one first.",
      code: "too_many_clubs",
    )
  }
}

fn list_members(caller: InClub, edit tx: Tx, paging: Paging) -> Page<ClubMember> {
  tx.page<ClubMember>(access.club_members(caller), "name, id", paging.page())
}

fn remove_member(caller: InClub, edit tx: Tx, id: Str) {
  access.remove_from_club(caller, edit tx, id)
}

// ## The members' layouts

data OwnedSummary is Row {
  id: Int,
  member_id: Text,
  project: Text,
  name: Text,
  saved_at: Moment,
  board: Board,
}

data SharedSummary is Json, Row {
  id: Int,
  saved_by: Text,
  project: Text,
  name: Text,
  saved_at: Moment,
  board: Board,
}

fn list_layouts(caller: InClub, edit tx: Tx, paging: Paging) -> Page<SharedSummary> {
  summaries: sql.Rows<SharedSummary> = """
    select saved.*, person.name as saved_by from {access.club_layouts<OwnedSummary>(caller)} saved
    join {access.club_members(caller)} person on person.id = saved.member_id
    """
  tx.page<SharedSummary>(summaries, "id desc", paging.page())
}

fn open_layout(caller: InClub, edit tx: Tx, id: Int) -> Saved {
  error.found(tx.find<Saved>(access.club_layouts<Saved>(caller), id))
}

fn print_layout(caller: InClub, edit tx: Tx, id: Int) -> http.Response {
  open_layout(caller, edit tx, id).marking_sheet()
}
