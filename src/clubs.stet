// The routes for woodworking clubs.
import error
import format
import json { Json }
import sql { Row }
import server/account { Password }
import server/auth
import server/db { Page, Tx }
import server/http { Created, Request, SignedIn }
import server/members
import server/row
import server/row_ids { Id }
import server/verbs { Verbs }
import ./access { ClubMember, ClubPath, Clubs, InClub }
import ./accounts
import ./inputs { Name, Paging }
import ./layout_routes { Details, Saved, Summary }

pub fn add_routes(edit router: http.Router<Text>) {
  router.change("POST /clubs", start)
  router.query("GET /clubs", list)
  router.query("GET /clubs/:club/members", list_members)
  router.change("DELETE /clubs/:club/members/:id", remove_member)
  router.change("DELETE /clubs/:club", access.close_club)
  router.query("GET /clubs/:club/layouts", list_layouts)
  router.query("GET /clubs/:club/layouts/:id", open_layout)
  router.query("GET /clubs/:club/layouts/:id/sheet", print_layout)

  // These check the caller's password each time, so nothing is kept for a retry. Joining again
  // changes nothing, and asking for a code again gets a new one.
  router.with(members.slow, group => {
    group.change_after("POST /clubs/join", confirm_joining, join, key: :ignored)
    group.change_after("POST /clubs/:club/code", confirm_new_code, replace_code, key: :ignored)
  })
}

data Club is Json, Row { id: Id<Clubs>, name: Text }
data NewClub is Json { name: Name }

fn start(member: SignedIn<Text>, edit tx: Tx, new: NewClub) -> Created<Club> {
  clubs = access.new_club(member, edit tx)
  club = row.required(
    tx.execute_one<Club>("insert into {clubs} (name) values ({new.name}) returning id, name")
  )
  check_quota(member, edit tx)
  Created(club)
}

fn list(member: SignedIn<Text>, edit tx: Tx, paging: Paging) -> Page<Club> {
  tx.page<Club>(access.own_clubs(member), "name, id", paging.page())
}

data NewCode is Json { password: Password }

fn confirm_new_code(
  member: SignedIn<Text>,
  take _: http.CallKey,
  request: Request,
  club: Str,
  sent: NewCode,
) -> ClubPath {
  accounts.confirm_password(member, request, sent.password)
  ClubPath { club }
}

// The club's last code stops working. The caller is let in here, so that the password comes first.
fn replace_code(member: SignedIn<Text>, edit tx: Tx, path: ClubPath) -> http.Response {
  caller = InClub.admit(copy member, path, edit tx)
  code = auth.new_token()
  tx.must_change("update {access.club_for_organizer(caller)} set code_hash = {code.hash}")
  http.json_with_token(201, "code", code)
}

data Joining is Json { code: Text, password: Password }

// Returns the code, for `join`.
fn confirm_joining(
  member: SignedIn<Text>,
  take _: http.CallKey,
  request: Request,
  sent: Joining,
) -> Text {
  accounts.confirm_password(member, request, sent.password)
  sent.code
}

fn join(member: SignedIn<Text>, edit tx: Tx, code: Text) -> Club {
  club = access.join_club(member, edit tx, code)
  check_quota(member, edit tx)
  row.required(tx.one<Club>("select id, name from {club}"))
}

const max_clubs_per_member = 100

// This comes after the caller has been added to a club, which a failure undoes.
fn check_quota(member: SignedIn<Text>, edit tx: Tx) {
  if row.required(tx.one<Int>("select count(*) from {access.own_clubs(member)}"))
      > max_clubs_per_member {
    fail error.conflict(
      "You can be in {max_clubs_per_member} clubs, so leave one first.",
      code: "too_many_clubs",
    )
  }
}

fn list_members(caller: InClub, edit tx: Tx, paging: Paging) -> Page<ClubMember> {
  tx.page<ClubMember>(access.club_members(caller), "name, id", paging.page())
}

fn remove_member(caller: InClub, edit tx: Tx, id: Str) {
  access.remove_from_club(caller, edit tx, id)
}

// ## The members' layouts

// A layout's row has its owner's id, and the list shows their name in its place.
data OwnedSummary is Row { member_id: Text, summary: Summary }
data SharedSummary is Json, Row { id: Int, saved_by: Text, details: format.Flat<Details> }

fn list_layouts(
  caller: InClub,
  edit tx: Tx,
  request: Request,
  paging: Paging,
) -> Page<SharedSummary> {
  inputs.refuse_other_parameters(request, ["after", "limit"])
  summaries: sql.Rows<SharedSummary> = """
    select saved.*, person.name as saved_by from {access.club_layouts<OwnedSummary>(caller)} saved
    join {access.club_members(caller)} person on person.id = saved.member_id
    """
  tx.page<SharedSummary>(summaries, "id desc", paging.page())
}

fn open_layout(caller: InClub, edit tx: Tx, id: Int) -> Saved {
  error.found(tx.find<Saved>(access.club_layouts<Saved>(caller), id))
}

fn print_layout(caller: InClub, edit tx: Tx, id: Int) -> http.Response {
  open_layout(caller, edit tx, id).marking_sheet()
}
