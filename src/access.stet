// Which rows a caller may reach. A statement takes each table from one of these functions, and the
// library adds the owner's condition, so a handler can't forget it.

import error
import json { Json }
import sha256
import sql { Row }
import server/db { Tx }
import server/http { SignedIn }
import server/members_sql
import server/owned
import server/row
import server/row_ids
import server/tables { Admits, OfTenant }
import server/verbs
import ./layout { Layout }
import ./layout_routes { Saved }

// ## Layouts

pub type Layouts {}

Layouts is tables.OfMember {
  name = "layout"
  member_column = "member_id"
}

pub Layouts is row_ids.Table {
  Key = Int
  fn column() -> row_ids.Column { Layouts.whole().ids_in("id") }
}

pub fn own_layouts(member: SignedIn<Text>) -> sql.Rows<Layouts> { Layouts.readable(member.owner()) }

pub fn add_layout(
  member: SignedIn<Text>,
  edit tx: Tx,
  project: Str,
  name: Str,
  joint: Layout,
) -> Saved {
  proved require layout.meets_rules(joint.board, joint.end())
  proved require layout.marks_divide(joint.board.width, joint.end())
  proved require layout.is_symmetrical(joint.end().tails)
    and layout.is_symmetrical(joint.end().pins)
  proved require layout.keeps_slope(joint)

  board = joint.board
  end = joint.end()
  row.required(tx.execute_one<Saved>("""
    insert into {Layouts.writable(member.owner())}
      (project, name, width, tail_count, ratio, min_pin, thickness, slope, half_pin,
        fit, half_pins, tails, pins, marks, run, baseline)
    values ({project}, {name}, {board.width}, {board.tail_count}, {board.ratio},
      {board.min_pin}, {board.thickness}, {board.slope}, {board.half_pin},
      {joint.fit}, {end.half_pins}::int[], {end.tails}::int[], {end.pins}::int[],
      {end.marks}::int[], {joint.run}, {joint.baseline})
    returning *
    """))
}

pub fn delete_layout(member: SignedIn<Text>, edit tx: Tx, id: Int) {
  tx.must_change("delete from {Layouts.writable(member.owner())} where id = {id}")
}

// ## Clubs

pub type Clubs {}

Clubs is tables.OfTenant {
  name = "club"
  tenant_column = "id"
}

pub Clubs is row_ids.Table {
  fn column() -> row_ids.Column { Clubs.whole().ids_in("id") }
}

// Whoever starts a club is its one organizer.
pub type Role = organizer | member
pub Role is Json, Row

data Seat is Row { role: Role }
type Seats = tables.Seats<Seat>

// A caller who is in the club that the path names. Anyone else gets 404.
pub check InClub { club: owned.Tenant, pub id: Text, role: Role }

pub data ClubPath { club: Text }

pub InClub is verbs.Caller<Text> {
  checks = ["in club"]
  fn admit(take by: SignedIn<Text>, path: ClubPath, edit tx: Tx) -> InClub {
    // Nobody is let in unless their own seat was found, in the club that they named.
    claim before Admits.admit_in<Seats>(_, member, club, _) {
      club == path.club and any SignedIn<Text>.owner(_) returned own { identical(own, member) }
    }

    claim if succeeds { Admits.admit_in returned _ }
    claim if succeeds { result.id == by.id }

    (club, seat) = Seats.admit_in(edit tx, by.owner(), path.club)
    InClub { club, id: by.id, role: seat.role }
  }
}

fn InClub.check_organizer(self) {
  if @role != :organizer {
    fail error.forbidden("Only the club's organizer can do that.")
  }
}

pub fn own_clubs(member: SignedIn<Text>) -> sql.Rows<Clubs> {
  Clubs.readable_in(Seats.tenants_of(member.owner()))
}

// Makes the caller the organizer of a new club, whose row is then added through the result.
pub fn new_club(member: SignedIn<Text>, edit tx: Tx) -> sql.Writable<Clubs> {
  Clubs.writable(owned.create_tenant(edit tx, member.owner(), Role.organizer.name))
}

// For making a code. A claim in main.stet keeps this to a caller who has given their password.
pub fn club_for_organizer(caller: InClub) -> sql.Writable<Clubs> {
  claim if succeeds { caller.role == :organizer }

  caller.check_organizer()
  Clubs.writable(caller.club)
}

// Adds the caller to the club that has this code, unless they're in it already, and returns that
// club's row. Nobody can add someone else, since joining shows the club their layouts.
pub fn join_club(member: SignedIn<Text>, edit tx: Tx, code: Str) -> sql.Rows<Clubs> {
  club = owned.owner_by_row_in(edit tx, Clubs.whole(), "code_hash", sha256.sha256(code))
    else fail error.not_found("No club has that code.")
  tx.execute("""
    insert into {Seats.writable(club)} (who, role) values ({member.id}, {Role.member})
    on conflict (tenant, who) do nothing
    """)
  Clubs.readable(club)
}

// A member may leave, and the organizer may remove anyone else. The club's code ends too, or
// whoever has left could come back with it unasked.
pub fn remove_from_club(caller: InClub, edit tx: Tx, member_id: Str) {
  claim if succeeds { (member_id == caller.id) != (caller.role == :organizer) }

  if member_id != caller.id {
    caller.check_organizer()
  } else if caller.role == :organizer {
    fail error.conflict("The organizer can't leave, but can close the club.", code: "is_organizer")
  }

  tx.must_change("update {Clubs.writable(caller.club)} set code_hash = null")
  tx.must_change("delete from {Seats.writable(caller.club)} where who = {member_id}")
}

// Its members keep their accounts and their layouts.
pub fn close_club(caller: InClub, edit tx: Tx) {
  claim before tables.OfTenant.writable(_) { caller.role == :organizer }
  claim before members_sql.remove_tenant(_, _) { caller.role == :organizer }

  caller.check_organizer()
  tx.must_change("delete from {Clubs.writable(caller.club)}")
  members_sql.remove_tenant(edit tx, caller.club)
}

pub data ClubMember is Json, Row { id: Text, name: Text, role: Role }

pub fn club_members(caller: InClub) -> sql.Rows<ClubMember> {
  """
    select person.id, person.name, seat.role from {Seats.readable(caller.club)} seat
    join {members_sql.member_names()} person on person.id = seat.who
    """
}

// The layouts of whoever is in the club now, to read.
pub fn club_layouts<Columns: Row + record of Row>(caller: InClub) -> sql.Rows<Columns> {
  Layouts.readable_of_members(Seats.members_of(caller.club))
}
