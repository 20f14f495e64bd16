// A service that lays out hand-cut dovetails in whole sixty-fourths of an inch. Any number of
// copies can share the database. NOTES.md lists the rules that must always hold.

import cores
import settings
import system
import server/auth
import server/config
import server/db { Db }
import server/http
import server/members
import server/members_sql
import server/owned
import server/session
import server/session_sql
import server/tables
import ./access
import ./accounts
import ./clubs
import ./database
import ./error_replies
import ./layout_routes
import ./sign_in_and_out

// ## Who can reach a layout
// These claims cover every route, including any that's added later.

// A route can only add a layout or delete one.
claim never uses tables.OfMember.writable except [access.add_layout, access.delete_layout]

// The layouts that a request writes, or reads outside a club, are its signed-in caller's own.
claim before tables.OfMember.writable(owner) inside http.run_route { is_caller(owner) }
claim before tables.OfMember.readable(owner) inside http.run_route { is_caller(owner) }

spec fn is_caller(owner: auth.Owner) -> Bool {
  any http.SignedIn<Text>.owner(_) returned caller { identical(caller, owner) }
}

// Other people's are only read through a club that let the caller in during the same transaction.
claim never uses tables.OfMember.readable_of_members except [access.club_layouts]

claim before access.club_layouts(caller) inside db.snapshot, db.change { was_admitted(caller) }

spec fn was_admitted(caller: access.InClub) -> Bool {
  any access.InClub.admit(_, _, _) returned admitted { identical(admitted, caller) }
}

// A code is the only way to a club that the caller has no seat in, and it's only for joining.
claim never uses owned.owner_by_row_in except [access.join_club]

// The table has no other way in. Its `column` only tells the library where the ids are.
claim never uses tables.OfMember.whole except [access.Layouts.column]
claim never uses tables.OfMember.as_parents

// ## Who can change a club

// Anyone may start a club or join one. The other functions have claims about the caller's role.
claim never uses tables.OfTenant.writable except [
  access.new_club,
  access.join_club,
  access.club_for_organizer,
  access.remove_from_club,
  access.close_club,
]

claim never uses members_sql.remove_tenant except [access.close_club]

// The role that those go by is the one that was found in the same transaction.
claim before access.club_for_organizer(caller) inside db.change { was_admitted(caller) }
claim before access.remove_from_club(caller, _, _) inside db.change { was_admitted(caller) }
claim before access.close_club(caller, _) inside db.change { was_admitted(caller) }

// ## What a session alone can't do
// A seat or a code shows layouts to other people, and outlasts a change of password. So whatever
// gives one has to follow the caller's password, in the same request.

claim before access.join_club(member, _, _) inside http.run_route { gave_password(member.id) }
claim before access.club_for_organizer(caller) inside http.run_route { gave_password(caller.id) }

spec fn gave_password(id: Str) -> Bool {
  any members.confirm_password(_, by, _, _) returned _ { by.id == id }
}

// ## Serving

fn add_routes(edit router: http.Router<Text>) {
  accounts.add_routes(edit router)
  layout_routes.add_routes(edit router)
  clubs.add_routes(edit router)
  sign_in_and_out.add_routes(edit router)
  router.health("/healthz", () => true)
}

// HOSTS lists the names that the server answers to, and DATABASE_URL names the database.
fn main() {
  system.private_file_modes()
  host = settings.host("HOST") else "127.0.0.1"
  port = settings.port("PORT") else 8080
  http_config = http.Config { max_body: 65_536 }

  // Check the settings first, since a migration can't be undone.
  http_config.validate(host)

  // Transactions behave as if they ran one at a time, across all copies of the server. So what a
  // handler has checked is still true when it commits.
  var opened = db.open_from_settings(db.all_serializable())
  opened.migrate<database.Migrations>()

  cores.each(config.core_count(port), _ => {
    with Db = opened, session.Sessions = session_sql.in_db() {
      http.serve(host, port, http_config, accounts.identify, error_replies.respond, add_routes)
    }
  })
}
