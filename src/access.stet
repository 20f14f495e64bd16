// Which rows a caller may reach. A statement takes each table from one of these functions, and the
// library adds the owner's condition, so a handler can't forget it.

import sql
import server/http { SignedIn }
import server/row_ids
import server/tables

pub type Layouts {}

Layouts is tables.OfMember {
  name = "layout"
  member_column = "member_id"
}

pub Layouts is row_ids.Table {
  Key = Int
  fn column() -> row_ids.Column { Layouts.whole().ids_in("id") }
}

pub fn own_layouts(member: SignedIn<Text>) -> sql.Writable<Layouts> {
  Layouts.writable(member.owner())
}
