// The routes that work out a member's layouts, save them and reopen them.
import error
import format
import json { Json }
import sql { Row }
import server/db { Page, Tx }
import server/http { Created, Request, SignedIn }
import server/page
import server/row
import server/row_ids { Id }
import server/verbs { Verbs }
import ./access { Layouts }
import ./inputs { Name, Paging }
import ./layout { Board, Layout }
import ./refusals
import ./sheet

pub fn add_routes(edit router: http.Router<Text>) {
  router.read("POST /calculate", calculate)
  router.change("POST /layouts", save)
  router.query("GET /layouts", list)
  router.query("GET /projects", list_projects)
  router.query("GET /layouts/:id", reopen)
  router.query("GET /layouts/:id/sheet", print)
  router.change("DELETE /layouts/:id", access.delete_layout)
}

fn calculate(_: SignedIn<Text>, board: Board) -> Layout uses nothing {
  claim if succeeds { layout.lay_out(board: board) returned result }
  claim if fails { layout.lay_out(board: board) failed _ }

  refusals.lay_out_or_refuse(board)
}

const max_layouts_per_member = 10_000

// A member sends the board and not the widths, so only a layout that meets the rules can be saved.
data NewLayout is Json { project: Name, name: Name, board: Board }

pub data Saved is Json, Row {
  id: Id<Layouts>,
  project: Text,
  name: Text,
  saved_at: Moment,
  layout: Layout,
}

fn save(member: SignedIn<Text>, edit tx: Tx, new: NewLayout) -> Created<Saved> {
  // What's saved is what the calculation gave for the board that was sent.
  claim before access.add_layout(_, _, project, name, saved) {
    project == new.project and name == new.name and layout.lay_out(board: new.board) returned saved
  }

  claim if succeeds { access.add_layout returned _ }

  joint = refusals.lay_out_or_refuse(new.board)
  layouts = access.own_layouts(member)
  if row.required(tx.one<Int>("select count(*) from {layouts}")) >= max_layouts_per_member {
    fail error.conflict(
      "You can keep {max_layouts_per_member} layouts, so delete one first.",
      code: "too_many_layouts",
    )
  }

  Created(access.add_layout(member, edit tx, new.project, new.name, joint))
}

data Filter { project: Name? = none }
Filter is http.Query { null_is_none = false }  // An empty project is refused, like a blank one.

// What a list says of a layout. The id is kept apart from the rest, since a club's list has who
// saved it between the two.
pub data Summary is Json, Row { id: Int, details: format.Flat<Details> }
pub data Details is Json, Row { project: Text, name: Text, saved_at: Moment, board: Board }

fn list(
  member: SignedIn<Text>,
  edit tx: Tx,
  request: Request,
  filter: Filter,
  paging: Paging,
) -> Page<Summary> {
  inputs.refuse_other_parameters(request, ["project", "after", "limit"])
  var layouts = access.own_layouts(member)
  if filter.project is some(project) { layouts = layouts.where("project = {project}") }
  tx.page<Summary>(layouts, "id desc", paging.page())
}

data Project is Json, Row { project: Text, layouts: Int }

fn list_projects(member: SignedIn<Text>, edit tx: Tx, paging: Paging) -> Page<Project> {
  projects: sql.Rows<Project> =
    "select project, count(*) as layouts from {access.own_layouts(member)} group by project"
  tx.page<Project>(projects, "project", paging.page())
}

// Someone else's layout gets 404, as if it didn't exist.
fn reopen(member: SignedIn<Text>, edit tx: Tx, id: Int) -> Saved {
  error.found(tx.find<Saved>(access.own_layouts(member), id))
}

fn print(member: SignedIn<Text>, edit tx: Tx, id: Int) -> http.Response {
  reopen(member, edit tx, id).marking_sheet()
}

pub fn Saved.marking_sheet(self) -> http.Response {
  page.html(200, sheet.page(@project, @name, @layout))
}
