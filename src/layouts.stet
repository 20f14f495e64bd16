// The routes that work out a member's layouts, save them and reopen them.
import error
import json { Json }
import sql { Row }
import unicode
import url
import server/db { Page, Tx }
import server/http { Created, Request, SignedIn }
import server/owned
import server/page
import server/row
import server/row_ids { Id }
import server/verbs { Verbs }
import ./access { Layouts }
import ./layout { Board, HalfPinTooSmall, Layout, Remedy, TooNarrow }
import ./sheet

pub fn add_routes(edit router: http.Router<Text>) {
  router.read("POST /calculate", calculate)
  router.change("POST /layouts", save)
  router.query("GET /layouts", list)
  router.query("GET /projects", list_projects)
  router.query("GET /layouts/:id", reopen)
  router.query("GET /layouts/:id/sheet", print)
  router.change("DELETE /layouts/:id", access.delete_layout)
}

fn calculate(_: SignedIn<Text>, board: Board) -> Layout uses nothing {
  claim if succeeds { layout.lay_out(board: board) returned result }
  claim if fails { layout.lay_out(board: board) failed _ }

  lay_out_or_refuse(board)
}

fn lay_out_or_refuse(board: Board) -> Layout {
  layout.lay_out(board) catch e {
    match e {
      TooNarrow(refusal) =>
        fail error.new(422, "{reason(board, refusal.needed)} {advice(board)}", code: "too_narrow")
      HalfPinTooSmall(refusal) => fail error.new(
        422,
        "A half-pin needs half of the minimum of {board.min_pin}/64 in, so it has to be at least {refusal.least}/64 in. Use wider half-pins or a smaller pin.",
        code: "half_pin_too_small",
      )
    }
  }
}

fn reason(board: Board, needed: Int) -> error.Sentence {
  if board.half_pin is some(half_pin) {
    if board.slope is not none {
      return "Between half-pins of {half_pin}/64 in, every piece needs the minimum of {board.min_pin}/64 in, even where the slope narrows the tails. That takes a board of at least {needed}/64 in, and this one is {board.width}/64 in."
    }

    return "Between half-pins of {half_pin}/64 in, every piece needs the minimum of {board.min_pin}/64 in. That takes a board of at least {needed}/64 in, and this one is {board.width}/64 in."
  }

  if board.slope is not none {
    return "The slope narrows the tails, which still need the minimum of {board.min_pin}/64 in at the baseline. That takes a board of at least {needed}/64 in, and this one is {board.width}/64 in."
  }

  if board.tail_count == 1 {
    return "A tail needs the minimum of {board.min_pin}/64 in too, and each half-pin half of it. That takes a board of at least {needed}/64 in, and this one is {board.width}/64 in."
  }

  "Tails need the minimum of {board.min_pin}/64 in too, like the full pins, and each half-pin half of it. With {board.tail_count} tails that takes a board of at least {needed}/64 in, and this one is {board.width}/64 in."
}

fn advice(board: Board) -> error.Sentence {
  match Remedy.all.filter(remedy => board.fits_with(remedy)).map(remedy => wording(remedy)) {
    [] => "Use a wider board."
    [a] => "Use {a}."
    [a, b] => "Use {a} or {b}."
    [a, b, c] => "Use {a}, {b}, or {c}."
    [a, b, c, d] => "Use {a}, {b}, {c}, or {d}."
    else => panic("there are only four remedies")
  }
}

table wording(remedy: Remedy) -> Literal {
  :fewer_tails        => "fewer tails"
  :narrower_half_pins => "narrower half-pins"
  :smaller_pin        => "a smaller pin"
  :squarer_slope      => "a slope that's nearer to square"
}

pub type Name = Text
  where 1 <= it.char_count() <= 200, not unicode.trim(it).is_empty(), "can't be blank"

const max_layouts_per_member = 10_000

// A member sends the board and not the widths, so only a layout that meets the rules can be saved.
data NewLayout is Json { project: Name, name: Name, board: Board }

pub data Saved is Json, Row {
  id: Id<Layouts>,
  project: Text,
  name: Text,
  saved_at: Moment,
  layout: Layout,
}

fn save(member: SignedIn<Text>, edit tx: Tx, new: NewLayout) -> Created<Saved> {
  // What's saved is what the calculation gave for the board that was sent.
  claim before access.add_layout(_, _, project, name, saved) {
    project == new.project and name == new.name and layout.lay_out(board: new.board) returned saved
  }

  claim if succeeds { access.add_layout returned _ }

  joint = lay_out_or_refuse(new.board)
  layouts = access.own_layouts(member)
  if row.required(tx.one<Int>("select count(*) from {layouts}")) >= max_layouts_per_member {
    fail error.conflict(
      "You can keep {max_layouts_per_member} layouts, so delete one first.",
      code: "too_many_layouts",
    )
  }

  Created(access.add_layout(member, edit tx, new.project, new.name, joint))
}

// Reads a list's `after` and `limit` from the query string.
pub type Paging = owned.Wanted<100>

// The library skips a parameter that no input reads, so a misspelled filter would list everything.
// This refuses one as the library does an unknown field of a body.
pub fn refuse_other_parameters(request: Request, known: [Str]) {
  query = request.target().cut('?').1 else return
  for parameter in url.parse_query(query) {
    if not known.has(parameter.name) {
      refusal = error.bad_request("isn't a known parameter", code: "unknown_name")
      fail error.with_field(refusal, parameter.name)
    }
  }
}

data Filter { project: Name? = none }
Filter is http.Query { null_is_none = false }  // An empty project is refused, like a blank one.

data Summary is Json, Row { id: Int, project: Text, name: Text, saved_at: Moment, board: Board }

fn list(
  member: SignedIn<Text>,
  edit tx: Tx,
  request: Request,
  filter: Filter,
  paging: Paging,
) -> Page<Summary> {
  refuse_other_parameters(request, ["project", "after", "limit"])
  var layouts = access.own_layouts(member)
  if filter.project is some(project) { layouts = layouts.where("project = {project}") }
  tx.page<Summary>(layouts, "id desc", paging.page())
}

data Project is Json, Row { project: Text, layouts: Int }

fn list_projects(member: SignedIn<Text>, edit tx: Tx, paging: Paging) -> Page<Project> {
  projects: sql.Rows<Project> =
    "select project, count(*) as layouts from {access.own_layouts(member)} group by project"
  tx.page<Project>(projects, "project", paging.page())
}

// Someone else's layout gets 404, as if it didn't exist.
fn reopen(member: SignedIn<Text>, edit tx: Tx, id: Int) -> Saved {
  error.found(tx.find<Saved>(access.own_layouts(member), id))
}

fn print(member: SignedIn<Text>, edit tx: Tx, id: Int) -> http.Response {
  reopen(member, edit tx, id).marking_sheet()
}

pub fn Saved.marking_sheet(self) -> http.Response {
  page.html(200, sheet.page(@project, @name, @layout))
}
