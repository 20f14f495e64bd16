// The lists of layouts and projects, with their pages and filters.
import keys { FakeKeys }
import server/scenarios { TestClient }
import ./tools { column, save, sign_up, start_club, with_server }

with scenarios
with Keys, KeyChecks = FakeKeys.with_keys(tools.secrets)

// The project and the name of each, oldest first.
const desk_and_chest: List<(Text, Text)> = [
  ("Desk", "Drawer"),
  ("Desk", "Tray"),
  ("Chest", "Sides"),
]

fn ann_with_desk_and_chest() -> TestClient {
  ann = sign_up("ann")
  for (project, name) in desk_and_chest { _ = save(ann, project, name) }
  ann
}

type Limit = Int where 1 <= it <= 4

type Parameter =
  | desk
  | chest
  | no_project
  | first_page
  | limit(Limit)
  | other(name: Text, value: Text)

type Parameters = List<Parameter> where it.size <= 3

fn Parameter.pair(self) -> (Text, Text) {
  match self {
    :desk => ("project", "Desk")
    :chest => ("project", "Chest")
    :no_project => ("project", "")
    :first_page => ("after", "")
    :limit(most) => ("limit", "{most}")
    :other(name, value) => ("P{name}", value)  // No list takes a name that begins so.
  }
}

// The names that a list should have, or none if it can't apply every one of the parameters.
fn names_listed_for(parameters: [Parameter], is_club: Bool) -> List<Text>? {
  // Only an empty `after` can be repeated, since it asks for nothing.
  names = parameters.filter(it => it != :first_page).map(it => it.pair().0)
  if Set.of(names).size < names.size { return none }

  var listed = desk_and_chest.reversed(), size = 100
  for parameter in parameters {
    match parameter {
      :desk | :chest if not is_club => listed.retain(saved => saved.0 == parameter.pair().1)
      :first_page => {}
      :limit(most) => size = most
      else => return none
    }
  }

  listed.first_items(size).map(saved => saved.1)
}

test "a member lists their layouts, newest first, by page and by project" {
  with_server(() => {
    ann = sign_up("ann")
    for (project, name) in [("Tool chest", "Sides"), ("Desk", "Drawer"), ("Tool chest", "Till")] {
      _ = save(ann, project, name)
    }

    _ = save(sign_up("bo"), "Tool chest", "Skirt")

    first = ann.get("/layouts?limit=2")
    expect column(first, "name") == ["Till", "Drawer"]
      and first.int_at("items.0.board.width") == 384
    expect column(ann.get("/layouts?after={first.text_at("next")}"), "name") == ["Sides"]
    expect column(ann.get("/layouts?project=Tool%20chest"), "name") == ["Till", "Sides"]

    projects = ann.get("/projects")
    expect column(projects, "project") == ["Desk", "Tool chest"]
    expect column(projects, "layouts") == ["1", "2"]
  })
}

test "a list has each layout's board but not its widths, and a club's says who saved it" {
  with_server(() => {
    ann = sign_up("ann")
    saved = save(ann, "Desk", "Drawer")
    details = `"project":"Desk","name":"Drawer","saved_at":WHEN,"board":BOARD}`
      .replace("WHEN", saved.json_at("saved_at"))
      .replace("BOARD", saved.json_at("layout.board"))
    expect ann.get("/layouts").json_at("items.0") == `{"id":1,` + details
    expect ann.get("{start_club(ann, "Guild")}/layouts").json_at("items.0")
      == `{"id":1,"saved_by":"ann",` + details
  })
}

test "the lists of projects and clubs skip an unknown parameter, and a page has 1 to 100 items" {
  with_server(() => {
    ann = sign_up("ann")
    for project in ["Box", "Desk", "Desk", "Stool"] { _ = save(ann, project, "Sides") }

    first = ann.get("/projects?limit=2&foo=1")
    expect first.status() == 200 and column(first, "project") == ["Box", "Desk"]
    expect column(first, "layouts") == ["1", "2"]
    expect ann.get("/projects?limit=2&foo=1&after={first.text_at("next")}").body
      == `{"items":[{"project":"Stool","layouts":1}]}`

    expect ann.get("/clubs?foo=1").status() == 200
    expect [100, 101, 0].map(limit => ann.get("/layouts?limit={limit}").status()) == [200, 400, 400]
  })
}

test "a list of layouts refuses a filter that it doesn't understand, and names it" {
  with_server(() => {
    ann = ann_with_desk_and_chest()
    for (query, field) in [
      ("project=", "project"),
      ("project", "project"),
      ("Project=Desk", "Project"),
      ("project=Desk&limt=1", "limt"),
      ("?project=Desk", "?project"),
      ("project%3DDesk", "project=Desk"),
    ] {
      refusal = ann.get("/layouts?{query}")
      expect refusal.status() == 400 and refusal.text_at("field") == field
      expect refusal.text_at("error").starts_with("{field}: ")
    }

    for query in ["=Desk", "%FF=Desk", "%zz"] { expect ann.get("/layouts?{query}").status() == 400 }
    for query in ["project=Desk&limit=5", "%70roject=Desk&"] {
      expect column(ann.get("/layouts?{query}"), "name") == ["Tray", "Drawer"]
    }

    expect column(ann.get("/layouts?project=Nope"), "name").is_empty()
    for query in ["after=", "after=&after="] {
      expect column(ann.get("/layouts?{query}"), "name") == ["Sides", "Tray", "Drawer"]
    }

    club = start_club(ann, "Guild")
    by_project = ann.get("{club}/layouts?project=Desk")
    expect by_project.status() == 400 and by_project.text_at("field") == "project"
    expect column(ann.get("{club}/layouts?limit=1"), "name") == ["Sides"]
  })
}

test "a list of layouts applies every parameter that it's given, or refuses" (
  parameters: Parameters,
) {
  query = parameters
    .map(parameter => parameter.pair())
    .map(((name, value)) => "{name.percent_encode()}={value.percent_encode()}")
    .join("&")
  with_server(() => {
    ann = ann_with_desk_and_chest()
    for prefix in ["", start_club(ann, "Guild")[..]] {
      reply = ann.get("{prefix}/layouts?{query}")
      if names_listed_for(parameters, is_club: prefix != "") is some(names) {
        expect column(reply, "name") == names
      } else {
        expect reply.status() == 400
      }
    }
  })
}
