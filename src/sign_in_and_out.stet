// Lets someone who opens a marking sheet in a browser sign in there, and out again. The form posts
// to the sheet's own address, and a right password is sent back to it. So is whoever signs out.
import markup
import server/http { Anyone, NoLimit, Request, SignedIn }
import server/members
import server/verbs { Verbs }
import ./accounts
import ./web_page

// These never look at the layout or the club, which may be gone. They take any id, since even a
// mistyped one gets the form, or the page with the button.
pub fn add_routes(edit router: http.Router<Text>) {
  router.with(members.slow, group => {
    group.write("POST /layouts/:id/sheet", log_in_for_own_sheet)
    group.write("POST /clubs/:club/layouts/:id/sheet", log_in_for_club_sheet)
  })

  router.write("POST /layouts/:id/sheet/logout", log_out_at_own_sheet)
  router.write("POST /clubs/:club/layouts/:id/sheet/logout", log_out_at_club_sheet)
}

// ## Signing in

pub fn sign_in_form(sheet: Href, was_wrong: Bool) -> Html {
  warning: Html = if was_wrong {
    "<p class='warning'>That name or password is wrong.</p>"
  } else {
    ""
  }

  content: Html = """
    <h1>Sign in to see this marking sheet</h1>
    {warning}
    <form method="post" action="{sheet}">
    <p><label>Name <input name="name" autocomplete="username" required></label></p>
    <p><label>Password <input name="password" type="password" autocomplete="current-password" required></label></p>
    <p><button>Sign in</button></p>
    </form>
    """
  web_page.of("Sign in", content)
}

fn log_in_for_own_sheet(_: Anyone<NoLimit>, request: Request, _id: Str) -> http.Response {
  log_in_and_go_back(request)
}

fn log_in_for_club_sheet(
  _: Anyone<NoLimit>,
  request: Request,
  _club: Str,
  _id: Str,
) -> http.Response {
  log_in_and_go_back(request)
}

// The form is posted to the sheet's own address, so this goes back to that just as it was sent.
// `request.path` has been decoded, so a %23 in it would lead somewhere else.
fn log_in_and_go_back(request: Request) -> http.Response {
  (path, _) = request.target().cut('?')
  sheet = Href.on_this_site(path) else panic("a route's path is on this site")
  accounts.log_in_and_go_to(request, sheet)
}

// ## Signing out

// Its address is relative, so the same button serves at any sheet.
pub const sign_out_button: Html =
  "<form class='sign-out' method='post' action='sheet/logout'><button>Sign out</button></form>"

// The button is posted to another address than the sheet's, so these two build the sheet's from the
// ids. Those have been decoded too, but an Href escapes them again. It also escapes the colon in a
// club's id, so the address may be spelled differently from the one that signing in goes back to.
fn log_out_at_own_sheet(caller: SignedIn<Text>, request: Request, id: Str) -> http.Response {
  accounts.log_out_and_go_to(caller, request, "/layouts/{id}/sheet")
}

fn log_out_at_club_sheet(
  caller: SignedIn<Text>,
  request: Request,
  club: Str,
  id: Str,
) -> http.Response {
  accounts.log_out_and_go_to(caller, request, "/clubs/{club}/layouts/{id}/sheet")
}
