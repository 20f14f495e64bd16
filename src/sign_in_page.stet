// Lets someone who opens a marking sheet in a browser sign in there, and out again. The form posts
// to the sheet's own address, and a right password is sent back to it. So is whoever signs out.
import error
import markup
import server/http { Anyone, NoLimit, Request, SignedIn }
import server/members
import server/page
import server/verbs { Verbs }
import ./accounts

const style: Html = embed "style.html"

// These never look at the layout or the club, which may be gone. They take any id, since even a
// mistyped one gets the form, or the page with the button.
pub fn add_routes(edit router: http.Router<Text>) {
  router.with(members.slow, group => {
    group.write("POST /layouts/:id/sheet", log_in_for_own_sheet)
    group.write("POST /clubs/:club/layouts/:id/sheet", log_in_for_club_sheet)
  })

  router.write("POST /layouts/:id/sheet/logout", log_out_at_own_sheet)
  router.write("POST /clubs/:club/layouts/:id/sheet/logout", log_out_at_club_sheet)
}

fn log_in_for_own_sheet(_: Anyone<NoLimit>, request: Request, _id: Str) -> http.Response {
  log_in_and_go_back(request)
}

fn log_in_for_club_sheet(
  _: Anyone<NoLimit>,
  request: Request,
  _club: Str,
  _id: Str,
) -> http.Response {
  log_in_and_go_back(request)
}

fn log_in_and_go_back(request: Request) -> http.Response {
  // `request.path` has been decoded, so a %23 in it would lead somewhere else.
  (path, _) = request.target().cut('?')
  sheet = Href.on_this_site(path) else panic("a route's path is on this site")
  accounts.log_in_and_go_to(request, sheet)
}

// Its address is relative, so the same button serves at any sheet.
pub const sign_out_button: Html =
  "<form class='sign-out' method='post' action='sheet/logout'><button>Sign out</button></form>"

fn log_out_at_own_sheet(caller: SignedIn<Text>, request: Request, id: Str) -> http.Response {
  accounts.log_out_and_go_to(caller, request, "/layouts/{id}/sheet")
}

fn log_out_at_club_sheet(
  caller: SignedIn<Text>,
  request: Request,
  club: Str,
  id: Str,
) -> http.Response {
  accounts.log_out_and_go_to(caller, request, "/clubs/{club}/layouts/{id}/sheet")
}

// A failure at a sheet is a page if signing in or out would help. Every other is JSON.
pub fn respond_to_error(request: Request, e: error.Error) -> http.Response {
  (is_sheet, is_post) = (request.route().ends_with("/sheet"), request.method == "POST")
  match e.status {
    401 if is_sheet => page.html(401, form("./sheet", was_wrong: is_post))
    404 if is_sheet and not is_post => page.html(404, not_found())
    // The button was pressed after its session had ended, perhaps in another tab.
    401 if request.route().ends_with("/sheet/logout") =>
      page.html(401, form("./../sheet", was_wrong: false))
    else => http.json_errors(request, e)
  }
}

// This is given nothing, so it can't tell whether the layout or the club exists.
fn not_found() -> Html uses nothing {
  """
    <!doctype html>
    <html lang="en">
    <meta charset="utf-8">
    <title>Not found</title>
    {style}
    <h1>There's no marking sheet here for you</h1>
    <p>Someone else may be signed in on this browser. Sign out, and then sign in as yourself.</p>
    {sign_out_button}
    </html>
    """
}

fn form(sheet: Href, was_wrong: Bool) -> Html {
  warning: Html = if was_wrong {
    "<p class='warning'>That name or password is wrong.</p>"
  } else {
    ""
  }

  """
    <!doctype html>
    <html lang="en">
    <meta charset="utf-8">
    <title>Sign in</title>
    {style}
    <h1>Sign in to see this marking sheet</h1>
    {warning}
    <form method="post" action="{sheet}">
    <p><label>Name <input name="name" autocomplete="username" required></label></p>
    <p><label>Password <input name="password" type="password" autocomplete="current-password" required></label></p>
    <p><button>Sign in</button></p>
    </form>
    </html>
    """
}
