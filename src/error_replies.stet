// Chooses how every error in the service is sent.
import error
import markup
import server/http { Request }
import server/page
import ./sign_in_and_out { sign_in_form, sign_out_button }
import ./web_page

// A failure at a sheet is a page if signing in or out would help. Every other is JSON.
pub fn respond(request: Request, e: error.Error) -> http.Response {
  (is_sheet, is_post) = (request.route().ends_with("/sheet"), request.method == "POST")
  match e.status {
    401 if is_sheet => page.html(401, sign_in_form("./sheet", was_wrong: is_post))
    404 if is_sheet and not is_post => page.html(404, not_found())
    // The button was pressed after its session had ended, perhaps in another tab.
    401 if request.route().ends_with("/sheet/logout") =>
      page.html(401, sign_in_form("./../sheet", was_wrong: false))
    else => http.json_errors(request, e)
  }
}

// This is given nothing, so it can't tell whether the layout or the club exists.
fn not_found() -> Html uses nothing {
  content: Html = """
    <h1>There's no marking sheet here for you</h1>
    <p>Someone else may be signed in on this browser. Sign out, and then sign in as yourself.</p>
    {sign_out_button}
    """
  web_page.of("Not found", content)
}
