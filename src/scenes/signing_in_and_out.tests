// Signing in at a marking sheet in a browser, and out again.
import keys { FakeKeys }
import tasks
import server/scenarios { BrowserClient, Reply, TestClient, anonymous }
import ../printout
import ./tools { log_in, login_form, save, sign_up, start_club, with_server }

with scenarios
with Keys, KeyChecks = FakeKeys.with_keys(tools.secrets)

// Returns where a browser posts the form on a page that was served at `path`.
fn form_address(page: Reply, path: Str) -> Text {
  [form] = printout.tags_of(page.body).filter(tag => tag.name == "form") else panic("one form")
  expect form.get("method") == "post"
  (folder, action) = (path.cut_last('/').0, form.get("action").trim_prefix("./"))
  if action.strip_prefix("../") is some(rest) { return "{folder.cut_last('/').0}/{rest}" }
  "{folder}/{action}"
}

fn press_sign_out(edit browser: BrowserClient, page: Reply, path: Str) -> Reply {
  expect page.body.contains("<button>Sign out</button></form>")
  browser.post(form_address(page, path), "")
}

// A redirect escapes the colon in a club's id.
fn is_form_for(path: Str, page: Reply, served_at: Str) -> Bool {
  page.status() == 401
    and page.body.contains("<button>Sign in")
    and not page.contains("is wrong")
    and form_address(page, served_at).replace("%3A", ":") == path.replace("%3A", ":")
}

// Someone who has copied the cookie that this browser has now.
fn with_cookie_of(browser: BrowserClient) -> TestClient {
  anonymous().with_header("cookie", "s={browser.cookie("s") else panic("not signed in")}")
}

// Ann has an account, and there's no sheet for her at `path`.
fn check_form_works_at(path: Str) {
  var browser = anonymous().with_cookies()
  expect is_form_for(path, browser.get(path), path)

  wrong = browser.post(path, "name=ann&password=blunt+chisels")
  expect wrong.status() == 401 and wrong.contains("is wrong") and form_address(wrong, path) == path

  page = browser.post(path, login_form)
  expect browser.path == path and page.status() == 404 and page.body.contains("<button>Sign out")
  expect browser.get("/layouts").status() == 200
}

test "a browser that isn't signed in gets a form, which leads to the sheet" {
  with_server(() => {
    path = "/layouts/{save(sign_up("ann"), "Tool chest", "Sides").int_at("id")}/sheet"
    var browser = anonymous().with_cookies()
    form = browser.get(path)
    expect form.status() == 401 and form.body.contains("<form") and not form.contains("Tool chest")
    expect not form.contains("is wrong")

    wrong = browser.post(path, "name=ann&password=blunt+chisels")
    expect wrong.status() == 401 and wrong.body.contains("<form") and wrong.contains("is wrong")
    expect browser.post_cross_site(path, login_form).status() == 403

    expect browser.post(path, login_form).body.contains("<h1>Tool chest: Sides</h1>")
    expect browser.path == path
  })
}

test "signing out at a sheet ends that session alone, and shows the form for the same sheet" {
  with_server(() => {
    at_home = sign_up("ann")
    id = save(at_home, "Tool chest", "Sides").int_at("id")
    club = start_club(at_home, "Guild")
    for path in ["/layouts/{id}/sheet", "{club}/layouts/{id}/sheet"] {
      var browser = anonymous().with_cookies()
      page = browser.post(path, login_form)
      copied = with_cookie_of(browser)
      expect copied.get("/layouts").status() == 200

      form = press_sign_out(edit browser, page, path)
      expect is_form_for(path, form, browser.path)
      expect browser.cookie("s") is none and browser.get("/layouts/{id}").status() == 401
      expect copied.get("/layouts").status() == 401 and is_form_for(path, copied.get(path), path)
      expect at_home.get(path).status() == 200
    }
  })
}

test "the button works once the layout, the club or the session is gone" {
  with_server(() => {
    ann = sign_up("ann")
    own = "/layouts/{save(ann, "Tool chest", "Sides").int_at("id")}"
    club = start_club(ann, "Guild")
    path = "{each("", club[..])}{own}/sheet"
    var browser = anonymous().with_cookies()
    page = browser.post(path, login_form)
    copied = with_cookie_of(browser)
    expect ann.delete(own).status() == 204 and ann.delete(club).status() == 204

    // The second press is in another tab, which still shows the sheet.
    for _ in 0..2 {
      form = press_sign_out(edit browser, page, path)
      expect is_form_for(path, form, browser.path) and copied.get("/layouts").status() == 401
    }

    address = form_address(page, path)
    expect is_form_for(path, copied.post(address, "", :form), address)
  })
}

test "someone who finds a shared computer signed in as another can sign in as themselves" {
  with_server(() => {
    at_home = sign_up("ann")
    anns = "/layouts/{save(at_home, "Tool chest", "Sides").int_at("id")}/sheet"
    bobs = "/layouts/{save(sign_up("bob"), "Desk", "Drawer").int_at("id")}/sheet"
    var browser = anonymous().with_cookies()
    expect browser.post(anns, login_form).status() == 200
    anns_cookie = with_cookie_of(browser)

    not_found = browser.get(bobs)
    expect not_found.status() == 404 and not_found.header("content-type").starts_with("text/html")
    form = press_sign_out(edit browser, not_found, bobs)
    page = browser.post(form_address(form, browser.path), login_form.replace("ann", "bob"))
    expect page.body.contains("<h1>Desk: Drawer</h1>")
    expect anns_cookie.get(anns).status() == 401 and at_home.get(anns).status() == 200
    expect browser.get(anns).status() == 404

    last_form = press_sign_out(edit browser, page, bobs)
    expect is_form_for(bobs, last_form, browser.path)
  })
}

test "a sheet that isn't yours gets the same page as one that doesn't exist, and its button works" {
  with_server(() => {
    (ann, bo) = (sign_up("ann"), sign_up("bo"))
    id = save(bo, "Desk", "Drawer").int_at("id")
    (guild, school) = (start_club(ann, "Guild"), start_club(bo, "School"))
    missing = ann.get("/layouts/999/sheet")
    for prefix in ["", guild[..], school[..], "/clubs/none"] {
      for ending in ["{id}", "999", "typo"] {
        path = "{prefix}/layouts/{ending}/sheet"
        var browser = log_in("ann").with_cookies()
        page = browser.get(path)
        expect page.status() == 404 and page.body == missing.body
        form = press_sign_out(edit browser, page, path)
        expect is_form_for(path, form, browser.path)
      }
    }

    expect ann.get("/layouts/{id}").header("content-type") == "application/json"
  })
}

test "the form at a mistyped sheet signs in, and leads back to its 404 page" {
  with_server(() => {
    club = start_club(sign_up("ann"), "Guild")
    prefix = each("", club[..])
    id = each("12x", "99999999999999999999999", "12%23", "12%3A", "12%3F", "12%5C", "%252e")
    check_form_works_at("{prefix}/layouts/{id}/sheet")
  })
}

test "the form works wherever it's shown" (club: Text?, id: Text) {
  prefix = club.map(name => "/clubs/{name.percent_encode()}") else ""
  path = "{prefix}/layouts/{id.percent_encode()}/sheet"
  with_server(() => {
    _ = sign_up("ann")
    if anonymous().get(path).body.contains("<form") { check_form_works_at(path) }
  })
}

test "another site can't press the button, or frame it" {
  with_server(() => {
    ann = sign_up("ann")
    id = save(ann, "Tool chest", "Sides").int_at("id")
    for path in ["/layouts/{id}/sheet", "{start_club(ann, "Guild")}/layouts/{id}/sheet"] {
      var browser = anonymous().with_cookies()
      page = browser.post(path, login_form)
      expect page.header("content-security-policy").contains("frame-ancestors 'self'")
      expect browser.post_cross_site(form_address(page, path), "").status() == 403
      expect browser.get_cross_site(form_address(page, path)).status() == 405
      expect browser.get(path).status() == 200
    }
  })
}

test "a button that's pressed twice at once signs out" {
  with_server(() => {
    ann = sign_up("ann")
    path = "/layouts/{save(ann, "Tool chest", "Sides").int_at("id")}/sheet"
    address = form_address(ann.get(path), path)
    replies = simulate(only: [], () => tasks.map_index(2, _ => ann.post(address, "", :form)))
    for reply in replies {
      if reply.status() == 303 {
        expect reply.header("location") == path
      } else {
        expect is_form_for(path, reply, address)
      }
    }

    expect ann.get(path).status() == 401
  })
}

test "nobody seems signed out while the database is down and their session lives on" {
  with_server(() => {
    path = "/layouts/{save(sign_up("ann"), "Tool chest", "Sides").int_at("id")}/sheet"
    var browser = anonymous().with_cookies()
    address = form_address(browser.post(path, login_form), path)
    copied = with_cookie_of(browser)
    scenarios.set_peer("sql", :down)
    expect browser.post(address, "").status() == 503

    scenarios.set_peer("sql", :ok)
    scenarios.wait(1m)
    form = browser.post(address, "")
    expect is_form_for(path, form, browser.path) and copied.get(path).status() == 401
  })
}
