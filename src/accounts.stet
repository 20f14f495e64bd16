// Woodworkers' accounts and sessions.
import json { Json }
import server/account { Password }
import server/auth
import server/http { Anyone, NoLimit, Request, SignedIn }
import server/members
import server/members_sql
import server/verbs { Verbs }

// The session is a cookie, so that a browser can open a marking sheet to print it.
const accounts = members_sql.Accounts { options: members.Options { token_transport: :cookie } }

pub fn identify(request: http.SignInRequest) -> auth.SignIn<Text> {
  members_sql.identify_caller(request, accounts)
}

// These take NoLimit because server/members limits sign-ups and wrong passwords itself.
pub fn add_routes(edit router: http.Router<Text>) {
  router.with(members.slow, group => {
    group.write("POST /signup", sign_up)
    group.write("POST /login", log_in)
    group.write("POST /password", change_password)
  })

  router.write("POST /logout", log_out)
}

fn sign_up(_: Anyone<NoLimit>, request: Request) -> http.Response {
  members.sign_up_by_name(request, accounts)
}

fn log_in(_: Anyone<NoLimit>, request: Request) -> http.Response {
  members.log_in_by_name(request, accounts)
}

// For a browser's form.
pub fn log_in_and_go_to(request: Request, next: Href) -> http.Response {
  members.log_in(
    request,
    members.login_in(request, "name"),
    accounts,
    (_, _) => http.redirect(next),
  )
}

fn log_out(caller: SignedIn<Text>, request: Request) -> http.Response {
  members.log_out(request, caller, accounts)
}

// For a browser's button.
pub fn log_out_and_go_to(caller: SignedIn<Text>, request: Request, next: Href) -> http.Response {
  // Nobody is sent on as if they'd signed out, unless their session was ended.
  claim if succeeds { members.log_out(_, by: caller) returned _ }

  members.log_out(request, caller, accounts, http.redirect(next))
}

// For a route under `members.slow`. A wrong password gets 403, and counts toward the same limit as
// one at POST /password.
pub fn confirm_password(caller: SignedIn<Text>, request: Request, password: Password) {
  members.confirm_password(request, caller, password, accounts)
}

data NewPassword is Json { old_password: Password, new_password: Password }

// This ends all of the caller's sessions, and the reply begins a new one.
fn change_password(caller: SignedIn<Text>, request: Request, sent: NewPassword) -> http.Response {
  members.new_password(
    request,
    caller,
    sent.old_password,
    sent.new_password,
    accounts,
    (_, member) => member.to_response(),
  )
}
