// Woodworkers' accounts and sessions.
import server/auth
import server/http { Anyone, NoLimit, Request }
import server/members
import server/members_sql
import server/verbs { Verbs }

// The session is a cookie, so that a browser can open a marking sheet to print it.
const accounts = members_sql.Accounts { options: members.Options { token_transport: :cookie } }

pub fn identify(request: http.SignInRequest) -> auth.SignIn<Text> {
  members_sql.identify_caller(request, accounts)
}

// These take NoLimit because server/members limits sign-ups and wrong passwords itself.
pub fn add_routes(edit router: http.Router<Text>) {
  router.with(members.slow, group => { group.write("POST /signup", sign_up) })
}

fn sign_up(_: Anyone<NoLimit>, request: Request) -> http.Response {
  members.sign_up_by_name(request, accounts)
}
