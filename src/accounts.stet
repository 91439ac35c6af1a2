// The accounts of safety managers. Meters don't have accounts, but keys.
import server/http { Anyone, NoLimit, Request, Response }
import server/members
import server/verbs { Verbs }
import ./database { accounts }

pub const admin_role = 1

pub fn add_routes(edit router: http.Router<Text>) {
  router.with(members.slow, group => group.write("POST /login", log_in))
}

pub fn add_first_admin() {
  members.add_admin_from_env("ADMIN_EMAIL", "ADMIN_PASSWORD", accounts, admin_role)
}

// The library limits guesses at a password itself.
fn log_in(_: Anyone<NoLimit>, request: Request) -> Response {
  login = members.login_in(request, "email")
  members.log_in(request, login, accounts, (_, member) => member.to_response())
}
