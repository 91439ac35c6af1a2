// The accounts of safety managers. Meters don't have accounts, but keys.
//
// Nobody can sign up, since a site can have mail sent to any address. An admin invites each
// manager, who then chooses a password with a code that's mailed to them.
import backoff
import json { Json }
import smtp
import server/account
import server/db { Tx }
import server/http { Anyone, NoLimit, Request, Response, SignedIn, Staff }
import server/members
import server/password_reset
import server/row
import server/verbs { Verbs }
import ./database { accounts }

// An admin's role is their rank. The library only lets them act on an account whose role is lower.
pub const lowest_admin_role = 1

pub fn add_routes(edit router: http.Router<Text>) {
  router.change("POST /accounts", invite)
  router.change("POST /accounts/:id/disable", disable)
  router.change("POST /accounts/:id/enable", enable)
  router.write("POST /forgot", request_code)
  router.write("POST /logout", log_out)
  router.with(members.slow, group => {
    group.write("POST /login", log_in)
    group.write("POST /password", set_password)
  })
}

// Adds the admin in the settings, if that address is new. Otherwise the library warns unless an
// enabled account has both the address and at least the role that's asked for. So this asks for the
// lowest, and a new admin gets their rank in the transaction that adds them.
//
// This is safe to repeat, and a connection that's reset meanwhile mustn't keep the server down.
pub fn add_admin() {
  backoff.retry(
    () => members.add_admin_from_env_with(
      "ADMIN_EMAIL",
      "ADMIN_PASSWORD",
      accounts,
      lowest_admin_role,
      rank_highest,
    ),
    should_retry: e => e.status >= 500,
  )
}

// The lock has admins saved in the order of their ranks, even if two copies start together.
fn rank_highest(edit tx: Tx, added: members.NewMember) {
  _ = tx.execute_and_count(
    "select pg_advisory_xact_lock(hashtext(current_schema() || '.admin_rank'))"
  )
  rank = row.required(tx.execute_one<Int>("select nextval('admin_rank')"))
  members.set_role(edit tx, added.id, rank, members.allowed_by_app(), accounts)
}

pub fn mail_codes(sender: smtp.Address) {
  password_reset.mail_codes(
    sender.as_str(),
    accounts,
    code => "To choose your password, send it to POST /password with this code:\n\n{code}\n",
    subject: "Your password for the Voltage Verification Log",
  )
}

data Address is Json { email: Text }

fn invite(admin: Staff<Text>, edit tx: Tx, new: Address) -> Response {
  password_reset.invite(edit tx, new.email, members.as_staff(admin), accounts).to_response(201)
}

// For someone who has left. The meters that they added keep working.
fn disable(admin: Staff<Text>, edit tx: Tx, id: Str) {
  members.disable(edit tx, id, members.as_staff(admin), accounts)
}

fn enable(admin: Staff<Text>, edit tx: Tx, id: Str) {
  members.enable(edit tx, id, members.as_staff(admin), accounts)
}

// The library limits each of these three public routes itself.
fn log_in(_: Anyone<NoLimit>, request: Request) -> Response {
  login = members.login_in(request, "email")
  members.log_in(request, login, accounts, (_, member) => member.to_response())
}

fn request_code(_: Anyone<NoLimit>, request: Request, of: Address) -> Response {
  password_reset.request_code(request, of.email, accounts)
  http.empty(202)
}

data NewPassword is Json { code: Text, password: account.Password }

fn set_password(_: Anyone<NoLimit>, request: Request, new: NewPassword) -> Response {
  password_reset.finish(request, new.code, new.password, accounts, (_, _) => http.empty(204))
}

fn log_out(caller: SignedIn<Text>, request: Request) -> Response {
  members.log_out(request, caller, accounts)
}
