import random
import sql
import unix
import server/scenarios { HostProcess, anonymous, checkpoint, start, start_command, wait }
import server/test_db
import ./scenes { new_manager, email_of, signed_in, mailed_code, use_code, try_log_in, with_server }

with scenarios

test "only the admin invites a manager" {
  with_server(() => {
    ann = new_manager("ann")
    expect ann.post("/accounts", email_of("bo")).status() == 403
    expect anonymous().post("/accounts", email_of("bo")).status() == 401
    expect signed_in("admin").post("/accounts", email_of("ann")).status() == 409
    expect ann.post("/logout", "").status() == 204
    expect ann.post("/logout", "").status() == 401
  })
}

test "a mailed code replaces a forgotten password once, and ends the old sessions" {
  with_server(() => {
    ann = new_manager("ann")
    code = mailed_code("ann", () => {
      expect anonymous().post("/forgot", email_of("ann")).status() == 202
    })

    expect use_code(code, "another long password").status() == 204
    expect use_code(code, "a third long password").status() == 403
    expect ann.post("/logout", "").status() == 401
    expect try_log_in("ann", "another long password").status() == 200
  })
}

test "a disabled manager is shut out until they're enabled" {
  with_server(() => {
    (ann, admin) = (new_manager("ann"), signed_in("admin"))
    id = scenes.id_of("ann")
    expect ann.post("/accounts/{id}/disable", "").status() == 403
    expect admin.post("/accounts/{id}/disable", "").status() == 204
    expect ann.post("/logout", "").status() == 401
    expect try_log_in("ann", scenes.password).status() == 403
    expect admin.post("/accounts/{id}/enable", "").status() == 204
    expect try_log_in("ann", scenes.password).status() == 200
  })
}

// ## Replacing an admin

fn restart_for(name: Str, password: Str = scenes.password) {
  start(["ADMIN_EMAIL={name}@example.com", "ADMIN_PASSWORD={password}"])
}

fn is_outranked(reply: scenarios.Reply) -> Bool {
  reply.status() == 403 and reply.text_at("code") == "outranked"
}

test "a new admin can disable the one who left, and a restart doesn't let them back" {
  with_server(() => {
    (a, a_id) = (signed_in("admin"), scenes.id_of("admin"))
    rig = scenes.new_rig(a, "depot")
    restart_for("b")
    (b, b_id) = (signed_in("b"), scenes.id_of("b"))
    expect is_outranked(a.post("/accounts/{b_id}/disable", ""))
    expect is_outranked(b.post("/accounts/{b_id}/disable", ""))
    expect b.post("/accounts/{a_id}/disable", "").status() == 204
    expect a.get("/sites").status() == 401
    expect try_log_in("admin", scenes.password).status() == 403
    expect rig.test_at("230").status() == 201

    restart_for("admin")
    expect try_log_in("admin", scenes.password).status() == 403
    expect b.post("/accounts/{a_id}/enable", "").status() == 204
    expect is_outranked(signed_in("admin").post("/accounts/{b_id}/disable", ""))
  })
}

test "a manager keeps their site when the admin who invited them is disabled" {
  with_server(() => {
    (ann, a_id) = (new_manager("ann"), scenes.id_of("admin"))
    log = "{scenes.new_site(ann, "depot")}/log.csv"
    restart_for("b")
    b = signed_in("b")
    expect b.post("/accounts/{a_id}/disable", "").status() == 204
    expect [ann, signed_in("ann"), b].map(client => client.get(log).status()) == [200, 200, 404]
  })
}

// A model of who outranks whom, for admins who are listed in the order that they were added.
data Admin { name: Text, id: Text, client: scenarios.TestClient, is_disabled: Bool = false }

fn Admin.new(name: Str) -> Admin {
  Admin { name, id: scenes.id_of(name), client: signed_in(name) }
}

// Returns whether it was done.
fn try_to(action: Str, admins: [Admin], actor: Int, target: Int) -> Bool {
  reply = admins[actor].client.post("/accounts/{admins[target].id}/{action}", "")
  if admins[actor].is_disabled {
    expect reply.status() == 401
  } else if target >= actor {
    expect is_outranked(reply)
  } else {
    expect reply.status() == 204
  }

  reply.status() == 204
}

test "an admin has power over just those who were added earlier, whatever the restarts" (
  seed: u64,
) {
  set_time_limit(10m)
  with_server(() => {
    var rng = random.new(seed), admins: List<Admin> = [Admin("admin")]
    for name in ["zoe", "bo", "max"] {
      restart_for(name)
      admins.push(Admin(name))
      restart_for(admins[rng.below(admins.size)].name, "a password that is never set")
      for _ in 0..8 {
        (actor, target) = (rng.below(admins.size), rng.below(admins.size))
        action = ["disable", "enable"][rng.below(2)]
        if not try_to(action, admins, actor, target) { continue }
        admins[target].is_disabled = action == "disable"
        if action == "enable" { admins[target].client = signed_in(admins[target].name) }
      }

      for admin in admins {
        status = try_log_in(admin.name, scenes.password).status()
        expect status == if admin.is_disabled { 403 } else { 200 }
      }
    }
  })
}

test "a disabled admin can do nothing on any route, even with a mailed code" {
  with_server(() => {
    a = Admin("admin")
    rig = scenes.new_rig(a.client, "depot")
    code = mailed_code("admin", () => { _ = anonymous().post("/forgot", email_of("admin")) })
    restart_for("b")
    expect signed_in("b").post("/accounts/{a.id}/disable", "").status() == 204

    since = checkpoint()
    _ = anonymous().post("/forgot", email_of("admin"))
    expect scenarios.consistently(20s, () => since.outgoing_calls("MAIL").is_empty())
    expect use_code(code, "another long password").status() == 403
    expect try_log_in("admin", scenes.password).status() == 403
    for (method, pattern) in scenarios.served_routes() {
      if ["/login", "/forgot", "/password", "/healthz"].has(pattern) { continue }
      path = pattern.replace("/sites/:site", rig.site).replace(":id", "1")
      expect a.client.call(method, path, "").status() == 401
    }
  })
}

const steps_before_ranks = 59

test "an admin who's added at the upgrade outranks one from before it" {
  earlier: Sql = """
    insert into st_member (id, name, login_name, role, stamp)
    values ('earlier', 'a@example.com', 'a@example.com', 1, '')
    """
  scenes.with_server_on(database.Migrations.steps[..steps_before_ranks], [earlier], () => {
    expect signed_in("admin").post("/accounts/earlier/disable", "").status() == 204
  })
}

// ## The warning at a start

const warning: Str = "no working admin has the admin's name"

fn restart_warns(name: Str, password: Str = scenes.password) -> Bool {
  since = checkpoint()
  restart_for(name, password)
  expect anonymous().get("/healthz").status() == 200
  since.was_logged(warning)
}

fn role_of(name: Str) -> Int { try_log_in(name, scenes.password).int_at("role") }

test "a start warns of a disabled admin's address or a manager's, and not of a working admin's" {
  with_server(() => {
    (a_id, a_role) = (scenes.id_of("admin"), role_of("admin"))
    expect not scenarios.Checkpoint {}.was_logged(warning)
    for _ in 0..2 {
      expect not restart_warns("admin") and role_of("admin") == a_role
    }

    expect not restart_warns("b")
    expect not restart_warns("b", "another long password")
    expect not restart_warns("admin")
    (b, b_id) = (signed_in("b"), scenes.id_of("b"))
    expect try_log_in("b", "another long password").status() == 401
    expect is_outranked(signed_in("admin").post("/accounts/{b_id}/disable", ""))

    expect b.post("/accounts/{a_id}/disable", "").status() == 204
    expect restart_warns("admin")
    expect try_log_in("admin", scenes.password).status() == 403
    expect b.post("/accounts/{a_id}/enable", "").status() == 204
    expect not restart_warns("admin")
    expect is_outranked(signed_in("admin").post("/accounts/{b_id}/disable", ""))

    code = mailed_code("ann", () => { expect b.post("/accounts", email_of("ann")).status() == 201 })
    expect use_code(code, scenes.password).status() == 204
    expect restart_warns("ann", "another long password")
    expect signed_in("ann").post("/accounts", email_of("bo")).status() == 403
  })
}

test "a start doesn't warn of an admin from before ranks, whom the next admin can disable" {
  earlier: Sql = """
    insert into st_member (id, name, login_name, confirmed_name, role, stamp)
    values ('earlier', 'admin@example.com', 'admin@example.com', 'admin@example.com', 1, '')
    """
  scenes.with_server_on(database.Migrations.steps[..steps_before_ranks], [earlier], () => {
    expect not scenarios.Checkpoint {}.was_logged(warning)
    expect not restart_warns("admin")
    expect not restart_warns("b")
    expect signed_in("b").post("/accounts/earlier/disable", "").status() == 204
  })
}

// ## Copies that start together

// Returns the rank of each admin who has been saved, by their address.
fn ranks() -> Map<Text, Int> {
  Map.of(test_db.rows("select name, role from st_member where role > 0"), row => {
    [some(name), some(role)] = row else panic("neither can be null")
    (copy name, role.to_int() else panic("a role is a number"))
  })
}

fn start_copy(name: Str, port: Int) -> HostProcess {
  settings = scenes.settings_for(name).map(setting => setting.replace(" ", `\ `))
  start_command("PORT={port} {settings.join(" ")}")
}

const round_trip = 20ms

// Stalls these copies at random until all of them serve. Meanwhile no admin's rank may change, and
// each new one has to be above those that were there before it.
fn race(copies: [HostProcess], edit rng: random.Rng) {
  var earlier = ranks()
  for _ in 0..1000 {
    stall_or_resume: unix.SignalKind = if rng.below(2) == 0 { :stop } else { :cont }
    if rng.below(3) == 0 { copies[rng.below(copies.size)].signal(stall_or_resume) }
    wait(round_trip)

    now = ranks()
    expect earlier.all((name, rank) => now.get(name) == some(rank))
    expect now.all((name, rank) => earlier.has(name) or earlier.all((_, other) => rank > other))
    if copies.all(process => process.stderr().contains("audit: begins")) { return }
    earlier = now
  }

  panic("a copy never began to serve")
}

test "a start warns exactly if no working admin has its address, whichever copy starts beside it" (
  seed: u64,
) {
  set_time_limit(10m)
  with_server(() => {
    _ = new_manager("ann")
    left_id = scenes.id_of("admin")
    restart_for("b")
    expect signed_in("b").post("/accounts/{left_id}/disable", "").status() == 204

    var rng = random.new(seed)
    scenarios.set_peer("sql", :slow(round_trip))
    for round in 0..3 {
      used: List<Text> = ["b", "B", "admin", "ann"]
      names = List.filled_by(3, _ => if rng.below(3) == 0 {
        used[rng.below(4)]
      } else {
        "new{round}{rng.below(2)}"
      })

      copies = List.filled_by(names.size, at => start_copy(names[at], 9000 + at))
      race(copies, edit rng)
      for at, name in names {
        log = copies[at].stderr()
        expect log.contains(warning) == (name == "admin" or name == "ann")

        // Postgres ends a transaction that's stalled for 3 s, and the copy then says what happened.
        if log.contains("the admin can't be added") {
          expect log.contains("idle for longer than its limit")
        } else {
          expect ranks().has("{name.lower_ascii()}@example.com") == (name != "ann")
        }

        copies[at].signal(:kill)
      }
    }
  })
}
