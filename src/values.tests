// What a caller is told about a value that doesn't fit.
import json
import random
import server/scenarios { Reply }
import ./scenes { download, new_rig, signed_in, with_server }

with scenarios

// Returns a boolean, a list or an object, which may hold any other JSON.
fn wrong_kind(edit rng: random.Rng) -> Text {
  var inner: Text = ["1", "0.2", `"0.2"`, `"a"`, "null", "true", "[]", `{}`][rng.below(8)]
  for _ in 0..=rng.below(3) {
    inner = ["[{inner}]", "[{inner}, 1]", "\{\"volts\": {inner}}"][rng.below(3)]
  }

  ["true", "false", "[]", `{}`, inner, inner][rng.below(6)]
}

// Sends this body once for each number in it, with something else in that number's place.
fn check_numbers(body: Str, edit rng: random.Rng, send: fn(Str) -> Reply) {
  for member in json.parse(body).root().entries() {
    if member.value.as_float() is none { continue }
    name = json.quote(member.name)
    reply = send(body.replace("{name}:{member.value.json()}", "{name}:{wrong_kind(edit rng)}"))
    expect reply.status() == 400 and reply.text_at("field") == member.name
    kind = if member.name.ends_with("_volts") { "a number" } else { "a whole number" }
    expect reply.text_at("error").starts_with("{member.name}: must be {kind}")
  }
}

test "each field that takes a number says so, whatever other kind of JSON it's sent" (seed: u64) {
  set_time_limit(10m)
  with_server(() => {
    admin = signed_in("admin")
    rig = new_rig(admin, "depot")
    var rng = random.new(seed)
    for (path, body) in [
      (
        "/sites",
        `{"name":"a","supervisor_email":"a@example.com","window_minutes":5,"max_dead_volts":3}`,
      ),
      ("{rig.site}/sources", `{"name":"a","nominal_volts":230,"tolerance_volts":23}`),
      ("{rig.site}/isolations", scenes.feeder),
    ] {
      check_numbers(body, edit rng, sent => admin.post(path, sent))
    }

    check_numbers(`{"window_minutes":5}`, edit rng, sent => admin.patch(rig.site, sent))
    for (route, body) in [
      ("proving-tests", `{"source_id":1,"measured_volts":230}`),
      ("readings", `{"conductor":"L1","measured_volts":0.2,"isolation_id":1}`),
    ] {
      check_numbers(body, edit rng, sent => rig.post(route, sent))
    }

    expect download(admin, rig.site, ["id"]).is_empty()
  })
}
