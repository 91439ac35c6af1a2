import server/access_test { Customer }
import server/scenarios { Reply, TestClient }
import server/two_worlds
import ./scenes { Rig, feeder, new_manager, new_rig, signed_in, with_server }

with scenarios

fn set_up_site(name: Str) -> Customer {
  (manager, leaver) = (new_manager(name), new_manager("{name}.leaver"))
  rig = new_rig(manager, name)
  seat = "{rig.site}/managers/{scenes.id_of("{name}.leaver")}"
  expect manager.put(seat, "").status() == 204

  lost = rig.with_new_meter(manager, "{name} lost meter")
  isolation_id = manager.post("{rig.site}/isolations", feeder.replace("Feeder", name)).int_at("id")
  expect rig.read_on(isolation_id, "L1-E").status() == 201
  reading = "\{\"conductor\":\"{name} feeder\",\"measured_volts\":0}"
  _ = (rig.pass(), rig.post("readings", reading), rig.pass(), rig.post("readings", reading))

  Customer {
    people: [manager, rig.meter],
    staff: [signed_in("admin")],
    staff_only: ["/accounts/*"],
    refused: [
      (
        rig.meter,
        "POST PUT PATCH DELETE /sites/* except /sites/:site/proving-tests /sites/:site/readings",
      ),
      (manager, "POST /sites/:site/proving-tests /sites/:site/readings"),
    ],
    leavers: [
      (leaver, manager.new_request("DELETE", seat, "")),
      (lost.meter, manager.new_request("DELETE", "{lost.meter_path}/key", "")),
    ],
  }
}

// This finds each route by itself, including any that's added later.
test "each route keeps sites apart" {
  set_time_limit(10m)
  access_test.run(with_server, set_up_site, [
    // Accounts belong to no site, so a site's managers can let in anyone who gives them their id.
    :shared_input("PUT /sites/:site/managers/:id", "id"),
  ])
}

// Ann and Bo each manage a site whose meter is at work. `keep_secret` gets her rig, her client and
// his site's clients.
fn with_two_sites(keep_secret: fn(Rig, TestClient, [TestClient])) {
  (ann, bo) = (new_manager("ann"), new_manager("bo"))
  (rig, other) = (new_rig(ann, "ann"), new_rig(bo, "bo"))
  _ = (rig.pass(), rig.read_dead(), other.pass(), other.read_dead())
  keep_secret(rig, ann, [other.meter, bo])

  // two_worlds can't make up these requests itself.
  _ = other.meter.get("{other.site}/readings?status=failed")
  for outsider in [other.meter, bo] {
    for site in [rig.site, other.site] {
      _ = outsider.delete("{site}/managers/{scenes.id_of("ann")}")
    }
  }
}

fn test_and_read(rig: Rig, on_source: Str, on_conductor: Str) -> Reply {
  _ = rig.test_at(on_source)
  rig.read(on_conductor)
}

test "no reply to another site depends on what a meter measured" {
  set_time_limit(15m)
  two_worlds.run(with_server, worlds => with_two_sites((rig, owner, outsiders) => {
    _ = worlds.secretly_either(
      owner,
      outsiders,
      () => test_and_read(rig, "230", "0"),
      () => test_and_read(rig, "0", "230"),
    )
  }))
}

test "another site can't tell that a reading exists, except by a gap in its own ids" {
  set_time_limit(15m)
  two_worlds.run(
    with_server,
    worlds => with_two_sites((rig, owner, outsiders) => {
      _ = worlds.secretly(owner, outsiders, () => rig.read("230"))
    }),
    except: ["POST /sites/:site/proving-tests", "POST /sites/:site/readings"],
  )
}

test "no reply to another site depends on an isolation's status" {
  set_time_limit(15m)
  two_worlds.run(with_server, worlds => with_two_sites((rig, owner, outsiders) => {
    id = owner.post("{rig.site}/isolations", feeder).int_at("id")
    _ = worlds.secretly_either(
      owner,
      outsiders,
      () => rig.read_on(id, "L1-E", 230),
      () => {
        _ = owner.post("{rig.site}/isolations/{id}/close", "")
        rig.read_on(id, "L1-E", 230)
      },
    )
  }))
}

test "meters that happen on the same idempotency key don't get each other's replies" {
  with_server(() => {
    admin = signed_in("admin")
    rig = new_rig(admin, "depot")
    neighbor = rig.with_new_meter(admin)
    other = new_rig(admin, "yard")
    for at, poster in [rig, neighbor, other] {
      reply = poster.read("0", key: "1")
      expect (reply.int_at("id"), reply.int_at("meter_id")) == (at + 1, at + 1)
    }

    expect Rig { ..rig, meter: other.meter }.read("0", key: "1").status() == 404
  })
}

// ## Large bodies

test "a meter's post of over 65,536 bytes gets 413, and isn't logged" {
  with_server(() => {
    admin = signed_in("admin")
    rig = new_rig(admin, "depot")
    for (size, status, logged) in [(70_000, 413, 0), (65_537, 413, 0), (65_536, 201, 2)] {
      proving = `{"source_id":1,"measured_volts":230}`.pad_end(size)
      reading = `{"conductor":"L1","measured_volts":0.2}`.pad_end(size)
      expect rig.post("proving-tests", proving).status() == status
      expect rig.post("readings", reading).status() == status
      expect scenes.download(admin, rig.site, ["id"]).size == logged
    }
  })
}

// Before it reads a large body, the library admits the caller in a transaction that can only read.
// This finds each route by itself, including any that's added later.
test "a body over the limit gets 413 on every route, unless its caller is refused anyway" {
  set_time_limit(2m)
  with_server(() => {
    (admin, ann) = (signed_in("admin"), new_manager("ann"))
    (rig, other) = (new_rig(ann, "depot"), new_rig(admin, "yard"))
    for (method, pattern) in scenarios.served_routes() {
      if method == "GET" { continue }
      path = pattern.replace("/sites/:site", rig.site).replace(":id", "1")
      for caller in [rig.meter, other.meter, ann, admin, scenarios.anonymous()] {
        client = caller.with_header("idempotency-key", "1")
        status = client.call(method, path, `{}`.pad_end(140_000)).status()
        if status == 413 { continue }
        expect status is 401 | 403 | 404
        expect client.call(method, path, `{}`).status() == status
      }
    }
  })
}
