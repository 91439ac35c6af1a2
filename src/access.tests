import server/access_test { Customer }
import server/scenarios
import ./scenes { Rig, new_key, new_manager, new_meter, new_rig, signed_in, with_server }

with scenarios

fn set_up_site(name: Str) -> Customer {
  (manager, leaver) = (new_manager(name), new_manager("{name}.leaver"))
  rig = new_rig(manager, name)
  seat = "{rig.site}/managers/{scenes.id_of("{name}.leaver")}"
  expect manager.put(seat, "").status() == 204

  lost_path = new_meter(manager, rig.site, "{name} lost meter")
  lost = new_key(manager, lost_path)
  reading = "\{\"conductor\":\"{name} feeder\",\"measured_volts\":0}"
  _ = (rig.pass(), rig.post("readings", reading), rig.pass(), rig.post("readings", reading))

  Customer {
    people: [manager, rig.meter],
    staff: [signed_in("admin")],
    staff_only: ["/accounts/*"],
    refused: [
      (
        rig.meter,
        "POST PUT PATCH DELETE /sites/* except /sites/:site/proving-tests /sites/:site/readings",
      ),
      (manager, "POST /sites/:site/proving-tests /sites/:site/readings"),
    ],
    leavers: [
      (leaver, manager.new_request("DELETE", seat, "")),
      (lost, manager.new_request("DELETE", "{lost_path}/key", "")),
    ],
  }
}

// This finds each route by itself, including any that's added later.
test "each route keeps sites apart" {
  set_time_limit(10m)
  access_test.run(with_server, set_up_site, [
    // Accounts belong to no site, so a site's managers can let in anyone who gives them their id.
    :shared_input("PUT /sites/:site/managers/:id", "id"),
  ])
}
