import tasks
import server/scenarios
import ./scenes { id_of, new_manager, new_site, signed_in, with_server }

with scenarios

test "a manager lets another into a site, and removes them again" {
  with_server(() => {
    (ann, bo) = (new_manager("ann"), new_manager("bo"))
    site = new_site(ann, "depot")
    seat = "{site}/managers/{id_of("bo")}"
    expect bo.put(seat, "").status() == 404
    expect ann.put("{site}/managers/nobody", "").status() == 404
    expect ann.put(seat, "").status() == 204 and ann.put(seat, "").status() == 204
    expect bo.get("{site}/managers").text_at("items.1.email") == "bo@example.com"
    expect ann.delete(seat).status() == 204
    expect bo.get(site).status() == 404
  })
}

test "when both of a site's managers leave at once, one has to stay" {
  with_server(() => {
    (people, ids) = ([new_manager("ann"), new_manager("bo")], [id_of("ann"), id_of("bo")])
    site = new_site(people[0], "depot")
    expect people[0].put("{site}/managers/{ids[1]}", "").status() == 204
    statuses = tasks.map_index(2, i => people[i].delete("{site}/managers/{ids[i]}").status())
    expect statuses.sorted() == [204, 409]
  })
}

test "a key that a removed manager made works until it's replaced" {
  with_server(() => {
    (admin, ann) = (signed_in("admin"), new_manager("ann"))
    site = new_site(admin, "depot")
    seat = "{site}/managers/{id_of("ann")}"
    expect admin.put(seat, "").status() == 204
    rig = scenes.rig_at(ann, site, scenes.new_source(admin, site), "M-1")
    expect admin.delete(seat).status() == 204
    expect ann.get("{site}/log.csv").status() == 404
    expect (rig.test_at("230").status(), rig.meter.get("{site}/readings").status()) == (201, 200)

    _ = scenes.new_key(admin, rig.meter_path)
    expect (rig.test_at("230").status(), rig.meter.get("{site}/readings").status()) == (401, 401)
  })
}

test "a manager can leave a site to a disabled one, who reaches it once they're enabled" {
  with_server(() => {
    (admin, _, ann_id) = (signed_in("admin"), new_manager("ann"), id_of("ann"))
    site = new_site(admin, "depot")
    expect admin.put("{site}/managers/{ann_id}", "").status() == 204
    expect admin.post("/accounts/{ann_id}/disable", "").status() == 204
    expect admin.delete("{site}/managers/{id_of("admin")}").status() == 204
    expect admin.get("{site}/log.csv").status() == 404
    expect admin.post("/accounts/{ann_id}/enable", "").status() == 204
    expect signed_in("ann").get("{site}/log.csv").status() == 200
  })
}
