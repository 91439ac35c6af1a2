import tasks
import server/scenarios
import ./scenes { id_of, new_manager, new_site, with_server }

with scenarios

test "a manager lets another into a site, and removes them again" {
  with_server(() => {
    (ann, bo) = (new_manager("ann"), new_manager("bo"))
    site = new_site(ann, "depot")
    seat = "{site}/managers/{id_of("bo")}"
    expect bo.put(seat, "").status() == 404
    expect ann.put("{site}/managers/nobody", "").status() == 404
    expect ann.put(seat, "").status() == 204 and ann.put(seat, "").status() == 204
    expect bo.get("{site}/managers").text_at("items.1.email") == "bo@example.com"
    expect ann.delete(seat).status() == 204
    expect bo.get(site).status() == 404
  })
}

test "when both of a site's managers leave at once, one has to stay" {
  with_server(() => {
    (people, ids) = ([new_manager("ann"), new_manager("bo")], [id_of("ann"), id_of("bo")])
    site = new_site(people[0], "depot")
    expect people[0].put("{site}/managers/{ids[1]}", "").status() == 204
    statuses = tasks.map_index(2, i => people[i].delete("{site}/managers/{ids[i]}").status())
    expect statuses.sorted() == [204, 409]
  })
}
