import json
import server/scenarios
import server/test_db
import ./scenes { feeder, new_manager, new_rig, signed_in, time_at, with_server }

with scenarios

test "an isolation opens unproved, with nulls for each point in the order given" {
  with_server(() => {
    admin = signed_in("admin")
    rig = new_rig(admin, "depot")
    opened = admin.post("{rig.site}/isolations", feeder.replace("L1-E", "N-E"))
    expect opened.status() == 201
    expect ["circuit", "permit", "status"].map(field => opened.text_at(field))
      == ["Feeder 4", "PTW-118", "unproved"]
    expect time_at(opened, "ends_at") - time_at(opened, "opened_at") == 1h
    expect opened.int_at("points.size") == 3
    for at, name in ["N-E", "L2-E", "L3-E"] {
      expect opened.json_at("points.{at}")
        == "\{\"conductor\":\"{name}\",\"reading_id\":null,\"status\":null}"
    }

    for viewer in [admin, rig.meter] {
      expect viewer.get("{rig.site}/isolations/{opened.int_at("id")}").body == opened.body
      expect viewer.get("{rig.site}/isolations").json_at("items.0") == opened.body
    }

    no_permit = admin.post("{rig.site}/isolations", feeder.replace(`"permit":"PTW-118",`, ""))
    expect no_permit.json_at("permit") == "null"
  })
}

test "isolations are listed newest first, a page at a time" {
  with_server(() => {
    admin = signed_in("admin")
    path = "{scenes.new_site(admin, "depot")}/isolations"
    for _ in 0..3 { expect admin.post(path, feeder).status() == 201 }
    first = admin.get("{path}?limit=2&status=unproved")
    expect (first.int_at("items.0.id"), first.int_at("items.1.id")) == (3, 2)
    rest = admin.get("{path}?limit=2&status=unproved&after={first.text_at("next")}")
    expect (rest.int_at("items.size"), rest.int_at("items.0.id")) == (1, 1)
    expect admin.get("{path}?status=dead").int_at("items.size") == 0
    expect admin.get("{path}?status=accepted").status() == 400
  })
}

fn numbered_points(count: Int) -> Text { json.encode(List.filled_by(count, i => "P{i}")) }

test "an isolation's input has to make sense" {
  with_server(() => {
    admin = signed_in("admin")
    path = "{scenes.new_site(admin, "depot")}/isolations"
    points = `["L1-E","L2-E","L3-E"]`
    changes: List<(Str, Text, Int)> = [
      (points, "[]", 400),
      (points, numbered_points(1), 201),
      (points, numbered_points(50), 201),
      (points, numbered_points(51), 400),
      ("L3-E", "L1-E", 400),
      ("L3-E", "L1-e", 201),
      ("L3-E", " ", 400),
      ("L3-E", `L3\nE`, 400),
      ("L3-E", "x".repeat(201), 400),
      ("Feeder 4", " ", 400),
      ("PTW-118", "", 400),
      (`"PTW-118"`, "null", 201),
      (":60", ":0", 400),
      (":60", ":1", 201),
      (":60", ":1440", 201),
      (":60", ":1441", 400),
    ]
    for (usual, given, status) in changes {
      expect admin.post(path, feeder.replace(usual, given)).status() == status
    }

    expect test_db.rows("select id from isolation").size == changes.count(change => change.2 == 201)
  })
}

test "a point's name is kept exactly, whatever it would mean in an array" {
  with_server(() => {
    admin = signed_in("admin")
    path = "{scenes.new_site(admin, "depot")}/isolations"
    names: List<Text> = ["NULL", `a,"b"`, `{c}\`, " d "]
    body = json.object().put("circuit", "Odd").put("points", names).put("minutes", 1).finish()
    shown = admin.get("{path}/{admin.post(path, body).int_at("id")}")
    expect List.filled_by(4, at => shown.text_at("points.{at}.conductor")) == names
  })
}

test "only a site's managers open or close its isolations, and no other site sees them" {
  with_server(() => {
    (ann, bo) = (new_manager("ann"), new_manager("bo"))
    (rig, other) = (new_rig(ann, "depot"), new_rig(bo, "yard"))
    id = ann.post("{rig.site}/isolations", feeder).int_at("id")
    expect rig.meter.post("{rig.site}/isolations", feeder).status() == 401
    expect bo.post("{rig.site}/isolations", feeder).status() == 404
    expect rig.meter.post("{rig.site}/isolations/{id}/close", "").status() == 401
    for site in [rig.site, other.site] {
      expect bo.post("{site}/isolations/{id}/close", "").status() == 404
    }

    expect ann.post("{rig.site}/isolations/{id + 1}/close", "").status() == 404
    expect ann.get("{rig.site}/isolations/{id}").text_at("status") == "unproved"
    for outsider in [bo, other.meter] {
      expect outsider.get("{rig.site}/isolations").status() == 404
      expect outsider.get("{other.site}/isolations").int_at("items.size") == 0
      for site in [rig.site, other.site] {
        expect outsider.get("{site}/isolations/{id}").status() == 404
      }
    }
  })
}

test "no route edits or deletes an isolation" {
  with_server(() => {
    admin = signed_in("admin")
    path = "{scenes.new_site(admin, "depot")}/isolations"
    expect admin.post(path, feeder).int_at("id") == 1
    expect admin.patch("{path}/1", `{"minutes":90}`).status() == 405
    expect admin.delete("{path}/1").status() == 405
  })
}
