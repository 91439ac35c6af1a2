import server/scenarios
import ./scenes { breaks, new_site, signed_in, with_server }

with scenarios

test "a source is refused unless a dead meter would fail on it" {
  with_server(() => {
    admin = signed_in("admin")
    site = new_site(admin, "depot")
    for (nominal, tolerance, status) in [
      ("230", "23", 201),
      ("-48", "0", 201),
      ("12", "8.999", 201),
      ("12", "9", 400),
      ("0", "0", 400),
      ("230", "-1", 400),
      ("230.0001", "1", 400),
      ("2000001", "1", 400),
    ] {
      body = "\{\"name\":\"Socket\",\"nominal_volts\":{nominal},\"tolerance_volts\":{tolerance}}"
      expect admin.post("{site}/sources", body).status() == status
    }

    expect admin.get("{site}/sources").int_at("items.size") == 3
  })
}

test "a source is held to its own site's limit" {
  with_server(() => {
    admin = signed_in("admin")
    (strict, lax) = (new_site(admin, "depot", 0.5), new_site(admin, "yard", 50))
    for (site, nominal, status) in [
      (strict, "1.501", 201),
      (strict, "1.5", 400),
      (lax, "51.001", 201),
      (lax, "-51.001", 201),
      (lax, "51", 400),
      (lax, "-51", 400),
      (lax, "12", 400),
    ] {
      body = "\{\"name\":\"Socket\",\"nominal_volts\":{nominal},\"tolerance_volts\":1}"
      expect admin.post("{site}/sources", body).status() == status
    }
  })
}

test "the database refuses a source that a dead meter would pass on, or a change of the limit" {
  with_server(() => {
    admin = signed_in("admin")
    _ = (new_site(admin, "depot", 3), new_site(admin, "yard", 50))
    for (nominal, is_refused) in [(12, true), (51, true), (-51, true), (52, false), (-52, false)] {
      expect is_refused == breaks(
        "source_is_clearly_live",
        """
          insert into source (site_id, name, nominal_volts, tolerance_volts)
          select id, 'Socket', {nominal}, 1 from site where name = 'yard'
          """,
      )
    }

    expect breaks(
      "site_keeps_its_limit",
      "update site set max_dead_volts = 50 where name = 'depot'",
    )
  })
}

test "a retired source stays listed" {
  with_server(() => {
    admin = signed_in("admin")
    (site, other) = (new_site(admin, "depot"), new_site(admin, "yard"))
    id = scenes.new_source(admin, site)
    expect admin.delete("{other}/sources/{id}").status() == 404
    expect not admin.get("{site}/sources").contains("retired_at")
    expect admin.delete("{site}/sources/{id}").status() == 204
    expect admin.get("{site}/sources").text_at("items.0.retired_at").starts_with("2027-03-01")
  })
}

test "the database refuses to change what a test was judged by" {
  with_server(() => {
    admin = signed_in("admin")
    (rig, _) = (scenes.new_rig(admin, "depot"), new_site(admin, "yard"))
    (_, unused) = (rig.pass(), scenes.new_source(admin, rig.site))
    rule = "source_is_never_rewritten"
    expect breaks(rule, "update source set nominal_volts = 400 where id = {rig.source_id}")
    expect breaks(rule, "update source set tolerance_volts = 22 where id = {rig.source_id}")
    expect breaks(rule, "update source set name = 'Socket' where id = {rig.source_id}")
    expect breaks(rule, "update source set id = 9 where id = {unused}")
    expect breaks(
      rule,
      "update source set site_id = (select id from site where name = 'yard') where id = {unused}",
    )
    expect not breaks(rule, "update source set retired_at = now() where id = {rig.source_id}")

    // The foreign key allows this, since the id is back before the statement ends.
    expect breaks(
      "source_is_never_deleted",
      """
        with gone as (delete from source where id = {rig.source_id} returning *)
        insert into source (id, site_id, name, nominal_volts, tolerance_volts)
        select id, site_id, name, 400, tolerance_volts from gone
        """,
    )
  })
}
