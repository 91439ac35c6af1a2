import server/scenarios
import ./scenes { new_site, signed_in, with_server }

with scenarios

test "a source is refused unless a dead meter would fail on it" {
  with_server(() => {
    admin = signed_in("admin")
    site = new_site(admin, "depot")
    for (nominal, tolerance, status) in [
      ("230", "23", 201),
      ("-48", "0", 201),
      ("12", "8.999", 201),
      ("12", "9", 400),
      ("0", "0", 400),
      ("230", "-1", 400),
      ("230.0001", "1", 400),
      ("2000001", "1", 400),
    ] {
      body = "\{\"name\":\"Socket\",\"nominal_volts\":{nominal},\"tolerance_volts\":{tolerance}}"
      expect admin.post("{site}/sources", body).status() == status
    }

    expect admin.get("{site}/sources").int_at("items.size") == 3
  })
}

test "a source is held to its own site's limit" {
  with_server(() => {
    admin = signed_in("admin")
    (strict, lax) = (new_site(admin, "depot", 0.5), new_site(admin, "yard", 50))
    for (site, nominal, status) in [
      (strict, "1.501", 201),
      (strict, "1.5", 400),
      (lax, "51.001", 201),
      (lax, "-51.001", 201),
      (lax, "51", 400),
      (lax, "-51", 400),
      (lax, "12", 400),
    ] {
      body = "\{\"name\":\"Socket\",\"nominal_volts\":{nominal},\"tolerance_volts\":1}"
      expect admin.post("{site}/sources", body).status() == status
    }
  })
}

test "a retired source stays listed" {
  with_server(() => {
    admin = signed_in("admin")
    (site, other) = (new_site(admin, "depot"), new_site(admin, "yard"))
    id = scenes.new_source(admin, site)
    expect admin.delete("{other}/sources/{id}").status() == 404
    expect not admin.get("{site}/sources").contains("retired_at")
    expect admin.delete("{site}/sources/{id}").status() == 204
    expect admin.get("{site}/sources").text_at("items.0.retired_at").starts_with("2027-03-01")
  })
}
