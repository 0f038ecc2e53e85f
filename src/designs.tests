import keys
import server/scenarios
import ./workshop { hire, owner, server_keys, with_server }

with scenarios, Keys, keys.KeyChecks = server_keys()

test "each design keeps its own stages, in order" {
  with_server(() => {
    painted = workshop.add_design("Albarrada").path
    _ = workshop.add_design("Terracotta", [:pressing, :first_firing])

    rui = hire("Rui", :foreman)
    expect rui.get(painted).text_at("stages.3.stage") == "second_firing"
    expect rui.get("/designs").json_at("items.1.stages")
      == `[{"stage":"pressing","allowance_percent":5.00,"weight":1.00},{"stage":"first_firing","allowance_percent":5.00,"weight":1.00}]`
    expect rui.get("/designs/3").status() == 404
  })
}

test "a design needs a name of its own and a route that goes forward" {
  with_server(() => {
    pressing = `{"stage":"pressing","allowance_percent":2}`
    painting = `{"stage":"painting","allowance_percent":2}`
    too_lax = `{"stage":"pressing","allowance_percent":100.01}`
    for (route, status) in [
      ("", 400),
      ("{painting},{pressing}", 400),
      ("{pressing},{pressing}", 400),
      ("{too_lax}", 400),
      ("{pressing},{painting}", 201),
      ("{pressing}", 409),
    ] {
      expect owner().post("/designs", "\{\"name\":\"A\",\"stages\":[{route}]\}").status() == status
    }
  })
}

test "only an owner adds a design or changes an allowance" {
  with_server(() => {
    (design, ines) =
      (workshop.add_design("Terracotta", [:pressing]).path, hire("Inês", :bookkeeper))
    body = `{"allowance_percent":2.5}`
    expect ines.post("/designs", "").status() == 403
    expect ines.put("{design}/stages/pressing", body).status() == 403
    expect owner().put("{design}/stages/painting", body).status() == 404
    expect owner().put("{design}/stages/pressing", body).json_at("stages.0.allowance_percent")
      == "2.50"
  })
}

test "only an owner sets a weight, with the allowance or without it" {
  with_server(() => {
    new = `{"name":"Ornate","stages":[{"stage":"painting","allowance_percent":2,"weight":3}]}`
    expect owner().post("/designs", new).json_at("stages.0.weight") == "3.00"

    path = "/designs/1/stages/painting"
    expect hire("Inês", :bookkeeper).put(path, `{"weight":2}`).status() == 403
    for (body, allowance, weight) in [
      (`{"allowance_percent":4}`, "4.00", "3.00"),
      (`{"weight":0.01}`, "4.00", "0.01"),
      (`{"allowance_percent":0,"weight":1000}`, "0.00", "1000.00"),
    ] {
      changed = owner().put(path, body)
      expect changed.json_at("stages.0.allowance_percent") == allowance
      expect changed.json_at("stages.0.weight") == weight
    }

    for weight in ["0", "-1", "1000.01", "1.005", "null"] {
      expect owner().put(path, `{"weight":X}`.replace("X", weight)).text_at("field") == "weight"
      expect owner().post("/designs", new.replace("3", weight)).status() == 400
    }

    expect owner().put(path, `{}`).status() == 400
    expect owner().put(path, `{"allowance_percent":null,"weight":2}`).status() == 400
  })
}
