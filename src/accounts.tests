import keys
import server/scenarios { anonymous }
import ./workshop { hire, owner, server_keys, with_server, with_token }

with scenarios, Keys, keys.KeyChecks = server_keys()

test "the owner adds accounts, and a stranger can't" {
  with_server(() => {
    body = `{"name":"Rui","role":"foreman"}`
    expect anonymous().post("/accounts", body).status() == 401
    expect owner().post("/accounts", body).int_at("id") == 2
    expect owner().post("/accounts", `{"name":"Rui","role":"potter"}`).status() == 400
  })
}

test "accounts may have the same name" {
  with_server(() => {
    for name in ["Rui", "rui", "Rui"] { _ = hire(name, :foreman) }
    expect owner().get("/accounts").int_at("items.size") == 4
  })
}

test "only an owner manages accounts" {
  with_server(() => {
    ines = hire("Inês", :bookkeeper)
    expect ines.get("/accounts").status() == 403
    expect ines.post("/accounts", `{"name":"Rui","role":"owner"}`).status() == 403
    expect ines.post("/accounts/2/token", "").status() == 403
    expect ines.delete("/accounts/2/token").status() == 403
    expect owner().get("/accounts").json_at("items.1")
      == `{"id":2,"name":"Inês","role":"bookkeeper"}`
  })
}

test "a token ends when it's replaced or revoked" {
  with_server(() => {
    before = hire("Ana", :owner)
    expect before.get("/accounts").status() == 200

    after = with_token("Ana", owner().post("/accounts/2/token", "").text_at("token"))
    expect before.get("/accounts").status() == 401 and after.get("/accounts").status() == 200

    expect owner().delete("/accounts/2/token").status() == 204
    expect after.get("/accounts").status() == 401
    expect owner().delete("/accounts/3/token").status() == 404
  })
}

test "nobody is told that the first owner's token has ended, since it's a setting" {
  with_server(() => {
    expect owner().delete("/accounts/1/token").text_at("code") == "token_is_setting"
    expect owner().post("/accounts/1/token", "").text_at("code") == "token_is_setting"
  })
}
