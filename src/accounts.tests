import keys
import server/scenarios { anonymous }
import ./workshop { owner, server_keys, with_server }

with scenarios, Keys, keys.KeyChecks = server_keys()

test "the owner adds accounts, and a stranger can't" {
  with_server(() => {
    body = `{"name":"Rui","role":"foreman"}`
    expect anonymous().post("/accounts", body).status() == 401
    expect owner().post("/accounts", body).int_at("id") == 2
    expect owner().post("/accounts", `{"name":"Rui","role":"potter"}`).status() == 400
  })
}
