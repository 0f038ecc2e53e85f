// Helpers for the scenes, which run the real server beside an empty database. Their clock starts on
// 2027-03-01.
import json
import keys { FakeKeys }
import server/db { Schema }
import server/scenarios { TestClient, as_user }
import server/test_db
import ./access { Role }
import ./database
import ./main
import ./stages { Stage, Step }

const owner_token: Str = "the owner's token for tests"

// The test database accepts any client, so its password is empty.
pub fn server_keys() -> FakeKeys {
  FakeKeys.with_keys([("DATABASE_URL", "".bytes), ("OWNER_TOKEN", owner_token.bytes)])
}

pub fn with_server(scene: fn()) { test_db.run(main.main, database.Migrations.steps, scene) }

pub fn with_token(name: Str, token: Str) -> TestClient {
  as_user(name).with_header("authorization", "Bearer {token}")
}

pub fn owner() -> TestClient { with_token("owner", owner_token) }

pub fn hire(name: Str, role: Role) -> TestClient {
  body = json.object().put("name", name).put("role", role).finish()
  id = owner().post("/accounts", body).int_at("id")
  with_token(name, owner().post("/accounts/{id}/token", "").text_at("token"))
}

// Adds a design that allows 5% breakage at each of its stages, and returns its path.
pub fn add_design(name: Str = "Albarrada", route: [Stage] = Stage.all) -> Text {
  steps = route.map(stage => Step { stage, allowance_percent: 5 })
  body = json.object().put("name", name).put("stages", steps).finish()
  "/designs/{owner().post("/designs", body).int_at("id")}"
}
