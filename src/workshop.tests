// Helpers for the scenes, which run the real server beside an empty database. Their clock starts on
// 2027-03-01.
import json
import keys { FakeKeys }
import server/db { Schema }
import server/scenarios { Reply, TestClient, as_user }
import server/test_db
import ./access { Role }
import ./database
import ./entries { Pile }
import ./main
import ./shares { Euros }
import ./stages { Stage, Step }
import ./valuation { Kind }

const owner_token: Str = "the owner's token for tests"

// The test database accepts any client, so its password is empty.
pub fn server_keys() -> FakeKeys {
  FakeKeys.with_keys([("DATABASE_URL", "".bytes), ("OWNER_TOKEN", owner_token.bytes)])
}

pub fn with_server(scene: fn()) { test_db.run(main.main, database.Migrations.steps, scene) }

pub fn with_token(name: Str, token: Str) -> TestClient {
  as_user(name).with_header("authorization", "Bearer {token}")
}

pub fn owner() -> TestClient { with_token("owner", owner_token) }

pub fn hire(name: Str, role: Role) -> TestClient {
  body = json.object().put("name", name).put("role", role).finish()
  id = owner().post("/accounts", body).int_at("id")
  with_token(name, owner().post("/accounts/{id}/token", "").text_at("token"))
}

// One design's routes, and who calls them.
pub data Book { path: Text, client: TestClient }

// Adds a design that allows 5% breakage at each of its stages.
pub fn add_design(name: Str = "Albarrada", route: [Stage] = Stage.all) -> Book {
  steps = route.map(stage => Step { stage, allowance_percent: 5 })
  body = json.object().put("name", name).put("stages", steps).finish()
  Book { path: "/designs/{owner().post("/designs", body).int_at("id")}", client: owner() }
}

pub fn Book.kept_by(self, client: TestClient) -> Book { Book { path: @path, client } }
pub fn Book.get(self, rest: Str) -> Reply { @client.get("{@path}{rest}") }

pub fn Book.start(self, day: Str, tiles: Int) -> Reply {
  @client.post("{@path}/starts", json.object().put("day", day).put("tiles", tiles).finish())
}

pub fn Book.transfer(self, day: Str, stage: Stage, tiles: Int) -> Reply {
  @client.post("{@path}/transfers", at(day, stage).put("tiles", tiles).finish())
}

pub fn Book.breakage(self, day: Str, stage: Stage, tiles: Int, percent: Int = 100) -> Reply {
  body = at(day, stage).put("tiles", tiles).put("percent_done", percent).finish()
  @client.post("{@path}/breakages", body)
}

pub fn Book.repaint(self, day: Str, stage: Stage, tiles: Int, percent: Int = 100) -> Reply {
  body = at(day, stage).put("tiles", tiles).put("percent_done", percent).finish()
  @client.post("{@path}/repaintings", body)
}

// Each pile is its tiles, and their percentage done.
pub fn Book.count(self, day: Str, stage: Stage, piles: [(Int, Int)]) -> Reply {
  sent = piles.map(((tiles, percent_done)) => Pile { tiles, percent_done })
  @client.post("{@path}/counts", at(day, stage).put("piles", sent).finish())
}

pub fn Book.spend(self, day: Str, stage: Stage, kind: Kind, amount: Euros) -> Reply {
  @client.post("{@path}/costs", at(day, stage).put("kind", kind).put("amount", amount).finish())
}

fn at(day: Str, stage: Stage) -> json.Writer { json.object().put("day", day).put("stage", stage) }

// Expects a write to have been saved, and returns its id.
pub fn saved(reply: Reply) -> Int {
  expect reply.status() == 201
  reply.int_at("id")
}
