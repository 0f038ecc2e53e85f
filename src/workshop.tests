// Helpers for the scenes, which run the real server beside an empty database. Their clock starts on
// 2027-03-01.
import json
import keys { FakeKeys }
import sql
import server/db { Db, Schema }
import server/scenarios { Reply, TestClient, as_user }
import server/test_db
import ./access { Role }
import ./allocation { Share }
import ./database
import ./main
import ./money { Euros }
import ./stages { Allowance, Stage, Step, Weight }
import ./tiles { EquivalentTiles, Pile }
import ./valuation { Balance, Kind }

const owner_token: Str = "the owner's token for tests"

// The test database accepts any client, so its password is empty.
pub fn server_keys() -> FakeKeys {
  FakeKeys.with_keys([("DATABASE_URL", "".bytes), ("OWNER_TOKEN", owner_token.bytes)])
}

pub fn with_server(scene: fn()) { test_db.run(main.main, database.Migrations.steps, scene) }

pub fn with_token(name: Str, token: Str) -> TestClient {
  as_user(name).with_header("authorization", "Bearer {token}")
}

pub fn owner() -> TestClient { with_token("owner", owner_token) }

pub fn hire(name: Str, role: Role) -> TestClient {
  body = json.object().put("name", name).put("role", role).finish()
  id = owner().post("/accounts", body).int_at("id")
  with_token(name, owner().post("/accounts/{id}/token", "").text_at("token"))
}

// One design's routes, and who calls them.
pub data Book { path: Text, client: TestClient }

// Adds a design that allows the same breakage at each of its stages.
pub fn add_design(
  name: Str = "Albarrada",
  route: [Stage] = Stage.all,
  allowance: Allowance = 5,
) -> Book {
  Book { path: "/designs/{post_design(name, route, allowance).int_at("id")}", client: owner() }
}

// Adds a design that has only painting, and allows no breakage.
pub fn add_painted(name: Str) -> Book { add_design(name, [:painting], allowance: 0) }

pub fn post_design(name: Str, route: [Stage] = Stage.all, allowance: Allowance = 5) -> Reply {
  steps = route.map(stage => Step { stage, allowance_percent: allowance })
  owner().post("/designs", json.object().put("name", name).put("stages", steps).finish())
}

pub fn Book.kept_by(self, client: TestClient) -> Book { Book { path: @path, client } }
pub fn Book.get(self, rest: Str) -> Reply { @client.get("{@path}{rest}") }

pub fn Book.start(self, day: Str, tiles: Int) -> Reply {
  @client.post("{@path}/starts", json.object().put("day", day).put("tiles", tiles).finish())
}

pub fn Book.transfer(self, day: Str, stage: Stage, tiles: Int) -> Reply {
  @client.post("{@path}/transfers", at(day, stage).put("tiles", tiles).finish())
}

pub fn Book.breakage(self, day: Str, stage: Stage, tiles: Int, percent: Int = 100) -> Reply {
  body = at(day, stage).put("tiles", tiles).put("percent_done", percent).finish()
  @client.post("{@path}/breakages", body)
}

pub fn Book.repaint(self, day: Str, stage: Stage, tiles: Int, percent: Int = 100) -> Reply {
  body = at(day, stage).put("tiles", tiles).put("percent_done", percent).finish()
  @client.post("{@path}/repaintings", body)
}

// Each pile is its tiles, and their percentage done.
pub fn Book.count(self, day: Str, stage: Stage, piles: [(Int, Int)]) -> Reply {
  sent = piles.map(((tiles, percent_done)) => Pile { tiles, percent_done })
  @client.post("{@path}/counts", at(day, stage).put("piles", sent).finish())
}

pub fn Book.spend(self, day: Str, stage: Stage, kind: Kind, amount: Euros) -> Reply {
  @client.post("{@path}/costs", at(day, stage).put("kind", kind).put("amount", amount).finish())
}

pub fn bill(
  day: Str,
  stages: [Stage],
  kind: Kind,
  amount: Euros,
  designs: List<Int>? = none,
) -> Reply {
  body = json.object().put("day", day).put("stages", stages).put("kind", kind).put("amount", amount)
  owner().post(
    "/bills",
    if designs is some(ids) { body.put("designs", ids).finish() } else { body.finish() },
  )
}

fn at(day: Str, stage: Stage) -> json.Writer { json.object().put("day", day).put("stage", stage) }

// Expects a write to have been saved, and returns its id.
pub fn saved(reply: Reply) -> Int {
  expect reply.status() == 201
  reply.int_at("id")
}

// A January that's easy to check by hand. A blank takes 0.50 of clay and 0.30 of wages, a first
// firing 0.20, and painting 2.00. Of the 60 tiles that the kiln breaks, 30 are ordinary, so the 540
// that survive cost 570.00.
pub fn Book.record_january(self) {
  @record_january_tiles()
  for reply in [
    @spend("2027-01-04", :pressing, :materials, 500),
    @spend("2027-01-31", :pressing, :wages, 270),
    @spend("2027-01-18", :first_firing, :materials, 120),
    @spend("2027-01-31", :painting, :wages, 810),
  ] {
    _ = saved(reply)
  }
}

pub fn Book.record_january_tiles(self) {
  for reply in [
    @start("2027-01-04", 1000),
    @transfer("2027-01-11", :pressing, 800),
    @breakage("2027-01-18", :first_firing, 60),
    @transfer("2027-01-18", :first_firing, 540),
    @transfer("2027-01-25", :painting, 270),
    @count("2027-01-31", :pressing, [(100, 20), (100, 80)]),
    @count("2027-01-31", :first_firing, [(200, 0)]),
    @count("2027-01-31", :painting, [(270, 50)]),
    @count("2027-01-31", :second_firing, [(270, 0)]),
  ] {
    _ = saved(reply)
  }
}

// The 270 painted tiles, which cost 825.00, are fired for 0.50 each. Of the 27 that break, 13 are
// ordinary.
pub fn Book.record_february(self) {
  _ = saved(@breakage("2027-02-01", :second_firing, 27))
  _ = saved(@transfer("2027-02-01", :second_firing, 243))
  _ = saved(@spend("2027-02-01", :second_firing, :materials, 135))
}

// Starts some tiles, and passes them all on from this stage, which is the design's first.
pub fn Book.make(self, day: Str, stage: Stage, tiles: Int) {
  _ = saved(@start(day, tiles))
  _ = saved(@transfer(day, stage, tiles))
}

pub fn Book.allow(self, stage: Stage, allowance: Allowance) {
  body = json.object().put("allowance_percent", allowance).finish()
  expect @client.put("{@path}/stages/{stage}", body).status() == 200
}

pub fn Book.weigh(self, stage: Stage, weight: Weight) {
  body = json.object().put("weight", weight).finish()
  expect @client.put("{@path}/stages/{stage}", body).status() == 200
}

pub fn balance(reply: Reply) -> Balance { json.decode<Balance>(reply.json_at("balance")) }

pub fn close(month: Str) -> Reply { owner().post("/months/{month}/close", "") }

pub fn bill_shares(id: Int) -> List<Share> {
  json.decode<List<Share>>(owner().get("/bills/{id}").json_at("shares"))
}

pub fn painting(design_id: Int, work: EquivalentTiles, weight: Weight, amount: Euros) -> Share {
  Share { design_id, stage: :painting, work, weight, amount }
}

// Sends a statement straight to the database, and returns the name of the constraint or the rule
// that refuses it.
pub fn refusal(statement: sql.Statement) -> Text? {
  with db.Pool = db.new_pool(), Db = test_db.of_scene() {
    _ = db.execute(statement) catch e {
      return if e.cause is :constraint(name) { name } else { "{e.log_tag()}" }
    }
  }

  none
}
