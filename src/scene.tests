// Helpers for tests that run the real server beside an empty database.
import json
import sql
import server/db { Schema }
import server/scenarios { Reply, TestClient, as_user }
import server/test_db
import ./database
import ./main
import ./room { Mount }

const admin_token: Str = "the admin's token for tests"

pub fn with_server(scene: fn()) {
  test_db.run(main.main, database.Migrations.steps, settings: ["ADMIN_TOKEN={admin_token}"], scene)
}

// Starts on a database where an older build ran these steps, and left these rows.
pub fn with_upgraded_server(steps: [db.Step], inserts: [Sql], scene: fn()) {
  test_db.run(main.main, steps, settings: ["ADMIN_TOKEN={admin_token}"], inserts: inserts, scene)
}

fn with_token(name: Str, token: Str) -> TestClient {
  as_user(name).with_header("authorization", "Bearer {token}")
}

// Someone who is signed in, and the owner that their account belongs to.
pub data Party { client: TestClient, account_id: Int, owner_id: Int }

// The first manager.
pub fn admin() -> Party {
  Party { client: with_token("admin", admin_token), account_id: 1, owner_id: 1 }
}

pub fn add_account(name: Str, role: Str, owner_id: Int) -> Party {
  body = json.object().put("name", name).put("role", role).put("owner_id", owner_id).finish()
  account_id = admin().client.post("/accounts", body).int_at("id")
  Party { client: as_user(name), account_id, owner_id }.with_new_token()
}

pub fn Party.with_new_token(self) -> Party {
  token = admin().client.post("/accounts/{@account_id}/token", "").text_at("token")
  Party { ..self, client: with_token(@client.name, token) }
}

pub fn Party.with_key(self, key: Str) -> Party {
  Party { ..self, client: @client.with_header("idempotency-key", key) }
}

pub fn add_customer(name: Str) -> Party {
  owner_id = admin().client.post("/owners", json.object().put("name", name).finish()).int_at("id")
  add_account(name, "customer", owner_id)
}

pub fn add_storekeeper() -> Party { add_account("Suresh", "storekeeper", 1) }

pub fn add_parties() -> (Party, Party, Party) {
  (add_storekeeper(), add_customer("Ashok"), add_customer("Bharat"))
}

fn tool_body(owner: Party, kind: Str, tag: Str) -> json.Writer {
  json.object().put("owner_id", owner.owner_id).put("kind", kind).put("tag", tag).put("name", tag)
}

pub fn Party.add_tool(self, owner: Party, kind: Str, tag: Str) -> Int {
  @client.post("/tools", tool_body(owner, kind, tag).finish()).int_at("id")
}

pub fn Party.add_plate(self, owner: Party, tag: Str) -> Int {
  @client.post("/tools", tool_body(owner, "plate", tag).put("positions", 4).finish()).int_at("id")
}

pub fn Party.add_loose_pattern(self, owner: Party, tag: Str) -> Int {
  @client.post("/tools", tool_body(owner, "pattern", tag).put("is_loose", true).finish())
    .int_at("id")
}

pub fn Party.mount(self, pattern: Int, plate: Int, position: Int) -> Reply {
  body = json.object().put("plate_id", plate).put("position", position).finish()
  @client.put("/mounts/{pattern}", body)
}

pub fn Party.add_product(self, customer: Party, name: Str) -> Int {
  body = json.object().put("customer_id", customer.owner_id).put("name", name).finish()
  @client.post("/products", body).int_at("id")
}

pub fn Party.try_set(self, product: Int, tools: [Int]) -> Reply {
  @client.post("/products/{product}/sets", json.object().put("tool_ids", tools).finish())
}

pub fn Party.add_set(self, product: Int, tools: [Int]) -> Int {
  @try_set(product, tools).int_at("id")
}

pub fn Party.add_product_with(self, customer: Party, name: Str, sets: [List<Int>]) -> Int {
  product = @add_product(customer, name)
  for set in sets { _ = @add_set(product, set) }
  product
}

pub fn Party.can_make(self, product: Int) -> Bool {
  @client.get("/products/{product}/sets").json_at("can_be_made") == "true"
}

pub fn Party.can_order(self, product: Int) -> Bool {
  @client.get("/products/{product}/sets").json_at("can_be_ordered") == "true"
}

pub fn Party.order(self, product: Int) -> Reply {
  @client.post(
    "/orders",
    json.object().put("product_id", product).put("reference", "PO-1").finish(),
  )
}

// Returns the order, which has to be taken.
pub fn Party.order_new_product(self, customer: Party, name: Str, sets: [List<Int>]) -> Reply {
  order = @order(@add_product_with(customer, name, sets))
  expect order.status() == 201
  order
}

pub fn Party.close(self, order: Int) -> Reply { @client.post("/orders/{order}/close", "") }

fn query_for(tools: [Int]) -> Text { tools.map(id => "tool_id={id}").join("&") }

pub fn Party.preview(self, tools: [Int]) -> Reply { @client.get("/plan?{query_for(tools)}") }

// The names in one of a plan's lists of products.
pub fn names_in(plan: Reply, list: Str) -> List<Text> {
  List.filled_by(plan.int_at("{list}.size"), at => plan.text_at("{list}.{at}.name"))
}

pub fn Party.request(self, tools: [Int], action: Str = "return") -> Reply {
  @client.post("/releases", json.object().put("action", action).put("tool_ids", tools).finish())
}

pub fn Party.sell(self, tools: [Int], buyer_id: Int) -> Reply {
  body = json.object().put("action", "transfer").put("tool_ids", tools).put("buyer_id", buyer_id)
  @client.post("/releases", body.finish())
}

pub fn Party.add_to(self, release: Int, tools: [Int]) -> Reply {
  @client.post("/releases/{release}/tools", json.object().put("tool_ids", tools).finish())
}

// Reads the release, and approves what it lists.
pub fn Party.approve(self, release: Int) -> Reply { @approve_naming(release, @remaining(release)) }

pub fn Party.approve_naming(self, release: Int, tools: [Int]) -> Reply {
  @client.post("/releases/{release}/approve", json.object().put("tool_ids", tools).finish())
}

pub fn Party.cancel(self, release: Int) -> Reply { @client.post("/releases/{release}/cancel", "") }

pub fn Party.approved_release(self, tools: [Int], action: Str = "return") -> Int {
  @approve_naming(@request(tools, action).int_at("id"), tools).int_at("id")
}

pub fn Party.approved_sale(self, tools: [Int], buyer: Party) -> Int {
  @approve_naming(@sell(tools, buyer.owner_id).int_at("id"), tools).int_at("id")
}

pub fn Party.plan(self, release: Int) -> Reply { @client.get("/releases/{release}/plan") }

pub fn Party.plan_lot(self, release: Int, tools: [Int]) -> Reply {
  @client.get("/releases/{release}/plan?{query_for(tools)}")
}

// Where each of these patterns is mounted now.
pub fn places_of(patterns: [Int]) -> List<Mount> {
  patterns.map(pattern_id => {
    found = admin().client.get("/mounts?pattern_id={pattern_id}")
    (plate_id, position) = (found.int_at("items.0.plate_id"), found.int_at("items.0.position"))
    Mount { pattern_id, plate_id, position }
  })
}

// Reads the release, and completes it with what it lists.
pub fn Party.complete(self, release: Int, unmounted: [Mount] = []) -> Reply {
  @complete_naming(release, @remaining(release), unmounted)
}

pub fn Party.complete_naming(self, release: Int, tools: [Int], unmounted: [Mount] = []) -> Reply {
  body = json.object().put("tool_ids", tools).put("unmounted", unmounted).finish()
  @client.post("/releases/{release}/complete", body)
}

pub fn Party.send(self, release: Int, tools: [Int], unmounted: [Mount] = []) -> Reply {
  body = json.object().put("tool_ids", tools).put("unmounted", unmounted).finish()
  @client.post("/releases/{release}/lots", body)
}

pub fn Party.lots(self, release: Int) -> Reply { @client.get("/releases/{release}/lots") }

pub fn Party.remaining(self, release: Int) -> List<Int> {
  json.decode<List<Int>>(@client.get("/releases/{release}").json_at("remaining_tool_ids"))
}

pub fn Party.tool_status(self, tool: Int) -> Text { @client.get("/tools/{tool}").text_at("status") }

pub fn Party.release_status(self, release: Int) -> Text {
  @client.get("/releases/{release}").text_at("status")
}

pub fn is_conflict(reply: Reply, code: Str) -> Bool {
  reply.status() == 409 and reply.text_at("code") == code
}

pub data Boxes { keeper: Party, ashok: Party, x: Int, y: Int, z: Int }

// Ashok has three core boxes, and there are no products yet.
pub fn three_boxes() -> Boxes {
  (keeper, ashok) = (add_storekeeper(), add_customer("Ashok"))
  ids = ["X", "Y", "Z"].map(tag => keeper.add_tool(ashok, "core_box", tag))
  Boxes { keeper, ashok, x: ids[0], y: ids[1], z: ids[2] }
}

pub data Shop {
  keeper: Party,
  ashok: Party,
  bharat: Party,
  plate: Int,
  impeller_pattern: Int,
  drum_pattern: Int,
  core_box: Int,
  impeller: Int,
  drum: Int,
}

// Ashok's plate carries the patterns for his impeller and for Bharat's brake drum, and both
// products use Ashok's core box.
pub fn shared_plate() -> Shop {
  (keeper, ashok, bharat) = add_parties()
  shop = Shop {
    keeper,
    ashok,
    bharat,
    plate: keeper.add_plate(ashok, "A-plate"),
    impeller_pattern: keeper.add_tool(ashok, "pattern", "A-impeller"),
    drum_pattern: keeper.add_tool(bharat, "pattern", "B-drum"),
    core_box: keeper.add_tool(ashok, "core_box", "A-box"),
    impeller: keeper.add_product(ashok, "Impeller"),
    drum: keeper.add_product(bharat, "Brake drum"),
  }

  expect keeper.mount(shop.impeller_pattern, shop.plate, 1).status() == 200
  expect keeper.mount(shop.drum_pattern, shop.plate, 2).status() == 200
  _ = keeper.add_set(shop.impeller, [shop.impeller_pattern, shop.core_box])
  _ = keeper.add_set(shop.drum, [shop.drum_pattern, shop.core_box])
  shop
}

// Sends statements straight to the database in one transaction, as another program might.
fn refusal_of(statement: Sql, then: [Sql]) -> Text? {
  with db.Pool = db.new_pool(), db.Db = test_db.of_scene() {
    db.transaction(tx => {
      tx.execute(db.unchecked(statement))
      for next in then { tx.execute(db.unchecked(next)) }
    }) catch e {
      return "{e.operator_message()}"
    }
  }

  none
}

pub fn is_refused_by(rule: Str, statement: Sql, then: [Sql] = []) -> Bool {
  refusal_of(statement, then) is some(reason) and reason.contains(rule)
}

pub fn is_saved(statement: Sql, then: [Sql] = []) -> Bool { refusal_of(statement, then) is none }

// Records a set with no check of its tools' kinds, as older builds did, and returns its id.
pub fn add_old_set(product: Int, tools: [Int]) -> Int {
  expect is_saved("""
    with added as (insert into tooling_set (product_id) values ({product}) returning id)
    insert into set_tool select id, unnest({tools}::bigint[]) from added
    """)
  listed = admin().client.get("/products/{product}/sets")
  listed.int_at("sets.{listed.int_at("sets.size") - 1}.id")
}
