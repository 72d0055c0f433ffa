// Helpers for the tests that run the real server on a simulated network, disk and clock. It starts
// on 2027-03-01, just after 12:00 in Turkey.
import json
import server/scenarios { Reply, TestClient, anonymous, as_user }
import ./main

pub const settings = ["OPERATOR_NAME=operator", "OPERATOR_PASSWORD=operator password"]

pub fn with_server(scene: fn()) { scenarios.run(main.main, settings: settings, scene) }

pub fn log_in(name: Str) -> TestClient {
  as_user(name)
    .with_login(anonymous().post("/login", "name={name}&password={name}+password", :form))
}

pub fn add_seller(operator: TestClient, name: Str) -> TestClient {
  login = json.object().put("name", name).put("password", "{name} password").finish()
  expect operator.post("/sellers", login).status() == 201
  log_in(name)
}

// Lists a product at 100 lira, with 10 in stock.
pub fn add_product(seller: TestClient, sku: Str, category: Str = "toys") -> Reply {
  product = json.object().put("sku", sku).put("name", "Uçurtma").put("category", category)
  seller.post("/products", product.put("price", 10_000).put("stock", 10).finish())
}

// Runs `scene` with the operator and a seller who has one product, "kite". It's in "toys", which
// has two deals an hour.
pub fn with_market(scene: fn(TestClient, TestClient)) {
  with_server(() => {
    operator = log_in("operator")
    expect operator.put("/categories/toys", `{"deals_per_hour":2}`).status() == 200
    ayse = add_seller(operator, "ayse")
    expect add_product(ayse, "kite").status() == 201
    scene(operator, ayse)
  })
}

// Changes one of the policy's optional settings.
pub fn set_policy(operator: TestClient, setting: Str, value: Int) -> Reply {
  policy = json.object().put("look_back_days", 30).put("deals_per_hour", 4)
  operator.put("/policy", policy.put(setting, value).finish())
}

// A time in Turkey in 2027, from its month, day and hour, as in "03-10T14".
pub fn at(hour: Str) -> Text { "2027-{hour}:00:00+03:00" }

pub fn sale_body(hour: Str, price: Int, quantity: Int = 1) -> Text {
  json.object().put("starts", at(hour)).put("price", price).put("quantity", quantity).finish()
}

pub fn ask(seller: TestClient, sku: Str, hour: Str, price: Int, quantity: Int = 1) -> Reply {
  seller.post("/products/{sku}/sales", sale_body(hour, price, quantity))
}

pub fn price_body(hour: Str, price: Int) -> Text {
  json.object().put("from", at(hour)).put("price", price).finish()
}

pub fn plan_price(seller: TestClient, sku: Str, hour: Str, price: Int) -> Reply {
  seller.post("/products/{sku}/prices", price_body(hour, price))
}

pub fn settle(seller: TestClient, hour: Str, sold: Int, sku: Str = "kite") -> Reply {
  seller.post("/products/{sku}/sales/{at(hour)}/result", json.object().put("sold", sold).finish())
}

// Adds a seller who has a kite of their own, booked for `hour` at 9,000.
pub fn add_booked_seller(operator: TestClient, name: Str, hour: Str) -> TestClient {
  seller = add_seller(operator, name)
  expect add_product(seller, "kite").status() == 201
  expect ask(seller, "kite", hour, 9_000).status() == 201
  seller
}

// Each sale that the reply lists as affected: its start, and its discount before and after.
pub fn affects(reply: Reply) -> List<(Text, Int, Int)> {
  List<(Text, Int, Int)>.filled_by(
    reply.int_at("affects.size"),
    i => (
      reply.text_at("affects.{i}.starts"),
      reply.int_at("affects.{i}.discount_before"),
      reply.int_at("affects.{i}.discount"),
    ),
  )
}

// Changes the kite's sale in `hour`.
pub fn change(seller: TestClient, hour: Str, body: Str) -> Reply {
  seller.post("/products/kite/sales/{at(hour)}/change", body)
}

pub fn move(seller: TestClient, hour: Str, to: Str) -> Reply {
  change(seller, hour, json.object().put("starts", at(to)).finish())
}

pub fn pull(operator: TestClient, hour: Str, seller: Str = "ayse", sku: Str = "kite") -> Reply {
  operator.post("/sellers/{seller}/products/{sku}/sales/{at(hour)}/pull", "")
}

// `body` is a JSON object with at least one field, and `value` is JSON.
pub fn with_field(body: Str, name: Str, value: Str) -> Text {
  "{body[..body.size - 1]},\"{name}\":{value}}"
}

// The kite is on sale from 13:00 at 8,000 for 4 units, and is pulled at 13:20.
pub fn pull_running_sale(operator: TestClient, ayse: TestClient) -> Reply {
  expect ask(ayse, "kite", "03-01T13", 8_000, 4).status() == 201
  scenarios.wait(80m)
  pulled = pull(operator, "03-01T13")
  expect pulled.status() == 200
  pulled
}

// The code of a reply that has to be a refusal.
pub fn reason(refused: Reply) -> Text {
  expect refused.status() == 409
  refused.text_at("error")
}

// Posts `body` to `path`, under the kite, as a dry run.
pub fn try_out(seller: TestClient, path: Str, body: Str) -> Reply {
  seller.post("/products/kite/{path}", with_field(body, "dry_run", "true"))
}

// The path and body of a request to each route that takes a dry run. It would be accepted if the
// kite has a sale at 20:00 on 10 March.
pub fn each_accepted() -> (Text, Text) {
  each(
    ("prices", price_body("03-02T00", 8_100)),
    ("sales", sale_body("03-05T20", 8_001)),
    ("sales/{at("03-10T20")}/change", sale_body("03-10T21", 7_000, 2)),
  )
}

// A refusal's reason, highest price and first date.
pub fn offers(refused: Reply) -> (Text, Int?, Text?) {
  expect refused.status() == 409
  body = json.parse(refused.body)
  (body.at("error").text(), body.at("highest_price").opt_int(), body.at("first_date").opt_text())
}
