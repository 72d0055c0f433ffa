// Tests of the whole server, most of which find each route by themselves.
import json
import tasks
import server/access_test { Customer }
import server/request_search
import server/scenarios { Reply, TestClient, anonymous }
import server/two_worlds
import ./scenes { add_product, add_seller, ask, at, log_in, plan_price, with_market, with_server }

// Only an idempotency key can tell a retry of this from a second delivery.
fn deliver(seller: TestClient) -> Reply {
  seller.with_header("idempotency-key", "stock").post("/products/kite/stock", `{"change":5}`)
}

fn book_deal(seller: TestClient) -> Reply {
  ask(seller.with_header("idempotency-key", "sale"), "kite", "03-10T14", 9_000, 6)
}

test "whatever fails, a confirmed sale is kept and a retry does nothing twice" with scenarios {
  with_market((_, ayse) => {
    replies =
      simulate(() => tasks.map_index(2, i => if i == 0 { book_deal(ayse) } else { deliver(ayse) }))
    if replies[0].end is :status(201) {
      expect ayse.get("/products/kite").text_at("sales.0.starts") == at("03-10T14")
    }

    expect book_deal(ayse).status() == 201 and deliver(ayse).status() == 200
    kite = ayse.get("/products/kite")
    expect kite.int_at("stock") == 15 and kite.int_at("promised") == 6
    expect ayse.get("/slots/2027-03-10").int_at("hours.14.free") == 3
  })
}

// A seller with a planned price, a coming sale and a settled one.
fn set_up_seller(name: Str) -> Customer {
  operator = log_in("operator")
  _ = operator.put("/categories/toys", `{"deals_per_hour":2}`)
  seller = add_seller(operator, name)
  sku = "{name}-kite"
  expect add_product(seller, sku).status() == 201
  expect seller.post("/products/{sku}/stock", `{"change":1}`).status() == 200
  for hour in ["04-01T00", "04-02T00"] {
    expect plan_price(seller, sku, hour, 11_000).status() == 200
  }

  expect seller.delete("/products/{sku}/prices/{at("04-02T00")}").status() == 200
  for hour in ["03-10T14", "05-10T14"] { expect ask(seller, sku, hour, 8_000, 3).status() == 201 }
  expect seller.delete("/products/{sku}/sales/{at("05-10T14")}").status() == 200

  soon = ask(seller, sku, "03-01T00", 9_000).text_at("first_date")
  expect seller.post(
    "/products/{sku}/sales",
    json.object().put("starts", soon).put("price", 9_000).put("quantity", 2).finish(),
  ).status() == 201
  scenarios.wait(2h)
  expect seller.post("/products/{sku}/sales/{soon}/result", `{"sold":1}`).status() == 201

  spare = log_in(name)
  Customer {
    people: [seller],
    staff: [operator],
    staff_only: ["PUT /policy", "/categories/*", "/sellers/*", "/bookings/*"],
    leavers: [(spare, spare.new_request("POST", "/logout", ""))],
  }
}

test "each route keeps sellers apart" with scenarios {
  set_time_limit(5m)
  access_test.run(with_server, set_up_seller)
}

test "no sequence of requests breaks a rule" (seed: request_search.Seed) with scenarios {
  request_search.run(with_server, seed, set_up_seller)
}

test "nobody else can tell what a seller plans to charge" with scenarios {
  two_worlds.run(with_server, worlds => {
    (ayse, burak) = (set_up_seller("ayse").people[0], set_up_seller("burak").people[0])
    _ = worlds.secretly(
      owner: ayse,
      outsiders: [burak, anonymous()],
      () => plan_price(ayse, "ayse-kite", "03-05T00", 8_500),
    )
  })
}
