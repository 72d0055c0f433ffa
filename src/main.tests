// Tests of the whole server, most of which find each route by themselves.
import tasks
import server/access_test { Customer }
import server/request_search
import server/scenarios { Reply, TestClient, anonymous }
import server/two_worlds
import ./scenes {
  add_product, add_seller, ask, at, log_in, plan_price, pull, settle, with_market, with_server,
}

// Only an idempotency key can tell a retry of this from a second delivery.
fn deliver(seller: TestClient) -> Reply {
  seller.with_header("idempotency-key", "stock").post("/products/kite/stock", `{"change":5}`)
}

fn book_deal(seller: TestClient) -> Reply {
  ask(seller.with_header("idempotency-key", "sale"), "kite", "03-10T14", 9_000, 6)
}

test "whatever fails, a confirmed sale is kept and a retry does nothing twice" with scenarios {
  with_market((_, ayse) => {
    replies =
      simulate(() => tasks.map_index(2, i => if i == 0 { book_deal(ayse) } else { deliver(ayse) }))
    if replies[0].end is :status(201) {
      expect ayse.get("/products/kite").text_at("sales.0.starts") == at("03-10T14")
    }

    expect book_deal(ayse).status() == 201 and deliver(ayse).status() == 200
    kite = ayse.get("/products/kite")
    expect kite.int_at("stock") == 15 and kite.int_at("promised") == 6
    expect ayse.get("/slots/2027-03-10").int_at("hours.14.free") == 3
  })
}

// A seller with a planned price, a coming sale and a settled one.
fn set_up_seller(name: Str) -> Customer {
  operator = log_in("operator")
  _ = operator.put("/categories/toys", `{"deals_per_hour":2}`)
  seller = add_seller(operator, name)
  sku = "{name}-kite"
  expect add_product(seller, sku).status() == 201
  expect seller.post("/products/{sku}/stock", `{"change":1}`).status() == 200
  for hour in ["04-01T00", "04-02T00"] {
    expect plan_price(seller, sku, hour, 11_000).status() == 200
  }

  expect seller.delete("/products/{sku}/prices/{at("04-02T00")}").status() == 200
  for hour in ["03-10T14", "05-10T14"] { expect ask(seller, sku, hour, 8_000, 3).status() == 201 }
  expect seller.post("/products/{sku}/sales/{at("03-10T14")}/change", `{"quantity":2}`).status()
    == 200
  expect seller.delete("/products/{sku}/sales/{at("05-10T14")}").status() == 200

  expect ask(seller, sku, "05-10T14", 8_000).status() == 201
  expect pull(operator, "05-10T14", name, sku).status() == 200

  soon = copy ask(seller, sku, "03-01T00", 9_000).text_at("first_date")[5..13]  // As in "03-01T13".
  expect ask(seller, sku, soon, 9_000, 2).status() == 201
  scenarios.wait(2h)
  expect settle(seller, soon, 1, sku).status() == 201

  spare = log_in(name)
  Customer {
    people: [seller],
    staff: [operator],
    staff_only: ["PUT /policy", "POST /clock", "/categories/*", "/sellers/*", "/bookings/*"],
    leavers: [(spare, spare.new_request("POST", "/logout", ""))],
  }
}

test "each route keeps sellers apart" with scenarios {
  set_time_limit(5m)
  access_test.run(with_server, set_up_seller)
}

test "no sequence of requests breaks a rule" (seed: request_search.Seed) with scenarios {
  request_search.run(with_server, seed, set_up_seller)
}

// The pulls that `two_worlds` would make up from these scenes are more than a test can hold, so
// each scene calls `try_pulls` instead.
fn in_two_worlds(scene: concurrent fn(edit two_worlds.Worlds)) {
  two_worlds.run(with_server, scene, except: [
    "POST /sellers/:name/products/:sku/sales/:starts/pull",
  ])
}

fn try_pulls(outsiders: [TestClient]) {
  for outsider in outsiders {
    for sku in ["ayse-kite", "ball"] {
      for hour in ["03-01T18", "03-05T00", "03-10T14", "03-10T15", "03-12T14"] {
        _ = pull(outsider, hour, "ayse", sku)
      }
    }
  }
}

test "nobody else can tell what a seller plans to charge" with scenarios {
  set_time_limit(2m)
  in_two_worlds(worlds => {
    (ayse, burak) = (set_up_seller("ayse").people[0], set_up_seller("burak").people[0])
    _ = worlds.secretly(
      owner: ayse,
      outsiders: [burak, anonymous()],
      () => plan_price(ayse, "ayse-kite", "03-05T00", 8_500),
    )

    try_pulls([burak, anonymous()])
  })
}

// A rival asks for what would clash with Ayşe's plans, since a refusal could give them away.
fn probe(rival: TestClient, hour: Str) {
  _ = add_product(rival, "ayse-kite")
  for sku in ["ayse-kite", "burak-kite"] {
    for price in [20_000, 7_000] { _ = ask(rival, sku, hour, price) }
  }
}

// Other sellers may know that a slot in toys is taken, since they can't have it.
test "nobody else can tell a coming sale's product, price or quantity" with scenarios {
  set_time_limit(2m)
  in_two_worlds(worlds => {
    (ayse, burak) = (set_up_seller("ayse").people[0], set_up_seller("burak").people[0])
    _ = add_product(ayse, "ball")
    _ = worlds.secretly_either(
      owner: ayse,
      outsiders: [burak, anonymous()],
      () => ask(ayse, "ayse-kite", "03-12T14", 7_500, 2),
      () => ask(ayse, "ball", "03-12T14", 6_000, 5),
    )

    probe(burak, "03-12T14")
    try_pulls([burak, anonymous()])
    worlds.also_get(["/slots/2027-03-12", "/bookings/2027-03-12"])
  })
}

test "nobody else can tell that a sale was changed in its hour, or that a move was tried"
    with scenarios {
  set_time_limit(2m)
  in_two_worlds(worlds => {
    (ayse, burak) = (set_up_seller("ayse").people[0], set_up_seller("burak").people[0])
    path = "/products/ayse-kite/sales/{at("03-10T14")}/change"
    _ = worlds.secretly_either(
      owner: ayse,
      outsiders: [burak, anonymous()],
      () => ayse.post(path, `{"price":7500,"quantity":4}`),
      () => ayse.post(path, `{"starts":"2027-03-10T15:00:00+03:00","dry_run":true}`),
    )

    probe(burak, "03-10T15")
    try_pulls([burak, anonymous()])
    worlds.also_get(["/slots/2027-03-10", "/bookings/2027-03-10"])
  })
}

test "nobody else can tell a seller's stock, or what a sale sold" with scenarios {
  set_time_limit(2m)
  in_two_worlds(worlds => {
    (ayse, burak) = (set_up_seller("ayse").people[0], set_up_seller("burak").people[0])
    expect ask(ayse, "ayse-kite", "03-01T18", 8_500, 4).status() == 201
    scenarios.wait(3h)
    operator = log_in("operator")
    _ = worlds.secretly_either(
      owner: ayse,
      outsiders: [burak, operator, anonymous()],
      () => settle(ayse, "03-01T18", 4, "ayse-kite"),
      () => {
        expect ayse.post("/products/ayse-kite/stock", `{"change":90}`).status() == 200
        settle(ayse, "03-01T18", 0, "ayse-kite")
      },
    )

    probe(burak, "03-10T14")
    _ = operator.get("/bookings/2027-03-10")  // The operator is about to pull her sale.
    try_pulls([burak, operator, anonymous()])
    worlds.also_get(["/slots/2027-03-01", "/bookings/2027-03-01", "/bookings/2027-03-10"])
  })
}

// A change makes a product forget its old sales, which takes them out of the date book.
test "an old day's slots don't show that a seller has made a plan" with scenarios {
  set_time_limit(2m)
  two_worlds.run(with_server, worlds => {
    operator = log_in("operator")
    _ = operator.put("/categories/toys", `{"deals_per_hour":2}`)
    seller = add_seller(operator, "ayse")
    _ = add_seller(operator, "burak")
    _ = add_product(seller, "kite")
    _ = ask(seller, "kite", "03-01T13", 9_000)
    scenarios.wait(2h)
    expect settle(seller, "03-01T13", 1).status() == 201

    scenarios.move_clock(24h * 90)
    ayse = log_in("ayse")
    _ = worlds.secretly(
      owner: ayse,
      outsiders: [log_in("burak")],
      () => plan_price(ayse, "kite", "07-01T00", 8_500),
    )

    worlds.also_get(["/slots/2027-03-01"])
  })
}
