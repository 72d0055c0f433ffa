// What a wrong clock does: one that's behind, one that the operator accepts, and one that was fast.
import server/scenarios { Reply, TestClient, anonymous, kill, move_clock, start, wait }
import ./scenes {
  add_product, add_seller, ask, at, change, each_accepted, log_in, plan_price, pull,
  pull_running_sale, reason, sale_body, set_policy, settle, try_out, with_field, with_market,
}

fn add_unit(seller: TestClient) -> Reply { seller.post("/products/kite/stock", `{"change":1}`) }

fn is_behind(refused: Reply) -> Bool {
  refused.status() == 503 and refused.text_at("error") == "clock_behind"
}

test "setting the clock back doesn't erase a deal that shoppers have seen" with scenarios {
  with_market((operator, ayse) => {
    burak = add_seller(operator, "burak")
    expect ask(ayse, "kite", "03-01T14", 8_000).status() == 201
    wait(2h + 10m)
    expect add_unit(ayse).status() == 200

    move_clock(-2h)
    if each(false, true) {
      kill()
      start([])
    }

    for refused in [
      ayse.delete("/products/kite/sales/{at("03-01T14")}"),
      plan_price(ayse, "kite", "03-01T13", 9_500),
      add_product(burak, "ball"),
    ] {
      expect is_behind(refused)
    }

    kite = ayse.get("/products/kite")
    expect kite.status() == 200 and kite.text_at("sales.0.starts") == at("03-01T14")

    move_clock(2h + 5m)
    refused = ask(ayse, "kite", "03-02T14", 9_000)
    expect refused.status() == 409 and refused.text_at("error") == "price_too_high"
    expect refused.int_at("highest_price") == 7_999
  })
}

test "while the clock is behind, no route saves a product, and the others go on" with scenarios {
  with_market((operator, ayse) => {
    burak = add_seller(operator, "burak")
    _ = add_product(burak, "ball")
    _ = ask(ayse, "kite", "03-01T13", 9_000)
    _ = ask(ayse, "kite", "03-10T14", 8_000)
    _ = plan_price(ayse, "kite", "06-01T00", 11_000)
    wait(5h)
    expect ask(burak, "ball", "03-11T14", 9_000).status() == 201

    move_clock(-2h)
    saved = scenarios.stored_rows("products")
    calls = [
      ayse.new_request(
        "POST",
        "/products",
        `{"sku":"yoyo","name":"Yoyo","category":"toys","price":1,"stock":1}`,
      ),
      ayse.new_request("POST", "/products/kite/stock", `{"change":1}`),
      ayse.new_request("POST", "/products/kite/prices", `{"price":12000}`),
      ayse.new_request("DELETE", "/products/kite/prices/{at("06-01T00")}", ""),
      ayse.new_request("POST", "/products/kite/sales", sale_body("03-20T14", 7_000)),
      ayse.new_request("DELETE", "/products/kite/sales/{at("03-10T14")}", ""),
      ayse.new_request("POST", "/products/kite/sales/{at("03-01T13")}/result", `{"sold":1}`),
    ]

    for call in calls { expect is_behind(call.send()) }
    expect scenarios.stored_rows("products") == saved
    expect log_in("ayse").get("/products").status() == 200
    expect operator.put("/categories/books", `{"deals_per_hour":2}`).status() == 200
    expect set_policy(operator, "min_listed_days", 1).status() == 200
    _ = add_seller(operator, "cem")
    expect operator.put("/sellers/cem/password", `{"password":"a fresh start"}`).status() == 204

    // Removing the seller who made the last change doesn't make the clock right.
    expect operator.delete("/sellers/burak").status() == 204
    expect scenarios.becomes_true(1m, () => scenarios.stored_rows("products").size == 1)
    wait(1h + 58m)
    expect calls[0].send().status() == 503

    wait(2m)
    expect calls.map(call => call.send().status()) == [201, 200, 200, 200, 201, 200, 201]
  })
}

test "while the clock is behind, no sale is changed or pulled" with scenarios {
  with_market((operator, ayse) => {
    wait(2h)
    expect ask(ayse, "kite", "03-10T20", 8_000).status() == 201
    booked = ayse.get("/products/kite").json_at("sales")

    move_clock(each(-10m, -1h))
    for body in [`{"quantity":2}`, `{"quantity":2,"dry_run":true}`] {
      expect is_behind(change(ayse, "03-10T20", body))
    }

    for seller in ["ayse", "nobody"] { expect is_behind(pull(operator, "03-10T20", seller)) }
    expect ayse.get("/products/kite").json_at("sales") == booked
  })
}

test "a dry run doesn't count as a change, and is refused while the clock is behind"
    with scenarios {
  with_market((_, ayse) => {
    _ = ask(ayse, "kite", "03-10T20", 8_000)
    (path, body) = each_accepted()
    wait(3h)
    expect try_out(ayse, path, body).status() == 200
    move_clock(-1h)
    expect add_unit(ayse).status() == 200

    move_clock(-1h)
    expect is_behind(try_out(ayse, path, body))
  })
}

test "a change that alters nothing doesn't count as the last change to a product" with scenarios {
  with_market((_, ayse) => {
    expect ask(ayse, "kite", "03-10T20", 8_000).status() == 201
    expect ask(ayse, "kite", "03-17T20", 7_000).status() == 201
    wait(3h)
    expect change(ayse, "03-10T20", `{"price":8000}`).status() == 200
    move_clock(-1h)
    expect change(ayse, "03-10T20", `{"price":7999}`).status() == 200
  })
}

test "a pull counts as the last change to a product, and pulling again doesn't" with scenarios {
  with_market((operator, ayse) => {
    _ = pull_running_sale(operator, ayse)
    wait(30m)
    expect pull(operator, "03-01T13").status() == 200
    move_clock(-40m)
    expect add_unit(ayse).status() == 503
    wait(20m)
    expect add_unit(ayse).status() == 200
  })
}

test "the operator accepts a clock that was fast and has been corrected" with scenarios {
  with_market((operator, ayse) => {
    move_clock(24h)
    expect add_unit(ayse).status() == 200
    move_clock(-24h)
    expect add_unit(ayse).status() == 503
    expect ayse.post("/clock", "").status() == 403
    expect add_unit(ayse).status() == 503
    expect operator.post("/clock", "").status() == 204
    if each(false, true) {
      kill()
      start([])
    }

    added = add_unit(ayse)
    expect added.status() == 200 and added.int_at("stock") == 12
  })
}

test "accepting the clock says nothing about any other time" with scenarios {
  with_market((operator, ayse) => {
    // No product is saved while it's fast, so there's nothing to be behind.
    move_clock(24h)
    expect operator.post("/clock", "").status() == 204
    move_clock(-20h)
    expect add_unit(ayse).status() == 200

    move_clock(-1h)
    expect operator.post("/clock", "").status() == 204
    move_clock(-1h)
    expect add_unit(ayse).status() == 503
  })
}

test "a dry run doesn't accept the clock" with scenarios {
  with_market((operator, ayse) => {
    move_clock(-1h)
    expect operator.post("/clock", `{"dry_run":true}`).status() == 400
    expect is_behind(add_unit(ayse))
  })
}

test "a seller can't bring a pulled deal back once an earlier clock is accepted" with scenarios {
  with_market((operator, ayse) => {
    _ = pull_running_sale(operator, ayse)
    move_clock(-1h)
    expect change(ayse, "03-01T13", `{"quantity":5}`).status() == 503
    expect operator.post("/clock", "").status() == 204
    refused = change(ayse, "03-01T13", `{"quantity":5}`)
    expect reason(refused) == "too_late" and not refused.contains("first_date")
    expect reason(ayse.delete("/products/kite/sales/{at("03-01T13")}")) == "too_late"

    wait(1h)
    expect anonymous().get("/deals").int_at("deals.size") == 0
  })
}

// With the clock `days` fast, Ayşe settles these sales and adds a unit of stock, which makes the
// kite forget what looks old. The clock is then put right and accepted, and she signs in again.
fn settle_early(days: Int, hours: [Str]) -> TestClient {
  move_clock(24h * days)
  ayse = log_in("ayse")
  for hour in hours { expect settle(ayse, hour, 0).status() == 201 }
  expect add_unit(ayse).status() == 200
  move_clock(-24h * days)
  expect log_in("operator").post("/clock", "").status() == 204
  log_in("ayse")
}

fn check_already_booked(refused: Reply, hour: Str) {
  expect refused.status() == 409 and refused.text_at("error") == "already_booked"
  expect refused.text_at("conflicting_sale") == at(hour) and not refused.contains("highest_price")
}

test "the hour of a sale that was settled and forgotten can't be booked again" with scenarios {
  with_market((_, before) => {
    expect ask(before, "kite", "03-10T13", 8_000, 4).status() == 201
    ayse = settle_early(365, ["03-10T13"])
    again = with_field(sale_body("03-10T13", 8_000, 4), "dry_run", each("false", "true"))
    refused = ayse.post("/products/kite/sales", again)
    check_already_booked(refused, "03-10T13")
    expect refused.text_at("first_date") == at("03-10T14")

    booked = ask(ayse, "kite", "03-10T14", 8_000, 4)
    expect booked.status() == 201 and booked.int_at("discount") == 2_000
    check_already_booked(scenes.move(ayse, "03-10T14", "03-10T13"), "03-10T13")

    move_clock(24h * 10)
    expect settle(ayse, "03-10T14", 2).status() == 201
    kite = ayse.get("/products/kite")
    expect kite.int_at("stock") == 9 and kite.int_at("promised") == 0
    results = ayse.get("/products/kite/results")
    expect [0, 1].map(i => (results.text_at("items.{i}.starts"), results.int_at("items.{i}.sold")))
      == [(at("03-10T14"), 2), (at("03-10T13"), 0)]
  })
}

test "a settled hour is refused before any lack of stock, and only to its own product"
    with scenarios {
  with_market((_, before) => {
    _ = ask(before, "kite", "03-10T13", 8_000)
    ayse = settle_early(each(20, 365), ["03-10T13"])
    check_already_booked(ask(ayse, "kite", "03-10T13", 20_000, 99), "03-10T13")

    burak = add_seller(log_in("operator"), "burak")
    (seller, sku) = each((ayse, "ball"), (burak, "kite"))
    _ = add_product(seller, sku)
    expect ask(seller, sku, "03-10T13", 8_000).status() == 201

    move_clock(24h * 10)
    expect ask(ayse, "kite", "03-10T13", 7_000).text_at("error") == "too_late"
  })
}

table Hour | text: Str {
  first    | "03-10T13"
  second   | "03-10T14"
  third    | "03-10T15"
  fourth   | "03-10T16"
}

type Days = Int where 10 <= it <= 800
type Price = Int where 7_990 <= it <= 8_000
type Step = ask(Hour, Price) | move(Hour, Hour)

fn unsettled(seller: TestClient) -> List<Str> {
  kite = seller.get("/products/kite")
  starts = List<Text>.filled_by(kite.int_at("sales.size"), i => kite.text_at("sales.{i}.starts"))
  Hour.all.map(hour => hour.text).filter(hour => starts.has(at(hour)))
}

fn take_steps(seller: TestClient, steps: [Step]) {
  for step in steps {
    match step {
      :ask(hour, price) => expect ask(seller, "kite", hour.text, price).status() is 201 | 409
      :move(from, to) => expect scenes.move(seller, from.text, to.text).status() is 200 | 404 | 409
    }
  }
}

test "every sale that's booked can be settled, however fast the clock has been" (
  rounds: [([Step; 4], Days); 2],
  last_steps: [Step; 8],
) with scenarios {
  with_market((_, first) => {
    var ayse = copy first
    for (steps, days) in rounds {
      take_steps(ayse, steps)
      ayse = settle_early(days, unsettled(ayse))
    }

    take_steps(ayse, last_steps)
    move_clock(24h * 10)
    for hour in unsettled(ayse) { expect settle(ayse, hour, 1).status() == 201 }
    expect ayse.get("/products/kite").int_at("promised") == 0
  })
}
