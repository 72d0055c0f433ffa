// Pulling a deal, through the real server.
import tasks
import server/scenarios { Reply, TestClient, anonymous }
import ./scenes {
  add_booked_seller, add_product, add_seller, ask, at, change, plan_price, pull, pull_running_sale,
  reason, set_policy, settle, with_field, with_market,
}

// The seller of each deal in a list.
fn sellers(listed: Reply) -> List<Text> {
  List<Text>.filled_by(listed.int_at("deals.size"), i => listed.text_at("deals.{i}.seller"))
}

test "a coming sale that's pulled is gone, and frees its slot and its units" with scenarios {
  with_market((operator, ayse) => {
    _ = ask(ayse, "kite", "03-10T20", 8_000, 6)
    shown = operator.get("/bookings/2027-03-10").json_at("deals.0")
    _ = add_booked_seller(operator, "burak", "03-10T20")

    pulled = pull(operator, "03-10T20")
    expect pulled.status() == 200 and pulled.body == with_field(shown, "pulled", "true")
    expect pulled.text_at("seller") == "ayse" and pulled.text_at("sku") == "kite"
    expect ["price", "quantity", "discount"].map(field => pulled.int_at(field)) == [8_000, 6, 2_000]

    bookings = operator.get("/bookings/2027-03-10")
    expect sellers(bookings) == ["burak"] and not bookings.contains("pulled")
    expect ayse.get("/slots/2027-03-10").int_at("hours.20.free_by_category.toys") == 1
    kite = ayse.get("/products/kite")
    expect ["sales.size", "stock", "promised"].map(field => kite.int_at(field)) == [0, 10, 0]
    expect pull(operator, "03-10T20").status() == 404
  })
}

test "a coming sale that's pulled doesn't hold down a later one" with scenarios {
  with_market((operator, ayse) => {
    _ = ask(ayse, "kite", "03-10T20", 8_000)
    expect ask(ayse, "kite", "03-17T20", 7_000).int_at("discount") == 1_000
    expect pull(operator, "03-10T20").status() == 200
    expect ayse.get("/products/kite").int_at("sales.0.discount") == 3_000
    raised = change(ayse, "03-17T20", `{"price":9000}`)
    expect raised.status() == 200 and raised.int_at("discount") == 1_000
  })
}

test "a coming sale that's pulled frees its place in the daily limit, and isn't a ban"
    with scenarios {
  with_market((operator, ayse) => {
    _ = set_policy(operator, "seller_deals_per_day", 1)
    _ = ask(ayse, "kite", "03-10T20", 8_000)
    expect reason(ask(ayse, "kite", "03-10T21", 7_000)) == "seller_limit"
    expect pull(operator, "03-10T20").status() == 200
    again = ask(ayse, "kite", each("03-10T21", "03-10T20"), 7_000)
    expect again.status() == 201 and again.int_at("discount") == 3_000
    expect not again.contains("pulled")
  })
}

test "a running sale that's pulled is hidden from shoppers, and settled as usual" with scenarios {
  with_market((operator, ayse) => {
    _ = add_booked_seller(operator, "burak", "03-01T13")
    pulled = pull_running_sale(operator, ayse)
    expect sellers(anonymous().get("/deals")) == ["burak"]
    scenarios.kill()
    scenarios.start([])
    expect sellers(anonymous().get("/deals")) == ["burak"]

    kite = ayse.get("/products/kite")
    expect kite.json_at("sales.0.pulled") == "true" and kite.int_at("promised") == 4
    bookings = operator.get("/bookings/2027-03-01")
    hers = sellers(bookings).find("ayse") else panic("her booking is missing")
    expect bookings.json_at("deals.{hers}") == pulled.body and pulled.json_at("pulled") == "true"
    expect not bookings.json_at("deals.{1 - hers}").contains("pulled")

    again = pull(operator, "03-01T13")
    expect again.status() == 200 and again.body == pulled.body
    for body in [`{"quantity":5}`, `{"quantity":4}`, `{"quantity":11}`] {
      expect reason(change(ayse, "03-01T13", body)) == "too_late"
    }

    expect reason(settle(ayse, "03-01T13", 3)) == "not_over"
    expect ayse.get("/products/kite").body == kite.body

    scenarios.wait(45m)
    expect reason(pull(operator, "03-01T13")) == "too_late"
    expect ayse.get("/products/kite").body == kite.body
    settled = settle(ayse, "03-01T13", 3)
    expect settled.status() == 201 and settled.int_at("discount") == 2_000
    left = ayse.get("/products/kite")
    expect left.int_at("stock") == 7 and left.int_at("promised") == 0
  })
}

test "a running sale that's pulled keeps its slot and its place in the daily limit" with scenarios {
  with_market((operator, ayse) => {
    _ = set_policy(operator, "seller_deals_per_day", 1)
    _ = pull_running_sale(operator, ayse)
    expect ayse.get("/slots/2027-03-01").int_at("hours.13.free_by_category.toys") == 1
    expect reason(ask(ayse, "kite", "03-01T21", 7_000)) == "seller_limit"
  })
}

test "a price that shoppers saw before a pull still counts against later sales" with scenarios {
  with_market((operator, ayse) => {
    _ = pull_running_sale(operator, ayse)
    refused = ask(ayse, "kite", "03-02T13", 9_000)
    expect reason(refused) == "price_too_high" and refused.int_at("highest_price") == 7_999
    expect ask(ayse, "kite", "03-01T14", 7_000).status() == 201
    scenarios.wait(1h)
    expect anonymous().get("/deals").int_at("deals.0.discount") == 1_000
  })
}

test "a pulled sale holds up the regular price for its hour, and counts once it's settled"
    with scenarios {
  with_market((operator, ayse) => {
    _ = pull_running_sale(operator, ayse)
    cut = ayse.post("/products/kite/prices", `{"price":7900}`)
    expect reason(cut) == "disqualifies_sale" and cut.text_at("conflicting_sale") == at("03-01T13")
    planned = plan_price(ayse, "kite", "03-01T14", 7_900)
    expect planned.status() == 200 and planned.json_at("affects") == "[]"

    scenarios.wait(45m)
    settled = settle(ayse, "03-01T13", 3)
    expect settled.status() == 201 and settled.int_at("discount") == 2_000
    expect sellers(operator.get("/bookings/2027-03-01")).is_empty()
    refused = ask(ayse, "kite", "03-02T13", 7_900)
    expect reason(refused) == "price_too_high" and refused.int_at("highest_price") == 7_899
  })
}

test "a pull needs the operator and a sale" with scenarios {
  with_market((operator, ayse) => {
    burak = add_booked_seller(operator, "burak", "03-11T20")
    _ = ask(ayse, "kite", "03-10T20", 8_000)
    booked = ayse.get("/products/kite").json_at("sales.0")
    expect pull(anonymous(), "03-10T20").status() == 401
    for hour in ["03-10T20", "03-10T21"] {
      expect pull(ayse, hour).status() == 403 and pull(burak, hour).status() == 403
    }

    expect pull(operator, "03-10T21").status() == 404
    expect pull(operator, "03-10T20", seller: "nobody").status() == 404
    expect pull(operator, "03-10T20", seller: "burak").status() == 404
    expect pull(operator, "03-10T20", sku: "ball").status() == 404
    expect ayse.get("/products/kite").json_at("sales.0") == booked
  })
}

test "a sale that has ended can't be pulled" with scenarios {
  with_market((operator, ayse) => {
    _ = ask(ayse, "kite", "03-01T13", 8_000, 4)
    scenarios.wait(2h + 5m)
    expect reason(pull(operator, "03-01T13")) == "too_late"
    kite = ayse.get("/products/kite")
    expect not kite.contains("pulled") and kite.int_at("promised") == 4
  })
}

test "a pull that races with its seller's changes takes the deal down, and loses none of them"
    with scenarios {
  with_market((operator, ayse) => {
    _ = ask(ayse, "kite", "03-01T13", 8_000, 4)
    scenarios.move_clock(80m)
    replies = simulate(only: [], () => tasks.map_index(3, i => match i {
      0 => pull(operator, "03-01T13")
      1 => change(ayse, "03-01T13", `{"quantity":5}`)
      else => ayse.post("/products/kite/stock", `{"change":1}`)
    }))

    quantity = replies[0].int_at("quantity")
    expect (quantity, replies[1].status()) is (4, 409) | (5, 200)
    kite = ayse.get("/products/kite")
    expect kite.int_at("stock") == 11 and kite.int_at("promised") == quantity
    expect sellers(anonymous().get("/deals")).is_empty()
  })
}

test "whatever fails, a confirmed pull lasts, and its retry spares a new booking" with scenarios {
  with_market((operator, ayse) => {
    _ = ask(ayse, "kite", "03-10T20", 8_000)
    keyed = operator.with_header("idempotency-key", "pull")
    reply = simulate(() => pull(keyed, "03-10T20"))
    if reply.end is :status(200) { expect ayse.get("/products/kite").int_at("sales.size") == 0 }

    expect pull(keyed, "03-10T20").status() == 200
    expect ask(ayse, "kite", "03-10T20", 7_000).status() == 201
    expect pull(keyed, "03-10T20").int_at("price") == 8_000
    expect ayse.get("/products/kite").int_at("sales.0.price") == 7_000
  })
}
