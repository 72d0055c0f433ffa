import json
import tasks
import server/scenarios { kill, start }
import ./scenes { add_product, add_seller, affects, ask, at, plan_price, reason, with_market }

test "a product is listed once, in a category that exists, and survives a crash" with scenarios {
  with_market((_, ayse) => {
    expect add_product(ayse, "kite").text_at("error") == "sku_taken"
    expect add_product(ayse, "pan", "kitchen").text_at("field") == "category"
    kill()
    start([])
    kite = ayse.get("/products/kite")
    expect kite.text_at("name") == "Uçurtma" and kite.int_at("price") == 10_000
    expect kite.text_at("prices.0.from").starts_with("2027-03-01T12:0")
  })
}

fn listing(sku: Str, name: Str = "Top", price: Int = 1, stock: Int = 1) -> Text {
  product = json.object().put("sku", sku).put("name", name).put("category", "toys")
  product.put("price", price).put("stock", stock).finish()
}

test "a product can be as large as each limit allows, and no larger" with scenarios {
  with_market((_, ayse) => {
    (sku, name, price, stock) = ("a".repeat(64), "ş".repeat(200), 1_000_000_000_000, 1_000_000_000)
    for body in [
      listing("{sku}a", name, price, stock),
      listing(sku, "{name}ş", price, stock),
      listing(sku, name, price + 1, stock),
      listing(sku, name, price, stock + 1),
      listing(sku, price: 0),
      listing("uçurtma"),
    ] {
      expect ayse.post("/products", body).status() == 400
    }

    expect ayse.post("/products", listing(sku, name, price, stock)).status() == 201
    expect reason(ayse.post("/products/{sku}/stock", `{"change":1}`)) == "too_much_stock"
    booked = ask(ayse, sku, "03-10T20", 1, stock)
    expect booked.status() == 201 and booked.int_at("discount") == 999_999_999_999
    expect booked.int_at("discount_percent") == 99
    expect add_product(ayse, "Kite").status() == 201
  })
}

test "each seller pages through their own products" with scenarios {
  with_market((operator, ayse) => {
    burak = add_seller(operator, "burak")
    expect burak.get("/products/kite").status() == 404
    expect add_product(burak, "kite").status() == 201
    expect add_product(ayse, "yoyo").status() == 201
    expect burak.get("/products").int_at("items.size") == 1
    first = ayse.get("/products?limit=1")
    expect first.text_at("items.0.sku") == "kite"
    expect ayse.get("/products?from={first.text_at("next")}").text_at("items.0.sku") == "yoyo"
  })
}

test "a price cut shrinks a later sale's discount, until it would leave none" with scenarios {
  with_market((_, ayse) => {
    _ = ask(ayse, "kite", "03-20T14", 8_000)
    cut = ayse.post("/products/kite/prices", `{"price":8001}`)
    expect cut.int_at("price") == 8_001 and cut.int_at("sales.0.discount") == 1

    refused = plan_price(ayse, "kite", "03-15T00", 8_000)
    expect refused.status() == 409 and refused.text_at("conflicting_sale") == at("03-20T14")
    expect plan_price(ayse, "kite", "03-01T11", 20_000).text_at("error") == "too_late"
    expect cut.body
      == ayse.get("/products/kite").body.trim_suffix("}")
        + `,"affects":`
        + cut.json_at("affects")
        + "}"
  })
}

test "a price lists the sales whose discount it alters, up or down, in order" with scenarios {
  with_market((_, ayse) => {
    for hour in ["06-10T20", "03-10T20", "04-20T20"] { _ = ask(ayse, "kite", hour, 8_000) }
    expect affects(plan_price(ayse, "kite", "03-15T00", 12_000))
      == [(at("04-20T20"), 2_000, 4_000), (at("06-10T20"), 2_000, 4_000)]
    expect affects(ayse.post("/products/kite/prices", `{"price":8100}`))
      == [(at("03-10T20"), 2_000, 100)]
    expect plan_price(ayse, "kite", "07-01T00", 100).json_at("affects") == "[]"
    expect not ayse.post("/products/kite/stock", `{"change":1}`).contains("affects")
  })
}

test "a planned rise can't be withdrawn once a sale relies on it" with scenarios {
  with_market((_, ayse) => {
    expect plan_price(ayse, "kite", "03-05T00", 15_000).int_at("price") == 10_000
    _ = plan_price(ayse, "kite", "06-01T00", 16_000)
    expect ask(ayse, "kite", "04-04T00", 12_000).int_at("discount") == 3_000
    expect ayse.delete("/products/kite/prices/{at("03-05T00")}").text_at("error")
      == "disqualifies_sale"
    expect ayse.delete("/products/kite/prices/{at("06-01T00")}").int_at("prices.size") == 2
    expect ayse.delete("/products/kite/prices/{at("06-01T00")}").status() == 404
  })
}

test "of a sale and a price cut that race and can't both stand, exactly one does" with scenarios {
  with_market((_, ayse) => {
    statuses = simulate(only: [], () => tasks.map_index(2, i => {
      reply = if i == 0 {
        ask(ayse, "kite", "03-20T14", 9_000)
      } else {
        plan_price(ayse, "kite", "03-10T00", 8_000)
      }

      reply.status()
    }))

    expect statuses == [201, 409] or statuses == [409, 200]
  })
}

test "only stock that isn't promised can be removed" with scenarios {
  with_market((_, ayse) => {
    _ = ask(ayse, "kite", "03-20T14", 8_000, 7)
    expect ayse.post("/products/kite/stock", `{"change":-4}`).text_at("error") == "not_enough_stock"
    expect ayse.post("/products/kite/stock", `{"change":-3}`).int_at("stock") == 7
    expect ayse.post("/products/kite/stock", `{"change":20}`).int_at("stock") == 27
  })
}

test "a delivery that's retried counts once within a day, and again after that" with scenarios {
  with_market((_, ayse) => {
    (keyed, path) = (ayse.with_header("idempotency-key", "delivery"), "/products/kite/stock")
    first = keyed.post(path, `{"change":5}`)
    expect first.status() == 200 and first.int_at("stock") == 15

    scenarios.wait(23h)
    retried = keyed.post(path, `{"change":5}`)
    expect retried.status() == 200 and retried.body == first.body
    expect reason(keyed.post(path, `{"change":6}`)) == "key_reused"
    expect ayse.get("/products/kite").int_at("stock") == 15

    scenarios.wait(2h)
    late = keyed.post(path, `{"change":5}`)
    expect late.status() == 200 and late.int_at("stock") == 20
  })
}

// A seller's system may send each price every quarter of an hour, whether or not it has changed.
test "sending the same price over and over doesn't stop it from being changed" with scenarios {
  set_time_limit(3m)
  with_market((_, ayse) => {
    for _ in 1..5_000 { _ = ayse.post("/products/kite/prices", `{"price":10000}`) }
    expect ayse.post("/products/kite/prices", `{"price":5000}`).status() == 200
    expect ask(ayse, "kite", "03-10T14", 9_000).int_at("highest_price") == 4_999
  })
}

test "a null from is refused, and leaving it out means now" with scenarios {
  with_market((_, ayse) => {
    blank = each(`{"price":5000,"from":null}`, `{"price":5000,"from":null,"dry_run":true}`)
    expect ayse.post("/products/kite/prices", blank).status() == 400
    expect ayse.get("/products/kite").int_at("prices.size") == 1
    booked = ask(ayse, "kite", "03-10T20", 8_000)
    expect booked.status() == 201 and booked.int_at("discount") == 2_000

    expect ayse.post("/products/kite/prices", `{"price":9500}`).status() == 200
    expect ayse.get("/products/kite").int_at("price") == 9_500
  })
}
