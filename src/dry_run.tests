import server/scenarios { Reply, TestClient }
import ./scenes {
  affects, ask, at, each_accepted, price_body, sale_body, try_out, with_field, with_market,
}

fn change_path() -> Text { "sales/{at("03-10T20")}/change" }

test "a dry run shows what a request would do to a booked sale, and saves nothing" with scenarios {
  with_market((_, ayse) => {
    _ = ask(ayse, "kite", "03-10T20", 8_000)
    pages = ["/products/kite", "/slots/2027-03-05", "/slots/2027-03-10"]
    before = pages.map(page => ayse.get(page).body)

    cut = try_out(ayse, "prices", `{"price":8100}`)
    expect cut.status() == 200 and affects(cut) == [(at("03-10T20"), 2_000, 100)]
    refused = try_out(ayse, "prices", `{"price":8000}`)
    expect refused.status() == 409 and refused.text_at("error") == "disqualifies_sale"
    earlier = try_out(ayse, "sales", sale_body("03-05T20", 8_001))
    expect earlier.status() == 200 and earlier.int_at("discount") == 1_999
    expect affects(earlier) == [(at("03-10T20"), 2_000, 1)]
    moved = try_out(ayse, change_path(), `{"starts":"2027-03-10T21:00:00+03:00"}`)
    expect moved.status() == 200 and moved.text_at("starts") == at("03-10T21")

    expect pages.map(page => ayse.get(page).body) == before
  })
}

test "a dry run gets the real request's body, and leaves its idempotency key free" with scenarios {
  with_market((_, ayse) => {
    _ = ask(ayse, "kite", "03-10T20", 8_000)
    (path, body) = each_accepted()
    keyed = ayse.with_header("idempotency-key", "once")
    saved = scenarios.stored_rows("products")
    tried = try_out(keyed, path, body)
    expect tried.status() == 200 and scenarios.stored_rows("products") == saved

    real = keyed.post("/products/kite/{path}", with_field(body, "dry_run", "false"))
    expect real.status() == if path == "sales" { 201 } else { 200 }
    expect tried.body == with_field(real.body, "dry_run", "true")
    expect scenarios.stored_rows("products") != saved
  })
}

test "a dry run gets the real request's refusal" with scenarios {
  with_market((operator, ayse) => {
    _ = ask(ayse, "kite", "03-10T20", 8_000)
    requests: List<(Text, Text)> = [
      ("prices", price_body("03-02T00", 8_000)),
      ("sales", sale_body("03-11T20", 9_000)),
      ("sales", sale_body("03-11T20", 7_000, 10)),
      (change_path(), `{"price":10000}`),
    ]

    for (path, body) in requests {
      for caller in [ayse, operator] {
        (tried, real) = (try_out(caller, path, body), caller.post("/products/kite/{path}", body))
        expect real.status() >= 400 and tried.status() == real.status() and tried.body == real.body
      }
    }
  })
}

test "a dry_run that isn't true or false is refused, and not taken as real" with scenarios {
  with_market((_, ayse) => {
    _ = ask(ayse, "kite", "03-10T20", 8_000)
    (path, body) = each_accepted()
    for value in ["null", "1", `"true"`] {
      expect ayse.post("/products/kite/{path}", with_field(body, "dry_run", value)).status() == 400
    }

    expect ayse.post("/products/kite/stock", `{"change":1,"dry_run":true}`).status() == 400
  })
}

test "a dry run writes nothing, so it can't tell that the disk has filled up" with scenarios {
  with_market((_, ayse) => {
    scenarios.set_disk_fault(:full)
    expect try_out(ayse, "sales", sale_body("03-10T20", 8_000)).status() == 200
    expect ayse.post("/products/kite/sales", sale_body("03-10T20", 8_000)).status() == 507
  })
}

const dry_run = `{"dry_run":true}`

test "a write that takes no body refuses a dry run" with scenarios {
  with_market((operator, ayse) => {
    _ = ask(ayse, "kite", "03-10T20", 8_000, 4)
    _ = scenes.plan_price(ayse, "kite", "03-20T00", 11_000)
    kite = ayse.get("/products/kite").body
    sale_path = "/products/kite/sales/{at("03-10T20")}"
    price_path = "/products/kite/prices/{at("03-20T00")}"
    tried = each(
      ayse.new_request("DELETE", sale_path, dry_run),
      ayse.new_request("DELETE", price_path, dry_run),
      ayse.new_request("POST", "/logout", dry_run),
      operator.new_request("DELETE", "/sellers/ayse", dry_run),
    )

    expect tried.send().status() == 400
    expect ayse.get("/products/kite").body == kite
    expect ayse.call("DELETE", sale_path, `{}`).status() == 200
    expect ayse.delete(price_path).status() == 200
  })
}

test "a dry run signs nobody in" with scenarios {
  with_market((_, _) => {
    (field, value) = (each("dry_run", "hours", "remember_me"), each("true", "false", "null"))
    as_json = with_field(`{"name":"ayse","password":"ayse password"}`, field, value)
    as_form = "name=ayse&password=ayse+password&{field}={value}"
    shopper = scenarios.anonymous()
    reply = each(
      shopper.post("/login", as_json),
      shopper.post("/login", as_json, :form),
      shopper.post("/login", as_form, :form),
      shopper.post("/login", as_form, :text),
    )

    expect reply.status() == if field == "remember_me" { 200 } else { 400 }
  })
}

test "a dry run in a multipart form signs nobody in" with scenarios {
  with_market((_, _) => {
    shopper = scenarios.anonymous().with_header("content-type", "multipart/form-data; boundary=x")
    parts = [("name", "ayse"), ("password", "ayse password"), ("dry_run", "true")].map(
      ((name, value)) => "--x\r\nContent-Disposition: form-data; name=\"{name}\"\r\n\r\n{value}\r\n"
    )
    expect shopper.post("/login", parts.join("") + "--x--\r\n").status() == 400
    expect shopper.post("/login", parts[..2].join("") + "--x--\r\n").status() == 200
  })
}

test "a dry_run in the address is refused, and not taken as real" with scenarios {
  with_market((operator, ayse) => {
    _ = ask(ayse, "kite", "03-10T20", 8_000)
    kite = ayse.get("/products/kite").body
    booked = "products/kite/sales/{at("03-10T20")}"
    tried = each(
      ayse.new_request("POST", "/products/kite/sales?dry_run=true", sale_body("03-17T20", 7_000)),
      ayse.new_request("POST", "/{booked}/change?dry_run=true", `{"price":7500}`),
      ayse.new_request("POST", "/products/kite/prices?dry_run=true", `{"price":9500}`),
      ayse.new_request("POST", "/products/kite/prices?dry_run=false", `{"price":9500}`),
      ayse.new_request("DELETE", "/{booked}?dry_run=true", ""),
      operator.new_request("POST", "/sellers/ayse/{booked}/pull?dry_run=true", ""),
    )

    expect tried.send().status() == 400
    expect ayse.get("/products/kite").body == kite

    cut = try_out(ayse, "prices", `{"price":9500}`)
    expect cut.status() == 200 and affects(cut) == [(at("03-10T20"), 2_000, 1_500)]
    expect ayse.get("/products/kite").body == kite
  })
}

test "only a write's own dry_run is refused, and only once its caller is known" with scenarios {
  with_market((_, ayse) => {
    expect ayse.get("/products/kite?dry_run=true").status() == 200
    expect scenes.add_product(ayse, "dry_run").status() == 201
    expect ayse.post("/products/dry_run/stock?note=dry_run", `{"change":1}`).status() == 200
    expect scenarios.anonymous().post("/clock?dry_run=true", "").status() == 401
    expect ayse.post("/clock?dry_run=true", "").status() == 403
  })
}
