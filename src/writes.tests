// What has to hold of every route that writes, including any that's added later.
import json
import server/scenarios { Call, TestClient, anonymous, stored_rows }
import ./scenes { ask, at, plan_price, with_field, with_market }

// A request that would be accepted, with every field that it takes but `dry_run`. `route` is its
// method and its pattern, and `success` is the status that it gets.
data Write {
  by: TestClient,
  route: Text,
  body: Text = "",
  success: Int = 200,
  takes_dry_run: Bool = false,
}

// Only a sale's result is for the one that has ended.
fn Write.call(self, query: Str = "", body: Str? = none) -> Call {
  (method, rest) = @route.cut(' ')
  pattern = rest else panic("a route has a path")
  path = pattern
    .replace(":name", "ayse")
    .replace(":sku", "kite")
    .replace(":from", at("03-20T00"))
    .replace(":starts", at(if pattern.ends_with("/result") { "03-01T13" } else { "03-10T20" }))
  @by.new_request(method, path + query, body else @body)
}

fn Write.call_with_field(self, name: Str, value: Str) -> Call {
  @call(
    body: if @body.is_empty() { "\{\"{name}\":{value}}" } else { with_field(@body, name, value) }
  )
}

fn writes(operator: TestClient, ayse: TestClient) -> List<Write> {
  sale = `{"starts":"2027-03-17T20:00:00+03:00","price":7000,"quantity":1,"hours":[20]}`
  price = `{"price":9500,"from":"2027-03-05T00:00:00+03:00"}`
  policy = `{"look_back_days":7,"deals_per_hour":3,"min_listed_days":1,"seller_deals_per_day":9}`
  ball = `{"sku":"ball","name":"Top","category":"toys","price":1,"stock":1}`
  passwords = `{"password":"ayse password","new_password":"only mine now"}`
  [
    Write {
      by: anonymous(),
      route: "POST /login",
      body: `{"name":"ayse","password":"ayse password"}`,
    },
    Write { by: ayse, route: "POST /logout", success: 204 },
    Write { by: ayse, route: "PUT /password", body: passwords },
    Write { by: ayse, route: "POST /products", body: ball, success: 201 },
    Write { by: ayse, route: "POST /products/:sku/stock", body: `{"change":1}` },
    Write { by: ayse, route: "POST /products/:sku/prices", body: price, takes_dry_run: true },
    Write { by: ayse, route: "DELETE /products/:sku/prices/:from" },
    Write {
      by: ayse,
      route: "POST /products/:sku/sales",
      body: sale,
      success: 201,
      takes_dry_run: true,
    },
    Write {
      by: ayse,
      route: "POST /products/:sku/sales/:starts/change",
      body: sale,
      takes_dry_run: true,
    },
    Write { by: ayse, route: "DELETE /products/:sku/sales/:starts" },
    Write {
      by: ayse,
      route: "POST /products/:sku/sales/:starts/result",
      body: `{"sold":1}`,
      success: 201,
    },
    Write { by: operator, route: "PUT /policy", body: policy },
    Write {
      by: operator,
      route: "PUT /categories/:name",
      body: `{"deals_per_hour":1,"min_discount_percent":5}`,
    },
    Write { by: operator, route: "POST /clock", success: 204 },
    Write {
      by: operator,
      route: "POST /sellers",
      body: `{"name":"cem","password":"cem password"}`,
      success: 201,
    },
    Write {
      by: operator,
      route: "PUT /sellers/:name/password",
      body: `{"password":"a fresh start"}`,
      success: 204,
    },
    Write { by: operator, route: "DELETE /sellers/:name", success: 204 },
    Write { by: operator, route: "POST /sellers/:name/products/:sku/sales/:starts/pull" },
  ]
}

// Runs `scene` on each write, and then checks that the write itself works. One that takes no body
// is then sent `no_body`.
fn with_each_write(scene: fn(Write), no_body: Str = "") {
  with_market((operator, ayse) => {
    _ = ask(ayse, "kite", "03-01T13", 9_000)
    _ = ask(ayse, "kite", "03-10T20", 8_000)
    _ = plan_price(ayse, "kite", "03-20T00", 11_000)
    scenarios.move_clock(2h)
    all = writes(operator, ayse)
    write = all[each(0..all.size)]
    scene(write)
    call = if write.body.is_empty() { write.call(body: no_body) } else { write.call() }
    expect call.send().status() == write.success
  })
}

// The status of a call that has to save nothing.
fn status_of_trying(call: Call) -> Int {
  saved = stored_rows()
  reply = call.send()
  expect stored_rows() == saved
  reply.status()
}

test "the list of writes has every route that isn't a read" with scenarios {
  with_market((operator, ayse) => {
    served = scenarios.served_routes().filter(route => route.0 != "GET")
    expect served.map(route => "{route.0} {route.1}").sorted()
      == writes(operator, ayse).map(write => write.route).sorted()
  })
}

test "a dry run in the body saves nothing, and is refused by a write that doesn't take it"
    with scenarios {
  with_each_write(write => {
    for name in ["dry_run", `dry\u005frun`] {
      status = status_of_trying(write.call_with_field(name, "true"))
      expect status == if write.takes_dry_run { 200 } else { 400 }
    }
  })
}

test "a dry_run that isn't true or false is refused, and not taken as real" with scenarios {
  with_each_write(write => {
    for value in ["null", "1", `"true"`] {
      expect status_of_trying(write.call_with_field("dry_run", value)) == 400
    }
  })
}

test "a dry run signs nobody in" with scenarios {
  with_market((_, _) => {
    (field, value) = (each("dry_run", "hours", "remember_me"), each("true", "false", "null"))
    as_json = with_field(`{"name":"ayse","password":"ayse password"}`, field, value)
    as_form = "name=ayse&password=ayse+password&{field}={value}"
    shopper = anonymous()
    reply = each(
      shopper.post("/login", as_json),
      shopper.post("/login", as_json, :form),
      shopper.post("/login", as_form, :form),
      shopper.post("/login", as_form, :text),
    )

    expect reply.status() == if field == "remember_me" { 200 } else { 400 }
  })
}

test "a dry run in a multipart form signs nobody in" with scenarios {
  with_market((_, _) => {
    shopper = anonymous().with_header("content-type", "multipart/form-data; boundary=x")
    parts = [("name", "ayse"), ("password", "ayse password"), ("dry_run", "true")].map(
      ((name, value)) => "--x\r\nContent-Disposition: form-data; name=\"{name}\"\r\n\r\n{value}\r\n"
    )
    expect shopper.post("/login", parts.join("") + "--x--\r\n").status() == 400
    expect shopper.post("/login", parts[..2].join("") + "--x--\r\n").status() == 200
  })
}

test "every write refuses a dry_run in its address" with scenarios {
  with_each_write(write => {
    for field in ["dry_run=true", "dry_run=false", "dry_run=", "dry_run", "dry%5Frun=%zz"] {
      for query in ["?{field}", "?a=%zz&{field}&b"] {
        expect status_of_trying(write.call(query)) == 400
      }
    }
  })
}

test "only a write's own dry_run is refused, and only once its caller is known" with scenarios {
  with_market((_, ayse) => {
    expect ayse.get("/products/kite?dry_run=true").status() == 200
    expect scenes.add_product(ayse, "dry_run").status() == 201
    expect ayse.post("/products/dry_run/stock?note=dry_run", `{"change":1}`).status() == 200
    expect anonymous().post("/clock?dry_run=true", "").status() == 401
    expect ayse.post("/clock?dry_run=true", "").status() == 403
  })
}

test "a write that takes no body accepts \{}" with scenarios {
  with_each_write(_ => {}, no_body: "\{}")
}

test "a write that takes no body refuses any but an empty one or \{}" with scenarios {
  with_each_write(write => if write.body.is_empty() {
    for body in [`{"a":1}`, "[]", "null", "true", " ", "dry_run=true"] {
      for body_type in scenarios.BodyType.all.first_items(3) {
        expect status_of_trying(Call { ..write.call(body: body), body_type }) == 400
      }
    }
  })
}

// A client sends null for an input that was left blank, which mustn't be taken as a default.
test "no write takes null for any of its fields" with scenarios {
  with_each_write(write => if not write.body.is_empty() {
    sent = json.parse(write.body)
    for field in sent.root().entries() {
      blank = write.body.replace("\"{field.name}\":{field.value.json()}", "\"{field.name}\":null")
      expect blank != write.body and status_of_trying(write.call(body: blank)) == 400
    }
  })
}
