import json
import time
import server/rules
import server/saved_state
import server/scenarios { TestClient, anonymous, as_user }
import ./main
import ./scenes { with_server }

test "only an operator adds a seller, who can't then act as one" with scenarios {
  with_server(() => {
    ayse = scenes.add_seller(scenes.log_in("operator"), "ayse")
    login = `{"name":"burak","password":"burak password"}`
    expect anonymous().post("/sellers", login).status() == 401
    expect ayse.post("/sellers", login).status() == 403
    expect ayse.put("/categories/toys", `{"deals_per_hour":9}`).status() == 403
    expect ayse.get("/policy").status() == 200
  })
}

test "the operator can't sell" with scenarios {
  scenes.with_market((operator, _) => {
    expect scenes.add_product(operator, "kite").status() == 403
    expect scenes.ask(operator, "kite", "03-10T14", 9_000).status() == 403
    expect operator.get("/products").int_at("items.size") == 0
  })
}

test "neither the settings nor another operator can replace an operator's password" with scenarios {
  with_server(() => {
    scenarios.start(["OPERATOR_NAME=operator", "OPERATOR_PASSWORD=a fresh start"])
    for (password, status) in [("operator password", 200), ("a fresh start", 401)] {
      login = json.object().put("name", "operator").put("password", password).finish()
      expect anonymous().post("/login", login).status() == status
    }

    scenarios.start(["OPERATOR_NAME=deputy", "OPERATOR_PASSWORD=deputy password"])
    deputy = scenes.log_in("deputy")
    expect deputy.delete("/sellers/operator").status() == 403
    expect deputy.put("/sellers/operator/password", new_password).status() == 403

    own = `{"password":"operator password","new_password":"only mine now"}`
    expect scenes.log_in("operator").put("/password", own).status() == 200
    expect anonymous().get("/healthz").status() == 200
  })
}

// An earlier release let an operator sell. This makes such data, once Ayşe has been added.
fn promote_ayse() {
  with saved_state.Store = database.open() {
    ayse = database.members().by_name("ayse") else return
    database.change(rules.no_caller(), (_, tx) => {
      members.set_role(edit tx, ayse.id, state.operator_role, members.allowed_by_app(), database)
    })
  }
}

fn promote_and_serve() -> u8 {
  promote_ayse() catch _ { return 1 }
  main.main()
}

test "an operator who has products can do all else with them" with scenarios {
  scenarios.run(promote_and_serve, settings: scenes.settings, () => {
    _ = scenes.log_in("operator").put("/categories/toys", `{"deals_per_hour":2}`)
    ayse = scenes.add_seller(scenes.log_in("operator"), "ayse")
    _ = scenes.add_product(ayse, "kite")
    _ = scenes.ask(ayse, "kite", "03-01T13", 9_000)
    _ = scenes.ask(ayse, "kite", "03-10T14", 8_000)
    scenarios.kill()
    scenarios.start([])
    scenarios.wait(2h)

    promoted = scenes.log_in("ayse")
    expect scenes.ask(promoted, "kite", "03-20T14", 7_000).status() == 403
    expect promoted.get("/products/kite").int_at("sales.size") == 2
    replies = [
      promoted.post("/products/kite/stock", `{"change":1}`),
      scenes.plan_price(promoted, "kite", "06-01T00", 11_000),
      promoted.delete("/products/kite/prices/{scenes.at("06-01T00")}"),
      promoted.delete("/products/kite/sales/{scenes.at("03-10T14")}"),
      scenes.settle(promoted, "03-01T13", 1),
    ]

    expect replies.map(reply => reply.status()) == [200, 200, 200, 200, 201]
  })
}

test "a seller replaces the password that the operator gave them" with scenarios {
  with_server(() => {
    ayse = scenes.add_seller(scenes.log_in("operator"), "ayse")
    changed = ayse.put("/password", `{"password":"ayse password","new_password":"only mine now"}`)
    expect as_user("ayse").with_login(changed).get("/policy").status() == 200
    expect ayse.get("/policy").status() == 401
    expect anonymous().post("/login", `{"name":"ayse","password":"ayse password"}`).status() == 401
    expect anonymous().post("/login", `{"name":"ayse","password":"only mine now"}`).status() == 200
  })
}

const new_password = `{"password":"a fresh start"}`

test "the operator replaces a forgotten password, and the seller keeps their history"
    with scenarios {
  scenes.with_market((operator, ayse) => {
    _ = scenes.ask(ayse, "kite", "03-10T14", 9_000)
    kite = ayse.get("/products/kite")
    expect operator.put("/sellers/ayse/password", new_password).status() == 204
    expect ayse.get("/products/kite").status() == 401
    expect anonymous().post("/login", `{"name":"ayse","password":"ayse password"}`).status() == 401

    login = anonymous().post("/login", `{"name":"ayse","password":"a fresh start"}`)
    expect as_user("ayse").with_login(login).get("/products/kite").body == kite.body
  })
}

test "a reset needs the operator, a seller and a good password" with scenarios {
  scenes.with_market((operator, ayse) => {
    burak = scenes.add_seller(operator, "burak")
    expect burak.put("/sellers/ayse/password", new_password).status() == 403
    expect operator.put("/sellers/nobody/password", new_password).status() == 404
    expect operator.put("/sellers/operator/password", new_password).status() == 403
    for weak in [`{"password":"short"}`, `{"password":"password"}`] {
      expect operator.put("/sellers/ayse/password", weak).status() == 400
    }

    expect ayse.get("/policy").status() == 200 and operator.get("/policy").status() == 200
  })
}

test "removing a seller ends their session and frees their slots" with scenarios {
  scenes.with_market((operator, ayse) => {
    _ = scenes.ask(ayse, "kite", "03-10T14", 9_000)
    expect ayse.delete("/sellers/operator").status() == 403
    expect operator.delete("/sellers/operator").status() == 403
    expect operator.delete("/sellers/ayse").status() == 204
    expect ayse.get("/products").status() == 401
    expect operator.get("/bookings/2027-03-10").int_at("deals.size") == 0
    expect scenarios.becomes_true(
      1m,
      () => operator.get("/slots/2027-03-10").int_at("hours.14.free") == 4,
    )
  })
}

test "a seller who is added under a removed one's name starts afresh" with scenarios {
  scenes.with_market((operator, removed) => {
    expect scenes.ask(removed, "kite", "03-10T20", 8_000).status() == 201
    expect operator.delete("/sellers/ayse").status() == 204
    ayse = scenes.add_seller(operator, "ayse")
    expect removed.get("/products").status() == 401
    expect ayse.get("/products").int_at("items.size") == 0
    expect operator.get("/bookings/2027-03-10").int_at("deals.size") == 0

    expect scenes.add_product(ayse, "kite").status() == 201
    booked = scenes.ask(ayse, "kite", "03-17T20", 9_000)
    expect booked.status() == 201 and booked.int_at("discount") == 1_000
  })
}

// The store warns of a change that edits so many rows that other writes have to wait for it. Each
// sale is two rows of the date book.
test "a large seller is removed a little at a time" with scenarios {
  set_time_limit(3m)
  scenes.with_market((operator, ayse) => {
    _ = operator.put("/policy", `{"look_back_days":30,"deals_per_hour":100}`)
    _ = operator.put("/categories/toys", `{"deals_per_hour":100}`)
    burak = scenes.add_seller(operator, "burak")
    _ = scenes.add_product(burak, "kite")
    expect scenes.ask(burak, "kite", "03-10T00", 9_000).status() == 201

    first = time.parse(scenes.at("03-10T00")) else panic("it's a time")
    for product in 0..99 {
      _ = scenes.add_product(ayse, "toy{product}")
      _ = ayse.post("/products/toy{product}/stock", `{"change":50}`)
      for i in 0..55 {
        sale = json.object().put("starts", time.format(first + 1h * i)).put("price", 9_000 - i)
        expect ayse.post("/products/toy{product}/sales", sale.put("quantity", 1).finish()).status()
          == 201
      }
    }

    since = scenarios.checkpoint()
    expect operator.delete("/sellers/ayse").status() == 204
    expect scenarios.becomes_true(
      1m,
      () => burak.get("/slots/2027-03-10").int_at("hours.0.free") == 99,
    )
    scenarios.wait(1m)
    expect not since.was_logged("a change edited")
    expect scenarios.stored_rows("products").size == 1
    expect operator.get("/bookings/2027-03-10").text_at("deals.0.seller") == "burak"
  })
}

// The statuses of a pull, a password reset and a removal, in that order.
fn act_on(operator: TestClient, name: Str) -> List<Int> {
  in_path = name.percent_encode()
  [
    scenes.pull(operator, "03-10T20", in_path).status(),
    operator.put("/sellers/{in_path}/password", new_password).status(),
    operator.delete("/sellers/{in_path}").status(),
  ]
}

fn has_sale(seller: TestClient) -> Bool { seller.get("/products/kite").int_at("sales.size") == 1 }

test "a name in Turkish capitals doesn't hit another seller" with scenarios {
  scenes.with_market((operator, _) => {
    dotted = scenes.add_booked_seller(operator, "ilik", "03-10T20")
    dotless = scenes.add_booked_seller(operator, "ılık", "03-10T20")
    expect act_on(operator, "ILIK") == [404, 404, 404]
    expect has_sale(dotted) and has_sale(dotless)

    expect operator.delete("/sellers/{"ılık".percent_encode()}").status() == 204
    expect dotless.get("/products").status() == 401 and has_sale(dotted)
  })
}

test "capitals matter to the operator's routes, but not to signing in or adding a seller"
    with scenarios {
  scenes.with_market((operator, _) => {
    expect operator.delete("/sellers/AYSE").status() == 404
    login = `{"name":"AYSE","password":"ayse password"}`
    expect anonymous().post("/login", login).status() == 200
    expect operator.post("/sellers", login).status() == 409

    _ = scenes.add_seller(operator, "Burak")
    expect operator.put("/sellers/burak/password", new_password).status() == 404
    expect operator.put("/sellers/Burak/password", new_password).status() == 204
  })
}
