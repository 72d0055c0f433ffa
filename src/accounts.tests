import json
import time
import server/scenarios { anonymous, as_user }
import ./scenes { with_server }

test "only an operator adds a seller, who can't then act as one" with scenarios {
  with_server(() => {
    ayse = scenes.add_seller(scenes.log_in("operator"), "ayse")
    login = `{"name":"burak","password":"burak password"}`
    expect anonymous().post("/sellers", login).status() == 401
    expect ayse.post("/sellers", login).status() == 403
    expect ayse.put("/categories/toys", `{"deals_per_hour":9}`).status() == 403
    expect ayse.get("/policy").status() == 200
  })
}

test "a seller replaces the password that the operator gave them" with scenarios {
  with_server(() => {
    ayse = scenes.add_seller(scenes.log_in("operator"), "ayse")
    changed = ayse.put("/password", `{"password":"ayse password","new_password":"only mine now"}`)
    expect as_user("ayse").with_login(changed).get("/policy").status() == 200
    expect ayse.get("/policy").status() == 401
    expect anonymous().post("/login", `{"name":"ayse","password":"ayse password"}`).status() == 401
    expect anonymous().post("/login", `{"name":"ayse","password":"only mine now"}`).status() == 200
  })
}

test "removing a seller ends their session and frees their slots" with scenarios {
  scenes.with_market((operator, ayse) => {
    _ = scenes.ask(ayse, "kite", "03-10T14", 9_000)
    expect ayse.delete("/sellers/operator").status() == 403
    expect operator.delete("/sellers/operator").status() == 403
    expect operator.delete("/sellers/ayse").status() == 204
    expect ayse.get("/products").status() == 401
    expect operator.get("/bookings/2027-03-10").int_at("deals.size") == 0
    expect scenarios.becomes_true(
      1m,
      () => operator.get("/slots/2027-03-10").int_at("hours.14.free") == 4,
    )
  })
}

// The store warns of a change that edits so many rows that other writes have to wait for it. Each
// sale is two rows of the date book.
test "a large seller is removed a little at a time" with scenarios {
  set_time_limit(3m)
  scenes.with_market((operator, ayse) => {
    _ = operator.put("/policy", `{"look_back_days":30,"deals_per_hour":100}`)
    _ = operator.put("/categories/toys", `{"deals_per_hour":100}`)
    burak = scenes.add_seller(operator, "burak")
    _ = scenes.add_product(burak, "kite")
    expect scenes.ask(burak, "kite", "03-10T00", 9_000).status() == 201

    first = time.parse(scenes.at("03-10T00")) else panic("it's a time")
    for product in 0..99 {
      _ = scenes.add_product(ayse, "toy{product}")
      _ = ayse.post("/products/toy{product}/stock", `{"change":50}`)
      for i in 0..55 {
        sale = json.object().put("starts", time.format(first + 1h * i)).put("price", 9_000 - i)
        expect ayse.post("/products/toy{product}/sales", sale.put("quantity", 1).finish()).status()
          == 201
      }
    }

    since = scenarios.checkpoint()
    expect operator.delete("/sellers/ayse").status() == 204
    expect scenarios.becomes_true(
      1m,
      () => burak.get("/slots/2027-03-10").int_at("hours.0.free") == 99,
    )
    scenarios.wait(1m)
    expect not since.was_logged("a change edited")
    expect scenarios.stored_rows("products").size == 1
    expect operator.get("/bookings/2027-03-10").text_at("deals.0.seller") == "burak"
  })
}
