import server/scenarios { anonymous, as_user }
import ./scenes { with_server }

test "only an operator adds a seller, who can't then act as one" with scenarios {
  with_server(() => {
    ayse = scenes.add_seller(scenes.log_in("operator"), "ayse")
    login = `{"name":"burak","password":"burak password"}`
    expect anonymous().post("/sellers", login).status() == 401
    expect ayse.post("/sellers", login).status() == 403
    expect ayse.put("/categories/toys", `{"deals_per_hour":9}`).status() == 403
    expect ayse.get("/policy").status() == 200
  })
}

test "a seller replaces the password that the operator gave them" with scenarios {
  with_server(() => {
    ayse = scenes.add_seller(scenes.log_in("operator"), "ayse")
    changed = ayse.put("/password", `{"password":"ayse password","new_password":"only mine now"}`)
    expect as_user("ayse").with_login(changed).get("/policy").status() == 200
    expect ayse.get("/policy").status() == 401
    expect anonymous().post("/login", `{"name":"ayse","password":"ayse password"}`).status() == 401
    expect anonymous().post("/login", `{"name":"ayse","password":"only mine now"}`).status() == 200
  })
}

test "removing a seller ends their session and frees their slots" with scenarios {
  scenes.with_market((operator, ayse) => {
    _ = scenes.ask(ayse, "kite", "03-10T14", 9_000)
    expect ayse.delete("/sellers/operator").status() == 403
    expect operator.delete("/sellers/operator").status() == 403
    expect operator.delete("/sellers/ayse").status() == 204
    expect ayse.get("/products").status() == 401
    expect operator.get("/bookings/2027-03-10").int_at("deals.size") == 0
    expect scenarios.becomes_true(
      1m,
      () => operator.get("/slots/2027-03-10").int_at("hours.14.free") == 4,
    )
  })
}
