import server/scenarios { anonymous }
import ./scenes { log_in, set_policy, with_market, with_server }

test "an operator sets a category's limits" with scenarios {
  with_server(() => {
    operator = log_in("operator")
    saved = operator.put("/categories/toys", `{"deals_per_hour":2}`)
    expect saved.body == `{"deals_per_hour":2,"min_discount_percent":0}`
    expect operator.put("/categories/toys", `{"deals_per_hour":-1}`).status() == 400
    expect operator.put("/categories/Toys", `{"deals_per_hour":2}`).status() == 404
    expect anonymous().put("/categories/toys", `{"deals_per_hour":9}`).status() == 401
  })
}

test "a category keeps its least discount unless another is sent" with scenarios {
  with_market((operator, _) => {
    _ = operator.put("/categories/toys", `{"deals_per_hour":2,"min_discount_percent":10}`)
    saved = operator.put("/categories/toys", `{"deals_per_hour":3}`)
    expect saved.body == `{"deals_per_hour":3,"min_discount_percent":10}`
    cleared = operator.put("/categories/toys", `{"deals_per_hour":3,"min_discount_percent":null}`)
    expect cleared.status() == 400
    expect operator.get("/policy").json_at("categories.toys") == saved.body

    _ = operator.put("/categories/toys", `{"deals_per_hour":3,"min_discount_percent":0}`)
    expect operator.get("/policy").int_at("categories.toys.min_discount_percent") == 0
  })
}

test "an operator changes the look-back period and the deals per hour" with scenarios {
  with_server(() => {
    operator = log_in("operator")
    expect operator.get("/policy").body
      == `{"look_back_days":30,"deals_per_hour":4,"min_listed_days":0,"seller_deals_per_day":2400,"categories":{}}`
    expect operator.put("/policy", `{"look_back_days":0,"deals_per_hour":2}`).status() == 400
    expect operator.put("/policy", `{"look_back_days":10,"deals_per_hour":2}`).status() == 200
    _ = operator.put("/categories/toys", `{"deals_per_hour":1,"min_discount_percent":15}`)
    shown = operator.get("/policy")
    expect shown.int_at("look_back_days") == 10 and shown.int_at("deals_per_hour") == 2
    expect shown.int_at("categories.toys.min_discount_percent") == 15
  })
}

test "a setting that's left out of the policy keeps its value" with scenarios {
  with_market((operator, ayse) => {
    _ = set_policy(operator, "min_listed_days", 7)
    _ = set_policy(operator, "seller_deals_per_day", 2)
    saved = operator.put("/policy", `{"look_back_days":10,"deals_per_hour":3}`)
    expect saved.body
      == `{"look_back_days":10,"deals_per_hour":3,"min_listed_days":7,"seller_deals_per_day":2}`
    shown = ayse.get("/policy")
    expect shown.int_at("min_listed_days") == 7 and shown.int_at("seller_deals_per_day") == 2
  })
}

test "the least time on the list and the seller's limit have their ranges" with scenarios {
  with_market((operator, _) => {
    for (setting, least, most) in [("min_listed_days", 0, 90), ("seller_deals_per_day", 1, 2_400)] {
      values = [least - 1, least, most, most + 1]
      expect values.map(value => set_policy(operator, setting, value).status())
        == [400, 200, 200, 400]
      cleared = "\{\"look_back_days\":30,\"deals_per_hour\":4,\"{setting}\":null}"
      expect operator.put("/policy", cleared).status() == 400
      expect operator.get("/policy").int_at(setting) == most
    }
  })
}
