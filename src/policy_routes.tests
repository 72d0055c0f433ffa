import server/scenarios { anonymous }
import ./scenes { log_in, with_server }

test "an operator sets a category's limits" with scenarios {
  with_server(() => {
    operator = log_in("operator")
    saved = operator.put("/categories/toys", `{"deals_per_hour":2}`)
    expect saved.body == `{"deals_per_hour":2,"min_discount_percent":0}`
    expect operator.put("/categories/toys", `{"deals_per_hour":-1}`).status() == 400
    expect operator.put("/categories/Toys", `{"deals_per_hour":2}`).status() == 404
    expect anonymous().put("/categories/toys", `{"deals_per_hour":9}`).status() == 401
  })
}
