import server/scenarios { anonymous, wait }
import ./scenes { add_product, ask, at, with_market }

test "shoppers see a deal only during its hour" with scenarios {
  with_market((_, ayse) => {
    _ = ask(ayse, "kite", "03-01T13", 6_667, 5)
    expect anonymous().get("/deals").body == `{"deals":[]}`
    wait(1h)
    expect anonymous().get("/deals").json_at("deals")
      == `[{"seller":"ayse","sku":"kite","name":"Uçurtma","category":"toys","starts":"2027-03-01T13:00:00+03:00","ends":"2027-03-01T14:00:00+03:00","price":6667,"quantity":5,"lowest_price":10000,"discount":3333,"discount_percent":33}]`
    wait(1h)
    expect anonymous().get("/deals").body == `{"deals":[]}`
  })
}

test "the operator sees a Turkish day's bookings, in order" with scenarios {
  with_market((operator, ayse) => {
    _ = ask(ayse, "kite", "03-10T23", 7_000)
    _ = ask(ayse, "kite", "03-10T00", 8_000)
    _ = ask(ayse, "kite", "03-11T00", 6_000)
    day = operator.get("/bookings/2027-03-10")
    expect day.int_at("deals.size") == 2 and day.text_at("deals.1.starts") == at("03-10T23")
    expect ayse.get("/bookings/2027-03-10").status() == 403
  })
}

test "sellers see how many slots are free" with scenarios {
  with_market((operator, ayse) => {
    _ = operator.put("/categories/books", `{"deals_per_hour":9}`)
    _ = add_product(ayse, "ball")
    for sku in ["kite", "ball"] { _ = ask(ayse, sku, "03-10T14", 7_000) }
    day = ayse.get("/slots/2027-03-10")
    expect day.json_at("hours.14")
      == `{"starts":"2027-03-10T14:00:00+03:00","free":2,"free_by_category":{"books":2,"toys":0}}`
    expect day.int_at("hours.15.free_by_category.toys") == 2

    _ = operator.put("/policy", `{"look_back_days":30,"deals_per_hour":1}`)
    expect ayse.get("/slots/2027-03-10").int_at("hours.14.free") == 0
  })
}

test "the first and last days that can be written have their 24 hours in turn" with scenarios {
  with_market((_, ayse) => {
    date = each("0000-01-01", "0000-01-02", "9999-12-31")
    day = ayse.get("/slots/{date}")
    expect day.int_at("hours.size") == 24
    for i in 0..24 {
      expect day.text_at("hours.{i}.starts") == "{date}T{i.zero_pad(2)}:00:00+03:00"
    }
  })
}
