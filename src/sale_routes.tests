import json
import tasks
import server/scenarios { Reply, TestClient }
import ./scenes {
  add_product, add_seller, affects, ask, at, offers, sale_body, set_policy, with_field, with_market,
}

test "a booking's discount comes from the lowest recent price, even another sale's" with scenarios {
  with_market((_, ayse) => {
    later = ask(ayse, "kite", "03-20T14", 7_000, 3)
    expect later.status() == 201
    expect later.text_at("starts") == at("03-20T14") and later.text_at("ends") == at("03-20T15")
    expect later.int_at("discount") == 3_000 and later.int_at("discount_percent") == 30

    expect ask(ayse, "kite", "03-10T14", 9_000, 2).int_at("discount") == 1_000
    kite = ayse.get("/products/kite")
    expect kite.int_at("promised") == 5 and kite.int_at("sales.1.lowest_price") == 9_000
    expect kite.int_at("sales.1.discount") == 2_000
      and kite.int_at("sales.1.discount_percent") == 22
  })
}

test "a booking lists the other sales whose discount it alters" with scenarios {
  with_market((_, ayse) => {
    expect ask(ayse, "kite", "03-20T14", 7_000).json_at("affects") == "[]"
    expect affects(ask(ayse, "kite", "03-10T14", 9_000)) == [(at("03-20T14"), 3_000, 2_000)]
    expect affects(ask(ayse, "kite", "03-05T14", 9_500)) == [(at("03-10T14"), 1_000, 500)]
  })
}

test "a refusal says why, and names the sale that's in the way" with scenarios {
  with_market((_, ayse) => {
    _ = ask(ayse, "kite", "03-20T14", 7_000)
    refused = ask(ayse, "kite", "03-10T14", 7_000)
    expect refused.status() == 409 and refused.text_at("error") == "disqualifies_sale"
    expect refused.text_at("conflicting_sale") == at("03-20T14")
    expect ask(ayse, "kite", "03-01T12", 9_000).text_at("error") == "too_late"

    half_past = `{"starts":"2027-03-05T10:30:00+03:00","price":9000,"quantity":1}`
    expect ayse.post("/products/kite/sales", half_past).text_at("field") == "starts"
  })
}

fn put_limits(operator: TestClient, per_hour: Int, listed_days: Int, per_day: Int) {
  policy = json.object()
    .put("look_back_days", 30)
    .put("deals_per_hour", per_hour)
    .put("min_listed_days", listed_days)
    .put("seller_deals_per_day", per_day)
  expect operator.put("/policy", policy.finish()).status() == 200
}

test "a sale with several faults is told each in turn, as the one before is mended" with scenarios {
  with_market((operator, ayse) => {
    for seller in [ayse, add_seller(operator, "burak")] {
      _ = add_product(seller, "ball")
      expect ask(seller, "ball", "03-10T20", 9_000).status() == 201
    }

    put_limits(operator, per_hour: 2, listed_days: 30, per_day: 1)
    lacking = ask(ayse, "kite", "03-10T20", 10_000, 11)
    expect offers(lacking) == ("not_enough_stock", none, none) and lacking.int_at("available") == 10
    for (per_hour, listed_days, per_day, expected) in [
      (2, 30, 1, "too_new"),
      (2, 0, 1, "seller_limit"),
      (2, 0, 2, "hour_full"),
      (4, 0, 2, "category_full"),
    ] {
      put_limits(operator, per_hour, listed_days, per_day)
      expect offers(ask(ayse, "kite", "03-10T20", 10_000)) == (copy expected, none, none)
    }

    _ = operator.put("/categories/toys", `{"deals_per_hour":3}`)
    expect offers(ask(ayse, "kite", "03-10T20", 10_000)) == ("price_too_high", 9_999, none)
  })
}

test "a sale's hour can be written in any offset, and its day is Turkey's" with scenarios {
  with_market((operator, ayse) => {
    sales = "/products/kite/sales"
    booked = ayse.post(sales, `{"starts":"2027-03-10T22:00:00Z","price":8000,"quantity":4}`)
    expect booked.text_at("starts") == at("03-11T01")
    expect operator.get("/bookings/2027-03-11").int_at("deals.size") == 1
    expect operator.get("/bookings/2027-03-10").int_at("deals.size") == 0
    expect ayse.post("{sales}/2027-03-11T03:30:00+05:30/change", `{"quantity":5}`).status() == 200
    expect ayse.delete("{sales}/2027-03-11T01:30:00+03:00").status() == 404
    expect ayse.delete("{sales}/2027-03-10T22:00:00Z").status() == 200
  })
}

test "a new policy applies only to new sales" with scenarios {
  with_market((operator, ayse) => {
    _ = operator.put("/policy", `{"look_back_days":1,"deals_per_hour":4}`)
    for hour in ["03-10T14", "03-12T14"] { expect ask(ayse, "kite", hour, 9_999).status() == 201 }
    _ = operator.put("/policy", `{"look_back_days":30,"deals_per_hour":4}`)
    _ = operator.put("/categories/toys", `{"deals_per_hour":2,"min_discount_percent":10}`)
    expect ask(ayse, "kite", "03-14T14", 9_000).text_at("error") == "price_too_high"

    _ = operator.put("/categories/toys", `{"deals_per_hour":0}`)
    expect ask(ayse, "kite", "03-14T14", 1).text_at("error") == "category_full"
    expect ayse.get("/products/kite").int_at("sales.1.lowest_price") == 10_000
  })
}

test "a product waits out its least time on the list" with scenarios {
  with_market((operator, ayse) => {
    expect set_policy(operator, "min_listed_days", 7).status() == 200
    scenarios.wait(30m)
    _ = add_product(ayse, "new-kite")
    for hour in ["03-01T13", "03-08T12"] {
      refused = ask(ayse, "new-kite", hour, 9_000)
      expect refused.status() == 409 and refused.text_at("error") == "too_new"
      expect not refused.contains("highest_price")
        and refused.text_at("first_date") == at("03-08T13")
    }

    expect ask(ayse, "new-kite", "03-01T11", 9_000).text_at("first_date") == at("03-08T13")
    expect ask(ayse, "new-kite", "03-08T13", 9_000).status() == 201
    expect set_policy(operator, "min_listed_days", 30).status() == 200
    kite = ayse.post("/products/new-kite/stock", `{"change":1}`)
    expect kite.text_at("sales.0.starts") == at("03-08T13")
  })
}

test "a product that has forgotten its first price is still old enough" with scenarios {
  with_market((operator, ayse) => {
    _ = set_policy(operator, "min_listed_days", 90)
    for (hour, price) in [("03-02T11", 11_000), ("05-01T00", 12_000)] {
      _ = scenes.plan_price(ayse, "kite", hour, price)
    }

    scenarios.move_clock(24h * 91)
    back = scenes.log_in("ayse")
    expect back.post("/products/kite/stock", `{"change":1}`).int_at("prices.0.price") == 11_000
    expect ask(back, "kite", "05-31T13", 9_000).status() == 201
  })
}

// Limits each seller's sales in a day, and gives Ayşe a ball and a novel as well as her kite.
fn limit_sellers(operator: TestClient, ayse: TestClient, per_day: Int) {
  expect set_policy(operator, "seller_deals_per_day", per_day).status() == 200
  _ = operator.put("/categories/books", `{"deals_per_hour":2}`)
  _ = add_product(ayse, "ball")
  _ = add_product(ayse, "novel", "books")
}

test "a seller's limit is for one day in Turkey, over all their products" with scenarios {
  with_market((operator, ayse) => {
    limit_sellers(operator, ayse, 2)
    expect ask(ayse, "kite", "03-10T00", 9_000).status() == 201
    expect ask(ayse, "novel", "03-10T23", 9_000).status() == 201
    refused = ask(ayse, "ball", "03-10T14", 9_000)
    expect refused.status() == 409 and refused.text_at("error") == "seller_limit"
    expect not refused.contains("highest_price") and refused.text_at("first_date") == at("03-11T00")
    expect ayse.get("/slots/2027-03-10").int_at("hours.14.free") == 4

    burak = add_seller(operator, "burak")
    _ = add_product(burak, "ball")
    expect ask(burak, "ball", "03-10T14", 9_000).status() == 201
    expect ayse.delete("/products/kite/sales/{at("03-10T00")}").status() == 200
    expect ask(ayse, "ball", "03-10T14", 9_000).status() == 201
  })
}

test "a settled sale counts, and of two that race for a day's last, one is booked" with scenarios {
  with_market((operator, ayse) => {
    limit_sellers(operator, ayse, 1)
    _ = ask(ayse, "kite", "03-01T13", 9_000)
    scenarios.wait(2h + 5m)
    expect scenes.settle(ayse, "03-01T13", 1).status() == 201
    refused = ask(ayse, "ball", "03-01T15", 9_000)
    expect refused.text_at("error") == "seller_limit"
      and refused.text_at("first_date") == at("03-02T00")

    wanted = [("ball", "03-05T10"), ("novel", "03-05T11")]
    replies =
      simulate(only: [], () => tasks.map_index(2, i => ask(ayse, wanted[i].0, wanted[i].1, 9_000)))
    expect replies.count(reply => reply.status() == 201) == 1
    expect replies.count(reply => reply.contains("seller_limit")) == 1
  })
}

test "a lower limit cancels nothing, and each first date keeps to it" with scenarios {
  with_market((operator, ayse) => {
    limit_sellers(operator, ayse, 3)
    for i, hour in ["03-10T10", "03-10T11", "03-10T12", "03-11T23", "03-11T22"] {
      expect ask(ayse, if i == 4 { "novel" } else { "kite" }, hour, 9_000 - i).status() == 201
    }

    expect ask(ayse, "kite", "03-10T13", 100).text_at("error") == "seller_limit"
    _ = set_policy(operator, "seller_deals_per_day", 2)
    expect ayse.post("/products/kite/stock", `{"change":1}`).int_at("sales.size") == 4
    expect ask(ayse, "kite", "03-09T13", 100).text_at("first_date") == at("03-12T00")

    _ = set_policy(operator, "min_listed_days", 9)
    expect ask(ayse, "ball", "03-02T13", 9_000).text_at("first_date") == at("03-12T00")
  })
}

test "sellers who race for an hour get no more than its slots" with scenarios {
  with_market((operator, ayse) => {
    _ = operator.put("/policy", `{"look_back_days":30,"deals_per_hour":3}`)
    _ = operator.put("/categories/books", `{"deals_per_hour":9}`)
    sellers = [ayse, add_seller(operator, "burak")]
    for i in 0..4 { _ = add_product(sellers[i % 2], "toy{i}") }
    for i in 0..2 { _ = add_product(sellers[i], "book", "books") }

    toys = simulate(
      only: [],
      () => tasks.map_index(4, i => ask(sellers[i % 2], "toy{i}", "03-10T14", 9_000)),
    )
    expect toys.count(reply => reply.status() == 201) == 2
    expect toys.count(reply => reply.contains("category_full")) == 2
    expect ask(sellers[0], "book", "03-10T14", 9_000).status() == 201
    expect ask(sellers[1], "book", "03-10T14", 99_000).text_at("error") == "hour_full"
  })
}

test "requests that race for the same stock don't both get it" with scenarios {
  with_market((_, ayse) => {
    hours = ["03-10T14", "05-10T14", "07-10T14"]
    replies =
      simulate(only: [], () => tasks.map_index(3, i => ask(ayse, "kite", hours[i], 9_000, 6)))
    expect replies.count(reply => reply.status() == 201) == 1
    expect ayse.get("/products/kite").int_at("promised") == 6
  })
}

test "a price that's too high gets the highest price and the first date, and both work"
    with scenarios {
  with_market((_, ayse) => {
    _ = ask(ayse, "kite", "03-10T14", 8_000)
    refused = ask(ayse, "kite", "03-20T14", 9_000)
    expect refused.text_at("error") == "price_too_high"
    expect refused.int_at("highest_price") == 7_999
    expect refused.text_at("first_date") == at("04-09T15")
    expect ask(ayse, "kite", "04-09T14", 9_000).status() == 409

    (hour, price) = each(("04-09T15", 9_000), ("03-20T14", 7_999))
    expect ask(ayse, "kite", hour, price).status() == 201
  })
}

test "the first date gets past later sales and full hours" with scenarios {
  with_market((_, ayse) => {
    _ = ask(ayse, "kite", "03-20T14", 8_000)
    for sku in ["ball", "yoyo"] {
      _ = add_product(ayse, sku)
      _ = ask(ayse, sku, "03-20T15", 9_000)
    }

    refused = ask(ayse, "kite", "03-10T14", 7_000)
    expect refused.int_at("highest_price") == 9_999
      and refused.text_at("first_date") == at("03-20T16")

    full = ask(ayse, "kite", "03-20T15", 7_000)
    expect not full.contains("highest_price") and full.text_at("first_date") == at("03-20T16")
  })
}

fn ask_with_hours(seller: TestClient, hour: Str, price: Int, hours: Str) -> Reply {
  seller.post("/products/kite/sales", with_field(sale_body(hour, price), "hours", hours))
}

test "the first date is at one of the seller's hours, which don't limit the request"
    with scenarios {
  with_market((_, ayse) => {
    expect ask_with_hours(ayse, "03-10T22", 8_000, "[9]").text_at("starts") == at("03-10T22")
    for (hours, first) in [("[20,19]", "04-10T19"), ("[0]", "04-10T00"), ("[0,23]", "04-09T23")] {
      refused = ask_with_hours(ayse, "03-20T14", 9_000, hours)
      expect refused.text_at("first_date") == at(first) and refused.int_at("highest_price") == 7_999
    }

    expect ask(ayse, "kite", "03-20T14", 9_000).text_at("first_date") == at("04-09T23")
  })
}

test "hours are 1 to 24 different hours of the day" with scenarios {
  with_market((_, ayse) => {
    for hours in ["[]", "[24]", "[-1]", "[19,20,19]", "[19.5]", `["19"]`, "[null]", "19", "null"] {
      expect ask_with_hours(ayse, "03-10T14", 9_000, hours).status() == 400
    }

    expect ask_with_hours(ayse, "03-10T14", 9_000, json.encode(calendar.all_day)).status() == 201
  })
}

test "no price is offered if each one that qualifies would disqualify a later sale" with scenarios {
  with_market((_, ayse) => {
    _ = ask(ayse, "kite", "03-20T14", 9_999)
    expect not ask(ayse, "kite", "03-10T14", 10_000).contains("highest_price")
  })
}

test "nothing is offered if no price or date would do" with scenarios {
  with_market((_, ayse) => {
    for refused in [
      ask(ayse, "kite", "03-10T14", 9_000, 11),
      ayse.post("/products/kite/sales", `{"starts":"9999-12-31T23:00:00Z","price":1,"quantity":1}`),
    ] {
      expect refused.status() == 409
      expect not refused.contains("highest_price") and not refused.contains("first_date")
    }
  })
}

test "a sale that lacks stock is told how much there is, and no other refusal is" with scenarios {
  with_market((_, ayse) => {
    _ = ask(ayse, "kite", "03-10T20", 8_000, 3)
    expect ask(ayse, "kite", "03-24T20", 6_000, 8).int_at("available") == 7
    expect not ask(ayse, "kite", "03-24T20", 9_000, 7).contains("available")
    expect ask(ayse, "kite", "03-24T20", 6_000, 7).status() == 201
    expect ask(ayse, "kite", "03-25T20", 5_000).int_at("available") == 0
    expect not ayse.post("/products/kite/stock", `{"change":-1}`).contains("available")
  })
}

test "an hour that has passed gets the next one" with scenarios {
  with_market((_, ayse) => {
    long_ago = `{"starts":"0000-01-01T00:00:00Z","price":9000,"quantity":1}`
    expect ayse.post("/products/kite/sales", long_ago).text_at("first_date") == at("03-01T13")
  })
}

test "canceling a sale frees its slot and its stock, and restores a later discount" with scenarios {
  with_market((operator, ayse) => {
    _ = operator.put("/categories/toys", `{"deals_per_hour":1}`)
    _ = add_product(ayse, "ball")
    _ = ask(ayse, "kite", "03-10T14", 9_000, 9)
    expect ask(ayse, "kite", "03-20T14", 7_000).int_at("discount") == 2_000
    expect ask(ayse, "ball", "03-10T14", 9_000).status() == 409

    kite = ayse.delete("/products/kite/sales/{at("03-10T14")}")
    expect kite.int_at("promised") == 1 and kite.int_at("sales.0.discount") == 3_000
    expect ask(ayse, "ball", "03-10T14", 9_000).status() == 201
    expect ayse.delete("/products/kite/sales/{at("03-10T14")}").status() == 404
  })
}

test "a sale can't be canceled once it has begun" with scenarios {
  with_market((_, ayse) => {
    _ = ask(ayse, "kite", "03-01T13", 9_000)
    scenarios.wait(1h)
    expect ayse.delete("/products/kite/sales/{at("03-01T13")}").text_at("error") == "too_late"
  })
}

test "a sale holds its stock until its result is in, and its record keeps the discount"
    with scenarios {
  with_market((_, ayse) => {
    _ = ask(ayse, "kite", "03-01T13", 9_000, 10)
    expect scenes.settle(ayse, "03-01T13", 4).text_at("error") == "not_over"
    scenarios.wait(2h)
    expect ask(ayse, "kite", "03-10T14", 8_000).text_at("error") == "not_enough_stock"

    expect scenes.settle(ayse, "03-01T13", 4).status() == 201
    expect scenes.settle(ayse, "03-01T13", 4).text_at("error") == "already_settled"
    kite = ayse.get("/products/kite")
    expect kite.int_at("stock") == 6
      and kite.int_at("promised") == 0
      and kite.int_at("sales.size") == 0
    expect ask(ayse, "kite", "03-10T14", 8_000, 6).int_at("lowest_price") == 9_000
    expect ayse.get("/products/kite/results").json_at("items")
      == `[{"starts":"2027-03-01T13:00:00+03:00","price":9000,"lowest_price":10000,"discount":1000,"quantity":10,"sold":4}]`
  })
}

test "old prices are forgotten, but a sale's result isn't" with scenarios {
  with_market((_, ayse) => {
    _ = ask(ayse, "kite", "03-01T13", 9_000)
    scenarios.wait(2h)
    _ = scenes.settle(ayse, "03-01T13", 1)
    _ = ayse.post("/products/kite/prices", `{"price":12000}`)
    scenarios.move_clock(24h * 100)

    back = scenes.log_in("ayse")
    expect ask(back, "kite", "07-01T10", 11_000).int_at("lowest_price") == 12_000
    expect back.get("/products/kite").int_at("prices.size") == 1
    expect back.get("/products/kite/results").int_at("items.0.lowest_price") == 10_000
  })
}

// The start and discount of each result on a page.
fn results_on(page: Reply) -> List<(Text, Int)> {
  List<(Text, Int)>.filled_by(
    page.int_at("items.size"),
    i => (page.text_at("items.{i}.starts"), page.int_at("items.{i}.discount")),
  )
}

test "sales are settled in any order, and their results come in pages, latest first"
    with scenarios {
  with_market((_, ayse) => {
    for (hour, price) in [("03-01T13", 9_000), ("03-01T14", 8_500), ("03-01T15", 8_200)] {
      expect ask(ayse, "kite", hour, price, 2).status() == 201
    }

    scenarios.wait(4h + 5m)
    for hour in ["03-01T15", "03-01T13", "03-01T14"] {
      expect scenes.settle(ayse, hour, 1).status() == 201
    }

    expect ayse.get("/products/kite").int_at("stock") == 7
    results = "/products/kite/results"
    first = ayse.get("{results}?limit=2")
    expect results_on(first) == [(at("03-01T15"), 300), (at("03-01T14"), 500)]
    last = ayse.get("{results}?limit=2&from={first.text_at("next")}")
    expect results_on(last) == [(at("03-01T13"), 1_000)] and last.json_at("next") == "null"

    expect results_on(ayse.get("{results}?limit=200")) == results_on(first) + results_on(last)
    for limit in [0, 201] { expect ayse.get("{results}?limit={limit}").status() == 400 }
    expect ayse.get("/products/ball/results").status() == 404
  })
}
