// Changing a sale, through the real server.
import tasks
import server/scenarios { Reply, TestClient, anonymous }
import ./scenes {
  add_booked_seller, add_product, add_seller, affects, ask, at, change, move, offers, set_policy,
  settle, with_market,
}

// The start, price and quantity of each of the kite's sales.
fn sales(seller: TestClient) -> List<(Text, Int, Int)> {
  kite = seller.get("/products/kite")
  List<(Text, Int, Int)>.filled_by(
    kite.int_at("sales.size"),
    i => (
      kite.text_at("sales.{i}.starts"),
      kite.int_at("sales.{i}.price"),
      kite.int_at("sales.{i}.quantity"),
    ),
  )
}

fn book_two_sales(ayse: TestClient) {
  expect ask(ayse, "kite", "03-10T20", 8_000).status() == 201
  expect ask(ayse, "kite", "03-17T20", 7_000).status() == 201
}

test "a sale that stays keeps its slot under tighter limits, and one that moves has to pass them"
    with scenarios {
  with_market((operator, ayse) => {
    _ = ask(ayse, "kite", "03-10T20", 8_000, 6)
    _ = add_booked_seller(operator, "burak", "03-10T20")
    _ = operator.put("/categories/toys", `{"deals_per_hour":1}`)
    _ = set_policy(operator, "min_listed_days", 30)

    changed = change(ayse, "03-10T20", `{"price":7500,"quantity":10}`)
    expect changed.status() == 200 and changed.int_at("discount") == 2_500
    expect changed.json_at("affects") == "[]"
    refused = change(ayse, "03-10T20", `{"quantity":11}`)
    expect offers(refused) == ("not_enough_stock", none, none) and refused.int_at("available") == 10
    expect offers(move(ayse, "03-10T20", "03-10T21")) == ("too_new", none, at("03-31T13"))
    expect move(ayse, "03-10T20", "03-10T20").status() == 200
    expect sales(ayse) == [(at("03-10T20"), 7_500, 10)]
  })
}

test "a change can't disqualify a later sale, and says what it does to its discount"
    with scenarios {
  with_market((_, ayse) => {
    book_two_sales(ayse)
    refused = change(ayse, "03-10T20", `{"price":7000}`)
    expect offers(refused) == ("disqualifies_sale", 9_999, at("04-16T21"))
    expect refused.text_at("conflicting_sale") == at("03-17T20")

    cut = change(ayse, "03-10T20", `{"price":7500}`)
    expect cut.status() == 200 and affects(cut) == [(at("03-17T20"), 1_000, 500)]
    moved = change(ayse, "03-10T20", `{"starts":"2027-03-11T20:00:00+03:00","price":9000}`)
    expect moved.status() == 200 and moved.int_at("discount") == 1_000
    expect affects(moved) == [(at("03-17T20"), 500, 2_000)]
    expect ayse.get("/slots/2027-03-10").int_at("hours.20.free_by_category.toys") == 2
  })
}

test "a sale keeps its least discount unless it moves or its price rises" with scenarios {
  with_market((operator, ayse) => {
    _ = ask(ayse, "kite", "03-10T20", 9_500)
    _ = operator.put("/categories/toys", `{"deals_per_hour":2,"min_discount_percent":10}`)
    for body in [`{"quantity":3}`, `{"price":9400}`] {
      expect change(ayse, "03-10T20", body).status() == 200
    }

    expect offers(change(ayse, "03-10T20", `{"price":9450}`)) == ("price_too_high", 9_400, none)
    expect offers(move(ayse, "03-10T20", "03-10T19")) == ("price_too_high", 9_000, at("03-10T20"))
    expect sales(ayse) == [(at("03-10T20"), 9_400, 3)]
  })
}

test "a sale whose price has risen has the new look-back period from then on" with scenarios {
  with_market((operator, ayse) => {
    book_two_sales(ayse)
    _ = operator.put("/policy", `{"look_back_days":1,"deals_per_hour":4}`)
    expect change(ayse, "03-17T20", `{"price":6900}`).int_at("lowest_price") == 8_000
    expect change(ayse, "03-17T20", `{"price":6901}`).int_at("lowest_price") == 10_000
    _ = operator.put("/policy", `{"look_back_days":30,"deals_per_hour":4}`)
    expect change(ayse, "03-17T20", `{"price":6900}`).int_at("lowest_price") == 10_000
  })
}

test "a sale that moves doesn't count against its seller's limit" with scenarios {
  with_market((operator, ayse) => {
    _ = set_policy(operator, "seller_deals_per_day", 1)
    _ = add_product(ayse, "ball")
    _ = ask(ayse, "kite", "03-10T20", 9_000)
    _ = ask(ayse, "ball", "03-11T20", 9_000)
    expect move(ayse, "03-10T20", "03-10T21").status() == 200
    expect offers(move(ayse, "03-10T21", "03-11T10")) == ("seller_limit", none, at("03-12T00"))

    with_hours = `{"starts":"2027-03-11T10:00:00+03:00","hours":`
    expect offers(change(ayse, "03-10T21", with_hours + "[20,19]}"))
      == ("seller_limit", none, at("03-12T19"))
    for hours in ["[]", "[24]", "[19,19]", "null"] {
      expect change(ayse, "03-10T21", with_hours + hours + "}").status() == 400
    }
  })
}

test "a sale's own hour is offered on a day that's over the limit, if it's one of the hours"
    with scenarios {
  with_market((operator, ayse) => {
    _ = add_product(ayse, "ball")
    for sku in ["kite", "ball"] { _ = ask(ayse, sku, "03-10T20", 9_000) }
    _ = set_policy(operator, "seller_deals_per_day", 1)
    expect offers(move(ayse, "03-10T20", "03-10T10")) == ("seller_limit", none, at("03-10T20"))
    mornings = `{"starts":"2027-03-10T10:00:00+03:00","hours":[10]}`
    expect change(ayse, "03-10T20", mornings).text_at("first_date") == at("03-11T10")
    expect offers(move(ayse, "03-10T20", "03-01T12")) == ("too_late", none, at("03-01T13"))
  })
}

test "a running sale can only gain units, and an ended one can't change" with scenarios {
  with_market((_, ayse) => {
    _ = ask(ayse, "kite", "03-01T13", 8_000, 4)
    scenarios.wait(1h + 20m)
    expect change(ayse, "03-01T13", `{"quantity":7}`).status() == 200
    deals = anonymous().get("/deals")
    expect deals.int_at("deals.0.quantity") == 7 and deals.int_at("deals.0.discount") == 2_000
    for refused in [
      change(ayse, "03-01T13", `{"quantity":6}`),
      change(ayse, "03-01T13", `{"price":7000}`),
      change(ayse, "03-01T13", `{"price":7000,"quantity":11}`),
      move(ayse, "03-01T13", "03-01T15"),
    ] {
      expect offers(refused) == ("too_late", none, none)
    }

    too_many = change(ayse, "03-01T13", `{"quantity":11}`)
    expect offers(too_many) == ("not_enough_stock", none, none)
      and too_many.int_at("available") == 10

    scenarios.wait(45m)
    expect offers(change(ayse, "03-01T13", `{"quantity":8}`)) == ("too_late", none, none)
    settled = settle(ayse, "03-01T13", 7)
    expect settled.status() == 201 and settled.int_at("quantity") == 7
    expect ayse.get("/products/kite").int_at("stock") == 3
    expect offers(change(ayse, "03-01T13", `{"quantity":7}`)) == ("too_late", none, none)
  })
}

test "a change has to be well formed, and by the sale's seller" with scenarios {
  with_market((operator, ayse) => {
    burak = add_seller(operator, "burak")
    book_two_sales(ayse)
    for body in [
      "\{}",
      `{"dry_run":true}`,
      `{"hours":[20]}`,
      `{"price":null}`,
      `{"price":7500,"quantity":null}`,
      `{"price":7500,"starts":null}`,
      `{"starts":"2027-03-10T20:30:00+03:00"}`,
    ] {
      expect change(ayse, "03-10T20", body).status() == 400
    }

    expect change(burak, "03-10T20", `{"quantity":2}`).status() == 404
    expect change(ayse, "03-10T21", `{"quantity":2}`).status() == 404
    expect change(operator, "03-10T20", `{"quantity":2}`).status() == 403
    clash = move(ayse, "03-10T20", "03-17T20")
    expect clash.text_at("error") == "already_booked"
      and clash.text_at("conflicting_sale") == at("03-17T20")
    lacking = ask(ayse, "kite", "03-24T20", 6_000, 9)
    expect lacking.text_at("error") == "not_enough_stock" and lacking.int_at("available") == 8
    expect sales(ayse) == [(at("03-10T20"), 8_000, 1), (at("03-17T20"), 7_000, 1)]
  })
}

test "of a move and a rival's request that race for a slot, one is accepted, and no sale is lost"
    with scenarios {
  with_market((operator, ayse) => {
    _ = ask(ayse, "kite", "03-10T20", 8_000)
    burak = add_booked_seller(operator, "burak", "03-10T21")
    _ = add_product(burak, "yoyo")
    replies = simulate(only: [], () => tasks.map_index(2, i => {
      if i == 0 {
        move(ayse, "03-10T20", "03-10T21")
      } else {
        ask(burak, "yoyo", "03-10T21", 9_000)
      }
    }))

    statuses = replies.map(reply => reply.status())
    expect statuses == [200, 409] or statuses == [409, 201]
    expect sales(ayse) == [(at(if statuses[0] == 200 { "03-10T21" } else { "03-10T20" }), 8_000, 1)]
  })
}

test "a rival can't take a sale's hour while its price is cut, or a move is tried" with scenarios {
  with_market((operator, ayse) => {
    _ = ask(ayse, "kite", "03-10T20", 8_000)
    burak = add_booked_seller(operator, "burak", "03-10T20")
    _ = add_product(burak, "yoyo")
    statuses = simulate(only: [], () => tasks.map_index(4, i => {
      reply = match i {
        0 => change(ayse, "03-10T20", `{"price":7000}`)
        1 => change(ayse, "03-10T20", `{"quantity":5}`)
        2 => change(ayse, "03-10T20", `{"starts":"2027-03-10T21:00:00+03:00","dry_run":true}`)
        else => ask(burak, "yoyo", "03-10T20", 9_000)
      }

      reply.status()
    }))

    expect statuses == [200, 200, 200, 409] and sales(ayse) == [(at("03-10T20"), 7_000, 5)]
  })
}

test "whatever fails, a change leaves the old sale or the new one, and can be retried"
    with scenarios {
  with_market((_, ayse) => {
    _ = ask(ayse, "kite", "03-10T20", 8_000)
    keyed = ayse.with_header("idempotency-key", "move")
    body = `{"starts":"2027-03-10T21:00:00+03:00","price":7000,"quantity":2}`
    reply = simulate(() => change(keyed, "03-10T20", body))
    if sales(ayse) != [(at("03-10T21"), 7_000, 2)] {
      expect sales(ayse) == [(at("03-10T20"), 8_000, 1)] and reply.end is not :status(200)
    }

    expect change(keyed, "03-10T20", body).status() == 200
    expect sales(ayse) == [(at("03-10T21"), 7_000, 2)]
    slots = ayse.get("/slots/2027-03-10")
    expect slots.int_at("hours.20.free") == 4 and slots.int_at("hours.21.free") == 3
  })
}
