// Sales that were settled while the clock was fast, and what can be booked once it's right.
import server/scenarios { Reply, TestClient, move_clock }
import ./scenes { ask, at, log_in, sale_body, settle, with_field, with_market }

// With the clock `days` fast, Ayşe settles these sales and adds a unit of stock, which makes the
// kite forget what looks old. The clock is then put right and accepted, and she signs in again.
fn settle_early(days: Int, hours: [Str]) -> TestClient {
  move_clock(24h * days)
  ayse = log_in("ayse")
  for hour in hours { expect settle(ayse, hour, 0).status() == 201 }
  expect ayse.post("/products/kite/stock", `{"change":1}`).status() == 200
  move_clock(-24h * days)
  expect log_in("operator").post("/clock", "").status() == 204
  log_in("ayse")
}

fn check_already_booked(refused: Reply, hour: Str) {
  expect refused.status() == 409 and refused.text_at("error") == "already_booked"
  expect refused.text_at("conflicting_sale") == at(hour) and not refused.contains("highest_price")
}

test "the hour of a sale that was settled and forgotten can't be booked again" with scenarios {
  with_market((_, before) => {
    expect ask(before, "kite", "03-10T13", 8_000, 4).status() == 201
    ayse = settle_early(365, ["03-10T13"])
    again = with_field(sale_body("03-10T13", 8_000, 4), "dry_run", each("false", "true"))
    refused = ayse.post("/products/kite/sales", again)
    check_already_booked(refused, "03-10T13")
    expect refused.text_at("first_date") == at("03-10T14")

    booked = ask(ayse, "kite", "03-10T14", 8_000, 4)
    expect booked.status() == 201 and booked.int_at("discount") == 2_000
    check_already_booked(scenes.move(ayse, "03-10T14", "03-10T13"), "03-10T13")

    move_clock(24h * 10)
    expect settle(ayse, "03-10T14", 2).status() == 201
    kite = ayse.get("/products/kite")
    expect kite.int_at("stock") == 9 and kite.int_at("promised") == 0
    results = ayse.get("/products/kite/results")
    expect [0, 1].map(i => (results.text_at("items.{i}.starts"), results.int_at("items.{i}.sold")))
      == [(at("03-10T14"), 2), (at("03-10T13"), 0)]
  })
}

test "a settled hour is refused before any lack of stock, and only to its own product"
    with scenarios {
  with_market((_, before) => {
    _ = ask(before, "kite", "03-10T13", 8_000)
    ayse = settle_early(each(20, 365), ["03-10T13"])
    check_already_booked(ask(ayse, "kite", "03-10T13", 20_000, 99), "03-10T13")

    burak = scenes.add_seller(log_in("operator"), "burak")
    (seller, sku) = each((ayse, "ball"), (burak, "kite"))
    _ = scenes.add_product(seller, sku)
    expect ask(seller, sku, "03-10T13", 8_000).status() == 201

    move_clock(24h * 10)
    expect ask(ayse, "kite", "03-10T13", 7_000).text_at("error") == "too_late"
  })
}

table Hour | text: Str {
  first    | "03-10T13"
  second   | "03-10T14"
  third    | "03-10T15"
  fourth   | "03-10T16"
}

type Days = Int where 10 <= it <= 800
type Price = Int where 7_990 <= it <= 8_000
type Step = ask(Hour, Price) | move(Hour, Hour)

fn unsettled(seller: TestClient) -> List<Str> {
  kite = seller.get("/products/kite")
  starts = List<Text>.filled_by(kite.int_at("sales.size"), i => kite.text_at("sales.{i}.starts"))
  Hour.all.map(hour => hour.text).filter(hour => starts.has(at(hour)))
}

fn take_steps(seller: TestClient, steps: [Step]) {
  for step in steps {
    match step {
      :ask(hour, price) => expect ask(seller, "kite", hour.text, price).status() is 201 | 409
      :move(from, to) => expect scenes.move(seller, from.text, to.text).status() is 200 | 404 | 409
    }
  }
}

test "every sale that's booked can be settled, however fast the clock has been" (
  rounds: [([Step; 4], Days); 2],
  last_steps: [Step; 8],
) with scenarios {
  with_market((_, first) => {
    var ayse = copy first
    for (steps, days) in rounds {
      take_steps(ayse, steps)
      ayse = settle_early(days, unsettled(ayse))
    }

    take_steps(ayse, last_steps)
    move_clock(24h * 10)
    for hour in unsettled(ayse) { expect settle(ayse, hour, 1).status() == 201 }
    expect ayse.get("/products/kite").int_at("promised") == 0
  })
}
