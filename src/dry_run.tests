// Trying a request without saving it. writes.tests has the dry runs that are refused.
import server/scenarios { Reply, TestClient }
import ./scenes {
  affects, ask, at, each_accepted, price_body, sale_body, try_out, with_field, with_market,
}

fn change_path() -> Text { "sales/{at("03-10T20")}/change" }

test "a dry run shows what a request would do to a booked sale, and saves nothing" with scenarios {
  with_market((_, ayse) => {
    _ = ask(ayse, "kite", "03-10T20", 8_000)
    pages = ["/products/kite", "/slots/2027-03-05", "/slots/2027-03-10"]
    before = pages.map(page => ayse.get(page).body)

    cut = try_out(ayse, "prices", `{"price":8100}`)
    expect cut.status() == 200 and affects(cut) == [(at("03-10T20"), 2_000, 100)]
    refused = try_out(ayse, "prices", `{"price":8000}`)
    expect refused.status() == 409 and refused.text_at("error") == "disqualifies_sale"
    earlier = try_out(ayse, "sales", sale_body("03-05T20", 8_001))
    expect earlier.status() == 200 and earlier.int_at("discount") == 1_999
    expect affects(earlier) == [(at("03-10T20"), 2_000, 1)]
    moved = try_out(ayse, change_path(), `{"starts":"2027-03-10T21:00:00+03:00"}`)
    expect moved.status() == 200 and moved.text_at("starts") == at("03-10T21")

    expect pages.map(page => ayse.get(page).body) == before
  })
}

test "a dry run gets the real request's body, and leaves its idempotency key free" with scenarios {
  with_market((_, ayse) => {
    _ = ask(ayse, "kite", "03-10T20", 8_000)
    (path, body) = each_accepted()
    keyed = ayse.with_header("idempotency-key", "once")
    saved = scenarios.stored_rows("products")
    tried = try_out(keyed, path, body)
    expect tried.status() == 200 and scenarios.stored_rows("products") == saved

    real = keyed.post("/products/kite/{path}", with_field(body, "dry_run", "false"))
    expect real.status() == if path == "sales" { 201 } else { 200 }
    expect tried.body == with_field(real.body, "dry_run", "true")
    expect scenarios.stored_rows("products") != saved
  })
}

test "a dry run gets the real request's refusal" with scenarios {
  with_market((operator, ayse) => {
    _ = ask(ayse, "kite", "03-10T20", 8_000)
    requests: List<(Text, Text)> = [
      ("prices", price_body("03-02T00", 8_000)),
      ("sales", sale_body("03-11T20", 9_000)),
      ("sales", sale_body("03-11T20", 7_000, 10)),
      (change_path(), `{"price":10000}`),
    ]

    for (path, body) in requests {
      for caller in [ayse, operator] {
        (tried, real) = (try_out(caller, path, body), caller.post("/products/kite/{path}", body))
        expect real.status() >= 400 and tried.status() == real.status() and tried.body == real.body
      }
    }
  })
}

test "a dry run writes nothing, so it can't tell that the disk has filled up" with scenarios {
  with_market((_, ayse) => {
    scenarios.set_disk_fault(:full)
    expect try_out(ayse, "sales", sale_body("03-10T20", 8_000)).status() == 200
    expect ayse.post("/products/kite/sales", sale_body("03-10T20", 8_000)).status() == 507
  })
}
