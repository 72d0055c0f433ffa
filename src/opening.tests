// Changes that are still being saved as a deal opens.
import tasks
import time
import server/scenarios { Call, Reply, TestClient, anonymous, set_disk_fault }
import ./scenes { ask, at, with_market }

// Moves the clock on, to `offset` from 13:00.
fn move_clock_to(offset: Duration) {
  opens = time.parse(at("03-01T13")) else panic("it's a time")
  scenarios.move_clock(opens + offset - Moment.from_ms(scenarios.checkpoint().at))
}

// The kite is booked for 13:00 at 8,000.
fn with_deal(scene: fn(TestClient, TestClient)) {
  with_market((operator, ayse) => {
    expect ask(ayse, "kite", "03-01T13", 8_000, 4).status() == 201
    scene(operator, ayse)
  })
}

fn sale_path() -> Text { "products/kite/sales/{at("03-01T13")}" }

// The price and discount of each deal that's running.
fn shown(deals: Reply) -> List<(Int, Int)> {
  expect deals.status() == 200
  List<(Int, Int)>.filled_by(
    deals.int_at("deals.size"),
    i => (deals.int_at("deals.{i}.price"), deals.int_at("deals.{i}.discount")),
  )
}

// Sends `change` 200 ms before 13:00, with a disk that takes 2 s to save. Returns its reply, and
// what a shopper is shown a second later.
fn send_as_it_opens(change: Call) -> (Reply, List<(Int, Int)>) {
  set_disk_fault(:slow(2s))
  move_clock_to(-200ms)
  (reply, deals) = tasks.all(
    () => change.send(),
    () => {
      scenarios.wait(1s)
      anonymous().get("/deals")
    },
  )

  set_disk_fault(:ok)
  (reply, shown(deals))
}

test "shoppers don't see a deal whose cancellation or pull is being saved" with scenarios {
  with_deal((operator, ayse) => {
    (reply, deals) = send_as_it_opens(
      each(
        ayse.new_request("DELETE", "/{sale_path()}", ""),
        operator.new_request("POST", "/sellers/ayse/{sale_path()}/pull", ""),
      )
    )

    expect reply.status() == 200 and deals == []
    next_day = ask(ayse, "kite", "03-02T13", 9_000)
    expect next_day.status() == 201 and next_day.int_at("discount") == 1_000
  })
}

test "shoppers see only the result of a price that's being saved" with scenarios {
  with_deal((_, ayse) => {
    (path, body, deal) = each(
      ("/{sale_path()}/change", `{"price":9500}`, (9_500, 500)),
      ("/products/kite/prices", `{"price":8100}`, (8_000, 100)),
    )

    (reply, deals) = send_as_it_opens(ayse.new_request("POST", path, body))
    expect reply.status() == 200 and deals == [deal]
    move_clock_to(30m)
    expect shown(anonymous().get("/deals")) == [deal]
  })
}

test "a sale can be canceled a second before it begins" with scenarios {
  with_deal((_, ayse) => {
    move_clock_to(-1s)
    expect ayse.delete("/{sale_path()}").status() == 200
  })
}

test "a deal opens on a disk that's full or failing" with scenarios {
  with_deal((_, ayse) => {
    move_clock_to(-1m)
    set_disk_fault(each(:full, :error), optional: true)
    if each(false, true) {
      expect ayse.post("/products/kite/prices", `{"price":8100}`).status() >= 500
    }

    scenarios.wait(2m)
    expect shown(anonymous().get("/deals")) == [(8_000, 2_000)]
  })
}

type Change = cancel | pull | cut | rise | move | reprice | withdraw | add_units | book_other

fn Change.call(self, operator: TestClient, ayse: TestClient) -> Call {
  change = "/{sale_path()}/change"
  sale = `{"starts":"2027-03-01T13:00:00+03:00","price":9000,"quantity":1}`
  match self {
    :cancel => ayse.new_request("DELETE", "/{sale_path()}", "")
    :pull => operator.new_request("POST", "/sellers/ayse/{sale_path()}/pull", "")
    :cut => ayse.new_request("POST", change, `{"price":7000}`)
    :rise => ayse.new_request("POST", change, `{"price":8050}`)
    :move => ayse.new_request("POST", change, `{"starts":"2027-03-05T13:00:00+03:00"}`)
    :reprice => ayse.new_request("POST", "/products/kite/prices", `{"price":8100}`)
    :withdraw => ayse.new_request("DELETE", "/products/kite/prices/2027-03-01T12:59:59.9+03:00", "")
    :add_units => ayse.new_request("POST", change, `{"quantity":5}`)
    :book_other => ayse.new_request("POST", "/products/ball/sales", sale)
  }
}

// The harm that must never happen: what a shopper was shown isn't what the date book has.
fn check_stands(operator: TestClient, ayse: TestClient, deals: Reply) {
  booked = operator.get("/bookings/2027-03-01")
  for i, (price, discount) in shown(deals) {
    sku = deals.text_at("deals.{i}.sku")
    kept = shown(booked).find((price, discount))
    expect kept is some(at) and booked.text_at("deals.{at}.sku") == sku
    expect ask(ayse, sku, "03-02T13", price).text_at("error") == "price_too_high"
  }
}

// The two longest outlast a request's time limit, so a write is answered before it's saved.
table Disk   | sync: Duration {
  quick      | 20ms
  slow       | 2s
  very_slow  | 40s
  near_stuck | 10m
}

// Milliseconds after the scene begins, which is a second before 13:00.
type Delay = Int where 0 <= it <= 3_000

test "a deal that shoppers have been shown stands, however slow the disk is" (
  disk: Disk,
  changes: [(Change, Delay); 3],
  looks: [Delay; 3],
) with scenarios {
  with_deal((operator, ayse) => {
    _ = scenes.add_product(ayse, "ball")
    plan = `{"price":9000,"from":"2027-03-01T12:59:59.9+03:00"}`
    expect ayse.post("/products/kite/prices", plan).status() == 200
    set_disk_fault(:slow(disk.sync), optional: true)
    move_clock_to(-1s)
    (_, seen) = tasks.all(
      () => tasks.map(changes, ((change, delay)) => {
        scenarios.wait(1ms * delay / 2)
        change.call(operator, ayse).send()
      }),
      () => tasks.map_index(6, i => {
        scenarios.wait(1ms * looks[i % 3] + if i < 3 { 0s } else { disk.sync * 9 / 10 })
        anonymous().get("/deals")
      }),
    )

    set_disk_fault(:ok)
    scenarios.wait(disk.sync * 2)
    for deals in seen {
      // A shopper is only kept waiting past a request's time limit if a save takes that long.
      if disk.sync < 30s or deals.end is :status(200) { check_stands(operator, ayse, deals) }
    }
  })
}

test "whatever fails as a deal opens, one that shoppers have been shown stands" with scenarios {
  with_deal((operator, ayse) => {
    change = each(Change.cancel, Change.reprice).call(operator, ayse)
    move_clock_to(-20ms)
    (_, deals) = simulate(
      except: [:clock_jump],
      () => tasks.all(
        () => change.send(),
        () => {
          scenarios.wait(25ms)
          anonymous().get("/deals")
        },
      ),
    )

    if deals.end is :status(200) { check_stands(operator, ayse, deals) }
    check_stands(operator, ayse, anonymous().get("/deals"))
  })
}

test "shoppers don't wait for a save that began after the hour opened" with scenarios {
  with_deal((_, ayse) => {
    scenarios.wait(61m)
    set_disk_fault(:slow(2s))
    (_, waited) = tasks.all(
      () => ayse.post("/products/kite/stock", `{"change":1}`),
      () => {
        scenarios.wait(100ms)
        asked = scenarios.now()
        expect shown(anonymous().get("/deals")) == [(8_000, 2_000)]
        scenarios.now() - asked
      },
    )

    expect waited < 50
  })
}

test "the deals follow a clock that's moved either way" with scenarios {
  with_deal((_, _) => {
    for (offset, count) in [(10m, 1), (24h * 365, 0), (20m, 1), (-10m, 0), (0s, 1)] {
      move_clock_to(offset)
      asked = scenarios.now()
      expect shown(anonymous().get("/deals")).size == count and scenarios.now() - asked < 50
    }
  })
}
