// Changes that are still being saved as a deal opens.
import tasks
import time
import server/scenarios { Call, Reply, TestClient, anonymous, set_disk_fault }
import ./scenes { ask, at, with_market }

// Moves the clock on, to `offset` from 13:00.
fn move_clock_to(offset: Duration) {
  opens = time.parse(at("03-01T13")) else panic("it's a time")
  scenarios.move_clock(opens + offset - Moment.from_ms(scenarios.checkpoint().at))
}

// The kite is booked for 13:00 at 8,000.
fn with_deal(scene: fn(TestClient, TestClient)) {
  with_market((operator, ayse) => {
    expect ask(ayse, "kite", "03-01T13", 8_000, 4).status() == 201
    scene(operator, ayse)
  })
}

fn sale_path() -> Text { "products/kite/sales/{at("03-01T13")}" }

// The price and discount of each deal that's running.
fn shown(deals: Reply) -> List<(Int, Int)> {
  expect deals.status() == 200
  List<(Int, Int)>.filled_by(
    deals.int_at("deals.size"),
    i => (deals.int_at("deals.{i}.price"), deals.int_at("deals.{i}.discount")),
  )
}

// Sends `change` 200 ms before 13:00, with a disk that takes 2 s to save. Returns its reply, and
// what a shopper is shown a second later.
fn send_as_it_opens(change: Call) -> (Reply, List<(Int, Int)>) {
  set_disk_fault(:slow(2s))
  move_clock_to(-200ms)
  (reply, deals) = tasks.all(
    () => change.send(),
    () => {
      scenarios.wait(1s)
      anonymous().get("/deals")
    },
  )

  set_disk_fault(:ok)
  (reply, shown(deals))
}

test "shoppers don't see a deal whose cancellation or pull is being saved" with scenarios {
  with_deal((operator, ayse) => {
    (reply, deals) = send_as_it_opens(
      each(
        ayse.new_request("DELETE", "/{sale_path()}", ""),
        operator.new_request("POST", "/sellers/ayse/{sale_path()}/pull", ""),
      )
    )

    expect reply.status() == 200 and deals == []
    next_day = ask(ayse, "kite", "03-02T13", 9_000)
    expect next_day.status() == 201 and next_day.int_at("discount") == 1_000
  })
}

test "shoppers see only the result of a price that's being saved" with scenarios {
  with_deal((_, ayse) => {
    (path, body, deal) = each(
      ("/{sale_path()}/change", `{"price":9500}`, (9_500, 500)),
      ("/products/kite/prices", `{"price":8100}`, (8_000, 100)),
    )

    (reply, deals) = send_as_it_opens(ayse.new_request("POST", path, body))
    expect reply.status() == 200 and deals == [deal]
    move_clock_to(30m)
    expect shown(anonymous().get("/deals")) == [deal]
  })
}

test "a sale can be canceled a second before it begins" with scenarios {
  with_deal((_, ayse) => {
    move_clock_to(-1s)
    expect ayse.delete("/{sale_path()}").status() == 200
  })
}

test "a deal opens on a disk that's full or failing" with scenarios {
  with_deal((_, ayse) => {
    move_clock_to(-1m)
    set_disk_fault(each(:full, :error), optional: true)
    if each(false, true) {
      expect ayse.post("/products/kite/prices", `{"price":8100}`).status() >= 500
    }

    scenarios.wait(2m)
    expect shown(anonymous().get("/deals")) == [(8_000, 2_000)]
  })
}
