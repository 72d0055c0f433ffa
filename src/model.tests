// Compares the server with a slow, plain model that's written from the spec and shares none of its
// code. The model counts hours from the one in which the server starts, and looks back one day.
import json
import time
import server/scenarios { Reply, TestClient, kill, start, wait }
import ./scenes { add_seller, log_in, with_server }

const look_back = 24
const deals_per_hour = 2
const first_stock = 6

// Nothing is planned this late, so if no earlier hour works, none does.
const last_hour = 120

table Item | category: Str | per_hour: Int | percent: Int {
  kite     | "toys"        | 1             | 0
  ball     | "toys"        | 1             | 0
  novel    | "books"       | 2             | 20
  atlas    | "books"       | 2             | 20
}

// These hours are often a look-back period apart, give or take one.
table When | hour: Int {
  first    | 1
  second   | 2
  day      | 25
  day_on   | 26
  day_off  | 27
  later    | 50
}

type Price = Int where 5 <= it <= 11
type Units = Int where 1 <= it <= 3

type Action =
  | ask(Item, When, Price, Units)
  | cancel(Item, When)
  | plan(Item, When, Price)
  | withdraw(Item, When)
  | settle(Item, When, Units)
  | remove_stock(Item, Units)
  | pass_half_a_day
  | crash

type Actions = List<Action> where it.size <= 40

data Booked { item: Item, hour: Int, price: Int, units: Int, sold: Int? = none }

data Model {
  now: Int = 0,
  plans: Map<(Item, Int), Int> = Map.of(Item.all, item => ((item, 0), 10)),
  booked: List<Booked> = [],
  removed: List<(Item, Int)> = [],
}

fn Model.regular(self, item: Item, hour: Int) -> Int {
  var since = hour
  while not @plans.has((item, since)) { since -= 1 }
  @plans.get((item, since)) else panic("it was just found")
}

fn Model.lowest(self, sale: Booked) -> Int {
  var offered = List<Int>()
  for hour in max(sale.hour - look_back, 0)..sale.hour {
    offered.push(@regular(sale.item, hour))
    if @find(sale.item, hour) is some(at) { offered.push(@booked[at].price) }
  }

  offered.min() else panic("a sale comes after the first hour")
}

fn Model.find(self, item: Item, hour: Int) -> Int? {
  @booked.find_where(sale => sale.item == item and sale.hour == hour)
}

fn Model.stock(self, item: Item) -> Int {
  first_stock
    - @removed.sum(((from, units)) => if from == item { units } else { 0 })
    - @booked.sum(sale => if sale.item == item { sale.sold else 0 } else { 0 })
}

fn Model.open_sales(self, item: Item) -> List<Booked> {
  @booked.filter(sale => sale.item == item and sale.sold is none).sorted_by(sale => sale.hour)
}

fn Model.is_in_order(self) -> Bool {
  Item.all.all(item => @open_sales(item).sum(sale => sale.units) <= @stock(item))
    and @booked.all(sale => {
      lowest = @lowest(sale)
      together = @booked.filter(other => other.hour == sale.hour)
      sale.price < min(lowest, @regular(sale.item, sale.hour))
        and (lowest - sale.price) * 100 >= sale.item.percent * lowest
        and together.size <= deals_per_hour
        and together.count(other => other.item.category == sale.item.category) <= sale.item.per_hour
        and together.count(other => other.item == sale.item) == 1
    })
}

fn Model.allows(self, sale: Booked) -> Bool {
  sale.hour > @now and Model { ..self, booked: @booked + [sale] }.is_in_order()
}

// Becomes `next` if that's allowed, and returns the status that the server should give.
fn Model.move_to(edit self, take next: Model, is_in_time: Bool, success: Int = 200) -> Int {
  if not is_in_time or not next.is_in_order() { return 409 }
  self = next
  success
}

fn written(hour: Int) -> Text {
  first = time.parse("2027-03-01T12:00:00+03:00") else panic("it's a time")
  time.Timestamp.of(first + 1h * hour).format_with_offset(180)
}

fn check_offers(model: Model, sale: Booked, refused: Reply) {
  reply = json.parse(refused.body)
  highest =
    List<Int>.filled_by(12, i => i + 1).last_where(price => model.allows(Booked { ..sale, price }))
  expect reply.at("highest_price").opt_int() == highest

  hours = List<Int>.filled_by(last_hour, i => sale.hour + i)
  first = hours.first_where(hour => model.allows(Booked { ..sale, hour }))
  expect reply.at("first_date").opt_text() == first.map(written)
}

fn take_step(edit model: Model, seller: TestClient, action: Action) {
  var next = copy model
  match action {
    :ask(item, when, price, units) => {
      sale = Booked { item, hour: when.hour, price, units }
      wanted =
        json.object().put("starts", written(when.hour)).put("price", price).put("quantity", units)
      reply = seller.post("/products/{item.name}/sales", wanted.finish())
      next.booked.push(sale)
      expect reply.status() == model.move_to(next, when.hour > model.now, 201)
      if reply.status() == 409 { check_offers(model, sale, reply) }
    }
    :cancel(item, when) => {
      status = seller.delete("/products/{item.name}/sales/{written(when.hour)}").status()
      at = model.find(item, when.hour) else {
        expect status == 404
        return
      }

      _ = next.booked.remove(at)
      expect status == model.move_to(next, when.hour > model.now)
    }
    :plan(item, when, price) => {
      change = json.object().put("from", written(when.hour)).put("price", price).finish()
      next.plans[(item, when.hour)] = price
      expect seller.post("/products/{item.name}/prices", change).status()
        == model.move_to(next, when.hour > model.now)
    }
    :withdraw(item, when) => {
      status = seller.delete("/products/{item.name}/prices/{written(when.hour)}").status()
      _ = next.plans.swap_remove((item, when.hour)) else {
        expect status == 404
        return
      }

      expect status == model.move_to(next, when.hour > model.now)
    }
    :settle(item, when, sold) => {
      report = json.object().put("sold", sold).finish()
      reply = seller.post("/products/{item.name}/sales/{written(when.hour)}/result", report)
      at = model.find(item, when.hour) else {
        expect reply.status() == 404
        return
      }

      sale = model.booked[at]
      next.booked[at].sold = sold
      is_due = when.hour < model.now and sale.sold is none and sold <= sale.units
      expect reply.status() == model.move_to(next, is_due, 201)
      if is_due {
        expect reply.int_at("discount") == model.lowest(sale) - sale.price
      }
    }
    :remove_stock(item, units) => {
      change = json.object().put("change", -units).finish()
      next.removed.push((item, units))
      expect seller.post("/products/{item.name}/stock", change).status()
        == model.move_to(next, true)
    }
    :pass_half_a_day => if model.now < 52 {
      wait(13h)
      model.now += 13
    }
    :crash => {
      kill()
      start([])
    }
  }
}

fn compare(model: Model, seller: TestClient, item: Item) {
  shown = seller.get("/products/{item.name}")
  sales = model.open_sales(item)
  expect shown.int_at("price") == model.regular(item, model.now)
  expect shown.int_at("stock") == model.stock(item) and shown.int_at("sales.size") == sales.size
  for i, sale in sales {
    expect shown.text_at("sales.{i}.starts") == written(sale.hour)
    expect shown.int_at("sales.{i}.discount") == model.lowest(sale) - sale.price
  }
}

fn open_market() -> TestClient {
  operator = log_in("operator")
  _ = operator.put(
    "/policy",
    json.object().put("look_back_days", 1).put("deals_per_hour", deals_per_hour).finish(),
  )
  seller = add_seller(operator, "ayse")
  for item in Item.all {
    limits =
      json.object().put("deals_per_hour", item.per_hour).put("min_discount_percent", item.percent)
    _ = operator.put("/categories/{item.category}", limits.finish())
    product =
      json.object().put("sku", item.name).put("name", item.name).put("category", item.category)
    _ = seller.post("/products", product.put("price", 10).put("stock", first_stock).finish())
  }

  seller
}

// The first requests fill the date book, so that the actions after them have something to act on.
test "the server agrees with a plain model" (requests: [(Item, When, Price); 10], actions: Actions)
    with scenarios {
  with_server(() => {
    seller = open_market()
    var model = Model {}
    for (item, when, price) in requests {
      take_step(edit model, seller, :ask(item, when, price, 2))
    }

    for action in actions {
      take_step(edit model, seller, action)
      for item in Item.all { compare(model, seller, item) }
    }
  })
}
