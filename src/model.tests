// Compares the server with a slow, plain model that's written from the spec and NOTES.md, and
// shares none of its code. The model counts minutes and hours from the hour in which the server
// starts. It judges every sale by the whole of its product's history, however old that is.
import json { Json }
import time
import server/scenarios { Reply, TestClient, anonymous, kill, move_clock, start, wait }
import ./scenes { add_seller, affects, log_in, with_field, with_server }

const first_stock = 6
const listing_minute = 5
const season = 90 * 24

type Seller = ayse | burak
type Category = toys | books

table Item   | seller: Seller | sku: Str | category: Category {
  kite       | :ayse          | "kite"   | :toys
  rival_kite | :burak         | "kite"   | :toys
  novel      | :ayse          | "novel"  | :books
  atlas      | :burak         | "atlas"  | :books
}

// Hours from the start of the season. They're often a look-back period apart, give or take one, and
// so is each from those of the season before.
table When | hour: Int {
  first    | 1
  second   | 2
  day      | 25
  day_on   | 26
  day_off  | 27
  later    | 50
}

table LookBack | days: Int {
  one_day      | 1
  two_days     | 2
  longest      | 90
}

table Wait | days: Int {
  no_wait  | 0
  a_day    | 1
  a_season | 90
}

// The hours of the day that sellers ask to be offered. Each `When` is at 13, 14 or 15.
type Hours = any_hour | only_14 | midnight_or_13

table listed(hours: Hours) -> List<Int>? {
  :any_hour       => none
  :only_14        => [14]
  :midnight_or_13 => [13, 0]
}

type Price = Int where 5 <= it <= 11
type Units = Int where 1 <= it <= 3
type PerDay = Int where 1 <= it <= 4
type Slots = Int where 0 <= it <= 3

// Few guesses would name a sale or a price that exists, so most steps pick one that does.
type Pick = Int where 0 <= it <= 11
type Target = known(Pick) | guess(Item, When)

type Action =
  | ask(Item, When, Price, Units)
  | change(Target, When?, Price?, Units?)
  | set_hours(Hours)
  | cancel(Target)
  | pull(Target)
  | plan(Item, When, Price, is_half_past: Bool)
  | reprice_now(Item, Price)
  | withdraw(Target)
  | settle(Target, Units)
  | settle_oldest(Units)
  | remove_stock(Item, Units)
  | add_stock(Item, Units)
  | set_policy(LookBack, Slots)
  | set_wait(Wait)
  | set_seller_limit(PerDay)
  | set_category(Category, Slots, needs_a_fifth_off: Bool)
  | pass_time
  | pass_season
  | set_clock_back(Item, Target, is_accepted: Bool)
  | crash

type Actions = List<Action> where it.size <= 40

data Limits { per_hour: Int, percent: Int }

// The server stops showing a price that changed nothing, but the model still counts it.
data Plan { item: Item, minute: Int, price: Int, is_shown: Bool = true }

data Booked {
  item: Item,
  hour: Int,
  price: Int,
  units: Int,
  days: Int,
  percent: Int,
  sold: Int? = none,
  is_pulled: Bool = false,
}

// A true reason to refuse a request, with the hour of the sale that's in the way.
data Fault { error: Text, sale: Int? = none }

data Model {
  // The server's clock is a few seconds past this minute, so it's kept off the half hours.
  now: Int = listing_minute,
  season_start: Int = 0,
  days: Int = 1,
  per_hour: Int = 2,
  wait_days: Int = 0,
  per_day: Int = 2_400,
  hours: Hours = :any_hour,
  limits: List<Limits> = [Limits { per_hour: 1, percent: 0 }, Limits { per_hour: 2, percent: 20 }],
  plans: List<Plan> = Item.all.map(item => Plan { item, minute: listing_minute, price: 10 }),
  booked: List<Booked> = [],
  stock: List<Int> = Item.all.map(_ => first_stock),

  // For each item, the hour before which the server needn't show its history.
  forgotten: List<Int> = Item.all.map(_ => 0),
}

fn Model.hour(self) -> Int { @now / 60 }

fn Model.regular(self, item: Item, minute: Int) -> Int? {
  @plans
    .filter(plan => plan.item == item and plan.minute <= minute)
    .max_by(plan => plan.minute)?.price
}

// Every regular price that the item has in these hours.
fn Model.regulars(self, item: Item, from: Int, until: Int) -> List<Int> {
  within = @plans.filter(plan => plan.item == item and from * 60 <= plan.minute < until * 60)
  ([from * 60] + within.map(plan => plan.minute)).filter_map(minute => @regular(item, minute))
}

fn Model.sales(self, item: Item) -> List<Booked> {
  @booked.filter(sale => sale.item == item).sorted_by(sale => sale.hour)
}

fn Model.open_sales(self, item: Item) -> List<Booked> {
  @sales(item).filter(sale => sale.sold is none)
}

fn Model.unpromised(self, item: Item) -> Int {
  @stock[Int(item)] - @open_sales(item).sum(sale => sale.units)
}

fn Model.lowest(self, sale: Booked) -> Int {
  from = sale.hour - 24 * sale.days
  earlier = @booked.filter(other => other.item == sale.item and from <= other.hour < sale.hour)
  offered = @regulars(sale.item, from, sale.hour) + earlier.map(other => other.price)
  offered.min() else panic("a sale comes after the first hour")
}

fn Model.is_real(self, sale: Booked) -> Bool {
  lowest = @lowest(sale)
  sale.price < lowest
    and (lowest - sale.price) * 100 >= sale.percent * lowest
    and @regulars(sale.item, sale.hour, sale.hour + 1).all(regular => sale.price < regular)
}

fn Model.spoiled(self, sales: [Booked]) -> List<Fault> {
  sales
    .filter(sale => not @is_real(sale))
    .map(sale => Fault { error: "disqualifies_sale", sale: sale.hour })
}

fn fault_if(is_so: Bool, error: Str, sale: Int? = none) -> List<Fault> {
  if is_so { [Fault { error, sale }] } else { [] }
}

// The server starts at noon in Turkey.
fn day_of(hour: Int) -> Int { (hour + 12) / 24 }

fn Model.faults_of(self, sale: Booked, keeps_slot: Bool = false) -> List<Fault> {
  together = @booked.filter(other => other.hour == sale.hour)
  in_category = together.count(other => other.item.category == sale.item.category)
  same_day = @booked.count(
    other => other.item.seller == sale.item.seller and day_of(other.hour) == day_of(sale.hour)
  )
  of_slot = fault_if(sale.hour * 60 - listing_minute < @wait_days * 24 * 60, "too_new")
    + fault_if(same_day >= @per_day, "seller_limit")
    + fault_if(together.size >= @per_hour, "hour_full")
    + fault_if(in_category >= @limits[Int(sale.item.category)].per_hour, "category_full")
  var at_any_price = fault_if(sale.hour <= @hour(), "too_late")
    + fault_if(together.any(other => other.item == sale.item), "already_booked", sale.hour)
    + fault_if(sale.units > @unpromised(sale.item), "not_enough_stock")
  if not keeps_slot { at_any_price += of_slot }

  // A seller isn't told to change the price if that wouldn't help.
  if not at_any_price.is_empty() { return at_any_price }
  with_sale = Model { ..self, booked: @booked + [sale] }
  fault_if(not @is_real(sale), "price_too_high") + with_sale.spoiled(@sales(sale.item))
}

fn Model.without(self, was: Booked) -> Model {
  Model { ..self, booked: @booked.filter(sale => sale != was) }
}

// What `was` becomes, if its seller asks for `asked`, which has the terms in force.
fn changed(was: Booked, asked: Booked) -> Booked {
  if asked.hour != was.hour or asked.price > was.price { return asked }
  Booked { ..was, price: asked.price, units: asked.units }
}

fn Model.is_too_late(self, was: Booked, asked: Booked) -> Bool {
  is_fixed = asked.hour != was.hour or asked.price != was.price or asked.units < was.units
  was.is_pulled or was.hour < @hour() or (was.hour == @hour() and is_fixed)
}

fn Model.faults_of_change(self, was: Booked, asked: Booked) -> List<Fault> {
  if @is_too_late(was, asked) { return fault_if(true, "too_late") }
  rest = @without(was)
  if was.hour == @hour() {
    return fault_if(asked.units > rest.unpromised(was.item), "not_enough_stock")
  }

  rest.faults_of(changed(was, asked), keeps_slot: asked.hour == was.hour)
}

// The hour before which a change would make the item forget its history.
fn Model.forgets_before(self, item: Item) -> Int {
  oldest = min(@hour(), @open_sales(item).first()?.hour else @hour())
  max(@forgotten[Int(item)], oldest - season)
}

// A change to the item starts by forgetting its old history, and the prices that have begun and
// were what it already cost.
fn Model.tidied(self, item: Item) -> Model {
  var next = copy self
  next.forgotten[Int(item)] = @forgets_before(item)
  for edit plan in next.plans {
    if plan.item == item and plan.minute <= @now and @regular(item, plan.minute - 1) == plan.price {
      plan.is_shown = false
    }
  }

  next
}

// The regular prices that the item hasn't forgotten.
fn Model.shown_plans(self, item: Item) -> List<Plan> {
  all = @plans.filter(plan => plan.item == item and plan.is_shown)
  all
    .filter(plan => not all.any(next => plan.minute < next.minute < @forgotten[Int(item)] * 60))
    .sorted_by(plan => plan.minute)
}

fn Model.find(self, item: Item, hour: Int) -> Int? {
  @booked.find_where(sale => sale.item == item and sale.hour == hour)
}

fn Model.sale_target(self, target: Target) -> (Item, Int) {
  match target {
    :guess(item, when) => (item, @season_start + when.hour)
    :known(pick) => {
      sale = @booked.get(pick % max(@booked.size, 1)) else return (:kite, 1)
      (sale.item, sale.hour)
    }
  }
}

// Only a planned price has a time that the model knows exactly.
fn Model.price_target(self, target: Target) -> (Item, Int) {
  match target {
    :guess(item, when) => (item, (@season_start + when.hour) * 60)
    :known(pick) => {
      planned = @plans.filter(plan => plan.minute % 30 == 0)
      plan = planned.get(pick % max(planned.size, 1)) else return (:kite, 60)
      (plan.item, plan.minute)
    }
  }
}

fn minute_text(minute: Int) -> Text {
  first = time.parse("2027-03-01T12:00:00+03:00") else panic("it's a time")
  time.Timestamp.of(first + 1m * minute).format_with_offset(180)
}

fn written(hour: Int) -> Text { minute_text(hour * 60) }

data Clients { operator: TestClient, sellers: List<TestClient> }

fn Clients.new() -> Clients {
  Clients { operator: log_in("operator"), sellers: Seller.all.map(seller => log_in(seller.name)) }
}

fn Clients.of(self, item: Item) -> TestClient { @sellers[Int(item.seller)] }

fn Clients.pull(self, item: Item, hour: Int) -> Reply {
  @operator.post("/sellers/{item.seller.name}/products/{item.sku}/sales/{written(hour)}/pull", "")
}

// Returns whether the request was accepted, which it has to be unless it has a fault.
fn check_outcome(reply: Reply, faults: [Fault], success: Int = 200) -> Bool {
  expect reply.status() == if faults.is_empty() { success } else { 409 }
  if faults.is_empty() { return true }
  given = (reply.text_at("error"), json.parse(reply.body).at("conflicting_sale").opt_text())
  expect faults.map(fault => (copy fault.error, fault.sale.map(written))).has(given)
  false
}

// `rest` is the model without any sale that's being replaced.
fn check_offers(rest: Model, sale: Booked, refused: Reply, works: fn(Booked) -> Bool) {
  reply = json.parse(refused.body)
  prices = List<Int>.filled_by(12, i => i + 1)
  highest = prices.last_where(price => works(Booked { ..sale, price }))
  expect reply.at("highest_price").opt_int() == highest

  // Nothing is planned after the season's first days, and every product is old enough a day before
  // this. So if no hour up to it works, none does.
  last = max(rest.season_start + 53 + 24 * sale.days, 24 * rest.wait_days + 2) + 24
  hours = List<Int>.filled_by(last - sale.hour, i => sale.hour + i)
  wanted = listed(rest.hours)
  first = hours.first_where(
    hour => wanted?.has((hour + 12) % 24) != false and works(Booked { ..sale, hour })
  )
  expect reply.at("first_date").opt_text() == first.map(written)

  lacks_stock = refused.text_at("error") == "not_enough_stock"
  expect reply.at("available").opt_int()
    == if lacks_stock { rest.unpromised(sale.item) } else { none }
}

// `others` are the product's unsettled sales, apart from the one that the request was for.
fn check_affects(before: Model, after: Model, others: [Booked], accepted: Reply) {
  discounts = others.map(
    sale => (written(sale.hour), before.lowest(sale) - sale.price, after.lowest(sale) - sale.price)
  )
  expect affects(accepted) == discounts.filter(each => each.1 != each.2)
}

// Sends a dry run and then the real request, which have to agree, and returns the real one's reply.
fn Clients.try_and_post(self, item: Item, path: Str, body: Str) -> Reply {
  (seller, product) = (@of(item), "/products/{item.sku}")
  before = seller.get(product).body
  tried = seller.post("{product}/{path}", with_field(body, "dry_run", "true"))
  expect seller.get(product).body == before

  real = seller.post("{product}/{path}", body)
  if real.status() < 300 {
    expect tried.status() == 200 and tried.body == with_field(real.body, "dry_run", "true")
  } else {
    expect tried.status() == real.status() and tried.body == real.body
  }

  real
}

fn Model.with_hours(self, body: Str) -> Text {
  with_field(body, "hours", json.encode(listed(@hours) else return body))
}

// Becomes `next`, unless that has a fault.
fn Model.move_to(edit self, take next: Model, reply: Reply, faults: [Fault], success: Int = 200) {
  if check_outcome(reply, faults, success) { self = next }
}

fn Model.ask(edit self, clients: Clients, item: Item, when: When, price: Int, units: Int) {
  hour = @season_start + when.hour
  percent = @limits[Int(item.category)].percent
  sale = Booked { item, hour, price, units, days: @days, percent }
  wanted = json.object().put("starts", written(hour)).put("price", price).put("quantity", units)
  reply = clients.try_and_post(item, "sales", @with_hours(wanted.finish()))
  before = copy self
  @move_to(Model { ..@tidied(item), booked: @booked + [sale] }, reply, @faults_of(sale), 201)
  if reply.status() == 409 {
    check_offers(self, sale, reply, other => @faults_of(other).is_empty())
  } else {
    check_sale(self, sale, reply, "")
    check_affects(before, self, before.open_sales(item), reply)
  }

  compare_day(self, clients, hour)
}

data ChangeBody is Json { starts: Text?, price: Int?, quantity: Int? }

fn Model.change(
  edit self,
  clients: Clients,
  target: Target,
  when: When?,
  price: Int?,
  units: Int?,
) {
  (item, hour) = @sale_target(target)
  new_hour = when.map(it => @season_start + it.hour)
  if (new_hour, price, units) == (none, none, none) { return }  // changes.tests has its 400.
  body = json.encode(ChangeBody { starts: new_hour.map(written), price, quantity: units })
  reply = clients.try_and_post(item, "sales/{written(hour)}/change", @with_hours(body))
  if @find(item, hour) is none or hour < @forgets_before(item) {
    expect reply.status() == 404
    return
  }

  before = copy self
  was = before.booked[@find(item, hour) else panic("it was found")]
  asked = Booked {
    item,
    hour: new_hour else hour,
    price: price else was.price,
    units: units else was.units,
    days: @days,
    percent: @limits[Int(item.category)].percent,
  }

  (sale, rest) = (changed(was, asked), before.without(was))
  @move_to(
    Model { ..@tidied(item), booked: rest.booked + [sale] },
    reply,
    @faults_of_change(was, asked),
  )
  if reply.status() == 200 {
    check_sale(self, sale, reply, "")
    check_affects(before, self, rest.open_sales(item), reply)
  } else if @is_too_late(was, asked) {
    expect ["highest_price", "first_date", "available"].all(offer => not reply.contains(offer))
  } else {
    check_offers(rest, asked, reply, other => @faults_of_change(was, other).is_empty())
  }

  compare_day(self, clients, hour)
}

fn Model.cancel(edit self, clients: Clients, item: Item, hour: Int) {
  reply = clients.of(item).delete("/products/{item.sku}/sales/{written(hour)}")
  if @find(item, hour) is some(at) and hour >= @forgets_before(item) {
    var next = @tidied(item)
    _ = next.booked.remove(at)
    @move_to(next, reply, fault_if(hour <= @hour(), "too_late"))
    compare_day(self, clients, hour)
  } else {
    expect reply.status() == 404
  }
}

fn Model.pull(edit self, clients: Clients, item: Item, hour: Int) {
  reply = clients.pull(item, hour)
  if @find(item, hour) is some(at) and hour >= @forgotten[Int(item)] {
    if check_outcome(reply, fault_if(hour < @hour(), "too_late")) {
      @booked[at].is_pulled = true
      check_sale(self, @booked[at], reply, "")
      if hour > @hour() { _ = @booked.remove(at) }
    }

    compare_day(self, clients, hour)
  } else {
    expect reply.status() == 404
  }
}

fn Model.settle(edit self, clients: Clients, item: Item, hour: Int, sold: Int) {
  report = json.object().put("sold", sold).finish()
  reply = clients.of(item).post("/products/{item.sku}/sales/{written(hour)}/result", report)
  if @find(item, hour) is some(at) and hour >= @forgotten[Int(item)] {
    sale = @booked[at]
    faults = fault_if(hour >= @hour(), "not_over")
      + fault_if(sale.sold is not none, "already_settled")
      + fault_if(sold > sale.units, "oversold")
    if check_outcome(reply, faults, 201) {
      expect reply.int_at("discount") == @lowest(sale) - sale.price
      @booked[at].sold = sold
      @stock[Int(item)] -= sold
    }
  } else {
    expect reply.status() == 404
  }
}

// Sets the item's price from `minute`, or with none, withdraws the one that was planned for then.
fn Model.replan(edit self, item: Item, minute: Int, price: Int?, reply: Reply) {
  var next = @tidied(item)
  next.plans.retain(plan => plan.item != item or plan.minute != minute)
  if price is some(new) { next.plans.push(Plan { item, minute, price: new }) }
  faults = if minute < @now { fault_if(true, "too_late") } else { next.spoiled(@sales(item)) }
  if faults.is_empty() and price is not none { check_affects(self, next, @open_sales(item), reply) }
  @move_to(next, reply, faults)
}

fn Model.adjust_stock(edit self, clients: Clients, item: Item, change: Int) {
  body = json.object().put("change", change).finish()
  reply = clients.of(item).post("/products/{item.sku}/stock", body)
  var next = @tidied(item)
  next.stock[Int(item)] += change
  @move_to(next, reply, fault_if(next.unpromised(item) < 0, "not_enough_stock"))
}

fn Model.wait_until(edit self, minute: Int) {
  wait(1m * (minute - @now))
  @now = minute
}

fn Model.pass_season(edit self, edit clients: Clients) {
  @season_start += season
  move_clock(1m * (@season_start * 60 + 5 - @now))
  @now = @season_start * 60 + 5
  clients = Clients()
}

// Saves `item`, and then has the clock two hours behind for a while. Nothing changes meanwhile,
// unless the operator accepts it.
fn Model.set_clock_back(
  edit self,
  clients: Clients,
  item: Item,
  target: Target,
  is_accepted: Bool,
) {
  @adjust_stock(clients, item, 1)
  move_clock(-2h)
  @now -= 120
  (other, hour) = @sale_target(target)
  (seller, path) = (clients.of(other), "/products/{other.sku}")
  for refused in [
    seller.delete("{path}/sales/{written(hour)}"),
    seller.post("{path}/sales/{written(hour)}/change", `{"quantity":1}`),
    seller.post("{path}/prices", `{"price":11}`),
    seller.post("{path}/stock", `{"change":1}`),
    clients.pull(other, hour),
  ] {
    expect refused.status() == 503 and refused.text_at("error") == "clock_behind"
  }

  if is_accepted {
    expect clients.operator.post("/clock", "").status() == 204
    @adjust_stock(clients, other, 1)
  }

  move_clock(2h)
  @now += 120
}

fn send_policy(model: Model, operator: TestClient) {
  policy = json.object().put("look_back_days", model.days).put("deals_per_hour", model.per_hour)
  expect operator.put("/policy", policy.finish()).status() == 200
  for category in Category.all {
    Limits { per_hour, percent } = model.limits[Int(category)]
    limits = json.object().put("deals_per_hour", per_hour).put("min_discount_percent", percent)
    expect operator.put("/categories/{category.name}", limits.finish()).status() == 200
  }
}

// Every other change of policy leaves this setting out, and so has to keep it.
fn send_setting(model: Model, operator: TestClient, setting: Str, value: Int) {
  policy = json.object().put("look_back_days", model.days).put("deals_per_hour", model.per_hour)
  expect operator.put("/policy", policy.put(setting, value).finish()).status() == 200
}

fn take_step(edit model: Model, edit clients: Clients, action: Action) {
  match action {
    :ask(item, when, price, units) => model.ask(clients, item, when, price, units)
    :change(target, when, price, units) => model.change(clients, target, when, price, units)
    :set_hours(hours) => model.hours = hours
    :cancel(target) => {
      (item, hour) = model.sale_target(target)
      model.cancel(clients, item, hour)
    }
    :pull(target) => {
      (item, hour) = model.sale_target(target)
      model.pull(clients, item, hour)
    }
    :plan(item, when, price, is_half_past) => {
      minute = (model.season_start + when.hour) * 60 + if is_half_past { 30 } else { 0 }
      change = json.object().put("from", minute_text(minute)).put("price", price).finish()
      model.replan(item, minute, price, clients.try_and_post(item, "prices", change))
    }
    :reprice_now(item, price) => {
      model.wait_until(model.now + if model.now % 30 < 25 { 1 } else { 10 })
      change = json.object().put("price", price).finish()
      model.replan(
        item,
        model.now,
        price,
        clients.of(item).post("/products/{item.sku}/prices", change),
      )
    }
    :withdraw(target) => {
      (item, minute) = model.price_target(target)
      reply = clients.of(item).delete("/products/{item.sku}/prices/{minute_text(minute)}")
      if model.tidied(item).shown_plans(item).any(plan => plan.minute == minute) {
        model.replan(item, minute, none, reply)
      } else {
        expect reply.status() == 404
      }
    }
    :settle(target, sold) => {
      (item, hour) = model.sale_target(target)
      model.settle(clients, item, hour, sold)
    }
    :settle_oldest(sold) => for item in Item.all {
      if model.open_sales(item).first() is some(sale) {
        model.settle(clients, item, sale.hour, min(sold, sale.units))
      }
    }
    :remove_stock(item, units) => model.adjust_stock(clients, item, -units)
    :add_stock(item, units) => model.adjust_stock(clients, item, units)
    :set_policy(look_back, per_hour) => {
      model.days = look_back.days
      model.per_hour = per_hour
      send_policy(model, clients.operator)
    }
    :set_wait(least) => {
      model.wait_days = least.days
      send_setting(model, clients.operator, "min_listed_days", least.days)
    }
    :set_seller_limit(per_day) => {
      model.per_day = per_day
      send_setting(model, clients.operator, "seller_deals_per_day", per_day)
    }
    :set_category(category, per_hour, needs_a_fifth_off) => {
      model.limits[Int(category)] = Limits {
        per_hour,
        percent: if needs_a_fifth_off { 20 } else { 0 },
      }

      send_policy(model, clients.operator)
    }

    // It goes on to the next hour in which a sale may begin or have just ended.
    :pass_time => {
      stops = When.all.flat_map(when => [when.hour, when.hour + 1])
      match stops.first_where(hour => model.season_start + hour > model.hour()) {
        some(hour) => model.wait_until((model.season_start + hour) * 60 + 5)
        none => model.pass_season(edit clients)
      }
    }
    :pass_season => model.pass_season(edit clients)
    :set_clock_back(item, target, is_accepted) =>
      model.set_clock_back(clients, item, target, is_accepted)
    :crash => {
      kill()
      start([])
    }
  }
}

// `path` is where the reply has the sale, as in "sales.0", or is empty if that is the whole reply.
fn check_sale(model: Model, sale: Booked, shown: Reply, path: Str) {
  view = json.parse(if path.is_empty() { copy shown.body } else { shown.json_at(path) })
  lowest = model.lowest(sale)
  expect view.at("starts").text() == written(sale.hour)
    and view.at("ends").text() == written(sale.hour + 1)
  expect view.at("price").int() == sale.price and view.at("quantity").int() == sale.units
  expect view.at("lowest_price").int() == lowest
    and view.at("discount").int() == lowest - sale.price
  expect view.at("discount_percent").int() == (lowest - sale.price) * 100 / lowest
  expect view.at("pulled").opt_bool() == if sale.is_pulled { true } else { none }
}

fn compare_product(model: Model, clients: Clients, item: Item) {
  shown = clients.of(item).get("/products/{item.sku}")
  stock = model.stock[Int(item)]
  expect shown.int_at("price") == model.regular(item, model.now)
  expect shown.int_at("stock") == stock
    and shown.int_at("promised") == stock - model.unpromised(item)

  plans = model.shown_plans(item)
  expect shown.int_at("prices.size") == plans.size
  for i, plan in plans {
    expect shown.int_at("prices.{i}.price") == plan.price
    expect shown.text_at("prices.{i}.from").starts_with(minute_text(plan.minute).first_bytes(16))
  }

  sales = model.open_sales(item)
  expect shown.int_at("sales.size") == sales.size
  for i, sale in sales { check_sale(model, sale, shown, "sales.{i}") }
}

// The reply has to list the unsettled sales among `booked`, and no others.
fn check_deals(model: Model, shown: Reply, booked: [Booked]) {
  sales = booked.filter(sale => sale.sold is none)
  expect shown.int_at("deals.size") == sales.size
  listed = List<Text>.filled_by(sales.size, i => {
    ["seller", "sku", "category", "starts"]
      .map(field => shown.text_at("deals.{i}.{field}"))
      .join(" ")
  })

  for sale in sales {
    item = sale.item
    at = listed.find("{item.seller.name} {item.sku} {item.category.name} {written(sale.hour)}")
    check_sale(model, sale, shown, "deals.{at else panic("a deal is missing")}")
  }
}

// Compares the bookings and the free slots of the day in Turkey that has `hour`.
fn compare_day(model: Model, clients: Clients, hour: Int) {
  midnight = hour - (hour + 12) % 24
  date = written(midnight).first_bytes(10)
  booked = model.booked.filter(sale => midnight <= sale.hour < midnight + 24)
  check_deals(model, clients.operator.get("/bookings/{date}"), booked)

  slots = json.parse(clients.sellers[0].get("/slots/{date}").body)
  for i in 0..24 {
    shown = slots.at("hours").item(i)
    taken =
      model.booked.filter(sale => sale.hour == midnight + i and sale.hour >= model.hour() - season)
    free = max(model.per_hour - taken.size, 0)
    expect shown.at("starts").text() == written(midnight + i) and shown.at("free").int() == free
    for category in Category.all {
      left =
        model.limits[Int(category)].per_hour - taken.count(sale => sale.item.category == category)
      expect shown.at("free_by_category").at(category.name).int() == max(min(left, free), 0)
    }
  }
}

// The model works out each discount afresh, so this also shows that none has moved since its sale.
fn compare_results(model: Model, clients: Clients, item: Item) {
  shown = clients.of(item).get("/products/{item.sku}/results")
  settled = model.sales(item).filter(sale => sale.sold is not none).reversed()
  expect shown.int_at("items.size") == settled.size
  for i, sale in settled {
    lowest = model.lowest(sale)
    record = json.object()
      .put("starts", written(sale.hour))
      .put("price", sale.price)
      .put("lowest_price", lowest)
      .put("discount", lowest - sale.price)
      .put("quantity", sale.units)
      .put("sold", sale.sold else 0)
    expect shown.json_at("items.{i}") == record.finish()
  }
}

fn open_market(model: Model) -> Clients {
  operator = log_in("operator")
  send_policy(model, operator)
  clients = Clients {
    sellers: Seller.all.map(seller => add_seller(operator, seller.name)),
    operator,
  }

  wait(1m * model.now)
  for item in Item.all {
    product =
      json.object().put("sku", item.sku).put("name", item.name).put("category", item.category.name)
    listing = product.put("price", 10).put("stock", first_stock).finish()
    expect clients.of(item).post("/products", listing).status() == 201
  }

  clients
}

// `opening` fills the date book, so that the actions after it have something to act on.
fn play(look_back: LookBack, opening: [(Item, When, Price)], actions: [Action]) {
  with_server(() => {
    var model = Model { days: look_back.days }
    var clients = open_market(model)
    for (item, when, price) in opening { model.ask(clients, item, when, price, 2) }
    for action in actions {
      take_step(edit model, edit clients, action)
      for item in Item.all { compare_product(model, clients, item) }
      running = model.booked.filter(sale => sale.hour == model.hour() and not sale.is_pulled)
      check_deals(model, anonymous().get("/deals"), running)
    }

    for item in Item.all { compare_results(model, clients, item) }
    var hours = model.booked.sorted_by(sale => sale.hour).map(sale => sale.hour)
    hours.dedup_by(day_of)
    for hour in hours { compare_day(model, clients, hour) }
  })
}

test "the server agrees with a plain model" (
  look_back: LookBack,
  opening: [(Item, When, Price); 10],
  actions: Actions,
) with scenarios {
  set_time_limit(3m)
  play(look_back, opening, actions)
}

// Generated runs seldom get this far.
test "the server agrees with the model as a sale passes out of the longest look-back period"
    with scenarios {
  set_time_limit(3m)
  play(
    :longest,
    [(:kite, :first, 7), (:novel, :second, 8)],
    [
      :plan(:kite, :day, 11, true),
      :pass_time,
      :pass_time,
      :settle(:known(0), 1),
      :pass_season,
      :add_stock(:kite, 1),
      :ask(:kite, :first, 7, 1),
      :ask(:kite, :second, 9, 1),
      :cancel(:guess(:kite, :second)),
      :pass_time,
      :settle(:known(0), 1),
      :add_stock(:kite, 1),
      :cancel(:known(0)),
      :pass_time,
      :add_stock(:kite, 1),
      :settle(:known(0), 1),
      :ask(:kite, :day_on, 10, 1),
      :ask(:kite, :day, 9, 1),
      :pass_season,
      :plan(:novel, :day, 9, false),
      :settle_oldest(2),
      :add_stock(:kite, 1),
      :add_stock(:novel, 1),
      :withdraw(:known(0)),
    ],
  )
}

// A planned repeat has to stay until it begins, since it ends a lower price that's put before it.
test "the server agrees with the model about prices that change nothing" with scenarios {
  set_time_limit(3m)
  play(
    :one_day,
    [],
    [
      :plan(:kite, :first, 10, false),
      :plan(:kite, :day, 10, false),
      :reprice_now(:kite, 10),
      :reprice_now(:kite, 10),
      :plan(:kite, :second, 7, false),
      :ask(:kite, :day_on, 9, 1),
      :pass_time,
      :withdraw(:guess(:kite, :first)),
      :pass_time,
      :reprice_now(:kite, 7),
      :ask(:kite, :later, 9, 1),
      :pass_season,
      :reprice_now(:kite, 10),
      :settle_oldest(1),
      :pass_season,
      :add_stock(:kite, 1),
    ],
  )
}

// Generated runs seldom ask for much after both are set.
test "the server agrees with the model under a least time on the list and a seller's limit" (
  least: Wait,
  per_day: PerDay,
  requests: [(Item, When, Price); 12],
) with scenarios {
  set_time_limit(3m)
  asks = requests.map(((item, when, price)) => Action.ask(item, when, price, 1))
  settings: List<Action> = [:set_wait(least), :set_seller_limit(per_day)]
  play(:one_day, [], settings + asks)
}

type Setting =
  | policy(LookBack, Slots)
  | wait(Wait)
  | seller_limit(PerDay)
  | category(Category, Slots, Bool)
  | hours(Hours)
  | pass_time

fn Setting.action(self) -> Action {
  match self {
    :policy(look_back, slots) => :set_policy(look_back, slots)
    :wait(least) => :set_wait(least)
    :seller_limit(per_day) => :set_seller_limit(per_day)
    :category(category, slots, needs_a_fifth_off) =>
      :set_category(category, slots, needs_a_fifth_off)
    :hours(hours) => :set_hours(hours)
    :pass_time => :pass_time
  }
}

// Generated runs seldom change a sale after the terms and limits that it was booked under have
// gone.
test "the server agrees with the model as sales are changed under a changing policy" (
  rounds: [(Setting, [(Pick, When?, Price?, Units?); 3]); 6],
) with scenarios {
  set_time_limit(3m)
  var actions = List<Action>()
  for (setting, changes) in rounds {
    actions.push(setting.action())
    for (pick, when, price, units) in changes {
      actions.push(:change(:known(pick), when, price, units))
    }
  }

  play(
    :one_day,
    [
      (:kite, :first, 9),
      (:kite, :day, 7),
      (:kite, :later, 9),
      (:novel, :day_on, 8),
      (:atlas, :day, 8),
      (:rival_kite, :second, 9),
    ],
    actions,
  )
}

// Generated runs seldom pull a sale while it runs.
test "the server agrees with the model after running sales are pulled" (
  first: [Action; 6],
  second: [Action; 6],
) with scenarios {
  set_time_limit(3m)
  var actions: List<Action> = [:reprice_now(:kite, 10), :pass_time, :pull(:guess(:kite, :first))]
  actions.extend(first)
  actions.extend([:pass_time, :pull(:guess(:atlas, :second))])
  actions.extend(second)
  actions.extend([:pass_time, :settle_oldest(1)])
  play(
    :one_day,
    [(:kite, :first, 9), (:novel, :first, 8), (:atlas, :second, 8), (:kite, :day, 7)],
    actions,
  )
}
