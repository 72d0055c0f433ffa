// These break each rule in `State.rules` on purpose. The routes never do, so nothing else would
// notice if a rule were weakened.
import server/members
import ./calendar { start_of }
import ./policy { first_policy }
import ./prices { Change }
import ./samples { sale_at }

fn kite() -> Product {
  Product { name: "Kite", category: "toys", book: Book(1000, 10, Moment.epoch()) }
}

fn kite_with(sale: Sale) -> Product {
  var product = kite()
  product.book.add_sale(sale, Moment.epoch())
  product
}

// A sale under the terms that are in force in `market`.
fn new_sale(hour: Hour, quantity: Quantity = 1) -> Sale {
  sale_at(hour, 900, quantity, look_back_days: first_policy.look_back_days)
}

fn add_kite(edit state: State, seller: Str, sku: Str) {
  state.products.put((seller, sku), Private(seller, kite()))
}

// Ayşe has one product.
fn market() -> State {
  var state = State {}
  state.categories.put("toys", Category { deals_per_hour: 2 })
  state.categories.put("books", Category { deals_per_hour: 9 })
  add_kite(edit state, "ayse", "0")
  state
}

// Returns what the log would say of the first rule that this edit breaks.
fn complaint(before: State, take tx: Tx, make_edit: fn(edit State)) -> Text? {
  var after = copy before
  make_edit(edit after)
  saved_state.run_rules(before, after, edit tx)
  tx.broken_rule.map(e => "{e}")
}

// The user saves `product` as their own, in hour 0.
fn complaint_of_saving(before: State, user_id: Str, sku: Str, product: Product) -> Text? {
  saved = Private(user_id, product)
  complaint(before, tx_for(user_id), state => state.products.put((user_id, sku), saved))
}

fn tx_for(user_id: Str, hour: Hour = 0) -> Tx {
  saved_state.fake_tx(
    user_id,
    start_of(hour),
    if user_id == "operator" { operator_role } else { 0 },
  )
}

fn is_allowed(user_id: Str, make_edit: fn(edit State)) -> Bool {
  complaint(market(), tx_for(user_id), make_edit) is none
}

// It names the rule, so that a test can't pass because of another one.
fn breaks(rule: Str, user_id: Str, make_edit: fn(edit State)) -> Bool {
  complaint(market(), tx_for(user_id), make_edit)?.contains(rule) == true
}

test "only an operator changes the policy" {
  toys = Category { deals_per_hour: 1 }
  expect is_allowed("operator", state => state.categories.put("toys", toys))
  expect breaks("only an operator", "ayse", state => state.categories.put("toys", toys))
  expect is_allowed("operator", state => state.policy.look_back_days = 1)
  expect breaks("only an operator", "ayse", state => state.policy.look_back_days = 1)
}

test "a seller changes only their own products" {
  expect is_allowed("burak", state => add_kite(edit state, "burak", "1"))
  expect breaks("their own", "burak", state => add_kite(edit state, "ayse", "1"))
  expect breaks("their own", "burak", state => state.products.remove(("ayse", "0")))
  expect breaks(
    "their own",
    "burak",
    state => state.products.put(("burak", "1"), Private("ayse", kite())),
  )
}

test "no product is listed or changed at an earlier time than the last" {
  before = State { ..market(), last_saved: start_of(5) }
  hour = each(4, 5, 6)
  var (sku, book) = each(("0", kite().book), ("new", Book(1000, 10, start_of(hour))))
  book.adjust_stock(1)
  saved = Private("ayse", Product { ..kite(), book })
  found = complaint(before, tx_for("ayse", hour), state => state.products.put(("ayse", sku), saved))
  expect if hour >= 5 { found is none } else { found?.contains("order of time") == true }
}

test "only an operator alters the time of the last save, and only back to the clock's" {
  before = State { ..market(), last_saved: start_of(5) }
  (user, hour, altered) = (each("ayse", "operator"), each(3, 6), each(2, 3, 4, 6))
  found = complaint(before, tx_for(user, hour), state => state.last_saved = start_of(altered))
  expect if user == "operator" and hour == 3 and altered == 3 {
    found is none
  } else {
    found?.contains("order of time") == true
  }
}

test "an operator lists no product and books no sale" {
  expect breaks("operator lists no", "operator", state => add_kite(edit state, "operator", "0"))

  var before = market()
  add_kite(edit before, "operator", "0")
  found = complaint_of_saving(before, "operator", "0", kite_with(new_sale(5)))
  expect found?.contains("books or changes no sale") == true
}

const booked = sale_at(5, 500, quantity: 2, look_back_days: 7)

// The user's product has the sale `booked`, under an older policy, and they change it to `sale`.
fn complaint_of_changing(user_id: Str, sale: Sale) -> Text? {
  var before = market(), product = kite_with(booked)
  before.products.put((user_id, "0"), Private(user_id, product))
  product.book.change_sale(booked, sale, Moment.epoch())
  complaint_of_saving(before, user_id, "0", product)
}

test "an operator changes no sale" {
  sale = each(Sale { ..booked, price: 499 }, Sale { ..booked, quantity: 3 })
  expect complaint_of_changing("ayse", sale) is none
  expect complaint_of_changing("operator", sale)?.contains("changes no sale") == true
}

// Ayşe's product has the sale `booked`, and the user edits it in `hour`.
fn complaint_of_editing(user_id: Str, hour: Hour, make_edit: fn(edit Product)) -> Text? {
  var before = market(), product = kite_with(booked)
  before.products.put(("ayse", "0"), Private("ayse", product))
  make_edit(edit product)
  saved = Private("ayse", product)
  complaint(before, tx_for(user_id, hour), state => state.products.put(("ayse", "0"), saved))
}

fn complaint_of_pulling(user_id: Str, hour: Hour) -> Text? {
  complaint_of_editing(user_id, hour, product => product.book.pull_sale(booked, start_of(hour)))
}

test "only an operator pulls a sale" {
  hour = each(4, 5)
  expect complaint_of_pulling("operator", hour) is none
  expect complaint_of_pulling("burak", hour)?.contains("their own") == true
  expect complaint_of_pulling("ayse", 5)?.contains("only an operator pulls") == true
}

test "an operator does nothing else to a seller's product, even along with a pull" {
  (alteration, also_pulls) = (each(0..4), each(false, true))
  found = complaint_of_editing("operator", 5, product => {
    match alteration {
      0 => product.name = "Recalled"
      1 => product.book.adjust_stock(-1)
      2 => product.book.change_price(Change { from: start_of(9), price: 1 }, start_of(5))
      else => product.book.change_sale(booked, Sale { ..booked, quantity: 3 }, start_of(5))
    }

    if also_pulls { product.book.pull_sale(product.book.sales[0], start_of(5)) }
  })

  expect found?.contains("their own") == true
}

test "an operator doesn't list, remove, take over or settle a seller's product" {
  expect breaks("their own", "operator", state => add_kite(edit state, "ayse", "1"))
  expect breaks("their own", "operator", state => state.products.remove(("ayse", "0")))
  taken = Private(each("operator", "burak"), kite())
  expect breaks("their own", "operator", state => state.products.put(("ayse", "0"), taken))
  found =
    complaint_of_editing("operator", 6, product => product.book.settle(booked, 0, start_of(6)))
  expect found?.contains("their own") == true
}

test "a sale takes the terms in force if it moves or its price rises, and else keeps its own" {
  (hour, price, days) = (each(5, 6), each(499, 500, 501), each(7, 8, 30))
  found = complaint_of_changing("ayse", sale_at(hour, price, booked.quantity, look_back_days: days))
  right_days = if hour == 6 or price == 501 { 30 } else { 7 }
  expect if days == right_days { found is none } else { found?.contains("in force") == true }
}

test "a seller has at most 10,000 products" {
  expect is_allowed("ayse", state => for i in 1..10_000 { add_kite(edit state, "ayse", "{i}") })
  expect not is_allowed("ayse", state => for i in 1..10_001 { add_kite(edit state, "ayse", "{i}") })
}

test "a product can't be listed afresh, listed with a past or moved to another category" {
  (sku, product) = each(
    ("0", Product { ..kite(), book: Book(2000, 10, start_of(3)) }),
    ("0", Product { ..kite(), category: "books" }),
    ("1", kite()),
  )

  found = complaint(
    market(),
    tx_for("ayse", 3),
    state => state.products.put(("ayse", sku), Private("ayse", product)),
  )
  expect found?.contains("keeps its category and its history") == true
}

// The other tests' sellers aren't members, so to the rules they've been removed.
fn tx_for_member() -> Tx {
  var tx = tx_for("operator")
  seller = members.add_account(edit tx, "burak", members.no_password(), database).id
  saved_state.act_as(edit tx, seller)
  tx
}

test "a seller who is still a member can't lose a product" {
  var before = market()
  tx = tx_for_member()
  seller = copy tx.user_id
  add_kite(edit before, seller, "0")
  expect complaint(before, tx, state => state.products.remove((seller, "0")))
      ?.contains("with its seller")
    == true
  expect is_allowed("ayse", state => state.products.remove(("ayse", "0")))
}

test "a product's category exists" {
  expect breaks("category exists", "operator", state => state.categories.remove("toys"))
  pan = Product { ..kite(), category: "kitchen" }
  expect breaks(
    "category exists",
    "ayse",
    state => state.products.put(("ayse", "1"), Private("ayse", pan)),
  )
}

test "a sale is booked under the policy and category in force" {
  var before = market()
  before.categories.put("toys", Category { deals_per_hour: 2, min_discount_percent: 10 })
  (days, percent, sku) = (each(29, 30, 31), each(9, 10, 11), each("0", "new"))
  sale = sale_at(5, 500, look_back_days: days, min_discount_percent: percent)
  found = complaint_of_saving(before, "ayse", sku, kite_with(sale))
  expect if days == 30 and percent == 10 {
    found is none
  } else {
    found?.contains("in force") == true
  }
}

test "no sale is booked for a product that's too new" {
  var before = market()
  before.policy.min_listed_days = 2
  (hour, sku) = (each(47, 48), each("0", "new"))
  found = complaint_of_saving(before, "ayse", sku, kite_with(new_sale(hour)))
  expect if hour == 48 { found is none } else { found?.contains("too new") == true }
}

const true_result = SaleResult { price: 900, lowest_price: 1000, quantity: 5, sold: 2 }

// Ayşe's product has had a sale in hour 5, which she now settles as `true_result` says.
fn complaint_of_settling(record: fn(edit State)) -> Text? {
  sale = new_sale(5, quantity: 5)
  var before = market(), product = kite_with(sale)
  before.products.put(("ayse", "0"), Private("ayse", product))
  product.book.settle(sale, 2, start_of(6))
  complaint(before, tx_for("ayse", 6), state => {
    state.products.put(("ayse", "0"), Private("ayse", product))
    record(edit state)
  })
}

test "a seller adds only their own results" {
  (key, owner) = (each("ayse", "burak"), each("ayse", "burak"))
  found =
    complaint_of_settling(state => state.results.put((key, "0", 5), Private(owner, true_result)))
  expect if key == "ayse" and owner == "ayse" {
    found is none
  } else {
    found?.contains("their own") == true
  }
}

test "a result has its sale's hour, price, discount and quantity, and what left the stock" {
  (hour, result) = each(
    (4, true_result),
    (5, SaleResult { ..true_result, price: 800 }),
    (5, SaleResult { ..true_result, lowest_price: 1001 }),
    (5, SaleResult { ..true_result, quantity: 4 }),
    (5, SaleResult { ..true_result, sold: 3 }),
  )

  found =
    complaint_of_settling(state => state.results.put(("ayse", "0", hour), Private("ayse", result)))
  expect found?.contains("true record") == true
}

test "a sale isn't settled without a result" {
  expect complaint_of_settling(_ => {})?.contains("true record") == true
}

test "a result isn't saved without settling its sale" {
  expect breaks(
    "by settling",
    "ayse",
    state => state.results.put(("ayse", "0", 5), Private("ayse", true_result)),
  )
}

test "no sale is booked into an hour in which its product has a result" {
  var before = market()
  before.results.put(("ayse", "0", 5), Private("ayse", true_result))
  (sku, hour) = (each("0", "new"), each(5, 6))
  found = complaint_of_saving(before, "ayse", sku, kite_with(new_sale(hour)))
  expect if sku == "0" and hour == 5 {
    found?.contains("has a result") == true
  } else {
    found is none
  }
}

test "a member's result is never edited or removed" {
  var before = market()
  tx = tx_for_member()
  key: (Text, Text, Hour) = (tx.user_id, "0", 5)
  before.results.put(key, Private(tx.user_id, true_result))
  edited = Private(tx.user_id, SaleResult { ..true_result, sold: 1 })
  is_edit = each(true, false)
  found = complaint(before, tx, state => if is_edit {
    state.results.put(key, edited)
  } else {
    state.results.remove(key)
  })

  expect found?.contains("and then lasts") == true
}

// Adds a product in each of the categories, all on sale in the same hour.
fn add_deals(edit state: State, categories: [Str]) {
  for i, category in categories {
    product = Product { ..kite_with(new_sale(5)), category }
    state.products.put(("ayse", "deal{i}"), Private("ayse", product))
  }
}

test "nobody is booked into a full hour" {
  expect is_allowed("ayse", state => add_deals(edit state, ["toys", "toys", "books", "books"]))
  expect breaks("full hour", "ayse", state => add_deals(edit state, ["toys"; 3]))
  expect breaks("full hour", "ayse", state => add_deals(edit state, ["books"; 5]))
}

test "no sale takes its seller over the day's limit" {
  var before = market()
  add_deals(edit before, ["books", "books"])
  (limit, hour) = (each(1, 2, 3), each(20, 21))  // Midnight in Turkey is hour 21.
  before.policy.seller_deals_per_day = limit
  found = complaint_of_saving(before, "ayse", "0", kite_with(new_sale(hour)))
  expect if limit == 3 or hour == 21 {
    found is none
  } else {
    found?.contains("day's limit") == true
  }
}

test "a removed seller's rows are deleted, and nobody else's are" {
  var state = State {}, tx = saved_state.fake_tx("ayse", Moment.epoch())
  result = SaleResult { price: 900, lowest_price: 1000, quantity: 1, sold: 1 }
  for seller in ["ayse", "burak"] {
    for sku in 0..20 { add_kite(edit state, seller, "{sku}") }
    for hour in 0..2_500 {
      state.results.put((seller, "0", hour), Private(seller, result))
    }
  }

  var batches = 0
  while state.remove_seller_batch(edit tx, "ayse") { batches += 1 }
  expect batches == 6  // There are three of products, and three of results.
  expect state.products.count_under("ayse") == 0 and state.results.count_under("ayse") == 0
  expect state.products.count_under("burak") == 20 and state.results.count_under("burak") == 2_500
}
