// These break each rule in `State.rules` on purpose. The routes never do, so nothing else would
// notice if a rule were weakened.
import ./deal

fn kite() -> Product {
  Product { name: "Kite", category: "toys", book: Book(1000, 10, Moment.epoch()) }
}

fn add_kite(edit state: State, seller: Str, sku: Str) {
  state.products.put((seller, sku), Private(seller, kite()))
}

// Returns whether the rules let `user_id` make this edit, when Ayşe has one product.
fn is_allowed(user_id: Str, make_edit: fn(edit State)) -> Bool {
  var before = State {}
  before.categories.put("toys", Category { deals_per_hour: 2 })
  before.categories.put("books", Category { deals_per_hour: 9 })
  add_kite(edit before, "ayse", "0")
  role = if user_id == "operator" { operator_role } else { 0 }
  var after = copy before, tx = saved_state.fake_tx(user_id, Moment.epoch(), role)
  make_edit(edit after)
  saved_state.run_rules(before, after, edit tx)
  tx.broken_rule is none
}

test "only an operator changes the policy" {
  toys = Category { deals_per_hour: 1 }
  expect is_allowed("operator", state => state.categories.put("toys", toys))
  expect not is_allowed("ayse", state => state.categories.put("toys", toys))
  expect is_allowed("operator", state => state.policy.look_back_days = 1)
  expect not is_allowed("ayse", state => state.policy.look_back_days = 1)
}

test "a seller changes only their own products" {
  expect is_allowed("burak", state => add_kite(edit state, "burak", "1"))
  expect not is_allowed("burak", state => add_kite(edit state, "ayse", "1"))
  expect not is_allowed("burak", state => state.products.remove(("ayse", "0")))
  expect not is_allowed(
    "burak",
    state => state.products.put(("burak", "1"), Private("ayse", kite())),
  )
}

test "a seller adds only their own results" {
  result = SaleResult { price: 900, lowest_price: 1000, quantity: 1, sold: 1 }
  (key, owner) = (each("ayse", "burak"), each("ayse", "burak"))
  expect is_allowed("ayse", state => state.results.put((key, "0", 5), Private(owner, result)))
    == (key == "ayse" and owner == "ayse")
}

test "a seller has at most 10,000 products" {
  expect is_allowed("ayse", state => for i in 1..10_000 { add_kite(edit state, "ayse", "{i}") })
  expect not is_allowed("ayse", state => for i in 1..10_001 { add_kite(edit state, "ayse", "{i}") })
}

// Adds a product in each of the categories, all on sale in the same hour.
fn add_deals(edit state: State, categories: [Str]) {
  terms = deal.Terms { look_back_days: 1, min_discount_percent: 0 }
  for i, category in categories {
    var product = Product { ..kite(), category }
    product.book.add_sale(deal.Sale { hour: 5, price: 900, quantity: 1, terms }, Moment.epoch())
    state.products.put(("ayse", "{i}"), Private("ayse", product))
  }
}

test "nobody is booked into a full hour" {
  expect is_allowed("ayse", state => add_deals(edit state, ["toys", "toys", "books", "books"]))
  expect not is_allowed("ayse", state => add_deals(edit state, ["toys"; 3]))
  expect not is_allowed("ayse", state => add_deals(edit state, ["books"; 5]))
}

test "a removed seller's rows are deleted, and nobody else's are" {
  var state = State {}, tx = saved_state.fake_tx("ayse", Moment.epoch())
  result = SaleResult { price: 900, lowest_price: 1000, quantity: 1, sold: 1 }
  for seller in ["ayse", "burak"] {
    add_kite(edit state, seller, "0")
    state.results.put((seller, "0", 5), Private(seller, result))
  }

  state.remove_seller(edit tx, "ayse")
  expect state.products.all().keys() == [("burak", "0")]
  expect state.results.all().keys() == [("burak", "0", 5)]
}
