// The stored data, and the rules that every change to it has to keep.
part proofs/state

import server/private_rows { Private }
import server/saved_state { Tx }
import server/store
import ./book { Book, Stock }
import ./calendar { Hour, midnight_of }
import ./deal { Quantity, Sale }
import ./history
import ./policy { Category, Policy, first_policy }
import ./prices { Kurus }

// The role of those who run the marketplace. Every other member is a seller.
pub const operator_role = 1

pub type Sku = Text
  where 1 <= it.size <= 64 and it.bytes.all(c => c is 'a'..='z' | 'A'..='Z' | '0'..='9' | '-' | '_')

pub type ProductName = Text where 1 <= it.char_count() <= 200

pub data Product { name: ProductName, category: Text, book: Book }

// The lasting record of a settled sale.
pub data SaleResult { price: Kurus, lowest_price: Kurus, quantity: Quantity, sold: Stock }

// Only claims can call this, so it shows nobody anything.
pub spec fn product_in(stored: Private<Product>) -> Product? {
  stored.read(private_rows.read_as(stored.owner))
}

pub spec fn is_featured(stored: Private<Product>, hour: Int) -> Bool {
  product_in(stored) is some(product) and product.book.has_sale_in(hour)
}

pub spec fn is_featured_in(stored: Private<Product>, category: Str, hour: Hour) -> Bool {
  product_in(stored) is some(product) and product.category == category and is_featured(stored, hour)
}

// The date book. It's an index of the products' own sales, so the two can't disagree.
pub data Slots { hour: store.Index<Hour>, category_hour: store.Index<(Text, Hour)> }

Slots is store.Indexes<(Text, Text), Private<Product>> {
  fn add_keys(edit self, _key: (Text, Text), stored: Private<Product>) {
    claim every hour: Hour {
      @hour.has(hour) == ((old @hour).has(hour) or is_featured(stored, hour))
    }

    claim every key: (Text, Hour) {
      @category_hour.has(key)
        == ((old @category_hour).has(key) or is_featured_in(stored, key.0, key.1))
    }

    product = stored.read_for_index(@hour)
    prove product_in(stored) == product
    for done, sale in product.book.sales {
      invariant every hour: Hour {
        @hour.has(hour)
          == ((old @hour).has(hour) or any each in product.book.sales[..done] { each.hour == hour })
      }

      invariant every key: (Text, Hour) {
        @category_hour.has(key)
          == ((old @category_hour).has(key)
            or (key.0 == product.category
              and any each in product.book.sales[..done] { each.hour == key.1 }))
      }

      @hour.add(sale.hour)
      @category_hour.add((product.category, sale.hour))
    }
  }
}

const max_products = 10_000

pub type State {
  pub policy: Policy = first_policy,
  pub categories: store.Table<Text, Category> = store.Table(),

  // The key is the seller's id and the SKU.
  pub products: store.Table<(Text, Text), Private<Product>, store.InMemory, Slots> = store.Table(),

  // The key is the product's, and the sale's hour.
  pub results: store.Table<(Text, Text, Hour), Private<SaleResult>> = store.Table(),

  // When a product was last listed or changed, or an earlier time that the operator has since
  // accepted as right.
  pub last_saved: Moment = Moment.epoch(),
}

pub State is store.Tables

pub const database = saved_state.Database<State>.new()

pub fn State.category(self, name: Str) -> Category {
  @categories.get(name) else panic("a product's category is never removed")
}

// Whether the product has had a sale settled in `hour`, even one that it has since forgotten.
pub fn State.has_result(self, seller: Str, sku: Str, hour: Hour) -> Bool {
  @results.has((seller, sku, hour))
}

// What an hour's deals are, going by every product's own sales and not by the index.
pub spec fn State.featured(self, hour: Hour) -> Int {
  @products.contents().filter((_, stored) => is_featured(stored, hour)).size()
}

pub spec fn State.featured_in(self, category: Str, hour: Hour) -> Int {
  @products.contents().filter((_, stored) => is_featured_in(stored, category, hour)).size()
}

pub spec fn State.featured_by(self, seller: Str, hour: Int) -> Int {
  @products.contents().filter((key, stored) => key.0 == seller and is_featured(stored, hour)).size()
}

// The seller's sales on the day that begins at `midnight`. A product has at most one in each hour.
pub spec fn State.featured_on(self, seller: Str, midnight: Int) -> Int {
  range_list(0, 24).sum(i => @featured_by(seller, midnight + i))
}

pub fn State.deals_in(self, hour: Hour) -> Int {
  claim result == min(@featured(hour), 1 << 50)

  @products.count_by(it => it.hour, hour)
}

pub fn State.category_deals_in(self, category: Str, hour: Hour) -> Int {
  claim result == min(@featured_in(category, hour), 1 << 50)

  @products.count_by(it => it.category_hour, (category, hour))
}

// An hour has at most 100 deals to look through.
fn State.seller_deals_in(self, seller: Str, hour: Hour) -> Int {
  claim result == @featured_by(seller, hour)

  keys = @products.all_with_key(it => it.hour, hour).keys()
  spec own = keys.filter(key => key.0 == seller)
  spec wanted =
    @products.contents().filter((key, stored) => key.0 == seller and is_featured(stored, hour))
  prove keys.all_distinct(key => key)
  prove own.all_distinct(key => key)
  prove wanted.keys().all_distinct(key => key)
  prove every key in own { wanted.keys().has(key) }
  prove every key in wanted.keys() { own.has(key) }
  prove is_permutation(own, wanted.keys())
  prove own.size == wanted.keys().size
  keys.count(key => key.0 == seller)
}

pub fn State.seller_deals_on(self, seller: Str, midnight: Int) -> Int {
  claim result == @featured_on(seller, midnight)

  var total = 0
  for i in 0..24 {
    invariant total == range_list(0, i).sum(j => @featured_by(seller, midnight + j))

    total += @seller_deals_in(seller, midnight + i)
  }

  total
}

pub spec fn State.has_room(self, category: Str, hour: Hour) -> Bool {
  @featured(hour) < @policy.deals_per_hour
    and @categories.row(category) is some(limits)
    and @featured_in(category, hour) < limits.deals_per_hour
}

// Whether each of `product`'s sales is one that's saved under `key` already, or has a free slot.
pub spec fn State.has_room_for(self, key: (Text, Text), product: Product) -> Bool {
  every sale in product.book.sales {
    @has_room(product.category, sale.hour)
      or (@products.row(key) is some(stored)
        and is_featured_in(stored, product.category, sale.hour))
  }
}

// An hour that has gained a deal is within the marketplace's limit, and so is each category that
// has.
pub spec fn State.overbooks_nothing(self, before: State) -> Bool {
  every hour: Hour {
    @featured(hour) <= max(before.featured(hour), @policy.deals_per_hour) and every category: Text {
      @featured_in(category, hour)
        <= max(before.featured_in(category, hour), @categories.row(category)?.deals_per_hour else 0)
    }
  }
}

// Other writes wait for a batch. Each of a product's 500 sales is two more rows, in the date book.
const products_per_batch = 8
const results_per_batch = 1_000

// Deletes a batch of a removed seller's rows, and returns whether there may be more. Their products
// go first, which frees their slots. The library calls it as that seller.
pub fn State.remove_seller_batch(edit self, edit tx: Tx, _seller: Str) -> Bool {
  require tx.members.get(tx.user_id) is none

  // A new table won't compile until it's listed here.
  State { policy: _, categories: _, products: _, results: _, last_saved: _ } = self
  if not @products.remove_range(:under(tx.user_id), products_per_batch).is_empty() { return true }
  not @results.remove_range(:under(tx.user_id), results_per_batch).is_empty()
}

// An hour may be over a limit that was lowered after it was booked, but then it can't gain a deal.
fn State.is_overbooked(self, before: State, category: Str, hour: Hour) -> Bool {
  claim if @overbooks_nothing(before) { not result }

  @deals_in(hour) > max(@policy.deals_per_hour, before.deals_in(hour))
    or @category_deals_in(category, hour)
      > max(@category(category).deals_per_hour, before.category_deals_in(category, hour))
}

// Whether this is a true record of `sale`, which the change from `before` to `after` settles: it
// has the discount that was advertised, and what was sold has left the stock.
pub spec fn SaleResult.is_true_of(self, sale: Sale, before: Book, after: Book) -> Bool {
  @price == sale.price
    and deal.is_lowest_recent(before.prices, before.sales, sale, @lowest_price)
    and @sold <= @quantity == sale.quantity
    and after.stock <= before.stock - @sold
}

fn SaleResult.records(self, sale: Sale, before: Book, after: Book) -> Bool {
  claim result == @is_true_of(sale, before, after)

  @price == sale.price
    and deal.lowest_recent(before.prices, before.sales, sale) == @lowest_price
    and @sold <= @quantity == sale.quantity
    and after.stock <= before.stock - @sold
}

// The rules read every seller's rows. The claim in main.stet keeps anything else from calling this.
fn opened<T>(stored: Private<T>) -> read T {
  stored.read(private_rows.read_as(stored.owner)) else panic("it's read as its owner")
}

// The sale that the product had in this hour before the change.
fn booked_at(old_row: Private<Product>?, hour: Hour) -> Sale? {
  opened(try old_row).book.sale_at(hour)
}

fn was_booked(old_row: Private<Product>?, sale: Sale) -> Bool {
  booked_at(old_row, sale.hour) is not none
}

// Whether the change only drops coming sales, or marks sales as pulled. `history.is_kept` says when
// one may be marked.
fn only_pulls(old_row: Private<Product>?, new_row: Private<Product>?, now: Moment) -> Bool {
  (was, product) = (opened(old_row else return false), opened(new_row else return false))
  (before, after) = (was.book, product.book)
  new_row?.owner == old_row?.owner
    and product.name == was.name
    and after.stock == before.stock
    and after.prices == before.prices
    and before.sales.all(sale => sale.is_coming(now) or after.sale_at(sale.hour) is not none)
    and after.sales.all(sale => {
      before.sale_at(sale.hour) is some(booked)
        and (sale == booked or sale == Sale { ..booked, is_pulled: true })
    })
}

// Deleting a removed seller's products doesn't count, since it doesn't depend on the time.
fn State.saves_a_product(self, before: State) -> Bool {
  not @products.all_changes(before.products, (_, _, new_row) => new_row is none)
}

pub State is saved_state.Stored {
  keeps_members = true

  fn add_to_change(before: State, edit after: State, edit tx: Tx) {
    if after.saves_a_product(before) { after.last_saved = tx.now }
  }

  fn rules(before: State, after: State, edit tx: Tx) {
    State { policy, categories, products, results, last_saved } = after

    same_policy =
      policy == before.policy and categories.all_changes(before.categories, (_, _, _) => false)
    tx.guard_rule("only an operator changes the policy", same_policy or tx.role >= operator_role)

    only_own = products.all_changes(before.products, ((seller, _), old_row, new_row) => {
      seller == tx.user_id or (tx.role >= operator_role and only_pulls(old_row, new_row, tx.now))
    })
      and products.all_new_values(before.products, row => row.owner, owner => owner == tx.user_id)
      and results.all_changes(before.results, ((seller, _, _), _, _) => seller == tx.user_id)
      and results.all_new_values(before.results, row => row.owner, owner => owner == tx.user_id)
    kept_only_own = tx.keeps_rule(
      "a member changes only their own products, apart from an operator's pull",
      only_own,
    )
    proved require kept_only_own

    only_sellers = tx.role < operator_role
      or products.all_changes(before.products, (_, old_row, new_row) => {
        product = opened(new_row else return true)
        old_row is not none and product.book.sales.all(sale => {
          booked_at(old_row, sale.hour) is some(was)
            and was == Sale { ..sale, is_settled: was.is_settled, is_pulled: was.is_pulled }
        })
      })

    kept_sellers = tx.keeps_rule(
      "an operator lists no product, and books or changes no sale but to pull it",
      only_sellers,
    )
    proved require kept_sellers

    only_operators = tx.role >= operator_role
      or products.all_changes(before.products, (_, old_row, new_row) => {
        opened(new_row else return true).book.sales.all(sale => {
          not sale.is_pulled or booked_at(old_row, sale.hour)?.is_pulled == true
        })
      })

    kept_operators = tx.keeps_rule("only an operator pulls a sale", only_operators)
    proved require kept_operators

    // The rules below take `tx.now` to divide the past from the future, so it mustn't go back.
    is_in_order = if after.saves_a_product(before) {
      before.last_saved <= tx.now and last_saved == tx.now
    } else {
      last_saved == before.last_saved
        or (tx.role >= operator_role and last_saved == tx.now < before.last_saved)
    }

    kept_order = tx.keeps_rule("products are saved in order of time", is_in_order)
    proved require kept_order

    has_history = products.all_changes(before.products, (_, old_row, new_row) => {
      product = opened(new_row else return true)
      was = opened(old_row else return history.is_blank(product.book, tx.now))
      product.category == was.category and history.is_kept(was.book, product.book, tx.now)
    })

    kept_history = tx.keeps_rule("a product keeps its category and its history", has_history)
    proved require kept_history

    // Or it could be listed again with no history.
    stays_listed = products.all_changes(
      before.products,
      ((seller, _), _, new_row) => new_row is not none or tx.members.get(seller) is none,
    )
    kept_listed = tx.keeps_rule("a product is only removed with its seller", stays_listed)
    proved require kept_listed

    has_category = categories.all_changes(before.categories, (_, _, new_row) => new_row is not none)
      and products.all_changes(before.products, (_, old_row, new_row) => {
        (none, some(stored)) = (old_row, new_row) else return true
        categories.has(opened(stored).category)
      })

    kept_category = tx.keeps_rule("a product's category exists", has_category)
    proved require kept_category

    has_terms = products.all_changes(before.products, (_, old_row, new_row) => {
      product = opened(new_row else return true)
      limits = categories.get(product.category) else return true  // The rule above covers that.
      product.book.sales.all(sale => {
        is_in_force = sale.terms.look_back_days == policy.look_back_days
          and sale.terms.min_discount_percent == limits.min_discount_percent
        match booked_at(old_row, sale.hour) {
          some(was) => if sale.price > was.price { is_in_force } else { sale.terms == was.terms }
          none => is_in_force and not product.book.is_too_new(policy.min_listed_days, sale.hour)
        }
      })
    })

    kept_terms = tx.keeps_rule(
      "a sale is booked, moved or raised in price under the terms in force, and else keeps its own",
      has_terms,
    )
    proved require kept_terms

    is_within_limit = products.all_changes(before.products, ((seller, _), old_row, new_row) => {
      opened(new_row else return true).book.sales.all(sale => {
        was_booked(old_row, sale)
          or after.seller_deals_on(seller, midnight_of(sale.hour)) <= policy.seller_deals_per_day
      })
    })

    kept_limit = tx.keeps_rule("no sale takes its seller over the day's limit", is_within_limit)
    proved require kept_limit

    // A result lasts, so a second sale in its hour would have nowhere to be recorded.
    can_settle = products.all_changes(before.products, ((seller, sku), old_row, new_row) => {
      opened(new_row else return true).book.sales.all(sale => {
        was_booked(old_row, sale) or not results.has((seller, sku, sale.hour))
      })
    })

    kept_settling =
      tx.keeps_rule("no sale is booked or moved into an hour that has a result", can_settle)
    proved require kept_settling

    is_recorded = products.all_changes(before.products, ((seller, sku), old_row, new_row) => {
      (was, product) = (opened(old_row else return true), opened(new_row else return true))
      was.book.sales.all(sale => {
        if sale.is_settled or not product.book.sales.has(Sale { ..sale, is_settled: true }) {
          return true
        }

        results.get((seller, sku, sale.hour)) is some(record)
          and opened(record).records(sale, was.book, product.book)
      })
    })

    kept_recorded = tx.keeps_rule("settling a sale saves a true record of it", is_recorded)
    proved require kept_recorded

    is_lasting = results.all_changes(before.results, ((seller, sku, hour), old_row, new_row) => {
      if new_row is none { return tx.members.get(seller) is none }
      old_row is none
        and before.products.get((seller, sku)) is some(was)
        and opened(was).book.sales.any(sale => sale.hour == hour and not sale.is_settled)
        and products.get((seller, sku)) is some(stored)
        and opened(stored).book.sales.any(sale => sale.hour == hour and sale.is_settled)
    })

    kept_lasting = tx.keeps_rule("a result is only saved by settling, and then lasts", is_lasting)
    proved require kept_lasting

    has_room = products.all_changes(before.products, (_, _, changed) => {
      product = opened(changed else return true)
      not product.book.sales.any(sale => after.is_overbooked(before, product.category, sale.hour))
    })

    kept_room = tx.keeps_rule("nobody is booked into a full hour", has_room)
    proved require kept_room

    // The same for every hour and category, and without the index.
    if not tx.skips_proof {
      proved require after.overbooks_nothing(before)
    }

    tx.guard_rule(
      "a seller has at most 10,000 products",
      products.count_under(tx.user_id) <= max_products,
      message: "You have too many products.",
    )
  }
}
