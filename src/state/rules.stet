// The rules that every change to the stored data has to keep. `rules` lists them, and each has a
// function below, in the same order. All are checked as the server runs, and one that has a
// `proved require` is also proved of every route and job.
part of state

const max_products = 10_000

pub State is saved_state.Stored {
  keeps_members = true

  fn add_to_change(before: State, edit after: State, edit tx: Tx) {
    if after.saves_a_product(before) { after.last_saved = tx.now }
  }

  fn rules(before: State, after: State, edit tx: Tx) {
    // A new table won't compile until it's listed here.
    State { policy: _, categories: _, products: _, results: _, last_saved: _ } = after

    // Who may do what.
    only_operator_sets_policy(before, after, edit tx)
    member_changes_own_rows(before, after, edit tx)
    operator_sells_nothing(before, after, edit tx)
    only_operator_pulls(before, after, edit tx)

    // What lasts.
    saves_are_in_order(before, after, edit tx)
    history_is_kept(before, after, edit tx)
    products_stay_listed(before, after, edit tx)
    categories_exist(before, after, edit tx)

    // What a sale needs.
    sales_have_right_terms(before, after, edit tx)
    products_are_old_enough(before, after, edit tx)
    sellers_keep_to_limit(before, after, edit tx)
    new_sales_have_no_result(before, after, edit tx)

    // What settling saves.
    settling_is_recorded(before, after, edit tx)
    results_come_from_settling(before, after, edit tx)

    // How much there may be.
    hours_have_room(before, after, edit tx)
    sellers_keep_to_quota(after, edit tx)

    // This says what `hours_have_room` does, for every hour and category, and without the index.
    // It has to stay here, since the rules' own `proved require` lines only reach the routes
    // through a function that has one too.
    if not tx.skips_proof {
      proved require after.overbooks_nothing(before)
    }
  }
}

fn only_operator_sets_policy(before: State, after: State, edit tx: Tx) {
  tx.guard_rule(
    "only an operator changes the policy",
    tx.role >= operator_role
      or (after.policy == before.policy
        and after.categories.all_changes(before.categories, (_, _, _) => false)),
  )
}

// A product or a result is saved under its seller's key, with them as its owner. The operator's
// pull is the only change that anyone else can make to one.
inline fn member_changes_own_rows(before: State, after: State, edit tx: Tx) {
  is_kept = tx.keeps_rule(
    "a member changes only their own products, apart from an operator's pull",
    after.products.all_changes(before.products, ((seller, _), old_row, new_row) => {
      seller == tx.user_id or (tx.role >= operator_role and only_pulls(old_row, new_row, tx.now))
    })
      and after.products.all_new_values(before.products, row => row.owner, id => id == tx.user_id)
      and after.results.all_changes(before.results, ((seller, _, _), _, _) => seller == tx.user_id)
      and after.results.all_new_values(before.results, row => row.owner, id => id == tx.user_id),
  )
  proved require is_kept
}

// Whether the change only drops coming sales, or marks sales as pulled. `history.is_kept` says when
// one may be marked.
fn only_pulls(old_row: Private<Product>?, new_row: Private<Product>?, now: Moment) -> Bool {
  (was, product) = (opened(old_row else return false), opened(new_row else return false))
  (before, after) = (was.book, product.book)
  new_row?.owner == old_row?.owner
    and product.name == was.name
    and after.stock == before.stock
    and after.prices == before.prices
    and before.sales.all(sale => sale.is_coming(now) or after.sale_at(sale.hour) is not none)
    and after.sales.all(sale => {
      before.sale_at(sale.hour) is some(booked)
        and (sale == booked or sale == Sale { ..booked, is_pulled: true })
    })
}

// The operator adds no product, and leaves each sale's hour, price, quantity and terms as they
// were.
inline fn operator_sells_nothing(before: State, after: State, edit tx: Tx) {
  is_kept = tx.keeps_rule(
    "an operator lists no product, and books or changes no sale but to pull it",
    tx.role < operator_role
      or after.products.all_changes(before.products, (_, old_row, new_row) => {
        product = opened(new_row else return true)
        old_row is not none and product.book.sales.all(sale => {
          booked_at(old_row, sale.hour) is some(was)
            and was == Sale { ..sale, is_settled: was.is_settled, is_pulled: was.is_pulled }
        })
      }),
  )
  proved require is_kept
}

inline fn only_operator_pulls(before: State, after: State, edit tx: Tx) {
  is_kept = tx.keeps_rule(
    "only an operator pulls a sale",
    tx.role >= operator_role
      or after.products.all_changes(before.products, (_, old_row, new_row) => {
        opened(new_row else return true).book.sales.all(sale => {
          not sale.is_pulled or booked_at(old_row, sale.hour)?.is_pulled == true
        })
      }),
  )
  proved require is_kept
}

// The other rules take `tx.now` to divide the past from the future, so it mustn't go back, unless
// the operator accepts the clock as right.
inline fn saves_are_in_order(before: State, after: State, edit tx: Tx) {
  is_kept = tx.keeps_rule(
    "products are saved in order of time",
    if after.saves_a_product(before) {
      before.last_saved <= tx.now and after.last_saved == tx.now
    } else {
      after.last_saved == before.last_saved
        or (tx.role >= operator_role and after.last_saved == tx.now < before.last_saved)
    },
  )
  proved require is_kept
}

// Deleting a removed seller's products doesn't count, since it doesn't depend on the time.
fn State.saves_a_product(self, before: State) -> Bool {
  not @products.all_changes(before.products, (_, _, new_row) => new_row is none)
}

// A new product has no past, and any other keeps its past and its category.
inline fn history_is_kept(before: State, after: State, edit tx: Tx) {
  is_kept = tx.keeps_rule(
    "a product keeps its category and its history",
    after.products.all_changes(before.products, (_, old_row, new_row) => {
      product = opened(new_row else return true)
      was = opened(old_row else return history.is_blank(product.book, tx.now))
      product.category == was.category and history.is_kept(was.book, product.book, tx.now)
    }),
  )
  proved require is_kept
}

// A product lasts as long as its seller, or it could be listed again with no history.
inline fn products_stay_listed(before: State, after: State, edit tx: Tx) {
  is_kept = tx.keeps_rule(
    "a product is only removed with its seller",
    after.products.all_changes(before.products, ((seller, _), _, new_row) => {
      new_row is not none or tx.members.get(seller) is none
    }),
  )
  proved require is_kept
}

inline fn categories_exist(before: State, after: State, edit tx: Tx) {
  is_kept = tx.keeps_rule(
    "a product's category exists",
    after.categories.all_changes(before.categories, (_, _, new_row) => new_row is not none)
      and after.products.all_changes(before.products, (_, old_row, new_row) => {
        (none, some(stored)) = (old_row, new_row) else return true
        after.categories.has(opened(stored).category)
      }),
  )
  proved require is_kept
}

// A sale that's new to its hour, or whose price has risen, has the look-back period and the least
// discount that are in force. Any other keeps its own.
inline fn sales_have_right_terms(before: State, after: State, edit tx: Tx) {
  is_kept = tx.keeps_rule(
    "a sale is booked, moved or raised in price under the terms in force, and else keeps its own",
    after.products.all_changes(before.products, (_, old_row, new_row) => {
      product = opened(new_row else return true)
      limits = after.categories.get(product.category) else return true  // See `categories_exist`.
      product.book.sales.all(sale => {
        if booked_at(old_row, sale.hour) is some(was) and sale.price <= was.price {
          return sale.terms == was.terms
        }

        sale.terms.look_back_days == after.policy.look_back_days
          and sale.terms.min_discount_percent == limits.min_discount_percent
      })
    }),
  )
  proved require is_kept
}

inline fn products_are_old_enough(before: State, after: State, edit tx: Tx) {
  is_kept = tx.keeps_rule(
    "no sale is booked or moved if its product is too new",
    after.products.all_changes(before.products, (_, old_row, new_row) => {
      book = opened(new_row else return true).book
      book.sales.all(sale => {
        not book.is_too_new(after.policy.min_listed_days, sale.hour) or was_booked(old_row, sale)
      })
    }),
  )
  proved require is_kept
}

inline fn sellers_keep_to_limit(before: State, after: State, edit tx: Tx) {
  is_kept = tx.keeps_rule(
    "no sale takes its seller over the day's limit",
    after.products.all_changes(before.products, ((seller, _), old_row, new_row) => {
      opened(new_row else return true).book.sales.all(sale => {
        was_booked(old_row, sale)
          or after.seller_day_count(seller, midnight_of(sale.hour))
            <= after.policy.seller_deals_per_day
      })
    }),
  )
  proved require is_kept
}

// A result lasts, so a second sale in its hour would have nowhere to be recorded.
inline fn new_sales_have_no_result(before: State, after: State, edit tx: Tx) {
  is_kept = tx.keeps_rule(
    "no sale is booked or moved into an hour that has a result",
    after.products.all_changes(before.products, ((seller, sku), old_row, new_row) => {
      opened(new_row else return true).book.sales.all(sale => {
        was_booked(old_row, sale) or not after.results.has((seller, sku, sale.hour))
      })
    }),
  )
  proved require is_kept
}

inline fn settling_is_recorded(before: State, after: State, edit tx: Tx) {
  is_kept = tx.keeps_rule(
    "settling a sale saves a true record of it",
    after.products.all_changes(before.products, ((seller, sku), old_row, new_row) => {
      (was, product) = (opened(old_row else return true), opened(new_row else return true))
      was.book.sales.all(sale => {
        if sale.is_settled or not product.book.sales.has(Sale { ..sale, is_settled: true }) {
          return true
        }

        after.results.get((seller, sku, sale.hour)) is some(record)
          and opened(record).records(sale, was.book, product.book)
      })
    }),
  )
  proved require is_kept
}

// Whether this is a true record of `sale`, which the change from `before` to `after` settles: it
// has the discount that was advertised, and what was sold has left the stock.
pub spec fn SaleResult.is_true_of(self, sale: Sale, before: Book, after: Book) -> Bool {
  @price == sale.price
    and deal.is_lowest_recent(before.prices, before.sales, sale, @lowest_price)
    and @sold <= @quantity == sale.quantity
    and after.stock <= before.stock - @sold
}

fn SaleResult.records(self, sale: Sale, before: Book, after: Book) -> Bool {
  claim result == @is_true_of(sale, before, after)

  @price == sale.price
    and deal.lowest_recent(before.prices, before.sales, sale) == @lowest_price
    and @sold <= @quantity == sale.quantity
    and after.stock <= before.stock - @sold
}

// A result is added only as its sale is settled. It's never edited, and only goes with its seller.
inline fn results_come_from_settling(before: State, after: State, edit tx: Tx) {
  is_kept = tx.keeps_rule(
    "a result is only saved by settling, and then lasts",
    after.results.all_changes(before.results, ((seller, sku, hour), old_row, new_row) => {
      if new_row is none { return tx.members.get(seller) is none }
      old_row is none
        and before.products.get((seller, sku)) is some(was)
        and opened(was).book.sales.any(sale => sale.hour == hour and not sale.is_settled)
        and after.products.get((seller, sku)) is some(stored)
        and opened(stored).book.sales.any(sale => sale.hour == hour and sale.is_settled)
    }),
  )
  proved require is_kept
}

inline fn hours_have_room(before: State, after: State, edit tx: Tx) {
  is_kept = tx.keeps_rule(
    "nobody is booked into a full hour",
    after.products.all_changes(before.products, (_, _, new_row) => {
      product = opened(new_row else return true)
      not product.book.sales.any(sale => after.is_overbooked(before, product.category, sale.hour))
    }),
  )
  proved require is_kept
}

// An hour may be over a limit that was lowered after it was booked, but then it can't gain a deal.
fn State.is_overbooked(self, before: State, category: Str, hour: Hour) -> Bool {
  claim if @overbooks_nothing(before) { not result }

  @deal_count(hour) > max(@policy.deals_per_hour, before.deal_count(hour))
    or @category_deal_count(category, hour)
      > max(@category(category).deals_per_hour, before.category_deal_count(category, hour))
}

fn sellers_keep_to_quota(after: State, edit tx: Tx) {
  tx.guard_rule(
    "a seller has at most 10,000 products",
    after.products.count_under(tx.user_id) <= max_products,
    message: "You have too many products.",
  )
}

// The rules read every seller's rows. The claim in main.stet keeps anything else from calling this.
fn opened<T>(stored: Private<T>) -> read T {
  stored.read(private_rows.read_as(stored.owner)) else panic("it's read as its owner")
}

// The sale that the product had in this hour before the change.
fn booked_at(old_row: Private<Product>?, hour: Hour) -> Sale? {
  opened(try old_row).book.sale_at(hour)
}

fn was_booked(old_row: Private<Product>?, sale: Sale) -> Bool {
  booked_at(old_row, sale.hour) is not none
}
