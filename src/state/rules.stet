// The rules that every change to the stored data has to keep.
part of state

const max_products = 10_000

// An hour may be over a limit that was lowered after it was booked, but then it can't gain a deal.
fn State.is_overbooked(self, before: State, category: Str, hour: Hour) -> Bool {
  claim if @overbooks_nothing(before) { not result }

  @deals_in(hour) > max(@policy.deals_per_hour, before.deals_in(hour))
    or @category_deals_in(category, hour)
      > max(@category(category).deals_per_hour, before.category_deals_in(category, hour))
}

// Whether this is a true record of `sale`, which the change from `before` to `after` settles: it
// has the discount that was advertised, and what was sold has left the stock.
pub spec fn SaleResult.is_true_of(self, sale: Sale, before: Book, after: Book) -> Bool {
  @price == sale.price
    and deal.is_lowest_recent(before.prices, before.sales, sale, @lowest_price)
    and @sold <= @quantity == sale.quantity
    and after.stock <= before.stock - @sold
}

fn SaleResult.records(self, sale: Sale, before: Book, after: Book) -> Bool {
  claim result == @is_true_of(sale, before, after)

  @price == sale.price
    and deal.lowest_recent(before.prices, before.sales, sale) == @lowest_price
    and @sold <= @quantity == sale.quantity
    and after.stock <= before.stock - @sold
}

// The rules read every seller's rows. The claim in main.stet keeps anything else from calling this.
fn opened<T>(stored: Private<T>) -> read T {
  stored.read(private_rows.read_as(stored.owner)) else panic("it's read as its owner")
}

// The sale that the product had in this hour before the change.
fn booked_at(old_row: Private<Product>?, hour: Hour) -> Sale? {
  opened(try old_row).book.sale_at(hour)
}

fn was_booked(old_row: Private<Product>?, sale: Sale) -> Bool {
  booked_at(old_row, sale.hour) is not none
}

// Whether the change only drops coming sales, or marks sales as pulled. `history.is_kept` says when
// one may be marked.
fn only_pulls(old_row: Private<Product>?, new_row: Private<Product>?, now: Moment) -> Bool {
  (was, product) = (opened(old_row else return false), opened(new_row else return false))
  (before, after) = (was.book, product.book)
  new_row?.owner == old_row?.owner
    and product.name == was.name
    and after.stock == before.stock
    and after.prices == before.prices
    and before.sales.all(sale => sale.is_coming(now) or after.sale_at(sale.hour) is not none)
    and after.sales.all(sale => {
      before.sale_at(sale.hour) is some(booked)
        and (sale == booked or sale == Sale { ..booked, is_pulled: true })
    })
}

// Deleting a removed seller's products doesn't count, since it doesn't depend on the time.
fn State.saves_a_product(self, before: State) -> Bool {
  not @products.all_changes(before.products, (_, _, new_row) => new_row is none)
}

pub State is saved_state.Stored {
  keeps_members = true

  fn add_to_change(before: State, edit after: State, edit tx: Tx) {
    if after.saves_a_product(before) { after.last_saved = tx.now }
  }

  fn rules(before: State, after: State, edit tx: Tx) {
    State { policy, categories, products, results, last_saved } = after

    same_policy =
      policy == before.policy and categories.all_changes(before.categories, (_, _, _) => false)
    tx.guard_rule("only an operator changes the policy", same_policy or tx.role >= operator_role)

    only_own = products.all_changes(before.products, ((seller, _), old_row, new_row) => {
      seller == tx.user_id or (tx.role >= operator_role and only_pulls(old_row, new_row, tx.now))
    })
      and products.all_new_values(before.products, row => row.owner, owner => owner == tx.user_id)
      and results.all_changes(before.results, ((seller, _, _), _, _) => seller == tx.user_id)
      and results.all_new_values(before.results, row => row.owner, owner => owner == tx.user_id)
    kept_only_own = tx.keeps_rule(
      "a member changes only their own products, apart from an operator's pull",
      only_own,
    )
    proved require kept_only_own

    only_sellers = tx.role < operator_role
      or products.all_changes(before.products, (_, old_row, new_row) => {
        product = opened(new_row else return true)
        old_row is not none and product.book.sales.all(sale => {
          booked_at(old_row, sale.hour) is some(was)
            and was == Sale { ..sale, is_settled: was.is_settled, is_pulled: was.is_pulled }
        })
      })

    kept_sellers = tx.keeps_rule(
      "an operator lists no product, and books or changes no sale but to pull it",
      only_sellers,
    )
    proved require kept_sellers

    only_operators = tx.role >= operator_role
      or products.all_changes(before.products, (_, old_row, new_row) => {
        opened(new_row else return true).book.sales.all(sale => {
          not sale.is_pulled or booked_at(old_row, sale.hour)?.is_pulled == true
        })
      })

    kept_operators = tx.keeps_rule("only an operator pulls a sale", only_operators)
    proved require kept_operators

    // The rules below take `tx.now` to divide the past from the future, so it mustn't go back.
    is_in_order = if after.saves_a_product(before) {
      before.last_saved <= tx.now and last_saved == tx.now
    } else {
      last_saved == before.last_saved
        or (tx.role >= operator_role and last_saved == tx.now < before.last_saved)
    }

    kept_order = tx.keeps_rule("products are saved in order of time", is_in_order)
    proved require kept_order

    has_history = products.all_changes(before.products, (_, old_row, new_row) => {
      product = opened(new_row else return true)
      was = opened(old_row else return history.is_blank(product.book, tx.now))
      product.category == was.category and history.is_kept(was.book, product.book, tx.now)
    })

    kept_history = tx.keeps_rule("a product keeps its category and its history", has_history)
    proved require kept_history

    // Or it could be listed again with no history.
    stays_listed = products.all_changes(
      before.products,
      ((seller, _), _, new_row) => new_row is not none or tx.members.get(seller) is none,
    )
    kept_listed = tx.keeps_rule("a product is only removed with its seller", stays_listed)
    proved require kept_listed

    has_category = categories.all_changes(before.categories, (_, _, new_row) => new_row is not none)
      and products.all_changes(before.products, (_, old_row, new_row) => {
        (none, some(stored)) = (old_row, new_row) else return true
        categories.has(opened(stored).category)
      })

    kept_category = tx.keeps_rule("a product's category exists", has_category)
    proved require kept_category

    has_terms = products.all_changes(before.products, (_, old_row, new_row) => {
      product = opened(new_row else return true)
      limits = categories.get(product.category) else return true  // The rule above covers that.
      product.book.sales.all(sale => {
        is_in_force = sale.terms.look_back_days == policy.look_back_days
          and sale.terms.min_discount_percent == limits.min_discount_percent
        match booked_at(old_row, sale.hour) {
          some(was) => if sale.price > was.price { is_in_force } else { sale.terms == was.terms }
          none => is_in_force and not product.book.is_too_new(policy.min_listed_days, sale.hour)
        }
      })
    })

    kept_terms = tx.keeps_rule(
      "a sale is booked, moved or raised in price under the terms in force, and else keeps its own",
      has_terms,
    )
    proved require kept_terms

    is_within_limit = products.all_changes(before.products, ((seller, _), old_row, new_row) => {
      opened(new_row else return true).book.sales.all(sale => {
        was_booked(old_row, sale)
          or after.seller_deals_on(seller, midnight_of(sale.hour)) <= policy.seller_deals_per_day
      })
    })

    kept_limit = tx.keeps_rule("no sale takes its seller over the day's limit", is_within_limit)
    proved require kept_limit

    // A result lasts, so a second sale in its hour would have nowhere to be recorded.
    can_settle = products.all_changes(before.products, ((seller, sku), old_row, new_row) => {
      opened(new_row else return true).book.sales.all(sale => {
        was_booked(old_row, sale) or not results.has((seller, sku, sale.hour))
      })
    })

    kept_settling =
      tx.keeps_rule("no sale is booked or moved into an hour that has a result", can_settle)
    proved require kept_settling

    is_recorded = products.all_changes(before.products, ((seller, sku), old_row, new_row) => {
      (was, product) = (opened(old_row else return true), opened(new_row else return true))
      was.book.sales.all(sale => {
        if sale.is_settled or not product.book.sales.has(Sale { ..sale, is_settled: true }) {
          return true
        }

        results.get((seller, sku, sale.hour)) is some(record)
          and opened(record).records(sale, was.book, product.book)
      })
    })

    kept_recorded = tx.keeps_rule("settling a sale saves a true record of it", is_recorded)
    proved require kept_recorded

    is_lasting = results.all_changes(before.results, ((seller, sku, hour), old_row, new_row) => {
      if new_row is none { return tx.members.get(seller) is none }
      old_row is none
        and before.products.get((seller, sku)) is some(was)
        and opened(was).book.sales.any(sale => sale.hour == hour and not sale.is_settled)
        and products.get((seller, sku)) is some(stored)
        and opened(stored).book.sales.any(sale => sale.hour == hour and sale.is_settled)
    })

    kept_lasting = tx.keeps_rule("a result is only saved by settling, and then lasts", is_lasting)
    proved require kept_lasting

    has_room = products.all_changes(before.products, (_, _, changed) => {
      product = opened(changed else return true)
      not product.book.sales.any(sale => after.is_overbooked(before, product.category, sale.hour))
    })

    kept_room = tx.keeps_rule("nobody is booked into a full hour", has_room)
    proved require kept_room

    // The same for every hour and category, and without the index.
    if not tx.skips_proof {
      proved require after.overbooks_nothing(before)
    }

    tx.guard_rule(
      "a seller has at most 10,000 products",
      products.count_under(tx.user_id) <= max_products,
      message: "You have too many products.",
    )
  }
}
