// Lemmas about the stored data. Nothing here runs.
part of state

// Saving a product takes no slots but those of its new sales.
pub proof fn saving_takes_own_slots(
  before: State,
  after: State,
  key: (Text, Text),
  product: Product,
) {
  require after.products.differs_only_at(before.products, key)
  require after.products.row(key) is some(stored) and product_in(stored) == product
  require after.policy == before.policy and identical(after.categories, before.categories)
  claim if before.has_room_for(key, product) { after.overbooks_nothing(before) }

  prove every hour: Hour {
    after.featured(hour) - before.featured(hour)
      == (if product.book.has_sale_in(hour) { 1 } else { 0 })
        - (if before.products.row(key) is some(was) and is_featured(was, hour) { 1 } else { 0 })
  } by {
    prove after.products.contents().filter((_, stored) => is_featured(stored, hour)).without(key)
      == before.products.contents().filter((_, stored) => is_featured(stored, hour)).without(key)
  }

  prove every hour: Hour {
    every category: Text {
      after.featured_in(category, hour) - before.featured_in(category, hour)
        == (if product.category == category and product.book.has_sale_in(hour) { 1 } else { 0 })
          - (if before.products.row(key) is some(was) and is_featured_in(was, category, hour) {
            1
          } else {
            0
          })
    }
  } by {
    prove after.products.contents()
        .filter((_, stored) => is_featured_in(stored, category, hour))
        .without(key)
      == before.products.contents()
        .filter((_, stored) => is_featured_in(stored, category, hour))
        .without(key)
  }
}

// Saving a product whose only new sale is in `hour` adds at most one to its seller's day, and none
// if it gives up a sale on that day, in the hour `freed`.
pub proof fn booking_adds_one(
  before: State,
  after: State,
  key: (Text, Text),
  hour: Hour,
  midnight: Int,
  freed: Hour?,
) {
  require after.products.differs_only_at(before.products, key)
  require after.products.row(key) is some(stored)
    and before.products.row(key) is some(was)
    and (every other: Int {
      if other != hour and is_featured(stored, other) { is_featured(was, other) }
    })
    and if freed is some(left) {
      is_featured(was, left) and (left == hour or not is_featured(stored, left))
    }

  require midnight <= hour < midnight + 24
  claim after.featured_on(key.0, midnight)
    <= before.featured_on(key.0, midnight)
      + if freed is some(left) and midnight <= left < midnight + 24 { 0 } else { 1 }

  spec left: Int = freed else midnight - 1
  prove every i in range_list(0, 24) {
    after.featured_by(key.0, midnight + i) + one_if(midnight + i == left)
      <= before.featured_by(key.0, midnight + i) + one_if(midnight + i == hour)
  } by {
    saving_counts_once(before, after, key, key.0, midnight + i)
  }

  one_more_that_day(after, key.0, midnight, left)
  one_more_that_day(before, key.0, midnight, hour)
}

spec fn one_if(is_so: Bool) -> Int {
  if is_so { 1 } else { 0 }
}

proof fn saving_counts_once(
  before: State,
  after: State,
  key: (Text, Text),
  seller: Str,
  hour: Int,
) {
  require after.products.differs_only_at(before.products, key) and key.0 == seller
  claim if after.products.row(key) is some(stored) and before.products.row(key) is some(was) {
    after.featured_by(seller, hour) - before.featured_by(seller, hour)
      == one_if(is_featured(stored, hour)) - one_if(is_featured(was, hour))
  }

  spec in_after = after.products.contents()
    .filter((each, stored) => each.0 == seller and is_featured(stored, hour))
  spec in_before = before.products.contents()
    .filter((each, stored) => each.0 == seller and is_featured(stored, hour))
  prove in_after.without(key) == in_before.without(key)
  prove in_after.without(key).size() == in_before.without(key).size()
}

proof fn one_more_that_day(state: State, seller: Str, midnight: Int, hour: Int) {
  claim range_list(0, 24)
      .sum(i => state.featured_by(seller, midnight + i) + one_if(midnight + i == hour))
    == state.featured_on(seller, midnight) + one_if(midnight <= hour < midnight + 24)

  if midnight <= hour < midnight + 24 {
    sum_differs_at(
      range_list(0, 24),
      hour - midnight,
      i => state.featured_by(seller, midnight + i),
      i => state.featured_by(seller, midnight + i) + one_if(midnight + i == hour),
    )
  }
}

pub spec fn have_same_products(a: State, b: State, seller: Str) -> Bool {
  every sku: Text {
    identical(a.products.row((seller, sku)), b.products.row((seller, sku)))
  }
}

proof fn own_rows_decide_hour(a: State, b: State, seller: Str, hour: Int) {
  require have_same_products(a, b, seller)
  claim a.featured_by(seller, hour) == b.featured_by(seller, hour)

  spec in_a =
    a.products.contents().filter((key, stored) => key.0 == seller and is_featured(stored, hour))
  spec in_b =
    b.products.contents().filter((key, stored) => key.0 == seller and is_featured(stored, hour))
  prove every key: (Text, Text) {
    if key.0 == seller { identical(a.products.row(key), b.products.row(key)) }
  }

  // `b` has all of the keys of `a`, and so is no smaller.
  pigeonhole(in_a.keys(), key => key, in_b.keys())

  // And the other way round.
  pigeonhole(in_b.keys(), key => key, in_a.keys())
}

// A seller's sales on a day depend on no rows but their own.
pub proof fn own_rows_decide_days(a: State, b: State, seller: Str) {
  claim if have_same_products(a, b, seller) {
    every midnight: Int {
      a.featured_on(seller, midnight) == b.featured_on(seller, midnight)
    }
  }

  if have_same_products(a, b, seller) {
    prove every midnight: Int {
      a.featured_on(seller, midnight) == b.featured_on(seller, midnight)
    } by {
      prove every i in range_list(0, 24) {
        a.featured_by(seller, midnight + i) == b.featured_by(seller, midnight + i)
      } by {
        own_rows_decide_hour(a, b, seller, midnight + i)
      }
    }
  }
}

// Whether `changed` has `sale` in place of `was`, and settles nothing. It's what `State.rules`
// needs to know of a change to a sale, since it compares with the `saved` book, which still has the
// old history that the change forgets.
pub spec fn replaces_one_sale(saved: Book, changed: Book, was: Sale, sale: Sale) -> Bool {
  saved.sales.has(was)
    and changed.sales.has(sale)
    and (every each in saved.sales { each.hour != sale.hour or each == was })
    and (every each in changed.sales { each == sale or (each != was and saved.sales.has(each)) })
    and (every each in saved.sales { each == was or each.is_settled or changed.sales.has(each) })
    and every each in saved.sales {
      each.is_settled or not changed.sales.has(Sale { ..each, is_settled: true })
    }
}
