// Proves that what a seller is told about a product depends on nothing of a rival's, apart from how
// many slots are taken. That leaves out `clock_behind`, which a route answers before it gets this
// far. Nothing calls this code.
import error
import ./access { Permit }
import ./booking { Bid, Context }
import ./calendar { Hour, HoursOfDay, start_of }
import ./sale_routes { NewSale, SaleChange, book_sale, change_sale, refusal_with_offers }
import ./state { Product, State, own_rows_decide_days }

type Outcome<T> = replied(T) | refused(error.Error)

fn outcome<T>(f: fn() -> T fails error.Error) -> Outcome<T> {
  :replied(f() catch failure { return :refused(failure) })
}

// Whether two states agree on all that `seller` may know. Other sellers' products, prices, sales,
// stock and results may differ in any other way.
pub spec fn look_alike(a: State, b: State, seller: Str, now: Moment) -> Bool {
  same_products = every sku: Text {
    identical(a.products.row((seller, sku)), b.products.row((seller, sku)))
  }

  same_results = every sku: Text {
    every hour: Hour {
      a.has_result(seller, sku, hour) == b.has_result(seller, sku, hour)
    }
  }

  same_slots = every hour: Hour {
    every category: Text {
      if start_of(hour) > now {
        a.featured(hour) == b.featured(hour)
          and a.featured_in(category, hour) == b.featured_in(category, hour)
      }
    }
  }

  a.policy == b.policy
    and identical(a.categories, b.categories)
    and same_products
    and same_results
    and same_slots
}

// Showing a product, and every change to one, starts from this.
pub fn lookup_shows_no_secret(
  a: State,
  b: State,
  permit: Permit,
  sku: Str,
  now: Moment,
) -> ProofOnly<Bool> fails nothing {
  claim result

  in_a = outcome(() => access.product(a, permit, sku))
  in_b = outcome(() => access.product(b, permit, sku))
  proof_only(if look_alike(a, b, permit.seller(), now) { identical(in_a, in_b) })
}

// Any bid gets the same refusal and offers in both.
proof fn judged_alike(a: State, b: State, seller: Str, sku: Str, hours: HoursOfDay, now: Moment) {
  claim if look_alike(a, b, seller, now) {
    every product: Product {
      every bid: Bid {
        if refusal_with_offers(
          Context { state: a, seller, sku, product, now },
          bid,
          hours,
        ) returns in_a {
          if refusal_with_offers(
            Context { state: b, seller, sku, product, now },
            bid,
            hours,
          ) returns in_b {
            identical(in_a, in_b)
          }
        }
      }
    }
  }

  own_rows_decide_days(a, b, seller)
  prove if look_alike(a, b, seller, now) {
    every product: Product {
      every bid: Bid {
        Context { state: a, seller, sku, product, now }.can_book(bid)
          == Context { state: b, seller, sku, product, now }.can_book(bid)
      }
    }
  }
}

// This covers the booking, and a refusal with its highest price and first date.
pub fn request_shows_no_secret(
  edit a: State,
  edit b: State,
  permit: Permit,
  sku: Str,
  asked: NewSale,
  now: Moment,
) -> ProofOnly<Bool> fails nothing {
  claim result

  spec were_alike = look_alike(a, b, permit.seller(), now)
  proof judged_alike(a, b, permit.seller(), sku, asked.hours, now)
  in_a = outcome(() => book_sale(edit a, permit, sku, asked, now))
  in_b = outcome(() => book_sale(edit b, permit, sku, asked, now))
  proof_only(if were_alike { identical(in_a, in_b) })
}

// The same for a change to a sale.
pub fn change_shows_no_secret(
  edit a: State,
  edit b: State,
  permit: Permit,
  sku: Str,
  asked: SaleChange,
  now: Moment,
) -> ProofOnly<Bool> fails nothing {
  claim result

  spec were_alike = look_alike(a, b, permit.seller(), now)
  proof judged_alike(a, b, permit.seller(), sku, asked.hours, now)
  in_a = outcome(() => change_sale(edit a, permit, sku, asked, now))
  in_b = outcome(() => change_sale(edit b, permit, sku, asked, now))
  proof_only(if were_alike { identical(in_a, in_b) })
}
