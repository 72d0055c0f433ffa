// What a change to a product has to leave alone. `State.rules` applies this to whatever is saved,
// so it also covers a route that puts another book in a product's place.
import ./book { Book }
import ./calendar { Hour, end_of, start_of }
import ./deal { Sale, is_lowest_recent, is_offered }
import ./policy { ListedDays }
import ./prices { Kurus }

// Past prices stay as they were, from `oldest` on. A sale stays as it was too, except that it may
// be changed or dropped before it begins, gain units and then be pulled while it runs, be settled
// after it ends, and then be forgotten. A new one is still to come.
pub spec fn follows(before: Book, after: Book, oldest: Hour, now: Moment) -> Bool {
  same_prices = every moment: Moment {
    if start_of(oldest) <= moment < now {
      after.prices.price_at(moment) == before.prices.price_at(moment)
    }
  }

  same_sales = every sale in before.sales {
    after.sales.has(sale)
      or (sale.is_coming(now)
        and any kept in after.sales { kept.hour == sale.hour and kept.is_coming(now) })
      or (any kept in after.sales { sale.only_adds_units(kept, now) })
      or (sale.is_on(now)
        and not sale.is_settled
        and after.sales.has(Sale { ..sale, is_pulled: true }))
      or (end_of(sale.hour) <= now and after.sales.has(Sale { ..sale, is_settled: true }))
      or (not after.has_sale_in(sale.hour)
        and if sale.is_settled { sale.hour < oldest } else { sale.is_coming(now) })
  }

  same_prices
    and same_sales
    and every sale in after.sales { before.has_sale_in(sale.hour) or sale.is_coming(now) }
}

// Whether `after` could be what `before` has become by a change that's made `now`.
pub fn is_kept(before: Book, after: Book, now: Moment) -> Bool {
  claim result == follows(before, after, before.oldest_needed(now), now)

  // No price that a sale could look back at is lost, altered or made up.
  claim if result {
    every moment: Moment {
      every price: Kurus {
        if moment < now and before.still_matters(moment, now) {
          is_offered(after.prices, after.sales, moment, price)
            == is_offered(before.prices, before.sales, moment, price)
        }
      }
    }
  }

  // Once a sale has begun, its discount stays as it was advertised until it's settled.
  claim if result {
    every sale in before.sales {
      every lowest: Kurus {
        if start_of(sale.hour) <= now and not sale.is_settled {
          is_lowest_recent(after.prices, after.sales, sale, lowest)
            == is_lowest_recent(before.prices, before.sales, sale, lowest)
        }
      }
    }
  }

  // Whatever the clock says, a pulled sale stays as it is until it's settled, and never comes back.
  claim if result {
    every sale in before.sales {
      if sale.is_pulled {
        after.sales.has(sale)
          or after.sales.has(Sale { ..sale, is_settled: true })
          or (sale.is_settled and not after.has_sale_in(sale.hour))
      }
    }
  }

  // A product that was listed in the past looks no older or newer to a sale that's still to come.
  claim if result and any change in before.prices.changes { change.from < now } {
    every hour: Hour {
      every days: ListedDays {
        if now < start_of(hour) {
          after.is_listed_for(days, hour) == before.is_listed_for(days, hour)
        }
      }
    }
  }

  oldest = before.oldest_needed(now)
  after.prices.agrees_with(before.prices, start_of(oldest), now)
    and before.sales.all(sale => match after.sale_at(sale.hour) {
      some(kept) => kept == sale or may_become(sale, kept, now)
      none => if sale.is_settled { sale.hour < oldest } else { sale.is_coming(now) }
    })
    and after.sales.all(sale => before.sale_at(sale.hour) is not none or sale.is_coming(now))
}

// Whether `book` has no past, as a product's mustn't when it's listed.
pub fn is_blank(book: Book, now: Moment) -> Bool {
  book.prices.changes.all(change => change.from >= now)
    and book.sales.all(sale => sale.is_coming(now))
}

fn may_become(sale: Sale, kept: Sale, now: Moment) -> Bool {
  if sale.is_settled { return false }
  if sale.is_coming(now) { return kept.is_coming(now) }
  if now < end_of(sale.hour) {
    gains_units = kept.quantity > sale.quantity and kept == Sale { ..sale, quantity: kept.quantity }
    return not sale.is_pulled and (gains_units or kept == Sale { ..sale, is_pulled: true })
  }

  kept == Sale { ..sale, is_settled: true }
}
