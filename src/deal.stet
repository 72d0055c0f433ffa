// When a sale is a real deal, given its product's regular prices and its other sales.
import ./calendar { Hour, end_of, start_of }
import ./policy { LookBackDays, Percent }
import ./prices { Kurus, Schedule }

pub type Quantity = Int where 1 <= it <= 1_000_000_000

// A sale keeps its terms unless its seller moves it or raises its price, so a new policy can't
// disqualify it.
pub data Terms { look_back_days: LookBackDays, min_discount_percent: Percent }

// A sale is settled once its seller has reported what it sold. It then holds no stock, but its
// price still counts against later sales. So does that of a sale that the operator pulled while it
// ran, since shoppers were offered it. One that's pulled before it begins isn't kept at all.
pub data Sale {
  hour: Hour,
  price: Kurus,
  quantity: Quantity,
  terms: Terms,
  is_settled: Bool = false,
  is_pulled: Bool = false,
}

pub fn Sale.promised(self) -> Int {
  if @is_settled { 0 } else { @quantity }
}

// A settled sale has ended, and a pulled one has begun, even if the clock has since been set back.
pub fn Sale.is_coming(self, now: Moment) -> Bool {
  now < start_of(@hour) and not @is_settled and not @is_pulled
}

// The rule in the spec's words. The code below doesn't use these, and is proved to agree with them.

// Whether a shopper could be charged `price` at `moment`. The regular price counts during a sale
// too, since it applies once the sale's units are gone.
pub spec fn is_offered(prices: Schedule, sales: [Sale], moment: Moment, price: Kurus) -> Bool {
  prices.price_at(moment) == price
    or any sale in sales { sale.is_on(moment) and sale.price == price }
}

pub spec fn Sale.is_on(self, moment: Moment) -> Bool { start_of(@hour) <= moment < end_of(@hour) }

// Whether this sale is running, and `changed` is the same deal with at least as many units.
pub spec fn Sale.only_adds_units(self, changed: Sale, now: Moment) -> Bool {
  @is_on(now)
    and not @is_settled
    and not @is_pulled
    and changed.quantity >= @quantity
    and changed == Sale { ..self, quantity: changed.quantity }
}

pub spec fn Sale.looks_back_at(self, moment: Moment) -> Bool {
  moment < start_of(@hour) and start_of(@hour) - moment <= 24h * @terms.look_back_days
}

pub spec fn Sale.undercuts(self, price: Kurus) -> Bool {
  @price < price and (price - @price) * 100 >= price * @terms.min_discount_percent
}

pub spec fn is_real_deal(prices: Schedule, sales: [Sale], sale: Sale) -> Bool {
  is_listed = any change in prices.changes { change.from < start_of(sale.hour) }
  undercuts_recent = every moment: Moment {
    every price: Kurus {
      if sale.looks_back_at(moment) and is_offered(prices, sales, moment, price) {
        sale.undercuts(price)
      }
    }
  }

  beats_regular = every moment: Moment {
    if sale.is_on(moment) and prices.price_at(moment) is some(regular) { sale.price < regular }
  }

  is_listed and undercuts_recent and beats_regular
}

pub spec fn is_lowest_recent(prices: Schedule, sales: [Sale], sale: Sale, lowest: Kurus) -> Bool {
  was_offered = any moment: Moment {
    sale.looks_back_at(moment) and is_offered(prices, sales, moment, lowest)
  }

  none_lower = every moment: Moment {
    every price: Kurus {
      if sale.looks_back_at(moment) and is_offered(prices, sales, moment, price) { lowest <= price }
    }
  }

  was_offered and none_lower
}

// The price that a sale's discount is worked out from. It's none if the product isn't listed yet.
pub fn lowest_recent(prices: Schedule, sales: [Sale], sale: Sale) -> Kurus? {
  claim (result is not none) == any change in prices.changes { change.from < start_of(sale.hour) }
  claim if result is some(lowest) { is_lowest_recent(prices, sales, sale, lowest) }

  start = start_of(sale.hour)
  var lowest = try prices.lowest(start - 24h * sale.terms.look_back_days, start)
  for other in sales {
    invariant any moment: Moment {
      sale.looks_back_at(moment) and is_offered(prices, sales, moment, lowest)
    }

    if sale.looks_back_on(other) {
      prove sale.looks_back_at(start_of(other.hour))
        and is_offered(prices, sales, start_of(other.hour), other.price)
      lowest = min(lowest, other.price)
    }
  }

  lowest
}

// The highest price that would make `sale` a real deal, whatever its own price is.
pub fn ceiling(prices: Schedule, sales: [Sale], sale: Sale) -> Kurus? {
  claim every price: Kurus {
    is_real_deal(prices, sales, Sale { ..sale, price })
      == (result is some(highest) and price <= highest)
  }

  lowest = try lowest_recent(prices, sales, sale)
  regular = try prices.lowest(start_of(sale.hour), end_of(sale.hour))
  Kurus.of(min(sale.terms.highest_under(lowest), regular - 1))
}

pub fn qualifies(prices: Schedule, sales: [Sale], sale: Sale) -> Bool {
  claim result == is_real_deal(prices, sales, sale)

  ceiling(prices, sales, sale) is some(highest) and sale.price <= highest
}

// Whether this sale would set a price that `later` has to undercut, and doesn't.
pub fn Sale.disqualifies(self, later: Sale) -> Bool {
  claim result == (later.looks_back_at(start_of(@hour)) and not later.undercuts(@price))

  later.looks_back_on(self) and later.price > later.terms.highest_under(@price)
}

fn Sale.looks_back_on(self, other: Sale) -> Bool {
  @hour - 24 * @terms.look_back_days <= other.hour < @hour
}

fn Terms.highest_under(self, lowest: Kurus) -> Int {
  min(lowest - 1, lowest * (100 - @min_discount_percent) / 100)
}
