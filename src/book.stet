// One product's stock, prices and sales. Only this module can change them, and the claims on Book
// hold whatever it's asked to do.
import server/store
import ./calendar { Hour, end_of, hour_of, start_of }
import ./deal { Sale, is_offered, is_real_deal }
import ./policy { ListedDays, max_look_back_days }
import ./prices { Change, Kurus, Schedule }
import ./refusal { Refusal }

pub type Stock = Int where 0 <= it <= 1_000_000_000

// These quotas bound the size of a product's row, and the search for a date that works.
pub const horizon = 24h * 366
pub const max_sales = 500
pub const max_price_changes = 5_000

pub type Book {
  pub readonly stock: Stock,
  pub readonly prices: Schedule,
  pub readonly sales: List<Sale> = [],
}
  // The same stock is never promised twice.
  claim @sales.sum(sale => sale.promised()) <= @stock
  // No confirmed sale is ever disqualified.
  claim every sale in @sales { deal.qualifies(@prices, @sales, sale) }
  // allow(slow-guard): there are at most `max_sales`.
  claim every j in 0..@sales.size {
    every i in 0..j { @sales[i].hour != @sales[j].hour }
  }

pub Book is store.Row, Equal

pub fn Book.new(price: Kurus, stock: Stock, now: Moment) -> Book {
  Book { stock, prices: Schedule(now, price) }
}

// A sale holds its stock until it's settled, and not just until it ends, as any of it may be sold.
pub fn Book.promised(self) -> Int {
  claim result == @sales.sum(sale => if sale.is_settled { 0 } else { sale.quantity })

  @sales.sum(sale => sale.promised())
}

pub fn Book.available(self) -> Int { @stock - @promised() }

pub fn Book.sale_at(self, hour: Hour) -> Sale? {
  claim if result is some(found) { found.hour == hour and @sales.has(found) }
  claim every sale in @sales { sale.hour != hour or result == sale }
  claim (result is not none) == @has_sale_in(hour)

  @sales.first_where(sale => sale.hour == hour)
}

pub spec fn Book.has_sale_in(self, hour: Int) -> Bool {
  any sale in @sales { sale.hour == hour }
}

// Whether the product will have been on the list for `days` when `hour` begins. It counts as listed
// at its oldest price, and `history.is_kept` claims that forgetting old ones makes no difference.
pub spec fn Book.is_listed_for(self, days: ListedDays, hour: Hour) -> Bool {
  any change in @prices.changes { start_of(hour) - change.from >= 24h * days }
}

pub fn Book.is_too_new(self, days: ListedDays, hour: Hour) -> Bool {
  claim result == not @is_listed_for(days, hour)

  @prices.current(start_of(hour) - 24h * days) is none
}

// Adds units that have come in, or with a negative `difference`, removes some.
pub fn Book.adjust_stock(edit self, difference: i32) {
  claim succeeds == (old @promised() <= old @stock + difference <= 1_000_000_000)
  claim @stock == if succeeds { old @stock + difference } else { old @stock }
  claim @prices == old @prices and @sales == old @sales
  claim if fails Refusal(refusal) {
    refusal.sale is none and match refusal.reason {
      :not_enough_stock => @stock + difference < @promised()
      :too_much_stock => @stock + difference > 1_000_000_000
      else => false
    }
  }

  stock = @stock + Int(difference)
  if stock < @promised() { fail Refusal { reason: :not_enough_stock } }
  @stock = Stock.of(stock) else fail Refusal { reason: :too_much_stock }
}

// What shoppers have already been offered can't be rewritten to make a discount look larger.
pub spec fn Book.has_same_past(self, before: Book, now: Moment) -> Bool {
  every moment: Moment {
    every price: Kurus {
      if moment < now {
        is_offered(@prices, @sales, moment, price)
          == is_offered(before.prices, before.sales, moment, price)
      }
    }
  }
}

// The product can have `sale` if, with it added, the whole history is still in order.
pub spec fn Book.can_add(self, sale: Sale, now: Moment) -> Bool {
  now < start_of(sale.hour) <= now + horizon
    and @sales.size < max_sales
    and (every other in @sales { other.hour != sale.hour })
    and @promised() + sale.quantity <= @stock
    and every each in @sales + [sale] { is_real_deal(@prices, @sales + [sale], each) }
}

// Whether `refusal` is a true reason why the product can't have `sale`.
pub spec fn Book.rules_out_sale(self, refusal: Refusal, sale: Sale, now: Moment) -> Bool {
  match (refusal.reason, refusal.sale) {
    (:too_late, none) => start_of(sale.hour) <= now
    (:too_far_ahead, none) => start_of(sale.hour) > now + horizon
    (:already_booked, some(hour)) => hour == sale.hour and @has_sale_in(hour)
    (:too_many_sales, none) => @sales.size >= max_sales
    (:not_enough_stock, none) => @promised() + sale.quantity > @stock
    (:price_too_high, none) => not is_real_deal(@prices, @sales, sale)
    (:disqualifies_sale, some(hour)) => any later in @sales {
      later.hour == hour and not is_real_deal(@prices, @sales + [sale], later)
    }
    else => false
  }
}

// It only compares `sale` with each later one, since those already pass against everything else.
pub fn Book.refusal(self, sale: Sale, now: Moment) -> Refusal? {
  claim (result is none) == @can_add(sale, now)
  claim if result is some(refusal) { @rules_out_sale(refusal, sale, now) }

  start = start_of(sale.hour)
  if start <= now { return Refusal { reason: :too_late } }
  if start > now + horizon { return Refusal { reason: :too_far_ahead } }
  if @sale_at(sale.hour) is not none { return Refusal { reason: :already_booked, sale: sale.hour } }
  if @sales.size >= max_sales { return Refusal { reason: :too_many_sales } }
  if @promised() + sale.quantity > @stock { return Refusal { reason: :not_enough_stock } }
  if not deal.qualifies(@prices, @sales, sale) { return Refusal { reason: :price_too_high } }
  spoiled = try @sales.first_where(later => sale.disqualifies(later))
  Refusal { reason: :disqualifies_sale, sale: spoiled.hour }
}

pub fn Book.add_sale(edit self, sale: Sale, now: Moment) {
  claim succeeds == (old self).can_add(sale, now)
  claim @sales == if succeeds { old @sales + [sale] } else { old @sales }
  claim @prices == old @prices and @stock == old @stock
  claim @has_same_past(old self, now)

  if @refusal(sale, now) is some(refusal) { fail refusal }
  @sales.push(sale)
}

// The book as it would be if `sale` were gone, which is what a change to it is judged against.
pub fn Book.without(self, sale: Sale) -> Book {
  claim every other: Sale {
    result.sales.has(other) == (@sales.has(other) and other != sale)
  }

  claim if @sales.has(sale) {
    result.sales.size == @sales.size - 1
      and result.sales.sum(each => each.promised())
        == @sales.sum(each => each.promised()) - sale.promised()
  }

  claim result.prices == @prices and result.stock == @stock

  Book { stock: @stock, prices: @prices, sales: @sales.filter(other => other != sale) }
}

fn Book.position(self, sale: Sale) -> Int {
  @sales.find(sale) else panic("the sale is in this book")
}

// Whether `sale` can take the place of `was`. One that's running only needs the stock.
pub spec fn Book.can_change(self, was: Sale, sale: Sale, now: Moment) -> Bool {
  if was.is_coming(now) { return @without(was).can_add(sale, now) }
  was.only_adds_units(sale, now) and @without(was).promised() + sale.quantity <= @stock
}

pub fn Book.change_sale(edit self, was: Sale, sale: Sale, now: Moment) {
  proved require @sales.has(was)
  claim succeeds == (old self).can_change(was, sale, now)

  // The seller has exactly the sale that they asked for, or exactly the one that they had.
  claim if fails { self == old self }
  claim if succeeds {
    every each: Sale {
      @sales.has(each) == (each == sale or ((old @sales).has(each) and each != was))
    }
  }

  claim if sale == was { self == old self }
  claim @prices == old @prices and @stock == old @stock
  claim @has_same_past(old self, now)
  claim if fails Refusal(refusal) {
    if was.is_coming(now) {
      @without(was).rules_out_sale(refusal, sale, now)
    } else {
      refusal.sale is none and match refusal.reason {
        :too_late => not was.only_adds_units(sale, now)
        :not_enough_stock =>
          was.only_adds_units(sale, now) and @without(was).promised() + sale.quantity > @stock
        else => false
      }
    }
  }

  others = @without(was)
  if was.is_coming(now) {
    if others.refusal(sale, now) is some(refusal) { fail refusal }
  } else {
    is_running = not was.is_settled and not was.is_pulled and now < end_of(was.hour)
    if not is_running or sale != Sale { ..was, quantity: max(was.quantity, sale.quantity) } {
      fail Refusal { reason: :too_late }
    }

    if sale.quantity > others.available() { fail Refusal { reason: :not_enough_stock } }
  }

  @sales[@position(was)] = sale

  // Shoppers are offered the same prices as in a list of sales that has already passed.
  spec judged = if was.is_coming(now) { others.sales + [sale] } else { (old @sales)[..] }
  prove every moment: Moment {
    every price: Kurus {
      is_offered(@prices, @sales, moment, price) == is_offered(@prices, judged, moment, price)
    }
  }
}

pub spec fn Book.keeps_sales_with(self, prices: Schedule) -> Bool {
  every sale in @sales { is_real_deal(prices, @sales, sale) }
}

// Whether the product has a sale in `hour` that would no longer be a real deal at these prices.
pub spec fn Book.loses_sale_with(self, prices: Schedule, hour: Hour) -> Bool {
  any sale in @sales { sale.hour == hour and not is_real_deal(prices, @sales, sale) }
}

// Sets the regular price, from now or from a later moment.
pub fn Book.change_price(edit self, new_price: Change, now: Moment) {
  spec changed = (old @prices).with_change(new_price)
  claim succeeds
    == (now <= new_price.from <= now + horizon
      and changed.changes.size <= max_price_changes
      and (old self).keeps_sales_with(changed))
  claim @prices == if succeeds { changed } else { old @prices }
  claim @sales == old @sales and @stock == old @stock
  claim @has_same_past(old self, now)
  claim if fails Refusal(refusal) {
    match (refusal.reason, refusal.sale) {
      (:too_late, none) => new_price.from < now
      (:too_far_ahead, none) => new_price.from > now + horizon
      (:too_many_prices, none) => changed.changes.size > max_price_changes
      (:disqualifies_sale, some(hour)) => @loses_sale_with(changed, hour)
      else => false
    }
  }

  if new_price.from < now { fail Refusal { reason: :too_late } }
  if new_price.from > now + horizon { fail Refusal { reason: :too_far_ahead } }
  prices = @prices.with_change(new_price)
  if prices.changes.size > max_price_changes { fail Refusal { reason: :too_many_prices } }
  @adopt(prices)
}

// Calls off a planned change. That's a change too, since a sale may rely on a planned rise.
pub fn Book.withdraw_price(edit self, from: Moment, now: Moment) {
  spec changed = (old @prices).without_change(from)
  claim succeeds == (now < from and (old self).keeps_sales_with(changed))
  claim @prices == if succeeds { changed } else { old @prices }
  claim @sales == old @sales and @stock == old @stock
  claim @has_same_past(old self, now)
  claim if fails Refusal(refusal) {
    match (refusal.reason, refusal.sale) {
      (:too_late, none) => from <= now
      (:disqualifies_sale, some(hour)) => @loses_sale_with(changed, hour)
      else => false
    }
  }

  if from <= now { fail Refusal { reason: :too_late } }
  @adopt(@prices.without_change(from))
}

fn Book.adopt(edit self, take prices: Schedule) {
  if @sales.first_where(sale => not deal.qualifies(prices, @sales, sale)) is some(spoiled) {
    fail Refusal { reason: :disqualifies_sale, sale: spoiled.hour }
  }

  @prices = prices
}

// Taking a sale away can't lower any later sale's lowest recent price, so they need no checking.
pub fn Book.cancel_sale(edit self, hour: Hour, now: Moment) {
  spec was = (old self).sale_at(hour)
  claim succeeds == (now < start_of(hour) and was?.is_settled != true and was?.is_pulled != true)
  claim @sales == if succeeds { (old @sales).filter(sale => sale.hour != hour) } else { old @sales }
  claim if succeeds {
    every sale in old @sales {
      if sale.hour == hour { sale.is_coming(now) } else { @sales.has(sale) }
    }
  }

  claim if succeeds {
    every sale in @sales { sale.hour != hour and (old @sales).has(sale) }
  }

  claim @prices == old @prices and @stock == old @stock
  claim @has_same_past(old self, now)
  claim if fails Refusal(refusal) {
    refusal.sale is none and match refusal.reason {
      :too_late => start_of(hour) <= now or was?.is_pulled == true
      :already_settled => any sale in @sales { sale.hour == hour and sale.is_settled }
      else => false
    }
  }

  if start_of(hour) <= now { fail Refusal { reason: :too_late } }

  // A settled or pulled sale only looks as if it's still to come when the clock has been set back.
  if @sale_at(hour)?.is_settled == true { fail Refusal { reason: :already_settled } }
  if @sale_at(hour)?.is_pulled == true { fail Refusal { reason: :too_late } }
  @sales.retain(sale => sale.hour != hour)
}

// Whether this is `before` with `sale` pulled, and nothing else altered. A sale that's still to
// come is gone, and one that has begun is marked.
pub spec fn Book.has_pulled(self, before: Book, sale: Sale, now: Moment) -> Bool {
  @stock == before.stock and @prices == before.prices and every each: Sale {
    @sales.has(each)
      == ((before.sales.has(each) and each != sale)
        or (not sale.is_coming(now) and each == Sale { ..sale, is_pulled: true }))
  }
}

pub fn Book.pull_sale(edit self, sale: Sale, now: Moment) {
  proved require @sales.has(sale)
  claim succeeds == (now < end_of(sale.hour) and not sale.is_settled)
  claim if succeeds { @has_pulled(old self, sale, now) }
  claim if fails or sale.is_pulled { self == old self }
  claim @has_same_past(old self, now)
  claim if fails Refusal(refusal) { refusal == Refusal { reason: :too_late } }

  if sale.is_settled or end_of(sale.hour) <= now { fail Refusal { reason: :too_late } }
  if sale.is_coming(now) {
    @sales.retain(other => other != sale)
  } else {
    @sales[@position(sale)].is_pulled = true
  }
}

// Takes the units that `sale` sold out of stock, and frees the rest.
pub fn Book.settle(edit self, sale: Sale, sold: Stock, now: Moment) {
  proved require @sales.has(sale)
  claim succeeds == (end_of(sale.hour) <= now and not sale.is_settled and sold <= sale.quantity)
  claim if succeeds {
    @stock == old @stock - sold and @promised() == old @promised() - sale.quantity
  }

  claim if succeeds { @sales.has(Sale { ..sale, is_settled: true }) } else { self == old self }
  claim every other in old @sales { other == sale or @sales.has(other) }
  claim every other in @sales {
    other == Sale { ..sale, is_settled: true } or (old @sales).has(other)
  }

  claim @prices == old @prices
  claim @has_same_past(old self, now)
  claim if fails Refusal(refusal) {
    refusal.sale is none and match refusal.reason {
      :not_over => now < end_of(sale.hour)
      :already_settled => sale.is_settled
      :oversold => sold > sale.quantity
      else => false
    }
  }

  if now < end_of(sale.hour) { fail Refusal { reason: :not_over } }
  if sale.is_settled { fail Refusal { reason: :already_settled } }
  if sold > sale.quantity { fail Refusal { reason: :oversold } }
  @sales[@position(sale)].is_settled = true
  @stock -= sold
}

// Drops the prices and settled sales that no look-back period can reach any more, and the past
// prices that changed nothing, so that a product can go on for years within its quotas.
pub fn Book.forget_old(edit self, now: Moment) {
  // Sending the same price again doesn't use up the quota of changes.
  claim @prices.has_no_repeats(now)

  claim every sale in old @sales { sale.is_settled or @sales.has(sale) }
  claim every sale in @sales { (old @sales).has(sale) and (old self).has_sale_in(sale.hour) }
  spec oldest = (old self).oldest_needed(now)
  claim every sale in old @sales { sale.hour < oldest or @sales.has(sale) }
  claim every moment: Moment {
    if moment >= start_of(oldest) { @prices.price_at(moment) == (old @prices).price_at(moment) }
  }

  claim @stock == old @stock and @promised() == old @promised()
  claim every moment: Moment {
    every price: Kurus {
      if (old self).still_matters(moment, now) {
        is_offered(@prices, @sales, moment, price)
          == is_offered(old @prices, old @sales, moment, price)
      }
    }
  }

  cutoff = @oldest_needed(now)
  distinct = @prices.without_repeats(now)
  prices = distinct.since(start_of(cutoff))
  sales = @sales.filter(sale => sale.hour >= cutoff)
  prove every sale in sales { is_real_deal(prices, sales, sale) } by {
    prove is_real_deal(@prices, @sales, sale)
    prove distinct.changes[0].from < start_of(sale.hour)
    prove any change in prices.changes { change.from < start_of(sale.hour) }
  }

  self = Book { stock: @stock, prices, sales }
}

// The hour from which the product's history has to be kept.
pub fn Book.oldest_needed(self, now: Moment) -> Hour {
  claim start_of(result) <= now - 24h * max_look_back_days
  claim every sale in @sales {
    sale.is_settled or result <= sale.hour - 24 * max_look_back_days
  }

  var oldest = hour_of(now)
  for sale in @sales {
    if not sale.is_settled { oldest = min(oldest, sale.hour) }
  }

  Hour.of(oldest - 24 * max_look_back_days) else panic("the clock is out of range")
}

// Whether a sale that's still open, or any that's booked from now on, could look back at `moment`.
pub spec fn Book.still_matters(self, moment: Moment, now: Moment) -> Bool {
  now - moment <= 24h * max_look_back_days or any sale in @sales {
    not sale.is_settled and (sale.looks_back_at(moment) or sale.is_on(moment))
  }
}
