// Whether the marketplace can feature a sale: its product and the policy have to allow it, and its
// hour has to have room. If it can't, this finds what the seller could have instead.
import ./book { Book }
import ./calendar { Hour, HoursOfDay, hour_of, hour_of_day, midnight_of }
import ./deal { Quantity, Sale, Terms, is_real_deal }
import ./prices { Kurus }
import ./refusal { Reason, Refusal }
import ./state { Product, State }

// The terms that a sale of `product` is booked under, and that a refusal's offers are worked out
// by.
pub fn terms_for(state: State, product: Product) -> Terms {
  claim result.look_back_days == state.policy.look_back_days
  claim state.categories.row(product.category) is some(limits)
    and result.min_discount_percent == limits.min_discount_percent

  Terms {
    look_back_days: state.policy.look_back_days,
    min_discount_percent: state.category(product.category).min_discount_percent,
  }
}

// A request for a sale, or for a change to one. `terms` are those in force.
pub data Bid { hour: Hour, price: Kurus, quantity: Quantity, terms: Terms, replaces: Sale? = none }

pub fn Bid.keeps_slot(self) -> Bool { @replaces?.hour == @hour }

// The sale that the seller gets if the bid is accepted.
pub fn Bid.sale(self) -> Sale {
  terms = if @replaces is some(was) and @hour == was.hour and @price <= was.price {
    was.terms
  } else {
    @terms
  }

  Sale { hour: @hour, price: @price, quantity: @quantity, terms }
}

// The highest price that would make the sale a real deal. A rise in price can bring other terms.
fn Bid.ceiling(self, book: Book) -> Kurus? {
  claim every price: Kurus {
    if is_real_deal(book.prices, book.sales, Bid { ..self, price }.sale()) {
      result is some(highest) and price <= highest
    }
  }

  claim if result is some(price) {
    is_real_deal(book.prices, book.sales, Bid { ..self, price }.sale())
  }

  in_force = deal.ceiling(book.prices, book.sales, Bid { ..self, replaces: none }.sale())
  was = @replaces else return in_force
  if not @keeps_slot() or (in_force is some(highest) and highest > was.price) { return in_force }
  min(was.price, try deal.ceiling(book.prices, book.sales, was))
}

// All that a bid is judged against. `product` is as it would be without any sale that the bid
// replaces, and `state` is as it is.
pub data Context { state: read State, seller: Str, sku: Str, product: read Product, now: Moment }

// The seller's sales on the bid's day, apart from the one that it replaces.
pub spec fn Context.others_that_day(self, bid: Bid) -> Int {
  midnight = midnight_of(bid.hour)
  @state.featured_on(@seller, midnight)
    - if bid.replaces is some(was) and midnight <= was.hour < midnight + 24 { 1 } else { 0 }
}

pub spec fn Context.can_book(self, bid: Bid) -> Bool {
  can_have_slot = not @state.has_result(@seller, @sku, bid.hour)
    and @product.book.is_listed_for(@state.policy.min_listed_days, bid.hour)
    and @others_that_day(bid) < @state.policy.seller_deals_per_day
    and @state.has_room(@product.category, bid.hour)
  @product.book.can_add(bid.sale(), @now) and (bid.keeps_slot() or can_have_slot)
}

// Whether `refusal` is a true reason why `bid` can't be booked.
pub spec fn Context.rules_out(self, refusal: Refusal, bid: Bid) -> Bool {
  if bid.keeps_slot() {
    return @product.book.rules_out_sale(refusal, bid.sale(), @now)
  }

  match (refusal.reason, refusal.sale) {
    (:already_booked, some(hour)) => hour == bid.hour
      and (@product.book.has_sale_in(hour) or @state.has_result(@seller, @sku, hour))
    (:too_new, none) => not @product.book.is_listed_for(@state.policy.min_listed_days, bid.hour)
    (:seller_limit, none) => @others_that_day(bid) >= @state.policy.seller_deals_per_day
    (:hour_full, none) => @state.featured(bid.hour) >= @state.policy.deals_per_hour
    (:category_full, none) => @state.categories.row(@product.category) is some(limits)
      and @state.featured_in(@product.category, bid.hour) >= limits.deals_per_hour
    else => @product.book.rules_out_sale(refusal, bid.sale(), @now)
  }
}

// What a bid has to pass. The search for a date goes in this order, and stops at the first that
// fails, so counting a day's sales, which is slow, comes last.
type Check = listing_age | own_book | room | earlier_result | daily_limit

// It's inline because a search calls it for each hour of a year.
inline fn Context.refusal_by(self, check: Check, bid: Bid) -> Refusal? {
  // A sale that stays in its hour already has its slot.
  if bid.keeps_slot() and check is not :own_book { return none }
  match check {
    :listing_age => if @is_too_new(bid.hour) { Refusal { reason: :too_new } } else { none }
    :own_book => @product.book.refusal(bid.sale(), @now)
    :room => Refusal { reason: try @lack_of_room(bid.hour) }

    // A fast clock can make a product forget a settled sale whose hour is still to come.
    :earlier_result => if @state.has_result(@seller, @sku, bid.hour) {
      Refusal { reason: :already_booked, sale: bid.hour }
    } else {
      none
    }
    :daily_limit => if @is_at_limit(bid) { Refusal { reason: :seller_limit } } else { none }
  }
}

fn Context.is_too_new(self, hour: Hour) -> Bool {
  @product.book.is_too_new(@state.policy.min_listed_days, hour)
}

fn Context.lack_of_room(self, hour: Hour) -> Reason? {
  category = @product.category
  if @state.deal_count(hour) >= @state.policy.deals_per_hour { return :hour_full }
  if @state.category_deal_count(category, hour) >= @state.category(category).deals_per_hour {
    return :category_full
  }

  none
}

fn Context.is_at_limit(self, bid: Bid) -> Bool {
  midnight = midnight_of(bid.hour)
  replaced = if bid.replaces is some(was) and midnight_of(was.hour) == midnight { 1 } else { 0 }
  @state.seller_day_count(@seller, midnight) - replaced >= @state.policy.seller_deals_per_day
}

// A bid that has several faults is told the one that comes first in `Reason`.
pub fn Context.refusal(self, bid: Bid) -> Refusal? {
  claim (result is none) == @can_book(bid)
  claim if result is some(found) { @rules_out(found, bid) }

  quick_checks = Check.all.filter(check => check is not :daily_limit)
  first = quick_checks.filter_map(check => @refusal_by(check, bid)).min_by(it => Int(it.reason))

  // The day's sales are only counted if that could change the answer.
  if first is some(found) and Int(found.reason) < Int(Reason.seller_limit) { return first }
  @refusal_by(:daily_limit, bid) else first
}

// The highest price at which the same hour and quantity would be booked.
pub fn Context.highest_price(self, bid: Bid) -> Kurus? {
  claim if result is some(price) { @can_book(Bid { ..bid, price }) }

  claim every price: Kurus {
    if @can_book(Bid { ..bid, price }) { result is some(highest) and price <= highest }
  }

  // A lower price would only be harder on the later sales, so just the ceiling is worth trying.
  price = try bid.ceiling(@product.book)
  if @refusal(Bid { ..bid, price }) is none { price } else { none }
}

// The first hour, from the one asked for and at one of `hours`, in which the same price and
// quantity would be booked.
pub fn Context.first_hour(self, bid: Bid, hours: HoursOfDay) -> Hour? {
  claim if result is some(hour) {
    hour >= bid.hour and hours.has(hour_of_day(hour)) and @can_book(Bid { ..bid, hour })
  }

  claim every hour: Hour {
    if hour >= bid.hour and hours.has(hour_of_day(hour)) and @can_book(Bid { ..bid, hour }) {
      result is some(first) and first <= hour
    }
  }

  // An hour of the last day that was found to be at the seller's limit, which isn't counted again.
  var full_hour: Hour? = none
  for hour in max(bid.hour, hour_of(@now))..=hour_of(@now + book.horizon) {
    invariant if full_hour is some(full) {
      @others_that_day(Bid { ..bid, hour: full }) >= @state.policy.seller_deals_per_day
    }

    moved = Bid { ..bid, hour }
    if not hours.has(hour_of_day(hour)) { continue }
    if midnight_of(hour) == full_hour.map(midnight_of) and not moved.keeps_slot() { continue }
    failed = Check.all.first_where(check => @refusal_by(check, moved) is not none) else return hour
    if failed is :daily_limit { full_hour = hour }
  }

  none
}
