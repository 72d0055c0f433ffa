// Whether the marketplace can feature a sale: its product and the policy have to allow it, and its
// hour has to have room. If it can't, this finds what the seller could have instead.
import ./book
import ./calendar { Hour, HoursOfDay, hour_of, hour_of_day, midnight_of }
import ./deal { Sale, Terms }
import ./prices { Kurus }
import ./refusal { Reason, Refusal }
import ./state { Product, State }

// The terms that a sale of `product` is booked under, and that a refusal's offers are worked out
// by.
pub fn terms_for(state: State, product: Product) -> Terms {
  claim result.look_back_days == state.policy.look_back_days
  claim state.categories.row(product.category) is some(limits)
    and result.min_discount_percent == limits.min_discount_percent

  Terms {
    look_back_days: state.policy.look_back_days,
    min_discount_percent: state.category(product.category).min_discount_percent,
  }
}

pub spec fn can_book(state: State, seller: Str, product: Product, sale: Sale, now: Moment) -> Bool {
  product.book.can_add(sale, now)
    and product.book.is_listed_for(state.policy.min_listed_days, sale.hour)
    and state.featured_on(seller, midnight_of(sale.hour)) < state.policy.seller_deals_per_day
    and state.has_room(product.category, sale.hour)
}

// Whether `refusal` is a true reason why `sale` can't be booked.
pub spec fn rules_out(
  state: State,
  seller: Str,
  product: Product,
  refusal: Refusal,
  sale: Sale,
  now: Moment,
) -> Bool {
  match (refusal.reason, refusal.sale) {
    (:too_new, none) => not product.book.is_listed_for(state.policy.min_listed_days, sale.hour)
    (:seller_limit, none) =>
      state.featured_on(seller, midnight_of(sale.hour)) >= state.policy.seller_deals_per_day
    (:hour_full, none) => state.featured(sale.hour) >= state.policy.deals_per_hour
    (:category_full, none) => state.categories.row(product.category) is some(limits)
      and state.featured_in(product.category, sale.hour) >= limits.deals_per_hour
    else => product.book.rules_out_sale(refusal, sale, now)
  }
}

pub fn refusal(state: State, seller: Str, product: Product, sale: Sale, now: Moment) -> Refusal? {
  claim (result is none) == can_book(state, seller, product, sale, now)
  claim if result is some(found) { rules_out(state, seller, product, found, sale, now) }

  own = product.book.refusal(sale, now)

  // Don't tell a seller to change the price if no price would get them the hour.
  if own is some(found) and found.reason is not :price_too_high | :disqualifies_sale { return own }
  if product.book.is_too_new(state.policy.min_listed_days, sale.hour) {
    return Refusal { reason: :too_new }
  }

  if is_at_limit(state, seller, midnight_of(sale.hour)) { return Refusal { reason: :seller_limit } }
  if lack_of_room(state, product.category, sale.hour) is some(reason) { return Refusal { reason } }
  own
}

// The highest price at which the same hour and quantity would be booked.
pub fn highest_price(
  state: State,
  seller: Str,
  product: Product,
  sale: Sale,
  now: Moment,
) -> Kurus? {
  claim if result is some(price) {
    can_book(state, seller, product, Sale { ..sale, price }, now)
  }

  claim every price: Kurus {
    if can_book(state, seller, product, Sale { ..sale, price }, now) {
      result is some(highest) and price <= highest
    }
  }

  // A lower price would only be harder on the later sales, so just the ceiling is worth trying.
  price = try deal.ceiling(product.book.prices, product.book.sales, sale)
  if refusal(state, seller, product, Sale { ..sale, price }, now) is none { price } else { none }
}

// The first hour, from the one asked for and at one of `hours`, in which the same price and
// quantity would be booked.
pub fn first_hour(
  state: State,
  seller: Str,
  product: Product,
  sale: Sale,
  hours: HoursOfDay,
  now: Moment,
) -> Hour? {
  claim if result is some(hour) {
    hour >= sale.hour
      and hours.has(hour_of_day(hour))
      and can_book(state, seller, product, Sale { ..sale, hour }, now)
  }

  claim every hour: Hour {
    if hour >= sale.hour
        and hours.has(hour_of_day(hour))
        and can_book(state, seller, product, Sale { ..sale, hour }, now) {
      result is some(first) and first <= hour
    }
  }

  // Counting a day's sales is slow, so it's left until last, and done only once for each day.
  var full_day: Int? = none
  for hour in max(sale.hour, hour_of(now))..=hour_of(now + book.horizon) {
    invariant if full_day is some(midnight) {
      state.featured_on(seller, midnight) >= state.policy.seller_deals_per_day
    }

    is_candidate = hours.has(hour_of_day(hour))
      and midnight_of(hour) != full_day
      and not product.book.is_too_new(state.policy.min_listed_days, hour)
      and product.book.refusal(Sale { ..sale, hour }, now) is none
      and lack_of_room(state, product.category, hour) is none
    if not is_candidate { continue }
    if not is_at_limit(state, seller, midnight_of(hour)) { return hour }
    full_day = midnight_of(hour)
  }

  none
}

fn is_at_limit(state: State, seller: Str, midnight: Int) -> Bool {
  state.seller_deals_on(seller, midnight) >= state.policy.seller_deals_per_day
}

fn lack_of_room(state: State, category: Str, hour: Hour) -> Reason? {
  if state.deals_in(hour) >= state.policy.deals_per_hour { return :hour_full }
  if state.category_deals_in(category, hour) >= state.category(category).deals_per_hour {
    return :category_full
  }

  none
}
