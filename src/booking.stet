// Whether the marketplace can feature a sale: its product has to allow it, and its hour has to have
// room.
import ./calendar { Hour }
import ./deal { Sale, Terms }
import ./refusal { Reason, Refusal }
import ./state { Product, State }

pub fn terms_for(state: State, product: Product) -> Terms {
  Terms {
    look_back_days: state.policy.look_back_days,
    min_discount_percent: state.category(product.category).min_discount_percent,
  }
}

pub spec fn can_book(state: State, product: Product, sale: Sale, now: Moment) -> Bool {
  product.book.can_add(sale, now) and has_room(state, product.category, sale.hour)
}

pub spec fn has_room(state: State, category: Str, hour: Hour) -> Bool {
  state.deals_in(hour) < state.policy.deals_per_hour
    and state.categories.row(category) is some(limits)
    and state.category_deals_in(category, hour) < limits.deals_per_hour
}

pub fn refusal(state: State, product: Product, sale: Sale, now: Moment) -> Refusal? {
  claim (result is none) == can_book(state, product, sale, now)

  own = product.book.refusal(sale, now)

  // Don't tell a seller to change the price if no price would get them the hour.
  if own is some(found) and found.reason is not :price_too_high | :disqualifies_sale { return own }
  if lack_of_room(state, product.category, sale.hour) is some(reason) { return Refusal { reason } }
  own
}

fn lack_of_room(state: State, category: Str, hour: Hour) -> Reason? {
  if state.deals_in(hour) >= state.policy.deals_per_hour { return :hour_full }
  if state.category_deals_in(category, hour) >= state.category(category).deals_per_hour {
    return :category_full
  }

  none
}
