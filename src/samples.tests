// Values for the tests that don't run the server.
import ./calendar { Hour }
import ./deal { Quantity, Sale, Terms }
import ./policy { LookBackDays, Percent }
import ./prices { Kurus }

// Unless it's given other terms, it looks back one day and needs no least discount.
pub fn sale_at(
  hour: Hour,
  price: Kurus = 800,
  quantity: Quantity = 1,
  look_back_days: LookBackDays = 1,
  min_discount_percent: Percent = 0,
) -> Sale {
  Sale { hour, price, quantity, terms: Terms { look_back_days, min_discount_percent } }
}
