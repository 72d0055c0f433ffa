// Why a seller can't have what they asked for.
import ./calendar { Hour }

// A sale that has several faults is told the first of them in this order. The faults of its price
// come after the others, so that a seller isn't told to change it if no price would get the hour.
pub table Reason    | message: Str {
  too_late          | "That time has already come."
  too_far_ahead     | "Plans can be made up to 366 days ahead."
  already_booked    | "This product already has a sale in that hour."
  too_many_sales    | "This product has too many recent and planned sales."
  not_enough_stock  | "There isn't enough stock that hasn't been promised."
  too_new           | "The product won't have been listed for long enough by then."
  seller_limit      | "You have all the sales that a seller may have on that day."
  hour_full         | "That hour has all of its deals."
  category_full     | "That hour has all of its deals in this product's category."
  price_too_high    | "The price isn't far enough below the product's lowest recent price or its regular price."
  disqualifies_sale | "That would disqualify a confirmed sale."
  too_much_stock    | "A product can have at most 1,000,000,000 units in stock."
  too_many_prices   | "This product has too many recent and planned price changes."
  not_over          | "That sale hasn't ended yet."
  already_settled   | "That sale's result has already been reported."
  oversold          | "That's more than the sale's quantity."
}

// `sale` is the confirmed sale that's in the way, if there is one.
pub data Refusal { reason: Reason, sale: Hour? = none }
