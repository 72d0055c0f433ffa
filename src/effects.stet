// What a change to a product does to the discounts of the sales that it leaves in place.
import ./book { Book }
import ./calendar { Hour }
import ./deal { Sale, is_lowest_recent }
import ./prices { Kurus }

pub data Effect { hour: Hour, discount_before: Int, discount: Int }

pub spec fn is_discount(book: Book, sale: Sale, amount: Int) -> Bool {
  Kurus.of(sale.price + amount) is some(lowest)
    and is_lowest_recent(book.prices, book.sales, sale, lowest)
}

// The unsettled sales whose discount has moved, in order of time. A sale that was itself added or
// changed isn't in both books, so it's left out.
pub fn between(before: Book, after: Book) -> List<Effect> {
  claim every effect in result {
    effect.discount != effect.discount_before and any sale in after.sales {
      sale.hour == effect.hour
        and not sale.is_settled
        and before.sales.has(sale)
        and is_discount(before, sale, effect.discount_before)
        and is_discount(after, sale, effect.discount)
    }
  }

  // No sale's discount moves without the seller being told.
  claim every sale in after.sales {
    if not sale.is_settled and before.sales.has(sale) {
      discount(before, sale) == discount(after, sale)
        or any effect in result { effect.hour == sale.hour }
    }
  }

  claim every i in 1..result.size { result[i - 1].hour <= result[i].hour }

  var found = List<Effect>()
  for sale in after.sales {
    if sale.is_settled or not before.sales.has(sale) { continue }
    effect = Effect {
      hour: sale.hour,
      discount_before: discount(before, sale),
      discount: discount(after, sale),
    }

    if effect.discount != effect.discount_before { found.push(effect) }
  }

  found.sorted_by(effect => effect.hour)
}

fn discount(book: Book, sale: Sale) -> Int {
  claim is_discount(book, sale, result)

  lowest =
    deal.lowest_recent(book.prices, book.sales, sale) else panic("a confirmed sale qualifies")
  lowest - sale.price
}
