import ./samples { sale_at }

const opening = start_of(0)

// A product at 1,000 kuruş with 10 in stock, 6 of them promised to a sale at 800 in hour 100.
fn with_one_sale() -> Book {
  var book = Book(1000, 10, opening)
  book.add_sale(sale_at(100, 800, 6), opening)
  book
}

fn reason_against(sale: Sale) -> refusal.Reason? { with_one_sale().refusal(sale, opening)?.reason }

test "a sale has to undercut an earlier one" {
  expect reason_against(sale_at(124, 800)) == :price_too_high
  expect reason_against(sale_at(124, 799)) is none
  expect reason_against(sale_at(125, 999)) is none
}

test "a sale is refused if it would disqualify a later one" {
  var book = with_one_sale()
  expect book.add_sale(sale_at(76, 800), opening) fails Refusal {
    reason: :disqualifies_sale,
    sale: 100,
  }

  expect book == with_one_sale()
  expect reason_against(sale_at(76, 801)) is none
  expect reason_against(sale_at(75, 1)) is none
}

test "promised stock can't be promised again or removed" {
  expect reason_against(sale_at(500, 900, 5)) == :not_enough_stock
  expect reason_against(sale_at(500, 900, 4)) is none

  var book = with_one_sale()
  expect book.adjust_stock(-5) fails Refusal { reason: :not_enough_stock, .. }
  expect book.adjust_stock(1_000_000_000) fails Refusal { reason: :too_much_stock, .. }
  book.adjust_stock(-4)
  expect book.stock == 6
}

test "a sale is booked for a free hour in the coming year" {
  expect reason_against(sale_at(0, 900)) == :too_late
  expect reason_against(sale_at(100, 700)) == :already_booked
  expect reason_against(sale_at(366 * 24, 900)) is none
  expect reason_against(sale_at(366 * 24 + 1, 900)) == :too_far_ahead
}

test "a product is old enough from the very moment that its days are up" {
  expect not Book(1000, 10, opening).is_too_new(7, 7 * 24)
  expect Book(1000, 10, opening + 1us).is_too_new(7, 7 * 24)
}

test "a product has at most 500 sales" {
  var book = Book(1000, 1000, opening)
  for hour in 1..=500 { book.add_sale(sale_at(hour, 1000 - hour), opening) }
  expect book.refusal(sale_at(900, 1), opening)?.reason == :too_many_sales
  book.change_sale(book.sales[0], sale_at(900, 1), opening)
}

test "a sale's old price, units and hour don't count against its change" {
  var book = with_one_sale()
  changed = each(sale_at(100, 999, 10), sale_at(101, 999, 10), sale_at(99, 1, 10))
  book.change_sale(book.sales[0], changed, opening)
  expect book.sales == [changed]
}

test "a change that's refused leaves the book as it was" {
  var book = with_one_sale()
  book.add_sale(sale_at(110, 700), opening)
  before = copy book
  (changed, refused) = each(
    (sale_at(100, 700), Refusal { reason: :disqualifies_sale, sale: 110 }),
    (sale_at(110, 600), Refusal { reason: :already_booked, sale: 110 }),
    (sale_at(111, 800), Refusal { reason: :price_too_high }),
    (sale_at(100, 800, 10), Refusal { reason: :not_enough_stock }),
    (sale_at(0, 800), Refusal { reason: :too_late }),
  )

  book.change_sale(book.sales[0], changed, opening) catch refusal {
    expect refusal == refused and book == before
    return
  }

  panic("the change was accepted")
}

test "a running sale can only gain units, and an ended one can't change" {
  var book = with_one_sale()
  now = each(start_of(100), start_of(101) - 1us)
  for changed in [sale_at(100, 800, 5), sale_at(100, 799, 7), sale_at(105, 800, 6)] {
    expect book.change_sale(book.sales[0], changed, now) fails Refusal { reason: :too_late, .. }
  }

  expect book.change_sale(book.sales[0], sale_at(100, 800, 11), now) fails Refusal {
    reason: :not_enough_stock,
    ..,
  }

  for quantity in [6, 10] {
    book.change_sale(book.sales[0], sale_at(100, 800, quantity), now)
  }

  expect book.promised() == 10
  expect book.change_sale(book.sales[0], book.sales[0], start_of(101)) fails Refusal {
    reason: :too_late,
    ..,
  }
}

test "a settled sale can't be changed, even if the clock is set back" {
  var book = with_one_sale()
  book.settle(book.sales[0], 0, start_of(101))
  expect book.change_sale(
    book.sales[0],
    sale_at(100, 800, 7),
    each(opening, start_of(100)),
  ) fails Refusal { reason: :too_late, .. }
}

test "a price change is refused if it would disqualify a sale" {
  var book = with_one_sale()
  from = each(opening, start_of(76), start_of(100), start_of(101) - 1ms)
  expect book.change_price(Change { from, price: 800 }, opening) fails Refusal {
    reason: :disqualifies_sale,
    sale: 100,
  }

  book.change_price(Change { from, price: 801 }, opening)
}

test "a low price is allowed if it's over before the look-back period, or begins after the sale" {
  var book = with_one_sale()
  book.change_price(Change { from: start_of(76), price: 1000 }, opening)
  book.change_price(Change { from: start_of(50), price: 1 }, opening)
  book.change_price(Change { from: start_of(101), price: 1 }, opening)

  // Without the rise, the low price would go on into the period.
  expect book.withdraw_price(start_of(76), opening) fails Refusal {
    reason: :disqualifies_sale,
    sale: 100,
  }

  book.withdraw_price(start_of(50), opening)
  book.withdraw_price(start_of(76), opening)
}

test "past prices can't be changed or withdrawn" {
  var book = with_one_sale()
  expect book.change_price(Change { from: opening, price: 2000 }, opening + 1ms) fails Refusal {
    reason: :too_late,
    ..,
  }

  expect book.withdraw_price(opening, opening) fails Refusal { reason: :too_late, .. }
}

test "a product has at most 5,000 price changes" {
  var book = Book(1000, 10, opening)
  for hour in 1..5_000 {
    book.change_price(Change { from: start_of(hour), price: hour }, opening)
  }

  expect book.change_price(Change { from: start_of(5_000), price: 1 }, opening) fails Refusal {
    reason: :too_many_prices,
    ..,
  }
}

test "a sale is settled once, after it ends, for no more than its quantity" {
  var book = with_one_sale()
  sale = book.sales[0]
  expect book.settle(sale, 4, start_of(101) - 1ms) fails Refusal { reason: :not_over, .. }
  expect book.settle(sale, 7, start_of(101)) fails Refusal { reason: :oversold, .. }
  book.settle(sale, 4, start_of(101))
  expect book.stock == 6 and book.promised() == 0
  expect book.settle(book.sales[0], 0, start_of(101)) fails Refusal { reason: :already_settled, .. }
  expect book.refusal(sale_at(110, 800), start_of(101))?.reason == :price_too_high
}

test "history is kept for an open sale, and then for the longest look-back period" {
  var book = with_one_sale()
  for hour in [90, 200] {
    book.change_price(Change { from: start_of(hour), price: 1000 + hour }, opening)
  }

  before = copy book
  book.forget_old(start_of(9_000))
  expect book == before

  book.settle(book.sales[0], 0, start_of(101))
  book.forget_old(start_of(101 + 90 * 24) - 1ms)
  expect book.sales.size == 1 and book.prices.changes.map(change => change.price) == [1090, 1200]
  book.forget_old(start_of(9_000))
  expect book.sales.is_empty() and book.prices.changes.map(change => change.price) == [1200]
}

test "a settled sale can't be canceled, even if the clock is set back" {
  var book = with_one_sale()
  book.settle(book.sales[0], 4, start_of(101))
  expect book.cancel_sale(100, opening) fails Refusal { reason: :already_settled, .. }
}

test "a sale that's pulled before it begins is gone, and doesn't lower the bar" {
  var book = with_one_sale()
  book.pull_sale(book.sales[0], start_of(100) - 1us)
  expect book == Book(1000, 10, opening)
}

test "a sale that's pulled while it runs keeps its units, and still lowers the bar" {
  var book = with_one_sale()
  now = each(start_of(100), start_of(101) - 1us)
  book.pull_sale(book.sales[0], now)
  expect book.sales == [Sale { ..sale_at(100, 800, 6), is_pulled: true }] and book.promised() == 6
  expect book.refusal(sale_at(110, 800), now)?.reason == :price_too_high
}

test "a sale that has ended can't be pulled, nor a settled one if the clock is set back" {
  var book = with_one_sale()
  expect book.pull_sale(book.sales[0], start_of(101)) fails Refusal { reason: :too_late, .. }
  book.settle(book.sales[0], 0, start_of(101))
  now = each(opening, start_of(100))
  expect book.pull_sale(book.sales[0], now) fails Refusal { reason: :too_late, .. }
}

test "nothing but settling alters a pulled sale, even if the clock is set back" {
  var book = with_one_sale()
  book.pull_sale(book.sales[0], start_of(100))
  (before, pulled, now) = (copy book, book.sales[0], each(opening, start_of(100)))
  for changed in [pulled, sale_at(100, 800, 6), Sale { ..pulled, quantity: 7 }, sale_at(105, 800)] {
    expect book.change_sale(pulled, changed, now) fails Refusal { reason: :too_late, .. }
  }

  expect book.cancel_sale(100, now) fails Refusal { reason: :too_late, .. }
  book.pull_sale(pulled, now)
  expect book == before
}
