// No method of a Book loses history, so these put together books that weren't made from each other.
import ./prices { Change }
import ./samples { sale_at }

const long_after = 101 + 90 * 24

// A product that has been 1,000 kuruş since hour 0.
fn with_sales(sales: [Sale]) -> Book {
  var book = Book(1000, 10, start_of(0))
  for sale in sales { book.add_sale(sale, start_of(0)) }
  book
}

const pulled_sale = Sale { ..sale_at(100), is_pulled: true }

fn with_settled_sale() -> Book { with_sales([Sale { ..sale_at(100), is_settled: true }]) }

test "a price can be changed until its moment has passed" {
  var changed = with_sales([])
  changed.change_price(Change { from: start_of(50), price: 2000 }, start_of(0))
  (before, after) = each((with_sales([]), changed), (changed, with_sales([])))
  expect is_kept(before, after, start_of(50))
  expect not is_kept(before, after, start_of(50) + 1us)
}

test "a sale can be added or canceled until it begins" {
  (none_booked, one_booked) = (with_sales([]), with_sales([sale_at(100)]))
  (before, after) = each((none_booked, one_booked), (one_booked, none_booked))
  expect is_kept(before, after, start_of(100) - 1us)
  expect not is_kept(before, after, start_of(each(100, 9_000)))
}

test "a sale's price and terms are fixed once it begins" {
  altered = each(
    sale_at(100, 900),
    sale_at(100, 700),
    sale_at(100, 700, quantity: 2),
    sale_at(100, look_back_days: 2),
  )

  (before, after) = (with_sales([sale_at(100)]), with_sales([altered]))
  expect is_kept(before, after, start_of(100) - 1us)
  expect not is_kept(before, after, start_of(each(100, 101)))
}

test "a sale's quantity can fall until it begins, and rise until it ends" {
  (fewer, more) = (with_sales([sale_at(100)]), with_sales([sale_at(100, quantity: 2)]))
  expect is_kept(more, fewer, start_of(100) - 1us) and not is_kept(more, fewer, start_of(100))
  expect is_kept(fewer, more, start_of(101) - 1us) and not is_kept(fewer, more, start_of(101))

  settled = with_sales([Sale { ..sale_at(100), quantity: 2, is_settled: true }])
  before = each(fewer, with_settled_sale())
  expect not is_kept(before, settled, start_of(each(1, 100, 101)))
}

test "a sale is settled once it has ended, and stays so" {
  open = with_sales([sale_at(100)])
  expect is_kept(open, with_settled_sale(), start_of(101))
  expect not is_kept(open, with_settled_sale(), start_of(101) - 1us)
  expect not is_kept(with_settled_sale(), open, start_of(101))
  expect not is_kept(with_sales([]), with_settled_sale(), start_of(1))
}

test "a sale is marked as pulled only while it runs" {
  (open, pulled) = (with_sales([sale_at(100)]), with_sales([pulled_sale]))
  expect is_kept(open, pulled, each(start_of(100), start_of(101) - 1us))
  expect not is_kept(open, pulled, each(start_of(100) - 1us, start_of(101)))
  expect not is_kept(with_sales([]), pulled, start_of(1))
}

test "a pulled sale can only be settled, whatever the clock says" {
  pulled = with_sales([pulled_sale])
  expect is_kept(pulled, with_sales([Sale { ..pulled_sale, is_settled: true }]), start_of(101))
  altered = each(
    with_sales([]),
    with_sales([sale_at(100)]),
    with_sales([Sale { ..pulled_sale, quantity: 2 }]),
    with_settled_sale(),
  )

  expect not is_kept(pulled, altered, start_of(each(99, 100, 101)))
}

test "a settled sale and an old price can be forgotten after 90 days" {
  expect is_kept(with_settled_sale(), with_sales([]), start_of(long_after))
  expect not is_kept(with_settled_sale(), with_sales([]), start_of(long_after) - 1us)

  shortened = Book(1000, 10, start_of(101))
  expect is_kept(with_sales([]), shortened, start_of(long_after))
  expect not is_kept(with_sales([]), shortened, start_of(long_after) - 1us)
}

test "a new product has no past" {
  expect is_blank(with_sales([sale_at(100)]), start_of(0))
  expect not is_blank(with_sales([]), start_of(0) + 1us)
  expect not is_blank(with_settled_sale(), start_of(0))
}
