// One product's stock, prices and sales. Only this module can change them, and the claims on Book
// hold whatever it's asked to do.
import server/store
import ./calendar { Hour, start_of }
import ./deal { Sale, is_offered, is_real_deal }
import ./prices { Kurus, Schedule }
import ./refusal { Refusal }

pub type Stock = Int where 0 <= it <= 1_000_000_000

// These quotas bound the size of a product's row, and the search for a date that works.
pub const horizon = 24h * 366
pub const max_sales = 500

pub type Book {
  pub readonly stock: Stock,
  pub readonly prices: Schedule,
  pub readonly sales: List<Sale> = [],
}
  // The same stock is never promised twice.
  claim @sales.sum(sale => sale.quantity) <= @stock
  // No confirmed sale is ever disqualified.
  claim every sale in @sales { deal.qualifies(@prices, @sales, sale) }
  // allow(slow-guard): there are at most `max_sales`.
  claim every j in 0..@sales.size {
    every i in 0..j { @sales[i].hour != @sales[j].hour }
  }

pub Book is store.Row, Equal

pub fn Book.new(price: Kurus, stock: Stock, now: Moment) -> Book {
  Book { stock, prices: Schedule(now, price) }
}

pub fn Book.promised(self) -> Int { @sales.sum(sale => sale.quantity) }

pub fn Book.sale_at(self, hour: Hour) -> Sale? { @sales.first_where(sale => sale.hour == hour) }

// Adds units that have come in, or with a negative `change`, removes some.
pub fn Book.adjust_stock(edit self, change: i32) {
  claim succeeds == (old @promised() <= old @stock + change <= 1_000_000_000)
  claim @stock == if succeeds { old @stock + change } else { old @stock }

  stock = @stock + Int(change)
  if stock < @promised() { fail Refusal { reason: :not_enough_stock } }
  @stock = Stock.of(stock) else fail Refusal { reason: :too_much_stock }
}

// The product can have `sale` if, with it added, the whole history is still in order.
pub spec fn Book.can_add(self, sale: Sale, now: Moment) -> Bool {
  now < start_of(sale.hour) <= now + horizon
    and @sales.size < max_sales
    and (every other in @sales { other.hour != sale.hour })
    and @promised() + sale.quantity <= @stock
    and every each in @sales + [sale] { is_real_deal(@prices, @sales + [sale], each) }
}

// It only compares `sale` with each later one, since those already pass against everything else.
pub fn Book.refusal(self, sale: Sale, now: Moment) -> Refusal? {
  claim (result is none) == @can_add(sale, now)

  start = start_of(sale.hour)
  if start <= now { return Refusal { reason: :too_late } }
  if start > now + horizon { return Refusal { reason: :too_far_ahead } }
  if @sale_at(sale.hour) is not none { return Refusal { reason: :already_booked, sale: sale.hour } }
  if @sales.size >= max_sales { return Refusal { reason: :too_many_sales } }
  if @promised() + sale.quantity > @stock { return Refusal { reason: :not_enough_stock } }
  if not deal.qualifies(@prices, @sales, sale) { return Refusal { reason: :price_too_high } }
  spoiled = try @sales.first_where(later => sale.disqualifies(later))
  Refusal { reason: :disqualifies_sale, sale: spoiled.hour }
}

pub fn Book.add_sale(edit self, sale: Sale, now: Moment) {
  claim succeeds == (old self).can_add(sale, now)
  claim @sales == if succeeds { old @sales + [sale] } else { old @sales }
  claim @prices == old @prices and @stock == old @stock

  if @refusal(sale, now) is some(refusal) { fail refusal }
  @sales.push(sale)
}
