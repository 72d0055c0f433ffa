// What clients are sent. Money is in kuruş, and times are Turkey's.
import format
import json { Json }
import server/http
import ./book { Book }
import ./calendar { Hour, end_of, hour_text, local_text }
import ./deal { Sale, is_lowest_recent }
import ./effects
import ./prices { Kurus }
import ./refusal { Refusal }
import ./state { Product, SaleResult }

pub type PageSize = Int where 1 <= it <= 200
pub data PageWanted is http.Query { from: Text = "", limit: PageSize = 50 }

pub data Page<T> { items: List<T>, next: Text? }
pub Page<T: Json> is Json { writes_null = true }

pub data PriceView is Json { from: Text, price: Int }

pub data ProductView is Json {
  sku: Text,
  name: Text,
  category: Text,
  price: Int?,
  stock: Int,
  promised: Int,
  prices: List<PriceView>,
  sales: List<SaleView>,
}

pub fn product_view(sku: Str, product: Product, now: Moment) -> ProductView {
  book = product.book
  ProductView {
    sku,
    name: product.name,
    category: product.category,
    price: book.prices.current(now),
    stock: book.stock,
    promised: book.promised(),
    prices: book.prices.changes.map(change => PriceView {
      from: local_text(change.from),
      price: change.price,
    }),
    sales: book.sales
      .filter(sale => not sale.is_settled)
      .sorted_by(sale => sale.hour)
      .map(sale => sale_view(book, sale)),
  }
}

pub data SaleView is Json {
  starts: Text,
  ends: Text,
  price: Int,
  quantity: Int,
  lowest_price: Kurus,
  discount: Int,
  discount_percent: Int,
  pulled: Bool?,
}

// The discount is worked out each time, since it moves with the prices and sales that come before.
pub fn sale_view(book: Book, sale: Sale) -> SaleView {
  proved require book.sales.has(sale)
  claim result.price == sale.price and result.discount == result.lowest_price - result.price
  claim is_lowest_recent(book.prices, book.sales, sale, result.lowest_price)
  claim result.pulled == if sale.is_pulled { true } else { none }

  // Shoppers are never shown a discount of nothing, or a percentage that's more than they get.
  claim result.discount > 0
  claim result.discount_percent * result.lowest_price
    <= result.discount * 100
    < (result.discount_percent + 1) * result.lowest_price

  lowest =
    deal.lowest_recent(book.prices, book.sales, sale) else panic("a confirmed sale qualifies")
  discount = lowest - sale.price
  SaleView {
    starts: hour_text(sale.hour),
    ends: local_text(end_of(sale.hour)),
    price: sale.price,
    quantity: sale.quantity,
    lowest_price: lowest,
    discount,
    discount_percent: discount * 100 / lowest,
    pulled: if sale.is_pulled { true } else { none },
  }
}

pub data DealView is Json {
  seller: Text,
  sku: Text,
  name: Text,
  category: Text,
  sale: format.Flat<SaleView>,
}

pub fn deal_view(seller_name: Str, sku: Str, product: Product, sale: Sale) -> DealView {
  proved require product.book.sales.has(sale)
  claim (result.sale.value.pulled is not none) == sale.is_pulled

  DealView {
    seller: seller_name,
    sku,
    name: product.name,
    category: product.category,
    sale: format.Flat(sale_view(product.book, sale)),
  }
}

pub data ResultView is Json {
  starts: Text,
  price: Int,
  lowest_price: Int,
  discount: Int,
  quantity: Int,
  sold: Int,
}

pub fn result_view(hour: Hour, settled: SaleResult) -> ResultView {
  claim result.price == settled.price and result.lowest_price == settled.lowest_price
  claim result.discount == result.lowest_price - result.price

  SaleResult { price, lowest_price, quantity, sold } = settled
  ResultView {
    starts: hour_text(hour),
    price,
    lowest_price,
    discount: lowest_price - price,
    quantity,
    sold,
  }
}

data EffectView is Json { starts: Text, discount_before: Int, discount: Int }

data AcceptedView<T> { view: format.Flat<T>, affects: List<EffectView>, dry_run: Bool? }
AcceptedView<T: Json> is Json

// The reply to a request that turns a product's book from `before` into `after`.
pub fn accepted<T: Json>(
  status: http.Success,
  take view: T,
  before: Book,
  after: Book,
  is_dry_run: Bool,
) -> http.Response {
  affects = effects.between(before, after).map(effect => EffectView {
    starts: hour_text(effect.hour),
    discount_before: effect.discount_before,
    discount: effect.discount,
  })

  dry_run: Bool? = if is_dry_run { true } else { none }
  http.json_of(if is_dry_run { 200 } else { status }, AcceptedView {
    view: format.Flat(view),
    affects,
    dry_run,
  })
}

data RefusalView is Json {
  error: Text,
  message: Text,
  conflicting_sale: Text?,
  highest_price: Int?,
  first_date: Text?,
  available: Int?,
}

// `available` is the stock that a sale could have. It's only shown if that's what was lacking.
pub fn refused(
  refusal: Refusal,
  highest_price: Kurus? = none,
  first_hour: Hour? = none,
  available: Int? = none,
) -> http.Response {
  view = RefusalView {
    error: refusal.reason.name,
    message: refusal.reason.message,
    conflicting_sale: refusal.sale.map(hour_text),
    highest_price,
    first_date: first_hour.map(hour_text),
    available: if refusal.reason is :not_enough_stock { available } else { none },
  }

  http.json(409, json.encode(view))
}
