// What clients are sent. Money is in kuruş, and times are Turkey's.
import json { Json }
import server/http
import ./calendar { local_text }
import ./state { Product }

pub type PageSize = Int where 1 <= it <= 200
pub data PageWanted is http.Query { from: Text = "", limit: PageSize = 50 }

pub data Page<T> { items: List<T>, next: Text? }
pub Page<T: Json> is Json { writes_null = true }

pub data PriceView is Json { from: Text, price: Int }

pub data ProductView is Json {
  sku: Text,
  name: Text,
  category: Text,
  price: Int?,
  stock: Int,
  promised: Int,
  prices: List<PriceView>,
}

pub fn product_view(sku: Str, product: Product, now: Moment) -> ProductView {
  book = product.book
  ProductView {
    sku,
    name: product.name,
    category: product.category,
    price: book.prices.current(now),
    stock: book.stock,
    promised: book.promised(),
    prices: book.prices.changes.map(change => PriceView {
      from: local_text(change.from),
      price: change.price,
    }),
  }
}
