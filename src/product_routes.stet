// The routes by which a seller lists products, and keeps their prices and stock up to date.
import error
import json { Json }
import time
import server/http { Request, Response, SignedIn }
import server/saved_state { Tx }
import server/verbs { Verbs }
import ./access
import ./book { Book, Stock }
import ./editing { edit_book, edit_product }
import ./policy { CategoryName }
import ./prices { Change, Kurus }
import ./state { database, Product, ProductName, Sku }
import ./views { ProductView, product_view }
import ./writes { NoBody }

pub fn add_routes(edit router: http.Router<Text>) {
  router.write("POST /products", create)
  router.read("GET /products", list)
  router.read("GET /products/:sku", show)
  router.write("POST /products/:sku/stock", adjust_stock)
  router.write("POST /products/:sku/prices", set_price)
  router.write("DELETE /products/:sku/prices/:from", withdraw_price)
}

data NewProduct is Json {
  sku: Sku,
  name: ProductName,
  category: CategoryName,
  price: Kurus,
  stock: Stock,
}

fn create(caller: SignedIn<Text>, request: Request, new: NewProduct) -> Response {
  database.write(request, caller, (state, tx) => {
    permit = access.permit_to_sell(state, tx)
    _ = error.check_field("category", state.categories.get(new.category), "isn't a category")

    // Listing it again would wipe out the prices that its deals are judged by.
    if state.products.has((permit.seller(), new.sku)) {
      fail error.conflict("You already have a product with that SKU.", code: "sku_taken")
    }

    product = Product {
      name: new.name,
      category: new.category,
      book: Book(new.price, new.stock, tx.now),
    }

    access.save_product(edit state, permit, new.sku, product)
    http.json_of(201, product_view(new.sku, product, tx.now))
  })
}

data ProductLine is Json { sku: Text, name: Text, category: Text }

fn list(
  caller: SignedIn<Text>,
  request: Request,
  wanted: views.PageWanted,
) -> views.Page<ProductLine> {
  database.read(request, state => {
    permit = access.permit_to_read(caller)
    rows = state.products.all().under(permit.seller())
    page = rows.page(wanted.from, wanted.limit, ((_, sku), stored) => {
      product = try access.read_own(permit, stored)
      ProductLine { sku, name: product.name, category: product.category }
    })

    views.Page { items: page.items, next: page.next }
  })
}

fn show(caller: SignedIn<Text>, request: Request, sku: Sku) -> ProductView {
  now = Clock.now()
  database.read(request, state => {
    product_view(sku, access.product(state, access.permit_to_read(caller), sku), now)
  })
}

// It's a difference and not a new total, so that a stale count can't bring back units that were
// sold.
data StockRequest { difference: i32 }
StockRequest is Json { difference as "change" }

fn adjust_stock(
  caller: SignedIn<Text>,
  request: Request,
  sku: Sku,
  wanted: StockRequest,
) -> Response {
  edit_book(caller, request, sku, (book, _) => book.adjust_stock(wanted.difference))
}

data PriceRequest { price: Kurus, from: time.Timestamp?, dry_run: Bool = false }
PriceRequest is Json { null_is_none = false }

fn set_price(caller: SignedIn<Text>, request: Request, sku: Sku, wanted: PriceRequest) -> Response {
  database.write(request, caller, (state, tx) => {
    claim before access.save_product(_, _, _, _) { wanted.dry_run == (Tx.dry_run called) }

    if wanted.dry_run { tx.dry_run() }
    edit_product(edit state, tx, sku, product => {
      before = copy product.book
      new_price = Change { from: wanted.from?.moment() else tx.now, price: wanted.price }
      product.book.change_price(new_price, tx.now)
      views.accepted(200, product_view(sku, product, tx.now), before, product.book, wanted.dry_run)
    })
  })
}

fn withdraw_price(
  caller: SignedIn<Text>,
  request: Request,
  sku: Sku,
  from: time.Timestamp,
  _: NoBody,
) -> Response {
  edit_book(caller, request, sku, (book, now) => {
    if not book.prices.changes.any(planned => planned.from == from.moment()) {
      fail error.not_found()
    }

    book.withdraw_price(from.moment(), now)
  })
}
