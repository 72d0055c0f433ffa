// The routes by which a seller books sales, and follows them through.
import error
import json { Json }
import time
import server/http { Request, Response, SignedIn }
import server/verbs { Verbs }
import ./access { Viewer }
import ./book { Book, Stock }
import ./booking
import ./calendar { Hour, HoursOfDay }
import ./deal { Quantity, Sale }
import ./prices { Kurus }
import ./product_routes { change_book }
import ./state { database, SaleResult, Sku, State, booking_adds_one }
import ./views { Page, PageWanted, ResultView }

pub fn add_routes(edit router: http.Router<Text>) {
  router.write("POST /products/:sku/sales", request_sale)
  router.write("DELETE /products/:sku/sales/:starts", cancel)
  router.write("POST /products/:sku/sales/:starts/result", settle)
  router.read("GET /products/:sku/results", list_results)
}

data SaleRequest is Json {
  starts: time.Timestamp,
  price: Kurus,
  quantity: Quantity,
  hours: HoursOfDay = calendar.all_day,
  dry_run: Bool = false,
}

fn request_sale(
  caller: SignedIn<Text>,
  request: Request,
  sku: Sku,
  wanted: SaleRequest,
) -> Response {
  hour = error.check_field("starts", calendar.hour_starting(wanted.starts), "must be on the hour")
  database.write(request, caller, (state, tx) => {
    if wanted.dry_run { tx.dry_run() }
    viewer = access.seller_for(state, tx)
    book_sale(
      edit state,
      viewer,
      sku,
      hour,
      wanted.price,
      wanted.quantity,
      wanted.hours,
      wanted.dry_run,
      tx.now,
    )
  })
}

// Books the sale or refuses it, and returns the reply. privacy.stet proves what that can't give
// away.
pub fn book_sale(
  edit state: State,
  viewer: Viewer,
  sku: Str,
  hour: Hour,
  price: Kurus,
  quantity: Quantity,
  hours: HoursOfDay,
  is_dry_run: Bool,
  now: Moment,
) -> Response {
  seller = viewer.seller()
  var product = access.product(state, viewer, sku)
  product.book.forget_old(now)
  sale = Sale { hour, price, quantity, terms: booking.terms_for(state, product) }
  if booking.refusal(state, seller, product, sale, now) is some(refusal) {
    return views.refused(
      refusal,
      highest_price: booking.highest_price(state, seller, product, sale, now),
      first_hour: booking.first_hour(state, seller, product, sale, hours, now),
      available: product.book.available(),
    )
  }

  before = copy product.book
  product.book.add_sale(sale, now) catch _ { panic("nothing stood in the sale's way") }
  access.save_product(edit state, viewer, sku, product)
  proof booking_adds_one(old state, state, (seller, sku), hour, calendar.midnight_of(hour))
  views.accepted(201, views.sale_view(product.book, sale), before, product.book, is_dry_run)
}

fn cancel(caller: SignedIn<Text>, request: Request, sku: Sku, starts: time.Timestamp) -> Response {
  change_book(
    caller,
    request,
    sku,
    (book, now) => book.cancel_sale(sale_starting(book, starts).hour, now),
  )
}

data Report is Json { sold: Stock }

fn settle(
  caller: SignedIn<Text>,
  request: Request,
  sku: Sku,
  starts: time.Timestamp,
  report: Report,
) -> Response {
  database.write(request, caller, (state, tx) => {
    viewer = access.writer_for(state, tx)
    var product = access.product(state, viewer, sku)
    sale = sale_starting(product.book, starts)
    result = settled(edit product.book, sale, report.sold, tx.now) catch refusal {
      return views.refused(refusal)
    }

    access.save_product(edit state, viewer, sku, product)
    access.add_result(edit state, viewer, sku, sale.hour, result)
    http.json_of(201, views.result_view(sale.hour, result))
  })
}

// Settles `sale`, and returns its record.
fn settled(edit book: Book, sale: Sale, sold: Stock, now: Moment) -> SaleResult {
  proved require book.sales.has(sale)
  claim if succeeds {
    result.sold == sold and result.is_true_of(sale, old book, book)
  }

  lowest_price = views.sale_view(book, sale).lowest_price
  book.settle(sale, sold, now)
  SaleResult { price: sale.price, lowest_price, quantity: sale.quantity, sold }
}

fn list_results(
  caller: SignedIn<Text>,
  request: Request,
  sku: Sku,
  wanted: PageWanted,
) -> Page<ResultView> {
  database.read(request, state => {
    viewer = access.viewer_for(caller)
    if not state.products.has((viewer.seller(), sku)) { fail error.not_found() }
    rows = state.results.all().under((viewer.seller(), sku)).reversed()
    page = rows.page(wanted.from, wanted.limit, ((_, _, hour), stored) => {
      views.result_view(hour, try access.read_own(viewer, stored))
    })

    Page { items: page.items, next: page.next }
  })
}

fn sale_starting(book: Book, starts: time.Timestamp) -> Sale {
  error.found(book.sale_at(error.found(calendar.hour_starting(starts))))
}
