// The routes by which a seller books sales, and follows them through, and the operator pulls one.
import error
import json { Json }
import time
import server/http { Request, Response, SignedIn, Staff }
import server/saved_state { Tx }
import server/verbs { Verbs }
import ./access { Permit }
import ./book { Book, Stock }
import ./booking { Bid, Context }
import ./calendar { Hour, HoursOfDay, midnight_of }
import ./deal { Quantity, Sale }
import ./editing { edit_book }
import ./prices { Kurus }
import ./state {
  database, Product, SaleResult, Sku, State, booking_adds_one, product_in, replaces_one_sale,
}
import ./views { Page, PageWanted, ResultView }
import ./writes { NoBody }

pub fn add_routes(edit router: http.Router<Text>) {
  router.write("POST /products/:sku/sales", request_sale)
  router.write("POST /products/:sku/sales/:starts/change", request_change)
  router.write("DELETE /products/:sku/sales/:starts", cancel)
  router.write("POST /products/:sku/sales/:starts/result", settle)
  router.read("GET /products/:sku/results", list_results)
  router.write("POST /sellers/:name/products/:sku/sales/:starts/pull", pull)
}

data SaleRequest is Json {
  starts: time.Timestamp,
  price: Kurus,
  quantity: Quantity,
  hours: HoursOfDay = calendar.all_day,
  dry_run: Bool = false,
}

// A `SaleRequest` whose time is known to be on the hour.
pub data NewSale {
  hour: Hour,
  price: Kurus,
  quantity: Quantity,
  hours: HoursOfDay,
  is_dry_run: Bool,
}

fn request_sale(
  caller: SignedIn<Text>,
  request: Request,
  sku: Sku,
  wanted: SaleRequest,
) -> Response {
  asked = NewSale {
    hour: hour_wanted(wanted.starts),
    price: wanted.price,
    quantity: wanted.quantity,
    hours: wanted.hours,
    is_dry_run: wanted.dry_run,
  }

  database.write(request, caller, (state, tx) => {
    claim before access.save_product(_, _, _, _) { wanted.dry_run == (Tx.dry_run called) }

    if wanted.dry_run { tx.dry_run() }
    permit = access.permit_to_sell(state, tx)
    book_sale(edit state, permit, sku, asked, tx.now)
  })
}

// Books the sale or refuses it, and returns the reply. privacy.stet proves what that can't give
// away.
pub fn book_sale(
  edit state: State,
  permit: Permit,
  sku: Str,
  asked: NewSale,
  now: Moment,
) -> Response {
  seller = permit.seller()
  var product = access.product(state, permit, sku)
  product.book.forget_old(now)
  NewSale { hour, price, quantity, hours, is_dry_run } = asked
  bid = Bid { hour, price, quantity, terms: booking.terms_for(state, product) }
  context = Context { state, seller, sku, product, now }
  if refusal_with_offers(context, bid, hours) is some(reply) { return reply }

  sale = bid.sale()
  before = copy product.book
  product.book.add_sale(sale, now) catch _ { panic("nothing stood in the sale's way") }
  access.save_product(edit state, permit, sku, product)
  proof booking_adds_one(old state, state, (seller, sku), hour, midnight_of(hour), none)
  views.accepted(201, views.sale_view(product.book, sale), before, product.book, is_dry_run)
}

// Returns none if the bid would be accepted.
pub fn refusal_with_offers(context: Context, bid: Bid, hours: HoursOfDay) -> Response? {
  views.refused(
    try context.refusal(bid),
    highest_price: context.highest_price(bid),
    first_hour: context.first_hour(bid, hours),
    available: context.product.book.available(),
  )
}

data ChangeRequest {
  starts: time.Timestamp?,
  price: Kurus?,
  quantity: Quantity?,
  hours: HoursOfDay = calendar.all_day,
  dry_run: Bool = false,
}

ChangeRequest is Json { null_is_none = false }

// A `ChangeRequest` for the sale that begins at `old_start`. What's none stays as it is.
pub data SaleChange {
  old_start: time.Timestamp,
  hour: Hour?,
  price: Kurus?,
  quantity: Quantity?,
  hours: HoursOfDay,
  is_dry_run: Bool,
}

fn request_change(
  caller: SignedIn<Text>,
  request: Request,
  sku: Sku,
  starts: time.Timestamp,
  wanted: ChangeRequest,
) -> Response {
  if wanted.starts is none and wanted.price is none and wanted.quantity is none {
    fail error.bad_request("Send at least one of starts, price and quantity.")
  }

  asked = SaleChange {
    old_start: starts,
    hour: wanted.starts.map(hour_wanted),
    price: wanted.price,
    quantity: wanted.quantity,
    hours: wanted.hours,
    is_dry_run: wanted.dry_run,
  }

  database.write(request, caller, (state, tx) => {
    claim before access.save_product(_, _, _, _) { wanted.dry_run == (Tx.dry_run called) }

    if wanted.dry_run { tx.dry_run() }
    permit = access.permit_to_sell(state, tx)
    change_sale(edit state, permit, sku, asked, tx.now)
  })
}

// Changes the sale or refuses to, and returns the reply. exactness.stet proves what that leaves.
pub fn change_sale(
  edit state: State,
  permit: Permit,
  sku: Str,
  asked: SaleChange,
  now: Moment,
) -> Response {
  seller = permit.seller()
  var product = access.product(state, permit, sku)
  spec saved = product.book
  product.book.forget_old(now)
  was = sale_starting(product.book, asked.old_start)
  bid = Bid {
    hour: asked.hour else was.hour,
    price: asked.price else was.price,
    quantity: asked.quantity else was.quantity,
    terms: booking.terms_for(state, product),
    replaces: was,
  }

  // A sale that has begun can't move or change its price, so there's nothing to offer it.
  rest = Product { ..product, book: product.book.without(was) }
  context = Context { state, seller, sku, product: rest, now }
  if was.is_coming(now) and refusal_with_offers(context, bid, asked.hours) is some(reply) {
    return reply
  }

  sale = bid.sale()
  before = copy product.book
  product.book.change_sale(was, sale, now) catch refusal {
    return views.refused(refusal, available: rest.book.available())
  }

  prove replaces_one_sale(saved, product.book, was, sale)
  access.save_product(edit state, permit, sku, product)
  spec midnight = midnight_of(sale.hour)
  proof booking_adds_one(old state, state, (seller, sku), sale.hour, midnight, was.hour)
  views.accepted(200, views.sale_view(product.book, sale), before, product.book, asked.is_dry_run)
}

fn cancel(
  caller: SignedIn<Text>,
  request: Request,
  sku: Sku,
  starts: time.Timestamp,
  _: NoBody,
) -> Response {
  edit_book(
    caller,
    request,
    sku,
    (book, now) => book.cancel_sale(sale_starting(book, starts).hour, now),
  )
}

// It doesn't forget old history, since `State.rules` lets the operator alter nothing of a seller's
// product but the sale that's pulled.
fn pull(
  caller: Staff<Text>,
  request: Request,
  name: Str,
  sku: Sku,
  starts: time.Timestamp,
  _: NoBody,
) -> Response {
  database.write(request, caller, (state, tx) => {
    // What's saved is the stored product with just the sale in the path pulled.
    claim before access.save_product(stored, granted, saved_sku, saved) {
      saved_sku == sku
        and stored.products.row((granted.seller(), sku)) is some(row)
        and product_in(row) is some(was)
        and any named in was.book.sales {
          calendar.hour_starting(starts) == named.hour
            and saved.book.has_pulled(was.book, named, old tx.now)
        }
    }

    (permit, seller) = access.permit_to_pull(state, tx, name)
    var product = access.product(state, permit, sku)
    sale = sale_starting(product.book, starts)

    // A coming sale is dropped and not marked, so the reply is built while it's still in the book,
    // and marked here.
    var shown = views.deal_view(seller.name, sku, product, sale)
    shown.sale.value.pulled = true
    product.book.pull_sale(sale, tx.now) catch refusal { return views.refused(refusal) }
    access.save_product(edit state, permit, sku, product)
    http.json_of(200, shown)
  })
}

data Report is Json { sold: Stock }

// It doesn't forget old history. Settling adds no price or sale, so it needs no room under the
// quotas, and `State.rules` only takes a result along with its settled sale, which forgetting could
// drop.
fn settle(
  caller: SignedIn<Text>,
  request: Request,
  sku: Sku,
  starts: time.Timestamp,
  report: Report,
) -> Response {
  database.write(request, caller, (state, tx) => {
    permit = access.permit_to_write(state, tx)
    var product = access.product(state, permit, sku)
    sale = sale_starting(product.book, starts)
    result = settled(edit product.book, sale, report.sold, tx.now) catch refusal {
      return views.refused(refusal)
    }

    access.save_product(edit state, permit, sku, product)
    access.add_result(edit state, permit, sku, sale.hour, result)
    http.json_of(201, views.result_view(sale.hour, result))
  })
}

// Settles `sale`, and returns its record.
fn settled(edit book: Book, sale: Sale, sold: Stock, now: Moment) -> SaleResult {
  proved require book.sales.has(sale)
  claim if succeeds {
    result.sold == sold and result.is_true_of(sale, old book, book)
  }

  lowest_price = views.sale_view(book, sale).lowest_price
  book.settle(sale, sold, now)
  SaleResult { price: sale.price, lowest_price, quantity: sale.quantity, sold }
}

fn list_results(
  caller: SignedIn<Text>,
  request: Request,
  sku: Sku,
  wanted: PageWanted,
) -> Page<ResultView> {
  database.read(request, state => {
    permit = access.permit_to_read(caller)
    if not state.products.has((permit.seller(), sku)) { fail error.not_found() }
    rows = state.results.all().under((permit.seller(), sku)).reversed()
    page = rows.page(wanted.from, wanted.limit, ((_, _, hour), stored) => {
      views.result_view(hour, try access.read_own(permit, stored))
    })

    Page { items: page.items, next: page.next }
  })
}

fn hour_wanted(starts: time.Timestamp) -> Hour {
  error.check_field("starts", calendar.hour_starting(starts), "must be on the hour")
}

fn sale_starting(book: Book, starts: time.Timestamp) -> Sale {
  error.found(book.sale_at(error.found(calendar.hour_starting(starts))))
}
