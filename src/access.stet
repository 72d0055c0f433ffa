// Who may see what. Handlers look inside a seller's rows only through these functions.
import error
import server/http
import server/members { Member, Members }
import server/private_rows { Private, Reader }
import server/saved_state { Tx }
import ./calendar { Hour, hour_of }
import ./state { Product, SaleResult, State, operator_role, product_in, saving_takes_own_slots }
import ./views { DealView }

// Lets a request read and save one seller's rows. The field is private, so that handlers can't read
// a row themselves.
pub check Permit { reader: Reader }

// The caller's own rows, for a route that only reads.
pub fn permit_to_read(caller: http.SignedIn<Text>) -> Permit {
  claim result.reader.owner == caller.id

  Permit { reader: private_rows.read_as(caller.id) }
}

// The rows of the member that a write is made for, which a handler can't set. Nobody may change a
// product while the clock is behind, since what shoppers have already seen would look as if it were
// still to come.
pub fn permit_to_write(state: State, tx: Tx) -> Permit {
  claim succeeds == (state.last_saved <= tx.now)
  claim if succeeds { result.reader.owner == tx.user_id }

  if tx.now < state.last_saved {
    fail error.with_client_message(
      error.unavailable("the clock is behind the last change to a product", code: "clock_behind"),
      "The server's clock is behind, so products can't be changed for now.",
    )
  }

  Permit { reader: private_rows.read_as(tx.user_id) }
}

// A seller's own rows, to list a product, or to request or change a sale. The operator sees every
// booking, so gets 403.
pub fn permit_to_sell(state: State, tx: Tx) -> Permit {
  if tx.role >= operator_role { fail error.forbidden("The operator can't sell.") }
  permit_to_write(state, tx)
}

// The named seller's rows, for the operator to pull one of their sales. `State.rules` lets them
// save nothing else with it. Like any write to a product, it's refused while the clock is behind.
pub fn permit_to_pull(state: State, tx: Tx, seller_name: Str) -> (Permit, Member) {
  if tx.role < operator_role { fail error.forbidden() }
  _ = permit_to_write(state, tx)
  seller = seller_named(tx.members, seller_name)
  (Permit { reader: private_rows.read_as(seller.id) }, seller)
}

// The seller with exactly this name, or else 404. The library ignores case by English rules, which
// take ILIK for ilik, though in Turkish it's ılık.
pub fn seller_named(sellers: Members, name: Str) -> Member {
  claim if succeeds { result.name == name }

  seller = error.found(sellers.any_by_name(name))
  if seller.name != name { fail error.not_found() }
  seller
}

pub fn Permit.seller(self) -> Str { @reader.owner }

pub fn read_own<T: Copy>(permit: Permit, stored: Private<T>) -> T? {
  claim if result is not none { stored.owner == permit.reader.owner }

  stored.read(permit.reader)
}

// Each seller has their own SKUs, so another seller's gets 404.
pub fn product(state: State, permit: Permit, sku: Str) -> Product {
  claim if succeeds {
    state.products.row((permit.seller(), sku)) is some(stored) and product_in(stored) == result
  }

  stored = error.found(state.products.get((permit.seller(), sku)))
  error.found(read_own(permit, stored))
}

pub fn save_product(edit state: State, permit: Permit, sku: Str, take saved: Product) {
  spec key = (permit.seller(), sku)
  claim state.products.differs_only_at((old state).products, key)
  claim state.products.row(key) is some(stored)
    and product_in(stored) == old saved
    and stored.owner == permit.seller()
  claim identical(state, State { ..old state, products: state.products })
  claim if (old state).has_room_for(key, old saved) { state.overbooks_nothing(old state) }

  state.products.put((permit.seller(), sku), Private(permit.seller(), saved))
  proof saving_takes_own_slots(old state, state, key, old saved)
}

pub fn add_result(edit state: State, permit: Permit, sku: Str, hour: Hour, record: SaleResult) {
  spec key = (permit.seller(), sku, hour)
  claim not (old state).results.contents().has(key)
  claim state.results.differs_only_at((old state).results, key)
  claim state.results.row(key) is some(stored) and stored.read(permit.reader) == record
  claim identical(state, State { ..old state, results: state.results })

  state.results.insert((permit.seller(), sku, hour), Private(permit.seller(), record))
}

// A deal is public only while it runs, so that rivals and shoppers can't plan around it.
pub fn running_deals(state: State, sellers: Members, now: Moment) -> List<DealView> {
  claim every deal in result { deal.sale.value.pulled is none }

  unsettled_deals(state, sellers, hour_of(now)).filter(deal => deal.sale.value.pulled is none)
}

pub fn booked_deals(
  _: http.Staff<Text>,
  state: State,
  sellers: Members,
  hour: Hour,
) -> List<DealView> {
  unsettled_deals(state, sellers, hour)
}

fn unsettled_deals(state: State, sellers: Members, hour: Hour) -> List<DealView> {
  var deals = List<DealView>()
  for row in state.products.all_with_key(it => it.hour, hour) {
    ((seller_id, sku), stored) = (row.key(), row.value())
    seller = sellers.get(seller_id) else continue  // A removed seller's rows outlast them briefly.
    listed = stored.read(private_rows.read_as(stored.owner)) else panic("it's read as its owner")
    sale = listed.book.sale_at(hour) else panic("the index is of the product's sales")
    if sale.is_settled { continue }
    deals.push(views.deal_view(seller.name, sku, listed, sale))
  }

  deals
}
