// The steps that a seller's edits to a product's prices, stock and sales have in common.
import error
import server/http { Request, Response, SignedIn }
import server/saved_state { Tx }
import ./access
import ./book { Book }
import ./refusal { Refusal }
import ./state { database, Product, State }
import ./views

// Has the caller's product forget its old history, applies an edit and saves it. Returns the reply
// that `apply` made, or else its refusal.
pub fn edit_product(
  edit state: State,
  tx: Tx,
  sku: Str,
  apply: fn(edit Product) -> Response fails Refusal | error.Error,
) -> Response {
  permit = access.permit_to_write(state, tx)
  var product = access.product(state, permit, sku)
  product.book.forget_old(tx.now)
  reply = apply(edit product) catch Refusal(refusal) { return views.refused(refusal) }
  access.save_product(edit state, permit, sku, product)
  reply
}

// The whole of a route that makes one edit to a product's book, and replies with the product.
pub fn edit_book(
  caller: SignedIn<Text>,
  request: Request,
  sku: Str,
  apply: fn(edit Book, Moment) fails Refusal | error.Error,
) -> Response {
  database.write(request, caller, (state, tx) => {
    edit_product(edit state, tx, sku, product => {
      apply(edit product.book, tx.now)
      http.json_of(200, views.product_view(sku, product, tx.now))
    })
  })
}
