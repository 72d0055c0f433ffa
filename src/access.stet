// Who may see what. Handlers look inside a seller's rows only through these functions.
import error
import server/http
import server/private_rows { Private, Reader }
import server/saved_state { Tx }
import ./state { Product, State }

// The seller who is asking. The field is private, so that handlers can't read a row themselves.
pub check Viewer { reader: Reader }

pub fn viewer_for(caller: http.SignedIn<Text>) -> Viewer {
  claim result.reader.owner == caller.id

  Viewer { reader: private_rows.read_as(caller.id) }
}

// Who a change is for, which a handler can't set.
pub fn writer_for(tx: Tx) -> Viewer {
  claim result.reader.owner == tx.user_id

  Viewer { reader: private_rows.read_as(tx.user_id) }
}

pub fn Viewer.seller(self) -> Str { @reader.owner }

pub fn read_own<T: Copy>(viewer: Viewer, stored: Private<T>) -> T? {
  claim if result is not none { stored.owner == viewer.reader.owner }

  stored.read(viewer.reader)
}

// Each seller has their own SKUs, so another seller's gets 404.
pub fn product(state: State, viewer: Viewer, sku: Str) -> Product {
  stored = error.found(state.products.get((viewer.seller(), sku)))
  error.found(read_own(viewer, stored))
}

pub fn save_product(edit state: State, viewer: Viewer, sku: Str, take saved: Product) {
  state.products.put((viewer.seller(), sku), Private(viewer.seller(), saved))
}
