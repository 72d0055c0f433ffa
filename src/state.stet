// The stored data. The rules that every change to it has to keep are in state/rules.stet.
part state/rules, state/slots, state/removal, proofs/state

import server/private_rows { Private }
import server/saved_state { Tx }
import server/store
import ./book { Book, Stock }
import ./calendar { Hour, midnight_of }
import ./deal { Quantity, Sale }
import ./history
import ./policy { Category, Policy, first_policy }
import ./prices { Kurus }

// The role of those who run the marketplace. Every other member is a seller.
pub const operator_role = 1

pub type Sku = Text
  where 1 <= it.size <= 64 and it.bytes.all(c => c is 'a'..='z' | 'A'..='Z' | '0'..='9' | '-' | '_')

pub type ProductName = Text where 1 <= it.char_count() <= 200

pub data Product { name: ProductName, category: Text, book: Book }

// The lasting record of a settled sale.
pub data SaleResult { price: Kurus, lowest_price: Kurus, quantity: Quantity, sold: Stock }

// Only claims can call this, so it shows nobody anything.
pub spec fn product_in(stored: Private<Product>) -> Product? {
  stored.read(private_rows.read_as(stored.owner))
}

pub type State {
  pub policy: Policy = first_policy,
  pub categories: store.Table<Text, Category> = store.Table(),

  // The key is the seller's id and the SKU.
  pub products: store.Table<(Text, Text), Private<Product>, store.InMemory, Slots> = store.Table(),

  // The key is the product's, and the sale's hour.
  pub results: store.Table<(Text, Text, Hour), Private<SaleResult>> = store.Table(),

  // When a product was last listed or changed, or an earlier time that the operator has since
  // accepted as right.
  pub last_saved: Moment = Moment.epoch(),
}

pub State is store.Tables

pub const database = saved_state.Database<State>.new()

pub fn State.category(self, name: Str) -> Category {
  @categories.get(name) else panic("a product's category is never removed")
}

// Whether the product has had a sale settled in `hour`, even one that it has since forgotten.
pub fn State.has_result(self, seller: Str, sku: Str, hour: Hour) -> Bool {
  @results.has((seller, sku, hour))
}
