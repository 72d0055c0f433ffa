// Deleting what a removed seller leaves behind.
part of state

// Other writes wait for a batch. Each of a product's 500 sales is two more rows, in the date book.
const products_per_batch = 8
const results_per_batch = 1_000

// Deletes a batch of a removed seller's rows, and returns whether there may be more. Their products
// go first, which frees their slots. The library calls it as that seller.
pub fn State.remove_seller_batch(edit self, edit tx: Tx, _seller: Str) -> Bool {
  require tx.members.get(tx.user_id) is none

  // A new table won't compile until it's listed here.
  State { policy: _, categories: _, products: _, results: _, last_saved: _ } = self
  if not @products.remove_range(:under(tx.user_id), products_per_batch).is_empty() { return true }
  not @results.remove_range(:under(tx.user_id), results_per_batch).is_empty()
}
