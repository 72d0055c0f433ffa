// The stored data, and the rules that every change to it has to keep.
import server/private_rows { Private }
import server/saved_state { Tx }
import server/store
import ./book { Book }
import ./policy { Category, Policy, first_policy }

// The role of those who run the marketplace. Every other member is a seller.
pub const operator_role = 1

pub type Sku = Text
  where 1 <= it.size <= 64 and it.bytes.all(c => c is 'a'..='z' | 'A'..='Z' | '0'..='9' | '-' | '_')

pub type ProductName = Text where 1 <= it.char_count() <= 200

pub data Product { name: ProductName, category: Text, book: Book }

const max_products = 10_000

pub type State {
  pub policy: Policy = first_policy,
  pub categories: store.Table<Text, Category> = store.Table(),

  // The key is the seller's id and the SKU.
  pub products: store.Table<(Text, Text), Private<Product>> = store.Table(),
}

pub State is store.Tables

pub const database = saved_state.Database<State>.new()

pub State is saved_state.Stored {
  keeps_members = true

  fn rules(before: State, after: State, edit tx: Tx) {
    State { policy, categories, products } = after

    same_policy =
      policy == before.policy and categories.all_changes(before.categories, (_, _, _) => false)
    tx.guard_rule("only an operator changes the policy", same_policy or tx.role >= operator_role)

    only_own = products.all_changes(before.products, ((seller, _), _, _) => seller == tx.user_id)
      and products.all_new_values(before.products, row => row.owner, owner => owner == tx.user_id)
    kept_only_own = tx.keeps_rule("a seller changes only their own products", only_own)
    proved require kept_only_own

    tx.guard_rule(
      "a seller has at most 10,000 products",
      products.count_under(tx.user_id) <= max_products,
      message: "You have too many products.",
    )
  }
}
