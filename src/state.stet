// The stored data, and the rules that every change to it has to keep.
import server/saved_state { Tx }
import server/store
import ./policy { Category }

// The role of those who run the marketplace. Every other member is a seller.
pub const operator_role = 1

pub type State { pub categories: store.Table<Text, Category> = store.Table() }
pub State is store.Tables

pub const database = saved_state.Database<State>.new()

pub State is saved_state.Stored {
  keeps_members = true

  fn rules(before: State, after: State, edit tx: Tx) {
    State { categories } = after

    by_operator = categories.all_changes(before.categories, (_, _, _) => tx.role >= operator_role)
    tx.guard_rule("only an operator changes a category", by_operator)
  }
}
