// The stored data, and the rules that every change to it has to keep.
import server/saved_state { Tx }
import server/store
import ./policy { Category, Policy, first_policy }

// The role of those who run the marketplace. Every other member is a seller.
pub const operator_role = 1

pub type State {
  pub policy: Policy = first_policy,
  pub categories: store.Table<Text, Category> = store.Table(),
}

pub State is store.Tables

pub const database = saved_state.Database<State>.new()

pub State is saved_state.Stored {
  keeps_members = true

  fn rules(before: State, after: State, edit tx: Tx) {
    State { policy, categories } = after

    same_policy =
      policy == before.policy and categories.all_changes(before.categories, (_, _, _) => false)
    tx.guard_rule("only an operator changes the policy", same_policy or tx.role >= operator_role)
  }
}
