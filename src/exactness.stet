// Proves that a change leaves a seller with exactly the sale that they asked for, or exactly the
// one that they had. Nothing calls this code. As a claim on `change_sale` it would hide that
// function's body from the proofs of `State.rules`.
import ./access { Permit }
import ./book { Book }
import ./calendar { Hour }
import ./sale_routes { SaleChange, change_sale }
import ./state { State, product_in }

// Whether the sale in `hour` has become what was asked for, and the other open ones are as they
// were.
pub spec fn is_made(asked: SaleChange, hour: Hour, before: Book, after: Book) -> Bool {
  any was in before.sales {
    was.hour == hour and any sale in after.sales {
      sale.hour == (asked.hour else hour)
        and sale.price == (asked.price else was.price)
        and sale.quantity == (asked.quantity else was.quantity)
        and not sale.is_settled
        and (every other in after.sales {
          other == sale or (other != was and before.sales.has(other))
        })
        and every other in before.sales {
          other == was or other.is_settled or after.sales.has(other)
        }
    }
  }
}

// Returns whether the change was accepted.
pub fn change_is_exact(
  edit state: State,
  permit: Permit,
  sku: Str,
  asked: SaleChange,
  now: Moment,
) -> Bool {
  spec key = (permit.seller(), sku)
  claim if succeeds and result {
    state.products.differs_only_at((old state).products, key)
      and (old state).products.row(key) is some(old_row)
      and state.products.row(key) is some(new_row)
      and product_in(old_row) is some(before)
      and product_in(new_row) is some(after)
      and calendar.hour_starting(asked.old_start) is some(hour)
      and is_made(asked, hour, before.book, after.book)
  } else {
    identical(state, old state)
  }

  change_sale(edit state, permit, sku, asked, now).status == 200
}
