# Notes

## Open questions
None.

## Rules that must always hold
1. A deal is cheaper than every price that its product had in the look-back period, whether that was
   a regular price or another sale's. Its advertised discount is exactly the lowest of those prices
   less its own, in whole kuruş.
2. A price that shoppers have been offered is never rewritten, or lost while a sale could look back
   at it. So under a right clock, once they've been shown a deal, its price and discount never change
   and later sales must undercut it, however slow the disk is, and even if the deal is then pulled.
   A sale that's pulled before it begins was never offered, and doesn't count.
3. Once a sale is confirmed, no later sale, price change or change of policy disqualifies it.
4. The same stock is never promised twice.
5. No sale is booked or moved if the hour is full, for the marketplace or for the category, if its
   product is too new, or if that takes its seller over the day's limit, under the policy in force.
6. A sale is booked, moved or raised in price under the policy and category in force. Otherwise it
   keeps its look-back period and least discount.
7. The reason that's given for a refusal is true, and a sale that it names is really in the way. A
   price or a date that's offered instead really works, and no higher price does, nor any earlier
   date at the hours of the day that the seller asked for.
8. A change leaves a seller with exactly the sale that they asked for, or exactly the one that they
   had. Nothing else alters a sale's hour, price, quantity or terms. Once a sale has begun, only its
   quantity can change, and only upward until it ends or is pulled.
9. Every rule for a booking, and for a refusal's reason and offers, holds for a change too, as if the
   old sale were gone. The exceptions are that a sale that stays in its hour keeps its slot, that it
   may keep its terms (6), and that one that has begun follows 8 and gets no offers.
10. Every sale that's booked, and that runs, can be settled. Its record has the discount that shoppers
    saw, and never changes. README.md has the exception for data from an earlier release.
11. No seller can see another's plans or change their products.
12. The operator lists no product and books no sale. Only they can pull a sale, and they have no other
    way to change a sale or another member's product.
13. Once a deal is pulled, shoppers aren't shown it again, unless its seller books it anew. A pull
    leaves the product's stock and regular prices as they were, and every other sale's hour, price
    and quantity.
14. No change to a product is saved at an earlier time than the last one, unless the operator has
    accepted the clock since.
15. A write that's sent with `"dry_run": true`, or with `dry_run` in its address, changes nothing, on
    any route. A dry run that's taken answers as the real request would.

## Other rules
- A look-back period ends as its sale begins. A price counts if it's in force at any moment of it,
  even that of a sale that sold nothing, and the regular price counts during earlier sales too.
- To undercut a price is to be at least one kuruş below it.
- Until a sale begins, its discount can shrink or grow with the prices and sales before it. A booking
  guarantees the hour, the price and the stock.
- A change is judged by the time at which it gets its turn to be saved, however long the save takes.
- `GET /deals` gets 504 after 30 seconds of waiting for an hour to open. It doesn't wait for saves that
  began after the hour did, and no other read waits.
- Lowering a limit on deals, or raising the least time on the list, cancels no sale, and only stops
  new ones and moves.
- A change goes by its values, and not by which were sent. So a `starts` that's the sale's own hour
  isn't a move, and a change that alters nothing is accepted until the sale ends or is pulled.
- A price has risen if it's above the sale's present one, even if the sale was booked at more.
- Moving a coming sale to an hour that has begun gets `too_late` with offers, as a request does.
- Even if the clock is set back, a settled sale has ended, and one that was pulled while it ran has
  begun. So changing either gets `too_late`, as does pulling the settled one or canceling the pulled
  one. Pulling the pulled one again gets 200.
- Pulling a settled sale that its product has forgotten gets 404.
- A dry run doesn't use up its `idempotency-key`. It writes nothing, so it may get 200 where the real
  request would then find the disk full or broken.
- A null gets 400 in any field that a write takes, even an optional one such as a price's `from`.
- `hours` gets 400 on a write that doesn't take it, as `dry_run` does. Signing in ignores any other
  field that it doesn't know.
- `dry_run` is in an address if it's the name of a parameter of the query, so a SKU can still be
  called that. A caller who'd get 401 or 403 gets that first, and a read ignores it.
- A product counts as listed at its oldest saved price. One that has forgotten its first price is
  over 90 days old by that count too.
- A seller's limit counts their running, ended, settled and coming sales that begin on one day in
  Turkey, over all their products and categories. The list of free slots takes no account of it.
- A price change replaces one for the same moment, and leaves later planned changes in place.
- Sending the price that a product already has is accepted. Once its moment has passed it doesn't
  count toward the quota, and the product's next change drops it from the list of prices.
- An offered price or date isn't held, so another seller may take the slot first.
- A product can't be deleted, listed again under its SKU or moved to another category, and a category
  can't be deleted. To close a category, set its deals per hour to 0.
- A product's name can't be changed, and is shown to shoppers as it was sent, even if it's only
  spaces or has control characters.
- The reply to a write that has an `idempotency-key` is stored for retries, and a product's can be
  350 KB. Once half of the server's memory is in use, a large reply isn't stored, and its retry gets
  409 `already_done`, which means that the write was made. So does any retry of a password reset.
- A removed seller's deals vanish at once, and a large seller's slots are freed over the next few
  seconds. A seller who is then added under the same name starts with nothing.
- An operator who has products from an earlier release can do everything with them but request or
  change a sale.
- A product forgets prices and settled sales once they're 90 days older than both now and its oldest
  unsettled sale.
- Sellers can see how many slots are taken in each hour and category, but not by whom or at what
  price. An hour that's over 90 days old is shown with none taken.
- Turkey is taken to be at UTC+3 all year.
- While the clock is behind, a well-formed change to a product gets 503 even if it would have got 404
  or 409. A removed seller's products are still deleted. That doesn't count as a change to a
  product, and nor does a dry run, or a request that's refused or leaves the product exactly as it
  was.
- Accepting the clock covers only the time that it then shows, so setting it back again stops
  changes again. Accepting a clock that isn't behind does nothing.
- A product that was changed under a fast clock is judged on the history that it has left. A settled
  sale that it has forgotten no longer takes a slot or counts toward its seller's limit.
- A product's quotas of sales and price changes count those that it hasn't forgotten.
- A look-back period is 1 to 90 days, an hour has up to 100 deals, and a price is up to ten billion
  lira. A SKU has up to 64 ASCII letters, digits, `-` and `_`, and its case matters. A category's name
  has up to 64 lower-case ASCII letters, digits and `-`, and a product's name up to 200 characters.
