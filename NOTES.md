# Notes

## Open questions
- **How long is the look-back period, and how many deals are "a few"?** The spec doesn't say. They
  start at 30 days and 4 deals an hour, and the operator can change both.
- **What are the "category limits"?** Here they're the number of deals that a category may have in
  one hour, and an optional least discount, in percent.
- **May a product be featured before it has a whole look-back period of prices?** Here it may, and
  is judged on the prices that it has had. So a seller who lists the same goods under a new SKU
  starts a new history, which the service can't tell from a new product. They can list at 10,000
  lira and be featured at 100 lira, as 99% off, in the next hour. A least time on the list would
  stop that, but would also keep new products out.
- **How many of the slots may one seller hold?** Here it's all of them, for a year ahead, at one
  kuruş off unless the category asks for more. They can cancel until the moment that a sale begins.
  The operator can't cancel one booking, and can only remove the seller.
- **What should happen when the server's clock has been wrong?** Here it's always believed, which can
  break rule 8. Once it's set back, a deal that shoppers have seen can be canceled, a price can be
  put into the past, and a new price lasts only until the time of the one that it was meant to
  replace. While it's months fast, changing a product forgets prices that are really recent. The
  service could refuse changes while its clock is behind the last one, but a clock that had been a
  year fast would then stop them for a year.
- **Is 5,000 price changes enough for a product?** It's about 55 a day over 90 days, and fewer if
  an old sale is left unsettled. At the quota a real price cut is refused, and sales are still judged
  by the prices that were saved.
- **May the operator sell?** Here they may, though they see every seller's bookings and can't be
  removed. The alternative is to refuse them a seller's routes.
- **What if a seller forgets their password?** There's no reset, so the operator can only remove them,
  with their history. The operator also chooses the first password, and can sign in with it until the
  seller changes it.
- **Is "the first date that would work" allowed to be earlier than the one asked for?** Here it
  isn't, since the seller may not be ready sooner.

## Rules that must always hold
1. A deal is cheaper than every price that its product had in the look-back period, whether that was
   a regular price or another sale's.
2. An advertised discount is exactly the lowest of those prices less the deal's price, in whole kuruş.
3. Once my sale is confirmed, no later sale, price change or change of policy disqualifies it.
4. The same stock is never promised twice.
5. Nobody is booked into an hour that's full, for the marketplace or for the category.
6. A price or a date that I'm offered instead really works, and no higher price or earlier date does.
7. No other seller can see my plans or change my products.
8. A price that shoppers have been offered is never rewritten, or lost while a sale could look back
   at it.
9. A sale is booked under the policy and category in force.
10. A settled sale's record has the discount that shoppers saw, and never changes.
11. The reason that I'm given for a refusal is true, and a sale that it names is really in the way.

## Other rules
- A look-back period ends as its sale begins. A price counts if it's in force at any moment of it,
  and the regular price counts during earlier sales too.
- To undercut a price is to be at least one kuruş below it.
- Until a sale begins, its discount can shrink or grow with the prices and sales before it. A booking
  guarantees the hour, the price and the stock.
- A sale keeps the look-back period and least discount that it was booked under. Lowering a limit on
  deals cancels none, and only stops new ones.
- A sale holds its stock until its seller settles it, however long after its end that is. Settling
  takes what was sold out of stock, and frees the rest. A sale that sold nothing still lowers the bar.
- A price change replaces one for the same moment, and leaves later planned changes in place.
- Sending the price that a product already has is accepted. Once its moment has passed it doesn't
  count toward the quota, and the product's next change drops it from the list of prices.
- Withdrawing a planned price is refused, like any change, if it would disqualify a sale.
- An offered price or date isn't held, so another seller may take the slot first.
- A product can't be deleted, listed again under its SKU or moved to another category, and a category
  can't be deleted. To close a category, set its deals per hour to 0.
- Saving a category replaces both of its limits, so a least discount that's left out becomes 0.
- A product's name can't be changed, and is shown to shoppers as it was sent, even if it's only
  spaces or has control characters.
- The reply to a write that has an `idempotency-key` is stored for retries, and a product's can be
  350 KB. Once half of the server's memory is in use, a large reply isn't stored, and its retry gets
  409 `already_done`, which means that the write was made.
- Only the operator adds sellers, and is the one who can end a sale that's running, by removing its
  seller. A removed seller's deals vanish at once, and a large seller's slots are freed over the
  next few seconds.
- A product forgets prices and settled sales once they're 90 days older than both now and its oldest
  unsettled sale. The results of settled sales are kept.
- Sellers can see how many slots are taken in each hour and category, but not by whom or at what
  price. An hour that's over 90 days old is shown with none taken.
- Turkey is taken to be at UTC+3 all year, and "now" is the server's clock.
- Quotas: plans reach 366 days ahead. A seller has up to 10,000 products, and a product up to 500
  sales and 5,000 price changes that it hasn't forgotten.
- Sizes: a look-back period is 1 to 90 days, an hour has up to 100 deals, a price is up to ten billion
  lira, and stock is up to a billion units. A SKU has up to 64 ASCII letters, digits, `-` and `_`, a
  category's name up to 64 lower-case ASCII letters, digits and `-`, and a product's name up to 200
  characters.
