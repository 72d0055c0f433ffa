# Notes

## Open questions
- **How long is the look-back period, and how many deals are "a few"?** The spec doesn't say. They
  start at 30 days and 4 deals an hour, and the operator can change both.
- **What are the "category limits"?** Here they're the number of deals that a category may have in
  one hour, and an optional least discount, in percent.
- **May a product be featured before it has a whole look-back period of prices?** Here it may, and
  is judged on the prices that it has had. So a seller who lists the same goods under a new SKU
  starts a new history, which the service can't tell from a new product.
- **Is "the first date that would work" allowed to be earlier than the one asked for?** Here it
  isn't, since the seller may not be ready sooner.

## Rules that must always hold
1. A deal is cheaper than every price that its product had in the look-back period, whether that was
   a regular price or another sale's.
2. An advertised discount is exactly the lowest of those prices less the deal's price, in whole kuruş.
3. Once my sale is confirmed, no later sale, price change or change of policy disqualifies it.
4. The same stock is never promised twice.
5. Nobody is booked into an hour that's full, for the marketplace or for the category.
6. A price or a date that I'm offered instead really works, and no higher price or earlier date does.
7. No other seller can see my plans or change my products.
