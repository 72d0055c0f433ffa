# Flash Sale Date Book

This is an HTTP service for a Turkish marketplace that features a few deals each hour. Sellers use it
to book those hours, the marketplace's operator uses it to set the limits, and shoppers ask it for
the deals that are running.

Its job is to keep discounts honest. A sale has to undercut the lowest price that its product has in
the look-back period before it, counting planned price changes and other booked sales. A seller's
request gets a booking, or else the highest price and the first date that would work. Once the sale
has ended, the seller settles it by reporting how many units it sold.

SPEC.md is the owner's brief. NOTES.md has the rules that must always hold, and the finer ones that
this page leaves out.

## Booking a sale

Build the server and start it:

    stet build
    OPERATOR_NAME=operator OPERATOR_PASSWORD='a long secret' tmp/main

It listens on `HOST` and `PORT` (127.0.0.1:8080), and keeps its data in the folder `DATA` (data/).
The two settings above create the operator, the first time that it starts.

In another shell, the operator sets the policy, and adds a category and a seller:

    api() { curl -s "127.0.0.1:8080$1" -H "Authorization: Bearer $TOKEN" "${@:2}"; echo; }
    log_in() { TOKEN=$(curl -s 127.0.0.1:8080/login --json "$1" | sed 's/.*"token":"\([^"]*\).*/\1/'); }

    log_in '{"name": "operator", "password": "a long secret"}'
    api /policy -X PUT --json '{"look_back_days": 30, "deals_per_hour": 4, "min_listed_days": 3, "seller_deals_per_day": 6}'
    api /categories/toys -X PUT --json '{"deals_per_hour": 2}'
    api /sellers --json '{"name": "ayse", "password": "another secret"}'

A sale now has to begin at least 3 days after its product was listed, and a seller can have 6 sales
on one day in Turkey.

The seller lists a kite at 100 lira, and books it at 80 lira next week. Money is in kuruş, of which a
lira has 100.

    log_in '{"name": "ayse", "password": "another secret"}'
    api /products --json '{"sku": "kite", "name": "Uçurtma", "category": "toys", "price": 10000, "stock": 50}'
    in_days() { date -d "+$1 days" +%FT14:00:00+03:00; }
    api /products/kite/sales --json '{"starts": "'$(in_days 7)'", "price": 8000, "quantity": 20}'

The booking gets 201, and shows the discount that shoppers would see. Your dates will differ.

```json
{"starts":"2027-01-16T14:00:00+03:00","ends":"2027-01-16T15:00:00+03:00","price":8000,"quantity":20,
 "lowest_price":10000,"discount":2000,"discount_percent":20,"affects":[]}
```

That sale lowers the bar, so 90 lira a week later is refused:

    api /products/kite/sales --json '{"starts": "'$(in_days 14)'", "price": 9000, "quantity": 20}'

The refusal gets 409. It offers 79.99 lira for the same hour, or the same price 30 days after the
first sale ends.

```json
{"error":"price_too_high",
 "message":"The price isn't far enough below the product's lowest recent price or its regular price.",
 "highest_price":7999,"first_date":"2027-02-15T15:00:00+03:00"}
```

A regular price of 75 lira is refused too, since it would disqualify the booked sale. One of 81 lira
would be accepted, but a dry run shows that it `affects` the sale, whose discount would fall from 2000
to 100. A dry run saves nothing, so the seller can cut the sale's price instead. The sale keeps its
hour, and then has a discount of 3000.

    api /products/kite/prices --json '{"price": 7500}'
    api /products/kite/prices --json '{"price": 8100, "dry_run": true}'
    api /products/kite/sales/$(in_days 7)/change --json '{"price": 7000}'

## Settling a sale

The service takes no orders, so it doesn't know what a sale sold. Once the hour has ended, the seller
has to settle the sale by reporting that, even if it sold nothing. Until then this gets `not_over`:

    api /products/kite/sales/$(in_days 7)/result --json '{"sold": 12}'

Settling takes the 12 units out of stock, and frees the other 8 for later sales. A sale that isn't
settled holds all of its units, however long ago it ended.

A settled sale leaves the product's list of sales and the operator's bookings, but its price still
counts against later sales. The seller's results keep it, with the discount that shoppers saw:

    api /products/kite/results

## Before you rely on it

- **The operator should set both `seller_deals_per_day` and `min_listed_days`.** The first policy lets
  one seller take every slot, and lets a new SKU, which has no price history, be featured at once.
  The first goes from 1 to 2,400 and starts at 2,400. The second goes from 0 to 90 and starts at 0.
- **An operator's account can't be removed or reset.** A new `OPERATOR_PASSWORD` is ignored once the
  account exists, and a new `OPERATOR_NAME` only adds a second operator. An operator can change their
  own password by `PUT /password`, but someone who has taken over the account can't be shut out.
- **An `idempotency-key` lasts a day.** Within that day, a retry gets the first reply, and another
  request with the same key gets 409 `key_reused`. After it, a retry is a new request, so a delivery
  of stock that's retried then counts twice.

## Routes

Money is in whole kuruş. Times are RFC 3339, in any offset, and come back in Turkey's. A date is a
day in Turkey, as in 2027-03-10. An `idempotency-key` header makes a write safe to retry for a day.

| Who | Route | Body | What it does |
|-|-|-|-|
| Anyone | `GET /deals` | | This hour's deals and their discounts |
| Anyone | `GET /healthz` | | Whether the server is up |
| Anyone | `POST /login` | `name`, `password` | Returns a bearer `token` |
| Signed in | `POST /logout` | | Ends the session |
| Signed in | `PUT /password` | `password`, `new_password` | Returns a new `token` |
| Signed in | `GET /policy` | | The look-back period and the limits |
| Signed in | `GET /slots/:date` | | Each hour's free slots, by category |
| Seller | `POST /products` | `sku`, `name`, `category`, `price`, `stock` | Lists a product |
| Seller | `GET /products` | | Their products |
| Seller | `GET /products/:sku` | | Its prices, stock and unsettled sales |
| Seller | `POST /products/:sku/stock` | `change` | Adds units, or removes them if it's negative |
| Seller | `POST /products/:sku/prices` | `price`, optional `from` and `dry_run` | Sets the regular price, now or later |
| Seller | `DELETE /products/:sku/prices/:from` | | Withdraws a planned price |
| Seller | `POST /products/:sku/sales` | `starts`, `price`, `quantity`, optional `hours` and `dry_run` | Requests the hour from `starts` |
| Seller | `POST /products/:sku/sales/:starts/change` | At least one of `starts`, `price` and `quantity`, optional `hours` and `dry_run` | Changes a sale, or leaves it as it was |
| Seller | `DELETE /products/:sku/sales/:starts` | | Cancels a sale that hasn't begun |
| Seller | `POST /products/:sku/sales/:starts/result` | `sold` | Settles a sale that has ended |
| Seller | `GET /products/:sku/results` | | Its settled sales, latest first |
| Operator | `PUT /policy` | `look_back_days`, `deals_per_hour`, optional `min_listed_days` and `seller_deals_per_day` | Sets the marketplace's limits |
| Operator | `PUT /categories/:name` | `deals_per_hour`, optional `min_discount_percent` | Adds or changes a category |
| Operator | `POST /clock` | | Accepts the server's clock as right |
| Operator | `POST /sellers` | `name`, `password` | Adds a seller |
| Operator | `PUT /sellers/:name/password` | `password` | Replaces a seller's password, and ends their sessions |
| Operator | `DELETE /sellers/:name` | | Removes a seller, with their products, sales and results |
| Operator | `GET /bookings/:date` | | The day's unsettled sales |
| Operator | `POST /sellers/:name/products/:sku/sales/:starts/pull` | | Takes one deal down |

A write that takes no body accepts only an empty one or `{}`, and gives 400 for any other.

An optional setting of the policy or a category keeps its value if it's left out. A new category's
least discount is then 0.

A removal, a password reset and a pull take a seller's `:name` only exactly as `POST /sellers` answered
it, and give 404 for any other spelling. Signing in and adding a seller ignore case, by English rules
and not Turkish ones. So `ILIK` signs in as `ilik` and can't be added beside them, but `ılık` is
another name.

The operator sees every booking, so gets 403 for listing a product, or requesting or changing a sale.

The lists of products and results come in pages: pass `limit`, and a page's `next` as `from`.

## Refusals

A refusal is a 409 with an `error` code and a `message`. If a sale is in the way, `conflicting_sale`
gives its start. A request for a sale, or a change to one, gets the first of these that applies:

| Code | What it means |
|-|-|
| `too_late` | The time has already come. A price, a cancellation or a pull can get this too. |
| `too_far_ahead` | The time is over 366 days away. A price can get this too. |
| `already_booked` | The product already has a sale in that hour, or has had one settled. |
| `too_many_sales` | The product has 500 recent and planned sales. |
| `not_enough_stock` | Too few units are left that haven't been promised. Removing stock can get this too. |
| `too_new` | The product won't have been listed for `min_listed_days` by then. |
| `seller_limit` | The seller already has `seller_deals_per_day` sales on that day. |
| `hour_full` | The hour has all of the marketplace's deals. |
| `category_full` | The hour has all of its deals in the product's category. |
| `price_too_high` | The price isn't far enough below the lowest recent price, or isn't below the regular price. |
| `disqualifies_sale` | A confirmed sale would no longer be a real deal. Setting or withdrawing a price can get this too. |

It also has each of these, if there is one:
- `highest_price`, at which the same hour and quantity would be booked.
- `first_date`, the first hour from the one asked for in which the same price and quantity would be.
  With `hours`, a list of 1 to 24 different hours of the day in Turkey from 0 to 23, it's the first
  that begins at one of those. For a change, it may be the sale's own hour.
- `available`, with `not_enough_stock`: the stock that the product's other sales haven't been promised.

The other routes for products and sales have these codes:

| Code | What it means |
|-|-|
| `sku_taken` | The seller already has a product with that SKU. |
| `conflict` | The seller already has 10,000 products. |
| `too_much_stock` | The product would have over a billion units. |
| `too_many_prices` | The product would have over 5,000 recent and planned price changes. |
| `not_over` | The sale can't be settled, since it hasn't ended. |
| `already_settled` | The sale has been settled already. |
| `oversold` | The number that was sold is more than the sale's quantity. |

## Changing a sale, and trying first

What a change leaves out stays as it is. The new sale is judged as a request would be if the old one
were gone, except that:
- A sale that stays in its hour keeps its slot, so it's never refused for a full hour or category,
  `too_new` or `seller_limit`.
- It keeps its look-back period and least discount, unless it moves or its price rises. Then it has
  those in force.
- While it runs, it can only gain units. Any other change then, or any at all once it has ended, gets
  `too_late` with no offers.

With `"dry_run": true`, a request, a change or a regular price saves and holds nothing. It gets the
refusal that the real one would, or else 200 with the same body and `"dry_run": true`. Any
other write that's sent that field gets 400, and so does every write with `dry_run` in its address,
whatever the value.

Real or tried, an accepted one has `affects`: the product's other unsettled sales whose discount it
alters, in order of time, each with `starts`, `discount_before` and `discount`.

## Pulling a deal

A pull answers with the deal as the day's bookings showed it, and `"pulled": true`. The seller may
book the product again.
- A sale that's still to come is gone, as if it had been canceled, and later sales are judged without
  it.
- A running sale leaves `GET /deals` at once, and any change to it gets `too_late`. It keeps its slot,
  its units and its place in the daily limit. The product and the day's bookings show it with
  `"pulled": true` until it's settled as usual. Pulling it again within its hour alters nothing.
  Its price still counts against later sales, since shoppers were offered it, and the regular price
  still has to stay above it for the rest of its hour.
- A sale that has ended gets `too_late`.

## A slow disk

A change that gets its turn just before a sale begins may still be being saved just after. So as each
hour begins, `GET /deals` waits until the saves that are under way have ended, and shoppers see only
their result. It still answers on a disk that's full or has failed.

## A wrong clock

While the server's clock is behind the last change that was saved to any product, listing or changing
a product, its stock, prices or sales gets 503 `clock_behind`, and saves nothing. So does a dry run
or a pull. Reads, accounts and the operator's other routes go on. It ends when the clock catches up,
or when the operator accepts the clock as right by `POST /clock`, as they should once a fast clock
has been corrected.

The service can't know the true time, so this can't catch:
- **A clock that's set back, but not past the last change,** or one that has caught up with that
  change and is still slow. If no product has been saved since a deal began, the deal can then be
  changed, canceled or pulled as if it were still to come, and a price can be put into what is really
  the past.
- **A clock that's slow or has stopped,** without ever going back. It has the same effect.
- **A fast clock, until it's corrected.** Deals run and can be settled early, products look older
  than they are, and a price that's set meanwhile is dated too late. If it's months fast, a product
  that's changed loses recent prices and settled sales for good, and its discounts can then be too
  large. Accepting the corrected clock repairs none of that.
- **A wrong clock that the operator accepts.**
- **A clock that's set back on data from a release without this rule,** until a product is next saved.

However fast the clock was, a coming hour in which a product has a settled sale gets `already_booked`,
and is never offered. An earlier release could book such an hour again. That sale can be moved or
canceled until it begins, but settling it gets 500, since the hour's result never changes.

If the clock steps back by up to a minute while the server runs, changes aren't refused. They're
saved at the time that it had reached, so they stay in order. Reads always go by the clock as it is.

## What's proved, and what's only tested

`stet prove` checks the proofs, and `stet test --scripts` runs the tests. The items in these groups are
proved for every history of prices and sales, apart from those that say "Only tested".

**A discount is honest.**
- A confirmed sale is cheaper than each price on offer in its look-back period, by at least its least
  discount, and cheaper than the regular price during its own hour.
- Its advertised discount is exactly the lowest price in that period less its own. It's never zero,
  and its percentage is never rounded up.
- No change loses, alters or makes up a past price that an unsettled or future sale could look back
  at, so a sale's discount is fixed once it has begun. No product is saved at an earlier time than the
  last one was, unless the operator has since accepted the clock.
- *Only tested:* shoppers are shown the saved sales, and the wait as an hour opens outlasts a disk
  that takes up to ten minutes to save. Only `POST /clock` accepts the clock, and a restart doesn't.

**Stock and slots aren't overbooked.**
- A product's unsettled sales never promise more than its stock.
- A sale is only booked or moved into an hour that's still to come, and that has room in the
  marketplace and in the category. Its product isn't too new, and its seller stays within the day's
  limit.

**A refusal is fair, and its offers work.**
- A sale or a price only gets a refusal for one of the reasons under "Refusals", and the reason that's
  given is true. So is the reason for refusing a change, a cancellation, a result or a change of
  stock. A conflicting sale has the same hour, or really would be disqualified.
- For a request, or a change to a coming sale, the highest price and the first date would be accepted,
  and no higher price or earlier date (from the one asked for, and among the `hours`) would be. If one
  is left out, there is none.
- *Only tested:* the order of the reasons, `available`, and that a sale that has begun gets no offers.

**A booking only changes as it's asked to.**
- A change to a coming sale is judged as a request would be without the old sale, but one that stays
  in its hour needs no slot, and keeps its terms unless its price rises. An accepted change leaves the
  hour, price and quantity that were asked for, and the product's other unsettled sales as they were.
  A refused one alters nothing.
- Once a sale has begun, its hour, price and terms never change. Its quantity can only rise, and only
  until it ends or is pulled.
- `affects` has exactly the other unsettled sales whose discount is altered, with their exact
  discounts.
- On the three routes that take a dry run, the store is told to discard one, and not a real request.
- *Only tested:* a dry run gets the real request's answer, and no route saves one.

**A pull takes down just one deal.**
- A sale can be pulled until it ends, and not after. A pull only touches the SKU and the hour that it
  names, and leaves the stock, the regular prices and the other sales as they were.
- Only the operator marks a running sale as pulled. It then stays marked, even if the clock is set
  back, and isn't among the running deals.
- The seller who is looked up for a pull, a removal or a password reset has exactly the name that was
  sent.
- *Only tested:* those routes then act on that seller, and a pull is saved.

**A result is true, and lasts.**
- Settling a sale saves its price, quantity and advertised discount, and takes at least what it sold
  out of stock. No result is saved in any other way, or edited, and its product can't book its hour
  again.
- Products and results are only removed once their seller has been. Until then, a sale that has begun
  is kept until it's settled and 90 days old.
- *Only tested:* settling takes no more than was sold, and every sale that's booked now can be
  settled.

**A seller's products and plans are their own.**
- A seller changes only their own products and results. The operator's account lists no product, books
  no sale, and changes a seller's product only by a pull. But the operator can also remove a seller
  with all that they have, or reset their password and sign in as them.
- A seller can't read another's product names, prices, quantities, stock or results. That proof leaves
  out the running deals, which are public, and the day's bookings and a pull's reply.
- The product that a seller looks up, and the reply to their request for a sale or a change to one,
  depend on nothing of a rival's but the number of slots that are taken in each hour and category. The
  exception is `clock_behind`, which shows when anyone's product was last changed.
- *Only tested:* only the operator gets the day's bookings and a pull's reply, and no other reply
  shows a seller's plans, stock or results to a rival or a shopper.

### What else isn't proved

Two rules are only checked on every change, as the server runs: only an operator changes the policy and
the categories, and a seller has at most 10,000 products.

These are only tested:
- The routes pass the right request and time to the proved code, accept what it accepts, and send its
  answers. For that, and for the lists, the whole server is compared with a plain model
  (src/model.tests).
- Times, nulls, settings that are left out and password resets are handled as this page says.
- The rules hold through requests that race, retries, crashes and disk faults.
- It copes with size. For a product at its quotas, the longest search for a date takes up to about a
  tenth of a second, and other writes wait for it. By hand, a search through 120 nearly full days at a
  seller's limit took 17 ms. A removed seller's rows are deleted in small batches, so other writes go
  on. By hand, it took 6 seconds to free the slots of 10,000 products and 800,000 sales.

The proofs also have limits of their own:
- They only know the prices that a seller has sent under that SKU, since it was listed. The same goods
  under a new SKU have no history.
- "Past", "begun", "too new" and "90 days old" go by the server's clock. "A wrong clock", above, says
  when that can mislead them.
- They trust the store and its indexes, and that sign-in finds the right seller. They don't rule out a
  panic, which fails its request and saves nothing, and say nothing of how long a reply takes.
