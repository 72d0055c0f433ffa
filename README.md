# Flash Sale Date Book

An HTTP service that books marketplace sellers into one-hour featured sales. A sale has to undercut
the lowest price that its product has in the look-back period before it, counting planned price
changes and other booked sales. A request gets a booking, or else the highest price and the first
date that would work. A booked sale can be changed without giving it up, and the operator can pull
one. NOTES.md has the choices that were made where SPEC.md is silent.

## Running it

    stet build
    OPERATOR_NAME=operator OPERATOR_PASSWORD='a long secret' tmp/main

It listens on `HOST` and `PORT` (127.0.0.1:8080), and keeps its data in the folder `DATA` (data/).
The two settings above create the operator, the first time that it starts.

In another shell, the operator sets the policy, and adds a category and a seller:

    api() { curl -s "127.0.0.1:8080$1" -H "Authorization: Bearer $TOKEN" "${@:2}"; echo; }
    log_in() { TOKEN=$(curl -s 127.0.0.1:8080/login --json "$1" | sed 's/.*"token":"\([^"]*\).*/\1/'); }

    log_in '{"name": "operator", "password": "a long secret"}'
    api /policy -X PUT --json '{"look_back_days": 30, "deals_per_hour": 4, "min_listed_days": 3, "seller_deals_per_day": 6}'
    api /categories/toys -X PUT --json '{"deals_per_hour": 2}'
    api /sellers --json '{"name": "ayse", "password": "another secret"}'

A sale now has to begin at least 3 days after its product was listed, or it gets `too_new`, and a
seller's seventh on one day in Turkey gets `seller_limit`. Those settings go from 0 to 90 and from 1
to 2,400. They start at 0 and 2,400, which hold nobody back.

The seller lists a kite at 100 lira, and books it at 80 lira next week:

    log_in '{"name": "ayse", "password": "another secret"}'
    api /products --json '{"sku": "kite", "name": "Uçurtma", "category": "toys", "price": 10000, "stock": 50}'
    in_days() { date -d "+$1 days" +%FT14:00:00+03:00; }
    api /products/kite/sales --json '{"starts": "'$(in_days 7)'", "price": 8000, "quantity": 20}'

That lowers the bar, so 90 lira a week later is refused. The reply has a `highest_price` of 7999, and
a `first_date` 30 days after the first sale ends. A regular price of 75 lira is refused too, since it
would disqualify the sale.

    api /products/kite/sales --json '{"starts": "'$(in_days 14)'", "price": 9000, "quantity": 20}'
    api /products/kite/prices --json '{"price": 7500}'

A regular price of 81 lira would be accepted, but a dry run shows that it `affects` the sale, whose
discount would fall from 2000 to 100. It saves nothing, so the seller can cut the sale's price
instead. The sale keeps its hour, and now has a discount of 3000.

    api /products/kite/prices --json '{"price": 8100, "dry_run": true}'
    api /products/kite/sales/$(in_days 7)/change --json '{"price": 7000}'

## Routes

Money is in whole kuruş. Times are RFC 3339, in any offset, and come back in Turkey's. A date is a
day in Turkey, as in 2027-03-10. Send an `idempotency-key` header to make a write safe to retry.

| Who | Route | Body | What it does |
|-|-|-|-|
| Anyone | `GET /deals` | | This hour's deals and their discounts |
| Anyone | `GET /healthz` | | Whether the server is up |
| Anyone | `POST /login` | `name`, `password` | Returns a bearer `token` |
| Signed in | `POST /logout` | | Ends the session |
| Signed in | `PUT /password` | `password`, `new_password` | Returns a new `token` |
| Signed in | `GET /policy` | | The look-back period and the limits |
| Signed in | `GET /slots/:date` | | Each hour's free slots, by category |
| Seller | `POST /products` | `sku`, `name`, `category`, `price`, `stock` | Lists a product |
| Seller | `GET /products` | | Their products |
| Seller | `GET /products/:sku` | | Its prices, stock and unsettled sales |
| Seller | `POST /products/:sku/stock` | `change` | Adds units, or removes them if it's negative |
| Seller | `POST /products/:sku/prices` | `price`, optional `from` and `dry_run` | Sets the regular price, now or later |
| Seller | `DELETE /products/:sku/prices/:from` | | Withdraws a planned price |
| Seller | `POST /products/:sku/sales` | `starts`, `price`, `quantity`, optional `hours` and `dry_run` | Requests the hour from `starts` |
| Seller | `POST /products/:sku/sales/:starts/change` | At least one of `starts`, `price` and `quantity`, optional `hours` and `dry_run` | Changes a sale, or leaves it as it was |
| Seller | `DELETE /products/:sku/sales/:starts` | | Cancels a sale that hasn't begun |
| Seller | `POST /products/:sku/sales/:starts/result` | `sold` | Settles a sale that has ended |
| Seller | `GET /products/:sku/results` | | Its settled sales, latest first |
| Operator | `PUT /policy` | `look_back_days`, `deals_per_hour`, optional `min_listed_days` and `seller_deals_per_day` | Sets the marketplace's limits |
| Operator | `PUT /categories/:name` | `deals_per_hour`, optional `min_discount_percent` | Adds or changes a category |
| Operator | `POST /clock` | | Accepts the server's clock as right |
| Operator | `POST /sellers` | `name`, `password` | Adds a seller |
| Operator | `PUT /sellers/:name/password` | `password` | Replaces a seller's password, and ends their sessions |
| Operator | `DELETE /sellers/:name` | | Removes a seller, with their products, sales and results |
| Operator | `GET /bookings/:date` | | The day's unsettled sales |
| Operator | `POST /sellers/:name/products/:sku/sales/:starts/pull` | | Takes one deal down |

A write that takes no body accepts only an empty one or `{}`, and gives 400 for any other.

An optional setting of the policy or a category keeps its value if it's left out. A new category's
least discount is then 0.

A removal, a password reset and a pull take a seller's `:name` only exactly as `POST /sellers` answered
it, and give 404 for any other spelling. Signing in and adding a seller ignore case, by English rules
and not Turkish ones. So `ILIK` signs in as `ilik` and can't be added beside them, but `ılık` is
another name.

The operator sees every booking, so gets 403 for listing a product, or requesting or changing a sale.

The lists of products and results come in pages: pass `limit`, and a page's `next` as `from`.

A refusal is a 409 with an `error` code (src/refusal.stet lists them), a `message`, and the
`conflicting_sale` if one is in the way. Listing a product can also get `sku_taken`, or `conflict` at
the seller's quota. A refused sale or change also has these, each only if there is one:
- `highest_price`, at which the same hour and quantity would be booked.
- `first_date`, the first hour from the one asked for in which the same price and quantity would be.
  With `hours`, a list of 1 to 24 different hours of the day in Turkey from 0 to 23, it's the first
  that begins at one of those. For a change, it may be the sale's own hour.
- `available`, with `not_enough_stock`: the stock that the product's other sales haven't been promised.

## Changing a sale, and trying first

What a change leaves out stays as it is. The new sale is judged as a request would be if the old one
were gone, except that:
- A sale that stays in its hour keeps its slot, so it's never refused for a full hour or category,
  `too_new` or `seller_limit`.
- It keeps its look-back period and least discount, unless it moves or its price rises. Then it has
  those in force.
- While it runs, it can only gain units. Any other change then, or any at all once it has ended, gets
  `too_late` with no offers.

With `"dry_run": true`, a request, a change or a regular price saves and holds nothing. It gets the
refusal that the real one would, or else 200 with the same body and `"dry_run": true`. Any
other write that's sent that field gets 400, and so does every write with `dry_run` in its address,
whatever the value.

Real or tried, an accepted one has `affects`: the product's other unsettled sales whose discount it
alters, in order of time, each with `starts`, `discount_before` and `discount`.

## Pulling a deal

A pull answers with the deal as the day's bookings showed it, and `"pulled": true`. The seller may
book the product again.
- A sale that's still to come is gone, as if it had been canceled, and later sales are judged without
  it.
- A running sale leaves `GET /deals` at once, and any change to it gets `too_late`. It keeps its slot,
  its units and its place in the daily limit. The product and the day's bookings show it with
  `"pulled": true` until it's settled as usual. Pulling it again within its hour alters nothing.
  Its price still counts against later sales, since shoppers were offered it.
- A sale that has ended gets `too_late`.

## A slow disk

A change that gets its turn just before a sale begins may still be being saved just after. So as each
hour begins, `GET /deals` waits until the saves that are under way have ended, and shoppers see only
their result. It still answers on a disk that's full or has failed.

## A wrong clock

While the server's clock is behind the last change that was saved to any product, listing or changing
a product, its stock, prices or sales gets 503 `clock_behind`, and saves nothing. So does a dry run
or a pull. Reads, accounts and the operator's other routes go on. It ends when the clock catches up,
or when the operator accepts the clock as right by `POST /clock`, as they should once a fast clock
has been corrected.

The service can't know the true time, so this can't catch:
- **A clock that's set back, but not past the last change,** or one that has caught up with that
  change and is still slow. If no product has been saved since a deal began, the deal can then be
  changed, canceled or pulled as if it were still to come, and a price can be put into what is really
  the past.
- **A clock that's slow or has stopped,** without ever going back. It has the same effect.
- **A fast clock, until it's corrected.** Deals run and can be settled early, products look older
  than they are, and a price that's set meanwhile is dated too late. If it's months fast, a product
  that's changed loses recent prices and settled sales for good, and its discounts can then be too
  large. Accepting the corrected clock repairs none of that.
- **A wrong clock that the operator accepts.**
- **A clock that's set back on data from a release without this rule,** until a product is next saved.

However fast the clock was, a coming hour in which a product has a settled sale gets `already_booked`,
and is never offered. An earlier release could book such an hour again. That sale can be moved or
canceled until it begins, but settling it gets 500, since the hour's result never changes.

If the clock steps back by up to a minute while the server runs, changes aren't refused. They're
saved at the time that it had reached, so they stay in order. Reads always go by the clock as it is.

## What's proved, and what isn't

Proved, for every history of prices and sales:
- Every confirmed sale is cheaper than each price on offer in its look-back period, by at least the
  discount that its terms ask for, and cheaper than the regular price during its own hour.
- A product's unsettled sales never promise more than its stock.
- A sale's advertised discount is exactly the lowest price in its look-back period less its own. It's
  never zero, and its percentage is never rounded up.
- A sale or a price change gets a refusal only if it breaks one of those rules, is too late or too far
  ahead, or is over a quota. A sale also gets one if its product already has a sale or a result in that
  hour or is too new, the hour is full, or its seller is at the day's limit.
- A change to a coming sale is judged in the same way without the old sale, and one that stays in
  its hour needs no slot. A running sale can keep or gain units, if there's the stock and it hasn't
  been pulled. Every other change to a sale that has begun is refused.
- An accepted change leaves the hour, price and quantity that were asked for, and the product's other
  unsettled sales as they were. A refused one alters nothing.
- A sale can be pulled until it ends, and not after. A coming one is then gone, a running one is
  marked as pulled, and the stock, the regular prices and the other sales are as they were. A pull can
  only touch the SKU and the hour that it names. That it finds the right seller, and is saved, is only
  tested.
- `affects` has exactly the product's other unsettled sales whose discount is altered, in order of
  time, with their exact discounts before and after.
- When a product forgets its old history, it also drops each past price that only repeated the one
  before it, so those don't use up its quota.
- The reason that's given for refusing a sale, a change to one, a price, a cancellation, a result or
  a change of stock is true. Its conflicting sale has the same hour, or really would be disqualified.
- For a request, or a change to a coming sale, the highest price and the first date would be
  accepted, and no higher price or earlier date (from the one asked for, and among the `hours`) would
  be. If one is left out, there is none.

Proved of the saved data, for every route and job. `State.rules` also checks each change as it runs:
- Nothing takes an hour's deals over the marketplace's or a category's limit. Lowering a limit leaves
  the deals that are already booked.
- No sale is booked or moved if its product is too new, or if that takes its seller over the day's
  limit, under the policy in force. All of the seller's saved sales that day count, settled or not.
  Once a product's listing is in the past, no change makes it older or newer for a coming sale.
- No product is listed or changed at an earlier time than the last one was, unless the operator has
  since accepted the server's clock. That `POST /clock` is the only way to accept it is only tested.
- Only the operator marks a sale as pulled, and only while it runs. It then stays marked, and nothing
  but settling alters it, even if the clock is set back.
- A sale is booked or moved into an hour that's still to come, under the look-back period and the
  least discount that are in force. It takes those in force if its price rises too, and otherwise
  keeps its own.
- Once a sale has begun, its hour, price and terms never change. Its quantity can only rise, and only
  until it ends or is pulled.
- No change loses, alters or makes up a past price that an unsettled or future sale could look back
  at, even by replacing the product whole. So a sale's discount stays fixed once it has begun.
- A sale that has begun is kept until it's settled and 90 days old, unless its seller is removed.
  The code that cancels, changes or pulls a sale, or lists a product, is called by its own route alone.
- Settling a sale saves a record with its price, quantity and advertised discount, and takes at
  least what it sold out of stock. No record is saved in any other way, or edited. That it takes no
  more is only tested.
- No sale is booked or moved into an hour in which its product has a result. That it can then always
  be settled is only tested.
- A product keeps its category, and a category is never removed. Products and results are only
  removed once their seller has been.
- A seller changes only their own products and results.
- The operator's account lists no product and books no sale, and can change a seller's product only
  by pulling its sales. But the operator can also remove a seller with all that they have, or reset
  their password and sign in as them.

Proved of the list of running deals: it has none that's marked as pulled, and it's only built after
the wait for its hour to open. Building it from the saved sales is only tested, and so is that the wait
outlasts every change from before the hour, with a disk that takes up to ten minutes to save.

Proved of looking up a seller for a removal, a password reset or a pull: the one that's found has
exactly the name that was sent. That the routes then act on that seller is only tested.

Proved of a request for a sale, a change to one and a new regular price: the store is told to discard
a dry run, and not a real one.

Proved about privacy:
- A seller can't read another's product names, prices, quantities, stock or results. The proof leaves
  out the running deals, which are public, and the day's bookings and a pull's reply. That only the
  operator gets those two is only tested, and so is that no other route shows a rival's SKUs or hours.
- The product that a seller looks up, and the reply to their request for a sale or a change to one,
  depend on nothing of a rival's but the number of slots that are taken in each hour and category.
  The exception is `clock_behind`, which goes by the last change to anyone's product, and so shows
  when that was.

Where the proofs stop:
- They only know the prices that a seller has sent under that SKU, since it was listed. The same
  goods under a new SKU have no history.
- "Past", "begun", "too new" and "90 days old" go by the server's clock. "A wrong clock", above, says
  when that can mislead them.
- They trust the store and its indexes, and that sign-in finds the right seller. They don't rule out
  a panic, which fails its request and saves nothing, and say nothing of how long a reply takes.

Only checked on every change, as the server runs: only an operator changes the policy and the
categories, and a seller has at most 10,000 products.

Only tested:
- That the routes pass the right request and time to the proved code, accept what it accepts, and
  send its answers. The whole server is compared with a plain model for that, with two sellers, a
  changing policy, prices that change within an hour, history that grows old and is forgotten, and a
  clock that's set back.
- That a dry run gets the real request's answer, which the model's runs check for each sale, change
  and planned price. Also `available`, and that a sale that has begun gets no offers.
- That a write with `"dry_run": true` in its body, or `dry_run` in its address, saves nothing, and that
  a null is refused. The tests try every route that writes.
- That `clock_behind` outlasts a restart, that settings which are left out are kept, and resetting a
  password.
- The lists of running deals, bookings, free slots and results, which the model also covers. Reading
  and writing times, and that only operators see coming deals.
- That no other reply tells a rival or a shopper about a planned price, a coming sale's product,
  price or quantity, the stock or what a sale sold. Each test plays a scene with and without the
  secret.
- Requests that race, retries, crashes and disk faults.
- Size. For a product at its quotas, the longest search for a date takes about a tenth of a second,
  for a request or a change, real or tried, and other writes wait for it. By hand, a search through
  120 nearly full days at a seller's limit took 17 ms. A removed seller's rows are deleted in small
  batches, so other writes go on. By hand, it took 6 seconds to free the slots of 10,000 products and
  800,000 sales.
