# Reviews

Each review describes the commit that it names. The bugs in both have since been fixed.

## 2027-01-09, at 8f407f9

Prices are in kuruş. "The kite" is ayse's, listed at 10,000 with 10 in stock, under the first policy.
Cases with a date in March ran as scenes, from 12:00 on 1 March 2027. The rest ran on the built server.

### Bugs
1. **A `dry_run` on a DELETE is ignored, and the deletion is really made.**
   - Input: book the kite for any coming hour. Then send `DELETE /products/kite/sales/:starts` with
     the JSON body `{"dry_run": true}`.
   - Right answer: 400, and the sale stays. NOTES.md says that `dry_run` gets 400 "on a route that
     doesn't take it", and rule 17 that a dry run saves nothing. A pull and a change of stock do that.
   - What it did: 200, and the sale was canceled, so a rival could take its slot.
   - With the same body, the operator's `DELETE /sellers/:name` got 204 and **removed the seller and
     their booking**, which can't be undone. `DELETE /products/kite/prices/:from` got 200 and withdrew
     the price, and `POST /clock` got 204.
2. **After a fast clock has been corrected, a sale can be booked that can never be settled.** This is
   rare, since the clock has to be over 90 days fast.
   - Input: book the kite for 13:00 on 10 March at 8,000 for 4 units. Put the clock a year ahead,
     settle the sale with 0 sold, and add a unit of stock. Put the clock right, and accept it by
     `POST /clock`. Book the same sale again, which gets 201. On 11 March, settle it with 2 sold.
   - Right answer: the sale is settled and its stock is freed, or else the second booking was refused.
     README.md says that a fast clock loses history, but not that it breaks sales that are booked later.
   - What it did: a panic ("insert was given a key that already has a row") and 500 `unsure`, again
     after a restart. Canceling and pulling get `too_late`, so the 4 units stay promised for good, and
     the results still say that 0 were sold.

### For the owner to decide
Each of these was tried. All but the last two follow from what README.md or NOTES.md says.
- **A sale that's pulled while it runs still holds down later ones, though the ticket says that it
  shouldn't.** The owner has since decided that it should. With the kite at 8,000 from 13:00 and pulled
  at 13:20, 9,000 the next day gets `price_too_high`, and a booked sale at 7,000 keeps a discount of
  1,000 where the ticket would give it 3,000. Doing as the ticket asks would overstate discounts,
  against SPEC.md.
- **A new SKU wipes out the price history.** Just after the kite sold at 8,000, ayse listed it again
  under the same name as `kite2` at 99,000, and booked it for 15:00 at 12,000. Shoppers saw 87% off.
  `min_listed_days` would delay that, but starts at 0.
- **The operator can act as any seller,** by resetting their password and signing in. That changed the
  kite's stock, and would equally book a sale.
- **A clock that's set back can erase a deal that shoppers saw.** With the 13:00 deal showing at 13:20
  and the clock set back to 12:50, ayse canceled it. 9,000 the next day was then booked as 1,000 off.
- **A product at 5,000 price changes can't take another** (`too_many_prices`). A seller who reprices
  every 25 minutes gets there within the 90 days that are kept.
- **A pulled deal still blocks a cut in the regular price for the rest of its hour.** After the pull at
  13:20, a regular price of 7,900 gets `disqualifies_sale`, naming a deal that shoppers aren't shown.
- **`?dry_run=true` in the address is ignored.** A price change and a pull were both really made.

### What else was tried, with nothing found
- Pulls with odd bodies, times in other offsets, fractions of a second, and the years 0 and 9999.
- Sellers with Turkish letters, spaces and URL punctuation in their names, a name that's used again
  after a removal, and a rival's page cursor and idempotency key.
- 200 races of two pulls, a move and a cancellation. Exactly one won each time.
- Retries after a kill. Retrying a booking doesn't bring back a pulled sale, and a running pull
  outlasts a power cut.
- Data that's cut short, damaged, missing, behind a link or opened twice. Damage and a second server
  are refused at the start. A torn last write is dropped, and the log says so.
- A product at both quotas, 10,000 products, and 48,000 sales in full hours. No read, search or pull
  that was timed took over 30 ms, including a pull during a flood of searches. A kill during that
  seller's removal still left the slots free.

## 2027-01-09, second review, at 32a28ad

The code is the same as above, so those two bugs are still open. The kite and the dates are as above.

### Bugs
1. **A change that's still being saved as a sale begins rewrites a deal that shoppers have seen.** The
   clock is right throughout. It's rare, since the window is only as long as one save.
   - Input: book the kite for 13:00 on 1 March at 8,000 for 4 units. Have the disk take 20 ms to sync,
     by `set_disk_fault(:slow(20ms))`. Cancel the sale 5 ms before 13:00, and `GET /deals` 10 ms later,
     while the cancellation waits for its reply. Then request 13:00 on 2 March at 9,000.
   - Right answer: either shoppers aren't shown the deal, or it stands and 9,000 gets `price_too_high`.
     NOTES.md's rule 8 says that a price that shoppers have been offered is never rewritten or lost.
   - What it did: shoppers were shown the deal at 8,000, and the cancellation then got 200. The sale at
     9,000 got 201, as 1,000 off a lowest price of 10,000.
   - With a 2 s sync, a change sent 200 ms before 13:00 and a read 1 s later, rule 16 broke too. The
     running deal was shown at 8,000, and then at 9,500. A regular price of 8,100, sent in the same
     way, took its advertised discount from 2,000 to 100.
   - All of that ran as scenes. On the built server, where a save took about a millisecond, a stream of
     cancellations and one of price rises across one real hour's start didn't hit it.
2. **More of the first review's bug 1.** `POST /logout` with `{"dry_run": true}` got 204 and ended the
   session, and `POST /login` with that field added got 200 and a token. NOTES.md says 400.

### For the owner to decide
Each of these was tried.
- **A name in Turkish capitals can remove the wrong seller.** Names ignore case by English rules, so
  `ILIK` is `ilik`, though in Turkish it's `ılık`. With both as sellers, `DELETE /sellers/ILIK` got 204
  and removed `ilik`, which can't be undone. `İLİK` could be added as a third seller.
- **An operator can't be removed or reset.** Restarting with a new `OPERATOR_PASSWORD` leaves the old
  one in force. A new `OPERATOR_NAME` adds a second operator, who gets 403 `outranked` for removing the
  first or resetting their password. So someone who has taken over that account can't be shut out.
- **Under the first policy, one seller can take every slot for a year.** With toys at 4 deals an hour,
  burak booked all 35,136 slots in 93 seconds, each for one unit at 1 kuruş off (shown as 0%). Ayşe then
  got `hour_full` with no first date. `seller_deals_per_day` would stop that, but starts at 2,400.
- **An `idempotency-key` lasts only a day,** which README.md doesn't say. A delivery of 5 units that was
  retried after 23 hours counted once, and after 25 hours twice. That's stock that doesn't exist.
- **`"from": null` sets a price at once,** where a null `starts` in a change gets 400. A seller whose
  client leaves the date blank then has that price in the history that later sales must undercut.
- **A clock that's a year fast for one change overstates later discounts,** as README.md warns. The kite
  sold at 8,000 on 1 March, and once the clock was put right, 9,000 on 2 March was booked as 1,000 off.
- **The operator can't look up a deal once its seller has settled it.** After three sales ran and were
  settled, the day's bookings were empty. A seller can do that as soon as the hour ends.

### What else was tried, with nothing found
- Data from three earlier releases (a579348, 0e657b2 and f152357), with sales, sessions and retries.
  Going back to the release before pulls is refused while a running sale is marked as pulled.
- Requests whose bodies were held back until after a removal, a password reset or a logout. All were
  refused.
- A full disk, and one that fails across the start of a sale, with a kill. A cancellation that got
  `unsure` didn't take effect later. A pull on a full disk gets 507, and works once there's room.
- 20,000 keyed writes with large replies in 256 MB of memory, and 1,500 clients searching at once. A
  rival's booking and a pull still went through, in 20 ms during the searches.
- Prices with a point or an exponent, repeated fields, leap seconds, odd offsets, the ends of the stock's
  range, pages of results, 700 sellers and 5,000 categories.
- A keyed change that altered nothing and was retried after a real one, a sale settled 400 days late,
  a product whose only price was withdrawn after a fast clock, and README.md's walk-through.
