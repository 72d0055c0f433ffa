// The routes that read the date book: shoppers see this hour's deals, sellers see what's free, and
// the operator sees what's booked.
import json { Json }
import time
import server/http { Anyone, Request, SignedIn, Staff }
import server/verbs { Verbs }
import ./access
import ./calendar { Hour, hour_of, hour_text, hours_of }
import ./opening
import ./policy { max_look_back_days }
import ./state { database, State }
import ./views { DealView }

pub fn add_routes(edit router: http.Router<Text>) {
  router.read("GET /deals", list_running)
  router.read("GET /slots/:date", list_free)
  router.read("GET /bookings/:date", list_booked)
  router.background(opening.open_each_hour)
}

data Deals is Json { deals: List<DealView> }

fn list_running(_: Anyone, request: Request) -> Deals {
  now = opening.now_when_open()
  sellers = database.members()
  database.read(request, state => Deals { deals: access.running_deals(state, sellers, now) })
}

fn list_booked(operator: Staff<Text>, request: Request, date: time.Date) -> Deals {
  sellers = database.members()
  database.read(request, state => Deals {
    deals: hours_of(date).flat_map(hour => access.booked_deals(operator, state, sellers, hour)),
  })
}

data SlotView is Json { starts: Text, free: Int, free_by_category: Map<Text, Int> }
data FreeSlots is Json { hours: List<SlotView> }

fn list_free(_: SignedIn<Text>, request: Request, date: time.Date) -> FreeSlots {
  now = Clock.now()
  database.read(request, state => FreeSlots {
    hours: hours_of(date).map(hour => slot_view(state, hour, now)),
  })
}

// An hour has more deals than its limit if that was lowered after they were booked.
fn slot_view(state: State, hour: Hour, now: Moment) -> SlotView {
  // A product forgets an old sale when it's next changed, so counting those would show that it was.
  is_counted = hour >= hour_of(now) - 24 * max_look_back_days
  free = max(state.policy.deals_per_hour - if is_counted { state.deal_count(hour) } else { 0 }, 0)
  var free_by_category = Map<Text, Int>()
  for name, category in state.categories.all().to_map() {
    taken = if is_counted { state.category_deal_count(name, hour) } else { 0 }
    free_by_category[name] = (category.deals_per_hour - taken).clamp(0, free)
  }

  SlotView { starts: hour_text(hour), free, free_by_category }
}
