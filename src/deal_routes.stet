// The routes that read the date book: shoppers see this hour's deals, sellers see what's free, and
// the operator sees what's booked.
import json { Json }
import time
import server/http { Anyone, Request, SignedIn, Staff }
import server/verbs { Verbs }
import ./access
import ./calendar { Hour, hour_text, hours_of }
import ./state { database, State }
import ./views { DealView }

pub fn add_routes(edit router: http.Router<Text>) {
  router.read("GET /deals", list_running)
  router.read("GET /slots/:date", list_free)
  router.read("GET /bookings/:date", list_booked)
}

data Deals is Json { deals: List<DealView> }

fn list_running(_: Anyone, request: Request) -> Deals {
  (now, sellers) = (Clock.now(), database.members())
  database.read(request, state => Deals { deals: access.running_deals(state, sellers, now) })
}

fn list_booked(operator: Staff<Text>, request: Request, date: time.Date) -> Deals {
  sellers = database.members()
  database.read(request, state => Deals {
    deals: hours_of(date).flat_map(hour => access.booked_deals(operator, state, sellers, hour)),
  })
}

data SlotView is Json { starts: Text, free: Int, free_by_category: Map<Text, Int> }
data FreeSlots is Json { hours: List<SlotView> }

fn list_free(_: SignedIn<Text>, request: Request, date: time.Date) -> FreeSlots {
  database.read(request, state => FreeSlots {
    hours: hours_of(date).map(hour => slot_view(state, hour)),
  })
}

// An hour has more deals than its limit if that was lowered after they were booked.
fn slot_view(state: State, hour: Hour) -> SlotView {
  free = max(state.policy.deals_per_hour - state.deals_in(hour), 0)
  var free_by_category = Map<Text, Int>()
  for name, category in state.categories.all().to_map() {
    left = category.deals_per_hour - state.category_deals_in(name, hour)
    free_by_category[name] = left.clamp(0, free)
  }

  SlotView { starts: hour_text(hour), free, free_by_category }
}
