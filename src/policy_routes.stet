// The routes by which the operator sets the marketplace's policy and vouches for its clock, and
// sellers read the policy.
import json { Json }
import server/http { Request, Response, SignedIn, Staff }
import server/verbs { Verbs }
import ./policy {
  Category, CategoryName, DailyDeals, DealCount, ListedDays, LookBackDays, Percent, Policy,
}
import ./state { database }
import ./writes { NoBody }

pub fn add_routes(edit router: http.Router<Text>) {
  router.read("GET /policy", show_policy)
  router.write("PUT /policy", put_policy)
  router.write("PUT /categories/:name", put_category)
  router.write("POST /clock", accept_clock)
}

data PolicyView is Json {
  look_back_days: Int,
  deals_per_hour: Int,
  min_listed_days: Int,
  seller_deals_per_day: Int,
  categories: Map<Text, Category>,
}

fn show_policy(_: SignedIn<Text>, request: Request) -> PolicyView {
  database.read(request, state => PolicyView {
    look_back_days: state.policy.look_back_days,
    deals_per_hour: state.policy.deals_per_hour,
    min_listed_days: state.policy.min_listed_days,
    seller_deals_per_day: state.policy.seller_deals_per_day,
    categories: state.categories.all().to_map(),
  })
}

// Here and in a category, a setting that's left out keeps its value, so that nobody turns it off by
// accident.
data PolicyChange {
  look_back_days: LookBackDays,
  deals_per_hour: DealCount,
  min_listed_days: ListedDays?,
  seller_deals_per_day: DailyDeals?,
}

PolicyChange is Json { null_is_none = false }

fn put_policy(caller: Staff<Text>, request: Request, wanted: PolicyChange) -> Response {
  database.write(request, caller, (state, _) => {
    state.policy = Policy {
      look_back_days: wanted.look_back_days,
      deals_per_hour: wanted.deals_per_hour,
      min_listed_days: wanted.min_listed_days else state.policy.min_listed_days,
      seller_deals_per_day: wanted.seller_deals_per_day else state.policy.seller_deals_per_day,
    }

    http.json_of(200, state.policy)
  })
}

data CategoryChange { deals_per_hour: DealCount, min_discount_percent: Percent? }
CategoryChange is Json { null_is_none = false }

fn put_category(
  caller: Staff<Text>,
  request: Request,
  name: CategoryName,
  wanted: CategoryChange,
) -> Response {
  database.write(request, caller, (state, _) => {
    kept_percent = state.categories.get(name)?.min_discount_percent else 0
    category = Category {
      deals_per_hour: wanted.deals_per_hour,
      min_discount_percent: wanted.min_discount_percent else kept_percent,
    }

    state.categories.put(name, category)
    http.json_of(200, category)
  })
}

// The clock was fast when a product was last saved, and is right now.
fn accept_clock(caller: Staff<Text>, request: Request, _: NoBody) -> Response {
  database.write(request, caller, (state, tx) => {
    state.last_saved = min(state.last_saved, tx.now)
    http.empty(204)
  })
}
