// A service that books marketplace sellers into featured sales. NOTES.md lists what must always
// hold, and README.md says what makes sure of each.

import cores
import settings
import system
import server/auth
import server/config
import server/http
import server/members
import server/private_rows
import server/saved_state
import ./access
import ./accounts
import ./book
import ./deal_routes
import ./exactness
import ./opening
import ./policy_routes
import ./privacy
import ./product_routes
import ./sale_routes
import ./state { database, operator_role }
import ./writes

// A product's prices and plans can only be read for its seller. The exceptions are its running
// deal, which anyone may see, and its other bookings, which the operator may see and pull.
claim never uses private_rows.read_as except [
  access.permit_to_read,
  access.permit_to_write,
  access.permit_to_pull,
  access.running_deals,
  access.booked_deals,
  state.State.rules,
]

// Given a later time, it would show any route the deals that are still to come.
claim never uses access.running_deals except [deal_routes.list_running]

// Only once the changes from before an hour have been saved does it know that hour's deals.
claim before access.running_deals(_, _, now) { opening.now_when_open returned now }

// It would show any of the operator's routes a seller's stock and planned prices.
claim never uses access.permit_to_pull except [sale_routes.pull]

// A confirmed sale is never dropped to make way for something else. Only its seller calls it off,
// or the operator pulls it.
claim never uses book.Book.cancel_sale except [sale_routes.cancel]
claim never uses book.Book.pull_sale except [sale_routes.pull]

// Nor is it altered, unless its seller asks for that.
claim never uses book.Book.change_sale except [sale_routes.request_change]
claim never uses book.Book.without except [sale_routes.request_change]
claim never uses book.Book.new except [product_routes.create]

fn add_routes(edit router: http.Router<Text>) {
  accounts.add_routes(edit router)
  policy_routes.add_routes(edit router)
  product_routes.add_routes(edit router)
  sale_routes.add_routes(edit router)
  deal_routes.add_routes(edit router)
  router.health("/healthz", () => true)
}

fn sign_in(request: http.SignInRequest) -> auth.SignIn<Text> {
  members.identify_caller(request, database.members())
}

fn main() {
  system.private_file_modes()  // so that this machine's other users can't read what it saves
  host = settings.host("HOST") else "127.0.0.1"
  port = settings.port("PORT") else 8080
  http_config = http.Config { max_body: 65_536, staff_role: operator_role }

  // Check the settings first, since opening the data may upgrade it, and that can't be undone.
  http_config.validate(host)
  with saved_state.Store = database.open(), opening.OpenHour = opening.LastOpened() {
    members.add_admin_from_env("OPERATOR_NAME", "OPERATOR_PASSWORD", database, role: operator_role)
    cores.each(config.core_count(port), _ => {
      http.serve(
        host,
        port,
        http_config,
        sign_in,
        http.coded_errors,
        add_routes,
        store: database.upkeep(),
        order: writes.NoDryRunInAddress {},
      )
    })
  }
}
