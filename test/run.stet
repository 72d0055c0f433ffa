// Runs the built server on a product that's at both of its quotas, and on the longest search for a
// date, for a request and for a change. It then pulls a sale, and checks that it all survives a
// kill. PROGRAM is the server, and URL is its address.
import exec
import json
import settings
import time
import web

const price_changes = 5_000
const sales = 499  // One less than the quota, so that the next request is searched for in full.

// Starts the server, and waits until it says that it's ready.
fn start() -> exec.Child {
  program = settings.program("PROGRAM") else panic("PROGRAM isn't set")
  options = exec.Start {
    output: :pipe,
    error: :inherit,
    settings: [
      exec.EnvVar { name: "OPERATOR_NAME", value: "operator" },
      exec.EnvVar { name: "OPERATOR_PASSWORD", value: "a long secret" },
    ],
    overrides: exec.any_environment(),
  }

  :started(server) = exec.start(program, options) else panic("the server didn't start")
  if Exec.stream(server, :output)?.next() is none { panic("the server didn't start") }
  server
}

fn log_in(url: Url, name: Str) -> web.Client {
  var api = web.Client { site: web.site(url) }
  login = json.object().put("name", name).put("password", "a long secret").finish()
  token = api.post("/login", :json(login)).json().at("token").text()
  api.auth = web.bearer_from_secret(copy token, url)
  api
}

fn put(api: web.Client, path: Url, body: Str) {
  _ = api.request(path, web.Request { method: "PUT", body: :json(body) })
}

fn sale(starts: Moment, price: Int) -> Text {
  json.object().put("starts", time.format(starts)).put("price", price).put("quantity", 1).finish()
}

fn main() {
  url = settings.url("URL") else panic("URL isn't set")
  var server = start()
  operator = log_in(url, "operator")
  put(operator, "/policy", `{"look_back_days":90,"deals_per_hour":4}`)
  put(operator, "/categories/toys", `{"deals_per_hour":2}`)
  _ = operator.post("/sellers", :json(`{"name":"ayse","password":"a long secret"}`))

  seller = log_in(url, "ayse")
  kite = `{"sku":"kite","name":"Kite","category":"toys","price":1000000000000,"stock":1000000000}`
  _ = seller.post("/products", :json(kite))
  soon = Clock.now().round_up(1h) + 2h
  for i in 1..price_changes {
    change = json.object().put("from", time.format(soon + 1m * i)).put("price", 20_000 - i)
    _ = seller.post("/products/kite/prices", :json(change.finish()))
  }

  for i in 0..sales {
    _ = seller.post("/products/kite/sales", :json(sale(soon + 17h * i, 9_000 - 2 * i)))
  }

  // No hour in the coming year takes this price, so each one is tried.
  asked = Clock.monotonic()
  request = web.Request { method: "POST", body: :json(sale(soon + 1h, 9_000)) }
  :response(refused) = seller.send("/products/kite/sales", request) else panic("there was no reply")
  Console.print("The longest search took {Clock.monotonic() - asked}.")
  if refused.json().at("highest_price").int() != 8_999 { panic("the highest price is wrong") }
  if refused.json().at("first_date").opt_text() is not none { panic("no date should work") }

  // A change is searched for in the same way.
  change_path: Url = "/products/kite/sales/{time.format(soon + 17h)}/change"
  changing = Clock.monotonic()
  rise = web.Request { method: "POST", body: :json(`{"price":9000}`) }
  :response(kept) = seller.send(change_path, rise) else panic("there was no reply")
  Console.print("The longest search for a change took {Clock.monotonic() - changing}.")
  if kept.json().at("highest_price").int() != 8_999 { panic("the change's highest price is wrong") }
  if kept.json().at("first_date").opt_text() is not none { panic("no date should suit the change") }

  // The product is at its quota, so this takes the place of a price that's planned.
  plan = json.object().put("from", time.format(soon + 2h)).put("price", 8_999).put("dry_run", true)
  trying = Clock.monotonic()
  tried = seller.post("/products/kite/prices", :json(plan.finish()))
  Console.print("A dry run took {Clock.monotonic() - trying}.")
  if tried.json().at("affects").item(0).at("discount").int() != 1 { panic("the dry run is wrong") }

  cut = seller.post(change_path, :json(`{"price":8997}`))
  if cut.json().at("affects").item(0).at("discount").int() != 1 { panic("the change is wrong") }

  if seller.get("/products/kite").json().at("promised").int() != sales {
    panic("a sale is missing")
  }

  pulling = Clock.monotonic()
  _ = operator.post("/sellers/ayse/products/kite/sales/{time.format(soon)}/pull", :json(`{}`))
  Console.print("A pull took {Clock.monotonic() - pulling}.")

  saved = seller.get("/products/kite")
  if saved.json().at("promised").int() != sales - 1 { panic("the pull didn't take just one sale") }
  _ = exec.stop(server, :kill, 0s)
  server = start()
  if seller.get("/products/kite").body != saved.body { panic("the product changed in a restart") }
  if exec.stop(server, :term, 10s) is not :exited(0) { panic("the server didn't stop cleanly") }
}
