// Floods the built server with retry keys, since a scene has no memory limit. ACCOUNTS and MEMORY
// set the size, which is small here and full in slow/flood.sh. Orders and keys are drawn at random,
// unless FUEL_ONLY is set.
import exec
import json { Json }
import random
import settings
import tasks
import web
import ./helpers/built

data Login is Json { name: Text, password: Text }
data Joined is Json { token: Text }
data Offer is Json { id: Text, tons: Int, volume_m3: F64 }
data Offers is Json { offers: List<Offer> }
data Acceptance is Json { offer: Text, stowage: Map<Text, Int> }
data StowagePlan is Json { loads: Map<Text, Map<Text, Int>> }
data Ship is Json { cargo: List<Offer>, balance: Int }

data Order { method: Text, path: Url, body: Text, key: Text? = none }

fn fuel(tons: Int, take key: Text?) -> Order {
  Order { method: "PUT", path: "/ship/fuel", body: "\{\"tons\":{tons}}", key }
}

fn send(api: web.Client, order: Order) -> web.Response {
  var headers = List<(Str, Str)>()
  if order.key is some(key) { headers.push(("idempotency-key", key)) }
  body: web.Body = :bytes("application/json", order.body)
  sent = api.send(order.path, web.Request { method: order.method, headers, body, timeout: 60s })
  :response(response) = sent else panic("{order.path} got no reply: {sent.describe()}")
  response
}

fn expect_status(api: web.Client, order: Order, status: Int) -> web.Response {
  response = send(api, order)
  if response.status != status {
    panic("{order.path} got {response.status}, not {status}: {response.lossy_text()}")
  }

  response
}

fn expect_first_reply(api: web.Client, order: Order, first: web.Response) {
  if expect_status(api, order, first.status).body != first.body {
    panic("a retry of {order.path} didn't get the first reply")
  }
}

// Joins or logs in.
fn sign_in(url: Url, path: Url, name: Str, take key: Text? = none) -> web.Client {
  var api = web.Client { site: web.site(url) }
  body = json.encode(Login { name, password: "a long password" })
  joined = expect_status(api, Order { method: "POST", path, body, key }, 200).parse_json<Joined>()
  api.auth = web.bearer_from_secret(copy joined.token, url)
  api
}

fn captain(url: Url, name: Str, take key: Text? = none) -> web.Client {
  api = sign_in(url, "/join", name, copy key)
  _ = expect_status(
    api,
    Order { method: "POST", path: "/ship", body: `{"name":"Lucky"}`, key },
    201,
  )
  api
}

fn smallest_offer(api: web.Client) -> Offer {
  api.get_json<Offers>("/offers").offers.min_by(it => it.volume_m3) else panic("there's no offer")
}

// Shares a load between all twelve holds, by their sizes.
fn spread(tons: Int) -> Map<Text, Int> {
  var stowage = Map<Text, Int>()
  for number in 1..=4 {
    stowage["upper_{number}"] = tons * 9 / 76
    for side in ["port", "starboard"] { stowage["lower_{number}_{side}"] = tons * 5 / 76 }
  }

  odd_tons = tons - stowage.values().sum()
  stowage.get_or_insert("upper_2", 0) += odd_tons
  stowage
}

fn acceptance(offer: Offer, take key: Text? = none) -> Order {
  body = json.encode(Acceptance { offer: offer.id, stowage: spread(offer.tons) })
  Order { method: "POST", path: "/ship/cargo", body, key }
}

// Takes the ten smallest loads, or on a day of bulky offers as many as fit.
fn take_loads(api: web.Client) {
  var volume = 0.0
  for _ in 0..10 {
    offer = smallest_offer(api)
    volume += offer.volume_m3
    if volume > 9000.0 { return }
    _ = expect_status(api, acceptance(offer), 201)
  }
}

// An order that she can be given again and again in port, under a key of up to 10 KB. Her list
// keeps her from sailing, so the replies have a survey too.
fn drawn_order(edit rng: random.Rng, cargo: [Offer], number: Int) -> Order {
  key = "{number}-" + "k".repeat(if rng.below(20) == 0 { rng.below(10_000) } else { 0 })
  match rng.below(4) {
    0 => fuel(300, key)
    1 => Order { method: "PUT", path: "/ship/ballast", body: list_to_port(rng.below(600)), key }
    2 => Order { method: "POST", path: "/ship/sail", body: `{"calls":["tern_shoals"]}`, key }
    else => {
      loads = Map.of(cargo[..rng.below(cargo.size + 1)], load => (copy load.id, spread(load.tons)))
      Order { method: "PUT", path: "/ship/stowage", body: json.encode(StowagePlan { loads }), key }
    }
  }
}

fn list_to_port(fore_peak: Int) -> Text {
  var tanks = json.object().put("fore_peak", fore_peak)
  for number in 1..=4 { tanks = tanks.put("bottom_{number}_port", 246) }
  json.object().object("tanks", tanks).finish()
}

// Uses all of an account's keys, and retries each.
fn flood(api: web.Client, seed: Int, is_fuel_only: Bool) {
  take_loads(api)
  _ = expect_status(api, Order { method: "PUT", path: "/ship/ballast", body: list_to_port(0) }, 200)
  cargo = api.get_json<Ship>("/ship").cargo
  var rng = random.new(u64(seed))
  for number in 0..1000 {
    order = if is_fuel_only { fuel(300, "{number}") } else { drawn_order(edit rng, cargo, number) }
    expect_first_reply(api, order, expect_status(api, order, 200))
  }

  _ = expect_status(api, fuel(300, "one more"), 429)
  _ = expect_status(api, fuel(300, none), 200)
}

// A newcomer joins, launches a ship and logs in, all with this key or none, and then buys fuel.
fn welcome(url: Url, name: Str, key: Text?) {
  _ = captain(url, name, key)
  bought = expect_status(sign_in(url, "/login", name, key), fuel(310, "fuel"), 200)
  if bought.parse_json<Ship>().balance != -1000 { panic("a newcomer's bill is wrong") }
}

fn main() {
  url = settings.url("URL") else panic("URL isn't set")
  accounts = settings.int("ACCOUNTS", min: 1) else 40
  is_fuel_only = settings.has("FUEL_ONLY")

  // 48 MB is the least that a store on disk asks for.
  memory = exec.EnvVar { name: "STET_MEMORY", value: settings.text("MEMORY") else "48M" }
  options = exec.Start { settings: [memory] }
  var server = built.start(options)

  ann = captain(url, "ann")
  anns_order = acceptance(smallest_offer(ann), "a")
  anns_reply = expect_status(ann, anns_order, 201)

  _ = tasks.map_index(accounts, max_tasks: 8, number => {
    flood(captain(url, "flood{number}"), number, is_fuel_only)
  })

  welcome(url, "newcomer", none)
  welcome(url, "careful", "a key")

  expect_first_reply(ann, anns_order, anns_reply)
  _ = exec.stop(server, :kill, 0s)
  server = built.start(options)
  expect_first_reply(ann, anns_order, anns_reply)
  if ann.get_json<Ship>("/ship").cargo.size != 1 { panic("Ann's load isn't aboard once") }
  _ = exec.stop(server, :term, 10s)
}
