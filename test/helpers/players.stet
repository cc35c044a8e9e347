// Plays the game on the built server, and panics at a reply that isn't the one expected.
import json { Json }
import web
import /src/lading { Stowage }
import ./stowing { spread }

data Login is Json { name: Text, password: Text }
data Joined is Json { token: Text }
pub data Offer is Json { id: Text, tons: Int, volume_m3: F64 }
data Offers is Json { offers: List<Offer> }
data Acceptance is Json { offer: Text, stowage: Stowage }
pub data Refusal is Json { error: Text, message: Text }

pub data Ship is Json {
  status: Text,
  cargo: List<Offer>,
  tons_accepted: Int,
  tons_aboard: Int,
  tons_unloaded: Int,
  balance: Int,
}

pub data Order { method: Text, path: Url, body: Text, key: Text? = none }

pub fn fuel(tons: Int, take key: Text?) -> Order {
  Order { method: "PUT", path: "/ship/fuel", body: "\{\"tons\":{tons}}", key }
}

pub const sailing = Order { method: "POST", path: "/ship/sail", body: `{"calls":["tern_shoals"]}` }
pub const leaving = Order { method: "DELETE", path: "/me", body: "" }

// Each request is from an address of its own, since one address may join only 600 times an hour.
pub fn send(api: web.Client, order: Order) -> web.Response {
  address = "10.{Random.below(256)}.{Random.below(256)}.1"
  var headers: List<(Str, Str)> = [("x-forwarded-for", address)]
  if order.key is some(key) { headers.push(("idempotency-key", key)) }
  body: web.Body = :bytes("application/json", order.body)
  sent = api.send(order.path, web.Request { method: order.method, headers, body, timeout: 60s })
  :response(response) = sent else panic("{order.path} got no reply: {sent.describe()}")
  response
}

pub fn expect_status(api: web.Client, order: Order, status: Int) -> web.Response {
  response = send(api, order)
  if response.status != status {
    panic("{order.path} got {response.status}, not {status}: {response.lossy_text()}")
  }

  response
}

pub fn expect_refusal(api: web.Client, order: Order, status: Int, code: Str) {
  refusal = expect_status(api, order, status).parse_json<Refusal>()
  if refusal.error != code { panic("{order.path} got {refusal.error}, not {code}") }
}

// A request to join or to log in.
pub fn entry(path: Url, name: Str, take key: Text? = none) -> Order {
  Order {
    method: "POST",
    path,
    body: json.encode(Login { name, password: "a long password" }),
    key,
  }
}

pub fn stranger(url: Url) -> web.Client { web.Client { site: web.site(url) } }

pub fn signed_in(url: Url, reply: web.Response) -> web.Client {
  var api = stranger(url)
  api.auth = web.bearer_from_secret(reply.parse_json<Joined>().token, url)
  api
}

// Joins or logs in.
pub fn sign_in(url: Url, path: Url, name: Str, take key: Text? = none) -> web.Client {
  signed_in(url, expect_status(stranger(url), entry(path, name, key), 200))
}

pub fn launch(api: web.Client, take key: Text? = none) {
  order = Order { method: "POST", path: "/ship", body: `{"name":"Lucky"}`, key }
  _ = expect_status(api, order, 201)
}

pub fn captain(url: Url, name: Str, take key: Text? = none) -> web.Client {
  api = sign_in(url, "/join", name, copy key)
  launch(api, key)
  api
}

pub fn open_offers(api: web.Client) -> List<Offer> { api.get_json<Offers>("/offers").offers }

pub fn smallest_offer(api: web.Client) -> Offer {
  open_offers(api).min_by(it => it.volume_m3) else panic("there's no offer")
}

pub fn acceptance(offer: Offer, take key: Text? = none) -> Order {
  body = json.encode(Acceptance { offer: offer.id, stowage: spread(offer.tons) })
  Order { method: "POST", path: "/ship/cargo", body, key }
}

pub fn unloading(load: Offer) -> Order {
  Order { method: "POST", path: "/ship/cargo/{load.id}/unload", body: "" }
}

// Takes the ten smallest loads, or on a day of bulky offers as many as fit.
pub fn take_loads(api: web.Client) {
  var volume = 0.0
  for _ in 0..10 {
    offer = smallest_offer(api)
    volume += offer.volume_m3
    if volume > 9000.0 { return }
    _ = expect_status(api, acceptance(offer), 201)
  }
}

// Ballast that gives her too much of a list to sail.
pub fn list_to_port(fore_peak: Int, take key: Text? = none) -> Order {
  var tanks = json.object().put("fore_peak", fore_peak)
  for number in 1..=4 { tanks = tanks.put("bottom_{number}_port", 246) }
  body = json.object().object("tanks", tanks).finish()
  Order { method: "PUT", path: "/ship/ballast", body, key }
}
