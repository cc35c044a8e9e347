// What the scenes in this folder share. A scene runs the real server on a simulated network, disk
// and clock, and starts on 2027-03-01 just after 09:00 UTC.
import json
import server/scenarios { Reply, TestClient, anonymous, as_user }
import ../main
import /test/helpers/stowing { spread }

pub fn with_server(scenario: fn()) { scenarios.run(main.main, scenario) }

// ## Players

pub fn sign_up(name: Str) -> TestClient {
  as_user(name).with_login(anonymous().post("/join", "name={name}&password={name}+password", :form))
}

pub fn log_in(name: Str) -> TestClient {
  as_user(name)
    .with_login(anonymous().post("/login", "name={name}&password={name}+password", :form))
}

// Signs up a player, and launches their ship.
pub fn captain(name: Str) -> TestClient {
  player = sign_up(name)
  expect player.post("/ship", "\{\"name\":\"Lucky {name}\"}").status() == 201
  player
}

// The first three offers at Saltwick are for Cinder Quay, which is 49 hours away. This accepts one
// of them, and returns its freight.
pub fn load_for_cinder_quay(player: TestClient) -> Int {
  offers = player.get("/offers")
  expect player.post("/ship/cargo", acceptance(offers, 0)).status() == 201
  offers.int_at("offers.0.freight")
}

pub fn captain_with_loads_2_and_4(name: Str) -> TestClient {
  player = captain(name)
  for order in [
    `{"offer":"#2","stowage":{"lower_1_port":480}}`,
    `{"offer":"#4","stowage":{"lower_1_starboard":770}}`,
  ] {
    expect player.post("/ship/cargo", with_ids(order)).status() == 201
  }

  player
}

// ## Requests

// A scene may write "#4" for the ID of the day's fourth load at Saltwick.
pub fn with_ids(text: Str) -> Text { text.replace("#", "saltwick-2027-03-01-") }

// A request to accept the offer that's at this position in a list of them.
pub fn acceptance(offers: Reply, position: Int) -> Text {
  json.object()
    .put("offer", offers.text_at("offers.{position}.id"))
    .put("stowage", spread(offers.int_at("offers.{position}.tons")))
    .finish()
}

pub fn accept_with_key(player: TestClient, offers: Reply, position: Int) -> Reply {
  player.with_header("idempotency-key", "key-{position}")
    .post("/ship/cargo", acceptance(offers, position))
}

pub fn top_up(player: TestClient, tons: Int) -> Reply {
  player.put("/ship/top-up", json.object().put("tons", tons).finish())
}

pub fn trial(player: TestClient, plan: Str) -> Reply { player.post("/ship/trial", with_ids(plan)) }

pub fn carry_out(player: TestClient, plan: Str) -> Reply {
  player.post("/ship/plan", with_ids(plan))
}

// One of each kind of order, under keys that begin with this text. They leave her at sea.
pub fn give_every_order(player: TestClient, prefix: Str) -> List<Reply> {
  orders: List<(Text, Text, Text)> = [
    ("POST", "/ship", `{"name":"Plimsoll"}`),
    ("POST", "/ship/cargo", `{"offer":"saltwick-2027-03-01-2","stowage":{"upper_2":480}}`),
    ("POST", "/ship/cargo", `{"offer":"saltwick-2027-03-01-12","stowage":{"upper_3":290}}`),
    ("PUT", "/ship/stowage", `{"loads":{"saltwick-2027-03-01-2":{"upper_1":480}}}`),
    ("POST", "/ship/cargo/saltwick-2027-03-01-12/unload", ""),
    ("PUT", "/ship/ballast", `{"tanks":{"fore_peak":100}}`),
    ("PUT", "/ship/fuel", `{"tons":310}`),
    ("POST", "/ship/sail", `{"calls":["cinder_quay"]}`),
  ]

  var replies = List<Reply>()
  for number, (method, path, body) in orders {
    replies.push(player.with_header("idempotency-key", "{prefix}{number}").call(method, path, body))
  }

  replies
}

// ## Replies

// All that a player in port can see of their game.
pub fn game_of(player: TestClient) -> List<Text> {
  [player.get("/ship").body, player.get("/offers").body, player.get("/ship/unloadings").body]
}

// Her status, port, fuel and bills.
pub fn fuel_log(player: TestClient) -> (Text, Text, Int, Int) {
  ship = player.get("/ship")
  (
    ship.text_at("status"),
    ship.text_at("port"),
    ship.int_at("fuel_tons"),
    ship.int_at("fuel_bills"),
  )
}

pub fn fault_of(refused: Reply) -> Text { "{refused.status()} {refused.text_at("error")}" }

// Sends a plan to both routes, which have to refuse it in the same words.
pub fn refusal_of(player: TestClient, plan: Str) -> Reply {
  (tried, refused) = (trial(player, plan), carry_out(player, plan))
  expect tried.status() == refused.status() and tried.body == refused.body
  refused
}

pub fn fault_in(player: TestClient, plan: Str) -> Text { fault_of(refusal_of(player, plan)) }
