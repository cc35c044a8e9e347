// Checks the built server, on real sockets and files.
import exec
import io
import json { Json }
import settings
import sha256
import unix
import web
import ./helpers/built { start }

data Login is Json { name: Text, password: Text }
data Joined is Json { token: Text }
data Offer is Json { id: Text, tons: Int }
data Offers is Json { offers: List<Offer> }
data Acceptance is Json { offer: Text, stowage: Map<Text, Int> }
data SailingOrder is Json { calls: List<Text> }
data Estimate is Json { hours: Int, fuel_bill: Int }
data Trial is Json { estimate: Estimate }
data Ship is Json { status: Text, tons_accepted: Int, tons_aboard: Int, tons_unloaded: Int }

// Shares a load between the eight lower holds, with the odd tons on an upper deck.
fn spread(tons: Int) -> Map<Text, Int> {
  var stowage = Map<Text, Int>()
  stowage["upper_2"] = tons % 8
  for number in 1..=4 {
    for side in ["port", "starboard"] { stowage["lower_{number}_{side}"] = tons / 8 }
  }

  stowage
}

fn status_of(api: web.Client, route: Url, body: Text) -> Int {
  sent = api.send(route, web.Request { method: "POST", body: :bytes("application/json", body) })
  :response(response) = sent else panic("{route} got no reply: {sent.describe()}")
  response.status
}

// Accepts each of the day's offers and puts it ashore again, and returns their tons.
fn handle_every_offer(api: web.Client) -> Int {
  var tons = 0
  for offer in api.get_json<Offers>("/offers").offers {
    acceptance = Acceptance { offer: offer.id, stowage: spread(offer.tons) }

    // An offer lapses if midnight passes during the run.
    if status_of(api, "/ship/cargo", json.encode(acceptance)) != 201 {
      if api.get_json<Offers>("/offers").offers.has(offer) { panic("an open offer was refused") }
      continue
    }

    _ = api.post_json<Ship>("/ship/cargo/{offer.id}/unload", "\{}")
    tons += offer.tons
  }

  tons
}

// Each of these nearly fills the largest body, and has to be read to its end before it's refused.
fn send_largest_plans(api: web.Client) {
  (unloads, moves) = (items(32_000, id => id), items(23_000, id => "{id}:\{}"))
  acceptances = items(8_700, id => "\{\"offer\":{id},\"stowage\":\{}}")
  plans = ["\{\"unload\":[{unloads}]}", "\{\"restow\":\{{moves}}}", "\{\"accept\":[{acceptances}]}"]
  routes: List<Url> = ["/ship/trial", "/ship/plan"]
  for plan in plans {
    for route in routes {
      if status_of(api, route, plan) != 404 { panic("loads that don't exist weren't refused") }
    }
  }
}

// The items of a JSON list or object, each made from a different quoted ID.
fn items(count: Int, item: fn(Text) -> Text) -> Text {
  List.filled_by(count, number => item("\"{number}\"")).join(",")
}

// With too little memory, the server says how much it needs, and leaves the saved game as it was.
fn expect_refusal_of(memory: Setting) {
  before = saved_files()
  options = exec.Start { ..built.with_memory(memory), overrides: exec.any_environment() }
  refused = exec.run(built.program(), options, timeout: 10s)
  if refused.status is not :exited(2) or not refused.error.contains("at least 128M") {
    panic("the server didn't refuse {memory}: {refused.error.utf8_lossy()}")
  }

  if saved_files() != before { panic("a server that didn't start changed the saved game") }
}

fn saved_files() -> List<(Text, [u8; 32])> {
  files = io.walk("data", enter: _ => true).filter(it => it.stat.kind is :file)
  files.map(file => (copy file.name, sha256.sha256(io.read(file.path))))
}

fn main() {
  url = settings.url("URL") else panic("URL isn't set")
  var api = web.Client { site: web.site(url) }, server = start()
  login = Login { name: "ann", password: "a long password" }
  token = api.post_json<Joined>("/join", json.encode(login)).token
  api.auth = web.bearer_from_secret(copy token, url)
  _ = api.post_json<Ship>("/ship", `{"name":"Plimsoll"}`)

  send_largest_plans(api)
  tons = handle_every_offer(api)
  longest_route =
    List.filled_by(20, leg => if leg % 2 == 0 { Text("cinder_quay") } else { Text("saltwick") })
  order = json.encode(SailingOrder { calls: longest_route })

  // She'd buy 98 t at each call but the last: ten times at Cinder Quay, and nine at Saltwick.
  _ = api.request("/ship/top-up", web.Request {
    method: "PUT",
    body: :bytes("application/json", `{"tons":300}`),
  })

  if api.post_json<Trial>("/ship/trial", order).estimate
      != (Estimate { hours: 20 * 49, fuel_bill: 98 * (10 * 70 + 9 * 100) }) {
    panic("her standing order wouldn't take her along the longest route")
  }

  sailed = api.post_json<Ship>("/ship/sail", order)
  if sailed
      != (Ship { status: "at_sea", tons_accepted: tons, tons_aboard: 0, tons_unloaded: tons }) {
    panic("she didn't sail with her books in order")
  }

  // The voyage is really on the disk.
  _ = exec.stop(server, :kill, 0s)
  expect_refusal_of("48M")
  expect_refusal_of("127M")
  server = start(built.with_memory("128M"))
  if api.get_json<Ship>("/ship") != sailed { panic("the voyage is lost") }

  // On Windows, :term is a kill.
  stopped = exec.stop(server, :term, 10s)
  if stopped is not :exited(0) and Process.system() is not :windows {
    panic("the server didn't stop cleanly")
  }
}
