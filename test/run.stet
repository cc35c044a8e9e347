// Checks the built server, on real sockets and files.
import exec
import io
import json { Json }
import settings
import sha256
import unix
import web
import ./helpers/built { start }
import ./helpers/calls { sailing_to, shuttle }
import ./helpers/players {
  Order, Ship, acceptance, captain, expect_status, open_offers, send, unloading,
}

data Estimate is Json { hours: Int, fuel_bill: Int }
data Trial is Json { estimate: Estimate }

// Accepts each of the day's offers and puts it ashore again, and returns their tons.
fn handle_every_offer(api: web.Client) -> Int {
  var tons = 0
  for offer in open_offers(api) {
    // An offer lapses if midnight passes during the run.
    if send(api, acceptance(offer)).status != 201 {
      if open_offers(api).has(offer) { panic("an open offer was refused") }
      continue
    }

    _ = expect_status(api, unloading(offer), 200)
    tons += offer.tons
  }

  tons
}

// Each of these nearly fills the largest body, and has to be read to its end before it's refused.
fn send_largest_plans(api: web.Client) {
  (unloads, moves) = (items(32_000, id => id), items(23_000, id => "{id}:\{}"))
  acceptances = items(8_700, id => "\{\"offer\":{id},\"stowage\":\{}}")
  plans = ["\{\"unload\":[{unloads}]}", "\{\"restow\":\{{moves}}}", "\{\"accept\":[{acceptances}]}"]
  paths: List<Url> = ["/ship/trial", "/ship/plan"]
  for plan in plans {
    for path in paths {
      _ = expect_status(api, Order { method: "POST", path, body: plan }, 404)
    }
  }
}

// The items of a JSON list or object, each made from a different quoted ID.
fn items(count: Int, item: fn(Text) -> Text) -> Text {
  List.filled_by(count, number => item("\"{number}\"")).join(",")
}

// With too little memory, the server says how much it needs, and leaves the saved game as it was.
fn expect_refusal_of(memory: Setting) {
  before = saved_files()
  options = exec.Start { ..built.with_memory(memory), overrides: exec.any_environment() }
  refused = exec.run(built.program(), options, timeout: 10s)
  if refused.status is not :exited(2) or not refused.error.contains("at least 128M") {
    panic("the server didn't refuse {memory}: {refused.error.utf8_lossy()}")
  }

  if saved_files() != before { panic("a server that didn't start changed the saved game") }
}

fn saved_files() -> List<(Text, [u8; 32])> {
  files = io.walk("data", enter: _ => true).filter(it => it.stat.kind is :file)
  files.map(file => (copy file.name, sha256.sha256(io.read(file.path))))
}

fn main() {
  url = settings.url("URL") else panic("URL isn't set")
  var server = start()
  api = captain(url, "ann")

  send_largest_plans(api)
  tons = handle_every_offer(api)
  order = sailing_to(shuttle(20))

  // She'd buy 98 t at each call but the last: ten times at Cinder Quay, and nine at Saltwick.
  _ = expect_status(api, Order { method: "PUT", path: "/ship/top-up", body: `{"tons":300}` }, 200)
  if api.post_json<Trial>("/ship/trial", order).estimate
      != (Estimate { hours: 20 * 49, fuel_bill: 98 * (10 * 70 + 9 * 100) }) {
    panic("her standing order wouldn't take her along the longest route")
  }

  sailed = api.post_json<Ship>("/ship/sail", order)
  books = (sailed.tons_accepted, sailed.tons_aboard, sailed.tons_unloaded)
  if sailed.status != "at_sea" or books != (tons, 0, tons) {
    panic("she didn't sail with her books in order")
  }

  // The voyage is really on the disk.
  _ = exec.stop(server, :kill, 0s)
  expect_refusal_of("48M")
  expect_refusal_of("127M")
  server = start(built.with_memory("128M"))
  if api.get_json<Ship>("/ship") != sailed { panic("the voyage is lost") }

  // On Windows, :term is a kill.
  stopped = exec.stop(server, :term, 10s)
  if stopped is not :exited(0) and Process.system() is not :windows {
    panic("the server didn't stop cleanly")
  }
}
