// Checks the built server, on real sockets and files.
import error
import exec
import json { Json }
import settings
import unix
import web
import ./helpers/built { start }

data Login is Json { name: Text, password: Text }
data Joined is Json { token: Text }
data Offer is Json { id: Text, tons: Int }
data Offers is Json { offers: List<Offer> }
data Acceptance is Json { offer: Text, stowage: Map<Text, Int> }
data SailingOrder is Json { calls: List<Text> }
data Ship is Json { status: Text, tons_accepted: Int, tons_aboard: Int, tons_unloaded: Int }

// Shares a load between the eight lower holds, with the odd tons on an upper deck.
fn spread(tons: Int) -> Map<Text, Int> {
  var stowage = Map<Text, Int>()
  stowage["upper_2"] = tons % 8
  for number in 1..=4 {
    for side in ["port", "starboard"] { stowage["lower_{number}_{side}"] = tons / 8 }
  }

  stowage
}

// Accepts each of the day's offers and puts it ashore again, and returns their tons.
fn handle_every_offer(api: web.Client) -> Int {
  var tons = 0
  for offer in api.get_json<Offers>("/offers").offers {
    acceptance = Acceptance { offer: offer.id, stowage: spread(offer.tons) }

    // An offer lapses if midnight passes during the run.
    _ = api.post_json<Ship>(
      "/ship/cargo",
      json.encode(acceptance),
    ) catch error.Error { status: 404, .. } {
      if api.get_json<Offers>("/offers").offers.has(offer) { panic("an open offer was refused") }
      continue
    }

    _ = api.post_json<Ship>("/ship/cargo/{offer.id}/unload", "\{}")
    tons += offer.tons
  }

  tons
}

fn main() {
  url = settings.url("URL") else panic("URL isn't set")
  var api = web.Client { site: web.site(url) }, server = start()
  login = Login { name: "ann", password: "a long password" }
  token = api.post_json<Joined>("/join", json.encode(login)).token
  api.auth = web.bearer_from_secret(copy token, url)
  _ = api.post_json<Ship>("/ship", `{"name":"Plimsoll"}`)

  tons = handle_every_offer(api)
  longest_route =
    List.filled_by(20, leg => if leg % 2 == 0 { Text("cinder_quay") } else { Text("saltwick") })
  sailed = api.post_json<Ship>("/ship/sail", json.encode(SailingOrder { calls: longest_route }))
  if sailed
      != (Ship { status: "at_sea", tons_accepted: tons, tons_aboard: 0, tons_unloaded: tons }) {
    panic("she didn't sail with her books in order")
  }

  // The voyage is really on the disk.
  _ = exec.stop(server, :kill, 0s)
  server = start()
  if api.get_json<Ship>("/ship") != sailed { panic("the voyage is lost") }

  // On Windows, :term is a kill.
  stopped = exec.stop(server, :term, 10s)
  if stopped is not :exited(0) and Process.system() is not :windows {
    panic("the server didn't stop cleanly")
  }
}
