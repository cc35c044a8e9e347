// Fills the built server with accounts, since a scene has no memory limit.
import exec
import settings
import ./helpers/built
import ./helpers/crowds { expect_all_can_play, fill, try_to_join }
import ./helpers/players {
  Order, captain, entry, expect_refusal, expect_status, fuel, launch, leaving, sailing, sign_in,
  stranger, take_loads,
}

fn restart(take server: exec.Child, memory: Setting) -> exec.Child {
  _ = exec.stop(server, :kill, 0s)
  built.start(built.with_memory(memory))
}

// The join is refused, and makes no account.
fn expect_full(url: Url, name: Str) {
  if try_to_join(url, name) is not none { panic("a full game took a newcomer") }
  refused = expect_status(stranger(url), entry("/login", name), 401)
  unknown = expect_status(stranger(url), entry("/login", "unknown"), 401)
  if refused.body != unknown.body { panic("a refused name isn't like any unknown name") }
}

// A full game still refuses a taken name or a bad password as such, and is still healthy.
fn expect_usual_replies(url: Url) {
  expect_refusal(stranger(url), entry("/join", "ann"), 409, "taken")
  weak = Order { method: "POST", path: "/join", body: `{"name":"late","password":"x"}` }
  expect_refusal(stranger(url), weak, 400, "bad_password")
  _ = expect_status(stranger(url), Order { method: "GET", path: "/healthz", body: "" }, 200)
}

fn main() {
  url = settings.url("URL") else panic("URL isn't set")
  var server = built.start(built.with_memory("128M"))
  take_loads(captain(url, "ann"))
  _ = sign_in(url, "/join", "bo")
  crowd = fill(url, "crowd")
  if crowd.size < 2000 { panic("128M admitted only {crowd.size}") }
  expect_full(url, "late")
  expect_usual_replies(url)

  ann = sign_in(url, "/login", "ann")
  _ = expect_status(ann, fuel(310, none), 200)
  _ = expect_status(ann, sailing, 200)
  launch(sign_in(url, "/login", "bo"))
  expect_all_can_play(url, crowd)

  // A leaver makes room for just one of those who race for it.
  _ = expect_status(sign_in(url, "/login", crowd[0]), leaving, 204)
  if fill(url, "racer").size != 1 { panic("a leaver's place wasn't taken once") }

  server = restart(server, "128M")
  expect_full(url, "late")
  for name in ["ann", "bo"] { _ = sign_in(url, "/login", name) }

  server = restart(server, "256M")
  _ = captain(url, "late")
  later = fill(url, "later")
  if crowd.size + later.size < 5000 { panic("256M admitted only {crowd.size + later.size}") }
  expect_full(url, "last")
  expect_all_can_play(url, later.last_items(100))

  // A game that's past the limit keeps all of its players.
  server = restart(server, "128M")
  expect_full(url, "last")
  expect_all_can_play(url, crowd.last_items(100) + later.last_items(100))
  _ = exec.stop(server, :term, 10s)
}
