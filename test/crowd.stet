// Fills the built server with accounts, since a scene has no memory limit.
import exec
import settings
import ./helpers/built
import ./helpers/crowds { fill, try_to_join }
import ./helpers/players {
  Order, captain, entry, expect_status, fuel, launch, sign_in, stranger, take_loads,
}

fn restart(take server: exec.Child, memory: Setting) -> exec.Child {
  _ = exec.stop(server, :kill, 0s)
  built.start(built.with_memory(memory))
}

// The join is refused, and makes no account.
fn expect_full(url: Url) {
  if try_to_join(url, "late") is not none { panic("a full game took a newcomer") }
  late = expect_status(stranger(url), entry("/login", "late"), 401)
  unknown = expect_status(stranger(url), entry("/login", "unknown"), 401)
  if late.body != unknown.body { panic("a refused name isn't like any unknown name") }
}

fn main() {
  url = settings.url("URL") else panic("URL isn't set")
  var server = built.start(built.with_memory("128M"))
  take_loads(captain(url, "ann"))
  _ = sign_in(url, "/join", "bo")
  crowd = fill(url, "crowd")
  if crowd.size < 2000 { panic("128M admitted only {crowd.size}") }
  expect_full(url)

  ann = sign_in(url, "/login", "ann")
  _ = expect_status(ann, fuel(310, none), 200)
  sail = Order { method: "POST", path: "/ship/sail", body: `{"calls":["cinder_quay"]}` }
  _ = expect_status(ann, sail, 200)
  launch(sign_in(url, "/login", "bo"))

  server = restart(server, "128M")
  expect_full(url)
  for name in ["ann", "bo"] { _ = sign_in(url, "/login", name) }

  server = restart(server, "256M")
  _ = captain(url, "late")
  later = fill(url, "later")
  if crowd.size + later.size < 5000 { panic("256M admitted only {crowd.size + later.size}") }
  _ = exec.stop(server, :term, 10s)
}
