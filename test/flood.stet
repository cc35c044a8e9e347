// Floods a full game on the built server with retry keys, since a scene has no memory limit. It has
// the least memory that the server will start with, unless MEMORY is set. ACCOUNTS is how many
// flood it, which is few here and many in slow/flood.sh. Orders and keys are drawn at random,
// unless FUEL_ONLY is set.
import exec
import json { Json }
import random
import settings
import tasks
import web
import /src/lading { Stowage }
import ./helpers/built
import ./helpers/crowds { fill, try_to_join }
import ./helpers/players {
  Offer, Order, Ship, acceptance, captain, expect_status, fuel, leaving, list_to_port, sailing,
  sign_in, smallest_offer, take_loads,
}
import ./helpers/stowing { spread }

data StowageOrder is Json { loads: Map<Text, Stowage> }

fn expect_first_reply(api: web.Client, order: Order, first: web.Response) {
  if expect_status(api, order, first.status).body != first.body {
    panic("a retry of {order.path} didn't get the first reply")
  }
}

// An order that she can be given again and again in port, under a key of up to 10 KB. Her list
// keeps her from sailing, so the replies have a survey too.
fn drawn_order(edit rng: random.Rng, cargo: [Offer], number: Int) -> Order {
  key = "{number}-" + "k".repeat(if rng.below(20) == 0 { rng.below(10_000) } else { 0 })
  match rng.below(4) {
    0 => fuel(300, key)
    1 => list_to_port(rng.below(600), key)
    2 => Order { ..sailing, key }
    else => {
      loads = Map.of(cargo[..rng.below(cargo.size + 1)], load => (copy load.id, spread(load.tons)))
      Order { method: "PUT", path: "/ship/stowage", body: json.encode(StowageOrder { loads }), key }
    }
  }
}

// Uses all of an account's keys, and retries each.
fn flood(api: web.Client, seed: Int, is_fuel_only: Bool) {
  take_loads(api)
  _ = expect_status(api, list_to_port(0), 200)
  cargo = api.get_json<Ship>("/ship").cargo
  var rng = random.new(u64(seed))
  for number in 0..1000 {
    order = if is_fuel_only { fuel(300, "{number}") } else { drawn_order(edit rng, cargo, number) }
    expect_first_reply(api, order, expect_status(api, order, 200))
  }

  _ = expect_status(api, fuel(300, "one more"), 429)
  _ = expect_status(api, fuel(300, none), 200)
}

// A newcomer joins, launches a ship and logs in, all with this key or none. They buy fuel, and
// leave.
fn welcome(url: Url, name: Str, key: Text?) {
  newcomer = captain(url, name, key)
  bought = expect_status(sign_in(url, "/login", name, key), fuel(310, "fuel"), 200)
  if bought.parse_json<Ship>().balance != -1000 { panic("a newcomer's bill is wrong") }
  _ = expect_status(newcomer, leaving, 204)
}

// A newcomer takes the last place and another is turned away. Ann plays, and the newcomer leaves.
fn visit(url: Url) {
  visitor = captain(url, "visitor")
  if try_to_join(url, "late") is not none { panic("a full game took a newcomer") }
  _ = expect_status(sign_in(url, "/login", "ann"), fuel(300, none), 200)
  _ = expect_status(visitor, leaving, 204)
}

fn keep_visiting(url: Url) {
  while not tasks.is_canceled() {
    tasks.uncanceled(forever, () => visit(url)) catch e { panic("a visit failed: {e}") }
    _ = tasks.sleep(1s)
  }
}

fn least_memory() -> Setting {
  sizes: List<Setting> = ["16M", "32M", "48M", "64M", "80M", "96M", "112M", "127M", "128M"]
  for size in sizes {
    server = built.try_to_start(built.with_memory(size)) else continue
    _ = exec.stop(server, :term, 10s)
    return size
  }

  panic("the server needs over 128M")
}

fn main() {
  url = settings.url("URL") else panic("URL isn't set")
  accounts = settings.int("ACCOUNTS", min: 1) else 40
  is_fuel_only = settings.has("FUEL_ONLY")

  options = built.with_memory(settings.text("MEMORY") else least_memory())
  var server = built.start(options)

  ann = captain(url, "ann")
  anns_order = acceptance(smallest_offer(ann), "a")
  anns_reply = expect_status(ann, anns_order, 201)

  flooders = tasks.map_index(accounts, max_tasks: 8, number => captain(url, "flood{number}"))
  crowd = fill(url, "idle")
  _ = expect_status(sign_in(url, "/login", crowd[0]), leaving, 204)
  _ = tasks.cancel_when(
    () => tasks.map_index(accounts, max_tasks: 12, at => flood(flooders[at], at, is_fuel_only)),
    () => keep_visiting(url),
  )

  welcome(url, "newcomer", none)
  welcome(url, "careful", "a key")

  // Her visits may have ended her first session, since she can have only 20.
  later = sign_in(url, "/login", "ann")
  expect_first_reply(later, anns_order, anns_reply)
  _ = exec.stop(server, :kill, 0s)
  server = built.start(options)
  expect_first_reply(later, anns_order, anns_reply)
  if later.get_json<Ship>("/ship").cargo.size != 1 { panic("Ann's load isn't aboard once") }
  _ = exec.stop(server, :term, 10s)
}
