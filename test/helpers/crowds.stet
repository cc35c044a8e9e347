// Fills the built server's game with accounts.
import random
import settings
import tasks
import web
import ./players {
  Refusal, Ship, entry, expect_status, fuel, launch, list_to_port, sailing, send, sign_in,
  signed_in, stranger, take_loads, unloading,
}

// Returns none if the game says that it's full, and panics at any other refusal.
pub fn try_to_join(url: Url, name: Str) -> web.Client? {
  reply = send(stranger(url), entry("/join", name))
  if reply.status == 200 { return signed_in(url, reply) }

  refusal = reply.parse_json<Refusal>()
  if reply.status != 507
      or refusal.error != "game_full"
      or not refusal.message.contains("is full") {
    panic("the join of {name} got {reply.status}: {reply.lossy_text()}")
  }

  none
}

// Makes accounts, eight at a time, until the game is full. Returns their names, which begin with
// `prefix`.
pub fn fill(url: Url, prefix: Str) -> List<Text> {
  tasks
    .map_index(8, lane => {
      var rng = random.new(u64(lane)), names = List<Text>()
      loop {
        name = "{prefix}-{lane}-{names.size}"
        api = try_to_join(url, name) else return names
        play(url, name, api, edit rng)
        names.push(name)
      }
    })
    .flat_map(names => copy names)
}

// Each has a ship with ten loads. What else they keep in memory is drawn: the most sessions, a
// record, and the survey that holds her. With HEAVIEST set, they all keep all of those.
fn play(url: Url, name: Str, api: web.Client, edit rng: random.Rng) {
  odds = if settings.has("HEAVIEST") { 1 } else { 16 }
  launch(api)
  take_loads(api)
  if rng.below(odds) == 0 {
    load = api.get_json<Ship>("/ship").cargo[0]
    _ = expect_status(api, unloading(load), 200)
  }

  if rng.below(odds) == 0 {
    _ = expect_status(api, list_to_port(1), 200)
    _ = expect_status(api, sailing, 200)
  }

  if rng.below(odds) == 0 {
    for _ in 1..20 { _ = sign_in(url, "/login", name) }
  }
}

// Each of these players logs in and gives an order, sixteen at a time.
pub fn expect_all_can_play(url: Url, names: [Text]) {
  _ = tasks.map(names, max_tasks: 16, name => {
    _ = expect_status(sign_in(url, "/login", name), fuel(320, none), 200)
  })
}
