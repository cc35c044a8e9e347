// Fills the built server's game with accounts.
import json { Json }
import tasks
import web
import ./players { entry, launch, send, signed_in, stranger, take_loads }

data Refusal is Json { error: Text, message: Text }

// Returns none if the game says that it's full, and panics at any other refusal.
pub fn try_to_join(url: Url, name: Str) -> web.Client? {
  reply = send(stranger(url), entry("/join", name))
  if reply.status == 200 { return signed_in(url, reply) }

  refusal = reply.parse_json<Refusal>()
  if reply.status != 507 or refusal.error != "game_full" or not refusal.message.contains("is full") {
    panic("the join of {name} got {reply.status}: {reply.lossy_text()}")
  }

  none
}

// Makes accounts that have a ship and ten loads, eight at a time, until the game is full. Returns
// their names, which begin with `prefix`.
pub fn fill(url: Url, prefix: Str) -> List<Text> {
  tasks.map_index(8, lane => {
    var names = List<Text>()
    loop {
      name = "{prefix}-{lane}-{names.size}"
      api = try_to_join(url, name) else return names
      launch(api)
      take_loads(api)
      names.push(name)
    }
  }).flat_map(names => copy names)
}
