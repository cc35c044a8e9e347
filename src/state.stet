// The stored data, and the rules that every change to it follows. The tables are private, so a
// route reaches only the rows of the player who called it.
part state/rules, state/orders, state/plans, state/jobs, proofs/privacy, proofs/trials

import error
import sha256
import server/http { SignedIn }
import server/jobs
import server/members
import server/saved_state { Tx }
import server/store
import ./capacity
import ./lading { Stowage, has_each_once }
import ./loading_plan { Plan, Trial }
import ./market { Offer }
import ./proofs/outcomes { outcome }
import ./ship { Ship, ShipName, Unloading }
import ./survey

data ShipIndexes { arrives: store.Due }

ShipIndexes is store.Indexes<Text, Ship> {
  fn add_keys(edit self, _player: Text, ship: Ship) {
    if ship.status is :at_sea(passage) { @arrives.add(passage.arrives_at) }
  }
}

// A player, and the id of an offer that they accepted.
type LoadKey = (Text, Text)

data UnloadingIndexes { by_time: store.Index<(Text, Moment)> }

UnloadingIndexes is store.Indexes<LoadKey, Unloading> {
  fn add_keys(edit self, key: LoadKey, unloading: Unloading) { @by_time.add((key.0, unloading.at)) }
}

// A player, and the hash of an idempotency key, which may be too long for a table's key.
type ReplyKey = (Text, [u8; 32])

data KeptReply { body: Text, expires_at: Moment }
data ReplyIndexes { expires: store.Due }

ReplyIndexes is store.Indexes<ReplyKey, KeptReply> {
  fn add_keys(edit self, _key: ReplyKey, reply: KeptReply) { @expires.add(reply.expires_at) }
}

pub type State {
  ships: store.Table<Text, Ship, store.InMemory, ShipIndexes> = store.Table(),  // by player
  unloadings: store.Table<LoadKey, Unloading, store.InMemory, UnloadingIndexes> = store.Table(),

  // With a table on disk, the library keeps its idempotency keys there too.
  replies: store.Table<ReplyKey, KeptReply, store.OnDisk, ReplyIndexes> = store.Table(),
}

pub State is store.Tables

pub const database = saved_state.Database<State>.new()

fn no_ship() -> error.Error {
  error.new(404, "You have no ship yet. Launch one with POST /ship.", code: "no_ship")
}

pub fn State.ship_of(self, caller: SignedIn<Text>) -> Ship {
  @ships.get(caller.id) else fail no_ship()
}

pub fn State.offers_for(self, caller: SignedIn<Text>, now: Moment) -> List<Offer> {
  @open_offers(caller.id, now)
}

// The offers at the ship's port that the player hasn't taken yet.
fn State.open_offers(self, player: Str, now: Moment) -> List<Offer> {
  claim if succeeds and @ships.row(player) is some(ship) {
    result == market.offers(ship.port, now).filter(
      offer => not ship.lading.carries(offer.id) and @unloadings.row((player, offer.id)) is none
    )
  }

  ship = @ships.get(player) else fail no_ship()
  ship.check_in_port()
  market.offers(ship.port, now)
    .filter(offer => not ship.lading.carries(offer.id) and not @unloadings.has((player, offer.id)))
}

// The latest come first.
pub fn State.unloadings_of(
  self,
  caller: SignedIn<Text>,
  cursor: Str,
  limit: Int,
) -> store.Page<Unloading> {
  latest_first = @unloadings.all_by(it => it.by_time).under(caller.id).reversed()
  latest_first.page(cursor, limit, (_, unloading) => unloading)
}

// A reply outlasts its key, so that it's still there for a retry at the last moment.
pub fn State.keep_reply(edit self, tx: Tx, key: Str, take body: Text) {
  reply = KeptReply { body, expires_at: tx.now + capacity.key_lifetime + 10m }
  @replies.put((tx.user_id, sha256.sha256(key)), reply)
}

pub fn State.reply_for(self, caller: SignedIn<Text>, key: Str) -> Text? {
  @replies.get((caller.id, sha256.sha256(key)))?.body
}

// Removes each kept reply when it expires, for as long as the server runs.
pub fn add_expiry(edit router: http.Router<Text>) {
  database.background(edit router, operator => {
    jobs.when_due(
      database,
      state => state.replies.times(it => it.expires),
      (state, tx, key) => {
        tx.act_for(operator, key.0)
        state.expire_reply(tx, key)
      },
    )
  })
}

fn State.expire_reply(edit self, tx: Tx, key: ReplyKey) {
  // The rules keep this true, but their proof starts from any rows at all.
  if not @ships.has(tx.user_id) and @unloadings.count_under(tx.user_id) > 0 {
    panic("a player with no ship has no records")
  }

  @replies.remove(key)
}
