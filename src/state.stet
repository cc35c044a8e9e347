// The stored data, and the rules that every change to it follows. The tables are private, so a
// route reaches only the rows of the player who called it.
part state/rules, proofs/privacy, proofs/trials

import error
import sha256
import server/http { SignedIn }
import server/jobs
import server/members
import server/saved_state { Tx }
import server/store
import ./capacity
import ./lading { Stowage, has_each_once }
import ./loading_plan { Plan, Trial }
import ./market { Offer }
import ./proofs/outcomes { outcome }
import ./ship { Ship, ShipName, Unloading }
import ./survey

data ShipIndexes { arrives: store.Due }

ShipIndexes is store.Indexes<Text, Ship> {
  fn add_keys(edit self, _player: Text, ship: Ship) {
    if ship.status is :at_sea(passage) { @arrives.add(passage.arrives_at) }
  }
}

// A player, and the id of an offer that they accepted.
type LoadKey = (Text, Text)

data UnloadingIndexes { by_time: store.Index<(Text, Moment)> }

UnloadingIndexes is store.Indexes<LoadKey, Unloading> {
  fn add_keys(edit self, key: LoadKey, unloading: Unloading) { @by_time.add((key.0, unloading.at)) }
}

// A player, and the hash of an idempotency key, which may be too long for a table's key.
type ReplyKey = (Text, [u8; 32])

data KeptReply { body: Text, expires_at: Moment }
data ReplyIndexes { expires: store.Due }

ReplyIndexes is store.Indexes<ReplyKey, KeptReply> {
  fn add_keys(edit self, _key: ReplyKey, reply: KeptReply) { @expires.add(reply.expires_at) }
}

pub type State {
  ships: store.Table<Text, Ship, store.InMemory, ShipIndexes> = store.Table(),  // by player
  unloadings: store.Table<LoadKey, Unloading, store.InMemory, UnloadingIndexes> = store.Table(),

  // With a table on disk, the library keeps its idempotency keys there too.
  replies: store.Table<ReplyKey, KeptReply, store.OnDisk, ReplyIndexes> = store.Table(),
}

pub State is store.Tables

pub const database = saved_state.Database<State>.new()

fn no_ship() -> error.Error {
  error.new(404, "You have no ship yet. Launch one with POST /ship.", code: "no_ship")
}

pub fn State.ship_of(self, caller: SignedIn<Text>) -> Ship {
  @ships.get(caller.id) else fail no_ship()
}

pub fn State.offers_for(self, caller: SignedIn<Text>, now: Moment) -> List<Offer> {
  @open_offers(caller.id, now)
}

// The offers at the ship's port that the player hasn't taken yet.
fn State.open_offers(self, player: Str, now: Moment) -> List<Offer> {
  claim if succeeds and @ships.row(player) is some(ship) {
    result == market.offers(ship.port, now).filter(
      offer => not ship.lading.carries(offer.id) and @unloadings.row((player, offer.id)) is none
    )
  }

  ship = @ships.get(player) else fail no_ship()
  ship.check_in_port()
  market.offers(ship.port, now)
    .filter(offer => not ship.lading.carries(offer.id) and not @unloadings.has((player, offer.id)))
}

pub fn State.trial_for(self, caller: SignedIn<Text>, plan: Plan, now: Moment) -> Trial {
  plan.try_on(@ship_of(caller), @open_offers(caller.id, now), now)
}

// The latest come first.
pub fn State.unloadings_of(
  self,
  caller: SignedIn<Text>,
  cursor: Str,
  limit: Int,
) -> store.Page<Unloading> {
  latest_first = @unloadings.all_by(it => it.by_time).under(caller.id).reversed()
  latest_first.page(cursor, limit, (_, unloading) => unloading)
}

pub fn State.launch(edit self, tx: Tx, take name: ShipName) -> Ship {
  if @ships.has(tx.user_id) {
    fail error.conflict("You already have a ship.", code: "has_ship")
  }

  ship = Ship(name)
  @ships.insert(tx.user_id, ship)
  ship
}

// Edits the ship of the player whose change this is, and returns her as she then is.
pub fn State.command(edit self, tx: Tx, order: fn(edit Ship) fails error.Error) -> Ship {
  var ship = @ships.get(tx.user_id) else fail no_ship()
  order(edit ship)
  @ships.put(tx.user_id, ship)
  ship
}

pub fn State.accept(edit self, tx: Tx, offer_id: Str, stowage: Stowage) -> Ship {
  // The load comes aboard on the terms of that offer at her port today, stowed as the player said.
  claim if succeeds {
    @ships.row(tx.user_id) == result
      and result.lading.cargo.last() is some(load)
      and load.offer.id == offer_id
      and market.offers(result.port, tx.now).has(load.offer)
      and load.stowage == stowage
  }

  offers = @open_offers(tx.user_id, tx.now)
  offer = offers.first_where(it => it.id == offer_id) else fail market.no_offer()
  @command(tx, ship => ship.accept(offer, stowage))
}

pub fn State.put_ashore(edit self, tx: Tx, id: Str) -> Ship {
  var ship = @ships.get(tx.user_id) else fail no_ship()
  @record(tx.user_id, [ship.put_ashore(id, tx.now)])
  @ships.put(tx.user_id, ship)
  ship
}

pub fn State.carry_out(edit self, tx: Tx, plan: Plan) -> Ship {
  before = @ships.get(tx.user_id) else fail no_ship()
  (ship, records) = plan.carry_out(before, @open_offers(tx.user_id, tx.now), tx.now)
  @record(tx.user_id, records)
  @ships.put(tx.user_id, ship)
  ship
}

// Brings each ship into port when she's due, for as long as the server runs.
pub fn add_arrivals(edit router: http.Router<Text>) {
  database.background(edit router, operator => {
    jobs.when_due(
      database,
      state => state.ships.times(it => it.arrives),
      (state, tx, player) => {
        tx.act_for(operator, player)
        state.arrive(tx)
      },
    )
  })
}

fn State.arrive(edit self, tx: Tx) {
  var ship = @ships.get(tx.user_id) else panic("a ship that's due is there")
  @record(tx.user_id, ship.arrive())
  @ships.put(tx.user_id, ship)
}

fn State.record(edit self, player: Text, records: [Unloading]) {
  claim identical(@ships, old @ships)
  claim has_recorded(self, old self, player, records)

  for record in records { @unloadings.insert((player, record.offer.id), record) }
}

// These records have been added for the player, and no other has changed.
spec fn has_recorded(now: State, was: State, player: Text, records: [Unloading]) -> Bool {
  (now.unloadings.sum_change(was.unloadings, record => record.tons())
      == records.sum(it => it.tons()))
    and now.unloadings.sum_change(was.unloadings, record => record.freight_paid())
      == records.sum(it => it.freight_paid())
    and (every record in records { now.unloadings.row((player, record.offer.id)) is not none })
    and every key: LoadKey {
      now.unloadings.row(key) == was.unloadings.row(key)
        or (was.unloadings.row(key) is none and any record in records {
          key == (player, record.offer.id) and now.unloadings.row(key) == record
        })
    }
}

// A reply outlasts its key, so that it's still there for a retry at the last moment.
pub fn State.keep_reply(edit self, tx: Tx, key: Str, take body: Text) {
  reply = KeptReply { body, expires_at: tx.now + capacity.key_lifetime + 10m }
  @replies.put((tx.user_id, sha256.sha256(key)), reply)
}

pub fn State.reply_for(self, caller: SignedIn<Text>, key: Str) -> Text? {
  @replies.get((caller.id, sha256.sha256(key)))?.body
}

// Removes each kept reply when it expires, for as long as the server runs.
pub fn add_expiry(edit router: http.Router<Text>) {
  database.background(edit router, operator => {
    jobs.when_due(
      database,
      state => state.replies.times(it => it.expires),
      (state, tx, key) => {
        tx.act_for(operator, key.0)
        state.expire_reply(tx, key)
      },
    )
  })
}

fn State.expire_reply(edit self, tx: Tx, key: ReplyKey) {
  // The rules keep this true, but their proof starts from any rows at all.
  if not @ships.has(tx.user_id) and @unloadings.count_under(tx.user_id) > 0 {
    panic("a player with no ship has no records")
  }

  @replies.remove(key)
}

// Deletes the rows of each player who has left. The library makes those changes as that player.
pub fn add_removals(edit router: http.Router<Text>) {
  database.background(edit router, operator => {
    members.clean_up_removed(operator, database, (state, tx, id) => {
      // A proof doesn't know whom the library calls this for.
      if not has_left(tx) { panic("only a player who has left is cleaned up after") }
      state.remove_member(edit tx, id)
    })
  })
}

// Returns whether there may be more to delete. A day's replies can be too large to hold at once.
fn State.remove_member(edit self, edit tx: Tx, _member_id: Str) -> Bool {
  // A new table won't compile until it's listed here.
  State { ships: _, unloadings: _, replies: _ } = self
  @ships.remove(tx.user_id)
  _ = @unloadings.remove_range(:under(tx.user_id))
  not @replies.remove_range(:under(tx.user_id), limit: 20).is_empty()
}
