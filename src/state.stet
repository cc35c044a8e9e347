// The stored data, and how a player's rows are read. The tables are private to this module and its
// parts, so a route reaches only the rows of the player who called it.
part state/rules
part state/orders
part state/plans
part state/replies
part state/jobs
part proofs/privacy
part proofs/trials

import error
import json
import sha256
import server/http { Request, Response, SignedIn }
import server/jobs
import server/members
import server/saved_state { Tx }
import server/store
import ./capacity
import ./lading { Stowage, has_each_once }
import ./loading_plan { Plan, Trial }
import ./market { Offer }
import ./proofs/outcomes { outcome }
import ./ship { Ship, ShipName, Unloading }
import ./survey
import ./views

data ShipIndexes { arrives: store.Due }

ShipIndexes is store.Indexes<Text, Ship> {
  fn add_keys(edit self, _player: Text, ship: Ship) {
    if ship.status is :at_sea(passage) { @arrives.add(passage.arrives_at) }
  }
}

// A player, and the id of an offer that they accepted.
type LoadKey = (Text, Text)

data UnloadingIndexes { by_time: store.Index<(Text, Moment)> }

UnloadingIndexes is store.Indexes<LoadKey, Unloading> {
  fn add_keys(edit self, key: LoadKey, unloading: Unloading) { @by_time.add((key.0, unloading.at)) }
}

pub type State {
  ships: store.Table<Text, Ship, store.InMemory, ShipIndexes> = store.Table(),  // by player
  unloadings: store.Table<LoadKey, Unloading, store.InMemory, UnloadingIndexes> = store.Table(),

  // With a table on disk, the library keeps its retry keys there too.
  replies: store.Table<ReplyKey, KeptReply, store.OnDisk, ReplyIndexes> = store.Table(),
}

pub State is store.Tables

pub const database = saved_state.Database<State>.new()

fn no_ship() -> error.Error {
  error.new(404, "You have no ship yet. Launch one with POST /ship.", code: "no_ship")
}

pub fn State.ship_of(self, caller: SignedIn<Text>) -> Ship {
  @ships.get(caller.id) else fail no_ship()
}

pub fn State.offers_for(self, caller: SignedIn<Text>, now: Moment) -> List<Offer> {
  @open_offers(caller.id, now)
}

// The offers at the ship's port that the player hasn't taken yet.
fn State.open_offers(self, player: Str, now: Moment) -> List<Offer> {
  claim if succeeds and @ships.row(player) is some(ship) {
    result == market.offers(ship.port, now).filter(
      offer => not ship.lading.carries(offer.id) and @unloadings.row((player, offer.id)) is none
    )
  }

  ship = @ships.get(player) else fail no_ship()
  ship.check_in_port()
  market.offers(ship.port, now)
    .filter(offer => not ship.lading.carries(offer.id) and not @unloadings.has((player, offer.id)))
}

// The latest come first.
pub fn State.unloadings_of(
  self,
  caller: SignedIn<Text>,
  cursor: Str,
  limit: Int,
) -> store.Page<Unloading> {
  latest_first = @unloadings.all_by(it => it.by_time).under(caller.id).reversed()
  latest_first.page(cursor, limit, (_, unloading) => unloading)
}
