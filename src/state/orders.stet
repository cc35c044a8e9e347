// The orders that change a player's rows. Each returns the ship as she then is.
part of state

pub fn State.launch(edit self, tx: Tx, take name: ShipName) -> Ship {
  if @ships.has(tx.user_id) {
    fail error.conflict("You already have a ship.", code: "has_ship")
  }

  ship = Ship(name)
  @ships.insert(tx.user_id, ship)
  ship
}

// Edits the ship of the player whose change this is, and returns her as she then is.
pub fn State.command(edit self, tx: Tx, order: fn(edit Ship) fails error.Error) -> Ship {
  var ship = @ships.get(tx.user_id) else fail no_ship()
  order(edit ship)
  @ships.put(tx.user_id, ship)
  ship
}

pub fn State.accept(edit self, tx: Tx, offer_id: Str, stowage: Stowage) -> Ship {
  // The load comes aboard on the terms of that offer at her port today, stowed as the player said.
  claim if succeeds {
    @ships.row(tx.user_id) == result
      and result.lading.cargo.last() is some(load)
      and load.offer.id == offer_id
      and market.offers(result.port, tx.now).has(load.offer)
      and load.stowage == stowage
  }

  offers = @open_offers(tx.user_id, tx.now)
  offer = offers.first_where(it => it.id == offer_id) else fail market.no_offer()
  @command(tx, ship => ship.accept(offer, stowage))
}

pub fn State.put_ashore(edit self, tx: Tx, id: Str) -> Ship {
  @change_ship(tx, ship => {
    records: List<Unloading> = [ship.put_ashore(id, tx.now)]
    prove records.sum(it => it.tons()) == records[0].tons()
    prove records.sum(it => it.freight_paid()) == records[0].freight_paid()
    (ship, records)
  })
}

// Like `command`, for work that may take loads off her. It's handed the ship, and returns her with
// the records of those loads, which are saved together.
fn State.change_ship<E>(
  edit self,
  tx: Tx,
  work: fn(take Ship) -> (Ship, List<Unloading>) fails E | error.Error,
) -> Ship {
  (ship, records) = work(@ships.get(tx.user_id) else fail no_ship())
  @record(tx.user_id, records)
  @ships.put(tx.user_id, ship)
  ship
}

fn State.record(edit self, player: Text, records: [Unloading]) {
  claim identical(@ships, old @ships)
  claim has_recorded(self, old self, player, records)

  for record in records { @unloadings.insert((player, record.offer.id), record) }
}

// These records have been added for the player, and no other has changed.
spec fn has_recorded(now: State, was: State, player: Text, records: [Unloading]) -> Bool {
  (now.unloadings.sum_change(was.unloadings, record => record.tons())
      == records.sum(it => it.tons()))
    and now.unloadings.sum_change(was.unloadings, record => record.freight_paid())
      == records.sum(it => it.freight_paid())
    and (every record in records { now.unloadings.row((player, record.offer.id)) is not none })
    and every key: LoadKey {
      now.unloadings.row(key) == was.unloadings.row(key)
        or (was.unloadings.row(key) is none and any record in records {
          key == (player, record.offer.id) and now.unloadings.row(key) == record
        })
    }
}
