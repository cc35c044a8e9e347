// The stored data, and the rules that every change to it follows. The tables are private, so a
// route reaches only the rows of the player who called it.
import error
import server/http { SignedIn }
import server/saved_state { Tx }
import server/store
import ./lading { Stowage }
import ./market { Offer }
import ./ship { Ship, ShipName }

pub type State { ships: store.Table<Text, Ship> = store.Table() }  // by player
pub State is store.Tables

pub const database = saved_state.Database<State>.new()

pub State is saved_state.Stored {
  keeps_members = true

  fn rules(before: State, after: State, edit tx: Tx) {
    State { ships } = after  // A new table won't compile until it's listed here.

    only_own_ship = ships.all_changes(before.ships, (player, _, _) => player == tx.user_id)
    tx.guard_rule("a player can change only their own ship", only_own_ship)
  }
}

fn no_ship() -> error.Error {
  error.new(404, "You have no ship yet. Launch one with POST /ship.", code: "no_ship")
}

pub fn State.ship_of(self, caller: SignedIn<Text>) -> Ship {
  @ships.get(caller.id) else fail no_ship()
}

pub fn State.offers_for(self, caller: SignedIn<Text>, now: Moment) -> List<Offer> {
  open_offers(@ship_of(caller), now)
}

// The offers at the ship's port that her captain hasn't taken yet.
fn open_offers(ship: Ship, now: Moment) -> List<Offer> {
  market.offers(ship.port, now).filter(offer => not ship.lading.carries(offer.id))
}

pub fn State.launch(edit self, tx: Tx, take name: ShipName) -> Ship {
  if @ships.has(tx.user_id) {
    fail error.conflict("You already have a ship.", code: "has_ship")
  }

  ship = Ship(name)
  @ships.insert(tx.user_id, ship)
  ship
}

// Edits the ship of the player whose change this is, and returns her as she then is.
pub fn State.command(edit self, tx: Tx, order: fn(edit Ship) fails error.Error) -> Ship {
  var ship = @ships.get(tx.user_id) else fail no_ship()
  order(edit ship)
  @ships.put(tx.user_id, ship)
  ship
}

pub fn State.accept(edit self, tx: Tx, offer_id: Str, stowage: Stowage) -> Ship {
  @command(tx, ship => {
    offers = open_offers(ship, tx.now)
    offer = offers.first_where(it => it.id == offer_id)
      else fail error.new(404, "That load isn't on offer to you here today.", code: "no_offer")
    ship.accept(offer, stowage)
  })
}

// Deletes the rows of a player who has left. The library calls it as that player.
pub fn State.remove_member(edit self, edit tx: Tx, _member_id: Str) {
  State { ships: _ } = self  // A new table won't compile until it's listed here.
  @ships.remove(tx.user_id)
}
