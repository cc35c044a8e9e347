// One player's ship, and all that can be done with her. Nothing here reads the clock or the store.
import error
import server/store
import ./chart { Port }
import ./hull { Fuel }
import ./lading { Ballast, Lading, Load, Stowage, check_room }
import ./market { Offer }

pub type ShipName = Text
  where not it.is_blank() and it.char_count() <= 60, "must be 1 to 60 characters"

const starting_fuel = 300

// The record of a load that has come off the ship.
pub data Unloading { offer: Offer, port: Port, at: Moment }

// Money is in whole crowns.
pub type Ship {
  pub readonly name: ShipName,
  pub readonly port: Port = :saltwick,
  pub readonly lading: Lading,
  pub readonly tons_accepted: Int = 0,
  pub readonly tons_unloaded: Int = 0,
  pub readonly fuel_bills: Int = 0,
}

pub Ship is store.Row
pub Ship is Equal

pub fn Ship.new(take name: ShipName) -> Ship {
  Ship { name, lading: Lading { fuel: starting_fuel } }
}

// ## In port

pub fn Ship.set_ballast(edit self, take ballast: Ballast) {
  for tank, tons in ballast {
    if tons > tank.capacity {
      fail error.bad_request("{tank} takes at most {tank.capacity} t.", code: "tank_overfilled")
    }
  }

  @lading.ballast = ballast
}

// Fuel is bought on account, so that a player with no earnings is never stranded.
pub fn Ship.fill_fuel_to(edit self, level: Fuel) {
  if level < @lading.fuel {
    fail error.conflict("She has {@lading.fuel} t, and fuel can't be sold.", code: "fuel_not_sold")
  }

  @fuel_bills += (level - @lading.fuel) * @port.fuel_price
  @lading.fuel = level
}

// A load goes aboard as it's accepted. In port it only has to fit, so that a player can work toward
// a plan that's within the limits a step at a time.
pub fn Ship.accept(edit self, offer: Offer, take stowage: Stowage) {
  cargo = @lading.cargo + [Load.stowed(offer, stowage)]
  check_room(cargo)
  @lading.cargo = cargo
  @tons_accepted += offer.tons
}

// Moves the loads that the plan names, all at once, so that two can swap full holds.
pub fn Ship.restow(edit self, plan: Map<Text, Stowage>) {
  var cargo = @lading.cargo
  for id, stowage in plan {
    at = cargo.find_where(load => load.offer.id == id) else fail not_aboard()
    cargo[at] = Load.stowed(cargo[at].offer, stowage)
  }

  check_room(cargo)
  @lading.cargo = cargo
}

// Leaves a load on the quay, short of its destination. It earns nothing.
pub fn Ship.put_ashore(edit self, id: Str, now: Moment) -> Unloading {
  at = @lading.cargo.find_where(load => load.offer.id == id) else fail not_aboard()
  load = @lading.cargo.remove(at)
  @tons_unloaded += load.offer.tons
  Unloading { offer: load.offer, port: @port, at: now }
}

fn not_aboard() -> error.Error {
  error.new(404, "No such load is aboard.", code: "not_aboard")
}
