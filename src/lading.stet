// All that's aboard a ship.
import error
import ./chart { Port }
import ./hull { CubicMetres, Fuel, Hold, Tank, Tons }
import ./market { Offer }
import ./proofs/drawings { tons_in, water }
import ./proofs/seaworthy
import ./stability { Figures, Weights }

// The seawater in each tank. One that isn't listed is empty.
pub type Ballast = Map<Tank, Tons>

// How much of one load is in each hold.
pub type Stowage = Map<Hold, Tons>

fn stowed_tons(stowage: Stowage) -> Int { Hold.all.sum(hold => Int(stowage.get(hold) else 0)) }

// An offer that has been accepted. Every ton of it has a place aboard.
pub data Load { offer: Offer, stowage: Stowage } where stowed_tons(stowage) == offer.tons

pub fn Load.stowed(take offer: Offer, take stowage: Stowage) -> Load {
  claim succeeds == places_every_ton(old stowage, old offer)

  placed = stowed_tons(stowage)
  if placed != offer.tons {
    fail error.bad_request(
      "The load is {offer.tons} t, and the plan stows {placed} t.",
      code: "tons_mismatch",
    )
  }

  Load { offer, stowage }
}

pub spec fn places_every_ton(stowage: Stowage, offer: Offer) -> Bool {
  Hold.all.sum(hold => Int(stowage.get(hold) else 0)) == offer.tons
}

pub fn Load.tons_in(self, hold: Hold) -> Int { @stowage.get(hold) else 0 }

pub data Lading { fuel: Fuel, ballast: Ballast = Map(), cargo: List<Load> = [] }

pub fn Lading.cargo_tons(self) -> Int { @cargo.sum(load => Int(load.offer.tons)) }
pub fn Lading.carries(self, id: Str) -> Bool { @cargo.any(load => load.offer.id == id) }
pub fn Lading.tons_in(self, hold: Hold) -> Int { @cargo.sum(load => load.tons_in(hold)) }

pub fn Lading.after_burning(take self, tons: Int) -> Lading {
  require 0 <= tons <= @fuel

  Lading { ..self, fuel: @fuel - tons }
}

pub fn Lading.without_cargo_for(take self, port: Port) -> Lading {
  Lading { ..self, cargo: @cargo.filter(load => load.offer.destination != port) }
}

pub fn has_each_once(cargo: [Load]) -> Bool {
  every i in 0..cargo.size {
    every j in 0..i { cargo[i].offer.id != cargo[j].offer.id }
  }
}

pub fn volume_in(cargo: [Load], hold: Hold) -> CubicMetres {
  claim result.units == space_used(cargo, hold)

  cargo.sum(load => load.offer.commodity.space * load.tons_in(hold))
}

// In tenths of a cubic metre.
pub spec fn space_used(cargo: [Load], hold: Hold) -> Int {
  cargo.sum(load => load.offer.commodity.space.units * (load.stowage.get(hold) else 0))
}

pub spec fn has_room(cargo: [Load]) -> Bool {
  every hold in Hold.all { space_used(cargo, hold) <= hold.capacity.units }
}

// Fails unless every hold has room for its share of this cargo.
pub fn check_room(cargo: [Load]) {
  claim succeeds == has_room(cargo)

  for hold in Hold.all {
    volume = volume_in(cargo, hold)
    if volume > hold.capacity {
      fail error.conflict(
        "{hold} has {hold.capacity} m³, and the plan needs {volume} m³.",
        code: "hold_overfilled",
      )
    }
  }
}

pub fn Lading.figures(self) -> Figures { stability.figures(@weights(), @fuel) }

pub fn Lading.weights(self) -> Weights {
  // No ton aboard is left out of the reckoning, or counted twice.
  claim seaworthy.displacement(result, 0)
    == 3600
      + @cargo.sum(load => Int(load.offer.tons))
      + Tank.all.sum(tank => Int(@ballast.get(tank) else 0))

  // Each ton acts where its hold or tank is: along her, across her and above her keel.
  claim drawings.is_spread_along(result, self)
  claim result.heeling_moment_tm == 4 * drawings.tons_to_starboard(self)
  claim result.height_moment_tcm == drawings.height_moment(self)
  claim result.free_surface_tm == Tank.all.sum(tank => drawings.slosh(self, tank))

  // A stepping stone: it follows from the first, but `survey.never_overladen_or_lopsided` needs it
  // said.
  claim seaworthy.displacement(result, 0) >= 3600

  proof holds_add_up(@cargo)
  var weights = Weights.light_ship()
  for done, hold in Hold.all {
    invariant has_weighed(weights, self, Hold.all[..done], [])

    weights.add(hold.place(), @tons_in(hold))
  }

  for done, tank in Tank.all {
    invariant has_weighed(weights, self, Hold.all, Tank.all[..done])

    tons = @ballast.get(tank) else 0
    weights.add(tank.place(), tons)
    if 0 < tons < tank.capacity { weights.free_surface_tm += tank.free_surface_tm }
  }

  prove seaworthy.displacement(weights, 0)
    == 3600 + Hold.all.sum(it => tons_in(@cargo, it)) + Tank.all.sum(it => water(self, it))
  weights
}

// These weights are the empty ship's, with what's in these holds and tanks.
spec fn has_weighed(weights: Weights, aboard: Lading, holds: [Hold], tanks: [Tank]) -> Bool {
  has_weighed_section(weights, aboard, holds, tanks, 0)
    and has_weighed_section(weights, aboard, holds, tanks, 1)
    and has_weighed_section(weights, aboard, holds, tanks, 2)
    and has_weighed_section(weights, aboard, holds, tanks, 3)
    and has_weighed_section(weights, aboard, holds, tanks, 4)
    and has_weighed_section(weights, aboard, holds, tanks, 5)
    and weights.heeling_moment_tm
      == holds.sum(it => tons_in(aboard.cargo, it) * it.across_m)
        + tanks.sum(it => water(aboard, it) * it.across_m)
    and weights.height_moment_tcm
      == 3600 * 700
        + holds.sum(it => tons_in(aboard.cargo, it) * it.height_cm)
        + tanks.sum(it => water(aboard, it) * it.height_cm)
    and weights.free_surface_tm == tanks.sum(it => drawings.slosh(aboard, it))
}

spec fn has_weighed_section(
  weights: Weights,
  aboard: Lading,
  holds: [Hold],
  tanks: [Tank],
  section: hull.Section,
) -> Bool {
  weights.section_tons[section]
    == hull.light_tons[section]
      + holds.sum(it => if it.section == section { tons_in(aboard.cargo, it) } else { 0 })
      + tanks.sum(it => if it.section == section { water(aboard, it) } else { 0 })
}

// Adding up the cargo hold by hold gives the same as adding it up load by load.
proof fn holds_add_up(cargo: [Load]) {
  claim Hold.all.sum(hold => tons_in(cargo, hold)) == cargo.sum(load => Int(load.offer.tons))

  if cargo.last() is some(last) {
    earlier = cargo[..cargo.size - 1]
    holds_add_up(earlier)
    prove every hold in Hold.all {
      tons_in(cargo, hold) == tons_in(earlier, hold) + last.tons_in(hold)
    }
  }
}
