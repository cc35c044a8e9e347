// Where each hold and tank puts its weight, for the proofs. It names every space and has its own
// numbers, so it shares nothing with hull's tables or the code that reads them. Keep them apart.
import ../hull { Hold, Tank }
import ../lading { Lading, Load }
import ../stability { Weights }

pub spec fn tons_in(cargo: [Load], hold: Hold) -> Int {
  cargo.sum(load => Int(load.stowage.get(hold) else 0))
}

pub spec fn water(aboard: Lading, tank: Tank) -> Int { aboard.ballast.get(tank) else 0 }

// The tons in each section, from the stern, with the ship's own.
pub spec fn is_spread_along(weights: Weights, aboard: Lading) -> Bool {
  (tons, cargo) = (weights.section_tons, aboard.cargo)
  tons[0] == 1000 + water(aboard, :aft_peak)
    and tons[1]
      == 500
        + tons_in(cargo, :upper_4)
        + tons_in(cargo, :lower_4_port)
        + tons_in(cargo, :lower_4_starboard)
        + water(aboard, :bottom_4_port)
        + water(aboard, :bottom_4_starboard)
    and tons[2]
      == 500
        + tons_in(cargo, :upper_3)
        + tons_in(cargo, :lower_3_port)
        + tons_in(cargo, :lower_3_starboard)
        + water(aboard, :bottom_3_port)
        + water(aboard, :bottom_3_starboard)
    and tons[3]
      == 500
        + tons_in(cargo, :upper_2)
        + tons_in(cargo, :lower_2_port)
        + tons_in(cargo, :lower_2_starboard)
        + water(aboard, :bottom_2_port)
        + water(aboard, :bottom_2_starboard)
    and tons[4]
      == 500
        + tons_in(cargo, :upper_1)
        + tons_in(cargo, :lower_1_port)
        + tons_in(cargo, :lower_1_starboard)
        + water(aboard, :bottom_1_port)
        + water(aboard, :bottom_1_starboard)
    and tons[5] == 600 + water(aboard, :fore_peak)
}

spec fn upper(cargo: [Load]) -> Int {
  tons_in(cargo, :upper_1)
    + tons_in(cargo, :upper_2)
    + tons_in(cargo, :upper_3)
    + tons_in(cargo, :upper_4)
}

spec fn lower_port(cargo: [Load]) -> Int {
  tons_in(cargo, :lower_1_port)
    + tons_in(cargo, :lower_2_port)
    + tons_in(cargo, :lower_3_port)
    + tons_in(cargo, :lower_4_port)
}

spec fn lower_starboard(cargo: [Load]) -> Int {
  tons_in(cargo, :lower_1_starboard)
    + tons_in(cargo, :lower_2_starboard)
    + tons_in(cargo, :lower_3_starboard)
    + tons_in(cargo, :lower_4_starboard)
}

spec fn bottom_port(aboard: Lading) -> Int {
  water(aboard, :bottom_1_port)
    + water(aboard, :bottom_2_port)
    + water(aboard, :bottom_3_port)
    + water(aboard, :bottom_4_port)
}

spec fn bottom_starboard(aboard: Lading) -> Int {
  water(aboard, :bottom_1_starboard)
    + water(aboard, :bottom_2_starboard)
    + water(aboard, :bottom_3_starboard)
    + water(aboard, :bottom_4_starboard)
}

// How many more tons are on her starboard side than on her port side.
pub spec fn tons_to_starboard(aboard: Lading) -> Int {
  lower_starboard(aboard.cargo)
    + bottom_starboard(aboard)
    - lower_port(aboard.cargo)
    - bottom_port(aboard)
}

// About the keel, in ton-centimetres.
pub spec fn height_moment(aboard: Lading) -> Int {
  700 * 3600
    + 875 * upper(aboard.cargo)
    + 400 * (lower_port(aboard.cargo) + lower_starboard(aboard.cargo))
    + 75 * (bottom_port(aboard) + bottom_starboard(aboard))
    + 400 * water(aboard, :fore_peak)
    + 500 * water(aboard, :aft_peak)
}

// What a tank's water costs in ton-metres, if it's neither empty nor full.
pub spec fn slosh(aboard: Lading, tank: Tank) -> Int {
  (full, cost) = match tank {
    :fore_peak => (600, 900)
    :aft_peak => (400, 600)
    else => (246, 875)
  }

  if 0 < water(aboard, tank) < full { cost } else { 0 }
}
