// All that's aboard a ship.
import ./hull { Fuel, Tank, Tons }
import ./stability { Figures, Weights }

// The seawater in each tank. One that isn't listed is empty.
pub type Ballast = Map<Tank, Tons>

pub data Lading { fuel: Fuel, ballast: Ballast = Map() }

pub fn Lading.figures(self) -> Figures { stability.figures(@weights(), @fuel) }

pub fn Lading.weights(self) -> Weights {
  var weights = Weights.light_ship()
  for tank in Tank.all {
    tons = @ballast.get(tank) else 0
    weights.add(tank.place(), tons)
    if 0 < tons < tank.capacity { weights.free_surface_tm += tank.free_surface_tm }
  }

  weights
}
