// What "within the limits" means, for the proofs. It has its own numbers, never rounds, and shares
// no arithmetic with the code that's proved against it. Keep the two apart.
import ../chart { Port }
import ../stability { Weights }

pub spec fn displacement(weights: Weights, fuel: Int) -> Int {
  tons = weights.section_tons
  fuel + tons[0] + tons[1] + tons[2] + tons[3] + tons[4] + tons[5]
}

// About amidships. The middles of the sections are 20 m apart, and the fuel is in the aftmost.
pub spec fn moment_forward(weights: Weights, fuel: Int) -> Int {
  tons = weights.section_tons
  -50 * (tons[0] + fuel) - 30 * tons[1] - 10 * tons[2] + 10 * tons[3] + 30 * tons[4] + 50 * tons[5]
}

// 393,600 × displacement × (KB + BM - KG - free surface), where KB is displacement / 3,936 and BM
// is 41,984 / displacement.
pub spec fn righting(weights: Weights, fuel: Int) -> Int {
  tons = displacement(weights, fuel)
  100 * tons * tons
    + 393_600 * 41_984
    - 3936 * (weights.height_moment_tcm + 75 * fuel)
    - 393_600 * (weights.free_surface_tm + 1620)
}

// 40 × the moment, `x` metres from the stern, of what's aft of there of one ton in a section.
spec fn lever(x: Int, section_start: Int) -> Int {
  past = x - section_start
  if past <= 0 { 0 } else if past < 20 { past * past } else { 40 * (past - 10) }
}

// 120³ × the hogging moment, `x` metres from the stern.
pub spec fn hogging(weights: Weights, fuel: Int, x: Int) -> Int {
  tons = weights.section_tons
  43_200 * (
    (tons[0] + fuel) * lever(x, 0) + tons[1] * lever(x, 20) + tons[2] * lever(x, 40)
      + tons[3] * lever(x, 60) + tons[4] * lever(x, 80) + tons[5] * lever(x, 100)
  )
    - displacement(weights, fuel) * 7200 * x * x
    - moment_forward(weights, fuel) * x * x * (2 * x - 360)
}

pub spec fn is_above_load_line(weights: Weights, fuel: Int) -> Bool {
  displacement(weights, fuel) <= 7 * 1968
}

pub spec fn is_trimmed(weights: Weights, fuel: Int) -> Bool {
  moment_forward(weights, fuel).abs() <= 2 * 19_680
}

// GM is at least 0.3 m.
pub spec fn is_stable(weights: Weights, fuel: Int) -> Bool {
  10 * righting(weights, fuel) >= 3 * 393_600 * displacement(weights, fuel)
}

// She lists by at most 3 degrees.
pub spec fn is_upright(weights: Weights, fuel: Int) -> Bool {
  righting(weights, fuel) > 0
    and 573 * 393_600 * weights.heeling_moment_tm.abs() <= 30 * righting(weights, fuel)
}

pub spec fn is_unstrained(weights: Weights, fuel: Int) -> Bool {
  every x in 0..120 { hogging(weights, fuel, x).abs() <= 30_000 * 1_728_000 }
}

pub spec fn is_seaworthy(weights: Weights, fuel: Int) -> Bool {
  is_above_load_line(weights, fuel)
    and is_trimmed(weights, fuel)
    and is_stable(weights, fuel)
    and is_upright(weights, fuel)
    and is_unstrained(weights, fuel)
}

// Her mean draught, plus half of her trim, is no more than the port takes.
pub spec fn fits(weights: Weights, fuel: Int, port: Port) -> Bool {
  100 * (20 * displacement(weights, fuel) + moment_forward(weights, fuel).abs())
    <= 39_360 * port.depth.units
}

pub spec fn is_safe_at(weights: Weights, fuel: Int, port: Port) -> Bool {
  is_seaworthy(weights, fuel) and fits(weights, fuel, port)
}

// The survey looks only at the two ends of a passage. That's enough: nothing between is worse.
pub proof fn safe_all_the_way(weights: Weights, departure: Int, midway: Int, arrival: Int) {
  require displacement(weights, 0) >= 3600, 0 <= arrival <= midway <= departure
  require is_seaworthy(weights, departure), is_seaworthy(weights, arrival)
  claim is_seaworthy(weights, midway)

  // Fuel lies so low that she only gains stability with each ton of it.
  prove righting(weights, midway) - righting(weights, arrival) >= 118_080 * (midway - arrival)
  prove every x in 0..120 { hogging(weights, midway, x).abs() <= 30_000 * 1_728_000 } by {
    bends_between(weights, departure, midway, arrival, x)
  }
}

// Each ton of fuel changes the bending at a point by the same amount.
proof fn bends_between(weights: Weights, departure: Int, midway: Int, arrival: Int, x: Int) {
  require arrival <= midway <= departure
  claim hogging(weights, midway, x).abs()
    <= max(hogging(weights, departure, x).abs(), hogging(weights, arrival, x).abs())

  spec per_ton = 43_200 * lever(x, 0) - 7200 * x * x + 50 * x * x * (2 * x - 360)
  prove hogging(weights, midway, x) == hogging(weights, arrival, x) + (midway - arrival) * per_ton
  prove hogging(weights, departure, x)
    == hogging(weights, midway, x) + (departure - midway) * per_ton
}
