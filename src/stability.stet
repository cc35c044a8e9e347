// How a box floats, tilts and bends in still water.
//
// The arithmetic is exact. Each figure is rounded once, toward danger, so a figure that's shown as
// within a limit really is.
import json { Json }
import ./chart { Metres }
import ./hull { Fuel, Place, length_m, section_count, section_length_m, tons_per_metre }
import ./proofs/seaworthy

pub type Degrees = Decimal(1)

// The ship and all that's in her, apart from fuel, summed as the calculation needs it.
pub data Weights {
  section_tons: [Int; section_count],
  height_moment_tcm: Int,      // about the keel
  heeling_moment_tm: Int = 0,  // to starboard
  free_surface_tm: Int = 0,    // of the liquid that can slosh in slack tanks
}

pub fn Weights.light_ship() -> Weights {
  Weights {
    section_tons: hull.light_tons,
    height_moment_tcm: hull.light_tons.sum() * hull.light_height_cm,
  }
}

pub fn Weights.add(edit self, place: Place, tons: Int) {
  @section_tons[place.section] += tons
  @height_moment_tcm += tons * place.height_cm
  @heeling_moment_tm += tons * place.across_m
}

pub data Figures {
  displacement_tons: Int,
  draught_m: Metres,  // amidships
  draught_aft_m: Metres,
  draught_forward_m: Metres,
  trim_m: Metres,  // positive by the stern
  gm_m: Metres,  // the metacentric height, less the effect of slack tanks
  list_degrees: Degrees?,  // positive to starboard, and none if she would roll over
  bending_tm: Int,  // the worst along the hull, positive for hogging and negative for sagging
  bending_at_m: Int,  // how far that is from the stern
}

pub Figures is Json { writes_null = true }

pub fn figures(without_fuel: Weights, fuel: Fuel) -> Figures {
  require without_fuel.tons() > 0
  claim (result.draught_m <= 7.00) == seaworthy.is_above_load_line(without_fuel, fuel)
  claim (result.trim_m.abs() <= 2.00) == seaworthy.is_trimmed(without_fuel, fuel)
  claim (result.gm_m >= 0.30) == seaworthy.is_stable(without_fuel, fuel)
  claim (result.list_degrees is some(list) and list.abs() <= 3.0)
    == seaworthy.is_upright(without_fuel, fuel)
  claim (result.bending_tm.abs() <= 30_000) == seaworthy.is_unstrained(without_fuel, fuel)
  claim every port: chart.Port {
    (result.draught_aft_m <= port.depth and result.draught_forward_m <= port.depth)
      == seaworthy.fits(without_fuel, fuel, port)
  }

  var weights = without_fuel
  weights.add(hull.fuel_place, fuel)
  prove seaworthy.displacement(weights, 0) == seaworthy.displacement(without_fuel, fuel)
  prove seaworthy.righting(weights, 0) == seaworthy.righting(without_fuel, fuel)

  (tons, moment) = (weights.tons(), weights.trimming_moment_tm())

  // A box trims by 12 × moment / (length × tons per metre), half of it at each end.
  per_trim_m = tons_per_metre * length_m / 12
  (bending, bending_at_m) = weights.worst_bending()
  Figures {
    displacement_tons: tons,
    draught_m: Metres.units((100 * tons).ceil_div(tons_per_metre)),
    draught_aft_m: Metres.units((100 * (20 * tons - moment)).ceil_div(2 * per_trim_m)),
    draught_forward_m: Metres.units((100 * (20 * tons + moment)).ceil_div(2 * per_trim_m)),
    trim_m: Metres.units(divide_away_from_zero(-100 * moment, per_trim_m)),
    gm_m: Metres.units((100 * weights.stiffness()).floor_div(stiffness_scale * tons)),
    list_degrees: weights.list_degrees(),
    bending_tm: divide_away_from_zero(bending, bending_scale),
    bending_at_m,
  }
}

fn divide_away_from_zero(amount: Int, divisor: Int) -> Int {
  require divisor > 0
  claim (result.abs() - 1) * divisor < amount.abs() <= result.abs() * divisor

  if amount < 0 { amount.floor_div(divisor) } else { amount.ceil_div(divisor) }
}

fn Weights.tons(self) -> Int {
  claim result == seaworthy.displacement(self, 0)

  @section_tons.sum()
}

// About amidships, and positive by the head.
fn Weights.trimming_moment_tm(self) -> Int {
  tons = @section_tons
  50 * (tons[5] - tons[0]) + 30 * (tons[4] - tons[1]) + 10 * (tons[3] - tons[2])
}

// ## Stability

const stiffness_scale = 200 * tons_per_metre

// Displacement × GM in ton-metres, times `stiffness_scale`. For a box, GM is
// draught / 2 + beam² / (12 × draught) - the height of the center of gravity.
fn Weights.stiffness(self) -> Int {
  claim result == seaworthy.righting(self, 0)

  beam_term_tm = hull.beam_m * hull.beam_m * tons_per_metre / 12
  tons = @tons()
  100 * tons * tons
    + stiffness_scale * (beam_term_tm - @free_surface_tm - hull.fuel_free_surface_tm)
    - stiffness_scale / 100 * @height_moment_tcm
}

// The small-angle rule, 57.3 × heeling moment / (displacement × GM). It's no guide to a list of
// over 30 degrees, so the game counts that as rolling over.
fn Weights.list_degrees(self) -> Degrees? {
  claim (result is some(list) and list.abs() <= 3.0) == seaworthy.is_upright(self, 0)

  stiffness = @stiffness()
  if stiffness <= 0 { return none }
  tenths = divide_away_from_zero(573 * stiffness_scale * @heeling_moment_tm, stiffness)
  if tenths.abs() > 300 { none } else { Degrees.units(tenths) }
}

// ## Bending

const bending_scale = length_m * length_m * length_m

// Reads the hull at every metre, and returns the worst bending and where it is.
fn Weights.worst_bending(self) -> (Int, Int) {
  claim every x in 0..length_m { seaworthy.hogging(self, 0, x).abs() <= result.0.abs() }
  claim 0 <= result.1 < length_m and result.0 == seaworthy.hogging(self, 0, result.1)

  var worst = 0, worst_at = 0
  for at in 0..length_m {
    // No reading aft of here was worse.
    invariant every x in 0..at { seaworthy.hogging(self, 0, x).abs() <= worst.abs() }

    bending = @bending(at)
    if bending.abs() > worst.abs() {
      worst = bending
      worst_at = at
    }
  }

  (worst, worst_at)
}

// The moment of the weight that's aft of this point, less that of the buoyancy there, in
// ton-metres times `bending_scale`. Buoyancy follows the draught, which is a straight line.
fn Weights.bending(self, at: Int) -> Int {
  claim result == seaworthy.hogging(self, 0, at)

  tons = @section_tons
  weight = tons[0] * leverage(at)
    + tons[1] * leverage(at - 20)
    + tons[2] * leverage(at - 40)
    + tons[3] * leverage(at - 60)
    + tons[4] * leverage(at - 80)
    + tons[5] * leverage(at - 100)
  level_buoyancy = @tons() * (at * at * length_m * length_m / 2)
  trim_buoyancy = @trimming_moment_tm() * (at * at * (2 * at - 3 * length_m))
  weight - level_buoyancy - trim_buoyancy
}

// The moment of one ton, spread along a section that begins this far aft of the point, times
// `bending_scale`. Only the part that's aft of the point counts.
fn leverage(distance: Int) -> Int {
  covered = distance.clamp(0, section_length_m)
  covered * (2 * distance - covered) * (bending_scale / (2 * section_length_m))
}
