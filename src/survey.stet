// The survey that decides whether a ship may sail one leg of her voyage.
import error
import json { Json }
import ./chart { Port }
import ./hull { Fuel }
import ./lading { Lading }
import ./limits { Limit }
import ./proofs/drawings
import ./proofs/seaworthy { is_safe_at, is_seaworthy }
import ./stability { Figures }

// `discharged` is after the cargo for the port of arrival has come off. She gets there with nobody
// on hand to restow her, so that has to be safe before she leaves.
pub type Stage = departure | arrival | discharged
pub Stage is Json

pub data Condition { stage: Stage, port: Port, fuel: Fuel, figures: Figures, broken: List<Limit> }

// If she hasn't the fuel to arrive, only her departure is among the conditions.
pub data Survey { from: Port, to: Port, fuel_short: Int, conditions: List<Condition> }

pub fn Survey.is_clear(self) -> Bool {
  @fuel_short == 0 and @conditions.all(condition => condition.broken.is_empty())
}

pub fn fuel_needed(from: Port, to: Port) -> Int {
  hull.fuel_per_hour * chart.hours_between(from, to)
}

pub fn of_leg(aboard: Lading, from: Port, to: Port) -> Survey {
  spec left = aboard.fuel - 2 * chart.hours_between(from, to)
  spec onward_cargo = aboard.cargo.filter(load => load.offer.destination != to)
  claim result.is_clear()
    == (left >= 0
      and is_safe_at(aboard.weights(), aboard.fuel, from)
      and is_safe_at(aboard.weights(), left, to)
      and is_safe_at(Lading { ..aboard, cargo: onward_cargo }.weights(), left, to))

  // It's a true account of this leg: what fuel she lacks, and what she breaks at each stage.
  claim result.from == from and result.to == to and result.fuel_short == max(-left, 0)
  claim result.conditions.size == if left >= 0 { 3 } else { 1 }
  claim reports(result.conditions[0], :departure, aboard, from)
  claim if left >= 0 {
    reports(result.conditions[1], :arrival, Lading { ..aboard, fuel: left }, to)
      and reports(
        result.conditions[2],
        :discharged,
        Lading { ..aboard, fuel: left, cargo: onward_cargo },
        to,
      )
  }

  departure = inspect(:departure, aboard, from)
  needed = fuel_needed(from, to)
  if aboard.fuel < needed {
    return Survey { from, to, fuel_short: needed - aboard.fuel, conditions: [departure] }
  }

  arrived = aboard.after_burning(needed)
  arrival = inspect(:arrival, arrived, to)
  discharged = inspect(:discharged, arrived.without_cargo_for(to), to)
  Survey { from, to, fuel_short: 0, conditions: [departure, arrival, discharged] }
}

// A ship that's cleared is seaworthy with any fuel that she'll have on the way.
pub proof fn clear_all_the_way(aboard: Lading, from: Port, to: Port, burned: Int) {
  require of_leg(aboard, from, to).is_clear(), 0 <= burned <= fuel_needed(from, to)
  claim is_seaworthy(aboard.weights(), aboard.fuel - burned)

  seaworthy.safe_all_the_way(
    aboard.weights(),
    aboard.fuel,
    aboard.fuel - burned,
    aboard.fuel - fuel_needed(from, to),
  )
}

// However she's stowed, she's never cleared with more than she can carry, or with much more on one
// side than on the other. This is stated in tons aboard, and not in the survey's own figures.
pub proof fn never_overladen_or_lopsided(aboard: Lading, from: Port, to: Port) {
  require of_leg(aboard, from, to).is_clear()
  require every tank: hull.Tank { drawings.water(aboard, tank) <= tank.capacity }
  claim aboard.fuel
      + aboard.cargo.sum(load => Int(load.offer.tons))
      + hull.Tank.all.sum(tank => drawings.water(aboard, tank))
    <= 10_176
  claim drawings.tons_to_starboard(aboard).abs() <= 400

  // She's stiffest at her load line, with her fuel and bottom tanks full and the rest stowed low.
  spec weights = aboard.weights()
  spec tons = seaworthy.displacement(weights, aboard.fuel)
  prove is_seaworthy(weights, aboard.fuel)
  prove weights.free_surface_tm >= 0
  prove weights.height_moment_tcm + 75 * aboard.fuel
    >= 700 * 3600 + 400 * (tons - 3600) - 325 * (450 + 8 * 246)
  prove (tons - 3600) * (13_776 - tons) >= 0
  prove seaworthy.righting(weights, aboard.fuel) <= 393_600 * 30_535
}

fn inspect(stage: Stage, aboard: Lading, port: Port) -> Condition {
  claim result.broken.is_empty() == is_safe_at(aboard.weights(), aboard.fuel, port)
  claim reports(result, stage, aboard, port)

  figures = aboard.figures()
  Condition { stage, port, fuel: aboard.fuel, figures, broken: limits.broken(figures, port) }
}

// The condition has the figures of a ship that's laden like this, and names just the limits that
// she breaks.
spec fn reports(condition: Condition, stage: Stage, aboard: Lading, port: Port) -> Bool {
  (weights, fuel, broken) = (aboard.weights(), aboard.fuel, condition.broken)
  condition.stage == stage
    and condition.port == port
    and condition.fuel == fuel
    and condition.figures == aboard.figures()
    and broken.has(:load_line) != seaworthy.is_above_load_line(weights, fuel)
    and broken.has(:port_depth) != seaworthy.fits(weights, fuel, port)
    and broken.has(:trim) != seaworthy.is_trimmed(weights, fuel)
    and broken.has(:stability) != seaworthy.is_stable(weights, fuel)
    and broken.has(:list) != seaworthy.is_upright(weights, fuel)
    and broken.has(:bending) != seaworthy.is_unstrained(weights, fuel)
}

// The ports to call at, in order.
pub type Route = List<Port> where 1 <= it.size <= 20, "must have 1 to 20 ports"

pub fn check_route(from: Port, route: Route) {
  for at, port in route {
    if port == if at == 0 { from } else { route[at - 1] } {
      fail error.bad_request("She can't sail from {port} to {port}.", code: "same_port")
    }
  }
}

// Surveys each leg as it will be when she gets there, up to the first one that she'd be held for.
// `top_up` is the level of her standing order for fuel.
pub fn preview(aboard: Lading, top_up: Fuel, from: Port, route: Route) -> List<Survey> {
  // A route is refused only for a leg that goes nowhere.
  claim succeeds == is_route_from(from, route)

  // It goes on after each leg that's clear, and ends with the route or with one that isn't.
  claim if succeeds { 1 <= result.size <= route.size }
  claim if succeeds {
    every at in 0..result.size {
      if at + 1 < route.size { result[at].is_clear() == (at + 1 < result.size) }
    }
  }

  // Each survey is of that leg, with what she'd have aboard by then.
  claim if succeeds {
    every at in 0..result.size {
      result[at] == of_leg(
        aboard_after(aboard, top_up, from, route, at),
        port_after(from, route, at),
        route[at],
      )
    }
  }

  // Two stepping stones: they follow from that, but `voyages.voyage_follows_estimate` needs them
  // said.
  claim if succeeds {
    every at, leg in result {
      leg.from == port_after(from, route, at) and leg.to == route[at]
    }
  }

  claim if succeeds {
    every at, leg in result {
      starts_with_fuel(leg, aboard_after(aboard, top_up, from, route, at).fuel)
    }
  }

  check_route(from, route)
  var surveys = List<Survey>(), left_aboard = aboard, port = from
  for done, next in route {
    invariant surveys.size == done and port == port_after(from, route, done)
    invariant identical(left_aboard, aboard_after(aboard, top_up, from, route, done))

    leg = of_leg(left_aboard, port, next)
    surveys.push(leg)
    if not leg.is_clear() { break }
    left_aboard = left_aboard.after_burning(fuel_needed(port, next)).without_cargo_for(next)
    if done + 1 < route.size and left_aboard.fuel < top_up { left_aboard.fuel = top_up }
    port = next
  }

  surveys
}

// The survey has her leave with this fuel, and if it's clear, arrive with what the leg leaves of
// it.
pub spec fn starts_with_fuel(leg: Survey, fuel: Int) -> Bool {
  leg.conditions.size > 0
    and leg.conditions[0].fuel == fuel
    and if leg.is_clear() {
      leg.conditions.size > 1
        and leg.conditions[1].fuel == fuel - 2 * chart.hours_between(leg.from, leg.to)
    }
}

// Every leg goes to another port.
pub spec fn is_route_from(from: Port, route: [Port]) -> Bool {
  every at in 0..route.size { route[at] != port_after(from, route, at) }
}

// Where she is once she has sailed this many legs.
pub spec fn port_after(from: Port, route: [Port], legs: Int) -> Port {
  route.get(legs - 1) else from
}

// What she then has aboard, with any fuel that she has bought for the next leg.
pub spec fn aboard_after(
  aboard: Lading,
  top_up: Fuel,
  from: Port,
  route: [Port],
  legs: Int,
) -> Lading {
  if legs <= 0 { return aboard }
  earlier = aboard_after(aboard, top_up, from, route, legs - 1)
  (left, reached) = (port_after(from, route, legs - 1), port_after(from, route, legs))
  least_fuel = if legs < route.size { Int(top_up) } else { 0 }
  Lading {
    ..earlier,
    fuel: max(earlier.fuel - 2 * chart.hours_between(left, reached), least_fuel),
    cargo: earlier.cargo.filter(load => load.offer.destination != reached),
  }
}
