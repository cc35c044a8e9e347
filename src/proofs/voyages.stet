// Proves that a voyage goes just as its preview and its estimate said. Nothing calls this code:
// main imports it so that it's proved.
import ../lading { Lading }
import ../loading_plan { cargo_after, freight_over, hours_over, top_ups_over }
import ../ship { Ship }
import ../survey { Route, Survey, aboard_after, port_after }
import ../chart

// Previews a route, and then sails it to its end, as the routes and the job of arrivals do.
pub fn voyage_follows_preview(edit ship: Ship, route: Route, now: Moment) -> Bool fails nothing {
  claim result

  (aboard, from) = (copy ship.lading, ship.port)
  legs = ship.preview(route) catch _ {
    // A route that has no preview can't be sailed either.
    ship.sail(route, now) catch _ { return true }
    return false
  }

  ship.sail(route, now) catch _ { return false }
  for done, leg in legs {
    invariant ship.port == port_after(from, route, done)
    invariant identical(ship.lading, aboard_after(aboard, ship.top_up, from, route, done))
    invariant match ship.status {
      :at_sea(passage) => done < legs.size
        and legs[done].is_clear()
        and passage.to == route[done]
        and passage.onward == route[done + 1..]
      :held(detention) =>
        done < legs.size and not legs[done].is_clear() and detention.survey == legs[done]
      :in_port => done == route.size
    }

    match ship.status {
      // She's held at the preview's last leg, with the very survey that it showed.
      :held(detention) =>
        return detention.survey == leg and not leg.is_clear() and done == legs.size - 1
      :at_sea(passage) => if not leg.is_clear()
          or survey.of_leg(ship.lading, ship.port, passage.to) != leg {
        return false
      }
      :in_port => return false
    }

    // Once that port's cargo is off, she floats as the preview said that she would. Only a top-up
    // then changes her.
    _ = ship.arrive()
    prove ship.port == port_after(from, route, done + 1)
    prove identical(ship.lading, aboard_after(aboard, ship.top_up, from, route, done + 1))
    discharged = leg.conditions[2]
    tops_up = done + 1 < route.size and discharged.fuel < ship.top_up
    if ship.port != route[done]
        or (Lading { ..copy ship.lading, fuel: discharged.fuel }).figures() != discharged.figures
        or ship.lading.fuel != (if tops_up { ship.top_up } else { discharged.fuel }) {
      return false
    }
  }

  ship.status is :in_port and legs.size == route.size
}

// Sails a route as far as she gets. It takes the estimate's hours and fuel, pays its freight, and
// leaves its undelivered loads aboard. She buys just the fuel that her standing order calls for,
// and both her bills and the estimate have each ton of it once, at its port's price.
pub fn voyage_follows_estimate(edit ship: Ship, route: Route, now: Moment) -> Bool fails nothing {
  claim result

  (aboard, from, earned, bills) =
    (copy ship.lading, ship.port, ship.freight_earned, ship.fuel_bills)
  legs = ship.preview(route) catch _ { return true }
  estimate = loading_plan.estimate(aboard.cargo, legs)

  ship.sail(route, now) catch _ { return false }
  var done = 0, hours = 0, ordered = 0, owed = 0
  while ship.status is :at_sea(passage) {
    invariant 0 <= done <= legs.size and ship.port == port_after(from, route, done)
    invariant every at in 0..done { legs[at].is_clear() }
    invariant identical(ship.lading, aboard_after(aboard, ship.top_up, from, route, done))
    invariant identical(ship.lading.cargo, cargo_after(aboard.cargo, legs[..done]))
    invariant ship.lading.fuel == aboard.fuel - 2 * hours_over(legs[..done]) + ordered
    invariant ship.freight_earned == earned + freight_over(aboard.cargo, legs[..done])
    invariant ship.fuel_bills == bills + owed and owed == top_ups_over(legs, done)
    invariant hours == hours_over(legs[..done])
    invariant match ship.status {
      :at_sea(next) => done < legs.size
        and legs[done].is_clear()
        and next.to == route[done]
        and next.onward == route[done + 1..]
      :held(_) => done < legs.size and not legs[done].is_clear()
      :in_port => done == legs.size
    }

    left = ship.lading.fuel - 2 * chart.hours_between(ship.port, passage.to)
    if done + 1 < route.size and left < ship.top_up {
      ordered += ship.top_up - left
      owed += (ship.top_up - left) * passage.to.fuel_price
    }

    hours += chart.hours_between(ship.port, passage.to)
    prove survey.starts_with_fuel(legs[done], ship.lading.fuel)
    prove legs[done].from == ship.port and legs[done].to == passage.to
    _ = ship.arrive()
    done += 1
    prove ship.port == port_after(from, route, done)
    prove identical(ship.lading, aboard_after(aboard, ship.top_up, from, route, done))
    prove (done < legs.size) == (done < route.size)
    prove if done < legs.size {
      legs[done] == survey.of_leg(ship.lading, ship.port, route[done])
    }

    prove if done < legs.size { survey.starts_with_fuel(legs[done], ship.lading.fuel) }
  }

  hours == estimate.hours
    and ship.lading.fuel == aboard.fuel - estimate.fuel_burned + ordered
    and ship.freight_earned == earned + estimate.freight
    and ship.lading.cargo == estimate.undelivered
    and ship.fuel_bills == bills + owed
    and estimate.top_up_bill == owed
    and (ship.top_up > 0 or (ordered == 0 and owed == 0))
}
