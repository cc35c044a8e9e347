// Proves that a voyage goes just as its preview said. Nothing calls this code: main imports it so
// that it's proved.
import ./ship { Ship }
import ./survey { Route, Survey, aboard_after, port_after }

// Previews a route, and then sails it to its end, as the routes and the job of arrivals do.
pub fn voyage_follows_preview(edit ship: Ship, route: Route, now: Moment) -> Bool fails nothing {
  claim result

  (aboard, from) = (copy ship.lading, ship.port)
  legs = ship.preview(route) catch _ {
    // A route that has no preview can't be sailed either.
    ship.sail(route, now) catch _ { return true }
    return false
  }

  ship.sail(route, now) catch _ { return false }
  for done, leg in legs {
    invariant ship.port == port_after(from, route, done)
    invariant identical(ship.lading, aboard_after(aboard, from, route, done))
    invariant match ship.status {
      :at_sea(passage) => done < legs.size
        and legs[done].is_clear()
        and passage.to == route[done]
        and passage.onward == route[done + 1..]
      :held(detention) =>
        done < legs.size and not legs[done].is_clear() and detention.survey == legs[done]
      :in_port => done == route.size
    }

    match ship.status {
      // She's held at the preview's last leg, with the very survey that it showed.
      :held(detention) =>
        return detention.survey == leg and not leg.is_clear() and done == legs.size - 1
      :at_sea(passage) => if not leg.is_clear()
          or survey.of_leg(ship.lading, ship.port, passage.to) != leg {
        return false
      }
      :in_port => return false
    }

    // Once that port's cargo is off, she floats as the preview said that she would.
    _ = ship.arrive()
    if ship.port != route[done] or ship.lading.figures() != leg.conditions[2].figures {
      return false
    }
  }

  ship.status is :in_port and legs.size == route.size
}
