// One player's ship, and all that can be done with her. Nothing here reads the clock or the store.
import error
import server/store
import ./chart { Port }
import ./hull { Fuel, Hold }
import ./lading { Ballast, Lading, Load, Stowage, check_room, has_each_once }
import ./market { Offer }
import ./survey { Route, Survey }

pub type ShipName = Text
  where not it.is_blank() and it.char_count() <= 60, "must be 1 to 60 characters"

const starting_fuel = 300

// The record of a load that has come off the ship.
pub data Unloading { offer: Offer, port: Port, at: Moment }

pub fn Unloading.tons(self) -> Int { @offer.tons }

// A load earns its freight only if it came off at its destination.
pub fn Unloading.freight_paid(self) -> Int {
  if @port == @offer.destination { @offer.freight } else { 0 }
}

// One leg of a voyage. `onward` is the ports that she's to call at after `to`.
pub data Passage { to: Port, departed_at: Moment, arrives_at: Moment, onward: List<Port> }

// A refusal to let her sail. It stands until she's next ordered to.
pub data Detention { since: Moment, survey: Survey, onward: List<Port> }

pub type Status = in_port | held(Detention) | at_sea(Passage)

// While she's at sea, `port` and `lading` are as they were when she left. Money is in whole crowns.
pub type Ship {
  pub readonly name: ShipName,
  pub readonly port: Port = :saltwick,
  pub readonly status: Status = :in_port,
  pub readonly lading: Lading,
  pub readonly tons_accepted: Int = 0,
  pub readonly tons_unloaded: Int = 0,
  pub readonly freight_earned: Int = 0,
  pub readonly fuel_bills: Int = 0,
  pub readonly top_up: Fuel = 0,  // the level of her standing order for fuel, or 0 if she has none
}
  // Every ton accepted is either aboard or unloaded.
  claim @tons_accepted == @lading.cargo.sum(load => Int(load.offer.tons)) + @tons_unloaded

  // Whatever leaves her at sea has either changed nothing, or had a clear survey of just what she
  // now carries.
  claim every method {
    if @status is :at_sea(passage) {
      identical(self, old self) or survey.of_leg(@lading, @port, passage.to).is_clear()
    }
  }

  claim every method except [arrive] {
    if old @status is :at_sea(_) { identical(self, old self) }
  }

  claim every method except [arrive] { @freight_earned == old @freight_earned }
  claim every method except [accept] { @tons_accepted == old @tons_accepted }
  claim every method except [arrive] { @port == old @port }
  claim every method except [set_ballast] { identical(@lading.ballast, old @lading.ballast) }
  claim every method except [fill_fuel_to, arrive] { @lading.fuel == old @lading.fuel }
  claim every method except [set_top_up] { @top_up == old @top_up }

  // Whatever she does, each ton of fuel that comes aboard is billed once, at the price where she
  // is, and nothing else is billed.
  claim every method {
    taken = @lading.fuel - old @lading.fuel + 2 * chart.hours_between(old @port, @port)
    taken >= 0 and @fuel_bills == old @fuel_bills + taken * @port.fuel_price
  }

pub Ship is store.Row
pub Ship is Equal

pub fn Ship.new(take name: ShipName) -> Ship {
  claim result.status is :in_port and result.top_up == 0

  Ship { name, lading: Lading { fuel: starting_fuel } }
}

// ## In port

pub fn Ship.check_in_port(self) {
  if @status is :at_sea(_) { fail error.conflict("She's at sea.", code: "at_sea") }
}

pub fn Ship.set_ballast(edit self, take ballast: Ballast) {
  claim succeeds
    == (old @status is not :at_sea(_) and every tank, tons in old ballast { tons <= tank.capacity })
  claim identical(self, Ship {
    ..old self,
    lading: Lading {
      ..old @lading,
      ballast: if succeeds { old ballast } else { old @lading.ballast },
    },
  })

  @check_in_port()
  for tank, tons in ballast {
    if tons > tank.capacity {
      fail error.bad_request("{tank} takes at most {tank.capacity} t.", code: "tank_overfilled")
    }
  }

  @lading.ballast = ballast
}

// Fuel is bought on account, so that a player with no earnings is never stranded.
pub fn Ship.fill_fuel_to(edit self, level: Fuel) {
  claim succeeds == (old @status is not :at_sea(_) and level >= old @lading.fuel)
  claim if succeeds { identical(@lading, Lading { ..old @lading, fuel: level }) }
  claim if fails { identical(self, old self) }

  @check_in_port()
  if level < @lading.fuel {
    fail error.conflict("She has {@lading.fuel} t, and fuel can't be sold.", code: "fuel_not_sold")
  }

  @fuel_bills += (level - @lading.fuel) * @port.fuel_price
  @lading.fuel = level
}

pub fn Ship.set_top_up(edit self, level: Fuel) {
  claim succeeds == (old @status is not :at_sea(_))
  claim identical(self, Ship { ..old self, top_up: if succeeds { level } else { old @top_up } })

  @check_in_port()
  @top_up = level
}

// A load goes aboard as it's accepted. In port it only has to fit, so that a player can bring her
// within the limits a step at a time.
pub fn Ship.accept(edit self, offer: Offer, take stowage: Stowage) {
  // In port, a load is taken exactly when the order places every ton and each hold has the room.
  claim succeeds
    == (old @status is not :at_sea(_)
      and Hold.all.sum(hold => Int((old stowage).get(hold) else 0)) == offer.tons
      and every hold in Hold.all {
        lading.space_used(old @lading.cargo, hold)
            + offer.commodity.space.units * ((old stowage).get(hold) else 0)
          <= hold.capacity.units
      })

  claim if succeeds {
    identical(@lading.cargo, old @lading.cargo + [Load { offer, stowage: old stowage }])
      and @tons_accepted == old @tons_accepted + offer.tons
  } else {
    identical(self, old self)
  }

  @check_in_port()
  cargo = @lading.cargo + [Load.stowed(offer, stowage)]
  check_room(cargo)
  @lading.cargo = cargo
  @tons_accepted += offer.tons
}

// Moves the named loads, all at once, so that two can swap full holds.
pub fn Ship.restow(edit self, moves: Map<Text, Stowage>) {
  // The same loads stay aboard, on the same terms.
  claim @lading.cargo.size == old @lading.cargo.size
  claim every at in 0..@lading.cargo.size {
    @lading.cargo[at].offer == (old @lading.cargo)[at].offer
  }

  claim if succeeds { lading.has_room(@lading.cargo) } else { identical(self, old self) }

  // In port, the moves are made exactly when they place every ton of the loads that they name, and
  // the holds have the room. Those loads go where they're sent, and the rest stay where they are.
  claim if has_each_once(old @lading.cargo) {
    succeeds == (old @status is not :at_sea(_) and are_workable(moves, old @lading.cargo))
  }

  claim if has_each_once(old @lading.cargo) and succeeds {
    every at in 0..@lading.cargo.size {
      @lading.cargo[at].stowage == moved_stowage(moves, (old @lading.cargo)[at])
    }
  }

  @check_in_port()
  var cargo = @lading.cargo
  for id, stowage in moves {
    invariant cargo.size == @lading.cargo.size
    invariant every at in 0..cargo.size { cargo[at].offer == @lading.cargo[at].offer }
    invariant if has_each_once(@lading.cargo) {
      every at, load in @lading.cargo {
        identical(
          cargo[at].stowage,
          if _rest.has(load.offer.id) { load.stowage } else { moved_stowage(moves, load) },
        )
      }
    }

    invariant every named, parts in moves {
      _rest.has(named) or places(@lading.cargo, named, parts)
    }

    at = cargo.find_where(load => load.offer.id == id) else fail not_aboard()
    prove if has_each_once(@lading.cargo) {
      every other, load in @lading.cargo { load.offer.id != id or other == at }
    }

    prove if has_each_once(@lading.cargo) and places(@lading.cargo, id, stowage) {
      lading.places_every_ton(stowage, cargo[at].offer)
    }

    prove if are_workable(moves, @lading.cargo) { places(@lading.cargo, id, stowage) }
    cargo[at] = Load.stowed(cargo[at].offer, stowage)
  }

  prove every hold in Hold.all {
    if has_each_once(@lading.cargo) {
      lading.space_used(cargo, hold) == moved_space(moves, @lading.cargo, hold)
    }
  } by {
    space_as_moved(moves, @lading.cargo, cargo, hold)
  }

  check_room(cargo)
  @lading.cargo = cargo
}

spec fn moved_stowage(moves: Map<Text, Stowage>, load: Load) -> Stowage {
  moves.get(load.offer.id) else load.stowage
}

spec fn are_workable(moves: Map<Text, Stowage>, cargo: [Load]) -> Bool {
  (every id, stowage in moves { places(cargo, id, stowage) })
    and every hold in Hold.all { moved_space(moves, cargo, hold) <= hold.capacity.units }
}

// That load is aboard, and this stowage has a place for every ton of it.
spec fn places(cargo: [Load], id: Text, stowage: Stowage) -> Bool {
  any load in cargo {
    load.offer.id == id and lading.places_every_ton(stowage, load.offer)
  }
}

spec fn moved_space(moves: Map<Text, Stowage>, cargo: [Load], hold: Hold) -> Int {
  cargo.sum(
    load => load.offer.commodity.space.units * (moved_stowage(moves, load).get(hold) else 0)
  )
}

proof fn space_as_moved(moves: Map<Text, Stowage>, was: [Load], now: [Load], hold: Hold) {
  require now.size == was.size
  require every at, load in was {
    now[at].offer == load.offer and identical(now[at].stowage, moved_stowage(moves, load))
  }

  claim lading.space_used(now, hold) == moved_space(moves, was, hold)

  if was.size > 0 {
    space_as_moved(moves, was[..was.size - 1], now[..now.size - 1], hold)
  }
}

// Leaves a load on the quay, short of its destination. It earns nothing.
pub fn Ship.put_ashore(edit self, id: Str, now: Moment) -> Unloading {
  claim succeeds
    == (old @status is not :at_sea(_) and any load in old @lading.cargo { load.offer.id == id })
  claim if succeeds {
    result.offer.id == id
      and result.port == @port
      and result.at == now
      and (any load in old @lading.cargo { load.offer == result.offer })
      and @tons_unloaded == old @tons_unloaded + result.offer.tons
  } else {
    identical(self, old self)
  }

  // That load is gone, and nothing takes its place.
  claim if has_each_once(old @lading.cargo) and succeeds {
    has_each_once(@lading.cargo) and every load in @lading.cargo { load.offer.id != id }
  }

  claim every load in @lading.cargo {
    any earlier in old @lading.cargo { earlier.offer == load.offer }
  }

  // Every other load stays aboard.
  claim every load in old @lading.cargo {
    load.offer.id == id or any kept in @lading.cargo { kept.offer == load.offer }
  }

  @check_in_port()
  at = @lading.cargo.find_where(load => load.offer.id == id) else fail not_aboard()
  load = @lading.cargo.remove(at)
  @tons_unloaded += load.offer.tons
  Unloading { offer: load.offer, port: @port, at: now }
}

fn not_aboard() -> error.Error {
  error.new(404, "No such load is aboard.", code: "not_aboard")
}

// ## Voyages

// The surveys that she'd get if she were ordered to sail this route now.
pub fn Ship.preview(self, route: Route) -> List<Survey> {
  @check_in_port()
  survey.preview(@lading, @top_up, @port, route)
}

// She puts to sea if the survey of the first leg is clear, and is otherwise held.
pub fn Ship.sail(edit self, route: Route, now: Moment) {
  claim succeeds
    == (old @status is not :at_sea(_)
      and route[0] != @port
      and every at in 1..route.size { route[at] != route[at - 1] })
  claim if succeeds {
    follows_survey(@status, survey.of_leg(@lading, @port, route[0]))
  }

  claim if succeeds { follows_route(@status, @port, route, now) }

  claim identical(self, Ship { ..old self, status: @status })

  @check_in_port()
  survey.check_route(@port, route)
  @status = clearance(@lading, @port, route[0], route[1..], now)
}

// She's at sea if the survey is clear, and is otherwise held with that survey.
spec fn follows_survey(status: Status, leg: Survey) -> Bool {
  match status {
    :at_sea(passage) => leg.is_clear() and passage.to == leg.to
    :held(detention) => not leg.is_clear() and detention.survey == leg
    :in_port => false
  }
}

// As of `now`, she has either left for the first of these calls, to take the chart's hours over it,
// or been held. She keeps the calls that come after it.
spec fn follows_route(status: Status, from: Port, calls: [Port], now: Moment) -> Bool {
  next = calls.first() else return status is :in_port
  match status {
    :at_sea(passage) => passage.to == next
      and passage.onward == calls[1..]
      and passage.departed_at == now
      and passage.arrives_at == now + 1h * chart.hours_between(from, next)
    :held(detention) => detention.onward == calls[1..] and detention.since == now
    :in_port => false
  }
}

// This is the only way to sea.
fn clearance(aboard: Lading, from: Port, to: Port, onward: [Port], now: Moment) -> Status {
  leg = survey.of_leg(aboard, from, to)
  if not leg.is_clear() {
    return :held(Detention { since: now, survey: leg, onward: copy onward })
  }

  arrives_at = now + 1h * chart.hours_between(from, to)
  :at_sea(Passage { to, departed_at: now, arrives_at, onward: copy onward })
}

// Ends her passage, and unloads the cargo for this port. If she has another call, she tops up her
// fuel, and asks for clearance with that aboard. It all happens as of when she was due, so a server
// that was down doesn't delay her.
pub fn Ship.arrive(edit self) -> List<Unloading> {
  // She ends up just as the survey of this leg foresaw, and is paid for what came off.
  claim identical(
    @lading.cargo,
    (old @lading.cargo).filter(load => load.offer.destination != @port),
  )
  claim @freight_earned
    == old @freight_earned + (old @lading.cargo).sum(load => if load.offer.destination == @port {
      load.offer.freight
    } else {
      0
    })

  // Each load that came off has its record.
  claim result.map(record => record.offer)
    == (old @lading.cargo).filter(load => load.offer.destination == @port).map(load => load.offer)
  claim if old @status is :at_sea(passage) {
    every record in result { record.port == @port and record.at == passage.arrives_at }
  }

  // The store's rules rest on these: the records match her totals, and account for every load.
  claim @tons_unloaded == old @tons_unloaded + result.sum(it => it.tons())
  claim @freight_earned == old @freight_earned + result.sum(it => it.freight_paid())
  claim every load in old @lading.cargo {
    (any kept in @lading.cargo { kept.offer == load.offer })
      or any record in result { record.offer == load.offer }
  }

  claim every record in result {
    record.offer.destination == @port
      and any load in old @lading.cargo { load.offer == record.offer }
  }

  claim if has_each_once(old @lading.cargo) {
    has_each_once(@lading.cargo) and every record in result {
      every load in @lading.cargo { load.offer.id != record.offer.id }
    }
  }

  // She has burned the leg's fuel, bought just what her order calls for, and goes on with her
  // route.
  claim if old @status is :at_sea(passage) { @port == passage.to }
  claim if old @status is :at_sea(passage) {
    left = old @lading.fuel - 2 * chart.hours_between(old @port, @port)
    @lading.fuel == if passage.onward.size > 0 and left < @top_up { Int(@top_up) } else { left }
  }

  claim if old @status is :at_sea(passage) and passage.onward.first() is some(next) {
    follows_survey(@status, survey.of_leg(@lading, @port, next))
  }

  claim if old @status is :at_sea(passage) {
    follows_route(@status, @port, passage.onward, passage.arrives_at)
  }

  :at_sea(passage) = @status else panic("only a ship at sea can arrive")
  Passage { to, arrives_at, onward, .. } = passage

  proof cargo_splits(@lading.cargo, to)
  delivered = @lading.cargo
    .filter(load => load.offer.destination == to)
    .map(load => Unloading { offer: load.offer, port: to, at: arrives_at })
  @lading = @lading.after_burning(survey.fuel_needed(@port, to)).without_cargo_for(to)
  @port = to
  @tons_unloaded += delivered.sum(unloading => Int(unloading.offer.tons))
  @freight_earned += delivered.sum(unloading => unloading.offer.freight)
  if not onward.is_empty() and @lading.fuel < @top_up {
    @fuel_bills += (@top_up - @lading.fuel) * to.fuel_price
    @lading.fuel = @top_up
  }

  @status = match onward.first() {
    some(next) => clearance(@lading, to, next, onward[1..], arrives_at)
    none => :in_port
  }

  delivered
}

// What's aboard at this moment. Fuel is burned at the end of each hour.
pub fn Ship.lading_at(self, now: Moment) -> Lading {
  // Only the fuel changes at sea.
  claim identical(result, Lading { ..@lading, fuel: result.fuel }) and result.fuel <= @lading.fuel

  :at_sea(passage) = @status else return @lading

  // The clock may have been set back, and an arrival may be saved late.
  at_sea_for = min(max(now, passage.departed_at), passage.arrives_at) - passage.departed_at
  @lading.after_burning(hull.fuel_per_hour * (at_sea_for.ms() / 1h.ms()))
}

// A port's cargo and the rest add up to the whole, and the rest has no load twice if that had none.
proof fn cargo_splits(cargo: [Load], port: Port) {
  spec rest = cargo.filter(load => load.offer.destination != port)
  claim cargo.sum(load => Int(load.offer.tons))
    == rest.sum(load => Int(load.offer.tons))
      + cargo.filter(load => load.offer.destination == port).sum(load => Int(load.offer.tons))
  claim if has_each_once(cargo) { has_each_once(rest) }

  if cargo.size > 0 { cargo_splits(cargo[..cargo.size - 1], port) }
}
