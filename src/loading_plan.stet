// A plan for all of a ship's work in one port, which a player can try before committing to it. It's
// made of the orders that she takes one at a time, so it has no rules of its own for that work.
import error
import json { Json }
import ./chart
import ./hull { Fuel, Hold }
import ./lading { Ballast, Load, Stowage, has_each_once, volume_in }
import ./market { Offer }
import ./refusals
import ./ship { Ship, Unloading }
import ./survey { Route, Survey }

pub data Acceptance is Json { offer: Text, stowage: Stowage }

// The parts apply in this order, and one that's left out changes nothing.
pub data Plan {
  unload: List<Text> = [],
  restow: Map<Text, Stowage>? = none,
  accept: List<Acceptance> = [],
  ballast: Ballast? = none,
  fuel_tons: Fuel? = none,
  calls: Route? = none,

  // The refusal of a part that couldn't be read. The plan then stops short of that part.
  unreadable: error.Error? = none,
}

// What a plan would come to. `ship` is as she'd lie once the work in port was done.
// `port_fuel_bill` is for that work alone. There are `legs` only if the plan has calls.
pub data Trial { ship: Ship, records: List<Unloading>, port_fuel_bill: Int, legs: List<Survey>? }

// `offers` are those that are open to her player, before any of this work.
pub fn Plan.try_on(self, take ship: Ship, offers: [Offer], now: Moment) -> Trial {
  claim if succeeds {
    keeps_the_books(result.ship, old ship, offers, result.records)
  }

  // She's still in port or held, with the ballast and fuel that were asked for, at the port's
  // price.
  claim if succeeds {
    identical(result.ship.status, (old ship).status)
      and result.ship.status is not :at_sea(_)
      and identical(result.ship.lading.ballast, @ballast else (old ship).lading.ballast)
      and result.ship.lading.fuel == (@fuel_tons else (old ship).lading.fuel)
      and result.port_fuel_bill
        == (result.ship.lading.fuel - (old ship).lading.fuel) * result.ship.port.fuel_price
      and result.ship.fuel_bills == (old ship).fuel_bills + result.port_fuel_bill
  }

  claim if succeeds { result.ship.top_up == (old ship).top_up }

  // Just the loads in `unload` are landed, and those in `accept` come last, stowed as it says.
  claim if succeeds {
    are_records_of(result.records, @unload) and ends_with(result.ship.lading.cargo, @accept)
  }

  // Its surveys are those that she'd then be given for these calls.
  claim if succeeds and @calls is some(route) { result.legs == result.ship.preview(route) }

  ship.check_in_port()
  earlier_bills = ship.fuel_bills
  records = unload_all(edit ship, @unload, now)
  if @restow is some(moves) {
    ship.restow(moves) catch e {
      fail refusals.for_loads(misplaced(ship.lading.cargo, moves), e)
    }
  }

  accept_all(edit ship, @accept, offers)
  if @ballast is some(ballast) { ship.set_ballast(ballast) }
  if @fuel_tons is some(level) { ship.fill_fuel_to(level) }
  if @unreadable is some(fault) { fail fault }
  legs = @calls.map(route => ship.preview(route))
  Trial { port_fuel_bill: ship.fuel_bills - earlier_bills, ship, records, legs }
}

// The first leg that she'd be held for. Legs are numbered from 1.
pub data NotCleared { number: Int, leg: Survey }

// Returns the ship as the plan leaves her, and the records of what came off.
pub fn Plan.carry_out(
  self,
  take ship: Ship,
  offers: [Offer],
  now: Moment,
) -> (Ship, List<Unloading>) {
  claim if succeeds { keeps_the_books(result.0, old ship, offers, result.1) }

  // With calls she sails, and what she then carries would be cleared for every leg.
  claim if succeeds and @calls is some(route) {
    result.0.status is :at_sea(_)
      and survey.preview(result.0.lading, result.0.top_up, result.0.port, route)
        .all(leg => leg.is_clear())
  }

  // A stepping stone: the store's rule about going to sea needs it said of her first leg.
  claim if succeeds and result.0.status is :at_sea(passage) {
    survey.of_leg(result.0.lading, result.0.port, passage.to).is_clear()
  }

  var trial = @try_on(ship, offers, now)
  if trial.legs is some(legs) and legs.find_where(leg => not leg.is_clear()) is some(at) {
    fail NotCleared { number: at + 1, leg: legs[at] }
  }

  if @calls is some(route) { trial.ship.sail(route, now) }
  (trial.ship, trial.records)
}

// The store's rules rest on this. What has come off has its record, and what's new was on offer.
spec fn keeps_the_books(now: Ship, was: Ship, offers: [Offer], records: [Unloading]) -> Bool {
  (before, after) = (was.lading.cargo, now.lading.cargo)
  now.port == was.port
    and now.freight_earned == was.freight_earned
    and now.tons_unloaded == was.tons_unloaded + records.sum(it => it.tons())
    and (every record in records { record.port == was.port and has_load(before, record.offer) })
    and (every load in before {
      has_load(after, load.offer) or any record in records { record.offer.id == load.offer.id }
    })
    and (every load in after { has_load(before, load.offer) or offers.has(load.offer) })
    and (if every load in before { load.offer.destination != was.port } {
      records.sum(it => it.freight_paid()) == 0
    })
    and if has_each_once(before) {
      has_each_once(after) and every record in records {
        every load in after { load.offer.id != record.offer.id or offers.has(load.offer) }
      }
    }
}

spec fn has_load(cargo: [Load], offer: Offer) -> Bool {
  any load in cargo { load.offer == offer }
}

spec fn are_records_of(records: [Unloading], ids: [Text]) -> Bool {
  records.size == ids.size and every at, id in ids { records[at].offer.id == id }
}

spec fn ends_with(cargo: [Load], acceptances: [Acceptance]) -> Bool {
  first = cargo.size - acceptances.size
  first >= 0 and every at, wanted in acceptances {
    cargo[first + at].offer.id == wanted.offer
      and identical(cargo[first + at].stowage, wanted.stowage)
  }
}

spec fn differs_only_in_cargo(now: Ship, was: Ship) -> Bool {
  now.port == was.port
    and identical(now.status, was.status)
    and identical(now.lading.ballast, was.lading.ballast)
    and now.lading.fuel == was.lading.fuel
    and now.freight_earned == was.freight_earned
    and now.fuel_bills == was.fuel_bills
    and now.top_up == was.top_up
}

fn unload_all(edit ship: Ship, ids: [Text], now: Moment) -> List<Unloading> {
  claim differs_only_in_cargo(ship, old ship)
  claim if succeeds {
    keeps_the_books(ship, old ship, [], result) and are_records_of(result, ids)
  }

  var records = List<Unloading>()
  for id in ids {
    records.push(ship.put_ashore(id, now) catch e { fail refusals.for_loads([id], e) })
  }

  records
}

// The loads to blame once these moves have been refused: the first that isn't aboard or isn't all
// stowed, or else those that they add to the first hold that's overfilled.
fn misplaced(cargo: [Load], moves: Map<Text, Stowage>) -> List<Text> {
  var moved = copy cargo
  for id, stowage in moves {
    at = cargo.find_where(load => load.offer.id == id) else return [id]
    moved[at] = Load.stowed(cargo[at].offer, stowage) catch _ { return [id] }
  }

  hold = Hold.all.first_where(it => volume_in(moved, it) > it.capacity)
    else panic("nothing else refuses a restow in port")
  var ids = List<Text>()
  for at, load in moved {
    if load.tons_in(hold) > cargo[at].tons_in(hold) { ids.push(load.offer.id) }
  }

  ids
}

fn accept_all(edit ship: Ship, acceptances: [Acceptance], offers: [Offer]) {
  claim differs_only_in_cargo(ship, old ship)
  claim if succeeds { keeps_the_books(ship, old ship, offers, []) }
  claim if succeeds { ends_with(ship.lading.cargo, acceptances) }

  for done, wanted in acceptances {
    invariant ends_with(ship.lading.cargo, acceptances[..done])
    invariant differs_only_in_cargo(ship, old ship)
    invariant keeps_the_books(ship, old ship, offers, [])

    accept_one(edit ship, wanted, offers) catch e { fail refusals.for_loads([wanted.offer], e) }
  }
}

fn accept_one(edit ship: Ship, wanted: Acceptance, offers: [Offer]) {
  offer = offers.first_where(it => it.id == wanted.offer) else fail market.no_offer()
  if ship.lading.carries(offer.id) { fail market.no_offer() }
  ship.accept(offer, wanted.stowage)
}

// A voyage as far as she'd get. `undelivered` is the loads that would still be aboard, and
// `top_up_bill` is for the fuel that her standing order would buy on the way.
pub data Estimate {
  hours: Int,
  fuel_burned: Int,
  top_up_bill: Int,
  freight: Int,
  undelivered: List<Load>,
}

pub fn estimate(cargo: [Load], legs: [Survey]) -> Estimate {
  spec sailed = legs[..legs.find_where(leg => not leg.is_clear()) else legs.size]
  claim result.hours == hours_over(sailed) and result.fuel_burned == 2 * result.hours
  claim result.top_up_bill == top_ups_over(legs, sailed.size)
  claim result.freight == freight_over(cargo, sailed)
  claim identical(result.undelivered, cargo_after(cargo, sailed))

  var hours = 0, top_up_bill = 0, freight = 0, undelivered = copy cargo
  for done, leg in legs {
    invariant hours == hours_over(legs[..done]) and freight == freight_over(cargo, legs[..done])
    invariant identical(undelivered, cargo_after(cargo, legs[..done]))

    if not leg.is_clear() { break }

    // She buys the difference between the fuel that she'd leave with and what she arrives with.
    if legs.get(done + 1) is some(next) {
      top_up_bill += (next.conditions[0].fuel - leg.conditions[1].fuel) * leg.to.fuel_price
    }

    hours += chart.hours_between(leg.from, leg.to)
    freight += undelivered.filter(it => it.offer.destination == leg.to).sum(it => it.offer.freight)
    undelivered = undelivered.filter(it => it.offer.destination != leg.to)
  }

  Estimate { hours, fuel_burned: hull.fuel_per_hour * hours, top_up_bill, freight, undelivered }
}

// src/proofs/voyages.stet proves that these are what she gets by sailing those legs.

pub spec fn hours_over(legs: [Survey]) -> Int {
  legs.sum(leg => chart.hours_between(leg.from, leg.to))
}

// The cost of the fuel that she buys after each of the first `sailed` legs.
pub spec fn top_ups_over(legs: [Survey], sailed: Int) -> Int {
  if sailed <= 0 { return 0 }
  earlier = top_ups_over(legs, sailed - 1)
  if sailed >= legs.size { return earlier }
  arrival = legs[sailed - 1].conditions.get(1) else return earlier
  departure = legs[sailed].conditions.get(0) else return earlier
  earlier + (departure.fuel - arrival.fuel) * legs[sailed - 1].to.fuel_price
}

pub spec fn cargo_after(cargo: [Load], legs: [Survey]) -> [Load] {
  last = legs.last() else return cargo
  cargo_after(cargo, legs[..legs.size - 1]).filter(load => load.offer.destination != last.to)
}

pub spec fn freight_over(cargo: [Load], legs: [Survey]) -> Int {
  last = legs.last() else return 0
  earlier = legs[..legs.size - 1]
  freight_over(cargo, earlier)
    + cargo_after(cargo, earlier)
      .sum(load => if load.offer.destination == last.to { load.offer.freight } else { 0 })
}
