// A plan for all of a ship's work in one port, which a player can try before committing to it. It's
// made of the orders that she takes one at a time, so it has no rules of its own for that work.
import json { Json }
import ./hull { Fuel }
import ./lading { Ballast, Stowage }
import ./market { Offer }
import ./ship { Ship, Unloading }

pub data Acceptance is Json { offer: Text, stowage: Stowage }

// The parts apply in this order, and one that's left out changes nothing.
pub data Plan is Json {
  unload: List<Text> = [],
  restow: Map<Text, Stowage>? = none,
  accept: List<Acceptance> = [],
  ballast: Ballast? = none,
  fuel_tons: Fuel? = none,
}

// What a plan would come to. `ship` is as she'd lie once the work in port was done.
pub data Trial { ship: Ship, records: List<Unloading> }

// `offers` are those that are open to her player, before any of this work.
pub fn Plan.try_on(self, take ship: Ship, offers: [Offer], now: Moment) -> Trial {
  ship.check_in_port()
  records = unload_all(edit ship, @unload, now)
  if @restow is some(moves) { ship.restow(moves) }
  accept_all(edit ship, @accept, offers)
  if @ballast is some(ballast) { ship.set_ballast(ballast) }
  if @fuel_tons is some(level) { ship.fill_fuel_to(level) }
  Trial { ship, records }
}

fn unload_all(edit ship: Ship, ids: [Text], now: Moment) -> List<Unloading> {
  var records = List<Unloading>()
  for id in ids { records.push(ship.put_ashore(id, now)) }
  records
}

fn accept_all(edit ship: Ship, acceptances: [Acceptance], offers: [Offer]) {
  for wanted in acceptances {
    offer = offers.first_where(it => it.id == wanted.offer) else fail market.no_offer()
    if ship.lading.carries(offer.id) { fail market.no_offer() }
    ship.accept(offer, wanted.stowage)
  }
}
