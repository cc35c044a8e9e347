// Plays whole games by drawn orders and arrivals, with the store's rules checked at each change.
import ../chart { Port }
import ../fixtures { stow }
import ../hull { Hold, Tank }
import ../limits
import /test/helpers/stowing { spread }

type Move =
  | accept(Pick)
  | restow(Pick, Hold)
  | put_ashore(Pick)
  | ballast(Tank, u8)
  | refuel
  | top_up(hull.Fuel)
  | sail(Port, Port)
  | deliver(Pick)

fn make_move(edit state: State, tx: Tx, move: Move) {
  now_ship = state.ships.get("ann") else panic("Ann has a ship")
  cargo = now_ship.lading.cargo
  match move {
    :accept(pick) => {
      offer = market.offers(now_ship.port, tx.now)[pick]
      _ = state.accept(tx, offer.id, spread(offer.tons))
    }
    :restow(pick, hold) => if cargo.get(pick % 3) is some(load) {
      moves = Map.of_pairs([(copy load.offer.id, stow([(hold, load.offer.tons)]))])
      _ = state.command(tx, it => it.restow(moves))
    }
    :put_ashore(pick) => if cargo.get(pick % 3) is some(load) {
      _ = state.put_ashore(tx, load.offer.id)
    }
    :ballast(tank, tons) =>
      _ = state.command(tx, it => it.set_ballast(Map.of_pairs([(tank, hull.Tons(tons))])))
    :refuel => _ = state.command(tx, it => it.fill_fuel_to(340))
    :top_up(level) => _ = state.command(tx, it => it.set_top_up(level))
    :sail(first, second) => _ = state.command(tx, it => it.sail([first, second], tx.now))
    :deliver(pick) => if cargo.get(pick % 3) is some(load) {
      _ = state.command(tx, it => it.sail([load.offer.destination], tx.now))
    }
  }
}

test "in any game, she's safe at every hour and port, and the books balance" (
  moves: [Move; 24],
  day: u16,
) {
  var state = with_anns(Ship("Plimsoll"))
  var now = Moment.epoch() + 24h * day
  var accepted = Map<Text, Offer>(), ordered = 0
  for move in moves {
    if move is :top_up(level) { ordered = level }
    change(edit state, now, (after, tx) => make_move(edit after, tx, move))
    for load in anns_ship(state).lading.cargo { accepted[load.offer.id] = load.offer }

    while anns_ship(state).status is :at_sea(passage) {
      while now < passage.arrives_at {
        broken = limits.broken(anns_ship(state).lading_at(now).figures(), :saltwick)
        expect broken.is_empty()
        now += 1h
      }

      (fuel, bills) = (anns_ship(state).lading_at(now).fuel, anns_ship(state).fuel_bills)
      change(edit state, now, (after, tx) => after.arrive(tx))
      arrived = anns_ship(state)
      discharged = lading.Lading { ..arrived.lading, fuel }
      expect limits.broken(discharged.figures(), passage.to).is_empty()
      expect arrived.lading.cargo.all(load => load.offer.destination != passage.to)

      bought = if passage.onward.is_empty() { 0 } else { max(ordered - fuel, 0) }
      expect arrived.lading.fuel == fuel + bought
      expect arrived.fuel_bills == bills + bought * passage.to.fuel_price
      expect limits.broken(arrived.lading.figures(), passage.to).is_empty()
        or (bought > 0 and arrived.status is :held(_))
    }

    at_rest = anns_ship(state)
    var earned = 0
    for id, offer in accepted {
      record = state.unloadings.get(("ann", id))
      expect at_rest.lading.carries(id) == (record is none)
      if record?.port == offer.destination { earned += offer.freight }
    }

    expect at_rest.freight_earned == earned
    expect at_rest.tons_accepted == accepted.values().sum(offer => Int(offer.tons))
    for hold in Hold.all {
      expect lading.volume_in(at_rest.lading.cargo, hold) <= hold.capacity
    }
  }
}

test "the most loads that she can hold are all accounted for" {
  // Every hold is full, and she's far too deep. She sails once all but 32 loads are ashore.
  var state = with_anns(with_most_loads())
  change(
    edit state,
    Moment.epoch(),
    (after, tx) => _ = after.command(tx, it => it.sail([:cinder_quay], tx.now)),
  )
  expect anns_ship(state).status is :held(_)
  for number in 32..152 {
    change(edit state, Moment.epoch(), (after, tx) => _ = after.put_ashore(tx, "{number}"))
  }

  change(
    edit state,
    Moment.epoch(),
    (after, tx) => _ = after.command(tx, it => it.sail([:cinder_quay], tx.now)),
  )
  change(edit state, Moment.epoch() + 49h, (after, tx) => after.arrive(tx))
  expect state.unloadings.size() == 152 and anns_ship(state).freight_earned == 32 * 2000
}
