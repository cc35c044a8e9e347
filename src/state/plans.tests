// Checks a plan against a model, which gives its parts as separate orders.
import ../chart { Port }
import ../fixtures { stow }
import ../hull { Hold, Tank }
import ../loading_plan { Acceptance, NotCleared }
import ../survey { Route }
import /test/helpers/stowing { spread }

// What a drawn plan does with one of the day's offers. The first four kinds start aboard.
type Fate = kept | unloaded | restowed(Hold) | spread_out | accepted | accepted_in(Hold) | left

data Draft {
  fates: [Fate; 4],
  first_offer: Pick,
  ballast: (Tank, u8)?,
  fuel_tons: hull.Fuel?,
  calls: (Port, Port, Port)?,
  top_up: hull.Fuel?,
}

// Gives Ann the draft's standing order and the loads that it starts with, where they fit, and
// returns its plan.
fn set_up(edit state: State, now: Moment, draft: Draft) -> Plan {
  if draft.top_up is some(level) {
    change(edit state, now, (after, tx) => _ = after.command(tx, it => it.set_top_up(level)))
  }

  var plan = Plan {}, moves = Map<Text, Stowage>()
  for at, fate in draft.fates {
    offer = market.offers(:saltwick, now)[(draft.first_offer + 4 * at) % 15]
    if fate is :kept | :unloaded | :restowed(_) | :spread_out {
      change(edit state, now, (after, tx) => _ = after.accept(tx, offer.id, spread(offer.tons)))
    }

    match fate {
      :kept | :left => {}
      :unloaded => plan.unload.push(offer.id)
      :restowed(hold) => moves[offer.id] = stow([(hold, offer.tons)])
      :spread_out => moves[offer.id] = spread(offer.tons)
      :accepted => plan.accept.push(Acceptance { offer: offer.id, stowage: spread(offer.tons) })
      :accepted_in(hold) =>
        plan.accept.push(Acceptance { offer: offer.id, stowage: stow([(hold, offer.tons)]) })
    }
  }

  if not moves.is_empty() { plan.restow = moves }
  plan.ballast = draft.ballast.map(((tank, tons)) => Map.of_pairs([(tank, hull.Tons(tons))]))
  plan.fuel_tons = draft.fuel_tons
  if draft.calls is some((first, second, third)) { plan.calls = Route([first, second, third]) }
  plan
}

// The model of a plan. It never holds her back.
fn give_one_by_one(edit state: State, tx: Tx, plan: Plan) {
  for id in plan.unload { _ = state.put_ashore(tx, id) }
  if plan.restow is some(moves) { _ = state.command(tx, it => it.restow(moves)) }
  for wanted in plan.accept { _ = state.accept(tx, wanted.offer, wanted.stowage) }
  if plan.ballast is some(tanks) { _ = state.command(tx, it => it.set_ballast(tanks)) }
  if plan.fuel_tons is some(level) { _ = state.command(tx, it => it.fill_fuel_to(level)) }
  if plan.calls is some(route) { _ = state.command(tx, it => it.sail(route, tx.now)) }
}

fn check_against_orders(draft: Draft, now: Moment) {
  var state = with_anns(Ship("Plimsoll"))
  plan = set_up(edit state, now, draft)
  (before, tx) = (copy state, saved_state.fake_tx("ann", now))
  var model = copy state
  give_one_by_one(edit model, tx, plan) catch expected {
    expect state.carry_out(tx, plan) fails error.Error(refusal)
      and (refusal.status, refusal.client_code()) == (expected.status, expected.client_code())
    return
  }

  // The model's ship sails as far as she can.
  var sailed = anns_ship(model), ended = now, burned = 0
  while sailed.status is :at_sea(passage) {
    ended = passage.arrives_at
    burned += sailed.lading.fuel - sailed.lading_at(ended).fuel
    _ = sailed.arrive()
  }

  trial = plan.try_on(anns_ship(state), state.open_offers("ann", now), now)
  expect trial.ship.lading == anns_ship(model).lading
  expect trial.port_fuel_bill == anns_ship(model).fuel_bills
  estimate = loading_plan.estimate(trial.ship.lading.cargo, trial.legs else [])
  expect now + 1h * estimate.hours == ended and estimate.freight == sailed.freight_earned
  expect estimate.fuel_burned == burned
  if draft.top_up is none { expect burned == trial.ship.lading.fuel - sailed.lading.fuel }
  expect trial.port_fuel_bill + estimate.top_up_bill == sailed.fuel_bills
  expect estimate.undelivered == sailed.lading.cargo

  if sailed.status is :held(detention) {
    expect state.carry_out(tx, plan) fails NotCleared(held) and held.leg == detention.survey
    expect anns_ship(state) == anns_ship(before) and state.unloadings.size() == 0
    return
  }

  expect state.carry_out(tx, plan) == anns_ship(model) and anns_ship(state) == anns_ship(model)
  expect state.unloadings.all().to_list() == model.unloadings.all().to_list()
  var checked = saved_state.fake_tx("ann", now)
  saved_state.run_rules(before, state, edit checked)
  expect checked.broken_rule is none
}

test "a plan does what its orders would, one after another" (draft: Draft, day: u16) {
  check_against_orders(draft, Moment.epoch() + 24h * day)
}

// Few drawn plans get her through three legs.
test "a plan that sails does what its orders would" {
  draft = Draft {
    fates: [:unloaded, :spread_out, :accepted, :accepted],
    first_offer: each(0..15),
    ballast: (:fore_peak, 200),
    fuel_tons: 450,
    calls: (:cinder_quay, :old_meridian, each(:saltwick, :tern_shoals, :larkmouth)),
    top_up: each(none, 300, 450),
  }

  check_against_orders(draft, Moment.epoch())
}

test "one plan can handle the most loads that she can hold" {
  var state = with_anns(with_most_loads()), checked = anns_tx()
  before = copy state
  plan = Plan {
    unload: List.filled_by(120, number => "{32 + number}"),
    restow: Map.of_pairs(List.filled_by(32, number => ("{number}", spread(200)))),
    calls: Route([:cinder_quay]),
  }

  expect state.carry_out(anns_tx(), plan).status is :at_sea(_)
  saved_state.run_rules(before, state, edit checked)
  expect checked.broken_rule is none and state.unloadings.size() == 120
}
