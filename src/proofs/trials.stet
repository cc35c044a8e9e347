// Proves that a plan is carried out as its trial showed, or else not at all.
// src/proofs/voyages.stet goes on to the voyage. Nothing calls this code.
part of state

pub fn plan_follows_trial(
  edit state: State,
  caller: SignedIn<Text>,
  tx: Tx,
  plan: Plan,
) -> ProofOnly<Bool> fails nothing {
  claim result

  if tx.user_id != caller.id { return proof_only(true) }
  tried = outcome(() => state.trial_for(caller, plan, tx.now))
  ship = state.carry_out(tx, plan) catch refusal {
    return proof_only(
      identical(state, old state) and match refusal {
        error.Error(fault) => tried is :refused(foreseen) and identical(fault, foreseen)
        loading_plan.NotCleared(held) => tried is :replied(trial)
          and trial.legs is some(legs)
          and legs.last() == held.leg
          and legs.size == held.number
          and not held.leg.is_clear()
      }
    )
  }

  :replied(trial) = tried else return proof_only(false)

  // With calls, she's the trial's ship once she's ordered to sail, and every leg is clear.
  var expected = copy trial.ship
  prove identical(ship.lading, expected.lading) and ship.port == expected.port
  if plan.calls is some(route) {
    prove trial.legs is some(shown) and shown.find_where(leg => not leg.is_clear()) is none
    prove trial.legs is some(shown) and shown.all(leg => leg.is_clear())
    legs = expected.preview(route) catch _ { return proof_only(false) }
    if trial.legs != legs or not legs.all(leg => leg.is_clear()) { return proof_only(false) }
    if legs.size != route.size { return proof_only(false) }
    expected.sail(route, tx.now) catch _ { return proof_only(false) }
    if expected.status is not :at_sea(_) { return proof_only(false) }
  }

  proof_only(
    identical(ship, expected)
      and state.ships.row(caller.id) is some(saved)
      and identical(saved, expected)
      and has_recorded(state, old state, caller.id, trial.records)
  )
}

// A load that a plan adds comes aboard on the terms of an offer at her port today.
pub fn new_loads_were_on_offer(
  state: State,
  caller: SignedIn<Text>,
  plan: Plan,
  now: Moment,
) -> Bool fails nothing {
  claim result

  ship = state.ship_of(caller) catch _ { return true }
  trial = state.trial_for(caller, plan, now) catch _ { return true }
  offers = market.offers(ship.port, now)
  trial.ship.lading.cargo.all(load => {
    offers.has(load.offer) or ship.lading.cargo.any(kept => kept.offer == load.offer)
  })
}
