// Trying a loading plan on a player's ship, and carrying it out.
part of state

pub fn State.trial_for(self, caller: SignedIn<Text>, plan: Plan, now: Moment) -> Trial {
  plan.try_on(@ship_of(caller), @open_offers(caller.id, now), now)
}

pub fn State.carry_out(edit self, tx: Tx, plan: Plan) -> Ship {
  before = @ships.get(tx.user_id) else fail no_ship()
  (ship, records) = plan.carry_out(before, @open_offers(tx.user_id, tx.now), tx.now)
  @record(tx.user_id, records)
  @ships.put(tx.user_id, ship)
  ship
}
