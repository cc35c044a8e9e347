// Trying a loading plan on a player's ship, and carrying it out.
part of state

pub fn State.trial_for(self, caller: SignedIn<Text>, plan: Plan, now: Moment) -> Trial {
  plan.try_on(@ship_of(caller), @open_offers(caller.id, now), now)
}

pub fn State.carry_out(edit self, tx: Tx, plan: Plan) -> Ship {
  offers = @open_offers(tx.user_id, tx.now)
  @change_ship(tx, ship => plan.carry_out(ship, offers, tx.now))
}
