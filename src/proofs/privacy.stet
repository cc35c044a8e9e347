// Proves that another player's ship, records and kept replies make no difference to the ship, the
// offers, the trial and the kept reply that a player is shown. Nothing calls this code.
part of state

// Gives another player any ship or none, any record of one load or none, and any kept reply or
// none. `fails nothing` makes sure that refusals are caught and compared too.
pub fn others_are_hidden(
  edit state: State,
  caller: SignedIn<Text>,
  now: Moment,
  plan: Plan,
  other: Text,
  others_ship: Ship?,
  id: Text,
  others_record: Unloading?,
  key: Str,
  others_key: [u8; 32],
  others_reply: Text?,
) -> ProofOnly<Bool> fails nothing {
  claim result

  if other == caller.id { return proof_only(true) }
  ship_before = outcome(() => state.ship_of(caller))
  offers_before = outcome(() => state.offers_for(caller, now))
  trial_before = outcome(() => state.trial_for(caller, plan, now))
  reply_before = state.reply_for(caller, key)

  match others_ship {
    some(ship) => state.ships.put(other, ship)
    none => state.ships.remove(other)
  }

  match others_record {
    some(record) => state.unloadings.put((other, id), record)
    none => state.unloadings.remove((other, id))
  }

  match others_reply {
    some(body) => state.replies.put((other, others_key), KeptReply { body, expires_at: now })
    none => state.replies.remove((other, others_key))
  }

  ship_after = outcome(() => state.ship_of(caller))
  offers_after = outcome(() => state.offers_for(caller, now))
  trial_after = outcome(() => state.trial_for(caller, plan, now))
  reply_after = state.reply_for(caller, key)
  proof_only(
    identical(ship_before, ship_after)
      and identical(offers_before, offers_after)
      and identical(trial_before, trial_after)
      and reply_before == reply_after
  )
}
