// The rules that every change to the tables follows. The store checks them on each change, and
// every route and job is proved to keep them.
part of state

pub State is saved_state.Stored {
  keeps_members = true

  fn rules(before: State, after: State, edit tx: Tx) {
    // A new table won't compile until it's listed here.
    State { ships, unloadings, replies } = after

    only_own_rows = ships.all_changes(before.ships, (player, _, _) => player == tx.user_id)
      and unloadings.all_changes(before.unloadings, ((player, _), _, _) => player == tx.user_id)
      and replies.all_changes(before.replies, ((player, _), _, _) => player == tx.user_id)
    kept_only_own_rows = tx.keeps_rule("a player can change only their own ship", only_own_rows)
    proved require kept_only_own_rows

    has_ship_or_nothing = ships.has(tx.user_id) or unloadings.count_under(tx.user_id) == 0
    kept_has_ship_or_nothing =
      tx.keeps_rule("a player with no ship has no records", has_ship_or_nothing)
    proved require kept_has_ship_or_nothing

    ship_stays = ships.has(tx.user_id) or not before.ships.has(tx.user_id) or has_left(tx)
    kept_ship = tx.keeps_rule("a ship goes only once her player's account has gone", ship_stays)
    proved require kept_ship

    guard_cargo(before, after, edit tx)
    guard_voyage(before, after, edit tx)
  }
}

fn has_left(tx: Tx) -> Bool { tx.members.get(tx.user_id) is none }

// The rest hold for as long as the player has a ship, which is until they leave the game.

fn guard_cargo(before: State, after: State, edit tx: Tx) {
  ship = after.ships.get(tx.user_id) else return
  was_aboard = before.ships.get(tx.user_id)?.lading.cargo.map(load => copy load.offer) else []
  is_aboard = ship.lading.cargo.map(load => copy load.offer)

  // Only the tests that break a rule on purpose skip its proof.
  spec starts_valid = not tx.skips_proof and before.is_valid_for(tx.user_id)

  none_lost =
    was_aboard.all(offer => is_aboard.has(offer) or after.unloadings.has((tx.user_id, offer.id)))
  kept_none_lost = tx.keeps_rule("a load stays aboard until it's recorded as unloaded", none_lost)
  proved require kept_none_lost

  none_doubled = has_each_once(ship.lading.cargo)
    and is_aboard.all(offer => not after.unloadings.has((tx.user_id, offer.id)))

  tx.guard_rule("a load is accepted only once", none_doubled)
  proved require if starts_valid { none_doubled }

  records_are_true = after.unloadings.all_changes(before.unloadings, ((_, id), earlier, record) => {
    earlier is none and record is some(new) and new.offer.id == id and was_aboard.has(new.offer)
  })

  kept_records_are_true =
    tx.keeps_rule("a record is of a load that was aboard, and is final", records_are_true)
  proved require kept_records_are_true

  // A record's port decides whether its freight is paid.
  recorded_here = after.unloadings.all_new_values(
    before.unloadings,
    record => record.port,
    port => port == ship.port,
  )
  kept_recorded_here = tx.keeps_rule("a load is unloaded where the ship is", recorded_here)
  proved require kept_recorded_here

  newly_recorded = after.unloadings.total_change(before.unloadings, record => record.tons())
  newly_unloaded = ship.tons_unloaded - (before.ships.get(tx.user_id)?.tons_unloaded else 0)
  kept_tons = tx.keeps_rule("the tons unloaded match the records", newly_recorded == newly_unloaded)
  proved require kept_tons

  newly_owed = after.unloadings.total_change(before.unloadings, record => record.freight_paid())
  newly_earned = ship.freight_earned - (before.ships.get(tx.user_id)?.freight_earned else 0)
  tx.guard_rule("the freight earned matches the records", newly_owed == newly_earned)
  proved require if starts_valid { newly_owed == newly_earned }

  proved require if starts_valid { after.is_valid_for(tx.user_id) }
}

// No load is aboard twice, or has a record while it's aboard, or is for the port that she's at or
// last left. Two of the rules are proved from this, which every change is proved to keep.
spec fn State.is_valid_for(self, player: Text) -> Bool {
  ship = @ships.row(player) else return true
  has_each_once(ship.lading.cargo) and every load in ship.lading.cargo {
    @unloadings.row((player, load.offer.id)) is none and load.offer.destination != ship.port
  }
}

pub proof fn new_state_is_valid(player: Text) { claim State {}.is_valid_for(player) }

fn guard_voyage(before: State, after: State, edit tx: Tx) {
  ship = after.ships.get(tx.user_id) else return
  earlier = before.ships.get(tx.user_id)
  if earlier == ship { return }

  is_due = if earlier?.status is some(:at_sea(passage)) {
    passage.arrives_at <= tx.now
  } else {
    true
  }

  // A proof doesn't know that the job of arrivals waits until she's due, so this one is only
  // checked.
  tx.guard_rule("a ship at sea doesn't change until she's due", is_due)

  if ship.status is :at_sea(passage) {
    leg = survey.of_leg(ship.lading, ship.port, passage.to)
    kept_survey = tx.keeps_rule("a ship goes to sea only with a clear survey", leg.is_clear())
    proved require kept_survey
  }
}
