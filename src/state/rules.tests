// These tests break each rule in `State.rules` on purpose. The routes never do, so nothing else
// would notice if a rule were weakened or removed.
import ../fixtures { load_for, stow }

// Returns the name of the rule that `player` would break by making this edit.
fn broken_rule(before: State, player: Str, make_edit: fn(edit State)) -> Text? {
  var after = copy before, tx = saved_state.fake_tx(player, Moment.epoch())
  make_edit(edit after)
  saved_state.run_rules(before, after, edit tx)
  tx.broken_rule.map(rule => "{rule.text()}")
}

test "a player can change only their own ship" {
  before = with_anns(Ship("Plimsoll"))
  rule = "a player can change only their own ship"
  expect broken_rule(before, "ann", state => state.ships.remove("ann")) is none
  expect broken_rule(before, "bo", state => state.ships.remove("ann")) == rule
  expect broken_rule(before, "ann", state => state.ships.put("bo", Ship("Gift"))) == rule
  expect broken_rule(before, "ann", state => state.keep_reply(anns_tx(), "key", "\{}")) is none
  expect broken_rule(before, "bo", state => state.keep_reply(anns_tx(), "key", "\{}")) == rule
}

fn ore() -> Offer { load_for(:cinder_quay, 500) }

fn laden() -> Ship {
  var ship = Ship("Plimsoll")
  ship.accept(ore(), stow([(:upper_1, 500)]))
  ship
}

fn record_of(offer: Offer) -> Unloading { Unloading { offer, port: :saltwick, at: Moment.epoch() } }

test "a load stays aboard until it's recorded as unloaded" {
  before = with_anns(laden())
  expect broken_rule(before, "ann", state => _ = state.put_ashore(anns_tx(), ore().id)) is none
  unrecorded = broken_rule(before, "ann", state => {
    _ = state.command(anns_tx(), ship => _ = ship.put_ashore(ore().id, Moment.epoch()))
  })

  expect unrecorded == "a load stays aboard until it's recorded as unloaded"
}

test "a load is accepted only once" {
  var before = with_anns(laden())
  if each(true, false) { _ = before.put_ashore(anns_tx(), ore().id) }
  again = broken_rule(before, "ann", state => {
    _ = state.command(anns_tx(), ship => ship.accept(ore(), stow([(:upper_2, 500)])))
  })

  expect again == "a load is accepted only once"
}

test "a record is of a load that was aboard, and is final" {
  var before = with_anns(laden())
  _ = before.put_ashore(anns_tx(), ore().id)
  rule = "a record is of a load that was aboard, and is final"
  key: LoadKey = ("ann", ore().id)
  expect broken_rule(before, "ann", state => state.unloadings.remove(key)) == rule
  expect broken_rule(
    before,
    "ann",
    state => _ = state.unloadings.update(key, it => it.port = :larkmouth),
  ) == rule

  other = load_for(:larkmouth, 200)
  expect broken_rule(
    before,
    "ann",
    state => state.unloadings.put(("ann", other.id), record_of(other)),
  ) == rule
  expect broken_rule(before, "bo", state => state.unloadings.remove(key))
    == "a player can change only their own ship"
}

test "a load is unloaded where the ship is" {
  // The books balance, but she's paid for a delivery to Cinder Quay while she lies at Saltwick.
  undelivered = broken_rule(with_anns(laden()), "ann", state => {
    var paid = laden()
    record = paid.put_ashore(ore().id, Moment.epoch())
    state.ships.put("ann", ship.with_earnings(paid, ore().freight))
    state.unloadings.put(("ann", ore().id), Unloading { ..record, port: :cinder_quay })
  })

  expect undelivered == "a load is unloaded where the ship is"
}

test "a player with no ship has no records" {
  rule = "a player with no ship has no records"
  forged =
    broken_rule(State {}, "ann", state => state.unloadings.put(("ann", ore().id), record_of(ore())))
  expect forged == rule

  var before = with_anns(laden())
  _ = before.put_ashore(anns_tx(), ore().id)
  expect broken_rule(before, "ann", state => state.ships.remove("ann")) == rule
}

test "the tons unloaded match the records" {
  uncounted = broken_rule(with_anns(laden()), "ann", state => {
    state.ships.put("ann", Ship("Plimsoll"))
    state.unloadings.put(("ann", ore().id), record_of(ore()))
  })

  expect uncounted == "the tons unloaded match the records"
}

fn at_sea() -> Ship {
  var ship = laden()
  ship.sail([:cinder_quay], Moment.epoch() - 49h + 1ms)
  ship
}

test "a ship at sea doesn't change until she's due" {
  expect broken_rule(with_anns(at_sea()), "ann", state => state.arrive(anns_tx()))
    == "a ship at sea doesn't change until she's due"

  var due = laden()
  due.sail([:cinder_quay], Moment.epoch() - 49h)
  expect broken_rule(with_anns(due), "ann", state => state.arrive(anns_tx())) is none
}

test "a ship goes to sea only with a clear survey" {
  before = with_anns(laden())
  expect broken_rule(before, "ann", state => state.ships.put("ann", at_sea())) is none

  forged = ship.with_fuel(at_sea(), 97)
  expect broken_rule(before, "ann", state => state.ships.put("ann", forged))
    == "a ship goes to sea only with a clear survey"
}

test "the freight earned matches the records" {
  overpaid = ship.with_earnings(laden(), 1)
  expect broken_rule(with_anns(laden()), "ann", state => state.ships.put("ann", overpaid))
    == "the freight earned matches the records"
}

test "a ship goes only once her player's account has gone" {
  var tx = anns_tx(), before = State {}
  id = members.add_account(edit tx, "ann", members.no_password(), database).id
  saved_state.act_as(edit tx, id)
  before.ships.put(id, each(Ship("Plimsoll"), laden(), at_sea()))

  saved_state.run_rules(before, State {}, edit tx)
  expect tx.broken_rule.map(rule => "{rule.text()}")
    == "a ship goes only once her player's account has gone"

  // This change's store has no members.
  expect broken_rule(before, id, state => state.ships.remove(id)) is none
}

test "a player who leaves takes only their own rows" {
  var before = State {}, tx = anns_tx()
  for player in ["ann", "anne"] {
    before.ships.put(player, laden())
    players_tx = saved_state.fake_tx(player, Moment.epoch())
    _ = before.put_ashore(players_tx, ore().id)
    for number in 0..50 { before.keep_reply(players_tx, "{number}", "\{}") }
  }

  expect broken_rule(before, "ann", state => _ = state.remove_member(edit tx, "ann")) is none
  while before.remove_member(edit tx, "ann") {}
  expect before.ships.all().keys() == ["anne"]
  expect before.unloadings.all().keys() == [("anne", ore().id)]
  expect before.replies.size() == 50 and before.replies.count_under("anne") == 50
}
