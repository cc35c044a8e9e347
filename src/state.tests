// These tests break each rule in `State.rules` on purpose. The routes never do, so nothing else
// would notice if a rule were weakened or removed.

// Returns the name of the rule that `player` would break by making this edit.
fn broken_rule(before: State, player: Str, make_edit: fn(edit State)) -> Text? {
  var after = copy before, tx = saved_state.fake_tx(player, Moment.epoch())
  make_edit(edit after)
  saved_state.run_rules(before, after, edit tx)
  tx.broken_rule.map(rule => "{rule.text()}")
}

fn with_anns(ship: Ship) -> State {
  var state = State {}
  state.ships.put("ann", ship)
  state
}

test "a player can change only their own ship" {
  before = with_anns(Ship("Plimsoll"))
  rule = "a player can change only their own ship"
  expect broken_rule(before, "ann", state => state.ships.remove("ann")) is none
  expect broken_rule(before, "bo", state => state.ships.remove("ann")) == rule
  expect broken_rule(before, "ann", state => state.ships.put("bo", Ship("Gift"))) == rule
}

test "a player who leaves takes only their own rows" {
  var state = with_anns(Ship("Plimsoll")), tx = saved_state.fake_tx("ann", Moment.epoch())
  state.ships.put("bo", Ship("Samuel"))
  state.remove_member(edit tx, "ann")
  expect state.ships.all().keys() == ["bo"]
}
