// Helpers for the tests in src/state/, which play as Ann with no server.
import ./fixtures { load_for, stow }
import ./hull { Hold }

fn with_anns(ship: Ship) -> State {
  var state = State {}
  state.ships.put("ann", ship)
  state
}

fn anns_tx() -> Tx { saved_state.fake_tx("ann", Moment.epoch()) }

// One of the day's offers.
type Pick = Int where 0 <= it < 15

// Makes a change as the store would. One that's refused saves nothing, and none may break a rule.
fn change(edit state: State, now: Moment, make_edit: fn(edit State, Tx) fails error.Error) {
  var after = copy state, tx = saved_state.fake_tx("ann", now)
  make_edit(edit after, tx) catch e {
    expect 400 <= e.status < 500
    return
  }

  saved_state.run_rules(state, after, edit tx)
  expect tx.broken_rule is none
  state = after
}

fn anns_ship(state: State) -> Ship { state.ships.get("ann") else panic("Ann has a ship") }

fn with_most_loads() -> Ship {
  var full = Ship("Plimsoll")
  lower_holds = Hold.all.filter(hold => hold.across_m != 0)
  for number in 0..152 {
    hold = if number < 80 { lower_holds[number % 8] } else { Hold.all[3 * (number % 4)] }
    full.accept(Offer { ..load_for(:cinder_quay, 200), id: "{number}" }, stow([(hold, 200)]))
  }

  full
}
