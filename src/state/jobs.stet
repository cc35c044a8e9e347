// The background jobs that bring ships in, and clean up after players who have left.
part of state

// Brings each ship into port when she's due, for as long as the server runs.
pub fn add_arrivals(edit router: http.Router<Text>) {
  database.background(edit router, operator => {
    jobs.when_due(
      database,
      state => state.ships.times(it => it.arrives),
      (state, tx, player) => {
        tx.act_for(operator, player)
        state.arrive(tx)
      },
    )
  })
}

fn State.arrive(edit self, tx: Tx) {
  _ = @change_ship(tx, ship => {
    records = ship.arrive()
    (ship, records)
  })
}

// Deletes the rows of each player who has left. The library makes those changes as that player.
pub fn add_removals(edit router: http.Router<Text>) {
  database.background(edit router, operator => {
    members.clean_up_removed(operator, database, (state, tx, id) => {
      // A proof doesn't know whom the library calls this for.
      if not has_left(tx) { panic("only a player who has left is cleaned up after") }
      state.remove_member(edit tx, id)
    })
  })
}

// Returns whether there may be more to delete. A day's replies can be too large to hold at once.
fn State.remove_member(edit self, edit tx: Tx, _member_id: Str) -> Bool {
  // A new table won't compile until it's listed here.
  State { ships: _, unloadings: _, replies: _ } = self
  @ships.remove(tx.user_id)
  _ = @unloadings.remove_range(:under(tx.user_id))
  not @replies.remove_range(:under(tx.user_id), limit: 20).is_empty()
}
