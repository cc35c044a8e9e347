// Signing up, logging in and leaving.
import error
import server/account
import server/http { Anyone, NoLimit, Request, Response, SignedIn }
import server/members
import server/verbs { Verbs }
import ./capacity
import ./state { database }

pub fn add_routes(edit router: http.Router<Text>) {
  router.write("POST /logout", log_out)

  // These hash a password, so they get a longer time limit.
  router.with(members.slow, group => {
    group.write("POST /join", join)
    group.write("POST /login", log_in)
    group.write("DELETE /me", leave)
  })
}

// server/members limits the rate of joins and logins itself.
fn join(_: Anyone<NoLimit>, request: Request) -> Response {
  deadline = Clock.monotonic() + capacity.longest_join_wait
  loop {
    return members.sign_up_by_name(request, database) catch refusal {
      // A full disk has the same code as `max_members`, and another cause.
      if refusal.code == "full" and refusal.cause is :app { fail game_full() }

      // The library hashes the password before it counts or saves. Unlike a login, a join has no
      // memory set aside for that, and a flood of retry keys can take it all for a moment.
      couldnt_hash = refusal.status == 503 and refusal.source is :app
      if not couldnt_hash { fail refusal }
      if is_full() { fail game_full() }
      if not capacity.wait_for_memory(deadline) { fail refusal }
      continue
    }
  }
}

fn is_full() -> Bool {
  places = capacity.max_accounts()
  database.members().list(limit: places).items.size == places
}

fn game_full() -> error.Error {
  error.with_client_message(
    error.new(507, "the game is full, so raise STET_MEMORY to admit more", code: "game_full"),
    "The game is full, so it can't take new players now.",
  )
}

fn log_in(_: Anyone<NoLimit>, request: Request) -> Response {
  members.log_in_by_name(request, database)
}

fn log_out(caller: SignedIn<Text>, request: Request) -> Response {
  members.log_out(request, caller, database)
}

// Ten minutes after logging in, a member has to send their password to do this.
fn leave(caller: SignedIn<Text>, request: Request) -> Response {
  password = account.password_if_sent(request)
  members.delete_account(request, caller, password, database, password_grace: 600s)
}
