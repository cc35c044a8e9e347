// Signing up, logging in and leaving.
import error
import server/account
import server/http { Anyone, NoLimit, Request, Response, SignedIn }
import server/members
import server/verbs { Verbs }
import ./capacity
import ./state { database }

pub fn add_routes(edit router: http.Router<Text>) {
  router.write("POST /logout", log_out)

  // These hash a password, so they get a longer time limit.
  router.with(members.slow, group => {
    group.write("POST /join", join)
    group.write("POST /login", log_in)
    group.write("DELETE /me", leave)
  })
}

// Tries to sign the caller up, and tries again while memory is short. server/members limits the
// rate of joins and logins itself.
fn join(_: Anyone<NoLimit>, request: Request) -> Response {
  deadline = Clock.monotonic() + capacity.longest_join_wait
  loop {
    return try_to_join(request) catch refusal {
      if couldnt_hash(refusal) and capacity.wait_for_memory(deadline) { continue }
      fail refusal
    }
  }
}

// A full game is found in two ways. The library counts the accounts as it saves the new one, so
// that joins can't race past the limit. But it hashes the password first, and a join that couldn't
// hash never gets that far. They're then counted here, or it would wait for a place that isn't
// there.
fn try_to_join(request: Request) -> Response {
  members.sign_up_by_name(request, database) catch refusal {
    is_full = is_over_max_members(refusal) or (couldnt_hash(refusal) and has_no_place_left())
    fail if is_full { game_full() } else { refusal }
  }
}

// A full disk has the same code, and another cause.
fn is_over_max_members(refusal: error.Error) -> Bool {
  refusal.code == "full" and refusal.cause is :app
}

// Unlike a login, a join has no memory set aside for its hash, and a flood of retry keys can take
// it all for a moment.
fn couldnt_hash(refusal: error.Error) -> Bool { refusal.status == 503 and refusal.source is :app }

fn has_no_place_left() -> Bool {
  places = capacity.max_accounts()
  database.members().list(limit: places).items.size == places
}

fn game_full() -> error.Error {
  error.with_client_message(
    error.new(507, "the game is full, so raise STET_MEMORY to admit more", code: "game_full"),
    "The game is full, so it can't take new players now.",
  )
}

fn log_in(_: Anyone<NoLimit>, request: Request) -> Response {
  members.log_in_by_name(request, database)
}

fn log_out(caller: SignedIn<Text>, request: Request) -> Response {
  members.log_out(request, caller, database)
}

// Ten minutes after logging in, a member has to send their password to do this.
fn leave(caller: SignedIn<Text>, request: Request) -> Response {
  password = account.password_if_sent(request)
  members.delete_account(request, caller, password, database, password_grace: 600s)
}
