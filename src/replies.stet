// Carries out an order once for each idempotency key, and gives a retry the first reply.
//
// The library keeps the keys, and tells a retry from a new order. It isn't left to keep the
// replies, since it drops any of over 2,000 bytes while memory is half full, as it is under a
// flood.
import error
import json
import server/http { Request, Response, SignedIn }
import server/saved_state
import ./capacity
import ./ship { Ship }
import ./state { database, State }
import ./views

// Saves the order, and replies with the ship that it returns.
pub fn write(
  request: Request,
  caller: SignedIn<Text>,
  status: u16,
  order: saved_state.Edit<State, Ship>,
) -> Response {
  if retry_key(request) is not none { capacity.pace_retry_keys() }
  database.write(request, caller, (state, tx) => {
    body = json.encode(views.of_ship(order(edit state, edit tx), tx.now))
    if retry_key(request) is some(key) {
      state.keep_reply(tx, key, body)
      tx.mark_response_secret()  // so the library keeps none, and fails a retry as already_done
    }

    http.json(status, body)
  }) catch error.Error(refusal) {
    if refusal.code != "already_done" { fail refusal }
    key = retry_key(request) else fail refusal
    body = database.read(request, state => state.reply_for(caller, key)) else fail refusal
    http.bytes(status, "application/json", body.into_bytes()).as_repeat()
  }
}

fn retry_key(request: Request) -> Str? { request.header("idempotency-key") }
