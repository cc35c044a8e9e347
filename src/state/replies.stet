// Carries out an order once for each retry key, keeps its reply for a retry, and removes that when
// it expires.
//
// The library keeps the keys, and tells a retry from a new order. It isn't left to keep the
// replies, since it drops any of over 2,000 bytes while memory is half full, as it is under a
// flood.
part of state

// A player, and the hash of a retry key, which may be too long for a table's key.
type ReplyKey = (Text, [u8; 32])

data KeptReply { body: Text, expires_at: Moment }
data ReplyIndexes { expires: store.Due }

ReplyIndexes is store.Indexes<ReplyKey, KeptReply> {
  fn add_keys(edit self, _key: ReplyKey, reply: KeptReply) { @expires.add(reply.expires_at) }
}

// Saves the order, and replies with the ship that it returns.
pub fn save_order(
  request: Request,
  caller: SignedIn<Text>,
  status: u16,
  order: saved_state.Edit<State, Ship>,
) -> Response {
  if retry_key(request) is not none { capacity.pace_retry_keys() }
  database.write(request, caller, (state, tx) => {
    body = json.encode(views.of_ship(order(edit state, edit tx), tx.now))
    if retry_key(request) is some(key) {
      state.keep_reply(tx, key, body)
      tx.mark_response_secret()  // so the library keeps none, and fails a retry as already_done
    }

    http.json(status, body)
  }) catch error.Error(refusal) {
    if refusal.code != "already_done" { fail refusal }
    key = retry_key(request) else fail refusal
    body = database.read(request, state => state.reply_for(caller, key)) else fail refusal
    http.bytes(status, "application/json", body.into_bytes()).as_repeat()
  }
}

fn retry_key(request: Request) -> Str? { request.header("idempotency-key") }

// A reply outlasts its key, so that it's still there for a retry at the last moment.
fn State.keep_reply(edit self, tx: Tx, key: Str, take body: Text) {
  reply = KeptReply { body, expires_at: tx.now + capacity.key_lifetime + 10m }
  @replies.put((tx.user_id, sha256.sha256(key)), reply)
}

fn State.reply_for(self, caller: SignedIn<Text>, key: Str) -> Text? {
  @replies.get((caller.id, sha256.sha256(key)))?.body
}

// Removes each kept reply when it expires, for as long as the server runs.
pub fn add_expiry(edit router: http.Router<Text>) {
  database.background(edit router, operator => {
    jobs.when_due(
      database,
      state => state.replies.times(it => it.expires),
      (state, tx, key) => {
        tx.act_for(operator, key.0)
        state.expire_reply(tx, key)
      },
    )
  })
}

fn State.expire_reply(edit self, tx: Tx, key: ReplyKey) {
  // The rules keep this true, but their proof starts from any rows at all.
  if not @ships.has(tx.user_id) and @unloadings.count_under(tx.user_id) > 0 {
    panic("a player with no ship has no records")
  }

  @replies.remove(key)
}
