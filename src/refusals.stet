// How refusals are sent, and those whose message has text in it, such as a load's ID or a survey's
// reason. An error's own message is logged, so it can't hold any.
import error
import json
import server/http { Request, Response }
import ./capacity

// ## Giving a refusal text

// Only `reply_for_plans` sends this message.
pub fn with_message(take refusal: error.Error, take message: Text) -> error.Error {
  error.with_sentence(refusal, `{message}`, [("message", message)])
}

pub fn for_loads(ids: [Text], take refusal: error.Error) -> error.Error {
  message = "{ids.join(", ")}: {refusal.public_message()}"
  with_message(refusal, message)
}

// ## Sending a refusal

// Sends a trial's or a plan's refusal that was given text, and passes any other on to
// `reply_for_any_route`.
pub fn reply_for_plans(_: Request, refusal: error.Error) -> Response {
  some((_, [("message", message)])) = refusal.sentence() else fail refusal
  reply_saying(message, refusal)
}

// Sends a refusal in the library's words, which have nothing to say about running out of retry
// keys.
pub fn reply_for_any_route(request: Request, refusal: error.Error) -> Response {
  if http.refusal_of(refusal) is not some(:too_many_keys) {
    return http.coded_errors(request, refusal)
  }

  keys = capacity.max_keys_per_player.with_commas()
  message = "You've used your {keys} retry keys for the day. An order without a key still works."
  reply_saying(message, refusal)
}

// It has the same format as `http.coded_errors`.
fn reply_saying(message: Str, refusal: error.Error) -> Response {
  body = json.object().text("error", refusal.client_code()).text("message", message)
  http.json(refusal.status, body.finish())
}
