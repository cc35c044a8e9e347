// Refusals whose message has text in it, such as a load's ID or a survey's reason. An error's own
// message is logged, so it can't hold any.
import error
import json
import server/http { Request, Response }

pub fn with_message(take refusal: error.Error, take message: Text) -> error.Error {
  error.with_sentence(refusal, `{message}`, [("message", message)])
}

pub fn for_loads(ids: [Text], take refusal: error.Error) -> error.Error {
  message = "{ids.join(", ")}: {refusal.public_message()}"
  with_message(refusal, message)
}

// Any other refusal is left to the server's usual format, which this one matches.
pub fn reply(_: Request, refusal: error.Error) -> Response {
  some((_, [("message", message)])) = refusal.sentence() else fail refusal
  body = json.object().text("error", refusal.client_code()).text("message", message)
  http.json(refusal.status, body.finish())
}

// The server's usual format. The library has no words of its own for running out of retry keys.
pub fn usual_reply(request: Request, refusal: error.Error) -> Response {
  if http.refusal_of(refusal) is not some(:too_many_keys) {
    return http.coded_errors(request, refusal)
  }

  explained = error.new(
    429,
    "You've used your 1,000 retry keys for the day. An order without a key still works.",
    code: "too_many",
  )

  http.coded_errors(request, error.with_retry_after(explained, refusal.wait()))
}
