// Turns a reply or a refusal into one value, so that a proof can compare two calls however they
// end.
import error

pub type Outcome<T> = replied(T) | refused(error.Error)

pub fn outcome<T>(read_state: fn() -> T fails error.Error) -> Outcome<T> {
  :replied(read_state() catch refusal { return :refused(refusal) })
}
