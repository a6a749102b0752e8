// Lets a route review first, and then write.
//
// The review comes before the write, so that other writers don't wait for it. Its answer is only
// given inside the write, even if it's a refusal, so that a retry under an idempotency key gets its
// first answer.
import error
import server/http { Response }

// A review fails with this to refuse a request with a body of its own.
pub data Refused { response: Response }

pub type Verdict<T: Owned> = accepted(Frozen<T>) | refused(Response) | failed(error.Error)

// Call this in a read. It keeps whatever the review returns, or fails with.
pub fn reach<T: Copy + Owned>(review: fn() -> T fails Refused | error.Error) -> Verdict<T> {
  found = review() catch e {
    return match e {
      Refused(it) => :refused(it.response)
      error.Error(it) => :failed(it)
    }
  }

  :accepted(Frozen.of(found))
}

// Call this in the write. `accept` is only run if the review returned, and gets what it found.
pub fn Verdict.answer<T: Owned, E>(self, accept: fn(T) -> Response fails E) -> Response {
  match self {
    :accepted(found) => accept(found)
    :refused(response) => response
    :failed(e) => fail e
  }
}
