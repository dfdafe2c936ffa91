// The reply to every request that fails, whether a handler refused it or the library did, and the
// refusals that several routes give.
import error
import json { Json }
import server/http

data Refusal is Json { error: Text, code: Text, field: Text? }

// An error with no code of its own gets the library's, such as "not_found".
pub fn reply(request: http.Request, e: error.Error) -> http.Response {
  field = error.field_of(e)
  refusal = Refusal {
    error: e.public_message(),
    code: http.error_code(request, e),
    field: if e.status < 500 and not field.is_empty() { field } else { none },
  }

  http.json(e.status, json.encode(refusal))
}

pub fn would_strand() -> error.Error {
  error.conflict(
    "That would leave a household that has already sold without a home for longer than it agreed to.",
    code: "would_strand",
  )
}

pub fn dates_agreed() -> error.Error {
  error.conflict(
    "The closing dates have been agreed, so staff would have to call that off first.",
    code: "dates_agreed",
  )
}
