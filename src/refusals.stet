// The reply to every request that fails, whether a handler refused it or the library did.
import error
import json { Json }
import server/http

data Refusal is Json { error: Text, code: Text, field: Text? }

// An error with no code of its own gets the library's, such as "not_found".
pub fn reply(request: http.Request, e: error.Error) -> http.Response {
  field = error.field_of(e)
  refusal = Refusal {
    error: e.public_message(),
    code: http.error_code(request, e),
    field: if e.status < 500 and not field.is_empty() { field } else { none },
  }

  http.json(e.status, json.encode(refusal))
}
