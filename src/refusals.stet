// The body of every refusal, including the library's own.
import error
import json { Json }
import server/http

// `field` is the first input that didn't fit, as in "lines[0].price".
data Refusal is Json { error: Text, code: Text, field: Text? }

pub fn respond(_: http.Request, failure: error.Error) -> http.Response {
  claim result.status == failure.status

  (code, field) = (failure.client_code(), error.field_of(failure))
  refusal = Refusal {
    error: failure.public_message(),
    code: if code.is_empty() { usual_code(failure.status) } else { code },
    field: if field.is_empty() or failure.status >= 500 { none } else { field },
  }

  http.json(failure.status, json.encode(refusal))
}

// For a refusal that wasn't given a code of its own.
table usual_code(status: u16) -> Str {
  401       => "not_signed_in"
  403       => "forbidden"
  404       => "not_found"
  405       => "wrong_method"
  409       => "conflict"
  413       => "too_large"
  429       => "too_many_requests"
  503       => "unavailable"
  500..=599 => "server_error"
  else      => "bad_request"
}
