// Words the refusals that routes share. It turns a failure into a reply, adding the limit's number
// where the library's refusal has none.
import error
import server/http { Request, Response }

// The largest bodies, in bytes.
pub const max_body = 64 << 10
pub const max_beat_body = 256 << 10
pub const max_table_body = 1 << 20
pub const max_release_body = 4 << 20

table max_body_of(method: Str, route: Str) -> Int {
  "POST" or "PUT" | "/beats" or "/beats/:id"           => max_beat_body
  _               | "/tables/:table_id"                => max_table_body
  _               | "/tables/:table_id/releases/:year" => max_release_body
  _               | _                                  => max_body
}

// A 400 that names the field at fault.
pub fn invalid(field: Str, reason: error.Sentence) -> error.Error {
  error.with_field(error.bad_request(reason), field)
}

pub fn respond(request: Request, failure: error.Error) -> Response {
  http.coded_errors(request, with_limit(request, failure) else failure)
}

fn with_limit(request: Request, failure: error.Error) -> error.Error? {
  match (http.refusal_of(failure), error.field_of(failure)) {
    (some(:too_large), _) => {
      most = max_body_of(request.method, request.route())
      error.new(413, "the request is too large. Its body can be at most {most} bytes")
    }
    (some(:bad_param), "table_id") => error.with_field(
      error.not_found("must be 1 to 64 lower-case letters, digits, hyphens or underscores"),
      "table_id",
    )
    (some(:bad_param), "year") => error.with_field(error.not_found("must be 1000 to 9999"), "year")
    _ if failure.client_code() == "bad_name" => error.bad_request(
      "a name must be 1 to 64 bytes, with no slashes or invisible characters",
      code: "bad_name",
    )
    else => none
  }
}
