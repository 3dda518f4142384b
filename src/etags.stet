// Keeps an editor from replacing contents that they haven't read.
import codec
import error
import json { Json }
import sha256
import server/http { Request, Response }

// The tag is a hash of what's shown, so it changes with that and with nothing else.
fn version_of<T: Json>(shown: T) -> http.Version {
  http.Version { tag: codec.hex(sha256.sha256(json.encode(shown))) }
}

pub fn tagged_reply<T: Json>(shown: T) -> Response {
  http.json_of(200, shown).header("etag", version_of(shown).etag())
}

// `shown` is what a GET would give now. Call this inside the write, so that no other write comes
// between the two, and a retry still gets its first reply.
pub fn check_if_match<T: Json>(request: Request, shown: T) {
  // Without this header, no other condition is heeded either.
  if request.header_bytes("if-match") is none { return }
  if request.check_preconditions(version_of(shown)) is not :full {
    fail error.new(412, "If-Match doesn't name the current tag", code: "stale_tag")
  }
}
