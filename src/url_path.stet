// Turns a request's target, such as /users/ann%20lee?page=2, into the segments that routes match.

pub table Malformed | message: Str {
  no_slash          | "a path has to start with /"
  bad_escape        | "a % has to start an escape such as %20, and escapes have to spell UTF-8"
  dot_segment       | "a segment can't be . or .."
}

const path_end = ascii_set("?#")

// The path is split before it's decoded, so %2F stays inside its segment.
pub fn segments(target: Str) -> List<Text> {
  (path, _) = target.cut_in(path_end)
  rest = path.strip_prefix("/") else fail Malformed.no_slash
  if rest.is_empty() { return [] }
  rest.split('/').map(segment => decode_segment(segment))
}

// A proxy may resolve . and .. where this wouldn't, and so disagree about the route. They're
// refused even behind an escaped slash, since a proxy may decode the slash first.
pub fn decode_segment(written: Str) -> Text {
  segment = written.percent_decode() else fail Malformed.bad_escape
  if segment.split('/').any(piece => piece is "." | "..") { fail Malformed.dot_segment }
  segment
}

test "a target is split, and then decoded" {
  expect segments("/") == []
  expect segments("/?a=/b") == []
  expect segments("/users/ann%20lee+1?page=%zz") == ["users", "ann lee+1"]
  expect segments("/a%2Fb/caf%C3%A9#top") == ["a/b", "café"]
  expect segments("/%252e") == ["%2e"]
}

test "empty segments are kept" {
  expect segments("/a/") == ["a", ""]
  expect segments("//a") == ["", "a"]
}

test "a malformed target is refused" {
  expect segments(each("", "a", "*", "?/a")) fails :no_slash
  expect segments(each("/%", "/a%2", "/%zz", "/%ff")) fails :bad_escape
  expect segments(each("/.", "/a/../b", "/%2e%2E")) fails :dot_segment
}
