// Path patterns: which paths one matches, and which of two wins.

// The type of a parameter. A path parameter comes last, and takes one segment or more.
pub table Kind | description: Str {
  int          | "an int"
  uuid         | "a lower-case uuid"
  text         | "non-empty text"
  path         | "a path segment"
}

// A parameter's name makes no difference to what it matches, so it isn't part of a pattern.
pub type Segment = literal(Text) | parameter(Kind)
pub type Pattern = List<Segment>

const longest_int = "-9223372036854775808".size
const uuid_size = 36

// An int or a uuid has only one spelling. Otherwise /users/01 would get past the literal route
// /users/1, and reach /users/{id:int} with the same id and other checks. A slash in a value would
// let /files/private%2Fa get past the routes for /files/private in the same way.
pub fn Kind.accepts(self, value: Str) -> Bool {
  match self {
    :int => 0 < value.size <= longest_int and is_canonical_int(value)
    :uuid => value.size == uuid_size and has_uuid_digits(value)
    :text | :path => value.size > 0 and not value.has('/')
  }
}

fn is_canonical_int(value: Str) -> Bool { value.to_int() is some(number) and "{number}" == value }

fn has_uuid_digits(value: Str) -> Bool {
  for at, byte in value.bytes {
    fits = if at is 8 | 13 | 18 | 23 { byte == '-' } else { byte is '0'..='9' | 'a'..='f' }
    if not fits { return false }
  }

  true
}

pub fn Segment.accepts(self, value: Str) -> Bool {
  match self {
    :literal(word) => word == value
    :parameter(kind) => kind.accepts(value)
  }
}

// Whether the pattern ends in a path parameter.
pub fn is_open(pattern: [Segment]) -> Bool {
  pattern.size > 0 and pattern[pattern.size - 1] is :parameter(:path)
}

// Whether a path with this many segments is the right length for the pattern.
pub fn spans(pattern: [Segment], count: Int) -> Bool {
  pattern.size == count or (pattern.size < count and is_open(pattern))
}

// What a path's segment at this position has to suit, if the pattern spans the path.
pub fn segment_at(pattern: [Segment], at: Size) -> read Segment {
  require pattern.size > 0

  pattern[min(at, pattern.size - 1)]
}

// Whether the pattern matches the whole of a path, which is given as its decoded segments.
pub fn matches(pattern: [Segment], path: [Text]) -> Bool {
  spans(pattern, path.size)
    and every at in 0..path.size { segment_at(pattern, at).accepts(path[at]) }
}

// Whether `a` has a literal wherever `b` has one.
pub fn has_literals_of(a: [Segment], b: [Segment]) -> Bool {
  every at in 0..b.size {
    b[at] is :parameter(_) or (at < a.size and a[at] is :literal(_))
  }
}

// Whether `winner` has a literal wherever `loser` has one, and either has one somewhere else too,
// or leaves less to a path parameter.
pub fn beats(winner: [Segment], loser: [Segment]) -> Bool {
  takes_less = is_open(loser) and (not is_open(winner) or winner.size > loser.size)
  has_literals_of(winner, loser) and (takes_less or not has_literals_of(loser, winner))
}

// Writes a pattern as in /users/{int}.
pub fn show(pattern: [Segment]) -> Text {
  parts = pattern.map(segment => match segment {
    :literal(word) => word.percent_encode()
    :parameter(kind) => "\{{kind.name}}"
  })

  "/" + parts.join("/")
}

// Whether two patterns line up, if their parameters' types are ignored.
pub spec fn aligned(a: [Segment], b: [Segment]) -> Bool {
  (spans(a, b.size) or spans(b, a.size)) and every at in 0..min(a.size, b.size) {
    a[at] is :parameter(_) or b[at] is :parameter(_) or a[at] == b[at]
  }
}

// Whether this accepts every value that `other` does. If neither of two segments includes the
// other, no value suits both.
pub fn Segment.includes(self, other: Segment) -> Bool {
  match other {
    :literal(word) => @accepts(word)
    :parameter(kind) => self is :parameter(own) and (own == kind or own is :text | :path)
  }
}

// Whether some path matches both patterns.
pub fn overlaps(a: [Segment], b: [Segment]) -> Bool {
  (spans(a, b.size) or spans(b, a.size)) and every at in 0..max(a.size, b.size) {
    segment_at(a, at).includes(segment_at(b, at)) or segment_at(b, at).includes(segment_at(a, at))
  }
}

// The narrowest pattern that matches all the paths that match both.
pub fn intersection(a: [Segment], b: [Segment]) -> Pattern {
  require overlaps(a, b)

  size = max(a.size, b.size)
  List.filled_by(size, at => {
    left = segment_at(a, at)
    right = segment_at(b, at)
    narrower = if left.includes(right) { right } else { left }

    // Text takes just one of the segments that a path parameter does.
    goes_on = at == size - 1 and is_open(a) and is_open(b)
    if narrower is :parameter(:path) and not goes_on { :parameter(:text) } else { narrower }
  })
}

// Whether `third` matches every path that matches both `a` and `b`, and beats them both.
pub fn settles(third: [Segment], a: [Segment], b: [Segment]) -> Bool {
  require overlaps(a, b)

  size = max(a.size, b.size)
  beats(third, a)
    and beats(third, b)
    and spans(third, size)
    and (is_open(third) or not is_open(a) or not is_open(b))
    and every at in 0..size {
      segment_at(third, at).includes(segment_at(a, at))
        or segment_at(third, at).includes(segment_at(b, at))
    }
}

// The pattern that only this path matches.
pub fn exactly(path: [Text]) -> Pattern { path.map(word => :literal(word)) }
