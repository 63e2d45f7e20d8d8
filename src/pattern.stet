// Path patterns: which paths one matches, and which of two wins.

// The type of a path parameter.
pub table Kind | description: Str {
  int          | "an int"
  uuid         | "a lower-case uuid"
  text         | "non-empty text"
  path         | "a path segment"
}

// A parameter's name makes no difference to what it matches, so it isn't part of a pattern.
pub type Segment = literal(Text) | parameter(Kind)
pub type Pattern = List<Segment>

const longest_int = "-9223372036854775808".size
const uuid_size = 36

// An int or a uuid has only one spelling. Otherwise /users/01 would get past the literal route
// /users/1, and reach /users/{id:int} with the same id and other checks.
pub fn Kind.accepts(self, value: Str) -> Bool {
  match self {
    :int => 0 < value.size <= longest_int and is_canonical_int(value)
    :uuid => value.size == uuid_size and has_uuid_digits(value)
    :text => value.size > 0
    :path => value.size > 0 and not value.has('/')
  }
}

fn is_canonical_int(value: Str) -> Bool { value.to_int() is some(number) and "{number}" == value }

fn has_uuid_digits(value: Str) -> Bool {
  for at, byte in value.bytes {
    fits = if at is 8 | 13 | 18 | 23 { byte == '-' } else { byte is '0'..='9' | 'a'..='f' }
    if not fits { return false }
  }

  true
}

pub fn Segment.accepts(self, value: Str) -> Bool {
  match self {
    :literal(word) => word == value
    :parameter(kind) => kind.accepts(value)
  }
}

// Whether the pattern matches the whole of a path, which is given as its decoded segments.
pub fn matches(pattern: [Segment], path: [Text]) -> Bool {
  pattern.size == path.size and every at in 0..path.size { pattern[at].accepts(path[at]) }
}

// Whether `winner` has a literal wherever `loser` has one, and somewhere else too.
pub fn beats(winner: [Segment], loser: [Segment]) -> Bool {
  winner.size == loser.size
    and (every at in 0..winner.size { winner[at] is :literal(_) or loser[at] is :parameter(_) })
    and any at in 0..winner.size { winner[at] is :literal(_) and loser[at] is :parameter(_) }
}

// Writes a pattern as in /users/{int}.
pub fn show(pattern: [Segment]) -> Text {
  parts = pattern.map(segment => match segment {
    :literal(word) => word.percent_encode()
    :parameter(kind) => "\{{kind.name}}"
  })

  "/" + parts.join("/")
}

// Whether two patterns line up, if their parameters' types are ignored.
pub spec fn aligned(a: [Segment], b: [Segment]) -> Bool {
  a.size == b.size and every at in 0..a.size {
    a[at] is :parameter(_) or b[at] is :parameter(_) or a[at] == b[at]
  }
}

// Whether this accepts every value that `other` does. If neither of two segments includes the
// other, no value suits both.
pub fn Segment.includes(self, other: Segment) -> Bool {
  match other {
    :literal(word) => @accepts(word)
    :parameter(kind) => self is :parameter(own) and (own == kind or own is :text)
  }
}

// Whether some path matches both patterns.
pub fn overlaps(a: [Segment], b: [Segment]) -> Bool {
  a.size == b.size and every at in 0..a.size { a[at].includes(b[at]) or b[at].includes(a[at]) }
}

// The pattern for just the paths that match both.
pub fn intersection(a: [Segment], b: [Segment]) -> Pattern {
  require overlaps(a, b)

  List.filled_by(a.size, at => if a[at].includes(b[at]) { b[at] } else { a[at] })
}

// Whether `third` matches every path that matches both `a` and `b`, and beats them both.
pub fn settles(third: [Segment], a: [Segment], b: [Segment]) -> Bool {
  beats(third, a)
    and beats(third, b)
    and every at in 0..third.size { third[at].includes(a[at]) or third[at].includes(b[at]) }
}

// The pattern that only this path matches.
pub fn exactly(path: [Text]) -> Pattern { path.map(word => :literal(word)) }
