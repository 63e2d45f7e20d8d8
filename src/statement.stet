// Reads each line of a routes file by itself. README.md describes the statements.
import scan { Scanner }
import unicode
import ./escaping { code_point, is_unseen, show_unseen }
import ./pattern { Kind, Segment }
import ./source { Check, with_word }
import ./url_path

const name_bytes = ascii_set_where(c => c is 'a'..='z' | 'A'..='Z' | '0'..='9' | '_')

const word_bytes =
  ascii_set_where(c => c is 'a'..='z' | 'A'..='Z' | '0'..='9' | '_' | '-' | '.' | ':')

const blanks = ascii_set(" \t")

// These would be a parameter, a wildcard or a query in other routers, so as a literal they're
// almost surely a mistake.
const not_in_literal = ascii_set("\{}<>*?")

pub type Statement =
  | blank
  | open_group(prefix: List<Part>)
  | close_group
  | checks(List<Check>)
  | step(StepLine)
  | route(RouteLine)
  | malformed(message: Text)

pub data StepLine { name: Text, takes_word: Bool, needs: List<Text>, provides: List<Text> }

pub data RouteLine {
  method: Text,
  parts: List<Part>,  // Only the route's own.
  handler: Text,
  needs: List<Text>,
  checks: List<Check>,
}

// One segment of a path. Only a parameter has a name.
pub data Part { written: Text, segment: Segment, name: Text = "" }

pub fn Part.is_path_parameter(self) -> Bool { @segment is :parameter(:path) }

// What's wrong with the line that's being read.
type Mistake { message: Text }

// One statement for each line.
pub fn read_all(text: Str) -> List<Statement> {
  lines = text.lines()
  List.filled_by(lines.size, at => read_line(lines[at], at + 1) catch e { :malformed(e.message) })
}

fn read_line(written: Str, line: Int) -> Statement {
  (code, comment) = written.cut('#')
  refuse_control_characters(code, comment else "")

  var input = scan.new(code)
  statement: Statement = match next_word(edit input) {
    "" => :blank
    "}" => :close_group
    "group" => :open_group(read_prefix(edit input))
    "step" => :step(read_step(edit input))
    "check" => :checks(read_checks(edit input, line))
    word if word.bytes.all(c => c is 'A'..='Z') => :route(read_route(word, edit input, line))
    word => fail expected("group, step, check, } or a method such as GET", word)
  }

  if input.skip_to_token() is not none {
    fail expected("the end of the line", next_word(edit input))
  }

  statement
}

// The code is held to a stricter rule than the comment. A mark that changes the direction of text
// could make a statement read as another, but a comment in Hebrew or Arabic may need one.
fn refuse_control_characters(code: Str, comment: Str) {
  message = "this line has a control character"
  if code.char_list().first_where(c => c != '\t' and c.is_unsafe_to_print()) is some(control) {
    fail Mistake { message: "{message}, {code_point(control)}" }
  }

  if comment.char_list().any(can_hide_a_check) { fail Mistake { message } }
}

// An editor or a terminal may break or redraw the line here, and so show a check where this would
// see a comment.
fn can_hide_a_check(c: Char) -> Bool {
  c != '\t' and unicode.category(c) is :control | :line_separator | :paragraph_separator
}

fn read_prefix(edit input: Scanner) -> List<Part> {
  prefix: List<Part> = if input.skip_to_token() == '/' { read_path(edit input) } else { [] }
  if not input.eat_token("\{") { fail expected("a path or \{", next_word(edit input)) }
  prefix
}

fn read_step(edit input: Scanner) -> StepLine {
  name = read_name(edit input, "the step's name")
  label = read_brackets(edit input, "a name", is_name)
  needs = read_values(edit input, "needs")
  provides = read_values(edit input, "provides")
  StepLine { name, takes_word: label is not none, needs, provides }
}

fn read_route(method: Str, edit input: Scanner, line: Int) -> RouteLine {
  parts = read_path(edit input)
  if not input.eat_token("->") { fail expected("-> and a handler", next_word(edit input)) }
  handler = read_name(edit input, "the handler's name")
  needs = read_values(edit input, "needs")
  has_checks = input.eat_keyword("check", name_bytes)
  checks: List<Check> = if has_checks { read_checks(edit input, line) } else { [] }
  RouteLine { method, parts, handler, needs, checks }
}

fn read_path(edit input: Scanner) -> List<Part> {
  path = next_word(edit input)
  rest = path.strip_prefix("/") else fail expected("a path that starts with /", path)
  if rest.is_empty() { return [] }
  rest.split('/').map(written => parse_part(written))
}

fn parse_part(written: Str) -> Part {
  if written.is_empty() {
    fail Mistake { message: "a path can't have // or end with /" }
  }

  if written.strip_prefix("\{")?.strip_suffix("}") is some(inside)
      and inside.cut(':') is (name, some(kind_name))
      and is_name(name) {
    kind =
      Kind.from_name(kind_name) else fail expected("the type int, uuid, text or path", kind_name)
    return Part { written, segment: :parameter(kind), name }
  }

  // The route would look like one that it isn't, and leave that path to some other route.
  if written.char_list().first_where(is_unseen) is some(unseen) {
    found = "this path has an unseen character, {code_point(unseen)}"
    fail Mistake { message: "{found}. Remove it, or percent-encode it" }
  }

  if written.starts_with(":") or written.find_in(not_in_literal) is not none {
    fail expected(`a literal segment, or a parameter such as {id:int}`, written)
  }

  word = url_path.decode_segment(written) catch e { fail Mistake { message: e.message } }
  Part { written, segment: :literal(word) }
}

fn read_checks(edit input: Scanner, line: Int) -> List<Check> {
  var checks = Set<Check>()
  loop {
    step = read_name(edit input, "a step's name")
    word = read_brackets(edit input, "a word (ASCII letters, digits, _ - . or :)", is_word)
      .map(text => Frozen.of(text))
    if not checks.add(Check { step, word, line }) { fail listed_twice(with_word(step, word)) }
    if not input.eat_token(",") { return checks.into_list() }
  }
}

// Reads a clause such as `needs a, b`, which may be left out.
fn read_values(edit input: Scanner, keyword: Str) -> List<Text> {
  if not input.eat_keyword(keyword, name_bytes) { return [] }
  var names = Set<Text>()
  loop {
    name = read_name(edit input, "a value's name")
    if not names.add(name) { fail listed_twice(name) }
    if not input.eat_token(",") { return names.into_list() }
  }
}

fn read_name(edit input: Scanner, what: Str) -> Text {
  name = input.eat_word(name_bytes)
  if not is_name(name) {
    fail expected(what, "{name}{input.eat_until_one_of(blanks)}")
  }

  name
}

// Reads what's in the brackets that come straight after a step's name, if there are any.
fn read_brackets(edit input: Scanner, what: Str, is_valid: fn(Str) -> Bool) -> Text? {
  if not input.eat("(") { return none }
  inside = input.eat_until(')')
  is_closed = input.eat(")")
  if not is_closed or not is_valid(inside) {
    fail expected("{what} in brackets", if is_closed { "({inside})" } else { "({inside}" })
  }

  inside
}

fn is_name(word: Str) -> Bool {
  word.get(0) is some(first) and first.is_letter() and word.bytes.all(c => name_bytes.has(c))
}

fn is_word(text: Str) -> Bool {
  not text.is_empty() and text.bytes.all(c => word_bytes.has(c))
}

fn next_word(edit input: Scanner) -> Str {
  input.skip_while(blanks)
  input.eat_until_one_of(blanks)
}

fn listed_twice(item: Str) -> Mistake { Mistake { message: "{item} is listed twice" } }

fn expected(what: Str, found: Str) -> Mistake {
  shown = if found.is_empty() { "nothing" } else { "`{show_unseen(found)}`" }
  Mistake { message: "expected {what}, but found {shown}" }
}

test "a character that can hide a check in a comment is refused in the code too" {
  for number in 0..=0x10ffff {
    if Char.of(u32(number)) is some(c) and can_hide_a_check(c) {
      expect refuse_control_characters("{c}", "") fails Mistake { .. }
    }
  }
}
