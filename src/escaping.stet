// Shows text from a routes file or a request, so that no character in it is hidden from the reader.
// The escapes are Python's, so one spelling serves in errors, in traces and in the printed code.
import unicode

// A trace escapes these characters, and a literal can only hold them percent-encoded.
pub fn is_unseen(c: Char) -> Bool {
  // This is only for speed. It spares nearly all of a long trace the lookups in Unicode's tables.
  if is_printable_ascii(c) { return false }
  not unicode.is_printable(c) or unicode.is_default_ignorable(c)
}

// The text as it was typed, but with each unseen character escaped.
pub fn show_unseen(text: Str) -> Text {
  var shown = ""
  add_escaped(edit shown, text, is_unseen)
  shown
}

// A Python string for a person to read, in which visible characters stay as they are.
pub fn readable_string(text: Str) -> Text { python_string(text, is_unseen) }

// A Python string for the printed code, whose meaning doesn't depend on the file's encoding.
pub fn ascii_string(text: Str) -> Text { python_string(text, c => not is_printable_ascii(c)) }

// Names a character in an error, as in U+200B.
pub fn code_point(c: Char) -> Text { "U+{Int(c).hex(4).upper_ascii()}" }

fn python_string(text: Str, needs_escape: fn(Char) -> Bool) -> Text {
  var string = "\""
  add_escaped(edit string, text, c => c is '"' | '\\' or needs_escape(c))
  string + "\""
}

fn add_escaped(edit output: Text, text: Str, needs_escape: fn(Char) -> Bool) {
  for c in text.chars {
    if needs_escape(c) { output.add(escape(c)) } else { output.push_char(c) }
  }
}

fn escape(c: Char) -> Text {
  if c is '"' | '\\' { "\\{c}" } else { "\\U{Int(c).hex(8)}" }
}

fn is_printable_ascii(c: Char) -> Bool { c is ' '..='~' }

test "each way of showing text escapes what its reader needs escaped, and no more" {
  text = "a\"\\\né"
  expect show_unseen(text) == `a"\\U0000000aé`
  expect readable_string(text) == `"a\"\\\U0000000aé"`
  expect ascii_string(text) == `"a\"\\\U0000000a\U000000e9"`
}
