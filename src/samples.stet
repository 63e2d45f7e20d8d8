// Reads the sample requests that `routec trace` is given.

// The target is the path as it was sent, still percent-encoded and with any query.
pub data Request { method: Text, target: Text }

pub data BadRequestLine { text: Text }

// Reads lines such as `GET /users/7`, and skips blank lines and comments.
pub fn parse_lines(text: Str) -> List<Request> {
  var requests = List<Request>()
  for line in text.lines() {
    match line.words().list() {
      [] => {}
      [first, ..] if first.starts_with("#") => {}
      [method, target] => requests.push(Request { method, target })
      else => fail BadRequestLine { text: line }
    }
  }

  requests
}

// Takes a method and a path exactly as they're given, or else splits one argument that holds both.
pub fn parse_arguments(arguments: [Text]) -> Request {
  match arguments {
    [method, target] => Request { method, target }
    [line] if line.words().list() is [method, target] => Request { method, target }
    else => fail BadRequestLine { text: arguments.join(" ") }
  }
}
