// Escaped dots and slashes, which mustn't lead a request out of the path that was routed.
import server/scenarios { CommandResult, run_command }
import ../main { expect_error, expect_traces, with_routes }

test "dots can't hide behind an escaped slash in a request" with scenarios {
  malformed = "400 malformed path\n  because  a segment can't be . or ..\n"
  with_routes(`GET /files/{name:text} -> file needs name`, () => {
    for path in ["/files/..%2F..%2Fetc", "/files/a%2f%2e", "/nowhere/a%2F..%2Fb"] {
      expect run_command("trace app", input: "GET {path}\n")
        == CommandResult { stdout: "GET {path} -> {malformed}" }
    }
  })
}

test "dots can't hide behind an escaped slash in a route's literal" with scenarios {
  routes = "GET /a%2Fb -> fine\n{each("GET /a%2F.. -> never", "group /.%2Fa \{\n}")}"
  expect_error(routes, 2, "a segment can't be . or ..")
}

test "dots that aren't a whole piece of the decoded path don't get 400" with scenarios {
  stdout = """
    GET /files/a..%2F.b%2F... -> 404 unknown path
      misses   /files/\{name:text}  line 1: "a../.b/..." holds a slash

    GET /files/..%252Fetc -> file
      matches  /files/\{name:text}  line 1
      param    name  = "..%2Fetc"
      handler  file  gets name

    GET /files/a%2Fb?back=..%2Fc -> 404 unknown path
      misses   /files/\{name:text}  line 1: "a/b" holds a slash

    """

  expect_traces(`GET /files/{name:text} -> file needs name`, stdout)
}

test "an escaped slash doesn't get around a guarded folder" with scenarios {
  routes = """
    step require_owner
    group /files/private \{
      check require_owner
      GET /\{name:text} -> private_file needs name
    }
    GET /files/\{name:text} -> public_file needs name
    """

  stdout = """
    GET /files/private%2Ftax.pdf -> 404 unknown path
      misses   /files/\{name:text}  line 6: "private/tax.pdf" holds a slash

    POST /files/%2fetc%2fpasswd -> 404 unknown path
      misses   /files/\{name:text}  line 6: "/etc/passwd" holds a slash

    GET /files/private/tax.pdf -> private_file
      matches  /files/private/\{name:text}  line 4
      param    name           = "tax.pdf"
      step     require_owner  checked on line 3
      handler  private_file   gets name

    GET /files/private/a%2Fb -> 404 unknown path
      misses   /files/private/\{name:text}  line 4: "a/b" holds a slash

    GET /files/a%252Fb -> public_file
      matches  /files/\{name:text}  line 6
      param    name         = "a%2Fb"
      handler  public_file  gets name

    GET /files/a%5Cb -> public_file
      matches  /files/\{name:text}  line 6
      param    name         = "a\\\\b"
      handler  public_file  gets name

    GET /files/ -> 404 unknown path
      misses   /files/\{name:text}  line 6: "" isn't non-empty text

    """

  expect_traces(routes, stdout)
}

test "only a literal matches an escaped slash" with scenarios {
  routes = """
    GET /repos/acme%2Fsite -> site
    GET /repos/\{name:text} -> repo needs name
    GET /ids/\{id:int} -> by_id needs id
    """

  stdout = """
    GET /repos/acme%2fsite -> site
      matches  /repos/acme%2Fsite  line 1
      misses   /repos/\{name:text}  line 2: "acme/site" holds a slash
      handler  site

    GET /repos/acme%2Fshop -> 404 unknown path
      misses   /repos/\{name:text}  line 2: "acme/shop" holds a slash

    GET /repos/acme?next=a%2Fb -> repo
      matches  /repos/\{name:text}  line 2
      param    name  = "acme"
      handler  repo  gets name

    GET /ids/1%2F2 -> 404 unknown path
      misses   /ids/\{id:int}  line 3: "1/2" isn't an int

    """

  expect_traces(routes, stdout)
}
