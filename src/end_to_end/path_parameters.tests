// What a path parameter takes, and the paths that a group keeps from it.
import server/scenarios
import ../main { expect_error, expect_listing, expect_traces }

const drives = """
  step sign_in provides user
  step load_doc needs name provides doc
  step can_read needs user, doc
  step can_write needs user, doc
  group /drives/\{id:int}/\{name:path} \{
    check can_read
    GET / -> download needs doc
    PUT / -> upload needs id, name check can_write
  }
  GET /static/\{file:path} -> asset needs file
  """

test "list shows a path parameter as it's written" with scenarios {
  stdout = """
    GET  /drives/\{id:int}/\{name:path}  sign_in -> load_doc -> can_read -> download
    PUT  /drives/\{id:int}/\{name:path}  sign_in -> load_doc -> can_read -> can_write -> upload
    GET  /static/\{file:path}           asset

    """

  expect_listing(drives, stdout)
}

test "a route can't add to a group's path parameter" with scenarios {
  routes = """
    group /docs/\{name:path} \{
      GET / -> show needs name
      GET /history -> history needs name
    }
    """

  expect_error(routes, 3, "history can't follow a path parameter, which takes the rest of the path")
}

test "a trace shows a path value, or the first segment that it refuses" with scenarios {
  stdout = """
    GET /static/js/vendor/app.js?v=3/4 -> asset
      matches  /static/\{file:path}  line 10
      param    file   = "js/vendor/app.js"
      handler  asset  gets file

    GET /static/caf%C3%A9/a%20b%252F.txt -> asset
      matches  /static/\{file:path}  line 10
      param    file   = "café/a b%2F.txt"
      handler  asset  gets file

    GET /static/7 -> asset
      matches  /static/\{file:path}  line 10
      param    file   = "7"
      handler  asset  gets file

    GET /static -> 404 unknown path

    GET /static/js/ -> 404 unknown path
      misses   /static/\{file:path}  line 10: "" isn't a path segment

    GET /static/lib/js%2Fapp.js -> 404 unknown path
      misses   /static/\{file:path}  line 10: "js/app.js" isn't a path segment

    GET /static//etc/passwd -> 404 unknown path
      misses   /static/\{file:path}  line 10: "" isn't a path segment

    PUT /drives/7/tax/2026.pdf -> upload
      matches  /drives/\{id:int}/\{name:path}  line 8
      param    id         = 7
      param    name       = "tax/2026.pdf"
      step     sign_in    provides user for can_read
      step     load_doc   provides doc for can_read
      step     can_read   checked on line 6
      step     can_write  checked on line 8
      handler  upload     gets id, name

    POST /drives/7/tax/2026.pdf -> 405 unsupported method (allowed: GET, PUT)
      matches  /drives/\{id:int}/\{name:path}  line 7

    GET /drives/x/tax/2026.pdf -> 404 unknown path
      misses   /drives/\{id:int}/\{name:path}  line 7: "x" isn't an int

    """

  expect_traces(drives, stdout)
}

test "an open path parameter doesn't serve what lies under a group" with scenarios {
  routes = """
    step require_owner
    group /files/private \{
      check require_owner
      GET /\{name:text} -> private_file needs name
    }
    GET /files/\{name:path} -> public_file needs name
    group /files/drafts \{
    }
    group /files/team \{
      check require_owner
      GET /\{name:path} -> team_file needs name
    }
    group /files/by_id/\{id:int} \{
    }
    """

  stdout = """
    GET /files/private/tax/2026.pdf -> 404 unknown path
      stops    /files/\{name:path}  line 6: the group on line 2 keeps this path

    POST /files/%70rivate -> 404 unknown path
      stops    /files/\{name:path}  line 6: the group on line 2 keeps this path

    GET /files/private/plan.txt -> private_file
      matches  /files/private/\{name:text}  line 4
      beats    /files/\{name:path}          line 6: a literal beats a parameter
      param    name           = "plan.txt"
      step     require_owner  checked on line 3
      handler  private_file   gets name

    GET /files/privateer/private/map -> public_file
      matches  /files/\{name:path}  line 6
      param    name         = "privateer/private/map"
      handler  public_file  gets name

    GET /files/drafts/a -> 404 unknown path
      stops    /files/\{name:path}  line 6: the group on line 7 keeps this path

    GET /files/team/files/team/a -> team_file
      matches  /files/team/\{name:path}  line 11
      beats    /files/\{name:path}       line 6: a literal beats a parameter
      param    name           = "files/team/a"
      step     require_owner  checked on line 10
      handler  team_file      gets name

    GET /files/by_id/7/a -> 404 unknown path
      stops    /files/\{name:path}  line 6: the group on line 13 keeps this path

    GET /files/by_id/seven/a -> public_file
      matches  /files/\{name:path}  line 6
      param    name         = "by_id/seven/a"
      handler  public_file  gets name

    """

  expect_traces(routes, stdout)
}

test "a fallback page doesn't answer a mistyped call" with scenarios {
  routes = """
    step sign_in provides user
    group /api \{
      group /projects \{
        check sign_in
        GET /\{id:int} -> show_project needs id
      }
    }
    group \{
      check sign_in
      GET /\{page:path} -> front_end
    }
    """

  stdout = """
    GET /projects/7/board -> front_end
      matches  /\{page:path}  line 10
      param    page       = "projects/7/board"
      step     sign_in    checked on line 9
      handler  front_end

    POST /projects -> 405 unsupported method (allowed: GET)
      matches  /\{page:path}  line 10

    GET / -> 404 unknown path

    GET /api/projects/7 -> show_project
      matches  /api/projects/\{id:int}  line 5
      beats    /\{page:path}            line 10: a literal beats a parameter
      param    id            = 7
      step     sign_in       checked on line 4
      handler  show_project  gets id

    GET /api/projects/seven -> 404 unknown path
      stops    /\{page:path}            line 10: the group on line 2 keeps this path
      misses   /api/projects/\{id:int}  line 5: "seven" isn't an int

    DELETE /api/porjects/7 -> 404 unknown path
      stops    /\{page:path}  line 10: the group on line 2 keeps this path

    """

  expect_traces(routes, stdout)
}
