// Which of several matching routes wins, and what settles a tie.
import server/scenarios { CommandResult, run_command, write_file }
import ../main { expect_listing, expect_traces, with_routes }

test "a trace says when a route loses because its path parameter takes more" with scenarios {
  routes = """
    GET /wiki/\{page:path} -> wiki needs page
    PUT /wiki/\{space:text} -> put_space needs space
    GET /wiki/\{year:int}/\{post:path} -> archive needs year, post
    GET /wiki/\{space:text}/edit -> edit_space needs space
    """

  stdout = """
    PUT /wiki/team -> put_space
      matches  /wiki/\{space:text}  line 2
      beats    /wiki/\{page:path}   line 1: its path parameter takes more
      param    space      = "team"
      handler  put_space  gets space

    GET /wiki/team -> 405 unsupported method (allowed: PUT)
      matches  /wiki/\{space:text}  line 2
      beats    /wiki/\{page:path}   line 1: its path parameter takes more

    GET /wiki/2026/may/launch -> archive
      matches  /wiki/\{year:int}/\{post:path}  line 3
      beats    /wiki/\{page:path}             line 1: its path parameter takes more
      param    year     = 2026
      param    post     = "may/launch"
      handler  archive  gets year, post

    GET /wiki/team/edit/old -> wiki
      matches  /wiki/\{page:path}             line 1
      misses   /wiki/\{year:int}/\{post:path}  line 3: "team" isn't an int
      param    page  = "team/edit/old"
      handler  wiki  gets page

    """

  expect_traces(routes, stdout)
}

test "a literal decides before a path parameter does, and can settle a tie" with scenarios {
  routes = """
    GET /static/\{file:path} -> asset needs file
    GET /\{lang:text}/about -> about needs lang
    GET /static/about -> about_assets
    GET /\{a:text}/\{b:text}/\{c:text} -> three
    """

  stdout = """
    GET /static/css/site.css -> asset
      matches  /static/\{file:path}          line 1
      beats    /\{a:text}/\{b:text}/\{c:text}  line 4: a literal beats a parameter
      param    file   = "css/site.css"
      handler  asset  gets file

    GET /fr/about -> about
      matches  /\{lang:text}/about  line 2
      param    lang   = "fr"
      handler  about  gets lang

    GET /static/about/team/ann.png -> asset
      matches  /static/\{file:path}  line 1
      param    file   = "about/team/ann.png"
      handler  asset  gets file

    GET /static/css/a%2Fb -> 404 unknown path
      misses   /static/\{file:path}          line 1: "a/b" isn't a path segment
      misses   /\{a:text}/\{b:text}/\{c:text}  line 4: "a/b" holds a slash

    """

  expect_traces(routes, stdout)
}

test "a path parameter can settle a tie between texts, and an int can't" with scenarios {
  crossed = "GET /a/\{x:text}/\{y:text} -> one\nGET /\{x:text}/b/\{y:text} -> two\n"
  stdout = """
    GET  /a/\{x:text}/\{y:text}  one
    GET  /\{x:text}/b/\{y:text}  two
    GET  /a/b/\{rest:path}      three

    """

  with_routes(crossed + `GET /a/b/{rest:path} -> three`, () => {
    expect run_command("list app") == CommandResult { stdout }

    write_file("app", crossed + `GET /a/b/{id:int} -> three`)
    ran = run_command("list app")
    expect ran.exit_code == 1 and ran.stdout == "" and ran.stderr.contains("ties with")
  })
}

test "a literal with an escaped slash doesn't tie with text" with scenarios {
  routes = "GET /a%2Fb/\{x:text} -> one\nGET /\{x:text}/c -> two\n"
  expect_listing(routes, "GET  /a%2Fb/\{x:text}  one\nGET  /\{x:text}/c      two\n")
}

test "a page with ten filters is traced in full" with scenarios {
  set_time_limit(120s)
  var paths: List<Text> = ["/cars"]
  for n in 0..10 {
    paths = paths.flat_map(path => List.filled_by(2, is_all => {
      if is_all == 1 { "{path}/all" } else { "{path}/\{f{n}:text}" }
    }))
  }

  var values = ""
  for n, value in "abcdefghi".char_list() { values.add("  param    f{n}      = \"{value}\"\n") }
  stdout = """
    GET /cars/a/b/c/d/e/f/g/h/i/j -> search
      matches  {paths[0]}  line 1
    {values}  param    f9      = "j"
      handler  search

    GET /cars/a/b/c/d/e/f/g/h/i/all -> search
      matches  {paths[1]}        line 2
      beats    {paths[0]}  line 1: a literal beats a parameter
    {values}  handler  search

    """

  expect_traces(paths.map(path => "GET {path} -> search").join("\n"), stdout)
}
