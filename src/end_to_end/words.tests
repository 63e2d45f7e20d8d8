// Steps that take a word from each check that names them.
import server/scenarios
import ../main { expect_error, expect_listing, expect_traces }

const billing = """
  step sign_in provides user
  step require_scope(scope) needs user
  step csrf
  group /billing \{
    check require_scope(billing:read)
    GET / -> invoices
    group /\{id:int} \{
      GET / -> invoice needs id
      POST /resend -> resend needs id, user check csrf
    }
  }
  group /reports \{
    GET /\{file:path} -> report needs file
    check require_scope(Reports.v2-export_all)
  }
  DELETE /tokens/\{id:int} -> revoke needs id check csrf, require_scope(tokens:write)
  GET /health -> health
  """

test "list shows each check's word" with scenarios {
  stdout = """
    GET     /billing                  sign_in -> require_scope(billing:read) -> invoices
    GET     /billing/\{id:int}         sign_in -> require_scope(billing:read) -> invoice
    POST    /billing/\{id:int}/resend  sign_in -> require_scope(billing:read) -> csrf -> resend
    GET     /reports/\{file:path}      sign_in -> require_scope(Reports.v2-export_all) -> report
    DELETE  /tokens/\{id:int}          csrf -> sign_in -> require_scope(tokens:write) -> revoke
    GET     /health                   health

    """

  expect_listing(billing, stdout)
}

test "a trace shows a word in its step's row, and nowhere else" with scenarios {
  stdout = """
    POST /billing/7/resend -> resend
      matches  /billing/\{id:int}/resend  line 9
      param    id                           = 7
      step     sign_in                      provides user for require_scope
      step     require_scope(billing:read)  checked on line 5
      step     csrf                         checked on line 9
      handler  resend                       gets id, user

    GET /reports/2026/q1.csv?scope=admin -> report
      matches  /reports/\{file:path}  line 13
      param    file                                  = "2026/q1.csv"
      step     sign_in                               provides user for require_scope
      step     require_scope(Reports.v2-export_all)  checked on line 14
      handler  report                                gets file

    DELETE /tokens/3 -> revoke
      matches  /tokens/\{id:int}  line 16
      param    id                           = 3
      step     csrf                         checked on line 16
      step     sign_in                      provides user for require_scope
      step     require_scope(tokens:write)  checked on line 16
      handler  revoke                       gets id

    PUT /billing -> 405 unsupported method (allowed: GET)
      matches  /billing  line 6

    GET /health -> health
      matches  /health  line 17
      handler  health

    """

  expect_traces(billing, stdout)
}

test "a word isn't taken for a parameter or a provided value" with scenarios {
  routes = """
    step load_org needs id provides org
    step limit(per_minute)
    step require_plan(org) needs org
    check limit(100)
    GET /orgs/\{id:int}/audit -> audit needs org check require_plan(id)
    GET /orgs/\{id:int}/export -> export check require_plan(org)
    GET /ping -> ping
    """

  stdout = """
    GET /orgs/7/audit -> audit
      matches  /orgs/\{id:int}/audit  line 5
      param    id                = 7
      step     limit(100)        checked on line 4
      step     load_org          provides org for require_plan
      step     require_plan(id)  checked on line 5
      handler  audit             gets org

    GET /orgs/7/export -> export
      matches  /orgs/\{id:int}/export  line 6
      param    id                 = 7
      step     limit(100)         checked on line 4
      step     load_org           provides org for require_plan
      step     require_plan(org)  checked on line 6
      handler  export

    GET /ping -> ping
      matches  /ping  line 7
      step     limit(100)  checked on line 4
      handler  ping

    """

  expect_traces(routes, stdout)
}

test "a check has to give a word to a step that takes one" with scenarios {
  routes = """
    step require_scope(scope)
    group /billing \{
      GET / -> invoices
      check require_scope
    }
    """

  message = "require_scope (line 1) takes a word in brackets, but this check gives it none"
  expect_error(routes, 4, message)
}

test "a check can't give a word to a step that takes none" with scenarios {
  routes = "step csrf\nGET / -> home\nPOST /login -> login check csrf(strict)\n"
  expect_error(routes, 3, "csrf (line 1) takes no word, but this check gives it one")
}

test "a word can't be empty, or hold a slash" with scenarios {
  (lines, line, found) = each(
    (
      "GET /a -> a check require_scope(a:read)\nGET /b -> b check require_scope(b/read)",
      3,
      "b/read",
    ),
    ("check require_scope()\nGET / -> home", 2, ""),
  )

  wanted = "a word (ASCII letters, digits, _ - . or :) in brackets"
  message = "expected {wanted}, but found `({found})`"
  expect_error("step require_scope(scope)\n{lines}\n", line, message)
}

test "a step that takes a word can't provide anything, used or not" with scenarios {
  routes = "GET / -> home{each("", " needs plan")}\nstep load_plan(tier) provides plan\n"
  expect_error(routes, 2, "load_plan takes a word, so it can't provide anything")
}

test "a route's word adds to its group's, and a repeated one runs at the group's" with scenarios {
  routes = """
    step sign_in provides user
    step scope(name) needs user
    group /billing \{
      POST /refund -> refund check scope(write), scope(read)
      check scope(read)
    }
    """

  stdout = """
    POST /billing/refund -> refund
      matches  /billing/refund  line 4
      step     sign_in       provides user for scope
      step     scope(read)   checked on line 5
      step     scope(write)  checked on line 4
      handler  refund

    """

  expect_traces(routes, stdout)
}
