// What a trace says of a request that's routed, or that gets 400, 404 or 405.
import server/scenarios
import ../main { expect_traces }

test "a trace shows an int or a uuid, or why the request is turned away" with scenarios {
  routes = """
    GET /orders/\{id:int} -> order needs id
    PUT /orders/\{id:int} -> save needs id
    GET /keys/\{key:uuid} -> show_key needs key
    """

  stdout = """
    GET /orders/-9223372036854775808 -> order
      matches  /orders/\{id:int}  line 1
      param    id     = -9223372036854775808
      handler  order  gets id

    GET /orders/9223372036854775808 -> 404 unknown path
      misses   /orders/\{id:int}  line 1: "9223372036854775808" isn't an int

    GET /orders/07 -> 404 unknown path
      misses   /orders/\{id:int}  line 1: "07" isn't an int

    HEAD /orders/7 -> 405 unsupported method (allowed: GET, PUT)
      matches  /orders/\{id:int}  line 1

    GET /keys/123e4567-e89b-12d3-a456-426614174000#top -> show_key
      matches  /keys/\{key:uuid}  line 3
      param    key       = 123e4567-e89b-12d3-a456-426614174000
      handler  show_key  gets key

    GET /keys/123E4567-E89B-12D3-A456-426614174000 -> 404 unknown path
      misses   /keys/\{key:uuid}  line 3: "123E4567-E89B-12D3-A456-426614174000" isn't a lower-case uuid

    GET orders/7 -> 400 malformed path
      because  a path has to start with /

    GET /orders/%ff -> 400 malformed path
      because  a % has to start an escape such as %20, and escapes have to spell UTF-8

    """

  expect_traces(routes, stdout)
}
