// Which routes a check guards, and the files that are rejected because one would guard too little.
import server/scenarios
import ../main { expect_error, expect_listing }

test "a group's check guards all that's inside it, and nothing else" with scenarios {
  routes = """
    step admin needs user
    step sign_in provides user
    group /admin \{
      group /a \{
        GET /b -> deep
      }
      check admin
    }
    GET /admin/login -> login
    """

  stdout = "GET  /admin/a/b    sign_in -> admin -> deep\nGET  /admin/login  login\n"
  expect_listing(routes, stdout)
}

test "the URL can't say who's signed in" with scenarios {
  routes = """
    step require_admin needs user
    group /admin \{
      step sign_in provides user
      check require_admin
      GET / -> admin_home
    }
    GET /profiles/\{user:text} -> edit_profile check require_admin
    """

  message = `in GET /profiles/{user:text}, require_admin needs user, but `
    + "it would come from the path, although sign_in (line 3) provides it. Rename the parameter"
  expect_error(routes, 7, message)
}

test "a group's parameter can't say who's signed in, even to an unchecked step" with scenarios {
  routes = """
    step load_inbox needs user provides inbox
    step count_unread needs inbox provides unread
    group /people/\{user:int} \{
      GET /unread -> show_unread needs unread
    }
    group /hooks \{
      step token_user provides user
      POST /ping -> ping
    }
    """

  message = `in GET /people/{user:int}/unread, load_inbox needs user, but `
    + "it would come from the path, although token_user (line 7) provides it. Rename the parameter"
  expect_error(routes, 4, message)
}

test "a check with no route in its group is an error" with scenarios {
  routes = """
    step require_admin
    group /admin \{
      check require_admin
      group /reports \{
      }
    }
    GET /admin/users -> list_users
    GET /stats -> stats check require_admin
    """

  expect_error(routes, 3, "this check guards nothing, since there's no route in its group")
}

test "a file with no routes can't have a check" with scenarios {
  message = "this check guards nothing, since there's no route in the file"
  expect_error("step a\ncheck a", 2, message)
}

test "a file with no routes can have an empty group" with scenarios {
  expect_listing("group /later \{\n}", "")
}

test "what only resembles a way past a check is accepted" with scenarios {
  routes = """
    step load_post needs id provides post
    group /admin \{
      step sign_in provides user
      group /users \{
        GET / -> list_users
      }
      check sign_in
    }
    group /later \{
    }
    GET /p/\{user:text} -> profile needs user
    GET /posts/\{id:int} -> show_post needs post
    GET /ad%E2%80%8Bmin -> odd
    """

  stdout = """
    GET  /admin/users     sign_in -> list_users
    GET  /p/\{user:text}   profile
    GET  /posts/\{id:int}  load_post -> show_post
    GET  /ad%E2%80%8Bmin  odd

    """

  expect_listing(routes, stdout)
}
