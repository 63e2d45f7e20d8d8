# The API of a small project tracker.

step rate_limit
step read_session    provides session
step require_admin   needs user
step load_project    needs project_id     provides project
step require_member  needs user, project  provides role
step require_owner   needs role

check rate_limit

GET /health -> health

group /api {
  step session_user  needs session  provides user

  GET    /users/me          -> show_me      needs user
  GET    /users/{name:text} -> show_user    needs name
  DELETE /users/{name:text} -> delete_user  needs name  check require_admin

  group /projects/{project_id:int} {
    check require_member

    GET    /                     -> show_project    needs project
    DELETE /                     -> delete_project  needs project  check require_owner
    GET    /tasks/{task_id:uuid} -> show_task       needs project, task_id
  }
}

# Bots sign in with a token, so another step provides `user` here.
group /hooks {
  step token_user  provides user
  check require_member

  POST /{project_id:int}/deploy -> deploy  needs project
}
