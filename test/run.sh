#!/bin/sh
# Tests the output and exit codes of the built program, $PROGRAM. It runs in an empty folder.
set -eu

example="$(dirname "$0")/../examples/projects.routes"

"$PROGRAM" list "$example" > out
grep -q '^DELETE  */api/projects/{project_id:int}  .*delete_project$' out

echo 'GET nowhere' > bad.routes
code=0
"$PROGRAM" list bad.routes > out 2> err || code=$?
test "$code" = 1
test ! -s out
grep -q '^bad.routes:1: error: ' err

printf 'GET /\377\n' > requests
code=0
"$PROGRAM" trace "$example" < requests > out 2> err || code=$?
test "$code" = 2
test ! -s out
grep -q "^routec: standard input isn't UTF-8$" err

# A path in an argument is traced as it is. With a space after it, this one isn't /api/users/me.
"$PROGRAM" trace "$example" GET '/api/users/me ' > out
grep -q '^GET /api/users/me  -> show_user$' out

# A build that saves the code mustn't take half of it for the whole. Not every system has /dev/full.
if [ -w /dev/full ]; then
  code=0
  "$PROGRAM" code "$example" > /dev/full 2> err || code=$?
  test "$code" = 3
  grep -q '^routec: the output is incomplete: ' err
fi
