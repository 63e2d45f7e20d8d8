#!/bin/sh
# Tests the output and exit codes of the built program, $PROGRAM. It runs in an empty folder.
set -eu

example="$(dirname "$0")/../examples/projects.routes"

"$PROGRAM" list "$example" > out
grep -q '^DELETE  */api/projects/{project_id:int}  .*delete_project$' out

echo 'GET nowhere' > bad.routes
code=0
"$PROGRAM" list bad.routes > out 2> err || code=$?
test "$code" = 1
test ! -s out
grep -q '^bad.routes:1: error: ' err
