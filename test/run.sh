#!/bin/sh
# Tests the output and exit codes of the built program, $PROGRAM. It runs in an empty folder.
set -eu
. "$(dirname "$0")/helpers.sh"

expect_text() {
  grep -qF -- "$2" "$1" || fail "expected '$2' in $1, but got: $(cat "$1")"
}

examples=$(dirname "$0")/../examples

expect_exit 0 routes "$examples/station.layout"
diff "$(dirname "$0")/station.routes" out

expect_exit 0 check "$examples/station.layout" "$examples/station.table"
expect_text out CLEAN

expect_exit 1 check "$examples/station.layout" "$examples/faulty.table"
expect_text out 'FAILED: 5 omissions and 1 mistake'

expect_exit 0 check "$examples/slip.layout" "$examples/slip.table"
expect_text out CLEAN

sed 's/^overlap 180/overlap 900/' "$examples/station.layout" > short.layout
expect_exit 2 check short.layout "$examples/station.table"
expect_text out 'the overlap of S1 to S3 needs 50 m of track beyond east'

expect_exit 2 routes missing
expect_text err 'no such file or folder'

expect_exit 0 --help
expect_text out usage
