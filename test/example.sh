#!/bin/sh
# Runs the built program, $PROGRAM, on the example in README.md.
set -e
report=$PWD/report
cd "$(dirname "$0")/../example"
status=0
"$PROGRAM" --policy policy.json billing > "$report" || status=$?
test "$status" = 1
diff report.txt "$report"
