#!/bin/sh
# Runs the built program, $PROGRAM, on the demo.
set -eu
demo=$(dirname "$0")/../demo

"$PROGRAM" "$demo/plan.json" "$demo/inquiries.csv" > out
diff "$demo/report.txt" out

"$PROGRAM" --json "$demo/plan.json" "$demo/inquiries.csv" > out
grep -qF '"total_credit":134.07' out

code=0
"$PROGRAM" "$demo/plan.json" missing 2> err || code=$?
[ "$code" = 2 ]
grep -qF 'no such file or folder' err
