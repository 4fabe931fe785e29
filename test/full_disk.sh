#!/bin/sh
# Runs the built program with its standard output on a full disk.
set -eu
demo=$(dirname "$0")/../demo

if [ ! -c /dev/full ]; then
  echo "this system has no /dev/full" > "$SKIP_FILE"
  exit 0
fi

code=0
"$PROGRAM" "$demo/plan.json" "$demo/inquiries.csv" > /dev/full 2> err || code=$?
[ "$code" = 3 ]
grep -q '^leads: the output is incomplete: ' err
