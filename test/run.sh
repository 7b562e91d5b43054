#!/bin/sh
# Runs the built program, $PROGRAM, on the example.
set -eu
example=$(dirname "$0")/../example

"$PROGRAM" "$example/plan.json" "$example/stop_times.csv" "$example/watches.csv" > report.txt
diff "$example/report.txt" report.txt

"$PROGRAM" "$example/plan.json" "$example/stop_times.csv" "$example/watches.csv" --cards > cards.txt
diff "$example/cards.txt" cards.txt

# A report that couldn't be written mustn't look like a success.
code=0
"$PROGRAM" "$example/plan.json" "$example/stop_times.csv" "$example/watches.csv" \
  > /dev/full 2> error.txt || code=$?
[ "$code" = 3 ]
grep -q 'the output is incomplete' error.txt
