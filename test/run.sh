#!/bin/sh
# Runs the built program, $PROGRAM, on the example.
set -eu
example=$(dirname "$0")/../example

"$PROGRAM" "$example/plan.json" "$example/stop_times.csv" "$example/watches.csv" > report.txt
diff "$example/report.txt" report.txt

"$PROGRAM" "$example/plan.json" "$example/stop_times.csv" "$example/watches.csv" --cards > cards.txt
diff "$example/cards.txt" cards.txt

# A report that couldn't be written mustn't look like a success.
code=0
"$PROGRAM" "$example/plan.json" "$example/stop_times.csv" "$example/watches.csv" \
  > /dev/full 2> error.txt || code=$?
[ "$code" = 3 ]
grep -q 'the output is incomplete' error.txt

# A row with the wrong year gets one line of warning, but only from a run that succeeds.
{ cat "$example/stop_times.csv"; echo '2026-01-04,07:00,Elm St,1401,14,,'; } > stray.csv
"$PROGRAM" "$example/plan.json" stray.csv "$example/watches.csv" > report.txt 2> error.txt
diff "$example/report.txt" report.txt
echo 'busgrade: warning: stop times dated outside the study: 1' \
  '(earliest 2026-01-04, latest 2026-01-04)' | diff - error.txt

code=0
"$PROGRAM" "$example/plan.json" stray.csv "$example/watches.csv" > /dev/full 2> error.txt || code=$?
[ "$code" = 3 ]
[ "$(grep -c warning error.txt)" = 0 ]

# A warning that couldn't be written changes nothing.
"$PROGRAM" "$example/plan.json" stray.csv "$example/watches.csv" > report.txt 2> /dev/full
diff "$example/report.txt" report.txt
