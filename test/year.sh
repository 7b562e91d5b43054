#!/bin/sh
# Grades a whole year of a corridor with ten stops, from about 790,000 stop times. Two routes run
# together every 20 minutes, around the clock, and a third bus between them turns back at S9.
set -eu

awk 'BEGIN {
  split("31 28 31 30 31 30 31 31 30 31 30 31", days)
  split("a b short", patterns)
  print "date,time,stop,trip,pattern" > "stop_times.csv"
  print "date,stop,from,to" > "watches.csv"
  for (month = 1; month <= 12; month++) for (day = 1; day <= days[month]; day++) {
    date = sprintf("2026-%02d-%02d", month, day)
    for (stop = 0; stop < 10; stop++) {
      print date ",S" stop ",00:00,24:00" > "watches.csv"
      for (start = 0; start < 1440; start += 20) for (p = 1; p <= 3; p++) {
        minute = start + stop + (p == 3 ? 10 : 0)
        printf "%s,%02d:%02d,S%d,%s%d,%s\n", date, int(minute / 60), minute % 60, stop,
          patterns[p], start, patterns[p] > "stop_times.csv"
      }
    }
  }
}'

stops='"S0", "S1", "S2", "S3", "S4", "S5", "S6", "S7", "S8", "S9"'
journeys='{ "name": "near", "from": "S0", "to": "S9" }'
for stop in 0 1 2 3 4 5 6 7 8 9; do
  journeys="$journeys, { \"name\": \"far\", \"from\": \"S$stop\", \"to\": \"End\" }"
done

cat > plan.json <<END
{
  "promise_minutes": 10,
  "grades": [{ "name": "P", "min_percent": 90 }, { "name": "F", "min_percent": 0 }],
  "passing_grade": "P",
  "dates": { "first": "2026-01-02", "last": "2026-12-30" },
  "periods": [{ "name": "All day", "from": "00:00", "to": "24:00" }],
  "journeys": [$journeys],
  "patterns": [
    { "id": "a", "route": "A", "stops": [$stops, "End"] },
    { "id": "b", "route": "B", "stops": [$stops, "End"] },
    { "id": "short", "route": "A", "stops": [$stops] }
  ]
}
END

expect_lines() {
  found=$(grep -cF -- "$2" report.txt || true)
  [ "$found" = "$1" ] || { echo "expected $1 lines with '$2', but found $found"; exit 1; }
}

# The year's first and last dates are outside the study, and each has 2,160 rows.
"$PROGRAM" plan.json stop_times.csv watches.csv > report.txt 2> warning.txt
grep -qF 'outside the study: 4320 (earliest 2026-01-01, latest 2026-12-31)' warning.txt
expect_lines 1 'grade P, 100.00% on time. Passes as it ran.'
expect_lines 10 'grade F, 50.00% on time. Even spacing alone would pass.'
expect_lines 10 '261360 on time, 261360 late; left out: 0 unobserved, 0 cut short'

late=$("$PROGRAM" plan.json stop_times.csv watches.csv --minutes | grep -c ',late,')
[ "$late" = 2613600 ] || { echo "expected 2613600 late minutes, but found $late"; exit 1; }

"$PROGRAM" plan.json stop_times.csv watches.csv --cards > report.txt
expect_lines 1 'near: grade P, 100.00% on time. Passes.'
expect_lines 10 'far: grade F, 50.00% on time. Does not pass.'
expect_lines 10 '261360 on time, 261360 late; left out: 0 unobserved, 0 cut short'
expect_lines 10 '0 passed, 363 failed, 0 with no grade'

# With the first ten days of each month from February on skipped, 253 dates are left.
skip=$(awk 'BEGIN {
  for (month = 12; month >= 2; month--) for (day = 1; day <= 10; day++)
    printf "%s\"2026-%02d-%02d\"", (count++ ? ", " : ""), month, day
}')
sed "s/\"last\":/\"skip\": [$skip], \"last\":/" plan.json > skipping.json

"$PROGRAM" skipping.json stop_times.csv watches.csv > report.txt
expect_lines 1 'Skipped dates: 2026-02-01, 2026-02-02, '
expect_lines 10 '182160 on time, 182160 late; left out: 0 unobserved, 0 cut short'

"$PROGRAM" skipping.json stop_times.csv watches.csv --cards > report.txt
expect_lines 11 '  Skipped        2026-02-01, 2026-02-02, '
expect_lines 10 '182160 on time, 182160 late; left out: 0 unobserved, 0 cut short'
expect_lines 10 '0 passed, 253 failed, 0 with no grade'
