A minute is on time if a rider who arrived then waited under 10 min.

To town: Elm St to Market, by route 14 or 41

  Morning: grade A, 96.66% on time. Passes as it ran.
    Evenly spaced  grade A, 100.00% on time
    Average wait   4.4 min
    Minutes        58 on time, 2 late; left out: 0 unobserved, 0 cut short
    Buses          9 useful
    Worst gaps     2027-01-04 07:28 to 07:39, 11 min
                   2027-01-04 07:51 to 08:02, 11 min
                   2027-01-04 07:01 to 07:11, 10 min
    Bunches        3
                   2027-01-04 07:00 to 07:01, routes 14 + 41
                   2027-01-04 07:28, routes 14 + 41
                   2027-01-04 07:49 to 07:51, routes 41 + 14

  Late: grade D, 69.44% on time. Even spacing alone would not pass.
    Evenly spaced  grade D, 69.44% on time
    Caution        grade F, 55.55% on time, if the cut-short minutes were all late
    Average wait   at least 6.3 min
    Minutes        25 on time, 11 late; left out: 15 unobserved, 9 cut short
    Buses          3 useful
    Worst gaps     2027-01-04 23:46 to 2027-01-05 00:01, 15 min
                   2027-01-05 00:01 to 00:15, 14 min, and no bus by the end of the watch
                   2027-01-04 23:34 to 23:46, 12 min

To the hospital: Elm St to Hospital, by route 14 or 41

  Morning: grade F, 51.66% on time. Even spacing alone would pass.
    Evenly spaced  grade A, 96.66% on time
    Average wait   10.2 min
    Minutes        31 on time, 29 late; left out: 0 unobserved, 0 cut short
    Buses          6 useful, 3 turned back or went elsewhere
    Worst gaps     2027-01-04 07:01 to 07:28, 27 min
                   2027-01-04 07:28 to 07:49, 21 min
                   2027-01-04 07:51 to 08:02, 11 min
    Bunches        3
                   2027-01-04 07:00 to 07:01, routes 14 + 41
                   2027-01-04 07:28, routes 14 + 41
                   2027-01-04 07:49 to 07:51, routes 41 + 14

  Late: grade F, 41.66% on time. Even spacing alone would not pass.
    Evenly spaced  grade F, 41.66% on time
    Average wait   at least 11.3 min
    Minutes        15 on time, 21 late; left out: 15 unobserved, 9 cut short
    Buses          2 useful, 1 turned back or went elsewhere
    Worst gaps     2027-01-04 23:34 to 2027-01-05 00:01, 27 min
                   2027-01-05 00:01 to 00:15, 14 min, and no bus by the end of the watch
                   2027-01-04 23:30 to 23:34, 4 min, from the start of the watch
