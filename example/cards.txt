Elm St: grade D, 67.18% on time. Does not pass.
  Minutes        129 on time, 63 late; left out: 30 unobserved, 18 cut short
  Journeys       To town: grade B, 86.45% on time
                 To the hospital: grade F, 47.91% on time
  Days           0 passed, 1 failed, 0 with no grade
                 2027-01-04: grade D, 67.18% on time
