date,stop,from,to
2027-01-04,Elm St,07:00,08:05
2027-01-04,Elm St,23:30,24:15
