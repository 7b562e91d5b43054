date,time,stop,trip,pattern,last_stop,note
2027-01-04,07:00,Elm St,1401,14,,
2027-01-04,07:01,Elm St,4101,41,,
2027-01-04,07:11,Elm St,1402,14 short,,
2027-01-04,07:21,Elm St,1403,14,Bridge,sent back by dispatch
2027-01-04,07:28,Elm St,1404,14,,
2027-01-04,07:28:40,Elm St,4102,41,,
2027-01-04,07:39,Elm St,1405,14 short,,
2027-01-04,07:49,Elm St,4103,41,,
2027-01-04,07:51,Elm St,1406,14,,
2027-01-04,08:02,Elm St,1407,14,,
2027-01-04,23:34,Elm St,1488,14,,
2027-01-04,23:46,Elm St,1489,14 short,,
2027-01-04,24:01,Elm St,4160,41,,
