Workable: 10 loads, and the pour is finished at 08:41:45.
The oldest load is 48m old (limit 90m).
The slowest layer is covered in 87m (limit 120m).

Load  Layer  Truck  Volume  Batch     Leave     Arrive    Point  Unload    Empty     Return    Age
   1      1  T1       8.00  06:00:00  -         -             1  06:28:00  06:40:00  06:55:00  40m
   2      1  T2       8.00  06:12:00  -         -             1  06:41:00  06:53:00  07:08:00  41m
   3      1  T3       8.00  06:24:00  -         -             1  07:00:00  07:12:00  07:27:00  48m
   4      2  T4       6.00  06:48:45  06:54:45  07:14:45      1  07:14:45  07:23:45  07:38:45  35m
   5      2  Spare    8.00  07:00:00  07:08:00  07:28:00      1  07:28:00  07:40:00  07:55:00  40m
   6      2  T2       8.00  07:12:00  07:20:00  07:40:00      1  07:40:00  07:52:00  08:07:00  40m
   7      2  T3       2.00  07:30:00  07:32:00  07:52:00      1  07:52:00  07:55:00  08:10:00  25m
   8      3  T4       6.00  07:38:45  07:44:45  08:04:45      1  08:04:45  08:13:45  08:28:45  35m
   9      3  Spare    8.00  07:55:00  08:03:00  08:23:00      1  08:23:00  08:35:00  08:50:00  40m
  10      3  T2       4.50  08:10:30  08:15:00  08:35:00      1  08:35:00  08:41:45  08:56:45  31m15s

Layer  Volume  Start     Finish    Covered in
    1   24.00  06:28:00  07:12:00  87m
    2   24.00  07:14:45  07:55:00  87m
    3   18.50  08:04:45  08:41:45  (top layer)
