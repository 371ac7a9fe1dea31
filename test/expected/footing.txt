Workable: 10 loads, and the pour is finished at 08:36:45.
The oldest load is 40m old (limit 90m).
The slowest layer is covered in 82m45s (limit 120m).

Load  Layer  Truck  Volume  Batch     Leave     Arrive    Point  Unload    Empty     Return    Age
   1      1  T1       8.00  06:00:00  06:08:00  06:28:00      1  06:28:00  06:40:00  06:55:00  40m
   2      1  T2       8.00  06:12:00  06:20:00  06:40:00      1  06:40:00  06:52:00  07:07:00  40m
   3      1  T3       8.00  06:24:00  06:32:00  06:52:00      1  06:52:00  07:04:00  07:19:00  40m
   4      2  T4       6.00  06:48:00  06:54:00  07:14:00      1  07:14:00  07:23:00  07:38:00  35m
   5      2  T1       8.00  06:55:00  07:03:00  07:23:00      1  07:23:00  07:35:00  07:50:00  40m
   6      2  T2       8.00  07:07:00  07:15:00  07:35:00      1  07:35:00  07:47:00  08:02:00  40m
   7      2  T3       2.00  07:25:00  07:27:00  07:47:00      1  07:47:00  07:50:00  08:05:00  25m
   8      3  T4       6.00  07:38:00  07:44:00  08:04:00      1  08:04:00  08:13:00  08:28:00  35m
   9      3  T1       8.00  07:50:00  07:58:00  08:18:00      1  08:18:00  08:30:00  08:45:00  40m
  10      3  T2       4.50  08:05:30  08:10:00  08:30:00      1  08:30:00  08:36:45  08:51:45  31m15s

Layer  Volume  Start     Finish    Covered in
    1   24.00  06:28:00  07:04:00  82m
    2   24.00  07:14:00  07:50:00  82m45s
    3   18.50  08:04:00  08:36:45  (top layer)
