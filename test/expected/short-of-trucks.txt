No workable schedule was found. In the closest one:
  Layer 2 fails by 4m: it takes 134m to be covered by layer 3 (limit 130m).

That schedule follows. DO NOT POUR FROM IT.

Load  Layer  Truck  Volume  Batch     Leave     Arrive    Point  Unload    Empty     Return    Age
   1      1  T1       8.00  06:00:00  06:08:00  06:28:00      1  06:28:00  06:40:00  06:55:00  40m
   2      1  T2       8.00  06:12:00  06:20:00  06:40:00      1  06:40:00  06:52:00  07:07:00  40m
   3      2  T1       8.00  06:55:00  07:03:00  07:23:00      1  07:23:00  07:35:00  07:50:00  40m
   4      2  T2       8.00  07:07:00  07:15:00  07:35:00      1  07:35:00  07:47:00  08:02:00  40m
   5      2  T1       8.00  07:50:00  07:58:00  08:18:00      1  08:18:00  08:30:00  08:45:00  40m
   6      3  T2       8.00  08:02:00  08:10:00  08:30:00      1  08:30:00  08:42:00  08:57:00  40m
   7      3  T1       8.00  08:45:00  08:53:00  09:13:00      1  09:13:00  09:25:00  09:40:00  40m
   8      3  T2       8.00  08:57:00  09:05:00  09:25:00      1  09:25:00  09:37:00  09:52:00  40m

Layer  Volume  Start     Finish    Covered in
    1   16.00  06:28:00  06:52:00  122m
    2   24.00  07:23:00  08:30:00  134m
    3   24.00  08:30:00  09:37:00  (top layer)
