// What the command prints where the smallest load, or the age limit, decides the size of a load.
import server/scenarios { CommandResult }
import ../main { expect_run }
import ../pour_file { PourFile, truck }

test "a remainder is made up to exactly the smallest load" with scenarios {
  pour = PourFile { layers: [8.02], trucks: [truck("T1")], min_load: 4.01 }
  stdout = """
    Workable: 2 loads, and the pour is finished at 07:15:04.
    The oldest load is 30m02s old (limit 90m).

    Load  Layer  Truck  Volume  Batch     Leave     Arrive    Point  Unload    Empty     Return    Age
       1      1  T1       4.01  06:00:00  06:04:01  06:24:01      1  06:24:01  06:30:02  06:45:02  30m02s
       2      1  T1       4.01  06:45:02  06:49:03  07:09:03      1  07:09:03  07:15:04  07:30:04  30m02s

    Layer  Volume  Start     Finish    Covered in
        1    8.02  06:24:01  07:15:04  (top layer)

    """
  expect_run(pour, CommandResult { exit_code: 0, stdout })
}

test "loads of exactly the smallest can just cover a layer" with scenarios {
  pour = PourFile {
    layers: [10, 15],
    trucks: [truck("T1", 6)],
    min_load: 5,
    max_uncovered_minutes: 197.5,
  }

  stdout = """
    Workable: 5 loads, and the pour is finished at 09:42:30.
    The oldest load is 32m30s old (limit 90m).
    The slowest layer is covered in 197m30s (limit 197m30s).

    Load  Layer  Truck  Volume  Batch     Leave     Arrive    Point  Unload    Empty     Return    Age
       1      1  T1       5.00  06:00:00  06:05:00  06:25:00      1  06:25:00  06:32:30  06:47:30  32m30s
       2      1  T1       5.00  06:47:30  06:52:30  07:12:30      1  07:12:30  07:20:00  07:35:00  32m30s
       3      2  T1       5.00  07:35:00  07:40:00  08:00:00      1  08:00:00  08:07:30  08:22:30  32m30s
       4      2  T1       5.00  08:22:30  08:27:30  08:47:30      1  08:47:30  08:55:00  09:10:00  32m30s
       5      2  T1       5.00  09:10:00  09:15:00  09:35:00      1  09:35:00  09:42:30  09:57:30  32m30s

    Layer  Volume  Start     Finish    Covered in
        1   10.00  06:25:00  07:20:00  197m30s
        2   15.00  08:00:00  09:42:30  (top layer)

    """
  expect_run(pour, CommandResult { exit_code: 0, stdout })
}

test "no smaller load is sent to cover a layer in time" with scenarios {
  pour = PourFile {
    layers: [10, 15],
    trucks: [truck("T1", 6)],
    min_load: 5,
    max_uncovered_minutes: 197,
  }

  stdout = """
    No workable schedule was found. In the closest one:
      Layer 1 fails by 0m30s: it takes 197m30s to be covered by layer 2 (limit 197m).

    That schedule follows. DO NOT POUR FROM IT.

    Load  Layer  Truck  Volume  Batch     Leave     Arrive    Point  Unload    Empty     Return    Age
       1      1  T1       5.00  06:00:00  06:05:00  06:25:00      1  06:25:00  06:32:30  06:47:30  32m30s
       2      1  T1       5.00  06:47:30  06:52:30  07:12:30      1  07:12:30  07:20:00  07:35:00  32m30s
       3      2  T1       5.00  07:35:00  07:40:00  08:00:00      1  08:00:00  08:07:30  08:22:30  32m30s
       4      2  T1       5.00  08:22:30  08:27:30  08:47:30      1  08:47:30  08:55:00  09:10:00  32m30s
       5      2  T1       5.00  09:10:00  09:15:00  09:35:00      1  09:35:00  09:42:30  09:57:30  32m30s

    Layer  Volume  Start     Finish    Covered in
        1   10.00  06:25:00  07:20:00  197m30s
        2   15.00  08:00:00  09:42:30  (top layer)

    """
  expect_run(pour, CommandResult { exit_code: 1, stdout })
}

test "fresh loads may be exactly the smallest" with scenarios {
  pour = PourFile { layers: [8], trucks: [truck("T1")], min_load: 4, max_load_age_minutes: 35 }
  stdout = """
    Workable: 2 loads, and the pour is finished at 07:15:00.
    The oldest load is 30m old (limit 35m).
    The age limit only allows loads of up to 6.00.

    Load  Layer  Truck  Volume  Batch     Leave     Arrive    Point  Unload    Empty     Return    Age
       1      1  T1       4.00  06:00:00  06:04:00  06:24:00      1  06:24:00  06:30:00  06:45:00  30m
       2      1  T1       4.00  06:45:00  06:49:00  07:09:00      1  07:09:00  07:15:00  07:30:00  30m

    Layer  Volume  Start     Finish    Covered in
        1    8.00  06:24:00  07:15:00  (top layer)

    """
  expect_run(pour, CommandResult { exit_code: 0, stdout })
}

test "a layer with no split into fresh loads fails" with scenarios {
  pour = PourFile { layers: [8], trucks: [truck("T1")], min_load: 4.01, max_load_age_minutes: 35 }
  stdout = """
    No workable schedule was found. In the closest one:
      Load 1 (truck T1, layer 1) fails by 5m: it is 40m old when discharged (limit 35m).
    The age limit only allows loads of up to 6.00.

    That schedule follows. DO NOT POUR FROM IT.

    Load  Layer  Truck  Volume  Batch     Leave     Arrive    Point  Unload    Empty     Return    Age
       1      1  T1       8.00  06:00:00  06:08:00  06:28:00      1  06:28:00  06:40:00  06:55:00  40m

    Layer  Volume  Start     Finish    Covered in
        1    8.00  06:28:00  06:40:00  (top layer)

    """
  expect_run(pour, CommandResult { exit_code: 1, stdout })
}

test "when even the smallest load is stale, the note gives its age" with scenarios {
  pour = PourFile { layers: [8], trucks: [truck("T1")], min_load: 5, max_load_age_minutes: 20.1 }
  stdout = """
    No workable schedule was found. In the closest one:
      Load 1 (truck T1, layer 1) fails by 19m54s: it is 40m old when discharged (limit 20m06s).
    No load can meet the age limit: even the smallest takes 32m30s.

    That schedule follows. DO NOT POUR FROM IT.

    Load  Layer  Truck  Volume  Batch     Leave     Arrive    Point  Unload    Empty     Return    Age
       1      1  T1       8.00  06:00:00  06:08:00  06:28:00      1  06:28:00  06:40:00  06:55:00  40m

    Layer  Volume  Start     Finish    Covered in
        1    8.00  06:28:00  06:40:00  (top layer)

    """
  expect_run(pour, CommandResult { exit_code: 1, stdout })
}
